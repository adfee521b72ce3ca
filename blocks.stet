// Cuts a sequence's positions into blocks, which form a binary tree without any pointers.
//
// A block's width is a power of two, and its start is a multiple of its width. So the blocks never
// move as the sequence grows, and an append has nothing to rebuild.

part proofs/blocks

pub table Direction | step: Int {
  forward           | 1
  backward          | -1
}

// A Size is at most 2^56, and a repair stops at the first block that's wider than the sequence.
type Extent = Int where 0 <= it <= 1 << 57

pub type Block { pub readonly start: Extent, pub readonly width: Extent }
  claim @width >= 1 and @start + @width <= 1 << 57 and is_aligned(@start, @width)

spec fn is_aligned(start: Extent, width: Extent) -> Bool {
  opaque

  width & (width - 1) == 0 and start & (width - 1) == 0
}

// The block that holds just this position.
pub fn single(position: Size) -> Block {
  claim result.start == position and result.width == 1

  Block { start: position, width: 1 }
}

pub fn Block.end(self) -> Int { @start + @width }

// The last position of the block's left half. No other block that has halves shares it, so it's
// where such a block's summary is kept.
pub fn Block.middle(self) -> Int { @start + @width / 2 - 1 }

pub fn Block.left(self) -> Block {
  require @width > 1
  claim result.start == @start and result.width * 2 == @width
  claim result.levels() == @levels() - 1

  Block { start: @start, width: @width / 2 }
}

pub fn Block.right(self) -> Block {
  require @width > 1
  claim result.end() == @end() and result.width * 2 == @width
  claim result.levels() == @levels() - 1

  Block { start: @start + @width / 2, width: @width / 2 }
}

// The two halves, in the order that a scan meets them.
pub fn Block.halves(self, direction: Direction) -> (Block, Block) {
  require @width > 1

  match direction {
    :forward => (@left(), @right())
    :backward => (@right(), @left())
  }
}

// The block that this one is half of.
pub fn Block.parent(self) -> Block {
  require @width <= 1 << 56
  claim result.width == @width * 2 and result.covers(self)
  claim result.levels() == @levels() + 1

  Block { start: @start & ~@width, width: @width * 2 }
}

// The widest block that a scan would enter at this position, and that lies within the sequence.
// Taking one after another reaches either end in at most two blocks of each width.
pub fn widest_from(position: Int, direction: Direction, size: Size) -> Block {
  require 0 <= position < size
  claim result.entry(direction) == position and result.end() <= size
  claim result.levels() <= size.bit_width()
  claim if position > 0 or direction == :backward {
    max_blocks_ahead(position + direction.step * result.width, direction, size)
      < max_blocks_ahead(position, direction, size)
  }

  match direction {
    :forward => {
      room = 1 << ((size - position).bit_width() - 1)
      width = lowest_bit(position | room)
      proof if position > 0 { forward_step_counts(position, size, room, width) }
      Block { start: position, width }
    }
    :backward => {
      width = lowest_bit(position + 1)
      proof backward_step_counts(position, size, width)
      Block { start: position + 1 - width, width }
    }
  }
}

fn lowest_bit(n: Int) -> Int {
  require n > 0
  claim 1 <= result <= n

  n & -n
}

// The rest is for proofs, and is never compiled.

// The first of the block's positions that a scan meets.
pub spec fn Block.entry(self, direction: Direction) -> Int {
  if direction == :forward { @start } else { @end() - 1 }
}

pub spec fn Block.has(self, position: Int) -> Bool { @start <= position < @end() }

pub spec fn Block.covers(self, other: Block) -> Bool {
  @start <= other.start and other.end() <= @end()
}

// The number of times that a block can be halved, plus one.
pub spec fn Block.levels(self) -> Int { @width.bit_width() }
