// Cuts a sequence's positions into blocks, which form a binary tree without any pointers.
//
// A block's width is a power of two, and its start is a multiple of its width. So the blocks never
// move as the sequence grows, and an append has nothing to rebuild.

pub table Direction | step: Int {
  forward           | 1
  backward          | -1
}

pub data Block { start: Int, width: Int }

pub fn Block.end(self) -> Int { @start + @width }

// The last position of the block's left half. No other block that has halves shares it, so it's
// where such a block's summary is kept.
pub fn Block.middle(self) -> Int { @start + @width / 2 - 1 }

pub fn Block.left(self) -> Block { Block { start: @start, width: @width / 2 } }

pub fn Block.right(self) -> Block { Block { start: @start + @width / 2, width: @width / 2 } }

// The two halves, in the order that a scan meets them.
pub fn Block.halves(self, direction: Direction) -> (Block, Block) {
  match direction {
    :forward => (@left(), @right())
    :backward => (@right(), @left())
  }
}

// The block that this one is half of.
pub fn Block.parent(self) -> Block { Block { start: @start & ~@width, width: @width * 2 } }

// The widest block that a scan would enter at this position, and that lies within the sequence.
// Taking one after another reaches either end in at most two blocks of each width.
pub fn widest_from(position: Int, direction: Direction, size: Size) -> Block {
  require 0 <= position < size

  match direction {
    :forward => {
      room = 1 << ((size - position).bit_width() - 1)
      Block { start: position, width: lowest_bit(position | room) }
    }
    :backward => {
      width = lowest_bit(position + 1)
      Block { start: position + 1 - width, width }
    }
  }
}

fn lowest_bit(n: Int) -> Int { n & -n }
