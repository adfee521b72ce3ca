// The items, and a segment tree over the blocks of blocks.stet.
//
// Each block remembers its highest item, and the records that one half adds after a scan has been
// through the other. That's enough to work out a block's records over any bar by going down one
// path (see `tally`). A change repairs one block of each width in that way.
//
// A bar is the best item so far. It's passed as a position, so that no value is ever copied.

import ./blocks { Block, Direction }
import ./record_highs { Ties }

// A number of records, and the sum of their weights. No list is long enough to overflow that sum.
pub data Tally { count: Int = 0, weight: i128 = 0 }

pub fn Tally.plus(self, other: Tally) -> Tally {
  Tally { count: @count + other.count, weight: @weight + other.weight }
}

// What's remembered about a block that has halves.
type Summary {
  // The position of an item that no other in the block exceeds.
  peak: Int = 0,
  // The records in the far half, for a scan that enters the block going this way.
  forward: Tally = Tally {},
  backward: Tally = Tally {},
}

pub type Tree<T: Ordered + Owned> {
  pub readonly ties: Ties,
  pub readonly values: List<T>,
  pub readonly weights: List<Int>,
  // A block's summary is at its middle, and means nothing until all of the block's items are there.
  summaries: List<Summary>,
}

pub fn Tree.new(ties: Ties) -> Tree<T> { Tree { ties, values: [], weights: [], summaries: [] } }

pub fn Tree.size(self) -> Size { @values.size }

pub fn Tree.push(edit self, take value: T, weight: Int) {
  @values.push(value)
  @weights.push(weight)
  @summaries.push(Summary {})
  @repair_above(@size() - 1)
}

pub fn Tree.set(edit self, position: Int, take value: T) {
  @values[position] = value
  @repair_above(position)
}

pub fn Tree.set_weight(edit self, position: Int, weight: Int) {
  @weights[position] = weight
  @repair_above(position)
}

// Whether the item at `position` is a record when the best so far is the item at `bar`.
pub fn Tree.beats(self, position: Int, bar: Int) -> Bool {
  match @ties {
    :ignored => @values[position] > @values[bar]
    :counted => @values[position] >= @values[bar]
  }
}

pub fn Tree.peak(self, block: Block) -> Int {
  if block.width == 1 { block.start } else { @summaries[block.middle()].peak }
}

// The best so far, once a scan that had the item at `bar` as its best has been through the block.
pub fn Tree.best_after(self, block: Block, bar: Int) -> Int {
  peak = @peak(block)
  if @beats(peak, bar) { peak } else { bar }
}

pub fn Tree.tally_of_item(self, position: Int) -> Tally {
  Tally { count: 1, weight: @weights[position] }
}

fn Tree.far_tally(self, block: Block, direction: Direction) -> Tally {
  summary = @summaries[block.middle()]
  match direction {
    :forward => summary.forward
    :backward => summary.backward
  }
}

// The records in a block, for a scan that enters it with the item at `bar` as its best so far.
pub fn Tree.tally(self, whole: Block, direction: Direction, bar: Int) -> Tally {
  if not @beats(@peak(whole), bar) { return Tally {} }

  // From here on, the block's peak beats the bar, so the path ends at the block's first record.
  var total = Tally {}, block = whole
  while block.width > 1 {
    (near, far) = block.halves(direction)
    if @beats(@peak(near), bar) {
      // The scan leaves the near half with that half's peak as its best, whatever the bar was.
      total = total.plus(@far_tally(block, direction))
      block = near
    } else {
      block = far
    }
  }

  total.plus(@tally_of_item(block.start))
}

// The position of one of the records that `tally` counts. They're numbered from the last, because
// it's the far half's count that is known without going further down.
pub fn Tree.nth_from_last(self, whole: Block, direction: Direction, first_bar: Int, n: Int) -> Int {
  var block = whole, bar = first_bar, to_skip = n
  while block.width > 1 {
    (near, far) = block.halves(direction)
    far_count = @far_tally(block, direction).count
    if not @beats(@peak(near), bar) {
      block = far
    } else if to_skip < far_count {
      block = far
      bar = @peak(near)
    } else {
      block = near
      to_skip -= far_count
    }
  }

  block.start
}

// The position of the first item that beats `bar`, in a block whose peak does.
pub fn Tree.first_record(self, whole: Block, direction: Direction, bar: Int) -> Int {
  var block = whole
  while block.width > 1 {
    (near, far) = block.halves(direction)
    block = if @beats(@peak(near), bar) { near } else { far }
  }

  block.start
}

// Summarizes each complete block that holds this position, from the narrowest up.
fn Tree.repair_above(edit self, position: Int) {
  var block = blocks.single(position).parent()
  while block.end() <= @size() {
    @summaries[block.middle()] = @summarize(block)
    block = block.parent()
  }
}

fn Tree.summarize(self, block: Block) -> Summary {
  left_peak = @peak(block.left())
  right_peak = @peak(block.right())
  Summary {
    peak: @best_after(block.right(), left_peak),
    forward: @tally(block.right(), :forward, left_peak),
    backward: @tally(block.left(), :backward, right_peak),
  }
}
