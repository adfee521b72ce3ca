// The items, and a segment tree over the blocks of blocks.stet.
//
// Each block remembers its highest item, and the records that one half adds after a scan has been
// through the other. That's enough to work out a block's records over any bar by going down one
// path (see `tally`). A change repairs one block of each width in that way.
//
// A bar is the best item so far. It's passed as a position, so that no value is ever copied.
//
// The methods are `internal` on purpose. An importer has to prove a `proved require` on a `pub` one
// again for its own type of value, which can be too hard for a type such as a list of floats.

part proofs/tree

import ./scan
import ./blocks { Block, Direction }
import ./record_highs { Ties }

// A number of records, and the sum of their weights. No list is long enough to overflow that sum.
pub data Tally { count: Int = 0, weight: i128 = 0 }

pub fn Tally.plus(self, other: Tally) -> Tally {
  Tally { count: @count + other.count, weight: @weight + other.weight }
}

// What's remembered about a block that has halves.
type Summary {
  // The position of an item that no other in the block exceeds.
  peak: Int = 0,
  // The records in the far half, for a scan that enters the block going this way.
  forward: Tally = Tally {},
  backward: Tally = Tally {},
}

pub type Tree<T: Ordered + Owned> {
  pub readonly ties: Ties,
  pub readonly values: List<T>,
  pub readonly weights: List<Int>,
  // A block's summary is at its middle, and means nothing until all of the block's items are there.
  summaries: List<Summary>,
}

internal fn Tree.new(ties: Ties) -> Tree<T> {
  claim result.is_valid() and result.ties == ties and result.size() == 0

  Tree { ties, values: [], weights: [], summaries: [] }
}

internal fn Tree.size(self) -> Size { @values.size }

internal fn Tree.push(edit self, take value: T, weight: Int) {
  proved require @is_valid() and value == value
  claim @is_valid() and @ties == old @ties
  claim identical(@values, old @values + [old value]) and @weights == old @weights + [weight]

  @values.push(value)
  @weights.push(weight)
  @summaries.push(Summary {})
  proof change_is_local(old self, self, @size() - 1)
  @repair_above(@size() - 1)
}

internal fn Tree.set(edit self, position: Int, take value: T) {
  proved require @is_valid() and value == value and 0 <= position < @size()
  claim @is_valid() and @ties == old @ties and @weights == old @weights
  claim identical(@values, (old @values).with_item_at(position, old value))

  @values[position] = value
  proof change_is_local(old self, self, position)
  @repair_above(position)
}

internal fn Tree.set_weight(edit self, position: Int, weight: Int) {
  proved require @is_valid() and 0 <= position < @size()
  claim @is_valid() and @ties == old @ties and identical(@values, old @values)
  claim @weights == (old @weights).with_item_at(position, weight)

  @weights[position] = weight
  proof change_is_local(old self, self, position)
  @repair_above(position)
}

// Whether the item at `position` is a record when the best so far is the item at `bar`.
internal fn Tree.beats(self, position: Int, bar: Int) -> Bool {
  match @ties {
    :ignored => @values[position] > @values[bar]
    :counted => @values[position] >= @values[bar]
  }
}

internal fn Tree.peak(self, block: Block) -> Int {
  if block.width == 1 { block.start } else { @summaries[block.middle()].peak }
}

// The best so far, once a scan that had the item at `bar` as its best has been through the block.
internal fn Tree.best_after(self, block: Block, bar: Int) -> Int {
  peak = @peak(block)
  if @beats(peak, bar) { peak } else { bar }
}

internal fn Tree.tally_of_item(self, position: Int) -> Tally {
  Tally { count: 1, weight: @weights[position] }
}

fn Tree.far_tally(self, block: Block, direction: Direction) -> Tally {
  summary = @summaries[block.middle()]
  match direction {
    :forward => summary.forward
    :backward => summary.backward
  }
}

// The records in a block, for a scan that enters it with the item at `bar` as its best so far.
internal fn Tree.tally(self, whole: Block, direction: Direction, bar: Int) -> Tally {
  proved require @is_valid_within(whole) and 0 <= bar < @size()
  claim @is_tally_of(result, @records_in(whole, direction, bar))
  claim Tree.beats.calls.size <= whole.levels()

  proof pass_through(self, whole, direction, bar, 0)
  if not @beats(@peak(whole), bar) { return Tally {} }

  // From here on, the block's peak beats the bar, so the path ends at the block's first record.
  var total = Tally {}, block = whole
  spec all = @records_in(whole, direction, bar)
  while block.width > 1 {
    spec rest = @records_in(block, direction, bar)

    invariant @is_valid_within(block) and rest.size > 0
    invariant Tree.beats.calls.size + block.levels() <= whole.levels() + 1
    invariant total.count + rest.size == all.size and total.is_bounded()
    invariant total.weight + scan.total_weight(@weights, rest) == scan.total_weight(@weights, all)

    proof descend(self, block, direction, bar)
    (near, far) = block.halves(direction)
    if @beats(@peak(near), bar) {
      // The scan leaves the near half with that half's peak as its best, whatever the bar was.
      total = total.plus(@far_tally(block, direction))
      block = near
    } else {
      block = far
    }
  }

  total.plus(@tally_of_item(block.start))
}

// The position of one of the records that `tally` counts. They're numbered from the last, because
// it's the far half's count that is known without going further down.
internal fn Tree.nth_from_last(
  self,
  whole: Block,
  direction: Direction,
  first_bar: Int,
  n: Int,
) -> Int {
  spec all = @records_in(whole, direction, first_bar)

  proved require @is_valid_within(whole) and 0 <= first_bar < @size() and 0 <= n < all.size
  claim result == all[all.size - 1 - n]
  claim Tree.beats.calls.size <= whole.levels()

  var block = whole, bar = first_bar, to_skip = n
  while block.width > 1 {
    spec rest = @records_in(block, direction, bar)

    invariant @is_valid_within(block) and 0 <= bar < @size() and 0 <= to_skip < rest.size
    invariant Tree.beats.calls.size + block.levels() <= whole.levels()
    invariant rest[rest.size - 1 - to_skip] == all[all.size - 1 - n]

    proof descend(self, block, direction, bar)
    (near, far) = block.halves(direction)
    far_count = @far_tally(block, direction).count
    if not @beats(@peak(near), bar) {
      block = far
    } else if to_skip < far_count {
      block = far
      bar = @peak(near)
    } else {
      block = near
      to_skip -= far_count
    }
  }

  block.start
}

// The position of the first item that beats `bar`, in a block whose peak does.
internal fn Tree.first_record(self, whole: Block, direction: Direction, bar: Int) -> Int {
  spec all = @records_in(whole, direction, bar)

  proved require @is_valid_within(whole) and 0 <= bar < @size() and all.size > 0
  claim result == all[0]
  claim Tree.beats.calls.size <= whole.levels()

  var block = whole
  while block.width > 1 {
    spec rest = @records_in(block, direction, bar)

    invariant @is_valid_within(block) and rest.size > 0 and rest[0] == all[0]
    invariant Tree.beats.calls.size + block.levels() <= whole.levels()

    proof descend(self, block, direction, bar)
    (near, far) = block.halves(direction)
    block = if @beats(@peak(near), bar) { near } else { far }
  }

  block.start
}

// Summarizes each complete block that holds this position, from the narrowest up.
fn Tree.repair_above(edit self, position: Int) {
  proved require @is_valid_except(position, 2) and 0 <= position < @size()
  claim @is_valid() and identical(self, Tree { ..old self, summaries: @summaries })
  claim Tree.beats.calls.size <= @levels() * @levels()

  var block = blocks.single(position).parent()
  while block.end() <= @size() {
    // Only this block and those above it can still be out of date.
    invariant block.has(position) and block.width > 1 and @is_valid_except(position, block.width)
    invariant block.levels() <= @levels() + 1
    invariant Tree.beats.calls.size <= (block.levels() - 1) * (block.levels() - 1)
    decreases @size() - block.width

    spec before = self
    @summaries[block.middle()] = @summarize(block)
    proof repair_makes_progress(before, self, block, position)
    block = block.parent()
  }

  proof repair_is_done(self, block, position)
}

fn Tree.summarize(self, block: Block) -> Summary {
  proved require block.width > 1
    and @is_valid_within(block.left())
    and @is_valid_within(block.right())
  claim @is_summary_of(result, block)
  claim Tree.beats.calls.size <= 2 * block.levels() - 1

  // Each half's stored peak really is its highest item.
  proof peak_is_right(self, block.left())
  proof peak_is_right(self, block.right())
  left_peak = @peak(block.left())
  right_peak = @peak(block.right())
  Summary {
    peak: @best_after(block.right(), left_peak),
    forward: @tally(block.right(), :forward, left_peak),
    backward: @tally(block.left(), :backward, right_peak),
  }
}

// The claims above are written in terms of these definitions, which are never compiled.

// The number of bits in the length, which is one more than its logarithm, rounded down.
pub spec fn Tree.levels(self) -> Int { @size().bit_width() }

// Whether every complete block's summary is right.
pub spec fn Tree.is_valid(self) -> Bool {
  @is_well_formed() and every block: Block {
    if block.width > 1 and block.end() <= @values.size { @is_summarized(block) }
  }
}

// Whether a block is complete, and every summary within it is right.
pub spec fn Tree.is_valid_within(self, whole: Block) -> Bool {
  @is_well_formed() and whole.end() <= @values.size and every block: Block {
    if block.width > 1 and whole.covers(block) { @is_summarized(block) }
  }
}

spec fn Tree.is_well_formed(self) -> Bool {
  @weights.size == @values.size
    and @summaries.size == @values.size
    and every value in @values { value == value }
}

// Whether the weight is one that so many Ints could add up to. That's why a sum never overflows.
pub spec fn Tally.is_bounded(self) -> Bool {
  Int.min_value() * @count <= @weight <= Int.max_value() * @count
}

pub spec fn Tree.is_tally_of(self, tally: Tally, records: [Int]) -> Bool {
  tally.is_bounded()
    and tally.count == records.size
    and tally.weight == scan.total_weight(@weights, records)
}

pub spec fn Tree.records_in(self, block: Block, direction: Direction, bar: Int) -> [Int] {
  @records_over(bar, direction, block.entry(direction), block.width)
}

pub spec fn Tree.records_over(
  self,
  bar: Int,
  direction: Direction,
  position: Int,
  length: Int,
) -> [Int] {
  best = @values.get(bar) else return []
  scan.records_over(best, @values, @ties, direction, position, length)
}
