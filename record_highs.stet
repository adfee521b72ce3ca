// An updatable sequence that counts and indexes its records: the items that beat everything before
// them, as seen from any starting position in either direction.
//
// It's a segment tree over the blocks of blocks.stet. Each block remembers its highest item, and
// the records that one half adds after a scan has been through the other. That's enough to work out
// a block's records over any bar by going down one path (see `tally`). A change repairs one block
// of each width in that way, and a query goes through at most two of each.

pub module

import ./blocks { Block }

// A scan goes :forward to the last item, or :backward to the first.
pub type Direction = blocks.Direction

// Whether a value that equals the best so far is a record.
pub type Ties = ignored | counted

// The value isn't equal to itself, because it is or holds a NaN, so nothing can be ranked by it.
pub data Unordered {}

Unordered is Shown {
  fn text(self) -> Text { "a NaN can't be ranked among other values" }
}

// A number of records, and the sum of their weights. No list is long enough to overflow that sum.
type Tally { count: Int = 0, weight: i128 = 0 }

fn Tally.plus(self, other: Tally) -> Tally {
  Tally { count: @count + other.count, weight: @weight + other.weight }
}

// What's remembered about a block that has halves.
type Summary {
  // The position of an item that no other in the block exceeds.
  peak: Int = 0,
  // The records in the far half, for a scan that enters the block going this way.
  forward: Tally = Tally {},
  backward: Tally = Tally {},
}

pub type Series<T: Ordered + Owned> {
  pub readonly ties: Ties,
  values: List<T>,
  weights: List<Int>,
  // A block's summary is at its middle, and means nothing until all of the block's items are there.
  summaries: List<Summary>,
}

pub fn Series.new(ties: Ties = :ignored) -> Series<T> {
  Series { ties, values: [], weights: [], summaries: [] }
}

// A series of these values, each with a weight of 1.
pub fn Series.of(take values: List<T>, ties: Ties = :ignored) -> Series<T> fails Unordered {
  var series = Series<T>.new(ties)
  for value in take values { series.push(value) }
  series
}

pub fn Series.size(self) -> Size { @values.size }

// The value at a position, or none if there's no such position.
pub fn Series.get(self, position: Int) -> read T? { @values.get(position) }

// The weight at a position, or none if there's no such position.
pub fn Series.get_weight(self, position: Int) -> Int? { @weights.get(position) }

// Appends an item.
pub fn Series.push(edit self, take value: T, weight: Int = 1) fails Unordered {
  if not is_ordered(value) { fail Unordered {} }
  @values.push(value)
  @weights.push(weight)
  @summaries.push(Summary {})
  @repair_above(@size() - 1)
}

// Corrects the value at a position, and keeps its weight.
pub fn Series.set(edit self, position: Int, take value: T) fails Unordered {
  require 0 <= position < @size()

  if not is_ordered(value) { fail Unordered {} }
  @values[position] = value
  @repair_above(position)
}

// Corrects the weight at a position, and keeps its value.
pub fn Series.set_weight(edit self, position: Int, weight: Int) {
  require 0 <= position < @size()

  @weights[position] = weight
  @repair_above(position)
}

// Whether a scan can start here. That's at any item, or one step past the end that the scan is
// heading for, where it sees nothing. So an empty series can be scanned from either side too.
pub fn Series.can_start(self, start: Int, direction: Direction = :forward) -> Bool {
  match direction {
    :forward => 0 <= start <= @size()
    :backward => -1 <= start < @size()
  }
}

// The number of records that a scan from `start` finds. The item at `start` is the first.
pub fn Series.count(self, start: Int, direction: Direction = :forward) -> Int {
  require @can_start(start, direction)

  @tally_from(start, direction).count
}

// The sum of the weights of the records that a scan from `start` finds.
pub fn Series.total_weight(self, start: Int, direction: Direction = :forward) -> i128 {
  require @can_start(start, direction)

  @tally_from(start, direction).weight
}

// The position of a scan's record number `n`, counting from 0, or none if there's no such record.
pub fn Series.nth(self, start: Int, n: Int, direction: Direction = :forward) -> Int? {
  require @can_start(start, direction)

  if not @has(start) or n < 0 { return none }
  if n == 0 { return start }
  var found = 1, bar = start, position = start + direction.step
  while @has(position) {
    block = blocks.widest_from(position, direction, @size())
    found += @tally(block, direction, bar).count
    if n < found { return @nth_from_last(block, direction, bar, found - 1 - n) }
    bar = @best_after(block, bar)
    position += direction.step * block.width
  }

  none
}

// The position of the first item beyond `start` that beats it, or none if nothing does.
pub fn Series.next_record(self, start: Int, direction: Direction = :forward) -> Int? {
  require 0 <= start < @size()

  var position = start + direction.step
  while @has(position) {
    block = blocks.widest_from(position, direction, @size())
    if @beats(@peak(block), start) { return @first_record(block, direction, start) }
    position += direction.step * block.width
  }

  none
}

// For how many positions an item stays the best, counting its own. That's the distance to the item
// that beats it, or if none does, to one step past the end.
pub fn Series.reign(self, start: Int, direction: Direction = :forward) -> Int {
  require 0 <= start < @size()

  past_end = if direction == :forward { @size() } else { -1 }
  end = @next_record(start, direction) else past_end
  (end - start).abs()
}

// The positions of all the records that a scan from `start` finds, in the order that it meets them.
// It jumps from each to the next, so it doesn't visit the items between them.
pub fn Series.records(self, start: Int, direction: Direction = :forward) -> List<Int> {
  require @can_start(start, direction)

  if not @has(start) { return [] }
  var positions: List<Int> = [start], latest = start
  while @next_record(latest, direction) is some(next) {
    positions.push(next)
    latest = next
  }

  positions
}

fn Series.tally_from(self, start: Int, direction: Direction) -> Tally {
  if not @has(start) { return Tally {} }
  var total = @tally_of_item(start), bar = start, position = start + direction.step
  while @has(position) {
    block = blocks.widest_from(position, direction, @size())
    total = total.plus(@tally(block, direction, bar))
    bar = @best_after(block, bar)
    position += direction.step * block.width
  }

  total
}

fn is_ordered<T: Ordered>(value: T) -> Bool { value == value }

fn Series.has(self, position: Int) -> Bool { 0 <= position < @size() }

// Whether the item at `position` is a record when the best so far is the item at `bar`.
fn Series.beats(self, position: Int, bar: Int) -> Bool {
  match @ties {
    :ignored => @values[position] > @values[bar]
    :counted => @values[position] >= @values[bar]
  }
}

fn Series.peak(self, block: Block) -> Int {
  if block.width == 1 { block.start } else { @summaries[block.middle()].peak }
}

// The best so far, once a scan that had the item at `bar` as its best has been through the block.
fn Series.best_after(self, block: Block, bar: Int) -> Int {
  peak = @peak(block)
  if @beats(peak, bar) { peak } else { bar }
}

fn Series.tally_of_item(self, position: Int) -> Tally {
  Tally { count: 1, weight: @weights[position] }
}

fn Series.far_tally(self, block: Block, direction: Direction) -> Tally {
  summary = @summaries[block.middle()]
  match direction {
    :forward => summary.forward
    :backward => summary.backward
  }
}

// The records in a block, for a scan that enters it with the item at `bar` as its best so far.
fn Series.tally(self, whole: Block, direction: Direction, bar: Int) -> Tally {
  if not @beats(@peak(whole), bar) { return Tally {} }

  // From here on, the block's peak beats the bar, so the path ends at the block's first record.
  var total = Tally {}, block = whole
  while block.width > 1 {
    (near, far) = block.halves(direction)
    if @beats(@peak(near), bar) {
      // The scan leaves the near half with that half's peak as its best, whatever the bar was.
      total = total.plus(@far_tally(block, direction))
      block = near
    } else {
      block = far
    }
  }

  total.plus(@tally_of_item(block.start))
}

// The position of one of the records that `tally` counts. They're numbered from the last, because
// it's the far half's count that is known without going further down.
fn Series.nth_from_last(self, whole: Block, direction: Direction, first_bar: Int, n: Int) -> Int {
  var block = whole, bar = first_bar, to_skip = n
  while block.width > 1 {
    (near, far) = block.halves(direction)
    far_count = @far_tally(block, direction).count
    if not @beats(@peak(near), bar) {
      block = far
    } else if to_skip < far_count {
      block = far
      bar = @peak(near)
    } else {
      block = near
      to_skip -= far_count
    }
  }

  block.start
}

// The position of the first item that beats `bar`, in a block whose peak does.
fn Series.first_record(self, whole: Block, direction: Direction, bar: Int) -> Int {
  var block = whole
  while block.width > 1 {
    (near, far) = block.halves(direction)
    block = if @beats(@peak(near), bar) { near } else { far }
  }

  block.start
}

// Summarizes each complete block that holds this position, from the narrowest up.
fn Series.repair_above(edit self, position: Int) {
  var block = Block { start: position, width: 1 }.parent()
  while block.end() <= @size() {
    @summaries[block.middle()] = @summarize(block)
    block = block.parent()
  }
}

fn Series.summarize(self, block: Block) -> Summary {
  left_peak = @peak(block.left())
  right_peak = @peak(block.right())
  Summary {
    peak: @best_after(block.right(), left_peak),
    forward: @tally(block.right(), :forward, left_peak),
    backward: @tally(block.left(), :backward, right_peak),
  }
}
