// An updatable sequence that counts and indexes its records: the items that beat everything before
// them, as seen from any starting position in either direction.
//
// A query cuts the positions ahead of it into a few blocks, and asks tree.stet about each.

pub module

part proofs/walk

import ./blocks
import ./scan
import ./tree { Tally, Tree }

// A scan goes :forward to the last item, or :backward to the first.
pub type Direction = blocks.Direction

// Whether a value that equals the best so far is a record.
pub type Ties = ignored | counted

// The value isn't equal to itself, because it is or holds a NaN, so nothing can be ranked by it.
pub data Unordered {}

Unordered is Shown {
  fn text(self) -> Text { "a NaN can't be ranked among other values" }
}

pub type Series<T: Ordered + Owned> { tree: Tree<T> }
  claim @tree.is_valid()

pub fn Series.new(ties: Ties = :ignored) -> Series<T> {
  claim result.size() == 0 and result.ties() == ties

  Series { tree: Tree<T>.new(ties) }
}

// A series of these values, each with a weight of 1.
pub fn Series.of(take values: List<T>, ties: Ties = :ignored) -> Series<T> fails Unordered {
  claim fails == (old values).any(value => value != value)
  claim if succeeds {
    result.ties() == ties
      and identical(result.values(), old values)
      and result.weights().all(weight => weight == 1)
  }

  var series = Series<T>.new(ties)
  for position, value in take values {
    invariant series.ties() == ties and identical(series.values(), (old values)[..position])
    invariant series.weights().all(weight => weight == 1)

    series.push(value)
  }

  series
}

pub fn Series.ties(self) -> Ties { @tree.ties }

pub fn Series.size(self) -> Size { @tree.size() }

// The value at a position, or none if there's no such position.
pub fn Series.get(self, position: Int) -> read T? {
  claim identical(result, @values().get(position))

  @tree.values.get(position)
}

// The weight at a position, or none if there's no such position.
pub fn Series.get_weight(self, position: Int) -> Int? {
  claim result == @weights().get(position)

  @tree.weights.get(position)
}

// Appends an item.
pub fn Series.push(edit self, take value: T, weight: Int = 1) fails Unordered {
  claim fails == (old value != old value)
  claim if fails { identical(self, old self) }
  claim if succeeds {
    identical(@values(), old @values() + [old value]) and @weights() == old @weights() + [weight]
  }

  claim @ties() == old @ties()
  claim Tree.beats.calls.size <= @levels() * @levels()
  claim never panics
  claim terminates

  if not is_ordered(value) { fail Unordered {} }
  @tree.push(value, weight)
}

// Corrects the value at a position, and keeps its weight.
pub fn Series.set(edit self, position: Int, take value: T) fails Unordered {
  require 0 <= position < @size()
  claim fails == (old value != old value)
  claim if fails { identical(self, old self) }
  claim if succeeds {
    identical(@values(), (old @values()).with_item_at(position, old value))
  }

  claim @weights() == old @weights() and @ties() == old @ties()
  claim Tree.beats.calls.size <= @levels() * @levels()
  claim never panics
  claim terminates

  if not is_ordered(value) { fail Unordered {} }
  @tree.set(position, value)
}

// Corrects the weight at a position, and keeps its value.
pub fn Series.set_weight(edit self, position: Int, weight: Int) {
  require 0 <= position < @size()
  claim @weights() == (old @weights()).with_item_at(position, weight)
  claim identical(@values(), old @values()) and @ties() == old @ties()
  claim Tree.beats.calls.size <= @levels() * @levels()
  claim never panics
  claim terminates

  @tree.set_weight(position, weight)
}

// Whether a scan can start here. That's at any item, or one step past the end that the scan is
// heading for, where it sees nothing. So an empty series can be scanned from either side too.
pub fn Series.can_start(self, start: Int, direction: Direction = :forward) -> Bool {
  match direction {
    :forward => 0 <= start <= @size()
    :backward => -1 <= start < @size()
  }
}

// The number of records that a scan from `start` finds. The item at `start` is the first.
pub fn Series.count(self, start: Int, direction: Direction = :forward) -> Int {
  require @can_start(start, direction)
  claim result == @scanned(start, direction).size
  claim Tree.beats.calls.size <= 2 * @levels() * (@levels() + 1)
  claim never panics
  claim terminates

  @tally_from(start, direction).count
}

// The sum of the weights of the records that a scan from `start` finds.
pub fn Series.total_weight(self, start: Int, direction: Direction = :forward) -> i128 {
  require @can_start(start, direction)
  claim result == scan.total_weight(@weights(), @scanned(start, direction))
  claim Tree.beats.calls.size <= 2 * @levels() * (@levels() + 1)
  claim never panics
  claim terminates

  @tally_from(start, direction).weight
}

// The position of a scan's record number `n`, counting from 0, or none if there's no such record.
pub fn Series.nth(self, start: Int, n: Int, direction: Direction = :forward) -> Int? {
  require @can_start(start, direction)
  claim result == @scanned(start, direction).get(n)
  claim Tree.beats.calls.size <= 2 * @levels() * (@levels() + 2)
  claim never panics
  claim terminates

  if not @has(start) or n < 0 { return none }
  spec all = @scanned(start, direction)
  if n == 0 { return start }
  var found = 1, bar = start, position = start + direction.step
  while @has(position) {
    invariant @has(bar) and @is_under_way(position, direction) and 1 <= found <= min(n, all.size)
    invariant Tree.beats.calls.size <= @blocks_done(position, direction) * (@levels() + 1)
    invariant all[found..] == @records_ahead(position, direction, bar)
    decreases scan.items_ahead(position, @size(), direction)

    block = blocks.widest_from(position, direction, @size())
    proof walk_through(self, block, direction, bar)
    found += @tree.tally(block, direction, bar).count
    if n < found {
      return @tree.nth_from_last(block, direction, bar, found - 1 - n)
    }

    bar = @tree.best_after(block, bar)
    position += direction.step * block.width
  }

  none
}

// The position of the first item beyond `start` that beats it, or none if nothing does.
pub fn Series.next_record(self, start: Int, direction: Direction = :forward) -> Int? {
  require 0 <= start < @size()
  claim result == @scanned(start, direction).get(1)
  claim Tree.beats.calls.size <= 3 * @levels()
  claim never panics
  claim terminates

  var position = start + direction.step
  while @has(position) {
    invariant @is_under_way(position, direction)
    invariant Tree.beats.calls.size <= @blocks_done(position, direction)
    invariant @scanned(start, direction) == [start] + @records_ahead(position, direction, start)
    decreases scan.items_ahead(position, @size(), direction)

    block = blocks.widest_from(position, direction, @size())
    proof walk_through(self, block, direction, start)
    if @tree.beats(@tree.peak(block), start) { return @tree.first_record(block, direction, start) }
    position += direction.step * block.width
  }

  none
}

// For how many positions an item stays the best, counting its own. That's the distance to the item
// that beats it, or if none does, to one step past the end.
pub fn Series.reign(self, start: Int, direction: Direction = :forward) -> Int {
  spec successor = scan.advance(start, result, direction)

  require 0 <= start < @size()
  claim 1 <= result <= scan.items_ahead(start, @size(), direction)
  claim every position, value in @values() {
    if scan.is_between(position, start, successor) {
      not scan.beats(value, @values()[start], @ties())
    }
  }

  claim if @values().get(successor) is some(value) { scan.beats(value, @values()[start], @ties()) }
  claim Tree.beats.calls.size <= 3 * @levels()
  claim never panics
  claim terminates

  proof scan.second_record(@values(), @ties(), direction, start)
  past_end = if direction == :forward { @size() } else { -1 }
  end = @next_record(start, direction) else past_end
  (end - start).abs()
}

// The positions of all the records that a scan from `start` finds, in the order that it meets them.
// It jumps from each to the next, so it doesn't visit the items between them.
pub fn Series.records(self, start: Int, direction: Direction = :forward) -> List<Int> {
  require @can_start(start, direction)
  claim result == @scanned(start, direction)
  claim Tree.beats.calls.size <= 3 * @levels() * result.size
  claim never panics
  claim terminates

  if not @has(start) { return [] }
  var positions: List<Int> = [start], latest = start
  while @next_record(latest, direction) is some(next) {
    invariant @has(latest)
      and positions + @scanned(latest, direction)[1..] == @scanned(start, direction)
    invariant Tree.beats.calls.size <= 3 * @levels() * (positions.size - 1)
    decreases scan.items_ahead(latest, @size(), direction)

    proof scan.second_record(@values(), @ties(), direction, latest)
    positions.push(next)
    latest = next
  }

  positions
}

fn Series.tally_from(self, start: Int, direction: Direction) -> Tally {
  claim @tree.is_tally_of(result, @scanned(start, direction))
  claim Tree.beats.calls.size <= 2 * @levels() * (@levels() + 1)
  claim never panics
  claim terminates

  if not @has(start) { return Tally {} }
  spec all = @scanned(start, direction)
  var total = @tree.tally_of_item(start), bar = start, position = start + direction.step
  while @has(position) {
    spec rest = @records_ahead(position, direction, bar)

    invariant @has(bar) and @is_under_way(position, direction)
    invariant Tree.beats.calls.size <= @blocks_done(position, direction) * (@levels() + 1)
    invariant total.count + rest.size == all.size and total.is_bounded()
    invariant total.weight + scan.total_weight(@weights(), rest)
      == scan.total_weight(@weights(), all)
    decreases scan.items_ahead(position, @size(), direction)

    block = blocks.widest_from(position, direction, @size())
    proof walk_through(self, block, direction, bar)
    total = total.plus(@tree.tally(block, direction, bar))
    bar = @tree.best_after(block, bar)
    position += direction.step * block.width
  }

  total
}

fn is_ordered<T: Ordered>(value: T) -> Bool { value == value }

fn Series.has(self, position: Int) -> Bool { 0 <= position < @size() }

// The claims above are written in terms of these definitions, which are never compiled.

pub spec fn Series.values(self) -> [T] { @tree.values }

pub spec fn Series.weights(self) -> [Int] { @tree.weights }

// The number of bits in the length, which is one more than its logarithm, rounded down. The claims
// limit a call's comparisons in terms of it. Every pass of every loop makes at least one, so that
// limits the steps too, and doesn't depend on how long it takes to compare two values.
pub spec fn Series.levels(self) -> Int { @size().bit_width() }

// The positions of the records that a scan from `start` finds.
pub spec fn Series.scanned(self, start: Int, direction: Direction) -> [Int] {
  scan.records(@values(), @ties(), direction, start)
}
