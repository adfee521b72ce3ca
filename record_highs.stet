// An updatable sequence that counts and indexes its records: the items that beat everything before
// them, as seen from any starting position in either direction.
//
// This file checks each call's arguments and says what it promises. tree.stet does the work.

pub module

import ./scan
import ./steps { Steps }
import ./tree { Tree, best_is_last, is_before, matches_window, sizes_agree }

// A scan goes :forward to the last item, or :backward to the first.
pub table Direction | step: Int {
  forward           | 1
  backward          | -1
}

// Whether a value that equals the best so far is a record.
pub type Ties = ignored | counted

// The value isn't equal to itself, because it is or holds a NaN, so nothing can be ranked by it.
pub data Unordered {}

Unordered is Shown {
  fn text(self) -> Text { "a NaN can't be ranked among other values" }
}

// A value for a scan to begin with as its best so far. It's never a NaN, so a query that's given
// one can't fail. It borrows its value, apart from a small plain one such as a number.
pub type Level<T: Ordered> { value: read T }
  claim @value == @value

// A Str or a slice, such as `Series.get` returns, is first copied to make a Text or a List, which
// lasts until the end of the caller's block. `Series.get_level` doesn't do that.
pub fn Level.of(value: T) -> Level<T> fails Unordered {
  claim fails == (value != value)
  claim if succeeds { identical(result.bar(), value) }
  claim never panics
  claim terminates

  if not is_ordered(value) { fail Unordered {} }
  Level { value }
}

pub type Series<T: Ordered + Owned> { tree: Tree<T> }
  claim @tree.is_valid()

pub fn Series.new(ties: Ties = :ignored) -> Series<T> {
  claim result.size() == 0 and result.ties() == ties
  claim never panics

  Series { tree: Tree<T>.new(ties) }
}

// A series of these values, each with a weight of 1.
pub fn Series.of(take values: List<T>, ties: Ties = :ignored) -> Series<T> fails Unordered {
  claim fails == (old values).any(value => value != value)
  claim if succeeds {
    result.ties() == ties
      and identical(result.values(), old values)
      and result.weights().all(weight => weight == 1)
  }

  claim if succeeds {
    steps.for_new_group(result.height())
      .times(result.size() / 32)
      .plus(Steps { lookups: 32 })
      .suffice()
  }

  claim never panics
  claim terminates

  if not values.all(is_ordered) { fail Unordered {} }
  Series { tree: Tree.of(values, ties) }
}

pub fn Series.ties(self) -> Ties { @tree.ranks.ties }

pub fn Series.size(self) -> Size {
  claim result == @values().size and result == @weights().size

  @tree.ranks.size
}

// The value at a position, or none if there's no such position.
pub fn Series.get(self, position: Int) -> read T? {
  claim identical(result, @values().get(position))
  claim if result is some(value) { value == value }
  claim Steps { lookups: 1 }.suffice()
  claim never panics
  claim terminates

  proof sizes_agree(@tree)
  if @has(position) { @tree.ranks.value(0, position) } else { none }
}

// The weight at a position, or none if there's no such position.
pub fn Series.get_weight(self, position: Int) -> Int? {
  claim result == @weights().get(position)
  claim Steps { lookups: 1 }.suffice()
  claim never panics
  claim terminates

  proof sizes_agree(@tree)
  if @has(position) { @tree.weights.get(position) } else { none }
}

// The value at a position as a level, or none if there's no such position. It takes no longer for a
// long text or list, which it borrows from the series.
pub fn Series.get_level(self, position: Int) -> Level<T>? {
  claim (result is not none) == (0 <= position < @size())
  claim if result is some(level) { identical(level.bar(), @values()[position]) }
  claim Steps { lookups: 1 }.suffice()
  claim never allocates
  claim never panics
  claim terminates

  // A stored value has already been tested for NaNs, and `Level.of` would read all of it again.
  Level { value: try @get(position) }
}

// Appends an item.
pub fn Series.push(edit self, take value: T, weight: Int = 1) fails Unordered {
  claim fails == (old value != old value)
  claim if fails { identical(self, old self) }
  claim if succeeds {
    identical(@values(), old @values() + [old value]) and @weights() == old @weights() + [weight]
  }

  claim @ties() == old @ties()
  claim Steps { lookups: 2 }.plus(
    if succeeds and @size() % 32 == 0 { steps.for_new_group(@height()) } else { Steps {} }
  ).suffice()
  claim never panics
  claim terminates

  if not is_ordered(value) { fail Unordered {} }
  @tree.push(value, weight)
  proof sizes_agree(@tree)
}

// Appends these values in order, each with a weight of 1. If one is refused, none of them goes in.
pub fn Series.push_all(edit self, take values: List<T>) fails Unordered {
  claim fails == (old values).any(value => value != value)
  claim if fails { identical(self, old self) }
  claim if succeeds {
    identical(@values(), old @values() + old values)
      and @weights() == old @weights() + (old values).map(_ => 1)
  }

  claim @ties() == old @ties()
  claim steps.for_appends(@height(), old @size(), @size()).suffice()
  claim never panics
  claim terminates

  if not values.all(is_ordered) { fail Unordered {} }

  // Reserving just this batch's room would have each small batch copy the whole series.
  for done, value in take values {
    invariant @tree.is_valid() and @ties() == old @ties() and @size() == old @size() + done
    invariant identical(@values(), old @values() + (old values)[..done])
    invariant @weights() == old @weights() + (old values)[..done].map(_ => 1)
    invariant steps.for_appends(@height(), old @size(), @size()).suffice()

    @tree.push(value, 1)
    proof sizes_agree(@tree)
    proof steps.one_more_append(old @size(), @size() - 1, @tree.ranks.top())
  }
}

// The same, for items that each have a value and a weight.
pub fn Series.push_all_weighted(edit self, take items: List<(T, Int)>) fails Unordered {
  claim fails == (old items).any(item => item.0 != item.0)
  claim if fails { identical(self, old self) }
  claim if succeeds {
    identical(@values(), old @values() + (old items).map(item => item.0))
      and @weights() == old @weights() + (old items).map(item => item.1)
  }

  claim @ties() == old @ties()
  claim steps.for_appends(@height(), old @size(), @size()).suffice()
  claim never panics
  claim terminates

  if not items.all(item => is_ordered(item.0)) { fail Unordered {} }
  for done, (value, weight) in take items {
    invariant @tree.is_valid() and @ties() == old @ties() and @size() == old @size() + done
    invariant identical(@values(), old @values() + (old items)[..done].map(item => item.0))
    invariant @weights() == old @weights() + (old items)[..done].map(item => item.1)
    invariant steps.for_appends(@height(), old @size(), @size()).suffice()

    @tree.push(value, weight)
    proof sizes_agree(@tree)
    proof steps.one_more_append(old @size(), @size() - 1, @tree.ranks.top())
  }
}

// Corrects the value at a position, and keeps its weight.
pub fn Series.set(edit self, position: Int, take value: T) fails Unordered {
  require 0 <= position < @size()
  claim fails == (old value != old value)
  claim if fails { identical(self, old self) }
  claim if succeeds {
    identical(@values(), (old @values()).with_item_at(position, old value))
  }

  claim @weights() == old @weights() and @ties() == old @ties()
  claim steps.for_correction(@height()).suffice()
  claim never panics
  claim terminates

  if not is_ordered(value) { fail Unordered {} }
  @tree.set(position, value)
  proof sizes_agree(@tree)
}

// Corrects the weight at a position, and keeps its value.
pub fn Series.set_weight(edit self, position: Int, weight: Int) {
  require 0 <= position < @size()
  claim @weights() == (old @weights()).with_item_at(position, weight)
  claim identical(@values(), old @values()) and @ties() == old @ties()
  claim steps.for_weight_correction(@height()).suffice()
  claim never panics
  claim terminates

  @tree.set_weight(position, weight)
  proof sizes_agree(@tree)
}

// Whether a scan can start here. That's at any item, or one step past the end that the scan is
// heading for, where it sees nothing. So an empty series can be scanned from either side too.
//
// A scan stops just before its `end`, which can be anywhere from the start to that step past the
// end.
pub fn Series.can_start(
  self,
  start: Int,
  direction: Direction = :forward,
  end: Int? = none,
) -> Bool {
  // Going that way, there are from none to all of the items left, and it sees from none to all of
  // those.
  claim result
    == (0
      <= scan.items_until(start, end, @size(), direction)
      <= scan.items_ahead(start, @size(), direction)
      <= @size())

  match direction {
    :forward => 0 <= start <= (end else @size()) <= @size()
    :backward => -1 <= (end else -1) <= start < @size()
  }
}

// The number of records that a scan from `start` finds. Without a level, the item at `start` is the
// first. With one, the first is the first item that beats it.
pub fn Series.count(
  self,
  start: Int,
  direction: Direction = :forward,
  end: Int? = none,
  level: Level<T>? = none,
) -> Int {
  require @can_start(start, direction, end)
  claim result == @scanned_window(start, direction, end, level).size
  claim steps.for_total(@height()).plus(@steps_for_end(end)).plus(@steps_for_level(level)).suffice()
  claim never panics
  claim terminates

  proof sizes_agree(@tree)
  first = @first_record(start, direction, end, level) else return 0
  proof matches_window(@tree, first, end, direction)
  @tree.count_until(first, end, direction)
}

// The sum of the weights of the records that a scan from `start` finds.
pub fn Series.total_weight(
  self,
  start: Int,
  direction: Direction = :forward,
  end: Int? = none,
  level: Level<T>? = none,
) -> i128 {
  require @can_start(start, direction, end)
  claim result == scan.total_weight(@weights(), @scanned_window(start, direction, end, level))
  claim steps.for_total(@height()).plus(@steps_for_end(end)).plus(@steps_for_level(level)).suffice()
  claim never panics
  claim terminates

  proof sizes_agree(@tree)
  first = @first_record(start, direction, end, level) else return 0
  proof matches_window(@tree, first, end, direction)
  @tree.weight_until(first, end, direction)
}

// The position of a scan's record number `n`, counting from 0, or none if there's no such record.
pub fn Series.nth(
  self,
  start: Int,
  n: Int,
  direction: Direction = :forward,
  end: Int? = none,
  level: Level<T>? = none,
) -> Int? {
  require @can_start(start, direction, end)
  claim result == @scanned_window(start, direction, end, level).get(n)
  claim steps.for_nth(@height()).plus(@steps_for_level(level)).suffice()
  claim never panics
  claim terminates

  proof sizes_agree(@tree)
  first = try @first_record(start, direction, end, level)
  if @has(n) { @tree.nth_until(first, end, n, direction) } else { none }
}

// The position of a scan's last record, or none if it has no records. Of equal highest values,
// that's the first that it meets if ties are ignored, and the last if they're counted.
pub fn Series.best(
  self,
  start: Int,
  direction: Direction = :forward,
  end: Int? = none,
  level: Level<T>? = none,
) -> Int? {
  require @can_start(start, direction, end)
  claim result == @scanned_window(start, direction, end, level).last()
  claim steps.for_best(@height()).plus(@steps_for_level(level)).suffice()
  claim never panics
  claim terminates

  proof sizes_agree(@tree)
  first = try @first_record(start, direction, end, level)
  best = @tree.best(first, end else @past_end(direction), direction)
  proof best_is_last(@tree, first, end, direction, best)
  best
}

// The position of the first item beyond `start` that beats it, or none if nothing does.
pub fn Series.next_record(self, start: Int, direction: Direction = :forward) -> Int? {
  require 0 <= start < @size()
  claim result == @scanned(start, direction).get(1)
  claim steps.for_next_record(@height()).suffice()
  claim never panics
  claim terminates

  proof sizes_agree(@tree)
  proof scan.second_record(@values(), @ties(), direction, start)
  @tree.next_record(start, direction)
}

// For how many positions an item stays the best, counting its own. That's the distance to the item
// that beats it, or if none does, to one step past the end.
pub fn Series.reign(self, start: Int, direction: Direction = :forward) -> Int {
  spec successor = scan.advance(start, result, direction)

  require 0 <= start < @size()
  claim 1 <= result <= scan.items_ahead(start, @size(), direction)
  claim every position, value in @values() {
    if scan.is_between(position, start, successor) {
      not scan.beats(value, @values()[start], @ties())
    }
  }

  claim if @values().get(successor) is some(value) { scan.beats(value, @values()[start], @ties()) }

  claim steps.for_next_record(@height()).suffice()
  claim never panics
  claim terminates

  proof scan.second_record(@values(), @ties(), direction, start)
  end = @next_record(start, direction) else @past_end(direction)
  (end - start).abs()
}

// The positions of all the records that a scan from `start` finds, in the order that it meets them.
// It jumps from each to the next, so it doesn't visit the items between them.
pub fn Series.records(
  self,
  start: Int,
  direction: Direction = :forward,
  end: Int? = none,
  level: Level<T>? = none,
) -> List<Int> {
  require @can_start(start, direction, end)
  claim result == @scanned_window(start, direction, end, level)
  claim steps.for_records(@height(), result.size)
    .plus(@steps_for_end(end))
    .plus(@steps_for_level(level))
    .suffice()
  claim never panics
  claim terminates

  proof sizes_agree(@tree)
  first = @first_record(start, direction, end, level) else return []
  stop = end else return @tree.records(first, direction)
  @tree.records_until(first, stop, direction)
}

fn is_ordered<T: Ordered>(value: T) -> Bool { value == value }

fn Series.has(self, position: Int) -> Bool { 0 <= position < @size() }

fn Series.past_end(self, direction: Direction) -> Int {
  if direction == :forward { @size() } else { -1 }
}

// The position of a scan's first record, or none if it has no records. It's inline, so that a query
// pays nothing for an end or a level that it wasn't given.
inline fn Series.first_record(
  self,
  start: Int,
  direction: Direction,
  end: Int?,
  level: Level<T>?,
) -> Size? {
  spec records = @scanned_window(start, direction, end, level)

  proved require @can_start(start, direction, end)
  claim if result is some(first) {
    @tree.has_window(first, end, direction)
      and records == @tree.course(direction).scanned_until(first, end)
  } else {
    records.is_empty()
  }

  claim @steps_for_level(level).suffice()
  claim never panics
  claim terminates

  proof sizes_agree(@tree)
  if not @has(start) { return none }
  var first = start
  if level is some(given) {
    beater = @tree.first_over(start, given.value, direction)
    proof {
      length = scan.items_until(start, end, @size(), direction)
      skipped = if beater is some(position) {
        min((position - start).abs(), length)
      } else {
        length
      }

      scan.level_is_passed(given.value, @values(), @ties(), direction, start, length, skipped)
    }

    first = try beater
  }

  if is_before(first, end, direction) { first } else { none }
}

// The claims above are written in terms of these definitions, which are never compiled.

pub spec fn Series.values(self) -> [T] { @tree.values() }

pub spec fn Series.weights(self) -> [Int] { @tree.all_weights() }

// The number of bits in the length, which is one more than its logarithm, rounded down.
pub spec fn Series.levels(self) -> Int { @size().bit_width() }

// The most levels of groups that a series of this length has. The limits in steps.stet are in terms
// of it.
pub spec fn Series.height(self) -> Int { @levels().ceil_div(5) }

// The positions of the records that a scan from `start` finds.
pub spec fn Series.scanned(self, start: Int, direction: Direction) -> [Int] {
  scan.records(@values(), @ties(), direction, start)
}

// The same, for a scan that may have an end and a level.
pub spec fn Series.scanned_window(
  self,
  start: Int,
  direction: Direction,
  end: Int?,
  level: Level<T>?,
) -> [Int] {
  claim if end is none and level is none { result == @scanned(start, direction) }

  length = scan.items_until(start, end, @size(), direction)
  scan.window_over(
    if level is some(given) { given.bar() } else { none },
    @values(),
    @ties(),
    direction,
    start,
    length,
  )
}

// The value that a scan with this level begins with as its best so far.
pub spec fn Level.bar(self) -> T { @value }

// What an end adds to the steps of a query that has to count or total its records.
inline spec fn Series.steps_for_end(self, end: Int?) -> Steps {
  steps.for_end(@height()).only_if(end is not none)
}

inline spec fn Series.steps_for_level(self, level: Level<T>?) -> Steps {
  steps.for_level(@height()).only_if(level is not none)
}
