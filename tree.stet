// The items and their summaries, and the calls that need more than one of those parts.
//
// A query climbs from its start, and on each level takes in the rest of the group that it's in. A
// bar is the best value so far. If the bar is the value of the entry that the scan is leaving, that
// entry's tally has the answer. Otherwise the scan goes down into the next entry that beats the
// bar.
//
// Each call is a `simd fn`, so that the helpers which are inlined into it get vector instructions.
// A query passes its direction on as a literal, which gives it a copy of the code for each.

import cpu/simd512
import ./lanes { Mask, width }
import ./ranks { Ranks }
import ./record_highs { Direction, Ties }
import ./tallies { Correction, Tallies, Tally }
import ./weights { Weights }

pub type Tree<T: Ordered + Owned> {
  pub readonly ranks: Ranks<T>,
  pub readonly weights: Weights,
  tallies: Tallies,
}

internal fn Tree.new(ties: Ties) -> Tree<T> {
  Tree { ranks: Ranks<T>.new(ties), weights: Weights.ones(0), tallies: Tallies.new() }
}

// Each weight is 1.
internal fn Tree.of(take values: List<T>, ties: Ties) -> Tree<T> {
  // Without some room to spare, the first few appends would double the memory.
  spare = values.size / 16
  var tree = Tree {
    ranks: Ranks<T>.new(ties),
    weights: Weights.ones(values.size, spare),
    tallies: Tallies.new(),
  }

  tree.ranks.reserve(values.size + spare)
  for value in take values {
    tree.ranks.push_unranked(value)
    if lanes.lane_of(tree.ranks.size) == 0 { tree.close_tail() }
  }

  tree.ranks.rank_tail()
  tree
}

internal inline fn Tree.push(edit self, take value: T, weight: Int) {
  @weights.push(@ranks.size, weight)
  @ranks.push(value)
  if lanes.lane_of(@ranks.size) == 0 { @close_tail() }
}

simd fn Tree.close_tail(edit self) {
  simd512.enable()
  changed_level = @ranks.close_tail()
  @tallies.add_group(@ranks, @weights, changed_level)
}

internal simd fn Tree.set(edit self, position: Size, take value: T) {
  simd512.enable()
  if position >= @ranks.tail_start() {
    _ = @ranks.set(position, value)
    return
  }

  group = lanes.group_of(position)
  @prefetch(position)
  @weights.prefetch(group)
  old_records = [@ranks.records_of(0, group, :forward), @ranks.records_of(0, group, :backward)]
  (old_value, changed_level) = @ranks.set(position, value)
  new_value = @ranks.value(0, position)
  correction = if old_value < new_value {
    Correction { group, low: old_value, high: new_value, changed_level }
  } else {
    Correction { group, low: new_value, high: old_value, changed_level }
  }

  for direction in Direction.all {
    before = old_records[Int(direction)]
    after = @ranks.records_of(0, group, direction)
    if lanes.has(before | after, lanes.lane_of(position)) {
      difference =
        tallies.of_items(@weights, group, after).minus(tallies.of_items(@weights, group, before))
      @tallies.repair(@ranks, @weights, correction, difference, direction)
    }
  }
}

internal simd fn Tree.set_weight(edit self, position: Size, weight: Int) {
  simd512.enable()
  @prefetch(position)
  difference = Tally { weight: i128(weight) - @weights.get(position) }
  @weights.set(position, weight)
  if position >= @ranks.tail_start() { return }

  group = lanes.group_of(position)
  for direction in Direction.all {
    if lanes.has(@ranks.records_of(0, group, direction), lanes.lane_of(position)) {
      value = @ranks.value(0, position)
      correction = Correction { group, low: value, high: value, changed_level: 0 }
      @tallies.repair(@ranks, @weights, correction, difference, direction)
    }
  }
}

internal simd fn Tree.count(self, start: Size, direction: Direction) -> Int {
  simd512.enable()
  @prefetch(start)
  match direction {
    :forward => @count_toward(start, :forward)
    :backward => @count_toward(start, :backward)
  }
}

inline fn Tree.count_toward(self, start: Size, direction: Direction) -> Int {
  @sum(
    start,
    direction,
    (_, items) => items.count_ones(),
    (level, entry) => @tallies.count_after(level, entry, direction),
    group => @tallies.prefetch_count(group, direction),
  )
}

internal simd fn Tree.total_weight(self, start: Size, direction: Direction) -> i128 {
  simd512.enable()
  @prefetch(start)
  @weights.prefetch(lanes.group_of(start))
  match direction {
    :forward => @weight_toward(start, :forward)
    :backward => @weight_toward(start, :backward)
  }
}

inline fn Tree.weight_toward(self, start: Size, direction: Direction) -> i128 {
  @sum(
    start,
    direction,
    (group, items) => @weights.total(group, items),
    (level, entry) => @tallies.weight_after(level, entry, direction),
    group => {
      @tallies.prefetch_weight(group, direction)
      @weights.prefetch(group)
    },
  )
}

// A Size has at most 57 bits, and each level takes five of them.
const max_levels = 12

// A scan comes to a group of items with this bar, which the group's peak beats.
type Arrival<T> { group: Size, bar: read T }

// Adds up a measure of a scan's records, given that of some of a group's items, and that of the
// records after an entry. `prefetch` starts to load what those two will need for a group of items.
inline fn Tree.sum<T: Ordered + Owned, N: Addable>(
  self,
  first: Size,
  direction: Direction,
  of_items: fn(Size, Mask) -> N,
  after: fn(Int, Size) -> N,
  prefetch: fn(Size),
) -> N {
  var total: N = 0, start = first
  if start >= @ranks.tail_start() {
    records = @ranks.tail_records_from(lanes.lane_of(start), direction)
    total = of_items(lanes.group_of(start), records)
    start = @record_after(lanes.group_of(start), records, direction) else return total
  }

  // In a long series, each group of items is a wait for memory. So the climb only notes the groups
  // that it leads to and starts to load them, and they're all read afterward.
  var entry = lanes.group_of(start), bar = @ranks.best_below_peak(0, start, direction)
  var arrivals = [Arrival { group: 0, bar: @ranks.highest() }; max_levels], arrived = 0
  leaves_at_peak = bar is none and @ranks.top() > 1
  if leaves_at_peak {
    prefetch(entry)
  } else if @is_long() and entry > 0 {
    // The next record is likelier to be in the next group than in any other.
    @ranks.prefetch(0, entry + direction.step)
    prefetch(entry + direction.step)
  }

  for level in 1..@ranks.top() {
    if bar is some(value) {
      if @ranks.next_beater(level, entry, value, direction) is some(beater) {
        group = @ranks.descend(level, beater, value, direction, (above, passed) => {
          total += after(above, passed)
        })

        @ranks.prefetch(0, group)
        prefetch(group)
        arrivals[arrived] = Arrival { group, bar: value }
        arrived += 1

        // The beater would give the same answer, but this needn't wait for it to be found.
        bar = @ranks.best_below_peak(level, entry + direction.step, direction)
      }
    } else {
      if level > 1 { total += after(level, entry) }
      bar = @ranks.best_below_peak(level, entry, direction)
    }

    entry = lanes.group_of(entry)
  }

  if direction == :forward {
    items = @ranks.tail_records_over(bar else @ranks.highest())
    if items != 0 { total += of_items(lanes.group_of(@ranks.size), items) }
  }

  total += of_items(lanes.group_of(start), @ranks.records_from(0, start, direction))
  if leaves_at_peak { total += after(1, lanes.group_of(start)) }
  for arrival in arrivals[..arrived] {
    total += of_items(arrival.group, @ranks.items_over(arrival.group, arrival.bar, direction))
    total += after(1, arrival.group)
  }

  total
}

internal simd fn Tree.nth(self, start: Size, n: Size, direction: Direction) -> Int? {
  simd512.enable()
  @prefetch(start)
  match direction {
    :forward => @nth_toward(start, n, :forward)
    :backward => @nth_toward(start, n, :backward)
  }
}

inline fn Tree.nth_toward(self, first: Size, n: Size, direction: Direction) -> Int? {
  var to_skip: Int = n, start = first
  if start >= @ranks.tail_start() {
    records = @ranks.tail_records_from(lanes.lane_of(start), direction)
    if to_skip < records.count_ones() {
      return @ranks.tail_start() + lanes.nth(records, to_skip, direction)
    }

    to_skip -= records.count_ones()
    start = try @record_after(lanes.group_of(start), records, direction)
  }

  var entry = lanes.group_of(start), bar = @ranks.best_below_peak(0, start, direction)
  nearby = @ranks.records_from(0, start, direction)
  if to_skip < nearby.count_ones() { return entry * width + lanes.nth(nearby, to_skip, direction) }
  to_skip -= nearby.count_ones()
  for level in 1..@ranks.top() {
    var count = 0, first_record = entry
    if bar is some(value) {
      first_record = @ranks.next_beater(level, entry, value, direction) else {
        entry = lanes.group_of(entry)
        continue
      }

      group = @ranks.descend(level, first_record, value, direction, (above, passed) => {
        count += @tallies.count_after(above, passed, direction)
      })

      count += @ranks.items_over(group, value, direction).count_ones()
      count += @tallies.count_after(1, group, direction)
    } else {
      count = @tallies.count_after(level, entry, direction)
    }

    if to_skip < count {
      return @tallies.nth_from_last(@ranks, level, first_record, direction, count - 1 - to_skip)
    }

    to_skip -= count
    bar = @ranks.best_below_peak(level, first_record, direction)
    entry = lanes.group_of(entry)
  }

  if direction == :backward { return none }
  items = @ranks.tail_records_over(bar else @ranks.highest())
  if to_skip < items.count_ones() {
    @ranks.tail_start() + lanes.nth(items, to_skip, :forward)
  } else {
    none
  }
}

internal simd fn Tree.next_record(self, start: Size, direction: Direction) -> Int? {
  simd512.enable()
  @prefetch(start)
  match direction {
    :forward => @ranks.next_record(start, :forward)
    :backward => @ranks.next_record(start, :backward)
  }
}

// Whether there are more than 32,768 items or so. Fewer are likely to be in the cache already.
inline fn Tree.is_long(self) -> Bool { @ranks.top() > 3 }

// Starts to load the two lowest groups that hold a position.
inline fn Tree.prefetch(self, position: Size) {
  if not @is_long() { return }
  @ranks.prefetch(0, lanes.group_of(position))
  @ranks.prefetch(1, lanes.group_of(lanes.group_of(position)))
}

// The record that follows these, which are a scan's last in their group.
inline fn Tree.record_after(self, group: Size, records: Mask, direction: Direction) -> Int? {
  @next_record(group * width + lanes.last(records, direction), direction)
}

internal simd fn Tree.records(self, first: Size, direction: Direction) -> List<Int> {
  simd512.enable()
  var positions = List<Int>(), start = first
  positions.reserve_exact(@count(first, direction))
  loop {
    group = lanes.group_of(start)
    records = @ranks.items_from(start, direction)
    var rest = records
    while rest != 0 {
      lane = lanes.first(rest, direction)
      positions.push(group * width + lane)
      rest &= ~lanes.only(lane)
    }

    start = @record_after(group, records, direction) else return positions
  }
}

// The rest is for claims, and is never compiled.

pub spec fn Tree.values(self) -> [T] { @ranks.values_of(0, 0, @ranks.size) }

pub spec fn Tree.all_weights(self) -> [Int] {
  List.filled_by(@ranks.size, position => @weights.get(position))
}

pub spec fn Tree.is_valid(self) -> Bool {
  @ranks.is_valid()
    and @weights.has_rows_for(@ranks.size)
    and @tallies.match_a_scan(@values(), @all_weights(), @ranks.ties, @ranks.top())
}
