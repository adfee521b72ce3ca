// For each entry above the items, in each direction, the records that a scan finds in the rest of
// that entry's group once it has been through the entry. Its bar is then the entry's own value.
//
// That's enough to tally the records in an entry over any bar by going down one path, and a change
// to an item is repaired by going up one.

part proofs/tallies

import cpu/simd512
import ./lanes { Mask, width }
import ./ranks { Ranks }
import ./record_highs { Direction, Ties }
import ./scan
import ./weights { Weights }

// A number of records, and the sum of their weights. No list is long enough to overflow that sum.
pub data Tally { count: Int = 0, weight: i128 = 0 }

pub fn Tally.plus(self, other: Tally) -> Tally {
  Tally { count: @count + other.count, weight: @weight + other.weight }
}

pub fn Tally.minus(self, other: Tally) -> Tally {
  Tally { count: @count - other.count, weight: @weight - other.weight }
}

pub inline fn of_items(weights: Weights, group: Size, items: Mask) -> Tally {
  Tally { count: items.count_ones(), weight: weights.total(group, items) }
}

// One level's tallies in one direction. The counts are apart, since most queries need only those.
type Column { counts: List<Int> = [], weights: List<i128> = [] }

// The first of the levels here is level 1.
pub type Tallies { levels: List<[Column; 2]> }

internal fn Tallies.new() -> Tallies { Tallies { levels: [] } }

inline fn Tallies.column(self, level: Int, direction: Direction) -> edit Column {
  @levels[level - 1][Int(direction)]
}

internal fn Tallies.count_after(self, level: Int, entry: Size, direction: Direction) -> Int {
  @column(level, direction).counts[entry]
}

internal fn Tallies.weight_after(self, level: Int, entry: Size, direction: Direction) -> i128 {
  @column(level, direction).weights[entry]
}

// These two start to load the tally of an entry on level 1, where most of the tallies are.
internal fn Tallies.prefetch_count(self, entry: Size, direction: Direction) {
  @column(1, direction).counts.prefetch(entry)
}

internal fn Tallies.prefetch_weight(self, entry: Size, direction: Direction) {
  @column(1, direction).weights.prefetch(entry)
}

fn Tallies.after(self, level: Int, entry: Size, direction: Direction) -> Tally {
  Tally {
    count: @count_after(level, entry, direction),
    weight: @weight_after(level, entry, direction),
  }
}

// The position of the record that has `n` more after it in this entry's group, for a scan that goes
// through the entry and has its value as a record.
internal inline fn Tallies.nth_from_last<T: Ordered + Owned>(
  self,
  ranks: Ranks<T>,
  first_level: Int,
  first_entry: Size,
  direction: Direction,
  n: Int,
) -> Size {
  var records = ranks.records_from(first_level, first_entry, direction)
  var group = lanes.group_of(first_entry), to_skip = n
  for level in reverse 1..=first_level {
    counts = @column(level, direction).counts[..]
    late_enough = lanes.where_item(counts, group * width, count => count <= to_skip)
    group = group * width + lanes.first(records & late_enough, direction)
    to_skip -= counts[group]
    records = ranks.records_of(level - 1, group, direction)
  }

  group * width + lanes.nth(records, to_skip, lanes.opposite(direction))
}

// Catches up with a new last group of items, which added or changed an entry on each level up to
// `changed_level`.
internal inline fn Tallies.add_group<T: Ordered + Owned>(
  edit self,
  ranks: Ranks<T>,
  weights: Weights,
  changed_level: Int,
) {
  newest = lanes.group_of(ranks.size) - 1
  var entry = newest
  for level in 1..min(changed_level + 1, ranks.top()) {
    if level > @levels.size { @levels.push([Column {}, Column {}]) }
    for edit column in @levels[level - 1] {
      column.counts.grow_to(entry + 1, 0)
      column.weights.grow_to(entry + 1, 0)
    }

    group = lanes.group_of(entry)
    _ = @recount(ranks, weights, level, group, lanes.only(lanes.lane_of(entry)), :backward)
    entry = group
  }

  // Going forward, the new items matter to the entries that their peak beats.
  peak = ranks.value(1, newest)
  entry = newest
  for level in 1..ranks.top() {
    group = lanes.group_of(entry)
    reached = ranks.run_beaten_by(peak, level, entry, :forward)
    if reached != 0 {
      _ = @recount(ranks, weights, level, group, reached, :forward)
    }

    if reached != lanes.before(lanes.lane_of(entry), :forward) { break }
    entry = group
  }
}

// A correction to an item that is, or was, a record for a scan through its group.
pub data Correction<T> {
  group: Size,
  // The lower and the higher of the item's old and new values.
  low: read T,
  high: read T,
  // The highest level that has a changed entry.
  changed_level: Int,
}

// Catches up with a correction, which made this much difference to the records of its group.
internal simd fn Tallies.repair<T: Ordered + Owned>(
  edit self,
  ranks: Ranks<T>,
  weights: Weights,
  correction: Correction<T>,
  group_difference: Tally,
  direction: Direction,
) {
  simd512.enable()

  // The difference is always to the records of a scan through the entry, with no bar.
  var entry = correction.group, difference = group_difference
  for level in 1..ranks.top() {
    group = lanes.group_of(entry)
    if level <= correction.changed_level {
      own = lanes.only(lanes.lane_of(entry))
      difference = difference.plus(@recount(ranks, weights, level, group, own, direction))
    }

    // A scan whose bar is below both of the item's values sees that same difference, and one whose
    // bar is above both sees none. Only those in between have to be recounted.
    shifted = ranks.run_beaten_by(correction.low, level, entry, direction)
    reached = ranks.run_beaten_by(correction.high, level, entry, direction)
    @add(level, group, shifted, direction, difference)
    if reached != shifted {
      difference = @recount(ranks, weights, level, group, reached & ~shifted, direction)
    }

    if reached != ranks.entries_before(level, entry, direction) { break }
    entry = group
  }
}

// Recounts one entry, or a run of neighbors before a change, where nothing between the run and the
// change is higher than the run's last entry. The tallies after the run have to be right. Returns
// the difference for its first entry.
simd fn Tallies.recount<T: Ordered + Owned>(
  edit self,
  ranks: Ranks<T>,
  weights: Weights,
  level: Int,
  group: Size,
  run: Mask,
  direction: Direction,
) -> Tally {
  simd512.enable()
  match direction {
    :forward => @recount_toward(ranks, weights, level, group, run, :forward)
    :backward => @recount_toward(ranks, weights, level, group, run, :backward)
  }
}

inline fn Tallies.recount_toward<T: Ordered + Owned>(
  edit self,
  ranks: Ranks<T>,
  weights: Weights,
  level: Int,
  group: Size,
  run: Mask,
  direction: Direction,
) -> Tally {
  var rest = run, difference = Tally {}
  while rest != 0 {
    lane = lanes.last(rest, direction)
    entry = group * width + lane
    tally = @work_out(ranks, weights, level, entry, direction)
    difference = tally.minus(@after(level, entry, direction))

    // The entries just before this one that don't beat it come to the change with the same bar.
    higher = ranks.records_from(level, entry, lanes.opposite(direction)) & ~lanes.only(lane)
    alike = lanes.past_all(rest, higher, direction)
    @add(level, group, alike, direction, difference)
    rest &= ~alike
  }

  difference
}

// What an entry's tally should be, given those after it and below it.
inline fn Tallies.work_out<T: Ordered + Owned>(
  self,
  ranks: Ranks<T>,
  weights: Weights,
  level: Int,
  entry: Size,
  direction: Direction,
) -> Tally {
  lane = lanes.lane_of(entry)
  ahead = ranks.records_from(level, entry, direction) & ~lanes.only(lane)
  if ahead == 0 { return Tally {} }

  var tally = Tally {}
  bar = ranks.value(level, entry)
  next = entry - lane + lanes.first(ahead, direction)
  group = ranks.descend(level, next, bar, direction, (above, passed) => {
    tally = tally.plus(@after(above, passed, direction))
  })

  items = ranks.items_over(group, bar, direction)
  tally.plus(@after(1, group, direction)).plus(of_items(weights, group, items))
}

// Adds to the tallies of a run of neighboring entries.
inline fn Tallies.add(
  edit self,
  level: Int,
  group: Size,
  run: Mask,
  direction: Direction,
  more: Tally,
) {
  edit column = @column(level, direction)
  for entry in group * width + run.trailing_zeros()..group * width + run.bit_width() {
    column.counts[entry] += more.count
    column.weights[entry] += more.weight
  }
}
