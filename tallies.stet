// For each entry above the items, in each direction, the records that a scan finds in the rest of
// that entry's group once it has been through the entry. Its bar is then the entry's own value.
//
// That's enough to tally the records in an entry over any bar by going down one path, and a change
// to an item is repaired by going up one.

part tallies/appends, tallies/corrections
part proofs/tallies, proofs/recounting, proofs/repairing, proofs/appending

import cpu/simd512
import ./lanes { Mask, is_in, precedes, width }
import ./proofs/changes { Change }
import ./proofs/spans { ancestor }
import ./proofs/stretches { beats_all, far, in_order, is_highest, is_within, near, none_beats }
import ./proofs/totals { Course, Total }
import ./ranks as ranking { Ranks }
import ./record_highs { Direction }
import ./scan
import ./steps { Steps }
import ./weights { Weights }

// A number of records, and the sum of their weights. No list is long enough to overflow that sum.
pub data Tally { count: Int = 0, weight: i128 = 0 }

internal fn Tally.plus(self, other: Tally) -> Tally {
  proved require -(1 << 126) < @weight + other.weight < 1 << 126

  Tally { count: @count + other.count, weight: @weight + other.weight }
}

internal fn Tally.minus(self, other: Tally) -> Tally {
  Tally { count: @count - other.count, weight: @weight - other.weight }
}

// The parts of a tally that are wanted. It's always given as a literal, so the other costs nothing.
pub type Measure = count | weight | both

// The tally of some of a group's items.
internal inline fn of_items(weights: Weights, group: Size, items: Mask, measure: Measure) -> Tally {
  proved require group * width < weights.capacity()
  claim result.measures(
    Total { count: items.count_ones(), weight: weights.total_below(group, items, width) },
    measure,
  )
  claim never panics
  claim terminates

  Tally {
    count: if measure == :weight { 0 } else { items.count_ones() },
    weight: if measure == :count { 0 } else { weights.total(group, items) },
  }
}

// One level's tallies in one direction. The counts are apart, since most queries need only those.
type Column { counts: List<Int> = [], weights: List<i128> = [] }

// The first of the levels here is level 1.
pub type Tallies { levels: List<[Column; 2]> }

internal fn Tallies.new() -> Tallies { Tallies { levels: [] } }

inline fn Tallies.column(self, level: Int, direction: Direction) -> edit Column {
  @levels[level - 1][Int(direction)]
}

// Starts to load the tally of an entry on level 1, where most of the tallies are.
internal inline fn Tallies.prefetch(self, entry: Size, direction: Direction, measure: Measure) {
  proved require @column_at(1, direction).counts.size > 0
  claim never panics

  if measure != :weight { @column(1, direction).counts.prefetch(entry) }
  if measure != :count { @column(1, direction).weights.prefetch(entry) }
}

internal inline fn Tallies.after(
  self,
  level: Int,
  entry: Size,
  direction: Direction,
  measure: Measure,
) -> Tally {
  proved require entry < @column_at(level, direction).counts.size
    and entry < @column_at(level, direction).weights.size
  claim result.measures(@column_at(level, direction).at(entry), measure)
  claim never panics

  Tally {
    count: if measure == :weight { 0 } else { @column(level, direction).counts[entry] },
    weight: if measure == :count { 0 } else { @column(level, direction).weights[entry] },
  }
}

// Goes down from an entry that beats a bar to the first group of items within it that does. Returns
// that, and the records that come after its own group on level 1, up to the end of the first
// entry's.
internal inline fn Tallies.descend<T: Ordered + Owned>(
  self,
  ranks: Ranks<T>,
  first_level: Int,
  first_entry: Size,
  bar: T,
  direction: Direction,
  measure: Measure,
  course: ProofOnly<Course<T>>,
  start: ProofOnly<Int>,
) -> (Size, Tally) {
  spec grouped = ranks.grouped()
  spec entered = course.total(start, entering(grouped, first_level, first_entry, direction))
  spec end = leaving_group(grouped, first_level, first_entry, direction)

  proved require is_course_of(course, ranks)
    and course.direction == direction
    and 0 < first_level < ranks.top()
  proved require @fit(ranks, direction)
    and @match_on(course, grouped, 1, first_level)
    and @is_right(course, grouped, first_level, first_entry)
  proved require arrives(ranks, course, start, first_level, first_entry, bar)
  claim arrives(ranks, course, start, 1, result.0, bar) and @is_right(course, grouped, 1, result.0)
  claim course.total(start, entering(grouped, 1, result.0, direction)) == entered
  claim result.1.measures(
    course.between(start, leaving_group(grouped, 1, result.0, direction), end),
    measure,
  )
  claim Steps { searches: first_level - 1, tally_reads: first_level - 1 }.suffice()
  claim never panics
  claim terminates

  proof ranking.sizes(ranks)
  var entry = first_entry, passed = Tally {}
  for level in reverse 1..first_level {
    invariant Steps { searches: first_level - level, tally_reads: first_level - level }.suffice()
    invariant arrives(ranks, course, start, level, entry, bar)
      and @is_right(course, grouped, level, entry)
    invariant passed.measures(
      course.between(start, leaving_group(grouped, level, entry, direction), end),
      measure,
    )

    proof tally_follows_arrival(ranks, course, start, level + 1, entry, bar)
    proof spans.group_cuts(grouped, level, entry)
    passed = passed.plus(@after(level + 1, entry, direction, measure))
    within = ranks.first_within(level, entry, bar, direction)
    proof pass_over(
      ranks,
      course,
      start,
      bar,
      level,
      near(entry, direction) * width,
      near(within, direction),
    )
    proof tally_is_right(self, ranks, course, level, within)
    entry = within
  }

  (entry, passed)
}

// The records in a group of items whose peak beats a bar, and after it in its own group on level 1.
internal inline fn Tallies.from_group<T: Ordered + Owned>(
  self,
  ranks: Ranks<T>,
  weights: Weights,
  group: Size,
  bar: T,
  direction: Direction,
  measure: Measure,
  start: ProofOnly<Int>,
) -> Tally {
  spec course = course_of(ranks, weights, direction)
  spec grouped = ranks.grouped()

  proved require ranks.is_valid() and ranks.top() > 1 and weights.capacity() >= grouped
  proved require @fit(ranks, direction) and @is_right(course, grouped, 1, group)
  proved require arrives(ranks, course, start, 1, group, bar)
  claim result.measures(
    course.between(
      start,
      entering(grouped, 1, group, direction),
      leaving_group(grouped, 1, group, direction),
    ),
    measure,
  )
  claim Steps { searches: 1, tally_reads: 1, lookups: 2 }.suffice()
  claim never panics
  claim terminates

  items = ranks.items_over(group, bar, direction)
  proof {
    ranking.sizes(ranks)
    spans.lowest_cut(grouped, group)
    spans.lowest_cut(grouped, group + 1)
    items_over_bar(ranks, course, start, bar, items, group)
    tally_follows_arrival(ranks, course, start, 1, group, bar)
  }

  of_items(weights, group, items, measure).plus(@after(1, group, direction, measure))
}

// The position of the record that has `n` more after it in this entry's group, for a scan that goes
// through the entry and has its value as a record.
internal inline fn Tallies.nth_from_last<T: Ordered + Owned>(
  self,
  ranks: Ranks<T>,
  first_level: Int,
  first_entry: Size,
  direction: Direction,
  n: Int,
  course: ProofOnly<Course<T>>,
  target: ProofOnly<Int>,
) -> Size {
  spec grouped = ranks.grouped()
  spec end = leaving_group(grouped, first_level, first_entry, direction)

  proved require is_course_of(course, ranks) and course.direction == direction
  proved require first_level > 0 and ranks.has_entry(first_level, first_entry)
  proved require @fit(ranks, direction) and @match_on(course, grouped, 1, ranks.top())
  proved require course.has_record(entering(grouped, first_level, first_entry, direction), target)
  proved require in_order(far(target, direction), end, direction)
    and n == count_beyond(course, target, end)
  claim result == target
  claim Steps { searches: first_level, lookups: first_level + 1 }.suffice()
  claim never panics
  claim terminates

  proof {
    ranking.sizes(ranks)
    spans.ancestor_decides(grouped, first_level, near(first_entry, direction), target)
    spans.ancestor_decides(
      grouped,
      first_level,
      far(first_entry / width, direction) * width,
      target,
    )
  }

  var records = ranks.records_from(first_level, first_entry, direction)
  var group = lanes.group_of(first_entry), to_skip = n
  spec var from = near(first_entry, direction)
  for level in reverse 0..first_level {
    // The target is in this group, with `to_skip` more records after it there.
    invariant 0 <= target < grouped
      and group == ancestor(target, 0, level + 1)
      and to_skip == count_beyond(course, target, leaving(grouped, level + 1, group, direction))

    group = @entry_with(
      ranks,
      level + 1,
      group,
      records,
      direction,
      to_skip,
      course,
      proof_only(from),
      target,
    )
    to_skip -= @column(level + 1, direction).counts[group]
    records = ranks.records_of(level, group, direction)
    spec from = near(group, direction) * width
  }

  proof {
    ranking.item_is_within(ranks, 1, target)
    spans.lowest_cut(grouped, far(group, direction))
    totals.part_of_group(course, from, records, group, target % width)
    totals.through_record(course, from, target, far(group, direction) * width)
    totals.one_item(course, from, target)
    lanes.lane_is_nth(records, target % width, lanes.opposite(direction))
  }

  group * width + lanes.nth(records, to_skip, lanes.opposite(direction))
}

// Which of these records among a group's entries has the item that has `n` more records after it.
inline fn Tallies.entry_with<T: Ordered + Owned>(
  self,
  ranks: Ranks<T>,
  level: Int,
  group: Size,
  records: Mask,
  direction: Direction,
  n: Int,
  course: ProofOnly<Course<T>>,
  from: ProofOnly<Int>,
  target: ProofOnly<Int>,
) -> Size {
  spec grouped = ranks.grouped()

  proved require is_course_of(course, ranks)
    and course.direction == direction
    and 0 < level < ranks.top()
  proved require @fit(ranks, direction) and @match_on(course, grouped, 1, ranks.top())
  proved require 0 <= target < grouped and group == ancestor(target, 0, level + 1)
  proved require course.has_record(ranks.cut(level, from), target)
    and ranks.has_records(records, level, direction, from, group)
  proved require n == count_beyond(course, target, leaving(grouped, level + 1, group, direction))
  claim result == ancestor(target, 0, level) and result < ranks.entries(level).size
  claim course.has_record(entering(grouped, level, result, direction), target)
  claim n - @column_at(level, direction).at(result).count
    == count_beyond(course, target, leaving(grouped, level, result, direction))
  claim never panics
  claim terminates

  spec own = ancestor(target, 0, level)
  proof {
    ranking.ancestor_is_record(ranks, direction, level, from, target)
    spans.group_cuts(grouped, level, group)
    tallies_around(ranks, course, level, from, target)
    tally_is_right(self, ranks, course, level, own)
  }

  counts = @column(level, direction).counts[..]
  late_enough = lanes.where_item(counts, group * width, count => count <= n)
  prove is_in(records & late_enough, own % width)
  prove every lane in 0..width {
    if precedes(lane, own % width, direction) and is_in(records, lane) {
      not is_in(late_enough, lane)
    }
  } by {
    tally_is_right(self, ranks, course, level, group * width + lane)
  }

  group * width + lanes.first(records & late_enough, direction)
}
