// For each entry above the items, in each direction, the records that a scan finds in the rest of
// that entry's group once it has been through the entry. Its bar is then the entry's own value.
//
// That's enough to tally the records in an entry over any bar by going down one path, and a change
// to an item is repaired by going up one.

part proofs/tallies, proofs/recounting, proofs/repairing, proofs/appending

import cpu/simd512
import ./lanes { Mask, is_in, precedes, width }
import ./proofs/changes { Change }
import ./proofs/spans { ancestor }
import ./proofs/stretches { beats_all, far, in_order, is_highest, is_within, near, none_beats }
import ./proofs/totals { Course, Total }
import ./ranks as ranking { Ranks }
import ./record_highs { Direction }
import ./scan
import ./steps { Steps }
import ./weights { Weights }

// A number of records, and the sum of their weights. No list is long enough to overflow that sum.
pub data Tally { count: Int = 0, weight: i128 = 0 }

internal fn Tally.plus(self, other: Tally) -> Tally {
  proved require -(1 << 126) < @weight + other.weight < 1 << 126

  Tally { count: @count + other.count, weight: @weight + other.weight }
}

internal fn Tally.minus(self, other: Tally) -> Tally {
  Tally { count: @count - other.count, weight: @weight - other.weight }
}

// The parts of a tally that are wanted. It's always given as a literal, so the other costs nothing.
pub type Measure = count | weight | both

// The tally of some of a group's items.
internal inline fn of_items(weights: Weights, group: Size, items: Mask, measure: Measure) -> Tally {
  proved require group * width < weights.capacity()
  claim result.measures(
    Total { count: items.count_ones(), weight: weights.total_below(group, items, width) },
    measure,
  )
  claim never panics
  claim terminates

  Tally {
    count: if measure == :weight { 0 } else { items.count_ones() },
    weight: if measure == :count { 0 } else { weights.total(group, items) },
  }
}

// One level's tallies in one direction. The counts are apart, since most queries need only those.
type Column { counts: List<Int> = [], weights: List<i128> = [] }

// The first of the levels here is level 1.
pub type Tallies { levels: List<[Column; 2]> }

internal fn Tallies.new() -> Tallies { Tallies { levels: [] } }

inline fn Tallies.column(self, level: Int, direction: Direction) -> edit Column {
  @levels[level - 1][Int(direction)]
}

// Starts to load the tally of an entry on level 1, where most of the tallies are.
internal inline fn Tallies.prefetch(self, entry: Size, direction: Direction, measure: Measure) {
  proved require @column_at(1, direction).counts.size > 0
  claim never panics

  if measure != :weight { @column(1, direction).counts.prefetch(entry) }
  if measure != :count { @column(1, direction).weights.prefetch(entry) }
}

internal inline fn Tallies.after(
  self,
  level: Int,
  entry: Size,
  direction: Direction,
  measure: Measure,
) -> Tally {
  proved require entry < @column_at(level, direction).counts.size
    and entry < @column_at(level, direction).weights.size
  claim result.measures(@column_at(level, direction).at(entry), measure)
  claim never panics

  Tally {
    count: if measure == :weight { 0 } else { @column(level, direction).counts[entry] },
    weight: if measure == :count { 0 } else { @column(level, direction).weights[entry] },
  }
}

// Goes down from an entry that beats a bar to the first group of items within it that does. Returns
// that, and the records that come after its own group on level 1, up to the end of the first
// entry's.
internal inline fn Tallies.descend<T: Ordered + Owned>(
  self,
  ranks: Ranks<T>,
  first_level: Int,
  first_entry: Size,
  bar: T,
  direction: Direction,
  measure: Measure,
  course: ProofOnly<Course<T>>,
  start: ProofOnly<Int>,
) -> (Size, Tally) {
  spec grouped = ranks.grouped()
  spec entered = course.total(start, entering(grouped, first_level, first_entry, direction))
  spec end = leaving_group(grouped, first_level, first_entry, direction)

  proved require is_course_of(course, ranks)
    and course.direction == direction
    and 0 < first_level < ranks.top()
  proved require @fit(ranks, direction)
    and @match_on(course, grouped, 1, first_level)
    and @is_right(course, grouped, first_level, first_entry)
  proved require arrives(ranks, course, start, first_level, first_entry, bar)
  claim arrives(ranks, course, start, 1, result.0, bar) and @is_right(course, grouped, 1, result.0)
  claim course.total(start, entering(grouped, 1, result.0, direction)) == entered
  claim result.1.measures(
    course.between(start, leaving_group(grouped, 1, result.0, direction), end),
    measure,
  )
  claim Steps { searches: first_level - 1, tally_reads: first_level - 1 }.suffice()
  claim never panics
  claim terminates

  proof ranking.sizes(ranks)
  var entry = first_entry, passed = Tally {}
  for level in reverse 1..first_level {
    invariant Steps { searches: first_level - level, tally_reads: first_level - level }.suffice()
    invariant arrives(ranks, course, start, level, entry, bar)
      and @is_right(course, grouped, level, entry)
    invariant passed.measures(
      course.between(start, leaving_group(grouped, level, entry, direction), end),
      measure,
    )

    proof tally_follows_arrival(ranks, course, start, level + 1, entry, bar)
    proof spans.group_cuts(grouped, level, entry)
    passed = passed.plus(@after(level + 1, entry, direction, measure))
    within = ranks.first_within(level, entry, bar, direction)
    proof pass_over(
      ranks,
      course,
      start,
      bar,
      level,
      near(entry, direction) * width,
      near(within, direction),
    )
    proof tally_is_right(self, ranks, course, level, within)
    entry = within
  }

  (entry, passed)
}

// The records in a group of items whose peak beats a bar, and after it in its own group on level 1.
internal inline fn Tallies.from_group<T: Ordered + Owned>(
  self,
  ranks: Ranks<T>,
  weights: Weights,
  group: Size,
  bar: T,
  direction: Direction,
  measure: Measure,
  start: ProofOnly<Int>,
) -> Tally {
  spec course = course_of(ranks, weights, direction)
  spec grouped = ranks.grouped()

  proved require ranks.is_valid() and ranks.top() > 1 and weights.capacity() >= grouped
  proved require @fit(ranks, direction) and @is_right(course, grouped, 1, group)
  proved require arrives(ranks, course, start, 1, group, bar)
  claim result.measures(
    course.between(
      start,
      entering(grouped, 1, group, direction),
      leaving_group(grouped, 1, group, direction),
    ),
    measure,
  )
  claim Steps { searches: 1, tally_reads: 1, lookups: 2 }.suffice()
  claim never panics
  claim terminates

  items = ranks.items_over(group, bar, direction)
  proof {
    ranking.sizes(ranks)
    spans.lowest_cut(grouped, group)
    spans.lowest_cut(grouped, group + 1)
    items_over_bar(ranks, course, start, bar, items, group)
    tally_follows_arrival(ranks, course, start, 1, group, bar)
  }

  of_items(weights, group, items, measure).plus(@after(1, group, direction, measure))
}

// The position of the record that has `n` more after it in this entry's group, for a scan that goes
// through the entry and has its value as a record.
internal inline fn Tallies.nth_from_last<T: Ordered + Owned>(
  self,
  ranks: Ranks<T>,
  first_level: Int,
  first_entry: Size,
  direction: Direction,
  n: Int,
  course: ProofOnly<Course<T>>,
  target: ProofOnly<Int>,
) -> Size {
  spec grouped = ranks.grouped()
  spec end = leaving_group(grouped, first_level, first_entry, direction)

  proved require is_course_of(course, ranks) and course.direction == direction
  proved require first_level > 0 and ranks.has_entry(first_level, first_entry)
  proved require @fit(ranks, direction) and @match_on(course, grouped, 1, ranks.top())
  proved require course.has_record(entering(grouped, first_level, first_entry, direction), target)
  proved require in_order(far(target, direction), end, direction)
    and n == count_beyond(course, target, end)
  claim result == target
  claim Steps { searches: first_level, lookups: first_level + 1 }.suffice()
  claim never panics
  claim terminates

  proof {
    ranking.sizes(ranks)
    spans.ancestor_decides(grouped, first_level, near(first_entry, direction), target)
    spans.ancestor_decides(
      grouped,
      first_level,
      far(first_entry / width, direction) * width,
      target,
    )
  }

  var records = ranks.records_from(first_level, first_entry, direction)
  var group = lanes.group_of(first_entry), to_skip = n
  spec var from = near(first_entry, direction)
  for level in reverse 0..first_level {
    // The target is in this group, with `to_skip` more records after it there.
    invariant 0 <= target < grouped
      and group == ancestor(target, 0, level + 1)
      and to_skip == count_beyond(course, target, leaving(grouped, level + 1, group, direction))

    group = @entry_with(
      ranks,
      level + 1,
      group,
      records,
      direction,
      to_skip,
      course,
      proof_only(from),
      target,
    )
    to_skip -= @column(level + 1, direction).counts[group]
    records = ranks.records_of(level, group, direction)
    spec from = near(group, direction) * width
  }

  proof {
    ranking.item_is_within(ranks, 1, target)
    spans.lowest_cut(grouped, far(group, direction))
    totals.part_of_group(course, from, records, group, target % width)
    totals.through_record(course, from, target, far(group, direction) * width)
    totals.one_item(course, from, target)
    lanes.lane_is_nth(records, target % width, lanes.opposite(direction))
  }

  group * width + lanes.nth(records, to_skip, lanes.opposite(direction))
}

// Which of these records among a group's entries has the item that has `n` more records after it.
inline fn Tallies.entry_with<T: Ordered + Owned>(
  self,
  ranks: Ranks<T>,
  level: Int,
  group: Size,
  records: Mask,
  direction: Direction,
  n: Int,
  course: ProofOnly<Course<T>>,
  from: ProofOnly<Int>,
  target: ProofOnly<Int>,
) -> Size {
  spec grouped = ranks.grouped()

  proved require is_course_of(course, ranks)
    and course.direction == direction
    and 0 < level < ranks.top()
  proved require @fit(ranks, direction) and @match_on(course, grouped, 1, ranks.top())
  proved require 0 <= target < grouped and group == ancestor(target, 0, level + 1)
  proved require course.has_record(ranks.cut(level, from), target)
    and ranks.has_records(records, level, direction, from, group)
  proved require n == count_beyond(course, target, leaving(grouped, level + 1, group, direction))
  claim result == ancestor(target, 0, level) and result < ranks.entries(level).size
  claim course.has_record(entering(grouped, level, result, direction), target)
  claim n - @column_at(level, direction).at(result).count
    == count_beyond(course, target, leaving(grouped, level, result, direction))
  claim never panics
  claim terminates

  spec own = ancestor(target, 0, level)
  proof {
    ranking.ancestor_is_record(ranks, direction, level, from, target)
    spans.group_cuts(grouped, level, group)
    tallies_around(ranks, course, level, from, target)
    tally_is_right(self, ranks, course, level, own)
  }

  counts = @column(level, direction).counts[..]
  late_enough = lanes.where_item(counts, group * width, count => count <= n)
  prove is_in(records & late_enough, own % width)
  prove every lane in 0..width {
    if precedes(lane, own % width, direction) and is_in(records, lane) {
      not is_in(late_enough, lane)
    }
  } by {
    tally_is_right(self, ranks, course, level, group * width + lane)
  }

  group * width + lanes.first(records & late_enough, direction)
}

// Catches up with a new last group of items, which added or changed an entry on each level up to
// `changed_level`.
internal inline fn Tallies.add_group<T: Ordered + Owned>(
  edit self,
  ranks: Ranks<T>,
  weights: Weights,
  changed_level: Int,
  was: ProofOnly<Ranks<T>>,
) {
  proved require closes_tail(ranks, was, changed_level) and weights.capacity() >= ranks.grouped()
  proved require @are_valid(was, weights)
  claim @are_valid(ranks, weights)
  claim steps.recounts_below(width, ranks.top())
    .plus(Steps { searches: ranks.top() - 1, lookups: 2 * ranks.top() - 1 })
    .suffice()
  claim never panics
  claim terminates

  @make_room(ranks, changed_level, proof_only(weights), was)
  @add_group_backward(ranks, weights, changed_level, was)
  @add_group_forward(ranks, weights, proof_only(changed_level), was)
}

// Gives each new entry a tally of 0.
inline fn Tallies.make_room<T: Ordered + Owned>(
  edit self,
  ranks: Ranks<T>,
  changed_level: Int,
  weights: ProofOnly<Weights>,
  was: ProofOnly<Ranks<T>>,
) {
  proved require closes_tail(ranks, was, changed_level) and @are_valid(was, weights)
  claim @await_group_from(ranks, course_of(ranks, weights, :forward), 1, changed_level)
  claim @await_group_from(ranks, course_of(ranks, weights, :backward), 1, changed_level)
  claim never panics
  claim terminates

  spec before = self
  proof ranking.sizes(ranks)
  proof ranking.sizes(was)
  var entry = lanes.group_of(ranks.size) - 1
  for level in 1..min(changed_level + 1, ranks.top()) {
    invariant entry == last_entry(ranks, level)
      and @levels.size == max(before.levels.size, level - 1)
    invariant every below in 1..level {
      @column_at(below, :forward)
          .is_padding_of(before.column_at(below, :forward), ranks.entries(below).size)
        and @column_at(below, :backward)
          .is_padding_of(before.column_at(below, :backward), ranks.entries(below).size)
    }

    invariant every above in level - 1..@levels.size {
      identical(@levels[above], before.levels[above])
    }

    proof newest_is_last(ranks, was, changed_level, level)
    if level > @levels.size { @levels.push([Column {}, Column {}]) }
    @column(level, :forward).pad_to(entry + 1)
    @column(level, :backward).pad_to(entry + 1)
    entry = lanes.group_of(entry)
  }

  proof if changed_level + 1 < ranks.top() { prove was.top() == ranks.top() }

  prove every level in 1..ranks.top() {
    @column_at(level, :forward)
        .awaits_group(ranks, course_of(ranks, weights, :forward), level, changed_level)
      and @column_at(level, :backward)
        .awaits_group(ranks, course_of(ranks, weights, :backward), level, changed_level)
  } by {
    padding_awaits_group(
      before,
      @column_at(level, :forward),
      ranks,
      was,
      weights,
      changed_level,
      level,
      :forward,
    )
    padding_awaits_group(
      before,
      @column_at(level, :backward),
      ranks,
      was,
      weights,
      changed_level,
      level,
      :backward,
    )
  }
}

inline fn Column.pad_to(edit self, size: Size) {
  proved require @counts.size == @weights.size <= size
  claim @is_padding_of(old self, size)
  claim never panics

  @counts.grow_to(size, 0)
  @weights.grow_to(size, 0)
}

// Going backward, the new items only matter to the entries that they're in.
inline fn Tallies.add_group_backward<T: Ordered + Owned>(
  edit self,
  ranks: Ranks<T>,
  weights: Weights,
  changed_level: Int,
  was: ProofOnly<Ranks<T>>,
) {
  spec course = course_of(ranks, weights, :backward)

  proved require closes_tail(ranks, was, changed_level) and weights.capacity() >= ranks.grouped()
  proved require @await_group_from(ranks, course, 1, changed_level)
  claim @are_valid_toward(ranks, weights, :backward) and @only_differ_toward(old self, :backward)
  claim steps.recounts_below(1, ranks.top()).suffice()
  claim never panics
  claim terminates

  proof ranking.sizes(ranks)
  var entry = lanes.group_of(ranks.size) - 1
  for level in 1..min(changed_level + 1, ranks.top()) {
    invariant steps.recounts_below(1, level).suffice()
    invariant entry == last_entry(ranks, level)
    invariant @await_group_from(ranks, course, level, changed_level)
      and @only_differ_toward(old self, :backward)

    proof {
      backward_reach(@column_at(level, :backward), ranks, was, course, changed_level, level)
      steps.recounts_on_level(1, level, ranks.top())
      one_can_be_recounted(self, ranks, course, level, entry)
    }

    group = lanes.group_of(entry)
    _ = @recount(ranks, weights, level, group, lanes.only(lanes.lane_of(entry)), :backward)
    prove @column_at(level, :backward).matches(course, ranks.grouped(), level)
    entry = group
  }

  prove every level in changed_level + 1..ranks.top() {
    @column_at(level, :backward).matches(course, ranks.grouped(), level)
  } by {
    backward_reach(@column_at(level, :backward), ranks, was, course, changed_level, level)
  }
}

// Going forward, the new items matter to the entries that their peak beats.
inline fn Tallies.add_group_forward<T: Ordered + Owned>(
  edit self,
  ranks: Ranks<T>,
  weights: Weights,
  changed_level: ProofOnly<Int>,
  was: ProofOnly<Ranks<T>>,
) {
  spec course = course_of(ranks, weights, :forward)

  proved require closes_tail(ranks, was, changed_level) and weights.capacity() >= ranks.grouped()
  proved require @await_group_from(ranks, course, 1, changed_level)
  claim @are_valid_toward(ranks, weights, :forward) and @only_differ_toward(old self, :forward)
  claim steps.recounts_below(width - 1, ranks.top())
    .plus(Steps { searches: ranks.top() - 1, lookups: 2 * ranks.top() - 1 })
    .suffice()
  claim never panics
  claim terminates

  proof ranking.sizes(ranks)
  proof ranking.level_sizes(ranks, 1)
  var entry = lanes.group_of(ranks.size) - 1
  peak = ranks.value(1, entry)
  for level in 1..ranks.top() {
    invariant steps.recounts_below(width - 1, level)
      .plus(Steps { searches: level - 1, lookups: 2 * level - 1 })
      .suffice()
    invariant entry == last_entry(ranks, level)
    invariant @await_group_from(ranks, course, level, changed_level)
      and @only_differ_toward(old self, :forward)

    proof newest_is_last(ranks, was, changed_level, level)
    group = lanes.group_of(entry)
    reached = ranks.run_beaten_by(peak, level, entry, :forward)
    proof forward_reach(
      @column_at(level, :forward),
      ranks,
      was,
      course,
      changed_level,
      level,
      peak,
      reached,
    )
    proof {
      lanes.span_is_within(reached, entry % width, :forward)
      steps.recounts_grow(lanes.span(reached), width - 1, level)
      steps.recounts_on_level(width - 1, level, ranks.top())
    }

    if reached != 0 {
      _ = @recount(ranks, weights, level, group, reached, :forward)
    }

    prove @column_at(level, :forward).matches(course, ranks.grouped(), level)
    if reached != lanes.before(lanes.lane_of(entry), :forward) {
      proof newest_hidden_above(self, ranks, was, course, changed_level, level + 1)
      return
    }

    entry = group
  }
}

// A correction to an item that's in a group.
pub data Correction<T> {
  position: Size,
  // The lower and the higher of the item's old and new values.
  low: read T,
  high: read T,
  // The highest level that has a changed entry.
  changed_level: Int,
}

// Catches up with a new value, given the records that its group had before.
internal inline fn Tallies.correct_value<T: Ordered + Owned>(
  edit self,
  ranks: Ranks<T>,
  weights: Weights,
  correction: Correction<T>,
  before: Mask,
  direction: Direction,
  was: ProofOnly<Course<T>>,
) {
  spec now = course_of(ranks, weights, direction)
  spec start = near(correction.position / width, direction) * width

  proved require @await_repair(ranks, weights, correction, was, direction)
  proved require was.has_records(before, start, correction.position / width)
    and identical(was.weights, weights)
  claim @are_valid_toward(ranks, weights, direction) and @only_differ_toward(old self, direction)
  claim correction.repair_steps(direction, ranks.top()).plus(Steps { lookups: 3 }).suffice()
  claim never panics
  claim terminates

  group = lanes.group_of(correction.position)
  lane = lanes.lane_of(correction.position)
  proof ranking.sizes(ranks)
  proof repair_steps_grow(correction, direction, 1, ranks.top())
  after = ranks.records_of(0, group, direction)
  proof {
    gain_in_group(self, ranks, correction.change(was, now), correction.changed_level)
    totals.whole_group(was, start, before, group)
    totals.whole_group(now, start, after, group)
  }

  if not lanes.has(before | after, lane) { return }
  difference = of_items(weights, group, after, :both).minus(of_items(weights, group, before, :both))
  @repair(ranks, weights, correction, difference, direction, was)
}

// Catches up with a weight that has changed by this much.
internal inline fn Tallies.correct_weight<T: Ordered + Owned>(
  edit self,
  ranks: Ranks<T>,
  weights: Weights,
  position: Size,
  difference: Tally,
  direction: Direction,
  was: ProofOnly<Course<T>>,
) {
  spec now = course_of(ranks, weights, direction)
  spec same = Correction {
    position,
    low: now.values[position],
    high: now.values[position],
    changed_level: 0,
  }

  proved require position < now.values.size and @await_repair(ranks, weights, same, was, direction)
  proved require identical(was.values, now.values)
    and difference.measures(
      Total { weight: weights.at(position) - was.weights.at(position) },
      :both,
    )
  claim @are_valid_toward(ranks, weights, direction) and @only_differ_toward(old self, direction)
  claim same.repair_steps(direction, ranks.top()).plus(Steps { lookups: 2 }).suffice()
  claim never panics
  claim terminates

  group = lanes.group_of(position)
  proof ranking.sizes(ranks)
  proof repair_steps_grow(same, direction, 1, ranks.top())
  proof gain_in_group(self, ranks, same.change(was, now), 0)
  if not lanes.has(ranks.records_of(0, group, direction), lanes.lane_of(position)) { return }
  value = ranks.value(0, position)
  correction = Correction { position, low: value, high: value, changed_level: 0 }
  proof changes.reweighed(
    same.change(was, now),
    near(group, direction) * width,
    far(group, direction) * width,
  )
  @repair(ranks, weights, correction, difference, direction, was)
}

// Catches up with a correction, which made this much difference to the records of its group.
simd fn Tallies.repair<T: Ordered + Owned>(
  edit self,
  ranks: Ranks<T>,
  weights: Weights,
  correction: Correction<T>,
  group_difference: Tally,
  direction: Direction,
  was: ProofOnly<Course<T>>,
) {
  spec change = correction.change(was, course_of(ranks, weights, direction))

  proved require @await_repair(ranks, weights, correction, was, direction)
  proved require group_difference.measures(gain_within(change, ranks.grouped(), 1), :both)
  claim @are_valid_toward(ranks, weights, direction) and @only_differ_toward(old self, direction)
  claim correction.repair_steps(direction, ranks.top()).suffice()
  claim never panics
  claim terminates

  simd512.enable()

  // The difference is always to the records of a scan through the entry, with no bar.
  var entry = lanes.group_of(correction.position), difference = group_difference
  for level in 1..ranks.top() {
    // The levels below have caught up, and the rest are as they were.
    invariant entry == ancestor(correction.position, 0, level)
      and @are_repaired_below(ranks, change, level)
      and difference.measures(gain_within(change, ranks.grouped(), level), :both)
    invariant correction.repair_steps(direction, level).suffice()

    proof repair_steps_grow(correction, direction, level + 1, ranks.top())
    proof steps.recounts_add_up(lanes.steps_to(entry % width, direction), 1, level)
    proof steps.recounts_grow(1, width, level)
    difference = @repair_own(ranks, weights, correction, level, entry, difference, direction, was)
    difference = @repair_earlier(
      ranks, weights, correction, level, entry, difference, direction, was,
    ) else return
    entry = lanes.group_of(entry)
  }
}

// Repairs the tally of the entry that a correction is in. Given the difference to a scan through
// that entry, it returns the difference to one that goes on to the end of its group.
inline fn Tallies.repair_own<T: Ordered + Owned>(
  edit self,
  ranks: Ranks<T>,
  weights: Weights,
  correction: Correction<T>,
  level: Int,
  entry: Size,
  difference: Tally,
  direction: Direction,
  was: ProofOnly<Course<T>>,
) -> Tally {
  spec change = correction.change(was, course_of(ranks, weights, direction))
  spec grouped = ranks.grouped()

  proved require is_change_to(change, ranks, correction.changed_level)
    and @are_repaired_below(ranks, change, level)
  proved require 0 < level < ranks.top() and entry == ancestor(correction.position, 0, level)
  proved require difference.measures(gain_within(change, grouped, level), :both)
  claim @only_differ_on(old self, level, direction) and @are_repaired_around(ranks, change, level)
  claim @column_at(level, direction).is_repaired_from(change, grouped, level, entry)
  claim result.measures(gain_from(change, grouped, level, entry), :both)
  claim steps.recounts(Int(level <= correction.changed_level), level).suffice()
  claim never panics
  claim terminates

  proof {
    ranking.sizes(ranks)
    out_of_reach(ranks, change, correction.changed_level, level)
    prove @column_at(level, direction).matches(was, grouped, level)
    unfold @column_at(level, direction).matches(was, grouped, level)
  }

  prove @column_at(level, direction).at(entry) == true_tally(was, grouped, level, entry)
  if level > correction.changed_level { return difference }

  own = lanes.only(lanes.lane_of(entry))
  proof one_can_be_recounted(self, ranks, change.now, level, entry)
  difference.plus(@recount(ranks, weights, level, lanes.group_of(entry), own, direction))
}

// Repairs the tallies before a correction's entry in its group, given the difference to a scan from
// that entry. Returns the difference to a scan through the whole group, or none if the item is
// hidden from it.
inline fn Tallies.repair_earlier<T: Ordered + Owned>(
  edit self,
  ranks: Ranks<T>,
  weights: Weights,
  correction: Correction<T>,
  level: Int,
  entry: Size,
  difference: Tally,
  direction: Direction,
  was: ProofOnly<Course<T>>,
) -> Tally? {
  spec change = correction.change(was, course_of(ranks, weights, direction))
  spec grouped = ranks.grouped()

  proved require is_change_to(change, ranks, correction.changed_level)
    and @are_repaired_around(ranks, change, level)
  proved require 0 < level < ranks.top() and entry == ancestor(correction.position, 0, level)
  proved require @column_at(level, direction).is_repaired_from(change, grouped, level, entry)
  proved require difference.measures(gain_from(change, grouped, level, entry), :both)
  claim @only_differ_on(old self, level, direction)
    and @are_repaired_below(ranks, change, level + 1)
  claim if result is some(whole) {
    whole.measures(gain_within(change, grouped, level + 1), :both)
  } else {
    @match_on(change.now, grouped, level + 1, ranks.top())
  }

  claim steps.recounts(
    if correction.is_to_value() { lanes.steps_to(entry % width, direction) } else { 0 },
    level,
  )
    .plus(Steps { searches: 2, lookups: 5 })
    .suffice()
  claim never panics
  claim terminates

  proof {
    ranking.sizes(ranks)
    out_of_reach(ranks, change, correction.changed_level, level)
    prove correction.low == correction.low and correction.high == correction.high by {
      unfold is_change_to(change, ranks, correction.changed_level)
    }
  }

  // A scan whose bar is below both of the item's values sees that same difference, and one whose
  // bar is above both sees none. Only those in between have to be recounted.
  group = lanes.group_of(entry)
  shifted = ranks.run_beaten_by(correction.low, level, entry, direction)
  reached = ranks.run_beaten_by(correction.high, level, entry, direction)
  earlier = ranks.entries_before(level, entry, direction)
  spec stale = @column_at(level, direction)
  proof runs_before(
    stale, ranks, change, correction.changed_level, level, shifted, reached, earlier,
  )
  @add(level, group, shifted, direction, difference)
  var whole = difference
  proof lanes.span_is_within(reached & ~shifted, entry % width, direction)
  proof steps.recounts_grow(
    lanes.span(reached & ~shifted),
    lanes.steps_to(entry % width, direction),
    level,
  )
  if reached != shifted {
    proof errors_are_shared(
      @column_at(level, direction),
      ranks,
      change,
      correction.changed_level,
      level,
      reached & ~shifted,
    )
    spec run = reached & ~shifted
    prove every later in 0..ranks.entries(level).size {
      is_in(run, later - group * width) or @is_right(change.now, grouped, level, later)
    }

    whole = @recount(ranks, weights, level, group, reached & ~shifted, direction)
  }

  prove @column_at(level, direction).matches(change.now, grouped, level)
  if reached == earlier { return whole }
  proof hidden_above(self, ranks, change, level + 1)
  none
}

// Recounts one entry, or a run of neighbors before a change. The tallies below the run and after it
// have to be right. Returns the difference for its first entry.
simd fn Tallies.recount<T: Ordered + Owned>(
  edit self,
  ranks: Ranks<T>,
  weights: Weights,
  level: Int,
  group: Size,
  run: Mask,
  direction: Direction,
) -> Tally {
  spec course = course_of(ranks, weights, direction)
  spec first = group * width + lanes.first(run, direction)

  proved require @can_recount(ranks, course, level, group, run)
  claim @has_recounted(old self, course, ranks.grouped(), level, group, run)
  claim result.measures(
    (old self).column_at(level, direction).error(course, ranks.grouped(), level, first),
    :both,
  )
  claim steps.recounts(lanes.span(run), level).suffice()
  claim never panics
  claim terminates

  simd512.enable()
  match direction {
    :forward => @recount_toward(ranks, weights, level, group, run, :forward)
    :backward => @recount_toward(ranks, weights, level, group, run, :backward)
  }
}

inline fn Tallies.recount_toward<T: Ordered + Owned>(
  edit self,
  ranks: Ranks<T>,
  weights: Weights,
  level: Int,
  group: Size,
  run: Mask,
  direction: Direction,
) -> Tally {
  spec course = course_of(ranks, weights, direction)
  spec first = group * width + lanes.first(run, direction)

  proved require @can_recount(ranks, course, level, group, run)
  claim @has_recounted(old self, course, ranks.grouped(), level, group, run)
  claim result.measures(
    (old self).column_at(level, direction).error(course, ranks.grouped(), level, first),
    :both,
  )
  claim steps.recounts(lanes.span(run), level).suffice()
  claim never panics
  claim terminates

  spec grouped = ranks.grouped()
  spec stale = @column_at(level, direction)
  proof ranking.sizes(ranks)
  proof ranking.level_sizes(ranks, level)
  spec var passes = 0
  proof unfold steps.recounts(1, level)
  var rest = run, difference = Tally {}
  while rest != 0 {
    invariant 0 <= passes
      and passes + lanes.span(rest) <= lanes.span(run)
      and steps.recounts(passes, level).suffice()
    invariant lanes.is_run(rest) and every lane in 0..width {
      if is_in(rest, lane) { is_in(run, lane) }
    }

    invariant rest == 0 or is_in(rest, lanes.first(run, direction))
    invariant @has_recounted(old self, course, grouped, level, group, run & ~rest)
    invariant rest != 0 or difference.measures(stale.error(course, grouped, level, first), :both)
    decreases lanes.span(rest)

    lane = lanes.last(rest, direction)
    entry = group * width + lane
    proof lanes.run_is_range(run)
    prove every later in 0..ranks.entries(level).size {
      if later / width == group and precedes(entry, later, direction) {
        @is_right(course, grouped, level, later)
      }
    } by {
      prove not is_in(rest, later - group * width)
    }

    tally = @work_out(ranks, weights, level, entry, direction)
    difference = tally.minus(@after(level, entry, direction, :both))

    // The entries just before this one that don't beat it come to the change with the same bar.
    alike = last_alike(ranks, level, group, rest, direction)
    prove every other in 0..width {
      if is_in(alike, other) {
        difference.measures(stale.error(course, grouped, level, group * width + other), :both)
      }
    } by {
      unfold stale.shares_errors(ranks, course, level, group, run)
    }

    @add(level, group, alike, direction, difference)
    proof lanes.span_shrinks(rest, alike, direction)
    rest &= ~alike
    proof steps.recounts_add_up(passes, 1, level)
    spec passes += 1
    proof steps.recounts_grow(passes, lanes.span(run), level)
  }

  difference
}

// A run's last entry, and those just before it that don't beat it.
inline fn last_alike<T: Ordered + Owned>(
  ranks: Ranks<T>,
  level: Int,
  group: Size,
  run: Mask,
  direction: Direction,
) -> Mask {
  spec last = lanes.last(run, direction)

  proved require ranks.is_ranked()
    and ranks.has_group(level, group)
    and run != 0
    and lanes.is_run(run)
  proved require every lane in 0..width {
    if is_in(run, lane) { group * width + lane < ranks.entries(level).size }
  }

  claim is_in(result, last) and lanes.is_run(result) and lanes.is_run(run & ~result)
  claim run & ~result == 0 or not is_in(result, lanes.first(run, direction))
  claim every lane in 0..width {
    if is_in(result, lane) {
      is_in(run, lane)
        and (lane == last
          or is_alike(ranks, direction, level, group * width + lane, group * width + last))
    }
  }

  claim Steps { lookups: 1 }.suffice()
  claim never panics
  claim terminates

  lane = lanes.last(run, direction)
  back = lanes.opposite(direction)
  records = ranks.records_from(level, group * width + lane, back)
  proof ranking.second_in_group(ranks, records, level, group * width + lane, back)
  higher = records & ~lanes.only(lane)
  proof lanes.run_is_split(run, higher, direction)
  lanes.past_all(run, higher, direction)
}

// What an entry's tally should be, given those after it and below it.
inline fn Tallies.work_out<T: Ordered + Owned>(
  self,
  ranks: Ranks<T>,
  weights: Weights,
  level: Int,
  entry: Size,
  direction: Direction,
) -> Tally {
  spec course = course_of(ranks, weights, direction)
  spec grouped = ranks.grouped()
  spec start = entering(grouped, level, entry, direction)
  spec end = far(entry / width, direction) * width

  proved require ranks.is_valid()
    and weights.capacity() >= grouped
    and level > 0
    and ranks.has_entry(level, entry)
  proved require @fit(ranks, direction) and @match_on(course, grouped, 1, level)
  proved require every later in 0..ranks.entries(level).size {
    if is_within(later, far(entry, direction), end) { @is_right(course, grouped, level, later) }
  }

  claim result.measures(true_tally(course, grouped, level, entry), :both)
  claim Steps { searches: level, tally_reads: level, lookups: 4 }.suffice()
  claim never panics
  claim terminates

  proof {
    ranking.sizes(ranks)
    ranking.entry_is_highest(ranks, level, entry)
  }

  next = ranks.successor(level, entry, direction) else {
    proof pass_over(
      ranks,
      course,
      start,
      ranks.entries(level)[entry],
      level,
      far(entry, direction),
      end,
    )
    return Tally {}
  }

  bar = ranks.value(level, entry)
  proof pass_over(ranks, course, start, bar, level, far(entry, direction), near(next, direction))
  (group, later) =
    @descend(ranks, level, next, bar, direction, :both, proof_only(course), proof_only(start))
  later.plus(@from_group(ranks, weights, group, bar, direction, :both, proof_only(start)))
}

// Adds to the tallies of a run of neighboring entries.
inline fn Tallies.add(
  edit self,
  level: Int,
  group: Size,
  run: Mask,
  direction: Direction,
  more: Tally,
) {
  spec was = (old self).column_at(level, direction)
  spec added = Total { count: more.count, weight: more.weight }

  proved require 0 < level <= @levels.size and was.has_size(was.counts.size) and lanes.is_run(run)
  proved require every lane in 0..width {
    if is_in(run, lane) {
      group * width + lane < was.counts.size
        and is_small(was.at(group * width + lane).plus(added), 2)
    }
  }

  claim @only_differ_on(old self, level, direction)
  claim every entry in 0..was.counts.size {
    @column_at(level, direction).at(entry)
      == if is_in(run, entry - group * width) { was.at(entry).plus(added) } else { was.at(entry) }
  }

  claim Steps {}.suffice()
  claim never panics
  claim terminates

  proof lanes.run_is_range(run)
  start = group * width + run.trailing_zeros()
  edit column = @column(level, direction)
  for entry in start..group * width + run.bit_width() {
    invariant every other in 0..was.counts.size {
      column.at(other)
        == if start <= other < entry { was.at(other).plus(added) } else { was.at(other) }
    }

    prove is_in(run, entry - group * width)
    column.counts[entry] += more.count
    column.weights[entry] += more.weight
  }
}
