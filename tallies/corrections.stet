// Repairs the tallies that a new value or weight affects.
part of tallies

// A correction to an item that's in a group.
pub data Correction<T> {
  position: Size,
  // The lower and the higher of the item's old and new values.
  low: read T,
  high: read T,
  // The highest level that has a changed entry.
  changed_level: Int,
}

// Catches up with a new value, given the records that its group had before.
internal inline fn Tallies.correct_value<T: Ordered + Owned>(
  edit self,
  ranks: Ranks<T>,
  weights: Weights,
  correction: Correction<T>,
  before: Mask,
  direction: Direction,
  was: ProofOnly<Course<T>>,
) {
  spec now = course_of(ranks, weights, direction)
  spec start = near(correction.position / width, direction) * width

  proved require @await_repair(ranks, weights, correction, was, direction)
  proved require was.has_records(before, start, correction.position / width)
    and identical(was.weights, weights)
  claim @are_valid_toward(ranks, weights, direction) and @only_differ_toward(old self, direction)
  claim correction.repair_steps(direction, ranks.top()).plus(Steps { lookups: 3 }).suffice()
  claim never panics
  claim terminates

  group = lanes.group_of(correction.position)
  lane = lanes.lane_of(correction.position)
  proof ranking.sizes(ranks)
  proof repair_steps_grow(correction, direction, 1, ranks.top())
  after = ranks.records_of(0, group, direction)
  proof {
    gain_in_group(self, ranks, correction.change(was, now), correction.changed_level)
    totals.whole_group(was, start, before, group)
    totals.whole_group(now, start, after, group)
  }

  if not lanes.has(before | after, lane) { return }
  difference = of_items(weights, group, after, :both).minus(of_items(weights, group, before, :both))
  @repair(ranks, weights, correction, difference, direction, was)
}

// Catches up with a weight that has changed by this much.
internal inline fn Tallies.correct_weight<T: Ordered + Owned>(
  edit self,
  ranks: Ranks<T>,
  weights: Weights,
  position: Size,
  difference: Tally,
  direction: Direction,
  was: ProofOnly<Course<T>>,
) {
  spec now = course_of(ranks, weights, direction)
  spec same = Correction {
    position,
    low: now.values[position],
    high: now.values[position],
    changed_level: 0,
  }

  proved require position < now.values.size and @await_repair(ranks, weights, same, was, direction)
  proved require identical(was.values, now.values)
    and difference.measures(
      Total { weight: weights.at(position) - was.weights.at(position) },
      :both,
    )
  claim @are_valid_toward(ranks, weights, direction) and @only_differ_toward(old self, direction)
  claim same.repair_steps(direction, ranks.top()).plus(Steps { lookups: 2 }).suffice()
  claim never panics
  claim terminates

  group = lanes.group_of(position)
  proof ranking.sizes(ranks)
  proof repair_steps_grow(same, direction, 1, ranks.top())
  proof gain_in_group(self, ranks, same.change(was, now), 0)
  if not lanes.has(ranks.records_of(0, group, direction), lanes.lane_of(position)) { return }
  value = ranks.value(0, position)
  correction = Correction { position, low: value, high: value, changed_level: 0 }
  proof changes.reweighed(
    same.change(was, now),
    near(group, direction) * width,
    far(group, direction) * width,
  )
  @repair(ranks, weights, correction, difference, direction, was)
}

// Catches up with a correction, which made this much difference to the records of its group.
simd fn Tallies.repair<T: Ordered + Owned>(
  edit self,
  ranks: Ranks<T>,
  weights: Weights,
  correction: Correction<T>,
  group_difference: Tally,
  direction: Direction,
  was: ProofOnly<Course<T>>,
) {
  spec change = correction.change(was, course_of(ranks, weights, direction))

  proved require @await_repair(ranks, weights, correction, was, direction)
  proved require group_difference.measures(gain_within(change, ranks.grouped(), 1), :both)
  claim @are_valid_toward(ranks, weights, direction) and @only_differ_toward(old self, direction)
  claim correction.repair_steps(direction, ranks.top()).suffice()
  claim never panics
  claim terminates

  simd512.enable()

  // The difference is always to the records of a scan through the entry, with no bar.
  var entry = lanes.group_of(correction.position), difference = group_difference
  for level in 1..ranks.top() {
    // The levels below have caught up, and the rest are as they were.
    invariant entry == ancestor(correction.position, 0, level)
      and @are_repaired_below(ranks, change, level)
      and difference.measures(gain_within(change, ranks.grouped(), level), :both)
    invariant correction.repair_steps(direction, level).suffice()

    proof repair_steps_grow(correction, direction, level + 1, ranks.top())
    proof steps.recounts_add_up(lanes.steps_to(entry % width, direction), 1, level)
    proof steps.recounts_grow(1, width, level)
    difference = @repair_own(ranks, weights, correction, level, entry, difference, direction, was)
    difference = @repair_earlier(
      ranks, weights, correction, level, entry, difference, direction, was,
    ) else return
    entry = lanes.group_of(entry)
  }
}

// Repairs the tally of the entry that a correction is in. Given the difference to a scan through
// that entry, it returns the difference to one that goes on to the end of its group.
inline fn Tallies.repair_own<T: Ordered + Owned>(
  edit self,
  ranks: Ranks<T>,
  weights: Weights,
  correction: Correction<T>,
  level: Int,
  entry: Size,
  difference: Tally,
  direction: Direction,
  was: ProofOnly<Course<T>>,
) -> Tally {
  spec change = correction.change(was, course_of(ranks, weights, direction))
  spec grouped = ranks.grouped()

  proved require is_change_to(change, ranks, correction.changed_level)
    and @are_repaired_below(ranks, change, level)
  proved require 0 < level < ranks.top() and entry == ancestor(correction.position, 0, level)
  proved require difference.measures(gain_within(change, grouped, level), :both)
  claim @only_differ_on(old self, level, direction) and @are_repaired_around(ranks, change, level)
  claim @column_at(level, direction).is_repaired_from(change, grouped, level, entry)
  claim result.measures(gain_from(change, grouped, level, entry), :both)
  claim steps.recounts(Int(level <= correction.changed_level), level).suffice()
  claim never panics
  claim terminates

  proof {
    ranking.sizes(ranks)
    out_of_reach(ranks, change, correction.changed_level, level)
    prove @column_at(level, direction).matches(was, grouped, level)
    unfold @column_at(level, direction).matches(was, grouped, level)
  }

  prove @column_at(level, direction).at(entry) == true_tally(was, grouped, level, entry)
  if level > correction.changed_level { return difference }

  own = lanes.only(lanes.lane_of(entry))
  proof one_can_be_recounted(self, ranks, change.now, level, entry)
  difference.plus(@recount(ranks, weights, level, lanes.group_of(entry), own, direction))
}

// Repairs the tallies before a correction's entry in its group, given the difference to a scan from
// that entry. Returns the difference to a scan through the whole group, or none if the item is
// hidden from it.
inline fn Tallies.repair_earlier<T: Ordered + Owned>(
  edit self,
  ranks: Ranks<T>,
  weights: Weights,
  correction: Correction<T>,
  level: Int,
  entry: Size,
  difference: Tally,
  direction: Direction,
  was: ProofOnly<Course<T>>,
) -> Tally? {
  spec change = correction.change(was, course_of(ranks, weights, direction))
  spec grouped = ranks.grouped()

  proved require is_change_to(change, ranks, correction.changed_level)
    and @are_repaired_around(ranks, change, level)
  proved require 0 < level < ranks.top() and entry == ancestor(correction.position, 0, level)
  proved require @column_at(level, direction).is_repaired_from(change, grouped, level, entry)
  proved require difference.measures(gain_from(change, grouped, level, entry), :both)
  claim @only_differ_on(old self, level, direction)
    and @are_repaired_below(ranks, change, level + 1)
  claim if result is some(whole) {
    whole.measures(gain_within(change, grouped, level + 1), :both)
  } else {
    @match_on(change.now, grouped, level + 1, ranks.top())
  }

  claim steps.recounts(
    if correction.is_to_value() { lanes.steps_to(entry % width, direction) } else { 0 },
    level,
  )
    .plus(Steps { searches: 2, lookups: 5 })
    .suffice()
  claim never panics
  claim terminates

  proof {
    ranking.sizes(ranks)
    out_of_reach(ranks, change, correction.changed_level, level)
    prove correction.low == correction.low and correction.high == correction.high by {
      unfold is_change_to(change, ranks, correction.changed_level)
    }
  }

  // A scan whose bar is below both of the item's values sees that same difference, and one whose
  // bar is above both sees none. Only those in between have to be recounted.
  group = lanes.group_of(entry)
  shifted = ranks.run_beaten_by(correction.low, level, entry, direction)
  reached = ranks.run_beaten_by(correction.high, level, entry, direction)
  earlier = ranks.entries_before(level, entry, direction)
  spec stale = @column_at(level, direction)
  proof runs_before(
    stale, ranks, change, correction.changed_level, level, shifted, reached, earlier,
  )
  @add(level, group, shifted, direction, difference)
  var whole = difference
  proof lanes.span_is_within(reached & ~shifted, entry % width, direction)
  proof steps.recounts_grow(
    lanes.span(reached & ~shifted),
    lanes.steps_to(entry % width, direction),
    level,
  )
  if reached != shifted {
    proof errors_are_shared(
      @column_at(level, direction),
      ranks,
      change,
      correction.changed_level,
      level,
      reached & ~shifted,
    )
    spec run = reached & ~shifted
    prove every later in 0..ranks.entries(level).size {
      is_in(run, later - group * width) or @is_right(change.now, grouped, level, later)
    }

    whole = @recount(ranks, weights, level, group, reached & ~shifted, direction)
  }

  prove @column_at(level, direction).matches(change.now, grouped, level)
  if reached == earlier { return whole }
  proof hidden_above(self, ranks, change, level + 1)
  none
}

// Recounts one entry, or a run of neighbors before a change. The tallies below the run and after it
// have to be right. Returns the difference for its first entry.
simd fn Tallies.recount<T: Ordered + Owned>(
  edit self,
  ranks: Ranks<T>,
  weights: Weights,
  level: Int,
  group: Size,
  run: Mask,
  direction: Direction,
) -> Tally {
  spec course = course_of(ranks, weights, direction)
  spec first = group * width + lanes.first(run, direction)

  proved require @can_recount(ranks, course, level, group, run)
  claim @has_recounted(old self, course, ranks.grouped(), level, group, run)
  claim result.measures(
    (old self).column_at(level, direction).error(course, ranks.grouped(), level, first),
    :both,
  )
  claim steps.recounts(lanes.span(run), level).suffice()
  claim never panics
  claim terminates

  simd512.enable()
  match direction {
    :forward => @recount_toward(ranks, weights, level, group, run, :forward)
    :backward => @recount_toward(ranks, weights, level, group, run, :backward)
  }
}

inline fn Tallies.recount_toward<T: Ordered + Owned>(
  edit self,
  ranks: Ranks<T>,
  weights: Weights,
  level: Int,
  group: Size,
  run: Mask,
  direction: Direction,
) -> Tally {
  spec course = course_of(ranks, weights, direction)
  spec first = group * width + lanes.first(run, direction)

  proved require @can_recount(ranks, course, level, group, run)
  claim @has_recounted(old self, course, ranks.grouped(), level, group, run)
  claim result.measures(
    (old self).column_at(level, direction).error(course, ranks.grouped(), level, first),
    :both,
  )
  claim steps.recounts(lanes.span(run), level).suffice()
  claim never panics
  claim terminates

  spec grouped = ranks.grouped()
  spec stale = @column_at(level, direction)
  proof ranking.sizes(ranks)
  proof ranking.level_sizes(ranks, level)
  spec var passes = 0
  proof unfold steps.recounts(1, level)
  var rest = run, difference = Tally {}
  while rest != 0 {
    invariant 0 <= passes
      and passes + lanes.span(rest) <= lanes.span(run)
      and steps.recounts(passes, level).suffice()
    invariant lanes.is_run(rest) and every lane in 0..width {
      if is_in(rest, lane) { is_in(run, lane) }
    }

    invariant rest == 0 or is_in(rest, lanes.first(run, direction))
    invariant @has_recounted(old self, course, grouped, level, group, run & ~rest)
    invariant rest != 0 or difference.measures(stale.error(course, grouped, level, first), :both)
    decreases lanes.span(rest)

    lane = lanes.last(rest, direction)
    entry = group * width + lane
    proof lanes.run_is_range(run)
    prove every later in 0..ranks.entries(level).size {
      if later / width == group and precedes(entry, later, direction) {
        @is_right(course, grouped, level, later)
      }
    } by {
      prove not is_in(rest, later - group * width)
    }

    tally = @work_out(ranks, weights, level, entry, direction)
    difference = tally.minus(@after(level, entry, direction, :both))

    // The entries just before this one that don't beat it come to the change with the same bar.
    alike = last_alike(ranks, level, group, rest, direction)
    prove every other in 0..width {
      if is_in(alike, other) {
        difference.measures(stale.error(course, grouped, level, group * width + other), :both)
      }
    } by {
      unfold stale.shares_errors(ranks, course, level, group, run)
    }

    @add(level, group, alike, direction, difference)
    proof lanes.span_shrinks(rest, alike, direction)
    rest &= ~alike
    proof steps.recounts_add_up(passes, 1, level)
    spec passes += 1
    proof steps.recounts_grow(passes, lanes.span(run), level)
  }

  difference
}

// A run's last entry, and those just before it that don't beat it.
inline fn last_alike<T: Ordered + Owned>(
  ranks: Ranks<T>,
  level: Int,
  group: Size,
  run: Mask,
  direction: Direction,
) -> Mask {
  spec last = lanes.last(run, direction)

  proved require ranks.is_ranked()
    and ranks.has_group(level, group)
    and run != 0
    and lanes.is_run(run)
  proved require every lane in 0..width {
    if is_in(run, lane) { group * width + lane < ranks.entries(level).size }
  }

  claim is_in(result, last) and lanes.is_run(result) and lanes.is_run(run & ~result)
  claim run & ~result == 0 or not is_in(result, lanes.first(run, direction))
  claim every lane in 0..width {
    if is_in(result, lane) {
      is_in(run, lane)
        and (lane == last
          or is_alike(ranks, direction, level, group * width + lane, group * width + last))
    }
  }

  claim Steps { lookups: 1 }.suffice()
  claim never panics
  claim terminates

  lane = lanes.last(run, direction)
  back = lanes.opposite(direction)
  records = ranks.records_from(level, group * width + lane, back)
  proof ranking.second_in_group(ranks, records, level, group * width + lane, back)
  higher = records & ~lanes.only(lane)
  proof lanes.run_is_split(run, higher, direction)
  lanes.past_all(run, higher, direction)
}

// What an entry's tally should be, given those after it and below it.
inline fn Tallies.work_out<T: Ordered + Owned>(
  self,
  ranks: Ranks<T>,
  weights: Weights,
  level: Int,
  entry: Size,
  direction: Direction,
) -> Tally {
  spec course = course_of(ranks, weights, direction)
  spec grouped = ranks.grouped()
  spec start = entering(grouped, level, entry, direction)
  spec end = far(entry / width, direction) * width

  proved require ranks.is_valid()
    and weights.capacity() >= grouped
    and level > 0
    and ranks.has_entry(level, entry)
  proved require @fit(ranks, direction) and @match_on(course, grouped, 1, level)
  proved require every later in 0..ranks.entries(level).size {
    if is_within(later, far(entry, direction), end) { @is_right(course, grouped, level, later) }
  }

  claim result.measures(true_tally(course, grouped, level, entry), :both)
  claim Steps { searches: level, tally_reads: level, lookups: 4 }.suffice()
  claim never panics
  claim terminates

  proof {
    ranking.sizes(ranks)
    ranking.entry_is_highest(ranks, level, entry)
  }

  next = ranks.successor(level, entry, direction) else {
    proof pass_over(
      ranks,
      course,
      start,
      ranks.entries(level)[entry],
      level,
      far(entry, direction),
      end,
    )
    return Tally {}
  }

  bar = ranks.value(level, entry)
  proof pass_over(ranks, course, start, bar, level, far(entry, direction), near(next, direction))
  (group, later) =
    @descend(ranks, level, next, bar, direction, :both, proof_only(course), proof_only(start))
  later.plus(@from_group(ranks, weights, group, bar, direction, :both, proof_only(start)))
}

// Adds to the tallies of a run of neighboring entries.
inline fn Tallies.add(
  edit self,
  level: Int,
  group: Size,
  run: Mask,
  direction: Direction,
  more: Tally,
) {
  spec was = (old self).column_at(level, direction)
  spec added = Total { count: more.count, weight: more.weight }

  proved require 0 < level <= @levels.size and was.has_size(was.counts.size) and lanes.is_run(run)
  proved require every lane in 0..width {
    if is_in(run, lane) {
      group * width + lane < was.counts.size
        and is_small(was.at(group * width + lane).plus(added), 2)
    }
  }

  claim @only_differ_on(old self, level, direction)
  claim every entry in 0..was.counts.size {
    @column_at(level, direction).at(entry)
      == if is_in(run, entry - group * width) { was.at(entry).plus(added) } else { was.at(entry) }
  }

  claim Steps {}.suffice()
  claim never panics
  claim terminates

  proof lanes.run_is_range(run)
  start = group * width + run.trailing_zeros()
  edit column = @column(level, direction)
  for entry in start..group * width + run.bit_width() {
    invariant every other in 0..was.counts.size {
      column.at(other)
        == if start <= other < entry { was.at(other).plus(added) } else { was.at(other) }
    }

    prove is_in(run, entry - group * width)
    column.counts[entry] += more.count
    column.weights[entry] += more.weight
  }
}
