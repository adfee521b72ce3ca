// Which tallies a correction reaches.
part of tallies

// The change that a correction made to a course.
pub inline spec fn Correction.change<T: Ordered + Owned>(
  self,
  was: Course<T>,
  now: Course<T>,
) -> Change<T> {
  Change { was, now, position: @position, low: @low, high: @high }
}

// Whether a change led to these ranks, and left the entries above `changed_level` as they were.
pub spec fn is_change_to<T: Ordered + Owned>(
  change: Change<T>,
  ranks: Ranks<T>,
  changed_level: Int,
) -> Bool {
  opaque

  claim if result {
    is_course_of(change.now, ranks)
      and change.was.direction == change.now.direction
      and change.was.values.size == change.now.values.size
      and 0 <= change.position < ranks.grouped() <= change.now.weights.capacity()
  }

  is_course_of(change.now, ranks)
    and change.is_sound()
    and change.position < ranks.grouped()
    and ranks.grouped() <= change.now.weights.capacity()
    and every level in max(changed_level, 0) + 1..ranks.top() {
      keeps_its_value(ranks, change.was.values, level, ancestor(change.position, 0, level))
    }
}

// Whether an entry has the value that it had with earlier items.
pub spec fn keeps_its_value<T: Ordered + Owned>(
  ranks: Ranks<T>,
  was: [T],
  level: Int,
  entry: Int,
) -> Bool {
  ranks.entries(level).get(entry) is some(value)
    and is_highest(value, was, ranks.cut(level, entry), ranks.cut(level, entry + 1))
}

// The difference that a change makes to a scan through its entry on a level.
pub inline spec fn gain_within<T: Ordered>(change: Change<T>, grouped: Int, level: Int) -> Total {
  entry = ancestor(change.position, 0, level)
  change.gain(
    entering(grouped, level, entry, change.now.direction),
    leaving(grouped, level, entry, change.now.direction),
  )
}

// The same, for a scan from any entry to the end of its group.
inline spec fn gain_from<T: Ordered>(
  change: Change<T>,
  grouped: Int,
  level: Int,
  entry: Int,
) -> Total {
  change.gain(
    entering(grouped, level, entry, change.now.direction),
    leaving_group(grouped, level, entry, change.now.direction),
  )
}

// Whether the tallies below a level have caught up with a change, and the rest are as they were.
pub spec fn Tallies.are_repaired_below<T: Ordered + Owned>(
  self,
  ranks: Ranks<T>,
  change: Change<T>,
  level: Int,
) -> Bool {
  @fit(ranks, change.now.direction)
    and @match_on(change.now, ranks.grouped(), 1, level)
    and @match_on(change.was, ranks.grouped(), level, ranks.top())
}

// Whether the tallies in a direction are those of a course that has since had this correction.
pub spec fn Tallies.await_repair<T: Ordered + Owned>(
  self,
  ranks: Ranks<T>,
  weights: Weights,
  correction: Correction<T>,
  was: Course<T>,
  direction: Direction,
) -> Bool {
  change = correction.change(was, course_of(ranks, weights, direction))
  is_change_to(change, ranks, correction.changed_level) and @are_repaired_below(ranks, change, 1)
}

// Whether the tallies below a level have caught up, and those above it are as they were.
spec fn Tallies.are_repaired_around<T: Ordered + Owned>(
  self,
  ranks: Ranks<T>,
  change: Change<T>,
  level: Int,
) -> Bool {
  @fit(ranks, change.now.direction)
    and @match_on(change.now, ranks.grouped(), 1, level)
    and @match_on(change.was, ranks.grouped(), level + 1, ranks.top())
}

// Whether a level's tallies have caught up, apart from those before the changed entry in its group.
spec fn Column.is_repaired_from<T: Ordered>(
  self,
  change: Change<T>,
  grouped: Int,
  level: Int,
  changed: Int,
) -> Bool {
  every entry in 0..@counts.size {
    @at(entry) == true_tally(
      if is_earlier(entry, changed, change.now.direction) { change.was } else { change.now },
      grouped,
      level,
      entry,
    )
  }
}

inline spec fn is_earlier(entry: Int, than: Int, direction: Direction) -> Bool {
  entry / width == than / width and precedes(entry, than, direction)
}

// A change only reaches its own entry's tally, and those before it in its group.
proof fn out_of_reach<T: Ordered + Owned>(
  ranks: Ranks<T>,
  change: Change<T>,
  changed_level: Int,
  level: Int,
) {
  spec grouped = ranks.grouped()
  spec direction = change.now.direction
  spec own = ancestor(change.position, 0, level)

  require is_change_to(change, ranks, changed_level), 0 < level < ranks.top()

  claim ranks.has_entry(level, own)
  claim every entry in 0..ranks.entries(level).size {
    (entry == own and level <= changed_level)
      or is_earlier(entry, own, direction)
      or true_tally(change.now, grouped, level, entry)
        == true_tally(change.was, grouped, level, entry)
  } by {
    ranking.item_is_within(ranks, level, change.position)
    start = entering(grouped, level, entry, direction)
    left = leaving(grouped, level, entry, direction)
    end = leaving_group(grouped, level, entry, direction)
    if entry == own {
      ranking.entry_is_highest(ranks, level, entry)
      totals.same_bar(ranks.entries(level)[entry], change.now, start, change.was, start, left, end)
    } else {
      changes.not_met(change, start, left)
    }
  }
}

// An earlier entry's tally gains whatever a scan from it does. That's nothing if the item is hidden
// from it, and the same as from the changed entry if the item was never hidden.
proof fn earlier_gain<T: Ordered + Owned>(
  ranks: Ranks<T>,
  change: Change<T>,
  level: Int,
  entry: Int,
) {
  spec grouped = ranks.grouped()
  spec direction = change.now.direction
  spec own = ancestor(change.position, 0, level)
  spec gain = gain_from(change, grouped, level, entry)

  require is_course_of(change.now, ranks),
    change.is_sound(),
    change.position < grouped,
    0 < level < ranks.top()
  require entry >= 0, is_earlier(entry, own, direction)

  claim true_tally(change.now, grouped, level, entry)
    == true_tally(change.was, grouped, level, entry).plus(gain)
  claim if beats_all(
    change.low,
    ranks.entries(level),
    ranks.ties,
    near(entry, direction),
    near(own, direction),
  ) {
    gain == gain_from(change, grouped, level, own)
  }

  claim beats_all(
    change.high,
    ranks.entries(level),
    ranks.ties,
    near(entry, direction),
    near(own, direction),
  ) or (gain == Total {} and change.is_hidden_from(entering(grouped, level, entry, direction)))

  start = entering(grouped, level, entry, direction)
  end = leaving_group(grouped, level, entry, direction)
  ranking.item_is_within(ranks, level, change.position)
  changes.not_met(change, start, leaving(grouped, level, entry, direction))
  if beats_all(
    change.low,
    ranks.entries(level),
    ranks.ties,
    near(entry, direction),
    near(own, direction),
  ) {
    ranking.lift_beaten(ranks, change.low, level, near(entry, direction), near(own, direction))
    changes.shifted(change, start, entering(grouped, level, own, direction), end)
  }

  if change.is_hidden_from(start) {
    changes.hidden(change, start, end)
  } else {
    ranking.lower_beaten(ranks, change.high, level, near(entry, direction), near(own, direction))
  }
}

// Entries that are alike, and come before the change, gain as much as each other.
proof fn alike_gain<T: Ordered + Owned>(
  ranks: Ranks<T>,
  change: Change<T>,
  level: Int,
  earlier: Int,
  entry: Int,
) {
  spec grouped = ranks.grouped()
  spec direction = change.now.direction

  require is_course_of(change.now, ranks),
    change.is_sound(),
    change.position < grouped,
    0 < level < ranks.top()
  require is_alike(ranks, direction, level, earlier, entry), earlier / width == entry / width
  require is_earlier(entry, ancestor(change.position, 0, level), direction)

  claim gain_from(change, grouped, level, earlier) == gain_from(change, grouped, level, entry)

  bar = ranks.entries(level)[entry]
  first_start = entering(grouped, level, earlier, direction)
  start = entering(grouped, level, entry, direction)
  left = leaving(grouped, level, entry, direction)
  end = leaving_group(grouped, level, entry, direction)
  ranking.item_is_within(ranks, level, change.position)
  alike_have_same_bar(ranks, change.now, level, earlier, entry)
  changes.not_met(change, first_start, left)
  changes.not_met(change, start, left)
  totals.same_bar(bar, change.now, first_start, change.now, start, left, end)
  totals.same_bar(bar, change.was, first_start, change.was, start, left, end)
}

// The entries before `own` from which a value beats all are neighbors.
proof fn beaten_run<T: Ordered + Owned>(
  ranks: Ranks<T>,
  run: Mask,
  value: T,
  level: Int,
  own: Int,
  direction: Direction,
) {
  require ranks.is_run_beaten_by(run, value, level, own, direction),
    0 <= own < ranks.entries(level).size
  claim lanes.is_run(run)
}

// What each tally before the changed entry is out by, according to the run that it's in, and what
// follows for the whole group.
proof fn runs_before<T: Ordered + Owned>(
  column: Column,
  ranks: Ranks<T>,
  change: Change<T>,
  changed_level: Int,
  level: Int,
  shifted: Mask,
  reached: Mask,
  earlier: Mask,
) {
  spec grouped = ranks.grouped()
  spec direction = change.now.direction
  spec own = ancestor(change.position, 0, level)
  spec start = own / width * width
  spec between = reached & ~shifted

  require is_change_to(change, ranks, changed_level), 0 < level < ranks.top()
  require column.has_size(ranks.entries(level).size),
    column.is_repaired_from(change, grouped, level, own)
  require ranks.is_run_beaten_by(shifted, change.low, level, own, direction),
    ranks.is_run_beaten_by(reached, change.high, level, own, direction)
  require every lane in 0..width {
    is_in(earlier, lane)
      == (precedes(lane, own % width, direction) and start + lane < ranks.entries(level).size)
  }

  claim change.is_sound(),
    lanes.is_run(shifted),
    lanes.is_run(between),
    (between == 0) == (reached == shifted)
  claim every entry in 0..ranks.entries(level).size {
    column.error(change.now, grouped, level, entry)
      == if is_in(shifted, entry - start) {
        gain_from(change, grouped, level, own)
      } else if is_in(between, entry - start) {
        gain_from(change, grouped, level, entry)
      } else {
        Total {}
      }
  } by {
    if is_earlier(entry, own, direction) { earlier_gain(ranks, change, level, entry) }
  }

  claim if reached == earlier {
    gain_within(change, grouped, level + 1) == gain_from(
      change,
      grouped,
      level,
      if between == 0 { own } else { start + lanes.first(between, direction) },
    )
  } else {
    change.is_hidden_from(entering(grouped, level + 1, own / width, direction))
  }

  ranking.item_is_within(ranks, level, change.position)
  beaten_run(ranks, shifted, change.low, level, own, direction)
  nested_runs(ranks, shifted, reached, change.low, change.high, level, own, direction)
  opener = first_entry(ranks, level, own, direction)
  group_opens(ranks, level, own, direction)
  spans.group_cuts(grouped, level, own / width)
  whole_run(ranks, reached, earlier, change.high, level, own, direction)
  if opener != own {
    earlier_gain(ranks, change, level, opener)
    prove is_in(earlier, opener - start)
  }
}

// The first entry that a scan meets in this one's group.
spec fn first_entry<T: Ordered + Owned>(
  ranks: Ranks<T>,
  level: Int,
  entry: Int,
  direction: Direction,
) -> Int {
  if direction == :forward {
    entry / width * width
  } else {
    min(entry / width * width + width, ranks.entries(level).size) - 1
  }
}

proof fn group_opens<T: Ordered + Owned>(
  ranks: Ranks<T>,
  level: Int,
  entry: Int,
  direction: Direction,
) {
  require ranks.is_ranked(), 0 < level <= ranks.top(), 0 <= entry < ranks.entries(level).size
  claim entering(ranks.grouped(), level, first_entry(ranks, level, entry, direction), direction)
    == ranks.cut(level, near(entry / width, direction) * width)

  if entry / width * width + width > ranks.entries(level).size {
    ranking.last_cut(ranks, level, entry / width * width + width)
  }
}

// A run has all the earlier entries exactly when its value beats them all.
proof fn whole_run<T: Ordered + Owned>(
  ranks: Ranks<T>,
  run: Mask,
  earlier: Mask,
  value: T,
  level: Int,
  own: Int,
  direction: Direction,
) {
  spec opener = first_entry(ranks, level, own, direction)

  require ranks.is_run_beaten_by(run, value, level, own, direction),
    0 <= own < ranks.entries(level).size
  require every lane in 0..width {
    is_in(earlier, lane)
      == (precedes(lane, own % width, direction)
        and own / width * width + lane < ranks.entries(level).size)
  }

  claim (run == earlier) == beats_all(
    value,
    ranks.entries(level),
    ranks.ties,
    near(opener, direction),
    near(own, direction),
  )
}

// A higher value's run has a lower one's in it, at its end.
proof fn nested_runs<T: Ordered + Owned>(
  ranks: Ranks<T>,
  shorter: Mask,
  longer: Mask,
  low: T,
  high: T,
  level: Int,
  own: Int,
  direction: Direction,
) {
  spec between = longer & ~shorter

  require ranks.is_run_beaten_by(shorter, low, level, own, direction),
    ranks.is_run_beaten_by(longer, high, level, own, direction)
  require low <= high, 0 <= own < ranks.entries(level).size

  claim lanes.is_run(between), (between == 0) == (longer == shorter)
  claim every lane in 0..width {
    if is_in(shorter, lane) { is_in(longer, lane) }
  }

  claim between == 0 or every lane in 0..width {
    if precedes(lane, lanes.first(between, direction), direction) { not is_in(longer, lane) }
  }

  if between == 0 {} else {
    prove is_in(between, lanes.first(between, :forward))
      and is_in(between, lanes.last(between, :forward))
  }
}

proof fn errors_are_shared<T: Ordered + Owned>(
  column: Column,
  ranks: Ranks<T>,
  change: Change<T>,
  changed_level: Int,
  level: Int,
  run: Mask,
) {
  spec own = ancestor(change.position, 0, level)
  spec start = own / width * width

  require is_change_to(change, ranks, changed_level), 0 < level < ranks.top()
  require every lane in 0..width {
    if is_in(run, lane) {
      precedes(start + lane, own, change.now.direction)
        and column.error(change.now, ranks.grouped(), level, start + lane)
          == gain_from(change, ranks.grouped(), level, start + lane)
    }
  }

  claim column.shares_errors(ranks, change.now, level, own / width, run)

  prove every lane in 0..width {
    every earlier in 0..width {
      if is_in(run, lane)
          and is_alike(ranks, change.now.direction, level, start + earlier, start + lane) {
        gain_from(change, ranks.grouped(), level, start + earlier)
          == gain_from(change, ranks.grouped(), level, start + lane)
      }
    }
  } by {
    alike_gain(ranks, change, level, start + earlier, start + lane)
  }
}

// If the item is hidden within its entry on a level, no tally from that level up has changed.
pub proof fn hidden_above<T: Ordered + Owned>(
  tallies: Tallies,
  ranks: Ranks<T>,
  change: Change<T>,
  level: Int,
) {
  spec grouped = ranks.grouped()
  spec direction = change.now.direction

  require is_course_of(change.now, ranks), change.is_sound(), change.position < grouped, level > 0
  require tallies.match_on(change.was, grouped, level, ranks.top())
  require change.is_hidden_from(
    entering(grouped, level, ancestor(change.position, 0, level), direction)
  )
  decreases ranks.top() - level

  claim tallies.match_on(change.now, grouped, level, ranks.top())

  if level < ranks.top() {
    column = tallies.column_at(level, direction)
    ranking.item_is_within(ranks, level, change.position)
    prove every entry in 0..column.counts.size {
      true_tally(change.now, grouped, level, entry) == true_tally(change.was, grouped, level, entry)
    } by {
      start = entering(grouped, level, entry, direction)
      changes.hidden_or_passed(
        change,
        entering(grouped, level, ancestor(change.position, 0, level), direction),
        start,
        leaving(grouped, level, entry, direction),
      )
    }

    hidden_above(tallies, ranks, change, level + 1)
  }
}

// A change only matters if the item is, or was, a record for a scan through its group.
proof fn gain_in_group<T: Ordered + Owned>(
  tallies: Tallies,
  ranks: Ranks<T>,
  change: Change<T>,
  changed_level: Int,
) {
  spec position = change.position
  spec start = near(position / width, change.now.direction) * width

  require is_change_to(change, ranks, changed_level), tallies.are_repaired_below(ranks, change, 1)

  claim change.is_sound()
  claim gain_within(change, ranks.grouped(), 1)
    == change.gain(start, far(position / width, change.now.direction) * width)
  claim change.now.has_record(start, position)
    or change.was.has_record(start, position)
    or tallies.match_on(change.now, ranks.grouped(), 1, ranks.top())

  unfold is_change_to(change, ranks, changed_level)
  prove ancestor(position, 0, 1) == position / width
  spans.lowest_cut(ranks.grouped(), position / width)
  spans.lowest_cut(ranks.grouped(), position / width + 1)
  if not (change.now.has_record(start, position) or change.was.has_record(start, position)) {
    prove change.is_hidden_from(start)
    hidden_above(tallies, ranks, change, 1)
  }
}

// Items that aren't in groups have no part in any tally.
pub proof fn tail_is_ignored<T: Ordered>(
  tallies: Tallies,
  was: Course<T>,
  now: Course<T>,
  grouped: Int,
  top: Int,
) {
  require tallies.match_on(was, grouped, 1, top), now.agrees_with(was, 0, grouped), grouped >= 0
  claim tallies.match_on(now, grouped, 1, top)

  direction = now.direction
  prove every level in 1..top {
    tallies.column_at(level, direction).matches(now, grouped, level)
  } by {
    column = tallies.column_at(level, direction)
    prove every entry in 0..column.counts.size {
      true_tally(now, grouped, level, entry) == true_tally(was, grouped, level, entry)
    } by {
      totals.same_items(
        now,
        was,
        entering(grouped, level, entry, direction),
        leaving(grouped, level, entry, direction),
      )
      totals.same_items(
        now,
        was,
        entering(grouped, level, entry, direction),
        leaving_group(grouped, level, entry, direction),
      )
    }
  }
}

// Only a correction to a value can need a recount.
pub spec fn Correction.is_to_value<T: Ordered + Owned>(self) -> Bool {
  @changed_level > 0 or not identical(@low, @high)
}

// The most steps that a repair takes on the levels below this one. On each, it may recount the
// changed entry and those before it.
pub spec fn Correction.repair_steps<T: Ordered + Owned>(
  self,
  direction: Direction,
  level: Int,
) -> Steps {
  decreases level

  if level <= 1 { return Steps {} }
  entries = if @is_to_value() {
    lanes.steps_to(ancestor(@position, 0, level - 1) % width, direction) + 1
  } else {
    0
  }

  @repair_steps(direction, level - 1)
    .plus(steps.recounts(entries, level - 1))
    .plus(Steps { searches: 2, lookups: 5 })
}

pub proof fn repair_steps_grow<T: Ordered + Owned>(
  correction: Correction<T>,
  direction: Direction,
  low: Int,
  high: Int,
) {
  require low <= high
  decreases high - low
  claim correction.repair_steps(direction, low).are_within(correction.repair_steps(direction, high))

  if low < high { repair_steps_grow(correction, direction, low, high - 1) }
}

// An entry is only before the changed one in one direction, so there are 33 to recount in the two.
pub proof fn both_repairs<T: Ordered + Owned>(correction: Correction<T>, top: Int) {
  require top >= 1
  decreases top
  claim correction.repair_steps(:forward, top).plus(correction.repair_steps(:backward, top))
    == steps.recounts_below(if correction.is_to_value() { width + 1 } else { 0 }, top)
      .plus(Steps { searches: 4 * (top - 1), lookups: 10 * (top - 1) })

  if top > 1 { both_repairs(correction, top - 1) }
}
