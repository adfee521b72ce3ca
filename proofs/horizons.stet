// How a group's horizons and peaks are worked out, and what a change leaves true of them.
part of ranks

// Whether a set has exactly the entries of a group that a value doesn't beat.
spec fn are_unbeaten<T: Ordered>(
  unbeaten: Mask,
  value: T,
  entries: [T],
  ties: Ties,
  number: Int,
) -> Bool {
  every lane in 0..width {
    is_in(unbeaten, lane)
      == (0 <= number * width + lane < entries.size
        and not scan.beats(value, entries[number * width + lane], ties))
  }
}

proof fn own_horizon<T: Ordered>(
  unbeaten: Mask,
  entries: [T],
  ties: Ties,
  direction: Direction,
  number: Int,
  lane: Lane,
) {
  require 0 <= number, number * width + lane < entries.size
  require are_unbeaten(unbeaten, entries[number * width + lane], entries, ties, number)
  claim is_horizon(
    horizon(unbeaten, lane, direction),
    entries,
    ties,
    direction,
    number,
    lane,
    unchanged,
  )
}

// What becomes of another entry's horizon, once the value in the lane `changed` is known.
proof fn other_horizon<T: Ordered>(
  steps: Int,
  entries: [T],
  ties: Ties,
  direction: Direction,
  number: Int,
  lane: Lane,
  changed: Lane,
) {
  spec entry = number * width + lane
  spec past_change = lanes.steps_to(changed, direction) + 1

  require 0 <= number, number * width + changed < entries.size, lane != changed
  require is_horizon(steps, entries, ties, direction, number, lane, number * width + changed)

  claim if not precedes(changed, lane, direction) {
    is_horizon(steps, entries, ties, direction, number, lane, unchanged)
  } else if entry >= entries.size
      or not scan.beats(entries[entry], entries[number * width + changed], ties) {
    is_horizon(max(steps, past_change), entries, ties, direction, number, lane, unchanged)
  } else if steps != past_change {
    is_horizon(steps, entries, ties, direction, number, lane, unchanged)
  } else {
    is_freed(entries, ties, direction, number * width + changed, entry)
  }
}

// Whether an entry beats the one that has changed, and all those in between.
spec fn is_freed<T: Ordered>(
  entries: [T],
  ties: Ties,
  direction: Direction,
  changed: Int,
  entry: Int,
) -> Bool {
  precedes(changed, entry, direction)
    and is_record(entries, ties, direction, near(changed, direction), entry)
}

// A freed entry's new horizon is at the first record that it doesn't beat, looking back from the
// change.
proof fn freed_horizon<T: Ordered>(
  blockers: Mask,
  entries: [T],
  ties: Ties,
  direction: Direction,
  number: Int,
  lane: Lane,
  changed: Lane,
) {
  spec entry = number * width + lane
  spec back = lanes.opposite(direction)
  spec from = near(number * width + changed, direction)

  require 0 <= number,
    has_no_nan(entries),
    is_freed(entries, ties, direction, number * width + changed, entry)
  require every other in 0..width {
    if is_in(blockers, other) {
      is_record(entries, ties, back, from, number * width + other)
    } else {
      not is_record(entries, ties, back, from, number * width + other)
        or scan.beats(entries[entry], entries[number * width + other], ties)
    }
  }

  require blockers == 0
    or not scan.beats(
      entries[entry],
      entries[number * width + lanes.last(blockers, direction)],
      ties,
    )

  claim is_horizon(
    lanes.steps_past(blockers, direction),
    entries,
    ties,
    direction,
    number,
    lane,
    unchanged,
  )

  cut = if blockers == 0 {
    near(number, direction) * width
  } else {
    far(number * width + lanes.last(blockers, direction), direction)
  }

  stretches.beats_the_records(entries[entry], entries, ties, back, from, cut)
}

// A scan through a whole group has a record.
proof fn last_of_group<T: Ordered>(
  horizons: [u8; width],
  entries: [T],
  ties: Ties,
  direction: Direction,
  number: Int,
) {
  spec records = records_by(horizons, lanes.entry(direction), direction)
  spec last = number * width + lanes.last(records, direction)

  require has_no_nan(entries), 0 <= number * width < entries.size
  require are_horizons(horizons, entries, ties, direction, number, unchanged)

  claim records != 0
  claim is_record(entries, ties, direction, near(number, direction) * width, last)
  claim none_beats(
    entries[last],
    entries,
    ties,
    far(last, direction),
    far(number, direction) * width,
  )

  prove is_in(
    records,
    if direction == :forward { 0 } else { min(entries.size - number * width, width) - 1 },
  )
  last_record(records, entries, ties, direction, near(number, direction) * width, number)
}

proof fn peaks_are_found<T: Ordered>(
  group: Group,
  horizons: Horizons,
  entries: [T],
  ties: Ties,
  number: Int,
) {
  require has_no_nan(entries), 0 <= number * width < entries.size
  require are_horizons(horizons[0], entries, ties, :forward, number, unchanged)
  require are_horizons(horizons[1], entries, ties, :backward, number, unchanged)
  claim records_by(horizons[0], 0, :forward) != 0,
    records_by(horizons[1], width - 1, :backward) != 0
  claim has_peaks(
    group.with_peaks(horizons).peak,
    group.with_peaks(horizons).last_peak,
    entries,
    number,
    unchanged,
  )
  claim number * width + group.with_peaks(horizons).peak < entries.size

  last_of_group(horizons[0], entries, ties, :forward, number)
  last_of_group(horizons[1], entries, ties, :backward, number)
}

// A change can only move a group's peak to or from the changed entry.
proof fn peak_stays<T: Ordered>(
  before: Group,
  after: Group,
  entries: [T],
  number: Int,
  changed: Int,
) {
  require has_peaks(before.peak, before.last_peak, entries, number, changed)
  require has_peaks(after.peak, after.last_peak, entries, number, unchanged)
  claim before.peak == after.peak
    or changed == number * width + before.peak
    or changed == number * width + after.peak
}

// Whether two versions of a level have the same entries between two cuts, apart from `changed`.
spec fn agree<T: Ordered>(before: [T], after: [T], from: Int, to: Int, changed: Int) -> Bool {
  before.size <= after.size and every entry in max(from, 0)..min(to, after.size) {
    entry == changed or (entry < before.size and identical(before[entry], after[entry]))
  }
}

// What's known of a group stays true if only the entry `changed` has a new value.
proof fn group_survives<T: Ordered>(
  groups: [Group],
  horizons: [Horizons],
  before: [T],
  after: [T],
  ties: Ties,
  number: Int,
  was_changed: Int,
  changed: Int,
) {
  require ranks_all(groups, horizons, before, ties, was_changed), 0 <= number < groups.size
  require agree(before, after, number * width, number * width + width, changed)
  require was_changed == changed
    or not is_within(was_changed, number * width, number * width + width)
  claim groups.size == horizons.size,
    ranks_group(groups[number], horizons[number], after, ties, number, changed)
}

proof fn level_survives<T: Ordered>(
  groups: [Group],
  horizons: [Horizons],
  before: [T],
  after: [T],
  ties: Ties,
  was_changed: Int,
  changed: Int,
) {
  require ranks_all(groups, horizons, before, ties, was_changed)
  require agree(before, after, 0, groups.size * width, changed)
  require was_changed == changed or not 0 <= was_changed < groups.size * width
  claim ranks_all(groups, horizons, after, ties, changed)

  prove groups.size == horizons.size
}

// A level is up to date if its group `number`, which may be new, is up to date, and the rest are as
// they were.
proof fn level_is_reranked<T: Ordered + Owned>(
  was: Level<T>,
  now: Level<T>,
  before: [T],
  after: [T],
  ties: Ties,
  number: Int,
  was_changed: Int,
) {
  require ranks_all(was.groups, was.horizons, before, ties, was_changed),
    was.groups.size == was.horizons.size
  require 0 <= number <= was.groups.size,
    now.groups.size == max(was.groups.size, number + 1),
    now.horizons.size == now.groups.size
  require every other in 0..was.groups.size {
    other == number
      or (now.groups[other] == was.groups[other] and now.horizons[other] == was.horizons[other])
  }

  require agree(before, after, 0, was.groups.size * width, unchanged)
  require was_changed == unchanged or is_within(was_changed, number * width, number * width + width)
  require ranks_group(now.groups[number], now.horizons[number], after, ties, number, unchanged)
  claim ranks_all(now.groups, now.horizons, after, ties, unchanged)
}
