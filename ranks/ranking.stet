// Works out a group's horizons and peaks, when it's new or one of its values has changed.
part of ranks

// The horizons of a full tail, which has these values.
inline fn Ranks.horizons_of(self, values: [T]) -> Horizons {
  spec items = @entries(0)
  spec number = @entries(1).size

  require values.size == width
  proved require has_no_nan(items) and items.size == number * width + width
  proved require every lane in 0..width { identical(values[lane], items[number * width + lane]) }
  claim are_horizons(result[0], items, @ties, :forward, number, unchanged)
  claim are_horizons(result[1], items, @ties, :backward, number, unchanged)
  claim Steps {}.suffice()
  claim never panics
  claim terminates

  var horizons: Horizons = [[0; width]; 2]
  for lane in 0..width {
    unbeaten = match @ties {
      :ignored => lanes.where_wide_lane(other => values[other] >= values[lane])
      :counted => lanes.where_wide_lane(other => values[other] > values[lane])
    }

    proof own_horizon(unbeaten, items, @ties, :forward, number, lane)
    proof own_horizon(unbeaten, items, @ties, :backward, number, lane)
    horizons[0][lane] = horizon(unbeaten, lane, :forward)
    horizons[1][lane] = horizon(unbeaten, lane, :backward)
  }

  horizons
}

inline fn horizon(unbeaten: Mask, lane: Lane, direction: Direction) -> u8 {
  lanes.steps_past(unbeaten & lanes.before(lane, direction), direction)
}

// One direction's last record is the first of the highest values, and the other's is the last.
inline fn Group.with_peaks(self, horizons: Horizons) -> Group {
  proved require records_by(horizons[0], 0, :forward) != 0
    and records_by(horizons[1], width - 1, :backward) != 0
  claim Steps { lookups: 2 }.suffice()
  claim never panics

  forward = lanes.last(records_by(horizons[0], 0, :forward), :forward)
  backward = lanes.last(records_by(horizons[1], width - 1, :backward), :backward)
  Group { ..self, peak: u8(min(forward, backward)), last_peak: u8(max(forward, backward)) }
}

// What the horizons of an entry's group should be, now that its value has changed.
inline fn Ranks.revised_horizons(self, level: Int, entry: Size) -> Horizons {
  proved require @is_stored() and @has_entry(level, entry)
  proved require level < @levels.size and @is_ranked_on(level, entry)
  claim are_horizons(result[0], @entries(level), @ties, :forward, entry / width, unchanged)
  claim are_horizons(result[1], @entries(level), @ties, :backward, entry / width, unchanged)
  claim Steps { searches: 2, lookups: 162 }.suffice()
  claim never panics
  claim terminates

  number = lanes.group_of(entry)
  proof group_layout(self, level, number)
  value = @value(level, entry)
  beaters = @beaters_given(level, number, value, @ties, @beats(@value(level + 1, number), value))
  unbeaten = @unbeaten(level, number, value)
  [
    @revised_toward(level, entry, beaters, unbeaten, :forward),
    @revised_toward(level, entry, beaters, unbeaten, :backward),
  ]
}

inline fn Ranks.revised_toward(
  self,
  level: Int,
  entry: Size,
  beaters: Mask,
  unbeaten: Mask,
  direction: Direction,
) -> [u8; width] {
  spec entries = @entries(level)

  proved require @is_stored() and @has_entry(level, entry)
  proved require level < @levels.size and @is_ranked_on(level, entry)
  proved require are_unbeaten(unbeaten, entries[entry], entries, @ties, entry / width)
  proved require every lane in 0..width {
    is_in(beaters, lane)
      == (entry / width * width + lane < entries.size
        and scan.beats(entries[entry / width * width + lane], entries[entry], @ties))
  }

  claim are_horizons(result, entries, @ties, direction, entry / width, unchanged)
  claim Steps { lookups: 94 - lanes.steps_to(entry % width, direction) }.suffice()
  claim never panics
  claim terminates

  number = lanes.group_of(entry)
  lane = lanes.lane_of(entry)
  proof group_layout(self, level, number)
  proof group_survives(
    @levels[level].groups,
    @levels[level].horizons,
    entries,
    entries,
    @ties,
    number,
    entry,
    entry,
  )
  stale = @levels[level].horizons[number][Int(direction)]
  distance = lanes.steps_to(lane, direction) + 1
  later = lanes.after(lane, direction)
  freed = lanes.where_lane(other => stale[other] == distance) & later & beaters
  var horizons = raised(stale, later & ~beaters, distance)
  horizons[lane] = horizon(unbeaten, lane, direction)
  prove every other in 0..width {
    if is_in(freed, other) {
      is_freed(entries, @ties, direction, entry, number * width + other)
    } else {
      is_horizon(horizons[other], entries, @ties, direction, number, other, unchanged)
    }
  } by {
    if other == lane {
      own_horizon(unbeaten, entries, @ties, direction, number, lane)
    } else {
      unfold are_horizons(stale, entries, @ties, direction, number, entry)
      other_horizon(stale[other], entries, @ties, direction, number, other, lane)
    }
  }

  if freed != 0 {
    @look_further_back(edit horizons, level, entry, freed, direction)
  }

  horizons
}

// The same horizons, but with at least this many steps in the lanes that are blocked.
inline fn raised(horizons: [u8; width], blocked: Mask, distance: u8) -> [u8; width] {
  claim every lane in 0..width {
    result[lane]
      == if is_in(blocked, lane) { max(horizons[lane], distance) } else { horizons[lane] }
  }

  claim never panics

  var revised = horizons
  for lane in 0..width {
    revised[lane] = max(horizons[lane], if lanes.has(blocked, lane) { distance } else { 0 })
  }

  revised
}

// The entries that a changed one no longer blocks can now be seen from further back. They rise, and
// so do the entries that could block them instead, so one pass over each is enough.
inline fn Ranks.look_further_back(
  self,
  edit horizons: [u8; width],
  level: Int,
  entry: Size,
  freed: Mask,
  direction: Direction,
) {
  spec entries = @entries(level)
  spec start = entry / width * width

  proved require @is_stored() and @has_entry(level, entry)
  proved require level < @levels.size and @is_ranked_on(level, entry)
  proved require every lane in 0..width {
    if is_in(freed, lane) {
      is_freed(entries, @ties, direction, entry, start + lane)
    } else {
      is_horizon(horizons[lane], entries, @ties, direction, entry / width, lane, unchanged)
    }
  }

  claim are_horizons(horizons, entries, @ties, direction, entry / width, unchanged)
  claim Steps { lookups: 94 - lanes.steps_to(entry % width, direction) }.suffice()
  claim never panics
  claim terminates

  number = lanes.group_of(entry)
  back = lanes.opposite(direction)
  proof group_layout(self, level, number)
  all_blockers = @records_behind(level, entry, back)
  proof lanes.left_after(freed, entry % width, direction)
  proof lanes.left_after(all_blockers, entry % width, back)
  var rest = freed, blockers = all_blockers
  while rest != 0 {
    invariant Steps {
      lookups: 1
        + 3 * (lanes.left_from(freed, direction) - lanes.left_from(rest, direction))
        + 2 * (lanes.left_from(all_blockers, back) - lanes.left_from(blockers, back)),
    }.suffice()

    invariant every lane in 0..width {
      if is_in(rest, lane) {
        is_in(freed, lane)
      } else {
        is_horizon(horizons[lane], entries, @ties, direction, number, lane, unchanged)
      }
    }

    invariant every lane in 0..width {
      if is_in(blockers, lane) { is_in(all_blockers, lane) }
    }

    invariant every lane in 0..width {
      every passed in 0..width {
        if is_in(rest, lane) and is_in(all_blockers, passed) and not is_in(blockers, passed) {
          scan.beats(entries[start + lane], entries[start + passed], @ties)
        }
      }
    }

    decreases lanes.left_from(rest, direction)

    lane = lanes.first(rest, direction)
    prove every later in 0..width {
      if is_in(rest, later) and later != lane {
        scan.beats(entries[start + later], entries[start + lane], @ties)
      }
    }

    proof lanes.fewer_are_left(rest, direction)
    rest &= ~lanes.only(lane)
    blockers = @drop_beaten(blockers, level, number, @value(level, number * width + lane), back)
    proof freed_horizon(blockers, entries, @ties, direction, number, lane, entry % width)
    horizons[lane] = lanes.steps_past(blockers, direction)
  }
}

// The records in its group for a scan that starts just after a changed entry.
inline fn Ranks.records_behind(self, level: Int, entry: Size, direction: Direction) -> Mask {
  proved require @is_stored() and @has_entry(level, entry)
  proved require level < @levels.size and @is_ranked_on(level, entry)
  claim @has_records(result, level, direction, far(entry, direction), entry / width)
  claim Steps { lookups: 1 }.suffice()
  claim never panics
  claim terminates

  number = lanes.group_of(entry)
  start = Lane.of(lanes.lane_of(entry) + direction.step) else return 0
  proof group_layout(self, level, number)
  proof group_survives(
    @levels[level].groups,
    @levels[level].horizons,
    @entries(level),
    @entries(level),
    @ties,
    number,
    entry,
    entry,
  )
  horizons = @levels[level].horizons[number][Int(direction)]
  proof horizons_give_records(horizons, @entries(level), @ties, direction, number, start, entry)
  records_by(horizons, start, direction)
}

// What's left of a set of a group's entries, from the first one that a value doesn't beat.
inline fn Ranks.drop_beaten(
  self,
  set: Mask,
  level: Int,
  number: Size,
  value: T,
  direction: Direction,
) -> Mask {
  spec entries = @entries(level)

  proved require @is_stored() and @has_group(level, number)
  proved require every lane in 0..width {
    if is_in(set, lane) { number * width + lane < entries.size }
  }

  claim every lane in 0..width {
    if is_in(result, lane) { is_in(set, lane) }
  }

  claim every lane in 0..width {
    if is_in(set, lane) and not is_in(result, lane) {
      scan.beats(value, entries[number * width + lane], @ties)
    }
  }

  claim result == 0
    or not scan.beats(value, entries[number * width + lanes.first(result, direction)], @ties)
  claim Steps {
    lookups: 2 * (lanes.left_from(set, direction) - lanes.left_from(result, direction)) + 2,
  }.suffice()

  claim never panics
  claim terminates

  proof level_sizes(self, level)
  var rest = set
  while rest != 0 {
    invariant Steps {
      lookups: 2 * (lanes.left_from(set, direction) - lanes.left_from(rest, direction)),
    }.suffice()

    invariant every lane in 0..width {
      if is_in(rest, lane) { is_in(set, lane) }
    }

    invariant every lane in 0..width {
      if is_in(set, lane) and not is_in(rest, lane) {
        scan.beats(value, entries[number * width + lane], @ties)
      }
    }

    decreases lanes.left_from(rest, direction)

    nearest = lanes.first(rest, direction)
    if not @beats(value, @value(level, number * width + nearest)) { break }
    proof lanes.fewer_are_left(rest, direction)
    rest &= ~lanes.only(nearest)
  }

  rest
}
