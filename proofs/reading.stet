// What follows from the tournament's invariants, for the calls that read it.
part of ranks

// The cut among the items that a cut among a level's entries falls on.
pub inline spec fn Ranks.cut(self, level: Int, cut: Int) -> Int {
  spans.item_cut(@grouped(), level, cut)
}

// Whether there's such a group. The top level has none.
pub inline spec fn Ranks.has_group(self, level: Int, number: Int) -> Bool {
  0 <= level and 0 <= number < @entries(level + 1).size
}

// Whether there's such an entry, and it's in a group.
pub inline spec fn Ranks.has_entry(self, level: Int, entry: Int) -> Bool {
  0 <= entry < @entries(level).size and @has_group(level, entry / width)
}

// Whether a set has exactly the records among a group of items, or the tail, for a scan that comes
// to it with this bar.
pub spec fn Ranks.has_records_over(
  self,
  records: Mask,
  bar: T,
  direction: Direction,
  number: Int,
) -> Bool {
  every lane in 0..width {
    is_in(records, lane)
      == (is_record(
        @entries(0),
        @ties,
        direction,
        near(number, direction) * width,
        number * width + lane,
      ) and scan.beats(@entries(0)[number * width + lane], bar, @ties))
  }
}

// Whether a set has exactly the entries before this one in its group from which a value beats all,
// up to this one.
pub spec fn Ranks.is_run_beaten_by(
  self,
  run: Mask,
  value: T,
  level: Int,
  entry: Int,
  direction: Direction,
) -> Bool {
  every lane in 0..width {
    other = entry / width * width + lane
    is_in(run, lane)
      == (precedes(other, entry, direction)
        and other < @entries(level).size
        and stretches.beats_all(
          value,
          @entries(level),
          @ties,
          near(other, direction),
          near(entry, direction),
        ))
  }
}

pub proof fn sizes<T: Ordered + Owned>(ranks: Ranks<T>) {
  require ranks.is_ranked()
  claim ranks.is_stored(), ranks.top() >= 0, has_no_nan(ranks.entries(0))
  claim ranks.entries(0).size == ranks.size, ranks.grouped() <= ranks.size
  claim if ranks.is_valid() { ranks.grouped() == ranks.tail_start() }
  claim (ranks.top() == 0) == (ranks.grouped() == 0)
  claim ranks.top() == 0 or ranks.entries(ranks.top()).size == 1
}

pub proof fn level_sizes<T: Ordered + Owned>(ranks: Ranks<T>, level: Int) {
  require ranks.is_stored(), level >= 0
  claim has_no_nan(ranks.entries(level))
  claim (level < ranks.top()) == (ranks.entries(level + 1).size > 0)
  claim level > ranks.top()
    or level == 0
    or is_grouped_into(ranks.entries(level).size, ranks.entries(level + 1).size)
  claim level <= ranks.top() or ranks.entries(level).size == 0
  claim ranks.entries(level + 1).size <= ranks.entries(level).size <= ranks.size
  decreases level

  if 0 < level { level_sizes(ranks, level - 1) }
}

// All that `is_stored` says about one group.
proof fn group_layout<T: Ordered + Owned>(ranks: Ranks<T>, level: Int, number: Int) {
  spec group = ranks.levels[level].groups[number]

  require ranks.is_stored(), ranks.has_group(level, number)

  claim level < ranks.top(),
    number < ranks.levels[level].groups.size,
    number < ranks.levels[level].horizons.size
  claim group.last == min(width, ranks.entries(level).size - number * width) - 1,
    group.peak <= group.last
  claim number * (width - 1) + group.last <= ranks.levels[level].values.size
  claim identical(
    ranks.entries(level)[number * width + group.peak],
    ranks.entries(level + 1)[number],
  )
  claim has_no_nan(ranks.entries(level))
}

proof fn slot_holds<T: Ordered + Owned>(ranks: Ranks<T>, level: Int, number: Int, lane: Lane) {
  spec group = ranks.levels[level].groups[number]
  spec index = number * (width - 1) + group.slot(lane)

  require ranks.is_stored(),
    0 <= level < ranks.levels.size,
    0 <= number < ranks.levels[level].groups.size
  require lane <= group.last, lane != group.peak

  claim index < ranks.levels[level].values.size, number * width + lane < ranks.entries(level).size
  claim identical(ranks.levels[level].values[index], ranks.entries(level)[number * width + lane])
}

// The tail's values are the last on level 0.
proof fn tail_layout<T: Ordered + Owned>(ranks: Ranks<T>) {
  require ranks.is_stored()
  claim ranks.levels[0].values.size == ranks.size - ranks.entries(1).size
  claim every position in ranks.grouped()..ranks.size {
    identical(ranks.levels[0].values[position - ranks.entries(1).size], ranks.entries(0)[position])
  }
}

// An entry is a record if the scan starts within its horizon.
proof fn horizons_give_records<T: Ordered>(
  horizons: [u8; width],
  entries: [T],
  ties: Ties,
  direction: Direction,
  number: Int,
  first: Lane,
  changed: Int,
) {
  require are_horizons(horizons, entries, ties, direction, number, changed), number >= 0
  require not is_within(
    changed,
    near(number * width + first, direction),
    far(number, direction) * width,
  )
  claim every lane in 0..width {
    is_record(
      entries,
      ties,
      direction,
      near(number * width + first, direction),
      number * width + lane,
    )
      == (horizons[lane] <= lanes.steps_to(first, direction)
        and not precedes(lane, first, direction))
  }
}

proof fn group_ranking<T: Ordered + Owned>(ranks: Ranks<T>, level: Int, number: Int) {
  require ranks.is_ranked(), ranks.has_group(level, number)
  claim level < ranks.top(),
    number < ranks.levels[level].groups.size,
    number < ranks.levels[level].horizons.size
  claim ranks_group(
    ranks.levels[level].groups[number],
    ranks.levels[level].horizons[number],
    ranks.entries(level),
    ranks.ties,
    number,
    unchanged,
  )
}

// An entry's value is the highest of its group's, on the level below.
pub proof fn peak_is_highest<T: Ordered + Owned>(ranks: Ranks<T>, level: Int, number: Int) {
  require ranks.is_ranked(), ranks.has_group(level, number)
  claim is_highest(
    ranks.entries(level + 1)[number],
    ranks.entries(level),
    number * width,
    number * width + width,
  )

  group_layout(ranks, level, number)
}

// The first lane in a set of a group's records is the first that beats the scan's first entry.
pub proof fn second_in_group<T: Ordered + Owned>(
  ranks: Ranks<T>,
  records: Mask,
  level: Int,
  entry: Int,
  direction: Direction,
) {
  spec start = entry / width * width
  spec ahead = records & ~lanes.only(entry % width)
  spec end = far(entry / width, direction) * width

  require has_no_nan(ranks.entries(level)), 0 <= entry < ranks.entries(level).size
  require ranks.has_records(records, level, direction, near(entry, direction), entry / width)

  claim is_in(records, entry % width), ahead == records & lanes.after(entry % width, direction)
  claim if ahead == 0 {
    none_beats(
      ranks.entries(level)[entry],
      ranks.entries(level),
      ranks.ties,
      far(entry, direction),
      end,
    )
  } else {
    is_first_beater(
      start + lanes.first(ahead, direction),
      ranks.entries(level)[entry],
      ranks.entries(level),
      ranks.ties,
      direction,
      far(entry, direction),
      end,
    )
  }

  entries = ranks.entries(level)
  stop = if ahead == 0 { end } else { near(start + lanes.first(ahead, direction), direction) }

  lanes.same_lanes(ahead, records & lanes.after(entry % width, direction))

  stretches.record_stands(entries, ranks.ties, direction, near(entry, direction), entry, stop)
}

// The last lane in a set of a group's records has the highest value that the scan meets there.
pub proof fn last_record<T: Ordered>(
  records: Mask,
  entries: [T],
  ties: Ties,
  direction: Direction,
  start: Int,
  number: Int,
) {
  spec last = number * width + lanes.last(records, direction)
  spec end = far(number, direction) * width

  require has_no_nan(entries), records != 0
  require every lane in 0..width {
    is_in(records, lane) == is_record(entries, ties, direction, start, number * width + lane)
  }

  claim is_record(entries, ties, direction, start, last)
  claim is_highest(entries[last], entries, start, end),
    none_beats(entries[last], entries, ties, far(last, direction), end)

  stretches.record_stands(entries, ties, direction, start, last, end)
}
