// What a candidate says about the items, in the search for a window's last record.
part of ranks

// The cut among the items that a level's cut falls on. Unlike `cut`'s, it can be in the tail.
inline spec fn Ranks.edge(self, level: Int, cut: Int) -> Int {
  if level == 0 { cut } else { @cut(level, cut) }
}

// The cut at which a scan from `first` stops, after `last` or at the end of its group.
inline spec fn stop_in_group(first: Int, last: Int, direction: Direction) -> Int {
  if first / width == last / width {
    far(last, direction)
  } else {
    far(first / width, direction) * width
  }
}

inline spec fn Ranks.candidate_at(self, level: Int, entry: Size) -> Candidate<T> {
  require entry < @entries(level).size

  Candidate { level, entry, value: @entries(level)[entry] }
}

// Whether a scan from the cut `start` to the cut `end` has its last record within a candidate.
spec fn Ranks.holds_best(
  self,
  candidate: Candidate<T>,
  direction: Direction,
  start: Int,
  end: Int,
) -> Bool {
  opaque

  claim if result {
    0 <= candidate.level <= @top()
      and candidate.entry < @entries(candidate.level).size
      and identical(candidate.value, @entries(candidate.level)[candidate.entry])
  }

  entering = @edge(candidate.level, near(candidate.entry, direction))
  leaving = @edge(candidate.level, far(candidate.entry, direction))
  0 <= candidate.level <= @top()
    and candidate.entry < @entries(candidate.level).size
    and identical(candidate.value, @entries(candidate.level)[candidate.entry])
    and in_order(start, entering, direction)
    and in_order(leaving, end, direction)
    and stretches.beats_all(candidate.value, @entries(0), @ties, start, entering)
    and none_beats(candidate.value, @entries(0), @ties, leaving, end)
}

proof fn candidate_is_highest<T: Ordered + Owned>(
  ranks: Ranks<T>,
  candidate: Candidate<T>,
  direction: Direction,
  start: Int,
  end: Int,
) {
  require ranks.is_ranked(), ranks.holds_best(candidate, direction, start, end)
  claim in_order(start, end, direction), is_highest(candidate.value, ranks.entries(0), start, end)

  if candidate.level > 0 { entry_is_highest(ranks, candidate.level, candidate.entry) }
}

// The last record among some of a level's entries has the last record among their items.
proof fn last_entry_holds_best<T: Ordered + Owned>(
  ranks: Ranks<T>,
  candidate: Candidate<T>,
  direction: Direction,
  start: Int,
  end: Int,
) {
  spec level = candidate.level

  require ranks.is_ranked(), 0 <= level <= ranks.top()
  require is_last_record(ranks.entries(level), ranks.ties, direction, start, end, candidate.entry)
  require identical(candidate.value, ranks.entries(level)[candidate.entry])

  claim ranks.holds_best(candidate, direction, ranks.edge(level, start), ranks.edge(level, end))

  if level > 0 {
    lift_beaten(ranks, candidate.value, level, start, near(candidate.entry, direction))
    lift_losers(ranks, candidate.value, level, far(candidate.entry, direction), end)
  }
}

// The last record in a candidate's group, on the level below, can take its place.
proof fn best_is_within<T: Ordered + Owned>(
  ranks: Ranks<T>,
  outer: Candidate<T>,
  inner: Candidate<T>,
  direction: Direction,
  start: Int,
  end: Int,
) {
  spec from = near(outer.entry, direction) * width
  spec to = far(outer.entry, direction) * width

  require ranks.is_ranked(), ranks.holds_best(outer, direction, start, end)
  require inner.level == outer.level - 1, inner.level >= 0
  require is_last_record(ranks.entries(inner.level), ranks.ties, direction, from, to, inner.entry)
  require identical(inner.value, ranks.entries(inner.level)[inner.entry])

  claim ranks.holds_best(inner, direction, start, end)

  spans.group_cuts(ranks.grouped(), inner.level, outer.entry)
  spans.lowest_cut(ranks.grouped(), outer.entry)
  spans.lowest_cut(ranks.grouped(), outer.entry + 1)
  prove ranks.edge(inner.level, from) == ranks.cut(outer.level, near(outer.entry, direction))
  prove ranks.edge(inner.level, to) == ranks.cut(outer.level, far(outer.entry, direction))
  last_entry_holds_best(ranks, inner, direction, from, to)
  candidate_is_highest(
    ranks,
    inner,
    direction,
    ranks.edge(inner.level, from),
    ranks.edge(inner.level, to),
  )
  entry_is_highest(ranks, outer.level, outer.entry)
}

// Of the candidates for two stretches that meet, the better holds the last record of both together.
proof fn better_holds_best<T: Ordered + Owned>(
  ranks: Ranks<T>,
  early: Candidate<T>,
  late: Candidate<T>,
  direction: Direction,
  start: Int,
  middle: Int,
  end: Int,
) {
  require ranks.is_ranked(),
    ranks.holds_best(early, direction, start, middle),
    ranks.holds_best(late, direction, middle, end)
  claim if scan.beats(late.value, early.value, ranks.ties) {
    ranks.holds_best(late, direction, start, end)
  } else {
    ranks.holds_best(early, direction, start, end)
  }

  candidate_is_highest(ranks, early, direction, start, middle)
}

// The last lane in a set of a group's records before a cut is the last record before that cut.
proof fn last_seen<T: Ordered>(
  seen: Mask,
  entries: [T],
  ties: Ties,
  direction: Direction,
  start: Int,
  end: Int,
  number: Int,
) {
  spec last = number * width + lanes.last(seen, direction)

  require has_no_nan(entries), seen != 0, number * width <= end <= number * width + width
  require every lane in 0..width {
    is_in(seen, lane)
      == (is_record(entries, ties, direction, start, number * width + lane)
        and in_order(far(number * width + lane, direction), end, direction))
  }

  claim is_last_record(entries, ties, direction, start, end, last)

  stretches.record_stands(entries, ties, direction, start, last, end)
}

// The first entry that a scan meets in a group is a record.
proof fn group_has_record<T: Ordered + Owned>(
  ranks: Ranks<T>,
  records: Mask,
  level: Int,
  number: Int,
  direction: Direction,
) {
  require ranks.is_ranked(), ranks.has_group(level, number)
  require ranks.has_records(records, level, direction, near(number, direction) * width, number)
  claim records != 0, has_no_nan(ranks.entries(level))

  lane = if direction == :forward { 0 } else { Int(ranks.levels[level].groups[number].last) }
  prove is_in(records, lane)
}
