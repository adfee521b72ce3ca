// What every append and correction leaves true of the tallies, and what a query gets from them.
part of tallies

pub inline spec fn course_of<T: Ordered + Owned>(
  ranks: Ranks<T>,
  weights: Weights,
  direction: Direction,
) -> Course<T> {
  Course { values: ranks.entries(0), weights, ties: ranks.ties, direction }
}

// The cuts among the items at which a scan enters an entry, leaves it, and leaves its group.
pub inline spec fn entering(grouped: Int, level: Int, entry: Int, direction: Direction) -> Int {
  spans.item_cut(grouped, level, near(entry, direction))
}

pub inline spec fn leaving(grouped: Int, level: Int, entry: Int, direction: Direction) -> Int {
  spans.item_cut(grouped, level, far(entry, direction))
}

pub inline spec fn leaving_group(
  grouped: Int,
  level: Int,
  entry: Int,
  direction: Direction,
) -> Int {
  spans.item_cut(grouped, level, far(entry / width, direction) * width)
}

// What an entry's tally should be, if `grouped` items are in groups.
pub spec fn true_tally<T: Ordered>(
  course: Course<T>,
  grouped: Int,
  level: Int,
  entry: Int,
) -> Total {
  course.between(
    entering(grouped, level, entry, course.direction),
    leaving(grouped, level, entry, course.direction),
    leaving_group(grouped, level, entry, course.direction),
  )
}

// Whether a tally has the parts of a total that are wanted, and 0 for any other.
pub inline spec fn Tally.measures(self, total: Total, measure: Measure) -> Bool {
  @count == (if measure == :weight { 0 } else { total.count })
    and @weight == if measure == :count { 0 } else { total.weight }
}

// Whether a total is no larger than a sum of this many scans' can be. That rules out an overflow.
pub inline spec fn is_small(total: Total, scans: Int) -> Bool {
  total.count.abs() <= scans * (1 << 56) and total.weight.abs() <= scans * (1 << 119)
}

pub spec fn Tallies.are_valid<T: Ordered + Owned>(self, ranks: Ranks<T>, weights: Weights) -> Bool {
  @are_valid_toward(ranks, weights, :forward) and @are_valid_toward(ranks, weights, :backward)
}

pub spec fn Tallies.are_valid_toward<T: Ordered + Owned>(
  self,
  ranks: Ranks<T>,
  weights: Weights,
  direction: Direction,
) -> Bool {
  @fit(ranks, direction)
    and @match_on(course_of(ranks, weights, direction), ranks.grouped(), 1, ranks.top())
}

// Whether there's a tally for each entry that's above the items and in a group.
pub spec fn Tallies.fit<T: Ordered + Owned>(self, ranks: Ranks<T>, direction: Direction) -> Bool {
  @levels.size == max(ranks.top() - 1, 0) and every level in 1..ranks.top() {
    @column_at(level, direction).has_size(ranks.entries(level).size)
  }
}

// Whether all the tallies are right on the levels in a range.
pub spec fn Tallies.match_on<T: Ordered>(
  self,
  course: Course<T>,
  grouped: Int,
  from: Int,
  to: Int,
) -> Bool {
  every level in from..to {
    @column_at(level, course.direction).matches(course, grouped, level)
  }
}

pub inline spec fn Tallies.is_right<T: Ordered>(
  self,
  course: Course<T>,
  grouped: Int,
  level: Int,
  entry: Int,
) -> Bool {
  @column_at(level, course.direction).at(entry) == true_tally(course, grouped, level, entry)
}

spec fn Tallies.column_at(self, level: Int, direction: Direction) -> Column {
  if 0 < level <= @levels.size { @levels[level - 1][Int(direction)] } else { Column {} }
}

inline spec fn Column.has_size(self, size: Int) -> Bool {
  @counts.size == size and @weights.size == size
}

spec fn Column.at(self, entry: Int) -> Total {
  Total { count: @counts.get(entry) else 0, weight: @weights.get(entry) else 0 }
}

spec fn Column.matches<T: Ordered>(self, course: Course<T>, grouped: Int, level: Int) -> Bool {
  opaque

  every entry in 0..@counts.size { @at(entry) == true_tally(course, grouped, level, entry) }
}

pub proof fn tally_is_right<T: Ordered + Owned>(
  tallies: Tallies,
  ranks: Ranks<T>,
  course: Course<T>,
  level: Int,
  entry: Int,
) {
  require tallies.fit(ranks, course.direction),
    tallies.match_on(course, ranks.grouped(), level, level + 1)
  require 0 < level < ranks.top(), 0 <= entry < ranks.entries(level).size
  claim tallies.is_right(course, ranks.grouped(), level, entry)
}

// Whether a course has the items that are ranked.
pub inline spec fn is_course_of<T: Ordered + Owned>(course: Course<T>, ranks: Ranks<T>) -> Bool {
  ranks.is_valid() and identical(course.values, ranks.entries(0)) and course.ties == ranks.ties
}

// Whether a scan from the cut `start` has this bar when it gets to another cut.
pub inline spec fn has_bar<T: Ordered>(course: Course<T>, start: Int, cut: Int, bar: T) -> Bool {
  in_order(start, cut, course.direction) and is_highest(bar, course.values, start, cut)
}

// Whether a scan comes to an entry with a bar that the entry beats.
pub spec fn arrives<T: Ordered + Owned>(
  ranks: Ranks<T>,
  course: Course<T>,
  start: Int,
  level: Int,
  entry: Int,
  bar: T,
) -> Bool {
  opaque

  claim if result {
    0 <= entry < ranks.entries(level).size and bar <= ranks.entries(level)[entry]
  }

  0 <= entry < ranks.entries(level).size
    and scan.beats(ranks.entries(level)[entry], bar, ranks.ties)
    and has_bar(course, start, entering(ranks.grouped(), level, entry, course.direction), bar)
}

// A scan passes over entries that don't beat its bar.
pub proof fn pass_over<T: Ordered + Owned>(
  ranks: Ranks<T>,
  course: Course<T>,
  start: Int,
  bar: T,
  level: Int,
  a: Int,
  b: Int,
) {
  require is_course_of(course, ranks), 0 <= level <= ranks.top(), in_order(a, b, course.direction)
  require has_bar(course, start, ranks.cut(level, a), bar),
    none_beats(bar, ranks.entries(level), ranks.ties, a, b)
  claim has_bar(course, start, ranks.cut(level, b), bar)
  claim course.total(start, ranks.cut(level, b)) == course.total(start, ranks.cut(level, a))

  ranking.lift_losers(ranks, bar, level, a, b)
  totals.only_losers(bar, course, start, ranks.cut(level, a), ranks.cut(level, b))
}

// An entry's tally is right for any scan that leaves it with its value as the bar.
pub proof fn tally_applies<T: Ordered + Owned>(
  ranks: Ranks<T>,
  course: Course<T>,
  start: Int,
  level: Int,
  entry: Int,
) {
  spec grouped = ranks.grouped()
  spec left = leaving(grouped, level, entry, course.direction)
  spec end = leaving_group(grouped, level, entry, course.direction)

  require is_course_of(course, ranks),
    0 < level <= ranks.top(),
    0 <= entry < ranks.entries(level).size
  require has_bar(course, start, left, ranks.entries(level)[entry])

  claim course.between(start, left, end) == true_tally(course, grouped, level, entry)

  ranking.entry_is_highest(ranks, level, entry)
  totals.same_bar(
    ranks.entries(level)[entry],
    course,
    start,
    course,
    entering(grouped, level, entry, course.direction),
    left,
    end,
  )
}

// That includes a scan that arrives at the entry.
pub proof fn tally_follows_arrival<T: Ordered + Owned>(
  ranks: Ranks<T>,
  course: Course<T>,
  start: Int,
  level: Int,
  entry: Int,
  bar: T,
) {
  spec grouped = ranks.grouped()
  spec left = leaving(grouped, level, entry, course.direction)

  require is_course_of(course, ranks),
    0 < level <= ranks.top(),
    arrives(ranks, course, start, level, entry, bar)

  claim course.between(start, left, leaving_group(grouped, level, entry, course.direction))
    == true_tally(course, grouped, level, entry)

  ranking.entry_is_highest(ranks, level, entry)
  tally_applies(ranks, course, start, level, entry)
}

// The records that beat its bar are those that a scan finds in a group of items, or in the tail.
pub proof fn items_over_bar<T: Ordered + Owned>(
  ranks: Ranks<T>,
  course: Course<T>,
  start: Int,
  bar: T,
  records: Mask,
  group: Int,
) {
  spec from = near(group, course.direction) * width

  require is_course_of(course, ranks), has_bar(course, start, from, bar)
  require ranks.has_records_over(records, bar, course.direction, group)

  claim course.has_records(records, start, group)
  claim course.between(start, from, far(group, course.direction) * width) == Total {
    count: records.count_ones(),
    weight: course.weights.total_below(group, records, width),
  }

  totals.whole_group(course, start, records, group)
}

// How many records a scan finds after one of them, up to a cut.
pub inline spec fn count_beyond<T: Ordered>(course: Course<T>, record: Int, end: Int) -> Int {
  course.total(near(record, course.direction), end).count - 1
}

// Of the entries from which a scan has `target` as a record, the first whose tally leaves it out is
// the one that it's in.
proof fn tallies_around<T: Ordered + Owned>(
  ranks: Ranks<T>,
  course: Course<T>,
  level: Int,
  from: Int,
  target: Int,
) {
  spec grouped = ranks.grouped()
  spec direction = course.direction
  spec own = ancestor(target, 0, level)
  spec beyond = count_beyond(course, target, leaving_group(grouped, level, own, direction))

  require is_course_of(course, ranks), 0 < level <= ranks.top(), target < grouped
  require course.has_record(ranks.cut(level, from), target)

  claim course.has_record(entering(grouped, level, own, direction), target)
  claim 0
    <= count_beyond(course, target, leaving(grouped, level, own, direction))
    == beyond - true_tally(course, grouped, level, own).count
  claim every entry in own / width * width..own / width * width + width {
    if is_within(entry, from, near(own, direction)) {
      true_tally(course, grouped, level, entry).count > beyond
    }
  } by {
    start = entering(grouped, level, entry, direction)
    totals.through_record(course, start, target, leaving_group(grouped, level, own, direction))
    totals.count_only_grows(
      course,
      start,
      leaving(grouped, level, entry, direction),
      near(target, direction),
    )
  }

  ranking.item_is_within(ranks, level, target)
  totals.through_record(
    course,
    entering(grouped, level, own, direction),
    target,
    leaving(grouped, level, own, direction),
  )
  totals.through_record(
    course,
    entering(grouped, level, own, direction),
    target,
    leaving_group(grouped, level, own, direction),
  )
}
