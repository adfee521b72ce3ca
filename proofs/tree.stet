// The steps of a query's climb, in terms of the scan that it stands in for.
part of tree

pub inline spec fn Tree.course(self, direction: Direction) -> Course<T> {
  tallies.course_of(@ranks, @weights, direction)
}

// All the records that a scan from this item finds.
pub inline spec fn Tree.found_from(self, first: Int, direction: Direction) -> Total {
  @course(direction).total(near(first, direction), @course(direction).end())
}

// Those that it finds before an end.
pub inline spec fn Tree.found_until(self, first: Int, end: Int?, direction: Direction) -> Total {
  @course(direction).total(near(first, direction), @course(direction).stop(end))
}

// The cut at which a scan leaves an entry.
inline spec fn Tree.leaving(self, level: Int, entry: Int, direction: Direction) -> Int {
  tallies.leaving(@ranks.grouped(), level, entry, direction)
}

// Whether a scan leaves an entry with this bar, which is below the entry's value, or is none if
// it's as high.
spec fn Tree.leaves_with(
  self,
  bar: T?,
  level: Int,
  entry: Int,
  direction: Direction,
  start: Int,
) -> Bool {
  opaque

  claim if result { 0 <= entry < @ranks.entries(level).size }

  value = @ranks.entries(level).get(entry) else return false
  has_bar(@course(direction), start, @leaving(level, entry, direction), bar else value)
    and if bar is some(best) { best < value }
}

// The records that a scan finds from a group of items on, up to the end of that group's own group.
inline spec fn Tree.owed_from(self, group: Int, direction: Direction, start: Int) -> Total {
  @course(direction).between(
    start,
    @ranks.cut(1, near(group, direction)),
    tallies.leaving_group(@ranks.grouped(), 1, group, direction),
  )
}

// Whether a scan has this arrival, and reading it will give this much.
spec fn Tree.is_owed(
  self,
  arrival: Arrival<T>,
  owed: Total,
  direction: Direction,
  start: Int,
) -> Bool {
  opaque

  @ranks.top() > 1
    and arrives(@ranks, @course(direction), start, 1, arrival.group, arrival.bar)
    and @tallies.is_right(@course(direction), @ranks.grouped(), 1, arrival.group)
    and owed == @owed_from(arrival.group, direction, start)
}

// Whether `owed` has the running totals of what reading these arrivals will give.
spec fn Tree.are_owed(
  self,
  arrivals: [Arrival<T>],
  owed: [Total],
  direction: Direction,
  start: Int,
) -> Bool {
  opaque

  owed.size == arrivals.size + 1 and owed[0] == Total {} and every index in 0..arrivals.size {
    @is_owed(arrivals[index], owed[index + 1].minus(owed[index]), direction, start)
  }
}

proof fn one_more_is_owed<T: Ordered + Owned>(
  tree: Tree<T>,
  earlier: [Arrival<T>],
  arrivals: [Arrival<T>],
  owed: [Total],
  direction: Direction,
  start: Int,
) {
  spec newest = arrivals[earlier.size]

  require tree.are_owed(earlier, owed, direction, start), owed.size == earlier.size + 1
  require arrivals.size == earlier.size + 1,
    every index in 0..earlier.size { identical(arrivals[index], earlier[index]) }
  require tree.is_owed(newest, tree.owed_from(newest.group, direction, start), direction, start)

  claim tree.are_owed(
    arrivals,
    owed + [owed[earlier.size].plus(tree.owed_from(newest.group, direction, start))],
    direction,
    start,
  )
}

// Below the top, every entry is in a group, which is an entry of the next level.
proof fn can_climb<T: Ordered + Owned>(tree: Tree<T>, level: Int, entry: Int) {
  require tree.ranks.is_stored(),
    0 < level < tree.ranks.top(),
    0 <= entry < tree.ranks.entries(level).size
  claim tree.ranks.has_entry(level, entry)
}

// The best that a scan meets in the rest of a group is its bar as it leaves, if it had no better.
proof fn bar_rises<T: Ordered + Owned>(
  tree: Tree<T>,
  direction: Direction,
  start: Int,
  bar: T,
  level: Int,
  passed: Int,
  entry: Int,
  best: T,
) {
  spec ranks = tree.ranks
  spec end = far(entry / width, direction) * width

  require ranks.is_valid(), level > 0, ranks.has_entry(level, entry)
  require has_bar(tree.course(direction), start, ranks.cut(level, passed), bar), bar <= best
  require passed == near(entry, direction)
    or (passed == far(entry, direction) and bar == ranks.entries(level)[entry])
  require is_highest(best, ranks.entries(level), near(entry, direction), end)

  claim has_bar(
    tree.course(direction),
    start,
    tree.leaving(level + 1, entry / width, direction),
    best,
  )

  ranking.lift_highest(ranks, best, level, near(entry, direction), end)
  ranking.entry_is_highest(ranks, level, entry)
}

// The records in the group of items, or the tail, that a scan starts in.
proof fn first_group<T: Ordered + Owned>(
  tree: Tree<T>,
  direction: Direction,
  first: Int,
  records: Mask,
) {
  spec course = tree.course(direction)
  spec start = near(first, direction)

  require tree.ranks.has_records(records, 0, direction, start, first / width),
    0 <= first < course.values.size

  claim course.has_records(records, start, first / width), is_in(records, first % width)
  claim course.total(start, near(first / width, direction) * width) == Total {}
  claim course.total(start, far(first / width, direction) * width) == Total {
    count: records.count_ones(),
    weight: tree.weights.total_below(first / width, records, width),
  }

  totals.whole_group(course, start, records, first / width)
}

// Once a scan has left the top entry, it has only the tail to go through, if it's going forward.
proof fn leaves_the_top<T: Ordered + Owned>(tree: Tree<T>, direction: Direction, start: Int) {
  spec ranks = tree.ranks
  spec course = tree.course(direction)

  require ranks.is_valid(), ranks.top() > 0

  claim tree.leaving(ranks.top(), 0, direction)
    == if direction == :forward { ranks.grouped() } else { 0 }
  claim direction == :backward
    or course.total(start, ranks.grouped() + width) == course.total(start, course.end())

  ranking.sizes(ranks)
  ranking.last_cut(ranks, ranks.top(), 1)
  if direction == :forward {
    totals.no_records(course, start, course.end(), ranks.grouped() + width)
  }
}

// A scan's record number `n`, if it has that many.
inline spec fn Tree.is_answer(
  self,
  target: Int?,
  n: Int,
  first: Int,
  direction: Direction,
) -> Bool {
  if target is some(position) {
    @course(direction).is_nth(near(first, direction), n, position)
  } else {
    @found_from(first, direction).count <= n
  }
}

// A scan's record number `n` is in a group of items, or the tail, if that takes its count past `n`.
proof fn nth_in_group<T: Ordered>(
  course: Course<T>,
  start: Int,
  n: Int,
  target: Int?,
  records: Mask,
  group: Int,
) {
  spec to_skip = n - course.total(start, near(group, course.direction) * width).count

  require if target is some(position) {
    course.is_nth(start, n, position)
  } else {
    course.total(start, course.end()).count <= n
  }

  require course.has_records(records, start, group), 0 <= to_skip < records.count_ones()

  claim target == group * width + lanes.nth(records, to_skip, course.direction)

  totals.whole_group(course, start, records, group)
  totals.end_has_most(course, start, far(group, course.direction) * width)
  if target is some(position) {
    totals.count_decides(course, start, n, position, near(group, course.direction) * width)
    totals.count_decides(course, start, n, position, far(group, course.direction) * width)
    totals.part_of_group(course, start, records, group, position % width)
    lanes.lane_is_nth(records, position % width, course.direction)
  }
}

// If the rest of an entry's group takes a scan's count past `n`, its record number `n` is there,
// and is also a record for a scan from that entry.
proof fn nth_in_rest<T: Ordered + Owned>(
  tree: Tree<T>,
  direction: Direction,
  first: Int,
  n: Int,
  target: Int?,
  level: Int,
  entry: Int,
  bar: T,
  passed: Int,
) {
  spec ranks = tree.ranks
  spec course = tree.course(direction)
  spec start = near(first, direction)
  spec end = tallies.leaving_group(ranks.grouped(), level, entry, direction)

  require ranks.is_valid(),
    level > 0,
    ranks.has_entry(level, entry),
    tree.is_answer(target, n, first, direction)
  require has_bar(course, start, ranks.cut(level, passed), bar)
  require passed == near(entry, direction)
    or (passed == far(entry, direction) and bar == ranks.entries(level)[entry])
  require course.total(start, ranks.cut(level, passed)).count <= n < course.total(start, end).count

  claim target is some(position)
    and course.has_record(ranks.cut(level, near(entry, direction)), position)
    and in_order(far(position, direction), end, direction)
    and tallies.count_beyond(course, position, end) == course.total(start, end).count - 1 - n

  totals.end_has_most(course, start, end)
  if target is some(position) {
    totals.count_decides(course, start, n, position, ranks.cut(level, passed))
    totals.count_decides(course, start, n, position, end)
    totals.through_record(course, start, position, end)
    ranking.entry_is_highest(ranks, level, entry)
  }
}

// Whether this has the items of an earlier version, apart from one.
spec fn Tree.corrects(self, was: Tree<T>, position: Int) -> Bool {
  was.is_valid()
    and @ranks.is_valid()
    and @ranks.has_shape_of(was.ranks)
    and @weights.capacity() == was.weights.capacity()
    and 0 <= position < @ranks.size
    and @ranks.entries(0).size == @ranks.size
    and was.ranks.entries(0).size == @ranks.size
    and every other in 0..@ranks.size {
      other == position
        or (identical(@ranks.entries(0)[other], was.ranks.entries(0)[other])
          and @weights.at(other) == was.weights.at(other))
    }
}

proof fn tail_is_corrected<T: Ordered + Owned>(was: Tree<T>, now: Tree<T>, position: Int) {
  require now.corrects(was, position),
    position >= now.ranks.grouped(),
    identical(now.tallies, was.tallies)
  claim now.is_valid()

  tallies.tail_is_ignored(
    now.tallies,
    was.course(:forward),
    now.course(:forward),
    now.ranks.grouped(),
    now.ranks.top(),
  )
  tallies.tail_is_ignored(
    now.tallies,
    was.course(:backward),
    now.course(:backward),
    now.ranks.grouped(),
    now.ranks.top(),
  )
}

// What a repair needs to know about a correction to an item that's in a group.
proof fn group_is_corrected<T: Ordered + Owned>(
  was: Tree<T>,
  now: Tree<T>,
  correction: Correction<T>,
) {
  spec ranks = now.ranks
  spec position = correction.position

  require now.corrects(was, position),
    position < ranks.grouped(),
    identical(now.tallies, was.tallies)
  require correction.changed_level >= 0,
    ranks.has_entries_of(was.ranks, correction.changed_level + 1, ranks.top())
  require correction.low <= was.values()[position] <= correction.high,
    correction.low <= now.values()[position] <= correction.high
  require correction.high == was.values()[position] or correction.high == now.values()[position]

  claim now.tallies.await_repair(ranks, now.weights, correction, was.course(:forward), :forward)
  claim now.tallies.await_repair(ranks, now.weights, correction, was.course(:backward), :backward)
  claim correction.repair_steps(:forward, ranks.top())
      .plus(correction.repair_steps(:backward, ranks.top()))
    == steps.recounts_below(if correction.is_to_value() { width + 1 } else { 0 }, ranks.top())
      .plus(Steps { searches: 4 * (ranks.top() - 1), lookups: 10 * (ranks.top() - 1) })
  claim Steps {}.are_within(correction.repair_steps(:backward, ranks.top()))

  ranking.sizes(was.ranks)
  prove ranks.grouped() == was.ranks.grouped()
  prove every level in correction.changed_level + 1..ranks.top() {
    tallies.keeps_its_value(ranks, was.values(), level, spans.ancestor(position, 0, level))
  } by {
    ranking.entry_is_highest(was.ranks, level, spans.ancestor(position, 0, level))
  }

  tallies.both_repairs(correction, ranks.top())
  tallies.repair_steps_grow(correction, :backward, 1, ranks.top())
}

// An item in the tail, and its weight, leave the tallies as they should be.
proof fn tail_is_extended<T: Ordered + Owned>(was: Tree<T>, now: Tree<T>, value: T) {
  require was.ranks.is_ranked(),
    was.tallies.are_valid(was.ranks, was.weights),
    now.ranks.extends(was.ranks, value),
    identical(now.tallies, was.tallies)
  require every position in 0..was.ranks.size {
    now.weights.at(position) == was.weights.at(position)
  }

  claim now.tallies.are_valid(now.ranks, now.weights)

  tallies.tail_is_ignored(
    now.tallies,
    was.course(:forward),
    now.course(:forward),
    now.ranks.grouped(),
    now.ranks.top(),
  )
  tallies.tail_is_ignored(
    now.tallies,
    was.course(:backward),
    now.course(:backward),
    now.ranks.grouped(),
    now.ranks.top(),
  )
}

// The totals are those of the records that scan.stet finds.
pub proof fn matches_scan<T: Ordered + Owned>(tree: Tree<T>, first: Int, direction: Direction) {
  spec course = tree.course(direction)
  spec records = course.scanned(first)

  require tree.ranks.is_valid(), 0 <= first < tree.ranks.size

  claim tree.found_from(first, direction)
    == Total { count: records.size, weight: scan.total_weight(tree.all_weights(), records) }
  claim every n in 0..records.size { course.is_nth(near(first, direction), n, records[n]) }
  claim records.size <= tree.ranks.size

  totals.totals_match_scan(course, tree.all_weights(), first, none)
}

// So are those of a window, whose records are the first of the whole scan's.
pub proof fn matches_window<T: Ordered + Owned>(
  tree: Tree<T>,
  first: Int,
  end: Int?,
  direction: Direction,
) {
  spec course = tree.course(direction)
  spec records = course.scanned_until(first, end)

  require tree.ranks.is_valid(), tree.has_window(first, end, direction)

  claim tree.found_until(first, end, direction)
    == Total { count: records.size, weight: scan.total_weight(tree.all_weights(), records) }
  claim records.is_prefix_of(course.scanned(first)), records.size <= tree.ranks.size

  totals.totals_match_scan(course, tree.all_weights(), first, end)
  scan.shorter_is_prefix(
    course.values[first],
    course.values,
    course.ties,
    direction,
    scan.advance(first, 1, direction),
    scan.items_until(first, end, tree.ranks.size, direction) - 1,
    scan.items_ahead(first, tree.ranks.size, direction) - 1,
  )
}

// A window's last record is the last in its list.
pub proof fn best_is_last<T: Ordered + Owned>(
  tree: Tree<T>,
  first: Int,
  end: Int?,
  direction: Direction,
  best: Int,
) {
  spec course = tree.course(direction)
  spec start = near(first, direction)

  require tree.ranks.is_valid(), tree.has_window(first, end, direction)
  require stretches.is_last_record(
    course.values,
    course.ties,
    direction,
    start,
    course.stop(end),
    best,
  )

  claim course.scanned_until(first, end).last() == best

  matches_window(tree, first, end, direction)
  totals.stops_after(course, start, course.stop(end), best)
  record_is_listed(tree, first, direction, best)
}

// Whether a list has the records that a scan from an item finds before a cut.
spec fn Tree.lists_up_to(
  self,
  positions: [Int],
  first: Int,
  direction: Direction,
  cut: Int,
) -> Bool {
  course = @course(direction)
  positions.size == course.total(near(first, direction), cut).count
    and every n in 0..positions.size { course.scanned(first).get(n) == positions[n] }
}

// Whether a set has the records that a scan from an item finds in a group, between two cuts.
spec fn Tree.has_records_left(
  self,
  records: Mask,
  first: Int,
  direction: Direction,
  group: Int,
  cut: Int,
  end: Int,
) -> Bool {
  every lane in 0..width {
    is_in(records, lane)
      == (in_order(cut, near(group * width + lane, direction), direction)
        and in_order(far(group * width + lane, direction), end, direction)
        and @course(direction).has_record(near(first, direction), group * width + lane))
  }
}

// The scan finds nothing before the first of them.
proof fn none_before<T: Ordered + Owned>(
  tree: Tree<T>,
  records: Mask,
  first: Int,
  direction: Direction,
  group: Int,
  cut: Int,
  end: Int,
  stop: Int,
) {
  spec course = tree.course(direction)
  spec start = near(first, direction)

  require tree.has_records_left(records, first, direction, group, cut, end),
    in_order(cut, end, direction)
  require group * width <= cut <= group * width + width,
    group * width <= end <= group * width + width
  require stop
    == if records == 0 {
      end
    } else {
      near(group * width + lanes.first(records, direction), direction)
    }

  claim course.total(start, stop) == course.total(start, cut)

  totals.no_records(course, start, cut, stop)
}

// Each record is in the scan's list, after as many others as come before it.
proof fn record_is_listed<T: Ordered + Owned>(
  tree: Tree<T>,
  first: Int,
  direction: Direction,
  position: Int,
) {
  spec course = tree.course(direction)
  spec start = near(first, direction)
  spec n = course.total(start, near(position, direction)).count

  require tree.ranks.is_valid(), 0 <= first < tree.ranks.size, course.has_record(start, position)

  claim course.scanned(first).get(n) == position,
    course.total(start, far(position, direction)).count == n + 1

  matches_scan(tree, first, direction)
  totals.end_has_most(course, start, far(position, direction))
  totals.count_decides(course, start, n, course.scanned(first)[n], far(position, direction))
}

pub proof fn sizes_agree<T: Ordered + Owned>(tree: Tree<T>) {
  require tree.ranks.is_valid()
  claim tree.ranks.is_stored(),
    tree.values().size == tree.ranks.size,
    stretches.has_no_nan(tree.values())
  claim 0 <= tree.ranks.top() <= tree.ranks.size.bit_width().ceil_div(5)
  claim descents(tree.ranks.top()) <= descents(tree.ranks.size.bit_width().ceil_div(5))

  ranking.sizes(tree.ranks)
}

proof fn shorter_is_lower<T: Ordered + Owned>(tree: Tree<T>, size: Size) {
  spec height = size.bit_width().ceil_div(5)

  require tree.ranks.is_ranked(), tree.ranks.size <= size

  claim steps.for_new_group(tree.ranks.top()).are_within(steps.for_new_group(height))

  ranking.height(tree.ranks)
}
