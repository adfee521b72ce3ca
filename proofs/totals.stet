// The number and weight of the records that a scan has found by the time that it gets to a cut.
// Tallies and queries are proved in these terms, and the last lemmas tie them to scan.stet.

import ../lanes { Lane, Mask, is_in, width }
import ../record_highs { Direction, Ties }
import ../scan
import ../weights { Weights }
import ./stretches { far, has_no_nan, in_order, is_highest, is_within, near, none_beats }

pub spec data Total { count: Int = 0, weight: Int = 0 }

pub inline spec fn Total.plus(self, other: Total) -> Total {
  Total { count: @count + other.count, weight: @weight + other.weight }
}

pub inline spec fn Total.minus(self, other: Total) -> Total {
  Total { count: @count - other.count, weight: @weight - other.weight }
}

// All that decides a scan's records and their weights, apart from where it starts.
pub spec data Course<T> { values: List<T>, weights: Weights, ties: Ties, direction: Direction }

pub inline spec fn Course.has_record<T: Ordered>(self, start: Int, position: Int) -> Bool {
  stretches.is_record(@values, @ties, @direction, start, position)
}

// The cut at which every scan ends.
pub inline spec fn Course.end(self) -> Int {
  if @direction == :forward { @values.size } else { 0 }
}

// The cut at which a scan stops, if it may have been given an end.
pub inline spec fn Course.stop(self, end: Int?) -> Int {
  if end is some(position) { near(position, @direction) } else { @end() }
}

// The records that a scan from the cut `start` has found when it gets to the cut `end`.
pub spec fn Course.total<T: Ordered>(self, start: Int, end: Int) -> Total {
  opaque

  decreases (end - start).abs()
  claim 0 <= result.count <= @values.size - (@end() - end.clamp(0, @values.size)).abs()
  claim Int.min_value() * result.count <= result.weight <= Int.max_value() * result.count
  claim if in_order(end, start, @direction) { result == Total {} }

  if in_order(end, start, @direction) { return Total {} }
  last = if @direction == :forward { end - 1 } else { end }
  earlier = @total(start, near(last, @direction))
  if @has_record(start, last) {
    earlier.plus(Total { count: 1, weight: @weights.at(last) })
  } else {
    earlier
  }
}

// Those that it finds between two cuts.
pub inline spec fn Course.between<T: Ordered>(self, start: Int, from: Int, to: Int) -> Total {
  @total(start, to).minus(@total(start, from))
}

// Whether two courses have the same items between two cuts.
pub spec fn Course.agrees_with<T: Ordered>(self, other: Course<T>, a: Int, b: Int) -> Bool {
  @ties == other.ties
    and @direction == other.direction
    and every position in 0..max(@values.size, other.values.size) {
      if is_within(position, a, b) {
        position < min(@values.size, other.values.size)
          and identical(@values[position], other.values[position])
          and @weights.at(position) == other.weights.at(position)
      }
    }
}

pub proof fn one_item<T: Ordered>(course: Course<T>, start: Int, position: Int) {
  claim course.between(start, near(position, course.direction), far(position, course.direction))
    == if course.has_record(start, position) {
      Total { count: 1, weight: course.weights.at(position) }
    } else {
      Total {}
    }
}

pub proof fn count_only_grows<T: Ordered>(course: Course<T>, start: Int, from: Int, to: Int) {
  require in_order(from, to, course.direction)
  decreases (to - from).abs()
  claim course.total(start, from).count <= course.total(start, to).count

  if from != to {
    last = if course.direction == :forward { to - 1 } else { to }
    count_only_grows(course, start, from, near(last, course.direction))
  }
}

pub proof fn no_records<T: Ordered>(course: Course<T>, start: Int, from: Int, to: Int) {
  require in_order(from, to, course.direction)
  require every position in 0..course.values.size {
    if is_within(position, from, to) { not course.has_record(start, position) }
  }

  decreases (to - from).abs()
  claim course.total(start, to) == course.total(start, from)

  if from != to {
    last = if course.direction == :forward { to - 1 } else { to }
    no_records(course, start, from, near(last, course.direction))
  }
}

pub proof fn same_records<T: Ordered>(
  course: Course<T>,
  start: Int,
  other: Course<T>,
  other_start: Int,
  from: Int,
  to: Int,
) {
  require course.direction == other.direction, in_order(from, to, course.direction)
  require every position in 0..max(course.values.size, other.values.size) {
    if is_within(position, from, to) {
      course.has_record(start, position) == other.has_record(other_start, position)
        and (not course.has_record(start, position)
          or course.weights.at(position) == other.weights.at(position))
    }
  }

  decreases (to - from).abs()
  claim course.between(start, from, to) == other.between(other_start, from, to)

  if from != to {
    last = if course.direction == :forward { to - 1 } else { to }
    same_records(course, start, other, other_start, from, near(last, course.direction))
  }
}

// A scan only depends on the items that it meets.
pub proof fn same_items<T: Ordered>(course: Course<T>, other: Course<T>, start: Int, end: Int) {
  require course.agrees_with(other, start, end), in_order(start, end, course.direction)
  claim course.total(start, end) == other.total(start, end)
}

// Two scans that come to the same items with the same bar find the same records there.
pub proof fn same_bar<T: Ordered>(
  bar: T,
  course: Course<T>,
  start: Int,
  other: Course<T>,
  other_start: Int,
  from: Int,
  to: Int,
) {
  spec direction = course.direction

  require course.agrees_with(other, from, to), in_order(from, to, direction)
  require in_order(start, from, direction), is_highest(bar, course.values, start, from)
  require in_order(other_start, from, direction), is_highest(bar, other.values, other_start, from)

  claim course.between(start, from, to) == other.between(other_start, from, to)

  same_records(course, start, other, other_start, from, to)
}

// Items that don't beat the bar add nothing.
pub proof fn only_losers<T: Ordered>(bar: T, course: Course<T>, start: Int, from: Int, to: Int) {
  require in_order(start, from, course.direction), in_order(from, to, course.direction)
  require is_highest(bar, course.values, start, from),
    none_beats(bar, course.values, course.ties, from, to)
  claim course.total(start, to) == course.total(start, from)
}

// From any of its records on, a scan finds what one that started there would.
pub proof fn through_record<T: Ordered>(course: Course<T>, start: Int, record: Int, end: Int) {
  spec from = near(record, course.direction)

  require course.has_record(start, record), in_order(from, end, course.direction)

  claim course.total(start, end) == course.total(start, from).plus(course.total(from, end))
  claim end == from or course.total(from, end).count > 0
}

// Whether a set has exactly the records among a group of items.
pub spec fn Course.has_records<T: Ordered>(self, records: Mask, start: Int, group: Int) -> Bool {
  every lane in 0..width {
    is_in(records, lane) == @has_record(start, group * width + lane)
  }
}

proof fn lanes_below<T: Ordered>(
  course: Course<T>,
  start: Int,
  records: Mask,
  group: Int,
  end: Int,
) {
  spec low = group * width
  spec total = if course.direction == :forward {
    course.between(start, low, low + end)
  } else {
    course.between(start, low + end, low)
  }

  require course.has_records(records, start, group), 0 <= end <= width
  decreases end

  claim total.count == lanes.ones_below(records, end),
    total.weight == course.weights.total_below(group, records, end)

  if end > 0 {
    lanes_below(course, start, records, group, end - 1)
    one_item(course, start, low + end - 1)
  }
}

pub proof fn whole_group<T: Ordered>(course: Course<T>, start: Int, records: Mask, group: Int) {
  require course.has_records(records, start, group)
  claim course.between(
    start,
    near(group, course.direction) * width,
    far(group, course.direction) * width,
  )
    == Total {
      count: records.count_ones(),
      weight: course.weights.total_below(group, records, width),
    }

  lanes_below(course, start, records, group, width)
  lanes.count_all(records)
}

// How many of a group's records come before one of its items, and how many after it.
pub proof fn part_of_group<T: Ordered>(
  course: Course<T>,
  start: Int,
  records: Mask,
  group: Int,
  lane: Lane,
) {
  spec direction = course.direction
  spec position = group * width + lane

  require course.has_records(records, start, group)

  claim course.between(start, near(group, direction) * width, near(position, direction)).count
    == (records & lanes.before(lane, direction)).count_ones()
  claim course.between(start, far(position, direction), far(group, direction) * width).count
    == (records & lanes.before(lane, lanes.opposite(direction))).count_ones()

  lanes_below(course, start, records, group, lane)
  lanes_below(course, start, records, group, lane + 1)
  lanes_below(course, start, records, group, width)
  lanes.count_before(records, lane, :forward)
  lanes.count_before(records, lane, :backward)
}

// The positions of the records that scan.stet finds.
pub inline spec fn Course.scanned<T: Ordered>(self, first: Int) -> [Int] {
  scan.records(@values, @ties, @direction, first)
}

// The same, for a scan that may have an end.
pub inline spec fn Course.scanned_until<T: Ordered>(self, first: Int, end: Int?) -> [Int] {
  scan.window(
    @values,
    @ties,
    @direction,
    first,
    scan.items_until(first, end, @values.size, @direction),
  )
}

// Whether a position has a scan's record number `n`.
pub spec fn Course.is_nth<T: Ordered>(self, start: Int, n: Int, position: Int) -> Bool {
  @has_record(start, position) and @total(start, near(position, @direction)).count == n
}

proof fn rest_of_scan<T: Ordered>(
  course: Course<T>,
  weights: [Int],
  start: Int,
  best: T,
  position: Int,
  length: Int,
) {
  spec direction = course.direction
  spec from = near(position, direction)
  spec rest = scan.records_over(best, course.values, course.ties, direction, position, length)

  require has_no_nan(course.values),
    0 <= length <= scan.items_ahead(position, course.values.size, direction) <= course.values.size
  require weights.size == course.values.size,
    every at in 0..weights.size { weights[at] == course.weights.at(at) }
  require in_order(start, from, direction), is_highest(best, course.values, start, from)
  decreases length

  claim course.between(start, from, scan.advance(from, length, direction))
    == Total { count: rest.size, weight: scan.total_weight(weights, rest) }
  claim every n in 0..rest.size {
    course.is_nth(start, course.total(start, from).count + n, rest[n])
  }

  if length > 0 {
    value = course.values[position]
    stretches.next_is_record(best, course.values, course.ties, direction, start, position)
    rest_of_scan(
      course,
      weights,
      start,
      if scan.beats(value, best, course.ties) { value } else { best },
      scan.advance(position, 1, direction),
      length - 1,
    )
  }
}

// The totals are those of the records that scan.stet finds.
pub proof fn totals_match_scan<T: Ordered>(
  course: Course<T>,
  weights: [Int],
  first: Int,
  end: Int?,
) {
  spec start = near(first, course.direction)
  spec records = course.scanned_until(first, end)
  spec length = scan.items_until(first, end, course.values.size, course.direction)

  require has_no_nan(course.values), 0 <= first < course.values.size
  require 0 < length <= scan.items_ahead(first, course.values.size, course.direction)
  require weights.size == course.values.size,
    every at in 0..weights.size { weights[at] == course.weights.at(at) }

  claim course.total(start, course.stop(end))
    == Total { count: records.size, weight: scan.total_weight(weights, records) }
  claim every n in 0..records.size { course.is_nth(start, n, records[n]) }

  rest_of_scan(
    course,
    weights,
    start,
    course.values[first],
    scan.advance(first, 1, course.direction),
    length - 1,
  )
}

// A scan that stops early finds its last record, and misses those that a scan from there finds
// next.
pub proof fn stops_after<T: Ordered>(course: Course<T>, start: Int, stop: Int, last: Int) {
  spec direction = course.direction
  spec own = Total { count: 1, weight: course.weights.at(last) }

  require has_no_nan(course.values),
    stretches.is_last_record(course.values, course.ties, direction, start, stop, last)

  claim course.total(start, stop) == course.total(start, near(last, direction)).plus(own)
  claim course.total(start, stop)
    == course.total(start, course.end())
      .minus(course.total(near(last, direction), course.end()))
      .plus(own)

  through_record(course, start, last, course.end())

  // Nothing between that record and the stop adds to the total.
  only_losers(course.values[last], course, start, far(last, direction), stop)
}

// A scan has passed its record number `n` exactly when it has found more than that many.
pub proof fn count_decides<T: Ordered>(
  course: Course<T>,
  start: Int,
  n: Int,
  position: Int,
  cut: Int,
) {
  require course.is_nth(start, n, position)
  claim (course.total(start, cut).count > n)
    == in_order(far(position, course.direction), cut, course.direction)

  if in_order(far(position, course.direction), cut, course.direction) {} else {
    count_only_grows(course, start, cut, near(position, course.direction))
  }
}

pub proof fn end_has_most<T: Ordered>(course: Course<T>, start: Int, cut: Int) {
  claim course.total(start, cut).count <= course.total(start, course.end()).count

  if in_order(cut, course.end(), course.direction) {
    count_only_grows(course, start, cut, course.end())
  }
}
