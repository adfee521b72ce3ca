// Defines the right answers, by a scan that keeps the best value so far. The package's claims are
// written in these terms. Nothing here is compiled, and it calls none of the package's code.

part proofs/scan

import ./record_highs { Direction, Ties }

pub spec fn beats<T: Ordered>(value: T, best: T, ties: Ties) -> Bool {
  value > best or (value == best and ties == :counted)
}

pub spec fn advance(position: Int, distance: Int, direction: Direction) -> Int {
  if direction == :forward { position + distance } else { position - distance }
}

// The number of items that a scan meets from this position on.
pub spec fn items_ahead(position: Int, size: Int, direction: Direction) -> Int {
  if direction == :forward { size - position } else { position + 1 }
}

// The number of items that a scan meets from `start` on, if it stops just before `end`.
pub spec fn items_until(start: Int, end: Int?, size: Int, direction: Direction) -> Int {
  stop = end else return items_ahead(start, size, direction)
  if direction == :forward { stop - start } else { start - stop }
}

// The positions of the records that a scan from `start` finds.
pub spec fn records<T: Ordered>(
  values: [T],
  ties: Ties,
  direction: Direction,
  start: Int,
) -> [Int] {
  first = values.get(start) else return []
  next = advance(start, 1, direction)
  length = items_ahead(next, values.size, direction)
  [start] + records_over(first, values, ties, direction, next, length)
}

// The same, for a scan that stops after `length` items.
pub spec fn window<T: Ordered>(
  values: [T],
  ties: Ties,
  direction: Direction,
  start: Int,
  length: Int,
) -> [Int] {
  if length <= 0 { return [] }
  first = values.get(start) else return []
  [start] + records_over(first, values, ties, direction, advance(start, 1, direction), length - 1)
}

// The same, for a scan that may begin with a level as its best so far.
pub spec fn window_over<T: Ordered>(
  level: T?,
  values: [T],
  ties: Ties,
  direction: Direction,
  start: Int,
  length: Int,
) -> [Int] {
  best = level else return window(values, ties, direction, start, length)
  records_over(best, values, ties, direction, start, length)
}

// The positions of the records among `length` items, for a scan that comes to the first of them
// with `best` as its best so far.
pub spec fn records_over<T: Ordered>(
  best: T,
  values: [T],
  ties: Ties,
  direction: Direction,
  position: Int,
  length: Int,
) -> [Int] {
  decreases length
  claim result.size <= max(length, 0)
  claim every record in result { is_among(record, position, length, direction) }

  if length <= 0 { return [] }
  value = values.get(position) else return []
  next = advance(position, 1, direction)
  if beats(value, best, ties) {
    [position] + records_over(value, values, ties, direction, next, length - 1)
  } else {
    records_over(best, values, ties, direction, next, length - 1)
  }
}

pub spec fn total_weight(weights: [Int], positions: [Int]) -> Int {
  positions.sum(position => weights.get(position) else 0)
}

// Whether `other` is one of the `length` positions that a scan meets from `position` on.
pub spec fn is_among(other: Int, position: Int, length: Int, direction: Direction) -> Bool {
  if direction == :forward {
    position <= other < position + length
  } else {
    position - length < other <= position
  }
}

pub spec fn is_between(position: Int, a: Int, b: Int) -> Bool { min(a, b) < position < max(a, b) }

// The scan finds exactly the items that beat everything before them. This checks the definition
// above against the meaning of a record, which says nothing of a best so far.
pub proof fn records_beat_all_before<T: Ordered>(
  values: [T],
  ties: Ties,
  direction: Direction,
  start: Int,
  position: Int,
) {
  require every value in values { value == value }
  require 0 <= start < values.size, 0 <= position < values.size
  claim records(values, ties, direction, start).has(position)
    == (is_among(position, start, values.size, direction) and every earlier, value in values {
      if is_among(earlier, start, (position - start).abs(), direction) {
        beats(values[position], value, ties)
      }
    })

  next = advance(start, 1, direction)
  length = items_ahead(next, values.size, direction)
  is_record_over(values[start], values, ties, direction, next, length, position)
}

// Whether the items that a scan meets from `start` on include this many, and there's no NaN.
pub spec fn can_scan<T: Ordered>(
  level: T?,
  values: [T],
  direction: Direction,
  start: Int,
  length: Int,
) -> Bool {
  0 <= length <= items_ahead(start, values.size, direction) <= values.size
    and (every value in values { value == value })
    and if level is some(best) { best == best }
}

pub spec fn beats_level<T: Ordered>(value: T, level: T?, ties: Ties) -> Bool {
  if level is some(best) { beats(value, best, ties) }
}

// A window's records are exactly those of its items that beat the level and all its earlier items.
pub proof fn window_records_beat_all_before<T: Ordered>(
  level: T?,
  values: [T],
  ties: Ties,
  direction: Direction,
  start: Int,
  length: Int,
  position: Int,
) {
  require can_scan(level, values, direction, start, length), 0 <= position < values.size
  claim window_over(level, values, ties, direction, start, length).has(position)
    == (is_among(position, start, length, direction)
      and beats_level(values[position], level, ties)
      and every earlier, value in values {
        if is_among(earlier, start, (position - start).abs(), direction) {
          beats(values[position], value, ties)
        }
      })

  if level is some(best) {
    is_record_over(best, values, ties, direction, start, length, position)
  } else if length > 0 {
    is_record_over(
      values[start],
      values,
      ties,
      direction,
      advance(start, 1, direction),
      length - 1,
      position,
    )
  }
}

// Nothing in a window is higher than its last record. That's the first of the highest if ties are
// ignored, and the last if they're counted. It has no record only if no item beats the level.
pub proof fn last_record_is_highest<T: Ordered>(
  level: T?,
  values: [T],
  ties: Ties,
  direction: Direction,
  start: Int,
  length: Int,
  position: Int,
) {
  require can_scan(level, values, direction, start, length),
    is_among(position, start, length, direction)
  claim if window_over(level, values, ties, direction, start, length).last() is some(last) {
    is_nearer = (position - start).abs() < (last - start).abs()
    values[position] < values[last]
      or (values[position] == values[last]
        and (position == last or is_nearer == (ties == :counted)))
  } else {
    not beats_level(values[position], level, ties)
  }

  if window_over(level, values, ties, direction, start, length).last() is some(last) {
    window_records_beat_all_before(level, values, ties, direction, start, length, last)
  }

  if level is some(best) {
    last_is_unbeaten(best, values, ties, direction, start, length, position)
  } else if position != start {
    last_is_unbeaten(
      values[start],
      values,
      ties,
      direction,
      advance(start, 1, direction),
      length - 1,
      position,
    )
  }
}
