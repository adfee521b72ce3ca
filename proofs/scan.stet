// Facts about a scan, for proofs of the claims that compare answers with one.
part of scan

// A scan's second record is the first item that beats its start. From there on, it finds what a
// scan that started there would.
pub proof fn second_record<T: Ordered>(values: [T], ties: Ties, direction: Direction, start: Int) {
  spec all = records(values, ties, direction, start)
  spec length = items_ahead(start, values.size, direction)
  spec end = all.get(1) else advance(start, length, direction)

  require 0 <= start < values.size

  claim every position, value in values {
    if is_between(position, start, end) { not beats(value, values[start], ties) }
  }

  claim if all.size > 1 {
    end != start
      and is_among(end, start, length, direction)
      and beats(values[end], values[start], ties)
      and all[1..] == records(values, ties, direction, end)
  }

  first_over(values[start], values, ties, direction, advance(start, 1, direction), length - 1)
}

proof fn first_over<T: Ordered>(
  best: T,
  values: [T],
  ties: Ties,
  direction: Direction,
  position: Int,
  length: Int,
) {
  spec all = records_over(best, values, ties, direction, position, length)
  spec skipped = if all.is_empty() { length } else { (all[0] - position).abs() }

  require 0 <= length <= values.size, length == items_ahead(position, values.size, direction)
  decreases length

  claim every at, value in values {
    if is_among(at, position, skipped, direction) { not beats(value, best, ties) }
  }

  claim if all.size > 0 {
    beats(values[all[0]], best, ties) and all == records(values, ties, direction, all[0])
  }

  if length > 0 {
    first_over(best, values, ties, direction, advance(position, 1, direction), length - 1)
  }
}

proof fn is_record_over<T: Ordered>(
  best: T,
  values: [T],
  ties: Ties,
  direction: Direction,
  position: Int,
  length: Int,
  candidate: Int,
) {
  require best == best, every value in values { value == value }
  require 0 <= length <= items_ahead(position, values.size, direction) <= values.size,
    0 <= candidate < values.size
  decreases length

  claim records_over(best, values, ties, direction, position, length).has(candidate)
    == (is_among(candidate, position, length, direction)
      and beats(values[candidate], best, ties)
      and every earlier, value in values {
        if is_among(earlier, position, (candidate - position).abs(), direction) {
          beats(values[candidate], value, ties)
        }
      })

  if length > 0 {
    new_best = if beats(values[position], best, ties) { values[position] } else { best }
    is_record_over(
      new_best,
      values,
      ties,
      direction,
      advance(position, 1, direction),
      length - 1,
      candidate,
    )
  }
}

// A scan that stops sooner finds the first of the same records.
pub proof fn shorter_is_prefix<T: Ordered>(
  best: T,
  values: [T],
  ties: Ties,
  direction: Direction,
  position: Int,
  shorter: Int,
  longer: Int,
) {
  require shorter <= longer
  decreases shorter
  claim records_over(best, values, ties, direction, position, shorter)
    .is_prefix_of(records_over(best, values, ties, direction, position, longer))

  if shorter > 0 and values.get(position) is some(value) {
    new_best = if beats(value, best, ties) { value } else { best }
    shorter_is_prefix(
      new_best,
      values,
      ties,
      direction,
      advance(position, 1, direction),
      shorter - 1,
      longer - 1,
    )
  }
}

// A scan finds nothing until an item beats its level. From there on, it has no need of the level.
pub proof fn level_is_passed<T: Ordered>(
  level: T,
  values: [T],
  ties: Ties,
  direction: Direction,
  start: Int,
  length: Int,
  skipped: Int,
) {
  spec first = advance(start, skipped, direction)

  require 0 <= skipped <= length <= items_ahead(start, values.size, direction) <= values.size
  require every at in 0..values.size {
    if is_among(at, start, skipped, direction) { not beats(values[at], level, ties) }
  }

  require skipped == length or beats(values[first], level, ties)
  decreases skipped

  claim records_over(level, values, ties, direction, start, length)
    == window(values, ties, direction, first, length - skipped)

  if skipped > 0 {
    level_is_passed(
      level,
      values,
      ties,
      direction,
      advance(start, 1, direction),
      length - 1,
      skipped - 1,
    )
  }
}

// No item after a scan's last record beats it, and if it has none, no item beats its first best.
proof fn last_is_unbeaten<T: Ordered>(
  best: T,
  values: [T],
  ties: Ties,
  direction: Direction,
  position: Int,
  length: Int,
  other: Int,
) {
  require length <= items_ahead(position, values.size, direction) <= values.size
  require is_among(other, position, length, direction)
  decreases length

  claim if records_over(best, values, ties, direction, position, length).last() is some(last) {
    (other - position).abs() <= (last - position).abs()
      or not beats(values[other], values[last], ties)
  } else {
    not beats(values[other], best, ties)
  }

  if other != position {
    new_best = if beats(values[position], best, ties) { values[position] } else { best }
    last_is_unbeaten(
      new_best,
      values,
      ties,
      direction,
      advance(position, 1, direction),
      length - 1,
      other,
    )
  }
}

// A scan can be cut after any number of items, and go on from there with its best so far.
pub proof fn scan_is_cut<T: Ordered>(
  level: T?,
  values: [T],
  ties: Ties,
  direction: Direction,
  start: Int,
  length: Int,
  passed: Int,
) {
  spec early = window_over(level, values, ties, direction, start, passed)
  spec best_so_far = if early.last() is some(last) { values.get(last) } else { level }

  require 0 <= passed <= length <= items_ahead(start, values.size, direction) <= values.size
  decreases passed

  claim window_over(level, values, ties, direction, start, length)
    == early + window_over(
      best_so_far,
      values,
      ties,
      direction,
      advance(start, passed, direction),
      length - passed,
    )

  if passed > 0 {
    next_level: T? = if beats_level(values[start], level, ties) { values[start] } else { level }
    scan_is_cut(
      next_level,
      values,
      ties,
      direction,
      advance(start, 1, direction),
      length - 1,
      passed - 1,
    )
  }
}
