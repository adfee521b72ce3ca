// The terms in which proofs compare a stretch of values, whether they're items or a level's
// entries.
//
// A stretch lies between two *cuts*, which may come in either order. Cut k is just before position
// k, so the same two cuts give the same stretch in both directions. A cut may be past the end.

import ../record_highs { Direction, Ties }
import ../scan { beats }

pub inline spec fn is_within(position: Int, a: Int, b: Int) -> Bool {
  a <= position < b or b <= position < a
}

// The cut at which a scan comes to a position, and the one at which it leaves it.
pub inline spec fn near(position: Int, direction: Direction) -> Int {
  if direction == :forward { position } else { position + 1 }
}

pub inline spec fn far(position: Int, direction: Direction) -> Int {
  if direction == :forward { position + 1 } else { position }
}

// Whether a scan gets to cut `a` no later than to cut `b`.
pub inline spec fn in_order(a: Int, b: Int, direction: Direction) -> Bool {
  if direction == :forward { a <= b } else { a >= b }
}

pub spec fn has_no_nan<T: Ordered>(values: [T]) -> Bool {
  every position in 0..values.size { values[position] == values[position] }
}

pub spec fn beats_all<T: Ordered>(value: T, values: [T], ties: Ties, a: Int, b: Int) -> Bool {
  every position in 0..values.size {
    if is_within(position, a, b) { beats(value, values[position], ties) }
  }
}

pub spec fn none_beats<T: Ordered>(bar: T, values: [T], ties: Ties, a: Int, b: Int) -> Bool {
  every position in 0..values.size {
    if is_within(position, a, b) { not beats(values[position], bar, ties) }
  }
}

pub spec fn is_highest<T: Ordered>(bar: T, values: [T], a: Int, b: Int) -> Bool {
  (every position in 0..values.size {
    if is_within(position, a, b) { values[position] <= bar }
  }) and any position in 0..values.size { is_within(position, a, b) and values[position] == bar }
}

// Whether a scan from the cut `start` has a record at this position.
pub spec fn is_record<T: Ordered>(
  values: [T],
  ties: Ties,
  direction: Direction,
  start: Int,
  position: Int,
) -> Bool {
  0 <= position < values.size
    and in_order(start, near(position, direction), direction)
    and beats_all(values[position], values, ties, start, near(position, direction))
}

// Whether a scan from the cut `start` to the cut `end` has its last record at this position.
pub spec fn is_last_record<T: Ordered>(
  values: [T],
  ties: Ties,
  direction: Direction,
  start: Int,
  end: Int,
  position: Int,
) -> Bool {
  is_record(values, ties, direction, start, position)
    and in_order(far(position, direction), end, direction)
    and none_beats(values[position], values, ties, far(position, direction), end)
}

// Whether `next` is the first position beyond this one, and before the cut `end`, that beats a bar.
pub spec fn is_first_beater<T: Ordered>(
  next: Int?,
  bar: T,
  values: [T],
  ties: Ties,
  direction: Direction,
  from: Int,
  end: Int,
) -> Bool {
  if next is some(position) {
    0 <= position < values.size
      and in_order(from, near(position, direction), direction)
      and in_order(far(position, direction), end, direction)
      and beats(values[position], bar, ties)
      and none_beats(bar, values, ties, from, near(position, direction))
  } else {
    none_beats(bar, values, ties, from, end)
  }
}

// Until a scan finds another record, nothing beats its latest one, which stays the highest.
pub proof fn record_stands<T: Ordered>(
  values: [T],
  ties: Ties,
  direction: Direction,
  start: Int,
  record: Int,
  end: Int,
) {
  require has_no_nan(values), is_record(values, ties, direction, start, record)
  require in_order(far(record, direction), end, direction)
  require every position in 0..values.size {
    if is_within(position, far(record, direction), end) {
      not is_record(values, ties, direction, start, position)
    }
  }

  decreases (end - far(record, direction)).abs()
  claim none_beats(values[record], values, ties, far(record, direction), end)
  claim is_highest(values[record], values, start, end)

  if end != far(record, direction) {
    last = if direction == :forward { end - 1 } else { end }
    record_stands(values, ties, direction, start, record, near(last, direction))
  }
}

// A value is a record exactly when it beats the highest before it.
pub proof fn next_is_record<T: Ordered>(
  bar: T,
  values: [T],
  ties: Ties,
  direction: Direction,
  start: Int,
  position: Int,
) {
  require 0 <= position < values.size, in_order(start, near(position, direction), direction)
  require is_highest(bar, values, start, near(position, direction))
  claim is_record(values, ties, direction, start, position) == beats(values[position], bar, ties)
}

// The first value that beats a bar is a record, so if no record beats it, nothing does.
pub proof fn only_records_matter<T: Ordered>(
  bar: T,
  values: [T],
  ties: Ties,
  direction: Direction,
  start: Int,
  end: Int,
) {
  require has_no_nan(values), in_order(start, end, direction)
  require every position in 0..values.size {
    if is_within(position, start, end) and is_record(values, ties, direction, start, position) {
      not beats(values[position], bar, ties)
    }
  }

  decreases (end - start).abs()
  claim none_beats(bar, values, ties, start, end)

  if end != start {
    last = if direction == :forward { end - 1 } else { end }
    only_records_matter(bar, values, ties, direction, start, near(last, direction))
  }
}

// No value is higher than every record before it, so to beat the records is to beat everything.
pub proof fn beats_the_records<T: Ordered>(
  value: T,
  values: [T],
  ties: Ties,
  direction: Direction,
  start: Int,
  end: Int,
) {
  require has_no_nan(values), in_order(start, end, direction)
  require every position in 0..values.size {
    if is_within(position, start, end) and is_record(values, ties, direction, start, position) {
      beats(value, values[position], ties)
    }
  }

  decreases (end - start).abs()
  claim beats_all(value, values, ties, start, end)

  if end != start {
    last = if direction == :forward { end - 1 } else { end }
    beats_the_records(value, values, ties, direction, start, near(last, direction))
  }
}
