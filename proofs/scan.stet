// Facts about a scan, for proofs of the claims that compare answers with one.
part of scan

// Whether the item at `peak` is one of a stretch of items, and at least as high as each of them.
pub spec fn is_peak<T: Ordered>(
  peak: Int,
  values: [T],
  direction: Direction,
  position: Int,
  length: Int,
) -> Bool {
  0 <= position < values.size
    and length <= items_ahead(position, values.size, direction)
    and is_among(peak, position, length, direction)
    and every other in 0..values.size {
      if is_among(other, position, length, direction) { values[other] <= values[peak] }
    }
}

// A scan's answer depends only on the values that it meets, and on how high its best is.
pub proof fn same_records<T: Ordered>(
  best: T,
  other_best: T,
  values: [T],
  other_values: [T],
  ties: Ties,
  direction: Direction,
  position: Int,
  length: Int,
) {
  require best == other_best
  require every at in 0..max(values.size, other_values.size) {
    if is_among(at, position, length, direction) {
      at < values.size and at < other_values.size and values[at] == other_values[at]
    }
  }

  decreases length
  claim records_over(best, values, ties, direction, position, length)
    == records_over(other_best, other_values, ties, direction, position, length)

  if length > 0 and 0 <= position < values.size {
    next = advance(position, 1, direction)
    same_records(best, other_best, values, other_values, ties, direction, next, length - 1)
    same_records(
      values[position],
      other_values[position],
      values,
      other_values,
      ties,
      direction,
      next,
      length - 1,
    )
  }
}

// A stretch has a record exactly when one of its items beats the best so far.
pub proof fn peak_decides<T: Ordered>(
  best: T,
  values: [T],
  ties: Ties,
  direction: Direction,
  position: Int,
  length: Int,
  peak: Int,
) {
  require is_peak(peak, values, direction, position, length)
  claim records_over(best, values, ties, direction, position, length).is_empty()
    == not beats(values[peak], best, ties)

  if not beats(values[peak], best, ties) {
    skip_losers(best, values, ties, direction, position, length, 0)
  }
}

// Items that don't beat the best so far can be skipped.
proof fn skip_losers<T: Ordered>(
  best: T,
  values: [T],
  ties: Ties,
  direction: Direction,
  position: Int,
  length: Int,
  rest: Int,
) {
  require length >= 0, rest >= 0
  require length == 0
    or (0 <= position < values.size and length <= items_ahead(position, values.size, direction))
  require every at in 0..values.size {
    if is_among(at, position, length, direction) { not beats(values[at], best, ties) }
  }

  decreases length
  claim records_over(best, values, ties, direction, position, length + rest)
    == records_over(best, values, ties, direction, advance(position, length, direction), rest)

  if length > 0 {
    skip_losers(best, values, ties, direction, advance(position, 1, direction), length - 1, rest)
  }
}

// A scan can be cut in two. It leaves the first stretch with that stretch's peak as its best,
// unless it had a better one already.
pub proof fn split<T: Ordered>(
  best: T,
  values: [T],
  ties: Ties,
  direction: Direction,
  position: Int,
  length: Int,
  rest: Int,
  peak: Int,
) {
  spec new_best = if beats(values[peak], best, ties) { values[peak] } else { best }

  require is_peak(peak, values, direction, position, length), rest >= 0
  require best == best, every value in values { value == value }

  claim records_over(best, values, ties, direction, position, length + rest)
    == records_over(best, values, ties, direction, position, length)
      + records_over(new_best, values, ties, direction, advance(position, length, direction), rest)

  split_at_best(best, new_best, values, ties, direction, position, length, rest, peak)
}

// The same, in a form that suits induction: `top` is as high as the best so far ever gets.
proof fn split_at_best<T: Ordered>(
  best: T,
  top: T,
  values: [T],
  ties: Ties,
  direction: Direction,
  position: Int,
  length: Int,
  rest: Int,
  peak: Int,
) {
  require length >= 0, rest >= 0, best <= top, every value in values { value == value }
  require length == 0
    or (0 <= position < values.size and length <= items_ahead(position, values.size, direction))
  require best == top or (is_among(peak, position, length, direction) and values[peak] == top)
  require every at in 0..values.size {
    if is_among(at, position, length, direction) { values[at] <= top }
  }

  decreases length
  claim records_over(best, values, ties, direction, position, length + rest)
    == records_over(best, values, ties, direction, position, length)
      + records_over(top, values, ties, direction, advance(position, length, direction), rest)

  if length == 0 {
    // The two are equal, but may not be identical, as a float's two zeros aren't.
    same_records(best, top, values, values, ties, direction, position, rest)
  } else {
    next = advance(position, 1, direction)
    new_best = if beats(values[position], best, ties) { values[position] } else { best }
    split_at_best(new_best, top, values, ties, direction, next, length - 1, rest, peak)
  }
}

// A scan's second record is the first item that beats its start. From there on, it finds what a
// scan that started there would.
pub proof fn second_record<T: Ordered>(values: [T], ties: Ties, direction: Direction, start: Int) {
  spec all = records(values, ties, direction, start)
  spec length = items_ahead(start, values.size, direction)
  spec end = all.get(1) else advance(start, length, direction)

  require 0 <= start < values.size

  claim every position, value in values {
    if is_between(position, start, end) { not beats(value, values[start], ties) }
  }

  claim if all.size > 1 {
    end != start
      and is_among(end, start, length, direction)
      and beats(values[end], values[start], ties)
      and all[1..] == records(values, ties, direction, end)
  }

  first_over(values[start], values, ties, direction, advance(start, 1, direction), length - 1)
}

proof fn first_over<T: Ordered>(
  best: T,
  values: [T],
  ties: Ties,
  direction: Direction,
  position: Int,
  length: Int,
) {
  spec all = records_over(best, values, ties, direction, position, length)
  spec skipped = if all.is_empty() { length } else { (all[0] - position).abs() }

  require 0 <= length <= values.size, length == items_ahead(position, values.size, direction)
  decreases length

  claim every at, value in values {
    if is_among(at, position, skipped, direction) { not beats(value, best, ties) }
  }

  claim if all.size > 0 {
    beats(values[all[0]], best, ties) and all == records(values, ties, direction, all[0])
  }

  if length > 0 {
    first_over(best, values, ties, direction, advance(position, 1, direction), length - 1)
  }
}

proof fn is_record_over<T: Ordered>(
  best: T,
  values: [T],
  ties: Ties,
  direction: Direction,
  position: Int,
  candidate: Int,
) {
  spec length = items_ahead(position, values.size, direction)

  require best == best, every value in values { value == value }
  require 0 <= length <= values.size, 0 <= candidate < values.size
  decreases length

  claim records_over(best, values, ties, direction, position, length).has(candidate)
    == (is_among(candidate, position, length, direction)
      and beats(values[candidate], best, ties)
      and every earlier, value in values {
        if is_among(earlier, position, (candidate - position).abs(), direction) {
          beats(values[candidate], value, ties)
        }
      })

  if length > 0 {
    new_best = if beats(values[position], best, ties) { values[position] } else { best }
    is_record_over(new_best, values, ties, direction, advance(position, 1, direction), candidate)
  }
}

// This is how the code compares values. For texts, the prover has to be told that it's the same.
pub proof fn beats_in_one_comparison<T: Ordered>(value: T, best: T, ties: Ties) {
  about beats(value, best, ties)
  claim beats(value, best, ties) == if ties == :counted { value >= best } else { value > best }
}
