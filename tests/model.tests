// The plain version, which the package is compared with. It calls nothing of the package's.
import record_highs { Direction, Ties }

// The positions of the records, by a scan that keeps the best value so far.
pub fn scan<T: Ordered>(values: [T], ties: Ties, start: Int, direction: Direction) -> List<Int> {
  var records = List<Int>(), best = start, position = start
  while 0 <= position < values.size {
    is_tie = values[position] == values[best]
    if position == start or values[position] > values[best] or (is_tie and ties == :counted) {
      records.push(position)
      best = position
    }

    position += if direction == :forward { 1 } else { -1 }
  }

  records
}

// The same, for a scan that stops just before `end`, and begins with `level` as its best so far.
pub fn window<T: Ordered>(
  values: [T],
  ties: Ties,
  start: Int,
  direction: Direction,
  end: Int?,
  level: read T?,
) -> List<Int> {
  var records = List<Int>(), best = level, position = start
  while 0 <= position < values.size and position != end {
    value = values[position]
    if best is none
        or (best is some(bar) and (value > bar or (value == bar and ties == :counted))) {
      records.push(position)
      best = value
    }

    position += if direction == :forward { 1 } else { -1 }
  }

  records
}

pub fn total_weight(weights: [Int], records: [Int]) -> i128 {
  var total: i128 = 0
  for position in records { total += weights[position] }
  total
}

// The number of positions from `start` on, up to the first whose value beats the one at `start`.
pub fn reign<T: Ordered>(values: [T], ties: Ties, start: Int, direction: Direction) -> Int {
  step = if direction == :forward { 1 } else { -1 }
  var length = 1
  while values.get(start + step * length) is some(value) {
    if value > values[start] or (value == values[start] and ties == :counted) { break }
    length += 1
  }

  length
}
