// Runs a million items through each call. If any of them scanned, this would take many minutes.
import record_highs { Direction, Level, Series, Ties }

const size = 1_000_003

data Mismatch { call: Text, start: Int }

fn check(call: Str, start: Int, holds: Bool) {
  if not holds { fail Mismatch { call, start } }
}

// In a staircase, the answers can be worked out without a scan. Its steps are two items wide, and
// it rises in the given direction. Each item's weight is as large as a weight can be.
fn check_staircase(direction: Direction, ties: Ties) {
  first = if direction == :forward { 0 } else { size - 1 }
  var series = Series<Int>.new(ties)

  // Every tenth item goes in wrong, and so does every seventh weight. They're then corrected.
  for position in 0..size {
    climbed = (position - first).abs()
    series.push(
      if climbed % 10 == 0 { 0 } else { climbed / 2 },
      if position % 7 == 0 { -1 } else { Int.max_value() },
    )
  }

  for climbed in 0..size by 10 { series.set(first + direction.step * climbed, climbed / 2) }
  for position in 0..size by 7 { series.set_weight(position, Int.max_value()) }

  stride = if ties == :counted { 1 } else { 2 }
  for climbed in 0..size by 2 {
    start = first + direction.step * climbed
    count = (size - climbed).ceil_div(stride)
    weight = i128(Int.max_value()) * count
    halfway = start + direction.step * stride * (count / 2)
    check("count", start, series.count(start, direction) == count)
    check("total_weight", start, series.total_weight(start, direction) == weight)
    check("nth", start, series.nth(start, count / 2, direction) == halfway)
    check("reign", start, series.reign(start, direction) == min(stride, size - climbed))
  }

  check("records", first, series.records(first, direction).size == size.ceil_div(stride))

  // A wall at the foot of the stairs hides them all, and is the next record for a scan going down.
  downhill: Direction = if direction == :forward { :backward } else { :forward }
  series.set(first, size)
  for climbed in 2..size by 2 {
    start = first + direction.step * climbed
    check("reign", first, series.reign(first, direction) == size)
    if ties == :ignored {
      check("next_record", start, series.next_record(start, downhill) == first)
    }
  }

  check("count", first, series.count(first, direction) == 1)
}

// Each of a million items has its position as its value.
fn check_windows() {
  var series = Series<Int>.new()
  for position in 0..1_000_000 { series.push(position, Int.max_value()) }

  level = Level.of(499_999)
  weight = series.total_weight(1000, end: 900_000, level: level)
  check("count", 1000, series.count(1000, end: 900_000, level: level) == 400_000)
  check("total_weight", 1000, weight == 3_689_348_814_741_910_322_800_000)
  check("nth", 1000, series.nth(1000, 0, end: 900_000, level: level) == 500_000)
  check("nth", 1000, series.nth(1000, 400_000, end: 900_000, level: level) is none)
  check("best", 1000, series.best(1000, end: 900_000, level: level) == 899_999)
  check("records", 1000, series.records(1000, end: 1003) == [1000, 1001, 1002])

  // A list mustn't go through the records after its end, or those below its level.
  for start in 0..500_000 by 4 {
    check("records", start, series.records(start, end: start + 3) == [start, start + 1, start + 2])
    check("records", start, series.records(start, end: 500_001, level: level) == [500_000])
  }
}

// One batch of a million items starts inside a group, and many tiny ones follow it.
fn check_batches() {
  var series = Series.of(List.filled_by(31, position => position))
  series.push_all_weighted(List.filled_by(1_000_000, n => (31 + n, Int.max_value())))
  check("count", 0, series.count(0) == 1_000_031)
  check("total_weight", 0, series.total_weight(0) == 9_223_372_036_854_775_807_000_031)

  began = Clock.monotonic()
  for _ in 0..100_000 { series.push_all([0, 0]) }
  check("push_all's time", 0, Clock.monotonic() - began < 1s)
  check("size", 0, series.size() == 1_200_031)
  check("count", 0, series.count(0) == 1_000_031)
}

// Each text has over a million bytes, and the first three settle its order.
fn check_long_texts() {
  series = Series<Text>.of(List.filled_by(40, n => n.zero_pad(3) + "x".repeat(1_000_000)))
  began = Clock.monotonic()
  for round in 0..100_000 {
    level = series.get_level(round % 10) else panic("that position exists")
    check("count", 20, series.count(20, level: level) == 20)
  }

  check("a level's time", 20, Clock.monotonic() - began < 1s)
}

fn main() {
  check_long_texts()
  check_batches()
  check_windows()
  for direction in Direction.all {
    for ties in Ties.all { check_staircase(direction, ties) }
  }
}
