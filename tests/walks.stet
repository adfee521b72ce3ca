// Corrects and extends series that are too long for an unoptimized test, and then checks the
// answers from every start. mixed.stet and test/importer.sh run this on their types of value.
//
// The expected answers are worked out from Ints, and `value_of` has to keep those in order.
import random
import record_highs { Direction, Level, Series, Ties }

pub data Mismatch { call: Text, size: Int, start: Int }

// Works from the far end, keeping the records that a scan from the latest start would find. They're
// in reverse order, each with the total weight of it and those after it.
fn check_every_start<T: Ordered + Owned>(
  series: Series<T>,
  values: [Int],
  weights: [Int],
  direction: Direction,
  value_of: fn(Int) -> T,
) {
  size = values.size
  var records = List<(Int, i128)>()
  for passed in 0..size {
    start = if direction == :forward { size - 1 - passed } else { passed }
    while records.last() is some((next, _)) {
      if values[next] > values[start] { break }
      if values[next] == values[start] and series.ties() == :counted { break }
      records.pop()
    }

    next_record = records.last().map(record => record.0)
    weight = (records.last().map(record => record.1) else 0) + weights[start]
    records.push((start, weight))
    n = passed * 7919 % records.size
    for (call, holds) in [
      ("get", series.get(start) is some(value) and value == value_of(values[start])),
      ("count", series.count(start, direction) == records.size),
      ("total_weight", series.total_weight(start, direction) == weight),
      ("nth", series.nth(start, n, direction) == records[records.size - 1 - n].0),
      ("next_record", series.next_record(start, direction) == next_record),
      (
        "reign",
        series.reign(start, direction)
          == (next_record.map(next => (next - start).abs()) else passed + 1),
      ),
      (
        "records",
        passed % 4999 != 0
          or series.records(start, direction) == records.map(record => record.0).reversed(),
      ),
    ] {
      if not holds { fail Mismatch { call, size, start } }
    }

    // The lengths are spread over every scale, and the level is the value of an item in reach.
    if passed % 5 == 0 {
      length = (passed * 7919 % (passed + 2)) >> (passed % 11)
      bar = values[start + direction.step * (passed * 104_729 % (length + 1) / 2)]
      check_window(
        series,
        values,
        records,
        start + direction.step * length,
        direction,
        bar,
        value_of,
      )
    }
  }
}

// Checks a window with a level. It has the records of the whole scan that come before its end and
// beat its level. The scan's records are in reverse order, so the last is at its start.
fn check_window<T: Ordered + Owned>(
  series: Series<T>,
  values: [Int],
  records: [(Int, i128)],
  end: Int,
  direction: Direction,
  bar: Int,
  value_of: fn(Int) -> T,
) {
  start = records[records.size - 1].0
  lowest = if series.ties() == :counted { bar } else { bar + 1 }
  unseen = records.partition_point(record => (record.0 - end) * direction.step >= 0)
  seen = records[unseen..]
  found = seen[..seen.partition_point(record => values[record.0] >= lowest)]
  weight_after = records.get(unseen - 1).map(record => record.1) else 0
  weight = (found.last().map(record => record.1) else weight_after) - weight_after
  n = found.size / 3
  value = value_of(bar)
  level = Level.of(value)
  for (call, holds) in [
    ("window count", series.count(start, direction, end, level) == found.size),
    ("window total_weight", series.total_weight(start, direction, end, level) == weight),
    ("best", series.best(start, direction, end, level) == found.first().map(record => record.0)),
    (
      "window nth",
      series.nth(start, n, direction, end, level)
        == found.get(found.size - 1 - n).map(record => record.0),
    ),
    (
      "window records",
      start % 499 != 0
        or series.records(start, direction, end, level) == found.map(record => record.0).reversed(),
    ),
  ] {
    if not holds { fail Mismatch { call, size: values.size, start } }
  }
}

// The values wander, with one drift in the first half and another in the second. The drifts are in
// tenths for each step.
pub fn check_walk<T: Ordered + Owned>(
  size: Size,
  drifts: (Int, Int),
  ties: Ties,
  edit rng: random.Rng,
  value_of: fn(Int) -> T,
) {
  var series = Series<T>.new(ties), values = List<Int>(), weights = List<Int>(), value = 0
  for round in 0..3 {
    // The first round stops just short of the size, and the last goes past it.
    var batch = List<(T, Int)>()
    while values.size < size + (round - 1) * size / 20 {
      drift = if values.size < size / 2 { drifts.0 } else { drifts.1 }
      value += (rng.below(30) + drift).floor_div(10) - 1
      values.push(value)
      weights.push(rng.below(1 << 31))

      // Of each 200 items, the first half go in singly, and the rest as a batch.
      if (values.size - 1) % 200 < 100 {
        series.push(value_of(value), weights[weights.size - 1])
      } else {
        batch.push((value_of(value), weights[weights.size - 1]))
        if values.size % 200 == 0 { series.push_all_weighted(replace(edit batch, [])) }
      }
    }

    series.push_all_weighted(batch)

    for _ in 0..round * 3000 {
      // A record from some way off is likelier to matter than any other item is.
      start = rng.below(values.size)
      direction = Direction.all[rng.below(2)]
      rank = rng.below(series.count(start, direction))
      position = series.nth(start, rank, direction) else panic("that record exists")
      if rng.below(4) == 0 {
        weights[position] = (rng.below(2001) - 1000) << rng.below(53)
        series.set_weight(position, weights[position])
      } else {
        reach = if rng.below(100) == 0 { 2000 } else { 4 }
        values[position] += rng.below(2 * reach + 1) - reach
        series.set(position, value_of(values[position]))
      }
    }

    for direction in Direction.all {
      check_every_start(series, values, weights, direction, value_of)
    }
  }
}

// Walks of each shape, at each of these sizes and under each tie policy.
pub fn check_walks<T: Ordered + Owned>(sizes: [Size], value_of: fn(Int) -> T) {
  var rng = random.new(1)
  for ties in Ties.all {
    for drifts in [(0, 0), (1, 1), (-1, -1), (1, -1), (-1, 1), (-10, 10)] {
      for size in sizes { check_walk(size, drifts, ties, edit rng, value_of) }
    }
  }
}
