// Compares every answer with a scan's.
import random
import record_highs { Direction, Series, Ties }
import ./model

// Each of a few records, or a sample of many, and one past each end.
fn ranks_to_try(count: Int) -> List<Int> {
  if count <= 16 { return List.filled_by(count + 2, n => n - 1) }
  [-1, 0, 1, count / 3, count / 2, count - 2, count - 1, count]
}

fn expect_matches_from<T: Ordered + Owned>(
  series: Series<T>,
  values: [T],
  weights: [Int],
  start: Int,
) {
  for direction in Direction.all {
    records = model.scan(values, series.ties(), start, direction)
    expect series.count(start, direction) == records.size
    expect series.total_weight(start, direction) == model.total_weight(weights, records)
    for n in ranks_to_try(records.size) { expect series.nth(start, n, direction) == records.get(n) }
    expect series.next_record(start, direction) == records.get(1)
    expect series.reign(start, direction) == model.reign(values, series.ties(), start, direction)
    if records.size <= 16 or start % 16 == 0 { expect series.records(start, direction) == records }
  }
}

fn expect_matches<T: Ordered + Owned>(series: Series<T>, values: [T], weights: [Int]) {
  expect series.size() == values.size
  for position, value in values {
    expect series.get(position) == value and series.get_weight(position) == weights[position]
    expect_matches_from(series, values, weights, position)
  }
}

// The weights differ, so that a total of the wrong records is noticed.
fn expect_matches_when_built<T: Ordered + Owned + Copy>(values: [T], ties: Ties) {
  weights = List.filled_by(values.size, position => position * position - 7)
  var series = Series<T>.new(ties)
  for position, value in values { series.push(value, weights[position]) }
  expect series.ties() == ties
  expect_matches(series, values, weights)
}

test "every series of up to seven values out of three" {
  ties = each(Ties.all)
  for size in 0..=7 {
    for digits in 0..Int(3).pow(size) {
      values = List.filled_by(size, place => digits / Int(3).pow(place) % 3)
      expect_matches_when_built(values, ties)
    }
  }
}

test "any Ints" (values: List<Int>, ties: Ties) { expect_matches_when_built(values, ties) }

test "any texts" (values: List<Text>, ties: Ties) { expect_matches_when_built(values, ties) }

test "any tuples" (values: List<(Bool, u8)>, ties: Ties) { expect_matches_when_built(values, ties) }

// Random values set few records, so these drift up or down, with noise that makes dips and ties.
test "long series with many records" {
  ties = each(Ties.all)
  slope = each(-1, 0, 1)
  size = each(255, 256, 257, 1000)
  var rng = random.new(1)
  values = List.filled_by(size, position => slope * position / 2 + rng.below(6))
  expect_matches_when_built(values, ties)
}

type Height = Int where 0 <= it <= 4  // With so few, there are many ties.
type Step = push(Height, Int) | set(u8, Height) | set_weight(u8, Int)

test "after each of any appends and corrections" (steps: List<Step>, ties: Ties) {
  var series = Series<Int>.new(ties), values = List<Int>(), weights = List<Int>()
  for step in steps {
    match step {
      :push(value, weight) => {
        series.push(value, weight)
        values.push(value)
        weights.push(weight)
      }
      :set(pick, value) => if not values.is_empty() {
        position = Int(pick) % values.size
        series.set(position, value)
        values[position] = value
      }
      :set_weight(pick, weight) => if not values.is_empty() {
        position = Int(pick) % values.size
        series.set_weight(position, weight)
        weights[position] = weight
      }
    }

    expect_matches(series, values, weights)
  }
}

// A batch may start and stop anywhere in a group of 32, and fill none of them, one or two.
test "a batch gives the answers that single appends do, wherever it starts and stops" {
  ties = each(Ties.all)
  before = each(0, 1, 31, 32, 33)
  length = each(0, 1, 2, 30, 31, 32, 33, 65)
  is_weighted = each(false, true)
  var rng = random.new(3)
  values = List.filled_by(before + length, position => position / 2 + rng.below(6))
  weights = List.filled_by(values.size, n => if n < before or is_weighted { n * n - 9 } else { 1 })

  var singly = Series<Int>.new(ties), batched = Series<Int>.new(ties)
  for position, value in values { singly.push(value, weights[position]) }
  for position in 0..before { batched.push(values[position], weights[position]) }
  if is_weighted {
    batched.push_all_weighted(
      List.filled_by(length, n => (values[before + n], weights[before + n]))
    )
  } else {
    batched.push_all(values[before..])
  }

  expect batched.ties() == ties
  expect_matches(singly, values, weights)
  expect_matches(batched, values, weights)
}

test "any batches of texts" (first: List<(Text, Int)>, second: List<Text>, ties: Ties) {
  var series = Series<Text>.new(ties)
  series.push_all_weighted(first)
  series.push_all(second)
  expect_matches(
    series,
    first.map(item => item.0) + second,
    first.map(item => item.1) + List.filled(second.size, 1),
  )
}

test "a long series that's corrected as it grows" {
  var series = Series<Int>.new(each(Ties.all)), values = List<Int>(), weights = List<Int>()
  var rng = random.new(2)
  slope = each(-1, 1)
  for size in 1..=600 {
    value = slope * size / 2 + rng.below(6)
    series.push(value)
    values.push(value)
    weights.push(1)

    position = rng.below(size)
    values[position] += rng.below(41) - 20
    series.set(position, values[position])

    other = rng.below(size)
    weights[other] = rng.below(1000) - 500
    series.set_weight(other, weights[other])
    expect_matches_from(series, values, weights, rng.below(size))
  }

  expect_matches(series, values, weights)
}
