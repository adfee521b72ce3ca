// Compares every answer with a scan's.
import random
import record_highs { Direction, Series, Ties }
import ./model

fn expect_matches_from<T: Ordered + Owned>(series: Series<T>, values: [T], start: Int) {
  for direction in Direction.all {
    records = model.scan(values, series.ties, start, direction)
    expect series.count(start, direction) == records.size
  }
}

fn expect_matches<T: Ordered + Owned>(series: Series<T>, values: [T]) {
  expect series.size() == values.size
  for position, value in values {
    expect series.get(position) == value
    expect_matches_from(series, values, position)
  }
}

test "every series of up to seven values out of three" {
  ties = each(Ties.all)
  for size in 0..=7 {
    for digits in 0..Int(3).pow(size) {
      values = List.filled_by(size, place => digits / Int(3).pow(place) % 3)
      expect_matches(Series.of(values, ties), values)
    }
  }
}

test "any Ints" (values: List<Int>, ties: Ties) { expect_matches(Series.of(values, ties), values) }

test "any texts" (values: List<Text>, ties: Ties) {
  expect_matches(Series.of(values, ties), values)
}

test "any tuples" (values: List<(Bool, u8)>, ties: Ties) {
  expect_matches(Series.of(values, ties), values)
}

// Random values set few records, so these drift up or down, with noise that makes dips and ties.
test "long series with many records" {
  ties = each(Ties.all)
  slope = each(-1, 0, 1)
  size = each(255, 256, 257, 1000)
  var rng = random.new(1)
  values = List.filled_by(size, position => slope * position / 2 + rng.below(6))
  expect_matches(Series.of(values, ties), values)
}

type Height = Int where 0 <= it <= 4  // With so few, there are many ties.
type Step = push(Height) | set(u8, Height)

test "after each of any appends and corrections" (steps: List<Step>, ties: Ties) {
  var series = Series<Int>.new(ties), values = List<Int>()
  for step in steps {
    match step {
      :push(value) => {
        series.push(value)
        values.push(value)
      }
      :set(pick, value) => if not values.is_empty() {
        position = Int(pick) % values.size
        series.set(position, value)
        values[position] = value
      }
    }

    expect_matches(series, values)
  }
}

test "a long series that's corrected as it grows" {
  var series = Series<Int>.new(each(Ties.all)), values = List<Int>(), rng = random.new(2)
  slope = each(-1, 1)
  for size in 1..=600 {
    value = slope * size / 2 + rng.below(6)
    series.push(value)
    values.push(value)

    position = rng.below(size)
    values[position] += rng.below(41) - 20
    series.set(position, values[position])
    expect_matches_from(series, values, rng.below(size))
  }

  expect_matches(series, values)
}
