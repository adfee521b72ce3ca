// Takes the level of each item in a series, for each kind of value, and compares the answers with
// those of a level made from the same value, and with a scan's.
import random
import record_highs { Direction, Level, Series, Ties }
import ./model

data Listing { name: Text, day: Int }

Listing is Ordered

type Ticker = distinct Text

// These aren't generic, so each only compiles if its level borrows from the series, or holds a
// plain value. A level that was made from a copy couldn't be returned.
fn float_level(series: Series<F64>, position: Int) -> Level<F64>? { series.get_level(position) }

fn text_level(series: Series<Text>, position: Int) -> Level<Text>? { series.get_level(position) }

fn list_level(series: Series<List<F64>>, position: Int) -> Level<List<F64>>? {
  series.get_level(position)
}

fn array_level(series: Series<[Int; 2]>, position: Int) -> Level<[Int; 2]>? {
  series.get_level(position)
}

fn listing_level(series: Series<Listing>, position: Int) -> Level<Listing>? {
  series.get_level(position)
}

fn ticker_level(series: Series<Ticker>, position: Int) -> Level<Ticker>? {
  series.get_level(position)
}

fn box_level(series: Series<Box<Text>>, position: Int) -> Level<Box<Text>>? {
  series.get_level(position)
}

// The series has values on three levels and in its tail, and the corrections move some between
// them. It rises gently, so that levels of different values have different records.
fn expect_levels_match<T: Ordered + Owned + Copy>(
  ties: Ties,
  value_of: fn(Int) -> T,
  level_of: fn(Series<T>, Int) -> Level<T>?,
) {
  var rng = random.new(1)
  var values = List.filled_by(100, position => value_of(position / 2 + rng.below(3)))
  var series = Series.of(values, ties)
  for position in 0..values.size by 9 {
    values[position] = value_of(position / 2 + rng.below(8))
    series.set(position, values[position])
  }

  for position in [Int.min_value(), -1, values.size, Int.max_value()] {
    expect level_of(series, position) is none
  }

  for position, value in values {
    taken = level_of(series, position) else panic("that position exists")
    for (start, direction) in [(0, Direction.forward), (position, Direction.backward)] {
      records = series.records(start, direction, level: taken)
      expect records == series.records(start, direction, level: Level.of(value))
      expect records == model.window(values, ties, start, direction, none, value)
    }
  }
}

test "a helper can return any item's level, and it gives the same answers as the item's value" {
  ties = each(Ties.all)
  expect_levels_match<F64>(ties, n => F64(n), float_level)
  expect_levels_match<Text>(ties, n => n.zero_pad(3), text_level)
  expect_levels_match<List<F64>>(ties, n => [F64(n / 4), F64(n % 4)], list_level)
  expect_levels_match<[Int; 2]>(ties, n => [n / 4, n % 4], array_level)
  expect_levels_match<Listing>(ties, n => Listing { name: n.zero_pad(3), day: 1 }, listing_level)
  expect_levels_match<Ticker>(ties, n => Ticker(n.zero_pad(3)), ticker_level)
  expect_levels_match<Box<Text>>(ties, n => Box.of(n.zero_pad(3)), box_level)
}
