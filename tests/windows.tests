// Compares the answers about windows with a scan's.
import random
import record_highs { Direction, Level, Series, Ties }
import ./model

// A series, and the plain lists that it should agree with.
type Trial<T: Ordered + Owned + Copy> { series: Series<T>, values: List<T>, weights: List<Int> }

// The weights differ, so that a total of the wrong records is noticed.
fn Trial.of(values: [T], ties: Ties) -> Trial<T> {
  weights = List.filled_by(values.size, position => position * position - 7)
  var series = Series<T>.new(ties)
  for position, value in values { series.push(value, weights[position]) }
  Trial { series, values, weights }
}

fn Trial.expect_matches(self, start: Int, direction: Direction, end: Int?, bar: read T?) {
  records = model.window(@values, @series.ties(), start, direction, end, bar)
  level = if bar is some(value) { Level.of(value) } else { none }
  expect @series.records(start, direction, end, level) == records
  expect @series.count(start, direction, end, level) == records.size
  expect @series.total_weight(start, direction, end, level) == model.total_weight(@weights, records)
  expect @series.best(start, direction, end, level) == records.last()
  for n in [-1, 0, records.size / 2, records.size - 1, records.size] {
    expect @series.nth(start, n, direction, end, level) == records.get(n)
  }
}

// Tries a scan with no level, and with each of these.
fn Trial.expect_matches_over(self, start: Int, direction: Direction, end: Int?, levels: [T]) {
  @expect_matches(start, direction, end, none)
  for level in levels { @expect_matches(start, direction, end, level) }
}

// Tries the window between two cuts in both directions. Cut k is just before position k.
fn Trial.expect_matches_between(self, low: Int, high: Int, levels: [T]) {
  @expect_matches_over(low, :forward, high, levels)
  @expect_matches_over(high - 1, :backward, low - 1, levels)
}

fn Trial.expect_every_window_matches(self, levels: [T]) {
  for low in 0..=@values.size {
    for high in low..=@values.size { @expect_matches_between(low, high, levels) }
    @expect_matches_over(low, :forward, none, levels)
    @expect_matches_over(low - 1, :backward, none, levels)
  }
}

test "every window and level of every series of up to five values out of three" {
  set_time_limit(120s)
  ties = each(Ties.all)
  for size in 0..=5 {
    for digits in 0..Int(3).pow(size) {
      values = List.filled_by(size, place => digits / Int(3).pow(place) % 3)
      Trial.of(values, ties).expect_every_window_matches([-1, 0, 1, 2, 3])
    }
  }
}

// The slope is gentle, so that there are ties.
fn drifting(size: Size, slope: Int, edit rng: random.Rng) -> List<Int> {
  List.filled_by(size, position => slope * position / 4 + rng.below(6))
}

test "every window of three groups and a tail" {
  set_time_limit(120s)
  var rng = random.new(1)
  values = drifting(100, each(-1, 0, 1), edit rng)
  Trial.of(values, each(Ties.all)).expect_every_window_matches([values[50], values[98]])
}

test "windows that end at or beside the edges of groups, on three levels" {
  set_time_limit(120s)
  var rng = random.new(2)
  size = each(3104, 3110)
  values = drifting(size, each(-1, 0, 1), edit rng)
  trial = Trial.of(values, each(Ties.all))
  cuts = [0, 1, 32, 33, 992, 1023, 1024, 1025, 1056, 2047, 2048, 2080, 3071, 3072, 3103, 3104, size]
  for index, low in cuts {
    for high in cuts[index..] {
      trial.expect_matches_between(low, high, [values[rng.below(size)], values[size - 1]])
    }
  }
}

test "any window of any texts, over any level" (
  values: List<Text>,
  ties: Ties,
  a: u8,
  b: u8,
  level: Text,
) {
  cuts = [Int(a) % (values.size + 1), Int(b) % (values.size + 1)].sorted()
  Trial.of(values, ties).expect_matches_between(cuts[0], cuts[1], values + [level])
}
