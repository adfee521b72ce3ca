// Cases about windows and levels that were worked out by hand.
import record_highs { Level, Series, Ties, Unordered }

fn series_a(ties: Ties = :ignored) -> Series<Int> {
  var series = Series<Int>.new(ties)
  for position, value in [3, 1, 4, 1, 5, 9, 2, 6] { series.push(value, 10 * (position + 1)) }
  series
}

test "a scan stops just before its end" {
  series = series_a()
  expect series.records(0, end: 5) == [0, 2, 4] and series.records(0, end: 6) == [0, 2, 4, 5]
  expect series.count(0, end: 5) == 3 and series.total_weight(0, end: 5) == 90
  expect series.nth(0, 2, end: 5) == 4 and series.nth(0, 3, end: 5) is none
  expect series.best(0, end: 5) == 4 and series.best(0) == 5
}

test "so does one that goes backward" {
  series = series_a()
  expect series.records(7, :backward, end: 5) == [7]
  expect series.records(7, :backward, end: 4) == [7, 5]
  expect series.total_weight(7, :backward, end: 4) == 140
}

test "an end that equals the start makes an empty window" {
  series = series_a()
  expect series.count(3, end: 3) == 0 and series.total_weight(3, end: 3) == 0
  expect series.best(3, end: 3) is none and series.nth(3, 0, end: 3) is none
}

test "the best of equal values is the first that's met, or the last if ties are counted" {
  values: List<Int> = [2, 7, 7, 1, 7, 8]
  (ignored, counted) = (Series.of(values), Series.of(values, :counted))
  expect ignored.best(0, end: 5) == 1 and counted.best(0, end: 5) == 4
  expect ignored.best(4, :backward, end: 0) == 4 and counted.best(4, :backward, end: 0) == 1
}

test "an end can be from the start to one step past the last item that way" {
  series = series_a()
  expect series.can_start(3, end: each(3, 8)) and not series.can_start(3, end: each(2, 9))
  expect series.can_start(3, :backward, end: each(3, -1))
  expect not series.can_start(3, :backward, end: each(4, -2))
}

test "an empty series has an empty window from either side" {
  series = Series<Int>.new()
  expect series.can_start(0, end: 0) and series.can_start(-1, :backward, end: -1)
  expect series.best(0, end: 0) is none and series.best(-1, :backward, end: -1) is none
  expect series.records(0, end: 0).is_empty() and series.records(-1, :backward, end: -1).is_empty()
}

test "an item has to beat the level, and one that equals it does only if ties are counted" {
  (ignored, counted) = (series_a(), series_a(:counted))
  (four, nine) = (Level.of(4), Level.of(9))
  expect ignored.records(0, level: four) == [4, 5] and counted.records(0, level: four) == [2, 4, 5]
  expect ignored.records(0, level: nine).is_empty() and ignored.best(0, level: nine) is none
  expect counted.records(0, level: nine) == [5] and counted.best(0, level: nine) == 5
}

test "a level isn't counted, weighed or numbered" {
  series = series_a()
  level = Level.of(3)
  expect series.records(0, end: 5, level: level) == [2, 4]
  expect series.count(0, end: 5, level: level) == 2
  expect series.total_weight(0, end: 5, level: level) == 80
  expect series.nth(0, 0, end: 5, level: level) == 2
  expect series.records(3, :backward, end: -1, level: Level.of(2)) == [2]
}

test "the best of one window can be the level of the next, before and after changes" {
  var series = series_a()
  expect series.best(0, end: 3) == 2
  expect series.records(3, level: Level.of(try series.get(2))) == [4, 5]

  series.set(1, 7)
  series.push(10, weight: 100)
  expect series.best(0, end: 3) == 1
  level = Level.of(7)
  expect series.records(3, level: level) == [5, 8] and series.total_weight(3, level: level) == 160
  expect series.total_weight(3, end: 8, level: level) == 60
}

test "minus infinity is a level like any other, and the two zeros tie" {
  values: List<F64> = [-F64.infinity(), 0.0, 1.5]
  series = Series.of(values)
  expect series.records(0) == [0, 1, 2]
  expect series.records(0, level: Level.of(-F64.infinity())) == [1, 2]
  expect series.records(0, level: Level.of(-0.0)) == [2]
  expect Series.of(values, :counted).records(0, level: Level.of(-0.0)) == [1, 2]
}

fn records_above(series: Series<F64>, start: Int, end: Int?, level: F64) -> List<Int> {
  series.records(start, end: end, level: Level.of(level))
}

test "a NaN is refused as a level, even for an empty window" {
  series = Series.of([-F64.infinity(), 0.0, 1.5])
  expect records_above(series, 0, none, F64.nan()) fails Unordered {}
  expect records_above(series, 1, 1, F64.nan()) fails Unordered {}
}

test "one text can be the level of many queries" {
  series = Series<Text>.of(["fig", "apple", "pear", "plum"])
  level = Level<Text>.of("grape")
  expect series.records(0, level: level) == [2, 3] and series.count(0, level: level) == 2
  expect series.best(3, :backward, level: level) == 3
}

test "a level keeps its value when the item that it came from is corrected" {
  var series = Series<Text>.of(["fig", "apple", "pear", "plum"])
  level = Level<Text>.of(try series.get(2))
  series.set(2, "date")
  expect series.records(0, level: level) == [3]
}

// This wouldn't compile if a query could fail.
fn count_without_failing(series: Series<F64>, end: Int) -> Int fails nothing {
  series.count(0, end: end)
}

test "a query without a level has no failure to handle" {
  expect count_without_failing(Series.of([1.0, 2.0, 3.0]), 2) == 2
}
