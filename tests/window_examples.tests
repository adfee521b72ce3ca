// Cases about windows that were worked out by hand.
import record_highs { Series, Ties }

fn series_a(ties: Ties = :ignored) -> Series<Int> {
  var series = Series<Int>.new(ties)
  for position, value in [3, 1, 4, 1, 5, 9, 2, 6] { series.push(value, 10 * (position + 1)) }
  series
}

test "a scan stops just before its end" {
  series = series_a()
  expect series.records(0, end: 5) == [0, 2, 4] and series.records(0, end: 6) == [0, 2, 4, 5]
  expect series.count(0, end: 5) == 3 and series.total_weight(0, end: 5) == 90
  expect series.nth(0, 2, end: 5) == 4 and series.nth(0, 3, end: 5) is none
  expect series.best(0, end: 5) == 4 and series.best(0) == 5
}

test "so does one that goes backward" {
  series = series_a()
  expect series.records(7, :backward, end: 5) == [7]
  expect series.records(7, :backward, end: 4) == [7, 5]
  expect series.total_weight(7, :backward, end: 4) == 140
}

test "an end that equals the start makes an empty window" {
  series = series_a()
  expect series.count(3, end: 3) == 0 and series.total_weight(3, end: 3) == 0
  expect series.best(3, end: 3) is none and series.nth(3, 0, end: 3) is none
}

test "the best of equal values is the first that's met, or the last if ties are counted" {
  values: List<Int> = [2, 7, 7, 1, 7, 8]
  (ignored, counted) = (Series.of(values), Series.of(values, :counted))
  expect ignored.best(0, end: 5) == 1 and counted.best(0, end: 5) == 4
  expect ignored.best(4, :backward, end: 0) == 4 and counted.best(4, :backward, end: 0) == 1
}

test "an end can be from the start to one step past the last item that way" {
  series = series_a()
  expect series.can_start(3, end: each(3, 8)) and not series.can_start(3, end: each(2, 9))
  expect series.can_start(3, :backward, end: each(3, -1))
  expect not series.can_start(3, :backward, end: each(4, -2))
}

test "an empty series has an empty window from either side" {
  series = Series<Int>.new()
  expect series.can_start(0, end: 0) and series.can_start(-1, :backward, end: -1)
  expect series.best(0, end: 0) is none and series.best(-1, :backward, end: -1) is none
  expect series.records(0, end: 0).is_empty() and series.records(-1, :backward, end: -1).is_empty()
}
