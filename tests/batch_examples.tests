// Cases about batches that were worked out by hand.
import record_highs { Series, Ties, Unordered }

fn with_tied_batches(ties: Ties) -> Series<Int> {
  var series = Series<Int>.new(ties)
  series.push_all([2, 7, 7])
  series.push_all([7, 8])
  series
}

test "a batch of values has weights of 1, and follows the series' tie policy" {
  (ignored, counted) = (with_tied_batches(:ignored), with_tied_batches(:counted))
  expect ignored.records(0) == [0, 1, 4] and ignored.total_weight(0) == 3
  expect counted.records(0) == [0, 1, 2, 3, 4] and counted.total_weight(0) == 5
}

test "an empty batch changes nothing" {
  var empty = Series<Int>.new(), pair = Series.of([5, 6])
  empty.push_all([])
  pair.push_all([])
  expect empty.size() == 0 and empty.records(0).is_empty()
  expect pair.size() == 2 and pair.records(0) == [0, 1]
}

test "a batch can have floats, and infinity among them" {
  var series = Series.of([1.5])
  series.push_all([0.5, 2.5, F64.infinity()])
  expect series.records(0) == [0, 2, 3]
}

test "a batch with a NaN anywhere in it changes nothing" {
  var series = Series.of([1.0, 2.0]), values = List.filled_by(100, n => F64(n))
  values[each(0, 50, 99)] = F64.nan()
  expect series.push_all(values) fails Unordered {}
  expect series.size() == 2 and series.records(0) == [0, 1]
}
