// Cases about batches that were worked out by hand.
import record_highs { Level, Series, Ties, Unordered }

fn topped_up() -> Series<Int> {
  var series = Series<Int>.new()
  for (value, weight) in [(3, 10), (1, 20), (4, 30)] { series.push(value, weight) }
  series.push_all_weighted([(1, 40), (5, 50), (9, 60), (2, 70), (6, 80)])
  series
}

test "a batch goes on the end, in the order given" {
  series = topped_up()
  expect series.size() == 8
  expect series.records(0) == [0, 2, 4, 5] and series.total_weight(0) == 150
  expect series.records(7, :backward) == [7, 5] and series.total_weight(7, :backward) == 140
  expect series.reign(2) == 2
}

test "batches, corrections and single appends can be mixed" {
  var series = topped_up()
  series.set(4, 10)
  series.push(11, 0)
  series.push_all_weighted([(11, 5), (12, -7)])
  expect series.records(0) == [0, 2, 4, 8, 10] and series.total_weight(0) == 83
  expect series.records(3, end: 10, level: Level.of(4)) == [4, 8]
  expect series.best(3, end: 10, level: Level.of(4)) == 8
}

fn with_tied_batches(ties: Ties) -> Series<Int> {
  var series = Series<Int>.new(ties)
  series.push_all([2, 7, 7])
  series.push_all([7, 8])
  series
}

test "a batch of values has weights of 1, and follows the series' tie policy" {
  (ignored, counted) = (with_tied_batches(:ignored), with_tied_batches(:counted))
  expect ignored.records(0) == [0, 1, 4] and ignored.total_weight(0) == 3
  expect counted.records(0) == [0, 1, 2, 3, 4] and counted.total_weight(0) == 5
}

test "an empty batch changes nothing" {
  var empty = Series<Int>.new(), pair = Series.of([5, 6])
  empty.push_all([])
  empty.push_all_weighted([])
  pair.push_all([])
  pair.push_all_weighted([])
  expect empty.size() == 0 and empty.records(0).is_empty()
  expect pair.size() == 2 and pair.records(0) == [0, 1]
}

test "a batch can have texts" {
  var series = Series<Text>.of(["fig", "apple"])
  series.push_all_weighted([("pear", 2), ("grape", 3), ("plum", 4)])
  expect series.records(0) == [0, 2, 4] and series.total_weight(0) == 7
}

test "a batch can have floats, and infinity among them" {
  var series = Series.of([1.5])
  series.push_all([0.5, 2.5, F64.infinity()])
  expect series.records(0) == [0, 2, 3]
}

test "a batch with a NaN anywhere in it changes nothing" {
  var series = Series.of([1.0, 2.0]), values = List.filled_by(100, n => F64(n))
  values[each(0, 50, 99)] = F64.nan()
  expect series.push_all(values) fails Unordered {}
  expect series.push_all_weighted(values.map(value => (value, 5))) fails Unordered {}
  expect series.size() == 2 and series.records(0) == [0, 1]
}

test "README.md's way finds the item that a batch was refused for" {
  var series = Series.of([1.0, 2.0])
  batch: List<F64> = [3.0, F64.nan(), 4.0]
  expect series.push_all(batch) fails Unordered {}
  expect series.size() == 2
  expect batch.find_where(value => value != value) == 1
}

test "a batch's weights can be as large or as small as an Int" {
  weight = each(Int.min_value(), Int.max_value())
  var series = Series.of([-1])
  series.push_all_weighted(List.filled_by(100, value => (value, weight)))
  expect series.total_weight(0) == i128(weight) * 100 + 1
}
