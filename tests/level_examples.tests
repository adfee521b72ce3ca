// Cases about the levels of a series' own items that were worked out by hand.
import record_highs { Level, Series }

// The best value before a day. These two mustn't be made generic, since that would let them return
// a level that an ordinary function can't.
fn best_text_before(series: Series<Text>, day: Int) -> Level<Text>? {
  series.get_level(try series.best(0, end: day))
}

fn best_list_before(series: Series<List<Int>>, day: Int) -> Level<List<Int>>? {
  series.get_level(try series.best(0, end: day))
}

test "a helper can return the best text before a day as a level" {
  series = Series<Text>.of(["fig", "apple", "pear", "grape", "plum"])
  expect series.records(0, level: best_text_before(series, 0)) == [0, 2, 4]
  expect series.records(2, level: best_text_before(series, 2)) == [2, 4]
  expect series.records(3, level: best_text_before(series, 3)) == [4]
  expect series.records(5, level: best_text_before(series, 5)).is_empty()
}

test "or the best list" {
  series = Series<List<Int>>.of([[1, 2], [1], [1, 2, 0], [0, 9], [2]])
  expect series.records(2, level: best_list_before(series, 2)) == [2, 4]
  expect series.records(3, level: best_list_before(series, 3)) == [4]
}

test "an item that equals a position's level is a record only if ties are counted" {
  values: List<Text> = ["pear", "fig", "pear", "plum"]
  (ignored, counted) = (Series.of(values), Series.of(values, :counted))
  expect ignored.records(1, level: ignored.get_level(0)) == [3]
  expect ignored.records(2, :backward, level: ignored.get_level(2)).is_empty()
  expect counted.records(1, level: counted.get_level(0)) == [2, 3]
  expect counted.records(2, :backward, level: counted.get_level(2)) == [2, 0]
}

test "a position that doesn't exist has no level" {
  series = Series.of([1.5, 0.5, 2.5])
  expect series.get_level(each(-1, 3)) is none and Series<F64>.new().get_level(0) is none
  expect series.records(1, level: series.get_level(0)) == [2]
}

test "a number's level is a copy, so the series can change while it's in use" {
  var series = Series.of([1.5, 0.5, 2.5, 3.5])
  level = series.get_level(2)
  series.set(2, 1.0)
  expect series.records(0, level: level) == [3]
}
