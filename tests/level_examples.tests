// Cases about the levels of a series' own items that were worked out by hand.
import record_highs { Level, Series }

// The best value before a day. These two mustn't be made generic, since that would let them return
// a level that an ordinary function can't.
fn best_text_before(series: Series<Text>, day: Int) -> Level<Text>? {
  Level<Text>.of(try series.get(try series.best(0, end: day)))
}

fn best_list_before(series: Series<List<Int>>, day: Int) -> Level<List<Int>>? {
  Level<List<Int>>.of(try series.get(try series.best(0, end: day)))
}

test "a helper can return the best text before a day as a level" {
  series = Series<Text>.of(["fig", "apple", "pear", "grape", "plum"])
  expect series.records(0, level: best_text_before(series, 0)) == [0, 2, 4]
  expect series.records(2, level: best_text_before(series, 2)) == [2, 4]
  expect series.records(3, level: best_text_before(series, 3)) == [4]
  expect series.records(5, level: best_text_before(series, 5)).is_empty()
}

test "or the best list" {
  series = Series<List<Int>>.of([[1, 2], [1], [1, 2, 0], [0, 9], [2]])
  expect series.records(2, level: best_list_before(series, 2)) == [2, 4]
  expect series.records(3, level: best_list_before(series, 3)) == [4]
}
