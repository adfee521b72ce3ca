// This file is only here for its proofs, and the package's users can't import it. Generic code is
// proved for the types that the package calls it with, so this calls it with several.
import ./record_highs { Direction, Level, Series, Ties }
import ./scan

// Stands for any arguments, apart from the values and the level.
pub data Arguments {
  ties: Ties,
  direction: Direction,
  position: Int,
  end: Int,
  n: Int,
  weight: Int,
}

// A call's own claims only cover the positions that its `require` lets in. This shows that those
// include every position that it should accept.
fn call_everything<T: Ordered + Owned + Copy>(
  edit series: Series<T>,
  values: List<T>,
  value: T,
  level: Level<T>?,
  arguments: Arguments,
) {
  claim never panics

  Arguments { ties, direction, position, end, n, weight } = arguments

  // This has the lemmas proved for each type too.
  proof if values.size > 0 and every item in values { item == item } {
    scan.records_beat_all_before(values, ties, direction, 0, 0)
    scan.window_records_beat_all_before(none, values, ties, direction, 0, 1, 0)
    scan.last_record_is_highest(none, values, ties, direction, 0, 1, 0)
  }

  _ = (series.get(position), series.get_weight(position), series.get_level(position))
  is_item = 0 <= position < series.size()
  past_end = if direction == :forward { series.size() } else { -1 }
  if is_item or position == past_end {
    ask_everything(series, position, n, direction, none, level)
    if min(position, past_end) <= end <= max(position, past_end) {
      ask_everything(series, position, n, direction, end, level)
      _ = records_in_two_parts(series, position, direction, end, none, level)
    }
  }

  if is_item {
    _ = (series.next_record(position, direction), series.reign(position, direction))
    series.set_weight(position, weight)
    series.set(position, value)
  }

  series.push(value, weight)
  _ = append_both_ways(series, values, [(value, weight)])
  _ = (Series<T>.new(ties), Series.of(values, ties), Level.of(value))
}

fn ask_everything<T: Ordered + Owned>(
  series: Series<T>,
  start: Int,
  n: Int,
  direction: Direction,
  end: Int?,
  level: Level<T>?,
) {
  proved require series.can_start(start, direction, end)
  claim never panics

  _ = (
    series.count(start, direction, end, level),
    series.total_weight(start, direction, end, level),
  )
  _ = (series.nth(start, n, direction, end, level), series.records(start, direction, end, level))
  _ = series.best(start, direction, end, level)
}

// Cuts a window in two, and gives the second part the best so far as its level. Together, the parts
// have exactly the whole window's records.
fn records_in_two_parts<T: Ordered + Owned>(
  series: Series<T>,
  start: Int,
  direction: Direction,
  cut: Int,
  end: Int?,
  level: Level<T>?,
) -> (List<Int>, List<Int>) {
  require series.can_start(start, direction, cut) and series.can_start(cut, direction, end)
  claim succeeds and result.0 + result.1 == series.scanned_window(start, direction, end, level)
  claim never panics

  proof scan.scan_is_cut(
    if level is some(given) { given.bar() } else { none },
    series.values(),
    series.ties(),
    direction,
    start,
    scan.items_until(start, end, series.size(), direction),
    (cut - start).abs(),
  )
  early = series.records(start, direction, cut, level)
  best = series.best(start, direction, cut, level)
    else return (early, series.records(cut, direction, end, level))
  best_so_far = Level.of(series.get(best) else panic("a record is an item"))
  (early, series.records(cut, direction, end, best_so_far))
}

// Appends a batch of each kind to one copy of a series, and the same items singly to another. The
// two then have the same items and tie policy, and each query's claims fix its answer by those.
fn append_both_ways<T: Ordered + Owned + Copy>(
  series: Series<T>,
  values: List<T>,
  items: List<(T, Int)>,
) -> (Series<T>, Series<T>) {
  claim fails == (values.any(value => value != value) or items.any(item => item.0 != item.0))
  claim if succeeds {
    identical(result.0.values(), result.1.values())
      and result.0.weights() == result.1.weights()
      and result.0.ties() == result.1.ties()
  }

  claim never panics

  var batched = series, singly = series
  batched.push_all(values)
  for done, value in values {
    invariant identical(singly.values(), series.values() + values[..done])
    invariant singly.weights() == series.weights() + values[..done].map(_ => 1)

    singly.push(value)
  }

  spec halfway = singly
  batched.push_all_weighted(items)
  for done, (value, weight) in items {
    invariant identical(singly.values(), halfway.values() + items[..done].map(item => item.0))
    invariant singly.weights() == halfway.weights() + items[..done].map(item => item.1)

    singly.push(value, weight)
  }

  (batched, singly)
}

pub fn with_ints(
  edit series: Series<Int>,
  values: List<Int>,
  value: Int,
  level: Level<Int>?,
  arguments: Arguments,
) {
  call_everything(edit series, values, value, level, arguments)
}

pub fn with_floats(
  edit series: Series<F64>,
  values: List<F64>,
  value: F64,
  level: Level<F64>?,
  arguments: Arguments,
) {
  call_everything(edit series, values, value, level, arguments)
}

pub fn with_texts(
  edit series: Series<Text>,
  values: List<Text>,
  value: Text,
  level: Level<Text>?,
  arguments: Arguments,
) {
  call_everything(edit series, values, value, level, arguments)
}
