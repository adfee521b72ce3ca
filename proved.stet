// This file is only here for its proofs, and the package's users can't import it. Generic code is
// proved for the types that the package calls it with, so this calls it with several.
import ./record_highs { Direction, Level, Series, Ties }
import ./scan

// Stands for any arguments, apart from the values.
pub data Arguments {
  ties: Ties,
  direction: Direction,
  position: Int,
  end: Int,
  n: Int,
  weight: Int,
}

// A call's own claims only cover the positions that its `require` lets in. This shows that those
// include every position that it should accept.
fn call_everything<T: Ordered + Owned + Copy>(
  edit series: Series<T>,
  values: List<T>,
  value: T,
  arguments: Arguments,
) {
  claim never panics

  Arguments { ties, direction, position, end, n, weight } = arguments

  // This has the lemma proved for each type too.
  proof if values.size > 0 and every item in values { item == item } {
    scan.records_beat_all_before(values, ties, direction, 0, 0)
  }

  _ = (series.get(position), series.get_weight(position))
  is_item = 0 <= position < series.size()
  past_end = if direction == :forward { series.size() } else { -1 }
  if is_item or position == past_end {
    ask_everything(series, position, n, direction, none, value)
    if min(position, past_end) <= end <= max(position, past_end) {
      ask_everything(series, position, n, direction, end, value)
    }
  }

  if is_item {
    _ = (series.next_record(position, direction), series.reign(position, direction))
    series.set_weight(position, weight)
    series.set(position, value)
  }

  series.push(value, weight)
  _ = (Series<T>.new(ties), Series.of(values, ties))
}

fn ask_everything<T: Ordered + Owned>(
  series: Series<T>,
  start: Int,
  n: Int,
  direction: Direction,
  end: Int?,
  bar: T,
) {
  proved require series.can_start(start, direction, end)
  claim never panics

  level = if bar == bar { Level.of(bar) } else { none }
  _ = (
    series.count(start, direction, end, level),
    series.total_weight(start, direction, end, level),
  )
  _ = (series.nth(start, n, direction, end, level), series.records(start, direction, end, level))
  _ = series.best(start, direction, end, level)
}

pub fn with_ints(edit series: Series<Int>, values: List<Int>, value: Int, arguments: Arguments) {
  call_everything(edit series, values, value, arguments)
}

pub fn with_floats(edit series: Series<F64>, values: List<F64>, value: F64, arguments: Arguments) {
  call_everything(edit series, values, value, arguments)
}

pub fn with_texts(
  edit series: Series<Text>,
  values: List<Text>,
  value: Text,
  arguments: Arguments,
) {
  call_everything(edit series, values, value, arguments)
}
