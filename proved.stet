// This file is only here for its proofs, and the package's users can't import it. Generic code is
// proved for the types that the package calls it with, so this calls it with several.
import ./record_highs { Direction, Series, Ties }
import ./scan

fn call_everything<T: Ordered + Owned + Copy>(
  values: List<T>,
  value: T,
  ties: Ties,
  direction: Direction,
) {
  // This has the lemma proved for each type too.
  proof if values.size > 0 and every item in values { item == item } {
    scan.records_beat_all_before(values, ties, direction, 0, 0)
  }

  var series = Series.of(values, ties)
  series.push(value)
  series.set(0, value)
  series.set_weight(0, 1)
  _ = (series.get(0), series.get_weight(0))
  _ = (series.count(0, direction), series.total_weight(0, direction), series.nth(0, 1, direction))
  _ = (series.reign(0, direction), series.records(0, direction))
}

pub fn with_ints(values: List<Int>, value: Int, ties: Ties, direction: Direction) {
  call_everything(values, value, ties, direction)
}

pub fn with_floats(values: List<F64>, value: F64, ties: Ties, direction: Direction) {
  call_everything(values, value, ties, direction)
}

pub fn with_texts(values: List<Text>, value: Text, ties: Ties, direction: Direction) {
  call_everything(values, value, ties, direction)
}
