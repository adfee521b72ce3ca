// A position that doesn't exist is the caller's mistake, so a call has to panic and not answer. The
// claims say nothing of those calls.
import record_highs { Direction, Series }
import sim
import tasks

type Call = set | set_weight | next_record | reign | count | total_weight | nth | records

fn make_call(take series: Series<Int>, call: Call, position: Int, direction: Direction) {
  match call {
    :set => series.set(position, 0)
    :set_weight => series.set_weight(position, 0)
    :next_record => _ = series.next_record(position, direction)
    :reign => _ = series.reign(position, direction)
    :count => _ = series.count(position, direction)
    :total_weight => _ = series.total_weight(position, direction)
    :nth => _ = series.nth(position, 0, direction)
    :records => _ = series.records(position, direction)
  }
}

fn panics(size: Size, call: Call, position: Int, direction: Direction) -> Bool {
  sim.allow_panics(1)
  tasks.isolated(
    () => make_call(Series.of(List.filled(size, 7)), call, position, direction)
  ) catch tasks.StopReport(report) {
    return report.reason == :panic
  }

  false
}

test "a call panics exactly when it's given a position that it can't use" {
  size = each(0, 5, 32, 40)
  position = each(Int.min_value(), -2, -1, 0, size - 1, size, size + 1, Int.max_value())
  call = each(Call.all)
  direction = each(Direction.all)

  past_end = if direction == :forward { size } else { -1 }
  may_start_past_end = call is :count | :total_weight | :nth | :records
  is_usable = 0 <= position < size or (may_start_past_end and position == past_end)
  expect panics(size, call, position, direction) == not is_usable
}
