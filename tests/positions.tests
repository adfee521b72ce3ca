// A position that doesn't exist is the caller's mistake, so a call has to panic and not answer. The
// claims say nothing of those calls.
import record_highs { Direction, Series }
import sim
import tasks

type Call = set | set_weight | next_record | reign | count | total_weight | nth | records | best

// These take an end, and may start one step past the last item.
const scans: List<Call> = [:count, :total_weight, :nth, :records, :best]

fn make_call(take series: Series<Int>, call: Call, position: Int, direction: Direction, end: Int?) {
  match call {
    :set => series.set(position, 0)
    :set_weight => series.set_weight(position, 0)
    :next_record => _ = series.next_record(position, direction)
    :reign => _ = series.reign(position, direction)
    :count => _ = series.count(position, direction, end)
    :total_weight => _ = series.total_weight(position, direction, end)
    :nth => _ = series.nth(position, 0, direction, end)
    :records => _ = series.records(position, direction, end)
    :best => _ = series.best(position, direction, end)
  }
}

fn panics(size: Size, call: Call, position: Int, direction: Direction, end: Int? = none) -> Bool {
  sim.allow_panics(1)
  tasks.isolated(
    () => make_call(Series.of(List.filled(size, 7)), call, position, direction, end)
  ) catch tasks.StopReport(report) {
    return report.reason == :panic
  }

  false
}

test "a call panics exactly when it's given a position that it can't use" {
  size = each(0, 5, 32, 40)
  position = each(Int.min_value(), -2, -1, 0, size - 1, size, size + 1, Int.max_value())
  call = each(Call.all)
  direction = each(Direction.all)

  past_end = if direction == :forward { size } else { -1 }
  is_usable = 0 <= position < size or (scans.has(call) and position == past_end)
  expect panics(size, call, position, direction) == not is_usable
}

test "a query panics exactly when its start and end can't be used together" {
  start = each(-1, 3, 8)
  end = each(Int.min_value(), -2, -1, 2, 3, 4, 8, 9, Int.max_value())
  direction = each(Direction.all)

  is_usable = if direction == :forward { 0 <= start <= end <= 8 } else { -1 <= end <= start < 8 }
  expect Series.of(List.filled(8, 7)).can_start(start, direction, end) == is_usable
  expect panics(8, each(scans), start, direction, end) == not is_usable
}
