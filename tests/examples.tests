// Cases that were worked out by hand.
import record_highs { Direction, Series, Ties, Unordered }

test "records are counted from the start, which is the first of them" {
  series = Series.of([3, 1, 4, 1, 5, 9, 2, 6])
  expect series.count(0) == 4 and series.count(1) == 4 and series.count(5) == 1
  expect series.count(7, :backward) == 2 and series.count(3, :backward) == 2
}

test "equal values are records only if ties are counted" {
  direction = each(Direction.all)
  expect Series.of([7, 7, 7, 7, 7]).count(2, direction) == 1
  expect Series.of([7, 7, 7, 7, 7], :counted).count(2, direction) == 3
}

test "an empty series has no records from either side" {
  series = Series<Int>.new()
  expect series.count(0) == 0 and series.count(series.size() - 1, :backward) == 0
  expect series.get(0) is none
}

test "a scan can start one step past the end that it's heading for, and no further" {
  series = Series.of([1, 2])
  expect series.count(2) == 0 and series.count(-1, :backward) == 0
  expect not series.can_start(3) and not series.can_start(-1)
  expect not series.can_start(2, :backward) and not series.can_start(-2, :backward)
}

test "infinities are ranked, and the two zeros tie" {
  values: List<F64> = [-F64.infinity(), -0.0, 0.0, F64.infinity()]
  expect Series.of(values).count(0) == 3 and Series.of(values, :counted).count(0) == 4
}

test "a NaN is refused, even inside another value" {
  var series = Series.of([1.0, 2.0], each(Ties.all))
  expect series.push(F64.nan()) fails Unordered {}
  expect series.size() == 2 and series.count(0) == 2
  expect Series.of([(1, 0.5), (2, F64.nan())]) fails Unordered {}
}

test "a correction can hide records, and reveal them again" {
  var series = Series.of([1, 2, 3, 4, 5])
  series.set(1, 9)
  expect series.count(0) == 2 and series.count(2) == 3 and series.count(4, :backward) == 2
  series.set(1, 0)
  expect series.count(0) == 4 and series.count(4, :backward) == 1
}

test "a correction to a NaN changes nothing" {
  var series = Series.of([1.0, 2.0, 3.0])
  expect series.set(1, F64.nan()) fails Unordered {}
  expect series.get(1) == 2.0 and series.count(0) == 3
}

test "only the records' weights are totaled" {
  var series = Series<Text>.new()
  for (name, weight) in [("fir", 100), ("ash", 20), ("oak", -3)] { series.push(name, weight) }
  expect series.total_weight(0) == 97 and series.total_weight(1) == 17
  expect series.total_weight(2, :backward) == -3 and series.total_weight(3) == 0

  series.set_weight(2, 4)
  series.set(1, "larch")
  expect series.total_weight(0) == 124
  expect series.get_weight(1) == 20 and series.get_weight(3) is none
}

test "a total is exact beyond the range of an Int" {
  weight = each(Int.min_value(), Int.max_value())
  var series = Series<Int>.new()
  for value in 0..100 { series.push(value, weight) }
  expect series.total_weight(0) == i128(weight) * 100
}

test "records are numbered from 0, in the order that the scan meets them" {
  series = Series.of([3, 1, 4, 1, 5, 9, 2, 6])
  expect series.nth(0, 0) == 0 and series.nth(0, 1) == 2 and series.nth(0, 3) == 5
  expect series.nth(7, 0, :backward) == 7 and series.nth(7, 1, :backward) == 5
  expect series.nth(0, each(4, -1, Int.max_value(), Int.min_value())) is none
  expect series.nth(8, 0) is none
}

test "an item reigns until something beats it, or the series ends" {
  series = Series.of([3, 1, 4, 1, 5, 9, 2, 6])
  expect series.reign(0) == 2 and series.next_record(0) == 2
  expect series.reign(5) == 3 and series.next_record(5) is none
  expect series.reign(7, :backward) == 2 and series.next_record(7, :backward) == 5
  expect series.reign(5, :backward) == 6 and series.next_record(5, :backward) is none
}

test "an equal value ends a reign only if ties are counted" {
  expect Series.of([5, 1, 5, 1]).reign(0) == 4
  expect Series.of([5, 1, 5, 1], :counted).reign(0) == 2
}

test "the records are listed in the order that the scan meets them" {
  series = Series.of([3, 1, 4, 1, 5, 9, 2, 6])
  expect series.records(0) == [0, 2, 4, 5] and series.records(7, :backward) == [7, 5]
  expect series.records(8).is_empty() and series.records(-1, :backward).is_empty()
}
