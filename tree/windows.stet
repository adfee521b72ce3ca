// Answers for a scan that has an end or a level.
//
// Its records are those of a scan from its first record that goes as far as it can, apart from the
// ones after its last record. Those are just what a scan from that record finds, so no tally has to
// know about ends or levels.
//
// The functions that test for an end are inline, so that a query without one pays nothing for it.
part of tree

// The position of the first item from `start` on that beats a bar. From there on, a scan that began
// with that bar finds what one that started there would.
internal simd fn Tree.first_over(self, start: Size, bar: T, direction: Direction) -> Size? {
  proved require @ranks.is_valid() and start < @ranks.size
  claim is_first_beater(
    result,
    bar,
    @values(),
    @ranks.ties,
    direction,
    near(start, direction),
    @course(direction).end(),
  )
  claim steps.for_level(@ranks.top()).suffice()
  claim never panics
  claim terminates

  simd512.enable()
  proof ranking.sizes(@ranks)
  @prefetch(start)
  match direction {
    :forward => @ranks.first_over(start, bar, :forward)
    :backward => @ranks.first_over(start, bar, :backward)
  }
}

// The position of the last record of a scan from `first` that stops just before `end`.
internal simd fn Tree.best(self, first: Size, end: Int, direction: Direction) -> Size {
  proved require @ranks.is_valid() and @has_window(first, end, direction)
  claim stretches.is_last_record(
    @values(),
    @ranks.ties,
    direction,
    near(first, direction),
    near(end, direction),
    result,
  )
  claim steps.for_best(@ranks.top()).suffice()
  claim never panics
  claim terminates

  simd512.enable()
  last = end - direction.step
  @prefetch(first)
  @prefetch(last)
  match direction {
    :forward => @ranks.best(first, last, :forward)
    :backward => @ranks.best(first, last, :backward)
  }
}

internal inline fn Tree.count_until(self, first: Size, end: Int?, direction: Direction) -> Int {
  proved require @is_valid() and @has_window(first, end, direction)
  claim result == @found_until(first, end, direction).count
  claim steps.for_total(@ranks.top())
    .plus(steps.for_end(@ranks.top()).only_if(end is not none))
    .suffice()
  claim never panics
  claim terminates

  stop = end else return @count(first, direction)
  best = @best(first, stop, direction)
  proof totals.stops_after(@course(direction), near(first, direction), near(stop, direction), best)
  @count(first, direction) - @count(best, direction) + 1
}

internal inline fn Tree.weight_until(self, first: Size, end: Int?, direction: Direction) -> i128 {
  proved require @is_valid() and @has_window(first, end, direction)
  claim result == @found_until(first, end, direction).weight
  claim steps.for_total(@ranks.top())
    .plus(steps.for_end(@ranks.top()).only_if(end is not none))
    .suffice()
  claim never panics
  claim terminates

  stop = end else return @total_weight(first, direction)
  best = @best(first, stop, direction)
  proof ranking.sizes(@ranks)
  proof totals.stops_after(@course(direction), near(first, direction), near(stop, direction), best)
  @total_weight(first, direction) - @total_weight(best, direction) + @weights.get(best)
}

internal inline fn Tree.nth_until(
  self,
  first: Size,
  end: Int?,
  n: Size,
  direction: Direction,
) -> Int? {
  proved require @is_valid() and @has_window(first, end, direction)
  claim result == @course(direction).scanned_until(first, end).get(n)
  claim steps.for_nth(@ranks.top()).suffice()
  claim never panics
  claim terminates

  spec course = @course(direction)
  proof ranking.sizes(@ranks)
  proof matches_scan(self, first, direction)
  proof matches_window(self, first, end, direction)
  position = try @nth(first, n, direction, proof_only(course.scanned(first).get(n)))
  proof totals.count_decides(course, near(first, direction), n, position, course.stop(end))
  if is_before(position, end, direction) { position } else { none }
}

internal simd fn Tree.records_until(
  self,
  first: Size,
  end: Int,
  direction: Direction,
) -> List<Int> {
  proved require @is_valid() and @has_window(first, end, direction)
  claim result == @course(direction).scanned_until(first, end)
  claim steps.for_records(@ranks.top(), result.size).plus(steps.for_end(@ranks.top())).suffice()
  claim never panics
  claim terminates

  simd512.enable()
  @list_records(first, end, direction)
}

// Whether a scan gets to a position before it stops.
internal inline fn is_before(position: Int, end: Int?, direction: Direction) -> Bool {
  stop = end else return true
  if direction == :forward { position < stop } else { position > stop }
}
