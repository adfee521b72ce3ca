// Answers for a scan that sees only the items from `first` to `last`.
//
// Its records are those of a scan that goes on to the end, apart from the ones after its own last
// record. Those are just what a scan from that record finds, so no tally has to know about ends.
part of tree

// The position of the first item from `start` on that beats a bar. From there on, a scan that began
// with that bar finds what one that started there would.
internal simd fn Tree.first_over(self, start: Size, bar: T, direction: Direction) -> Size? {
  proved require @ranks.is_valid() and start < @ranks.size
  claim is_first_beater(
    result,
    bar,
    @values(),
    @ranks.ties,
    direction,
    near(start, direction),
    @course(direction).end(),
  )
  claim steps.for_level(@ranks.top()).suffice()
  claim never panics
  claim terminates

  simd512.enable()
  @prefetch(start)
  match direction {
    :forward => @ranks.first_over(start, bar, :forward)
    :backward => @ranks.first_over(start, bar, :backward)
  }
}

// The position of the last record of a scan that sees the items from `first` to `last`.
internal simd fn Tree.best(self, first: Size, last: Size, direction: Direction) -> Size {
  proved require @ranks.is_valid() and @has_window(first, last, direction)
  claim stretches.is_last_record(
    @values(),
    @ranks.ties,
    direction,
    near(first, direction),
    far(last, direction),
    result,
  )
  claim steps.for_best(@ranks.top()).suffice()
  claim never panics
  claim terminates

  simd512.enable()
  @prefetch(first)
  @prefetch(last)
  match direction {
    :forward => @ranks.best(first, last, :forward)
    :backward => @ranks.best(first, last, :backward)
  }
}

internal fn Tree.count_through(self, first: Size, last: Size, direction: Direction) -> Int {
  proved require @is_valid() and @has_window(first, last, direction)
  claim result == @found_through(first, last, direction).count
  claim steps.for_total(@ranks.top()).plus(@steps_to_stop(last, direction)).suffice()
  claim never panics
  claim terminates

  if @is_final(last, direction) { return @count(first, direction) }
  best = @best(first, last, direction)
  @count(first, direction) - @count(best, direction) + 1
}

internal fn Tree.weight_through(self, first: Size, last: Size, direction: Direction) -> i128 {
  proved require @is_valid() and @has_window(first, last, direction)
  claim result == @found_through(first, last, direction).weight
  claim steps.for_total(@ranks.top()).plus(@steps_to_stop(last, direction)).suffice()
  claim never panics
  claim terminates

  if @is_final(last, direction) { return @total_weight(first, direction) }
  best = @best(first, last, direction)
  @total_weight(first, direction) - @total_weight(best, direction) + @weights.get(best)
}

internal fn Tree.nth_through(self, first: Size, last: Size, n: Size, direction: Direction) -> Int? {
  proved require @is_valid() and @has_window(first, last, direction)
  claim result == @course(direction).scanned_through(first, last).get(n)
  claim steps.for_nth(@ranks.top()).suffice()
  claim never panics
  claim terminates

  position = try @nth(first, n, direction, proof_only(@course(direction).scanned(first).get(n)))
  if is_past(position, last, direction) { none } else { position }
}

// Whether this is the last item of the whole series, going that way.
fn Tree.is_final(self, position: Size, direction: Direction) -> Bool {
  position == if direction == :forward { @ranks.size - 1 } else { 0 }
}
