// Finds a window's last record, without going through the others.
part of ranks

// An entry that may hold a window's last record.
type Candidate<T> { level: Int, entry: Size, value: read T }

// The position of the last record of a scan that sees the items from `first` to `last`.
//
// It climbs from both ends at once. On each level it takes in what the window has of the two groups
// at its edges, which leaves only whole groups between them for the next level.
internal inline fn Ranks.best(self, first: Size, last: Size, direction: Direction) -> Size {
  proved require @is_valid() and first < @size and last < @size
  proved require not precedes(last, first, direction)
  claim is_last_record(
    @entries(0),
    @ties,
    direction,
    near(first, direction),
    far(last, direction),
    result,
  )
  claim steps.for_best(@top()).suffice()
  claim never panics
  claim terminates

  var early = @best_in_group(0, first, last, direction)
  var early_group = lanes.group_of(first), late_group = lanes.group_of(last)
  if early_group == late_group { return early.entry }
  var late = @best_in_group(0, late_group * width + lanes.entry(direction), last, direction)
  for level in 1..@top() {
    if early_group + direction.step == late_group { break }
    (from, to) = (early_group + direction.step, late_group - direction.step)
    early = @better(early, @best_in_group(level, from, to, direction))
    (early_group, late_group) = (lanes.group_of(from), lanes.group_of(to))
    if early_group == late_group { break }
    late = @better(
      @best_in_group(level, late_group * width + lanes.entry(direction), to, direction),
      late,
    )
  }

  @best_item(@better(early, late), direction)
}

// The last record among a level's entries, for a scan from `first` that stops after `last`, or at
// the end of its group if that comes sooner.
inline fn Ranks.best_in_group(
  self,
  level: Int,
  first: Size,
  last: Size,
  direction: Direction,
) -> Candidate<T> {
  records = if level == 0 {
    @items_from(first, direction)
  } else {
    @records_from(level, first, direction)
  }

  number = lanes.group_of(first)
  entry = number * width + lanes.last(lanes.up_to(records, number, last, direction), direction)
  Candidate { level, entry, value: @value(level, entry) }
}

// The candidate for two stretches together, where a scan meets `early`'s first.
fn Ranks.better(self, early: Candidate<T>, late: Candidate<T>) -> Candidate<T> {
  if @beats(late.value, early.value) { late } else { early }
}

// The position of the last record among a candidate's items.
inline fn Ranks.best_item(self, candidate: Candidate<T>, direction: Direction) -> Size {
  var entry = candidate.entry
  for level in reverse 0..candidate.level {
    entry = entry * width + lanes.last(@records_of(level, entry, direction), direction)
  }

  entry
}
