// Finds a window's first record and its last, without going through the others.
part of ranks

// The position of the first item from `start` on that beats a bar. Unlike `next_record`'s, this bar
// can be any value, so the horizons say nothing about it.
internal inline fn Ranks.first_over(self, start: Size, bar: T, direction: Direction) -> Size? {
  spec from = near(start, direction)

  proved require @is_valid() and start < @size
  claim is_first_beater(
    result,
    bar,
    @entries(0),
    @ties,
    direction,
    from,
    if direction == :forward { @size } else { 0 },
  )
  claim steps.for_level(@top()).suffice()
  claim never panics
  claim terminates

  if start >= @tail_start() {
    in_tail = @first_in_tail_over(lanes.lane_of(start), bar, direction)
    if in_tail is not none or direction == :forward { return in_tail }
    if @top() == 0 or not @beats(@highest(), bar) { return none }
    return @first_beater(@top(), 0, bar, direction, proof_only(from))
  }

  if @beats(@value(0, start), bar) { return start }
  var entry = start
  for level in 0..@top() {
    number = lanes.group_of(entry)
    if @beats(@value(level + 1, number), bar)
        and @next_beater(level, entry, bar, direction) is some(beater) {
      if level == 0 { return beater }
      return @first_beater(level, beater, bar, direction, proof_only(from))
    }

    entry = number
  }

  if direction == :forward { @first_in_tail_over(0, bar, :forward) } else { none }
}

// The position of the first item that beats a bar, from this lane of the tail to its edge.
inline fn Ranks.first_in_tail_over(self, start: Lane, bar: T, direction: Direction) -> Size? {
  values = @levels[0].values[..]
  beaters = where_beats(values, values.size - lanes.lane_of(@size), bar, @ties)
  ahead = beaters & ~lanes.before(start, direction)
  if ahead == 0 { none } else { @tail_start() + lanes.first(ahead, direction) }
}

// An entry that may hold a window's last record.
type Candidate<T> { level: Int, entry: Size, value: read T }

// The position of the last record of a scan that sees the items from `first` to `last`.
//
// It climbs from both ends at once. On each level it takes in what the window has of the two groups
// at its edges, which leaves only whole groups between them for the next level.
internal inline fn Ranks.best(self, first: Size, last: Size, direction: Direction) -> Size {
  proved require @is_valid() and first < @size and last < @size
  proved require not precedes(last, first, direction)
  claim is_last_record(
    @entries(0),
    @ties,
    direction,
    near(first, direction),
    far(last, direction),
    result,
  )
  claim steps.for_best(@top()).suffice()
  claim never panics
  claim terminates

  var early = @best_in_group(0, first, last, direction)
  var early_group = lanes.group_of(first), late_group = lanes.group_of(last)
  if early_group == late_group { return early.entry }
  var late = @best_in_group(0, late_group * width + lanes.entry(direction), last, direction)
  for level in 1..@top() {
    if early_group + direction.step == late_group { break }
    (from, to) = (early_group + direction.step, late_group - direction.step)
    early = @better(early, @best_in_group(level, from, to, direction))
    (early_group, late_group) = (lanes.group_of(from), lanes.group_of(to))
    if early_group == late_group { break }
    late = @better(
      @best_in_group(level, late_group * width + lanes.entry(direction), to, direction),
      late,
    )
  }

  @best_item(@better(early, late), direction)
}

// The last record among a level's entries, for a scan from `first` that stops after `last`, or at
// the end of its group if that comes sooner.
inline fn Ranks.best_in_group(
  self,
  level: Int,
  first: Size,
  last: Size,
  direction: Direction,
) -> Candidate<T> {
  records = if level == 0 {
    @items_from(first, direction)
  } else {
    @records_from(level, first, direction)
  }

  number = lanes.group_of(first)
  entry = number * width + lanes.last(lanes.up_to(records, number, last, direction), direction)
  Candidate { level, entry, value: @value(level, entry) }
}

// The candidate for two stretches together, where a scan meets `early`'s first.
fn Ranks.better(self, early: Candidate<T>, late: Candidate<T>) -> Candidate<T> {
  if @beats(late.value, early.value) { late } else { early }
}

// The position of the last record among a candidate's items.
inline fn Ranks.best_item(self, candidate: Candidate<T>, direction: Direction) -> Size {
  var entry = candidate.entry
  for level in reverse 0..candidate.level {
    entry = entry * width + lanes.last(@records_of(level, entry, direction), direction)
  }

  entry
}
