// Finds a window's first record and its last, without going through the others.
part of ranks

// The position of the first item from `start` on that beats a bar. Unlike `next_record`'s, this bar
// can be any value, so the horizons say nothing about it.
internal inline fn Ranks.first_over(self, start: Size, bar: T, direction: Direction) -> Size? {
  spec from = near(start, direction)

  proved require @is_valid() and start < @size
  claim is_first_beater(
    result,
    bar,
    @entries(0),
    @ties,
    direction,
    from,
    if direction == :forward { @size } else { 0 },
  )
  claim steps.for_level(@top()).suffice()
  claim never panics
  claim terminates

  proof sizes(self)
  if start >= @tail_start() {
    in_tail = @first_in_tail_over(lanes.lane_of(start), bar, direction)
    if in_tail is not none or direction == :forward { return in_tail }
    if @top() == 0 { return none }
    proof last_cut(self, @top(), 1)
    if not @beats(@highest(), bar) {
      proof pass_losers(self, bar, direction, from, @top(), 1, 0)
      return none
    }

    return @first_beater(@top(), 0, bar, direction, proof_only(from))
  }

  if @beats(@value(0, start), bar) { return start }
  var entry = start
  for level in 0..@top() {
    // Nothing beats the bar up to the end of this entry.
    invariant in_order(from, @cut(level, far(entry, direction)), direction)
      and none_beats(bar, @entries(0), @ties, from, @cut(level, far(entry, direction)))
    invariant Steps { searches: level, lookups: 2 * level + 2 }.suffice()
    invariant entry < @entries(level).size and (level > 0 or entry == start)

    number = lanes.group_of(entry)
    spec end = far(number, direction) * width
    proof peak_is_highest(self, level, number)
    peak_beats = @beats(@value(level + 1, number), bar)
    next = if peak_beats { @next_beater(level, entry, bar, direction) } else { none }
    prove is_first_beater(next, bar, @entries(level), @ties, direction, far(entry, direction), end)
    if next is some(beater) {
      if level == 0 { return beater }
      proof pass_losers(
        self,
        bar,
        direction,
        from,
        level,
        far(entry, direction),
        near(beater, direction),
      )
      return @first_beater(level, beater, bar, direction, proof_only(from))
    }

    proof pass_losers(self, bar, direction, from, level, far(entry, direction), end)
    entry = number
  }

  proof last_cut(self, @top(), 1)
  if direction == :forward { @first_in_tail_over(0, bar, :forward) } else { none }
}

// The position of the first item that beats a bar, from this lane of the tail to its edge.
inline fn Ranks.first_in_tail_over(self, start: Lane, bar: T, direction: Direction) -> Size? {
  spec from = near(@grouped() + start, direction)
  spec end = if direction == :forward { @size } else { @grouped() }

  proved require @is_valid() and from <= @size
  claim is_first_beater(result, bar, @entries(0), @ties, direction, from, end)
  claim Steps { searches: 1 }.suffice()
  claim never panics
  claim terminates

  proof sizes(self)
  proof tail_layout(self)
  values = @levels[0].values[..]
  beaters = where_beats(values, values.size - lanes.lane_of(@size), bar, @ties)
  ahead = beaters & ~lanes.before(start, direction)
  prove every position in 0..@entries(0).size {
    if is_within(position, from, end) {
      is_in(ahead, position - @grouped()) == scan.beats(@entries(0)[position], bar, @ties)
    }
  }

  if ahead == 0 { none } else { @tail_start() + lanes.first(ahead, direction) }
}

// An entry that may hold a window's last record.
type Candidate<T> { level: Int, entry: Size, value: read T }

// The position of the last record of a scan that sees the items from `first` to `last`.
//
// It climbs from both ends at once. On each level it takes in what the window has of the two groups
// at its edges, which leaves only whole groups between them for the next level.
internal inline fn Ranks.best(self, first: Size, last: Size, direction: Direction) -> Size {
  proved require @is_valid() and first < @size and last < @size
  proved require not precedes(last, first, direction)
  claim is_last_record(
    @entries(0),
    @ties,
    direction,
    near(first, direction),
    far(last, direction),
    result,
  )
  claim steps.for_best(@top()).suffice()
  claim never panics
  claim terminates

  proof sizes(self)
  spec start = near(first, direction)
  spec end = far(last, direction)
  var early = @best_in_group(0, first, last, direction)
  var early_group = lanes.group_of(first), late_group = lanes.group_of(last)
  if early_group == late_group {
    return @best_item(early, direction, proof_only(start), proof_only(end))
  }

  var late = @best_in_group(0, late_group * width + lanes.entry(direction), last, direction)

  // The two candidates have taken in the items outside these cuts.
  spec var early_end = far(early_group, direction) * width
  spec var late_start = near(late_group, direction) * width
  proof spans.lowest_cut(@grouped(), far(early_group, direction))
  for level in 1..@top() {
    invariant Steps { lookups: 6 * level + 58 }.suffice()
    invariant precedes(early_group, late_group, direction)
      and 0 <= early_group <= @entries(level).size
      and 0 <= late_group <= @entries(level).size
    invariant early_end == @cut(level, far(early_group, direction))
      and late_start == @cut(level, near(late_group, direction))
    invariant @holds_best(early, direction, start, early_end)
      and @holds_best(late, direction, late_start, end)

    if early_group + direction.step == late_group { break }
    (from, to) = (early_group + direction.step, late_group - direction.step)
    (early_group, late_group) = (lanes.group_of(from), lanes.group_of(to))
    proof level_sizes(self, level)
    spec passed = @cut(level, stop_in_group(from, to, direction))
    after_early = @best_in_group(level, from, to, direction)
    proof better_holds_best(self, early, after_early, direction, start, early_end, passed)
    early = @better(early, after_early)
    spec early_end = passed
    if early_group == late_group { break }

    spec reached = @cut(level, near(late_group, direction) * width)
    before_late = @best_in_group(level, late_group * width + lanes.entry(direction), to, direction)
    proof better_holds_best(self, before_late, late, direction, reached, late_start, end)
    late = @better(before_late, late)
    spec late_start = reached
  }

  prove early_end == late_start
  proof better_holds_best(self, early, late, direction, start, early_end, end)
  @best_item(@better(early, late), direction, proof_only(start), proof_only(end))
}

// The last record among a level's entries, for a scan from `first` that stops after `last`, or at
// the end of its group if that comes sooner.
inline fn Ranks.best_in_group(
  self,
  level: Int,
  first: Size,
  last: Size,
  direction: Direction,
) -> Candidate<T> {
  spec start = near(first, direction)
  spec end = stop_in_group(first, last, direction)

  proved require @is_valid() and not precedes(last, first, direction)
  proved require if level == 0 { first < @size } else { @has_entry(level, first) }
  claim @holds_best(result, direction, @edge(level, start), @edge(level, end))
    and result.level == level
  claim Steps { lookups: if level == 0 { width } else { 2 } }.suffice()
  claim never panics
  claim terminates

  records = if level == 0 {
    @items_from(first, direction)
  } else {
    @records_from(level, first, direction)
  }

  number = lanes.group_of(first)
  seen = lanes.up_to(records, number, last, direction)
  prove is_in(seen, first % width)
  entry = number * width + lanes.last(seen, direction)
  proof last_seen(seen, @entries(level), @ties, direction, start, end, number)
  candidate = Candidate { level, entry, value: @value(level, entry) }
  proof last_entry_holds_best(self, candidate, direction, start, end)
  candidate
}

// The candidate for two stretches together, where a scan meets `early`'s first.
fn Ranks.better(self, early: Candidate<T>, late: Candidate<T>) -> Candidate<T> {
  if @beats(late.value, early.value) { late } else { early }
}

// The position of the last record among a candidate's items.
inline fn Ranks.best_item(
  self,
  candidate: Candidate<T>,
  direction: Direction,
  start: ProofOnly<Int>,
  end: ProofOnly<Int>,
) -> Size {
  proved require @is_valid() and @holds_best(candidate, direction, start, end)
  claim is_last_record(@entries(0), @ties, direction, start, end, result)
  claim Steps { lookups: @top() }.suffice()
  claim never panics
  claim terminates

  var entry = candidate.entry
  for level in reverse 0..candidate.level {
    // Each entry on the way down could stand in for the candidate.
    invariant entry < @entries(level).size
      and @holds_best(@candidate_at(level, entry), direction, start, end)

    records = @records_of(level, entry, direction)
    proof group_has_record(self, records, level, entry, direction)
    within = entry * width + lanes.last(records, direction)
    proof last_record(
      records,
      @entries(level),
      @ties,
      direction,
      near(entry, direction) * width,
      entry,
    )
    proof best_is_within(
      self,
      @candidate_at(level + 1, entry),
      @candidate_at(level, within),
      direction,
      start,
      end,
    )
    entry = within
  }

  entry
}
