// The terms that claims about sets of lanes are written in, and how such a set is counted.
part of lanes

pub spec fn is_in(mask: Mask, lane: Int) -> Bool { has_bit32(mask, lane) }

// Whether a scan meets one lane, entry or position before another.
pub inline spec fn precedes(a: Int, b: Int, direction: Direction) -> Bool {
  if direction == :forward { a < b } else { a > b }
}

// How many of a set's lanes are below `end`.
pub spec fn ones_below(mask: Mask, end: Int) -> Int {
  decreases end

  if end <= 0 { 0 } else { ones_below(mask, end - 1) + Int(is_in(mask, end - 1)) }
}

proof fn count_below(mask: Mask, lane: Lane) {
  decreases lane
  claim (mask & (only(lane) - 1)).count_ones() == ones_below(mask, lane)

  if lane > 0 {
    count_below(mask, lane - 1)
    count_one_more(mask, lane - 1)
  }
}

proof fn count_one_more(mask: Mask, lane: Lane) {
  require lane < width - 1
  claim (mask & (only(lane + 1) - 1)).count_ones()
      == (mask & (only(lane) - 1)).count_ones() + Int(is_in(mask, lane)) by {
    cases lane
  }
}

pub proof fn count_all(mask: Mask) { claim mask.count_ones() == ones_below(mask, width) }

// The number of a set's lanes that a scan meets before this one.
pub proof fn count_before(mask: Mask, lane: Lane, direction: Direction) {
  claim (mask & before(lane, direction)).count_ones()
    == if direction == :forward {
      ones_below(mask, lane)
    } else {
      ones_below(mask, width) - ones_below(mask, lane + 1)
    }

  count_below(mask, lane)
  count_all(mask & before(lane, :backward))
  prove every end in 0..=width {
    ones_below(mask & before(lane, :backward), end)
      == if end > lane { ones_below(mask, end) - ones_below(mask, lane + 1) } else { 0 }
  }
}

pub proof fn same_lanes(a: Mask, b: Mask) {
  require every lane in 0..width { is_in(a, lane) == is_in(b, lane) }
  claim a == b by bits
}

proof fn ones_only_grow(mask: Mask, low: Int, high: Int) {
  require low <= high
  decreases high - low
  claim ones_below(mask, low) <= ones_below(mask, high)

  if low < high { ones_only_grow(mask, low, high - 1) }
}

// `nth` finds the one lane that has that many before it.
pub proof fn lane_is_nth(mask: Mask, lane: Lane, direction: Direction) {
  spec n = (mask & before(lane, direction)).count_ones()

  require is_in(mask, lane)

  claim n < mask.count_ones() and nth(mask, n, direction) == lane

  count_all(mask)
  count_before(mask, lane, direction)
  ones_only_grow(mask, 0, lane)
  ones_only_grow(mask, lane + 1, width)
  found = nth(mask, n, direction)
  count_before(mask, found, direction)
  if found < lane { ones_only_grow(mask, found + 1, lane) }
  if lane < found { ones_only_grow(mask, lane + 1, found) }
}

// Whether a set has every lane between its lowest and its highest.
pub spec fn is_run(mask: Mask) -> Bool {
  mask == 0 or every lane in first(mask, :forward)..last(mask, :forward) { is_in(mask, lane) }
}

pub proof fn run_is_range(run: Mask) {
  require is_run(run)
  claim every lane in 0..width {
    is_in(run, lane) == (run.trailing_zeros() <= lane < run.bit_width())
  }

  if run != 0 {
    prove run.trailing_zeros() == first(run, :forward)
      and run.bit_width() == last(run, :forward) + 1
  }
}

// Cutting a run in two leaves two runs.
pub proof fn run_is_split(run: Mask, others: Mask, direction: Direction) {
  spec late = past_all(run, others, direction)

  require is_run(run)

  claim is_run(late), is_run(run & ~late)
}

// How many lanes there are from a set's lowest to its highest.
pub spec fn span(mask: Mask) -> Int {
  opaque

  claim 0 <= result <= width and (result == 0) == (mask == 0)

  if mask == 0 { 0 } else { last(mask, :forward) - first(mask, :forward) + 1 }
}

// How many lanes a scan has left when it comes to the first in a set.
pub spec fn left_from(mask: Mask, direction: Direction) -> Int {
  opaque

  claim 0 <= result <= width and (result == 0) == (mask == 0)

  if mask == 0 { 0 } else { width - steps_to(first(mask, direction), direction) }
}

pub proof fn span_shrinks(mask: Mask, taken: Mask, direction: Direction) {
  require mask != 0, is_in(taken, last(mask, direction))
  claim 0 <= span(mask & ~taken) < span(mask)

  rest = mask & ~taken
  if rest != 0 {
    prove is_in(rest, first(rest, :forward)) and is_in(rest, last(rest, :forward))
  }
}

pub proof fn span_is_within(mask: Mask, bound: Lane, direction: Direction) {
  require every lane in 0..width {
    if is_in(mask, lane) { precedes(lane, bound, direction) }
  }

  claim span(mask) <= steps_to(bound, direction)
}

pub proof fn fewer_are_left(mask: Mask, direction: Direction) {
  require mask != 0
  claim left_from(mask & ~only(first(mask, direction)), direction) < left_from(mask, direction)

  rest = mask & ~only(first(mask, direction))
  if rest != 0 { prove is_in(rest, first(rest, direction)) }
}

pub proof fn left_after(mask: Mask, bound: Lane, direction: Direction) {
  require every lane in 0..width {
    if is_in(mask, lane) { precedes(bound, lane, direction) }
  }

  claim left_from(mask, direction) < width - steps_to(bound, direction)
}
