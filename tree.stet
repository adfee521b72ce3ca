// The items and their summaries, and the calls that need more than one of those parts.
//
// A query climbs from its start, and on each level takes in the rest of the group that it's in. A
// bar is the best value so far. If the bar is the value of the entry that the scan is leaving, that
// entry's tally has the answer. Otherwise the scan goes down into the next entry that beats the
// bar.
//
// Each call is a `simd fn`, so that the helpers which are inlined into it get vector instructions.
// A query passes its direction on as a literal, which gives it a copy of the code for each.

part tree/windows
part proofs/tree

import cpu/simd512
import ./lanes { Mask, is_in, width }
import ./proofs/spans
import ./proofs/stretches { far, in_order, is_first_beater, is_highest, is_within, near }
import ./proofs/totals { Course, Total }
import ./ranks as ranking { Ranks }
import ./record_highs { Direction, Ties }
import ./scan
import ./steps { Steps, descents }
import ./tallies { Correction, Measure, Tallies, Tally, arrives, has_bar, is_small }
import ./weights { Weights }

pub type Tree<T: Ordered + Owned> {
  pub readonly ranks: Ranks<T>,
  pub readonly weights: Weights,
  tallies: Tallies,
}

internal fn Tree.new(ties: Ties) -> Tree<T> {
  claim result.is_valid() and result.ranks.size == 0 and result.ranks.ties == ties

  ranks = Ranks<T>.new(ties)
  Tree { ranks, weights: Weights.ones(0), tallies: Tallies.new() }
}

// Each weight is 1.
internal fn Tree.of(take values: List<T>, ties: Ties) -> Tree<T> {
  proved require stretches.has_no_nan(values)
  claim result.is_valid() and result.ranks.ties == ties and identical(result.values(), old values)
  claim result.ranks.size == values.size
    and every position in 0..values.size { result.weights.at(position) == 1 }
  claim if succeeds {
    steps.for_new_group(values.size.bit_width().ceil_div(5))
      .times(values.size / width)
      .plus(Steps { lookups: width })
      .suffice()
  }

  claim never panics
  claim terminates

  // Without some room to spare, the first few appends would double the memory.
  spare = values.size / 16
  var tree = Tree {
    ranks: Ranks<T>.new(ties),
    weights: Weights.ones(values.size, spare),
    tallies: Tallies.new(),
  }

  spec height = values.size.bit_width().ceil_div(5)
  spec ones = tree.weights
  proof ranking.sizes(tree.ranks)
  tree.ranks.reserve(values.size + spare)
  for position, value in take values {
    invariant steps.for_new_group(height).times(position / width).suffice()
    invariant tree.ranks.is_ranked()
      and tree.tallies.are_valid(tree.ranks, ones)
      and identical(tree.weights, ones)
    invariant tree.ranks.size == position < tree.ranks.grouped() + width
      and tree.ranks.tail_records == 0
    invariant tree.ranks.ties == ties and identical(tree.values(), (old values)[..position])

    spec was = tree
    proof ranking.sizes(tree.ranks)
    tree.ranks.push_unranked(value)
    proof tail_is_extended(was, tree, (old values)[position])
    if lanes.lane_of(tree.ranks.size) == 0 {
      tree.close_tail()
      proof shorter_is_lower(tree, (old values).size)
    }
  }

  proof ranking.sizes(tree.ranks)
  tree.ranks.rank_tail()
  tree
}

internal inline fn Tree.push(edit self, take value: T, weight: Int) {
  proved require @is_valid() and value == value
  claim @is_valid() and @ranks.ties == old @ranks.ties and @ranks.size == old @ranks.size + 1
  claim identical(@values(), old @values() + [old value])
  claim every position in 0..@ranks.size {
    @weights.at(position)
      == if position == old @ranks.size { weight } else { (old @weights).at(position) }
  }

  claim Steps { lookups: 2 }.plus(
    if @ranks.size % width == 0 { steps.for_new_group(@ranks.top()) } else { Steps {} }
  ).suffice()
  claim never panics
  claim terminates

  spec was = self
  proof ranking.sizes(@ranks)
  @weights.push(@ranks.size, weight)
  @ranks.push(value)
  proof tail_is_extended(was, self, old value)
  if lanes.lane_of(@ranks.size) == 0 { @close_tail() }
}

simd fn Tree.close_tail(edit self) {
  proved require @ranks.is_ranked() and @ranks.size == @ranks.grouped() + width
  proved require @tallies.are_valid(@ranks, @weights) and @weights.capacity() >= @ranks.size
  claim @ranks.is_valid()
    and @tallies.are_valid(@ranks, @weights)
    and identical(@weights, old @weights)
  claim @ranks.size == @ranks.grouped() == old @ranks.size and @ranks.tail_records == 0
  claim @ranks.ties == old @ranks.ties and identical(@values(), old @values())
  claim steps.for_new_group(@ranks.top()).suffice()
  claim never panics
  claim terminates

  simd512.enable()
  spec was = @ranks
  changed_level = @ranks.close_tail()
  @tallies.add_group(@ranks, @weights, changed_level, proof_only(was))
}

internal simd fn Tree.set(edit self, position: Size, take value: T) {
  proved require @is_valid() and position < @ranks.size and value == value
  claim @is_valid() and @ranks.has_shape_of(old @ranks) and identical(@weights, old @weights)
  claim position < (old @values()).size
    and identical(@values(), (old @values()).with_item_at(position, old value))
  claim steps.for_correction(@ranks.top()).suffice()
  claim never panics
  claim terminates

  simd512.enable()
  spec was = self
  proof ranking.sizes(@ranks)
  if position >= @ranks.tail_start() {
    _ = @ranks.set(position, value)
    proof tail_is_corrected(was, self, position)
    return
  }

  group = lanes.group_of(position)
  @prefetch(position)
  @weights.prefetch(group)
  old_records = [@ranks.records_of(0, group, :forward), @ranks.records_of(0, group, :backward)]
  (old_value, changed_level) = @ranks.set(position, value)
  prove @corrects(was, position) and @ranks.grouped() == was.ranks.grouped()
  new_value = @ranks.value(0, position)
  correction = if old_value < new_value {
    Correction { position, low: old_value, high: new_value, changed_level }
  } else {
    Correction { position, low: new_value, high: old_value, changed_level }
  }

  proof group_is_corrected(was, self, correction)
  @tallies.correct_value(
    @ranks,
    @weights,
    correction,
    old_records[0],
    :forward,
    proof_only(was.course(:forward)),
  )
  @tallies.correct_value(
    @ranks,
    @weights,
    correction,
    old_records[1],
    :backward,
    proof_only(was.course(:backward)),
  )
}

internal simd fn Tree.set_weight(edit self, position: Size, weight: Int) {
  proved require @is_valid() and position < @ranks.size
  claim @is_valid() and identical(@ranks, old @ranks)
  claim every other in 0..@ranks.size {
    @weights.at(other) == if other == position { weight } else { (old @weights).at(other) }
  }

  claim steps.for_weight_correction(@ranks.top()).suffice()
  claim never panics
  claim terminates

  simd512.enable()
  spec was = self
  proof ranking.sizes(@ranks)
  @prefetch(position)
  difference = Tally { weight: i128(weight) - @weights.get(position) }
  @weights.set(position, weight)
  prove @corrects(was, position)
  if position >= @ranks.tail_start() {
    proof tail_is_corrected(was, self, position)
    return
  }

  spec value = @values()[position]
  proof group_is_corrected(was, self, Correction {
    position,
    low: value,
    high: value,
    changed_level: 0,
  })

  @tallies.correct_weight(
    @ranks,
    @weights,
    position,
    difference,
    :forward,
    proof_only(was.course(:forward)),
  )
  @tallies.correct_weight(
    @ranks,
    @weights,
    position,
    difference,
    :backward,
    proof_only(was.course(:backward)),
  )
}

internal simd fn Tree.count(self, start: Size, direction: Direction) -> Int {
  proved require @is_valid() and start < @ranks.size
  claim result == @found_from(start, direction).count
  claim steps.for_total(@ranks.top()).suffice()
  claim never panics
  claim terminates

  simd512.enable()
  @prefetch(start)
  match direction {
    :forward => @sum(start, :forward, :count).count
    :backward => @sum(start, :backward, :count).count
  }
}

internal simd fn Tree.total_weight(self, start: Size, direction: Direction) -> i128 {
  proved require @is_valid() and start < @ranks.size
  claim result == @found_from(start, direction).weight
  claim steps.for_total(@ranks.top()).suffice()
  claim never panics
  claim terminates

  simd512.enable()
  @prefetch(start)
  @weights.prefetch(lanes.group_of(start))
  match direction {
    :forward => @sum(start, :forward, :weight).weight
    :backward => @sum(start, :backward, :weight).weight
  }
}

// A Size has at most 57 bits, and each level takes five of them.
const max_levels = 12

// A scan comes to a group of items with this bar, which the group's peak beats.
type Arrival<T> { group: Size, bar: read T }

// Adds up the records that a scan from this item finds.
inline fn Tree.sum(self, first: Size, direction: Direction, measure: Measure) -> Tally {
  proved require @is_valid() and first < @ranks.size
  claim result.measures(@found_from(first, direction), measure)
  claim steps.for_total(@ranks.top()).suffice()
  claim never panics
  claim terminates

  proof ranking.sizes(@ranks)
  var in_tail = Tally {}, start = first
  if first >= @ranks.tail_start() {
    records = @ranks.tail_records_from(lanes.lane_of(first), direction)
    proof first_group(self, direction, first, records)
    in_tail = tallies.of_items(@weights, lanes.group_of(first), records, measure)
    start = @record_after(lanes.group_of(first), records, direction, proof_only(first))
      else return in_tail
    proof totals.through_record(
      @course(direction),
      near(first, direction),
      start,
      @course(direction).end(),
    )
  }

  in_tail.plus(@climb(start, direction, measure))
}

// The same, from an item that's in a group.
inline fn Tree.climb(self, start: Size, direction: Direction, measure: Measure) -> Tally {
  spec course = @course(direction)
  spec from = near(start, direction)
  spec grouped = @ranks.grouped()

  proved require @is_valid() and start < grouped
  claim result.measures(@found_from(start, direction), measure)
  claim Steps {
    searches: descents(@ranks.top()) + @ranks.top(),
    tally_reads: descents(@ranks.top()) + 1,
    lookups: 3 * @ranks.top() + 1,
  }.suffice()

  claim never panics
  claim terminates

  proof ranking.sizes(@ranks)
  proof ranking.height(@ranks)

  // In a long series, each group of items is a wait for memory. So the climb only notes the groups
  // that it leads to and starts to load them, and they're all read afterward.
  var entry = lanes.group_of(start), bar = @first_bar(start, direction), total = Tally {}
  var arrivals = [Arrival { group: 0, bar: @ranks.highest() }; max_levels], arrived = 0
  leaves_at_peak = bar is none and @ranks.top() > 1
  @prefetch_next(entry, leaves_at_peak, direction, measure)

  // What's left to read is the first group, its tally, and the arrivals, which `owed` adds up.
  spec in_first = course.total(from, @leaving(1, start / width, direction))
  spec after_first = if leaves_at_peak {
    tallies.true_tally(course, grouped, 1, start / width)
  } else {
    Total {}
  }

  spec var owed = [Total {}][..]
  for level in 1..@ranks.top() {
    invariant Steps {
      searches: descents(level) + level - 1 - arrived,
      tally_reads: descents(level) - arrived,
      lookups: 3 * level - 2 - 2 * arrived,
    }.suffice()

    invariant @leaves_with(bar, level, entry, direction, from)
    invariant level > 1
      or (entry == start / width and leaves_at_peak == (bar is none and @ranks.top() > 1))
    invariant 0 <= arrived < level
      and owed.size == arrived + 1
      and is_small(owed[arrived], 2 * arrived)
    invariant @are_owed(arrivals[..arrived], owed, direction, from)
    invariant total.measures(
      course.total(from, @leaving(level, entry, direction))
        .minus(in_first)
        .minus(owed[arrived])
        .minus(if level > 1 { after_first } else { Total {} }),
      measure,
    )

    proof can_climb(self, level, entry)
    proof spans.group_cuts(grouped, level, entry / width)
    proof steps.next_level(level, @ranks.top())
    if bar is some(value) {
      if @next_beater(level, entry, value, direction, proof_only(from)) is some(beater) {
        proof tallies.tally_is_right(@tallies, @ranks, course, level, beater)
        (group, later) = @tallies.descend(
          @ranks,
          level,
          beater,
          value,
          direction,
          measure,
          proof_only(course),
          proof_only(from),
        )
        total = total.plus(later)
        @ranks.prefetch(0, group)
        @prefetch_tallies(group, direction, measure)
        spec earlier = arrivals[..arrived]
        arrivals[arrived] = Arrival { group, bar: value }
        proof one_more_is_owed(self, earlier, arrivals[..arrived + 1], owed, direction, from)
        spec owed = owed + [owed[arrived].plus(@owed_from(group, direction, from))]
        arrived += 1

        // The beater would give the same answer, but this needn't wait for it to be found.
        bar = @bar_over(
          value,
          level,
          entry + direction.step,
          direction,
          proof_only(from),
          proof_only(beater),
        )
      }
    } else {
      proof tallies.tally_is_right(@tallies, @ranks, course, level, entry)
      proof tallies.tally_applies(@ranks, course, from, level, entry)
      if level > 1 {
        total = total.plus(@tallies.after(level, entry, direction, measure))
      }

      bar = @bar_after(level, entry, direction, proof_only(from))
    }

    entry = lanes.group_of(entry)
  }

  proof leaves_the_top(self, direction, from)
  total = total.plus(@sum_of_tail(bar, direction, measure, proof_only(from)))
  total = total.plus(@sum_of_first_group(start, leaves_at_peak, direction, measure))
  total.plus(
    @sum_of_arrivals(arrivals[..arrived], direction, measure, proof_only(from), proof_only(owed))
  )
}

// Starts to load what's likely to be read after the group of items that a scan starts in.
inline fn Tree.prefetch_next(
  self,
  group: Size,
  leaves_at_peak: Bool,
  direction: Direction,
  measure: Measure,
) {
  proved require @is_valid()
    and group < @ranks.entries(1).size
    and (@ranks.top() > 1 or not leaves_at_peak)
  claim Steps {}.suffice()
  claim never panics
  claim terminates

  proof ranking.sizes(@ranks)
  if leaves_at_peak {
    @prefetch_tallies(group, direction, measure)
  } else if @is_long() and group > 0 {
    // The next record is likelier to be in the next group than in any other.
    @ranks.prefetch(0, group + direction.step)
    @prefetch_tallies(group + direction.step, direction, measure)
  }
}

// The records that are left for a scan that leaves the top entry with this bar.
inline fn Tree.sum_of_tail(
  self,
  bar: read T?,
  direction: Direction,
  measure: Measure,
  start: ProofOnly<Int>,
) -> Tally {
  spec course = @course(direction)

  proved require @is_valid()
    and @ranks.top() > 0
    and @leaves_with(bar, @ranks.top(), 0, direction, start)
  claim result.measures(
    course.between(start, @leaving(@ranks.top(), 0, direction), course.end()),
    measure,
  )
  claim Steps { searches: 1, lookups: 1 }.suffice()
  claim never panics
  claim terminates

  proof leaves_the_top(self, direction, start)
  if direction == :backward { return Tally {} }
  items = @tail_records(bar, start)
  if items == 0 {
    Tally {}
  } else {
    tallies.of_items(@weights, lanes.group_of(@ranks.size), items, measure)
  }
}

// The records in the group of items that a scan starts in, and if it meets their peak, that group's
// tally too.
inline fn Tree.sum_of_first_group(
  self,
  start: Size,
  with_tally: Bool,
  direction: Direction,
  measure: Measure,
) -> Tally {
  spec course = @course(direction)
  spec tally = if with_tally {
    tallies.true_tally(course, @ranks.grouped(), 1, start / width)
  } else {
    Total {}
  }

  proved require @is_valid() and start < @ranks.grouped() and (@ranks.top() > 1 or not with_tally)
  claim result.measures(
    course.total(near(start, direction), @leaving(1, start / width, direction)).plus(tally),
    measure,
  )
  claim Steps { tally_reads: 1, lookups: 2 }.suffice()
  claim never panics
  claim terminates

  proof ranking.sizes(@ranks)
  group = lanes.group_of(start)
  records = @ranks.records_from(0, start, direction)
  proof first_group(self, direction, start, records)
  proof spans.lowest_cut(@ranks.grouped(), far(group, direction))
  total = tallies.of_items(@weights, group, records, measure)
  if not with_tally { return total }
  proof tallies.tally_is_right(@tallies, @ranks, course, 1, group)
  total.plus(@tallies.after(1, group, direction, measure))
}

inline fn Tree.sum_of_arrivals(
  self,
  arrivals: [Arrival<T>],
  direction: Direction,
  measure: Measure,
  start: ProofOnly<Int>,
  owed: ProofOnly<List<Total>>,
) -> Tally {
  proved require @is_valid()
    and arrivals.size <= max_levels
    and @are_owed(arrivals, owed, direction, start)
  claim arrivals.size < owed.size and result.measures(owed[arrivals.size], measure)
  claim Steps { searches: 1, tally_reads: 1, lookups: 2 }.times(arrivals.size).suffice()
  claim never panics
  claim terminates

  proof ranking.sizes(@ranks)
  var total = Tally {}
  for index, arrival in arrivals {
    invariant total.measures(owed[index], measure) and is_small(owed[index], 2 * index)

    total = total.plus(
      @tallies.from_group(@ranks, @weights, arrival.group, arrival.bar, direction, measure, start)
    )
  }

  total
}

// The bar with which a scan leaves the group of items that it starts in. As in the rest of a climb,
// none stands for the value of the entry that it's leaving.
inline fn Tree.first_bar(self, start: Size, direction: Direction) -> read T? {
  proved require @ranks.is_valid() and start < @ranks.grouped()
  claim @leaves_with(result, 1, start / width, direction, near(start, direction))
  claim Steps { lookups: 1 }.suffice()
  claim never panics
  claim terminates

  proof ranking.sizes(@ranks)
  best = @ranks.best_below_peak(0, start, direction)
  proof {
    ranking.lift_highest(
      @ranks,
      best else @ranks.entries(1)[start / width],
      0,
      near(start, direction),
      far(start / width, direction) * width,
    )
    spans.items_own_cut(@ranks.grouped(), near(start, direction))
  }

  best
}

// The bar with which a scan leaves a group, if it left this entry with the entry's value.
inline fn Tree.bar_after(
  self,
  level: Int,
  entry: Size,
  direction: Direction,
  start: ProofOnly<Int>,
) -> read T? {
  proved require @ranks.is_valid() and level > 0 and @ranks.has_entry(level, entry)
  proved require @leaves_with(none, level, entry, direction, start)
  claim @leaves_with(result, level + 1, entry / width, direction, start)
  claim Steps { lookups: 1 }.suffice()
  claim never panics
  claim terminates

  best = @ranks.best_below_peak(level, entry, direction)
  proof bar_rises(
    self,
    direction,
    start,
    @ranks.entries(level)[entry],
    level,
    far(entry, direction),
    entry,
    best else @ranks.entries(level + 1)[entry / width],
  )
  best
}

// The same, if it comes to this entry with a bar that an entry from there on beats.
inline fn Tree.bar_over(
  self,
  bar: T,
  level: Int,
  entry: Size,
  direction: Direction,
  start: ProofOnly<Int>,
  beater: ProofOnly<Int>,
) -> read T? {
  proved require @ranks.is_valid() and level > 0 and @ranks.has_entry(level, entry)
  proved require has_bar(@course(direction), start, @ranks.cut(level, near(entry, direction)), bar)
  proved require is_within(beater, near(entry, direction), far(entry / width, direction) * width)
  proved require beater < @ranks.entries(level).size and bar <= @ranks.entries(level)[beater]
  claim @leaves_with(result, level + 1, entry / width, direction, start)
  claim Steps { lookups: 1 }.suffice()
  claim never panics
  claim terminates

  best = @ranks.best_below_peak(level, entry, direction)
  proof bar_rises(
    self,
    direction,
    start,
    bar,
    level,
    near(entry, direction),
    entry,
    best else @ranks.entries(level + 1)[entry / width],
  )
  best
}

// The entry of its group where a scan has its next record, if it leaves this one with a lower bar.
inline fn Tree.next_beater(
  self,
  level: Int,
  entry: Size,
  bar: T,
  direction: Direction,
  start: ProofOnly<Int>,
) -> Size? {
  spec course = @course(direction)
  spec passed = course.total(start, @leaving(level, entry, direction))

  proved require @ranks.is_valid() and level > 0 and @ranks.has_entry(level, entry)
  proved require @leaves_with(bar, level, entry, direction, start)
  claim if result is some(beater) {
    beater / width == entry / width
      and lanes.precedes(entry, beater, direction)
      and arrives(@ranks, course, start, level, beater, bar)
      and course.total(start, @ranks.cut(level, near(beater, direction))) == passed
  } else {
    @leaves_with(bar, level + 1, entry / width, direction, start)
      and course.total(start, @leaving(level + 1, entry / width, direction)) == passed
  }

  claim Steps { searches: 1 }.suffice()
  claim never panics
  claim terminates

  proof { ranking.peak_is_highest(@ranks, level, entry / width) }

  next = @ranks.next_beater(level, entry, bar, direction)
  spec stop = if next is some(beater) {
    near(beater, direction)
  } else {
    far(entry / width, direction) * width
  }

  proof tallies.pass_over(@ranks, course, start, bar, level, far(entry, direction), stop)
  next
}

// The records in the tail, for a forward scan that leaves the top entry with this bar.
inline fn Tree.tail_records(self, bar: read T?, start: ProofOnly<Int>) -> Mask {
  spec course = @course(:forward)
  spec group = @ranks.size / width

  proved require @ranks.is_valid()
    and @ranks.top() > 0
    and @leaves_with(bar, @ranks.top(), 0, :forward, start)
  claim course.has_records(result, start, group) and (result == 0 or @ranks.grouped() < @ranks.size)
  claim course.between(start, @ranks.grouped(), course.end())
    == if result == 0 {
      Total {}
    } else {
      Total { count: result.count_ones(), weight: @weights.total_below(group, result, width) }
    }

  claim Steps { searches: 1 }.suffice()
  claim never panics
  claim terminates

  proof ranking.sizes(@ranks)
  proof leaves_the_top(self, :forward, start)
  best = bar else @ranks.highest()
  records = @ranks.tail_records_over(best)
  proof tallies.items_over_bar(@ranks, course, start, best, records, group)
  prove records == 0 or is_in(records, lanes.first(records, :forward))
  records
}

internal simd fn Tree.nth(
  self,
  start: Size,
  n: Size,
  direction: Direction,
  target: ProofOnly<Int?>,
) -> Int? {
  proved require @is_valid() and start < @ranks.size
  proved require @is_answer(target, n, start, direction)
  claim result == target
  claim steps.for_nth(@ranks.top()).suffice()
  claim never panics
  claim terminates

  simd512.enable()
  @prefetch(start)
  match direction {
    :forward => @nth_toward(start, n, :forward, target)
    :backward => @nth_toward(start, n, :backward, target)
  }
}

inline fn Tree.nth_toward(
  self,
  first: Size,
  n: Size,
  direction: Direction,
  target: ProofOnly<Int?>,
) -> Int? {
  spec course = @course(direction)

  proved require @is_valid() and first < @ranks.size and @is_answer(target, n, first, direction)
  claim result == target
  claim steps.for_nth(@ranks.top()).suffice()
  claim never panics
  claim terminates

  proof ranking.sizes(@ranks)
  var to_skip: Int = n, start = first
  if first >= @ranks.tail_start() {
    records = @ranks.tail_records_from(lanes.lane_of(first), direction)
    proof first_group(self, direction, first, records)
    if to_skip < records.count_ones() {
      proof nth_in_group(course, near(first, direction), n, target, records, first / width)
      return @ranks.tail_start() + lanes.nth(records, to_skip, direction)
    }

    to_skip -= records.count_ones()
    proof if target is some(position) {
      totals.count_decides(course, near(first, direction), n, position, course.end())
    }

    start = try @record_after(lanes.group_of(first), records, direction, proof_only(first))
    proof totals.through_record(course, near(first, direction), start, course.end())
    proof if target is some(position) {
      totals.count_decides(course, near(first, direction), n, position, near(start, direction))
      totals.through_record(course, near(first, direction), start, near(position, direction))
    }
  }

  @climb_to_nth(start, to_skip, direction, target)
}

// The same, from an item that's in a group.
inline fn Tree.climb_to_nth(
  self,
  start: Size,
  n: Int,
  direction: Direction,
  target: ProofOnly<Int?>,
) -> Int? {
  spec course = @course(direction)
  spec from = near(start, direction)
  spec grouped = @ranks.grouped()

  proved require @is_valid()
    and start < grouped
    and n >= 0
    and @is_answer(target, n, start, direction)
  claim result == target
  claim Steps {
    searches: descents(@ranks.top()) + 2 * @ranks.top(),
    tally_reads: descents(@ranks.top()),
    lookups: 4 * @ranks.top(),
  }.suffice()

  claim never panics
  claim terminates

  proof ranking.sizes(@ranks)
  var entry = lanes.group_of(start), bar = @first_bar(start, direction)
  nearby = @ranks.records_from(0, start, direction)
  proof first_group(self, direction, start, nearby)
  if n < nearby.count_ones() {
    proof nth_in_group(course, from, n, target, nearby, entry)
    return entry * width + lanes.nth(nearby, n, direction)
  }

  var to_skip = n - nearby.count_ones()
  proof spans.lowest_cut(grouped, far(entry, direction))
  for level in 1..@ranks.top() {
    invariant Steps {
      searches: descents(level) + level - 1,
      tally_reads: descents(level),
      lookups: 3 * level - 1,
    }.suffice()

    invariant @leaves_with(bar, level, entry, direction, from)
    invariant 0 <= to_skip == n - course.total(from, @leaving(level, entry, direction)).count

    proof can_climb(self, level, entry)
    proof spans.group_cuts(grouped, level, entry / width)
    proof steps.next_level(level, @ranks.top())
    var count = 0, first_record = entry
    if bar is some(value) {
      first_record = @next_beater(level, entry, value, direction, proof_only(from)) else {
        entry = lanes.group_of(entry)
        continue
      }

      count = @count_from(level, first_record, value, direction, proof_only(from))
    } else {
      proof tallies.tally_is_right(@tallies, @ranks, course, level, entry)
      proof tallies.tally_applies(@ranks, course, from, level, entry)
      count = @tallies.after(level, entry, direction, :count).count
    }

    if to_skip < count {
      spec passed = if bar is none { far(entry, direction) } else { near(first_record, direction) }
      proof nth_in_rest(
        self,
        direction,
        start,
        n,
        target,
        level,
        first_record,
        bar else @ranks.entries(level)[entry],
        passed,
      )
      return @tallies.nth_from_last(
        @ranks,
        level,
        first_record,
        direction,
        count - 1 - to_skip,
        proof_only(course),
        proof_only(target else 0),
      )
    }

    to_skip -= count
    bar = if bar is some(value) {
      @bar_over(value, level, first_record, direction, proof_only(from), proof_only(first_record))
    } else {
      @bar_after(level, entry, direction, proof_only(from))
    }

    entry = lanes.group_of(entry)
  }

  proof leaves_the_top(self, direction, from)
  proof if target is some(position) {
    totals.count_decides(course, from, n, position, course.end())
  }

  if direction == :backward { return none }
  items = @tail_records(bar, proof_only(from))
  if to_skip >= items.count_ones() { return none }
  proof nth_in_group(course, from, n, target, items, @ranks.size / width)
  @ranks.tail_start() + lanes.nth(items, to_skip, :forward)
}

// How many records a scan finds in the rest of a group, from an entry that beats its bar.
inline fn Tree.count_from(
  self,
  level: Int,
  entry: Size,
  bar: T,
  direction: Direction,
  start: ProofOnly<Int>,
) -> Int {
  spec course = @course(direction)

  proved require @is_valid()
    and 0 < level < @ranks.top()
    and arrives(@ranks, course, start, level, entry, bar)
  claim result
    == course.between(
      start,
      @ranks.cut(level, near(entry, direction)),
      @leaving(level + 1, entry / width, direction),
    ).count
  claim Steps { searches: level, tally_reads: level, lookups: 2 }.suffice()
  claim never panics
  claim terminates

  proof ranking.sizes(@ranks)
  proof tallies.tally_is_right(@tallies, @ranks, course, level, entry)
  (group, later) =
    @tallies.descend(@ranks, level, entry, bar, direction, :count, proof_only(course), start)
  later.count + @tallies.from_group(@ranks, @weights, group, bar, direction, :count, start).count
}

internal simd fn Tree.next_record(self, start: Size, direction: Direction) -> Int? {
  spec items = @ranks.entries(0)

  proved require @ranks.is_valid() and start < @ranks.size
  claim start < items.size
    and is_first_beater(
      result,
      items[start],
      items,
      @ranks.ties,
      direction,
      far(start, direction),
      @course(direction).end(),
    )
  claim Steps {
    searches: if start < @ranks.grouped() { 2 * @ranks.top() } else { @ranks.top() },
    lookups: @ranks.top() + 33,
  }.suffice()

  claim never panics
  claim terminates

  simd512.enable()
  proof ranking.sizes(@ranks)
  @prefetch(start)
  match direction {
    :forward => @ranks.next_record(start, :forward)
    :backward => @ranks.next_record(start, :backward)
  }
}

// Whether there are more than 32,768 items or so. Fewer are likely to be in the cache already.
inline fn Tree.is_long(self) -> Bool { @ranks.top() > 3 }

// Starts to load the two lowest groups that hold a position.
inline fn Tree.prefetch(self, position: Size) {
  if not @is_long() { return }
  @ranks.prefetch(0, lanes.group_of(position))
  @ranks.prefetch(1, lanes.group_of(lanes.group_of(position)))
}

// Starts to load what a climb will read of a group of items, besides their values.
inline fn Tree.prefetch_tallies(self, group: Size, direction: Direction, measure: Measure) {
  proved require @is_valid() and @ranks.top() > 1
  claim Steps {}.suffice()
  claim never panics

  proof ranking.sizes(@ranks)
  proof ranking.level_sizes(@ranks, 0)
  @tallies.prefetch(group, direction, measure)
  if measure != :count { @weights.prefetch(group) }
}

// The record that follows these, which a scan from the item `first` finds in its group.
inline fn Tree.record_after(
  self,
  group: Size,
  records: Mask,
  direction: Direction,
  first: ProofOnly<Int>,
) -> Int? {
  spec course = @course(direction)
  spec start = near(first, direction)
  spec end = far(group, direction) * width

  proved require @ranks.is_valid() and 0 <= first < @ranks.size and group == first / width
  proved require @ranks.has_records(records, 0, direction, start, group)
  claim if result is some(next) {
    course.has_record(start, next)
      and in_order(end, near(next, direction), direction)
      and course.total(start, near(next, direction)) == course.total(start, end)
  } else {
    course.total(start, course.end()) == course.total(start, end)
  }

  claim Steps {
    searches: if first < @ranks.grouped() { 2 * @ranks.top() } else { @ranks.top() },
    lookups: @ranks.top() + 33,
  }.suffice()

  claim never panics
  claim terminates

  proof {
    ranking.sizes(@ranks)
    first_group(self, direction, first, records)
    ranking.last_record(records, course.values, course.ties, direction, start, group)
  }

  last = group * width + lanes.last(records, direction)
  next = @next_record(last, direction)
  proof {
    stop = if next is some(position) { near(position, direction) } else { course.end() }
    totals.only_losers(course.values[last], course, start, far(last, direction), end)
    totals.only_losers(course.values[last], course, start, far(last, direction), stop)
  }

  next
}

internal simd fn Tree.records(self, first: Size, direction: Direction) -> List<Int> {
  proved require @is_valid() and first < @ranks.size
  claim result == @course(direction).scanned(first)
  claim steps.for_records(@ranks.top(), result.size).suffice()
  claim never panics
  claim terminates

  simd512.enable()
  proof ranking.sizes(@ranks)
  @list_records(first, none, direction)
}

inline fn Tree.list_records(self, first: Size, end: Int?, direction: Direction) -> List<Int> {
  spec to_stop = steps.for_end(@ranks.top()).only_if(end is not none)
  spec course = @course(direction)
  spec from = near(first, direction)

  proved require @is_valid() and @has_window(first, end, direction)
  claim result == course.scanned_until(first, end)
  claim steps.for_records(@ranks.top(), result.size).plus(to_stop).suffice()
  claim never panics
  claim terminates

  proof ranking.sizes(@ranks)
  proof matches_window(self, first, end, direction)
  var positions = List<Int>(), start = first
  positions.reserve_exact(@count_until(first, end, direction))
  loop {
    invariant steps.for_records(@ranks.top(), positions.size).plus(to_stop).suffice()
    invariant course.has_record(from, start)
      and is_before(start, end, direction)
      and @lists_up_to(positions, first, direction, near(start, direction))
    decreases scan.items_ahead(start, @ranks.size, direction)

    group = lanes.group_of(start)
    records = @ranks.items_from(start, direction)
    seen = if end is some(stop) {
      lanes.up_to(records, group, stop - direction.step, direction)
    } else {
      records
    }

    spec group_end = far(group, direction) * width
    spec ends_here = end is not none and in_order(course.stop(end), group_end, direction)
    spec passed = if ends_here { course.stop(end) } else { group_end }
    @list_group(
      edit positions,
      group,
      seen,
      direction,
      proof_only(first),
      proof_only(start),
      proof_only(passed),
    )
    next = @record_after(group, records, direction, proof_only(start))
    spec reached = if next is some(position) { near(position, direction) } else { course.end() }
    proof totals.through_record(course, from, start, group_end)
    proof totals.through_record(course, from, start, reached)
    proof if end is not none and not ends_here and in_order(course.stop(end), reached, direction) {
      totals.count_only_grows(course, from, group_end, course.stop(end))
      totals.count_only_grows(course, from, course.stop(end), reached)
    }

    start = next else return positions
    if not is_before(start, end, direction) { return positions }
  }
}

// Adds the records in a group of items up to the cut `end`, for a scan from `first` that has a
// record there at `start`.
inline fn Tree.list_group(
  self,
  edit positions: List<Int>,
  group: Size,
  records: Mask,
  direction: Direction,
  first: ProofOnly<Int>,
  start: ProofOnly<Int>,
  end: ProofOnly<Int>,
) {
  spec course = @course(direction)
  spec from = near(first, direction)

  proved require @ranks.is_valid()
    and 0 <= first < @ranks.size
    and course.has_record(from, start)
    and group == start / width
  proved require in_order(far(start, direction), end, direction)
    and in_order(end, far(group, direction) * width, direction)
  proved require @has_records_left(records, start, direction, group, near(start, direction), end)
  proved require @lists_up_to(positions, first, direction, near(start, direction))
  claim @lists_up_to(positions, first, direction, end) and positions.size > old positions.size
  claim never panics
  claim terminates

  proof ranking.sizes(@ranks)
  prove is_in(records, start % width)
  var rest = records
  spec var passed = near(start, direction)
  while rest != 0 {
    invariant @lists_up_to(positions, first, direction, passed)
      and in_order(near(start, direction), passed, direction)
      and in_order(passed, end, direction)
    invariant @has_records_left(rest, first, direction, group, passed, end)
    invariant positions.size >= old positions.size + Int(rest != records)
    decreases rest

    lane = lanes.first(rest, direction)
    proof none_before(
      self,
      rest,
      first,
      direction,
      group,
      passed,
      end,
      near(group * width + lane, direction),
    )
    proof record_is_listed(self, first, direction, group * width + lane)
    positions.push(group * width + lane)
    rest &= ~lanes.only(lane)
    spec passed = far(group * width + lane, direction)
  }

  proof none_before(self, rest, first, direction, group, passed, end, end)
}

// The rest is for claims, and is never compiled.

pub spec fn Tree.values(self) -> [T] { @ranks.entries(0) }

pub spec fn Tree.all_weights(self) -> [Int] {
  List.filled_by(@ranks.size, position => @weights.at(position))
}

// Whether a scan from `first` sees that item, and has no end or one that it can use.
pub inline spec fn Tree.has_window(self, first: Int, end: Int?, direction: Direction) -> Bool {
  0 <= first < @ranks.size
    and if end is some(stop) {
      lanes.precedes(first, stop, direction) and -1 <= stop <= @ranks.size
    }
}

pub spec fn Tree.is_valid(self) -> Bool {
  @ranks.is_valid() and @weights.has_rows_for(@ranks.size) and @tallies.are_valid(@ranks, @weights)
}
