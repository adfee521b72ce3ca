// The values, arranged as a tournament, and all that can be said about them by comparing them.
//
// Level 0 has an *entry* for each item. A level's entries are cut into groups of 32, and each
// group's *peak*, the first of its highest values, is an entry of the next level. The top level has
// just one. Items aren't grouped until there are 32 of them, and those that are waiting are the
// *tail*. On the other levels, the last group may have fewer.
//
// A value can't be copied, so a peak is moved up, and its group's last value fills the gap. That
// keeps each group's values side by side, where a few vector instructions can compare them all.

part ranks/edits, ranks/ranking, ranks/windows
part proofs/ranks, proofs/reading, proofs/lifting, proofs/horizons, proofs/moving, proofs/growing
part proofs/candidates

import cpu/simd512
import ./lanes { Lane, Mask, is_in, precedes, width }
import ./proofs/spans { ancestor }
import ./proofs/stretches {
  far, has_no_nan, in_order, is_first_beater, is_highest, is_last_record, is_record, is_within,
  near, none_beats,
}
import ./record_highs { Direction, Ties }
import ./scan
import ./steps { Steps }

// The lanes of a group's peak, of the last value that equals it, and of its last entry.
type Group { peak: StoredLane = 0, last_peak: StoredLane = 0, last: StoredLane = 0 }
type StoredLane = u8 where it < width

// For each direction, and each lane of a group, the number of steps that it takes to get past the
// entries before that lane which it doesn't beat. So it's a record from that many steps in, or
// more.
type Horizons = [[u8; width]; 2]

const no_entry: u8 = 255

type Level<T: Owned> {
  // Each group's values apart from its peak, and then those that aren't in a group.
  values: List<T> = [],
  groups: List<Group> = [],
  horizons: List<Horizons> = [],
}

pub type Ranks<T: Ordered + Owned> {
  pub readonly ties: Ties,
  pub readonly size: Size,
  levels: List<Level<T>>,
  // The records of a forward scan from the start of the tail.
  pub readonly tail_records: Mask,
  // For proofs, the values of each level's entries in order.
  model: ProofOnly<Model<T>>,
}

internal fn Ranks.new(ties: Ties) -> Ranks<T> {
  claim result.is_valid() and result.size == 0 and result.ties == ties and result.tail_records == 0

  Ranks {
    ties,
    size: 0,
    levels: [Level {}],
    tail_records: 0,
    model: proof_only(Model { levels: [[]] }),
  }
}

// The level that has just one entry, or 0 if there's only a tail.
internal inline fn Ranks.top(self) -> Int { @levels.size - 1 }

internal inline fn Ranks.tail_start(self) -> Size { @size - lanes.lane_of(@size) }

internal fn Ranks.beats(self, value: T, bar: T) -> Bool {
  claim result == scan.beats(value, bar, @ties)

  if @ties == :counted { value >= bar } else { value > bar }
}

// Starts to load a group, so that the waits for memory overlap. A cache line holds eight numbers.
internal fn Ranks.prefetch(self, level: Int, number: Size) {
  proved require 0 <= level <= @top() and number < 1 << 56
  claim never panics
  claim terminates

  for slot in 0..=width by 8 {
    @levels[level].values.prefetch(number * (width - 1) + min(slot, width - 2))
  }

  @levels[level].horizons.prefetch(number)
}

// Where a group keeps the value in this lane, which isn't its peak's.
fn Group.slot(self, lane: Lane) -> Int {
  if lane == @last { @peak } else { lane }
}

// The level that an entry's value has been moved up to, and its index among that level's values.
fn Ranks.locate(self, first_level: Int, first_entry: Size) -> (Int, Int) {
  proved require @is_stored() and 0 <= first_level and first_entry < @entries(first_level).size
  claim @is_home(first_level, first_entry, result.0, result.1)
  claim identical(@levels[result.0].values[result.1], @entries(first_level)[first_entry])
  claim never panics
  claim terminates

  var level = first_level, entry = first_entry
  loop {
    invariant first_level <= level <= @top() and entry == ancestor(first_entry, first_level, level)
    invariant entry < @entries(level).size
      and identical(@entries(level)[entry], @entries(first_level)[first_entry])

    decreases @top() - level

    proof unfold are_laid_out(
      @levels[level].values,
      @levels[level].groups,
      @entries(level),
      @entries(level + 1),
    )
    number = lanes.group_of(entry)
    group = @levels[level].groups.get(number) else return (level, entry - number)
    lane = lanes.lane_of(entry)
    if lane != group.peak { return (level, number * (width - 1) + group.slot(lane)) }
    (level, entry) = (level + 1, number)
  }
}

internal fn Ranks.value(self, level: Int, entry: Size) -> read T {
  proved require @is_stored() and 0 <= level and entry < @entries(level).size
  claim identical(result, @entries(level)[entry])
  claim Steps { lookups: 1 }.suffice()
  claim never panics
  claim terminates

  (home, index) = @locate(level, entry)
  @levels[home].values[index]
}

// Which of the 32 values from `start` on beat a bar.
inline fn where_beats<T: Ordered>(values: [T], start: Size, bar: T, ties: Ties) -> Mask {
  proved require start <= values.size
  claim every lane in 0..width {
    is_in(result, lane)
      == (start + lane < values.size and scan.beats(values[start + lane], bar, ties))
  }

  claim never panics
  claim terminates

  match ties {
    :ignored => lanes.where_item(values, start, value => value > bar)
    :counted => lanes.where_item(values, start, value => value >= bar)
  }
}

// The entries of a group that beat a bar under a tie policy, given whether the group's peak does.
inline fn Ranks.beaters_given(
  self,
  level: Int,
  number: Size,
  bar: T,
  ties: Ties,
  peak_beats: Bool,
) -> Mask {
  proved require @is_stored() and @has_group(level, number)
  proved require peak_beats == scan.beats(@entries(level + 1)[number], bar, ties)
  claim every lane in 0..width {
    is_in(result, lane)
      == (number * width + lane < @entries(level).size
        and scan.beats(@entries(level)[number * width + lane], bar, ties))
  }

  claim Steps { searches: 1 }.suffice()
  claim never panics
  claim terminates

  proof group_layout(self, level, number)
  group = @levels[level].groups[number]
  peak = lanes.only(group.peak)
  last = lanes.only(group.last)
  stored = where_beats(@levels[level].values, number * (width - 1), bar, ties) & (last - 1)
  prove every lane in 0..width { is_in(last - 1, lane) == (lane < group.last) }
  prove every lane in 0..width {
    if lane <= group.last and lane != group.peak {
      is_in(stored, group.slot(lane))
        == scan.beats(@entries(level)[number * width + lane], bar, ties)
    }
  } by {
    slot_holds(self, level, number, lane)
  }

  prove (stored & peak != 0) == is_in(stored, group.peak)
  moved_last = if stored & peak != 0 { last } else { 0 }
  (stored & ~peak) | moved_last | (if peak_beats { peak } else { 0 })
}

// The entries of a group that beat a bar, which the group's peak is known to beat.
inline fn Ranks.beaters(self, level: Int, number: Size, bar: T) -> Mask {
  proved require @is_stored() and @has_group(level, number)
  proved require scan.beats(@entries(level + 1)[number], bar, @ties)
  claim every lane in 0..width {
    is_in(result, lane)
      == (number * width + lane < @entries(level).size
        and scan.beats(@entries(level)[number * width + lane], bar, @ties))
  }

  claim never panics
  claim terminates

  @beaters_given(level, number, bar, @ties, true)
}

// The entries of a group that a value doesn't beat.
internal inline fn Ranks.unbeaten(self, level: Int, number: Size, value: T) -> Mask {
  proved require @is_stored() and @has_group(level, number)
  proved require value == value
  claim are_unbeaten(result, value, @entries(level), @ties, number)
  claim Steps { searches: 1, lookups: 2 }.suffice()
  claim never panics
  claim terminates

  peak_stands = not @beats(value, @value(level + 1, number))

  // An entry stands exactly when it would beat the value under the other policy.
  other_ties: Ties = if @ties == :counted { :ignored } else { :counted }
  @beaters_given(level, number, value, other_ties, peak_stands)
}

// The records in a group with these horizons, for a scan that starts in this lane.
inline fn records_by(horizons: [u8; width], start: Lane, direction: Direction) -> Mask {
  claim every lane in 0..width {
    is_in(result, lane)
      == (horizons[lane] <= lanes.steps_to(start, direction)
        and not precedes(lane, start, direction))
  }

  claim never panics
  claim terminates

  distance = lanes.steps_to(start, direction)
  lanes.where_lane(lane => horizons[lane] <= distance) & ~lanes.before(start, direction)
}

// The records among a group's entries, for a scan that starts at this one.
internal inline fn Ranks.records_from(self, level: Int, entry: Size, direction: Direction) -> Mask {
  proved require @is_stored() and @has_group(level, entry / width)
  claim if @is_ranked() {
    @has_records(result, level, direction, near(entry, direction), entry / width)
  }

  claim Steps { lookups: 1 }.suffice()
  claim never panics

  proof group_layout(self, level, entry / width)
  lane = lanes.lane_of(entry)
  horizons = @levels[level].horizons[lanes.group_of(entry)][Int(direction)]
  proof if @is_ranked() { group_ranking(self, level, entry / width) }

  records_by(horizons, lane, direction)
}

// The records among a group's entries, for a scan that goes through all of them.
internal inline fn Ranks.records_of(self, level: Int, number: Size, direction: Direction) -> Mask {
  proved require @is_ranked() and @has_group(level, number)
  claim @has_records(result, level, direction, near(number, direction) * width, number)
  claim never panics

  @records_from(level, number * width + lanes.entry(direction), direction)
}

// The records in the tail, for a scan that starts at one of its items.
internal fn Ranks.tail_records_from(self, start: Lane, direction: Direction) -> Mask {
  spec from = near(@grouped() + start, direction)

  proved require @is_stored() and @grouped() + start < @size < @grouped() + width
  claim @has_records(result, 0, direction, from, @entries(1).size)
  claim Steps { lookups: width - 1 }.suffice()
  claim never panics
  claim terminates

  proof tail_layout(self)
  proof level_sizes(self, 0)
  tail = @levels[0].values.last_items(lanes.lane_of(@size))
  prove tail.size == @size - @grouped()
  prove every lane in 0..tail.size { identical(tail[lane], @entries(0)[@grouped() + lane]) }
  var records = lanes.only(start), best = start, lane = start + direction.step
  while 0 <= lane < tail.size {
    invariant Steps { lookups: (lane - start).abs() - 1 }.suffice()
    invariant -1 <= lane <= tail.size and precedes(start, lane, direction) and best < tail.size
    invariant is_highest(tail[best], @entries(0), from, near(@grouped() + lane, direction))
    invariant every other in 0..width {
      is_in(records, other)
        == (precedes(other, lane, direction)
          and is_record(@entries(0), @ties, direction, from, @grouped() + other))
    }

    decreases scan.items_ahead(lane, tail.size, direction)

    proof stretches.next_is_record(
      tail[best],
      @entries(0),
      @ties,
      direction,
      from,
      @grouped() + lane,
    )
    if @beats(tail[lane], tail[best]) {
      records |= lanes.only(lane)
      best = lane
    }

    lane += direction.step
  }

  records
}

// The records in the tail, for a forward scan that comes to it with this bar.
internal inline fn Ranks.tail_records_over(self, bar: T) -> Mask {
  proved require @is_valid()
  claim @has_records_over(result, bar, :forward, @entries(1).size)
  claim never panics
  claim terminates

  proof tail_layout(self)
  values = @levels[0].values[..]
  start = values.size - lanes.lane_of(@size)
  @tail_records & where_beats(values, start, bar, @ties)
}

// The records among the items of a group or of the tail, for a scan that starts at this one.
internal inline fn Ranks.items_from(self, start: Size, direction: Direction) -> Mask {
  proved require @is_valid() and start < @size
  claim @has_records(result, 0, direction, near(start, direction), start / width)
  claim never panics
  claim terminates

  proof sizes(self)
  if start < @tail_start() { return @records_from(0, start, direction) }
  @tail_records_from(lanes.lane_of(start), direction)
}

// The highest value outside the tail.
internal fn Ranks.highest(self) -> read T {
  proved require @is_valid() and @top() > 0
  claim @entries(@top()).size == 1 and identical(result, @entries(@top())[0])
  claim never panics

  proof sizes(self)
  prove index_of(@levels[@top()].groups, 0) == 0
  @levels[@top()].values[0]
}

// The entries of its group that a scan meets before this one.
internal fn Ranks.entries_before(self, level: Int, entry: Size, direction: Direction) -> Mask {
  proved require @is_stored() and @has_entry(level, entry)
  claim every lane in 0..width {
    is_in(result, lane)
      == (precedes(lane, entry % width, direction)
        and entry / width * width + lane < @entries(level).size)
  }

  claim never panics

  proof group_layout(self, level, entry / width)
  lanes.before(lanes.lane_of(entry), direction)
    & ~lanes.after(@levels[level].groups[lanes.group_of(entry)].last, :forward)
}

// The entries just before this one that a value beats, back to the first that it doesn't.
internal inline fn Ranks.run_beaten_by(
  self,
  value: T,
  level: Int,
  entry: Size,
  direction: Direction,
) -> Mask {
  proved require @is_stored() and @has_entry(level, entry) and value == value
  claim @is_run_beaten_by(result, value, level, entry, direction)
  claim Steps { searches: 1, lookups: 2 }.suffice()
  claim never panics
  claim terminates

  before = @entries_before(level, entry, direction)
  lanes.past_all(before, before & @unbeaten(level, lanes.group_of(entry), value), direction)
}

// The best value that a scan from this entry meets in its group, or none if that's as high as the
// group's peak.
internal inline fn Ranks.best_below_peak(
  self,
  level: Int,
  entry: Size,
  direction: Direction,
) -> read T? {
  spec peak = @entries(level + 1)[entry / width]

  proved require @is_ranked() and @has_entry(level, entry)
  claim is_highest(
    result else peak,
    @entries(level),
    near(entry, direction),
    far(entry / width, direction) * width,
  )
  claim if result is some(best) { best < peak }
  claim never panics

  if @meets_peak(level, entry, direction) { return none }
  number = lanes.group_of(entry)
  records = @records_from(level, entry, direction)
  proof {
    group_layout(self, level, number)
    peak_is_highest(self, level, number)
    prove is_in(records, entry % width)
    last_record(records, @entries(level), @ties, direction, near(entry, direction), number)
  }

  lane = lanes.last(records, direction)
  proof slot_holds(self, level, number, lane)
  @levels[level].values[number * (width - 1) + @levels[level].groups[number].slot(lane)]
}

// The first entry after this one in its group that beats a bar, which the group's peak does.
internal inline fn Ranks.next_beater(
  self,
  level: Int,
  entry: Size,
  bar: T,
  direction: Direction,
) -> Size? {
  proved require @is_stored() and @has_entry(level, entry)
  proved require scan.beats(@entries(level + 1)[entry / width], bar, @ties)
  claim is_first_beater(
    result,
    bar,
    @entries(level),
    @ties,
    direction,
    far(entry, direction),
    far(entry / width, direction) * width,
  )
  claim never panics
  claim terminates

  number = lanes.group_of(entry)
  ahead = @beaters(level, number, bar) & lanes.after(lanes.lane_of(entry), direction)
  prove every other in 0..@entries(level).size {
    if is_within(other, far(entry, direction), far(number, direction) * width) {
      is_in(ahead, other - number * width) == scan.beats(@entries(level)[other], bar, @ties)
    }
  }

  if ahead == 0 { none } else { number * width + lanes.first(ahead, direction) }
}

// The first entry after this one in its group that beats it.
internal inline fn Ranks.successor(self, level: Int, entry: Size, direction: Direction) -> Size? {
  proved require @is_ranked() and @has_entry(level, entry)
  claim is_first_beater(
    result,
    @entries(level)[entry],
    @entries(level),
    @ties,
    direction,
    far(entry, direction),
    far(entry / width, direction) * width,
  )
  claim never panics

  lane = lanes.lane_of(entry)
  records = @records_from(level, entry, direction)
  proof second_in_group(self, records, level, entry, direction)
  ahead = records & ~lanes.only(lane)
  if ahead == 0 { none } else { entry - lane + lanes.first(ahead, direction) }
}

// The first entry of a group that beats a bar, which the group's peak does.
internal inline fn Ranks.first_within(
  self,
  level: Int,
  number: Size,
  bar: T,
  direction: Direction,
) -> Size {
  proved require @is_stored() and @has_group(level, number)
  proved require scan.beats(@entries(level + 1)[number], bar, @ties)
  claim is_first_beater(
    result,
    bar,
    @entries(level),
    @ties,
    direction,
    near(number, direction) * width,
    far(number, direction) * width,
  )
  claim never panics
  claim terminates

  beaters = @beaters(level, number, bar)
  proof group_layout(self, level, number)
  prove is_in(beaters, @levels[level].groups[number].peak)

  number * width + lanes.first(beaters, direction)
}

// The records in a group of items, for a scan that comes to it with a bar that its peak beats.
internal inline fn Ranks.items_over(self, number: Size, bar: T, direction: Direction) -> Mask {
  proved require @is_ranked()
    and @has_group(0, number)
    and scan.beats(@entries(1)[number], bar, @ties)
  claim @has_records_over(result, bar, direction, number)
  claim never panics
  claim terminates

  @records_of(0, number, direction) & @beaters(0, number, bar)
}

// Whether a scan from this entry meets one of its group's highest values.
internal fn Ranks.meets_peak(self, level: Int, entry: Size, direction: Direction) -> Bool {
  proved require @is_ranked() and @has_entry(level, entry)
  claim result == is_highest(
    @entries(level + 1)[entry / width],
    @entries(level),
    near(entry, direction),
    far(entry / width, direction) * width,
  )
  claim never panics

  group = @levels[level].groups[lanes.group_of(entry)]
  lane = lanes.lane_of(entry)
  if direction == :forward { lane <= group.last_peak } else { lane >= group.peak }
}

// The position of the first item beyond `start` that beats it.
internal inline fn Ranks.next_record(self, start: Size, direction: Direction) -> Int? {
  spec items = @entries(0)
  spec from = far(start, direction)

  proved require @is_valid() and start < @size
  claim start < items.size
    and is_first_beater(
      result,
      items[start],
      items,
      @ties,
      direction,
      from,
      if direction == :forward { @size } else { 0 },
    )
  claim Steps {
    searches: if start < @grouped() { 2 * @top() } else { @top() },
    lookups: @top() + 33,
  }.suffice()

  claim never panics
  claim terminates

  lane = lanes.lane_of(start)
  records = @items_from(start, direction)
  proof sizes(self)
  proof second_in_group(self, records, 0, start, direction)
  nearby = records & ~lanes.only(lane)
  if nearby != 0 { return start - lane + lanes.first(nearby, direction) }

  bar = @value(0, start)
  if start >= @tail_start() {
    if direction == :forward or @top() == 0 { return none }
    proof last_cut(self, @top(), 1)
    if not @beats(@highest(), bar) {
      proof pass_losers(self, bar, direction, from, @top(), 1, 0)
      return none
    }

    return @first_beater(@top(), 0, bar, direction, proof_only(from))
  }

  @beater_beyond_group(start, bar, direction)
}

// The position of the first item beyond `start` that beats it, where none in its own group does.
inline fn Ranks.beater_beyond_group(self, start: Size, bar: T, direction: Direction) -> Int? {
  spec items = @entries(0)
  spec from = far(start, direction)

  proved require @is_valid()
    and start < @grouped()
    and start < items.size
    and identical(bar, items[start])
  proved require none_beats(bar, items, @ties, from, far(start / width, direction) * width)
  claim is_first_beater(
    result,
    bar,
    items,
    @ties,
    direction,
    from,
    if direction == :forward { @size } else { 0 },
  )
  claim Steps { searches: 2 * @top(), lookups: @top() }.suffice()
  claim never panics
  claim terminates

  proof {
    sizes(self)
    unbeaten_meets_peak(self, 0, start, direction)
  }

  // While the bar is as high as the entry that it's in, the horizons say what beats it.
  var entry = lanes.group_of(start), is_peak = @meets_peak(0, start, direction)
  for level in 1..@top() {
    // Nothing beats the bar up to the end of this entry.
    invariant in_order(from, @cut(level, far(entry, direction)), direction)
      and none_beats(bar, items, @ties, from, @cut(level, far(entry, direction)))
    invariant Steps { searches: level - 1, lookups: level - 1 }.suffice()
    invariant entry < @entries(level).size and bar <= @entries(level)[entry]
    invariant is_peak == (bar == @entries(level)[entry])

    proof unbeaten_meets_peak(self, level, entry, direction)
    next = if is_peak {
      @successor(level, entry, direction)
    } else {
      @next_beater(level, entry, bar, direction)
    }

    spec end = far(entry / width, direction) * width
    prove is_first_beater(next, bar, @entries(level), @ties, direction, far(entry, direction), end)
    if next is some(beater) {
      proof pass_losers(
        self,
        bar,
        direction,
        from,
        level,
        far(entry, direction),
        near(beater, direction),
      )
      return @first_beater(level, beater, bar, direction, proof_only(from))
    }

    proof pass_losers(self, bar, direction, from, level, far(entry, direction), end)
    is_peak = is_peak and @meets_peak(level, entry, direction)
    entry = lanes.group_of(entry)
  }

  if direction == :backward { return none }
  in_reach = @tail_records_over(bar)
  proof last_cut(self, @top(), 1)
  proof first_in_tail(self, in_reach, bar)
  if in_reach == 0 { none } else { @tail_start() + lanes.first(in_reach, :forward) }
}

// The position of the first item that beats a bar, within an entry that does.
inline fn Ranks.first_beater(
  self,
  top: Int,
  whole: Size,
  bar: T,
  direction: Direction,
  from: ProofOnly<Int>,
) -> Size {
  proved require @is_valid() and top > 0 and @has_first_beater(top, whole, bar, direction, from)
  claim is_first_beater(
    result,
    bar,
    @entries(0),
    @ties,
    direction,
    from,
    if direction == :forward { @size } else { 0 },
  )
  claim Steps { searches: top }.suffice()
  claim never panics
  claim terminates

  proof sizes(self)
  var entry = whole
  for level in reverse 0..top {
    invariant Steps { searches: top - level }.suffice()
    invariant @has_first_beater(level, entry, bar, direction, from)
      and (level > 0 or entry < @grouped())

    within = @first_within(level, entry, bar, direction)
    proof spans.group_cuts(@grouped(), level, entry)
    proof pass_losers(
      self,
      bar,
      direction,
      from,
      level,
      near(entry, direction) * width,
      near(within, direction),
    )
    entry = within
  }

  entry
}
