// The values, arranged as a tournament, and all that can be said about them by comparing them.
//
// Level 0 has an *entry* for each item. A level's entries are cut into groups of 32, and each
// group's *peak*, the first of its highest values, is an entry of the next level. The top level has
// just one. Items aren't grouped until there are 32 of them, and those that are waiting are the
// *tail*. On the other levels, the last group may have fewer.
//
// A value can't be copied, so a peak is moved up, and its group's last value fills the gap. That
// keeps each group's values side by side, where a few vector instructions can compare them all.

part proofs/ranks, proofs/reading, proofs/lifting, proofs/horizons, proofs/moving, proofs/growing

import cpu/simd512
import ./lanes { Lane, Mask, is_in, precedes, width }
import ./proofs/spans { ancestor }
import ./proofs/stretches {
  far, has_no_nan, in_order, is_first_beater, is_highest, is_record, is_within, near, none_beats,
}
import ./record_highs { Direction, Ties }
import ./scan
import ./steps { Steps }

// The lanes of a group's peak, of the last value that equals it, and of its last entry.
type Group { peak: StoredLane = 0, last_peak: StoredLane = 0, last: StoredLane = 0 }
type StoredLane = u8 where it < width

// For each direction, and each lane of a group, the number of steps that it takes to get past the
// entries before that lane which it doesn't beat. So it's a record from that many steps in, or
// more.
type Horizons = [[u8; width]; 2]

const no_entry: u8 = 255

type Level<T: Owned> {
  // Each group's values apart from its peak, and then those that aren't in a group.
  values: List<T> = [],
  groups: List<Group> = [],
  horizons: List<Horizons> = [],
}

pub type Ranks<T: Ordered + Owned> {
  pub readonly ties: Ties,
  pub readonly size: Size,
  levels: List<Level<T>>,
  // The records of a forward scan from the start of the tail.
  pub readonly tail_records: Mask,
  // For proofs, the values of each level's entries in order.
  model: ProofOnly<Model<T>>,
}

internal fn Ranks.new(ties: Ties) -> Ranks<T> {
  claim result.is_valid() and result.size == 0 and result.ties == ties and result.tail_records == 0

  Ranks {
    ties,
    size: 0,
    levels: [Level {}],
    tail_records: 0,
    model: proof_only(Model { levels: [[]] }),
  }
}

// The level that has just one entry, or 0 if there's only a tail.
internal inline fn Ranks.top(self) -> Int { @levels.size - 1 }

internal inline fn Ranks.tail_start(self) -> Size { @size - lanes.lane_of(@size) }

internal fn Ranks.beats(self, value: T, bar: T) -> Bool {
  claim result == scan.beats(value, bar, @ties)

  if @ties == :counted { value >= bar } else { value > bar }
}

// Starts to load a group, so that the waits for memory overlap. A cache line holds eight numbers.
internal fn Ranks.prefetch(self, level: Int, number: Size) {
  proved require 0 <= level <= @top() and number < 1 << 56
  claim never panics
  claim terminates

  for slot in 0..=width by 8 {
    @levels[level].values.prefetch(number * (width - 1) + min(slot, width - 2))
  }

  @levels[level].horizons.prefetch(number)
}

// Where a group keeps the value in this lane, which isn't its peak's.
fn Group.slot(self, lane: Lane) -> Int {
  if lane == @last { @peak } else { lane }
}

// The level that an entry's value has been moved up to, and its index among that level's values.
fn Ranks.locate(self, first_level: Int, first_entry: Size) -> (Int, Int) {
  proved require @is_stored() and 0 <= first_level and first_entry < @entries(first_level).size
  claim @is_home(first_level, first_entry, result.0, result.1)
  claim identical(@levels[result.0].values[result.1], @entries(first_level)[first_entry])
  claim never panics
  claim terminates

  var level = first_level, entry = first_entry
  loop {
    invariant first_level <= level <= @top() and entry == ancestor(first_entry, first_level, level)
    invariant entry < @entries(level).size
      and identical(@entries(level)[entry], @entries(first_level)[first_entry])

    decreases @top() - level

    proof unfold are_laid_out(
      @levels[level].values,
      @levels[level].groups,
      @entries(level),
      @entries(level + 1),
    )
    number = lanes.group_of(entry)
    group = @levels[level].groups.get(number) else return (level, entry - number)
    lane = lanes.lane_of(entry)
    if lane != group.peak { return (level, number * (width - 1) + group.slot(lane)) }
    (level, entry) = (level + 1, number)
  }
}

internal fn Ranks.value(self, level: Int, entry: Size) -> read T {
  proved require @is_stored() and 0 <= level and entry < @entries(level).size
  claim identical(result, @entries(level)[entry])
  claim Steps { lookups: 1 }.suffice()
  claim never panics
  claim terminates

  (home, index) = @locate(level, entry)
  @levels[home].values[index]
}

// Which of the 32 values from `start` on beat a bar.
inline fn where_beats<T: Ordered>(values: [T], start: Size, bar: T, ties: Ties) -> Mask {
  proved require start <= values.size
  claim every lane in 0..width {
    is_in(result, lane)
      == (start + lane < values.size and scan.beats(values[start + lane], bar, ties))
  }

  claim never panics
  claim terminates

  match ties {
    :ignored => lanes.where_item(values, start, value => value > bar)
    :counted => lanes.where_item(values, start, value => value >= bar)
  }
}

// The entries of a group that beat a bar under a tie policy, given whether the group's peak does.
inline fn Ranks.beaters_given(
  self,
  level: Int,
  number: Size,
  bar: T,
  ties: Ties,
  peak_beats: Bool,
) -> Mask {
  proved require @is_stored() and @has_group(level, number)
  proved require peak_beats == scan.beats(@entries(level + 1)[number], bar, ties)
  claim every lane in 0..width {
    is_in(result, lane)
      == (number * width + lane < @entries(level).size
        and scan.beats(@entries(level)[number * width + lane], bar, ties))
  }

  claim Steps { searches: 1 }.suffice()
  claim never panics
  claim terminates

  proof group_layout(self, level, number)
  group = @levels[level].groups[number]
  peak = lanes.only(group.peak)
  last = lanes.only(group.last)
  stored = where_beats(@levels[level].values, number * (width - 1), bar, ties) & (last - 1)
  prove every lane in 0..width { is_in(last - 1, lane) == (lane < group.last) }
  prove every lane in 0..width {
    if lane <= group.last and lane != group.peak {
      is_in(stored, group.slot(lane))
        == scan.beats(@entries(level)[number * width + lane], bar, ties)
    }
  } by {
    slot_holds(self, level, number, lane)
  }

  prove (stored & peak != 0) == is_in(stored, group.peak)
  moved_last = if stored & peak != 0 { last } else { 0 }
  (stored & ~peak) | moved_last | (if peak_beats { peak } else { 0 })
}

// The entries of a group that beat a bar, which the group's peak is known to beat.
inline fn Ranks.beaters(self, level: Int, number: Size, bar: T) -> Mask {
  proved require @is_stored() and @has_group(level, number)
  proved require scan.beats(@entries(level + 1)[number], bar, @ties)
  claim every lane in 0..width {
    is_in(result, lane)
      == (number * width + lane < @entries(level).size
        and scan.beats(@entries(level)[number * width + lane], bar, @ties))
  }

  claim never panics
  claim terminates

  @beaters_given(level, number, bar, @ties, true)
}

// The entries of a group that a value doesn't beat.
internal inline fn Ranks.unbeaten(self, level: Int, number: Size, value: T) -> Mask {
  proved require @is_stored() and @has_group(level, number)
  proved require value == value
  claim are_unbeaten(result, value, @entries(level), @ties, number)
  claim Steps { searches: 1, lookups: 2 }.suffice()
  claim never panics
  claim terminates

  peak_stands = not @beats(value, @value(level + 1, number))

  // An entry stands exactly when it would beat the value under the other policy.
  other_ties: Ties = if @ties == :counted { :ignored } else { :counted }
  @beaters_given(level, number, value, other_ties, peak_stands)
}

// The records in a group with these horizons, for a scan that starts in this lane.
inline fn records_by(horizons: [u8; width], start: Lane, direction: Direction) -> Mask {
  claim every lane in 0..width {
    is_in(result, lane)
      == (horizons[lane] <= lanes.steps_to(start, direction)
        and not precedes(lane, start, direction))
  }

  claim never panics
  claim terminates

  distance = lanes.steps_to(start, direction)
  lanes.where_lane(lane => horizons[lane] <= distance) & ~lanes.before(start, direction)
}

// The records among a group's entries, for a scan that starts at this one.
internal inline fn Ranks.records_from(self, level: Int, entry: Size, direction: Direction) -> Mask {
  proved require @is_stored() and @has_group(level, entry / width)
  claim if @is_ranked() {
    @has_records(result, level, direction, near(entry, direction), entry / width)
  }

  claim Steps { lookups: 1 }.suffice()
  claim never panics

  proof group_layout(self, level, entry / width)
  lane = lanes.lane_of(entry)
  horizons = @levels[level].horizons[lanes.group_of(entry)][Int(direction)]
  proof if @is_ranked() { group_ranking(self, level, entry / width) }

  records_by(horizons, lane, direction)
}

// The records among a group's entries, for a scan that goes through all of them.
internal inline fn Ranks.records_of(self, level: Int, number: Size, direction: Direction) -> Mask {
  proved require @is_ranked() and @has_group(level, number)
  claim @has_records(result, level, direction, near(number, direction) * width, number)
  claim never panics

  @records_from(level, number * width + lanes.entry(direction), direction)
}

// The records in the tail, for a scan that starts at one of its items.
internal fn Ranks.tail_records_from(self, start: Lane, direction: Direction) -> Mask {
  spec from = near(@grouped() + start, direction)

  proved require @is_stored() and @grouped() + start < @size < @grouped() + width
  claim @has_records(result, 0, direction, from, @entries(1).size)
  claim Steps { lookups: width - 1 }.suffice()
  claim never panics
  claim terminates

  proof tail_layout(self)
  proof level_sizes(self, 0)
  tail = @levels[0].values.last_items(lanes.lane_of(@size))
  prove tail.size == @size - @grouped()
  prove every lane in 0..tail.size { identical(tail[lane], @entries(0)[@grouped() + lane]) }
  var records = lanes.only(start), best = start, lane = start + direction.step
  while 0 <= lane < tail.size {
    invariant Steps { lookups: (lane - start).abs() - 1 }.suffice()
    invariant -1 <= lane <= tail.size and precedes(start, lane, direction) and best < tail.size
    invariant is_highest(tail[best], @entries(0), from, near(@grouped() + lane, direction))
    invariant every other in 0..width {
      is_in(records, other)
        == (precedes(other, lane, direction)
          and is_record(@entries(0), @ties, direction, from, @grouped() + other))
    }

    decreases scan.items_ahead(lane, tail.size, direction)

    proof stretches.next_is_record(
      tail[best],
      @entries(0),
      @ties,
      direction,
      from,
      @grouped() + lane,
    )
    if @beats(tail[lane], tail[best]) {
      records |= lanes.only(lane)
      best = lane
    }

    lane += direction.step
  }

  records
}

// The records in the tail, for a forward scan that comes to it with this bar.
internal inline fn Ranks.tail_records_over(self, bar: T) -> Mask {
  proved require @is_valid()
  claim @has_records_over(result, bar, :forward, @entries(1).size)
  claim never panics
  claim terminates

  proof tail_layout(self)
  values = @levels[0].values[..]
  start = values.size - lanes.lane_of(@size)
  @tail_records & where_beats(values, start, bar, @ties)
}

// The records among the items of a group or of the tail, for a scan that starts at this one.
internal inline fn Ranks.items_from(self, start: Size, direction: Direction) -> Mask {
  proved require @is_valid() and start < @size
  claim @has_records(result, 0, direction, near(start, direction), start / width)
  claim never panics
  claim terminates

  proof sizes(self)
  if start < @tail_start() { return @records_from(0, start, direction) }
  @tail_records_from(lanes.lane_of(start), direction)
}

// The highest value outside the tail.
internal fn Ranks.highest(self) -> read T {
  proved require @is_valid() and @top() > 0
  claim @entries(@top()).size == 1 and identical(result, @entries(@top())[0])
  claim never panics

  proof sizes(self)
  prove index_of(@levels[@top()].groups, 0) == 0
  @levels[@top()].values[0]
}

// The entries of its group that a scan meets before this one.
internal fn Ranks.entries_before(self, level: Int, entry: Size, direction: Direction) -> Mask {
  proved require @is_stored() and @has_entry(level, entry)
  claim every lane in 0..width {
    is_in(result, lane)
      == (precedes(lane, entry % width, direction)
        and entry / width * width + lane < @entries(level).size)
  }

  claim never panics

  proof group_layout(self, level, entry / width)
  lanes.before(lanes.lane_of(entry), direction)
    & ~lanes.after(@levels[level].groups[lanes.group_of(entry)].last, :forward)
}

// The entries just before this one that a value beats, back to the first that it doesn't.
internal inline fn Ranks.run_beaten_by(
  self,
  value: T,
  level: Int,
  entry: Size,
  direction: Direction,
) -> Mask {
  proved require @is_stored() and @has_entry(level, entry) and value == value
  claim @is_run_beaten_by(result, value, level, entry, direction)
  claim Steps { searches: 1, lookups: 2 }.suffice()
  claim never panics
  claim terminates

  before = @entries_before(level, entry, direction)
  lanes.past_all(before, before & @unbeaten(level, lanes.group_of(entry), value), direction)
}

// The best value that a scan from this entry meets in its group, or none if that's as high as the
// group's peak.
internal inline fn Ranks.best_below_peak(
  self,
  level: Int,
  entry: Size,
  direction: Direction,
) -> read T? {
  spec peak = @entries(level + 1)[entry / width]

  proved require @is_ranked() and @has_entry(level, entry)
  claim is_highest(
    result else peak,
    @entries(level),
    near(entry, direction),
    far(entry / width, direction) * width,
  )
  claim if result is some(best) { best < peak }
  claim never panics

  if @meets_peak(level, entry, direction) { return none }
  number = lanes.group_of(entry)
  records = @records_from(level, entry, direction)
  proof {
    group_layout(self, level, number)
    peak_is_highest(self, level, number)
    prove is_in(records, entry % width)
    last_record(records, @entries(level), @ties, direction, near(entry, direction), number)
  }

  lane = lanes.last(records, direction)
  proof slot_holds(self, level, number, lane)
  @levels[level].values[number * (width - 1) + @levels[level].groups[number].slot(lane)]
}

// The first entry after this one in its group that beats a bar, which the group's peak does.
internal inline fn Ranks.next_beater(
  self,
  level: Int,
  entry: Size,
  bar: T,
  direction: Direction,
) -> Size? {
  proved require @is_stored() and @has_entry(level, entry)
  proved require scan.beats(@entries(level + 1)[entry / width], bar, @ties)
  claim is_first_beater(
    result,
    bar,
    @entries(level),
    @ties,
    direction,
    far(entry, direction),
    far(entry / width, direction) * width,
  )
  claim never panics
  claim terminates

  number = lanes.group_of(entry)
  ahead = @beaters(level, number, bar) & lanes.after(lanes.lane_of(entry), direction)
  prove every other in 0..@entries(level).size {
    if is_within(other, far(entry, direction), far(number, direction) * width) {
      is_in(ahead, other - number * width) == scan.beats(@entries(level)[other], bar, @ties)
    }
  }

  if ahead == 0 { none } else { number * width + lanes.first(ahead, direction) }
}

// The first entry after this one in its group that beats it.
internal inline fn Ranks.successor(self, level: Int, entry: Size, direction: Direction) -> Size? {
  proved require @is_ranked() and @has_entry(level, entry)
  claim is_first_beater(
    result,
    @entries(level)[entry],
    @entries(level),
    @ties,
    direction,
    far(entry, direction),
    far(entry / width, direction) * width,
  )
  claim never panics

  lane = lanes.lane_of(entry)
  records = @records_from(level, entry, direction)
  proof second_in_group(self, records, level, entry, direction)
  ahead = records & ~lanes.only(lane)
  if ahead == 0 { none } else { entry - lane + lanes.first(ahead, direction) }
}

// The first entry of a group that beats a bar, which the group's peak does.
internal inline fn Ranks.first_within(
  self,
  level: Int,
  number: Size,
  bar: T,
  direction: Direction,
) -> Size {
  proved require @is_stored() and @has_group(level, number)
  proved require scan.beats(@entries(level + 1)[number], bar, @ties)
  claim is_first_beater(
    result,
    bar,
    @entries(level),
    @ties,
    direction,
    near(number, direction) * width,
    far(number, direction) * width,
  )
  claim never panics
  claim terminates

  beaters = @beaters(level, number, bar)
  proof group_layout(self, level, number)
  prove is_in(beaters, @levels[level].groups[number].peak)

  number * width + lanes.first(beaters, direction)
}

// The records in a group of items, for a scan that comes to it with a bar that its peak beats.
internal inline fn Ranks.items_over(self, number: Size, bar: T, direction: Direction) -> Mask {
  proved require @is_ranked()
    and @has_group(0, number)
    and scan.beats(@entries(1)[number], bar, @ties)
  claim @has_records_over(result, bar, direction, number)
  claim never panics
  claim terminates

  @records_of(0, number, direction) & @beaters(0, number, bar)
}

// Whether a scan from this entry meets one of its group's highest values.
internal fn Ranks.meets_peak(self, level: Int, entry: Size, direction: Direction) -> Bool {
  proved require @is_ranked() and @has_entry(level, entry)
  claim result == is_highest(
    @entries(level + 1)[entry / width],
    @entries(level),
    near(entry, direction),
    far(entry / width, direction) * width,
  )
  claim never panics

  group = @levels[level].groups[lanes.group_of(entry)]
  lane = lanes.lane_of(entry)
  if direction == :forward { lane <= group.last_peak } else { lane >= group.peak }
}

// The position of the first item beyond `start` that beats it.
internal inline fn Ranks.next_record(self, start: Size, direction: Direction) -> Int? {
  spec items = @entries(0)
  spec from = far(start, direction)

  proved require @is_valid() and start < @size
  claim start < items.size
    and is_first_beater(
      result,
      items[start],
      items,
      @ties,
      direction,
      from,
      if direction == :forward { @size } else { 0 },
    )
  claim Steps {
    searches: if start < @grouped() { 2 * @top() } else { @top() },
    lookups: @top() + 33,
  }.suffice()

  claim never panics
  claim terminates

  lane = lanes.lane_of(start)
  records = @items_from(start, direction)
  proof sizes(self)
  proof second_in_group(self, records, 0, start, direction)
  nearby = records & ~lanes.only(lane)
  if nearby != 0 { return start - lane + lanes.first(nearby, direction) }

  bar = @value(0, start)
  if start >= @tail_start() {
    if direction == :forward or @top() == 0 { return none }
    proof last_cut(self, @top(), 1)
    if not @beats(@highest(), bar) {
      proof pass_losers(self, bar, direction, from, @top(), 1, 0)
      return none
    }

    return @first_beater(@top(), 0, bar, direction, proof_only(from))
  }

  @beater_beyond_group(start, bar, direction)
}

// The position of the first item beyond `start` that beats it, where none in its own group does.
inline fn Ranks.beater_beyond_group(self, start: Size, bar: T, direction: Direction) -> Int? {
  spec items = @entries(0)
  spec from = far(start, direction)

  proved require @is_valid()
    and start < @grouped()
    and start < items.size
    and identical(bar, items[start])
  proved require none_beats(bar, items, @ties, from, far(start / width, direction) * width)
  claim is_first_beater(
    result,
    bar,
    items,
    @ties,
    direction,
    from,
    if direction == :forward { @size } else { 0 },
  )
  claim Steps { searches: 2 * @top(), lookups: @top() }.suffice()
  claim never panics
  claim terminates

  proof {
    sizes(self)
    unbeaten_meets_peak(self, 0, start, direction)
  }

  // While the bar is as high as the entry that it's in, the horizons say what beats it.
  var entry = lanes.group_of(start), is_peak = @meets_peak(0, start, direction)
  for level in 1..@top() {
    // Nothing beats the bar up to the end of this entry.
    invariant in_order(from, @cut(level, far(entry, direction)), direction)
      and none_beats(bar, items, @ties, from, @cut(level, far(entry, direction)))
    invariant Steps { searches: level - 1, lookups: level - 1 }.suffice()
    invariant entry < @entries(level).size and bar <= @entries(level)[entry]
    invariant is_peak == (bar == @entries(level)[entry])

    proof unbeaten_meets_peak(self, level, entry, direction)
    next = if is_peak {
      @successor(level, entry, direction)
    } else {
      @next_beater(level, entry, bar, direction)
    }

    spec end = far(entry / width, direction) * width
    prove is_first_beater(next, bar, @entries(level), @ties, direction, far(entry, direction), end)
    if next is some(beater) {
      proof pass_losers(
        self,
        bar,
        direction,
        from,
        level,
        far(entry, direction),
        near(beater, direction),
      )
      return @first_beater(level, beater, bar, direction, proof_only(from))
    }

    proof pass_losers(self, bar, direction, from, level, far(entry, direction), end)
    is_peak = is_peak and @meets_peak(level, entry, direction)
    entry = lanes.group_of(entry)
  }

  if direction == :backward { return none }
  in_reach = @tail_records_over(bar)
  proof last_cut(self, @top(), 1)
  proof first_in_tail(self, in_reach, bar)
  if in_reach == 0 { none } else { @tail_start() + lanes.first(in_reach, :forward) }
}

// The position of the first item that beats a bar, within an entry that does.
inline fn Ranks.first_beater(
  self,
  top: Int,
  whole: Size,
  bar: T,
  direction: Direction,
  from: ProofOnly<Int>,
) -> Size {
  proved require @is_valid() and top > 0 and @has_first_beater(top, whole, bar, direction, from)
  claim is_first_beater(
    result,
    bar,
    @entries(0),
    @ties,
    direction,
    from,
    if direction == :forward { @size } else { 0 },
  )
  claim Steps { searches: top }.suffice()
  claim never panics
  claim terminates

  proof sizes(self)
  var entry = whole
  for level in reverse 0..top {
    invariant Steps { searches: top - level }.suffice()
    invariant @has_first_beater(level, entry, bar, direction, from)
      and (level > 0 or entry < @grouped())

    within = @first_within(level, entry, bar, direction)
    proof spans.group_cuts(@grouped(), level, entry)
    proof pass_losers(
      self,
      bar,
      direction,
      from,
      level,
      near(entry, direction) * width,
      near(within, direction),
    )
    entry = within
  }

  entry
}

// Adds an item to the tail. If that fills it, `close_tail` has to be called next.
internal inline fn Ranks.push(edit self, take value: T) {
  proved require @is_valid() and value == value
  claim @is_ranked() and @extends(old self, old value)
  claim @size == @grouped() + width or @is_valid()
  claim never panics
  claim terminates

  spec was = self
  spec new_value = value
  proof {
    sizes(self)
    tail_layout(self)
    last_in_tail(self, value)
  }

  lane = lanes.lane_of(@size)
  values = @levels[0].values[..]
  is_new_record = @tail_records == 0
    or @beats(value, values[values.size - lane + lanes.last(@tail_records, :forward)])
  @tail_records |= Mask(Int(is_new_record)) << lane
  @push_unranked(value)
  proof if @size < @grouped() + width { tail_is_extended(was, self, new_value, is_new_record) }
}

// The same, but it leaves the tail's records out of date until `close_tail` or `rank_tail` is
// called.
internal inline fn Ranks.push_unranked(edit self, take value: T) {
  proved require @is_ranked() and @size < @grouped() + width and value == value
  claim @is_ranked() and @extends(old self, old value) and @tail_records == old @tail_records
  claim never panics

  proof level_survives(
    @levels[0].groups,
    @levels[0].horizons,
    @entries(0),
    @entries(0) + [value],
    @ties,
    unchanged,
    unchanged,
  )
  @model = proof_only(@model_plus(0, value))
  @levels[0].values.push(value)
  @size += 1
}

internal fn Ranks.rank_tail(edit self) {
  proved require @is_ranked() and @size < @grouped() + width
  proved require @size > @grouped() or @tail_records == 0
  claim @is_valid() and @has_shape_of(old self) and identical(@model, old @model)
  claim never panics
  claim terminates

  if @size > @tail_start() { @tail_records = @tail_records_from(0, :forward) }
}

// Makes room for this many items in an empty tournament.
internal fn Ranks.reserve(edit self, size: Size) {
  proved require @is_valid()
  claim identical(self, old self)
  claim never panics

  proof sizes(self)
  @levels[0].values.reserve_exact(size)
  @levels[0].groups.reserve_exact(size / width)
  @levels[0].horizons.reserve_exact(size / width)
}

// Returns the value that's replaced, and the highest level that has a changed entry.
internal inline fn Ranks.set(edit self, position: Size, take value: T) -> (T, Int) {
  proved require @is_valid() and position < @size and value == value
  claim @is_valid() and @has_shape_of(old self)
  claim position < (old self).entries(0).size
    and identical(result.0, (old self).entries(0)[position])
  claim identical(@entries(0), (old self).entries(0).with_item_at(position, old value))
  claim result.1 >= 0 and @has_entries_of(old self, result.1 + 1, @top())
  claim Steps {
    searches: 2 * @top(),
    lookups: if position < @grouped() { 165 * @top() + 1 } else { width },
  }.suffice()

  claim never panics
  claim terminates

  spec was = self
  spec new_value = value
  proof sizes(self)
  (home, index) = @locate(0, position)
  previous = replace(edit @levels[home].values[index], value)
  @model = proof_only(was.model_with(0, position, home, new_value))
  proof overwrite_is_stored(was, self, 0, position, home, index, new_value)
  prove identical(@entries(0), was.entries(0).with_item_at(position, new_value))
  if position < @tail_start() {
    proof overwrite_is_ranked(was, self, 0, position, home, index, new_value, -1)
    changed_level = @settle(0, position, proof_only(home))
    proof tail_is_kept(was, self)
    return (previous, changed_level)
  }

  prove home == 0

  proof level_survives(
    @levels[0].groups,
    @levels[0].horizons,
    was.entries(0),
    @entries(0),
    @ties,
    unchanged,
    unchanged,
  )
  @rank_tail()
  (previous, 0)
}

// Makes a full tail into a group. Returns the highest level that has a new or changed entry.
internal inline fn Ranks.close_tail(edit self) -> Int {
  proved require @is_ranked() and @size == @grouped() + width
  claim @is_valid()
    and @grouped() == @size
    and @tail_records == 0
    and @has_grown_from(old self, result)
  claim Steps { searches: 2 * (@top() - 1) + width, lookups: 165 * (@top() - 1) + 2 }.suffice()
  claim never panics
  claim terminates

  spec was = self
  spec items = @entries(0)
  spec number = @entries(1).size
  proof tail_layout(self)
  proof level_sizes(self, 0)
  start = @levels[0].values.size - width
  horizons = @horizons_of(@levels[0].values[start..])
  proof peaks_are_found(Group { last: width - 1 }, horizons, items, @ties, number)
  group = Group { last: width - 1 }.with_peaks(horizons)
  @levels[0].horizons.push(horizons)
  @levels[0].groups.push(group)
  @tail_records = 0
  peak = @levels[0].values.swap_remove(start + group.peak)
  @model = proof_only(@model_plus(1, peak))
  proof {
    prove identical(peak, items[number * width + group.peak])
    tail_is_closed(was.levels[0], @levels[0], items, was.entries(1), group)
    level_is_reranked(was.levels[0], @levels[0], items, items, @ties, number, unchanged)
  }

  prove identical(@present(1), was.entries(1))
  @add_entry(peak)
}

// The horizons of a full tail, which has these values.
inline fn Ranks.horizons_of(self, values: [T]) -> Horizons {
  spec items = @entries(0)
  spec number = @entries(1).size

  require values.size == width
  proved require has_no_nan(items) and items.size == number * width + width
  proved require every lane in 0..width { identical(values[lane], items[number * width + lane]) }
  claim are_horizons(result[0], items, @ties, :forward, number, unchanged)
  claim are_horizons(result[1], items, @ties, :backward, number, unchanged)
  claim Steps {}.suffice()
  claim never panics
  claim terminates

  var horizons: Horizons = [[0; width]; 2]
  for lane in 0..width {
    unbeaten = match @ties {
      :ignored => lanes.where_wide_lane(other => values[other] >= values[lane])
      :counted => lanes.where_wide_lane(other => values[other] > values[lane])
    }

    proof own_horizon(unbeaten, items, @ties, :forward, number, lane)
    proof own_horizon(unbeaten, items, @ties, :backward, number, lane)
    horizons[0][lane] = horizon(unbeaten, lane, :forward)
    horizons[1][lane] = horizon(unbeaten, lane, :backward)
  }

  horizons
}

inline fn horizon(unbeaten: Mask, lane: Lane, direction: Direction) -> u8 {
  lanes.steps_past(unbeaten & lanes.before(lane, direction), direction)
}

// One direction's last record is the first of the highest values, and the other's is the last.
inline fn Group.with_peaks(self, horizons: Horizons) -> Group {
  proved require records_by(horizons[0], 0, :forward) != 0
    and records_by(horizons[1], width - 1, :backward) != 0
  claim Steps { lookups: 2 }.suffice()
  claim never panics

  forward = lanes.last(records_by(horizons[0], 0, :forward), :forward)
  backward = lanes.last(records_by(horizons[1], width - 1, :backward), :backward)
  Group { ..self, peak: u8(min(forward, backward)), last_peak: u8(max(forward, backward)) }
}

// Appends an entry to level 1. Returns the highest level that has a new or changed entry.
inline fn Ranks.add_entry(edit self, take value: T) -> Int {
  proved require @awaits(1, value)
  claim @is_ranked()
    and @grouped() == @size
    and @tail_records == old @tail_records
    and @has_grown_from(old self, result)
  claim Steps { searches: 2 * (@top() - 1), lookups: 165 * (@top() - 1) }.suffice()
  claim never panics
  claim terminates

  // Where the last group is full, the value starts a group of its own, and is that group's peak.
  var level = 1
  while level < @top() and @levels[level].groups.last()?.last == u8(width - 1) {
    invariant @awaits(level, value) and @tail_records == old @tail_records
    invariant @has_grown_from(old self, level) and @levels.size == old @levels.size
    decreases @top() - level

    @start_group_with(level, value)
    level += 1
  }

  if level > @top() {
    @levels.push(Level { values: [value] })
    proof ungrouped(@levels[level], @entries(level), @ties)
    return level
  }

  if level == @top() { @add_level(value) }
  spec was = self
  spec new_value = value
  spec earlier = @present(level)
  proof last_group(@levels[level], earlier, @entries(level + 1))
  entry = @levels[level].extend_last_group(value)
  proof group_is_extended(
    was.levels[level],
    @levels[level],
    earlier,
    @entries(level + 1),
    new_value,
  )
  proof new_entry_is_changed(was.levels[level], @levels[level], earlier, @ties, new_value)
  @settle(level, entry, proof_only(level))
}

// Gives a level a new group, whose only entry is now awaited on the level above.
inline fn Ranks.start_group_with(edit self, level: Int, value: T) {
  proved require @awaits(level, value) and level < @top()
  proved require @levels[level].groups.last()?.last == u8(width - 1)
  claim @awaits(level + 1, value) and @tail_records == old @tail_records
  claim @has_grown_from(old self, level + 1) and @levels.size == old @levels.size
  claim never panics

  spec was = self
  spec present = @present(level)
  @levels[level].start_group()
  proof group_is_started(
    was.levels[level],
    @levels[level],
    present,
    @entries(level + 1),
    @ties,
    value,
  )
  @model = proof_only(@model_plus(level + 1, value))
}

// Makes the top level's entry the peak of a group, so that it can be given another.
inline fn Ranks.add_level(edit self, awaited: T) {
  proved require @awaits(@top(), awaited)
  claim @awaits(old @top(), awaited)
    and @present(old @top()).size == 1
    and @tail_records == old @tail_records
  claim @has_grown_from(old self, old @top())
    and @top() == old @top() + 1
    and @entries(@top()).size == 1
  claim never panics

  level = @top()
  spec present = @present(level)
  proof ungrouped(@levels[level], present, @ties)
  highest = @levels[level].values.remove(0)
  spec emptied = @levels[level]
  @levels[level].start_group()
  proof group_is_started(emptied, @levels[level], [], [], @ties, highest)
  @model = proof_only(@model_plus(level + 1, highest))
  @levels.push(Level { values: [highest] })
}

fn Level.start_group<T: Ordered + Owned>(edit self) {
  claim @starts_group_after(old self)
  claim never panics

  var horizons: Horizons = [[no_entry; width]; 2]
  horizons[0][0] = 0
  horizons[1][0] = 0
  @horizons.push(horizons)
  @groups.push(Group {})
}

// Returns the new entry.
fn Level.extend_last_group<T: Ordered + Owned>(edit self, take value: T) -> Size {
  spec last = (old self).groups[old @groups.size - 1]

  proved require @groups.size > 0 and last.peak <= last.last < width - 1
  proved require @values.size == (@groups.size - 1) * (width - 1) + last.last
  claim @extends_group_of(old self, old value)
    and result == (@groups.size - 1) * width + last.last + 1
  claim never panics

  number = @groups.size - 1
  @groups[number].last += 1
  @values.push(value)
  @values.swap(number * (width - 1) + @groups[number].peak, @values.size - 1)
  number * width + @groups[number].last
}

// Catches up with an entry's new value, in its group and in each one above whose peak it changes.
// Returns the highest level that has a changed entry.
simd fn Ranks.settle(
  edit self,
  first_level: Int,
  first_entry: Size,
  first_reach: ProofOnly<Int>,
) -> Int {
  proved require @is_unsettled(first_level, first_entry, first_reach)
  proved require first_level > 0 or first_entry < @grouped()
  claim @is_ranked() and @has_shape_of(old self) and @tail_records == old @tail_records
  claim first_reach <= result <= @top()
  claim @has_entries_of(old self, 0, first_level + 1)
    and @has_entries_of(old self, result + 1, @levels.size)
  claim Steps {
    searches: 2 * (@top() - first_level),
    lookups: 165 * (@top() - first_level),
  }.suffice()

  claim never panics
  claim terminates

  simd512.enable()
  var level = first_level, entry = first_entry, reach = first_reach
  while level < @top() {
    invariant Steps {
      searches: 2 * (level - first_level),
      lookups: 165 * (level - first_level),
    }.suffice()

    invariant @is_unsettled(level, entry, reach) and (level > 0 or entry < @grouped())
    invariant first_level <= level and first_reach <= reach
    invariant @has_shape_of(old self) and @tail_records == old @tail_records
    invariant @has_entries_of(old self, 0, first_level + 1)
      and @has_entries_of(old self, reach + 1, @levels.size)
    decreases @top() - level

    proof level_sizes(self, level)
    reach = @rerank(level, entry, reach) else return level
    (level, entry) = (level + 1, lanes.group_of(entry))
  }

  proof level_survives(
    @levels[level].groups,
    @levels[level].horizons,
    @entries(level),
    @entries(level),
    @ties,
    entry,
    unchanged,
  )
  level
}

// Brings a changed entry's group up to date. Returns none if that hasn't changed the level above.
inline fn Ranks.rerank(
  edit self,
  level: Int,
  entry: Size,
  reach: ProofOnly<Int>,
) -> ProofOnly<Int>? {
  proved require @is_unsettled(level, entry, reach) and @has_entry(level, entry)
  claim @has_shape_of(old self)
    and @tail_records == old @tail_records
    and @has_entries_of(old self, 0, level + 1)
  claim if result is some(new_reach) {
    new_reach >= reach
      and @is_unsettled(level + 1, entry / width, new_reach)
      and @has_entries_of(old self, new_reach + 1, @levels.size)
  } else {
    reach == level and @is_ranked() and @has_entries_of(old self, level + 1, @levels.size)
  }

  claim Steps { searches: 2, lookups: 165 }.suffice()
  claim never panics
  claim terminates

  spec was = self
  number = lanes.group_of(entry)
  lane = lanes.lane_of(entry)
  proof group_layout(self, level, number)
  prove @is_ranked_on(level, entry) by { prove ancestor(entry, level, level) == entry }
  prove reach == level or is_peak(@levels[level].groups, ancestor(entry, level, level))
  horizons = @revised_horizons(level, entry)
  before = @levels[level].groups[number]
  proof peaks_are_found(before, horizons, @entries(level), @ties, number)
  after = before.with_peaks(horizons)
  proof {
    group_survives(
      @levels[level].groups,
      @levels[level].horizons,
      @entries(level),
      @entries(level),
      @ties,
      number,
      entry,
      entry,
    )
    peak_stays(before, after, @entries(level), number, entry)
    ancestors_of_group(entry, level, @levels.size)
  }

  var new_reach: ProofOnly<Int> = proof_only(max(reach, level + 1))
  if after.peak != before.peak {
    (home, index) = @locate(level + 1, number)
    @exchange_peak(level, number, after.peak, home, index)
    proof overwrite_is_ranked(
      was,
      self,
      level + 1,
      number,
      home,
      index,
      @entries(level)[number * width + after.peak],
      reach,
    )
    new_reach = proof_only(max(reach, home))
  } else if lane == before.peak {
    proof if reach == level {
      level_survives(
        @levels[level + 1].groups,
        @levels[level + 1].horizons,
        @entries(level + 1),
        @entries(level + 1),
        @ties,
        unchanged,
        number,
      )
    }
  }

  proof last_peak_is_ignored(
    @levels[level].values,
    @levels[level].groups,
    @entries(level),
    @entries(level + 1),
    number,
    after,
  )
  @levels[level].groups[number] = after
  @levels[level].horizons[number] = horizons
  proof level_is_reranked(
    was.levels[level],
    @levels[level],
    @entries(level),
    @entries(level),
    @ties,
    number,
    entry,
  )
  if lane != before.peak and lane != after.peak { none } else { new_reach }
}

// What the horizons of an entry's group should be, now that its value has changed.
inline fn Ranks.revised_horizons(self, level: Int, entry: Size) -> Horizons {
  proved require @is_stored() and @has_entry(level, entry)
  proved require level < @levels.size and @is_ranked_on(level, entry)
  claim are_horizons(result[0], @entries(level), @ties, :forward, entry / width, unchanged)
  claim are_horizons(result[1], @entries(level), @ties, :backward, entry / width, unchanged)
  claim Steps { searches: 2, lookups: 162 }.suffice()
  claim never panics
  claim terminates

  number = lanes.group_of(entry)
  proof group_layout(self, level, number)
  value = @value(level, entry)
  beaters = @beaters_given(level, number, value, @ties, @beats(@value(level + 1, number), value))
  unbeaten = @unbeaten(level, number, value)
  [
    @revised_toward(level, entry, beaters, unbeaten, :forward),
    @revised_toward(level, entry, beaters, unbeaten, :backward),
  ]
}

inline fn Ranks.revised_toward(
  self,
  level: Int,
  entry: Size,
  beaters: Mask,
  unbeaten: Mask,
  direction: Direction,
) -> [u8; width] {
  spec entries = @entries(level)

  proved require @is_stored() and @has_entry(level, entry)
  proved require level < @levels.size and @is_ranked_on(level, entry)
  proved require are_unbeaten(unbeaten, entries[entry], entries, @ties, entry / width)
  proved require every lane in 0..width {
    is_in(beaters, lane)
      == (entry / width * width + lane < entries.size
        and scan.beats(entries[entry / width * width + lane], entries[entry], @ties))
  }

  claim are_horizons(result, entries, @ties, direction, entry / width, unchanged)
  claim Steps { lookups: 94 - lanes.steps_to(entry % width, direction) }.suffice()
  claim never panics
  claim terminates

  number = lanes.group_of(entry)
  lane = lanes.lane_of(entry)
  proof group_layout(self, level, number)
  proof group_survives(
    @levels[level].groups,
    @levels[level].horizons,
    entries,
    entries,
    @ties,
    number,
    entry,
    entry,
  )
  stale = @levels[level].horizons[number][Int(direction)]
  distance = lanes.steps_to(lane, direction) + 1
  later = lanes.after(lane, direction)
  freed = lanes.where_lane(other => stale[other] == distance) & later & beaters
  var horizons = raised(stale, later & ~beaters, distance)
  horizons[lane] = horizon(unbeaten, lane, direction)
  prove every other in 0..width {
    if is_in(freed, other) {
      is_freed(entries, @ties, direction, entry, number * width + other)
    } else {
      is_horizon(horizons[other], entries, @ties, direction, number, other, unchanged)
    }
  } by {
    if other == lane {
      own_horizon(unbeaten, entries, @ties, direction, number, lane)
    } else {
      unfold are_horizons(stale, entries, @ties, direction, number, entry)
      other_horizon(stale[other], entries, @ties, direction, number, other, lane)
    }
  }

  if freed != 0 {
    @look_further_back(edit horizons, level, entry, freed, direction)
  }

  horizons
}

// The same horizons, but with at least this many steps in the lanes that are blocked.
inline fn raised(horizons: [u8; width], blocked: Mask, distance: u8) -> [u8; width] {
  claim every lane in 0..width {
    result[lane]
      == if is_in(blocked, lane) { max(horizons[lane], distance) } else { horizons[lane] }
  }

  claim never panics

  var revised = horizons
  for lane in 0..width {
    revised[lane] = max(horizons[lane], if lanes.has(blocked, lane) { distance } else { 0 })
  }

  revised
}

// The entries that a changed one no longer blocks can now be seen from further back. They rise, and
// so do the entries that could block them instead, so one pass over each is enough.
inline fn Ranks.look_further_back(
  self,
  edit horizons: [u8; width],
  level: Int,
  entry: Size,
  freed: Mask,
  direction: Direction,
) {
  spec entries = @entries(level)
  spec start = entry / width * width

  proved require @is_stored() and @has_entry(level, entry)
  proved require level < @levels.size and @is_ranked_on(level, entry)
  proved require every lane in 0..width {
    if is_in(freed, lane) {
      is_freed(entries, @ties, direction, entry, start + lane)
    } else {
      is_horizon(horizons[lane], entries, @ties, direction, entry / width, lane, unchanged)
    }
  }

  claim are_horizons(horizons, entries, @ties, direction, entry / width, unchanged)
  claim Steps { lookups: 94 - lanes.steps_to(entry % width, direction) }.suffice()
  claim never panics
  claim terminates

  number = lanes.group_of(entry)
  back = lanes.opposite(direction)
  proof group_layout(self, level, number)
  all_blockers = @records_behind(level, entry, back)
  proof lanes.left_after(freed, entry % width, direction)
  proof lanes.left_after(all_blockers, entry % width, back)
  var rest = freed, blockers = all_blockers
  while rest != 0 {
    invariant Steps {
      lookups: 1
        + 3 * (lanes.left_from(freed, direction) - lanes.left_from(rest, direction))
        + 2 * (lanes.left_from(all_blockers, back) - lanes.left_from(blockers, back)),
    }.suffice()

    invariant every lane in 0..width {
      if is_in(rest, lane) {
        is_in(freed, lane)
      } else {
        is_horizon(horizons[lane], entries, @ties, direction, number, lane, unchanged)
      }
    }

    invariant every lane in 0..width {
      if is_in(blockers, lane) { is_in(all_blockers, lane) }
    }

    invariant every lane in 0..width {
      every passed in 0..width {
        if is_in(rest, lane) and is_in(all_blockers, passed) and not is_in(blockers, passed) {
          scan.beats(entries[start + lane], entries[start + passed], @ties)
        }
      }
    }

    decreases lanes.left_from(rest, direction)

    lane = lanes.first(rest, direction)
    prove every later in 0..width {
      if is_in(rest, later) and later != lane {
        scan.beats(entries[start + later], entries[start + lane], @ties)
      }
    }

    proof lanes.fewer_are_left(rest, direction)
    rest &= ~lanes.only(lane)
    blockers = @drop_beaten(blockers, level, number, @value(level, number * width + lane), back)
    proof freed_horizon(blockers, entries, @ties, direction, number, lane, entry % width)
    horizons[lane] = lanes.steps_past(blockers, direction)
  }
}

// The records in its group for a scan that starts just after a changed entry.
inline fn Ranks.records_behind(self, level: Int, entry: Size, direction: Direction) -> Mask {
  proved require @is_stored() and @has_entry(level, entry)
  proved require level < @levels.size and @is_ranked_on(level, entry)
  claim @has_records(result, level, direction, far(entry, direction), entry / width)
  claim Steps { lookups: 1 }.suffice()
  claim never panics
  claim terminates

  number = lanes.group_of(entry)
  start = Lane.of(lanes.lane_of(entry) + direction.step) else return 0
  proof group_layout(self, level, number)
  proof group_survives(
    @levels[level].groups,
    @levels[level].horizons,
    @entries(level),
    @entries(level),
    @ties,
    number,
    entry,
    entry,
  )
  horizons = @levels[level].horizons[number][Int(direction)]
  proof horizons_give_records(horizons, @entries(level), @ties, direction, number, start, entry)
  records_by(horizons, start, direction)
}

// What's left of a set of a group's entries, from the first one that a value doesn't beat.
inline fn Ranks.drop_beaten(
  self,
  set: Mask,
  level: Int,
  number: Size,
  value: T,
  direction: Direction,
) -> Mask {
  spec entries = @entries(level)

  proved require @is_stored() and @has_group(level, number)
  proved require every lane in 0..width {
    if is_in(set, lane) { number * width + lane < entries.size }
  }

  claim every lane in 0..width {
    if is_in(result, lane) { is_in(set, lane) }
  }

  claim every lane in 0..width {
    if is_in(set, lane) and not is_in(result, lane) {
      scan.beats(value, entries[number * width + lane], @ties)
    }
  }

  claim result == 0
    or not scan.beats(value, entries[number * width + lanes.first(result, direction)], @ties)
  claim Steps {
    lookups: 2 * (lanes.left_from(set, direction) - lanes.left_from(result, direction)) + 2,
  }.suffice()

  claim never panics
  claim terminates

  proof level_sizes(self, level)
  var rest = set
  while rest != 0 {
    invariant Steps {
      lookups: 2 * (lanes.left_from(set, direction) - lanes.left_from(rest, direction)),
    }.suffice()

    invariant every lane in 0..width {
      if is_in(rest, lane) { is_in(set, lane) }
    }

    invariant every lane in 0..width {
      if is_in(set, lane) and not is_in(rest, lane) {
        scan.beats(value, entries[number * width + lane], @ties)
      }
    }

    decreases lanes.left_from(rest, direction)

    nearest = lanes.first(rest, direction)
    if not @beats(value, @value(level, number * width + nearest)) { break }
    proof lanes.fewer_are_left(rest, direction)
    rest &= ~lanes.only(nearest)
  }

  rest
}

// Moves the value in this lane up in place of its group's peak, which comes back down from its
// home.
fn Ranks.exchange_peak(edit self, level: Int, number: Size, lane: Lane, home: Int, index: Int) {
  spec value = (old self).entries(level)[number * width + lane]

  proved require @is_stored()
    and @has_group(level, number)
    and @is_home(level + 1, number, home, index)
  proved require identical(@levels[home].values[index], @entries(level + 1)[number])
  proved require number * width + lane < @entries(level).size
    and not is_peak(@levels[level].groups, number * width + lane)
  claim @is_stored() and @has_shape_of(old self) and @tail_records == old @tail_records
  claim @has_entries_of(old self, 0, level + 1)
    and @has_entries_of(old self, home + 1, @levels.size)
  claim @overwrites(old self, level + 1, number, home, index, value)
  claim every below in 0..level { identical(@levels[below], old @levels[below]) }
  claim @levels[level].horizons == old @levels[level].horizons
  claim @levels[level].groups == (old @levels[level].groups).with_item_at(number, Group {
    ..old @levels[level].groups[number],
    peak: u8(lane),
  })

  claim Steps {}.suffice()
  claim never panics

  spec was = self
  proof group_layout(self, level, number)
  proof slot_holds(self, level, number, lane)
  group = @levels[level].groups[number]
  start = number * (width - 1)
  @levels.edit_two(level, home, (edit lower, edit upper) => {
    swap(edit lower.values[start + group.slot(lane)], edit upper.values[index])
  })

  // The last value has to end up in the new gap.
  if lane != group.last and group.peak != group.last {
    @levels[level].values.swap(start + lane, start + group.peak)
  }

  @levels[level].groups[number].peak = u8(lane)
  @model = proof_only(was.model_with(level + 1, number, home, value))
  proof overwrite_is_stored(was, self, level + 1, number, home, index, value)
  proof peak_is_exchanged(
    was.levels[level],
    @levels[level],
    was.entries(level),
    was.entries(level + 1),
    number,
    lane,
  )
}
