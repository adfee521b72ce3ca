// Appends and corrections, which move values between the levels.
part of ranks

// Adds an item to the tail. If that fills it, `close_tail` has to be called next.
internal inline fn Ranks.push(edit self, take value: T) {
  proved require @is_valid() and value == value
  claim @is_ranked() and @extends(old self, old value)
  claim @size == @grouped() + width or @is_valid()
  claim never panics
  claim terminates

  spec was = self
  spec new_value = value
  proof {
    sizes(self)
    tail_layout(self)
    last_in_tail(self, value)
  }

  lane = lanes.lane_of(@size)
  values = @levels[0].values[..]
  is_new_record = @tail_records == 0
    or @beats(value, values[values.size - lane + lanes.last(@tail_records, :forward)])
  @tail_records |= Mask(Int(is_new_record)) << lane
  @push_unranked(value)
  proof if @size < @grouped() + width { tail_is_extended(was, self, new_value, is_new_record) }
}

// The same, but it leaves the tail's records out of date until `close_tail` or `rank_tail` is
// called.
internal inline fn Ranks.push_unranked(edit self, take value: T) {
  proved require @is_ranked() and @size < @grouped() + width and value == value
  claim @is_ranked() and @extends(old self, old value) and @tail_records == old @tail_records
  claim never panics

  proof level_survives(
    @levels[0].groups,
    @levels[0].horizons,
    @entries(0),
    @entries(0) + [value],
    @ties,
    unchanged,
    unchanged,
  )
  @model = proof_only(@model_plus(0, value))
  @levels[0].values.push(value)
  @size += 1
}

internal fn Ranks.rank_tail(edit self) {
  proved require @is_ranked() and @size < @grouped() + width
  proved require @size > @grouped() or @tail_records == 0
  claim @is_valid() and @has_shape_of(old self) and identical(@model, old @model)
  claim never panics
  claim terminates

  if @size > @tail_start() { @tail_records = @tail_records_from(0, :forward) }
}

// Makes room for this many items in an empty tournament.
internal fn Ranks.reserve(edit self, size: Size) {
  proved require @is_valid()
  claim identical(self, old self)
  claim never panics

  proof sizes(self)
  @levels[0].values.reserve_exact(size)
  @levels[0].groups.reserve_exact(size / width)
  @levels[0].horizons.reserve_exact(size / width)
}

// Returns the value that's replaced, and the highest level that has a changed entry.
internal inline fn Ranks.set(edit self, position: Size, take value: T) -> (T, Int) {
  proved require @is_valid() and position < @size and value == value
  claim @is_valid() and @has_shape_of(old self)
  claim position < (old self).entries(0).size
    and identical(result.0, (old self).entries(0)[position])
  claim identical(@entries(0), (old self).entries(0).with_item_at(position, old value))
  claim result.1 >= 0 and @has_entries_of(old self, result.1 + 1, @top())
  claim Steps {
    searches: 2 * @top(),
    lookups: if position < @grouped() { 165 * @top() + 1 } else { width },
  }.suffice()

  claim never panics
  claim terminates

  spec was = self
  spec new_value = value
  proof sizes(self)
  (home, index) = @locate(0, position)
  previous = replace(edit @levels[home].values[index], value)
  @model = proof_only(was.model_with(0, position, home, new_value))
  proof overwrite_is_stored(was, self, 0, position, home, index, new_value)
  prove identical(@entries(0), was.entries(0).with_item_at(position, new_value))
  if position < @tail_start() {
    proof overwrite_is_ranked(was, self, 0, position, home, index, new_value, -1)
    changed_level = @settle(0, position, proof_only(home))
    proof tail_is_kept(was, self)
    return (previous, changed_level)
  }

  prove home == 0

  proof level_survives(
    @levels[0].groups,
    @levels[0].horizons,
    was.entries(0),
    @entries(0),
    @ties,
    unchanged,
    unchanged,
  )
  @rank_tail()
  (previous, 0)
}

// Makes a full tail into a group. Returns the highest level that has a new or changed entry.
internal inline fn Ranks.close_tail(edit self) -> Int {
  proved require @is_ranked() and @size == @grouped() + width
  claim @is_valid()
    and @grouped() == @size
    and @tail_records == 0
    and @has_grown_from(old self, result)
  claim Steps { searches: 2 * (@top() - 1) + width, lookups: 165 * (@top() - 1) + 2 }.suffice()
  claim never panics
  claim terminates

  spec was = self
  spec items = @entries(0)
  spec number = @entries(1).size
  proof tail_layout(self)
  proof level_sizes(self, 0)
  start = @levels[0].values.size - width
  horizons = @horizons_of(@levels[0].values[start..])
  proof peaks_are_found(Group { last: width - 1 }, horizons, items, @ties, number)
  group = Group { last: width - 1 }.with_peaks(horizons)
  @levels[0].horizons.push(horizons)
  @levels[0].groups.push(group)
  @tail_records = 0
  peak = @levels[0].values.swap_remove(start + group.peak)
  @model = proof_only(@model_plus(1, peak))
  proof {
    prove identical(peak, items[number * width + group.peak])
    tail_is_closed(was.levels[0], @levels[0], items, was.entries(1), group)
    level_is_reranked(was.levels[0], @levels[0], items, items, @ties, number, unchanged)
  }

  prove identical(@present(1), was.entries(1))
  @add_entry(peak)
}

// Appends an entry to level 1. Returns the highest level that has a new or changed entry.
inline fn Ranks.add_entry(edit self, take value: T) -> Int {
  proved require @awaits(1, value)
  claim @is_ranked()
    and @grouped() == @size
    and @tail_records == old @tail_records
    and @has_grown_from(old self, result)
  claim Steps { searches: 2 * (@top() - 1), lookups: 165 * (@top() - 1) }.suffice()
  claim never panics
  claim terminates

  // Where the last group is full, the value starts a group of its own, and is that group's peak.
  var level = 1
  while level < @top() and @levels[level].groups.last()?.last == u8(width - 1) {
    invariant @awaits(level, value) and @tail_records == old @tail_records
    invariant @has_grown_from(old self, level) and @levels.size == old @levels.size
    decreases @top() - level

    @start_group_with(level, value)
    level += 1
  }

  if level > @top() {
    @levels.push(Level { values: [value] })
    proof ungrouped(@levels[level], @entries(level), @ties)
    return level
  }

  if level == @top() { @add_level(value) }
  spec was = self
  spec new_value = value
  spec earlier = @present(level)
  proof last_group(@levels[level], earlier, @entries(level + 1))
  entry = @levels[level].extend_last_group(value)
  proof group_is_extended(
    was.levels[level],
    @levels[level],
    earlier,
    @entries(level + 1),
    new_value,
  )
  proof new_entry_is_changed(was.levels[level], @levels[level], earlier, @ties, new_value)
  @settle(level, entry, proof_only(level))
}

// Gives a level a new group, whose only entry is now awaited on the level above.
inline fn Ranks.start_group_with(edit self, level: Int, value: T) {
  proved require @awaits(level, value) and level < @top()
  proved require @levels[level].groups.last()?.last == u8(width - 1)
  claim @awaits(level + 1, value) and @tail_records == old @tail_records
  claim @has_grown_from(old self, level + 1) and @levels.size == old @levels.size
  claim never panics

  spec was = self
  spec present = @present(level)
  @levels[level].start_group()
  proof group_is_started(
    was.levels[level],
    @levels[level],
    present,
    @entries(level + 1),
    @ties,
    value,
  )
  @model = proof_only(@model_plus(level + 1, value))
}

// Makes the top level's entry the peak of a group, so that it can be given another.
inline fn Ranks.add_level(edit self, awaited: T) {
  proved require @awaits(@top(), awaited)
  claim @awaits(old @top(), awaited)
    and @present(old @top()).size == 1
    and @tail_records == old @tail_records
  claim @has_grown_from(old self, old @top())
    and @top() == old @top() + 1
    and @entries(@top()).size == 1
  claim never panics

  level = @top()
  spec present = @present(level)
  proof ungrouped(@levels[level], present, @ties)
  highest = @levels[level].values.remove(0)
  spec emptied = @levels[level]
  @levels[level].start_group()
  proof group_is_started(emptied, @levels[level], [], [], @ties, highest)
  @model = proof_only(@model_plus(level + 1, highest))
  @levels.push(Level { values: [highest] })
}

fn Level.start_group<T: Ordered + Owned>(edit self) {
  claim @starts_group_after(old self)
  claim never panics

  var horizons: Horizons = [[no_entry; width]; 2]
  horizons[0][0] = 0
  horizons[1][0] = 0
  @horizons.push(horizons)
  @groups.push(Group {})
}

// Returns the new entry.
fn Level.extend_last_group<T: Ordered + Owned>(edit self, take value: T) -> Size {
  spec last = (old self).groups[old @groups.size - 1]

  proved require @groups.size > 0 and last.peak <= last.last < width - 1
  proved require @values.size == (@groups.size - 1) * (width - 1) + last.last
  claim @extends_group_of(old self, old value)
    and result == (@groups.size - 1) * width + last.last + 1
  claim never panics

  number = @groups.size - 1
  @groups[number].last += 1
  @values.push(value)
  @values.swap(number * (width - 1) + @groups[number].peak, @values.size - 1)
  number * width + @groups[number].last
}

// Catches up with an entry's new value, in its group and in each one above whose peak it changes.
// Returns the highest level that has a changed entry.
simd fn Ranks.settle(
  edit self,
  first_level: Int,
  first_entry: Size,
  first_reach: ProofOnly<Int>,
) -> Int {
  proved require @is_unsettled(first_level, first_entry, first_reach)
  proved require first_level > 0 or first_entry < @grouped()
  claim @is_ranked() and @has_shape_of(old self) and @tail_records == old @tail_records
  claim first_reach <= result <= @top()
  claim @has_entries_of(old self, 0, first_level + 1)
    and @has_entries_of(old self, result + 1, @levels.size)
  claim Steps {
    searches: 2 * (@top() - first_level),
    lookups: 165 * (@top() - first_level),
  }.suffice()

  claim never panics
  claim terminates

  simd512.enable()
  var level = first_level, entry = first_entry, reach = first_reach
  while level < @top() {
    invariant Steps {
      searches: 2 * (level - first_level),
      lookups: 165 * (level - first_level),
    }.suffice()

    invariant @is_unsettled(level, entry, reach) and (level > 0 or entry < @grouped())
    invariant first_level <= level and first_reach <= reach
    invariant @has_shape_of(old self) and @tail_records == old @tail_records
    invariant @has_entries_of(old self, 0, first_level + 1)
      and @has_entries_of(old self, reach + 1, @levels.size)
    decreases @top() - level

    proof level_sizes(self, level)
    reach = @rerank(level, entry, reach) else return level
    (level, entry) = (level + 1, lanes.group_of(entry))
  }

  proof level_survives(
    @levels[level].groups,
    @levels[level].horizons,
    @entries(level),
    @entries(level),
    @ties,
    entry,
    unchanged,
  )
  level
}

// Brings a changed entry's group up to date. Returns none if that hasn't changed the level above.
inline fn Ranks.rerank(
  edit self,
  level: Int,
  entry: Size,
  reach: ProofOnly<Int>,
) -> ProofOnly<Int>? {
  proved require @is_unsettled(level, entry, reach) and @has_entry(level, entry)
  claim @has_shape_of(old self)
    and @tail_records == old @tail_records
    and @has_entries_of(old self, 0, level + 1)
  claim if result is some(new_reach) {
    new_reach >= reach
      and @is_unsettled(level + 1, entry / width, new_reach)
      and @has_entries_of(old self, new_reach + 1, @levels.size)
  } else {
    reach == level and @is_ranked() and @has_entries_of(old self, level + 1, @levels.size)
  }

  claim Steps { searches: 2, lookups: 165 }.suffice()
  claim never panics
  claim terminates

  spec was = self
  number = lanes.group_of(entry)
  lane = lanes.lane_of(entry)
  proof group_layout(self, level, number)
  prove @is_ranked_on(level, entry) by { prove ancestor(entry, level, level) == entry }
  prove reach == level or is_peak(@levels[level].groups, ancestor(entry, level, level))
  horizons = @revised_horizons(level, entry)
  before = @levels[level].groups[number]
  proof peaks_are_found(before, horizons, @entries(level), @ties, number)
  after = before.with_peaks(horizons)
  proof {
    group_survives(
      @levels[level].groups,
      @levels[level].horizons,
      @entries(level),
      @entries(level),
      @ties,
      number,
      entry,
      entry,
    )
    peak_stays(before, after, @entries(level), number, entry)
    ancestors_of_group(entry, level, @levels.size)
  }

  var new_reach: ProofOnly<Int> = proof_only(max(reach, level + 1))
  if after.peak != before.peak {
    (home, index) = @locate(level + 1, number)
    @exchange_peak(level, number, after.peak, home, index)
    proof overwrite_is_ranked(
      was,
      self,
      level + 1,
      number,
      home,
      index,
      @entries(level)[number * width + after.peak],
      reach,
    )
    new_reach = proof_only(max(reach, home))
  } else if lane == before.peak {
    proof if reach == level {
      level_survives(
        @levels[level + 1].groups,
        @levels[level + 1].horizons,
        @entries(level + 1),
        @entries(level + 1),
        @ties,
        unchanged,
        number,
      )
    }
  }

  proof last_peak_is_ignored(
    @levels[level].values,
    @levels[level].groups,
    @entries(level),
    @entries(level + 1),
    number,
    after,
  )
  @levels[level].groups[number] = after
  @levels[level].horizons[number] = horizons
  proof level_is_reranked(
    was.levels[level],
    @levels[level],
    @entries(level),
    @entries(level),
    @ties,
    number,
    entry,
  )
  if lane != before.peak and lane != after.peak { none } else { new_reach }
}

// Moves the value in this lane up in place of its group's peak, which comes back down from its
// home.
fn Ranks.exchange_peak(edit self, level: Int, number: Size, lane: Lane, home: Int, index: Int) {
  spec value = (old self).entries(level)[number * width + lane]

  proved require @is_stored()
    and @has_group(level, number)
    and @is_home(level + 1, number, home, index)
  proved require identical(@levels[home].values[index], @entries(level + 1)[number])
  proved require number * width + lane < @entries(level).size
    and not is_peak(@levels[level].groups, number * width + lane)
  claim @is_stored() and @has_shape_of(old self) and @tail_records == old @tail_records
  claim @has_entries_of(old self, 0, level + 1)
    and @has_entries_of(old self, home + 1, @levels.size)
  claim @overwrites(old self, level + 1, number, home, index, value)
  claim every below in 0..level { identical(@levels[below], old @levels[below]) }
  claim @levels[level].horizons == old @levels[level].horizons
  claim @levels[level].groups == (old @levels[level].groups).with_item_at(number, Group {
    ..old @levels[level].groups[number],
    peak: u8(lane),
  })

  claim Steps {}.suffice()
  claim never panics

  spec was = self
  proof group_layout(self, level, number)
  proof slot_holds(self, level, number, lane)
  group = @levels[level].groups[number]
  start = number * (width - 1)
  @levels.edit_two(level, home, (edit lower, edit upper) => {
    swap(edit lower.values[start + group.slot(lane)], edit upper.values[index])
  })

  // The last value has to end up in the new gap.
  if lane != group.last and group.peak != group.last {
    @levels[level].values.swap(start + lane, start + group.peak)
  }

  @levels[level].groups[number].peak = u8(lane)
  @model = proof_only(was.model_with(level + 1, number, home, value))
  proof overwrite_is_stored(was, self, level + 1, number, home, index, value)
  proof peak_is_exchanged(
    was.levels[level],
    @levels[level],
    was.entries(level),
    was.entries(level + 1),
    number,
    lane,
  )
}
