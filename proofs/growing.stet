// Why the tournament stays in order as items, groups and levels are added.
part of ranks

// Whether this is an earlier version with one more item in its tail.
pub spec fn Ranks.extends(self, was: Ranks<T>, value: T) -> Bool {
  @ties == was.ties
    and @size == was.size + 1
    and @levels.size == was.levels.size
    and @grouped() == was.grouped()
    and identical(@entries(0), was.entries(0) + [value])
    and @has_entries_of(was, 1, @levels.size)
}

// Whether this has the items of an earlier version, and at least its entries on each level. Above
// the level `changed`, those that are in groups are the same.
pub spec fn Ranks.has_grown_from(self, was: Ranks<T>, changed: Int) -> Bool {
  @ties == was.ties
    and @size == was.size
    and @top() >= was.top()
    and identical(@entries(0), was.entries(0))
    and (every level in 0..@levels.size { @entries(level).size >= was.entries(level).size })
    and 1 <= changed <= @top() + 1
    and @has_entries_of(was, changed + 1, @top())
}

// Whether a level is stored and ranked, if it has these entries.
inline spec fn Ranks.is_sound_on(self, level: Int, entries: [T]) -> Bool {
  require 0 <= level < @levels.size

  @levels[level].stores(entries, @entries(level + 1))
    and ranks_all(@levels[level].groups, @levels[level].horizons, entries, @ties, unchanged)
}

// All of a level's entries but the last.
spec fn Ranks.present(self, level: Int) -> [T] {
  @entries(level)[..max(@entries(level).size - 1, 0)]
}

// Whether all is in order, except that one level has yet to be given its last entry, which has this
// value. If that's its first too, the level doesn't exist yet.
spec fn Ranks.awaits(self, level: Int, value: T) -> Bool {
  present = @present(level)
  1 <= level <= @levels.size
    and @model.levels.size == max(@levels.size, level + 1)
    and @entries(0).size == @size
    and @grouped() == @size
    and value == value
    and identical(@entries(level), present + [value])
    and (level < @levels.size or (level == 1 and present.is_empty()))
    and (every other in 0..@levels.size {
      @is_sound_on(other, if other == level { present } else { @entries(other) })
    })
    and (every other in 1..@levels.size {
      other == level or is_grouped_into(@entries(other).size, @entries(other + 1).size)
    })
    and if level < @top() {
      present.size > 0 and (present.size - 1) / width == @entries(level + 1).size - 1
    } else {
      present.size == Int(level == @top())
    }
}

// The entries, with one more on a level, which may be new.
spec fn Ranks.model_plus(self, level: Int, value: T) -> Model<T> {
  require 0 <= level <= @model.levels.size

  if level == @model.levels.size { return Model { levels: @model.levels + [[value]] } }
  Model { levels: @model.levels.with_item_at(level, @entries(level) + [value]) }
}

proof fn tail_is_extended<T: Ordered + Owned>(
  was: Ranks<T>,
  now: Ranks<T>,
  value: T,
  is_new_record: Bool,
) {
  spec items = was.entries(0)

  require was.is_valid(), now.is_ranked(), now.extends(was, value), now.size < now.grouped() + width
  require now.tail_records == was.tail_records | (Mask(Int(is_new_record)) << (was.size % width))
  require is_new_record == stretches.beats_all(value, items, was.ties, was.grouped(), was.size)

  claim now.is_valid()

  sizes(was)
}

// A value is a record in the tail if it's the first there, or beats the last record.
proof fn last_in_tail<T: Ordered + Owned>(ranks: Ranks<T>, value: T) {
  spec items = ranks.entries(0)
  spec last = ranks.grouped() + lanes.last(ranks.tail_records, :forward)

  require ranks.is_valid()

  claim (ranks.tail_records == 0) == (ranks.size == ranks.grouped())
  claim ranks.tail_records == 0
    or (last < items.size
      and scan.beats(value, items[last], ranks.ties)
        == stretches.beats_all(value, items, ranks.ties, ranks.grouped(), ranks.size))

  sizes(ranks)
  if ranks.size > ranks.grouped() {
    last_record(
      ranks.tail_records,
      items,
      ranks.ties,
      :forward,
      ranks.grouped(),
      ranks.entries(1).size,
    )
  }
}

// The tail's last value takes the place of its peak.
proof fn tail_is_closed<T: Ordered + Owned>(
  was: Level<T>,
  now: Level<T>,
  entries: [T],
  peaks: [T],
  group: Group,
) {
  spec start = peaks.size * (width - 1)

  require was.stores(entries, peaks),
    entries.size == peaks.size * width + width,
    group.last == width - 1
  require now.groups == was.groups + [group], now.horizons.size == now.groups.size
  require identical(now.values, was.values.swap_removed(start + group.peak))

  claim now.stores(entries, peaks + [entries[peaks.size * width + group.peak]])
}

// Whether this is an earlier version with one more group, whose only entry is its peak.
spec fn Level.starts_group_after<T: Ordered + Owned>(self, was: Level<T>) -> Bool {
  identical(@values, was.values)
    and @groups == was.groups + [Group {}]
    and @horizons.size == was.horizons.size + 1
    and @horizons[..was.horizons.size] == was.horizons
    and every lane in 0..width {
      @horizons[was.horizons.size][0][lane] == (if lane == 0 { 0 } else { no_entry })
        and @horizons[was.horizons.size][1][lane] == (if lane == 0 { 0 } else { no_entry })
    }
}

proof fn group_is_started<T: Ordered + Owned>(
  was: Level<T>,
  now: Level<T>,
  entries: [T],
  peaks: [T],
  ties: Ties,
  value: T,
) {
  require was.stores(entries, peaks), ranks_all(was.groups, was.horizons, entries, ties, unchanged)
  require entries.size == peaks.size * width, value == value, now.starts_group_after(was)
  claim now.stores(entries + [value], peaks + [value])
  claim ranks_all(now.groups, now.horizons, entries + [value], ties, unchanged)
}

// Whether this is an earlier version with one more entry in its last group.
spec fn Level.extends_group_of<T: Ordered + Owned>(self, was: Level<T>, value: T) -> Bool {
  number = was.groups.size - 1
  group = was.groups.get(number) else return false
  gap = number * (width - 1) + group.peak
  group.last < width - 1
    and @groups == was.groups.with_item_at(number, Group { ..group, last: u8(group.last + 1) })
    and @horizons == was.horizons
    and @values.size == was.values.size + 1
    and gap < @values.size
    and identical(@values[gap], value)
    and (gap == was.values.size or identical(@values[was.values.size], was.values[gap]))
    and every index in 0..was.values.size {
      index == gap or identical(@values[index], was.values[index])
    }
}

proof fn group_is_extended<T: Ordered + Owned>(
  was: Level<T>,
  now: Level<T>,
  entries: [T],
  peaks: [T],
  value: T,
) {
  require was.stores(entries, peaks), entries.size < peaks.size * width, value == value
  require now.extends_group_of(was, value)
  claim now.stores(entries + [value], peaks)
}

// A new entry's group is ranked as if that entry had changed.
proof fn new_entry_is_changed<T: Ordered + Owned>(
  was: Level<T>,
  now: Level<T>,
  entries: [T],
  ties: Ties,
  value: T,
) {
  require ranks_all(was.groups, was.horizons, entries, ties, unchanged),
    now.extends_group_of(was, value)
  claim ranks_all(now.groups, now.horizons, entries + [value], ties, entries.size)
}

proof fn last_group<T: Ordered + Owned>(level: Level<T>, entries: [T], peaks: [T]) {
  require level.stores(entries, peaks), 0 < peaks.size, entries.size <= peaks.size * width
  claim level.groups[peaks.size - 1].last == entries.size - (peaks.size - 1) * width - 1
  claim level.groups[peaks.size - 1].peak <= level.groups[peaks.size - 1].last
}

// A level with no groups keeps just its entries' values.
proof fn ungrouped<T: Ordered + Owned>(level: Level<T>, entries: [T], ties: Ties) {
  require level.groups.is_empty(), level.horizons.is_empty(), entries.size <= 1
  claim level.stores(entries, []) == (identical(level.values, entries) and has_no_nan(entries))
  claim ranks_all(level.groups, level.horizons, entries, ties, unchanged)
}
