// Why each value can still be found after values are added, replaced and moved between levels.
part of ranks

spec fn replaced<T>(values: [T], position: Int, value: T) -> [T] {
  if 0 <= position < values.size { values.with_item_at(position, value) } else { values }
}

// The entries, once the value that's kept for one of them on the level `home` has been replaced.
spec fn Ranks.model_with(self, level: Int, entry: Int, home: Int, value: T) -> Model<T> {
  opaque

  decreases home - level

  claim result.levels.size == @model.levels.size
  claim every other in 0..result.levels.size {
    identical(
      result.levels[other],
      if level <= other <= home {
        replaced(@entries(other), ancestor(entry, level, other), value)
      } else {
        @entries(other)
      },
    )
  }

  if home < level { return @model }
  below = @model_with(level, entry, home - 1, value)
  if not 0 <= home < below.levels.size { return below }
  Model {
    levels: below.levels.with_item_at(
      home,
      replaced(@entries(home), ancestor(entry, level, home), value),
    ),
  }
}

// Whether another version has the same tie policy, and as many entries on each level.
pub spec fn Ranks.has_shape_of(self, other: Ranks<T>) -> Bool {
  @ties == other.ties
    and @size == other.size
    and @levels.size == other.levels.size
    and @model.levels.size == other.model.levels.size
    and every level in 0..@levels.size { @entries(level).size == other.entries(level).size }
}

// Whether the levels between these two have the same entries in another version.
pub spec fn Ranks.has_entries_of(self, other: Ranks<T>, from: Int, to: Int) -> Bool {
  every level in from..to { identical(@entries(level), other.entries(level)) }
}

// Whether all is up to date, apart from what follows from a new value for an entry, which is also
// the value of its ancestors up to the level `reach`.
spec fn Ranks.is_unsettled(self, level: Int, entry: Int, reach: Int) -> Bool {
  @is_stored()
    and 0 <= level <= reach < @levels.size
    and 0 <= entry < @entries(level).size
    and (every other in level..reach {
      is_peak(@levels[other].groups, ancestor(entry, level, other))
    })
    and every other in 0..@levels.size {
      @is_ranked_on(
        other,
        if level <= other <= reach { ancestor(entry, level, other) } else { unchanged },
      )
    }
}

// Whether this differs from an earlier version, from one level up, only by a new value for an
// entry.
spec fn Ranks.overwrites(
  self,
  was: Ranks<T>,
  level: Int,
  entry: Int,
  home: Int,
  index: Int,
  value: T,
) -> Bool {
  @ties == was.ties
    and @size == was.size
    and @levels.size == was.levels.size
    and identical(@model, was.model_with(level, entry, home, value))
    and 0 <= level
    and every other in level..@levels.size {
      @levels[other].groups == was.levels[other].groups
        and @levels[other].horizons == was.levels[other].horizons
        and identical(
          @levels[other].values,
          if other == home {
            replaced(was.levels[other].values, index, value)
          } else {
            was.levels[other].values
          },
        )
    }
}

proof fn peak_is_replaced<T: Ordered>(
  values: [T],
  groups: [Group],
  entries: [T],
  peaks: [T],
  entry: Int,
  value: T,
) {
  require are_laid_out(values, groups, entries, peaks), is_peak(groups, entry), value == value
  claim are_laid_out(
    values,
    groups,
    replaced(entries, entry, value),
    replaced(peaks, entry / width, value),
  )
}

proof fn value_is_replaced<T: Ordered>(
  values: [T],
  groups: [Group],
  entries: [T],
  peaks: [T],
  entry: Int,
  value: T,
) {
  require are_laid_out(values, groups, entries, peaks),
    not is_peak(groups, entry),
    0 <= entry < entries.size,
    value == value
  claim are_laid_out(
    replaced(values, index_of(groups, entry), value),
    groups,
    replaced(entries, entry, value),
    peaks,
  )
}

proof fn overwrite_is_stored<T: Ordered + Owned>(
  was: Ranks<T>,
  now: Ranks<T>,
  level: Int,
  entry: Int,
  home: Int,
  index: Int,
  value: T,
) {
  require was.is_stored(), was.is_home(level, entry, home, index), entry >= 0, value == value
  require now.overwrites(was, level, entry, home, index, value)
  claim now.has_shape_of(was),
    now.has_entries_of(was, 0, level),
    now.has_entries_of(was, home + 1, now.levels.size)
  claim every other in level..now.levels.size {
    now.levels[other].stores(now.entries(other), now.entries(other + 1))
  } by {
    below = was.levels[other]
    if other < home {
      peak_is_replaced(
        below.values,
        below.groups,
        was.entries(other),
        was.entries(other + 1),
        ancestor(entry, level, other),
        value,
      )
    } else if other == home {
      value_is_replaced(
        below.values,
        below.groups,
        was.entries(other),
        was.entries(other + 1),
        ancestor(entry, level, other),
        value,
      )
    }
  }
}

// What was known about a level stays true, apart from the entry that has been replaced there.
proof fn overwrite_is_ranked<T: Ordered + Owned>(
  was: Ranks<T>,
  now: Ranks<T>,
  level: Int,
  entry: Int,
  home: Int,
  index: Int,
  value: T,
  reach: Int,
) {
  require now.overwrites(was, level, entry, home, index, value),
    was.levels.size == was.model.levels.size
  require every other in level..was.levels.size {
    was.is_ranked_on(other, if other <= reach { ancestor(entry, level, other) } else { unchanged })
  }

  claim every other in level..now.levels.size {
    now.is_ranked_on(
      other,
      if other <= max(reach, home) { ancestor(entry, level, other) } else { unchanged },
    )
  }
}

// The old peak comes down, and the entry in `lane` goes up in its place.
proof fn peak_is_exchanged<T: Ordered + Owned>(
  was: Level<T>,
  now: Level<T>,
  entries: [T],
  peaks: [T],
  number: Int,
  lane: Lane,
) {
  spec group = was.groups[number]
  spec start = number * (width - 1)

  require was.stores(entries, peaks),
    0 <= number < peaks.size,
    lane <= group.last,
    lane != group.peak
  require now.groups == was.groups.with_item_at(number, Group { ..group, peak: u8(lane) }),
    now.horizons == was.horizons
  require start + group.last <= now.values.size, now.values.size == was.values.size
  require identical(now.values[start + now.groups[number].slot(group.peak)], peaks[number])
  require lane == group.last
    or group.peak == group.last
    or identical(now.values[start + lane], was.values[start + group.peak])
  require every index in 0..now.values.size {
    index == start + group.slot(lane)
      or (index == start + group.peak and group.peak != group.last)
      or identical(now.values[index], was.values[index])
  }

  claim number * width + lane < entries.size
  claim now.stores(entries, replaced(peaks, number, entries[number * width + lane]))
}

// Where values are kept doesn't depend on which is the last of a group's highest.
proof fn last_peak_is_ignored<T: Ordered>(
  values: [T],
  groups: [Group],
  entries: [T],
  peaks: [T],
  number: Int,
  group: Group,
) {
  require are_laid_out(values, groups, entries, peaks), 0 <= number < groups.size
  require group.peak == groups[number].peak, group.last == groups[number].last
  claim are_laid_out(values, groups.with_item_at(number, group), entries, peaks)
}

// What's unsettled above an entry's group, in terms of that group.
proof fn ancestors_of_group(entry: Int, level: Int, end: Int) {
  claim every above in level + 1..end {
    ancestor(entry, level, above) == ancestor(entry / width, level + 1, above)
  }
}

// The tail's records only depend on its own items.
proof fn tail_is_kept<T: Ordered + Owned>(was: Ranks<T>, now: Ranks<T>) {
  require was.is_valid(),
    now.is_ranked(),
    now.has_shape_of(was),
    now.tail_records == was.tail_records
  require agree(was.entries(0), now.entries(0), was.grouped(), was.size, unchanged)
  claim now.is_valid()

  unfold was.is_valid()
}
