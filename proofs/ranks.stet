// What every append and correction leaves true of the tournament.
part of ranks

spec data Model<T> { levels: List<List<T>> }

// The values of a level's entries, wherever they're kept. Those of level 0 are the items.
pub spec fn Ranks.entries(self, level: Int) -> [T] { @model.levels.get(level) else [] }

// The number of items that are in groups.
pub spec fn Ranks.grouped(self) -> Int { @entries(1).size * width }

pub spec fn Ranks.is_valid(self) -> Bool {
  opaque

  claim if result { @is_ranked() }

  @is_ranked()
    and @size < @grouped() + width
    and @has_records(@tail_records, 0, :forward, @grouped(), @entries(1).size)
}

// Whether a set has exactly the records in a group, for a scan from the cut `start`.
pub spec fn Ranks.has_records(
  self,
  records: Mask,
  level: Int,
  direction: Direction,
  start: Int,
  number: Int,
) -> Bool {
  every lane in 0..width {
    is_in(records, lane)
      == is_record(@entries(level), @ties, direction, start, number * width + lane)
  }
}

// Whether every group's peaks and horizons are up to date.
pub spec fn Ranks.is_ranked(self) -> Bool {
  opaque

  @is_stored() and every level in 0..@levels.size { @is_ranked_on(level, unchanged) }
}

// Stands for the changed entry where there's none.
const unchanged = -1

inline spec fn Ranks.is_ranked_on(self, level: Int, changed: Int) -> Bool {
  require 0 <= level < @levels.size

  ranks_all(@levels[level].groups, @levels[level].horizons, @entries(level), @ties, changed)
}

// Whether each entry's value is where `locate` looks for it.
pub spec fn Ranks.is_stored(self) -> Bool {
  opaque

  @levels.size == @model.levels.size
    and @levels.size > 0
    and @entries(0).size == @size
    and @grouped() <= @size <= @grouped() + width
    and every level in 0..@levels.size {
      @levels[level].stores(@entries(level), @entries(level + 1))
        and (level == 0 or is_grouped_into(@entries(level).size, @entries(level + 1).size))
    }
}

// Above the items, every entry is in a group, unless it's the only one.
inline spec fn is_grouped_into(entries: Int, groups: Int) -> Bool {
  if groups == 0 {
    entries == 1
  } else {
    entries > 1 and (groups - 1) * width < entries <= groups * width
  }
}

inline spec fn Level.stores<T: Ordered + Owned>(self, entries: [T], peaks: [T]) -> Bool {
  @groups.size == peaks.size
    and @horizons.size == peaks.size
    and @values.size == entries.size - peaks.size
    and are_laid_out(@values, @groups, entries, peaks)
}

spec fn are_laid_out<T: Ordered>(values: [T], groups: [Group], entries: [T], peaks: [T]) -> Bool {
  opaque

  has_no_nan(entries)
    and (every number in 0..groups.size {
      groups[number].last == min(width, entries.size - number * width) - 1
        and groups[number].peak <= groups[number].last
        and number < peaks.size
        and identical(entries[number * width + groups[number].peak], peaks[number])
    })
    and every entry in 0..entries.size {
      is_peak(groups, entry)
        or (0 <= index_of(groups, entry) < values.size
          and identical(values[index_of(groups, entry)], entries[entry]))
    }
}

spec fn is_peak(groups: [Group], entry: Int) -> Bool {
  0 <= entry < groups.size * width and groups[entry / width].peak == entry % width
}

// Where a level keeps the value of an entry that isn't a peak.
spec fn index_of(groups: [Group], entry: Int) -> Int {
  if not 0 <= entry < groups.size * width { return entry - groups.size }
  group = groups[entry / width]
  entry / width * (width - 1)
    + if entry % width == group.last { Int(group.peak) } else { entry % width }
}

// Whether an entry is its group's peak on each level up to `home`, and is kept there at `index`.
spec fn Ranks.is_home(self, level: Int, entry: Int, home: Int, index: Int) -> Bool {
  0 <= level <= home < @levels.size
    and (every passed in level..home {
      is_peak(@levels[passed].groups, ancestor(entry, level, passed))
    })
    and ancestor(entry, level, home) < @entries(home).size
    and not is_peak(@levels[home].groups, ancestor(entry, level, home))
    and index == index_of(@levels[home].groups, ancestor(entry, level, home))
    and 0 <= index < @levels[home].values.size
}

// Whether each group's peaks and horizons are right, as far as they can be if the value of the
// entry `changed` is unknown.
spec fn ranks_all<T: Ordered>(
  groups: [Group],
  horizons: [Horizons],
  entries: [T],
  ties: Ties,
  changed: Int,
) -> Bool {
  opaque

  groups.size == horizons.size and every number in 0..groups.size {
    ranks_group(groups[number], horizons[number], entries, ties, number, changed)
  }
}

inline spec fn ranks_group<T: Ordered>(
  group: Group,
  horizons: Horizons,
  entries: [T],
  ties: Ties,
  number: Int,
  changed: Int,
) -> Bool {
  has_peaks(group.peak, group.last_peak, entries, number, changed)
    and are_horizons(horizons[0], entries, ties, :forward, number, changed)
    and are_horizons(horizons[1], entries, ties, :backward, number, changed)
}

spec fn has_peaks<T: Ordered>(
  peak: Int,
  last_peak: Int,
  entries: [T],
  number: Int,
  changed: Int,
) -> Bool {
  opaque

  start = number * width
  first = start + peak
  last = start + last_peak
  0 <= start <= first < min(start + width, entries.size)
    and (first == changed or every entry in start..min(start + width, entries.size) {
      entry == changed
        or entries[entry] < entries[first]
        or (entry >= first and entries[entry] == entries[first])
    })
    and (start <= changed < start + width
      or (first <= last < min(start + width, entries.size)
        and entries[last] == entries[first]
        and every entry in last + 1..min(start + width, entries.size) {
          entries[entry] < entries[first]
        }))
}

spec fn are_horizons<T: Ordered>(
  horizons: [u8; width],
  entries: [T],
  ties: Ties,
  direction: Direction,
  number: Int,
  changed: Int,
) -> Bool {
  opaque

  every lane in 0..width {
    number * width + lane == changed
      or is_horizon(horizons[lane], entries, ties, direction, number, lane, changed)
  }
}

// The entry in this lane beats those from its horizon on, and not the one just before that.
spec fn is_horizon<T: Ordered>(
  steps: Int,
  entries: [T],
  ties: Ties,
  direction: Direction,
  number: Int,
  lane: Int,
  changed: Int,
) -> Bool {
  entry = number * width + lane
  cut = number * width + if direction == :forward { steps } else { width - steps }
  blocker = if direction == :forward { cut - 1 } else { cut }
  if not 0 <= entry < entries.size { return steps == no_entry }
  in_order(cut, near(entry, direction), direction)
    and (every other in 0..entries.size {
      if is_within(other, cut, near(entry, direction)) and other != changed {
        scan.beats(entries[entry], entries[other], ties)
      }
    })
    and (steps == 0
      or (0 <= blocker < entries.size
        and (blocker == changed or not scan.beats(entries[entry], entries[blocker], ties))))
}
