// What a level's entries say about the items that they stand for.
part of ranks

// No item is higher than an entry that it's within.
pub proof fn ancestor_is_higher<T: Ordered + Owned>(ranks: Ranks<T>, position: Int, level: Int) {
  require ranks.is_ranked(), 0 <= position < ranks.grouped(), 0 <= level <= ranks.top()
  decreases level
  claim position < ranks.entries(0).size, ancestor(position, 0, level) < ranks.entries(level).size
  claim ranks.entries(0)[position] <= ranks.entries(level)[ancestor(position, 0, level)]
  claim level == ranks.top() or ranks.has_entry(level, ancestor(position, 0, level))

  if level > 0 {
    ancestor_is_higher(ranks, position, level - 1)
    peak_is_highest(ranks, level - 1, ancestor(position, 0, level))
  }
}

// Returns the position of the item whose value an entry has.
pub spec fn Ranks.item_of(self, level: Int, entry: Int) -> Int {
  opaque

  decreases level

  if level <= 0 { return entry }
  below = @levels.get(level - 1) else return 0
  group = below.groups.get(entry) else return 0
  @item_of(level - 1, entry * width + group.peak)
}

pub proof fn entry_has_item<T: Ordered + Owned>(ranks: Ranks<T>, level: Int, entry: Int) {
  spec position = ranks.item_of(level, entry)

  require ranks.is_ranked(),
    0 <= level,
    0 <= entry < ranks.entries(level).size,
    level > 0 or entry < ranks.grouped()
  decreases level

  claim 0
    <= ranks.cut(level, entry)
    <= position
    < ranks.cut(level, entry + 1)
    <= ranks.entries(0).size
  claim identical(ranks.entries(0)[position], ranks.entries(level)[entry])

  sizes(ranks)
  if level == 0 {} else {
    entry_has_item(ranks, level - 1, entry * width + ranks.levels[level - 1].groups[entry].peak)
  }
}

// A cut that's past a level's last entry is past all the items that are in groups.
pub proof fn last_cut<T: Ordered + Owned>(ranks: Ranks<T>, level: Int, cut: Int) {
  require ranks.is_ranked(), 0 <= level <= ranks.top(), cut >= ranks.entries(level).size
  claim ranks.cut(level, cut) == ranks.grouped()

  position = ranks.cut(level, cut)
  if position < ranks.grouped() {
    ancestor_is_higher(ranks, position, level)
    spans.ancestor_decides(ranks.grouped(), level, cut, position)
  }
}

// Each item between two cuts is no higher than one of the entries between them.
proof fn items_between<T: Ordered + Owned>(ranks: Ranks<T>, level: Int, a: Int, b: Int) {
  require ranks.is_ranked(), 0 <= level <= ranks.top()
  claim every position in 0..ranks.entries(0).size {
    if is_within(position, ranks.cut(level, a), ranks.cut(level, b)) {
      is_within(ancestor(position, 0, level), a, b)
        and ancestor(position, 0, level) < ranks.entries(level).size
        and ranks.entries(0)[position] <= ranks.entries(level)[ancestor(position, 0, level)]
    }
  } by {
    ancestor_is_higher(ranks, position, level)
  }
}

pub proof fn lift_losers<T: Ordered + Owned>(ranks: Ranks<T>, bar: T, level: Int, a: Int, b: Int) {
  require ranks.is_ranked(),
    0 <= level <= ranks.top(),
    none_beats(bar, ranks.entries(level), ranks.ties, a, b)
  claim none_beats(bar, ranks.entries(0), ranks.ties, ranks.cut(level, a), ranks.cut(level, b))

  items_between(ranks, level, a, b)
}

pub proof fn lift_beaten<T: Ordered + Owned>(
  ranks: Ranks<T>,
  value: T,
  level: Int,
  a: Int,
  b: Int,
) {
  require ranks.is_ranked(),
    0 <= level <= ranks.top(),
    stretches.beats_all(value, ranks.entries(level), ranks.ties, a, b)
  claim stretches.beats_all(
    value,
    ranks.entries(0),
    ranks.ties,
    ranks.cut(level, a),
    ranks.cut(level, b),
  )

  items_between(ranks, level, a, b)
}

pub proof fn lift_highest<T: Ordered + Owned>(ranks: Ranks<T>, bar: T, level: Int, a: Int, b: Int) {
  spec entries = ranks.entries(level)

  require ranks.is_ranked(), 0 <= level <= ranks.top(), is_highest(bar, entries, a, b)
  require level > 0 or max(a, b) <= ranks.grouped()

  claim is_highest(bar, ranks.entries(0), ranks.cut(level, a), ranks.cut(level, b))

  items_between(ranks, level, a, b)
  prove every entry in 0..entries.size {
    if is_within(entry, a, b) and entries[entry] == bar {
      is_highest(bar, ranks.entries(0), ranks.cut(level, a), ranks.cut(level, b))
    }
  } by {
    entry_has_item(ranks, level, entry)
  }
}

// An entry's value is the highest of its items'.
pub proof fn entry_is_highest<T: Ordered + Owned>(ranks: Ranks<T>, level: Int, entry: Int) {
  require ranks.is_ranked(), 0 < level <= ranks.top(), 0 <= entry < ranks.entries(level).size
  claim is_highest(
    ranks.entries(level)[entry],
    ranks.entries(0),
    ranks.cut(level, entry),
    ranks.cut(level, entry + 1),
  )
  claim 0 <= ranks.cut(level, entry) < ranks.cut(level, entry + 1) <= ranks.grouped()

  lift_highest(ranks, ranks.entries(level)[entry], level, entry, entry + 1)
}

// Whether an entry has the first item after the cut `from` that beats a bar.
pub spec fn Ranks.has_first_beater(
  self,
  level: Int,
  entry: Int,
  bar: T,
  direction: Direction,
  from: Int,
) -> Bool {
  0 <= level <= @top()
    and 0 <= entry < @entries(level).size
    and scan.beats(@entries(level)[entry], bar, @ties)
    and in_order(from, @cut(level, near(entry, direction)), direction)
    and none_beats(bar, @entries(0), @ties, from, @cut(level, near(entry, direction)))
}

// A search for the first item that beats a bar passes over the entries between two cuts.
pub proof fn pass_losers<T: Ordered + Owned>(
  ranks: Ranks<T>,
  bar: T,
  direction: Direction,
  from: Int,
  level: Int,
  a: Int,
  b: Int,
) {
  require ranks.is_ranked(), 0 <= level <= ranks.top(), in_order(a, b, direction)
  require in_order(from, ranks.cut(level, a), direction),
    none_beats(bar, ranks.entries(0), ranks.ties, from, ranks.cut(level, a))
  require none_beats(bar, ranks.entries(level), ranks.ties, a, b)
  claim in_order(from, ranks.cut(level, b), direction),
    none_beats(bar, ranks.entries(0), ranks.ties, from, ranks.cut(level, b))

  lift_losers(ranks, bar, level, a, b)
}

// If nothing later in its group beats an entry, a scan from it meets a peak only if it's one
// itself.
proof fn unbeaten_meets_peak<T: Ordered + Owned>(
  ranks: Ranks<T>,
  level: Int,
  entry: Int,
  direction: Direction,
) {
  spec value = ranks.entries(level)[entry]
  spec peak = ranks.entries(level + 1)[entry / width]
  spec end = far(entry / width, direction) * width

  require ranks.is_ranked(), ranks.has_entry(level, entry)

  claim value <= peak
  claim if none_beats(value, ranks.entries(level), ranks.ties, far(entry, direction), end) {
    is_highest(peak, ranks.entries(level), near(entry, direction), end) == (value == peak)
  }
}

// The first of the tail's records that beats a bar is the first of its items that does.
proof fn first_in_tail<T: Ordered + Owned>(ranks: Ranks<T>, records: Mask, bar: T) {
  spec stop = if records == 0 {
    ranks.size
  } else {
    ranks.grouped() + lanes.first(records, :forward)
  }

  require ranks.is_valid(), ranks.has_records_over(records, bar, :forward, ranks.entries(1).size)

  claim none_beats(bar, ranks.entries(0), ranks.ties, ranks.grouped(), stop)
  claim records == 0
    or (stop < ranks.entries(0).size and scan.beats(ranks.entries(0)[stop], bar, ranks.ties))

  stretches.only_records_matter(bar, ranks.entries(0), ranks.ties, :forward, ranks.grouped(), stop)
}

// A value that beats all the items between two cuts beats the entries there.
pub proof fn lower_beaten<T: Ordered + Owned>(
  ranks: Ranks<T>,
  value: T,
  level: Int,
  a: Int,
  b: Int,
) {
  require ranks.is_ranked(),
    level > 0,
    stretches.beats_all(
      value,
      ranks.entries(0),
      ranks.ties,
      ranks.cut(level, a),
      ranks.cut(level, b),
    )
  claim stretches.beats_all(value, ranks.entries(level), ranks.ties, a, b)

  prove every entry in 0..ranks.entries(level).size {
    if is_within(entry, a, b) { scan.beats(value, ranks.entries(level)[entry], ranks.ties) }
  } by {
    entry_has_item(ranks, level, entry)
  }
}

// An entry is a record if one of its items is.
pub proof fn ancestor_is_record<T: Ordered + Owned>(
  ranks: Ranks<T>,
  direction: Direction,
  level: Int,
  from: Int,
  position: Int,
) {
  spec entry = ancestor(position, 0, level)

  require ranks.is_ranked(), 0 < level <= ranks.top(), position < ranks.grouped()
  require is_record(ranks.entries(0), ranks.ties, direction, ranks.cut(level, from), position)

  claim is_record(ranks.entries(level), ranks.ties, direction, from, entry)

  item_is_within(ranks, level, position)
  lower_beaten(ranks, ranks.entries(0)[position], level, from, near(entry, direction))
}

pub proof fn item_is_within<T: Ordered + Owned>(ranks: Ranks<T>, level: Int, position: Int) {
  spec entry = ancestor(position, 0, level)

  require ranks.is_ranked(), 0 <= level <= ranks.top(), 0 <= position < ranks.grouped()

  claim ranks.cut(level, entry) <= position < ranks.cut(level, entry + 1)
  claim entry < ranks.entries(level).size,
    position < ranks.entries(0).size,
    ranks.entries(0)[position] <= ranks.entries(level)[entry]
  claim level == ranks.top() or ranks.has_entry(level, entry)

  ancestor_is_higher(ranks, position, level)
}

// Each level takes five of the length's bits.
pub proof fn height<T: Ordered + Owned>(ranks: Ranks<T>) {
  require ranks.is_ranked()
  claim ranks.top() <= ranks.size.bit_width().ceil_div(5) <= 12

  sizes(ranks)
}
