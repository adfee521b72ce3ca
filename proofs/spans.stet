// Which items an entry stands for.

import ../lanes { width }

// The cut among the items that a cut among a level's entries falls on, if `grouped` items are in
// groups.
pub spec fn item_cut(grouped: Int, level: Int, cut: Int) -> Int {
  opaque

  decreases level
  claim result <= grouped
  claim if grouped >= 0 and cut >= 0 { result >= 0 }
  claim if grouped >= 0 and cut == 0 { result == 0 }

  if level <= 0 { min(cut, grouped) } else { item_cut(grouped, level - 1, cut * width) }
}

// The entry on level `to` that an entry on level `from` is within.
pub spec fn ancestor(entry: Int, from: Int, to: Int) -> Int {
  decreases to - from
  claim if entry >= 0 { 0 <= result <= entry }

  if to <= from { entry } else { ancestor(entry, from, to - 1) / width }
}

pub proof fn cuts_keep_order(grouped: Int, level: Int, a: Int, b: Int) {
  about item_cut(grouped, level, a), item_cut(grouped, level, b)

  decreases level

  claim if a <= b { item_cut(grouped, level, a) <= item_cut(grouped, level, b) }

  if level > 0 { cuts_keep_order(grouped, level - 1, a * width, b * width) }
}

// An entry has the same two cuts as the group that it stands for.
pub proof fn group_cuts(grouped: Int, level: Int, number: Int) {
  require level >= 0
  claim item_cut(grouped, level + 1, number) == item_cut(grouped, level, number * width)
  claim item_cut(grouped, level + 1, number + 1) == item_cut(grouped, level, number * width + width)
}

pub proof fn lowest_cut(grouped: Int, number: Int) {
  claim item_cut(grouped, 1, number) == min(number * width, grouped)
}

// An item is past a cut exactly when its ancestor is.
pub proof fn ancestor_decides(grouped: Int, level: Int, cut: Int, position: Int) {
  require 0 <= position < grouped
  decreases level
  claim (item_cut(grouped, level, cut) <= position) == (cut <= ancestor(position, 0, level))

  if level > 0 { ancestor_decides(grouped, level - 1, cut * width, position) }
}

pub proof fn ancestors_chain(entry: Int, from: Int, via: Int, to: Int) {
  require from <= via <= to
  decreases to - via
  claim ancestor(ancestor(entry, from, via), via, to) == ancestor(entry, from, to)

  if via < to { ancestors_chain(entry, from, via, to - 1) }
}

// Grouping more items only moves the cuts that were past the end.
pub proof fn cut_with_fewer(fewer: Int, grouped: Int, level: Int, cut: Int) {
  require fewer <= grouped
  decreases level
  claim item_cut(fewer, level, cut) == min(item_cut(grouped, level, cut), fewer)

  if level > 0 { cut_with_fewer(fewer, grouped, level - 1, cut * width) }
}

pub proof fn items_own_cut(grouped: Int, cut: Int) {
  claim item_cut(grouped, 0, cut) == min(cut, grouped)
}
