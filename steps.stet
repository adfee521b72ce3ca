// Defines the steps that the claims put limits on. Nothing here is compiled.
//
// A step is a call of one of the functions that are named here, so a loop that went through the
// series by any of them would break a limit. There are three kinds. A loop that used only fields or
// other helpers, such as `Ranks.meets_peak`, wouldn't be noticed, and is left to test/growth.stet.
//
// `cost.steps()` would count every loop. But it also counts the bytes of the values that are
// compared, so a helper that's used for Text can't claim a limit on it in terms of the length.

part proofs/steps

import ./lanes
import ./ranks { Ranks }
import ./tallies { Tallies }
import ./weights { Weights }

pub spec data Steps { searches: Int = 0, tally_reads: Int = 0, lookups: Int = 0 }

// Whether a call has taken no more than these so far.
pub spec fn Steps.suffice(self) -> Bool {
  searches_made() <= @searches
    and Tallies.after.calls.size <= @tally_reads
    and lookups_made() <= @lookups
}

pub inline spec fn Steps.plus(self, other: Steps) -> Steps {
  Steps {
    searches: @searches + other.searches,
    tally_reads: @tally_reads + other.tally_reads,
    lookups: @lookups + other.lookups,
  }
}

pub inline spec fn Steps.times(self, count: Int) -> Steps {
  Steps {
    searches: @searches * count,
    tally_reads: @tally_reads * count,
    lookups: @lookups * count,
  }
}

pub inline spec fn Steps.only_if(self, condition: Bool) -> Steps {
  if condition { self } else { Steps {} }
}

pub inline spec fn Steps.are_within(self, limit: Steps) -> Bool {
  @searches <= limit.searches and @tally_reads <= limit.tally_reads and @lookups <= limit.lookups
}

// A search compares up to 32 neighbors with a bar. A new group takes one for each of its items.
spec fn searches_made() -> Int {
  lanes.where_item.calls.size + 32 * Ranks.horizons_of.calls.size
}

// A lookup compares two values, finds one in a climb of the levels, or reads or changes up to one
// group's horizons, tallies or weights.
spec fn lookups_made() -> Int {
  Ranks.beats.calls.size
    + Ranks.locate.calls.size
    + ranks.records_by.calls.size
    + Tallies.add.calls.size
    + Weights.get.calls.size
    + Weights.set.calls.size
    + Weights.total.calls.size
}

// The sum of the levels below this one. Going down from a level takes a step for each below it.
pub spec fn descents(level: Int) -> Int {
  opaque

  claim result >= 0 and (level > 1 or result == 0)

  if level <= 1 { 0 } else { level * (level - 1) / 2 }
}

// What it takes to recount this many entries on a level.
pub spec fn recounts(entries: Int, level: Int) -> Steps {
  opaque

  claim entries != 0 or result == Steps {}

  Steps { searches: level, tally_reads: level + 1, lookups: 6 }.times(entries)
}

// The same, on each level from 1 up to just below `top`.
pub inline spec fn recounts_below(entries: Int, top: Int) -> Steps {
  Steps {
    searches: descents(top),
    tally_reads: descents(top) + top - 1,
    lookups: 6 * (top - 1),
  }.times(entries)
}

// The limits for each call, in a series with this many levels of groups.

// Every 32nd append makes a new group.
pub spec fn for_new_group(height: Int) -> Steps {
  Steps {
    searches: 32 * descents(height) + 3 * height + 29,
    tally_reads: 32 * (descents(height) + height),
    lookups: 359 * height,
  }
}

// A batch may take what single appends would, to bring the length from one size to the other.
pub spec fn for_appends(height: Int, old_size: Int, size: Int) -> Steps {
  for_new_group(height)
    .times(size / 32 - old_size / 32)
    .plus(Steps { lookups: 2 * (size - old_size) })
}

pub spec fn for_correction(height: Int) -> Steps {
  Steps {
    searches: 33 * descents(height) + 6 * height,
    tally_reads: 33 * (descents(height) + height),
    lookups: 373 * height + 32,
  }
}

pub spec fn for_weight_correction(height: Int) -> Steps {
  Steps { searches: 4 * height, lookups: 10 * height + 2 }
}

pub spec fn for_next_record(height: Int) -> Steps {
  Steps { searches: 2 * height, lookups: height + 33 }
}

pub spec fn for_best(height: Int) -> Steps { Steps { lookups: 7 * height + 65 } }

pub spec fn for_total(height: Int) -> Steps { for_records(height, 0) }

// An end is allowed for by finding the window's last record, and taking off those after it.
pub spec fn for_end(height: Int) -> Steps {
  for_best(height).plus(for_total(height)).plus(Steps { lookups: 1 })
}

// A level is allowed for by starting from the first item that beats it.
pub spec fn for_level(height: Int) -> Steps {
  Steps { searches: 2 * height + 1, lookups: 2 * height + 2 }
}

pub spec fn for_nth(height: Int) -> Steps {
  Steps {
    searches: descents(height) + 3 * height,
    tally_reads: descents(height),
    lookups: 5 * height + 64,
  }
}

// The records are counted first, so that their list is only allocated once.
pub spec fn for_records(height: Int, listed: Int) -> Steps {
  Steps {
    searches: descents(height) + 2 * height + 2 * height * listed,
    tally_reads: descents(height) + 1,
    lookups: 4 * height + 66 + (height + 64) * listed,
  }
}
