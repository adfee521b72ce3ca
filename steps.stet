// Defines the steps that the claims put limits on. Nothing here is compiled.
//
// A step is a call of one of the functions that reach a series' values, weights or tallies, so a
// loop that went through the series by any of them would break a limit. There are three kinds.

import ./lanes
import ./ranks { Ranks }
import ./tallies { Tallies }
import ./weights { Weights }

pub spec data Steps { searches: Int = 0, tally_reads: Int = 0, lookups: Int = 0 }

// Whether a call has taken no more than these so far.
pub spec fn Steps.suffice(self) -> Bool {
  searches_made() <= @searches
    and Tallies.after.calls.size <= @tally_reads
    and lookups_made() <= @lookups
}

// A search compares up to 32 neighbors with a bar. A new group takes one for each of its items.
spec fn searches_made() -> Int {
  lanes.where_item.calls.size + 32 * Ranks.horizons_of.calls.size
}

// A lookup compares two values, finds one in a climb of the levels, or reads or changes up to one
// group's horizons, tallies or weights.
spec fn lookups_made() -> Int {
  Ranks.beats.calls.size
    + Ranks.locate.calls.size
    + ranks.records_by.calls.size
    + Tallies.add.calls.size
    + Weights.get.calls.size
    + Weights.set.calls.size
    + Weights.total.calls.size
}

// The sum of the levels below this one. Going down from a level takes a step for each below it.
pub spec fn descents(level: Int) -> Int {
  opaque

  decreases level
  claim result >= 0 and if level >= 0 { 2 * result == level * (level - 1) }

  if level <= 1 { 0 } else { descents(level - 1) + level - 1 }
}

// The limits for each call, in a series with this many levels of groups.

pub spec fn allow_next_record(height: Int) -> Bool {
  Steps { searches: 2 * height, lookups: height + 33 }.suffice()
}

pub spec fn allow_total(height: Int) -> Bool { allow_records(height, 0) }

pub spec fn allow_nth(height: Int) -> Bool {
  Steps {
    searches: descents(height) + 3 * height,
    tally_reads: descents(height),
    lookups: 5 * height + 64,
  }.suffice()
}

// The records are counted first, so that their list is only allocated once.
pub spec fn allow_records(height: Int, listed: Int) -> Bool {
  Steps {
    searches: descents(height) + 2 * height + 2 * height * listed,
    tally_reads: descents(height) + 1,
    lookups: 4 * height + 66 + (height + 64) * listed,
  }.suffice()
}

pub proof fn descents_grow(low: Int, high: Int) {
  require low <= high
  decreases high - low
  claim descents(low) <= descents(high)

  unfold descents(high)
  if low < high { descents_grow(low, high - 1) }
}
