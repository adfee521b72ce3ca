// What difference a correction to one item makes to a scan.

import ../scan { beats }
import ./stretches { beats_all, far, has_no_nan, in_order, is_within, near }
import ./totals { Course, Total }

// `low` and `high` are the lower and the higher of the item's old and new values.
pub spec data Change<T> { was: Course<T>, now: Course<T>, position: Int, low: T, high: T }

pub spec fn Change.is_sound<T: Ordered>(self) -> Bool {
  0 <= @position < @now.values.size
    and @was.values.size == @now.values.size
    and has_no_nan(@was.values)
    and has_no_nan(@now.values)
    and @now.agrees_with(@was, 0, @position)
    and @now.agrees_with(@was, @position + 1, @now.values.size)
    and @low <= @was.values[@position] <= @high
    and @low <= @now.values[@position] <= @high
    and (@high == @was.values[@position] or @high == @now.values[@position])
}

// How much more a scan finds between two cuts than it did.
pub inline spec fn Change.gain<T: Ordered>(self, start: Int, end: Int) -> Total {
  @now.total(start, end).minus(@was.total(start, end))
}

// Whether a scan meets something that the item doesn't beat with either of its values.
pub spec fn Change.is_hidden_from<T: Ordered>(self, start: Int) -> Bool {
  in_order(start, near(@position, @now.direction), @now.direction)
    and not beats_all(@high, @now.values, @now.ties, start, near(@position, @now.direction))
}

// It makes none to a scan that doesn't meet the item.
pub proof fn not_met<T: Ordered>(change: Change<T>, start: Int, end: Int) {
  require change.is_sound(),
    in_order(start, end, change.now.direction),
    not is_within(change.position, start, end)
  claim change.now.total(start, end) == change.was.total(start, end)

  totals.same_items(change.now, change.was, start, end)
}

// Nor does it to one that the item is hidden from.
pub proof fn hidden<T: Ordered>(change: Change<T>, start: Int, end: Int) {
  spec now = change.now
  spec was = change.was

  require change.is_sound(), change.is_hidden_from(start), in_order(start, end, now.direction)

  claim now.total(start, end) == was.total(start, end)

  prove every blocker in 0..now.values.size {
    if is_within(blocker, start, near(change.position, now.direction))
        and not beats(change.high, now.values[blocker], now.ties) {
      now.total(start, end) == was.total(start, end)
    }
  } by {
    hidden_by(change, start, end, blocker)
  }
}

proof fn hidden_by<T: Ordered>(change: Change<T>, start: Int, end: Int, blocker: Int) {
  spec now = change.now
  spec was = change.was

  require change.is_sound(), in_order(start, end, now.direction), 0 <= blocker < now.values.size
  require in_order(start, near(blocker, now.direction), now.direction),
    in_order(far(blocker, now.direction), near(change.position, now.direction), now.direction)
  require not beats(change.high, now.values[blocker], now.ties)

  claim now.total(start, end) == was.total(start, end)

  prove every position in 0..now.values.size {
    now.has_record(start, position) == was.has_record(start, position)
  }
}

// It makes the same difference to two scans, if the item always beats all between their starts.
pub proof fn shifted<T: Ordered>(change: Change<T>, start: Int, later_start: Int, end: Int) {
  spec now = change.now
  spec was = change.was
  spec met = near(change.position, now.direction)

  require change.is_sound(),
    in_order(start, later_start, now.direction),
    in_order(later_start, met, now.direction),
    in_order(met, end, now.direction)
  require beats_all(change.low, now.values, now.ties, start, later_start)

  claim change.gain(start, end) == change.gain(later_start, end)

  not_met(change, start, met)
  overlooked(now, change.position, start, later_start, end)
  overlooked(was, change.position, start, later_start, end)
}

// From an item on, it doesn't matter whether a scan met some earlier ones that the item beats.
proof fn overlooked<T: Ordered>(
  course: Course<T>,
  position: Int,
  start: Int,
  later_start: Int,
  end: Int,
) {
  spec met = near(position, course.direction)

  require 0 <= position < course.values.size,
    beats_all(course.values[position], course.values, course.ties, start, later_start)
  require in_order(start, later_start, course.direction),
    in_order(later_start, met, course.direction),
    in_order(met, end, course.direction)

  claim course.between(start, met, end) == course.between(later_start, met, end)

  totals.same_records(course, start, course, later_start, met, end)
}

// A record's new weight makes just that much difference.
pub proof fn reweighed<T: Ordered>(change: Change<T>, start: Int, end: Int) {
  spec now = change.now
  spec was = change.was
  spec position = change.position

  require change.is_sound(), identical(now.values, was.values), now.has_record(start, position)
  require in_order(far(position, now.direction), end, now.direction)

  claim change.gain(start, end)
    == Total { weight: now.weights.at(position) - was.weights.at(position) }

  not_met(change, start, near(position, now.direction))
  totals.same_records(now, start, was, start, far(position, now.direction), end)
}

// It makes no difference to a scan that starts before a cut that it's hidden from, or after the
// item.
pub proof fn hidden_or_passed<T: Ordered>(change: Change<T>, cut: Int, start: Int, end: Int) {
  spec direction = change.now.direction

  require change.is_sound(), change.is_hidden_from(cut), in_order(start, end, direction)
  require in_order(start, cut, direction)
    or in_order(far(change.position, direction), start, direction)

  claim change.now.total(start, end) == change.was.total(start, end)

  if in_order(start, cut, direction) {
    hidden(change, start, end)
  } else {
    not_met(change, start, end)
  }
}
