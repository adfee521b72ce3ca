// Which tallies a new last group of items reaches.
part of tallies

// Whether these ranks are an earlier version's, with its full tail made into a group.
pub spec fn closes_tail<T: Ordered + Owned>(
  ranks: Ranks<T>,
  was: Ranks<T>,
  changed_level: Int,
) -> Bool {
  was.is_ranked()
    and ranks.is_valid()
    and ranks.has_grown_from(was, changed_level)
    and ranks.size == ranks.grouped() == was.grouped() + width
}

inline spec fn last_entry<T: Ordered + Owned>(ranks: Ranks<T>, level: Int) -> Int {
  ranks.entries(level).size - 1
}

// Whether a column has room for the newest group, and is as it was without it. The last tally may
// be a new one, up to `changed_level`.
spec fn Column.awaits_group<T: Ordered + Owned>(
  self,
  ranks: Ranks<T>,
  course: Course<T>,
  level: Int,
  changed_level: Int,
) -> Bool {
  opaque

  last = last_entry(ranks, level)
  (every entry in 0..last {
    @at(entry) == true_tally(course, ranks.grouped() - width, level, entry)
  })
    and (@at(last) == true_tally(course, ranks.grouped() - width, level, last)
      or (level <= changed_level and @at(last) == Total {}))
}

// Whether the tallies below a level have caught up with the newest group, and the rest await it.
spec fn Tallies.await_group_from<T: Ordered + Owned>(
  self,
  ranks: Ranks<T>,
  course: Course<T>,
  level: Int,
  changed_level: Int,
) -> Bool {
  @fit(ranks, course.direction)
    and @match_on(course, ranks.grouped(), 1, level)
    and every above in level..ranks.top() {
      @column_at(above, course.direction).awaits_group(ranks, course, above, changed_level)
    }
}

// The newest items are within each level's last entry, which is the only one that can be new.
proof fn newest_is_last<T: Ordered + Owned>(
  ranks: Ranks<T>,
  was: Ranks<T>,
  changed_level: Int,
  level: Int,
) {
  spec last = last_entry(ranks, level)

  require closes_tail(ranks, was, changed_level), 0 < level <= ranks.top()
  decreases level

  claim 0 <= last == ancestor(was.grouped(), 0, level)
  claim last <= was.entries(level).size <= last + 1
  claim level == ranks.top() or (last > 0 and last / width == last_entry(ranks, level + 1))
  claim ranks.cut(level, last) <= was.grouped(), ranks.cut(level, last + 1) == ranks.grouped()
  claim ranks.cut(level, last / width * width + width) == ranks.grouped()

  if level > 1 { newest_is_last(ranks, was, changed_level, level - 1) }
}

spec fn Column.is_padding_of(self, was: Column, size: Int) -> Bool {
  @has_size(size) and every entry in 0..size { @at(entry) == was.at(entry) }
}

proof fn padding_awaits_group<T: Ordered + Owned>(
  tallies: Tallies,
  column: Column,
  ranks: Ranks<T>,
  was: Ranks<T>,
  weights: Weights,
  changed_level: Int,
  level: Int,
  direction: Direction,
) {
  spec course = course_of(ranks, weights, direction)

  require closes_tail(ranks, was, changed_level),
    tallies.are_valid_toward(was, weights, direction),
    0 < level < ranks.top()
  require column.is_padding_of(tallies.column_at(level, direction), ranks.entries(level).size)

  claim column.awaits_group(ranks, course, level, changed_level)

  newest_is_last(ranks, was, changed_level, level)
  if level < was.top() {} else { ranking.last_cut(was, level, 1) }
}

// The cuts around an entry, before and after the newest group was added.
proof fn old_cuts(grouped: Int, level: Int, entry: Int, direction: Direction) {
  spec fewer = grouped - width

  claim entering(fewer, level, entry, direction)
    == min(entering(grouped, level, entry, direction), fewer)
  claim leaving(fewer, level, entry, direction)
    == min(leaving(grouped, level, entry, direction), fewer)
  claim leaving_group(fewer, level, entry, direction)
    == min(leaving_group(grouped, level, entry, direction), fewer)

  spans.cut_with_fewer(fewer, grouped, level, near(entry, direction))
  spans.cut_with_fewer(fewer, grouped, level, far(entry, direction))
  spans.cut_with_fewer(fewer, grouped, level, far(entry / width, direction) * width)
}

// Going backward, only a level's last entry has the newest items in it or ahead of it, and its
// tally only changes with its value.
proof fn backward_reach<T: Ordered + Owned>(
  column: Column,
  ranks: Ranks<T>,
  was: Ranks<T>,
  course: Course<T>,
  changed_level: Int,
  level: Int,
) {
  spec grouped = ranks.grouped()
  spec last = last_entry(ranks, level)

  require closes_tail(ranks, was, changed_level),
    is_course_of(course, ranks),
    course.direction == :backward,
    0 < level < ranks.top()
  require column.has_size(last + 1), column.awaits_group(ranks, course, level, changed_level)

  claim is_small(column.at(last), 2)
  claim every entry in 0..last {
    column.at(entry) == true_tally(course, grouped, level, entry)
  } by {
    newest_is_last(ranks, was, changed_level, level)
    old_cuts(grouped, level, entry, :backward)
    unfold column.awaits_group(ranks, course, level, changed_level)
  }

  claim level <= changed_level or column.at(last) == true_tally(course, grouped, level, last)

  if level > changed_level {
    newest_is_last(ranks, was, changed_level, level)
    old_cuts(grouped, level, last, :backward)
    ranking.entry_is_highest(ranks, level, last)
    ranking.entry_is_highest(was, level, last)
    totals.same_bar(
      ranks.entries(level)[last],
      course,
      grouped,
      course,
      was.cut(level, last + 1),
      ranks.cut(level, last),
      ranks.cut(level, last / width * width),
    )
  }
}

// Whether a forward scan from a cut meets something that the newest items' peak doesn't beat.
spec fn hides_newest<T: Ordered + Owned>(ranks: Ranks<T>, start: Int) -> Bool {
  ranks.entries(1).last() is some(peak)
    and start <= ranks.grouped() - width
    and not beats_all(peak, ranks.entries(0), ranks.ties, start, ranks.grouped() - width)
}

// Going forward, a tally in a level's last group gains what a scan from its entry finds among the
// newest items. The last entry's own is still 0.
proof fn forward_error<T: Ordered + Owned>(
  column: Column,
  ranks: Ranks<T>,
  was: Ranks<T>,
  course: Course<T>,
  changed_level: Int,
  level: Int,
  entry: Int,
) {
  spec grouped = ranks.grouped()
  spec start = ranks.cut(level, entry)
  spec error = column.error(course, grouped, level, entry)

  require closes_tail(ranks, was, changed_level),
    is_course_of(course, ranks),
    course.direction == :forward,
    0 < level < ranks.top()
  require column.awaits_group(ranks, course, level, changed_level),
    0 <= entry <= last_entry(ranks, level)

  claim is_small(column.at(entry), 2)
  claim error
    == if is_earlier(entry, last_entry(ranks, level), :forward) {
      course.between(start, grouped - width, grouped)
    } else {
      Total {}
    }

  claim if hides_newest(ranks, start) { error == Total {} }

  ranking.sizes(ranks)
  newest_is_last(ranks, was, changed_level, level)
  old_cuts(grouped, level, entry, :forward)
  unfold column.awaits_group(ranks, course, level, changed_level)
  if hides_newest(ranks, start) { newest_are_hidden(ranks, course, start) }
}

proof fn newest_are_hidden<T: Ordered + Owned>(ranks: Ranks<T>, course: Course<T>, start: Int) {
  require is_course_of(course, ranks), course.direction == :forward, hides_newest(ranks, start)
  claim course.total(start, ranks.grouped()) == course.total(start, ranks.grouped() - width)

  ranking.peak_is_highest(ranks, 0, last_entry(ranks, 1))
  totals.no_records(course, start, ranks.grouped() - width, ranks.grouped())
}

// The tallies that are out are those of the run that the newest peak beats.
proof fn forward_reach<T: Ordered + Owned>(
  column: Column,
  ranks: Ranks<T>,
  was: Ranks<T>,
  course: Course<T>,
  changed_level: Int,
  level: Int,
  peak: T,
  reached: Mask,
) {
  spec grouped = ranks.grouped()
  spec last = last_entry(ranks, level)
  spec start = last / width * width

  require closes_tail(ranks, was, changed_level),
    is_course_of(course, ranks),
    course.direction == :forward,
    0 < level < ranks.top()
  require column.awaits_group(ranks, course, level, changed_level)
  require identical(peak, ranks.entries(1)[last_entry(ranks, 1)]),
    ranks.is_run_beaten_by(reached, peak, level, last, :forward)

  claim lanes.is_run(reached), column.shares_errors(ranks, course, level, last / width, reached)
  claim every entry in 0..=last {
    is_small(column.at(entry), 2)
      and (is_in(reached, entry - start)
        or column.at(entry) == true_tally(course, grouped, level, entry))
  } by {
    forward_error(column, ranks, was, course, changed_level, level, entry)
    if is_earlier(entry, last, :forward) {
      beats_or_is_hidden(ranks, was, changed_level, level, entry)
    }
  }

  claim reached == lanes.before(last % width, :forward)
    or hides_newest(ranks, ranks.cut(level + 1, last / width))

  newest_is_last(ranks, was, changed_level, level)
  beaten_run(ranks, reached, peak, level, last, :forward)
  beats_or_is_hidden(ranks, was, changed_level, level, start)
  prove every lane in 0..width {
    every earlier in 0..width {
      if is_in(reached, lane) and is_alike(ranks, :forward, level, start + earlier, start + lane) {
        column.error(course, grouped, level, start + earlier)
          == column.error(course, grouped, level, start + lane)
      }
    }
  } by {
    forward_error(column, ranks, was, course, changed_level, level, start + earlier)
    forward_error(column, ranks, was, course, changed_level, level, start + lane)
    alike_have_same_bar(ranks, course, level, start + earlier, start + lane)
    bar = ranks.entries(level)[start + lane]
    totals.same_bar(
      bar,
      course,
      ranks.cut(level, start + earlier),
      course,
      ranks.cut(level, start + lane),
      ranks.cut(level, start + lane + 1),
      grouped,
    )
    totals.same_bar(
      bar,
      course,
      ranks.cut(level, start + earlier),
      course,
      ranks.cut(level, start + lane),
      ranks.cut(level, start + lane + 1),
      grouped - width,
    )
  }
}

proof fn beats_or_is_hidden<T: Ordered + Owned>(
  ranks: Ranks<T>,
  was: Ranks<T>,
  changed_level: Int,
  level: Int,
  entry: Int,
) {
  spec peak = ranks.entries(1)[last_entry(ranks, 1)]

  require closes_tail(ranks, was, changed_level),
    0 < level < ranks.top(),
    0 <= entry <= last_entry(ranks, level)

  claim beats_all(peak, ranks.entries(level), ranks.ties, entry, last_entry(ranks, level))
    or hides_newest(ranks, ranks.cut(level, entry))

  newest_is_last(ranks, was, changed_level, level)
  if not hides_newest(ranks, ranks.cut(level, entry)) {
    ranking.lower_beaten(ranks, peak, level, entry, last_entry(ranks, level))
  }
}

// If the newest items are hidden within a level's last entry, no tally from there up has changed.
proof fn newest_hidden_above<T: Ordered + Owned>(
  tallies: Tallies,
  ranks: Ranks<T>,
  was: Ranks<T>,
  course: Course<T>,
  changed_level: Int,
  level: Int,
) {
  require closes_tail(ranks, was, changed_level),
    is_course_of(course, ranks),
    course.direction == :forward,
    0 < level <= ranks.top()
  require tallies.await_group_from(ranks, course, level, changed_level),
    hides_newest(ranks, ranks.cut(level, last_entry(ranks, level)))
  decreases ranks.top() - level
  claim tallies.match_on(course, ranks.grouped(), 1, ranks.top())

  if level < ranks.top() {
    column = tallies.column_at(level, :forward)
    prove every entry in 0..column.counts.size {
      column.at(entry) == true_tally(course, ranks.grouped(), level, entry)
    } by {
      forward_error(column, ranks, was, course, changed_level, level, entry)
    }

    newest_hidden_above(tallies, ranks, was, course, changed_level, level + 1)
  }
}
