// Why one recount serves for several entries.
part of tallies

// Whether this has the columns of an earlier version, apart from the contents of one.
spec fn Tallies.only_differ_on(self, was: Tallies, level: Int, direction: Direction) -> Bool {
  @only_differ_toward(was, direction)
    and @column_at(level, direction).has_size(was.column_at(level, direction).counts.size)
    and every other in 1..@levels.size + 1 {
      other == level or identical(@column_at(other, direction), was.column_at(other, direction))
    }
}

// Whether this has an earlier version's columns for the opposite direction.
pub spec fn Tallies.only_differ_toward(self, was: Tallies, direction: Direction) -> Bool {
  back = lanes.opposite(direction)
  @levels.size == was.levels.size and every level in 1..@levels.size + 1 {
    identical(@column_at(level, back), was.column_at(level, back))
  }
}

// What has to be added to an entry's tally to make it right.
inline spec fn Column.error<T: Ordered>(
  self,
  course: Course<T>,
  grouped: Int,
  level: Int,
  entry: Int,
) -> Total {
  true_tally(course, grouped, level, entry).minus(@at(entry))
}

// Whether each of a run's entries is out by as much as those just before it that don't beat it.
spec fn Column.shares_errors<T: Ordered + Owned>(
  self,
  ranks: Ranks<T>,
  course: Course<T>,
  level: Int,
  group: Int,
  run: Mask,
) -> Bool {
  opaque

  every lane in 0..width {
    every earlier in 0..width {
      if is_in(run, lane)
          and is_in(run, earlier)
          and is_alike(
            ranks,
            course.direction,
            level,
            group * width + earlier,
            group * width + lane,
          ) {
        @error(course, ranks.grouped(), level, group * width + earlier)
          == @error(course, ranks.grouped(), level, group * width + lane)
      }
    }
  }
}

// Whether a scan meets `earlier` before an entry, and nothing from there on beats that entry.
spec fn is_alike<T: Ordered + Owned>(
  ranks: Ranks<T>,
  direction: Direction,
  level: Int,
  earlier: Int,
  entry: Int,
) -> Bool {
  0 <= earlier < ranks.entries(level).size
    and 0 <= entry < ranks.entries(level).size
    and precedes(earlier, entry, direction)
    and none_beats(
      ranks.entries(level)[entry],
      ranks.entries(level),
      ranks.ties,
      near(earlier, direction),
      near(entry, direction),
    )
}

// Whether a run can be recounted, since the tallies below it and after it are right.
spec fn Tallies.can_recount<T: Ordered + Owned>(
  self,
  ranks: Ranks<T>,
  course: Course<T>,
  level: Int,
  group: Int,
  run: Mask,
) -> Bool {
  direction = course.direction
  ranks.is_valid()
    and course.weights.capacity() >= ranks.grouped()
    and level > 0
    and ranks.has_group(level, group)
    and run != 0
    and lanes.is_run(run)
    and @fit(ranks, direction)
    and @match_on(course, ranks.grouped(), 1, level)
    and @column_at(level, direction).shares_errors(ranks, course, level, group, run)
    and (every lane in 0..width {
      if is_in(run, lane) {
        group * width + lane < ranks.entries(level).size
          and is_small(@column_at(level, direction).at(group * width + lane), 2)
      }
    })
    and every later in 0..ranks.entries(level).size {
      if later / width == group
          and precedes(group * width + lanes.last(run, direction), later, direction) {
        @is_right(course, ranks.grouped(), level, later)
      }
    }
}

// Whether this is an earlier version whose tallies have been put right for just one run.
spec fn Tallies.has_recounted<T: Ordered>(
  self,
  was: Tallies,
  course: Course<T>,
  grouped: Int,
  level: Int,
  group: Int,
  run: Mask,
) -> Bool {
  column = @column_at(level, course.direction)
  @only_differ_on(was, level, course.direction) and every entry in 0..column.counts.size {
    column.at(entry)
      == if is_in(run, entry - group * width) {
        true_tally(course, grouped, level, entry)
      } else {
        was.column_at(level, course.direction).at(entry)
      }
  }
}

// Scans from two entries that are alike have the same bar when they leave the later one.
proof fn alike_have_same_bar<T: Ordered + Owned>(
  ranks: Ranks<T>,
  course: Course<T>,
  level: Int,
  earlier: Int,
  entry: Int,
) {
  spec grouped = ranks.grouped()
  spec direction = course.direction
  spec left = leaving(grouped, level, entry, direction)

  require is_course_of(course, ranks),
    0 < level <= ranks.top(),
    is_alike(ranks, direction, level, earlier, entry)

  claim has_bar(
    course,
    entering(grouped, level, earlier, direction),
    left,
    ranks.entries(level)[entry],
  )
  claim has_bar(
    course,
    entering(grouped, level, entry, direction),
    left,
    ranks.entries(level)[entry],
  )

  ranking.entry_is_highest(ranks, level, entry)
  ranking.lift_highest(
    ranks,
    ranks.entries(level)[entry],
    level,
    near(earlier, direction),
    far(entry, direction),
  )
}

proof fn one_can_be_recounted<T: Ordered + Owned>(
  tallies: Tallies,
  ranks: Ranks<T>,
  course: Course<T>,
  level: Int,
  entry: Int,
) {
  spec own = lanes.only(entry % width)

  require is_course_of(course, ranks),
    course.weights.capacity() >= ranks.grouped(),
    level > 0,
    ranks.has_entry(level, entry)
  require tallies.fit(ranks, course.direction), tallies.match_on(course, ranks.grouped(), 1, level)
  require is_small(tallies.column_at(level, course.direction).at(entry), 2)
  require every later in 0..ranks.entries(level).size {
    if is_earlier(entry, later, course.direction) {
      tallies.is_right(course, ranks.grouped(), level, later)
    }
  }

  claim tallies.can_recount(ranks, course, level, entry / width, own),
    lanes.first(own, course.direction) == entry % width
  claim lanes.span(own) == 1
}
