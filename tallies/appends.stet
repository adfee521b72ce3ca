// Keeps the tallies right as groups of items are added.
part of tallies

// Catches up with a new last group of items, which added or changed an entry on each level up to
// `changed_level`.
internal inline fn Tallies.add_group<T: Ordered + Owned>(
  edit self,
  ranks: Ranks<T>,
  weights: Weights,
  changed_level: Int,
  was: ProofOnly<Ranks<T>>,
) {
  proved require closes_tail(ranks, was, changed_level) and weights.capacity() >= ranks.grouped()
  proved require @are_valid(was, weights)
  claim @are_valid(ranks, weights)
  claim steps.recounts_below(width, ranks.top())
    .plus(Steps { searches: ranks.top() - 1, lookups: 2 * ranks.top() - 1 })
    .suffice()
  claim never panics
  claim terminates

  @make_room(ranks, changed_level, proof_only(weights), was)
  @add_group_backward(ranks, weights, changed_level, was)
  @add_group_forward(ranks, weights, proof_only(changed_level), was)
}

// Gives each new entry a tally of 0.
inline fn Tallies.make_room<T: Ordered + Owned>(
  edit self,
  ranks: Ranks<T>,
  changed_level: Int,
  weights: ProofOnly<Weights>,
  was: ProofOnly<Ranks<T>>,
) {
  proved require closes_tail(ranks, was, changed_level) and @are_valid(was, weights)
  claim @await_group_from(ranks, course_of(ranks, weights, :forward), 1, changed_level)
  claim @await_group_from(ranks, course_of(ranks, weights, :backward), 1, changed_level)
  claim never panics
  claim terminates

  spec before = self
  proof ranking.sizes(ranks)
  proof ranking.sizes(was)
  var entry = lanes.group_of(ranks.size) - 1
  for level in 1..min(changed_level + 1, ranks.top()) {
    invariant entry == last_entry(ranks, level)
      and @levels.size == max(before.levels.size, level - 1)
    invariant every below in 1..level {
      @column_at(below, :forward)
          .is_padding_of(before.column_at(below, :forward), ranks.entries(below).size)
        and @column_at(below, :backward)
          .is_padding_of(before.column_at(below, :backward), ranks.entries(below).size)
    }

    invariant every above in level - 1..@levels.size {
      identical(@levels[above], before.levels[above])
    }

    proof newest_is_last(ranks, was, changed_level, level)
    if level > @levels.size { @levels.push([Column {}, Column {}]) }
    @column(level, :forward).pad_to(entry + 1)
    @column(level, :backward).pad_to(entry + 1)
    entry = lanes.group_of(entry)
  }

  proof if changed_level + 1 < ranks.top() { prove was.top() == ranks.top() }

  prove every level in 1..ranks.top() {
    @column_at(level, :forward)
        .awaits_group(ranks, course_of(ranks, weights, :forward), level, changed_level)
      and @column_at(level, :backward)
        .awaits_group(ranks, course_of(ranks, weights, :backward), level, changed_level)
  } by {
    padding_awaits_group(
      before,
      @column_at(level, :forward),
      ranks,
      was,
      weights,
      changed_level,
      level,
      :forward,
    )
    padding_awaits_group(
      before,
      @column_at(level, :backward),
      ranks,
      was,
      weights,
      changed_level,
      level,
      :backward,
    )
  }
}

inline fn Column.pad_to(edit self, size: Size) {
  proved require @counts.size == @weights.size <= size
  claim @is_padding_of(old self, size)
  claim never panics

  @counts.grow_to(size, 0)
  @weights.grow_to(size, 0)
}

// Going backward, the new items only matter to the entries that they're in.
inline fn Tallies.add_group_backward<T: Ordered + Owned>(
  edit self,
  ranks: Ranks<T>,
  weights: Weights,
  changed_level: Int,
  was: ProofOnly<Ranks<T>>,
) {
  spec course = course_of(ranks, weights, :backward)

  proved require closes_tail(ranks, was, changed_level) and weights.capacity() >= ranks.grouped()
  proved require @await_group_from(ranks, course, 1, changed_level)
  claim @are_valid_toward(ranks, weights, :backward) and @only_differ_toward(old self, :backward)
  claim steps.recounts_below(1, ranks.top()).suffice()
  claim never panics
  claim terminates

  proof ranking.sizes(ranks)
  var entry = lanes.group_of(ranks.size) - 1
  for level in 1..min(changed_level + 1, ranks.top()) {
    invariant steps.recounts_below(1, level).suffice()
    invariant entry == last_entry(ranks, level)
    invariant @await_group_from(ranks, course, level, changed_level)
      and @only_differ_toward(old self, :backward)

    proof {
      backward_reach(@column_at(level, :backward), ranks, was, course, changed_level, level)
      steps.recounts_on_level(1, level, ranks.top())
      one_can_be_recounted(self, ranks, course, level, entry)
    }

    group = lanes.group_of(entry)
    _ = @recount(ranks, weights, level, group, lanes.only(lanes.lane_of(entry)), :backward)
    prove @column_at(level, :backward).matches(course, ranks.grouped(), level)
    entry = group
  }

  prove every level in changed_level + 1..ranks.top() {
    @column_at(level, :backward).matches(course, ranks.grouped(), level)
  } by {
    backward_reach(@column_at(level, :backward), ranks, was, course, changed_level, level)
  }
}

// Going forward, the new items matter to the entries that their peak beats.
inline fn Tallies.add_group_forward<T: Ordered + Owned>(
  edit self,
  ranks: Ranks<T>,
  weights: Weights,
  changed_level: ProofOnly<Int>,
  was: ProofOnly<Ranks<T>>,
) {
  spec course = course_of(ranks, weights, :forward)

  proved require closes_tail(ranks, was, changed_level) and weights.capacity() >= ranks.grouped()
  proved require @await_group_from(ranks, course, 1, changed_level)
  claim @are_valid_toward(ranks, weights, :forward) and @only_differ_toward(old self, :forward)
  claim steps.recounts_below(width - 1, ranks.top())
    .plus(Steps { searches: ranks.top() - 1, lookups: 2 * ranks.top() - 1 })
    .suffice()
  claim never panics
  claim terminates

  proof ranking.sizes(ranks)
  proof ranking.level_sizes(ranks, 1)
  var entry = lanes.group_of(ranks.size) - 1
  peak = ranks.value(1, entry)
  for level in 1..ranks.top() {
    invariant steps.recounts_below(width - 1, level)
      .plus(Steps { searches: level - 1, lookups: 2 * level - 1 })
      .suffice()
    invariant entry == last_entry(ranks, level)
    invariant @await_group_from(ranks, course, level, changed_level)
      and @only_differ_toward(old self, :forward)

    proof newest_is_last(ranks, was, changed_level, level)
    group = lanes.group_of(entry)
    reached = ranks.run_beaten_by(peak, level, entry, :forward)
    proof forward_reach(
      @column_at(level, :forward),
      ranks,
      was,
      course,
      changed_level,
      level,
      peak,
      reached,
    )
    proof {
      lanes.span_is_within(reached, entry % width, :forward)
      steps.recounts_grow(lanes.span(reached), width - 1, level)
      steps.recounts_on_level(width - 1, level, ranks.top())
    }

    if reached != 0 {
      _ = @recount(ranks, weights, level, group, reached, :forward)
    }

    prove @column_at(level, :forward).matches(course, ranks.grouped(), level)
    if reached != lanes.before(lanes.lane_of(entry), :forward) {
      proof newest_hidden_above(self, ranks, was, course, changed_level, level + 1)
      return
    }

    entry = group
  }
}
