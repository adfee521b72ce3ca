// Why the summaries stay right, and how a block's records follow from those of its halves.
part of tree

// Whether a block's summary agrees with a scan of its items.
spec fn Tree.is_summarized(self, block: Block) -> Bool {
  opaque

  @is_well_formed()
    and block.width > 1
    and block.end() <= @values.size
    and @is_summary_of(@summaries[block.middle()], block)
}

spec fn Tree.is_summary_of(self, summary: Summary, block: Block) -> Bool {
  @is_well_formed()
    and block.width > 1
    and block.end() <= @values.size
    and @is_peak_of(summary.peak, block)
    and @is_peak_of(@peak(block.left()), block.left())
    and @is_peak_of(@peak(block.right()), block.right())
    and @is_tally_of(summary.forward, @records_in(block.right(), :forward, @peak(block.left())))
    and @is_tally_of(summary.backward, @records_in(block.left(), :backward, @peak(block.right())))
}

spec fn Tree.is_peak_of(self, peak: Int, block: Block) -> Bool {
  block.end() <= @values.size
    and block.has(peak)
    and every position in block.start..block.end() { @values[position] <= @values[peak] }
}

// Whether every summary is right, apart from those that hold this position and are this wide or
// wider.
spec fn Tree.is_valid_except(self, position: Int, width: Int) -> Bool {
  @is_well_formed() and every block: Block {
    if block.width > 1 and block.end() <= @values.size {
      (block.has(position) and block.width >= width) or @is_summarized(block)
    }
  }
}

// Whether two trees have the same item at every position but one.
spec fn Tree.differs_only_at(self, other: Tree<T>, position: Int) -> Bool {
  @is_well_formed()
    and other.is_well_formed()
    and @ties == other.ties
    and every at in 0..@values.size {
      at == position
        or (at < other.values.size
          and @values[at] == other.values[at]
          and @weights[at] == other.weights[at])
    }
}

spec fn Tree.peak_beats(self, block: Block, bar: Int) -> Bool {
  @is_well_formed()
    and block.end() <= @values.size
    and @values.get(@peak(block)) is some(peak)
    and @values.get(bar) is some(best)
    and scan.beats(peak, best, @ties)
}

proof fn peak_is_right<T: Ordered + Owned>(tree: Tree<T>, block: Block) {
  require tree.is_valid_within(block)
  claim tree.is_peak_of(tree.peak(block), block)
}

// A scan goes through a block, and then carries on with the best that it has by then.
pub proof fn pass_through<T: Ordered + Owned>(
  tree: Tree<T>,
  block: Block,
  direction: Direction,
  bar: Int,
  rest: Int,
) {
  spec entry = block.entry(direction)
  spec next = scan.advance(entry, block.width, direction)

  require tree.is_valid_within(block), 0 <= bar < tree.values.size, rest >= 0

  claim block.has(tree.peak(block))
  claim tree.records_in(block, direction, bar).is_empty() == not tree.peak_beats(block, bar)
  claim tree.records_over(bar, direction, entry, block.width + rest)
    == tree.records_in(block, direction, bar) + tree.records_over(
      if tree.peak_beats(block, bar) { tree.peak(block) } else { bar },
      direction,
      next,
      rest,
    )

  peak = tree.peak(block)
  scan.peak_decides(tree.values[bar], tree.values, tree.ties, direction, entry, block.width, peak)
  scan.split(tree.values[bar], tree.values, tree.ties, direction, entry, block.width, rest, peak)
}

// One step down from a block to its halves.
proof fn descend<T: Ordered + Owned>(tree: Tree<T>, block: Block, direction: Direction, bar: Int) {
  spec near = block.halves(direction).0
  spec far = block.halves(direction).1
  spec near_records = tree.records_in(near, direction, bar)
  spec far_records = tree.records_in(far, direction, tree.peak(near))

  require tree.is_valid_within(block), block.width > 1, 0 <= bar < tree.values.size

  claim tree.is_valid_within(near) and tree.is_valid_within(far) and near.has(tree.peak(near))
  claim tree.is_tally_of(tree.far_tally(block, direction), far_records)
  claim if tree.beats(tree.peak(near), bar) {
    near_records.size > 0 and tree.records_in(block, direction, bar) == near_records + far_records
  } else {
    tree.records_in(block, direction, bar) == tree.records_in(far, direction, bar)
  }

  pass_through(tree, near, direction, bar, far.width)
}

// A summary stays right if its block's items and its halves' peaks stay as they were.
proof fn summary_is_kept<T: Ordered + Owned>(
  before: Tree<T>,
  after: Tree<T>,
  block: Block,
  position: Int,
) {
  require before.is_summarized(block),
    before.differs_only_at(after, position),
    not block.has(position)
  require block.width > 1, block.end() <= before.values.size, block.end() <= after.values.size
  require before.summaries[block.middle()] == after.summaries[block.middle()]
  require before.peak(block.left()) == after.peak(block.left())
  require before.peak(block.right()) == after.peak(block.right())
  claim after.is_summarized(block)

  tally_is_kept(before, after, block.right(), :forward, before.peak(block.left()), position)
  tally_is_kept(before, after, block.left(), :backward, before.peak(block.right()), position)
}

proof fn tally_is_kept<T: Ordered + Owned>(
  before: Tree<T>,
  after: Tree<T>,
  block: Block,
  direction: Direction,
  bar: Int,
  position: Int,
) {
  spec records = before.records_in(block, direction, bar)

  require before.differs_only_at(after, position), not block.has(position), bar != position
  require block.end() <= before.values.size, 0 <= bar < before.values.size

  claim records == after.records_in(block, direction, bar)
  claim scan.total_weight(before.weights, records) == scan.total_weight(after.weights, records)

  scan.same_records(
    before.values[bar],
    after.values[bar],
    before.values,
    after.values,
    before.ties,
    direction,
    block.entry(direction),
    block.width,
  )
}

// Changing or appending an item spoils only the summaries of the blocks that hold it.
proof fn change_is_local<T: Ordered + Owned>(before: Tree<T>, after: Tree<T>, position: Int) {
  require before.is_valid(), before.differs_only_at(after, position)
  require after.values.size == max(before.values.size, position + 1), position <= before.values.size
  require every at in 0..before.summaries.size { before.summaries[at] == after.summaries[at] }
  claim after.is_valid_except(position, 2)

  prove every block: Block {
    if block.width > 1 and block.end() <= after.values.size and not block.has(position) {
      after.is_summarized(block)
    }
  } by {
    summary_is_kept(before, after, block, position)
  }
}

// Storing the right summary for the narrowest spoiled block mends it, and spoils no other.
proof fn repair_makes_progress<T: Ordered + Owned>(
  before: Tree<T>,
  after: Tree<T>,
  block: Block,
  position: Int,
) {
  require before.is_valid_except(position, block.width), block.has(position)
  require block.width > 1, block.end() <= before.values.size
  require after.is_well_formed(), identical(after, Tree { ..before, summaries: after.summaries })
  require before.is_summary_of(after.summaries[block.middle()], block)
  require every at in 0..before.summaries.size {
    at == block.middle() or before.summaries[at] == after.summaries[at]
  }

  claim after.is_valid_except(position, block.width * 2)

  prove every other: Block {
    if other.width > 1
        and other.end() <= after.values.size
        and not (other.has(position) and other.width >= block.width * 2) {
      after.is_summarized(other)
    }
  } by {
    if other != block {
      if other.has(position) and block.width <= other.width {
        blocks.overlapping_blocks_nest(block, other, position)
      }

      blocks.middles_differ(block, other)
      if other.width > 2 {
        blocks.middles_differ(block, other.left())
        blocks.middles_differ(block, other.right())
      }

      // The write missed this block's summary and those of its halves, and changed no item.
      summary_is_kept(before, after, other, -1)
    }
  }
}

// Once a block isn't complete, nor is any wider one that holds the position.
proof fn repair_is_done<T: Ordered + Owned>(tree: Tree<T>, block: Block, position: Int) {
  require tree.is_valid_except(position, block.width),
    block.has(position),
    block.end() > tree.values.size
  claim tree.is_valid()

  prove every other: Block {
    if other.has(position) and other.width >= block.width { other.end() > tree.values.size }
  } by {
    blocks.overlapping_blocks_nest(block, other, position)
  }
}
