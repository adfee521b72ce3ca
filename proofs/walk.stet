// How a query's walk over blocks keeps in step with a scan.
part of record_highs

// The records from `position` to the end, for a scan whose best so far is the item at `bar`.
spec fn Series.records_ahead(self, position: Int, direction: Direction, bar: Int) -> [Int] {
  @tree.records_over(bar, direction, position, scan.items_ahead(position, @size(), direction))
}

// Whether a walk that has passed its first item can be at this position.
spec fn Series.is_under_way(self, position: Int, direction: Direction) -> Bool {
  if direction == :forward { 0 < position <= @size() } else { -1 <= position < @size() }
}

// A limit on the blocks that a walk can have taken to get to this position.
spec fn Series.blocks_done(self, position: Int, direction: Direction) -> Int {
  2 * @levels() - blocks.max_blocks_ahead(position, direction, @size())
}

// One step of a query's walk.
proof fn walk_through<T: Ordered + Owned>(
  series: Series<T>,
  block: blocks.Block,
  direction: Direction,
  bar: Int,
) {
  spec entry = block.entry(direction)
  spec next = scan.advance(entry, block.width, direction)
  spec records = series.tree.records_in(block, direction, bar)

  require block.end() <= series.size(), 0 <= bar < series.size()

  claim series.tree.is_valid_within(block) and block.has(series.tree.peak(block))
  claim records.is_empty() == not series.tree.beats(series.tree.peak(block), bar)
  claim series.records_ahead(entry, direction, bar)
    == records + series.records_ahead(next, direction, series.tree.best_after(block, bar))

  tree.pass_through(
    series.tree,
    block,
    direction,
    bar,
    scan.items_ahead(next, series.size(), direction),
  )
}
