// How blocks relate to each other, and why a walk takes few of them.
part of blocks

// A limit on the blocks between this position and the end. They get wider at each step, and then
// narrower once there's no room for a wider one. Going backward, there's always room.
pub spec fn max_blocks_ahead(position: Int, direction: Direction, size: Size) -> Int {
  opaque

  claim 0 <= result <= 2 * size.bit_width()

  if not (0 <= position < size) { return 0 }
  edge = if direction == :forward { position } else { position + 1 }
  if edge == 0 { return 0 }
  if direction == :backward or lowest_bit(edge) <= size - position {
    2 * size.bit_width() + 1 - lowest_bit(edge).bit_width()
  } else {
    (size - position).bit_width()
  }
}

// Two blocks that overlap are the same, or one is within a half of the other.
pub proof fn overlapping_blocks_nest(inner: Block, outer: Block, position: Int) {
  require inner.has(position), outer.has(position), inner.width <= outer.width
  claim outer.covers(inner)
  claim inner == outer or inner.width * 2 <= outer.width

  aligned_ranges_nest(inner.start, inner.width, outer.start, outer.width)
}

proof fn aligned_ranges_nest(
  start: Extent,
  width: Extent,
  outer_start: Extent,
  outer_width: Extent,
) {
  require is_aligned(start, width), is_aligned(outer_start, outer_width), 1 <= width <= outer_width
  require start < outer_start + outer_width, outer_start < start + width
  claim outer_start <= start by bits
  claim start + width <= outer_start + outer_width by bits
  claim width == outer_width or width * 2 <= outer_width by bits
}

pub proof fn middles_differ(a: Block, b: Block) {
  require a.width > 1, b.width > 1, a != b
  claim a.middle() != b.middle()
}

proof fn forward_step_counts(position: Size, size: Size, room: Size, width: Size) {
  require 0 < position < size, room & (room - 1) == 0, room <= size - position < room * 2
  require width == lowest_bit(position | room)
  claim max_blocks_ahead(position + width, :forward, size)
    < max_blocks_ahead(position, :forward, size)

  rest = size - position
  if lowest_bit(position) <= rest {
    prove width == lowest_bit(position) by bits
    prove lowest_bit(position + width) >= width * 2 by bits
  } else {
    prove width == room by bits
    prove lowest_bit(position + width) == width by bits
  }
}

proof fn backward_step_counts(position: Size, size: Size, width: Size) {
  require position < size, width == lowest_bit(position + 1)
  claim max_blocks_ahead(position - width, :backward, size)
    < max_blocks_ahead(position, :backward, size)

  edge = position + 1 - width
  prove edge == 0 or lowest_bit(edge) >= width * 2 by bits
  if edge > 0 { doubling_adds_a_bit(width, lowest_bit(edge)) }
}

proof fn doubling_adds_a_bit(low: Extent, high: Extent) {
  require 1 <= low, low * 2 <= high
  claim low.bit_width() < high.bit_width() by bits
}
