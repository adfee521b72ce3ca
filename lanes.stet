// Sets of places within a group of 32 neighbors. A place is called a lane, and a set is a bit mask.
//
// The functions are inline so that they're compiled for the processor that their caller chose.

part proofs/lanes

import masks
import ./record_highs { Direction }

pub const width = 32

pub type Lane = Int where 0 <= it < width
pub type Mask = u32

pub inline fn group_of(index: Size) -> Size { index / width }

pub inline fn lane_of(index: Size) -> Lane { index % width }

pub inline fn only(lane: Lane) -> Mask {
  claim every other in 0..width { is_in(result, other) == (other == lane) }

  Mask(1) << lane
}

pub inline fn has(mask: Mask, lane: Lane) -> Bool {
  claim result == is_in(mask, lane)

  mask & only(lane) != 0
}

// The lanes that a scan meets after this one.
pub inline fn after(lane: Lane, direction: Direction) -> Mask {
  claim every other in 0..width { is_in(result, other) == precedes(lane, other, direction) }

  match direction {
    :forward => ~Mask(1) <<% lane
    :backward => only(lane) - 1
  }
}

// The lanes that a scan meets before this one.
pub inline fn before(lane: Lane, direction: Direction) -> Mask {
  claim every other in 0..width { is_in(result, other) == precedes(other, lane, direction) }

  after(lane, opposite(direction))
}

// What a scan sees of a set of this group's lanes, if the last index that it sees is in this group
// or a later one.
pub inline fn up_to(mask: Mask, group: Size, last: Size, direction: Direction) -> Mask {
  claim if not precedes(last / width, group, direction) {
    every lane in 0..width {
      is_in(result, lane)
        == (is_in(mask, lane) and not precedes(last, group * width + lane, direction))
    }
  }

  if group_of(last) == group { mask & ~after(lane_of(last), direction) } else { mask }
}

pub inline fn opposite(direction: Direction) -> Direction {
  if direction == :forward { :backward } else { :forward }
}

// The lane at which a scan enters a full group.
pub inline fn entry(direction: Direction) -> Lane {
  if direction == :forward { 0 } else { width - 1 }
}

// The lane of the set that a scan meets first.
pub inline fn first(mask: Mask, direction: Direction) -> Lane {
  require mask != 0
  claim is_in(mask, result)
  claim every other in 0..width {
    if precedes(other, result, direction) { not is_in(mask, other) }
  }

  if direction == :forward { mask.trailing_zeros() } else { mask.bit_width() - 1 }
}

pub inline fn last(mask: Mask, direction: Direction) -> Lane {
  require mask != 0
  claim is_in(mask, result)
  claim every other in 0..width {
    if precedes(result, other, direction) { not is_in(mask, other) }
  }

  first(mask, opposite(direction))
}

// How many lanes of a full group a scan goes through to pass every one in the set.
pub inline fn steps_past(mask: Mask, direction: Direction) -> u8 {
  claim result == if mask == 0 { 0 } else { steps_to(last(mask, direction), direction) + 1 }

  u8(if direction == :forward { mask.bit_width() } else { width - mask.trailing_zeros() })
}

// How many lanes of a full group a scan goes through before this one.
pub inline fn steps_to(lane: Lane, direction: Direction) -> u8 {
  u8(if direction == :forward { lane } else { width - 1 - lane })
}

// The lanes of a set that a scan meets after all of the `others`.
pub inline fn past_all(mask: Mask, others: Mask, direction: Direction) -> Mask {
  claim result == if others == 0 { mask } else { mask & after(last(others, direction), direction) }

  match direction {
    :forward => mask & Mask.wrap(u64.max_value() <<% others.bit_width())
    :backward => mask & (others -% 1) & ~others
  }
}

// The lane of the set that a scan meets after `n` others.
pub inline fn nth(mask: Mask, n: Int, direction: Direction) -> Lane {
  require 0 <= n < mask.count_ones()
  claim is_in(mask, result) and (mask & before(result, direction)).count_ones() == n
  claim never panics

  // This is a binary search, with no branch to mispredict.
  below = if direction == :forward { n } else { mask.count_ones() - 1 - n }
  var lane: Lane = 0
  proof count_all(mask)
  for level in reverse 0..width.bit_width() - 1 {
    invariant lane + (1 << level) <= width
    invariant ones_below(mask, lane) <= below < ones_below(mask, lane + (1 << level))

    step = 1 << level
    proof count_below(mask, lane + step)
    lane += step * Int((mask & (only(lane + step) - 1)).count_ones() <= below)
  }

  proof count_before(mask, lane, direction)
  lane
}

pub inline fn where_lane(holds: fn(Lane) -> Bool) -> Mask {
  claim every lane in 0..width { is_in(result, lane) == holds(lane) }

  masks.bitmask_x32(lane => holds(lane))
}

// The same, in a form that takes fewer instructions when what's tested is 64 bits wide.
pub inline fn where_wide_lane(holds: fn(Lane) -> Bool) -> Mask {
  claim every lane in 0..width { is_in(result, lane) == holds(lane) }

  Mask(masks.bitmask_x16(lane => holds(lane)))
    | (Mask(masks.bitmask_x16(lane => holds(lane + 16))) << 16)
}

// Which of the 32 items from `start` on pass the test. There may be fewer, at the end of the list.
pub inline fn where_item<T>(items: [T], start: Size, passes: fn(T) -> Bool) -> Mask {
  require start <= items.size
  claim every lane in 0..width {
    is_in(result, lane) == (start + lane < items.size and passes(items[start + lane]))
  }

  if items.size < width {
    var mask: Mask = 0
    for item in reverse items[start..] { mask = (mask <<% 1) | Mask(Int(passes(item))) }
    return mask
  }

  // At the end, the window slides back, so that it's always tested as whole vectors.
  window_start = min(start, items.size - width)
  window = items[window_start..window_start + width]
  Mask(u64(where_wide_lane(lane => passes(window[lane]))) >> (start - window_start))
}
