// The items' weights, in rows of 32. Most weights fit in 32 bits, so a row is only widened once
// it's given one that doesn't.

import ./lanes { Mask, width }

type Row = narrow([i32; width]) | wide(Box<[Int; width]>)

pub type Weights { rows: List<Row> = [] }

// This many weights of 1, with room to append `spare` more.
internal fn Weights.ones(size: Size, spare: Size = 0) -> Weights {
  proved require size + spare <= 1 << 56
  claim result.has_rows_for(size) and every position in 0..size { result.at(position) == 1 }
  claim never panics

  var rows = List<Row>()
  rows.reserve_exact((size + spare).ceil_div(width))
  rows.grow_to(size.ceil_div(width), :narrow([1; width]))
  Weights { rows }
}

internal inline fn Weights.get(self, position: Size) -> Int {
  proved require position < @capacity()
  claim result == @at(position)
  claim never panics

  lane = lanes.lane_of(position)
  match @rows[lanes.group_of(position)] {
    :narrow(row) => row[lane]
    :wide(row) => row[lane]
  }
}

internal inline fn Weights.prefetch(self, group: Size) { @rows.prefetch(group) }

// Stores the weight of an item that's being appended at this position.
internal inline fn Weights.push(edit self, position: Size, weight: Int) {
  proved require @has_rows_for(position)
  claim @has_rows_for(position + 1) and @at(position) == weight
  claim every other in 0..position { @at(other) == (old self).at(other) }
  claim never panics

  if lanes.lane_of(position) == 0 { @rows.push(:narrow([0; width])) }
  @set(position, weight)
}

internal inline fn Weights.set(edit self, position: Size, weight: Int) {
  proved require position < @capacity()
  claim @capacity() == old @capacity() and @at(position) == weight
  claim every other in 0..@capacity() { other == position or @at(other) == (old self).at(other) }
  claim never panics

  edit row = @rows[lanes.group_of(position)]
  if edit row is :narrow(weights) and i32.of(weight) is some(small) {
    weights[lanes.lane_of(position)] = small
  } else {
    row.set_wide(lanes.lane_of(position), weight)
  }
}

fn Row.set_wide(edit self, lane: lanes.Lane, weight: Int) {
  claim every other in 0..width {
    @at(other) == if other == lane { weight } else { (old self).at(other) }
  }

  claim never panics

  if self is :narrow(weights) {
    var widened = [0; width]
    for other, small in weights { widened[other] = small }
    self = :wide(Box.of(widened))
  }

  if edit self is :wide(weights) { weights[lane] = weight }
}

// The total weight of some of a group's items.
internal inline fn Weights.total(self, group: Size, items: Mask) -> i128 {
  proved require group * width < @capacity()
  claim result == @total_below(group, items, width)
  claim never panics

  match @rows[group] {
    :narrow(row) => {
      var total = 0
      for lane in 0..width {
        invariant total == @total_below(group, items, lane)

        total += if lanes.has(items, lane) { Int(row[lane]) } else { 0 }
      }

      total
    }
    :wide(row) => wide_total(row, items)
  }
}

fn wide_total(row: [Int; width], items: Mask) -> i128 {
  claim result
    == range_list(0, width).sum(lane => if lanes.is_in(items, lane) { row[lane] } else { 0 })
  claim never panics

  var total: i128 = 0
  for lane, weight in row {
    if lanes.has(items, lane) { total += weight }
  }

  total
}

// The rest is for claims, and is never compiled.

pub spec fn Weights.capacity(self) -> Int { @rows.size * width }

pub spec fn Weights.has_rows_for(self, size: Int) -> Bool { size <= @capacity() < size + width }

// The weight at a position, or 0 if there's no row for it.
pub spec fn Weights.at(self, position: Int) -> Int {
  opaque

  claim Int.min_value() <= result <= Int.max_value()

  if 0 <= position < @capacity() { @rows[position / width].at(position % width) } else { 0 }
}

spec fn Row.at(self, lane: Int) -> Int {
  require 0 <= lane < width

  match self {
    :narrow(row) => row[lane]
    :wide(row) => row[lane]
  }
}

// The total weight of those of a group's items that are in a set, and whose lanes are below `end`.
pub spec fn Weights.total_below(self, group: Int, items: Mask, end: Int) -> Int {
  range_list(0, end)
    .sum(lane => if lanes.is_in(items, lane) { @at(group * width + lane) } else { 0 })
}
