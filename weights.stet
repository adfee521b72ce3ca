// The items' weights, in rows of 32. Most weights fit in 32 bits, so a row is only widened once
// it's given one that doesn't.

import ./lanes { Mask, width }

type Row = narrow([i32; width]) | wide(Box<[Int; width]>)

pub type Weights { rows: List<Row> = [] }

// This many weights of 1, with room to append `spare` more.
pub fn Weights.ones(size: Size, spare: Size = 0) -> Weights {
  var rows = List<Row>()
  rows.reserve_exact((size + spare).ceil_div(width))
  rows.grow_to(size.ceil_div(width), :narrow([1; width]))
  Weights { rows }
}

pub inline fn Weights.get(self, position: Size) -> Int {
  lane = lanes.lane_of(position)
  match @rows[lanes.group_of(position)] {
    :narrow(row) => row[lane]
    :wide(row) => row[lane]
  }
}

pub inline fn Weights.prefetch(self, group: Size) { @rows.prefetch(group) }

// Stores the weight of an item that's being appended at this position.
pub inline fn Weights.push(edit self, position: Size, weight: Int) {
  if lanes.lane_of(position) == 0 { @rows.push(:narrow([0; width])) }
  @set(position, weight)
}

pub inline fn Weights.set(edit self, position: Size, weight: Int) {
  edit row = @rows[lanes.group_of(position)]
  if edit row is :narrow(weights) and i32.of(weight) is some(small) {
    weights[lanes.lane_of(position)] = small
  } else {
    row.set_wide(lanes.lane_of(position), weight)
  }
}

fn Row.set_wide(edit self, lane: lanes.Lane, weight: Int) {
  if self is :narrow(weights) {
    var widened = [0; width]
    for other, small in weights { widened[other] = small }
    self = :wide(Box.of(widened))
  }

  if edit self is :wide(weights) { weights[lane] = weight }
}

// The total weight of some of a group's items.
pub inline fn Weights.total(self, group: Size, items: Mask) -> i128 {
  match @rows[group] {
    :narrow(row) => {
      var total = 0
      for lane in 0..width {
        total += if lanes.has(items, lane) { Int(row[lane]) } else { 0 }
      }

      total
    }
    :wide(row) => wide_total(row, items)
  }
}

fn wide_total(row: [Int; width], items: Mask) -> i128 {
  var total: i128 = 0
  for lane, weight in row {
    if lanes.has(items, lane) { total += weight }
  }

  total
}

pub spec fn Weights.has_rows_for(self, size: Size) -> Bool { @rows.size == size.ceil_div(width) }
