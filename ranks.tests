import random

fn Ranks.append(edit self, take value: T) {
  @push(value)
  if lanes.lane_of(@size) == 0 { _ = @close_tail() }
}

fn plain_records(values: [Int], start: Int, ties: Ties, direction: Direction) -> Mask {
  var records = lanes.only(start), best = values[start], lane = start + direction.step
  while values.get(lane) is some(value) {
    if value > best or (value == best and ties == :counted) {
      records |= lanes.only(lane)
      best = value
    }

    lane += direction.step
  }

  records
}

// Checks every level against entries that are worked out from the items.
fn expect_holds(ranks: Ranks<Int>, items: [Int]) {
  tail = items[ranks.tail_start()..]
  for lane, value in tail {
    expect ranks.value(0, ranks.tail_start() + lane) == value
    for direction in Direction.all {
      expect ranks.tail_records_from(lane, direction)
        == plain_records(tail, lane, ranks.ties, direction)
    }
  }

  if not tail.is_empty() {
    expect ranks.tail_records == plain_records(tail, 0, ranks.ties, :forward)
  }

  var entries = copy items[..ranks.tail_start()]
  for level in 0..ranks.top() {
    var peaks = List<Int>()
    for number in 0..entries.size.ceil_div(width) {
      values = entries.chunk_up_to(number, width)
      peak = values.max() else panic("no group is empty")
      peaks.push(peak)
      group = ranks.levels[level].groups[number]
      expect values.find(peak) == Int(group.peak) and values.find_last(peak) == Int(group.last_peak)
      for lane, value in values {
        expect ranks.value(level, number * width + lane) == value
        for direction in Direction.all {
          expect ranks.records_from(level, number * width + lane, direction)
            == plain_records(values, lane, ranks.ties, direction)
        }
      }
    }

    entries = peaks
  }

  if ranks.top() > 0 {
    expect ranks.levels[ranks.top()].values == entries and entries.size == 1
  }
}

test "each level holds the peaks of the one below, as items are appended" {
  var ranks = Ranks<Int>.new(each(Ties.all)), items = List<Int>(), rng = random.new(1)
  slope = each(-1, 0, 1)
  for size in [1, 31, 32, 33, 64, 100, 1024, 1055, 1056, 1088, 2100] {
    while items.size < size {
      items.push(slope * items.size / 40 + rng.below(8))
      ranks.append(items[items.size - 1])
    }

    expect_holds(ranks, items)
  }
}

fn plain_next_record(items: [Int], start: Int, ties: Ties, direction: Direction) -> Int? {
  var position = start + direction.step
  while items.get(position) is some(value) {
    if value > items[start] or (value == items[start] and ties == :counted) { return position }
    position += direction.step
  }

  none
}

test "corrections move peaks up and down, and the next record is found across levels" {
  var ranks = Ranks<Int>.new(each(Ties.all)), items = List<Int>(), rng = random.new(1)
  spread = each(5, 300)
  for _ in 0..each(20, 40, 1100) {
    items.push(rng.below(spread))
    ranks.append(items[items.size - 1])
  }

  for _ in 0..60 {
    // Half of the corrections are to the highest item from some position on.
    start = rng.below(items.size)
    highest = start + (items[start..].find_max_by(value => value) else 0)
    position = if rng.below(2) == 0 { start } else { highest }
    value = rng.below(spread + 4)
    expect ranks.set(position, value).0 == items[position]
    items[position] = value
    expect_holds(ranks, items)
    for direction in Direction.all {
      for at in [start, position, highest] {
        expect ranks.next_record(at, direction)
          == plain_next_record(items, at, ranks.ties, direction)
      }
    }
  }
}
