fn in_scan_order(mask: Mask, direction: Direction) -> List<Int> {
  members = List.filled_by(width, lane => lane).filter(lane => has(mask, lane))
  if direction == :forward { members } else { members.reversed() }
}

test "a set's lanes are found in the order that a scan meets them" (
  mask: u32,
  direction: Direction,
) {
  members = in_scan_order(mask, direction)
  for n, lane in members {
    expect nth(mask, n, direction) == lane
    expect in_scan_order(mask & before(lane, direction), direction) == members[..n]
    expect in_scan_order(mask & after(lane, direction), direction) == members[n + 1..]
  }

  if mask != 0 {
    expect first(mask, direction) == members.first() and last(mask, direction) == members.last()
  }
}

test "items are tested from any start, and none is made up past the end" {
  items = List.filled_by(each(0, 5, 31, 32, 33, 70), index => index)
  for start in 0..=items.size {
    found = in_scan_order(where_item(items, start, item => item % 3 != 1), :forward)
    expected = items[start..].first_items(width).filter(item => item % 3 != 1)
    expect found.map(lane => start + lane) == expected
  }
}
