test "any weights are read back and totaled exactly" (
  ones: u8,
  pushed: List<Int>,
  corrections: List<(u8, Int)>,
  items: u32,
) {
  var weights = Weights.ones(ones), plain = List.filled(ones, 1)
  for weight in pushed + [(1 << 31) - 1] {
    weights.push(plain.size, weight)
    plain.push(weight)
  }

  for (pick, weight) in corrections {
    weights.set(Int(pick) % plain.size, weight)
    plain[Int(pick) % plain.size] = weight
  }

  for group in 0..plain.size.ceil_div(width) {
    var present: Mask = 0, total: i128 = 0
    for lane, weight in plain.chunk_up_to(group, width) {
      expect weights.get(group * width + lane) == weight
      present |= lanes.only(lane)
      if lanes.has(items, lane) { total += weight }
    }

    expect weights.total(group, items & present) == total
  }
}

test "a full row of the most extreme weights is totaled exactly" {
  weight =
    each(Int.min_value(), -(1 << 31) - 1, -(1 << 31), (1 << 31) - 1, 1 << 31, Int.max_value())
  var weights = Weights {}
  for position in 0..width { weights.push(position, weight) }
  expect weights.total(0, Mask.max_value()) == i128(weight) * width
}
