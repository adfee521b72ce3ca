fn widths_from(start: Int, direction: Direction, size: Size) -> List<Int> {
  var widths = List<Int>(), position = start
  while 0 <= position < size {
    block = widest_from(position, direction, size)
    expect block.start % block.width == 0 and 0 <= block.start and block.end() <= size
    expect position == if direction == :forward { block.start } else { block.end() - 1 }
    widths.push(block.width)
    position += direction.step * block.width
  }

  widths
}

test widths_from {
  0, :forward, 1    => [1]
  0, :forward, 13   => [8, 4, 1]
  1, :forward, 15   => [1, 2, 4, 4, 2, 1]
  12, :backward, 13 => [1, 4, 8]
  7, :backward, 13  => [8]
}

test "a walk to either end takes at most two blocks of each width" (a: u32, b: u32) {
  size = Int(max(a, b)) + 1
  widths = widths_from(min(a, b), each(Direction.all), size)
  expect widths.all(width => width.is_power_of_two())
  expect widths.all(width => widths.count(other => other == width) <= 2)
}

test "each block is the parent of its halves, and has a middle of its own" {
  var middles = Set<Int>()
  for width in [2, 4, 8, 16, 32, 64] {
    for start in 0..64 by width {
      block = Block { start, width }
      expect block.left().parent() == block and block.right().parent() == block
      expect not middles.has(block.middle())
      middles.add(block.middle())
    }
  }

  expect middles == Set.of(List.filled_by(63, i => i))
}
