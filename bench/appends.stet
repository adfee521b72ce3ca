// Times appends on each shape of values, and the pauses while a list moves to more room.
import random
import record_highs { Series, Ties }

type Shape = wandering | noise | rising | falling | equal | sawtooth | valley

fn value_at(shape: Shape, position: Int, size: Int, previous: Int, edit rng: random.Rng) -> Int {
  match shape {
    :wandering => previous + rng.below(5) - 2
    :noise => rng.below(1 << 30)
    :rising => position
    :falling => -position
    :equal => 0
    :sawtooth => position / 1024 * 1024 - position % 1024
    :valley => if position < size / 2 { -position } else { position }
  }
}

// The mean time of an append in nanoseconds, at the best of three tries. Making the values isn't
// counted.
fn mean_time<T: Ordered + Owned>(
  shape: Shape,
  ties: Ties,
  size: Size,
  value_of: fn(Int) -> T,
) -> Int {
  var best = 1h
  for _ in 0..3 {
    var series = Series<T>.new(ties), values = List<T>(), rng = random.new(1), value = 0
    for position in 0..size {
      value = value_at(shape, position, size, value, edit rng)
      values.push(value_of(value))
    }

    start = Clock.monotonic()
    for item in take values { series.push(item) }
    best = min(best, Clock.monotonic() - start)

    // This keeps the series until the timing is over, so that freeing it isn't counted.
    if series.size() != size { panic("each value was appended") }
  }

  best.micros() * 1000 / size
}

// The slowest of the next appends, and the length that it brought the series to.
fn longest_pause<T: Ordered + Owned>(
  edit series: Series<T>,
  count: Int,
  value_of: fn(Int) -> T,
) -> (Duration, Int) {
  var longest = (0s, 0)
  for _ in 0..count {
    value = value_of(series.size())
    start = Clock.monotonic()
    series.push(value)
    longest = max(longest, (Clock.monotonic() - start, series.size()))
  }

  longest
}

fn measure<T: Ordered + Owned + Copy>(kind: Str, size: Size, value_of: fn(Int) -> T) {
  Console.print("{size.with_commas()} {kind}")
  for shape in Shape.all {
    ignored = mean_time(shape, :ignored, size, value_of)
    counted = mean_time(shape, :counted, size, value_of)
    Console.print("  {shape.name.pad_end(10)}{ignored} ns, or {counted} ns if ties are counted")
  }

  var series = Series<T>.new()
  (pause, length) = longest_pause(edit series, size, value_of)
  Console.print("  The longest pause was {pause}, at {length.with_commas()} items")

  var twin = copy series
  (twin_pause, twin_length) = longest_pause(edit twin, size / 4, value_of)
  Console.print("  In a copy it was {twin_pause}, after {twin_length - series.size()} appends")
}

fn main() {
  for size in [Size(10_000), 1_000_000, 10_000_000] { measure("Ints", size, n => n) }
  measure("texts", 1_000_000, n => "item {(n + (1 << 31)).zero_pad(10)}")
}
