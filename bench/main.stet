// Times each call at random positions, on series of several lengths and shapes.
import random
import record_highs { Series }

const calls = 200_000

// Random values set few records, and rising ones set the most. A hill has many from both sides. In
// a valley, a correction changes the answers from the most starts.
type Shape = noise | rising | hill | valley

fn value_at(shape: Shape, position: Int, size: Int, edit rng: random.Rng) -> Int {
  match shape {
    :noise => rng.below(size)
    :rising => position
    :hill => min(position, size - position) + rng.below(8)
    :valley => (size / 2 - position).abs()
  }
}

// Prints the mean time of a call. Its answers are printed too, so that the work isn't dropped.
fn time<E>(name: Str, count: Int, call: fn(Int) -> Int fails E) {
  var checksum = 0
  start = Clock.monotonic()
  for index in 0..count { checksum ^= call(index) }
  nanoseconds = (Clock.monotonic() - start).micros() * 1000 / count
  Console.print("  {name.pad_end(6)}{"{nanoseconds}".pad_start(6)} ns  (checksum {checksum})")
}

fn measure<T: Ordered + Owned>(kind: Str, shape: Shape, size: Size, value_of: fn(Int) -> T) {
  Console.print("{size.with_commas()} {kind}, {shape}")
  var series = Series<T>.new(), rng = random.new(1)
  starts = List.filled_by(calls, _ => rng.below(size))
  time("push", size, position => {
    series.push(value_of(value_at(shape, position, size, edit rng)))
    series.size()
  })

  time("set", calls, index => {
    series.set(starts[index], value_of(value_at(shape, starts[index], size, edit rng)))
    series.size()
  })

  // An item becomes the highest of all, and is then put back.
  time("spike", calls, index => {
    position = starts[index / 2]
    value = if index % 2 == 0 { 2 * size } else { value_at(shape, position, size, edit rng) }
    series.set(position, value_of(value))
    series.size()
  })

  time("count", calls, index => series.count(starts[index]))
  time("nth", calls, index => series.nth(starts[index], index % size) else -1)
  time("reign", calls, index => series.reign(starts[index]))
}

fn main() {
  for size in [10, 1000, 1_000_000] {
    for shape in Shape.all { measure("Ints", shape, size, n => n) }
  }

  for shape in Shape.all {
    measure("texts", shape, 100_000, n => "item {n.zero_pad(8)}")
  }
}
