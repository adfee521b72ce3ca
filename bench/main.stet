// Times each call at random positions, on series of several lengths and shapes.
import random
import record_highs { Series }

const calls = 200_000

// Random values set few records, and rising ones set the most. A hill has many from both sides.
type Shape = noise | rising | hill

fn value_at(shape: Shape, position: Int, size: Int, edit rng: random.Rng) -> Int {
  match shape {
    :noise => rng.below(size)
    :rising => position
    :hill => min(position, size - position) + rng.below(8)
  }
}

// Prints the mean time of a call. Its answers are printed too, so that the work isn't dropped.
fn time<E>(name: Str, count: Int, call: fn(Int) -> Int fails E) {
  var checksum = 0
  start = Clock.monotonic()
  for index in 0..count { checksum ^= call(index) }
  nanoseconds = (Clock.monotonic() - start).micros() * 1000 / count
  Console.print("  {name.pad_end(6)}{"{nanoseconds}".pad_start(6)} ns  (checksum {checksum})")
}

fn measure(shape: Shape, size: Size) {
  Console.print("{size.with_commas()} items, {shape}")
  var series = Series<Int>.new(), rng = random.new(1)
  starts = List.filled_by(calls, _ => rng.below(size))
  time("push", size, position => {
    series.push(value_at(shape, position, size, edit rng))
    series.size()
  })

  time("set", calls, index => {
    series.set(starts[index], value_at(shape, starts[index], size, edit rng))
    series.size()
  })

  time("count", calls, index => series.count(starts[index]))
  time("nth", calls, index => series.nth(starts[index], index % size) else -1)
  time("reign", calls, index => series.reign(starts[index]))
}

fn main() {
  for size in [1000, 1_000_000, 10_000_000] {
    for shape in Shape.all { measure(shape, size) }
  }
}
