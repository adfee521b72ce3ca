// Compares long series of Ints, floats and texts with a scan, from every start.
import random
import record_highs { Ties }
import ./walks

fn main() {
  walks.check_walks([1 << 10, 1 << 15, 100_000], n => n)
  walks.check_walks([1 << 10, 1 << 15, 100_000], n => F64(n) / 8.0)
  walks.check_walks([1 << 10, 1 << 15], n => (n + 10_000_000).zero_pad(8))

  var rng = random.new(2)
  for ties in Ties.all {
    walks.check_walk(1 << 20, (-1, 1), ties, edit rng, n => n)
    walks.check_walk(1 << 20, (-1, 1), ties, edit rng, n => F64(n) / 8.0)
  }
}
