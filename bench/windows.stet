// Times queries with an end, a level, both and neither, on five million ticks.
import random
import record_highs { Direction, Level, Series }

const ticks = 5_000_000
const calls = 500_000

type Call = count | total_weight | nth | best

data Query { start: Int, direction: Direction, end: Int, level: Int }

// The window is of any length, and the level is the price at some point within it.
fn random_query(prices: [Int], edit rng: random.Rng) -> Query {
  (start, end) = (rng.below(ticks), rng.below(ticks))
  direction: Direction = if start <= end { :forward } else { :backward }
  level = prices[start + direction.step * rng.below((end - start).abs() + 1)]
  Query { start, direction, end, level }
}

fn ask(series: Series<Int>, call: Call, query: Query, has_end: Bool, has_level: Bool) -> Int {
  Query { start, direction, .. } = query
  end = if has_end { query.end } else { none }
  level = if has_level { Level.of(query.level) } else { none }
  match call {
    :count => series.count(start, direction, end, level)
    :total_weight => Int(series.total_weight(start, direction, end, level))
    :nth => series.nth(start, 100, direction, end, level) else -1
    :best => series.best(start, direction, end, level) else -1
  }
}

fn main() {
  var rng = random.new(1), prices = List<Int>(), series = Series<Int>.new(), price = 0
  for _ in 0..ticks {
    price += (rng.below(500) + 1) / 100 - 2
    prices.push(price)
    series.push(price, 1 + rng.below(100_000))
  }

  queries = List.filled_by(calls, _ => random_query(prices, edit rng))
  for (has_end, has_level) in [(false, false), (true, false), (false, true), (true, true)] {
    Console.print("end: {has_end}, level: {has_level}")
    for call in Call.all {
      var checksum = 0
      start = Clock.monotonic()
      for query in queries { checksum ^= ask(series, call, query, has_end, has_level) }
      nanoseconds = "{(Clock.monotonic() - start).micros() * 1000 / calls}"
      Console.print("  {call.name.pad_end(12)}{nanoseconds.pad_start(6)} ns  (checksum {checksum})")
    }
  }
}
