// Times an analyst's load: one long series of ticks, and many short series of daily closes. It runs
// on whole cents and on floats, under each tie policy.
import random
import record_highs { Direction, Series, Ties }

// How prices are held.
trait Price {
  of_cents(cents: Int) -> Self
  plus_cents(self, cents: Int) -> Self
}

Int is Price {
  fn of_cents(cents: Int) -> Int { cents }
  fn plus_cents(self, cents: Int) -> Int { self + cents }
}

F64 is Price {
  fn of_cents(cents: Int) -> F64 { F64(cents) / 100.0 }
  fn plus_cents(self, cents: Int) -> F64 { ((self * 100.0).round() + F64(cents)) / 100.0 }
}

// A price that wanders by a few cents at a time. Its drift is in hundredths of a cent for each
// step.
type Market { rng: random.Rng, drift: Int = 0, cents: Int = 100_000 }

fn Market.next_cents(edit self) -> Int {
  @cents += (@rng.below(500) + @drift + 300) / 100 - 5
  @cents
}

fn Market.volume(edit self) -> Int { 1 + @rng.below(100_000) }

// Makes calls at random positions and in both directions, and returns a checksum of their answers.
fn mixed_calls<T: Ordered + Plain + Price>(
  edit series: Series<T>,
  edit market: Market,
  calls: Int,
) -> Int {
  var checksum = 0
  for _ in 0..calls {
    position = market.rng.below(series.size())
    direction = Direction.all[market.rng.below(2)]
    match market.rng.below(200) {
      0..=59 => checksum += series.count(position, direction)
      60..=89 => checksum += Int(series.total_weight(position, direction))
      90..=119 => {
        n = market.rng.below(series.count(position, direction))
        checksum += series.nth(position, n, direction) else panic("that record exists")
      }
      120..=134 => checksum += series.reign(position, direction)
      135..=149 => checksum += series.next_record(position, direction) else -1
      150..=169 => series.push(T.of_cents(market.next_cents()), market.volume())
      170..=189 => {
        price = series.get(position) else panic("that position exists")
        series.set(position, price.plus_cents(market.rng.below(21) - 10))
      }
      else => series.set_weight(position, market.volume())
    }
  }

  checksum
}

fn report(name: Str, elapsed: Duration, checksum: Int) {
  Console.print("  {name.pad_end(12)}{"{elapsed.ms()}".pad_start(6)} ms  (checksum {checksum})")
}

fn time_ticks<T: Ordered + Plain + Price>(ties: Ties) {
  var market = Market { rng: random.new(1), drift: 1 }, series = Series<T>.new(ties)
  var start = Clock.monotonic()
  for _ in 0..5_000_000 {
    series.push(T.of_cents(market.next_cents()), market.volume())
  }

  report("tick appends", Clock.monotonic() - start, series.size())

  start = Clock.monotonic()
  var checksum = 0
  for _ in 0..4 {
    checksum += mixed_calls(edit series, edit market, 500_000)
    checksum += series.records(0).sum() + series.records(series.size() - 1, :backward).sum()
  }

  report("tick calls", Clock.monotonic() - start, checksum)
}

fn time_closes<T: Ordered + Plain + Price>(ties: Ties) {
  var market = Market { rng: random.new(2) }, making = 0s, calling = 0s, checksum = 0
  for index in 0..500 {
    market.drift = [50, -50, 0][index % 3]
    closes = List.filled_by(10_000, _ => T.of_cents(market.next_cents()))
    start = Clock.monotonic()
    var series = Series.of(closes, ties)
    made = Clock.monotonic()
    checksum += mixed_calls(edit series, edit market, 4000)
    making += made - start
    calling += Clock.monotonic() - made
  }

  report("close lists", making, market.cents)
  report("close calls", calling, checksum)
}

fn main() {
  for ties in Ties.all {
    Console.print("cents, ties {ties}")
    time_ticks<Int>(ties)
    time_closes<Int>(ties)
    Console.print("floats, ties {ties}")
    time_ticks<F64>(ties)
    time_closes<F64>(ties)
  }
}
