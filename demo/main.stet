// A program that uses the package, first as an analyst would, and then to draw a skyline.
import record_highs { Level, Series }

fn follow_prices() {
  // Each day's closing price, with the number of shares that were traded as its weight.
  days = [(31.5, 900), (30.0, 400), (33.25, 1200), (32.0, 700), (36.0, 2500), (35.5, 800)]
  var prices = Series<F64>.new()
  prices.push_all_weighted(days)

  // A day is the first record of its own scan, so it's left out of the highs that came after it.
  Console.print("New highs after day 0: {prices.count(0) - 1}")
  if prices.nth(0, 2) is some(day) { Console.print("The second came on day {day}") }
  Console.print("Shares traded on day 0 and at each new high: {prices.total_weight(0)}")
  Console.print("Day 0's price was the best for {prices.reign(0)} days")

  prices.set(1, 34.0)
  Console.print("With day 1 corrected, the records are on days {prices.records(0)}")
  report_period(prices, 2, 5)
}

// If there's no earlier day, there's no level either.
fn best_before(prices: Series<F64>, day: Int) -> Level<F64>? {
  prices.get_level(try prices.best(0, end: day))
}

// The highs of a period are all-time highs if they beat the best price before it.
fn report_period(prices: Series<F64>, start: Int, end: Int) {
  level = best_before(prices, start)
  Console.print("Days {start} to {end - 1} have highs on days {prices.records(start, end: end)}")
  all_time = prices.records(start, end: end, level: level)
  Console.print("The all-time highs among those are on days {all_time}")
  Console.print("Shares traded at those: {prices.total_weight(start, end: end, level: level)}")
}

fn draw_skyline() {
  heights: List<Int> = [2, 1, 3, 3, 2, 5, 1, 4, 2, 3, 1]
  skyline = Series.of(heights)
  seen = Set.of(skyline.records(0) + skyline.records(skyline.size() - 1, :backward))

  Console.print("The bars that can be seen from one side or the other are solid:")
  for row in reverse 0..5 {
    var line = ""
    for position, height in heights {
      line.add(if height <= row { "   " } else if seen.has(position) { "## " } else { ".. " })
    }

    Console.print(line.trim_end())
  }
}

fn main() {
  follow_prices()
  Console.print("")
  draw_skyline()
}
