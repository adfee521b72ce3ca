// The claims only cover a NaN that's a plain F64, so this tries the other places that one can be.
import record_highs { Level, Series, Ties, Unordered }

data Quote { day: Int, price: F64 }

Quote is Ordered

type Celsius = distinct F64

// The corrections are to a group's peak, to another of its items, and to the tail.
fn expect_refuses<T: Ordered + Owned + Copy>(ties: Ties, good: T, bad: T) {
  expect Series.of([good, bad, good], ties) fails Unordered {}
  expect Level.of(bad) fails Unordered {}
  expect [good, bad, good].find_where(value => value != value) == 1  // README.md's way to find it.

  var series = Series.of(List.filled(40, good), ties)
  expect series.push(bad) fails Unordered {}
  expect series.push_all([good, bad, good]) fails Unordered {}
  expect series.push_all_weighted([(good, 2), (good, 3), (bad, 4)]) fails Unordered {}
  for position in [0, 1, 39] {
    expect series.set(position, bad) fails Unordered {}
    expect series.get(position) == good
  }

  expect series.size() == 40 and series.count(0) == if ties == :counted { 40 } else { 1 }
  expect series.count(0, level: Level.of(good)) == if ties == :counted { 40 } else { 0 }
}

// Where it can, an earlier part settles the order, so only the NaN itself shows what's wrong.
test "a NaN is refused by every call, whatever it's inside" {
  ties = each(Ties.all)
  nan = F64.nan()
  expect_refuses(ties, F32(1.0), F32(nan))
  expect_refuses(ties, Celsius(1.0), Celsius(nan))
  expect_refuses(ties, (1, 1.0), (2, nan))
  expect_refuses(ties, Quote { day: 1, price: 1.0 }, Quote { day: 2, price: nan })
  expect_refuses<[F64; 2]>(ties, [1.0, 1.0], [2.0, nan])
  expect_refuses<List<List<F64>>>(ties, [[1.0]], [[2.0], [nan]])
  expect_refuses(ties, Box.of(1.0), Box.of(nan))

  // This would get in if a shared value were taken to equal itself without a look inside.
  expect_refuses(ties, Frozen.of(1.0), Frozen.of(nan))
}
