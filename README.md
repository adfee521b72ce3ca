# record_highs
An updatable sequence that counts and indexes its *records*: the items that beat everything before
them, as seen from any starting position in either direction. It answers "how many new highs came
after this day?" and "which bars can be seen from this side?" without scanning, while you append and
correct values of any ordered type. A query can be limited to a window, and to records above a
level.

Add it to a Stet project with `stet add DIR local/record_highs`, where DIR is this folder.

```stet
import local/record_highs { Series }

test "the records of a short series" {
  var series = Series.of([3, 1, 4, 1, 5, 9, 2, 6])
  expect series.records(0) == [0, 2, 4, 5]  // The positions of 3, 4, 5 and 9.
  expect series.count(0) == 4               // The start is the first record, so 3 came after it.
  expect series.nth(0, 2) == 4
  expect series.count(7, :backward) == 2    // From the right, only 6 and 9 can be seen.
  expect series.reign(2) == 2               // The 4 is the best at positions 2 and 3.

  series.set(1, 7)
  series.push(10, weight: 100)
  expect series.records(0) == [0, 1, 5, 8]
  expect series.total_weight(0) == 103      // A weight is 1 unless you give one.
}
```

A whole batch can be appended in one call, with weights or without.

```stet
import local/record_highs { Series }

test "a day's prices and volumes, and then two more prices" {
  var prices = Series<F64>.new()
  prices.push_all_weighted([(31.5, 900), (30.0, 400), (33.25, 1200)])
  prices.push_all([32.0, 36.0])
  expect prices.records(0) == [0, 2, 4]
  expect prices.total_weight(0) == 900 + 1200 + 1
}
```

An `end` makes a scan stop just before that position, and a `level` is its first best so far. So the
all-time highs that fell within a period are the period's records above the best value before it.

```stet
import local/record_highs { Level, Series }

// This is none if there's no earlier day. It works the same for texts, lists or any other type.
fn best_before(prices: Series<Int>, day: Int) -> Level<Int>? {
  prices.get_level(try prices.best(0, end: day))
}

test "the all-time highs from day 3 until day 7" {
  prices = Series.of([3, 1, 4, 1, 5, 9, 2, 10])
  expect prices.records(3, end: 7) == [3, 4, 5]  // The period's own highs are 1, 5 and 9.
  expect prices.records(3, end: 7, level: best_before(prices, 3)) == [4, 5]
  expect prices.count(3, end: 7, level: Level.of(8)) == 1
}
```

demo/main.stet is a whole program, which follows a price and draws a skyline.

## Calls
Positions count from 0. Each query also takes a direction, `:forward` (the default) or `:backward`.
After that, `count`, `total_weight`, `nth`, `records` and `best` can take an `end` and a `level`.
A value that only equals the best so far is a record if `ties` is `:counted`, and not if it's
`:ignored` (the default).

| Call | What it does | Steps |
|-|-|-|
| `Series<T>.new(ties)` | Makes an empty series. | 1 |
| `Series.of(values, ties)` | Makes a series whose weights are all 1. | What appending them would take |
| `push(value, weight)` | Appends an item. | 1, but log² n for every 32nd |
| `push_all(values)` | Appends a list of values in order, each with a weight of 1. | What appending them singly would take |
| `push_all_weighted(items)` | Appends a list of `(value, weight)` pairs in order. | What appending them singly would take |
| `set(position, value)` | Corrects a value, and keeps its weight. | log² n |
| `set_weight(position, weight)` | Corrects a weight. | log² n |
| `size()`, `ties()`, `get(position)`, `get_weight(position)` | Read the series back. The last two return none if there's no such position. | 1, but log n for a `get` of a rare high value |
| `get_level(position)` | Returns that item's value as a level, or none if there's no such position. | A `get`'s, however long the value is |
| `count(start)` | Counts the records. Without a level, the item at `start` is the first. | log² n |
| `total_weight(start)` | Adds up their weights. Weights are Ints, and the total is an exact i128. | log² n |
| `nth(start, k)` | Returns the position of record k, counting from 0, or none. | log² n |
| `records(start)` | Lists the positions of all of them. | log² n, and log n for each |
| `best(start)` | Returns the position of the last of them, or none. | log n |
| `next_record(start)` | Returns the position of the first item that beats this one, or none. | log n |
| `reign(start)` | Says for how many positions this item stays the best, counting its own. | log n |

- The series owns its values, so use Text and not Str.
- `of`, the three appends, `set` and `Level.of` fail with `Unordered` if a value is or holds a NaN,
  and change nothing. So a batch with one NaN adds none of its items. The queries themselves never
  fail.
- `Unordered` doesn't say which item it was. `batch.find_where(value => value != value)` gives its
  place in the batch, counting from 0, for any type of value. For a weighted batch, test `item.0`.
- A position that doesn't exist is the caller's mistake, and panics. But the five queries that take
  an end can also start one step past the last item that way, and find nothing there. So `count(0)`
  and `count(size() - 1, :backward)` work on an empty series.
- An `end` can be from the start up to `size()`, or going backward, down to -1. The item there isn't
  seen, so an end that equals the start makes an empty window. Any other end panics.
  `can_start(start, direction, end)` says whether those five accept a start, and an end if you give
  one.
- A `level` is made by `get_level(position)` or `Level.of(value)`, and serves any number of queries.
  Where nothing else says the type, as when you give a text's level a name, write
  `Level<Text>.of("grape")`. A level isn't an item, so it's never counted or weighed.
- Of equal highest values, `best` is the first that the scan meets if ties are ignored, and the last
  if they're counted.
- A file that says `must not panic` can't use the package, since that line doesn't go by a package's
  claims. Put `claim never panics` on your own function instead.

### When a level borrows, and when it copies
A level is always a copy if its value has no text, list, array, Box or other container in it, as
with a number or a tuple of numbers. You can return such a level or keep it, whatever happens to the
original. For all other values, it depends on how you make the level:

| Made by | The level | So |
|-|-|-|
| `series.get_level(position)` | Borrows from the series. | A function that's given the series can return it. The series can't change while you use it. |
| `Level.of(value)`, where `value` has the level's own type, such as Text | Borrows that value. | A function that's given the value can return it. The value can't change while you use it. |
| `Level.of(value)`, where `value` is a Str or a slice, for a level of a Text or a List | Has a copy, which takes longer for a longer value. | The original can change. The copy lasts until the end of the block, so you can't return the level. |

`get` returns a Str from a series of texts, and a slice from a series of lists. So
`Level<Text>.of(try series.get(2))` copies, and is the way to keep a level while you correct the
series. For other types, and in a function that's generic in the type, it borrows from the series.
`Level.of` may also read the whole value to look for a NaN, which `get_level` never does.

## Memory
**To size a machine, allow 1 KB for each series, and 32 bytes for each Int or float in it.** That
includes the values and all spare room, however the series was filled.

| What | Bytes |
|-|-|
| A series, however short | About 200 if it's empty, and 400 with one Int. Up to 1,000 besides its items |
| An item, besides a value that's an Int or a float | 8 to 24 |
| An item, besides any other value | From 8, up to 16 and the size of one more value |
| A weight that doesn't fit in 32 bits | 8 more for each of the 32 items around it |

A series keeps its items in lists that double their room when they're full, so an item takes the
most just after that. With single appends, 252 Ints take about 5 KB in all, and 2,520 take 68 KB.
`Series.of` leaves little spare room, so a long series of Ints that it makes takes 9 to 12 bytes an
item besides the value, until you add more than a sixteenth to it.

A Text's or a List's size here is 24 bytes, and what it holds is extra. While a list doubles, it
also holds its old room, so for a moment that one series can take up to half as much again.

## Speed
These times are averages over many calls on prices, as Ints or floats, and one call can take far
longer. bench/prices.stet times a mix of calls on prices, and bench/main.stet times each call on
several shapes.

| | 10,000 items | 5,000,000 items |
|-|-|-|
| An append | 0.01 µs | 0.01 µs |
| A count or a total | 0.04 µs | 0.2 µs |
| A reign or a next record | 0.03 µs | 0.1 µs |
| A small correction | 0.1 µs | 0.4 µs |

**An append or a batch can pause,** for a time that grows with the length, when it moves one of the
series' lists to more room. bench/appends.stet times that.
- It happens a few times for each doubling of the length. The longest pause took under 1 ms on the
  way to a million Ints, and 5 to 20 ms at 8.4 million.
- A copy of a series has no spare room, so it pauses within its first 32 appends, usually at the
  first. That took 2 to 20 ms at a million Ints or texts, and about 25 ms at 10 million Ints.

**The slowest shape for appends** is one where all values are equal and ties are counted. They then
average about 0.03 µs at 10,000 Ints, 0.05 to 0.08 µs at a million and 0.1 µs at 10 million, or 0.5
µs at a million short texts. The other shapes that were timed take up to 0.03 µs with Ints.

A batch takes about as long as its single appends, besides the time that it takes to make its list.

bench/windows.stet times ends and levels on 5,000,000 items. A count or a total takes about 2.4
times as long with an end, and a level adds about 0.1 µs to any query. `best` takes about as long as
a count. A query skips that work if it isn't given an end or a level.

A correction that makes or removes the highest value of all takes 1 to 2 µs with a million items.
Values are compared 32 at a time, which takes a few instructions for numbers, but is 32 separate
comparisons for other types. With 100,000 texts, an append takes about 0.1 µs, a count up to 0.4 µs,
a correction 0.7 µs, and one to the highest value 5 µs.

The first build that uses a new type of value takes about 15 seconds longer, while the compiler
proves guards for it. Later builds reuse that work.

## Publishing, and what an importer proves
`stet publish` passes, but prints nine `malformed-claim` errors, each about "a proofs folder". They
are expected, and no claim is false or unproved. The package's private requirements use terms from
proofs/, so Stet won't let an importer assume its claims, even one that marks it `trusted`.

- **A program with no claims that depend on the package** proves none of them.
- **A program that has such a claim,** such as `claim never panics` on a function that uses a
  series, has its release prove the claims of the calls that it reaches again, for each type of
  value. That's about 180 claims if it makes every call. You write none of those proofs.
- **That takes one to two minutes for each type,** on four cores, at the first release. Later ones
  reuse the work, and take seconds.
- It works for floats, texts and `(F64, Text)`, which slow/publish.sh checks. But for some types,
  including `List<Int>` and `[F64; 5]`, the prover can reach its limit and leave your claim
  unproved.

## What's proved
These hold for series of Int, F64 and Text, under both tie policies, after any appends and
corrections. The claims are in record_highs.stet, scan.stet and proved.stet.

**Answers**
- `count`, `total_weight`, `nth`, `records` and `best` give exactly what a scan that keeps the best
  value so far would. That holds in both directions, with or without an end and a level.
  `next_record` gives the second record of a scan with no end or level.
- An item is a record exactly when it beats all the items before it in the window, and the level if
  there is one.
- `best` is where the window's highest value is: the first such place that the scan meets if ties
  are ignored, and the last if they're counted. It's none only if the window is empty, or nothing in
  it beats the level.
- If you cut a window anywhere, and give the second part the best so far as its level, the two
  parts' records together are exactly the whole window's.
- `get_level` gives a level of exactly the value at that position, and so the same answers as
  `Level.of` that value. It's none exactly when there's no such position.
- Nothing within an item's reign beats it, and the reign ends at an item that does, or at the end.

**Changes**
- `of` and `push` store the items that they're given, and `get`, `get_weight` and `size` read them
  back. `set` changes only the value that it names, and `set_weight` only the weight. None of them
  changes the tie policy.
- A batch goes on the end in the order given, and keeps the earlier items and the tie policy. It
  leaves the same values and weights as its single appends would, and so the same answers.
- A value or a level is refused exactly when it's a NaN, and a batch exactly when it has one. A
  refused append, batch or correction changes nothing.

**Positions and panics**
- `can_start` accepts a start at any item, or one step past the last item in that direction. It
  accepts an end anywhere from the start to that step past the last item. It accepts nothing else.
- `count`, `total_weight`, `nth`, `records` and `best` never panic or loop forever on a start and an
  end that `can_start` accepts, with any level. So no total overflows.
- Nor do `set`, `set_weight`, `next_record` and `reign` on the position of any item, or `of`, the
  three appends, `get`, `get_weight` and `get_level` on anything.
- Running out of memory isn't covered.

**Cost**
- A correction or a query stays within a number of counted steps that grows at most as the square of
  the length's logarithm. `records` also takes some for each record that it lists.
- A batch stays within the limits for its single appends.
- `get_level` allocates nothing, so it never copies a text.
- The exact limits are below. They count only some of the work, so actual time is only tested.

### Limits on steps
A step is a call of one of the functions that steps.stet lists, which do most of the work. A
*search* compares up to 32 neighbors with one value. A *tally read* gets one stored count and total.
A *lookup* asks whether one value beats another, finds one value, or reads or changes the records,
tallies or weights of one group of 32 neighbors.

Other work isn't counted. That includes the test for a NaN, `set`'s comparison of the old value with
the new, the counts that `nth` reads on its way down, and reading where a group's highest value is.
Comparing long texts counts the same as comparing short ones, though it can take longer.

If the length has b bits, then h is b / 5 rounded up, and d is h(h - 1) / 2. With 10,000 items both
are 3, and with a million, h is 4 and d is 6. An append or a batch goes by the length after it.

| Call | Searches | Tally reads | Lookups |
|-|-|-|-|
| `push` | 0 | 0 | 2 |
| Each 32nd `push`, on top of that | 32d + 3h + 29 | 32(d + h) | 359h |
| `push_all`, `push_all_weighted`, for each item | 0 | 0 | 2 |
| Each time that a batch brings the length to a multiple of 32, on top of that | 32d + 3h + 29 | 32(d + h) | 359h |
| `of`, for each 32 items | 32d + 3h + 29 | 32(d + h) | 359h, and 32 more in all |
| `set` | 33d + 6h | 33(d + h) | 373h + 32 |
| `set_weight` | 4h | 0 | 10h + 2 |
| `get`, `get_weight`, `get_level` | 0 | 0 | 1 |
| `count`, `total_weight` | d + 2h | d + 1 | 4h + 66 |
| `nth` | d + 3h | d | 5h + 64 |
| `next_record`, `reign` | 2h | 0 | h + 33 |
| `records` | A count's, and 2h for each record | A count's | A count's, and h + 64 for each record |
| `best` | 0 | 0 | 7h + 65 |
| An end, on top of `count`, `total_weight` or `records` | d + 2h | d + 1 | 11h + 132 |
| A level, on top of any query | 2h + 1 | 0 | 2h + 2 |

So with 10,000 items, a correction makes at most 117 searches, and appends average at most 5.

## What's only tested
- That a call's time follows the steps that are counted. The limits wouldn't notice a loop that
  makes none of those calls, and leave out the copying when a list outgrows its memory.
  test/growth.stet checks that no call takes 30 times as long on a series that's 1,024 times as
  long, at either end or in between, with or without an end and a level, and that `of` and a long
  list of records don't take 10 times as long for each item. It also checks that batches of 1 to
  8,192 Ints onto the long series don't take 4 times as long as their single appends.
- Other types of value. Series of Bools, other integers and tuples are compared with a plain scan.
  test/importer.sh releases a separate program that does the same with 34,000 `[F64; 2]`s and 4,000
  `List<List<F64>>`s.
- That `get_level` takes no longer for a long value. test/large.stet takes 100,000 levels of texts
  of a million bytes within a second, and test/importer.sh does the same for lists of 100,000
  floats.
- That an ordinary function can return its level. That's tried with floats, texts, lists, arrays,
  records, distinct texts and Boxes.
- That a NaN is refused when it's an F32, or inside another value.
- The memory that a series takes. slow/memory.sh is run by hand, and holds four types of value to
  the limits above, at lengths of up to 3,000,000.
- That the vector instructions do what the source says. test/mixed.sh compares optimized builds,
  with and without AVX-512, with a scan from every start of a million Ints or floats, and of 34,000
  texts. From every fifth start, it tries a window with a level too.

## What's checked at run time
- That a position exists, or that a scan can start and end there. A call panics if not.
