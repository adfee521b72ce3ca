# Reviews

## 2027-01-09, at 04615ed (after batches were added)
**No bug was found.** Everything was tried from separate programs that import the package, in
optimized builds.

### What was tried
- **Every query against a new plain scan,** about 1.5 million times, between random appends, batches
  of both kinds and corrections. That covered ten shapes, both tie policies and directions, ends and
  levels, and weights at the limits of 32 and 64 bits. Lengths were at and around 32, 1,024 and
  32,768, and for Ints, 1,048,576.
- **21 types of value** in those runs. They included the extreme Ints, both zeros, subnormal floats,
  infinities, texts with NULs and long shared beginnings, u64, i128, F32, `()`, Decimals, records,
  lists, Boxes and 4 KB arrays (those only to about 1,400 items). Nine of the types were run again
  without AVX-512.
- **A NaN at each place in batches of 1 to 130 items,** as an F64 or an F32, or inside a list, a
  tuple or a Frozen. Every call refused it, and the series kept its length and its count. Six
  million refused batches that held texts leaked no memory.
- **Shared values:** a copy of a series, and a level taken from it, while the original changes; its
  own values as a batch or a correction; and the same list appended twice.
- **Positions and ends just out of range, and at an Int's limits.** Each panicked or gave none, as
  README.md says.
- **Time and memory,** on six shapes of up to 34 million Ints. The slowest corrections averaged
  under 6 µs, and a batch took at most 1.6 times as long as its single appends. The ticket's case 6
  gave its answers, and its 100,000 batches took 4 ms. An Int item took about 16 bytes, or 24 with a
  wide weight.
- **The README's examples, the demo, and an importer's own `claim never panics`.** All work. An
  importer also builds for wasm32 and aarch64, but those builds weren't run.
- **Whether the claims that `stet prove` calls "weak" are.** In a scratch copy, each of these failed
  to prove: a `get_weight` that returns the position, a `push_all` that adds nothing or reads every
  earlier item, and a `push_all_weighted` that turns negative weights into 0.

### For the owner to decide
None of these is a bug.
- **One NaN refuses a whole batch, and `Unordered` doesn't say which item it was.** That's the open
  question in NOTES.md. A night's file with one missing price loads nothing, and the caller has to
  search for the bad row. A loop of appends would have kept the rows before it.
- **An append can pause while a list grows,** which the limits on steps leave out. Of 20 million
  two-item batches, the slowest took 5 ms, at 22 million items. That only matters to a caller with
  a deadline for each append.
- **Appends are slowest when every value is equal and ties are counted.** They took 0.06 µs each at
  a million Ints, and 0.1 µs at 34 million, where README.md's table has 0.01 µs for prices.

## 2027-01-09, at 89e286d (a second look at the same code)
**No bug was found.** This review went where the one above didn't.

### What was tried
- **JavaScript and Wasm.** The package's tests pass with `stet test --js` and `--wasm`, which skips
  the two about panics. An importer there matched a new scan on Ints around 2^53, u64s around 2^63,
  and texts that UTF-16 would order differently. A million items gave known answers, and mixed calls
  on them took at most about twice as long as on a thousand.
- **21 more types of value,** with 188,000 answers each against that scan, with and without AVX-512.
  They included i8 to u32 over their whole ranges, Chars, ranged Ints, Durations, Moments, Dates,
  padded and empty records, arrays and lists of signed bytes, and both zeros inside tuples.
- **Larger sizes,** against the same scan: 35 million i32s, which is one more level of groups than
  was compared before, and 1,100 values of 256 KB each.
- **Shapes built to make corrections slow,** with an item flipped between highest and lowest at the
  edges of groups. At a million items, the worst took about 20 µs for Ints, and 90 µs for short
  texts.
- **Callers that might copy a whole series by accident:** one in a record or a Map, and a level or a
  value held over a change. None did. Three million rounds of corrections to texts leaked no memory.
- **Several callers.** Reads from four cores agree with one core's. A Python wrapper gave right
  answers on four threads with 256 KB stacks, each with its own series. A task with a CPU limit
  can't change a series that it captures, so it can't leave half a batch there.
- **Shipping.** `stet publish` passes. So does the release of an importer that claims `never panics`
  for series of Decimals and of `(F64, Text)`, which the package isn't proved for.

Builds for aarch64 still haven't been run.

### For the owner to decide
None of these is a bug.
- **Importers have to prove the package's claims again.** `stet publish` prints `malformed-claim`
  errors for `proved require` lines that use the proofs folder, and says that programs "will have to
  prove the claims that they rely on". The importer above took two minutes for its first release.
- **A level made from one of a text series' own values copies it,** though README.md says that a
  level borrows. So a function that returns `Level.of(try s.get(day))` for a `Series<Text>` doesn't
  compile (`borrow-escapes`), and nor does it for Lists. It does for floats and tuples, or if the
  function is generic.
- **Many series take more than README.md's 8 bytes an item.** With thousands of them, a series of
  one Int took 370 bytes, and those of 252 to 2,520 took 11 to 20 bytes an item besides the value.
- **The first append to a copy of a series pauses.** It took 26 ms at a million texts, and the next
  took 1 µs.
