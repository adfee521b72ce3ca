# Reviews

## 2027-01-09, at 04615ed (after batches were added)
**No bug was found.** Everything was tried from separate programs that import the package, in
optimized builds.

### What was tried
- **Every query against a new plain scan,** about 1.5 million times, between random appends, batches
  of both kinds and corrections. That covered ten shapes, both tie policies and directions, ends and
  levels, and weights at the limits of 32 and 64 bits. Lengths were at and around 32, 1,024 and
  32,768, and for Ints, 1,048,576.
- **21 types of value** in those runs. They included the extreme Ints, both zeros, subnormal floats,
  infinities, texts with NULs and long shared beginnings, u64, i128, F32, `()`, Decimals, records,
  lists, Boxes and 4 KB arrays (those only to about 1,400 items). Nine of the types were run again
  without AVX-512.
- **A NaN at each place in batches of 1 to 130 items,** as an F64 or an F32, or inside a list, a
  tuple or a Frozen. Every call refused it, and the series kept its length and its count. Six
  million refused batches that held texts leaked no memory.
- **Shared values:** a copy of a series, and a level taken from it, while the original changes; its
  own values as a batch or a correction; and the same list appended twice.
- **Positions and ends just out of range, and at an Int's limits.** Each panicked or gave none, as
  README.md says.
- **Time and memory,** on six shapes of up to 34 million Ints. The slowest corrections averaged
  under 6 µs, and a batch took at most 1.6 times as long as its single appends. The ticket's case 6
  gave its answers, and its 100,000 batches took 4 ms. An Int item took about 16 bytes, or 24 with a
  wide weight.
- **The README's examples, the demo, and an importer's own `claim never panics`.** All work. An
  importer also builds for wasm32 and aarch64, but those builds weren't run.
- **Whether the claims that `stet prove` calls "weak" are.** In a scratch copy, each of these failed
  to prove: a `get_weight` that returns the position, a `push_all` that adds nothing or reads every
  earlier item, and a `push_all_weighted` that turns negative weights into 0.

### For the owner to decide
None of these is a bug.
- **One NaN refuses a whole batch, and `Unordered` doesn't say which item it was.** That's the open
  question in NOTES.md. A night's file with one missing price loads nothing, and the caller has to
  search for the bad row. A loop of appends would have kept the rows before it.
- **An append can pause while a list grows,** which the limits on steps leave out. Of 20 million
  two-item batches, the slowest took 5 ms, at 22 million items. That only matters to a caller with
  a deadline for each append.
- **Appends are slowest when every value is equal and ties are counted.** They took 0.06 µs each at
  a million Ints, and 0.1 µs at 34 million, where README.md's table has 0.01 µs for prices.
