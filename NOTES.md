# Notes

## Open questions about the spec
None.

## Rules that must always hold
1. Every answer is the one that I'd get by scanning just my window, with my level as the first best
   so far, in either direction, after any appends and corrections. With no end, the window goes as
   far as it can, and with no level, its first item is a record.
2. A value that only equals the best so far is a record if I asked for the series' ties to count,
   and never otherwise. That goes for a level too.
3. If I cut a window anywhere, and give the second part the best so far as its level, the two parts'
   records together are exactly the whole window's.
4. An append or a correction changes only the items that I named, and a refused one changes nothing.
   That goes for a batch too, which goes in whole or not at all.
5. A value or a level that is or holds a NaN is refused, and so is a batch that has such a value.
   The failure needn't say which item it was. A query without a level never fails.
6. A total of weights is exact, however large the weights are.
7. A correction, or a query with any end and level, takes steps bounded by the square of the
   length's logarithm, whatever the values are. That's a rate of growth, and not an exact count. A
   list adds only a logarithm for each record that it returns. No query scans the series.
8. Once a batch is in, every answer is what I'd get had I appended its items one at a time, in the
   order given.
9. A batch costs about what its single appends would, so a small batch onto a long series is quick.
10. A level that I take from a position gives exactly the answers that a level of that item's value
    gives. Taking it is no slower for a long text or list than for a short one, and an ordinary
    function can return it. Where there's no such position, there's no level, and no panic.
11. A level that I make from a text or a list that `get` returned keeps its value when I correct the
    series.
