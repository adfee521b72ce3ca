# Notes

## Open questions about the spec
- Is the item at the starting position a record? Here it is, since nothing comes before it. So the
  new highs *after* a day are one fewer than the count from that day.
- Is the tie policy chosen for each query, or for the whole series? Here it's chosen once, when the
  series is made. Choosing it for each query would double the cost of every change.
- What can a weight be? Here it's any Int, and a total is an i128, so it's exact and can't overflow.
  A float's total would depend on the order of the additions, and so wouldn't match a scan's.
- Floats are an ordered type, but a NaN has no place in their order. Here a value that is or holds a
  NaN is refused.
- Is "the square of the length's logarithm" a rate of growth, or an exact number of comparisons? Here
  it's a rate. Values are compared 32 at a time, so with 10,000 items the limit for a correction is
  several thousand single comparisons, where that square is about 180. That's fast for numbers, but
  a binary tree would make fewer comparisons, which matters if each one is costly.

## Rules that must always hold
1. Every answer is the one that I'd get by scanning from my starting position and keeping the best
   value so far, in either direction, after any appends and corrections.
2. A value that only equals the best so far is a record if I asked for ties to count, and never
   otherwise.
3. An append or a correction changes the one item that I named, and a refused one changes nothing.
4. A total of weights is exact, however large the weights are.
5. A correction or a count takes steps bounded by the square of the length's logarithm, whatever the
   values are. No query scans the series.
