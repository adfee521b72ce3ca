// What every append and correction leaves true of the tallies.
part of tallies

pub spec fn Tallies.match_a_scan<T: Ordered>(
  self,
  values: [T],
  weights: [Int],
  ties: Ties,
  top: Int,
) -> Bool {
  if @levels.size != max(top - 1, 0) { return false }
  grouped = values[..values.size - values.size % width]
  var span = width
  for columns in @levels {
    if not (columns[0].matches_a_scan(grouped, weights, ties, span, :forward)
        and columns[1].matches_a_scan(grouped, weights, ties, span, :backward)) {
      return false
    }

    span *= width
  }

  true
}

// `span` is the number of items in a full entry.
spec fn Column.matches_a_scan<T: Ordered>(
  self,
  values: [T],
  weights: [Int],
  ties: Ties,
  span: Int,
  direction: Direction,
) -> Bool {
  if span < 1 or @counts.size != (values.size + span - 1) / span { return false }
  every entry, count in @counts {
    start = entry * span
    group_start = (entry - entry % width) * span
    first = if direction == :forward { start + span } else { start - 1 }
    length = if direction == :forward {
      group_start + width * span - first
    } else {
      start - group_start
    }

    entry_values = values.slice(start, min(start + span, values.size)) else []
    entry_values.first_where(value => entry_values.all(other => other <= value)) is some(bar)
      and count == scan.records_over(bar, values, ties, direction, first, length).size
      and @weights.get(entry) is some(weight)
      and weight == scan.total_weight(
        weights,
        scan.records_over(bar, values, ties, direction, first, length),
      )
  }
}
