// What every append and correction leaves true of the tournament.
part of ranks

pub spec fn Ranks.values_of(self, level: Int, first_entry: Int, count: Int) -> [T] {
  List.filled_by(max(count, 0), index => @value(level, first_entry + index))
}

pub spec fn Ranks.is_valid(self) -> Bool {
  @has_every_value()
    and @values_of(0, 0, @size).all(value => value == value)
    and @tail_records == (if @size % width == 0 { 0 } else { @tail_records_from(0, :forward) })
    and every number, level in @levels {
      every index, group in level.groups {
        level.horizons.get(index) is some(horizons)
          and describes(
            group,
            horizons,
            @values_of(number, index * width, Int(group.last) + 1),
            @ties,
          )
      }
    }
}

// Whether the lists have the sizes that `value` relies on.
spec fn Ranks.has_every_value(self) -> Bool {
  var entries: Int = @size
  for number, level in @levels {
    groups = if number == 0 {
      entries / width
    } else if entries == 1 {
      0
    } else {
      entries.ceil_div(width)
    }

    if (groups == 0) != (number == @top()) { return false }
    if level.groups.size != groups or level.horizons.size != groups { return false }
    if level.values.size != entries - groups { return false }
    for index, group in level.groups {
      if group.last != min(width, entries - index * width) - 1 { return false }
      if group.peak > group.last { return false }
    }

    entries = groups
  }

  @levels.size > 0
}

spec fn describes<T: Ordered>(group: Group, horizons: Horizons, values: [T], ties: Ties) -> Bool {
  peak = values.get(group.peak) else return false
  values.all(value => value <= peak)
    and values.find(peak) == Int(group.peak)
    and values.find_last(peak) == Int(group.last_peak)
    and every lane in 0..width {
      if values.get(lane) is some(value) {
        left = values[..lane].find_last_where(other => not scan.beats(value, other, ties))
        right = values[lane + 1..].find_where(other => not scan.beats(value, other, ties))
        horizons[0][lane] == (left else -1) + 1
          and horizons[1][lane] == if right is some(gap) { width - (lane + 1 + gap) } else { 0 }
      } else {
        horizons[0][lane] == no_entry and horizons[1][lane] == no_entry
      }
    }
}
