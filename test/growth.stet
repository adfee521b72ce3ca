// Checks that no call scans, by timing it on a short series and on one that's 1,024 times as long.
// The claims only count calls of the functions in steps.stet, and this catches any other loop.
//
// The long series has five levels where the short one has three, so a call should take about three
// times as long there. Even one that only looked at each group would take hundreds of times as
// long.
//
// `of` and a long list of records have to go through the items, so they're timed on the same number
// of items in all: one long series, or 1,024 short ones. The long one should take up to three times
// as long.
//
// Batches are timed against single appends of the same items, on the long series.
import record_highs { Direction, Level, Series, Ties }

const short = 2_000
const long = short * 1024 + 16  // Both end in a tail of 16 items that aren't in a group yet.
const allowed_ratio = 30
const allowed_ratio_per_item = 10
const allowed_ratio_to_appends = 4

type Call =
  | push
  | set
  | spike
  | set_weight
  | get
  | get_level
  | count
  | total_weight
  | nth
  | next_record
  | reign
  | records
  | best
  | window_count
  | window_total
  | window_nth
  | window_records

type Shape = rising | falling | valley | flat

// Calls take different paths in these places. Each is timed apart, so that a slow one stands out.
type Place = group_starts | inside_groups | first_group | last_group | tail

data TooSlow { trial: Text, short_time: Duration, long_time: Duration }

fn value_at(shape: Shape, position: Int, size: Int) -> Int {
  match shape {
    :rising => position
    :falling => -position
    :valley => (position - size / 2).abs()
    :flat => 0
  }
}

fn series_of(shape: Shape, ties: Ties, size: Size) -> Series<Int> {
  Series.of(List.filled_by(size, position => value_at(shape, position, size)), ties)
}

// One of eight positions in a place.
fn position_in(place: Place, number: Int, size: Int) -> Int {
  group_start = (number * 2 + 1) * size / 16 / 32 * 32
  match place {
    :group_starts => group_start
    :inside_groups => group_start + 77
    :first_group => number * 4
    :last_group => size / 32 * 32 - 1 - number * 4
    :tail => size - 1 - number * 2
  }
}

// Makes a call, and returns something that depends on its answer.
fn make_call(
  edit series: Series<Int>,
  call: Call,
  value: Int,
  position: Int,
  direction: Direction,
) -> Int {
  match call {
    :push => series.push(value)
    :set | :spike => {
      series.set(position, value + if call == :spike { 2 * long } else { 1 })
      series.set(position, value)
    }
    :set_weight => series.set_weight(position, series.size() + Int(direction))
    :get => return (series.get(position) else 0) + (series.get_weight(position) else 0)
    :get_level =>
      return series.best(position, end: position + 1, level: series.get_level(position)) else 0
    :count => return series.count(position, direction)
    :total_weight => return Int.wrap(series.total_weight(position, direction))
    :nth => return series.nth(position, series.count(position, direction) / 2, direction) else 0
    :next_record => return series.next_record(position, direction) else 0
    :reign => return series.reign(position, direction)

    // A list takes as long as it is, so this only asks for short ones.
    :records => if series.count(position, direction) <= 2 {
      return series.records(position, direction).size
    }
    :best | :window_count | :window_total | :window_nth | :window_records => {
      return ask_about_window(series, call, position, direction)
    }
  }

  series.size()
}

// The window goes nine tenths of the way to the series' end, and its level is the value halfway
// there.
fn ask_about_window(series: Series<Int>, call: Call, start: Int, direction: Direction) -> Int {
  ahead = if direction == :forward { series.size() - start } else { start + 1 }
  end = start + direction.step * (ahead * 9 / 10)
  middle = start + direction.step * (ahead / 2)
  level = Level.of(series.get(middle) else panic("that position exists"))
  match call {
    :best => series.best(start, direction, end) else 0
    :window_count => series.count(start, direction, end, level)
    :window_total => Int.wrap(series.total_weight(start, direction, end, level))
    :window_nth => series.nth(start, ahead / 4, direction, end, level) else 0

    // This list is short, though there may be many records before it and after it.
    else => {
      short_end = series.nth(start, 2, direction, end, level) else end
      series.records(start, direction, short_end, level).size
    }
  }
}

// The time that some calls take at a few positions, which stay in the cache. It's the best of
// several tries, so a busy machine makes little difference.
fn best_time(
  edit series: Series<Int>,
  call: Call,
  shape: Shape,
  place: Place,
  size: Int,
  edit checksum: Int,
) -> Duration {
  var best = 1h
  for _ in 0..10 {
    start = Clock.monotonic()
    for index in 0..256 {
      position = if call == :push { series.size() } else { position_in(place, index / 2 % 8, size) }
      checksum = checksum +% make_call(
        edit series,
        call,
        value_at(shape, position, size),
        position,
        Direction.all[index % 2],
      )
    }

    best = min(best, Clock.monotonic() - start)
  }

  best
}

// The best times for making enough series of this size to have as many items as the long one, and
// for listing the records from both ends of each.
fn best_bulk_times(
  shape: Shape,
  ties: Ties,
  size: Size,
  edit checksum: Int,
) -> (Duration, Duration) {
  var making = 1h, listing = 1h
  for _ in 0..3 {
    var made = 0s, listed = 0s
    for _ in 0..long / size {
      start = Clock.monotonic()
      series = series_of(shape, ties, size)
      middle = Clock.monotonic()
      checksum = checksum +% series.records(0).size +% series.records(size - 1, :backward).size
      made += middle - start
      listed += Clock.monotonic() - middle

      // This keeps the series until the timing is over, so that freeing it isn't counted.
      checksum = checksum +% series.size()
    }

    making = min(making, made)
    listing = min(listing, listed)
  }

  (making, listing)
}

type Appending = singly | as_values | as_items

// The best time for appending 8,192 items, which come this many at a time. Making their lists isn't
// counted.
fn best_append_time(
  edit series: Series<Int>,
  way: Appending,
  shape: Shape,
  length: Int,
) -> Duration {
  var best = 1h
  for _ in 0..10 {
    values = List.filled_by(8192 / length, batch => {
      List.filled_by(length, n => value_at(shape, series.size() + batch * length + n, long))
    })

    items = values.map(batch => batch.map(value => (value, 2)))
    start = Clock.monotonic()
    match way {
      :singly => for batch in take values {
        for value in batch { series.push(value) }
      }
      :as_values => for batch in take values { series.push_all(batch) }
      :as_items => for batch in take items { series.push_all_weighted(batch) }
    }

    best = min(best, Clock.monotonic() - start)
  }

  best
}

fn compare_batches(edit series: Series<Int>, shape: Shape) {
  for length in [1, 2, 64, 8192] {
    single_time = best_append_time(edit series, :singly, shape, length)
    for way in [Appending.as_values, Appending.as_items] {
      batch_time = best_append_time(edit series, way, shape, length)
      trial = "appends, and batches of {length} {way} of {shape}, ties {series.ties()}"
      compare(trial, single_time, batch_time, allowed_ratio_to_appends)
    }
  }
}

fn compare(trial: Str, short_time: Duration, long_time: Duration, ratio: Int) {
  Console.print("{trial}: {short_time}, then {long_time}")
  if long_time > (short_time + 1us) * ratio { fail TooSlow { trial, short_time, long_time } }
}

fn main() {
  var checksum = 0
  for shape in Shape.all {
    for ties in Ties.all {
      (short_of, short_records) = best_bulk_times(shape, ties, short, edit checksum)
      (long_of, long_records) = best_bulk_times(shape, ties, long, edit checksum)
      compare("of {shape}, ties {ties}", short_of, long_of, allowed_ratio_per_item)
      compare(
        "all records of {shape}, ties {ties}",
        short_records,
        long_records,
        allowed_ratio_per_item,
      )

      var few = series_of(shape, ties, short), many = series_of(shape, ties, long)

      // Appends go last, since they change the length.
      for call in reverse Call.all {
        for place in Place.all {
          short_time = best_time(edit few, call, shape, place, short, edit checksum)
          long_time = best_time(edit many, call, shape, place, long, edit checksum)
          compare("{call} at {place} of {shape}, ties {ties}", short_time, long_time, allowed_ratio)

          // An append has no choice of place.
          if call == :push { break }
        }
      }

      compare_batches(edit many, shape)
    }
  }

  Console.print("checksum {checksum}")
}
