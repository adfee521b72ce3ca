// Measures the memory that series hold, spare room included, and fails if one holds more than
// README.md says. memory.sh runs this on its types of value.
import record_highs { Series, Unordered }
import runtime

// A copy has no spare room, so that way has just doubled all of its lists, at every length.
type Way = singly | whole | topped_up | copied | wide_weights

data TooLarge { trial: Text, bytes: Int, limit: Int }

// README.md's limit, for values that each take this many bytes in a list.
fn limit(way: Way, size: Int, value_bytes: Int) -> Int {
  1000 + size * (16 + 2 * value_bytes + if way == :wide_weights { 8 } else { 0 })
}

fn filled<T: Ordered + Owned + Copy>(way: Way, size: Size, value: T) -> Series<T> {
  var series = match way {
    :singly | :wide_weights => Series<T>.new()
    :whole => Series.of(List.filled(size, value))
    :topped_up => Series.of(List.filled(size * 9 / 10, value))
    :copied => copy Series.of(List.filled(max(size - 33, 0), value))
  }

  while series.size() < size {
    series.push(value, if way == :wide_weights { 1 << 40 } else { 1 })
  }

  series
}

fn bytes_left() -> Int { runtime.read(:memory_left) else panic("main sets a limit") }

// The runtime counts memory in coarse steps, so this takes the mean of many series.
fn bytes_each<T: Ordered + Owned>(size: Size, make: fn() -> Series<T> fails Unordered) -> Int {
  before = bytes_left()
  all = List.filled_by(max(1, 1_000_000 / (size + 50)), _ => make())
  used = before - bytes_left()

  // This keeps the series until they've been measured.
  used / all.count(series => series.size() == size)
}

// Tries each length up to 100, and then goes up by a tenth at a time.
pub fn measure<T: Ordered + Owned + Copy>(kind: Str, value: T, value_bytes: Int) {
  for way in Way.all {
    var size: Size = 0, least = Int.max_value(), most = 0
    while size < 3_000_000 {
      bytes = bytes_each(size, () => filled(way, size, value))
      allowed = limit(way, size, value_bytes)
      if bytes > allowed {
        fail TooLarge { trial: "{size} {kind}, {way}", bytes, limit: allowed }
      }

      if size >= 1000 {
        (least, most) = (min(least, bytes / size), max(most, bytes.ceil_div(size)))
      }

      size += if size < 100 { 1 } else { size / 10 }
    }

    range = "{least - value_bytes} to {most - value_bytes}"
    Console.print("{kind}, {way}: from 1,000 items on, {range} bytes each besides the value")
  }
}

pub fn show_short_series() {
  for size in [Size(0), 1, 252, 2520] {
    Console.print("{size} Ints: {bytes_each(size, () => filled(:singly, size, 0))} bytes")
  }
}
