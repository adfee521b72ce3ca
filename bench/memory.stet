// Measures the memory that series hold, spare room included, and fails if one holds more than
// README.md says. Run it by hand, with `stet build`, after a change to how anything is stored.
import record_highs { Series, Unordered }
import runtime
import tasks

data TooLarge { trial: Text, bytes: Int, limit: Int }

// README.md's figure, for values that each take this many bytes in a list.
fn limit(size: Int, value_bytes: Int) -> Int { size * (8 + value_bytes) }

fn bytes_left() -> Int { runtime.read(:memory_left) else panic("main sets a limit") }

fn filled(size: Size) -> Series<Int> {
  var series = Series<Int>.new()
  for position in 0..size { series.push(position) }
  series
}

// The runtime counts memory in steps of about 1 KB, so this takes the mean of many series.
fn bytes_each<T: Ordered + Owned>(size: Size, make: fn() -> Series<T> fails Unordered) -> Int {
  before = bytes_left()
  all = List.filled_by(max(1, 50_000 / (size + 50)), _ => make())
  used = before - bytes_left()

  // This keeps the series until they've been measured.
  used / all.count(series => series.size() == size)
}

fn main() {
  tasks.isolated(limits: tasks.Limits { memory: 1 << 34 }, () => {
    for size in [1, 252, 2520] {
      bytes = bytes_each(Size(size), () => filled(Size(size)))
      Console.print("{size} Ints: {bytes} bytes")
      if bytes > limit(size, 8) {
        fail TooLarge { trial: "{size} Ints", bytes, limit: limit(size, 8) }
      }
    }
  })
}
