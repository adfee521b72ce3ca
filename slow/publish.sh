#!/bin/sh
# Publishes the package to a scratch folder. That passes even if it prints errors, so this reads what
# it printed, and allows only the nine that README.md explains. Then it releases a program whose own
# claims rely on the package's. It takes several minutes, so run it by hand, from the package's
# folder.
set -eu

work=$(mktemp -d)
trap 'rm -rf "$work"' EXIT

stet publish "$work/published" record_highs 1.0.0 2>&1 | tee "$work/log"
test "$(grep -c -E ': (error|warning): ' "$work/log")" = 9
test "$(grep -c ': error: malformed-claim: .*which uses a proofs folder' "$work/log")" = 9
grep -q '^publish: passed' "$work/log"

stet new "$work/app" tool empty
cd "$work/app"
stet add "$work"/published/*.tar local/record_highs
cat > src/main.stet <<'END'
import local/record_highs { Direction, Level, Series }

fn call_everything<T: Ordered + Owned + Copy>(
  edit series: Series<T>,
  value: T,
  start: Int,
  end: Int,
  direction: Direction,
) {
  claim if succeeds { series.size() == old series.size() + 3 }
  claim never panics
  claim terminates

  _ = (series.get(start), series.get_weight(start), Level.of(value), Series.of([value]))
  if series.can_start(start, direction, end) {
    level = series.get_level(start)
    _ = (series.count(start, direction, end, level), series.best(start, direction, end, level))
    _ = series.total_weight(start, direction, end, level)
    _ = (series.nth(start, 1, direction, end, level), series.records(start, direction, end, level))
  }

  if 0 <= start < series.size() {
    _ = (series.next_record(start, direction), series.reign(start, direction))
    series.set_weight(start, 2)
    series.set(start, value)
  }

  series.push(value)
  series.push_all([value])
  series.push_all_weighted([(value, 2)])
}

fn main() {
  var prices = Series<F64>.new(), names = Series<Text>.new(), quotes = Series<(F64, Text)>.new()
  call_everything(edit prices, 1.5, 0, 0, :forward)
  call_everything(edit names, "fig", 0, 0, :forward)
  call_everything(edit quotes, (1.5, "fig"), 0, 0, :forward)
}
END

stet release
