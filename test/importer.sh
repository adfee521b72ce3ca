#!/bin/sh
# Releases a separate program that uses the package with types that it isn't proved for, and runs it.
# A release has to prove a `pub` function's `proved require` again for the importer's own types, so
# this fails if one of those is left where an importer can reach it.
set -eu

package=$(pwd)
work=$(mktemp -d)
trap 'rm -rf "$work"' EXIT

stet new "$work/app" tool empty
cd "$work/app"
stet add "$package" local/record_highs
sed 's|^import record_highs|import local/record_highs|' "$package/tests/walks.stet" > src/walks.stet
cat > src/main.stet <<'END'
import local/record_highs { Series }
import ./walks

// A level that was tested for NaNs again would read all of one of these lists, without copying it.
fn check_long_lists() {
  series = Series<List<List<F64>>>.of(List.filled_by(40, n => [List.filled(100_000, F64(n))]))
  began = Clock.monotonic()
  for round in 0..100_000 {
    count = series.count(20, level: series.get_level(round % 10))
    if count != 20 or Clock.monotonic() - began > 1s {
      fail walks.Mismatch { call: "get_level, or its time", size: 40, start: 20 }
    }
  }
}

fn main() {
  check_long_lists()
  walks.check_walks<[F64; 2]>([1 << 15], n => [F64(n.floor_div(4)), F64(n.floor_mod(4))])
  walks.check_walks<List<List<F64>>>([1 << 12], n => [[F64(n.floor_div(4))], [F64(n.floor_mod(4))]])
}
END

stet release
out/main
