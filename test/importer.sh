#!/bin/sh
# Releases a separate program that uses the package with types that it isn't proved for, and runs it.
# A release has to prove a `pub` function's `proved require` again for the importer's own types, so
# this fails if one of those is left where an importer can reach it.
set -eu

package=$(pwd)
work=$(mktemp -d)
trap 'rm -rf "$work"' EXIT

stet new "$work/app" tool empty
cd "$work/app"
stet add "$package" local/record_highs
sed 's|^import record_highs|import local/record_highs|' "$package/tests/walks.stet" > src/walks.stet
cat > src/main.stet <<'END'
import ./walks

fn main() {
  walks.check_walks<[F64; 2]>([1 << 15], n => [F64(n.floor_div(4)), F64(n.floor_mod(4))])
  walks.check_walks<List<List<F64>>>([1 << 12], n => [[F64(n.floor_div(4))], [F64(n.floor_mod(4))]])
}
END

stet release
out/main
