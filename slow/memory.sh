#!/bin/sh
# Runs memory.stet on values of several sizes, in a separate program, since the gate would have to
# prove the package for each type that a program in this folder uses. It takes a few minutes, so
# run it by hand, from the package's folder, after a change to how anything is stored.
set -eu

package=$(pwd)
work=$(mktemp -d)
trap 'rm -rf "$work"' EXIT

stet new "$work/app" tool empty
cd "$work/app"
stet add "$package" local/record_highs
sed 's|^import record_highs|import local/record_highs|' "$package/slow/memory.stet" > src/memory.stet
cat > src/main.stet <<'END'
import tasks
import ./memory

fn main() {
  tasks.isolated(limits: tasks.Limits { memory: 1 << 34 }, () => {
    memory.show_short_series()
    memory.measure("Ints", 0, 8)
    memory.measure("bytes", u8(0), 1)
    memory.measure<Text>("empty texts", "", 24)
    memory.measure("arrays of five floats", [0.0; 5], 40)
  })
}
END

stet build -o "$work/memory"
"$work/memory"
