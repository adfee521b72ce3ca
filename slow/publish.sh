#!/bin/sh
# Publishes the package to a scratch folder. That passes even if it prints errors, so this reads what
# it printed. It takes several minutes, so run it by hand, from the package's folder.
set -eu

work=$(mktemp -d)
trap 'rm -rf "$work"' EXIT

stet publish "$work/published" record_highs 1.0.0 2>&1 | tee "$work/log"
if grep -q -E ': (error|warning): ' "$work/log"; then
  echo "Publishing printed errors or warnings." >&2
  exit 1
fi

grep -q 'Programs that trust record_highs will assume its claims' "$work/log"
grep -q '^publish: passed' "$work/log"
