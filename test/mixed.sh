#!/bin/sh
# Runs tests/mixed.stet on optimized builds, like the one that callers get. As a script of its own it
# would have a development build, and take six times as long.
set -eu

work=$(mktemp -d)
trap 'rm -rf "$work"' EXIT

stet build tests/mixed.stet -o "$work/mixed"
"$work/mixed"

# A processor with AVX-512 would otherwise never run the vector code that the others get.
stet build tests/mixed.stet --no-avx512 -o "$work/mixed"
"$work/mixed"
