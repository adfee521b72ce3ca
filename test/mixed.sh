#!/bin/sh
# Runs tests/mixed.stet on an optimized build, like the one that callers get. As a script of its own
# it would have a development build, and take six times as long.
set -eu

work=$(mktemp -d)
trap 'rm -rf "$work"' EXIT

stet build tests/mixed.stet -o "$work/mixed"
"$work/mixed"
