#!/bin/sh
# Stet tests run on one thread, so this trains the benchmark's networks in an optimized build, and
# checks that one core and several give the same weights.
set -e

work=$(mktemp -d)
trap 'rm -rf "$work"' EXIT
stet build bench/main.stet -o "$work/bench"

for cores in 1 4; do
  STET_CORES=$cores "$work/bench" > "$work/report"
  grep -o '100 of 100 applied, checksum .*' "$work/report" > "$work/$cores"
done

test "$(wc -l < "$work/1")" -eq 3
cmp "$work/1" "$work/4"
