#!/bin/sh
# Runs bench/long_sums.stet, whose batches need an optimized build.
set -e

work=$(mktemp -d)
trap 'rm -rf "$work"' EXIT
stet build bench/long_sums.stet -o "$work/long_sums"
"$work/long_sums"
