#!/bin/sh
# Measures the memory and the time that it takes to go on after a stall. It needs GNU time, and its
# numbers depend on the machine, so it isn't among the tests. Run it from the project's top.
set -e

work=$(mktemp -d)
trap 'rm -rf "$work"' EXIT
stet build drivers/stalls.stet -o "$work/program"
cd "$work"

# Runs the program, checks what it prints, and sets `peak` in bytes and `took` in hundredths.
measure() {
  env time -o cost -f '%M %e' ./program "$1" > report
  test "$(cat report)" = "$2"
  peak=$(awk '{ print $1 * 1024 }' cost)
  took=$(awk '{ printf "%d", $2 * 100 }' cost)
  echo "$1: $peak bytes, ${took}0 ms"
}

measure calm '10 batches, 10 applied'
limit=$((peak + 2000000))
measure rough '110 batches, 10 applied'
test "$peak" -le $limit

measure step '300000 batches, 0 applied'
limit=$((2 * took))
measure train '300000 batches, 0 applied'
test "$took" -le $limit
