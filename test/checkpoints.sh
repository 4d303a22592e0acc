#!/bin/sh
# Runs drivers/checkpoints.stet as real processes, which are moved between cores and killed.
set -e

work=$(mktemp -d)
trap 'rm -rf "$work"' EXIT
stet build drivers/checkpoints.stet -o "$work/program"
cd "$work"

# A run that's split between one core and four leaves the bytes of the unbroken one.
for optimizer in adam sgd; do
  ./program train gesture $optimizer 30 > plain
  ./program train gesture $optimizer 30 . "whole-$optimizer" 1000 > /dev/null
  grep -q skipped plain

  for count in 0 1 13 29 30; do
    for cores in 1 4; do
      rm -f split
      STET_CORES=$cores ./program train gesture $optimizer $count . split 1000 > /dev/null
      STET_CORES=$((5 - cores)) ./program train gesture $optimizer 30 . split 1000 > resumed
      cmp plain resumed
      cmp "whole-$optimizer" split
    done
  done
done

# Checks that a run fails with the given words.
expect_failure() {
  if ./program train gesture adam 1 "$1" "$2" 1 2> report || ! grep -q "$3" report; then
    echo "expected \"$3\" for $1/$2"
    cat report
    exit 1
  fi
}

ln -s unmounted link
expect_failure . link "doesn't exist"
test ! -e unmounted
mkdir folder
expect_failure . folder "couldn't be read"
expect_failure nowhere run "couldn't be written"

# The largest network saves after every step, so most of these kills come during a save.
mkdir killed
./program train dense adam 0 killed run 1 > /dev/null
for delay in 0.05 0.11 0.17 0.23 0.29 0.35; do
  ./program train dense adam 24 killed run 1 > /dev/null &
  sleep $delay
  kill -KILL $! 2> /dev/null || true
  wait $! 2> /dev/null || true
  ./program open killed run > /dev/null
done

# Its checkpoint also opens while it's being replaced.
./program train dense adam 24 killed run 1 > resumed &
for _ in 1 2 3 4 5 6 7 8 9 10; do ./program open killed run > /dev/null || touch refused; done
wait $!
test ! -e refused

./program train dense adam 24 > plain
cmp plain resumed
test "$(./program open killed run)" = "$(tail -n 1 plain)"
test "$(ls -A killed)" = run

extra=$(($(wc -c < killed/run) - 98844816))
events=$(grep -c '^batch' plain)
test $extra -ge 0
test $extra -le $((1000 + 100 * (3 + events)))
