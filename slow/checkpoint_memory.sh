#!/bin/sh
# Measures the peak memory of saving, resuming and opening the largest network. It needs GNU time,
# and its numbers depend on the machine, so it isn't among the tests. Run it from the project's top.
set -e

work=$(mktemp -d)
trap 'rm -rf "$work"' EXIT
stet build drivers/checkpoints.stet -o "$work/program"
cd "$work"

# Prints the program's peak, in bytes.
peak() {
  env time -o peak -f %M ./program "$@" > /dev/null || exit 1
  echo $(($(cat peak) * 1024))
}

for optimizer in adam sgd; do
  plain=$(peak train dense $optimizer 12)
  saving=$(peak train dense $optimizer 6 . $optimizer 1)
  resuming=$(peak train dense $optimizer 12 . $optimizer 1)
  opening=$(peak open . $optimizer)
  echo "$optimizer: plain $plain, saving $saving, resuming $resuming, just the network $opening"
  test "$saving" -le $((plain + 4000000))
  test "$resuming" -le $((plain + 4000000))
  test "$opening" -lt 45000000
done
