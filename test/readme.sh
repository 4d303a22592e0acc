#!/bin/sh
# Runs README.md's first program, and checks that it prints what's shown below it.
set -e

mkdir -p tmp
work=$(mktemp -d tmp/readme_XXXXXX)
trap 'rm -rf "$work"' EXIT

# Prints the first block of README.md that's in the given language.
first_block() {
  awk -v fence="\`\`\`$1" 'inside && /^```/ { exit } inside { print } $0 == fence { inside = 1 }' README.md
}

# Inside the package, its name has no scope.
first_block stet | sed 's|^import local/|import |' > "$work/main.stet"
stet run "$work/main.stet" > "$work/report"
first_block text | diff - "$work/report"
