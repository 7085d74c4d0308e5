#!/bin/sh
# Checks that each command that README.md shows after a `$` prints just what's shown below it.
set -e

project="$(dirname "$0")/.."
mkdir -p tmp examples
cp "$PROGRAM" tmp/hush
cp "$project"/examples/*.txt examples

# These are the indented blocks, with the blank lines inside them.
awk '
  /^$/ { blanks = blanks "\n"; next }
  /^    / { printf "%s%s\n", (is_inside ? blanks : ""), substr($0, 5) }
  { is_inside = /^    /; blanks = "" }
' "$project/README.md" > expected

sed -n 's/^\$ //p' expected > commands
test -s commands
while read -r command; do
  echo "\$ $command"
  sh -c "$command"
done < commands > out

diff expected out
