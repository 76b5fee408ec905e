#!/bin/sh
# Runs the commands that README.md shows, and tries its two sample files, so they can't go stale.
set -eu

top=$(cd "$(dirname "$0")/.." && pwd)
mkdir tmp
ln -s "$PROGRAM" tmp/main
ln -s "$top/example" example

# A command and its output are indented, and run from its prompt to the next paragraph.
awk '/^    \$ / { shown = 1 } /^[^ ]/ { shown = 0 } shown { print substr($0, 5) }' "$top/README.md" > shown
test -s shown
sed -n 's/^\$ //p' shown | while read -r command; do
  echo "\$ $command"
  sh -c "$command"
  echo
done > printed
diff shown printed

for kind in json csv; do
  sed -n '/^```'"$kind"'$/,/^```$/p' "$top/README.md" | grep -v '^```' > "sample.$kind"
done
tmp/main sample.json sample.csv Leo games --at '2027-01-07 16:30' > out
grep -qx 'games  yes  15 min, until 16:45, when the screen allowance is used up' out
