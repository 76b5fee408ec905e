#!/bin/sh
# Follows README.md to the letter in a new program and a new package. It takes the commands and the
# example from README.md itself, so they can't go stale.
set -eu

top=$(cd "$(dirname "$0")/.." && pwd)

# Prints the README's block of code in this language.
block() { sed -n '/^```'"$1"'$/,/^```$/p' "$top/README.md" | grep -v '^```'; }

for kind in tool package; do
  project="$PWD/other_$kind"
  stet new "other_$kind" "$kind"
  block sh | (cd "$top" && project="$project" sh -eu)
  block stet > "$project/src/play.stet"
  cat > "$project/src/play.tests" <<'END'
import time

test "Maya has 10 of her 45 minutes left" {
  rules = `{"time_zone": "UTC", "activities": [{"name": "games"}], "children": [{"name": "Maya",`
    + ` "allowances": [{"activity": "games", "school_day": 45, "day_off": 45}]}]}`
  log = "child,activity,called,start,end\nMaya,games,,2027-01-07 15:00,2027-01-07 15:35\n"
  now = time.parse("2027-01-07T16:30:00Z") else panic("that's a time")
  expect may_maya_play(rules, log, now).outlooks is [(_, :allowed(:time_left, some(stop)))]
    and stop.minutes_left == 10
}
END
  (cd "$project" && stet check && stet test && stet prove)
done
