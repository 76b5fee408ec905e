#!/bin/sh
# The time taken mustn't depend on how long spans are, how they overlap or what order they come in.
set -eu

cat > rules.json <<'END'
{"time_zone": "UTC", "activities": [{"name": "app0"}, {"name": "app1"}, {"name": "app2"}],
 "children": [{"name": "Ada", "allowances": [{"activity": "screen", "school_day": 60, "day_off": 60}]}]}
END

# Each span starts in the first 3,000 minutes of the week, and ends in the last 3,000.
for shape in widening narrowing sliding random; do
  awk -v shape="$shape" '
    function at(minute) {
      minute += 4 * 60
      return sprintf("2027-01-%02d %02d:%02d", 4 + int(minute / 1440), int(minute / 60) % 24, minute % 60)
    }
    BEGIN {
      print "child,activity,called,start,end"
      count = 300000
      for (n = 0; n < count; n++) {
        step = int(n * 3000 / count)
        late = shape == "widening" ? 2999 - step : shape == "random" ? int(rand() * 3000) : step
        early = shape == "sliding" ? 2999 - step : shape == "random" ? int(rand() * 3000) : late
        printf "Ada,app%d,,%s,%s\n", n % 3, at(late), at(10080 - early)
      }
    }' > usage.csv

  timeout 30 "$PROGRAM" rules.json usage.csv Ada --week --at '2027-01-11 03:59' > out
  test "$(grep -cE '^(Tue|Wed|Thu|Fri|Sat) .* screen +60 +1440 ' out)" = 5
done
