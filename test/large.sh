#!/bin/sh
# Runs the built program on a million spans, which cover 10:00 to 12:00 on each of ten Januaries' days.
set -eu

cat > rules.json <<'END'
{"time_zone": "Europe/Paris", "children": [{"name": "Ada", "allowances": [
  {"activity": "screen", "school_day": 130, "day_off": 130, "carry": {"per_day": 15, "per_week": 60}}]}]}
END
awk 'BEGIN {
  print "child,device,activity,called,start,end"
  for (n = 0; n < 1000000; n++) {
    date = sprintf("%d-01-%02d", 2018 + n % 10, 1 + int(n / 10) % 31)
    minute = int(n / 310) % 60
    printf "Ada,device%d,screen,,%s 10:%02d,%s 12:00\n", n % 7, date, minute, date
  }
}' > usage.csv

# Saturday has 10 minutes of its own left, and 10 from each weekday.
"$PROGRAM" rules.json usage.csv Ada screen --at '2027-01-09 15:00' > out
grep -qF 'yes  60 min, until 16:00, when the screen allowance is used up' out

# Devices that log only when use starts leave every span open, so each covers the rest of its day.
awk 'BEGIN {
  print "child,device,activity,called,start,end"
  for (n = 0; n < 1000000; n++) {
    printf "Ada,device%d,screen,,2027-01-%02d 04:%02d,\n", n % 11, 4 + n % 7, n % 60
  }
}' > usage.csv

timeout 60 "$PROGRAM" rules.json usage.csv Ada --week --at '2027-01-10 15:00' > out
grep -qE '^Sat 9 Jan +screen +130 +1440 ' out

# Devices that log each use twice, as it begins and as it ends, with all the finishes at the end.
awk 'BEGIN {
  print "child,device,activity,called,start,end"
  for (n = 0; n < 1000000; n++) {
    date = sprintf("2027-01-%02d", 4 + n % 500000 % 7)
    printf "Ada,device%d,screen,,%s 10:00,%s\n", n % 500000, date, n < 500000 ? "" : date " 12:00"
  }
}' > usage.csv

timeout 60 "$PROGRAM" rules.json usage.csv Ada --week --at '2027-01-10 15:00' > out
grep -qE '^Sat 9 Jan +screen +130 +120 ' out
