#!/bin/sh
# Kept bonuses pile up through the week. Here 3,000 are of this week, and 100,000 of earlier years.
set -eu

awk 'BEGIN {
  print "{\"time_zone\": \"UTC\", \"children\": [{\"name\": \"Ada\","
  print "\"allowances\": [{\"activity\": \"screen\", \"school_day\": 0, \"day_off\": 0}],"
  print "\"bonuses\": ["
  for (n = 0; n < 100000; n++) {
    date = sprintf("%d-%02d-%02d", 2016 + n % 11, 1 + n % 12, 1 + int(n / 132) % 28)
    printf "{\"date\": \"%s\", \"minutes\": 30, \"keep\": true},\n", date
  }
  for (n = 0; n < 3000; n++) {
    printf "{\"date\": \"2027-01-%02d\", \"minutes\": 2, \"keep\": true},\n", 4 + n % 3
  }
  print "{\"date\": \"2027-01-03\", \"minutes\": 500, \"keep\": true}]}]}"
}' > rules.json

# That spends all but 61 of the week's 6,000 minutes.
cat > usage.csv <<'END'
child,activity,called,start,end
Ada,screen,,2027-01-05 04:00,2027-01-09 06:59
END

timeout 60 "$PROGRAM" rules.json usage.csv Ada screen --at '2027-01-10 15:00' > out
grep -qF 'yes  61 min, until 16:01, when the screen allowance is used up' out

timeout 60 "$PROGRAM" rules.json usage.csv Ada --week --at '2027-01-10 15:00' > out
test "$(grep -cx 'Sun 10 Jan: spent 0 of [12] bonus minutes for screen, kept from Wed 6 Jan' out)" = 31
