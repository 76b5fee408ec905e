#!/bin/sh
# Old pauses stay in the rules, and mustn't slow a question down. Here there are 100,000 of them.
set -eu

awk 'BEGIN {
  print "{\"time_zone\": \"Europe/London\", \"parents\": [\"Mum\"], \"children\": [{\"name\": \"Ada\","
  print "\"off_hours\": [{\"name\": \"dinner\", \"on\": [\"days_off\"], \"from\": \"18:00\", \"until\": \"18:30\"}],"
  print "\"pauses\": ["
  for (n = 0; n < 100000; n++) {
    date = sprintf("%d-%02d-%02d", 2016 + n % 11, 1 + n % 12, 1 + int(n / 132) % 28)
    printf "{\"from\": \"%s 01:%02d\", \"until\": \"%s 12:00\", \"by\": \"Mum\"},\n", date, n % 60, date
  }
  print "{\"from\": \"2027-01-06 17:00\", \"until\": \"2027-01-16 18:10\", \"by\": \"Mum\"}]}]}"
}' > rules.json
cat > usage.csv <<'END'
child,activity,called,start,end
Ada,screen,,2027-01-06 16:00,2027-01-06 18:20
END

timeout 30 "$PROGRAM" rules.json usage.csv Ada --at '2027-01-10 15:00' > out
grep -qE '^calls +no +Mum has paused screen; back at 18:30 on Sat 16 Jan$' out

timeout 30 "$PROGRAM" rules.json usage.csv Ada --week --at '2027-01-10 15:00' > out
grep -qx 'Wed 6 Jan: 80 min during a pause' out
grep -qx 'Wed 6 Jan: 20 min in off hours' out
