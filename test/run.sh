#!/bin/sh
# Tests the output and exit codes of the built program, $PROGRAM. It runs in an empty folder.
set -eu

cat > rules.json <<'END'
{"time_zone": "America/Chicago", "parents": ["Mom"], "activities": [{"name": "games"}],
 "children": [{"name": "Ada", "allowances": [{"activity": "screen", "school_day": 60, "day_off": 60}]}]}
END
cat > usage.csv <<'END'
child,device,activity,called,start,end
Ada,phone,games,,2027-01-07 15:00,2027-01-07 15:30
Ada,tablet,games,,2027-01-07T21:10Z,2027-01-07T21:40Z
Ada,phone,calls,Mom,2027-01-07 15:40,
END
cat > expected <<'END'
Ada on Thursday 7 January 2027, 16:00

games  yes  20 min, until 16:20, when the screen allowance is used up
END

"$PROGRAM" rules.json usage.csv Ada games --at '2027-01-07 16:00' > out
diff expected out

code=0
"$PROGRAM" rules.json missing.csv Ada > out 2> err || code=$?
test "$code" = 2
test ! -s out
grep -q 'no such file or folder' err

# A family call doesn't wait for the log, even if it's a pipe that nobody writes to.
mkdir folder
mkfifo pipe
ln -s loop loop
for log in missing.csv folder pipe loop; do
  timeout 30 "$PROGRAM" rules.json "$log" Ada calls --called Mom > out
  grep -qx 'family calls  yes  always allowed, and never counted' out
done

if [ -w /dev/full ]; then
  code=0
  "$PROGRAM" rules.json usage.csv Ada > /dev/full 2> err || code=$?
  test "$code" = 3
  grep -q 'output was lost' err
fi
