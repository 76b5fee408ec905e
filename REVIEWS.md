# Reviews

## 8 January 2027, at 2ffe61f

**No bug found.**

### What was tried
- A separate model, written in Python for this review, against the built command on 4,000 random
  families. Every row and note of the full table and of `--week` agreed. The families had activities
  four deep, up to 13 bonuses (kept or not, with or without a parent's word), pauses, off hours, free
  hours, overlapping, open and finished rows, seven starts of day, and five clock changes.
- Logs cut short at every byte, doubled, padded, quoted, piped and reached through a link, with a
  byte-order mark, CRLF, a repeated header or column, and the command's own output as the log.
- Odd times, from the year 0 to 9999, names with emoji or control characters, the largest numbers of
  minutes, repeated or misspelled fields, and bad values of `keep`.
- Size. A million open rows in the week of a clock change took 2.5 s, and 1,000 kept bonuses under
  0.1 s. The full table slows with the square of the allowances if none ever runs out: 0.6 s for 100,
  9 s for 300 and 68 s for 1,000. No family is likely to have that many.

### For the owner to decide
Each of these follows the written rules, but could hurt someone. They use example/family.json, and
dates in January 2027 unless another is given.

1. **A forgotten row uses up a kept bonus.** Give Maya just a kept bonus of 30 for games on Wed 6, and
   log games from 20:20 that day with no end. On Thursday at 16:00 she has 45 minutes, and no warning.
   With the row ended at 20:30 she has 75. The row counts only on Wednesday, as rule 10 says, but its
   hours at bedtime spend what she'd have had until Sunday. Should use that bedtime forbids spend a
   kept bonus?
2. **A log that's been emptied gives the minutes back.** On Thu 7 at 16:30 she has 10 minutes of games
   with example/usage.csv, and 60 with a file of no bytes, with no warning. Should a log with no
   header be refused even when it's empty?
3. **A slip in the rules stops a family call.** With a bonus for "gmaes" in Leo's rules,
   `Maya calls --called Mum` exits with 2. An earlier ticket chose that, but parents now edit the
   rules for every bonus and pause.
4. **One row can refuse everything but family calls.** Leo's half-written `Leo,tv,vid` refuses Maya.
   So does her own row for an unlisted activity, even one dated next month, and her call to Mum logged
   at 01:30 on 31 October, when the clocks go back, though that call could cost her nothing.
5. **A friend with a family member's name is free all night.** Maya's call with any "Leo" is a family
   call at 02:30.
6. **A finish that's a second out doesn't finish its row.** With an open row from 08:00:01 and a finish
   for 08:00 to 08:05, she's refused for the rest of the day. The answer does say "Still on". And a
   column headed `Device` is silently ignored, so one device's finish then drops another's open row.
7. **Changing an allowance rewrites the week.** She plays 45 minutes on Monday, Tuesday and Wednesday.
   Raising games on school days from 45 to 60 takes her Saturday from 110 minutes to 120, out of
   minutes that she never had on those days.
8. **The library doesn't refuse spans or uses that were made for something else.** After 45 minutes of
   games she's refused, but has all 45 again if the spans were made before "Maya" was respelled "MAYA".
   Leo's use for a call with Maya is allowed as a family call when it's asked for Maya at 23:00.

NOTES.md's open question still stands. A kept bonus with Dad's word for Friday is refused at bedtime on
Saturday, though the ticket says that it works on later days "just as on its own date".
