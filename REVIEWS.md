# Reviews

## 8 January 2027, at 2ffe61f

**No bug found.**

### What was tried
- A separate model, written in Python for this review, against the built command on 4,000 random
  families. Every row and note of the full table and of `--week` agreed. The families had activities
  four deep, up to 13 bonuses (kept or not, with or without a parent's word), pauses, off hours, free
  hours, overlapping, open and finished rows, seven starts of day, and five clock changes.
- Logs cut short at every byte, doubled, padded, quoted, piped and reached through a link, with a
  byte-order mark, CRLF, a repeated header or column, and the command's own output as the log.
- Odd times, from the year 0 to 9999, names with emoji or control characters, the largest numbers of
  minutes, repeated or misspelled fields, and bad values of `keep`.
- Size. A million open rows in the week of a clock change took 2.5 s, and 1,000 kept bonuses under
  0.1 s. The full table slows with the square of the allowances if none ever runs out: 0.6 s for 100,
  9 s for 300 and 68 s for 1,000. No family is likely to have that many.

### For the owner to decide
Each of these follows the written rules, but could hurt someone. They use example/family.json, and
dates in January 2027 unless another is given.

1. **A forgotten row uses up a kept bonus.** Give Maya just a kept bonus of 30 for games on Wed 6, and
   log games from 20:20 that day with no end. On Thursday at 16:00 she has 45 minutes, and no warning.
   With the row ended at 20:30 she has 75. The row counts only on Wednesday, as rule 10 says, but its
   hours at bedtime spend what she'd have had until Sunday. Should use that bedtime forbids spend a
   kept bonus?
2. **A log that's been emptied gives the minutes back.** On Thu 7 at 16:30 she has 10 minutes of games
   with example/usage.csv, and 60 with a file of no bytes, with no warning. Should a log with no
   header be refused even when it's empty?
3. **A slip in the rules stops a family call.** With a bonus for "gmaes" in Leo's rules,
   `Maya calls --called Mum` exits with 2. An earlier ticket chose that, but parents now edit the
   rules for every bonus and pause.
4. **One row can refuse everything but family calls.** Leo's half-written `Leo,tv,vid` refuses Maya.
   So does her own row for an unlisted activity, even one dated next month, and her call to Mum logged
   at 01:30 on 31 October, when the clocks go back, though that call could cost her nothing.
5. **A friend with a family member's name is free all night.** Maya's call with any "Leo" is a family
   call at 02:30.
6. **A finish that's a second out doesn't finish its row.** With an open row from 08:00:01 and a finish
   for 08:00 to 08:05, she's refused for the rest of the day. The answer does say "Still on". And a
   column headed `Device` is silently ignored, so one device's finish then drops another's open row.
7. **Changing an allowance rewrites the week.** She plays 45 minutes on Monday, Tuesday and Wednesday.
   Raising games on school days from 45 to 60 takes her Saturday from 110 minutes to 120, out of
   minutes that she never had on those days.
8. **The library doesn't refuse spans or uses that were made for something else.** After 45 minutes of
   games she's refused, but has all 45 again if the spans were made before "Maya" was respelled "MAYA".
   Leo's use for a call with Maya is allowed as a family call when it's asked for Maya at 23:00.

NOTES.md's open question still stands. A kept bonus with Dad's word for Friday is refused at bedtime on
Saturday, though the ticket says that it works on later days "just as on its own date".

## 8 January 2027, second review, at 1b880ec

**Two small bugs.** Neither gives a wrong number of minutes.

### Bugs
1. **A row that isn't UTF-8 refuses the log without naming its line.**

       (cat example/usage.csv; printf 'Leo,phone,calls,Zo\xeb,2027-01-07 15:00,2027-01-07 15:10\n') > bad.csv
       tmp/main example/family.json bad.csv Maya --at "2027-01-07 16:30"

   That's "Zoë" in Windows-1252, as a spreadsheet may save it.
   - *Right answer:* exit 2, naming line 13. NOTES.md says that such a row is broken CSV, and README.md
     that broken CSV refuses the question, "naming the first such line".
   - *What it did:* exit 2, with only `screentime: "bad.csv": it isn't UTF-8 text`. Every child is
     refused all but family calls until a parent finds that byte, with no hint of where it is.
   - `--week` does the same. So does a last row that's cut short inside a letter,
     `Leo,phone,calls,Zo\xc3`, though one byte shorter it's named as line 13. An earlier bad row, such
     as an unlisted activity of Maya's on line 2, then isn't named either.
2. **Copying the library as README.md says breaks the other project's checks.** Run
   `stet new other tool`, copy src/ to other/src/screentime/, and run `stet test` in other.
   - *Right answer:* it passes, since README.md says just "To use it in another project, copy src/".
   - *What it did:* `stet test`, `stet check` and `stet prove` all fail, with
     ``example.tests:4:33: error: unknown-module: Can't read `src/example/family.json` ``. Copying
     straight into other/src/ fails at the same line. `stet build` passes.
   - With the .tests files and main.stet left out of the copy, a caller's tests and the proofs passed.

### What was tried
- The library from another project, with generated moments for a span's start and end and for the
  question. There was no panic.
- 20,000 random weeks, each asked again after one change. Another bonus never cost a minute, and nor
  did doubling and shuffling the log change the minutes left. More use, or `keep`, sometimes had a
  surprising effect, as in 9 and 14 below.
- Logs as other programs write them: other line endings and encodings, stray quotes, cells of several
  lines, blank lines and 34 ways to write a time. Also the line that each refusal names, and a full disk.
- Rules with nulls, empty lists, midnight, a pause that lasts until 9999, and kinds of call.
- Every time zone, on 1 January and at each clock change of 2027, against Python. They agreed apart from
  Morocco, Western Sahara, Cuba and parts of Canada. The program's zone data (2026f) is newer than
  Python's here (2025b), so those are unchecked rather than wrong.
- Size. Ten years of log, with 3.7 million rows, took 1.8 s, and ten years of bonuses under 0.1 s. The
  full table of 500 activities, with 100 pauses or exceptions, took 7 to 10 s.

### For the owner to decide
These go on from the eight above, with the same family and dates.

9. **Leaving a game on hides going over, and gains minutes.** On Thu 7, Maya plays games from 15:00 to
   15:45 and watches video until 16:45. She's 15 minutes over `fun`, with 15 left for calls. If a game
   is also on from 16:30 to 16:45, her games bonus pays for the video too: she's over nothing, and has
   30 for calls. Should a bonus pay for a minute that another activity would have cost anyway?
10. **A relative's name that's typed another way isn't family.** With `Nana O'Neil` listed, a call with
    `Nana O’Neil`, as a phone types it, is refused at bedtime. So is one with `Mum, Dad`. Turkish names
    don't match in any case: `IŞIK` isn't `Işık`, and `ipek` isn't `İpek`. The answer says only that
    it's bedtime, and not that the name wasn't recognized.
11. **When the listed terms run out, school rules stop with no warning.** On Tue 20 April, with only the
    spring term listed, Maya has 90 minutes of games at 10:00 in spite of off hours for lessons on
    `school_days`, and may play until 21:30.
12. **A row that's logged ahead has no "Still on".** With video logged from 16:00 to 20:00 on Thu 7,
    she's told at 16:30 that homework can go on until 19:30, with no warning, and is refused at 18:00.
13. **A wrong year in one row silently takes the week's savings.** Log video from `2026-01-07 15:40` to
    `2027-01-07 16:00`, an easy slip in January. It counts as a year of use, so her Saturday has 170
    minutes of video and not 210. With no end, such a row counts for nothing.
14. **Keeping a bonus can leave her with less that day.** On Thu 7, give her just 30 for games and 30 for
    all screen time. After 120 minutes of calls and 30 of games, she has 30 for homework. If the games
    bonus is kept, the games spend the other one, and homework is refused.
15. **Off hours from `00:00` miss the day that they name.** `"on": ["saturday"], "from": "00:00"` is
    accepted, but leaves Saturday noon open, since that midnight is the one near the end of the family's
    day.
