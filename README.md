# screentime

A library, with a small command, for a family's screen time rules. It merges each child's use across
devices, draws it from nested daily allowances, and says what's allowed now, when that ends and why.

## The command

Build it with `stet build`, which writes tmp/main. It reads two files, and changes nothing.

    $ tmp/main example/family.json example/usage.csv Maya --at "2027-01-07 16:30"
    Maya on Thursday 7 January 2027, 16:30

    screen        yes  75 min, until 17:45, when the screen allowance is used up
    calls         yes  75 min, until 17:45, when the screen allowance is used up
    fun           yes  45 min, until 17:15, when the fun allowance is used up
    games         yes  10 min, until 16:40, when the games allowance is used up
    video         yes  45 min, until 17:15, when the fun allowance is used up
    homework      yes  165 min, until 19:15, when the screen allowance is used up (free hours now)
    family calls  yes  always allowed, and never counted

    $ tmp/main example/family.json example/usage.csv Maya calls --called Sam --at "2027-01-07 21:00"
    Maya on Thursday 7 January 2027, 21:00

    calls  no  it's bedtime on a school night; back at 07:00 on Fri 8 Jan

Without `--at`, it answers for now. `--week` shows the working for each day since Monday: the
minutes used, whether usual, bonus or carried minutes paid for them, and what's put aside for the
weekend. It exits with 0 for any answer, 2 for bad input, and 3 if the output was lost.

## The library

```stet
import ./family { Family }
import ./standing { Outlook, Standing }
import ./usage

fn may_maya_play(rules_json: [u8], log_csv: Str, now: Moment) -> Outlook {
  family = Family.read(rules_json)
  spans = usage.read_csv(family, log_csv)
  Standing(family, "Maya", spans, now).outlook(family.use("games"))
}
```

The answer is `:allowed(grounds, stop)`, where the stop has a time, the minutes left and a reason,
or `:refused(reason, resumes)`. `Standing.week` gives the working. To do without JSON and CSV, call
`Family.new` and `Span.of`. Only src/main.stet touches files or the clock.

## The rules

[example/family.json](example/family.json) shows the format, and src/written_rules.stet lists every
field. [NOTES.md](NOTES.md) has the finer points.

- **Activities** nest. All are inside `screen`, whose allowance is the daily total. A minute is drawn
  once from each allowance around anything that was on, and an activity stops when any of its
  allowances is empty.
- **Allowances** give `school_day` or `day_off` minutes. With `carry`, what's left on Monday to
  Friday is put aside for that Saturday and Sunday, up to `per_day` and `per_week`.
- **School** is on the Mondays to Fridays of its `terms`, apart from `holidays`. The night before has
  `school_night_bedtime`, and other nights have `bedtime`.
- **Free hours** aren't counted, and need no allowance. They're `on` weekdays such as `saturday`, on
  dates, on `school_days` or on `days_off`.
- **Bonuses** last for one date, and are spent when the usual minutes run out. One works at bedtime
  only if `past_bedtime_by` names a parent.
- **A parent's word** covers only the bedtime that begins on the bonus's date, and ends with the
  family's day, even in mid-film. So Friday's covers Friday night until 04:00 on Saturday, and
  Saturday's doesn't take over then. It never covers what remains of Thursday night: use then is
  without permission. The bonus still works in the daytime, and until that evening's bedtime it pays
  only when nothing else is left.
- **Days** run from `day_starts`, which is 04:00 by default, in the family's `time_zone`.

The log has the columns of [example/usage.csv](example/usage.csv). Times are local unless they have
an offset, and an empty `end` means that it's still going on. A row for `calls` is a family call if
`called` is a parent, a child or one of the `relatives`.

## What's proved, and what's tested

Proved, for every minute that the ledger counts:

- Merging spans loses no use and makes none up, however they overlap.
- A minute counts exactly once toward each allowance that it falls under, and toward no other.
- A family call is always allowed, is never given an end, and costs nothing.
- Until the morning's bedtime ends, nothing else is allowed, whatever the bonuses. Any other use then
  is counted as without permission.
- At the evening's bedtime, anything else needs a bonus for it, of that day's date, that's marked with
  a parent's word. Each minute that's allowed costs a minute of such a bonus. Earlier in the day, that
  bonus is spent only if an allowance that it pays for has no usual or carried minutes left.
- No bonus gives more minutes than it has.
- An allowance carries only a weekday's unused minutes, within its limits. They're spent only at the
  weekend, and at most once.
- A minute in which everything is allowed never goes over an allowance.
- A refusal's reason is true: it's bedtime, or the named allowance has nothing left for that activity.

Only tested: reading the rules and the log, including who's family, who's a parent and each bonus's
date; rounding to minutes; when each bedtime begins and ends, which minutes are free, and which day a
minute is in, through clock changes; taking the ledger through the week and starting afresh on
Monday; the times at which an activity ends or resumes; that no bonus minute is wasted; and the
printed words. Much of that is compared with a plain model on random families. A log of a million
spans takes a few seconds.
