# screentime

This program lets children check their family's screen time rules for themselves. It says what a child
may do now, when that ends and why. A minute on two devices counts once, and calls to family are always
allowed and never counted.

Parents supply two files. [The rules](#the-rules) give each child's allowances, bedtimes and bonuses,
and [the log](#the-log) lists who used what, and when. The program reads them and changes nothing, so
it doesn't watch or lock any device. It's a small command on top of [a library](#the-library). Its main
rules of counting are proved, while reading the files, telling the time and printing are only tested.
[The last section](#whats-proved-and-whats-tested) says just which is which.

## Getting started

### Write the two files

The rules are in JSON. These give Leo 45 minutes a day, and a bedtime:

```json
{
  "time_zone": "Europe/London",
  "parents": ["Mum", "Dad"],
  "activities": [{"name": "games"}, {"name": "video"}],
  "children": [
    {
      "name": "Leo",
      "allowances": [{"activity": "screen", "school_day": 45, "day_off": 45}],
      "bedtime": {"from": "19:00", "until": "07:00"}
    }
  ]
}
```

The log is in CSV, with a header and then a row for each use. Here Leo watches the TV, calls Mum, and
starts a game that hasn't ended:

```csv
child,device,activity,called,start,end
Leo,tv,video,,2027-01-07 15:30,2027-01-07 15:50
Leo,phone,calls,Mum,2027-01-07 16:00,2027-01-07 16:15
Leo,tablet,games,,2027-01-07 16:20,
```

The commands below use a fuller pair, [example/family.json](example/family.json) and
[example/usage.csv](example/usage.csv), in which Leo has a sister called Maya.

### Ask what's allowed

Run `stet build` in this folder, which writes the command to tmp/main. Then give it the rules, the log
and a child's name. Without `--at`, it answers for now.

    $ tmp/main example/family.json example/usage.csv Maya --at "2027-01-07 16:30"
    Maya on Thursday 7 January 2027, 16:30

    screen        yes  75 min, until 17:45, when the screen allowance is used up
    calls         yes  75 min, until 17:45, when the screen allowance is used up
    fun           yes  45 min, until 17:15, when the fun allowance is used up
    games         yes  10 min, until 16:40, when the games allowance is used up
    video         yes  45 min, until 17:15, when the fun allowance is used up
    homework      yes  165 min, until 19:15, when the screen allowance is used up (free hours now)
    family calls  yes  always allowed, and never counted

To ask about one activity, put it after the child's name. For a call, `--called` says who it's with.

    $ tmp/main example/family.json example/usage.csv Maya calls --called Sam --at "2027-01-07 21:00"
    Maya on Thursday 7 January 2027, 21:00

    calls  no  it's bedtime on a school night; back at 07:00 on Fri 8 Jan

### See where the minutes went

`--week` shows the working for each day since Monday.

    $ tmp/main example/family.json example/usage.csv Maya --week --at "2027-01-07 16:30"
    Maya on Thursday 7 January 2027, 16:30

    Day        Allowance  Limit  Used  Usual  Bonus  Carried  Over  Usual left  For weekend
    Mon 4 Jan  screen       120    60     60      0        0     0          60           20
    Mon 4 Jan  fun           90    60     60      0        0     0          30           20
    Mon 4 Jan  games         45    30     30      0        0     0          15           10
    Tue 5 Jan  screen       120    70     70      0        0     0          50           40
    Tue 5 Jan  fun           90    50     50      0        0     0          40           40
    Tue 5 Jan  games         45    50     45      0        0     5           0           10
    Wed 6 Jan  screen       120    40     40      0        0     0          80           60
    Wed 6 Jan  fun           90     0      0      0        0     0          90           60
    Wed 6 Jan  games         45     0      0      0        0     0          45           20
    Thu 7 Jan  screen       120    50     45      5        0     0          75           60
    Thu 7 Jan  fun           90    50     45      5        0     0          45           60
    Thu 7 Jan  games         45    50     45      5        0     0           0           20

    Wed 6 Jan: 10 min at bedtime without permission
    Thu 7 Jan: spent 5 of 15 bonus minutes for games

`Limit` is the day's usual minutes. `Used` is split into what usual, bonus and carried minutes paid
for, and what went `Over`. `For weekend` is all that's put aside so far, supposing that no more is used
that day. The notes show each bonus, and any use at bedtime without permission, during a pause or in
off hours.

### Warnings and errors

Each time in an answer assumes that nothing else is on. So if the child has a row with no end that's
still going on in that minute, the answer ends with a blank line and a warning. It names each activity
once, in the table's order, and never a family call. `--week` and a question about a family call don't
have it.

    Still on: games, video. Each time above assumes that nothing else is on.

If the child has school terms, and the family's day is after the last day of them all, a blank line and
this come last, after any "Still on". `--week` has it too, but a question about a family call doesn't.

    School dates ended on 25 March 2027. Every later day counts as a day off.

The command exits with 0 for any answer, 2 for bad input, and 3 if the output was lost. A question
about a family call gets its yes without the log, which may be damaged or missing. But a mistake in the
rules refuses every question, even that one, so try the command after each edit.

## The rules

[example/family.json](example/family.json) shows the format, and src/written_rules.stet lists every
field. [NOTES.md](NOTES.md) has the finer points.

- **Activities** nest. All are inside `screen`, whose allowance is the daily total. A minute is drawn
  once from each allowance around anything that was on, and an activity stops when any of its
  allowances is empty.
- **Allowances** give `school_day` or `day_off` minutes. With `carry`, what's left on Monday to
  Friday is put aside for that Saturday and Sunday, up to `per_day` and `per_week`.
- **School** is on the Mondays to Fridays of its `terms`, apart from `holidays`. The night before has
  `school_night_bedtime`, and other nights have `bedtime`.
- **Free hours** aren't counted, and need no allowance. They're `on` weekdays such as `saturday`, on
  dates, on `school_days` or on `days_off`. For a whole day of free hours or off hours, leave out
  `from` and `until`. Don't write `"from": "00:00"`, since that's normally near the day's end.
- **Bonuses** last for one date unless they're kept, and are spent when the usual minutes run out.
  One works at bedtime only if `past_bedtime_by` names a parent.
- **A kept bonus** has `"keep": true`. What's left of it passes from day to day until that week's
  Sunday ends, and `--week` notes it on each day that it begins with minutes. They're still bonus
  minutes, so pauses and the limits on carrying don't take them. A parent's word isn't kept with
  them. Where either would do, a bonus that isn't kept is spent first.
- **A parent's word** covers only the bedtime that begins on the bonus's date, and ends with the
  family's day, even in mid-film. So Friday's covers Friday night until 04:00 on Saturday, and
  Saturday's doesn't take over then. It never covers what remains of Thursday night: use then is
  without permission. The bonus still works in the daytime, and until that evening's bedtime it pays
  only when nothing else is left.
- **Days** run from `day_starts`, which is 04:00 by default, in the family's `time_zone`. A day
  that starts at 18:00 or later has the next date, so with 22:00, Friday begins on Thursday evening.
- **Names** of people, activities and devices match in any case, here and in the log. `'`, `’`, `‘`
  and `ʼ` count as one character, and so do `I`, `i`, `İ` and `ı`. Any other spelling, or several names
  such as `Mum, Dad`, is an ordinary call unless it's listed as a relative. Relatives whose names match
  are one person, and any other repeated name is refused. Names are printed as the rules spell them.

### Off hours and pauses

A child may also have `off_hours` and `pauses`:

    "off_hours": [{"name": "lessons", "except": ["homework"], "on": ["school_days"], "from": "08:45", "until": "15:15"}],
    "pauses": [{"activity": "games", "from": "2027-01-06 17:00", "until": "2027-01-08 07:00", "by": "Mum"}]

- **Off hours** repeat, and need a `name`. Their `on`, `from` and `until` are as for free hours.
- **A pause** happens once, and may cross days and weeks. It's `by` a parent, and its times are local,
  in just the form shown. An allowance that's paused in a weekday's daytime carries nothing from it.
- **Both** include `from` and exclude `until`. They cover their `activity`, which is `screen` by
  default, and all inside it, apart from each exception and all inside that. An exception has to be
  strictly inside the activity, and applies only to its own entry. What's covered is refused, whatever
  minutes it has. Family calls are never covered.

## The log

The log needs the columns `child`, `activity`, `called`, `start` and `end`, and may have `device`, as
[example/usage.csv](example/usage.csv) does. Times are local unless they have an offset.

A row for `calls` is a family call if `called` is a parent, another child or one of the `relatives`.
That's the only way to log one, and no activity may be called `family calls`. A call with the child's
own name is an ordinary call, in the log and in a question.

- **The header** has to be there, so a log that's empty or blank is refused. A header alone is a log of
  no use.
- **A row with no end** is still going on, but only until the end of the family's day in which it
  began. So use that really goes on into the next day isn't counted there until its end is logged.
  Rows with an end are counted in full. Beware that a row that's left open spends kept and carried
  minutes too, until its end is logged, and so can leave less for later days.
- **A finish** is a row with an end and the same child, device, activity, `called` and start as a row
  with none, which is then dropped. It can be anywhere in the log. Names and devices match in any
  case, and starts match if they're the same instant. A log with no `device` column has one device.
- **A bad row** is passed over, silently, if it names another of the listed children. So is one of
  this child's whose times can be read, if it starts before the week that's asked about, and has no
  end or ends by that week's start. For this, a time that the clocks repeat or skip has its latest
  meaning. Any other bad row, a bad header or broken CSV refuses the question, naming the first such
  line.

## The library

To use it in another project, set `project` to that project's folder, and run this from here:

```sh
mkdir -p "$project/src/screentime"
cp src/*.stet "$project/src/screentime"
rm "$project/src/screentime/main.stet"
```

That leaves out the command, and the tests, which need the files in example/. A module in that
project's src/, such as src/play.stet, can then have:

```stet
import ./screentime/family { Family }
import ./screentime/question { Answer, ask }

pub fn may_maya_play(rules_json: [u8], log_csv: Str, now: Moment) -> Answer {
  family = Family.read(rules_json)
  games = family.use(family.child("Maya"), "games")
  ask(family, "Maya", [games], now, () => log_csv)
}
```

Each use's outlook is `:allowed(grounds, stop)`, where the stop has a time, the minutes left and a
reason, or `:refused(reason, resumes)`. The answer's `still_on` lists the activities to warn of, and
its `school_ended` is the date for "School dates ended", if that's due. `ask` calls for the log only
if it needs it. For a file, give its bytes to `ask_bytes`, which can name a line that isn't UTF-8.

`question.read_standing` gives a `Standing`, which has `school_ended` too, and whose `week` has the
working. To do without JSON and CSV, call `Family.new`, `Span.of` and `Standing.new`. Only
src/main.stet touches files or the clock.

Spans and uses belong to the `Family` that made them, so make them again when the rules change. Old
ones aren't refused, and can be miscounted if a name, the nesting or the list of family has changed.
A use also belongs to its child, since Leo's call with Maya is a family call and Maya's isn't.

## What's proved, and what's tested

The proofs are about how the library counts spans and answers from them. They hold whenever it gives
an answer. That it never crashes or hangs is only tested, as are the jobs listed at the end.

### What's proved of the count

- A span, which is one row of the log, covers just the minutes that it touches. One with no end covers
  the rest of the day in which it began, and nothing after it. Merging spans loses no use and makes
  none up.
- A span is dropped just if it has no end and its finish is in the log. The rest of this is about the
  spans that remain. Which rows match as a use and its finish is only tested.
- On each day since Monday, an allowance's count is the number of minutes in which some span of the
  child's fell under it and wasn't free. Nothing that a pause or off hours cover is free. No minute is
  skipped or counted twice, however many devices were on.
- A call is a family call just if it's with someone on the family's list, other than the child who
  makes it. It's always allowed, is never given an end, and costs nothing, even during a pause or off
  hours. A question that's only about family calls gets its yes even if the log can't be read.
- A log is refused unless its first row is a header with all five of the columns that are needed.
- Carried minutes can be spent only on Saturday and Sunday, and only once. They're just what that
  week's weekdays left unused, within the limits, apart from days on which the allowance was paused.
  Each Monday starts with none.

### What's proved of bedtimes and bonuses

- School days follow the terms and holidays, and each night has the bedtime for the day after it.
- Each day begins with the bonuses that were written for its date, and what's left of that week's
  kept ones. It has no others, and no bonus gives more minutes than it has.
- A bonus is kept just if its rule says so. It has a parent's word just if its rule names a parent,
  and then only on its own date.
- However many days a bonus is kept, the minutes that have been spent and those that are left add up
  to what was written, pause or no pause. It's never in force before its date or after that Sunday.
- Until the morning's bedtime ends, only family calls are allowed, whatever the bonuses.
- At the evening's bedtime, anything else needs a bonus for it, of that day's date, with a parent's
  word. Each minute that's allowed costs a minute of such a bonus. Earlier in the day, that bonus is
  spent only if an allowance that it pays for has no usual or carried minutes left.
- A minute is counted as without permission just if bedtime forbade something that was on, whether or
  not it was also paused.

### What's proved of pauses and off hours

- What a pause or off hours cover is refused, whatever free hours, bonuses, parent's word or carried
  minutes it has.
- A minute is counted as during a pause just if a pause covered something that was on, and then only
  once. The same goes for off hours.
- An allowance is paused for a day just if a pause covers its own activity in some minute of that day
  outside bedtime. It then puts nothing aside at any time that day, and keeps what it had.

### What's proved of the answer

- An activity is refused just if a pause covers it, bedtime forbids it, off hours cover it, or an
  allowance that it counts toward has no usual, carried or bonus minutes left for it. The reason
  that's given is the first of those that holds.
- The time of ending is the first minute that would be refused if the child did only that activity,
  and has that minute's reason. Going on until then adds no minute over any allowance.
- The time of resuming is the first minute that would be allowed if the child did nothing.
- Either time is left out only if the answer doesn't change within 7 days.
- An activity is found to be still on just if a span of the child's for it has no end and covers the
  minute.
- An answer has the date that school ended just if the child has terms, the day is after them all, and
  it's asked about more than family calls. That date is the latest of the terms' last days.

### What's only tested

The proofs stop at these jobs.

- **The clock.** The proofs take as given the real minutes at which days, bedtimes, free hours, off
  hours and pauses begin and end, and which days have which free hours and off hours. Finding the
  date, and so the week, that's asked about is also only tested, as is that no minute is put in a day
  that hasn't begun.
- **Reading the rules and the log.** That includes making the lists of family and parents, nesting the
  activities, and giving each child their own rules, with the outermost allowance first. It also
  includes looking up the activities that allowances, pauses and off hours name, which rows are passed
  over, and that none of them could have cost a minute. Which spellings are the same name, and which line
  a refusal names, are only tested too.
- **Passing the question on.** The rules above are proved of a `Standing`, for the spans that it's
  given. That `ask` and the command give it the log's spans, and hand back its answers unchanged, is
  only tested. Of `ask` and `ask_bytes`, only the yes to a family call and the date that school ended
  are proved.
- **Asking again.** A forecast counts its minutes by the same step as the log's. That a new question,
  with those minutes in the log, agrees with the forecast is only tested.
- **When a bonus is spent.** That covers which one pays when several could, and that no bonus minute
  is wasted. It also covers that a bonus with no parent's word, kept or not, is spent after the usual
  minutes and before carried ones.
- **Naming a reason.** Which of several pauses, or of several off hours, is named is only tested.
- **The printed words.** That includes whether a bedtime is called a school night's, that "Still on"
  names each activity once and in order, and that "School dates ended" is printed when it's due.

Much of that is compared with a plain model on random families, with up to four new bonuses a day,
kept or not, five pauses, four sets of off hours and any start of day. The model, and the tests of a
parent's word, run in UTC and through the 13 real clock changes in src/wall_clock.tests, which include
a skipped day and a repeated one. With a handful of allowances, a log of a million spans takes a few
seconds at most, however they overlap.
