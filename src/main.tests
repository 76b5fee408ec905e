// The set-up for all of the command's tests, and the tests of its everyday answers and arguments.
// src/command/ has a file for each other subject.
import server/scenarios { CommandResult, run_command, write_file }
import ./fixtures {
  SmallFamily, allowance, damage, example_rules, example_usage, header, pause, rules_banning,
  rules_with, spring_term,
}

// Runs the scene on a simulated machine that has the real main, and the files "rules" and "log".
pub fn with_files(rules: [u8] = example_rules, log: [u8] = example_usage, scene: fn()) {
  scenarios.run(main, autostart: false, () => {
    write_file("rules", rules)
    write_file("log", log)
    scene()
  })
}

// Returns the last line that's printed for a question, which has to succeed.
pub fn answer(question: Str) -> Text {
  result = run_command("rules log {question}")
  expect result.exit_code == 0 and result.stderr == ""
  result.stdout.lines().last() else panic("there's an answer")
}

pub fn refusal(message: Str) -> CommandResult {
  CommandResult { exit_code: 2, stderr: "screentime: {message}\n" }
}

pub const yes_to_family: Str = """
  Maya on Thursday 7 January 2027, 21:00

  family calls  yes  always allowed, and never counted

  """

test "it answers for every activity" with scenarios {
  stdout = """
    Maya on Thursday 7 January 2027, 16:30

    screen        yes  75 min, until 17:45, when the screen allowance is used up
    calls         yes  75 min, until 17:45, when the screen allowance is used up
    fun           yes  45 min, until 17:15, when the fun allowance is used up
    games         yes  10 min, until 16:40, when the games allowance is used up
    video         yes  45 min, until 17:15, when the fun allowance is used up
    homework      yes  165 min, until 19:15, when the screen allowance is used up (free hours now)
    family calls  yes  always allowed, and never counted

    """
  with_files(() => {
    expect run_command("rules log Maya --at 2027-01-07T16:30") == CommandResult { stdout }
  })
}

test "it answers for one activity" with scenarios {
  with_files(() => {
    expect answer("Leo video --at 2027-01-07T16:30")
      == "video  no  the screen allowance is used up; back at 07:00 on Fri 8 Jan"
    expect answer("Maya video --at 2027-01-08T21:45")
      == "video  yes  30 min, until 22:15, when it's bedtime (Dad allowed a bonus past bedtime)"
    expect answer("Maya video --at 2027-01-07T21:00")
      == "video  no  it's bedtime on a school night; back at 07:00 on Fri 8 Jan"
    expect answer("Maya calls --called Sam --at 2027-01-07T05:00")
      == "calls  no  it's bedtime on a school night; back at 07:00"
    expect answer("Maya calls --called Mum --at 2027-01-07T05:00")
      == "family calls  yes  always allowed, and never counted"
  })
}

test "it says when an answer doesn't change, and reads the clock without --at" with scenarios {
  family = SmallFamily { time_zone: "UTC", allowances: [allowance("calls", 0, 0)], terms: [] }
  with_files(family.rules(), header, () => {
    expect answer("Maya screen") == "screen  yes  no end in the next 7 days"
    expect answer("Maya calls")
      == "calls  no  the calls allowance is used up; not back in the next 7 days"
  })
}

test "a time that the clocks repeat says which one is meant" with scenarios {
  family = SmallFamily { allowances: [allowance("screen", 90, 90)], terms: [] }
  with_files(family.rules(), header, () => {
    expect answer("Maya screen --at 2027-10-31T00:40")
      == "screen  yes  90 min, until 01:10 after the clocks go back, when the screen allowance is used up"
    expect answer("Maya screen --at 2027-10-30T23:40")
      == "screen  yes  90 min, until 01:10 on Sun 31 Oct before the clocks go back, when the screen allowance is used up"
  })
}

test "--week shows where each minute went" with scenarios {
  stdout = """
    Leo on Tuesday 5 January 2027, 12:00

    Day        Allowance  Limit  Used  Usual  Bonus  Carried  Over  Usual left  For weekend
    Mon 4 Jan  screen        45     0      0      0        0     0          45            0
    Tue 5 Jan  screen        45     0      0      0        0     0          45            0

    """
  ending = """
    Sat 9 Jan  games         90   100     90      0       10     0           0           20

    Wed 6 Jan: 10 min at bedtime without permission
    Thu 7 Jan: spent 5 of 15 bonus minutes for games
    Fri 8 Jan: spent 40 of 45 bonus minutes for video, which Dad allowed past bedtime

    """
  with_files(() => {
    expect run_command("rules log Leo --week --at 2027-01-05T12:00") == CommandResult { stdout }

    statement = run_command("rules log Maya --week --at 2027-01-09T15:00").stdout
    expect statement.ends_with(ending)
    for row in [
      "Tue 5 Jan  games         45    50     45      0        0     5           0           10",
      "Thu 7 Jan  fun           90    50     45      5        0     0          45           60",
    ] {
      expect statement.contains(row)
    }

    expect run_command("rules log Maya games --week").exit_code == 2
  })
}

test "bad input gets a message and no answer" with scenarios {
  with_files(() => {
    expect run_command("x log Maya") == refusal(`"x": no such file or folder`)
    expect run_command("rules log Mia") == refusal(`"Mia" isn't one of the children`)
    expect run_command("rules log Maya chess")
      == refusal(`no activity called "chess" has been listed`)
    expect run_command("rules log Maya --at 9999-12-31T12:00")
      == refusal("the time must be in the years 1 to 9998")
    expect run_command("rules log Maya --called Mum").stderr.contains("--called needs an activity")

    write_file("log", example_usage.replace("Leo", "Lea"))
    expect run_command("rules log Maya")
      == refusal(`in the usage log: line 8: "Lea" isn't one of the children`)

    write_file("rules", rules_with(`"minutes": 15`, `"minutes": -15`))
    expect run_command("rules log Maya")
      == refusal(`in the rules: "children[0].bonuses[0].minutes": must be at least 0`)
  })
}

test "damaged input is answered or refused, without a panic" (
  is_in_rules: Bool,
  position: u16,
  new_byte: u8?,
) {
  rules = if is_in_rules { damage(example_rules, position, new_byte) } else { copy example_rules }
  log = if is_in_rules { copy example_usage } else { damage(example_usage, position, new_byte) }
  {
    family = Family.read(rules)
    now = family.calendar.read("2027-01-05 19:30")
    reply = ask_bytes(family, "Maya", family.uses(), now, () => log)
    expect report.answers(reply).contains("family calls")
  } catch _ {}
}

const lessons: Str = `
  {"name": "lessons", "except": ["homework"], "on": ["school_days"], "from": "08:45", "until": "15:15"}
  `

const dinner: Str = `
  {"name": "dinner", "on": ["school_days", "days_off"], "from": "18:00", "until": "18:30"}
  `

const no_games = pause("games", "06 17:00", "08 07:00")

// Maya has both sets of off hours, and no games from Wednesday evening until Friday.
fn strict_rules(more_pauses: [Text] = []) -> List<u8> {
  rules_banning([lessons, dinner], [no_games] + more_pauses)
}

test "only homework and family calls are offered in lessons" with scenarios {
  stdout = """
    Maya on Tuesday 5 January 2027, 10:30

    screen        no   it's off hours for lessons; back at 15:15
    calls         no   it's off hours for lessons; back at 15:15
    fun           no   it's off hours for lessons; back at 15:15
    games         no   it's off hours for lessons; back at 15:15
    video         no   it's off hours for lessons; back at 15:15
    homework      yes  120 min, until 12:30, when the screen allowance is used up
    family calls  yes  always allowed, and never counted

    """
  with_files(rules_banning(off_hours: [lessons, dinner]), header, () => {
    expect run_command("rules log Maya --at 2027-01-05T10:30") == CommandResult { stdout }
  })
}

test "bad off hours get a message that suits them" with scenarios {
  (before, after, message) = each(
    (
      `"except"`,
      `"activity": "fun", "except"`,
      `"homework" isn't inside "fun", so can't be an exception to it`,
    ),
    (
      "18:30",
      "18:00",
      `Maya's off hours for "dinner" must end after they begin, within one day (see day_starts)`,
    ),
  )
  off_hours = [lessons, dinner].map(hours => hours.replace(before, after))
  with_files(rules_banning(off_hours), header, () => {
    expect run_command("rules log Maya --at 2027-01-06T16:40") == refusal("in the rules: {message}")
  })
}

test "a time of ending allows for a pause and off hours that haven't begun" with scenarios {
  stdout = """
    Maya on Wednesday 6 January 2027, 16:40

    screen        yes  80 min, until 18:00, when it's off hours for dinner
    calls         yes  80 min, until 18:00, when it's off hours for dinner
    fun           yes  80 min, until 18:00, when it's off hours for dinner
    games         yes  20 min, until 17:00, when Mum has paused games
    video         yes  80 min, until 18:00, when it's off hours for dinner
    homework      yes  80 min, until 18:00, when it's off hours for dinner (free hours now)
    family calls  yes  always allowed, and never counted

    """
  with_files(strict_rules(), header, () => {
    expect run_command("rules log Maya --at 2027-01-06T16:40") == CommandResult { stdout }
  })
}

test "a pause is named before off hours, and off hours before an allowance" with scenarios {
  stdout = """
    Maya on Thursday 7 January 2027, 18:10

    screen        no   it's off hours for dinner; back at 18:30
    calls         no   it's off hours for dinner; back at 18:30
    fun           no   it's off hours for dinner; back at 07:00 on Fri 8 Jan
    games         no   Mum has paused games; back at 07:00 on Fri 8 Jan
    video         no   it's off hours for dinner; back at 07:00 on Fri 8 Jan
    homework      no   it's off hours for dinner; back at 18:30
    family calls  yes  always allowed, and never counted

    """
  with_files(strict_rules(), header, () => {
    write_file("log", header + "Maya,tv,video,,2027-01-07 16:00,2027-01-07 17:30\n")
    expect run_command("rules log Maya --at 2027-01-07T18:10") == CommandResult { stdout }
  })
}

test "a pause ends a late film, and is named before bedtime" with scenarios {
  all_but_homework =
    `{"except": ["homework"], "from": "2027-01-08 22:00", "until": "2027-01-09 18:10", "by": "Mum"}`
  stdout = """
    Maya on Friday 8 January 2027, 22:00

    screen        no   Mum has paused screen; back at 18:30 on Sat 9 Jan
    calls         no   Mum has paused screen; back at 18:30 on Sat 9 Jan
    fun           no   Mum has paused screen; back at 18:30 on Sat 9 Jan
    games         no   Mum has paused screen; back at 18:30 on Sat 9 Jan
    video         no   Mum has paused screen; back at 18:30 on Sat 9 Jan
    homework      no   it's bedtime; back at 08:00 on Sat 9 Jan
    family calls  yes  always allowed, and never counted

    """
  with_files(strict_rules([all_but_homework]), header, () => {
    expect answer("Maya video --at 2027-01-08T21:40")
      == "video  yes  20 min, until 22:00, when Mum has paused screen (Dad allowed a bonus past bedtime)"
    expect run_command("rules log Maya --at 2027-01-08T22:00") == CommandResult { stdout }
  })
}

test "a bad pause gets a message that suits it" with scenarios {
  (before, after, message) = each(
    ("Mum", "Grandma", `"Grandma" isn't a parent, so can't pause anything`),
    ("08 07:00", "06 17:00", `Maya's pause of "games" must end after it begins`),
    (
      "08 07:00",
      "08",
      `"children[0].pauses[0].until": must be a local date and time, written like 2027-01-07 16:30`,
    ),
  )
  rules = rules_banning([lessons, dinner], [no_games.replace(before, after)])
  with_files(rules, header, () => {
    expect run_command("rules log Maya --at 2027-01-06T16:40") == refusal("in the rules: {message}")
  })
}

const unruly_week: Str = """
  Maya,tablet,games,,2027-01-04 16:00,2027-01-04 16:45
  Maya,tv,video,,2027-01-05 17:50,2027-01-05 18:20
  Maya,tablet,games,,2027-01-05 18:10,2027-01-05 18:25
  Maya,phone,calls,Grandma,2027-01-05 18:25,2027-01-05 18:30
  Maya,tablet,games,,2027-01-06 17:55,2027-01-06 18:05
  Maya,tablet,games,,2027-01-06 20:23,2027-01-06 20:33
  Maya,tv,video,,2027-01-09 09:00,2027-01-09 10:00
  """

const no_saturday_video = pause("video", "09 09:30", "09 11:00", "Dad")

const unruly_notes: Str = """
  Tue 5 Jan: 25 min in off hours
  Wed 6 Jan: 3 min at bedtime without permission
  Wed 6 Jan: 20 min during a pause
  Wed 6 Jan: 5 min in off hours
  Thu 7 Jan: spent 0 of 15 bonus minutes for games
  Fri 8 Jan: spent 0 of 45 bonus minutes for video, which Dad allowed past bedtime
  Sat 9 Jan: 30 min during a pause

  """

test "--week notes use during a pause and in off hours" with scenarios {
  with_files(strict_rules([no_saturday_video]), header + unruly_week, () => {
    expect run_command("rules log Maya --week --at 2027-01-09T12:00").stdout
      .ends_with("\n\n{unruly_notes}")
  })
}

test "games carry nothing from the days on which they were paused" with scenarios {
  figures = """
    Maya on Saturday 9 January 2027, 12:00

    Day        Allowance  Limit  Used  Usual  Bonus  Carried  Over  Usual left  For weekend
    Mon 4 Jan  screen       120    45     45      0        0     0          75           20
    Mon 4 Jan  fun           90    45     45      0        0     0          45           20
    Mon 4 Jan  games         45    45     45      0        0     0           0            0
    Tue 5 Jan  screen       120    35     35      0        0     0          85           40
    Tue 5 Jan  fun           90    35     35      0        0     0          55           40
    Tue 5 Jan  games         45    15     15      0        0     0          30           10
    Wed 6 Jan  screen       120    20     20      0        0     0         100           60
    Wed 6 Jan  fun           90    20     20      0        0     0          70           60
    Wed 6 Jan  games         45    20     20      0        0     0          25           10
    Thu 7 Jan  screen       120     0      0      0        0     0         120           60
    Thu 7 Jan  fun           90     0      0      0        0     0          90           60
    Thu 7 Jan  games         45     0      0      0        0     0          45           10
    Fri 8 Jan  screen       120     0      0      0        0     0         120           60
    Fri 8 Jan  fun           90     0      0      0        0     0          90           60
    Fri 8 Jan  games         45     0      0      0        0     0          45           20
    Sat 9 Jan  screen       180    30     30      0        0     0         150           60
    Sat 9 Jan  fun          150    30     30      0        0     0         120           60
    Sat 9 Jan  games         90     0      0      0        0     0          90           20
    """
  with_files(strict_rules([no_saturday_video]), header + unruly_week, () => {
    expect run_command("rules log Maya --week --at 2027-01-09T12:00")
      == CommandResult { stdout: "{figures}\n\n{unruly_notes}" }
    expect run_command("rules log Maya --week --at 2027-01-06T08:00").stdout.contains(
      "Wed 6 Jan  games         45     0      0      0        0     0          45           10"
    )
  })
}

test "Maya is told that her school dates have ended, after what's still on" with scenarios {
  autumn_term = `{"first": "2026-09-03", "last": "2026-12-18"}`
  stdout = """
    Maya on Tuesday 20 April 2027, 10:00

    games  yes  90 min, until 11:30, when the games allowance is used up

    Still on: video. Each time above assumes that nothing else is on.

    School dates ended on 25 March 2027. Every later day counts as a day off.

    """
  rules = rules_with(spring_term, "{spring_term}, {autumn_term}")
  log = header + "Maya,tv,video,,2027-04-20 09:30,\n"
  with_files(rules, log, () => {
    expect run_command("rules log Maya games --at 2027-04-20T10:00") == CommandResult { stdout }
    expect answer("Maya games --at 2027-03-26T03:59") == "games  no  it's bedtime; back at 08:00"
  })
}

test "--week says that school dates have ended, and a family call doesn't" with scenarios {
  stdout = """
    Maya on Monday 19 April 2027, 10:00

    Day         Allowance  Limit  Used  Usual  Bonus  Carried  Over  Usual left  For weekend
    Mon 19 Apr  screen       180     0      0      0        0     0         180           20
    Mon 19 Apr  fun          150     0      0      0        0     0         150           20
    Mon 19 Apr  games         90     0      0      0        0     0          90           10

    School dates ended on 25 March 2027. Every later day counts as a day off.

    """
  with_files(log: header, () => {
    expect run_command("rules log Maya --week --at 2027-04-19T10:00") == CommandResult { stdout }

    write_file("rules", rules_with(`"Grandma"`, `"Nana O'Neil"`))
    write_file("log", "")
    expect answer(`Maya calls --called "Nana O’Neil" --at 2027-04-20T23:00`)
      == "family calls  yes  always allowed, and never counted"
  })
}

type DayInMay = Int where 2 <= it <= 20
type Hour = Int where 0 <= it <= 23

fn ranges_in_may(ranges: [(DayInMay, DayInMay)]) -> List<Text> {
  ranges.map(((one, other)) => {
    (first, last) = (min(one, other).zero_pad(2), max(one, other).zero_pad(2))
    "\{\"first\": \"2027-05-{first}\", \"last\": \"2027-05-{last}\"}"
  })
}

test "once school dates have run out, every answer about minutes says so, and no other does" (
  terms: List<(DayInMay, DayInMay)>,
  holidays: List<(DayInMay, DayInMay)>,
  day_starts: Hour,
  hour: Hour,
  is_on: Bool,
) with scenarios {
  set_time_limit(120s)
  last = terms.map(((one, other)) => max(one, other)).max() else 2
  notice = "\nSchool dates ended on {last} May 2027. Every later day counts as a day off.\n"
  next_year: Text = `{"first": "2028-02-01", "last": "2028-04-13"}`
  family = SmallFamily {
    time_zone: "Pacific/Auckland",
    day_starts: "{day_starts.zero_pad(2)}:00",
    allowances: [allowance("screen", 30, 60)],
    terms: ranges_in_may(terms),
    holidays: ranges_in_may(holidays),
  }

  with_files(() => {
    for date in [last - 1, last, last + 1, last + 2, 31] {
      at = "2027-05-{date.zero_pad(2)}T{hour.zero_pad(2)}:00"
      family_day = date - Int(hour < day_starts) + Int(day_starts >= 18)
      write_file("log", header + if is_on { "Maya,tv,screen,,{at}," } else { "" })
      for question in ["", "screen", "calls --called Sam", "--week", "calls --called Mum"] {
        is_due = not terms.is_empty() and family_day > last and not question.ends_with("Mum")
        command = "rules log Maya {question} --at {at}"

        // The rest of the answer is as it would be if another term were listed, far ahead.
        write_file("rules", SmallFamily { ..family, terms: family.terms + [next_year] }.rules())
        stdout = run_command(command).stdout + if is_due { notice } else { "" }
        write_file("rules", family.rules())
        expect run_command(command) == CommandResult { stdout }
        expect stdout.count("School dates") == Int(is_due)
      }
    }
  })
}
