// The set-up for all of the command's tests, and the tests of its everyday answers and arguments.
// src/command/ has a file for each other subject.
import server/scenarios { CommandResult, run_command, write_file }
import ./fixtures {
  SmallFamily, allowance, damage, example_rules, example_usage, header, rules_with,
}

// Runs the scene on a simulated machine that has the real main, and the files "rules" and "log".
pub fn with_files(rules: [u8] = example_rules, log: [u8] = example_usage, scene: fn()) {
  scenarios.run(main, autostart: false, () => {
    write_file("rules", rules)
    write_file("log", log)
    scene()
  })
}

// Returns the last line that's printed for a question, which has to succeed.
pub fn answer(question: Str) -> Text {
  result = run_command("rules log {question}")
  expect result.exit_code == 0 and result.stderr == ""
  result.stdout.lines().last() else panic("there's an answer")
}

pub fn refusal(message: Str) -> CommandResult {
  CommandResult { exit_code: 2, stderr: "screentime: {message}\n" }
}

pub const yes_to_family: Str = """
  Maya on Thursday 7 January 2027, 21:00

  family calls  yes  always allowed, and never counted

  """

test "it answers for every activity" with scenarios {
  stdout = """
    Maya on Thursday 7 January 2027, 16:30

    screen        yes  75 min, until 17:45, when the screen allowance is used up
    calls         yes  75 min, until 17:45, when the screen allowance is used up
    fun           yes  45 min, until 17:15, when the fun allowance is used up
    games         yes  10 min, until 16:40, when the games allowance is used up
    video         yes  45 min, until 17:15, when the fun allowance is used up
    homework      yes  165 min, until 19:15, when the screen allowance is used up (free hours now)
    family calls  yes  always allowed, and never counted

    """
  with_files(() => {
    expect run_command("rules log Maya --at 2027-01-07T16:30") == CommandResult { stdout }
  })
}

test "it answers for one activity" with scenarios {
  with_files(() => {
    expect answer("Leo video --at 2027-01-07T16:30")
      == "video  no  the screen allowance is used up; back at 07:00 on Fri 8 Jan"
    expect answer("Maya video --at 2027-01-08T21:45")
      == "video  yes  30 min, until 22:15, when it's bedtime (Dad allowed a bonus past bedtime)"
    expect answer("Maya video --at 2027-01-07T21:00")
      == "video  no  it's bedtime on a school night; back at 07:00 on Fri 8 Jan"
    expect answer("Maya calls --called Sam --at 2027-01-07T05:00")
      == "calls  no  it's bedtime on a school night; back at 07:00"
    expect answer("Maya calls --called Mum --at 2027-01-07T05:00")
      == "family calls  yes  always allowed, and never counted"
  })
}

test "it says when an answer doesn't change, and reads the clock without --at" with scenarios {
  family = SmallFamily { time_zone: "UTC", allowances: [allowance("calls", 0, 0)], terms: [] }
  with_files(family.rules(), header, () => {
    expect answer("Maya screen") == "screen  yes  no end in the next 7 days"
    expect answer("Maya calls")
      == "calls  no  the calls allowance is used up; not back in the next 7 days"
  })
}

test "the full table has only the built-in rows if no activities are listed" with scenarios {
  rules = `
    {"time_zone": "UTC", "children": [{"name": "Ada",
      "allowances": [{"activity": "calls", "school_day": 0, "day_off": 0}]}]}
    `
  stdout = """
    Ada on Thursday 7 January 2027, 16:30

    screen        yes  no end in the next 7 days
    calls         no   the calls allowance is used up; not back in the next 7 days
    family calls  yes  always allowed, and never counted

    """
  with_files(rules, header, () => {
    expect run_command("rules log Ada --at 2027-01-07T16:30") == CommandResult { stdout }
  })
}

test "a time that the clocks repeat says which one is meant" with scenarios {
  family = SmallFamily { allowances: [allowance("screen", 90, 90)], terms: [] }
  with_files(family.rules(), header, () => {
    expect answer("Maya screen --at 2027-10-31T00:40")
      == "screen  yes  90 min, until 01:10 after the clocks go back, when the screen allowance is used up"
    expect answer("Maya screen --at 2027-10-30T23:40")
      == "screen  yes  90 min, until 01:10 on Sun 31 Oct before the clocks go back, when the screen allowance is used up"
  })
}

test "the heading and the time of ending can be on either side of a clock change" with scenarios {
  family = SmallFamily {
    time_zone: "America/New_York",
    allowances: [allowance("screen", 90, 90)],
    terms: [],
  }

  log = header + "Maya,tv,screen,,2027-11-06 23:00,2027-11-06 23:10\n"
  stdout = """
    Maya on Sunday 7 November 2027, 01:00 before the clocks go back

    screen  yes  80 min, until 01:20 after the clocks go back, when the screen allowance is used up

    """
  with_files(family.rules(), log, () => {
    expect run_command("rules log Maya screen --at 2027-11-07T01:00-04:00")
      == CommandResult { stdout }
  })
}

test "a log's columns can be in any order, and its times can have seconds or offsets"
    with scenarios {
  log = """
    start,end,child,activity,called,note
    2027-01-07 16:00:50,2027-01-07 16:01:10,Leo,games,,a glance
    2027-01-07T11:01-05:00,2027-01-07T16:10Z,Leo,video,,
    2027-01-07 16:20:30,2027-01-07 16:20:30,Leo,video,,
    """
  with_files(log: log, () => {
    expect answer("Leo video --at 2027-01-07T16:30")
      == "video  yes  35 min, until 17:05, when the screen allowance is used up"
  })
}

test "--week shows where each minute went" with scenarios {
  stdout = """
    Leo on Tuesday 5 January 2027, 12:00

    Day        Allowance  Limit  Used  Usual  Bonus  Carried  Over  Usual left  For weekend
    Mon 4 Jan  screen        45     0      0      0        0     0          45            0
    Tue 5 Jan  screen        45     0      0      0        0     0          45            0

    """
  ending = """
    Sat 9 Jan  games         90   100     90      0       10     0           0           20

    Wed 6 Jan: 10 min at bedtime without permission
    Thu 7 Jan: spent 5 of 15 bonus minutes for games
    Fri 8 Jan: spent 40 of 45 bonus minutes for video, which Dad allowed past bedtime

    """
  with_files(() => {
    expect run_command("rules log Leo --week --at 2027-01-05T12:00") == CommandResult { stdout }

    statement = run_command("rules log Maya --week --at 2027-01-09T15:00").stdout
    expect statement.ends_with(ending)
    for row in [
      "Tue 5 Jan  games         45    50     45      0        0     5           0           10",
      "Thu 7 Jan  fun           90    50     45      5        0     0          45           60",
    ] {
      expect statement.contains(row)
    }

    expect run_command("rules log Maya games --week").exit_code == 2
  })
}

test "bad input gets a message and no answer" with scenarios {
  with_files(() => {
    expect run_command("x log Maya") == refusal(`"x": no such file or folder`)
    expect run_command("rules log Mia") == refusal(`"Mia" isn't one of the children`)
    expect run_command("rules log Maya chess")
      == refusal(`no activity called "chess" has been listed`)
    expect run_command("rules log Maya --at 9999-12-31T12:00")
      == refusal("the time must be in the years 1 to 9998")
    expect run_command("rules log Maya --called Mum").stderr.contains("--called needs an activity")

    write_file("log", example_usage.replace("Leo", "Lea"))
    expect run_command("rules log Maya")
      == refusal(`in the usage log: line 8: "Lea" isn't one of the children`)

    write_file("rules", rules_with(`"minutes": 15`, `"minutes": -15`))
    expect run_command("rules log Maya")
      == refusal(`in the rules: "children[0].bonuses[0].minutes": must be at least 0`)
  })
}

test "damaged input is answered or refused, without a panic" (
  is_in_rules: Bool,
  position: u16,
  new_byte: u8?,
) {
  rules = if is_in_rules { damage(example_rules, position, new_byte) } else { copy example_rules }
  log = if is_in_rules { copy example_usage } else { damage(example_usage, position, new_byte) }
  {
    family = Family.read(rules)
    now = family.calendar.read("2027-01-05 19:30")
    reply = ask_bytes(family, "Maya", family.uses(), now, () => log)
    expect report.answers(reply).contains("family calls")
  } catch _ {}
}
