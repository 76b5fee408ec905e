// Pauses and off hours, in answers and in --week.
import server/scenarios { CommandResult, run_command, write_file }
import ../fixtures { header, pause, rules_banning }
import ../main { answer, refusal, with_files }

const lessons: Str = `
  {"name": "lessons", "except": ["homework"], "on": ["school_days"], "from": "08:45", "until": "15:15"}
  `

const dinner: Str = `
  {"name": "dinner", "on": ["school_days", "days_off"], "from": "18:00", "until": "18:30"}
  `

const no_games = pause("games", "06 17:00", "08 07:00")

// Maya has both sets of off hours, and no games from Wednesday evening until Friday.
fn strict_rules(more_pauses: [Text] = []) -> List<u8> {
  rules_banning([lessons, dinner], [no_games] + more_pauses)
}

test "only homework and family calls are offered in lessons" with scenarios {
  stdout = """
    Maya on Tuesday 5 January 2027, 10:30

    screen        no   it's off hours for lessons; back at 15:15
    calls         no   it's off hours for lessons; back at 15:15
    fun           no   it's off hours for lessons; back at 15:15
    games         no   it's off hours for lessons; back at 15:15
    video         no   it's off hours for lessons; back at 15:15
    homework      yes  120 min, until 12:30, when the screen allowance is used up
    family calls  yes  always allowed, and never counted

    """
  with_files(rules_banning(off_hours: [lessons, dinner]), header, () => {
    expect run_command("rules log Maya --at 2027-01-05T10:30") == CommandResult { stdout }
  })
}

test "a time of ending allows for a pause and off hours that haven't begun" with scenarios {
  stdout = """
    Maya on Wednesday 6 January 2027, 16:40

    screen        yes  80 min, until 18:00, when it's off hours for dinner
    calls         yes  80 min, until 18:00, when it's off hours for dinner
    fun           yes  80 min, until 18:00, when it's off hours for dinner
    games         yes  20 min, until 17:00, when Mum has paused games
    video         yes  80 min, until 18:00, when it's off hours for dinner
    homework      yes  80 min, until 18:00, when it's off hours for dinner (free hours now)
    family calls  yes  always allowed, and never counted

    """
  with_files(strict_rules(), header, () => {
    expect run_command("rules log Maya --at 2027-01-06T16:40") == CommandResult { stdout }
  })
}

test "off hours cut short a whole day of free hours" with scenarios {
  rules = `
    {"time_zone": "Europe/London", "activities": [{"name": "video"}], "children": [{"name": "Ada",
      "allowances": [{"activity": "screen", "school_day": 30, "day_off": 30}],
      "free_hours": [{"activity": "video", "on": ["saturday"]}],
      "off_hours": [{"name": "the party", "on": ["2027-01-09"], "from": "17:00"}]}]}
    `
  rows = """
    Ada,tv,video,,2027-01-09 04:00,2027-01-09 06:00
    Ada,phone,calls,Sam,2027-01-09 05:50,2027-01-09 06:02
    """
  stdout = """
    Ada on Saturday 9 January 2027, 12:00

    screen        yes  18 min, until 12:18, when the screen allowance is used up
    calls         yes  18 min, until 12:18, when the screen allowance is used up
    video         yes  300 min, until 17:00, when it's off hours for the party (free hours now)
    family calls  yes  always allowed, and never counted

    """
  with_files(rules, header + rows, () => {
    expect run_command("rules log Ada --at 2027-01-09T12:00") == CommandResult { stdout }
  })
}

test "a pause is named before off hours, and off hours before an allowance" with scenarios {
  stdout = """
    Maya on Thursday 7 January 2027, 18:10

    screen        no   it's off hours for dinner; back at 18:30
    calls         no   it's off hours for dinner; back at 18:30
    fun           no   it's off hours for dinner; back at 07:00 on Fri 8 Jan
    games         no   Mum has paused games; back at 07:00 on Fri 8 Jan
    video         no   it's off hours for dinner; back at 07:00 on Fri 8 Jan
    homework      no   it's off hours for dinner; back at 18:30
    family calls  yes  always allowed, and never counted

    """
  with_files(strict_rules(), header, () => {
    write_file("log", header + "Maya,tv,video,,2027-01-07 16:00,2027-01-07 17:30\n")
    expect run_command("rules log Maya --at 2027-01-07T18:10") == CommandResult { stdout }
  })
}

test "a pause ends a late film, and is named before bedtime" with scenarios {
  all_but_homework =
    `{"except": ["homework"], "from": "2027-01-08 22:00", "until": "2027-01-09 18:10", "by": "Mum"}`
  stdout = """
    Maya on Friday 8 January 2027, 22:00

    screen        no   Mum has paused screen; back at 18:30 on Sat 9 Jan
    calls         no   Mum has paused screen; back at 18:30 on Sat 9 Jan
    fun           no   Mum has paused screen; back at 18:30 on Sat 9 Jan
    games         no   Mum has paused screen; back at 18:30 on Sat 9 Jan
    video         no   Mum has paused screen; back at 18:30 on Sat 9 Jan
    homework      no   it's bedtime; back at 08:00 on Sat 9 Jan
    family calls  yes  always allowed, and never counted

    """
  with_files(strict_rules([all_but_homework]), header, () => {
    expect answer("Maya video --at 2027-01-08T21:40")
      == "video  yes  20 min, until 22:00, when Mum has paused screen (Dad allowed a bonus past bedtime)"
    expect run_command("rules log Maya --at 2027-01-08T22:00") == CommandResult { stdout }
  })
}

const no_saturday_video = pause("video", "09 09:30", "09 11:00", "Dad")

const unruly_week: Str = """
  Maya,tablet,games,,2027-01-04 16:00,2027-01-04 16:45
  Maya,tv,video,,2027-01-05 17:50,2027-01-05 18:20
  Maya,tablet,games,,2027-01-05 18:10,2027-01-05 18:25
  Maya,phone,calls,Grandma,2027-01-05 18:25,2027-01-05 18:30
  Maya,tablet,games,,2027-01-06 17:55,2027-01-06 18:05
  Maya,tablet,games,,2027-01-06 20:23,2027-01-06 20:33
  Maya,tv,video,,2027-01-09 09:00,2027-01-09 10:00
  """

const unruly_notes: Str = """
  Tue 5 Jan: 25 min in off hours
  Wed 6 Jan: 3 min at bedtime without permission
  Wed 6 Jan: 20 min during a pause
  Wed 6 Jan: 5 min in off hours
  Thu 7 Jan: spent 0 of 15 bonus minutes for games
  Fri 8 Jan: spent 0 of 45 bonus minutes for video, which Dad allowed past bedtime
  Sat 9 Jan: 30 min during a pause

  """

test "--week notes use during a pause and in off hours" with scenarios {
  with_files(strict_rules([no_saturday_video]), header + unruly_week, () => {
    expect run_command("rules log Maya --week --at 2027-01-09T12:00").stdout
      .ends_with("\n\n{unruly_notes}")
  })
}

test "games carry nothing from the days on which they were paused" with scenarios {
  figures = """
    Maya on Saturday 9 January 2027, 12:00

    Day        Allowance  Limit  Used  Usual  Bonus  Carried  Over  Usual left  For weekend
    Mon 4 Jan  screen       120    45     45      0        0     0          75           20
    Mon 4 Jan  fun           90    45     45      0        0     0          45           20
    Mon 4 Jan  games         45    45     45      0        0     0           0            0
    Tue 5 Jan  screen       120    35     35      0        0     0          85           40
    Tue 5 Jan  fun           90    35     35      0        0     0          55           40
    Tue 5 Jan  games         45    15     15      0        0     0          30           10
    Wed 6 Jan  screen       120    20     20      0        0     0         100           60
    Wed 6 Jan  fun           90    20     20      0        0     0          70           60
    Wed 6 Jan  games         45    20     20      0        0     0          25           10
    Thu 7 Jan  screen       120     0      0      0        0     0         120           60
    Thu 7 Jan  fun           90     0      0      0        0     0          90           60
    Thu 7 Jan  games         45     0      0      0        0     0          45           10
    Fri 8 Jan  screen       120     0      0      0        0     0         120           60
    Fri 8 Jan  fun           90     0      0      0        0     0          90           60
    Fri 8 Jan  games         45     0      0      0        0     0          45           20
    Sat 9 Jan  screen       180    30     30      0        0     0         150           60
    Sat 9 Jan  fun          150    30     30      0        0     0         120           60
    Sat 9 Jan  games         90     0      0      0        0     0          90           20
    """
  with_files(strict_rules([no_saturday_video]), header + unruly_week, () => {
    expect run_command("rules log Maya --week --at 2027-01-09T12:00")
      == CommandResult { stdout: "{figures}\n\n{unruly_notes}" }
    expect run_command("rules log Maya --week --at 2027-01-06T08:00").stdout.contains(
      "Wed 6 Jan  games         45     0      0      0        0     0          45           10"
    )
  })
}

test "games still carry when they're the exception to a pause" with scenarios {
  all_but_games =
    `{"except": ["games"], "from": "2027-01-04 12:00", "until": "2027-01-04 13:00", "by": "Dad"}`
  stdout = """
    Maya on Monday 4 January 2027, 14:00

    Day        Allowance  Limit  Used  Usual  Bonus  Carried  Over  Usual left  For weekend
    Mon 4 Jan  screen       120     0      0      0        0     0         120            0
    Mon 4 Jan  fun           90     0      0      0        0     0          90            0
    Mon 4 Jan  games         45     0      0      0        0     0          45           10

    """
  with_files(rules_banning(pauses: [all_but_games]), header, () => {
    expect run_command("rules log Maya --week --at 2027-01-04T14:00") == CommandResult { stdout }
  })
}

test "bad off hours get a message that suits them" with scenarios {
  (before, after, message) = each(
    (
      `"except"`,
      `"activity": "fun", "except"`,
      `"homework" isn't inside "fun", so can't be an exception to it`,
    ),
    (
      "18:30",
      "18:00",
      `Maya's off hours for "dinner" must end after they begin, within one day (see day_starts)`,
    ),
  )
  off_hours = [lessons, dinner].map(hours => hours.replace(before, after))
  with_files(rules_banning(off_hours), header, () => {
    expect run_command("rules log Maya --at 2027-01-06T16:40") == refusal("in the rules: {message}")
  })
}

test "a bad pause gets a message that suits it" with scenarios {
  (before, after, message) = each(
    ("Mum", "Grandma", `"Grandma" isn't a parent, so can't pause anything`),
    ("08 07:00", "06 17:00", `Maya's pause of "games" must end after it begins`),
    (
      "08 07:00",
      "08",
      `"children[0].pauses[0].until": must be a local date and time, written like 2027-01-07 16:30`,
    ),
  )
  rules = rules_banning([lessons, dinner], [no_games.replace(before, after)])
  with_files(rules, header, () => {
    expect run_command("rules log Maya --at 2027-01-06T16:40") == refusal("in the rules: {message}")
  })
}
