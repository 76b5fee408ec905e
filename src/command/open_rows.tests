// Rows with no end: how long they count, and the warning that something is still on.
import server/scenarios { CommandResult, run_command }
import ../fixtures { header }
import ../main { answer, with_files }

test "a row from December that was never ended takes nothing from January" with scenarios {
  log = header + "Maya,tv,video,,2026-12-20 10:00,\n"
  with_files(log: log, () => {
    expect answer("Maya games --at 2027-01-07T16:30")
      == "games  yes  60 min, until 17:30, when the games allowance is used up"
  })
}

test "a row with no end is dropped once its own device has logged the finish" with scenarios {
  rows = """
    Maya,tv,video,,2027-01-04 16:00,
    Maya,TV,video,,2027-01-04 16:00,2027-01-04 16:20
    Maya,tablet,games,,2027-01-05 20:00,
    Maya,phone,games,,2027-01-05 20:00,2027-01-05 20:10
    """
  stdout = """
    Maya on Wednesday 6 January 2027, 08:00

    Day        Allowance  Limit  Used  Usual  Bonus  Carried  Over  Usual left  For weekend
    Mon 4 Jan  screen       120    20     20      0        0     0         100           20
    Mon 4 Jan  fun           90    20     20      0        0     0          70           20
    Mon 4 Jan  games         45     0      0      0        0     0          45           10
    Tue 5 Jan  screen       120   480    120      0        0   360           0           20
    Tue 5 Jan  fun           90   480     90      0        0   390           0           20
    Tue 5 Jan  games         45   480     45      0        0   435           0           10
    Wed 6 Jan  screen       120     0      0      0        0     0         120           40
    Wed 6 Jan  fun           90     0      0      0        0     0          90           40
    Wed 6 Jan  games         45     0      0      0        0     0          45           20

    Tue 5 Jan: 450 min at bedtime without permission

    """
  with_files(log: header + rows, () => {
    expect run_command("rules log Maya --week --at 2027-01-06T08:00") == CommandResult { stdout }
  })
}

test "a time of ending warns that the TV is still on" with scenarios {
  stdout = """
    Maya on Thursday 7 January 2027, 16:00

    homework  yes  240 min, until 20:00, when the screen allowance is used up (free hours now)

    Still on: video. Each time above assumes that nothing else is on.

    """
  log = header + "Maya,tv,video,,2027-01-07 16:00,\n"
  with_files(log: log, () => {
    expect run_command("rules log Maya homework --at 2027-01-07T16:00") == CommandResult { stdout }
  })
}

// Each row is marked with the activity that it has on at 16:30, if that's to be named.
const rows_around_now: List<(Text, Text?)> = [
  ("Maya,laptop,homework,,2027-01-07 16:30:59,", "homework"),
  ("Maya,laptop,homework,,2027-01-07 16:31,", none),
  ("Maya,tv,Video,,2027-01-07 04:00,", "video"),
  ("Maya,phone,video,,2027-01-07 16:25,", "video"),
  ("Maya,tablet,games,,2027-01-07 16:20,", "games"),
  ("Maya,tablet,games,,2027-01-07 03:59,", none),
  ("Maya,tablet,fun,,2027-01-07 16:00,2027-01-07 17:00", none),
  ("Maya,tv,fun,,2027-01-07 16:10,\nMaya,TV,fun,,2027-01-07 16:10,2027-01-07 17:00", none),
  ("Maya,phone,calls,Sam,2027-01-07 16:00,", "calls"),
  ("Maya,phone,calls,Grandma,2027-01-07 16:00,", none),
  ("Leo,tv,screen,,2027-01-07 16:00,", none),
]

test "an answer names just what's on, once each and in the table's order" (picks: List<u8>)
    with scenarios {
  rows = picks.map(pick => copy rows_around_now[Int(pick) % rows_around_now.size])
  table_order: List<Text> = ["screen", "calls", "fun", "games", "video", "homework"]
  names = table_order.filter(name => rows.any(((_, on)) => on == name))
  warning = "Still on: {names.join(", ")}. Each time above assumes that nothing else is on."
  log = header + rows.map(((row, _)) => row).join("\n")
  with_files(log: log, () => {
    for (question, size) in [("", 9), (" games", 3), (" calls --called Sam", 3)] {
      lines = run_command("rules log Maya{question} --at 2027-01-07T16:30").stdout.lines()
      expect lines[size..].join("\n") == if names.is_empty() { "" } else { "\n{warning}" }
    }

    for question in ["--week", "calls --called Mum"] {
      result = run_command("rules log Maya {question} --at 2027-01-07T16:30")
      expect result.exit_code == 0 and not result.stdout.contains("Still on")
    }
  })
}
