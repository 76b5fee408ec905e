// Bonuses with `keep`, in answers and in --week.
import server/scenarios { CommandResult, run_command }
import ../fixtures { SmallFamily, allowance, header, pause }
import ../main { answer, refusal, with_files }

const washing_up: Str = `{"date": "2027-01-06", "activity": "games", "minutes": 30, "keep": true}`

// Maya has earned a bonus on Wednesday, which she may keep.
const rewarded = SmallFamily {
  allowances: [allowance("screen", 60, 90), allowance("games", 30, 30)],
  bedtime: `{"from": "20:30", "until": "07:00"}`,
  bonuses: [washing_up],
}

test "a time of ending allows for a kept bonus until Sunday ends" with scenarios {
  family = SmallFamily {
    allowances: [allowance("games", 15, 0)],
    bonuses: [`{"date": "2027-01-08", "activity": "games", "minutes": 60, "keep": true}`],
  }

  with_files(family.rules(), header, () => {
    expect answer("Maya games --at 2027-01-11T03:50")
      == "games  yes  25 min, until 04:15, when the games allowance is used up"
  })
}

test "a time of resuming allows for a kept bonus" with scenarios {
  family = SmallFamily { ..rewarded, allowances: [allowance("games", 0, 30)] }
  log = header + "Maya,tablet,games,,2027-01-06 20:20,2027-01-06 20:30\n"
  with_files(family.rules(), log, () => {
    expect answer("Maya games --at 2027-01-06T20:30")
      == "games  no  it's bedtime on a school night; back at 07:00 on Thu 7 Jan"
  })
}

test "a bonus that isn't kept is spent first, and a kept one gives nothing early" with scenarios {
  others: List<Text> = [
    `{"date": "2027-01-06", "activity": "games", "minutes": 5, "keep": false}`,
    `{"date": "2027-01-08", "activity": "games", "minutes": 60, "keep": true}`,
  ]
  family = SmallFamily { ..rewarded, bonuses: rewarded.bonuses + others }
  log = header + "Maya,tablet,games,,2027-01-06 19:50,2027-01-06 20:30\n"
  with_files(family.rules(), log, () => {
    expect answer("Maya games --at 2027-01-07T16:00")
      == "games  yes  55 min, until 16:55, when the games allowance is used up"
  })
}

test "--week notes a kept bonus on each day that it begins with minutes" with scenarios {
  rows = """
    Maya,tablet,games,,2027-01-05 16:00,2027-01-05 16:35
    Maya,tablet,games,,2027-01-06 19:50,2027-01-06 20:30
    Maya,tablet,games,,2027-01-07 16:00,2027-01-07 16:35
    Maya,tablet,games,,2027-01-08 16:00,2027-01-08 16:50
    """
  stdout = """
    Maya on Saturday 9 January 2027, 12:00

    Day        Allowance  Limit  Used  Usual  Bonus  Carried  Over  Usual left  For weekend
    Mon 4 Jan  screen        60     0      0      0        0     0          60            0
    Mon 4 Jan  games         30     0      0      0        0     0          30            0
    Tue 5 Jan  screen        60    35     35      0        0     0          25            0
    Tue 5 Jan  games         30    35     30      0        0     5           0            0
    Wed 6 Jan  screen        60    40     30     10        0     0          30            0
    Wed 6 Jan  games         30    40     30     10        0     0           0            0
    Thu 7 Jan  screen        60    35     30      5        0     0          30            0
    Thu 7 Jan  games         30    35     30      5        0     0           0            0
    Fri 8 Jan  screen        60    50     35     15        0     0          25            0
    Fri 8 Jan  games         30    50     30     15        0     5           0            0
    Sat 9 Jan  screen        90     0      0      0        0     0          90            0
    Sat 9 Jan  games         30     0      0      0        0     0          30            0

    Wed 6 Jan: spent 10 of 30 bonus minutes for games
    Thu 7 Jan: spent 5 of 20 bonus minutes for games, kept from Wed 6 Jan
    Fri 8 Jan: spent 15 of 15 bonus minutes for games, kept from Wed 6 Jan

    """
  with_files(rewarded.rules(), header + rows, () => {
    expect run_command("rules log Maya --week --at 2027-01-09T12:00") == CommandResult { stdout }
  })
}

test "a day's bonus notes are in the order of spending" with scenarios {
  bonuses: List<Text> = [
    `{"date": "2027-01-05", "activity": "video", "minutes": 15, "keep": true}`,
    `{"date": "2027-01-04", "activity": "screen", "minutes": 25, "keep": true}`,
    `{"date": "2027-01-04", "activity": "video", "minutes": 10, "keep": true}`,
    `{"date": "2027-01-06", "activity": "screen", "minutes": 20}`,
  ]
  stdout = """
    Maya on Thursday 7 January 2027, 12:00

    Day        Allowance  Limit  Used  Usual  Bonus  Carried  Over  Usual left  For weekend
    Mon 4 Jan  screen        60     0      0      0        0     0          60            0
    Tue 5 Jan  screen        60     0      0      0        0     0          60            0
    Wed 6 Jan  screen        60    95     60     35        0     0           0            0
    Thu 7 Jan  screen        60     0      0      0        0     0          60            0

    Mon 4 Jan: spent 0 of 10 bonus minutes for video
    Mon 4 Jan: spent 0 of 25 bonus minutes for screen
    Tue 5 Jan: spent 0 of 10 bonus minutes for video, kept from Mon 4 Jan
    Tue 5 Jan: spent 0 of 15 bonus minutes for video
    Tue 5 Jan: spent 0 of 25 bonus minutes for screen, kept from Mon 4 Jan
    Wed 6 Jan: spent 20 of 20 bonus minutes for screen
    Wed 6 Jan: spent 10 of 10 bonus minutes for video, kept from Mon 4 Jan
    Wed 6 Jan: spent 5 of 15 bonus minutes for video, kept from Tue 5 Jan
    Wed 6 Jan: spent 0 of 25 bonus minutes for screen, kept from Mon 4 Jan
    Thu 7 Jan: spent 0 of 10 bonus minutes for video, kept from Tue 5 Jan
    Thu 7 Jan: spent 0 of 25 bonus minutes for screen, kept from Mon 4 Jan

    """
  family = SmallFamily { ..rewarded, allowances: [allowance("screen", 60, 90)], bonuses }
  log = header + "Maya,tablet,video,,2027-01-06 16:00,2027-01-06 17:35\n"
  with_files(family.rules(), log, () => {
    expect run_command("rules log Maya --week --at 2027-01-07T12:00") == CommandResult { stdout }
  })
}

test "kept minutes aren't carried minutes, and outlast a pause" with scenarios {
  games = `
    {"activity": "games", "school_day": 30, "day_off": 30, "carry": {"per_day": 5, "per_week": 20}}
    `
  bonus = `{"date": "2027-01-07", "activity": "games", "minutes": 40, "keep": true}`
  stdout = """
    Maya on Sunday 10 January 2027, 12:00

    Day         Allowance  Limit  Used  Usual  Bonus  Carried  Over  Usual left  For weekend
    Mon 4 Jan   games         30     0      0      0        0     0          30            5
    Tue 5 Jan   games         30     0      0      0        0     0          30           10
    Wed 6 Jan   games         30     0      0      0        0     0          30           15
    Thu 7 Jan   games         30     0      0      0        0     0          30           20
    Fri 8 Jan   games         30     0      0      0        0     0          30           20
    Sat 9 Jan   games         30    75     30     40        5     0           0           15
    Sun 10 Jan  games         30     0      0      0        0     0          30           15

    Thu 7 Jan: spent 0 of 40 bonus minutes for games
    Fri 8 Jan: spent 0 of 40 bonus minutes for games, kept from Thu 7 Jan
    Sat 9 Jan: spent 40 of 40 bonus minutes for games, kept from Thu 7 Jan

    """
  family = SmallFamily {
    ..rewarded,
    allowances: [games],
    bonuses: [bonus],
    pauses: [pause("games", "08 07:00", "09 07:00")],
  }

  log = header + "Maya,tablet,games,,2027-01-09 10:00,2027-01-09 11:15\n"
  with_files(family.rules(), log, () => {
    expect run_command("rules log Maya --week --at 2027-01-10T12:00") == CommandResult { stdout }
  })
}

test "--week names a parent's word only on its own date" with scenarios {
  rows = """
    Maya,tablet,games,,2027-01-06 20:30,2027-01-06 20:40
    Maya,tablet,games,,2027-01-07 20:30,2027-01-07 20:35
    """
  notes = """
    Wed 6 Jan: spent 10 of 30 bonus minutes for games, which Dad allowed past bedtime
    Thu 7 Jan: spent 0 of 20 bonus minutes for games, kept from Wed 6 Jan
    Thu 7 Jan: 5 min at bedtime without permission
    """
  family = SmallFamily {
    ..rewarded,
    bonuses: [washing_up.replace("}", `, "past_bedtime_by": "Dad"}`)],
  }

  with_files(family.rules(), header + rows, () => {
    expect run_command("rules log Maya --week --at 2027-01-07T22:00").stdout
      .ends_with("\n\n{notes}\n")
  })
}

test "keep is true or false" with scenarios {
  value = each(`"sunday"`, `"true"`, "1", "null")
  reason = if value == "null" { "is null" } else { "must be true or false" }
  family = SmallFamily { ..rewarded, bonuses: [washing_up.replace("true", value)] }
  with_files(family.rules(), () => {
    expect run_command("rules log Maya games --at 2027-01-07T16:00")
      == refusal(`in the rules: "children[0].bonuses[0].keep": ` + reason)
  })
}
