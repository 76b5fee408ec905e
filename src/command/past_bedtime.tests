// A bonus with a parent's word: which night it covers, and when it's spent.
import server/scenarios { CommandResult, run_command }
import ../fixtures { SmallFamily, allowance, header, rules_with }
import ../main { answer, refusal, with_files }

// Maya has a daily total and bedtimes, and Dad lets her watch video past bedtime on Friday the 8th.
const late_film = SmallFamily {
  allowances: [allowance("screen", 120, 180)],
  bedtime: `{"from": "21:30", "until": "08:00"}`,
  school_night_bedtime: `{"from": "20:30", "until": "07:00"}`,
  bonuses: [`{"date": "2027-01-08", "activity": "video", "minutes": 45, "past_bedtime_by": "Dad"}`],
}

fn video_on_friday(start: Str, end: Str) -> Text {
  header + "Maya,tv,video,,2027-01-08 {start},2027-01-08 {end}\n"
}

test "Friday's late film doesn't cover what remains of Thursday night" with scenarios {
  with_files(late_film.rules(), header, () => {
    expect answer("Maya video --at 2027-01-07T21:00")
      == "video  no  it's bedtime on a school night; back at 07:00 on Fri 8 Jan"
    expect answer("Maya video --at 2027-01-08T04:00")
      == "video  no  it's bedtime on a school night; back at 07:00"
  })
}

test "a late film doesn't cover the night before when the day starts at midnight" with scenarios {
  family = SmallFamily { ..late_film, day_starts: "00:00" }
  with_files(family.rules(), header, () => {
    expect answer("Maya video --at 2027-01-08T00:00")
      == "video  no  it's bedtime on a school night; back at 07:00"
  })
}

test "dates keep their meaning when the day starts in the evening" with scenarios {
  family = SmallFamily { ..late_film, day_starts: "22:00" }
  with_files(family.rules(), header, () => {
    expect answer("Maya video --at 2027-01-08T21:35")
      == "video  yes  25 min, until 22:00, when it's bedtime (Dad allowed a bonus past bedtime)"
    expect answer("Maya video --at 2027-01-08T21:40")
      == "video  yes  20 min, until 22:00, when it's bedtime (Dad allowed a bonus past bedtime)"
    expect answer("Maya video --at 2027-01-09T21:35")
      == "video  no  it's bedtime; back at 08:00 on Sun 10 Jan"
    expect answer("Maya video --at 2027-01-10T21:00")
      == "video  no  it's bedtime on a school night; back at 07:00 on Mon 11 Jan"
    expect answer("Maya video --at 2027-01-11T16:00")
      == "video  yes  120 min, until 18:00, when the screen allowance is used up"
  })
}

test "a late film ends with the family's day, and the next date's doesn't take over"
    with scenarios {
  saturday = `{"date": "2027-01-09", "activity": "video", "minutes": 60, "past_bedtime_by": "Mum"}`
  family = SmallFamily { ..late_film, bonuses: late_film.bonuses + [saturday] }
  with_files(family.rules(), header, () => {
    expect answer("Maya video --at 2027-01-09T03:40")
      == "video  yes  20 min, until 04:00, when it's bedtime (Dad allowed a bonus past bedtime)"
  })
}

test "early use leaves the late film's minutes for the evening" with scenarios {
  with_files(late_film.rules(), video_on_friday("06:00", "06:30"), () => {
    expect answer("Maya video --at 2027-01-08T21:30")
      == "video  yes  45 min, until 22:15, when it's bedtime (Dad allowed a bonus past bedtime)"
  })
}

test "early use is reported, and the bonus pays only when nothing else is left" with scenarios {
  until_friday = """
    Maya on Friday 8 January 2027, 12:00

    Day        Allowance  Limit  Used  Usual  Bonus  Carried  Over  Usual left  For weekend
    Mon 4 Jan  screen       120     0      0      0        0     0         120            0
    Tue 5 Jan  screen       120     0      0      0        0     0         120            0
    Wed 6 Jan  screen       120     0      0      0        0     0         120            0
    Thu 7 Jan  screen       120     0      0      0        0     0         120            0

    """
  within_allowance = """
    Fri 8 Jan  screen       120    30     30      0        0     0          90            0

    Fri 8 Jan: spent 0 of 45 bonus minutes for video, which Dad allowed past bedtime
    Fri 8 Jan: 30 min at bedtime without permission

    """
  beyond_allowance = """
    Fri 8 Jan  screen       120   130    120     10        0     0           0            0

    Fri 8 Jan: spent 10 of 45 bonus minutes for video, which Dad allowed past bedtime
    Fri 8 Jan: 130 min at bedtime without permission

    """
  (start, end, friday) =
    each(("06:00", "06:30", within_allowance), ("04:30", "06:40", beyond_allowance))
  with_files(late_film.rules(), video_on_friday(start, end), () => {
    expect run_command("rules log Maya --week --at 2027-01-08T12:00")
      == CommandResult { stdout: until_friday + friday }
  })
}

test "a child who signs their own late night gets no answer" with scenarios {
  rules = rules_with(`by": "Dad"`, `by": "Maya"`)
  with_files(rules, () => {
    expect run_command("rules log Maya")
      == refusal(`in the rules: "Maya" isn't a parent, so can't override bedtime`)
  })
}

test "a relative can't allow a late night" with scenarios {
  with_files(rules_with(`by": "Dad"`, `by": "Grandma"`), header, () => {
    expect run_command("rules log Maya video --at 2027-01-08T21:40")
      == refusal(`in the rules: "Grandma" isn't a parent, so can't override bedtime`)
  })
}
