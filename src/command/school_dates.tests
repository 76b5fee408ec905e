// The notice that a child's school dates have run out.
import server/scenarios { CommandResult, run_command, write_file }
import ../fixtures { SmallFamily, allowance, header, rules_with, spring_term }
import ../main { answer, with_files }

test "Maya is told that her school dates have ended, after what's still on" with scenarios {
  autumn_term = `{"first": "2026-09-03", "last": "2026-12-18"}`
  stdout = """
    Maya on Tuesday 20 April 2027, 10:00

    games  yes  90 min, until 11:30, when the games allowance is used up

    Still on: video. Each time above assumes that nothing else is on.

    School dates ended on 25 March 2027. Every later day counts as a day off.

    """
  rules = rules_with(spring_term, "{spring_term}, {autumn_term}")
  log = header + "Maya,tv,video,,2027-04-20 09:30,\n"
  with_files(rules, log, () => {
    expect run_command("rules log Maya games --at 2027-04-20T10:00") == CommandResult { stdout }
    expect answer("Maya games --at 2027-03-26T03:59") == "games  no  it's bedtime; back at 08:00"
  })
}

test "--week says that school dates have ended, and a family call doesn't" with scenarios {
  stdout = """
    Maya on Monday 19 April 2027, 10:00

    Day         Allowance  Limit  Used  Usual  Bonus  Carried  Over  Usual left  For weekend
    Mon 19 Apr  screen       180     0      0      0        0     0         180           20
    Mon 19 Apr  fun          150     0      0      0        0     0         150           20
    Mon 19 Apr  games         90     0      0      0        0     0          90           10

    School dates ended on 25 March 2027. Every later day counts as a day off.

    """
  with_files(log: header, () => {
    expect run_command("rules log Maya --week --at 2027-04-19T10:00") == CommandResult { stdout }

    write_file("rules", rules_with(`"Grandma"`, `"Nana O'Neil"`))
    write_file("log", "")
    expect answer(`Maya calls --called "Nana O’Neil" --at 2027-04-20T23:00`)
      == "family calls  yes  always allowed, and never counted"
  })
}

type DayInMay = Int where 2 <= it <= 20
type Hour = Int where 0 <= it <= 23

fn ranges_in_may(ranges: [(DayInMay, DayInMay)]) -> List<Text> {
  ranges.map(((one, other)) => {
    (first, last) = (min(one, other).zero_pad(2), max(one, other).zero_pad(2))
    "\{\"first\": \"2027-05-{first}\", \"last\": \"2027-05-{last}\"}"
  })
}

test "once school dates have run out, every answer about minutes says so, and no other does" (
  terms: List<(DayInMay, DayInMay)>,
  holidays: List<(DayInMay, DayInMay)>,
  day_starts: Hour,
  hour: Hour,
  is_on: Bool,
) with scenarios {
  set_time_limit(120s)
  last = terms.map(((one, other)) => max(one, other)).max() else 2
  notice = "\nSchool dates ended on {last} May 2027. Every later day counts as a day off.\n"
  next_year: Text = `{"first": "2028-02-01", "last": "2028-04-13"}`
  family = SmallFamily {
    time_zone: "Pacific/Auckland",
    day_starts: "{day_starts.zero_pad(2)}:00",
    allowances: [allowance("screen", 30, 60)],
    terms: ranges_in_may(terms),
    holidays: ranges_in_may(holidays),
  }

  with_files(() => {
    for date in [last - 1, last, last + 1, last + 2, 31] {
      at = "2027-05-{date.zero_pad(2)}T{hour.zero_pad(2)}:00"
      family_day = date - Int(hour < day_starts) + Int(day_starts >= 18)
      write_file("log", header + if is_on { "Maya,tv,screen,,{at}," } else { "" })
      for question in ["", "screen", "calls --called Sam", "--week", "calls --called Mum"] {
        is_due = not terms.is_empty() and family_day > last and not question.ends_with("Mum")
        command = "rules log Maya {question} --at {at}"

        // The rest of the answer is as it would be if another term were listed, far ahead.
        write_file("rules", SmallFamily { ..family, terms: family.terms + [next_year] }.rules())
        stdout = run_command(command).stdout + if is_due { notice } else { "" }
        write_file("rules", family.rules())
        expect run_command(command) == CommandResult { stdout }
        expect stdout.count("School dates") == Int(is_due)
      }
    }
  })
}
