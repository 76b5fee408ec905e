import ./fixtures { example_family, family_with, header }
import ./family { Family }
import ./mistake { Mistake }
import ./question { ask }
import ./wall_clock { Change, WallClock }
import ./written_rules { ChildRules, Rules }

fn answer_at(clock: WallClock, minute: Int) -> Answer {
  family =
    Family.new(Rules { time_zone: clock.change.zone, children: [ChildRules { name: "Ada" }] })
  ask(family, "Ada", [], clock.moment(minute), () => "")
}

// No two of the minutes around a change are told in the same words, or put on its wrong side.
fn check_wording(clock: WallClock, words_for: fn(Int) -> Text) {
  var told = Set<Text>()
  for minute in clock.changes_at() - 1500..clock.changes_at() + 1500 by 30 {
    words = words_for(minute)
    expect told.add(words)
    expect not words.contains(if minute < clock.changes_at() { "after" } else { "before" })
  }
}

test "a time of ending or resuming names just one minute, however the clocks change" {
  clock = WallClock(each(Change.all), 0)
  answer = answer_at(clock, clock.changes_at() + each(-1500, -1, 0))
  check_wording(clock, minute => when(answer, clock.moment(minute)))
}

test "the heading names just one minute, however the clocks change" {
  clock = WallClock(each(Change.all), 0)
  check_wording(clock, minute => answers(answer_at(clock, minute)))
}

fn row_names(family: Family) -> List<Text> {
  table = answers(ask(family, "Maya", family.uses(), Moment.epoch(), () => header))
  table.lines()[2..].map(line => unicode.name_key(line.cut_text("  ").0))
}

// A child couldn't tell which of two rows with one name to believe.
test "an activity can't take the name of another row, built in or not" {
  name = each(row_names(example_family()))
  written = each(name, name.upper_ascii(), "{name} ")
  family = family_with(
    `{"name": "fun"}`,
    `{"name": "fun"}, {"name": "` + written + `"}`,
  ) catch Mistake(_) {
    return
  }

  expect row_names(family).count(row => row == name) == 1
}
