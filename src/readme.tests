// The library example from README.md, in this project. test/copy.sh tries it in another.
import time
import ./fixtures { example_rules, example_usage }
import ./family { Family }
import ./question { Answer, ask }

fn may_maya_play(rules_json: [u8], log_csv: Str, now: Moment) -> Answer {
  family = Family.read(rules_json)
  games = family.use(family.child("Maya"), "games")
  ask(family, "Maya", [games], now, () => log_csv)
}

test "the README's example" {
  now = time.parse("2027-01-07T16:30:00Z") else panic("that's a time")
  expect may_maya_play(example_rules, example_usage.utf8_lossy(), now).outlooks
      is [(_, :allowed(:time_left, some(stop)))]
    and stop.minutes_left == 10
}
