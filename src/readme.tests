// The library example from README.md, as it's written there.
import time
import ./example { example_rules, example_usage }
import ./family { Family }
import ./standing { Outlook, Standing }
import ./usage

fn may_maya_play(rules_json: [u8], log_csv: Str, now: Moment) -> Outlook {
  family = Family.read(rules_json)
  spans = usage.read_csv(family, log_csv)
  Standing(family, "Maya", spans, now).outlook(family.use("games"))
}

test "the README's example" {
  now = time.parse("2027-01-07T16:30:00Z") else panic("that's a time")
  expect may_maya_play(example_rules, example_usage.utf8_lossy(), now)
      is :allowed(:time_left, some(stop))
    and stop.minutes_left == 10
}
