import ./fixtures { example_family, header }
import ./usage_log { read_csv }

// Shows what Maya did in the five minutes from 16:00.
fn merged(rows: Str) -> List<Text> {
  family = example_family()
  now = family.calendar.read("2027-01-07 16:00")
  spans = read_csv(family, "Maya", header + rows, now)
  merge(spans, "Maya", minute_of(now), minute_of(now) + 5).map(uses => uses.map(name_of).join("+"))
}

fn name_of(use: Use) -> Text {
  if use is :activity(activity) { activity.name } else { "family" }
}

test "spans from several devices merge, in any order" {
  rows = """
    Maya,tv,video,,2027-01-07 16:02,2027-01-07 16:04
    maya,phone,games,,2027-01-07 15:00,2027-01-07 16:02
    Maya,tablet,Games,,2027-01-07T11:01-05:00,2027-01-07T16:03Z
    Leo,tablet,video,,2027-01-07 16:00,2027-01-07 16:05
    """
  expect merged(rows) == ["games", "games", "games+video", "video", ""]
}

test "a span with no end is still going on" {
  expect merged("Maya,phone,calls,Grandma,2027-01-07 16:03,") == ["", "", "", "family", "family"]
}

test "a minute counts if any of it is used" {
  rows = """
    Maya,phone,games,,2027-01-07 16:00:50,2027-01-07 16:01:10
    Maya,phone,games,,2027-01-07 16:01:20,2027-01-07 16:02:00
    Maya,phone,video,,2027-01-07 16:03:30,2027-01-07 16:03:30
    """
  expect merged(rows) == ["games", "games", "", "", ""]
}
