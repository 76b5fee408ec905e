import ./family { Family }
import ./wall_clock { Change, WallClock }
import ./written_rules { ChildRules, Rules }

fn standing_at(clock: WallClock, minute: Int) -> Standing {
  family =
    Family.new(Rules { time_zone: clock.change.zone, children: [ChildRules { name: "Ada" }] })
  Standing(family, "Ada", [], clock.moment(minute))
}

// No two of the minutes around a change are told in the same words, or put on its wrong side.
fn check_wording(clock: WallClock, words_for: fn(Int) -> Text) {
  var told = Set<Text>()
  for minute in clock.changes_at() - 1500..clock.changes_at() + 1500 by 30 {
    words = words_for(minute)
    expect told.add(words)
    expect not words.contains(if minute < clock.changes_at() { "after" } else { "before" })
  }
}

test "a time of ending or resuming names just one minute, however the clocks change" {
  clock = WallClock(each(Change.all), 0)
  standing = standing_at(clock, clock.changes_at() + each(-1500, -1, 0))
  check_wording(clock, minute => when(standing, clock.moment(minute)))
}

test "the heading names just one minute, however the clocks change" {
  clock = WallClock(each(Change.all), 0)
  check_wording(clock, minute => heading(standing_at(clock, minute)))
}
