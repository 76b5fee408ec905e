import ./account { Allowance }
import ./fixtures {
  example_family, family_banning, family_with, family_with_no_minutes, header, pause, rules_banning,
}
import ./timetable { DateRange, School }
import ./usage { Entry }
import ./usage_log { read_csv }
import ./wall_clock { Change, WallClock }
import ./written_rules { BedtimeRule, BonusRule, ChildRules, Rules }

// Times are in January 2027, when the 4th is a Monday, and London is on UTC.
fn january(text: Str) -> Moment {
  time.parse("2027-01-{text.replace(" ", "T")}:00Z") else panic("that's a time")
}

// Each of Maya's spans is an activity, its start and its minutes.
fn ask(
  activity: Str,
  now: Str,
  done: [(Str, Str, Int)] = [],
  family: Family = example_family(),
) -> Outlook {
  spans = done.map(((name, start, minutes)) => {
    end = january(start) + 1m * minutes
    entry = Entry { child: "Maya", activity: name, start: january(start), end }
    Span.of(family, entry) else panic("that's a span")
  })

  Standing(family, "Maya", spans, january(now)).outlook(family.use(family.child("Maya"), activity))
}

fn until(end: Str, minutes_left: Int, reason: Refusal, grounds: Grounds = :time_left) -> Outlook {
  :allowed(grounds, Stop { at: january(end), minutes_left, reason })
}

test "an activity ends when its tightest allowance does" {
  expect ask("games", "04 16:00") == until("04 16:45", 45, :used_up("games"))
  expect ask("games", "04 16:00", [("video", "04 08:00", 70)])
    == until("04 16:20", 20, :used_up("fun"))
}

test "overlapping devices count once toward the total" {
  done = [("video", "04 08:00", 60), ("games", "04 08:30", 40), ("calls", "04 08:00", 70)]
  expect ask("calls", "04 16:00", done) == until("04 16:50", 50, :used_up("screen"))
}

test "bedtime is earlier on a school night" {
  expect ask("games", "04 20:15") == until("04 20:30", 15, :bedtime(:school_night))
  expect ask("games", "08 21:15") == until("08 21:30", 15, :bedtime(:other_night))
  expect ask("games", "04 20:30") == :refused(:bedtime(:school_night), january("05 07:00"))
}

test "free hours stretch an activity, and can bring it back" {
  expect ask("homework", "04 15:30") == until("04 19:30", 240, :used_up("screen"))
  expect ask("homework", "04 16:00") == until("04 20:00", 240, :used_up("screen"), :free_hours)
  expect ask("homework", "04 15:00", [("calls", "04 08:00", 120)])
    == :refused(:used_up("screen"), january("04 16:00"))
}

test "a bonus counts on its own day, and not past bedtime" {
  expect ask("games", "07 16:00") == until("07 17:00", 60, :used_up("games"))
  expect ask("games", "07 20:30") == :refused(:bedtime(:school_night), january("08 07:00"))
}

test "a parent can let a bonus run past bedtime" {
  expect ask("video", "08 21:00") == until("08 22:15", 75, :bedtime(:other_night))
  expect ask("video", "08 21:40")
    == until("08 22:25", 45, :bedtime(:other_night), :past_bedtime("Dad"))
}

test "a bonus that's good past bedtime works in the daytime too" {
  expect ask("video", "08 07:00") == until("08 09:15", 135, :used_up("fun"))
}

test "the week's leftovers are spent once, and are gone by Monday" {
  expect ask("games", "09 12:00") == until("09 14:00", 120, :used_up("games"))
  expect ask("games", "10 12:00", [("games", "09 12:00", 110)])
    == until("10 13:40", 100, :used_up("games"))
  expect ask("games", "11 12:00") == until("11 12:45", 45, :used_up("games"))
}

test "only what was left on weekdays is carried" {
  done =
    ["04 08:00", "05 08:00", "06 08:00", "07 08:00", "08 08:00"].map(start => ("games", start, 44))
  expect ask("games", "09 12:00", done) == until("09 13:35", 95, :used_up("games"))
}

test "use after the moment asked about is left out" {
  expect ask("games", "04 16:00", [("games", "04 15:50", 200)])
    == until("04 16:35", 35, :used_up("games"))
}

test "a forecast runs on into a new day and a new week" {
  family = Family.read(`
    {"time_zone": "UTC", "children": [{"name": "Maya", "allowances": [{"activity": "screen",
      "school_day": 60, "day_off": 60, "carry": {"per_day": 60, "per_week": 300}}]}]}
    `)
  expect ask("screen", "11 03:30", [], family) == until("11 05:00", 90, :used_up("screen"))
}

test "an answer may not change within a week" {
  free = Family.read(`{"time_zone": "UTC", "children": [{"name": "Maya"}]}`)
  expect ask("screen", "04 16:00", [], free) == :allowed(:time_left, none)

  banned = family_with(`45, "day_off": 90`, `0, "day_off": 0`)
  expect ask("games", "11 16:00", [], banned) == :refused(:used_up("games"), none)
}

test "the minutes left are real minutes when the clocks go back" {
  family = family_with(`"21:30"`, `"02:30"`)
  standing = Standing(family, "Maya", [], family.calendar.read("2027-10-31 00:00"))
  expect standing.outlook(family.use(family.child("Maya"), "calls"))
    is :allowed(_, some(Stop { minutes_left: 210, reason: :bedtime(:other_night), .. }))
}

test "a family call goes on all night and costs nothing" {
  family = example_family()
  log = header + "Maya,phone,calls,Mum,2027-01-04 05:00,\n"
  spans = read_csv(family, "Maya", log, january("04 23:00"))
  standing = Standing(family, "Maya", spans, january("04 23:00"))
  expect standing.outlook(:family_call) == :allowed(:family_call, none)
  expect standing.ledger == Standing(family, "Maya", [], january("04 23:00")).ledger
}

type MinuteOfDay = Int where 0 <= it < minutes_per_day
type DayNumber = Int where 0 <= it <= 11  // Day 0 is a Monday.

// A night begins on one of the family's days, and ends on the next. Both count from the day's
// start.
data Sleep { begins: Int, ends: Int }

// Any bedtime that a family may have. It can begin or end just as the day turns.
fn sleep_between(one: MinuteOfDay, other: MinuteOfDay) -> Sleep {
  Sleep { begins: max(one, other) + 1, ends: min(one, other) }
}

data Gift { day: DayNumber, minutes: u16, is_late: Bool, keep: Bool = false }

fn check_words(clock: WallClock, school_night: Sleep, other_night: Sleep, gifts: [Gift]) {
  bedtimes = [school_night, other_night].map(sleep => BedtimeRule {
    from: clock.time(sleep.begins),
    until: clock.time(sleep.ends),
  })

  maya = ChildRules {
    name: "Maya",
    school: School { terms: [DateRange { first: clock.date(0), last: clock.date(30) }] },
    school_night_bedtime: bedtimes[0],
    bedtime: bedtimes[1],
    bonuses: gifts.map(gift => BonusRule {
      date: clock.date(gift.day),
      minutes: gift.minutes,
      past_bedtime_by: if gift.is_late { "Dad" } else { none },
      keep: gift.keep,
    }),
  }

  family = Family.new(Rules {
    time_zone: clock.change.zone,
    day_starts: clock.time(0),
    parents: ["Dad"],
    children: [maya],
  })

  // Maya has no allowances and spends nothing, so only bedtime can stop her.
  screen = family.use(family.child("Maya"), "screen")
  var standing = Standing(family, "Maya", [], clock.moment(0))
  for reading in clock.readings(13) {
    today = reading / minutes_per_day
    var is_allowed = true
    for night in today - 1..=today {
      sleep = if (night + 1) % 7 <= 4 { school_night } else { other_night }
      day_ends = (night + 1) * minutes_per_day
      if not day_ends - minutes_per_day + sleep.begins <= reading < day_ends + sleep.ends {
        continue
      }

      has_word = gifts.any(gift => gift.day == night and gift.is_late and gift.minutes > 0)
      if not (has_word and reading < day_ends) { is_allowed = false }
    }

    expect (standing.verdict(screen) is :allowed(_)) == is_allowed
    standing.pass_minute([])
  }
}

test "a parent's word covers its own night until the day ends, and no other" (
  change: Change,
  lead: MinuteOfDay,
  school_times: (MinuteOfDay, MinuteOfDay),
  other_times: (MinuteOfDay, MinuteOfDay),
  gifts: List<Gift>,
) {
  school_night = sleep_between(school_times.0, school_times.1)
  other_night = sleep_between(other_times.0, other_times.1)
  check_words(WallClock(change, lead), school_night, other_night, gifts)
}

test "a parent's word holds when the clocks change at bedtime, at waking or as the day turns" {
  set_time_limit(120s)
  sleep = Sleep { begins: 17 * 60, ends: 3 * 60 }
  for change in Change.all {
    for edge in [0, sleep.begins, sleep.ends] {
      for gap in [-60, -10, 0, 10, 60] {
        // Every other night has a word, so each is tried with one and without.
        for first in 0..2 {
          gifts = List.filled_by(6, at => Gift { day: first + 2 * at, minutes: 1, is_late: true })
          check_words(WallClock(change, edge + gap), sleep, sleep, gifts)
        }
      }
    }
  }
}

// These count minutes from midnight.
type Evening = Int where 18 * 60 <= it < 24 * 60
type Morning = Int where 0 <= it < 12 * 60

data Curfew { from: Evening, until: Morning }

fn time_at(minute: Int) -> time.TimeOfDay { time.time_of_day(Moment.epoch() + 1m * minute) }

fn Curfew.rule(self) -> BedtimeRule { BedtimeRule { from: time_at(@from), until: time_at(@until) } }

// This knows only the calendar on the wall, and nothing of how the family's days are named.
test "rules fall on their calendar dates, wherever in the night the day starts" (
  school_night: Curfew,
  other_night: Curfew,
  lag: MinuteOfDay,
  word_day: DayNumber,
) {
  all_asleep = max(school_night.from, other_night.from)
  first_awake = minutes_per_day + min(school_night.until, other_night.until)
  day_starts = all_asleep + lag % (first_awake - all_asleep + 1)
  monday = january("04 00:00")
  maya = ChildRules {
    name: "Maya",
    allowances: [Allowance { activity: "screen", school_day: 1, day_off: 2 }],
    school: School {
      terms: [DateRange { first: time.date(monday), last: time.date(monday + 720h) }],
    },
    school_night_bedtime: school_night.rule(),
    bedtime: other_night.rule(),
    bonuses: [
      BonusRule { date: time.date(monday + 24h * word_day), minutes: 1, past_bedtime_by: "Dad" },
    ],
  }

  family = Family.new(Rules {
    time_zone: "UTC",
    day_starts: time_at(day_starts),
    parents: ["Dad"],
    children: [maya],
  })

  screen = family.use(family.child("Maya"), "screen")
  var standing = Standing(family, "Maya", [], monday)
  for today in 0..13 {
    is_school_day = today % 7 < 5
    last_night = if is_school_day { school_night } else { other_night }
    tonight = if (today + 1) % 7 < 5 { school_night } else { other_night }
    for minute in 0..minutes_per_day {
      is_allowed = standing.verdict(screen) is :allowed(_)
      if minute < last_night.until {
        expect is_allowed == (word_day == today - 1 and minutes_per_day + minute < day_starts)
      } else if minute >= tonight.from {
        expect is_allowed == (word_day == today and minute < day_starts)
      } else {
        expect is_allowed
          and standing.ledger.accounts[0].usual() == if is_school_day { 1 } else { 2 }
      }

      standing.pass_minute([])
    }
  }
}

test "free hours with no times last the whole day, but don't beat bedtime" {
  family = family_with(`, "from": "09:00", "until": "10:00"`, "")
  expect ask("video", "09 07:59", [], family)
    == :refused(:bedtime(:other_night), january("09 08:00"))
  expect ask("video", "09 08:00", [], family)
    == until("09 21:30", 810, :bedtime(:other_night), :free_hours)
}

test "the first and last days that can be asked about have a week behind and ahead" {
  family = family_with("Europe/London", each("UTC", "Pacific/Kiritimati", "America/Adak"))
  now = family.calendar.read(each("0001-01-01 00:01", "9998-12-31 23:59"))
  standing = Standing(family, "Maya", [], now)
  expect standing.outlook(:family_call) == :allowed(:family_call, none)
  expect standing.outlook(family.use(family.child("Maya"), "games"))
    is :refused(:bedtime(:other_night), some(_))
}

// Kiritimati's offset was then -10:29:20, so its midnight fell 20 seconds into a minute.
test "the first midnight can be asked about only if its minute begins in the year 1" {
  utc = family_with("Europe/London", "UTC")
  expect Standing(utc, "Maya", [], utc.calendar.read("0001-01-01 00:00"))
      .outlook(utc.use(utc.child("Maya"), "games"))
    is :refused(:bedtime(:other_night), some(_))

  island = family_with("Europe/London", "Pacific/Kiritimati")
  expect Standing(island, "Maya", [], island.calendar.read("0001-01-01 00:00")) fails :out_of_range
}

test "the first and last days can be asked about when the day starts in the evening" {
  family =
    Family.read(`{"time_zone": "UTC", "day_starts": "18:00", "children": [{"name": "Maya"}]}`)
  now = family.calendar.read(each("0001-01-01 00:00", "9998-12-31 23:59"))
  expect Standing(family, "Maya", [], now).outlook(family.use(family.child("Maya"), "screen"))
    == :allowed(:time_left, none)
}

test "the earliest moment that there is gets a refusal" {
  earliest = Moment.epoch() - Duration.from_ms(Int.max_value())
  expect Standing(example_family(), "Maya", [], earliest) fails :out_of_range
}

test "the largest numbers of minutes don't overflow" {
  family = Family.read(
    `
      {"time_zone": "UTC", "children": [{"name": "Maya", "allowances": [{"activity": "screen",
        "school_day": MOST, "day_off": MOST, "carry": {"per_day": MOST, "per_week": MOST}}],
        "bonuses": [{"date": "2027-01-09", "minutes": MOST}]}]}
      `.replace("MOST", "{Int.max_value()}")
  )
  expect ask("screen", "09 12:00", [("screen", "08 12:00", 2000)], family)
    == :allowed(:time_left, none)
}

test "a row that was never ended counts for the rest of its day, and on no other" (
  change: Change,
  lead: MinuteOfDay,
  start_day: DayNumber,
  start_time: MinuteOfDay,
) {
  clock = WallClock(change, lead)
  family = family_with_no_minutes(clock)
  start = start_day * minutes_per_day + start_time
  log = header + "Maya,tv,screen,,{clock.moment(start)},\n"
  spans = read_csv(family, "Maya", log, clock.moment(0))
  days = clock.readings(23).map(reading => reading / minutes_per_day)
  rest_of_day = days[start..].count(day => day == days[start])
  for week in 0..3 {
    now = days.partition_point(day => day < (week + 1) * 7) - 1
    for record in Standing(family, "Maya", spans, clock.moment(now)).week() {
      is_its_day = record.date == clock.date(days[start])
      expect record.ledger.accounts[0].drawn.total()
        == if is_its_day { min(rest_of_day, now - start) } else { 0 }
    }
  }
}

test "a row with no end is counted as any other at the ends of the calendar" {
  family = example_family()
  (start, now, minutes) = each(
    ("0000-01-01 00:00", "0001-01-01 00:30", 0),
    ("0000-12-31 23:00", "0001-01-01 00:30", 90),
    ("9998-12-31 23:00", "9998-12-31 23:59", 59),
    ("9999-12-31 23:59", "9998-12-31 23:59", 0),
  )
  entry = Entry { child: "Leo", activity: "video", start: family.calendar.read(start) }
  span = Span.of(family, entry) else panic("that's a span")
  standing = Standing(family, "Leo", [span], family.calendar.read(now))
  expect standing.ledger.accounts[0].drawn.total() == minutes
}

test "off hours include their start and not their end" {
  family = family_banning(off_hours: [
    `{"name": "tea", "on": ["monday"], "from": "17:00", "until": "17:30"}`,
  ])
  expect ask("games", "04 16:59", [], family) == until("04 17:00", 1, :off_hours("tea"))
  expect ask("games", each("04 17:00", "04 17:29"), [], family)
    == :refused(:off_hours("tea"), january("04 17:30"))
  expect ask("games", "05 17:00", [], family) == until("05 17:45", 45, :used_up("games"))
}

// Maya has free hours, a bonus, a parent's word and carried minutes.
const well_provided: List<(Text, Text)> = [
  ("homework", "04 16:30"),
  ("games", "07 16:00"),
  ("video", "08 21:40"),
  ("games", "09 12:00"),
]

test "no minutes of any kind get past off hours" {
  family = family_banning(off_hours: [`{"name": "Lent", "on": ["school_days", "days_off"]}`])
  (activity, now) = each(well_provided)
  expect ask(activity, now, [], family) == :refused(:off_hours("Lent"), none)
  expect ask(activity, "07 21:00", [], family) == :refused(:bedtime(:school_night), none)
}

test "an exception is for its own off hours, and the first that cover are named" {
  family = family_banning(off_hours: [
    `{"name": "chores", "except": ["FUN"], "on": ["monday"], "from": "10:30", "until": "11:00"}`,
    `{"name": "art", "activity": "fun", "except": ["video"], "on": ["monday"], "until": "12:00"}`,
    `{"name": "band", "except": ["video"], "on": ["2027-01-04"], "from": "10:00", "until": "13:00"}`,
  ])
  (activity, name) =
    each(("screen", "chores"), ("calls", "chores"), ("fun", "art"), ("games", "art"))
  expect ask(activity, "04 10:45", [], family) == :refused(:off_hours(name), january("04 13:00"))
  expect ask("video", "04 10:45", [], family) == until("04 12:15", 90, :used_up("fun"))
}

test "use in off hours is never free" {
  family = family_banning(off_hours: [
    `{"name": "tea", "on": ["monday"], "from": "17:00", "until": "17:30"}`,
  ])
  expect ask("calls", "04 18:00", [("homework", "04 16:00", 120)], family)
    == until("04 19:30", 90, :used_up("screen"))
}

test "a pause includes its start and not its end, and may cross a week" {
  family = family_banning(pauses: [pause("FUN", "06 17:00", "12 16:00", "mum")])
  expect ask("games", "06 16:59", [], family) == until("06 17:00", 1, :paused("Mum", "fun"))
  expect ask("games", each("06 17:00", "11 04:00", "12 15:59"), [], family)
    == :refused(:paused("Mum", "fun"), january("12 16:00"))
  expect ask("screen", "06 17:00", [], family) == until("06 19:00", 120, :used_up("screen"))
}

test "no minutes of any kind get past a pause" {
  family = family_banning(pauses: [pause("screen", "01 00:00", "31 00:00")])
  (activity, now) = each(well_provided)
  expect ask(activity, now, [], family) == :refused(:paused("Mum", "screen"), none)
}

test "the first pause that's listed is named, whichever began first" {
  family = family_banning(pauses: [
    pause("games", "04 11:00", "04 12:00", "Dad"),
    pause("fun", "04 10:00", "04 13:00"),
  ])
  expect ask("games", "04 11:30", [], family)
    == :refused(:paused("Dad", "games"), january("04 13:00"))
  expect ask("video", "04 11:30", [], family)
    == :refused(:paused("Mum", "fun"), january("04 13:00"))
}

test "a pause can run from one end of the calendar to the other" {
  rules = rules_banning(pauses: [
    `{"from": "0000-01-01 00:00", "until": "9999-12-31 23:59", "by": "Dad"}`,
  ])
  family =
    Family.read(rules.replace("Europe/London", each("UTC", "Pacific/Kiritimati", "America/Adak")))
  expect ask("games", "04 12:00", [], family) == :refused(:paused("Dad", "screen"), none)
}

// What screen, fun and games have for the weekend, if Maya does nothing.
fn put_aside(now: Str, off_hours: [Text] = [], pauses: [Text] = []) -> List<Int> {
  Standing(family_banning(off_hours, pauses), "Maya", [], january(now)).ledger.accounts
    .map(account => Int(account.for_weekend()))
}

test "a pause stops carrying for what it covers, from the start of the day" {
  expect put_aside("04 04:00", pauses: [pause("fun", "04 20:29", "04 20:30")]) == [20, 0, 0]
  expect put_aside("04 04:00", pauses: [pause("games", "03 12:00", "04 07:01")]) == [20, 20, 0]
  expect put_aside("04 04:00", pauses: [pause("video", "04 12:00", "04 13:00")]) == [20, 20, 10]

  all_but_games = pause("screen", "04 12:00", "04 13:00").replace("}", `, "except": ["games"]}`)
  expect put_aside("04 04:00", pauses: [all_but_games]) == [0, 0, 10]
}

test "a pause within bedtime doesn't stop carrying, and nor do off hours" {
  expect put_aside("05 12:00", pauses: [pause("screen", "04 20:30", "05 07:00")]) == [40, 40, 20]
  expect put_aside("05 12:00", off_hours: [`{"name": "Lent", "on": ["school_days"]}`])
    == [40, 40, 20]
}

// Cairo's clocks went from 00:00 to 01:00 on this Friday.
test "a pause that the clocks skip covers nothing, and doesn't stop carrying" {
  family = Family.read(`
    {"time_zone": "Africa/Cairo", "parents": ["Mum"], "children": [{"name": "Maya",
      "allowances": [{"activity": "screen", "school_day": 60, "day_off": 60,
        "carry": {"per_day": 10, "per_week": 50}}],
      "pauses": [{"from": "2024-04-26 00:10", "until": "2024-04-26 00:50", "by": "Mum"}]}]}
    `)
  standing = Standing(family, "Maya", [], family.calendar.read("2024-04-25 23:30"))
  expect standing.outlook(family.use(standing.child, "screen"))
    is :allowed(_, some(Stop { minutes_left: 60, .. }))
  expect standing.ledger.accounts[0].for_weekend() == 40
}

// Dad's bonus is Friday's, for 45 minutes of video.
fn keeping_dads_bonus() -> Family { family_with(`by": "Dad"`, `by": "Dad", "keep": true`) }

test "a kept bonus has a parent's word on its own night, and on no other" {
  family = keeping_dads_bonus()
  expect ask("video", "08 21:40", [], family)
    == until("08 22:25", 45, :bedtime(:other_night), :past_bedtime("Dad"))
  expect ask("video", "09 04:00", [], family) is :refused(:bedtime(_), _)
  expect ask("video", "09 21:00", [], family) == until("09 21:30", 30, :bedtime(:other_night))
  expect ask("video", "10 20:30", [], family)
    == :refused(:bedtime(:school_night), january("11 07:00"))
}

test "what's left of a bonus with a parent's word is kept for the daytime" {
  done = [("video", "08 21:30", 15)]
  expect ask("video", "09 12:00", done) == until("09 15:30", 210, :used_up("fun"))
  expect ask("video", "09 12:00", done, keeping_dads_bonus())
    == until("09 16:00", 240, :used_up("fun"))
}

// Maya has only the bonus, and goes on whenever she may, for up to `each_day` minutes a day.
test "a kept bonus gives its minutes once, from its date until Sunday" (
  change: Change,
  lead: MinuteOfDay,
  day: DayNumber,
  minutes: u8,
  each_day: u8,
) {
  clock = WallClock(change, lead)
  bonus = BonusRule { date: clock.date(day), minutes, keep: true }
  family = family_with_no_minutes(clock, [bonus])
  screen = family.use(family.child("Maya"), "screen")
  var standing = Standing(family, "Maya", [], clock.moment(0))
  var used = List.filled(17, 0)
  for reading in clock.readings(16) {
    today = reading / minutes_per_day
    is_allowed = standing.verdict(screen) is :allowed(_)
    expect is_allowed == (day <= today and today / 7 == day / 7 and used.sum() < minutes)

    if is_allowed and used[today] < each_day {
      used[today] += 1
      standing.pass_minute([screen])
    } else {
      standing.pass_minute([])
    }
  }
}
