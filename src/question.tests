import csv
import ./calendar { minutes_per_day }
import ./fixtures { example_family, example_usage, family_with_no_minutes, header }
import ./usage_log { BadRow }
import ./wall_clock { Change, WallClock }

test "a question is answered from the log that it's given" {
  family = example_family()
  games = family.use(family.child("Maya"), "games")
  now = family.calendar.read("2027-01-07 16:30")
  answer = ask(family, "Maya", [games], now, () => example_usage.utf8_lossy())
  expect answer.outlooks is [(_, :allowed(:time_left, some(stop)))] and stop.minutes_left == 10
}

// Maya's minutes of screen time on Thursday 7 January 2027, until 16:30.
fn minutes_used(log: Str) -> Int {
  family = example_family()
  standing = read_standing(family, "Maya", log, family.calendar.read("2027-01-07 16:30"))
  standing.ledger.accounts[0].drawn.total()
}

// Each cell of the second row is written in several ways, and marked if it means the same.
test "only a row with the same child, device, activity, called and start is a finish" {
  (child, is_same_child) = each(("MAYA", true), ("Leo", false))
  (device, is_same_device) = each(("phone", true), (" Phone", true), ("tv", false), ("", false))
  (activity, called, is_same_use) = each(
    ("Calls", "sam", true),
    ("calls", "Tom", false),
    ("calls", "", false),
    ("calls", "Mum", false),
    ("video", "", false),
  )
  (start, is_same_start) = each(
    ("2027-01-07 16:00", true),
    ("2027-01-07T11:00:00-05:00", true),
    ("2027-01-07 16:00:01", false),
  )
  open = "Maya,phone,calls,Sam,2027-01-07 16:00,\n"
  ended = "{child},{device},{activity},{called},{start},2027-01-07 16:10\n"
  is_finish = is_same_child and is_same_device and is_same_use and is_same_start
  for rows in [open + ended, ended + open, open + ended + open] {
    expect minutes_used(header + rows) == if is_finish { 10 } else { 30 }
  }
}

test "a finish drops no row for another activity, and none that has an end" {
  video = "Maya,tv,video,,2027-01-07 16:00,2027-01-07 16:10\n"
  expect minutes_used(header + video + "Maya,tv,games,,2027-01-07 16:00,\n") == 30
  expect minutes_used(header + video.replace("16:10", "16:20") + video) == 20
}

test "a finish can come at once" {
  open = "Maya,tv,video,,2027-01-07 16:00,"
  expect minutes_used(header + "{open}\n{open}2027-01-07 16:00\n") == 0
}

test "a log with no device column has one device" {
  open = "Maya,video,,2027-01-07 16:00,"
  expect minutes_used("child,activity,called,start,end\n{open}\n{open}2027-01-07 16:10\n") == 10
}

const good_row: Str = "Maya,tv,video,,2027-01-07 16:00,2027-01-07 16:10\n"

// The week begins at 04:00 on 4 January.
test "a bad row is passed over only if it's another listed child's, or hers from before the week" {
  child = each("Maya", " MAYA", "Leo", "leo", "Mia", "Mum", "")
  use = each("minecraft,", "video,Dad", ",")
  (start, end, is_before_week) = each(
    ("2027-01-04 03:59:59", "", true),
    ("2027-01-04 03:59", "2027-01-04T05:00+01:00", true),
    ("2027-01-03 12:00", "2027-01-03 11:00", true),
    ("2026-10-25 01:30", "", true),
    ("2026-03-29 01:10", "2026-03-29 01:30", true),
    ("2027-01-04 04:00", "", false),
    ("2027-01-04 04:00", "2027-01-04 04:00", false),
    ("2027-01-04 04:00", "2027-01-03 11:00", false),
    ("2026-12-01 12:00", "2027-01-04 04:00:01", false),
    ("2026-12-01 12:00", "2027-10-31 01:30", false),
    ("2026-12-01 12:00", "2026-12-01", false),
    ("2026-12-01", "2026-12-01 12:00", false),
    ("", "", false),
    ("2027-02-01 12:00", "2027-02-01 13:00", false),
  )
  log = header + good_row + "{child},tv,{use},{start},{end}\n"
  if child is "Leo" | "leo" or (child is "Maya" | " MAYA" and is_before_week) {
    expect minutes_used(log) == 10
  } else {
    expect minutes_used(log) fails BadRow { line: 3, .. }
  }
}

test "broken CSV is refused, whoever's row it is and however old" {
  child = each("Maya", "Leo")
  rest = each("", ",,", `,"2026-12-01 13:00`)
  expect minutes_used(
    header + "{child},tv,video,,2026-12-01 12:00{rest}\n" + good_row
  ) fails csv.ParseError { .. }
}

// A row whose times are readings of the wall clock, near the start of that clock's second week.
data NearMonday { clock: WallClock, start: Int, end: Int? }

const week = 7 * minutes_per_day

// Tehran's clocks changed as a week began.
fn each_row_near_monday() -> NearMonday {
  near = [-61, -60, -30, -1, 0, 1, 30, 60]
  NearMonday {
    clock: WallClock(each(Change.unchanged, :tehran_forward, :tehran_back), each(near)),
    start: week + each(near),
    end: if each(false, true) { week + each(near) } else { none },
  }
}

// The minutes that Maya has used, three hours into the week. It's none if the row is refused.
fn NearMonday.minutes_used(self, activity: Str, start: Str, end: Str) -> Int? {
  family = family_with_no_minutes(@clock)
  log = header + "Maya,tv,{activity},,{start},{end}\n"
  standing = read_standing(family, "Maya", log, @clock.moment(week + 180)) catch BadRow(_) {
    return none
  }

  standing.ledger.accounts[0].drawn.total()
}

fn NearMonday.is_passed_over(self) -> Bool {
  end = @end.map(reading => @clock.written(reading)) else ""
  @minutes_used("minecraft", @clock.written(@start), end) is not none
}

test "a bad row is before the week just if it's so by the latest meaning of its times" {
  row = each_row_near_monday()
  monday = row.clock.readings(8).partition_point(reading => reading < week)
  expect row.is_passed_over()
    == (row.clock.meanings(row.start).all(start => start < monday)
      and (row.end is not some(reading) or row.clock.meanings(reading).all(end => end <= monday)))
}

test "a row that's passed over would have cost no minute, however it was mended" {
  row = each_row_near_monday()
  if not row.is_passed_over() { return }
  start = row.clock.moment(each(row.clock.meanings(row.start)))
  end = row.end.map(reading => row.clock.moment(each(row.clock.meanings(reading))))
  written = end.map(moment => "{max(start, moment)}") else ""
  expect row.minutes_used("screen", "{start}", written) == 0
}

test "the library gives the day that school dates ended, unless it's asked only of family calls" {
  family = example_family()
  now = family.calendar.read("2027-03-26 04:00")
  ended = Date.parse("2027-03-25")
  expect ask(family, "Maya", family.uses(), now, () => header).school_ended == ended
  expect read_standing(family, "Maya", header, now).school_ended == ended
  expect ask(family, "Maya", [Use.family_call], now, () => header).school_ended is none
  expect ask(family, "Leo", family.uses(), now, () => header).school_ended is none
}
