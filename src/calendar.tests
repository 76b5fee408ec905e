import tzdata

fn calendar_in(place: Str, day_starts: Str = "04:00") -> Calendar {
  Calendar {
    zone: tzdata.load(place) else panic("that's a zone"),
    day_starts: TimeOfDay.parse(day_starts) else panic("that's a time"),
  }
}

fn date(text: Str) -> Date { Date.parse(text) else panic("that's a date") }
fn utc(text: Str) -> Minute { minute_of(calendar_in("UTC").read(text)) }

fn Calendar.day_length(self, day: Str) -> Int {
  @reaches(date(day), minutes_per_day) - @reaches(date(day), 0)
}

test "the small hours belong to the day before" {
  new_york = calendar_in("America/New_York")
  expect new_york.date_of(utc("2027-01-09 08:59")) == date("2027-01-08")
  expect new_york.date_of(utc("2027-01-09 09:00")) == date("2027-01-09")
}

test "a day that starts in the evening is named for the next date" {
  expect calendar_in("UTC", "17:59").date_of(utc("2027-01-08 18:00")) == date("2027-01-08")
  expect calendar_in("UTC", "18:00").date_of(utc("2027-01-08 18:00")) == date("2027-01-09")
  expect calendar_in("UTC", "18:00").date_of(utc("2027-01-08 17:59")) == date("2027-01-08")
}

test "a day is shorter or longer when the clocks change" {
  london = calendar_in("Europe/London")
  expect london.day_length("2027-03-27") == 23 * 60
  expect london.day_length("2027-10-30") == 25 * 60
  expect calendar_in("Pacific/Apia", "00:00").day_length("2011-12-30") == 0
}

test "a skipped time comes at the jump, and a repeated one comes once" {
  london = calendar_in("Europe/London", "01:30")
  expect london.reaches(date("2027-03-28"), 0) == utc("2027-03-28 01:00")
  expect london.reaches(date("2027-10-31"), 0) == utc("2027-10-31 00:30")

  // The clock shows 01:10 again, but the day doesn't go back.
  expect london.date_of(utc("2027-10-31 01:10")) == date("2027-10-31")
}

test "a local time that the clocks skip or repeat isn't guessed at" {
  london = calendar_in("Europe/London")
  expect london.read("2027-03-28 01:30") fails :skipped
  expect london.read("2027-10-31 01:30") fails :repeated
  expect minute_of(london.read("2027-10-31T01:30+01:00")) == utc("2027-10-31 00:30")
  expect london.read(each("", "16:30", "2027-01-07", "2027-02-30 10:00")) fails :malformed
}

test "the ends of the calendar are refused" {
  minute = utc(each("0000-01-01 00:00", "9999-12-31 23:59"))
  expect calendar_in("Asia/Tokyo").date_of(minute) fails :out_of_range
}

test "around any zone's clock change, each minute is in one day, and days never go back" (
  place: u16,
  year: u8,
  hour: time.Hour,
) {
  names = tzdata.names()
  calendar = calendar_in(names[Int(place) % names.size], "{hour.zero_pad(2)}:30")
  change = calendar.zone.next_change(date("{1880 + Int(year)}-01-01").start_of_day()) else return
  var previous = date("0001-01-01")
  for minute in minute_of(change) - 1500..minute_of(change) + 1500 by 10 {
    day = calendar.date_of(minute)
    expect day >= previous
      and calendar.reaches(day, 0) <= minute < calendar.reaches(day, minutes_per_day)
    expect calendar.reaches(day, minutes_per_day) == calendar.reaches(days_after(day, 1), 0)
    previous = day
  }
}

test "any minute at all is put in its day, or is refused for its year" (minute: Int) {
  calendar = calendar_in("UTC", each("04:00", "22:00"))
  if utc("0001-01-01 00:00") <= minute <= utc("9998-12-31 23:59") {
    day = calendar.date_of(minute)
    expect calendar.reaches(day, 0) <= minute < calendar.reaches(day, minutes_per_day)
  } else {
    expect calendar.date_of(minute) fails :out_of_range
  }
}

test "any minute's day has an end within a day of it, unless it's far out of range" (minute: Int) {
  calendar = calendar_in("UTC", each("04:00", "22:00"))
  if utc("0000-02-01 00:00") <= minute <= utc("9999-11-30 23:59") {
    expect calendar.end_of_day(minute) is some(end) and minute < end <= minute + minutes_per_day
  } else {
    expect calendar.end_of_day(minute) is none
  }
}

test "a wall time is read in just one form" {
  expect WallTime.read(
    each(
      "",
      "2027-01-07",
      "2027-01-07T16:30",
      "2027-01-07 16:30:00",
      "2027-01-07 16:30Z",
      "2027-01-07 16:30+01:00",
      "2027-01-07 6:30",
      "2027-01-07  6:30",
      " 2027-01-07 16:30",
      "2027-01-07 16:30 ",
      "2027-1-7 16:30",
      "2027-02-30 16:30",
      "2027-01-07 24:00",
      "2027-01-07 16:60",
    )
  ) is none
}

test "a wall time reads back as it's written" (day: Date, hour: time.Hour, minute: u8) {
  wall = WallTime { date: day, time: TimeOfDay { hour, minute: minute % 60, second: 0, ms: 0 } }
  expect WallTime.read("{wall}") == wall
}

test "a skipped wall time comes at the jump, and a repeated one the first time" {
  (text, in_utc) =
    each(("2027-03-28 01:30", "2027-03-28 01:00"), ("2027-10-31 01:30", "2027-10-31 00:30"))
  wall = WallTime.read(text) else panic("that's a time")
  expect calendar_in("Europe/London", each("04:00", "22:00")).reaches_wall(wall) == utc(in_utc)
}
