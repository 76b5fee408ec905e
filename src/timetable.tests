import time { TimeOfDay }
import tzdata
import ./calendar { minute_of }

fn date(text: Str) -> Date { Date.parse(text) else panic("that's a date") }
fn clock(text: Str) -> TimeOfDay { TimeOfDay.parse(text) else panic("that's a time") }
fn dates(first: Str, last: Str) -> DateRange { DateRange { first: date(first), last: date(last) } }

fn london() -> Calendar {
  Calendar {
    zone: tzdata.load("Europe/London") else panic("that's a zone"),
    day_starts: clock("04:00"),
  }
}

fn bedtime(from: Str, until: Str) -> Bedtime {
  Bedtime { from: london().closing(clock(from)), until: london().opening(clock(until)) }
}

fn free(activity: Str, days: Days, from: Str, until: Str) -> Hours<Text> {
  Hours {
    rule: activity,
    on: [days],
    from: london().opening(clock(from)),
    until: london().closing(clock(until)),
  }
}

// Term begins on Tuesday, January 5, and there's no school on Thursday the 14th.
fn spring() -> Timetable {
  Timetable {
    school: School {
      terms: [dates("2027-01-05", "2027-04-02")],
      holidays: [dates("2027-01-14", "2027-01-14")],
    },
    school_night: bedtime("20:30", "07:00"),
    other_night: bedtime("00:30", "08:00"),
    free_hours: [
      free("video", :weekday(:saturday), "09:00", "10:00"),
      free("homework", :school_days, "16:00", "17:00"),
      free("music", :days_off, "09:30", "11:00"),
      free("screen", :date(date("2027-01-20")), "04:00", "04:00"),
    ],
  }
}

fn Timetable.at(self, text: Str) -> Period {
  minute = minute_of(london().read(text))
  @day(london(), london().date_of(minute)).period(minute)
}

test "a school night runs from its bedtime until the morning of a school day" {
  expect spring().at(each("2027-01-10 20:29", "2027-01-11 07:00")).phase is :daytime
  expect spring().at(each("2027-01-10 20:30", "2027-01-11 03:59")).phase == :tonight(:school_night)
  expect spring().at(each("2027-01-11 04:00", "2027-01-11 06:59")).phase
    == :last_night(:school_night)
}

test "Friday's bedtime can be after midnight" {
  expect spring().at(each("2027-01-08 20:30", "2027-01-09 00:29", "2027-01-09 08:00")).phase
    is :daytime
  expect spring().at("2027-01-09 00:30").phase == :tonight(:other_night)
  expect spring().at("2027-01-09 07:59").phase == :last_night(:other_night)
}

test "school nights follow the terms and holidays" {
  expect spring().at(each("2027-01-03 21:00", "2027-01-13 21:00", "2027-04-04 21:00")).phase
    is :daytime
  expect spring().at(each("2027-01-04 21:00", "2027-01-14 21:00", "2027-04-01 21:00")).phase
    == :tonight(:school_night)
}

test "bedtime keeps to the clock when the clocks change" {
  expect spring().at("2027-03-28 07:59").phase == :last_night(:other_night)
  expect spring().at(each("2027-03-28 08:00", "2027-03-28 20:29")).phase is :daytime
  expect spring().at("2027-03-28 20:30").phase == :tonight(:school_night)
}

test "without a bedtime, the night is open" {
  expect Timetable {}.at(each("2027-01-07 03:59", "2027-01-07 04:00")) == Period {}
}

test "free hours fall on their own days" {
  expect spring().at("2027-01-09 09:00").free == ["video"]
  expect spring().at("2027-01-09 09:59").free == ["video", "music"]
  expect spring().at(each("2027-01-09 10:00", "2027-01-14 09:30")).free == ["music"]
  expect spring().at("2027-01-13 16:00").free == ["homework"]
  expect spring().at("2027-01-14 16:00").free.is_empty()
  expect spring().at(each("2027-01-20 04:00", "2027-01-21 03:59")).free == ["screen"]
}
