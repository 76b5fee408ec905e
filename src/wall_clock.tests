// The clock on a family's wall, around one real change, for other modules' tests. Its offsets are
// written out here, so it shares nothing with the library's calendar.
import random { Rng }
import time { Date, TimeOfDay }
import tzdata

const day = 1440

// The offsets from UTC are in minutes. Santiago's clocks changed at midnight, Cairo's on a school
// night, and Tehran's as a week began. Apia skipped a Friday, and Kwajalein repeated 23 hours, and
// later skipped a Saturday.
pub table Change    | zone: Str             | at: Str                | before: Int | after: Int {
  unchanged         | "UTC"                 | "2027-01-09T00:00:00Z" | 0           | 0
  london_forward    | "Europe/London"       | "2027-03-28T01:00:00Z" | 0           | 60
  london_back       | "Europe/London"       | "2027-10-31T01:00:00Z" | 60          | 0
  new_york_forward  | "America/New_York"    | "2024-03-10T07:00:00Z" | -300        | -240
  santiago_back     | "America/Santiago"    | "2024-04-07T03:00:00Z" | -180        | -240
  cairo_forward     | "Africa/Cairo"        | "2024-04-25T22:00:00Z" | 120         | 180
  cairo_back        | "Africa/Cairo"        | "2024-10-31T21:00:00Z" | 180         | 120
  tehran_forward    | "Asia/Tehran"         | "2021-03-21T20:30:00Z" | 210         | 270
  tehran_back       | "Asia/Tehran"         | "2020-09-20T19:30:00Z" | 270         | 210
  lord_howe_back    | "Australia/Lord_Howe" | "2024-04-06T15:00:00Z" | 660         | 630
  kathmandu_forward | "Asia/Kathmandu"      | "1985-12-31T18:30:00Z" | 330         | 345
  apia_forward      | "Pacific/Apia"        | "2011-12-30T10:00:00Z" | -600        | 840
  kwajalein_back    | "Pacific/Kwajalein"   | "1969-09-30T13:00:00Z" | 660         | -720
  kwajalein_forward | "Pacific/Kwajalein"   | "1993-08-21T12:00:00Z" | -720        | 720
}

fn Change.moment(self) -> Moment { time.parse(@at) else panic("that's a time") }

// Its minutes are real ones, and its readings are how far the hands have moved. Both count from the
// start of the family's day on a Monday, a few days before the change.
pub type WallClock { pub readonly change: Change, monday: Date, first_reading: Moment }

// The family's day starts this many minutes before the clocks change.
pub fn WallClock.new(change: Change, lead: Int) -> WallClock {
  reading = change.moment() + 1m * change.before
  monday = time.date(reading - 72h).monday()

  // Monday starts between 18:00 on Sunday and 17:59 on Monday.
  start = monday.at(time.time_of_day(reading - 1m * lead + 6h)) - 6h
  WallClock { change, monday, first_reading: start }
}

// Usually puts the change near one of these times of the family's day, where it matters most.
pub fn WallClock.random(edit rng: Rng, times: [Int]) -> WallClock {
  change = Change.all[rng.below(Change.all.size)]
  if rng.below(4) == 0 { return WallClock(change, rng.below(day)) }
  WallClock(change, times[rng.below(times.size)] + (rng.below(9) - 4) * 15 + rng.below(3) - 1)
}

pub fn WallClock.moment(self, minute: Int) -> Moment {
  @first_reading + 1m * (minute - @change.before)
}

pub fn WallClock.date(self, number: Int) -> Date {
  time.date(@monday.start_of_day() + 24h * number)
}

pub fn WallClock.time(self, reading: Int) -> TimeOfDay {
  time.time_of_day(@first_reading + 1m * reading)
}

pub fn WallClock.changes_at(self) -> Int { (@change.moment() - @moment(0)).seconds() / 60 }

// A reading as a log has it, with no offset.
pub fn WallClock.written(self, reading: Int) -> Text {
  "{time.date(@first_reading + 1m * reading)} {@time(reading)}"
}

// The minutes that a reading could mean. There are two if the clocks repeat it or skip it.
pub fn WallClock.meanings(self, reading: Int) -> List<Int> {
  after_change = reading - (@change.after - @change.before)
  if max(reading, after_change) < @changes_at() { return [reading] }
  if min(reading, after_change) >= @changes_at() { return [after_change] }
  [reading, after_change]
}

// Lists, for each minute of about this many days, the furthest reading so far. A rule takes effect
// when the hands first reach or pass its time, so while they repeat an hour, nothing moves on.
pub fn WallClock.readings(self, days: Int) -> List<Int> {
  changes_at = @changes_at()
  var readings = List<Int>(), furthest = 0
  for minute in 0..days * day {
    furthest =
      max(furthest, minute + if minute < changes_at { 0 } else { @change.after - @change.before })
    readings.push(furthest)
  }

  readings
}

test "each change is a real one, with no other in the weeks around it" {
  change = each(Change.all)
  zone = tzdata.load(change.zone) else panic("that's a zone")
  for hours in 0..30 * 24 {
    expect zone.offset_at(change.moment() - 1s - 1h * hours).seconds == change.before * 60
    expect zone.offset_at(change.moment() + 1h * hours).seconds == change.after * 60
  }
}
