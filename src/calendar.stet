// The family's days, in its own time zone. Everything else counts real minutes, so only this module
// deals with clock changes.
import time { Date, TimeOfDay, epoch_day }
import zone { LocalResult, LocalTime, Zone }

// A minute of real time, counted from the start of 1970 in UTC.
pub type Minute = Int

// When a minute begins, in microseconds from the start of 1970.
pub spec fn micros_at(minute: Int) -> Int { minute * 60 * 1_000_000 }

pub fn minute_of(moment: Moment) -> Minute {
  claim micros_at(result) <= moment.micros() < micros_at(result + 1)

  moment.micros().floor_div(60_000_000)
}

// Returns the first minute that begins at or after the moment.
pub fn minute_from(moment: Moment) -> Minute { moment.micros().ceil_div(60_000_000) }

pub fn start_of(minute: Minute) -> Moment {
  claim result.micros() == micros_at(minute)

  Moment.from_seconds(minute * 60)
}

pub const minutes_per_day = 24 * 60

pub type ClockTime = TimeOfDay where it.second == 0 and it.ms == 0, "must be a whole minute"

// A date and a time on the family's clocks. It's written in just one way, as 2027-01-07 16:30.
pub data WallTime { date: Date, time: ClockTime }

pub WallTime is Ordered

pub WallTime is Shown {
  fn text(self) -> Text {
    "{@date} {@time.hour.zero_pad(2)}:{@time.minute.zero_pad(2)}"
  }
}

pub WallTime is FromText {
  misfit = "must be a local date and time, written like 2027-01-07 16:30"

  fn read(text: Str) -> WallTime? {
    (date, some(time)) = text.cut(' ') else return none
    if time.size != "HH:MM".size { return none }
    WallTime { date: try Date.parse(date), time: try TimeOfDay.parse(time) }
  }
}

// How far the clock's hands have moved since the family's day began.
pub type DayTime = Int where 0 <= it <= minutes_per_day

pub table TimeError | message: Str {
  malformed         | "must be a date and a time, such as 2027-01-07 16:30"
  skipped           | "never happens, since the clocks go forward then"
  repeated          | "happens twice, since the clocks go back then, so add its offset from UTC"
  out_of_range      | "must be in the years 1 to 9998"
}

pub data Calendar { zone: Zone, day_starts: ClockTime }

// Places a time at which something opens. `day_starts` itself is the start of the day.
pub fn Calendar.opening(self, time: ClockTime) -> DayTime {
  ((time.hour - @day_starts.hour) * 60 + time.minute - @day_starts.minute).floor_mod(
    minutes_per_day
  )
}

// Places a time at which something closes. `day_starts` itself is the end of the day.
pub fn Calendar.closing(self, time: ClockTime) -> DayTime {
  if time == @day_starts { minutes_per_day } else { @opening(time) }
}

// A day that starts in the evening is named for the next date, which has its waking hours.
fn Calendar.starts_on_the_eve(self) -> Bool { @day_starts.hour >= 18 }

// Returns the first minute at which the clock has reached this time of the family's day.
pub fn Calendar.reaches(self, date: Date, time: DayTime) -> Minute {
  first = if @starts_on_the_eve() { days_after(date, -1) } else { date }
  wall =
    LocalTime { date: first, time: @day_starts }.plus(1m * time) else panic("`date_of` leaves room")
  @reaches_local(wall)
}

pub fn Calendar.reaches_wall(self, wall: WallTime) -> Minute {
  @reaches_local(LocalTime { date: wall.date, time: wall.time })
}

// A time that's repeated comes only once, and one that's skipped comes as the clocks jump.
fn Calendar.reaches_local(self, wall: LocalTime) -> Minute {
  minute_from(match @zone.to_moment(wall) {
    :unique(moment) | :ambiguous(moment, _) => moment
    :skipped(earlier, _) => @zone.next_change(earlier) else panic("a change skipped this time")
  })
}

// Returns the family's day that a minute belongs to. The first and last years of the calendar are
// refused, which leaves room for the days around it.
pub fn Calendar.date_of(self, minute: Minute) -> Date {
  claim if succeeds { minute < @reaches(result, minutes_per_day) }

  date = @wall_date(minute) else fail TimeError.out_of_range
  if not 1 <= date.year <= 9998 { fail TimeError.out_of_range }
  @find_day(minute, date)
}

// Returns the first minute after the family's day that this one belongs to. It's none from the
// calendar's first and last months outward, which are far from any week that can be asked about.
pub fn Calendar.end_of_day(self, minute: Minute) -> Minute? {
  claim if @date_of(minute) returns date { result == @reaches(date, minutes_per_day) }

  date = try @wall_date(minute)
  month: (Int, Int) = (date.year, date.month)
  if not (0, 1) < month < (9999, 12) { return none }
  @reaches(@find_day(minute, date), minutes_per_day)
}

fn Calendar.wall_date(self, minute: Minute) -> Date? {
  @zone.to_local(try Moment.checked_from_seconds(try minute.checked_mul(60))).date
}

fn Calendar.find_day(self, minute: Minute, near: Date) -> Date {
  claim minute < @reaches(result, minutes_per_day)

  var date = near
  while minute < @reaches(date, 0) { date = days_after(date, -1) }
  while minute >= @reaches(date, minutes_per_day) { date = days_after(date, 1) }
  date
}

pub fn days_after(date: Date, days: Int) -> Date {
  claim epoch_day(result) == epoch_day(date) + days

  date.plus_days(days) else panic("`date_of` leaves room")
}

// Weeks begin on Mondays, and day 0 was a Thursday.
pub spec fn week_number(date: Date) -> Int { (epoch_day(date) + 3).floor_div(7) }

pub fn monday_of(date: Date) -> Date {
  claim result.weekday() == 1 and epoch_day(result) == week_number(date) * 7 - 3

  days_after(date, 1 - date.weekday())
}

// Reads a date and a time, which are local unless they have an offset from UTC.
pub fn Calendar.read(self, text: Str) -> Moment {
  meanings = @meanings(text) else fail TimeError.malformed
  match meanings {
    :unique(moment) => moment
    :ambiguous(_, _) => fail TimeError.repeated
    :skipped(_, _) => fail TimeError.skipped
  }
}

// Like `read`, but a time that the clocks repeat or skip has the later of its two meanings.
pub fn Calendar.read_latest(self, text: Str) -> Moment? {
  claim if @read(text) returns moment { result == moment }

  match try @meanings(text) {
    :unique(moment) | :ambiguous(_, moment) | :skipped(_, moment) => moment
  }
}

fn Calendar.meanings(self, text: Str) -> LocalResult? {
  // ISO 8601 would take a date alone for midnight.
  if not text.has(':') { return none }
  zone.parse_iso8601(text).map(parsed => parsed.moment_in(@zone))
}
