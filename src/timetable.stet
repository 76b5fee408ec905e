// School dates, bedtimes, free hours, off hours and pauses, and the day that they make of each
// date.
import time { Date }
import ./account { DayKind }
import ./activity { Activity, Ban, Night, Period, Use }
import ./calendar { Calendar, DayTime, Minute, days_after, minutes_per_day }

pub data DateRange { first: Date, last: Date } where first <= last, "ends before it begins"

fn DateRange.has(self, date: Date) -> Bool { @first <= date <= @last }

// School is on the Mondays to Fridays that are in a term and not in a holiday.
pub data School { terms: List<DateRange> = [], holidays: List<DateRange> = [] }

pub fn School.day_kind(self, date: Date) -> DayKind {
  claim (result is :weekend) == (date.weekday() is 6 | 7)
  claim (result is :school_day)
    == (date.weekday() <= 5
      and (any term in @terms { term.first <= date <= term.last })
      and every holiday in @holidays { date < holiday.first or holiday.last < date })

  if date.weekday() >= 6 {
    :weekend
  } else if @terms.any(term => term.has(date)) and not @holidays.any(holiday => holiday.has(date)) {
    :school_day
  } else {
    :holiday
  }
}

// Returns the last day of all the terms, if there are any and the date is after it.
pub fn School.ended_before(self, date: Date) -> Date? {
  claim (result is none) == (@terms.is_empty() or any term in @terms { date <= term.last })
  claim if result is some(last) {
    (any term in @terms { term.last == last }) and every term in @terms { term.last <= last }
  }

  last = try @terms.map(term => term.last).max()
  if last < date { last } else { none }
}

// `from` is a time in one day, and `until` a time in the next.
pub data Bedtime { from: DayTime, until: DayTime }

pub type Weekday = monday | tuesday | wednesday | thursday | friday | saturday | sunday
pub type Days = weekday(Weekday) | date(Date) | school_days | days_off

pub Days is Shown {
  fn text(self) -> Text {
    match self {
      :weekday(weekday) => weekday.name
      :date(date) => "{date}"
      :school_days => "school_days"
      :days_off => "days_off"
    }
  }
}

pub Days is FromText {
  misfit = "must be a date, a weekday such as saturday, school_days or days_off"

  fn read(text: Str) -> Days? {
    if text == "school_days" { return :school_days }
    if text == "days_off" { return :days_off }
    if Weekday.from_name(text) is some(weekday) { return :weekday(weekday) }
    :date(try Date.parse(text))
  }
}

fn Days.has(self, date: Date, kind: DayKind) -> Bool {
  match self {
    :weekday(weekday) => date.weekday() == Int(weekday) + 1
    :date(named) => date == named
    :school_days => kind is :school_day
    :days_off => kind is not :school_day
  }
}

// A rule that holds at the same times on each of some days. For free hours, the rule is the name of
// the activity that's free, and for off hours it's a `Ban`.
pub data Hours<Rule: Owned> { rule: Rule, on: List<Days>, from: DayTime, until: DayTime }

// A rule that holds once, in real minutes. It's a pause, or one day's free hours or off hours.
pub data Interval<Rule: Owned> { rule: Rule, start: Minute, end: Minute }

// Returns true if it holds in some minute from `start` until `end`. Most pauses are long over, so
// that's tested first.
fn Interval.overlaps(self, start: Minute, end: Minute) -> Bool {
  start < @end and max(@start, start) < min(@end, end)
}

// Picks the hours that fall on this date, and finds their real minutes.
fn intervals_on<Rule: Owned + Copy>(
  repeating: [Hours<Rule>],
  calendar: Calendar,
  date: Date,
  kind: DayKind,
) -> List<Interval<Rule>> {
  today = repeating.filter(hours => hours.on.any(days => days.has(date, kind)))
  today.map(hours => Interval {
    rule: hours.rule,
    start: calendar.reaches(date, hours.from),
    end: calendar.reaches(date, hours.until),
  })
}

fn in_force<Rule: Owned + Copy + Equal>(intervals: [Interval<Rule>], minute: Minute) -> List<Rule> {
  claim every rule: Rule {
    result.has(rule)
      == any entry in intervals { entry.start <= minute < entry.end and entry.rule == rule }
  }

  intervals.filter_map(entry => if entry.start <= minute < entry.end { entry.rule } else { none })
}

// One of these rules out the activity in this minute.
pub spec fn is_covered(bans: [Interval<Ban>], minute: Int, activity: Activity) -> Bool {
  any entry in bans {
    entry.start <= minute < entry.end and entry.rule.covers(activity)
  }
}

pub data Timetable {
  school: School = School {},
  school_night: Bedtime? = none,
  other_night: Bedtime? = none,
  free_hours: List<Hours<Text>> = [],
  off_hours: List<Hours<Ban>> = [],
  pauses: List<Interval<Ban>> = [],
}

// A school night is the night before a school day.
fn Timetable.night_before(self, date: Date) -> Night {
  if @school.day_kind(date) is :school_day { :school_night } else { :other_night }
}

fn Timetable.bedtime(self, night: Night) -> Bedtime {
  bedtime = match night {
    :school_night => @school_night
    :other_night => @other_night
  }

  bedtime else Bedtime { from: minutes_per_day, until: 0 }  // A night of no length.
}

// One of the family's days, in real minutes. Last night's bedtime ends at `wake`, and tonight's
// begins at `bed`. `end` is the first minute of the next day.
pub type Day {
  pub readonly date: Date,
  pub readonly kind: DayKind,
  pub readonly end: Minute,
  last_night: Night,
  pub readonly wake: Minute,
  tonight: Night,
  pub readonly bed: Minute,
  free: List<Interval<Text>>,
  pub readonly off_hours: List<Interval<Ban>>,
  pub readonly pauses: List<Interval<Ban>>,
}

spec fn Timetable.bedtime_before(self, date: Date) -> Bedtime? {
  if @school.day_kind(date) is :school_day { @school_night } else { @other_night }
}

pub fn Timetable.day(self, calendar: Calendar, date: Date) -> Day {
  claim result.date == date and result.kind == @school.day_kind(date)
  claim result.end == calendar.reaches(date, minutes_per_day)

  // Each night has the bedtime that suits the day after it.
  claim result.wake == calendar.reaches(date, @bedtime_before(date)?.until else 0)
  claim result.bed
    == calendar.reaches(date, @bedtime_before(days_after(date, 1))?.from else minutes_per_day)

  // The day has just the pauses that there are in each of its minutes.
  claim every minute in calendar.reaches(date, 0)..result.end {
    every activity: Activity {
      is_covered(result.pauses, minute, activity) == is_covered(@pauses, minute, activity)
    }
  }

  kind = @school.day_kind(date)
  start = calendar.reaches(date, 0)
  end = calendar.reaches(date, minutes_per_day)
  last_night = @night_before(date)
  tonight = @night_before(days_after(date, 1))
  Day {
    date,
    kind,
    end,
    last_night,
    wake: calendar.reaches(date, @bedtime(last_night).until),
    tonight,
    bed: calendar.reaches(date, @bedtime(tonight).from),
    free: intervals_on(@free_hours, calendar, date, kind),
    off_hours: intervals_on(@off_hours, calendar, date, kind),
    pauses: @pauses.filter(pause => pause.overlaps(start, end)),
  }
}

// A pause covers the activity in some minute of the day outside bedtime.
pub spec fn Timetable.is_paused_in_daytime(self, day: Day, activity: Activity) -> Bool {
  opaque
  any minute in day.wake..day.bed { is_covered(@pauses, minute, activity) }
}

// Lists the pauses that are in force in some minute of the day outside bedtime.
pub fn Timetable.daytime_pauses(self, day: Day) -> List<Ban> {
  claim every activity: Activity {
    result.any(pause => pause.covers(activity)) == @is_paused_in_daytime(day, activity)
  }

  prove every activity: Activity {
    every pause in @pauses {
      first = max(pause.start, day.wake)
      if first < pause.end and pause.rule.covers(activity) { is_covered(@pauses, first, activity) }
    }
  }

  @pauses.filter(pause => pause.overlaps(day.wake, day.bed)).map(pause => pause.rule)
}

// In this minute, the use counts toward this kind of activity. A family call never does.
pub spec fn Day.counts(self, minute: Int, use: Use, kind: Text) -> Bool {
  use is :activity(activity)
    and activity.falls_under(kind)
    and not (@wake <= minute < @bed
      and not is_covered(@off_hours, minute, activity)
      and not is_covered(@pauses, minute, activity)
      and any hours in @free {
        hours.start <= minute < hours.end and activity.falls_under(hours.rule)
      })
}

// Returns the rules in force during one of this day's minutes.
pub fn Day.period(self, minute: Minute) -> Period {
  claim (result.phase is :last_night(_)) == (minute < @wake)
  claim (result.phase is :daytime) == (@wake <= minute < @bed)
  claim every activity: Activity {
    result.pauses.any(ban => ban.covers(activity)) == is_covered(@pauses, minute, activity)
      and result.off_hours.any(ban => ban.covers(activity))
        == is_covered(@off_hours, minute, activity)
  }

  claim every uses: List<Use> {
    every kind: Text {
      result.counts(uses, kind) == any use in uses { @counts(minute, use, kind) }
    }
  }

  Period {
    phase: if minute < @wake {
      :last_night(@last_night)
    } else if minute >= @bed {
      :tonight(@tonight)
    } else {
      :daytime
    },
    free: in_force(@free, minute),
    off_hours: in_force(@off_hours, minute),
    pauses: in_force(@pauses, minute),
  }
}
