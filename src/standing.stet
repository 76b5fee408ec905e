// Where a child stands at one moment: what's been used this week, what's allowed now, when that
// ends and why. The past and the future go through the same ledger, a minute at a time, so a
// forecast can't disagree with the count that follows it.
part standing_week

import time { Date, epoch_day }
import ./activity { Use }
import ./calendar { Calendar, Minute, days_after, minute_of, minutes_per_day, start_of }
import ./family { Child, Family }
import ./ledger { Grounds, Ledger, Refusal, Verdict }
import ./timetable { Day }
import ./usage { Span, merge }

pub const days_ahead = 7

// `stop` and `resumes` are none if the answer doesn't change within `days_ahead`.
pub type Outlook = allowed(Grounds, stop: Stop?) | refused(Refusal, resumes: Moment?)

pub data Stop { at: Moment, minutes_left: Int, reason: Refusal }

// The ledger as a day left it.
pub data DayRecord { date: Date, ledger: Ledger }

pub type Standing {
  pub readonly calendar: Calendar,
  pub readonly child: Child,
  pub readonly now: Minute,  // The first minute that hasn't been counted.
  pub readonly today: Day,
  pub readonly ledger: Ledger,
  past_days: List<DayRecord> = [],  // Since Monday.
}
  claim @today == @child.timetable.day(@calendar, @today.date)
  claim is_week_of(@child, @past_days + [DayRecord { date: @today.date, ledger: @ledger }])

  // None of today's bonuses is lost.
  claim @ledger.bonuses.size == @child.bonuses_on(@today.date).size
  claim every given in @child.bonuses_on(@today.date) {
    any bonus in @ledger.bonuses { bonus.has_terms_of(given) }
  }

  // No other date's bonus is ever in force.
  claim every bonus in @ledger.bonuses {
    any given in @child.bonuses_on(@today.date) { bonus.has_terms_of(given) }
  }

// Counts the child's use from the start of the week until `now`. Nothing older can matter, and use
// after `now` is left out, so the same log can answer for any moment.
pub fn Standing.new(family: Family, child_name: Str, spans: [Span], now: Moment) -> Standing {
  calendar = family.calendar
  child = family.child(child_name)
  date = calendar.date_of(minute_of(now))
  monday = child.timetable.day(calendar, days_after(date, 1 - date.weekday()))
  var standing = Standing {
    calendar,
    child,
    now: calendar.reaches(monday.date, 0),
    today: monday,
    ledger: open_ledger(child, monday),
  }

  standing.turn_finished_days()
  for uses in merge(spans, child.name, standing.now, minute_of(now)) { standing.pass_minute(uses) }

  standing
}

fn open_ledger(child: Child, monday: Day) -> Ledger {
  Ledger.new(child.allowances, monday.kind, child.bonuses_on(monday.date))
}

fn Standing.pass_minute(edit self, uses: [Use]) {
  @ledger.record(uses, @today.period(@now))
  @now += 1
  @turn_finished_days()
}

// This loops because a change of zone can leave a day with no minutes.
fn Standing.turn_finished_days(edit self) {
  while @now >= @today.end { @turn_day() }
}

fn Standing.turn_day(edit self) {
  next = @child.timetable.day(@calendar, days_after(@today.date, 1))
  if next.date.weekday() == 1 {
    @past_days.clear()
    @ledger = open_ledger(@child, next)
  } else {
    @past_days.push(DayRecord { date: @today.date, ledger: @ledger })
    @ledger.begin_day(next.kind, @child.bonuses_on(next.date))
  }

  @today = next
}

// Returns each day since Monday, ending with today so far.
pub fn Standing.week(self) -> List<DayRecord> {
  claim result == @days()

  // Carried minutes can be spent only on Saturday and Sunday. Those that are spent and those that
  // are left add up to what this week's weekdays left unused, within the limits.
  claim every at, allowance in @child.allowances {
    carried = min(left_unused(result, at), allowance.carry.per_week)
    carried_spent(result, at) + @ledger.accounts[at].carried_left()
      == if @today.date.weekday() <= 5 { 0 } else { carried }
  } by {
    carried_minutes_balance(@child, result, at)
  }

  @past_days + [DayRecord { date: @today.date, ledger: @ledger }]
}

fn Standing.verdict(self, use: Use) -> Verdict { @ledger.verdict(use, @today.period(@now)) }

// Says whether a use is allowed now. If so, it says when it would be stopped if the child did only
// that from now on. If not, it says when it could resume if the child did nothing until then.
pub fn Standing.outlook(self, use: Use) -> Outlook {
  claim if use is :family_call { result == :allowed(:family_call, none) }

  // Whatever the bonuses, nothing else is allowed until this morning's bedtime is over.
  claim if use is :activity(_) and @now < @today.wake { result is :refused(:bedtime(_), _) }

  // Staying up tonight takes a parent's word for this date, and not for any other.
  claim if use is :activity(activity) and @now >= @today.bed and result is :allowed(_, _) {
    any given in @child.bonuses_on(@today.date) {
      given.past_bedtime_by is not none and activity.falls_under(given.activity.name)
    }
  }

  match @verdict(use) {
    :allowed(grounds) => :allowed(grounds, @find_stop(use))
    :refused(reason) => :refused(reason, @find_resumption(use))
  }
}

fn Standing.find_stop(self, use: Use) -> Stop? {
  claim if use is :family_call { result is none }

  uses = [use]
  var future = copy self
  for minutes_left in 1..=days_ahead * minutes_per_day {
    future.pass_minute(uses)
    if future.verdict(use) is :refused(reason) {
      return Stop { at: start_of(future.now), minutes_left, reason }
    }
  }

  none
}

fn Standing.find_resumption(self, use: Use) -> Moment? {
  var future = copy self
  for _ in 1..=days_ahead * minutes_per_day {
    future.pass_minute([])
    if future.verdict(use) is :allowed(_) { return start_of(future.now) }
  }

  none
}
