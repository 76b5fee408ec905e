// Where a child stands at one moment: what's been used this week, what's allowed now, when that
// ends and why. The past and the future go through the same ledger, a minute at a time, so a
// forecast can't disagree with the count that follows it.
part standing_bonuses, standing_counts, standing_forecast, standing_week

import time { Date, epoch_day }
import ./activity { Activity, Use }
import ./bonus { Bonus, Origin }
import ./calendar {
  Calendar, Minute, days_after, micros_at, minute_of, minutes_per_day, monday_of, start_of,
  week_number,
}
import ./child { Child }
import ./family { Family }
import ./ledger { Grounds, Ledger, Refusal, Verdict }
import ./timetable { Day, is_covered }
import ./usage { Span, are_uses_at, merge, still_on, without_finished }

pub const days_ahead = 7

// `stop` and `resumes` are none if the answer doesn't change within `days_ahead`.
pub type Outlook = allowed(Grounds, stop: Stop?) | refused(Refusal, resumes: Moment?)

pub data Stop { at: Moment, minutes_left: Int, reason: Refusal }

// The ledger as a day left it.
pub data DayRecord { date: Date, ledger: Ledger }

pub type Standing {
  pub readonly calendar: Calendar,
  pub readonly child: Child,
  pub readonly now: Minute,  // The first minute that hasn't been counted.
  pub readonly today: Day,
  pub readonly ledger: Ledger,
  pub readonly still_on: List<Activity>,  // Outlooks assume that these are turned off.
  pub readonly school_ended: Date?,       // The last day of the child's terms, once that's past.
  past_days: List<DayRecord> = [],        // Since Monday.
}
  // Today has its own date's rules, and the week so far has every day since Monday.
  claim @child.timetable.day(@calendar, @today.date) returns _
  claim @today == @child.timetable.day(@calendar, @today.date)
  claim is_week_of(@child, @past_days + [DayRecord { date: @today.date, ledger: @ledger }])

  // Each day's pauses decide which allowances carry from it.
  claim every past in @past_days { heeds_pauses(past.ledger, @child, @calendar, past.date) }
  claim heeds_pauses(@ledger, @child, @calendar, @today.date)

  // Each day began with just its own date's bonuses, and what the day before left of kept ones.
  claim has_due_bonuses(@child, @past_days + [DayRecord { date: @today.date, ledger: @ledger }])

// Counts the child's use from the start of the week until `now`. Nothing older can matter, and use
// after `now` is left out, so the same log can answer for any moment.
pub fn Standing.new(
  family: Family,
  child_name: Str,
  take log: List<Span>,
  now: Moment,
) -> Standing {
  claim succeeds
    == (family.child(child_name) succeeds and family.calendar.date_of(minute_of(now)) succeeds)
  claim if succeeds {
    identical(result.child, family.child(child_name))
      and identical(result.calendar, family.calendar)
      and result.now == minute_of(now) < result.today.end
  }

  // No minute since the start of Monday is skipped, repeated or put in another day.
  claim if succeeds {
    monday = monday_of(family.calendar.date_of(minute_of(now)))
    result.days()[0].date == monday
      and result.has_counted(without_finished(old log), family.calendar.reaches(monday, 0))
  }

  claim if succeeds {
    result.still_on == still_on(family, without_finished(old log), result.child.name, result.now)
  }

  claim if succeeds {
    result.school_ended
      == result.child.timetable.school.ended_before(family.calendar.date_of(minute_of(now)))
  }

  calendar = family.calendar
  child = family.child(child_name)
  date = calendar.date_of(minute_of(now))
  monday = child.timetable.day(calendar, monday_of(date))
  spans = without_finished(log)
  ledger = open_ledger(child, monday)

  // Monday has only its own bonuses.
  proof new_day_has_due_bonuses(child, [], DayRecord { date: monday.date, ledger })
  var standing = Standing {
    calendar,
    child,
    now: calendar.reaches(monday.date, 0),
    today: monday,
    ledger,
    still_on: still_on(family, spans, child.name, minute_of(now)),
    school_ended: child.timetable.school.ended_before(date),
  }

  spec first = standing.now
  prove standing.has_counted(spans, first)
  standing.count_until(minute_of(now), spans)

  proof week_begins_on(standing, monday_of(date))
  standing
}

fn Standing.count_until(edit self, end: Minute, spans: [Span]) {
  proved require @has_counted(spans, @now)
  claim @now == end < @today.end and @comes_after(old self)
  claim if @is_in_week_of(old self) { @has_counted(spans, old @now) }
  claim before Standing.pass_minute(standing, uses) {
    are_uses_at(uses, spans, standing.child.name, standing.now)
  }

  @turn_finished_days()
  for passed, uses in merge(spans, @child.name, @now, end) {
    invariant @now == old @now + passed < @today.end and @comes_after(old self)

    // The counts are right for every minute so far.
    invariant if @is_in_week_of(old self) { @has_counted(spans, old @now) }

    @pass_minute(uses)
  }
}

fn open_ledger(child: Child, monday: Day) -> Ledger {
  pauses = child.pauses_for_carrying(monday)
  Ledger.new(child.limits, monday.kind, child.bonuses_on(monday.date), pauses)
}

fn Standing.pass_minute(edit self, uses: [Use]) {
  claim @now == old @now + 1 < @today.end and @comes_after(old self)
  claim every spans: List<Span> {
    every first: Minute {
      if (old self).has_counted(spans, first)
          and old @now < old @today.end
          and are_uses_at(uses, spans, @child.name, old @now)
          and @is_in_week_of(old self) {
        @has_counted(spans, first)
      }
    }
  }

  // The ledger records the minute once, under that minute's rules, and then days only turn. So
  // what's claimed of `Ledger.record` holds for each minute of the week, and of a forecast.
  claim (old @ledger).after_minute(uses, (old @today).period(old @now)) is some(ledger)
    and @only_adds_days_to(
      if @is_in_week_of(old self) {
        old @past_days + [DayRecord { date: old @today.date, ledger }]
      } else {
        []
      }
    )

  claim if uses.all(use => (old self).verdict(use) is :allowed(_)) {
    @is_no_further_over_than(old self)
  }

  @count_minute(uses)
  @turn_finished_days()
}

fn Standing.count_minute(edit self, uses: [Use]) {
  claim @now == old @now + 1 and @today == old @today and @past_days == old @past_days
  claim @comes_after(old self)
  claim every spans: List<Span> {
    every first: Minute {
      if (old self).has_counted(spans, first)
          and old @now < old @today.end
          and are_uses_at(uses, spans, @child.name, old @now) {
        @has_counted(spans, first)
      }
    }
  }

  claim (old @ledger).after_minute(uses, (old @today).period(old @now)) == @ledger

  @ledger.record(uses, @today.period(@now))
  @now += 1
  proof spending_keeps_due_bonuses(
    @child,
    @past_days,
    DayRecord { date: @today.date, ledger: old @ledger },
    DayRecord { date: @today.date, ledger: @ledger },
  )
  proof minute_keeps_counts(old self, self, uses)
}

// This loops because a change of zone can leave a day with no minutes.
fn Standing.turn_finished_days(edit self) {
  claim @now == old @now < @today.end and @comes_after(old self)
  claim @keeps_counts_of(old self)
  claim @has_only_turned_since(old self)

  while @now >= @today.end {
    invariant @now == old @now and @comes_after(old self)
    invariant @keeps_counts_of(old self)
    invariant @has_only_turned_since(old self)

    @turn_day()
  }
}

fn Standing.turn_day(edit self) {
  proved require @now >= @today.end
  claim epoch_day(@today.date) == epoch_day(old @today.date) + 1
  claim @now == old @now and @comes_after(old self)
  claim @keeps_counts_of(old self)
  claim @has_only_turned_since(old self)

  next = @child.timetable.day(@calendar, days_after(@today.date, 1))
  if next.date.weekday() == 1 {
    @past_days.clear()
    @ledger = open_ledger(@child, next)
  } else {
    @past_days.push(DayRecord { date: @today.date, ledger: @ledger })
    @ledger.begin_day(next.kind, @child.bonuses_on(next.date), @child.pauses_for_carrying(next))
  }

  // Either way, the ledger has the child's allowances for the new day.
  prove @ledger.is_for(@child.limits, next.kind)
  @today = next
  proof new_day_has_due_bonuses(@child, @past_days, DayRecord {
    date: @today.date,
    ledger: @ledger,
  })

  prove every spans: List<Span> {
    every first: Minute {
      if (old self).has_counted(spans, first) and @today.date.weekday() != 1 {
        @has_counted(spans, first)
      }
    }
  } by {
    if (old self).has_counted(spans, first) and @today.date.weekday() != 1 {
      // The day that ended keeps its minutes, and the new one begins with none.
      new_day_keeps_counts(old self, self, spans, first)
    }
  }
}

// Returns each day since Monday, ending with today so far.
pub fn Standing.week(self) -> List<DayRecord> {
  claim result == @days()

  // An allowance that's paused in the daytime saves nothing from that day.
  claim every number, record in result {
    day = @child.timetable.day(@calendar, record.date)
    every at, account in record.ledger.accounts {
      if @child.timetable.is_paused_in_daytime(day, account.activity) {
        account.for_weekend() <= account.saved
          and if number + 1 < result.size {
            result[number + 1].ledger.accounts[at].saved == account.saved
          }
      }
    }
  }

  // Carried minutes can be spent only on Saturday and Sunday. Those that are spent and those that
  // are left add up to what this week's unpaused weekdays left unused, within the limits.
  claim every at, limit in @child.limits {
    carried = min(left_unused(result, at), limit.allowance.carry.per_week)
    carried_spent(result, at) + @ledger.accounts[at].carried_left()
      == if @today.date.weekday() <= 5 { 0 } else { carried }
  } by {
    carried_minutes_balance(@child, result, at)
  }

  // However many days a bonus is kept, it gives no more minutes in all than it was given, and
  // those that it hasn't given are still there.
  claim every number, record in result {
    every position, given in @child.bonuses_on(record.date) {
      if given.kept_from is some(origin) {
        kept_spent(result, origin) <= given.minutes
          and kept_spent(result, origin) + left_of(@ledger.bonuses, origin) == given.minutes
      }
    }
  } by {
    kept_minutes_balance(@child, result, number, position)
  }

  // No bonus is in force before its date or in another week, and only a kept one after its date.
  claim every number, record in result {
    every bonus in record.ledger.bonuses { is_rightly_in_force(bonus, @child, record.date) }
  } by {
    bonuses_are_rightly_in_force(@child, result, number)
  }

  // No bonus is missing on its own date.
  claim every number, record in result {
    every given in @child.bonuses_on(record.date) {
      any bonus in record.ledger.bonuses { bonus.has_terms_of(given) }
    }
  } by {
    no_bonus_is_missing(@child, result, number)
  }

  proof paused_days_save_nothing(@child, @days())
  prove every record in @days() { heeds_pauses(record.ledger, @child, @calendar, record.date) }
  prove every record in @days() {
    day = @child.timetable.day(@calendar, record.date)
    every account in record.ledger.accounts {
      account.forfeits_carry == @child.timetable.is_paused_in_daytime(day, account.activity)
    }
  }

  @past_days + [DayRecord { date: @today.date, ledger: @ledger }]
}

fn Standing.verdict(self, use: Use) -> Verdict {
  // The forecast's claims lean on this function, so it has one of its own.
  claim result == @ledger.verdict(use, @today.period(@now))

  @ledger.verdict(use, @today.period(@now))
}

// Says whether a use is allowed now. If so, it says when it would be stopped if the child did only
// that from now on. If not, it says when it could resume if the child did nothing until then.
pub fn Standing.outlook(self, use: Use) -> Outlook {
  claim if use is :family_call { result == :allowed(:family_call, none) }

  // Whatever the bonuses, nothing else is allowed until this morning's bedtime is over.
  claim if use is :activity(activity) and @now < @today.wake {
    result is :refused(reason, _)
      and (reason is :bedtime(_) or is_covered(@today.pauses, @now, activity))
  }

  // While a pause or off hours cover something, no minutes of any kind allow it.
  claim if use is :activity(activity) and is_covered(@today.off_hours, @now, activity) {
    result is :refused(_, _)
  }

  claim if use is :activity(activity) and @calendar.reaches(@today.date, 0) <= @now < @today.end {
    (result is :refused(:paused(_, _), _)) == is_covered(@child.timetable.pauses, @now, activity)
  }

  // Staying up tonight takes a parent's word for this date, and not for any other.
  claim if use is :activity(activity) and @now >= @today.bed and result is :allowed(_, _) {
    any given in @child.bonuses_on(@today.date) {
      given.past_bedtime_by is not none and activity.falls_under(given.activity.name)
    }
  }

  // What's allowed has a minute left in each allowance that it counts toward.
  claim if result is :allowed(_, _) { @ledger.has_minute_for(use, @today.period(@now)) }

  // The answer is the ledger's for this minute, and changes just when it says.
  claim match result {
    :allowed(grounds, stop) => @verdict(use) == :allowed(grounds) and @is_true_stop(use, stop)
    :refused(reason, resumes) =>
      @verdict(use) == :refused(reason) and @is_true_resumption(use, resumes)
  }

  // Going on until the stop, or all week if there's none, puts the child over no allowance.
  claim if result is :allowed(_, stop) {
    @is_safe_for(stop?.minutes_left else minutes_ahead(), use)
  }

  proof bonuses_are_rightly_in_force(@child, @days(), @past_days.size)
  match @verdict(use) {
    :allowed(grounds) => :allowed(grounds, @find_stop(use))
    :refused(reason) => :refused(reason, @find_resumption(use))
  }
}

fn Standing.find_stop(self, use: Use) -> Stop? {
  proved require @verdict(use) is :allowed(_)
  claim if use is :family_call { result is none }
  claim @is_true_stop(use, result)
  claim @is_safe_for(result?.minutes_left else minutes_ahead(), use)

  uses = [use]
  var future = copy self
  for minutes_left in 1..=days_ahead * minutes_per_day {
    invariant identical(some(future), @after(minutes_left - 1, [use]))
      and future.now == @now + minutes_left - 1
    invariant @allows_for(minutes_left, use)
    invariant future.comes_after(self) and future.is_no_further_over_than(self)
    invariant @is_safe_for(minutes_left - 1, use)

    future.pass_minute(uses)
    if future.verdict(use) is :refused(reason) {
      return Stop { at: start_of(future.now), minutes_left, reason }
    }
  }

  none
}

fn Standing.find_resumption(self, use: Use) -> Moment? {
  proved require @verdict(use) is :refused(_)
  claim @is_true_resumption(use, result)

  var future = copy self
  for wait in 1..=days_ahead * minutes_per_day {
    invariant identical(some(future), @after(wait - 1, [])) and future.now == @now + wait - 1
    invariant @refuses_for(wait, use)

    future.pass_minute([])
    if future.verdict(use) is :allowed(_) { return start_of(future.now) }
  }

  none
}
