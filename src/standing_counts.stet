// What a standing's claims mean by counts that agree with the spans. None of this is built.
part of standing

// In this minute, some span of the child's counts toward this kind of activity.
spec fn is_used(spans: [Span], child: Text, day: Day, kind: Text, minute: Int) -> Bool {
  any span in spans {
    span.child == child and span.covers(minute) and day.counts(minute, span.use, kind)
  }
}

// Each account has drawn one minute for each that was used, from `start` until `end`.
spec fn is_count_of(
  ledger: Ledger,
  spans: [Span],
  child: Text,
  day: Day,
  start: Int,
  end: Int,
) -> Bool {
  every account in ledger.accounts {
    account.drawn.minutes() == range_list(start, end)
      .count(minute => is_used(spans, child, day, account.allowance.activity, minute))
  }
}

// The first minute after these days, if they began at `first`. A day can be empty, but no shorter.
spec fn end_of(days: [DayRecord], calendar: Calendar, first: Int) -> Int {
  last = days.last() else return first
  max(end_of(days[..days.size - 1], calendar, first), calendar.reaches(last.date, minutes_per_day))
}

// Each minute from `first` until now is in just one day, and each day's counts are the spans'.
spec fn Standing.has_counted(self, spans: [Span], first: Int) -> Bool {
  opaque
  today_start = end_of(@past_days, @calendar, first)
  today_start <= @now <= max(today_start, @today.end)
    and is_count_of(@ledger, spans, @child.name, @today, today_start, @now)
    and every at, past in @past_days {
      day = @child.timetable.day(@calendar, past.date)
      start = end_of(@past_days[..at], @calendar, first)
      is_count_of(past.ledger, spans, @child.name, day, start, max(start, day.end))
    }
}

// It's the same child on the same day or a later one, and any day that was left behind had ended.
spec fn Standing.comes_after(self, before: Standing) -> Bool {
  identical(@child, before.child)
    and identical(@calendar, before.calendar)
    and epoch_day(before.today.date) <= epoch_day(@today.date)
    and every date: Date {
      if epoch_day(before.today.date) <= epoch_day(date) < epoch_day(@today.date) {
        @calendar.reaches(date, minutes_per_day) <= @now
      }
    }
}

spec fn Standing.is_in_week_of(self, other: Standing) -> Bool {
  week_number(@today.date) == week_number(other.today.date)
}

// Unless a new week has begun, it agrees with any spans that `before` did.
spec fn Standing.keeps_counts_of(self, before: Standing) -> Bool {
  every spans: List<Span> {
    every first: Minute {
      if before.has_counted(spans, first) and @is_in_week_of(before) { @has_counted(spans, first) }
    }
  }
}

proof fn new_day_keeps_counts(before: Standing, after: Standing, spans: [Span], first: Int) {
  require before.has_counted(spans, first), after.now == before.now >= before.today.end
  require identical(after.child, before.child), identical(after.calendar, before.calendar)
  require after.past_days == before.days(), after.ledger.is_unused()
  claim after.has_counted(spans, first)

  prove every at in 0..=before.past_days.size { after.past_days[..at] == before.past_days[..at] }
  prove end_of(after.past_days, after.calendar, first) == after.now
}

proof fn week_begins_on(standing: Standing, monday: Date) {
  require monday.weekday() == 1, week_number(monday) == week_number(standing.today.date)
  claim standing.days()[0].date == monday

  prove standing.days()[standing.past_days.size].date == standing.today.date
  prove epoch_day(standing.days()[0].date) == epoch_day(monday)
}

proof fn count_grows(
  before: Ledger,
  after: Ledger,
  uses: [Use],
  spans: [Span],
  child: Text,
  day: Day,
  start: Int,
  minute: Minute,
) {
  require is_count_of(before, spans, child, day, start, minute), start <= minute
  require are_uses_at(uses, spans, child, minute), draws_minute(before, after, uses, day, minute)
  claim is_count_of(after, spans, child, day, start, minute + 1)

  prove every at, account in after.accounts {
    account.drawn.minutes()
      == before.accounts[at].drawn.minutes()
        + Int(is_used(spans, child, day, account.allowance.activity, minute))
  }
}

// Each account has drawn one more minute if any of the uses counts toward it, and otherwise none.
spec fn draws_minute(before: Ledger, after: Ledger, uses: [Use], day: Day, minute: Int) -> Bool {
  after.accounts.size == before.accounts.size and every at, account in after.accounts {
    account.allowance == before.accounts[at].allowance
      and account.drawn.minutes()
        == before.accounts[at].drawn.minutes()
          + Int(any use in uses { day.counts(minute, use, account.allowance.activity) })
  }
}

proof fn minute_keeps_counts(before: Standing, after: Standing, uses: [Use]) {
  require after.now == before.now + 1,
    after.today == before.today,
    after.past_days == before.past_days
  require identical(after.child, before.child), identical(after.calendar, before.calendar)
  require draws_minute(before.ledger, after.ledger, uses, before.today, before.now)
  claim every spans: List<Span> {
    every first: Minute {
      if before.has_counted(spans, first)
          and before.now < before.today.end
          and are_uses_at(uses, spans, before.child.name, before.now) {
        after.has_counted(spans, first)
      }
    }
  } by {
    count_grows(
      before.ledger,
      after.ledger,
      uses,
      spans,
      before.child.name,
      before.today,
      end_of(before.past_days, before.calendar, first),
      before.now,
    )
  }
}
