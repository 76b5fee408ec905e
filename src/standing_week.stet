// What a standing's claims mean by a week of days that follow on. None of this is built.
part of standing

// Each day since Monday, ending with today so far.
spec fn Standing.days(self) -> [DayRecord] {
  @past_days + [DayRecord { date: @today.date, ledger: @ledger }]
}

// The days run from a Monday with no gaps, and each has the child's allowances for its date.
// Monday has nothing carried, and each other day has just what the one before left to it.
spec fn is_week_of(child: Child, days: [DayRecord]) -> Bool {
  every at, day in days {
    day.date.weekday() == at + 1
      and epoch_day(day.date) == epoch_day(days[0].date) + at
      and day.ledger.is_for(child.limits, child.timetable.school.day_kind(day.date))
      and if at == 0 {
        every account in day.ledger.accounts { account.saved == 0 }
      } else {
        day.ledger.follows(days[at - 1].ledger)
      }
  }
}

// An account forfeits its carry just if its activity is paused in this day's daytime.
spec fn heeds_pauses(ledger: Ledger, child: Child, calendar: Calendar, date: Date) -> Bool {
  opaque
  child.timetable.day(calendar, date) returns _ and every account in ledger.accounts {
    account.forfeits_carry
      == child.timetable.is_paused_in_daytime(child.timetable.day(calendar, date), account.activity)
  }
}

// It has these days just as they are, and any that follow them have nothing counted or spent.
spec fn Standing.only_adds_days_to(self, earlier: [DayRecord]) -> Bool {
  earlier.size <= @days().size and every at, day in @days() {
    if at < earlier.size {
      day == earlier[at]
    } else {
      day.ledger.is_unused() and every bonus in day.ledger.bonuses { bonus.spent == 0 }
    }
  }
}

// Nothing has happened since `before`, except that days have turned. A new week has none of them.
spec fn Standing.has_only_turned_since(self, before: Standing) -> Bool {
  @only_adds_days_to(if @is_in_week_of(before) { before.days() } else { [] })
}

// The carried minutes that these days spent, of the child's allowance at this position.
spec fn carried_spent(days: [DayRecord], at: Int) -> Int {
  days.sum(day => day.ledger.accounts.get(at)?.drawn.carried else 0)
}

// The minutes of that allowance that their unpaused weekdays left unused, up to each day's limit.
spec fn left_unused(days: [DayRecord], at: Int) -> Int {
  days.sum(day => day.ledger.accounts.get(at)?.spare() else 0)
}

proof fn carrying_adds_up(child: Child, days: [DayRecord], at: Int, count: Int) {
  require is_week_of(child, days), 0 <= at < child.limits.size, 0 <= count < days.size
  decreases count

  spec account = days[count].ledger.accounts[at]
  claim account.spent_earlier == carried_spent(days[..count], at)
  claim if count <= 5 { account.spent_earlier == 0 }
  claim account.saved
    == min(left_unused(days[..count], at), child.limits[at].allowance.carry.per_week)

  if count > 0 { carrying_adds_up(child, days, at, count - 1) }
}

proof fn carried_minutes_balance(child: Child, days: [DayRecord], at: Int) {
  require is_week_of(child, days), 0 <= at < child.limits.size, days.size > 0

  spec last = days.size - 1
  spec account = days[last].ledger.accounts[at]
  spec carried = min(left_unused(days, at), child.limits[at].allowance.carry.per_week)
  claim carried_spent(days, at) + account.carried_left()
    == if days[last].date.weekday() <= 5 { 0 } else { carried }

  carrying_adds_up(child, days, at, last)
}

proof fn paused_days_save_nothing(child: Child, days: [DayRecord]) {
  require is_week_of(child, days)
  claim every number, day in days {
    every at, account in day.ledger.accounts {
      if account.forfeits_carry and number + 1 < days.size {
        days[number + 1].ledger.accounts[at].saved == account.saved
      }
    }
  }
}
