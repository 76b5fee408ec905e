// One allowance through one week: what it gives each day, what has been drawn from it, and what it
// carries to the weekend.
import ./activity { Activity }

pub type Minutes = Int where 0 <= it

// How many unused minutes may be put aside for the weekend.
pub data Carry { per_day: Minutes, per_week: Minutes }

// A daily limit on an activity, and on all that's inside that activity.
pub data Allowance {
  activity: Text,
  school_day: Minutes,
  day_off: Minutes,
  carry: Carry = Carry { per_day: 0, per_week: 0 },
}

// An allowance whose activity has been looked up.
pub data Limit { allowance: Allowance, activity: Activity }
  where activity.name == allowance.activity

pub type DayKind = school_day | holiday | weekend

// One day's minutes of use, by what paid for them. Nothing paid for those that are `over`.
pub data Drawn { usual: Minutes = 0, bonus: Minutes = 0, carried: Minutes = 0, over: Minutes = 0 }

pub spec fn Drawn.minutes(self) -> Int { @usual + @bonus + @carried + @over }

pub fn Drawn.total(self) -> Int {
  claim result == @minutes()

  @usual + @bonus + @carried + @over
}

pub type Account {
  pub readonly allowance: Allowance,
  pub readonly activity: Activity,
  pub readonly day: DayKind,
  pub readonly forfeits_carry: Bool,  // A pause stops it putting anything aside today.
  pub readonly drawn: Drawn = Drawn {},
  pub readonly saved: Minutes = 0,          // Put aside on this week's earlier days.
  pub readonly spent_earlier: Minutes = 0,  // The part of `saved` that earlier days spent.
}
  claim @drawn.usual <= if @day is :school_day { @allowance.school_day } else { @allowance.day_off }
  claim @saved <= @allowance.carry.per_week
  // No carried minute is spent twice, or before the weekend.
  claim @spent_earlier + @drawn.carried <= @saved
  claim @day is :weekend or @drawn.carried == 0
  // The usual minutes go first, so any that are left were really unused. Going over comes last.
  claim if @drawn.carried > 0 or @drawn.over > 0 {
    @drawn.usual == if @day is :school_day { @allowance.school_day } else { @allowance.day_off }
  }
  claim if @drawn.over > 0 and @day is :weekend { @spent_earlier + @drawn.carried == @saved }

pub spec fn Account.is_for(self, limit: Limit) -> Bool {
  @allowance == limit.allowance and @activity == limit.activity
}

// Opens the account on a Monday, with nothing carried from the week before.
pub fn Account.new(limit: Limit, day: DayKind, forfeits_carry: Bool = false) -> Account {
  claim result.saved == 0 and result.drawn == Drawn {}
  claim result.is_for(limit) and result.day == day and result.forfeits_carry == forfeits_carry

  Account { allowance: limit.allowance, activity: limit.activity, day, forfeits_carry }
}

// Returns the minutes that the allowance gives today.
pub fn Account.usual(self) -> Minutes {
  match @day {
    :school_day => @allowance.school_day
    :holiday | :weekend => @allowance.day_off
  }
}

pub fn Account.usual_left(self) -> Minutes {
  claim result + @drawn.usual
    == if @day is :school_day { @allowance.school_day } else { @allowance.day_off }

  @usual() - @drawn.usual
}

// Returns the carried minutes that can still be spent today.
pub fn Account.carried_left(self) -> Minutes {
  claim if @day is :weekend {
    result + @drawn.carried + @spent_earlier == @saved
  } else {
    result == 0
  }

  if @day is :weekend { @saved - @spent_earlier - @drawn.carried } else { 0 }
}

pub fn Account.is_used_up(self) -> Bool { @usual_left() == 0 and @carried_left() == 0 }

// Counts one minute of use. Today's minutes go before the carried ones, which last longer.
pub fn Account.draw(edit self, is_paid_by_bonus: Bool) {
  claim @drawn.minutes() == (old self).drawn.minutes() + 1
  claim @drawn.bonus == old @drawn.bonus + Int(is_paid_by_bonus)
  claim (@drawn.over > old @drawn.over) == ((old self).is_used_up() and not is_paid_by_bonus)
  claim identical(self, Account { ..old self, drawn: @drawn })

  // A minute that nothing else paid for costs exactly one of the minutes that were left.
  claim @usual_left() + @carried_left()
    == (old self).usual_left()
      + (old self).carried_left()
      - if is_paid_by_bonus or (old self).is_used_up() { 0 } else { 1 }

  if is_paid_by_bonus {
    @drawn.bonus += 1
  } else if @usual_left() > 0 {
    @drawn.usual += 1
  } else if @carried_left() > 0 {
    @drawn.carried += 1
  } else {
    @drawn.over += 1
  }
}

// The usual minutes that a weekday with no pause left unused, up to the limit for one day.
pub spec fn Account.spare(self) -> Int {
  if @day is :weekend or @forfeits_carry { 0 } else { min(@usual_left(), @allowance.carry.per_day) }
}

// This account is for the day after `before`, and has just what that day left to it.
pub spec fn Account.follows(self, before: Account) -> Bool {
  @allowance == before.allowance
    and @activity == before.activity
    and @saved == min(before.saved + before.spare(), @allowance.carry.per_week)
    and @spent_earlier == before.spent_earlier + before.drawn.carried
}

// Returns the minutes that would be put aside for the weekend if the day ended now.
fn Account.leftover(self) -> Minutes {
  if @day is :weekend or @forfeits_carry { return 0 }
  carry = @allowance.carry
  min(@usual_left(), min(carry.per_day, carry.per_week - @saved))
}

// Returns the carried minutes that the rest of the weekend would have if the day ended now.
pub fn Account.for_weekend(self) -> Minutes {
  claim if @forfeits_carry { result <= @saved }
  claim every next: Account {
    if next.follows(self) { result == next.saved - next.spent_earlier }
  }

  @saved - @spent_earlier - @drawn.carried + @leftover()
}

// Ends today, and begins the next day of the same week.
pub fn Account.begin_day(edit self, day: DayKind, forfeits_carry: Bool = false) {
  // Only a weekday's unused minutes are put aside, and as many of them as the limits allow. A
  // paused day saves nothing, and loses nothing that was saved.
  claim 0 <= @saved - old @saved <= min((old self).usual_left(), @allowance.carry.per_day)
  claim if old @day is :weekend or old @forfeits_carry {
    @saved == old @saved
  } else {
    @saved - old @saved == (old self).usual_left()
      or @saved - old @saved == @allowance.carry.per_day
      or @saved == @allowance.carry.per_week
  }

  // What Saturday spent doesn't come back on Sunday, and what it didn't spend is still there.
  claim if old @day is :weekend and day is :weekend { @carried_left() == (old self).carried_left() }
  claim @drawn == Drawn {}
    and @day == day
    and @forfeits_carry == forfeits_carry
    and @follows(old self)

  self = Account {
    allowance: @allowance,
    activity: @activity,
    day,
    forfeits_carry,
    saved: @saved + @leftover(),
    spent_earlier: @spent_earlier + @drawn.carried,
  }
}
