// One child's allowances through one week. The ledger knows nothing of clocks: it's told of one
// minute at a time, and says whether the next is allowed.
import ./account { Account, DayKind, Limit, Minutes }
import ./activity { Activity, Ban, Night, Period, Use, any_covered }
import ./bonus { Bonus, choose, in_spending_order, is_paid }

pub type Verdict = allowed(Grounds) | refused(Refusal)
pub type Grounds = family_call | free_hours | time_left | past_bedtime(parent: Text)

pub type Refusal =
  | paused(parent: Text, activity: Text)
  | bedtime(Night)
  | off_hours(name: Text)
  | used_up(activity: Text)

pub type Ledger {
  pub readonly accounts: List<Account>,        // Each comes before those that are inside it.
  pub readonly bonuses: List<Bonus>,           // Today's.
  pub readonly bedtime_broken: Minutes = 0,    // Today's use at bedtime that no parent allowed.
  pub readonly pause_broken: Minutes = 0,      // Today's use that a pause covered.
  pub readonly off_hours_broken: Minutes = 0,  // Today's use that off hours covered.
}

// There's one account for each of these limits, on this kind of day.
pub spec fn Ledger.is_for(self, limits: [Limit], day: DayKind) -> Bool {
  @accounts.size == limits.size
    and every at, account in @accounts { account.is_for(limits[at]) and account.day == day }
}

// Just the accounts whose own activities these pauses cover put nothing aside today.
pub spec fn Ledger.forfeits_carry_under(self, pauses: [Ban]) -> Bool {
  every account in @accounts {
    account.forfeits_carry == any pause in pauses { pause.covers(account.activity) }
  }
}

// Nothing has been counted today.
pub spec fn Ledger.is_unused(self) -> Bool {
  @bedtime_broken == 0
    and @pause_broken == 0
    and @off_hours_broken == 0
    and every account in @accounts { account.drawn.minutes() == 0 }
}

// Today's bonuses as the day began.
pub spec fn Ledger.opening_bonuses(self) -> [Bonus] { @bonuses.map(bonus => bonus.unspent()) }

// What today's bonuses would leave to the next day of the week.
pub spec fn Ledger.passed_on(self) -> [Bonus] { @bonuses.filter_map(bonus => bonus.passed_on()) }

// This ledger is for the day after `before`.
pub spec fn Ledger.follows(self, before: Ledger) -> Bool {
  @accounts.size == before.accounts.size
    and every at, account in @accounts { account.follows(before.accounts[at]) }
}

// Opens the ledger on a Monday. `pauses` are those in force at some time that day, outside bedtime.
pub fn Ledger.new(limits: [Limit], day: DayKind, bonuses: [Bonus], pauses: [Ban] = []) -> Ledger {
  claim every account in result.accounts { account.saved == 0 }
  claim is_permutation(result.bonuses, bonuses)
  claim result.is_for(limits, day) and result.is_unused()
  claim result.forfeits_carry_under(pauses)

  Ledger {
    accounts: limits.map(
      limit => Account.new(limit, day, pauses.any(pause => pause.covers(limit.activity)))
    ),
    bonuses: in_spending_order(bonuses),
  }
}

// Ends today, and begins the next day of the same week. What's left of today's bonuses is lost,
// unless they're kept. `pauses` is as for `Ledger.new`.
pub fn Ledger.begin_day(edit self, day: DayKind, bonuses: [Bonus], pauses: [Ban] = []) {
  claim is_permutation(@bonuses, (old self).passed_on() + bonuses)
  claim @follows(old self) and @is_unused() and @forfeits_carry_under(pauses)
  claim every account in @accounts { account.day == day }

  for edit account in @accounts {
    account.begin_day(day, pauses.any(pause => pause.covers(account.activity)))
  }

  @bonuses = in_spending_order(@bonuses.filter_map(bonus => bonus.leftover()) + bonuses)
  @bedtime_broken = 0
  @pause_broken = 0
  @off_hours_broken = 0
}

fn Ledger.stops(self, activity: Activity, account: Account) -> Bool {
  activity.falls_under(account.allowance.activity)
    and account.is_used_up()
    and not @bonuses.any(bonus => bonus.is_open_to(activity) and bonus.pays_for(account))
}

// The allowance has usual, carried or bonus minutes left for the activity.
spec fn Ledger.can_pay(self, account: Account, activity: Activity) -> Bool {
  account.usual_left() > 0 or account.carried_left() > 0 or any bonus in @bonuses {
    bonus.spent < bonus.minutes
      and activity.falls_under(bonus.activity.name)
      and bonus.activity.falls_under(account.allowance.activity)
  }
}

// The use would count toward this allowance, which has nothing left for it.
spec fn Ledger.is_short(self, account: Account, use: Use, period: Period) -> Bool {
  use is :activity(activity)
    and period.counts([use], account.allowance.activity)
    and not @can_pay(account, activity)
}

// Each allowance that the use would count toward has a minute left for it.
pub spec fn Ledger.has_minute_for(self, use: Use, period: Period) -> Bool {
  every account in @accounts { not @is_short(account, use, period) }
}

fn Ledger.bedtime_forbids(self, use: Use, period: Period) -> Bool {
  // Bedtime stops all but family calls, unless it's tonight's and a parent said so of a bonus for
  // the use that has minutes left.
  claim result
    == (period.is_bedtime() and use is :activity(activity) and not any bonus in @bonuses {
      period.phase is :tonight(_)
        and bonus.past_bedtime_by is not none
        and bonus.spent < bonus.minutes
        and activity.falls_under(bonus.activity.name)
    })

  period.is_bedtime()
    and use is :activity(activity)
    and not @bonuses.any(bonus => bonus.lifts_bedtime_for(activity, period))
}

// Says whether one more minute of this use is allowed, and why. A pause is named first, then
// bedtime, then off hours, and then an allowance, before those inside it.
pub fn Ledger.verdict(self, use: Use, period: Period) -> Verdict {
  claim if use is :family_call { result == :allowed(:family_call) }

  // No minutes of any kind get past a pause, and the one that's named is the first to cover the
  // use.
  claim (result is :refused(:paused(_, _)))
    == (use is :activity(activity) and period.pauses.any(ban => ban.covers(activity)))
  claim if result is :refused(:paused(parent, kind)) {
    use is :activity(activity)
      and period.pauses.first_where(ban => ban.covers(activity)) is some(first)
      and first.source == parent
      and first.activity == kind
  }

  claim (result is :refused(:bedtime(_)))
    == (@bedtime_forbids(use, period) and result is not :refused(:paused(_, _)))

  claim if result is :refused(:bedtime(night)) {
    period.phase == :last_night(night) or period.phase == :tonight(night)
  }

  // No minutes of any kind get past off hours, and those that are named are the first to cover it.
  claim if use is :activity(activity) and period.off_hours.any(ban => ban.covers(activity)) {
    result is :refused(:paused(_, _) | :bedtime(_) | :off_hours(_))
  }

  claim if result is :refused(:off_hours(name)) {
    use is :activity(activity)
      and period.off_hours.first_where(ban => ban.covers(activity))?.source == name
  }

  // An allowance that's given as the reason is one that the use counts toward, and has no usual,
  // carried or bonus minutes left for it. It's the first such.
  claim if result is :refused(:used_up(kind)) {
    any at, account in @accounts {
      account.allowance.activity == kind
        and @is_short(account, use, period)
        and every earlier in 0..at { not @is_short(@accounts[earlier], use, period) }
    }
  }

  // What's allowed has a minute left, and the grounds that are given are true.
  claim if result is :allowed(_) { @has_minute_for(use, period) }
  claim if result is :allowed(grounds) and use is :activity(activity) {
    match grounds {
      :family_call => false
      :free_hours => not period.counts([use], activity.name)
      :time_left => period.phase is :daytime and period.counts([use], activity.name)
      :past_bedtime(parent) => period.phase is :tonight(_) and any bonus in @bonuses {
        bonus.past_bedtime_by == parent
          and bonus.spent < bonus.minutes
          and activity.falls_under(bonus.activity.name)
      }
    }
  }

  :activity(activity) = use else return :allowed(:family_call)
  if period.pauses.first_where(ban => ban.covers(activity)) is some(ban) {
    return :refused(:paused(ban.source, ban.activity))
  }

  if period.is_free(activity) { return :allowed(:free_hours) }

  var grounds = Grounds.time_left
  if period.phase is :last_night(night) | :tonight(night) {
    bonus = @bonuses.first_where(bonus => bonus.lifts_bedtime_for(activity, period))
    grounds = :past_bedtime(bonus?.past_bedtime_by else return :refused(:bedtime(night)))
  }

  if period.off_hours.first_where(ban => ban.covers(activity)) is some(ban) {
    return :refused(:off_hours(ban.source))
  }

  if @accounts.first_where(account => @stops(activity, account)) is some(account) {
    return :refused(:used_up(account.allowance.activity))
  }

  :allowed(grounds)
}

// Counts one minute in which all of `uses` went on, whether or not they were allowed.
pub fn Ledger.record(edit self, uses: [Use], period: Period) {
  // However many devices are on, an allowance loses one minute if any use falls under it.
  claim @accounts.size == (old @accounts).size
  claim every at, before in old @accounts {
    if period.counts(uses, before.allowance.activity) {
      @accounts[at].drawn.minutes() == before.drawn.minutes() + 1
    } else {
      @accounts[at] == before
    }
  }

  // A bonus never grows. It loses at most one minute, and only to its own activity.
  claim @bonuses.size == (old @bonuses).size
  claim every at, before in old @bonuses {
    @bonuses[at] == before
      or (period.counts(uses, before.activity.name)
        and @bonuses[at].spent == before.spent + 1
        and @bonuses[at].has_terms_of(before))
  }

  // An allowance is let off a minute only if a bonus for it really loses one.
  claim every at, before in old @accounts {
    if @accounts[at].drawn.bonus != before.drawn.bonus {
      any other, bonus in old @bonuses {
        bonus.pays_for(before) and @bonuses[other].spent == bonus.spent + 1
      }
    }
  }

  // Counting a minute never adds carried minutes, or gives back any that were spent.
  claim every at, before in old @accounts {
    @accounts[at].saved == before.saved and @accounts[at].carried_left() <= before.carried_left()
  }

  claim every at, before in old @accounts {
    @accounts[at].allowance == before.allowance
      and @accounts[at].activity == before.activity
      and @accounts[at].day == before.day
      and @accounts[at].forfeits_carry == before.forfeits_carry
      and @accounts[at].spent_earlier == before.spent_earlier
  }

  // Calls to family cost nothing.
  claim if uses.all(use => use is :family_call) { self == old self }

  // Doing only what's allowed never goes over an allowance.
  claim if uses.all(use => (old self).verdict(use, period) is :allowed(_)) {
    every at, before in old @accounts { @accounts[at].drawn.over == before.drawn.over }
  }

  // Each minute that's allowed past bedtime costs a minute of a bonus that a parent allowed then.
  claim every use in uses {
    if period.is_bedtime()
        and use is :activity(activity)
        and (old self).verdict(use, period) is :allowed(_) {
      any at, before in old @bonuses {
        before.lifts_bedtime_for(activity, period) and @bonuses[at].spent == before.spent + 1
      }
    }
  }

  // Until tonight's bedtime, such a bonus pays only for an allowance that has nothing else left.
  claim every at, before in old @bonuses {
    if period.phase is not :tonight(_)
        and before.past_bedtime_by is not none
        and @bonuses[at] != before {
      any account in old @accounts {
        before.pays_for(account) and account.usual_left() == 0 and account.carried_left() == 0
      }
    }
  }

  // Any use in what remains of last night, but a family call, is without permission.
  claim if period.phase is :last_night(_) and uses.any(use => use is :activity(_)) {
    @bedtime_broken == old @bedtime_broken + 1
  }

  // A minute is reported just if bedtime forbade some use in it, paused or not.
  claim @bedtime_broken
    == old @bedtime_broken + Int(uses.any(use => (old self).bedtime_forbids(use, period)))

  // Likewise for pauses and for off hours, once each however many cover however many uses.
  claim @pause_broken
    == old @pause_broken + Int(any use in uses {
      use is :activity(activity) and any ban in period.pauses { ban.covers(activity) }
    })

  claim @off_hours_broken
    == old @off_hours_broken + Int(any use in uses {
      use is :activity(activity) and any ban in period.off_hours { ban.covers(activity) }
    })

  if uses.any(use => @bedtime_forbids(use, period)) { @bedtime_broken += 1 }
  if any_covered(period.pauses, uses) { @pause_broken += 1 }
  if any_covered(period.off_hours, uses) { @off_hours_broken += 1 }

  chosen = choose(@bonuses, @accounts, uses, period)
  for edit account in @accounts {
    if period.counts(uses, account.allowance.activity) {
      account.draw(is_paid_by_bonus: is_paid(account, @bonuses, chosen))
    }
  }

  prove every at, before in old @accounts {
    if @accounts[at].drawn.bonus != before.drawn.bonus { is_paid(before, old @bonuses, chosen) }
  }

  for at, edit bonus in @bonuses {
    if chosen[at] { bonus.spend_minute() }
  }

  prove every at, before in old @bonuses {
    if chosen[at] { @bonuses[at].spent == before.spent + 1 }
  }
}

// Only claims call this, since they can't make a call that edits.
pub fn Ledger.after_minute(self, uses: [Use], period: Period) -> Ledger? {
  var later = copy self
  later.record(uses, period)
  later
}
