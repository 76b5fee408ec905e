// Extra minutes for one day or the rest of a week, and the choice of which to spend.
import time { Date }
import ./account { Account, Minutes }
import ./activity { Activity, Period, Use }

// Where a bonus is in a child's rules: its date, and its position among that date's bonuses.
pub data Origin { date: Date, position: Int }

// A bonus minute pays for its activity's allowance and for those around it. Allowances inside the
// activity still apply. `past_bedtime_by` is the parent who said that it may be spent past the
// bedtime that begins on its day. `minutes` and `spent` are that day's alone.
pub type Bonus {
  pub readonly activity: Activity,
  pub readonly minutes: Minutes,
  pub readonly past_bedtime_by: Text?,
  pub readonly kept_from: Origin?,  // None if it ends with its day.
  pub readonly spent: Minutes = 0,
}
  claim @spent <= @minutes

pub fn Bonus.new(
  take activity: Activity,
  minutes: Minutes,
  take past_bedtime_by: Text? = none,
  kept_from: Origin? = none,
) -> Bonus {
  Bonus { activity, minutes, past_bedtime_by, kept_from }
}

pub fn Bonus.spend_minute(edit self) {
  proved require @spent < @minutes

  @spent += 1
}

// Returns what passes to the next day of the same week. A parent's word is for one night, so it
// doesn't pass with the minutes.
pub fn Bonus.leftover(self) -> Bonus? {
  claim result == @passed_on()

  if @kept_from is none or @spent == @minutes { return none }
  Bonus(@activity, @minutes - @spent, kept_from: @kept_from)
}

// The next day has just the unspent minutes of a kept bonus, if there are any, and no word.
pub spec fn Bonus.passed_on(self) -> Bonus? {
  if @kept_from is not none and @spent < @minutes {
    Bonus { ..self, minutes: @minutes - @spent, spent: 0, past_bedtime_by: none }
  } else {
    none
  }
}

// The bonus as its day began.
pub spec fn Bonus.unspent(self) -> Bonus { Bonus { ..self, spent: 0 } }

// The two differ at most in how much has been spent.
pub spec fn Bonus.has_terms_of(self, other: Bonus) -> Bool {
  @activity == other.activity
    and @minutes == other.minutes
    and @past_bedtime_by == other.past_bedtime_by
    and @kept_from == other.kept_from
}

pub fn Bonus.is_open_to(self, activity: Activity) -> Bool {
  @spent < @minutes and activity.falls_under(@activity.name)
}

// A parent's word is for tonight, and never for what remains of last night.
pub fn Bonus.lifts_bedtime_for(self, activity: Activity, period: Period) -> Bool {
  period.phase is :tonight(_) and @past_bedtime_by is not none and @is_open_to(activity)
}

pub fn Bonus.pays_for(self, account: Account) -> Bool {
  @activity.falls_under(account.allowance.activity)
}

// Where either of two bonuses would do, the one that's good for less is spent first.
pub fn in_spending_order(bonuses: [Bonus]) -> List<Bonus> {
  claim is_permutation(result, bonuses)

  bonuses.sorted_by(
    bonus => (
      bonus.past_bedtime_by is not none,
      bonus.kept_from is not none,
      -bonus.activity.enclosing.size,
      bonus.seniority(),
    )
  )
}

// Orders one week's kept bonuses by date, and then as they're listed. The others are all of one
// date, and a sort leaves them as they're listed.
fn Bonus.seniority(self) -> (Int, Int) {
  origin = @kept_from else return (0, 0)
  (origin.date.weekday(), origin.position)
}

// A bonus goes before carried minutes. But one that's good past bedtime waits until nothing else is
// left.
fn Bonus.is_due(self, account: Account) -> Bool {
  if @past_bedtime_by is none { account.usual_left() == 0 } else { account.is_used_up() }
}

pub fn is_paid(account: Account, bonuses: [Bonus], chosen: [Bool]) -> Bool {
  require chosen.size == bonuses.size

  any at in 0..bonuses.size { chosen[at] and bonuses[at].pays_for(account) }
}

pub fn is_bedtime_lifted(
  activity: Activity,
  period: Period,
  bonuses: [Bonus],
  chosen: [Bool],
) -> Bool {
  require chosen.size == bonuses.size

  any at in 0..bonuses.size {
    chosen[at] and bonuses[at].lifts_bedtime_for(activity, period)
  }
}

// Returns, for each bonus, whether this minute spends it. It starts from all that could be spent,
// and puts back each one that the rest can do without, from the end of the spending order.
pub fn choose(bonuses: [Bonus], accounts: [Account], uses: [Use], period: Period) -> List<Bool> {
  spec could_spend = bonuses.map(bonus => bonus.can_be_spent(uses, period))

  claim result.size == bonuses.size
  claim every at, bonus in bonuses {
    if result[at] { bonus.can_be_spent(uses, period) }
  }

  claim meets_the_same_needs(bonuses, could_spend, result, accounts, uses, period)

  // Until tonight's bedtime, a bonus is spent only if it's due.
  claim every at, bonus in bonuses {
    if result[at] and period.phase is not :tonight(_) {
      any account in accounts { bonus.pays_for(account) and bonus.is_due(account) }
    }
  }

  var chosen = bonuses.map(bonus => bonus.can_be_spent(uses, period))
  for at, bonus in reverse bonuses {
    // A bonus is put back only if the rest still cover for it.
    invariant meets_the_same_needs(bonuses, could_spend, chosen, accounts, uses, period)

    if not chosen[at] { continue }
    chosen[at] = false
    is_needed_to_pay = accounts.any(account => {
      bonus.pays_for(account) and bonus.is_due(account) and not is_paid(account, bonuses, chosen)
    })

    is_needed_to_stay_up = uses.any(use => {
      use is :activity(activity)
        and bonus.lifts_bedtime_for(activity, period)
        and not is_bedtime_lifted(activity, period, bonuses, chosen)
    })

    chosen[at] = is_needed_to_pay or is_needed_to_stay_up
  }

  chosen
}

pub fn Bonus.can_be_spent(self, uses: [Use], period: Period) -> Bool {
  @spent < @minutes and period.counts(uses, @activity.name)
}

// Spending only the `fewer` bonuses pays for each empty account, and lifts each bedtime, that
// spending `more` would.
spec fn meets_the_same_needs(
  bonuses: [Bonus],
  more: [Bool],
  fewer: [Bool],
  accounts: [Account],
  uses: [Use],
  period: Period,
) -> Bool {
  more.size == fewer.size == bonuses.size
    and every account in accounts {
      if account.is_used_up() and is_paid(account, bonuses, more) {
        is_paid(account, bonuses, fewer)
      }
    }
    and every use in uses {
      if use is :activity(activity) and is_bedtime_lifted(activity, period, bonuses, more) {
        is_bedtime_lifted(activity, period, bonuses, fewer)
      }
    }
}
