// One child's allowances through one week. The ledger knows nothing of clocks: it's told of one
// minute at a time, and says whether the next is allowed.
import ./account { Account, Allowance, DayKind }
import ./activity { Activity, Period, Use }

pub type Verdict = allowed(Grounds) | refused(Refusal)
pub type Grounds = family_call | free_hours | time_left
pub type Refusal = bedtime | used_up(activity: Text)

// An account comes before those that are inside it.
pub type Ledger { pub readonly accounts: List<Account> }

// Opens the ledger on a Monday.
pub fn Ledger.new(allowances: [Allowance], day: DayKind) -> Ledger {
  Ledger { accounts: allowances.map(allowance => Account.new(allowance, day)) }
}

// Ends today, and begins the next day of the same week.
pub fn Ledger.begin_day(edit self, day: DayKind) {
  for edit account in @accounts { account.begin_day(day) }
}

fn Ledger.stops(self, activity: Activity, account: Account) -> Bool {
  activity.falls_under(account.allowance.activity) and account.is_used_up()
}

// Says whether one more minute of this use is allowed, and why. If several allowances are used up,
// it names the outermost.
pub fn Ledger.verdict(self, use: Use, period: Period) -> Verdict {
  claim if use is :family_call { result == :allowed(:family_call) }

  :activity(activity) = use else return :allowed(:family_call)
  if period.is_bedtime { return :refused(:bedtime) }
  if period.is_free(activity) { return :allowed(:free_hours) }
  if @accounts.first_where(account => @stops(activity, account)) is some(account) {
    return :refused(:used_up(account.allowance.activity))
  }

  :allowed(:time_left)
}

// Counts one minute in which all of `uses` went on, whether or not they were allowed.
pub fn Ledger.record(edit self, uses: [Use], period: Period) {
  // However many devices are on, an allowance loses one minute if any use falls under it.
  claim @accounts.size == (old @accounts).size
  claim every at, before in old @accounts {
    if period.counts(uses, before.allowance.activity) {
      @accounts[at].drawn.total() == before.drawn.total() + 1
    } else {
      @accounts[at] == before
    }
  }

  // Calls to family cost nothing.
  claim if uses.all(use => use is :family_call) { self == old self }

  for edit account in @accounts {
    if period.counts(uses, account.allowance.activity) { account.draw(is_paid_by_bonus: false) }
  }
}
