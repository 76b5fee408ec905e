// What a standing's claims mean by each day having the right bonuses. None of this is built.
part of standing

// What the day before left to this one. Monday gets nothing from the week before.
spec fn kept_for(days: [DayRecord], number: Int) -> [Bonus] {
  if 0 < number <= days.size { days[number - 1].ledger.passed_on() } else { [] }
}

// Each day began with just its own date's bonuses, and those that were kept for it.
spec fn has_due_bonuses(child: Child, days: [DayRecord]) -> Bool {
  opaque
  every number, day in days {
    is_permutation(
      day.ledger.opening_bonuses(),
      kept_for(days, number) + child.bonuses_on(day.date),
    )
  }
}

// It's just as it was given for this date. Or it was given for an earlier date of the same week, to
// be kept, and is for the same activity, with no parent's word.
spec fn is_rightly_in_force(bonus: Bonus, child: Child, date: Date) -> Bool {
  (any given in child.bonuses_on(date) { bonus.has_terms_of(given) })
    or (bonus.kept_from is some(origin)
      and epoch_day(origin.date) < epoch_day(date)
      and week_number(origin.date) == week_number(date)
      and bonus.past_bedtime_by is none
      and any given in child.bonuses_on(origin.date) {
        given.kept_from == origin and given.activity == bonus.activity
      })
}

// The minutes that these began with, have spent and have left, of one kept bonus.
spec fn minutes_of(bonuses: [Bonus], origin: Origin) -> Int {
  bonuses.sum(bonus => if bonus.kept_from == origin { bonus.minutes } else { 0 })
}

spec fn spent_of(bonuses: [Bonus], origin: Origin) -> Int {
  bonuses.sum(bonus => if bonus.kept_from == origin { bonus.spent } else { 0 })
}

spec fn left_of(bonuses: [Bonus], origin: Origin) -> Int {
  bonuses.sum(bonus => if bonus.kept_from == origin { bonus.minutes - bonus.spent } else { 0 })
}

// The minutes of it that all these days spent.
spec fn kept_spent(days: [DayRecord], origin: Origin) -> Int {
  days.sum(day => spent_of(day.ledger.bonuses, origin))
}

proof fn new_day_has_due_bonuses(child: Child, past: [DayRecord], today: DayRecord) {
  require past.size == 0 or has_due_bonuses(child, past)
  require is_permutation(
    today.ledger.bonuses,
    kept_for(past, past.size) + child.bonuses_on(today.date),
  )
  claim has_due_bonuses(child, past + [today])
  claim every bonus in today.ledger.bonuses { bonus.spent == 0 }

  spec due = kept_for(past, past.size) + child.bonuses_on(today.date)
  prove every bonus in due { bonus.spent == 0 }
  prove today.ledger.opening_bonuses() == today.ledger.bonuses
}

proof fn spending_keeps_due_bonuses(
  child: Child,
  past: [DayRecord],
  before: DayRecord,
  after: DayRecord,
) {
  require has_due_bonuses(child, past + [before]), after.date == before.date
  require after.ledger.bonuses.size == before.ledger.bonuses.size
  require every at, bonus in after.ledger.bonuses { bonus.has_terms_of(before.ledger.bonuses[at]) }
  claim has_due_bonuses(child, past + [after])

  prove after.ledger.opening_bonuses() == before.ledger.opening_bonuses()
}

proof fn no_bonus_is_missing(child: Child, days: [DayRecord], number: Int) {
  require has_due_bonuses(child, days), 0 <= number < days.size
  claim every given in child.bonuses_on(days[number].date) {
    any bonus in days[number].ledger.bonuses { bonus.has_terms_of(given) }
  }

  permutation_has_same_items(
    days[number].ledger.opening_bonuses(),
    kept_for(days, number) + child.bonuses_on(days[number].date),
  )
}

proof fn bonuses_are_rightly_in_force(child: Child, days: [DayRecord], number: Int) {
  require is_week_of(child, days), has_due_bonuses(child, days), 0 <= number < days.size
  decreases number
  claim every bonus in days[number].ledger.bonuses {
    is_rightly_in_force(bonus, child, days[number].date)
  }

  spec date = days[number].date
  spec due = kept_for(days, number) + child.bonuses_on(date)
  if number > 0 {
    bonuses_are_rightly_in_force(child, days, number - 1)
    prove week_number(days[number - 1].date) == week_number(date)
  }

  prove every bonus in kept_for(days, number) { is_rightly_in_force(bonus, child, date) }
  permutation_has_same_items(days[number].ledger.opening_bonuses(), due)
  prove every bonus in days[number].ledger.opening_bonuses() {
    is_rightly_in_force(bonus, child, date)
  }
}

proof fn a_day_loses_no_minutes(bonuses: [Bonus], origin: Origin) {
  claim minutes_of(bonuses.map(bonus => bonus.unspent()), origin)
    == spent_of(bonuses, origin) + left_of(bonuses, origin)
  claim minutes_of(bonuses.filter_map(bonus => bonus.passed_on()), origin)
    == left_of(bonuses, origin)
  claim left_of(bonuses, origin) >= 0
}

proof fn only_one_has_the_origin(bonuses: [Bonus], origin: Origin) {
  require every position, bonus in bonuses {
    if bonus.kept_from == origin { position == origin.position }
  }

  claim minutes_of(bonuses, origin)
    == if bonuses.get(origin.position) is some(bonus) and bonus.kept_from == origin {
      bonus.minutes
    } else {
      0
    }
}

// The first `count` days have spent or still hold all of a bonus of theirs, and none of a later
// one.
proof fn kept_minutes_add_up(
  child: Child,
  days: [DayRecord],
  number: Int,
  position: Int,
  origin: Origin,
  count: Int,
) {
  require is_week_of(child, days), has_due_bonuses(child, days), 0 <= number < days.size
  require 0 <= count <= days.size, 0 <= position < child.bonuses_on(days[number].date).size
  require child.bonuses_on(days[number].date)[position].kept_from == origin
  decreases count
  claim kept_spent(days[..count], origin) + minutes_of(kept_for(days, count), origin)
    == if number < count { child.bonuses_on(days[number].date)[position].minutes } else { 0 }

  if count > 0 {
    spec day = days[count - 1]
    spec given = child.bonuses_on(day.date)
    kept_minutes_add_up(child, days, number, position, origin, count - 1)
    a_day_loses_no_minutes(day.ledger.bonuses, origin)
    only_one_has_the_origin(given, origin)
    prove is_permutation(day.ledger.opening_bonuses(), kept_for(days, count - 1) + given)

    // The order of spending doesn't change how many minutes the day began with.
    prove minutes_of(day.ledger.opening_bonuses(), origin)
      == minutes_of(kept_for(days, count - 1), origin) + minutes_of(given, origin)
  }
}

proof fn kept_minutes_balance(child: Child, days: [DayRecord], number: Int, position: Int) {
  require is_week_of(child, days), has_due_bonuses(child, days), 0 <= number < days.size
  require 0 <= position < child.bonuses_on(days[number].date).size

  spec given = child.bonuses_on(days[number].date)[position]
  spec today = days[days.size - 1].ledger.bonuses
  claim if given.kept_from is some(origin) {
    kept_spent(days, origin) <= given.minutes
      and kept_spent(days, origin) + left_of(today, origin) == given.minutes
  }

  if given.kept_from is some(origin) {
    kept_minutes_add_up(child, days, number, position, origin, days.size)
    a_day_loses_no_minutes(today, origin)
  }
}
