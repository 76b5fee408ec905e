// One child's rules, once they've been checked.
import time { Date }
import ./account { Limit }
import ./activity { Ban }
import ./bonus { Bonus }
import ./timetable { Day, Timetable }

pub type Child {
  pub readonly name: Text,
  pub readonly limits: List<Limit>,  // Each comes before those that are inside it.
  pub readonly timetable: Timetable,
  bonuses: Map<Date, List<Bonus>>,
}
  claim are_whole(@bonuses)

// Nothing has been spent of any, and each that's kept says just where it is, so no two are
// confused.
spec fn are_whole(bonuses: Map<Date, List<Bonus>>) -> Bool {
  opaque
  every date: Date {
    every position, bonus in bonuses.get(date) else [] {
      bonus.spent == 0
        and if bonus.kept_from is some(origin) {
          origin.date == date and origin.position == position
        }
    }
  }
}

pub fn Child.new(
  take name: Text,
  take limits: List<Limit>,
  take timetable: Timetable,
  take bonuses: Map<Date, List<Bonus>>,
) -> Child {
  proved require are_whole(bonuses)

  Child { name, limits, timetable, bonuses }
}

// Returns the bonuses that were given for this date, without any that were kept from earlier.
pub fn Child.bonuses_on(self, date: Date) -> List<Bonus> {
  claim every position, bonus in result {
    bonus.spent == 0
      and if bonus.kept_from is some(origin) { origin.date == date and origin.position == position }
  }

  @bonuses.get(date) else []
}

// Lists the pauses that could stop an allowance from putting anything aside on this day. There may
// be years of them to search, which a child with no allowances is spared.
pub fn Child.pauses_for_carrying(self, day: Day) -> List<Ban> {
  claim every limit in @limits {
    result.any(pause => pause.covers(limit.activity))
      == @timetable.is_paused_in_daytime(day, limit.activity)
  }

  if @limits.is_empty() { [] } else { @timetable.daytime_pauses(day) }
}
