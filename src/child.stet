// One child's rules, once they've been checked.
import time { Date }
import ./account { Allowance }
import ./activity { Activity }
import ./bonus { Bonus }
import ./timetable { Day, Timetable, is_covered }

pub type Child {
  pub readonly name: Text,
  pub readonly allowances: List<Allowance>,  // Each comes before those that are inside it.
  pub readonly timetable: Timetable,
  bonuses: Map<Date, List<Bonus>>,
  limited: List<Activity>,  // The activities that have allowances.
}
  claim are_whole(@bonuses)

// Nothing has been spent of any, and each that's kept says just where it is, so no two are
// confused.
spec fn are_whole(bonuses: Map<Date, List<Bonus>>) -> Bool {
  opaque
  every date: Date {
    every position, bonus in bonuses.get(date) else [] {
      bonus.spent == 0
        and if bonus.kept_from is some(origin) {
          origin.date == date and origin.position == position
        }
    }
  }
}

pub fn Child.new(
  take name: Text,
  take allowances: List<Allowance>,
  take timetable: Timetable,
  take bonuses: Map<Date, List<Bonus>>,
  take limited: List<Activity>,
) -> Child {
  proved require are_whole(bonuses)

  Child { name, allowances, timetable, bonuses, limited }
}

// Returns the bonuses that were given for this date, without any that were kept from earlier.
pub fn Child.bonuses_on(self, date: Date) -> List<Bonus> {
  claim every position, bonus in result {
    bonus.spent == 0
      and if bonus.kept_from is some(origin) { origin.date == date and origin.position == position }
  }

  @bonuses.get(date) else []
}

// A pause covers this allowance's own activity in some minute of the day outside bedtime.
pub spec fn Child.is_paused_on(self, day: Day, kind: Text) -> Bool {
  opaque
  any activity in @limited {
    activity.name == kind
      and any minute in day.wake..day.bed { is_covered(@timetable.pauses, minute, activity) }
  }
}

// Names the allowances that a pause stops from putting anything aside on this day.
pub fn Child.paused_on(self, day: Day) -> List<Text> {
  claim every kind: Text { result.has(kind) == @is_paused_on(day, kind) }

  @limited
    .filter(activity => @timetable.pauses_in_daytime(day, activity))
    .map(activity => activity.name)
}
