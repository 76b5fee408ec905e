// A family's rules, once they've been checked and their names looked up. Names match in any case.
part family_checks

import json
import time { Date }
import tzdata
import ./account { Allowance, Limit }
import ./activity { Activity, Ban, Use, family_calls }
import ./bonus { Bonus, Origin }
import ./calendar { Calendar, ClockTime, DayTime }
import ./child { Child }
import ./mistake { Mistake }
import ./names { name_key }
import ./timetable { Bedtime, Hours, Interval, Timetable }
import ./written_rules {
  ActivityRule, BedtimeRule, BonusRule, ChildRules, FreeHoursRule, OffHoursRule, PauseRule, Rules,
}

// Every family has this activity. It's for calls to anyone outside the family.
const calls: Str = "calls"

// The keys are all made by `name_key`.
pub type Family {
  pub readonly calendar: Calendar,
  activities: Map<Text, Activity>,  // Each comes before those that are inside it.
  parents: Map<Text, Text>,
  members: Set<Text>,
  children: Map<Text, Child> = Map(),
}

// Reads the rules from JSON. A misspelled field is refused, since it may have held a limit.
pub fn Family.read(source: [u8]) -> Family { Family.new(json.decode_strict<Rules>(source)) }

pub fn Family.new(rules: Rules) -> Family {
  zone = tzdata.load(rules.time_zone) else fail Mistake.unknown_zone(rules.time_zone)

  var family = Family {
    calendar: Calendar { zone, day_starts: rules.day_starts },
    members: list_members(rules),
    activities: nest(rules.activities),
    parents: Map.of(rules.parents, name => (name_key(name), name)),
  }

  for child in rules.children {
    family.children[name_key(child.name)] = family.check_child(child)
  }

  family
}

pub fn Family.child(self, name: Str) -> read Child {
  @children.get(name_key(name)) else fail Mistake.unknown_child(name)
}

pub fn Family.activity(self, name: Str) -> read Activity {
  @activities.get(name_key(name)) else fail Mistake.unknown_activity(name)
}

// Says what a child's activity counts as. For a call, `called` is who it's with, if that's known.
pub fn Family.use(self, child: Child, activity_name: Str, called: Str? = none) -> Use {
  // A call with another of the family is always a family call, and nothing else is.
  claim if @activity(activity_name) returns activity and @activity(calls) returns any_call {
    if called is some(person) {
      is_family = @members.has(name_key(person)) and name_key(person) != name_key(child.name)
      succeeds == activity.falls_under(any_call.name)
        and if succeeds {
          result == if is_family { :family_call } else { :activity(activity) }
        }
    } else {
      succeeds and result == :activity(activity)
    }
  }

  activity = @activity(activity_name)
  person = called else return :activity(activity)
  if not activity.falls_under(@activity(calls).name) { fail Mistake.not_a_call(activity.name) }

  // Nobody calls themselves, so the child's own name is a friend's.
  key = name_key(person)
  if @members.has(key) and key != name_key(child.name) { :family_call } else { :activity(activity) }
}

// Lists all that a child might ask to do.
pub fn Family.uses(self) -> List<Use> {
  @activities.map((_, activity) => Use.activity(activity)) + [Use.family_call]
}
