// A family's rules, once they've been checked and their names looked up. Names match in any case.
import json
import time { Date }
import tzdata
import ./account { Allowance }
import ./activity { Activity, Ban, Use, family_calls }
import ./bonus { Bonus, Origin }
import ./calendar { Calendar, ClockTime, DayTime }
import ./mistake { Mistake }
import ./names { name_key }
import ./timetable { BanMinutes, Bedtime, Day, FreeHours, OffHours, Timetable, is_covered }
import ./written_rules {
  ActivityRule, BedtimeRule, BonusRule, ChildRules, FreeHoursRule, OffHoursRule, PauseRule, Rules,
}

// Every family has this activity. It's for calls to anyone outside the family.
const calls: Str = "calls"

pub type Child {
  pub readonly name: Text,
  pub readonly allowances: List<Allowance>,  // Each comes before those that are inside it.
  pub readonly timetable: Timetable,
  bonuses: Map<Date, List<Bonus>>,
  limited: List<Activity>,  // The activities that have allowances.
}
  claim are_whole(@bonuses)

// Nothing has been spent of any, and each that's kept says just where it is, so no two are
// confused.
spec fn are_whole(bonuses: Map<Date, List<Bonus>>) -> Bool {
  opaque
  every date: Date {
    every position, bonus in bonuses.get(date) else [] {
      bonus.spent == 0
        and if bonus.kept_from is some(origin) {
          origin.date == date and origin.position == position
        }
    }
  }
}

// Returns the bonuses that were given for this date, without any that were kept from earlier.
pub fn Child.bonuses_on(self, date: Date) -> List<Bonus> {
  claim every position, bonus in result {
    bonus.spent == 0
      and if bonus.kept_from is some(origin) { origin.date == date and origin.position == position }
  }

  @bonuses.get(date) else []
}

// A pause covers this allowance's own activity in some minute of the day outside bedtime.
pub spec fn Child.is_paused_on(self, day: Day, kind: Text) -> Bool {
  opaque
  any activity in @limited {
    activity.name == kind
      and any minute in day.wake..day.bed { is_covered(@timetable.pauses, minute, activity) }
  }
}

// Names the allowances that a pause stops from putting anything aside on this day.
pub fn Child.paused_on(self, day: Day) -> List<Text> {
  claim every kind: Text { result.has(kind) == @is_paused_on(day, kind) }

  @limited
    .filter(activity => @timetable.pauses_in_daytime(day, activity))
    .map(activity => activity.name)
}

// The keys are all made by `name_key`.
pub type Family {
  pub readonly calendar: Calendar,
  activities: Map<Text, Activity>,  // Each comes before those that are inside it.
  parents: Map<Text, Text>,
  members: Set<Text>,
  children: Map<Text, Child> = Map(),
}

// Reads the rules from JSON. A misspelled field is refused, since it may have held a limit.
pub fn Family.read(source: [u8]) -> Family { Family.new(json.decode_strict<Rules>(source)) }

pub fn Family.new(rules: Rules) -> Family {
  zone = tzdata.load(rules.time_zone) else fail Mistake.unknown_zone(rules.time_zone)

  // Relatives whose names match are one person.
  relatives = Map.of(rules.relatives, name => (name_key(name), name)).values()
  var members = Set<Text>()
  for name in rules.parents + relatives + rules.children.map(child => child.name) {
    if not members.add(name_key(name)) { fail Mistake.listed_twice(name) }
  }

  var family = Family {
    calendar: Calendar { zone, day_starts: rules.day_starts },
    activities: nest(rules.activities),
    parents: Map.of(rules.parents, name => (name_key(name), name)),
    members,
  }

  for child in rules.children {
    family.children[name_key(child.name)] = family.check_child(child)
  }

  family
}

fn nest(rules: [ActivityRule]) -> Map<Text, Activity> {
  screen = Activity.screen()
  var activities = Map.of_pairs([(screen.name, screen)])
  if not rules.any(rule => name_key(rule.name) == calls) {
    activities[calls] = screen.subkind(calls)
  }

  for rule in rules {
    key = name_key(rule.name)
    if key == family_calls { fail Mistake.lists_family_calls(rule.name) }
    if activities.has(key) { fail Mistake.listed_twice(rule.name) }
    outer = activities.get(name_key(rule.inside)) else fail Mistake.unknown_activity(rule.inside)
    activities[key] = outer.subkind(rule.name)
  }

  activities
}

pub fn Family.child(self, name: Str) -> read Child {
  @children.get(name_key(name)) else fail Mistake.unknown_child(name)
}

pub fn Family.activity(self, name: Str) -> read Activity {
  @activities.get(name_key(name)) else fail Mistake.unknown_activity(name)
}

// Says what a child's activity counts as. For a call, `called` is who it's with, if that's known.
pub fn Family.use(self, child: Child, activity_name: Str, called: Str? = none) -> Use {
  // A call with another of the family is always a family call, and nothing else is.
  claim if @activity(activity_name) returns activity and @activity(calls) returns any_call {
    if called is some(person) {
      is_family = @members.has(name_key(person)) and name_key(person) != name_key(child.name)
      succeeds == activity.falls_under(any_call.name)
        and if succeeds {
          result == if is_family { :family_call } else { :activity(activity) }
        }
    } else {
      succeeds and result == :activity(activity)
    }
  }

  activity = @activity(activity_name)
  person = called else return :activity(activity)
  if not activity.falls_under(@activity(calls).name) { fail Mistake.not_a_call(activity.name) }

  // Nobody calls themselves, so the child's own name is a friend's.
  key = name_key(person)
  if @members.has(key) and key != name_key(child.name) { :family_call } else { :activity(activity) }
}

// Lists all that a child might ask to do.
pub fn Family.uses(self) -> List<Use> {
  @activities.map((_, activity) => Use.activity(activity)) + [Use.family_call]
}

fn Family.check_child(self, rules: ChildRules) -> Child {
  claim if succeeds {
    every date: Date {
      @are_as_written(result.bonuses_on(date), rules.bonuses, date)
    }
  }

  var allowances = Map<Text, Allowance>()
  for allowance in rules.allowances {
    activity = @activity(allowance.activity).name
    if allowances.has(activity) { fail Mistake.two_allowances(rules.name, activity) }
    allowances[activity] = Allowance { ..allowance, activity }
  }

  bonuses = @check_bonuses(rules.bonuses)
  Child {
    name: rules.name,
    allowances: @activities.filter_map((_, activity) => allowances.get(activity.name)),
    timetable: Timetable {
      school: rules.school,
      school_night: @check_bedtime(rules.name, rules.school_night_bedtime else rules.bedtime),
      other_night: @check_bedtime(rules.name, rules.bedtime),
      free_hours: rules.free_hours.map(rule => @check_free_hours(rules.name, rule)),
      off_hours: rules.off_hours.map(rule => @check_off_hours(rules.name, rule)),
      pauses: rules.pauses.map(rule => @check_pause(rules.name, rule)),
    },
    bonuses,
    limited: @activities.values().filter(activity => allowances.has(activity.name)),
  }
}

fn Family.check_bonuses(self, rules: [BonusRule]) -> Map<Date, List<Bonus>> {
  claim if succeeds {
    every date: Date { @are_as_written(result.get(date) else [], rules, date) }
  }

  var bonuses = Map<Date, List<Bonus>>()
  for at, rule in rules {
    invariant every date: Date {
      @are_as_written(bonuses.get(date) else [], rules[..at], date)
    }

    edit listed = bonuses.get_or_insert(rule.date, [])
    listed.push(@check_bonus(rule, listed.size))
  }

  bonuses
}

// There's one bonus for each rule of this date, and no other.
spec fn Family.are_as_written(self, bonuses: [Bonus], rules: [BonusRule], date: Date) -> Bool {
  written = rules.filter(rule => rule.date == date)
  bonuses.size == written.size
    and every at, bonus in bonuses { @is_as_written(bonus, written[at], at) }
}

// The bonus is whole, is kept just if its rule says so, and is good past bedtime just if its rule
// names one of the parents.
spec fn Family.is_as_written(self, bonus: Bonus, rule: BonusRule, position: Int) -> Bool {
  @activities.get(name_key(rule.activity)) == bonus.activity
    and bonus.minutes == rule.minutes
    and bonus.spent == 0
    and (bonus.kept_from is not none) == rule.keep
    and (if bonus.kept_from is some(origin) {
      origin.date == rule.date and origin.position == position
    })
    and (bonus.past_bedtime_by is none) == (rule.past_bedtime_by is none)
    and if rule.past_bedtime_by is some(name) {
      bonus.past_bedtime_by == @parents.get(name_key(name))
    }
}

fn Family.check_bonus(self, rule: BonusRule, position: Int) -> Bonus {
  claim if succeeds { @is_as_written(result, rule, position) }

  activity = @activity(rule.activity)
  kept_from: Origin? = if rule.keep { Origin { date: rule.date, position } } else { none }
  name = rule.past_bedtime_by else return Bonus(activity, rule.minutes, none, kept_from)
  parent = @parents.get(name_key(name)) else fail Mistake.past_bedtime_not_by_parent(name)
  Bonus(activity, rule.minutes, parent, kept_from)
}

fn Family.check_bedtime(self, child: Str, written: BedtimeRule?) -> Bedtime? {
  rule = try written
  bedtime = Bedtime { from: @calendar.closing(rule.from), until: @calendar.opening(rule.until) }
  if bedtime.from <= bedtime.until { fail Mistake.bedtime_misses_day_start(child) }
  bedtime
}

// Returns none unless the hours end after they begin, within one of the family's days.
fn Family.place_hours(self, from: ClockTime?, until: ClockTime?) -> (DayTime, DayTime)? {
  opens = @calendar.opening(from else @calendar.day_starts)
  closes = @calendar.closing(until else @calendar.day_starts)
  if opens < closes { (opens, closes) } else { none }
}

fn Family.check_free_hours(self, child: Str, rule: FreeHoursRule) -> FreeHours {
  (from, until) = @place_hours(rule.from, rule.until) else fail Mistake.free_hours_backward(child)
  FreeHours { activity: @activity(rule.activity).name, on: rule.on, from, until }
}

fn Family.check_off_hours(self, child: Str, rule: OffHoursRule) -> OffHours {
  (from, until) =
    @place_hours(rule.from, rule.until) else fail Mistake.off_hours_backward(child, rule.name)
  OffHours { ban: @check_ban(rule.activity, rule.except, rule.name), on: rule.on, from, until }
}

fn Family.check_pause(self, child: Str, rule: PauseRule) -> BanMinutes {
  parent = @parents.get(name_key(rule.by)) else fail Mistake.pause_not_by_parent(rule.by)
  ban = @check_ban(rule.activity, rule.except, parent)
  if rule.until <= rule.from { fail Mistake.pause_backward(child, ban.activity) }
  BanMinutes {
    ban,
    start: @calendar.reaches_wall(rule.from),
    end: @calendar.reaches_wall(rule.until),
  }
}

fn Family.check_ban(self, activity_name: Str, exceptions: [Text], source: Str) -> Ban {
  activity = @activity(activity_name).name
  except = exceptions.map(name => {
    inner = @activity(name)
    if not inner.enclosing.has(activity) { fail Mistake.exception_not_inside(inner.name, activity) }
    inner.name
  })

  Ban { activity, except, source }
}
