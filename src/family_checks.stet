// Checks each kind of written rule, and looks up its names, for `Family.new`.
part of family

fn list_members(rules: Rules) -> Set<Text> {
  // Relatives whose names match are one person.
  relatives = Map.of(rules.relatives, name => (name_key(name), name)).values()
  var members = Set<Text>()
  for name in rules.parents + relatives + rules.children.map(child => child.name) {
    if not members.add(name_key(name)) { fail Mistake.listed_twice(name) }
  }

  members
}

fn nest(rules: [ActivityRule]) -> Map<Text, Activity> {
  screen = Activity.screen()
  var activities = Map.of_pairs([(screen.name, screen)])
  if not rules.any(rule => name_key(rule.name) == calls) {
    activities[calls] = screen.subkind(calls)
  }

  for rule in rules {
    key = name_key(rule.name)
    if key == family_calls { fail Mistake.lists_family_calls(rule.name) }
    if activities.has(key) { fail Mistake.listed_twice(rule.name) }
    outer = activities.get(name_key(rule.inside)) else fail Mistake.unknown_activity(rule.inside)
    activities[key] = outer.subkind(rule.name)
  }

  activities
}

fn Family.check_child(self, rules: ChildRules) -> Child {
  claim if succeeds {
    every date: Date {
      @are_as_written(result.bonuses_on(date), rules.bonuses, date)
    }
  }

  limits = @check_allowances(rules.name, rules.allowances)
  bonuses = @check_bonuses(rules.bonuses)
  timetable = Timetable {
    school: rules.school,
    school_night: @check_bedtime(rules.name, rules.school_night_bedtime else rules.bedtime),
    other_night: @check_bedtime(rules.name, rules.bedtime),
    free_hours: rules.free_hours.map(rule => @check_free_hours(rules.name, rule)),
    off_hours: rules.off_hours.map(rule => @check_off_hours(rules.name, rule)),
    pauses: rules.pauses.map(rule => @check_pause(rules.name, rule)),
  }

  Child(rules.name, limits, timetable, bonuses)
}

// Puts each before those that are inside it, with its activity spelled as that's listed.
fn Family.check_allowances(self, child: Str, allowances: [Allowance]) -> List<Limit> {
  var limits = Map<Text, Limit>()
  for written in allowances {
    activity = @activity(written.activity)
    if limits.has(activity.name) { fail Mistake.two_allowances(child, activity.name) }
    allowance = Allowance { ..written, activity: activity.name }
    limits[activity.name] = Limit { allowance, activity }
  }

  @activities.filter_map((_, activity) => limits.get(activity.name))
}

fn Family.check_bonuses(self, rules: [BonusRule]) -> Map<Date, List<Bonus>> {
  claim if succeeds {
    every date: Date { @are_as_written(result.get(date) else [], rules, date) }
  }

  var bonuses = Map<Date, List<Bonus>>()
  for at, rule in rules {
    invariant every date: Date {
      @are_as_written(bonuses.get(date) else [], rules[..at], date)
    }

    edit listed = bonuses.get_or_insert(rule.date, [])
    listed.push(@check_bonus(rule, listed.size))
  }

  bonuses
}

// There's one bonus for each rule of this date, and no other.
spec fn Family.are_as_written(self, bonuses: [Bonus], rules: [BonusRule], date: Date) -> Bool {
  written = rules.filter(rule => rule.date == date)
  bonuses.size == written.size
    and every at, bonus in bonuses { @is_as_written(bonus, written[at], at) }
}

// The bonus is whole, is kept just if its rule says so, and is good past bedtime just if its rule
// names one of the parents.
spec fn Family.is_as_written(self, bonus: Bonus, rule: BonusRule, position: Int) -> Bool {
  @activities.get(name_key(rule.activity)) == bonus.activity
    and bonus.minutes == rule.minutes
    and bonus.spent == 0
    and (bonus.kept_from is not none) == rule.keep
    and (if bonus.kept_from is some(origin) {
      origin.date == rule.date and origin.position == position
    })
    and (bonus.past_bedtime_by is none) == (rule.past_bedtime_by is none)
    and if rule.past_bedtime_by is some(name) {
      bonus.past_bedtime_by == @parents.get(name_key(name))
    }
}

fn Family.check_bonus(self, rule: BonusRule, position: Int) -> Bonus {
  claim if succeeds { @is_as_written(result, rule, position) }

  activity = @activity(rule.activity)
  kept_from: Origin? = if rule.keep { Origin { date: rule.date, position } } else { none }
  name = rule.past_bedtime_by else return Bonus(activity, rule.minutes, none, kept_from)
  parent = @parents.get(name_key(name)) else fail Mistake.past_bedtime_not_by_parent(name)
  Bonus(activity, rule.minutes, parent, kept_from)
}

fn Family.check_bedtime(self, child: Str, written: BedtimeRule?) -> Bedtime? {
  rule = try written
  bedtime = Bedtime { from: @calendar.closing(rule.from), until: @calendar.opening(rule.until) }
  if bedtime.from <= bedtime.until { fail Mistake.bedtime_misses_day_start(child) }
  bedtime
}

// Returns none unless the hours end after they begin, within one of the family's days.
fn Family.place_hours(self, from: ClockTime?, until: ClockTime?) -> (DayTime, DayTime)? {
  opens = @calendar.opening(from else @calendar.day_starts)
  closes = @calendar.closing(until else @calendar.day_starts)
  if opens < closes { (opens, closes) } else { none }
}

fn Family.check_free_hours(self, child: Str, rule: FreeHoursRule) -> Hours<Text> {
  (from, until) = @place_hours(rule.from, rule.until) else fail Mistake.free_hours_backward(child)
  Hours { rule: @activity(rule.activity).name, on: rule.on, from, until }
}

fn Family.check_off_hours(self, child: Str, rule: OffHoursRule) -> Hours<Ban> {
  (from, until) =
    @place_hours(rule.from, rule.until) else fail Mistake.off_hours_backward(child, rule.name)
  Hours { rule: @check_ban(rule.activity, rule.except, rule.name), on: rule.on, from, until }
}

fn Family.check_pause(self, child: Str, rule: PauseRule) -> Interval<Ban> {
  parent = @parents.get(name_key(rule.by)) else fail Mistake.pause_not_by_parent(rule.by)
  ban = @check_ban(rule.activity, rule.except, parent)
  if rule.until <= rule.from { fail Mistake.pause_backward(child, ban.activity) }
  Interval {
    rule: ban,
    start: @calendar.reaches_wall(rule.from),
    end: @calendar.reaches_wall(rule.until),
  }
}

fn Family.check_ban(self, activity_name: Str, exceptions: [Text], source: Str) -> Ban {
  activity = @activity(activity_name).name
  except = exceptions.map(name => {
    inner = @activity(name)
    if not inner.enclosing.has(activity) { fail Mistake.exception_not_inside(inner.name, activity) }
    inner.name
  })

  Ban { activity, except, source }
}
