// A plain, slow model of the rules in README.md and NOTES.md, which comparisons.tests holds the
// library to. It must call nothing of the library's, or one slip could change both.
import ./world { Ban, Bedtime, Bonus, Kind, Place, Row, World, day }

fn World.is_school_day(self, today: Int) -> Bool {
  today % 7 < 5 and today <= @last_of_term and not @is_holiday[today]
}

// A row with no end lasts until the end of the day in which it began, unless another finishes it.
pub fn is_on(world: World, row: Row, minute: Int) -> Bool {
  if minute < row.start { return false }
  if row.end is some(end) { return minute < end }
  world.day_of(minute) == world.day_of(row.start)
    and not world.log.any(other => other.end is not none and Row { ..other, end: none } == row)
}

fn World.night_before(self, today: Int) -> Bedtime {
  if @is_school_day(today) { @school_night } else { @other_night }
}

fn World.is_bedtime(self, minute: Int) -> Bool {
  not @night_before(@day_of(minute)).until
    <= @time_of(minute)
    < @night_before(@day_of(minute) + 1).from
}

// A parent's word holds from the bedtime that begins on its date until the day ends.
fn World.is_past_tonights_bedtime(self, minute: Int) -> Bool {
  @time_of(minute) >= @night_before(@day_of(minute) + 1).from
}

fn Ban.covers(self, kind: Kind, time: Int) -> Bool {
  @start <= time < @end and kind.is_in(@kind) and @except.all(other => not kind.is_in(other))
}

fn World.pause_for(self, kind: Kind, minute: Int) -> Kind? {
  @pauses.first_where(pause => pause.covers(kind, @readings[minute]))?.kind
}

fn World.off_hours_for(self, kind: Kind, minute: Int) -> Text? {
  today = @day_of(minute)
  @off_hours.first_where(
    hours => hours.ban.covers(kind, @time_of(minute)) and match hours.on {
      "school_days" => @is_school_day(today)
      "days_off" => not @is_school_day(today)
      "friday" => today % 7 == 4
      else => hours.on == "{@clock.date(today)}"
    }
  )?.name
}

fn World.was_paused(self, kind: Kind, today: Int) -> Bool {
  first = @readings.partition_point(reading => reading < today * day)
  for minute in first..@readings.partition_point(reading => reading < (today + 1) * day) {
    if @pause_for(kind, minute) is not none and not @is_bedtime(minute) { return true }
  }

  false
}

fn World.is_free(self, kind: Kind, minute: Int) -> Bool {
  if @pause_for(kind, minute) is not none or @off_hours_for(kind, minute) is not none {
    return false
  }

  kind.is_in(@free.kind) and @free.start <= @time_of(minute) < @free.end and not @is_bedtime(minute)
}

// What's left of each allowance, as a child would count it down on paper.
pub data Jar { usual: Int = 0, weekend: Int = 0, used: Int = 0, over: Int = 0 }

pub data Tally {
  minute: Int = 0,
  today: Int = 0,
  jars: List<Jar>,
  bonuses: List<Bonus> = [],
  without_permission: Int = 0,
  in_pause: Int = 0,
  in_off_hours: Int = 0,
}

// Begins the tally's `today`, from what the day before left.
pub fn refill(world: World, edit tally: Tally) {
  today = tally.today
  for at, allowance in world.allowances {
    jar = tally.jars[at]
    spare = if world.was_paused(allowance.kind, today - 1) {
      0
    } else {
      min(jar.usual, allowance.per_day)
    }

    tally.jars[at] = Jar {
      usual: if world.is_school_day(today) { allowance.school_day } else { allowance.day_off },
      weekend: match today % 7 {
        0 => 0
        6 => jar.weekend
        else => min(jar.weekend + spare, allowance.per_week)
      },
    }
  }

  // What's left of this week's kept bonuses, by date and as listed. A word is for one night only.
  var bonuses = List<Bonus>()
  for earlier in today - today % 7..today {
    for position in 0..world.bonuses[earlier].size {
      place = Place { day: earlier, position }
      bonus = tally.bonuses.first_where(bonus => bonus.kept_from == place) else continue
      if bonus.minutes > 0 { bonuses.push(Bonus { ..bonus, has_word: false }) }
    }
  }

  // An ordinary bonus goes first, then one that isn't kept, and then the narrower.
  tally.bonuses = (bonuses + world.bonuses[today]).sorted_by(
    bonus => (bonus.has_word, bonus.kept_from is not none, -bonus.kind.path.size)
  )
  tally.without_permission = 0
  tally.in_pause = 0
  tally.in_off_hours = 0
}

pub fn Tally.carried(self, at: Int) -> Int {
  if @today % 7 >= 5 { @jars[at].weekend } else { 0 }
}

fn Bonus.is_for(self, kind: Kind) -> Bool { @minutes > 0 and kind.is_in(@kind) }

fn World.may_stay_up(self, minute: Int, kind: Kind, bonuses: [Bonus]) -> Bool {
  @is_past_tonights_bedtime(minute) and bonuses.any(bonus => bonus.has_word and bonus.is_for(kind))
}

fn World.is_sent_to_bed(self, tally: Tally, kind: Kind) -> Bool {
  @is_bedtime(tally.minute) and not @may_stay_up(tally.minute, kind, tally.bonuses)
}

// Names a pause, bedtime, off hours or the outermost empty allowance, unless the kind is allowed.
fn World.objection(self, tally: Tally, kind: Kind) -> Text? {
  if @is_free(kind, tally.minute) { return none }
  if @pause_for(kind, tally.minute) is some(paused) { return "Mum paused {paused.name}" }
  if @is_sent_to_bed(tally, kind) { return "bedtime" }
  if @off_hours_for(kind, tally.minute) is some(name) { return name }

  for at, allowance in @allowances {
    is_covered = tally.bonuses.any(bonus => bonus.is_for(kind) and bonus.kind.is_in(allowance.kind))
    if kind.is_in(allowance.kind)
        and tally.jars[at].usual + tally.carried(at) == 0
        and not is_covered {
      return allowance.kind.name
    }
  }

  none
}

// Says whether spending `chosen` does all that the `usable` bonuses are due to do in this minute.
fn World.is_enough(self, tally: Tally, kinds: [Kind], usable: [Bonus], chosen: [Bonus]) -> Bool {
  for at, allowance in @allowances {
    is_due = tally.jars[at].usual == 0
      and usable.any(
        bonus => bonus.kind.is_in(allowance.kind) and (not bonus.has_word or tally.carried(at) == 0)
      )
    if is_due and not chosen.any(bonus => bonus.kind.is_in(allowance.kind)) { return false }
  }

  kinds.all(
    kind => @may_stay_up(tally.minute, kind, chosen) == @may_stay_up(tally.minute, kind, usable)
  )
}

// Tries every set of bonuses, and returns the positions of the first that's enough. Counting in
// binary tries a bonus only when no set of those before it would do.
fn World.bonuses_to_spend(self, tally: Tally, kinds: [Kind]) -> List<Int> {
  // Of two that are alike, the later is never needed.
  var positions = List<Int>()
  for at, bonus in tally.bonuses {
    is_repeat = positions.any(
      other => tally.bonuses[other].kind == bonus.kind
        and tally.bonuses[other].has_word == bonus.has_word
    )
    if kinds.any(kind => bonus.is_for(kind)) and not is_repeat { positions.push(at) }
  }

  usable = positions.map(at => tally.bonuses[at])
  for set in 0..(1 << positions.size) {
    var chosen = List<Int>()
    for bit, at in positions {
      if ((set >> bit) & 1) == 1 { chosen.push(at) }
    }

    if @is_enough(tally, kinds, usable, chosen.map(at => tally.bonuses[at])) { return chosen }
  }

  panic("all of them together are enough")
}

// Counts one minute of these activities.
fn World.tick(self, edit tally: Tally, doing: [Kind]) {
  kinds = doing.filter(kind => not @is_free(kind, tally.minute))
  if kinds.any(kind => @is_sent_to_bed(tally, kind)) { tally.without_permission += 1 }
  if doing.any(kind => @pause_for(kind, tally.minute) is not none) { tally.in_pause += 1 }
  if doing.any(kind => @off_hours_for(kind, tally.minute) is not none) { tally.in_off_hours += 1 }

  spent = @bonuses_to_spend(tally, kinds)
  paid = spent.map(at => tally.bonuses[at].kind)
  for at in spent { tally.bonuses[at].minutes -= 1 }
  for at, allowance in @allowances {
    if not kinds.any(kind => kind.is_in(allowance.kind)) { continue }
    carried = tally.carried(at)
    edit jar = tally.jars[at]
    jar.used += 1
    if paid.any(kind => kind.is_in(allowance.kind)) { continue }
    if jar.usual > 0 {
      jar.usual -= 1
    } else if carried > 0 {
      jar.weekend -= 1
    } else {
      jar.over += 1
    }
  }

  tally.minute += 1
  while tally.today < @day_of(tally.minute) {
    tally.today += 1
    refill(self, edit tally)
  }
}

// Counts the log from the first Monday until this minute.
pub fn tally_at(world: World, now: Int) -> Tally {
  var tally = Tally { jars: world.allowances.map(_ => Jar {}) }
  refill(world, edit tally)
  for minute in 0..now {
    rows = world.log.filter(row => is_on(world, row, minute) and not row.is_family_call)
    world.tick(edit tally, rows.map(row => row.kind))
  }

  tally
}

// The objection now, when the answer changes, and the objection then.
pub fn forecast(world: World, now: Tally, kind: Kind) -> (Text?, Moment?, Text?) {
  first = world.objection(now, kind)
  doing: List<Kind> = if first is none { [kind] } else { [] }
  var tally = copy now
  for _ in 0..7 * day {
    world.tick(edit tally, doing)
    later = world.objection(tally, kind)
    if (later is none) != (first is none) {
      return (first, world.clock.moment(tally.minute), later)
    }
  }

  (first, none, none)
}
