// Compares the library with a plain model of the README's rules, on random families. The model
// calls nothing of the library's, which gets each family as JSON and CSV.
import random { Rng }
import time { Date }
import ../family { Family }
import ../fixtures { header }
import ../ledger { Refusal }
import ../question { read_standing }
import ../standing { Outlook, Standing, Stop }
import ../wall_clock { WallClock }

// The model counts minutes and days from the start of a Monday, as its WallClock does.
const day = 1440
const days = 25

// An activity is inside those whose paths begin its own.
table Kind | path: Str {
  screen   | "s"
  calls    | "sc"
  fun      | "sf"
  games    | "sfg"
  video    | "sfv"
}

fn Kind.is_in(self, outer: Kind) -> Bool { @path.starts_with(outer.path) }

data Allowance { kind: Kind, school_day: Int, day_off: Int, per_day: Int, per_week: Int }
data Bonus { kind: Kind, minutes: Int, has_word: Bool, kept_from: Place? = none }
data Place { day: Int, position: Int }  // In the world's `bonuses`.
data FreeHours { kind: Kind, start: Int, end: Int }
data Row { kind: Kind, start: Int, end: Int?, is_family_call: Bool = false, device: Int = 0 }
data Bedtime { from: Int, until: Int }

// A pause's times are readings of the clock, and it's Mum's. Off hours have times of day.
data Ban { kind: Kind, except: List<Kind>, start: Int, end: Int }
data OffHours { name: Text, on: Text, ban: Ban }

data World {
  clock: WallClock,
  readings: List<Int>,  // The clock's, for each minute.
  allowances: List<Allowance>,
  is_holiday: List<Bool>,
  last_of_term: Int,
  school_night: Bedtime,
  other_night: Bedtime,
  free: FreeHours,             // Every day.
  bonuses: List<List<Bonus>>,  // For each day.
  log: List<Row>,
  pauses: List<Ban> = [],
  off_hours: List<OffHours> = [],
}

fn random_world(edit rng: Rng) -> World {
  var allowances = List<Allowance>()
  var is_holiday = List<Bool>()
  var bonuses = List.filled(days, List<Bonus>())
  var log = List<Row>()
  for kind in Kind.all {
    if rng.below(4) == 0 { continue }
    allowances.push(Allowance {
      kind,
      school_day: rng.below(8) * 30,
      day_off: rng.below(8) * 30,
      per_day: rng.below(60),
      per_week: rng.below(200),
    })
  }

  for today in 0..days {
    is_holiday.push(rng.below(4) == 0)
    for _ in 0..rng.below(5) {
      bonuses[today].push(Bonus {
        kind: Kind.all[rng.below(5)],
        minutes: rng.below(90),
        has_word: rng.below(2) == 0,
      })
    }

    for _ in 0..rng.below(7) {
      kind = Kind.all[rng.below(5)]
      start = today * day + if rng.below(4) == 0 { rng.below(600) } else { 600 + rng.below(800) }
      is_family_call = kind is :calls and rng.below(2) == 0
      log.push(Row { kind, start, end: start + rng.below(240), is_family_call })
    }
  }

  for _ in 0..rng.below(6) {
    log.push(Row { kind: Kind.all[rng.below(5)], start: rng.below(14 * day), end: none })
  }

  // Some uses were also logged as they began, though not always by the same device.
  for row in copy log {
    if rng.below(4) == 0 {
      log.push(Row { ..row, end: none, device: Int(rng.below(8) == 0) })
    }
  }

  rng.shuffle(edit log)
  free_from = rng.below(1200)
  free = FreeHours {
    kind: Kind.all[rng.below(5)],
    start: free_from,
    end: free_from + 1 + rng.below(200),
  }

  school_night = Bedtime { until: rng.below(4) * 60, from: 900 + rng.below(200) }
  other_night = Bedtime { until: rng.below(4) * 90, from: day - rng.below(4) * 120 }
  clock = WallClock.random(edit rng, [
    0,
    free.start,
    free.end,
    school_night.until,
    school_night.from,
    other_night.until,
    other_night.from,
  ])

  // Something is always on while the clocks change.
  log.push(Row {
    kind: Kind.all[rng.below(5)],
    start: clock.changes_at() - rng.below(120),
    end: clock.changes_at() + 1 + rng.below(120),
  })

  World {
    clock,
    readings: clock.readings(days),
    allowances,
    is_holiday,
    last_of_term: if rng.below(4) == 0 { rng.below(10) } else { days },
    school_night,
    other_night,
    free,
    bonuses,
    log,
  }
}

fn random_ban(edit rng: Rng, start: Int, end: Int) -> Ban {
  kind = Kind.all[rng.below(5)]
  except = Kind.all.filter(inner => inner != kind and inner.is_in(kind) and rng.below(4) == 0)
  Ban { kind, except, start, end }
}

// Most are within a minute of a bedtime's edge, or near the clocks' change or the minute `now`.
fn World.random_reading(self, edit rng: Rng, now: Int) -> Int {
  edges = [0, @school_night.until, @school_night.from, @other_night.until, @other_night.from]
  match rng.below(4) {
    0 => (@day_of(now) - rng.below(3)) * day + edges[rng.below(5)] + rng.below(3) - 1
    1 => @clock.changes_at() + rng.below(180) - 90
    2 => @readings[now] + rng.below(120) - 60
    else => rng.below(14 * day)
  }
}

fn World.add_bans(edit self, edit rng: Rng, now: Int) {
  for _ in 0..rng.below(6) {
    edge = @random_reading(edit rng, now)
    length = 1 + rng.below([30, 600, 9 * day][rng.below(3)])
    start = edge - length * rng.below(2)
    @pauses.push(random_ban(edit rng, start, start + length))
  }

  for number in 0..rng.below(5) {
    one = @random_reading(edit rng, now).floor_mod(day)
    other = @random_reading(edit rng, now).floor_mod(day)
    choices: List<Text> = ["school_days", "days_off", "friday", "{@clock.date(@day_of(now))}"]
    @off_hours.push(OffHours {
      name: "club {number}",
      on: choices[rng.below(4)],
      ban: random_ban(edit rng, min(one, other), max(one, other) + 1),
    })
  }
}

fn World.keep_some_bonuses(edit self, edit rng: Rng) {
  for today, edit bonuses in @bonuses {
    for position, edit bonus in bonuses {
      if rng.below(3) == 0 { bonus.kept_from = Place { day: today, position } }
    }
  }
}

fn World.date(self, number: Int) -> Text { "\"{@clock.date(number)}\"" }
fn World.time(self, reading: Int) -> Text { "\"{@clock.time(reading)}\"" }
fn World.date_and_time(self, reading: Int) -> Text { "\"{@clock.written(reading)[..16]}\"" }

fn object(fields: [(Str, Text)]) -> Text {
  "\{" + fields.map(((name, value)) => "\"{name}\": {value}").join(", ") + "}"
}

fn array(items: [Text]) -> Text { "[{items.join(", ")}]" }
fn Kind.json(self) -> Text { "\"{@name}\"" }

fn World.bedtime_rule(self, bedtime: Bedtime) -> Text {
  object([("from", @time(bedtime.from)), ("until", @time(bedtime.until))])
}

fn Ban.json(self, fields: [(Str, Text)]) -> Text {
  except = array(@except.map(kind => kind.json()))
  object(fields + [("activity", @kind.json()), ("except", except)])
}

fn World.pause_rule(self, pause: Ban) -> Text {
  pause.json([
    ("from", @date_and_time(pause.start)),
    ("until", @date_and_time(pause.end)),
    ("by", `"Mum"`),
  ])
}

fn World.off_hours_rule(self, hours: OffHours) -> Text {
  hours.ban.json([
    ("name", "\"{hours.name}\""),
    ("on", "[\"{hours.on}\"]"),
    ("from", @time(hours.ban.start)),
    ("until", @time(hours.ban.end)),
  ])
}

fn World.rules(self) -> Text {
  var holidays = List<Text>(), bonuses = List<Text>()
  for today in 0..days {
    if @is_holiday[today] {
      holidays.push(object([("first", @date(today)), ("last", @date(today))]))
    }

    for bonus in @bonuses[today] {
      bonuses.push(object([
        ("date", @date(today)),
        ("activity", bonus.kind.json()),
        ("minutes", "{bonus.minutes}"),
        ("past_bedtime_by", if bonus.has_word { `"Mum"` } else { "null" }),
        ("keep", "{bonus.kept_from is not none}"),
      ]))
    }
  }

  allowances = @allowances.reversed().map(allowance => object([
    ("activity", allowance.kind.json()),
    ("school_day", "{allowance.school_day}"),
    ("day_off", "{allowance.day_off}"),
    ("carry", object([("per_day", "{allowance.per_day}"), ("per_week", "{allowance.per_week}")])),
  ]))
  free = object([
    ("activity", @free.kind.json()),
    ("on", `["school_days", "days_off"]`),
    ("from", @time(@free.start)),
    ("until", @time(@free.end)),
  ])
  term = object([("first", @date(0)), ("last", @date(@last_of_term))])
  child = object([
    ("name", `"Ada"`),
    ("allowances", array(allowances)),
    ("school", object([("terms", array([term])), ("holidays", array(holidays))])),
    ("bedtime", @bedtime_rule(@other_night)),
    ("school_night_bedtime", @bedtime_rule(@school_night)),
    ("free_hours", array([free])),
    ("bonuses", array(bonuses)),
    ("off_hours", array(@off_hours.map(hours => @off_hours_rule(hours)))),
    ("pauses", array(@pauses.map(pause => @pause_rule(pause)))),
  ])
  inside_fun = ["games", "video"].map(name => object([("name", "\"{name}\""), ("inside", `"fun"`)]))
  object([
    ("time_zone", "\"{@clock.change.zone}\""),
    ("day_starts", @time(0)),
    ("parents", `["Mum"]`),
    ("activities", array([object([("name", `"fun"`)])] + inside_fun)),
    ("children", array([child])),
  ])
}

fn World.csv(self) -> Text {
  var text: Text = header
  for row in @log {
    friend = if row.start % 2 == 0 { "Sam" } else { "Ada" }  // One has the child's own name.
    called = if row.is_family_call { "Mum" } else if row.kind is :calls { friend } else { "" }
    end: Text = if row.end is some(minute) { "{@clock.moment(minute)}" } else { "" }
    text.add("Ada,tv{row.device},{row.kind.name},{called},{@clock.moment(row.start)},{end}\n")
  }

  text
}

fn World.day_of(self, minute: Int) -> Int { @readings[minute] / day }
fn World.time_of(self, minute: Int) -> Int { @readings[minute] % day }

fn World.is_school_day(self, today: Int) -> Bool {
  today % 7 < 5 and today <= @last_of_term and not @is_holiday[today]
}

// A row with no end lasts until the end of the day in which it began, unless another finishes it.
fn World.is_on(self, row: Row, minute: Int) -> Bool {
  if minute < row.start { return false }
  if row.end is some(end) { return minute < end }
  @day_of(minute) == @day_of(row.start)
    and not @log.any(other => other.end is not none and Row { ..other, end: none } == row)
}

fn World.night_before(self, today: Int) -> Bedtime {
  if @is_school_day(today) { @school_night } else { @other_night }
}

fn World.is_bedtime(self, minute: Int) -> Bool {
  not @night_before(@day_of(minute)).until
    <= @time_of(minute)
    < @night_before(@day_of(minute) + 1).from
}

// A parent's word holds from the bedtime that begins on its date until the day ends.
fn World.is_past_tonights_bedtime(self, minute: Int) -> Bool {
  @time_of(minute) >= @night_before(@day_of(minute) + 1).from
}

fn Ban.covers(self, kind: Kind, time: Int) -> Bool {
  @start <= time < @end and kind.is_in(@kind) and @except.all(other => not kind.is_in(other))
}

fn World.pause_for(self, kind: Kind, minute: Int) -> Kind? {
  @pauses.first_where(pause => pause.covers(kind, @readings[minute]))?.kind
}

fn World.off_hours_for(self, kind: Kind, minute: Int) -> Text? {
  today = @day_of(minute)
  @off_hours.first_where(
    hours => hours.ban.covers(kind, @time_of(minute)) and match hours.on {
      "school_days" => @is_school_day(today)
      "days_off" => not @is_school_day(today)
      "friday" => today % 7 == 4
      else => hours.on == "{@clock.date(today)}"
    }
  )?.name
}

fn World.was_paused(self, kind: Kind, today: Int) -> Bool {
  first = @readings.partition_point(reading => reading < today * day)
  for minute in first..@readings.partition_point(reading => reading < (today + 1) * day) {
    if @pause_for(kind, minute) is not none and not @is_bedtime(minute) { return true }
  }

  false
}

fn World.is_free(self, kind: Kind, minute: Int) -> Bool {
  if @pause_for(kind, minute) is not none or @off_hours_for(kind, minute) is not none {
    return false
  }

  kind.is_in(@free.kind) and @free.start <= @time_of(minute) < @free.end and not @is_bedtime(minute)
}

// What's left of each allowance, as a child would count it down on paper.
data Jar { usual: Int = 0, weekend: Int = 0, used: Int = 0, over: Int = 0 }

data Tally {
  minute: Int = 0,
  today: Int = 0,
  jars: List<Jar>,
  bonuses: List<Bonus> = [],
  without_permission: Int = 0,
  in_pause: Int = 0,
  in_off_hours: Int = 0,
}

fn World.refill(self, edit tally: Tally) {
  today = tally.today
  for at, allowance in @allowances {
    jar = tally.jars[at]
    spare = if @was_paused(allowance.kind, today - 1) {
      0
    } else {
      min(jar.usual, allowance.per_day)
    }

    tally.jars[at] = Jar {
      usual: if @is_school_day(today) { allowance.school_day } else { allowance.day_off },
      weekend: match today % 7 {
        0 => 0
        6 => jar.weekend
        else => min(jar.weekend + spare, allowance.per_week)
      },
    }
  }

  // What's left of this week's kept bonuses, by date and as listed. A word is for one night only.
  var bonuses = List<Bonus>()
  for earlier in today - today % 7..today {
    for position in 0..@bonuses[earlier].size {
      place = Place { day: earlier, position }
      bonus = tally.bonuses.first_where(bonus => bonus.kept_from == place) else continue
      if bonus.minutes > 0 { bonuses.push(Bonus { ..bonus, has_word: false }) }
    }
  }

  // An ordinary bonus goes first, then one that isn't kept, and then the narrower.
  tally.bonuses = (bonuses + @bonuses[today]).sorted_by(
    bonus => (bonus.has_word, bonus.kept_from is not none, -bonus.kind.path.size)
  )
  tally.without_permission = 0
  tally.in_pause = 0
  tally.in_off_hours = 0
}

fn Tally.carried(self, at: Int) -> Int {
  if @today % 7 >= 5 { @jars[at].weekend } else { 0 }
}

fn Bonus.is_for(self, kind: Kind) -> Bool { @minutes > 0 and kind.is_in(@kind) }

fn World.may_stay_up(self, minute: Int, kind: Kind, bonuses: [Bonus]) -> Bool {
  @is_past_tonights_bedtime(minute) and bonuses.any(bonus => bonus.has_word and bonus.is_for(kind))
}

fn World.is_sent_to_bed(self, tally: Tally, kind: Kind) -> Bool {
  @is_bedtime(tally.minute) and not @may_stay_up(tally.minute, kind, tally.bonuses)
}

// Names a pause, bedtime, off hours or the outermost empty allowance, unless the kind is allowed.
fn World.objection(self, tally: Tally, kind: Kind) -> Text? {
  if @is_free(kind, tally.minute) { return none }
  if @pause_for(kind, tally.minute) is some(paused) { return "Mum paused {paused.name}" }
  if @is_sent_to_bed(tally, kind) { return "bedtime" }
  if @off_hours_for(kind, tally.minute) is some(name) { return name }

  for at, allowance in @allowances {
    is_covered = tally.bonuses.any(bonus => bonus.is_for(kind) and bonus.kind.is_in(allowance.kind))
    if kind.is_in(allowance.kind)
        and tally.jars[at].usual + tally.carried(at) == 0
        and not is_covered {
      return allowance.kind.name
    }
  }

  none
}

// Says whether spending `chosen` does all that the `usable` bonuses are due to do in this minute.
fn World.is_enough(self, tally: Tally, kinds: [Kind], usable: [Bonus], chosen: [Bonus]) -> Bool {
  for at, allowance in @allowances {
    is_due = tally.jars[at].usual == 0
      and usable.any(
        bonus => bonus.kind.is_in(allowance.kind) and (not bonus.has_word or tally.carried(at) == 0)
      )
    if is_due and not chosen.any(bonus => bonus.kind.is_in(allowance.kind)) { return false }
  }

  kinds.all(
    kind => @may_stay_up(tally.minute, kind, chosen) == @may_stay_up(tally.minute, kind, usable)
  )
}

// Tries every set of bonuses, and returns the positions of the first that's enough. Counting in
// binary tries a bonus only when no set of those before it would do.
fn World.bonuses_to_spend(self, tally: Tally, kinds: [Kind]) -> List<Int> {
  // Of two that are alike, the later is never needed.
  var positions = List<Int>()
  for at, bonus in tally.bonuses {
    is_repeat = positions.any(
      other => tally.bonuses[other].kind == bonus.kind
        and tally.bonuses[other].has_word == bonus.has_word
    )
    if kinds.any(kind => bonus.is_for(kind)) and not is_repeat { positions.push(at) }
  }

  usable = positions.map(at => tally.bonuses[at])
  for set in 0..(1 << positions.size) {
    var chosen = List<Int>()
    for bit, at in positions {
      if ((set >> bit) & 1) == 1 { chosen.push(at) }
    }

    if @is_enough(tally, kinds, usable, chosen.map(at => tally.bonuses[at])) { return chosen }
  }

  panic("all of them together are enough")
}

fn World.tick(self, edit tally: Tally, doing: [Kind]) {
  kinds = doing.filter(kind => not @is_free(kind, tally.minute))
  if kinds.any(kind => @is_sent_to_bed(tally, kind)) { tally.without_permission += 1 }
  if doing.any(kind => @pause_for(kind, tally.minute) is not none) { tally.in_pause += 1 }
  if doing.any(kind => @off_hours_for(kind, tally.minute) is not none) { tally.in_off_hours += 1 }

  spent = @bonuses_to_spend(tally, kinds)
  paid = spent.map(at => tally.bonuses[at].kind)
  for at in spent { tally.bonuses[at].minutes -= 1 }
  for at, allowance in @allowances {
    if not kinds.any(kind => kind.is_in(allowance.kind)) { continue }
    carried = tally.carried(at)
    edit jar = tally.jars[at]
    jar.used += 1
    if paid.any(kind => kind.is_in(allowance.kind)) { continue }
    if jar.usual > 0 {
      jar.usual -= 1
    } else if carried > 0 {
      jar.weekend -= 1
    } else {
      jar.over += 1
    }
  }

  tally.minute += 1
  while tally.today < @day_of(tally.minute) {
    tally.today += 1
    @refill(edit tally)
  }
}

fn World.tally_at(self, now: Int) -> Tally {
  var tally = Tally { jars: @allowances.map(_ => Jar {}) }
  @refill(edit tally)
  for minute in 0..now {
    rows = @log.filter(row => @is_on(row, minute) and not row.is_family_call)
    @tick(edit tally, rows.map(row => row.kind))
  }

  tally
}

// The objection now, when the answer changes, and the objection then.
fn World.forecast(self, now: Tally, kind: Kind) -> (Text?, Moment?, Text?) {
  first = @objection(now, kind)
  doing: List<Kind> = if first is none { [kind] } else { [] }
  var tally = copy now
  for _ in 0..7 * day {
    @tick(edit tally, doing)
    later = @objection(tally, kind)
    if (later is none) != (first is none) { return (first, @clock.moment(tally.minute), later) }
  }

  (first, none, none)
}

fn word_for(reason: Refusal) -> Text {
  match reason {
    :paused(parent, activity) => "{parent} paused {activity}"
    :bedtime(_) => "bedtime"
    :off_hours(name) | :used_up(name) => name
  }
}

fn summary(outlook: Outlook) -> (Text?, Moment?, Text?) {
  match outlook {
    :allowed(_, none) => (none, none, none)
    :allowed(_, some(stop)) => (none, stop.at, word_for(stop.reason))
    :refused(reason, resumes) => (word_for(reason), resumes, none)
  }
}

// Half are within three hours of the clocks' change.
fn World.random_minute(self, edit rng: Rng) -> Int {
  if rng.below(2) == 0 { rng.below(14 * day) } else { @clock.changes_at() - 180 + rng.below(360) }
}

test "the library agrees with a plain model" (seed: u64) {
  set_time_limit(120s)
  var rng = random.new(seed)
  world = random_world(edit rng)
  check_against_model(world, world.random_minute(edit rng))
}

test "the library agrees with the model when there are pauses and off hours" (seed: u64) {
  set_time_limit(120s)
  (world, now) = world_with_bans(seed)
  check_against_model(world, now)
}

fn world_with_bans(seed: u64) -> (World, Int) {
  var rng = random.new(seed)
  var world = random_world(edit rng)
  now = world.random_minute(edit rng)
  world.add_bans(edit rng, now)
  (world, now)
}

test "the library agrees with the model when bonuses are kept" (seed: u64) {
  set_time_limit(120s)
  (world, now) = world_with_kept_bonuses(seed)
  check_against_model(world, now)
}

fn world_with_kept_bonuses(seed: u64) -> (World, Int) {
  var rng = random.new(seed)
  var world = random_world(edit rng)
  now = world.random_minute(edit rng)
  world.keep_some_bonuses(edit rng)
  if rng.below(2) == 0 { world.add_bans(edit rng, now) }
  (world, now)
}

fn check_against_model(world: World, now: Int) {
  family = Family.read(world.rules())
  standing = world.standing(family, now)
  tally = world.tally_at(now)
  var tomorrow = Tally { ..tally, today: tally.today + 1 }
  world.refill(edit tomorrow)

  names = standing.ledger.accounts.map(account => account.allowance.activity)
  expect names == world.allowances.map(allowance => copy allowance.kind.name)
  for at, account in standing.ledger.accounts {
    jar = tally.jars[at]
    expect (account.drawn.total(), account.drawn.over) == (jar.used, jar.over)
    expect (account.usual_left(), account.carried_left()) == (jar.usual, tally.carried(at))
    if tally.today % 7 < 6 { expect account.for_weekend() == tomorrow.jars[at].weekend }
  }

  expect standing.school_ended
    == if tally.today > world.last_of_term { world.clock.date(world.last_of_term) } else { none }
  expect standing.ledger.bedtime_broken == tally.without_permission
  expect standing.ledger.pause_broken == tally.in_pause
  expect standing.ledger.off_hours_broken == tally.in_off_hours
  expect tally.bonuses == standing.ledger.bonuses.map(bonus => Bonus {
    kind: Kind.from_name(bonus.activity.name) else panic("that's a kind"),
    minutes: bonus.minutes - bonus.spent,
    has_word: bonus.past_bedtime_by is not none,
    kept_from: bonus.kept_from.map(origin => Place {
      day: (origin.date.start_of_day() - world.clock.date(0).start_of_day()).seconds() / (day * 60),
      position: origin.position,
    }),
  })

  for kind in Kind.all {
    expect summary(standing.outlook(family.use(standing.child, kind.name)))
      == world.forecast(tally, kind)
  }
}

// What was on before `start` stops there, and the child then does only this until `end`.
fn World.doing_only(self, kinds: [Kind], start: Int, end: Int) -> World {
  past = @log
    .filter(row => row.start < start)
    .map(row => if @is_on(row, start) { Row { ..row, end: start } } else { row })
  World { ..self, log: past + kinds.map(kind => Row { kind, start, end }) }
}

fn World.standing(self, family: Family, minute: Int) -> Standing {
  read_standing(family, "Ada", @csv(), @clock.moment(minute))
}

// The minutes that went over an allowance or broke a rule, on each day of the week that had any.
fn faults(standing: Standing) -> List<(Date, Int)> {
  standing.week()
    .map(record => {
      (
        record.date,
        record.ledger.bedtime_broken
          + record.ledger.pause_broken
          + record.ledger.off_hours_broken
          + record.ledger.accounts.sum(account => account.drawn.over),
      )
    })
    .filter(((_, minutes)) => minutes > 0)
}

// This needs no model. The proofs are about one standing, and this makes a new one from a longer
// log.
fn check_forecasts(world: World, now: Int) {
  family = Family.read(world.rules())
  standing = world.standing(family, now)
  for kind in Kind.all {
    use = family.use(standing.child, kind.name)
    match standing.outlook(use) {
      :allowed(_, stop) => {
        end = now + (stop?.minutes_left else (7 * day))
        later = world.doing_only([kind], now, end)
        at_end = later.standing(family, end)
        expect faults(at_end).all(fault => faults(standing).has(fault))
        if stop is some(told) {
          expect later.standing(family, end - 1).outlook(use) is :allowed(_, last)
            and last == Stop { ..told, minutes_left: 1 }
          expect at_end.outlook(use) is :refused(reason, _) and reason == told.reason
        } else {
          expect at_end.outlook(use) is :allowed(_, _)
        }
      }
      :refused(_, some(told)) => {
        end = (told - world.clock.moment(0)).seconds() / 60
        later = world.doing_only([], now, end)
        expect later.standing(family, end - 1).outlook(use) is :refused(_, last) and last == told
        expect later.standing(family, end).outlook(use) is :allowed(_, _)
      }
      :refused(_, none) => {
        end = now + 7 * day
        expect world.doing_only([], now, end).standing(family, end).outlook(use) is :refused(_, _)
      }
    }
  }
}

test "a child who logs what was forecast is stopped and let back when they were told" (seed: u64) {
  set_time_limit(120s)
  var rng = random.new(seed)
  world = random_world(edit rng)
  check_forecasts(world, world.random_minute(edit rng))
}

test "what's forecast comes true when there are pauses and off hours" (seed: u64) {
  set_time_limit(120s)
  (world, now) = world_with_bans(seed)
  check_forecasts(world, now)
}

test "what's forecast comes true when bonuses are kept" (seed: u64) {
  set_time_limit(120s)
  (world, now) = world_with_kept_bonuses(seed)
  check_forecasts(world, now)
}

// Random families always meet a bedtime or a allowance within the week.
test "a child who's told of no end can log the whole week" {
  var rng = random.new(1)
  world = World {
    ..random_world(edit rng),
    allowances: [
      Allowance { kind: :screen, school_day: 0, day_off: 2 * day, per_day: 0, per_week: 0 },
    ],
    is_holiday: List.filled(days, true),
    other_night: Bedtime { from: day, until: 0 },
  }

  family = Family.read(world.rules())
  standing = world.standing(family, day)
  expect standing.outlook(family.use(standing.child, "games")) is :allowed(_, none)
  check_forecasts(world, day)
}
