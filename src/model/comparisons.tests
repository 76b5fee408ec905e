// Compares the library with the plain model, and with its own forecasts, on random families.
import random { Rng }
import time { Date }
import ../family { Family }
import ../ledger { Refusal }
import ../question { read_standing }
import ../standing { Outlook, Standing, Stop }
import ../wall_clock { WallClock }
import ./files { log_csv, rules_json }
import ./plain_model { Tally }
import ./world {
  Allowance, Ban, Bedtime, Bonus, FreeHours, Kind, OffHours, Place, Row, World, day, days,
}

fn random_world(edit rng: Rng) -> World {
  var allowances = List<Allowance>()
  var is_holiday = List<Bool>()
  var bonuses = List.filled(days, List<Bonus>())
  var log = List<Row>()
  for kind in Kind.all {
    if rng.below(4) == 0 { continue }
    allowances.push(Allowance {
      kind,
      school_day: rng.below(8) * 30,
      day_off: rng.below(8) * 30,
      per_day: rng.below(60),
      per_week: rng.below(200),
    })
  }

  for today in 0..days {
    is_holiday.push(rng.below(4) == 0)
    for _ in 0..rng.below(5) {
      bonuses[today].push(Bonus {
        kind: Kind.all[rng.below(5)],
        minutes: rng.below(90),
        has_word: rng.below(2) == 0,
      })
    }

    for _ in 0..rng.below(7) {
      kind = Kind.all[rng.below(5)]
      start = today * day + if rng.below(4) == 0 { rng.below(600) } else { 600 + rng.below(800) }
      is_family_call = kind is :calls and rng.below(2) == 0
      log.push(Row { kind, start, end: start + rng.below(240), is_family_call })
    }
  }

  for _ in 0..rng.below(6) {
    log.push(Row { kind: Kind.all[rng.below(5)], start: rng.below(14 * day), end: none })
  }

  // Some uses were also logged as they began, though not always by the same device.
  for row in copy log {
    if rng.below(4) == 0 {
      log.push(Row { ..row, end: none, device: Int(rng.below(8) == 0) })
    }
  }

  rng.shuffle(edit log)
  free_from = rng.below(1200)
  free = FreeHours {
    kind: Kind.all[rng.below(5)],
    start: free_from,
    end: free_from + 1 + rng.below(200),
  }

  school_night = Bedtime { until: rng.below(4) * 60, from: 900 + rng.below(200) }
  other_night = Bedtime { until: rng.below(4) * 90, from: day - rng.below(4) * 120 }
  clock = WallClock.random(edit rng, [
    0,
    free.start,
    free.end,
    school_night.until,
    school_night.from,
    other_night.until,
    other_night.from,
  ])

  // Something is always on while the clocks change.
  log.push(Row {
    kind: Kind.all[rng.below(5)],
    start: clock.changes_at() - rng.below(120),
    end: clock.changes_at() + 1 + rng.below(120),
  })

  World {
    clock,
    readings: clock.readings(days),
    allowances,
    is_holiday,
    last_of_term: if rng.below(4) == 0 { rng.below(10) } else { days },
    school_night,
    other_night,
    free,
    bonuses,
    log,
  }
}

fn random_ban(edit rng: Rng, start: Int, end: Int) -> Ban {
  kind = Kind.all[rng.below(5)]
  except = Kind.all.filter(inner => inner != kind and inner.is_in(kind) and rng.below(4) == 0)
  Ban { kind, except, start, end }
}

// Most are within a minute of a bedtime's edge, or near the clocks' change or the minute `now`.
fn World.random_reading(self, edit rng: Rng, now: Int) -> Int {
  edges = [0, @school_night.until, @school_night.from, @other_night.until, @other_night.from]
  match rng.below(4) {
    0 => (@day_of(now) - rng.below(3)) * day + edges[rng.below(5)] + rng.below(3) - 1
    1 => @clock.changes_at() + rng.below(180) - 90
    2 => @readings[now] + rng.below(120) - 60
    else => rng.below(14 * day)
  }
}

fn World.add_bans(edit self, edit rng: Rng, now: Int) {
  for _ in 0..rng.below(6) {
    edge = @random_reading(edit rng, now)
    length = 1 + rng.below([30, 600, 9 * day][rng.below(3)])
    start = edge - length * rng.below(2)
    @pauses.push(random_ban(edit rng, start, start + length))
  }

  for number in 0..rng.below(5) {
    one = @random_reading(edit rng, now).floor_mod(day)
    other = @random_reading(edit rng, now).floor_mod(day)
    choices: List<Text> = ["school_days", "days_off", "friday", "{@clock.date(@day_of(now))}"]
    @off_hours.push(OffHours {
      name: "club {number}",
      on: choices[rng.below(4)],
      ban: random_ban(edit rng, min(one, other), max(one, other) + 1),
    })
  }
}

fn World.keep_some_bonuses(edit self, edit rng: Rng) {
  for today, edit bonuses in @bonuses {
    for position, edit bonus in bonuses {
      if rng.below(3) == 0 { bonus.kept_from = Place { day: today, position } }
    }
  }
}

fn word_for(reason: Refusal) -> Text {
  match reason {
    :paused(parent, activity) => "{parent} paused {activity}"
    :bedtime(_) => "bedtime"
    :off_hours(name) | :used_up(name) => name
  }
}

fn summary(outlook: Outlook) -> (Text?, Moment?, Text?) {
  match outlook {
    :allowed(_, none) => (none, none, none)
    :allowed(_, some(stop)) => (none, stop.at, word_for(stop.reason))
    :refused(reason, resumes) => (word_for(reason), resumes, none)
  }
}

// Half are within three hours of the clocks' change.
fn World.random_minute(self, edit rng: Rng) -> Int {
  if rng.below(2) == 0 { rng.below(14 * day) } else { @clock.changes_at() - 180 + rng.below(360) }
}

test "the library agrees with a plain model" (seed: u64) {
  set_time_limit(120s)
  var rng = random.new(seed)
  world = random_world(edit rng)
  check_against_model(world, world.random_minute(edit rng))
}

test "the library agrees with the model when there are pauses and off hours" (seed: u64) {
  set_time_limit(120s)
  (world, now) = world_with_bans(seed)
  check_against_model(world, now)
}

fn world_with_bans(seed: u64) -> (World, Int) {
  var rng = random.new(seed)
  var world = random_world(edit rng)
  now = world.random_minute(edit rng)
  world.add_bans(edit rng, now)
  (world, now)
}

test "the library agrees with the model when bonuses are kept" (seed: u64) {
  set_time_limit(120s)
  (world, now) = world_with_kept_bonuses(seed)
  check_against_model(world, now)
}

fn world_with_kept_bonuses(seed: u64) -> (World, Int) {
  var rng = random.new(seed)
  var world = random_world(edit rng)
  now = world.random_minute(edit rng)
  world.keep_some_bonuses(edit rng)
  if rng.below(2) == 0 { world.add_bans(edit rng, now) }
  (world, now)
}

fn check_against_model(world: World, now: Int) {
  family = Family.read(rules_json(world))
  standing = world.standing(family, now)
  tally = plain_model.tally_at(world, now)
  var tomorrow = Tally { ..tally, today: tally.today + 1 }
  plain_model.refill(world, edit tomorrow)

  names = standing.ledger.accounts.map(account => account.allowance.activity)
  expect names == world.allowances.map(allowance => copy allowance.kind.name)
  for at, account in standing.ledger.accounts {
    jar = tally.jars[at]
    expect (account.drawn.total(), account.drawn.over) == (jar.used, jar.over)
    expect (account.usual_left(), account.carried_left()) == (jar.usual, tally.carried(at))
    if tally.today % 7 < 6 { expect account.for_weekend() == tomorrow.jars[at].weekend }
  }

  expect standing.school_ended
    == if tally.today > world.last_of_term { world.clock.date(world.last_of_term) } else { none }
  expect standing.ledger.bedtime_broken == tally.without_permission
  expect standing.ledger.pause_broken == tally.in_pause
  expect standing.ledger.off_hours_broken == tally.in_off_hours
  expect tally.bonuses == standing.ledger.bonuses.map(bonus => Bonus {
    kind: Kind.from_name(bonus.activity.name) else panic("that's a kind"),
    minutes: bonus.minutes - bonus.spent,
    has_word: bonus.past_bedtime_by is not none,
    kept_from: bonus.kept_from.map(origin => Place {
      day: (origin.date.start_of_day() - world.clock.date(0).start_of_day()).seconds() / (day * 60),
      position: origin.position,
    }),
  })

  for kind in Kind.all {
    expect summary(standing.outlook(family.use(standing.child, kind.name)))
      == plain_model.forecast(world, tally, kind)
  }
}

// What was on before `start` stops there, and the child then does only this until `end`.
fn World.doing_only(self, kinds: [Kind], start: Int, end: Int) -> World {
  past = @log
    .filter(row => row.start < start)
    .map(row => if plain_model.is_on(self, row, start) { Row { ..row, end: start } } else { row })
  World { ..self, log: past + kinds.map(kind => Row { kind, start, end }) }
}

fn World.standing(self, family: Family, minute: Int) -> Standing {
  read_standing(family, "Ada", log_csv(self), @clock.moment(minute))
}

// The minutes that went over an allowance or broke a rule, on each day of the week that had any.
fn faults(standing: Standing) -> List<(Date, Int)> {
  standing.week()
    .map(record => {
      (
        record.date,
        record.ledger.bedtime_broken
          + record.ledger.pause_broken
          + record.ledger.off_hours_broken
          + record.ledger.accounts.sum(account => account.drawn.over),
      )
    })
    .filter(((_, minutes)) => minutes > 0)
}

// This needs no model. The proofs are about one standing, and this makes a new one from a longer
// log.
fn check_forecasts(world: World, now: Int) {
  family = Family.read(rules_json(world))
  standing = world.standing(family, now)
  for kind in Kind.all {
    use = family.use(standing.child, kind.name)
    match standing.outlook(use) {
      :allowed(_, stop) => {
        end = now + (stop?.minutes_left else (7 * day))
        later = world.doing_only([kind], now, end)
        at_end = later.standing(family, end)
        expect faults(at_end).all(fault => faults(standing).has(fault))
        if stop is some(told) {
          expect later.standing(family, end - 1).outlook(use) is :allowed(_, last)
            and last == Stop { ..told, minutes_left: 1 }
          expect at_end.outlook(use) is :refused(reason, _) and reason == told.reason
        } else {
          expect at_end.outlook(use) is :allowed(_, _)
        }
      }
      :refused(_, some(told)) => {
        end = (told - world.clock.moment(0)).seconds() / 60
        later = world.doing_only([], now, end)
        expect later.standing(family, end - 1).outlook(use) is :refused(_, last) and last == told
        expect later.standing(family, end).outlook(use) is :allowed(_, _)
      }
      :refused(_, none) => {
        end = now + 7 * day
        expect world.doing_only([], now, end).standing(family, end).outlook(use) is :refused(_, _)
      }
    }
  }
}

test "a child who logs what was forecast is stopped and let back when they were told" (seed: u64) {
  set_time_limit(120s)
  var rng = random.new(seed)
  world = random_world(edit rng)
  check_forecasts(world, world.random_minute(edit rng))
}

test "what's forecast comes true when there are pauses and off hours" (seed: u64) {
  set_time_limit(120s)
  (world, now) = world_with_bans(seed)
  check_forecasts(world, now)
}

test "what's forecast comes true when bonuses are kept" (seed: u64) {
  set_time_limit(120s)
  (world, now) = world_with_kept_bonuses(seed)
  check_forecasts(world, now)
}

// Random families always meet a bedtime or a allowance within the week.
test "a child who's told of no end can log the whole week" {
  var rng = random.new(1)
  world = World {
    ..random_world(edit rng),
    allowances: [
      Allowance { kind: :screen, school_day: 0, day_off: 2 * day, per_day: 0, per_week: 0 },
    ],
    is_holiday: List.filled(days, true),
    other_night: Bedtime { from: day, until: 0 },
  }

  family = Family.read(rules_json(world))
  standing = world.standing(family, day)
  expect standing.outlook(family.use(standing.child, "games")) is :allowed(_, none)
  check_forecasts(world, day)
}
