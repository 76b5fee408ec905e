// Draws random worlds.
import random { Rng }
import ../wall_clock { WallClock }
import ./world {
  Allowance, Ban, Bedtime, Bonus, FreeHours, Kind, OffHours, Place, Row, World, day, days,
}

// Which rules a world may have beyond the plain ones. Pauses and off hours often stop a child
// before anything else can, so `plain` has none, and `kept_bonuses` has them only half the time.
pub type Mix = plain | bans | kept_bonuses

// Returns a world, and a minute to ask about.
pub fn draw(seed: u64, mix: Mix) -> (World, Int) {
  var rng = random.new(seed)
  var world = random_world(edit rng, mix)
  now = world.random_minute(edit rng)
  has_bans = match mix {
    :plain => false
    :bans => true
    :kept_bonuses => rng.below(2) == 0
  }

  // These come last, since they're put near the minute that's asked about.
  if has_bans { world.add_bans(edit rng, now) }
  (world, now)
}

fn random_world(edit rng: Rng, mix: Mix) -> World {
  free_from = rng.below(1200)
  free = FreeHours {
    kind: random_kind(edit rng),
    start: free_from,
    end: free_from + 1 + rng.below(200),
  }

  school_night = Bedtime { from: 900 + rng.below(200), until: rng.below(4) * 60 }
  other_night = Bedtime { from: day - rng.below(4) * 120, until: rng.below(4) * 90 }
  edges = bedtime_edges(school_night, other_night) + [free.start, free.end]
  clock = WallClock.random(edit rng, edges)
  World {
    clock,
    readings: clock.readings(days),
    allowances: random_allowances(edit rng),
    is_holiday: List.filled_by(days, _ => rng.below(4) == 0),
    last_of_term: if rng.below(4) == 0 { rng.below(10) } else { days },
    school_night,
    other_night,
    free,
    bonuses: List.filled_by(days, today => random_bonuses(edit rng, today, mix)),
    log: random_log(edit rng, clock),
  }
}

// The times at which the day turns, and at which each bedtime begins and ends.
fn bedtime_edges(school_night: Bedtime, other_night: Bedtime) -> List<Int> {
  [0, school_night.from, school_night.until, other_night.from, other_night.until]
}

fn random_kind(edit rng: Rng) -> Kind { Kind.all[rng.below(Kind.all.size)] }

fn random_allowances(edit rng: Rng) -> List<Allowance> {
  kinds = Kind.all.filter(_ => rng.below(4) != 0)
  kinds.map(kind => Allowance {
    kind,
    school_day: rng.below(8) * 30,
    day_off: rng.below(8) * 30,
    per_day: rng.below(60),
    per_week: rng.below(200),
  })
}

fn random_bonuses(edit rng: Rng, today: Int, mix: Mix) -> List<Bonus> {
  count = rng.below(5)
  List.filled_by(count, position => {
    is_kept = mix is :kept_bonuses and rng.below(3) == 0
    Bonus {
      kind: random_kind(edit rng),
      minutes: rng.below(90),
      has_word: rng.below(2) == 0,
      kept_from: if is_kept { Place { day: today, position } } else { none },
    }
  })
}

fn random_log(edit rng: Rng, clock: WallClock) -> List<Row> {
  var log = List<Row>()
  for today in 0..days {
    for _ in 0..rng.below(7) {
      kind = random_kind(edit rng)
      start = today * day + if rng.below(4) == 0 { rng.below(600) } else { 600 + rng.below(800) }
      is_family_call = kind is :calls and rng.below(2) == 0
      log.push(Row { kind, start, end: start + rng.below(240), is_family_call })
    }
  }

  for _ in 0..rng.below(6) {
    log.push(Row { kind: random_kind(edit rng), start: rng.below(14 * day), end: none })
  }

  // Some uses were also logged as they began, though not always by the same device.
  for row in copy log {
    if rng.below(4) == 0 {
      log.push(Row { ..row, end: none, device: Int(rng.below(8) == 0) })
    }
  }

  rng.shuffle(edit log)

  // Something is always on while the clocks change.
  log.push(Row {
    kind: random_kind(edit rng),
    start: clock.changes_at() - rng.below(120),
    end: clock.changes_at() + 1 + rng.below(120),
  })

  log
}

// Half are within three hours of the clocks' change.
fn World.random_minute(self, edit rng: Rng) -> Int {
  if rng.below(2) == 0 { rng.below(14 * day) } else { @clock.changes_at() - 180 + rng.below(360) }
}

fn World.add_bans(edit self, edit rng: Rng, now: Int) {
  for _ in 0..rng.below(6) {
    edge = @random_reading(edit rng, now)
    length = 1 + rng.below([30, 600, 9 * day][rng.below(3)])
    start = edge - length * rng.below(2)
    @pauses.push(random_ban(edit rng, start, start + length))
  }

  for number in 0..rng.below(5) {
    one = @random_reading(edit rng, now).floor_mod(day)
    other = @random_reading(edit rng, now).floor_mod(day)
    choices: List<Text> = ["school_days", "days_off", "friday", "{@clock.date(@day_of(now))}"]
    @off_hours.push(OffHours {
      name: "club {number}",
      on: choices[rng.below(4)],
      ban: random_ban(edit rng, min(one, other), max(one, other) + 1),
    })
  }
}

fn random_ban(edit rng: Rng, start: Int, end: Int) -> Ban {
  kind = random_kind(edit rng)
  except = Kind.all.filter(inner => inner != kind and inner.is_in(kind) and rng.below(4) == 0)
  Ban { kind, except, start, end }
}

// Most are within a minute of a bedtime's edge, or near the clocks' change or the minute `now`.
fn World.random_reading(self, edit rng: Rng, now: Int) -> Int {
  edges = bedtime_edges(@school_night, @other_night)
  match rng.below(4) {
    0 => (@day_of(now) - rng.below(3)) * day + edges[rng.below(edges.size)] + rng.below(3) - 1
    1 => @clock.changes_at() + rng.below(180) - 90
    2 => @readings[now] + rng.below(120) - 60
    else => rng.below(14 * day)
  }
}
