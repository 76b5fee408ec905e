// Compares the library with the plain model, and with its own forecasts, on random families.
import time { Date }
import ../family { Family }
import ../ledger { Refusal }
import ../question { read_standing }
import ../standing { Outlook, Standing, Stop }
import ./draw { draw }
import ./files { log_csv, rules_json }
import ./plain_model { Tally }
import ./world { Allowance, Bedtime, Bonus, Kind, Place, Row, World, day, days }

fn World.standing(self, family: Family, minute: Int) -> Standing {
  read_standing(family, "Ada", log_csv(self), @clock.moment(minute))
}

fn word_for(reason: Refusal) -> Text {
  match reason {
    :paused(parent, activity) => "{parent} paused {activity}"
    :bedtime(_) => "bedtime"
    :off_hours(name) | :used_up(name) => name
  }
}

fn summary(outlook: Outlook) -> (Text?, Moment?, Text?) {
  match outlook {
    :allowed(_, none) => (none, none, none)
    :allowed(_, some(stop)) => (none, stop.at, word_for(stop.reason))
    :refused(reason, resumes) => (word_for(reason), resumes, none)
  }
}

fn check_against_model(world: World, now: Int) {
  family = Family.read(rules_json(world))
  standing = world.standing(family, now)
  tally = plain_model.tally_at(world, now)
  var tomorrow = Tally { ..tally, today: tally.today + 1 }
  plain_model.refill(world, edit tomorrow)

  names = standing.ledger.accounts.map(account => account.allowance.activity)
  expect names == world.allowances.map(allowance => copy allowance.kind.name)
  for at, account in standing.ledger.accounts {
    jar = tally.jars[at]
    expect (account.drawn.total(), account.drawn.over) == (jar.used, jar.over)
    expect (account.usual_left(), account.carried_left()) == (jar.usual, tally.carried(at))
    if tally.today % 7 < 6 { expect account.for_weekend() == tomorrow.jars[at].weekend }
  }

  expect standing.school_ended
    == if tally.today > world.last_of_term { world.clock.date(world.last_of_term) } else { none }
  expect standing.ledger.bedtime_broken == tally.without_permission
  expect standing.ledger.pause_broken == tally.in_pause
  expect standing.ledger.off_hours_broken == tally.in_off_hours
  expect tally.bonuses == standing.ledger.bonuses.map(bonus => Bonus {
    kind: Kind.from_name(bonus.activity.name) else panic("that's a kind"),
    minutes: bonus.minutes - bonus.spent,
    has_word: bonus.past_bedtime_by is not none,
    kept_from: bonus.kept_from.map(origin => Place {
      day: (origin.date.start_of_day() - world.clock.date(0).start_of_day()).seconds() / (day * 60),
      position: origin.position,
    }),
  })

  for kind in Kind.all {
    expect summary(standing.outlook(family.use(standing.child, kind.name)))
      == plain_model.forecast(world, tally, kind)
  }
}

test "the library agrees with a plain model" (seed: u64) {
  set_time_limit(120s)
  (world, now) = draw(seed, :plain)
  check_against_model(world, now)
}

test "the library agrees with the model when there are pauses and off hours" (seed: u64) {
  set_time_limit(120s)
  (world, now) = draw(seed, :bans)
  check_against_model(world, now)
}

test "the library agrees with the model when bonuses are kept" (seed: u64) {
  set_time_limit(120s)
  (world, now) = draw(seed, :kept_bonuses)
  check_against_model(world, now)
}

// What was on before `start` stops there, and the child then does only this until `end`.
fn World.doing_only(self, kinds: [Kind], start: Int, end: Int) -> World {
  past = @log
    .filter(row => row.start < start)
    .map(row => if plain_model.is_on(self, row, start) { Row { ..row, end: start } } else { row })
  World { ..self, log: past + kinds.map(kind => Row { kind, start, end }) }
}

// The minutes that went over an allowance or broke a rule, on each day of the week that had any.
fn faults(standing: Standing) -> List<(Date, Int)> {
  standing.week()
    .map(record => {
      (
        record.date,
        record.ledger.bedtime_broken
          + record.ledger.pause_broken
          + record.ledger.off_hours_broken
          + record.ledger.accounts.sum(account => account.drawn.over),
      )
    })
    .filter(((_, minutes)) => minutes > 0)
}

// This needs no model. The proofs are about one standing, and this makes a new one from a longer
// log.
fn check_forecasts(world: World, now: Int) {
  family = Family.read(rules_json(world))
  standing = world.standing(family, now)
  for kind in Kind.all {
    use = family.use(standing.child, kind.name)
    match standing.outlook(use) {
      :allowed(_, stop) => {
        end = now + (stop?.minutes_left else (7 * day))
        later = world.doing_only([kind], now, end)
        at_end = later.standing(family, end)
        expect faults(at_end).all(fault => faults(standing).has(fault))
        if stop is some(told) {
          expect later.standing(family, end - 1).outlook(use) is :allowed(_, last)
            and last == Stop { ..told, minutes_left: 1 }
          expect at_end.outlook(use) is :refused(reason, _) and reason == told.reason
        } else {
          expect at_end.outlook(use) is :allowed(_, _)
        }
      }
      :refused(_, some(told)) => {
        end = (told - world.clock.moment(0)).seconds() / 60
        later = world.doing_only([], now, end)
        expect later.standing(family, end - 1).outlook(use) is :refused(_, last) and last == told
        expect later.standing(family, end).outlook(use) is :allowed(_, _)
      }
      :refused(_, none) => {
        end = now + 7 * day
        expect world.doing_only([], now, end).standing(family, end).outlook(use) is :refused(_, _)
      }
    }
  }
}

test "a child who logs what was forecast is stopped and let back when they were told" (seed: u64) {
  set_time_limit(120s)
  (world, now) = draw(seed, :plain)
  check_forecasts(world, now)
}

test "what's forecast comes true when there are pauses and off hours" (seed: u64) {
  set_time_limit(120s)
  (world, now) = draw(seed, :bans)
  check_forecasts(world, now)
}

test "what's forecast comes true when bonuses are kept" (seed: u64) {
  set_time_limit(120s)
  (world, now) = draw(seed, :kept_bonuses)
  check_forecasts(world, now)
}

// Random families always meet a bedtime or an allowance within the week.
test "a child who's told of no end can log the whole week" {
  (drawn, _) = draw(1, :plain)
  world = World {
    ..drawn,
    allowances: [
      Allowance { kind: :screen, school_day: 0, day_off: 2 * day, per_day: 0, per_week: 0 },
    ],
    is_holiday: List.filled(days, true),
    other_night: Bedtime { from: day, until: 0 },
  }

  family = Family.read(rules_json(world))
  standing = world.standing(family, day)
  expect standing.outlook(family.use(standing.child, "games")) is :allowed(_, none)
  check_forecasts(world, day)
}
