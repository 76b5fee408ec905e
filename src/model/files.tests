// Writes a world as the JSON and CSV that the library reads.
import ../fixtures { header }
import ./world { Ban, Bedtime, Kind, OffHours, World, days }

fn World.date(self, number: Int) -> Text { "\"{@clock.date(number)}\"" }
fn World.time(self, reading: Int) -> Text { "\"{@clock.time(reading)}\"" }
fn World.date_and_time(self, reading: Int) -> Text { "\"{@clock.written(reading)[..16]}\"" }

fn object(fields: [(Str, Text)]) -> Text {
  "\{" + fields.map(((name, value)) => "\"{name}\": {value}").join(", ") + "}"
}

fn array(items: [Text]) -> Text { "[{items.join(", ")}]" }
fn Kind.json(self) -> Text { "\"{@name}\"" }

fn World.bedtime_rule(self, bedtime: Bedtime) -> Text {
  object([("from", @time(bedtime.from)), ("until", @time(bedtime.until))])
}

fn Ban.json(self, fields: [(Str, Text)]) -> Text {
  except = array(@except.map(kind => kind.json()))
  object(fields + [("activity", @kind.json()), ("except", except)])
}

fn World.pause_rule(self, pause: Ban) -> Text {
  pause.json([
    ("from", @date_and_time(pause.start)),
    ("until", @date_and_time(pause.end)),
    ("by", `"Mum"`),
  ])
}

fn World.off_hours_rule(self, hours: OffHours) -> Text {
  hours.ban.json([
    ("name", "\"{hours.name}\""),
    ("on", "[\"{hours.on}\"]"),
    ("from", @time(hours.ban.start)),
    ("until", @time(hours.ban.end)),
  ])
}

pub fn rules_json(world: World) -> Text {
  var holidays = List<Text>(), bonuses = List<Text>()
  for today in 0..days {
    if world.is_holiday[today] {
      holidays.push(object([("first", world.date(today)), ("last", world.date(today))]))
    }

    for bonus in world.bonuses[today] {
      bonuses.push(object([
        ("date", world.date(today)),
        ("activity", bonus.kind.json()),
        ("minutes", "{bonus.minutes}"),
        ("past_bedtime_by", if bonus.has_word { `"Mum"` } else { "null" }),
        ("keep", "{bonus.kept_from is not none}"),
      ]))
    }
  }

  allowances = world.allowances.reversed().map(allowance => object([
    ("activity", allowance.kind.json()),
    ("school_day", "{allowance.school_day}"),
    ("day_off", "{allowance.day_off}"),
    ("carry", object([("per_day", "{allowance.per_day}"), ("per_week", "{allowance.per_week}")])),
  ]))
  free = object([
    ("activity", world.free.kind.json()),
    ("on", `["school_days", "days_off"]`),
    ("from", world.time(world.free.start)),
    ("until", world.time(world.free.end)),
  ])
  term = object([("first", world.date(0)), ("last", world.date(world.last_of_term))])
  child = object([
    ("name", `"Ada"`),
    ("allowances", array(allowances)),
    ("school", object([("terms", array([term])), ("holidays", array(holidays))])),
    ("bedtime", world.bedtime_rule(world.other_night)),
    ("school_night_bedtime", world.bedtime_rule(world.school_night)),
    ("free_hours", array([free])),
    ("bonuses", array(bonuses)),
    ("off_hours", array(world.off_hours.map(hours => world.off_hours_rule(hours)))),
    ("pauses", array(world.pauses.map(pause => world.pause_rule(pause)))),
  ])
  inside_fun = ["games", "video"].map(name => object([("name", "\"{name}\""), ("inside", `"fun"`)]))
  object([
    ("time_zone", "\"{world.clock.change.zone}\""),
    ("day_starts", world.time(0)),
    ("parents", `["Mum"]`),
    ("activities", array([object([("name", `"fun"`)])] + inside_fun)),
    ("children", array([child])),
  ])
}

pub fn log_csv(world: World) -> Text {
  var text: Text = header
  for row in world.log {
    friend = if row.start % 2 == 0 { "Sam" } else { "Ada" }  // One has the child's own name.
    called = if row.is_family_call { "Mum" } else if row.kind is :calls { friend } else { "" }
    end: Text = if row.end is some(minute) { "{world.clock.moment(minute)}" } else { "" }
    text.add("Ada,tv{row.device},{row.kind.name},{called},{world.clock.moment(row.start)},{end}\n")
  }

  text
}
