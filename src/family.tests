import ./example { example_family, family_with, rules_adding }

test "activities nest, and names match in any case" {
  family = example_family()
  expect family.activity("GAMES") == Activity { name: "games", enclosing: ["screen", "fun"] }
  expect family.child("maya").name == "Maya"
  expect family.child("Mum") fails :unknown_child("Mum")
  expect family.activity("gmaes") fails :unknown_activity("gmaes")
}

test "allowances are put outermost first, under their activities' own names" {
  family =
    family_with(`"activity": "screen", "school_day": 120`, `"activity": "Video", "school_day": 120`)
  expect family.child("Maya").allowances.map(each => each.activity) == ["fun", "games", "video"]
}

test "only a call with a member of the family is a family call" {
  family = example_family()
  maya = family.child("Maya")
  expect family.use(maya, "calls", each("Mum", "grandma", "Leo")) == :family_call
  expect family.use(maya, "calls", each("Sam", "Grandma and Sam", " maya"))
    == :activity(family.activity("calls"))
  expect family.use(maya, "calls") == :activity(family.activity("calls"))
  expect family.use(maya, "games", "Dad") fails :not_a_call("games")
}

test "calls can be nested like any other activity" {
  family = family_with(
    `{"name": "homework"}`,
    `{"name": "homework"}, {"name": "Calls", "inside": "fun"}, {"name": "video calls", "inside": "calls"}`,
  )
  expect family.activity("video calls").enclosing == ["screen", "fun", "Calls"]
  expect family.use(family.child("Maya"), "video calls", "Dad") == :family_call
}

test "one bedtime holds for every night" {
  family = example_family()
  timetable = family.child("Leo").timetable
  expect timetable.school_night is not none and timetable.school_night == timetable.other_night
}

test "only a parent can let a bonus past bedtime" {
  name = each("Maya", "Grandma", "")
  expect family_with(`by": "Dad"`, "by\": \"{name}\"") fails Mistake.not_a_parent(_)
}

test "rules that don't fit together are refused" {
  expect family_with("London", "Londres") fails Mistake.unknown_zone("Europe/Londres")
  expect family_with(`"Leo"`, `"MAYA"`) fails Mistake.listed_twice("MAYA")
  expect family_with(`"name": "video"`, `"name": "screen"`) fails Mistake.listed_twice("screen")
  expect family_with(
    `"name": "fun"`,
    `"name": "fun", "inside": "games"`,
  ) fails Mistake.unknown_activity("games")
  expect family_with(`"activity": "fun"`, `"activity": "games"`) fails Mistake.two_allowances(
    "Maya",
    "games",
  )
  expect family_with("19:00", each("07:00", "05:00")) fails Mistake.bedtime_misses_day_start("Leo")
  expect family_with("18:00", each("16:00", "05:00")) fails Mistake.free_hours_backward("Maya")
}

test "a bad value or a misspelled field is refused" {
  (before, after) = each(
    (`"minutes": 15`, `"minutes": -15`),
    (`"bedtime"`, `"bed_time"`),
    (`"saturday"`, `"caturday"`),
    ("20:30", "20:30:15"),
    ("2027-02-19", "2027-02-14"),
    (`"Leo"`, `" "`),
  )
  expect family_with(before, after) fails json.Error { .. }
}

fn with_off_hours(fields: Str) -> Family {
  Family.read(rules_adding(`"off_hours": [{` + fields + "}]"))
}

test "off hours need a name and days, and take nothing unknown" {
  expect with_off_hours(
    each(
      `"on": ["monday"]`,
      `"name": " ", "on": ["monday"]`,
      `"name": "tea"`,
      `"name": "tea", "on": ["monday"], "by": "Mum"`,
      `"name": "tea", "on": ["monday"], "from": "5pm"`,
    )
  ) fails json.Error { .. }
}

test "off hours end after they begin, within one day" {
  until = each(`"17:00"`, `"16:00"`, `"04:01"`)
  fields = `"name": "tea", "on": ["monday"], "from": "17:00", "until": ` + until
  expect with_off_hours(fields) fails Mistake.off_hours_backward("Maya", "tea")
}

test "an exception is a listed activity that's strictly inside its entry's" {
  tea = `"name": "tea", "on": ["monday"], "activity": `
  expect with_off_hours(tea + `"chess"`) fails Mistake.unknown_activity("chess")
  expect with_off_hours(tea + `"fun", "except": ["chess"]`) fails Mistake.unknown_activity("chess")
  expect with_off_hours(tea + `"family calls"`) fails Mistake.unknown_activity("family calls")

  fields = tea + `"Fun", "except": ["games", "` + each("FUN", "screen", "homework") + `"]`
  expect with_off_hours(fields) fails Mistake.exception_not_inside(_, "fun")
}

fn with_pause(before: Str, after: Str) -> Family {
  pause =
    `{"activity": "games", "from": "2027-01-06 17:00", "until": "2027-01-08 07:00", "by": "Mum"}`
  Family.read(rules_adding(`"pauses": [` + pause.replace(before, after) + "]"))
}

test "a pause needs its times and a parent, and takes nothing unknown" {
  (before, after) = each(
    (`"from": "2027-01-06 17:00", `, ""),
    (`"until": "2027-01-08 07:00", `, ""),
    (`, "by": "Mum"`, ""),
    (`"activity"`, `"name"`),
    ("06 17:00", "06T17:00"),
  )
  expect with_pause(before, after) fails json.Error { .. }
}

test "only a parent can pause" {
  name = each("Maya", "Grandma", "Sam", "")
  expect with_pause("Mum", name) fails Mistake.pause_not_by_parent(_)
}

test "a pause that doesn't fit together is refused" {
  expect with_pause("games", "chess") fails Mistake.unknown_activity("chess")
  expect with_pause(`"by"`, `"except": ["fun"], "by"`) fails Mistake.exception_not_inside(_, _)

  until = each("06 17:00", "06 16:59", "05 18:00")
  expect with_pause("08 07:00", until) fails Mistake.pause_backward("Maya", "games")
}
