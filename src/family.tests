import ./fixtures { example_family, family_banning, family_with, pause }

test "activities nest, and names match in any case" {
  family = example_family()
  expect family.activity("GAMES") == Activity { name: "games", enclosing: ["screen", "fun"] }
  expect family.child("maya").name == "Maya"
  expect family.child("Mum") fails :unknown_child("Mum")
  expect family.activity("gmaes") fails :unknown_activity("gmaes")
}

test "allowances are put outermost first, under their activities' own names" {
  family =
    family_with(`"activity": "screen", "school_day": 120`, `"activity": "Video", "school_day": 120`)
  expect family.child("Maya").limits.map(limit => limit.allowance.activity)
    == ["fun", "games", "video"]
}

test "only a call with a member of the family is a family call" {
  family = example_family()
  maya = family.child("Maya")
  expect family.use(maya, "calls", each("Mum", "grandma", "Leo")) == :family_call
  expect family.use(maya, "calls", each("Sam", "Grandma and Sam", " maya"))
    == :activity(family.activity("calls"))
  expect family.use(maya, "calls") == :activity(family.activity("calls"))
  expect family.use(maya, "games", "Dad") fails :not_a_call("games")
}

test "calls can be nested like any other activity" {
  family = family_with(
    `{"name": "homework"}`,
    `{"name": "homework"}, {"name": "Calls", "inside": "fun"}, {"name": "video calls", "inside": "calls"}`,
  )
  expect family.activity("video calls").enclosing == ["screen", "fun", "Calls"]
  expect family.use(family.child("Maya"), "video calls", "Dad") == :family_call
}

test "one bedtime holds for every night" {
  family = example_family()
  timetable = family.child("Leo").timetable
  expect timetable.school_night is not none and timetable.school_night == timetable.other_night
}

test "only a parent can let a bonus past bedtime" {
  name = each("Maya", "Grandma", "")
  expect family_with(`by": "Dad"`, "by\": \"{name}\"") fails Mistake.past_bedtime_not_by_parent(_)
}

test "rules that don't fit together are refused" {
  expect family_with("London", "Londres") fails Mistake.unknown_zone("Europe/Londres")
  expect family_with(`"Leo"`, `"MAYA"`) fails Mistake.listed_twice("MAYA")
  expect family_with(`"name": "video"`, `"name": "screen"`) fails Mistake.listed_twice("screen")
  expect family_with(
    `"name": "fun"`,
    `"name": "fun", "inside": "games"`,
  ) fails Mistake.unknown_activity("games")
  expect family_with(`"activity": "fun"`, `"activity": "games"`) fails Mistake.two_allowances(
    "Maya",
    "games",
  )
  expect family_with("19:00", each("07:00", "05:00")) fails Mistake.bedtime_misses_day_start("Leo")
  expect family_with("18:00", each("16:00", "05:00")) fails Mistake.free_hours_backward("Maya")
}

test "a bad value or a misspelled field is refused" {
  (before, after) = each(
    (`"minutes": 15`, `"minutes": -15`),
    (`"bedtime"`, `"bed_time"`),
    (`"saturday"`, `"caturday"`),
    ("20:30", "20:30:15"),
    ("2027-02-19", "2027-02-14"),
    (`"Leo"`, `" "`),
  )
  expect family_with(before, after) fails json.Error { .. }
}

test "off hours need a name and days, and take nothing unknown" {
  hours = each(
    `{"on": ["monday"]}`,
    `{"name": " ", "on": ["monday"]}`,
    `{"name": "tea"}`,
    `{"name": "tea", "on": ["monday"], "by": "Mum"}`,
    `{"name": "tea", "on": ["monday"], "from": "5pm"}`,
  )
  expect family_banning(off_hours: [hours]) fails json.Error { .. }
}

fn tea(fields: Str) -> Text { `{"name": "tea", "on": ["monday"], ` + fields + "}" }

test "off hours end after they begin, within one day" {
  hours = tea(`"from": "17:00", "until": ` + each(`"17:00"`, `"16:00"`, `"04:01"`))
  expect family_banning(off_hours: [hours]) fails Mistake.off_hours_backward("Maya", "tea")
}

test "an exception is a listed activity that's strictly inside its entry's" {
  no_chess = tea(`"activity": "chess"`)
  expect family_banning(off_hours: [no_chess]) fails Mistake.unknown_activity("chess")

  but_chess = tea(`"activity": "fun", "except": ["chess"]`)
  expect family_banning(off_hours: [but_chess]) fails Mistake.unknown_activity("chess")

  no_family = tea(`"activity": "family calls"`)
  expect family_banning(off_hours: [no_family]) fails Mistake.unknown_activity("family calls")

  outside = each(`"FUN"`, `"screen"`, `"homework"`)
  but_outside = tea(`"activity": "Fun", "except": ["games", ` + outside + "]")
  expect family_banning(off_hours: [but_outside]) fails Mistake.exception_not_inside(_, "fun")
}

const no_games = pause("games", "06 17:00", "08 07:00")

test "a pause needs its times and a parent, and takes nothing unknown" {
  (before, after) = each(
    (`"from": "2027-01-06 17:00", `, ""),
    (`"until": "2027-01-08 07:00", `, ""),
    (`, "by": "Mum"`, ""),
    (`"activity"`, `"name"`),
    ("06 17:00", "06T17:00"),
  )
  expect family_banning(pauses: [no_games.replace(before, after)]) fails json.Error { .. }
}

test "only a parent can pause" {
  written = no_games.replace("Mum", each("Maya", "Grandma", "Sam", ""))
  expect family_banning(pauses: [written]) fails Mistake.pause_not_by_parent(_)
}

test "a pause that doesn't fit together is refused" {
  no_chess = no_games.replace("games", "chess")
  expect family_banning(pauses: [no_chess]) fails Mistake.unknown_activity("chess")

  but_fun = no_games.replace(`"by"`, `"except": ["fun"], "by"`)
  expect family_banning(pauses: [but_fun]) fails Mistake.exception_not_inside(_, _)

  backward = pause("games", "06 17:00", each("06 17:00", "06 16:59", "05 18:00"))
  expect family_banning(pauses: [backward]) fails Mistake.pause_backward("Maya", "games")
}
