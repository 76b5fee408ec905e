// The families and logs that tests share.
import ./account { Allowance }
import ./family { Family }
import ./wall_clock { WallClock }
import ./written_rules { BonusRule, ChildRules, Rules }

pub const example_rules: [u8] = embed "../example/family.json"
pub const example_usage: [u8] = embed "../example/usage.csv"

// A log's first line. By itself, it's a log of no use.
pub const header: Str = "child,device,activity,called,start,end\n"

pub fn example_family() -> Family { Family.read(example_rules) }

// Returns the example rules with one piece of them rewritten.
pub fn rules_with(before: Str, after: Str) -> List<u8> {
  require example_rules.contains(before)

  example_rules.replace(before, after)
}

pub fn family_with(before: Str, after: Str) -> Family { Family.read(rules_with(before, after)) }

// Returns the example rules with these off hours and pauses for Maya. Each is an object in JSON.
pub fn rules_banning(off_hours: [Text] = [], pauses: [Text] = []) -> List<u8> {
  bans = "\"off_hours\": [{off_hours.join(", ")}], \"pauses\": [{pauses.join(", ")}]"
  rules_with(`"bonuses"`, bans + `, "bonuses"`)
}

pub fn family_banning(off_hours: [Text] = [], pauses: [Text] = []) -> Family {
  Family.read(rules_banning(off_hours, pauses))
}

// Writes a pause in JSON. Its times are in January 2027, such as "06 17:00".
pub fn pause(activity: Str, from: Str, until: Str, parent: Str = "Mum") -> Text {
  times = "\"from\": \"2027-01-{from}\", \"until\": \"2027-01-{until}\""
  "\{\"activity\": \"{activity}\", {times}, \"by\": \"{parent}\"}"
}

// Writes an allowance in JSON. It carries nothing.
pub fn allowance(activity: Str, school_day: Int, day_off: Int) -> Text {
  "\{\"activity\": \"{activity}\", \"school_day\": {school_day}, \"day_off\": {day_off}}"
}

pub const spring_term: Str = `{"first": "2027-01-04", "last": "2027-03-25"}`

// Mum, Dad and Maya, for a test that the example doesn't suit. Each of Maya's rules is in JSON.
pub data SmallFamily {
  time_zone: Text = "Europe/London",
  day_starts: Text = "04:00",
  allowances: List<Text>,
  terms: List<Text> = [spring_term],
  holidays: List<Text> = [],
  bedtime: Text? = none,
  school_night_bedtime: Text? = none,
  bonuses: List<Text> = [],
  pauses: List<Text> = [],
}

pub fn SmallFamily.rules(self) -> Text {
  """
    \{"time_zone": "{@time_zone}", "day_starts": "{@day_starts}", "parents": ["Mum", "Dad"],
     "activities": [\{"name": "games"}, \{"name": "video"}],
     "children": [\{"name": "Maya",
      "allowances": [{@allowances.join(", ")}],
      "school": \{"terms": [{@terms.join(", ")}], "holidays": [{@holidays.join(", ")}]},
      "bedtime": {@bedtime else "null"},
      "school_night_bedtime": {@school_night_bedtime else "null"},
      "bonuses": [{@bonuses.join(", ")}],
      "pauses": [{@pauses.join(", ")}]}]}
    """
}

// Maya lives by this clock, with no bedtime, and a daily total of no minutes but for any bonuses.
pub fn family_with_no_minutes(clock: WallClock, bonuses: [BonusRule] = []) -> Family {
  allowances = [Allowance { activity: "screen", school_day: 0, day_off: 0 }]
  Family.new(Rules {
    time_zone: clock.change.zone,
    day_starts: clock.time(0),
    children: [ChildRules { name: "Maya", allowances, bonuses }],
  })
}

// Changes one byte of a valid input, or cuts the input short there.
pub fn damage(input: [u8], position: u16, new_byte: u8?) -> List<u8> {
  var damaged = copy input
  index = Int(position) % input.size
  if new_byte is some(byte) { damaged[index] = byte } else { damaged.truncate(index) }
  damaged
}
