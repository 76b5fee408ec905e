// The rules as the parents write them, in JSON or in code. `Family.new` checks them.
import json { Json }
import time { Date, TimeOfDay }
import ./account { Allowance, Minutes }
import ./activity { all_screen_time }
import ./calendar { ClockTime, WallTime }
import ./timetable { Days, School }

pub type Name = Text where not it.is_blank(), "can't be blank"

pub data Rules is Json {
  time_zone: Text,
  day_starts: ClockTime = TimeOfDay { hour: 4, minute: 0, second: 0, ms: 0 },
  parents: List<Name> = [],
  relatives: List<Name> = [],
  activities: List<ActivityRule> = [],
  children: List<ChildRules>,
}

// `inside` has to name an earlier activity, so the nesting can't go round in a circle.
pub data ActivityRule { name: Name, inside: Text = all_screen_time }

pub data ChildRules {
  name: Name,
  allowances: List<Allowance> = [],
  school: School = School {},
  bedtime: BedtimeRule? = none,
  school_night_bedtime: BedtimeRule? = none,  // Without this, `bedtime` holds for every night.
  free_hours: List<FreeHoursRule> = [],
  bonuses: List<BonusRule> = [],
  off_hours: List<OffHoursRule> = [],
  pauses: List<PauseRule> = [],
}

pub data BedtimeRule { from: ClockTime, until: ClockTime }

// Without `from` or `until`, the hours reach that end of the day.
pub data FreeHoursRule {
  activity: Text = all_screen_time,
  on: List<Days>,
  from: ClockTime? = none,
  until: ClockTime? = none,
}

pub data BonusRule {
  date: Date,
  activity: Text = all_screen_time,
  minutes: Minutes,
  past_bedtime_by: Text? = none,
  keep: Bool = false,  // What's left passes from day to day, until that week's Sunday ends.
}

// `on`, `from` and `until` are as for free hours. Each exception is strictly inside `activity`.
pub data OffHoursRule {
  name: Name,
  activity: Text = all_screen_time,
  except: List<Text> = [],
  on: List<Days>,
  from: ClockTime? = none,
  until: ClockTime? = none,
}

// It happens once, and may cross days and weeks. `by` is a parent.
pub data PauseRule {
  activity: Text = all_screen_time,
  except: List<Text> = [],
  from: WallTime,
  until: WallTime,
  by: Text,
}
