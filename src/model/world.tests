// One child's rules and log, as plain values for the model.
import ../wall_clock { WallClock }

// The model counts minutes and days from the start of a Monday, as its WallClock does.
pub const day = 1440
pub const days = 25

// An activity is inside those whose paths begin its own.
pub table Kind | path: Str {
  screen       | "s"
  calls        | "sc"
  fun          | "sf"
  games        | "sfg"
  video        | "sfv"
}

pub fn Kind.is_in(self, outer: Kind) -> Bool { @path.starts_with(outer.path) }

pub data Allowance { kind: Kind, school_day: Int, day_off: Int, per_day: Int, per_week: Int }
pub data Bonus { kind: Kind, minutes: Int, has_word: Bool, kept_from: Place? = none }
pub data Place { day: Int, position: Int }               // In the world's `bonuses`.
pub data FreeHours { kind: Kind, start: Int, end: Int }  // Times of day.
pub data Row { kind: Kind, start: Int, end: Int?, is_family_call: Bool = false, device: Int = 0 }
pub data Bedtime { from: Int, until: Int }  // A time in one day, and a time in the next.

// A pause's times are readings of the clock, and it's Mum's. Off hours have times of day.
pub data Ban { kind: Kind, except: List<Kind>, start: Int, end: Int }
pub data OffHours { name: Text, on: Text, ban: Ban }

pub data World {
  clock: WallClock,
  readings: List<Int>,  // The clock's, for each minute.
  allowances: List<Allowance>,
  is_holiday: List<Bool>,
  last_of_term: Int,
  school_night: Bedtime,
  other_night: Bedtime,
  free: FreeHours,             // Every day.
  bonuses: List<List<Bonus>>,  // For each day.
  log: List<Row>,
  pauses: List<Ban> = [],
  off_hours: List<OffHours> = [],
}

pub fn World.day_of(self, minute: Int) -> Int { @readings[minute] / day }
pub fn World.time_of(self, minute: Int) -> Int { @readings[minute] % day }
