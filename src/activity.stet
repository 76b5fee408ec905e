// What a child can do with a device, and which allowances that counts toward.

// The activity that all others are inside. Its allowance is the daily total.
pub const all_screen_time: Str = "screen"

// What calls with the family are shown as. No activity may have this name.
pub const family_calls: Str = "family calls"

// A kind of activity. `enclosing` names all the kinds that it's inside, outermost first.
pub data Activity { name: Text, enclosing: List<Text> = [] }

pub fn Activity.screen() -> Activity { Activity { name: all_screen_time } }

// Returns a narrower kind of this activity.
pub fn Activity.subkind(self, name: Str) -> Activity {
  claim every kind: Text {
    result.falls_under(kind) == (kind == name or @falls_under(kind))
  }

  Activity { name, enclosing: @enclosing + [@name] }
}

pub fn Activity.falls_under(self, kind: Str) -> Bool { @name == kind or @enclosing.has(kind) }

pub type Use = family_call | activity(Activity)

// What a pause or off hours rule out. `source` is the parent who paused it, or the hours' name.
pub data Ban { activity: Text, except: List<Text> = [], source: Text }

pub fn Ban.covers(self, activity: Activity) -> Bool {
  // Other claims lean on this function, so it has one that doesn't lean on any other.
  claim result
    == ((activity.name == @activity or activity.enclosing.has(@activity))
      and every kind in @except { activity.name != kind and not activity.enclosing.has(kind) })

  activity.falls_under(@activity) and not @except.any(kind => activity.falls_under(kind))
}

// A family call is never covered.
pub fn any_covered(bans: [Ban], uses: [Use]) -> Bool {
  bans.any(ban => uses.any(use => use is :activity(activity) and ban.covers(activity)))
}

pub type Night = school_night | other_night

// A family's day begins in what remains of last night's bedtime, and ends in tonight's.
pub type Phase = last_night(Night) | daytime | tonight(Night)

// The rules that are in force during one minute. `free` names the activities in their free hours.
pub data Period {
  phase: Phase = :daytime,
  free: List<Text> = [],
  off_hours: List<Ban> = [],
  pauses: List<Ban> = [],
}

pub fn Period.is_bedtime(self) -> Bool { @phase is not :daytime }

pub fn Period.bans(self, activity: Activity) -> Bool {
  @off_hours.any(ban => ban.covers(activity)) or @pauses.any(ban => ban.covers(activity))
}

// Bedtime and bans come before free hours.
pub fn Period.is_free(self, activity: Activity) -> Bool {
  not @is_bedtime() and @free.any(kind => activity.falls_under(kind)) and not @bans(activity)
}

// Returns true if a minute with these uses, on any devices, counts toward this kind of activity.
pub fn Period.counts(self, uses: [Use], kind: Str) -> Bool {
  // The ledger's claims lean on this function, so it has one that doesn't lean on any other.
  claim result == any use in uses {
    use is :activity(activity)
      and (activity.name == kind or activity.enclosing.has(kind))
      and (@phase is not :daytime
        or (any ban in @off_hours { ban.covers(activity) })
        or (any ban in @pauses { ban.covers(activity) })
        or not any free in @free { activity.name == free or activity.enclosing.has(free) })
  }

  uses.any(
    use => use is :activity(activity) and activity.falls_under(kind) and not @is_free(activity)
  )
}
