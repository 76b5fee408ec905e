// Puts a question to a log in CSV. The command asks through here, so it has the library's rules.
import time { Date }
import zone { Zone }
import ./activity { Activity, Use }
import ./calendar { minute_of, start_of }
import ./family { Family }
import ./standing { Outlook, Standing }
import ./usage_log

pub data Answer {
  child: Text,
  zone: Zone,
  now: Moment,  // The start of the minute that was asked about.
  outlooks: List<(Use, Outlook)>,
  still_on: List<Activity>,  // Each outlook assumes that nothing else is on.
  school_ended: Date?,       // The last day of the child's terms, once that's past.
}

// Only an unknown child, or a time that's out of range, gets no yes to a family call.
spec fn can_ask(family: Family, child_name: Str, now: Moment) -> Bool {
  family.child(child_name) succeeds and family.calendar.date_of(minute_of(now)) succeeds
}

spec fn Answer.has_outlooks_for(self, uses: [Use]) -> Bool {
  @outlooks.size == uses.size and every at, (use, outlook) in @outlooks {
    use == uses[at] and if use is :family_call { outlook == :allowed(:family_call, none) }
  }
}

// Once school dates have run out, every answer about minutes says so, and no other does.
spec fn Answer.tells_of_school(
  self,
  family: Family,
  child_name: Str,
  uses: [Use],
  now: Moment,
) -> Bool {
  family.child(child_name) returns child
    and family.calendar.date_of(minute_of(now)) returns today
    and @school_ended
      == if uses.any(use => use is :activity(_)) {
        child.timetable.school.ended_before(today)
      } else {
        none
      }
}

// Gives the outlook for each use. If they're only family calls, the log isn't even read, so that
// nothing in it can stop one.
pub fn ask_bytes<E>(
  family: Family,
  child_name: Str,
  uses: [Use],
  now: Moment,
  read_log: fn() -> List<u8> fails E,
) -> Answer {
  claim if uses.all(use => use is :family_call) { succeeds == can_ask(family, child_name, now) }
  claim if succeeds { result.has_outlooks_for(uses) }
  claim if succeeds { result.tells_of_school(family, child_name, uses, now) }

  is_only_family_calls = uses.all(use => use is :family_call)
  standing = if is_only_family_calls {
    Standing(family, child_name, [], now)
  } else {
    read_standing(family, child_name, read_log(), now)
  }

  Answer {
    child: standing.child.name,
    zone: family.calendar.zone,
    now: start_of(standing.now),
    outlooks: uses.map(use => (use, standing.outlook(use))),
    still_on: standing.still_on,
    school_ended: if is_only_family_calls { none } else { standing.school_ended },
  }
}

// Like `ask_bytes`, for a log that's already text.
pub fn ask<E>(
  family: Family,
  child_name: Str,
  uses: [Use],
  now: Moment,
  read_log: fn() -> Text fails E,
) -> Answer {
  claim if uses.all(use => use is :family_call) { succeeds == can_ask(family, child_name, now) }
  claim if succeeds { result.has_outlooks_for(uses) }
  claim if succeeds { result.tells_of_school(family, child_name, uses, now) }

  ask_bytes(family, child_name, uses, now, () => read_log().into_bytes())
}

pub fn read_standing(family: Family, child_name: Str, log: [u8], now: Moment) -> Standing {
  Standing(family, child_name, usage_log.read_csv(family, child_name, log, now), now)
}
