// Spans of use from the devices, and the one timeline that they merge into.
import ./activity { Activity, Use }
import ./calendar { Minute, micros_at, minute_from, minute_of, minutes_per_day }
import ./family { Family }
import ./names { name_key }

// What a device reports of one use. It leaves out `end` if the use is still going on.
pub data Entry {
  child: Text,
  device: Text = "",
  activity: Text,
  called: Text? = none,
  start: Moment,
  end: Moment? = none,
}

// What all reports of one use have in common. The names are made by `name_key`.
data UseKey { child: Text, device: Text, activity: Text, called: Text?, start: Moment }

fn Entry.key(self) -> UseKey {
  UseKey {
    child: name_key(@child),
    device: name_key(@device),
    activity: name_key(@activity),
    called: @called.map(name => name_key(name)),
    start: @start,
  }
}

// The minutes that a use touches, on whichever device.
pub type Span {
  pub readonly child: Text,
  pub readonly use: Use,
  pub readonly start: Minute,
  pub readonly end: Minute,
  pub readonly is_open: Bool,  // It was reported with no end.
  key: UseKey,
}

pub spec fn Span.covers(self, minute: Int) -> Bool { @start <= minute < @end }

// A minute counts if any part of it is used. With no `end`, the use lasts until the end of the
// family's day in which it began. Returns none if the span ends before it starts.
pub fn Span.of(family: Family, entry: Entry) -> Span? {
  claim succeeds
    == (family.child(entry.child) returns child
      and family.use(child, entry.activity, entry.called) succeeds)
  claim if succeeds {
    (result is none) == (entry.end is some(stop) and stop < entry.start)
  }

  claim if succeeds and result is some(span) {
    span.child == family.child(entry.child).name
      and span.use == family.use(family.child(entry.child), entry.activity, entry.called)
      and span.is_open == (entry.end is none)
      and span.key == entry.key()
  }

  claim if succeeds and result is some(span) and entry.end is some(stop) {
    every minute: Minute {
      span.covers(minute)
        == (entry.start.micros() < micros_at(minute + 1)
          and entry.start < stop
          and micros_at(minute) < stop.micros())
    }
  }

  // A use that was never ended counts for the rest of its own day, and on no other.
  claim if succeeds
      and result is some(span)
      and entry.end is none
      and family.calendar.date_of(minute_of(entry.start)) returns date {
    every minute: Minute {
      span.covers(minute)
        == (entry.start.micros() < micros_at(minute + 1)
          and minute < family.calendar.reaches(date, minutes_per_day))
    }
  }

  child = family.child(entry.child)
  use = family.use(child, entry.activity, entry.called)
  start = minute_of(entry.start)
  end = match entry.end {
    none => family.calendar.end_of_day(start) else start
    some(stop) if stop < entry.start => return none
    some(stop) => if stop == entry.start { start } else { minute_from(stop) }
  }

  Span { child: child.name, use, start, end, is_open: entry.end is none, key: entry.key() }
}

// A device reports a finish by logging the same use again, with its end.
pub spec fn Span.is_finished_in(self, spans: [Span]) -> Bool {
  @is_open and any other in spans { not other.is_open and other.key == @key }
}

// Drops each span with no end whose finish is anywhere in the list, and no other.
pub fn without_finished(take spans: List<Span>) -> List<Span> {
  claim result == (old spans).filter(span => not span.is_finished_in(old spans))

  var unfinished = Set<UseKey>()
  for done, span in spans {
    invariant every seen in spans[..done] {
      if seen.is_open { unfinished.has(seen.key) }
    }

    if span.is_open { unfinished.add(span.key) }
  }

  for done, span in spans {
    invariant every open in spans {
      if open.is_open {
        unfinished.has(open.key) == not open.is_finished_in(spans[..done])
      }
    }

    if not span.is_open { unfinished.swap_remove(span.key) }
  }

  spans.retain(span => not span.is_open or unfinished.has(span.key))
  spans
}

// Lists the activities of the child's open spans in this minute, in the order of `Family.uses`.
pub fn still_on(family: Family, spans: [Span], child: Str, minute: Minute) -> List<Activity> {
  claim every activity: Activity {
    result.has(activity)
      == (family.uses().has(:activity(activity))
        and spans.any(span => span.is_open and shows(span, child, :activity(activity), minute)))
  }

  var on = Set<Use>()
  for done, span in spans {
    invariant every use: Use {
      on.has(use) == spans[..done].any(seen => seen.is_open and shows(seen, child, use, minute))
    }

    if span.is_open and span.child == child and span.start <= minute < span.end { on.add(span.use) }
  }

  family.uses()
    .filter_map(use => if use is :activity(activity) and on.has(use) { activity } else { none })
}

// Lists what the child did in each minute from `first` until `end`, with each use only once.
pub fn merge(spans: [Span], child: Str, first: Minute, end: Minute) -> List<List<Use>> {
  require first <= end

  // Nothing is lost or made up, however the spans overlap and in whatever order they come.
  claim result.size == end - first
  claim every at in 0..result.size { are_uses_at(result[at], spans, child, first + at) }

  var in_order = spans.filter(span => span.child == child and span.start < end and span.end > first)
  in_order.sort_by_int(span => span.start)
  prove every span in in_order { span.child == child }
  prove every at in 0..end - first {
    every use: Use {
      in_order.any(span => shows(span, child, use, first + at))
        == spans.any(span => shows(span, child, use, first + at))
    }
  }

  // Each span takes up where its use's earlier ones left off, so no minute is walked twice for it.
  var minutes = List.filled(end - first, List<Use>()), listed_until = Map<Use, Minute>()
  for done, span in in_order {
    invariant minutes.size == end - first and every at in 0..minutes.size {
      every use: Use {
        minutes[at].has(use)
          == in_order[..done].any(earlier => shows(earlier, child, use, first + at))
      }
    }

    // Some span that began no later than this one lasts until there.
    invariant every use: Use {
      if listed_until.get(use) is some(minute) {
        first <= minute
          and any earlier in in_order[..done] { earlier.use == use and minute <= earlier.end }
      }
    }

    from = max(span.start, listed_until.get(span.use) else first)
    until = min(span.end, end)

    // So the minutes that this span skips are already listed.
    prove every minute in max(span.start, first)..min(from, end) {
      minutes[minute - first].has(span.use)
    }

    if until <= from { continue }
    spec before = minutes
    for minute in from..until {
      invariant minutes.size == before.size and every at in 0..minutes.size {
        every use: Use {
          minutes[at].has(use)
            == (before[at].has(use) or (use == span.use and from <= first + at < minute))
        }
      }

      minutes[minute - first].push(span.use)
    }

    listed_until[span.use] = until
  }

  minutes
}

spec fn shows(span: Span, child: Str, use: Use, minute: Minute) -> Bool {
  span.child == child and span.use == use and span.covers(minute)
}

// These are just the uses that the child's spans show in this minute.
pub spec fn are_uses_at(uses: [Use], spans: [Span], child: Str, minute: Minute) -> Bool {
  opaque
  every use: Use {
    uses.has(use) == spans.any(span => shows(span, child, use, minute))
  }
}
