// Spans of use from the devices, and the one timeline that they merge into.
import csv
import ./activity { Use }
import ./calendar {
  Calendar, Minute, TimeError, micros_at, minute_from, minute_of, minutes_per_day,
}
import ./family { Child, Family, Mistake }

// The minutes that a use touches, on whichever device.
pub type Span {
  pub readonly child: Text,
  pub readonly use: Use,
  pub readonly start: Minute,
  pub readonly end: Minute,
}

pub spec fn Span.covers(self, minute: Int) -> Bool { @start <= minute < @end }

// A minute counts if any part of it is used. With no `end`, the use lasts until the end of the
// family's day in which it began. Returns none if the span ends before it starts.
pub fn Span.of(
  calendar: Calendar,
  child: Child,
  take use: Use,
  start: Moment,
  end: Moment?,
) -> Span? {
  claim (result is none) == (end is some(stop) and stop < start)
  claim if result is some(span) { span.child == child.name and span.use == use }
  claim if result is some(span) and end is some(stop) {
    every minute: Minute {
      span.covers(minute)
        == (start.micros() < micros_at(minute + 1)
          and start < stop
          and micros_at(minute) < stop.micros())
    }
  }

  // A use that was never ended counts for the rest of its own day, and on no other.
  claim if result is some(span)
      and end is none
      and calendar.date_of(minute_of(start)) returns date {
    every minute: Minute {
      span.covers(minute)
        == (start.micros() < micros_at(minute + 1)
          and minute < calendar.reaches(date, minutes_per_day))
    }
  }

  first = minute_of(start)
  until = match end {
    none => calendar.end_of_day(first) else first
    some(stop) if stop < start => return none
    some(stop) => if stop == start { first } else { minute_from(stop) }
  }

  Span { child: child.name, use, start: first, end: until }
}

// Lists what the child did in each minute from `first` until `end`, with each use only once.
pub fn merge(spans: [Span], child: Str, first: Minute, end: Minute) -> List<List<Use>> {
  require first <= end

  // Nothing is lost or made up, however the spans overlap and in whatever order they come.
  claim result.size == end - first
  claim every at in 0..result.size { are_uses_at(result[at], spans, child, first + at) }

  var in_order = spans.filter(span => span.child == child and span.start < end and span.end > first)
  in_order.sort_by_int(span => span.start)
  prove every span in in_order { span.child == child }
  prove every at in 0..end - first {
    every use: Use {
      in_order.any(span => shows(span, child, use, first + at))
        == spans.any(span => shows(span, child, use, first + at))
    }
  }

  // Each span takes up where its use's earlier ones left off, so no minute is walked twice for it.
  var minutes = List.filled(end - first, List<Use>()), listed_until = Map<Use, Minute>()
  for done, span in in_order {
    invariant minutes.size == end - first and every at in 0..minutes.size {
      every use: Use {
        minutes[at].has(use)
          == in_order[..done].any(earlier => shows(earlier, child, use, first + at))
      }
    }

    // Some span that began no later than this one lasts until there.
    invariant every use: Use {
      if listed_until.get(use) is some(minute) {
        first <= minute
          and any earlier in in_order[..done] { earlier.use == use and minute <= earlier.end }
      }
    }

    from = max(span.start, listed_until.get(span.use) else first)
    until = min(span.end, end)

    // So the minutes that this span skips are already listed.
    prove every minute in max(span.start, first)..min(from, end) {
      minutes[minute - first].has(span.use)
    }

    if until <= from { continue }
    spec before = minutes
    for minute in from..until {
      invariant minutes.size == before.size and every at in 0..minutes.size {
        every use: Use {
          minutes[at].has(use)
            == (before[at].has(use) or (use == span.use and from <= first + at < minute))
        }
      }

      minutes[minute - first].push(span.use)
    }

    listed_until[span.use] = until
  }

  minutes
}

spec fn shows(span: Span, child: Str, use: Use, minute: Minute) -> Bool {
  span.child == child and span.use == use and span.covers(minute)
}

// These are just the uses that the child's spans show in this minute.
pub spec fn are_uses_at(uses: [Use], spans: [Span], child: Str, minute: Minute) -> Bool {
  opaque
  every use: Use {
    uses.has(use) == spans.any(span => shows(span, child, use, minute))
  }
}

// Other columns, such as the device, make no difference to the count.
data Row is csv.Csv { child: Text, activity: Text, called: Text?, start: Text, end: Text? }

pub data BadRow { line: Int, reason: Text }

// Reads a log in CSV. One bad row fails it all, since skipping a row would give away its minutes.
pub fn read_csv(family: Family, text: Str) -> List<Span> {
  var reader = csv.named_reader(text, ','), spans = List<Span>()

  // Without this, a log of one row and no header would pass for an empty one.
  for column in csv.column_names<Row>() {
    if not text.is_blank() and not reader.names.has(column) {
      fail BadRow { line: 1, reason: "the header has no \"{column}\" column" }
    }
  }

  while reader.next() {
    row = reader.decode<Row>(csv.RecordOptions { trim_cells: true })
    span = row.span(family) catch e {
      reason: Text = match e {
        Mistake(mistake) => mistake.message()
        TimeError(error) => "a time {error.message}"
      }

      fail BadRow { line: reader.line, reason }
    }

    spans.push(span else fail BadRow { line: reader.line, reason: "it ends before it starts" })
  }

  spans
}

fn Row.span(self, family: Family) -> Span? {
  start = family.calendar.read(@start)
  end = @end.map(text => family.calendar.read(text))
  Span.of(family.calendar, family.child(@child), family.use(@activity, @called), start, end)
}
