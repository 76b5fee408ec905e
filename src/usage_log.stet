// Reads the usage log, in CSV, into spans.
import csv
import ./calendar { TimeError, minute_of, monday_of, start_of }
import ./family { Family, Mistake }
import ./usage { Entry, Span }

// The columns that a log must have. It may also have `device`, and any others are ignored.
data Row is csv.Csv { child: Text, activity: Text, called: Text?, start: Text, end: Text? }

const columns: List<Text> = csv.column_names<Row>()

pub data BadRow { line: Int, reason: Text }

// The log's first row names every column that's needed.
spec fn has_header(text: Str) -> Bool {
  opaque
  csv.named_reader(text, ',') returns reader
    and every column in ["child", "activity", "called", "start", "end"] { reader.names.has(column) }
}

// Reads from a log in CSV what a child's standing at `now` needs. Rows that can't matter to that
// are passed over, good or bad. Any other bad row fails it all, since it may hold some of their
// minutes.
pub fn read_csv(family: Family, child_name: Str, log: [u8], now: Moment) -> List<Span> {
  // A log with no header never gives a minute.
  claim if succeeds { log.utf8() is some(text) and has_header(text) }

  if log.utf8() is some(text) { return read_spans(family, child_name, text, now) }

  // The log is refused at its first bad byte, unless an earlier line would refuse it.
  at = log.find_invalid_utf8() else panic("it isn't UTF-8")
  error = csv.ParseError { line: 1 + log[..at].count(byte => byte == '\n'), kind: :invalid_utf8 }
  mended = log.utf8_lossy()
  _ = read_spans(family, child_name, mended, now) catch e {
    match e {
      BadRow(row) if row.line >= error.line => {}
      csv.ParseError(other) if other.line >= error.line => {}
      csv.RecordError(other) if other.line >= error.line => {}
      else => fail e
    }
  }

  _ = read_header(mended) catch _ { fail broken_header(error) }
  fail error
}

fn read_spans(family: Family, child_name: Str, text: Str, now: Moment) -> List<Span> {
  claim if succeeds { has_header(text) }

  child = family.child(child_name).name
  monday = monday_of(family.calendar.date_of(minute_of(now)))
  week_start = start_of(family.calendar.reaches(monday, 0))
  var reader = read_header(text), spans = List<Span>()
  while reader.next() {
    row = reader.decode<Row>(csv.RecordOptions { trim_cells: true })
    if row.cannot_matter(family, child, week_start) { continue }
    span = row.span(family, reader.get("device") else "") catch e {
      reason: Text = match e {
        Mistake(mistake) => mistake.message()
        TimeError(error) => "a time {error.message}"
      }

      fail BadRow { line: reader.line, reason }
    }

    spans.push(span else fail BadRow { line: reader.line, reason: "it ends before it starts" })
  }

  spans
}

// Without this, a log that was emptied, or has one row and no header, would pass for one of no use.
fn read_header(text: Str) -> csv.Reader {
  claim succeeds == has_header(text)

  reader = csv.named_reader(text, ',') catch error { fail broken_header(error) }
  if reader.names.is_empty() { fail BadRow { line: 1, reason: "the header is missing" } }
  if columns.first_where(column => not reader.names.has(column)) is some(missing) {
    fail BadRow { line: reader.line, reason: "the header has no \"{missing}\" column" }
  }

  reader
}

fn broken_header(error: csv.ParseError) -> BadRow {
  BadRow { line: error.line, reason: "the header is missing or broken: {error}" }
}

// It's another listed child's, or is over by the start of the week. One with no end that began
// before then ended with its own day.
fn Row.cannot_matter(self, family: Family, child: Str, week_start: Moment) -> Bool {
  owner = family.child(@child) catch _ { return false }
  if owner.name != child { return true }
  start = family.calendar.read_latest(@start) else return false
  if start >= week_start { return false }
  written_end = @end else return true
  family.calendar.read_latest(written_end) is some(end) and end <= week_start
}

fn Row.span(self, family: Family, device: Str) -> Span? {
  start = family.calendar.read(@start)
  end = @end.map(text => family.calendar.read(text))
  Span.of(family, Entry { child: @child, device, activity: @activity, called: @called, start, end })
}
