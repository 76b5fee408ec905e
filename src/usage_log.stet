// Reads the usage log, in CSV, into spans.
import csv
import ./calendar { TimeError, minute_of, monday_of, start_of }
import ./family { Family }
import ./mistake { Mistake }
import ./usage { Entry, Span }

// The columns that a log must have. It may also have `device`, and any others are ignored.
data Row is csv.Csv { child: Text, activity: Text, called: Text?, start: Text, end: Text? }

const columns: List<Text> = csv.column_names<Row>()

pub data BadHeader { line: Int, reason: Text }
pub data BadRow { line: Int, reason: Text }

// The log's first row names every column that's needed.
spec fn has_header(text: Str) -> Bool {
  opaque
  csv.named_reader(text, ',') returns reader
    and every column in ["child", "activity", "called", "start", "end"] { reader.names.has(column) }
}

// Reads from a log in CSV what a child's standing at `now` needs. Rows that can't matter to that
// are passed over, good or bad. Any other bad row fails it all, since it may hold some of their
// minutes.
pub fn read_csv(family: Family, child_name: Str, log: [u8], now: Moment) -> List<Span> {
  // A log with no header never gives a minute.
  claim if succeeds { log.utf8() is some(text) and has_header(text) }

  child = family.child(child_name).name
  monday = monday_of(family.calendar.date_of(minute_of(now)))
  week_start = start_of(family.calendar.reaches(monday, 0))
  text = log.utf8() else refuse_invalid_utf8(family, child, log, week_start)
  read_spans(family, child, text, week_start)
}

// Such a log is always refused, and like any other, at its first bad line. That may come before the
// first bad byte, so this looks for it in a copy whose bad bytes have been replaced.
fn refuse_invalid_utf8(family: Family, child: Str, log: [u8], week_start: Moment) -> never {
  at = log.find_invalid_utf8() else panic("it isn't UTF-8")
  bad_byte = csv.ParseError { line: 1 + log[..at].count(byte => byte == '\n'), kind: :invalid_utf8 }
  _ = read_spans(family, child, log.utf8_lossy(), week_start) catch fault {
    line: Int = match fault {
      BadHeader(header) => header.line
      BadRow(row) => row.line
      csv.ParseError(error) => error.line
      csv.RecordError(error) => error.line
    }

    if line < bad_byte.line { fail fault }
    if fault is BadHeader(_) { fail broken_header(bad_byte) }
  }

  fail bad_byte
}

fn read_spans(family: Family, child: Str, text: Str, week_start: Moment) -> List<Span> {
  claim if succeeds { has_header(text) }

  var reader = read_header(text), spans = List<Span>()
  while reader.next() {
    row = reader.decode<Row>(csv.RecordOptions { trim_cells: true })
    if row.cannot_matter(family, child, week_start) { continue }
    span = row.span(family, reader.get("device") else "") catch e {
      reason: Text = match e {
        Mistake(mistake) => mistake.message()
        TimeError(error) => "a time {error.message}"
      }

      fail BadRow { line: reader.line, reason }
    }

    spans.push(span else fail BadRow { line: reader.line, reason: "it ends before it starts" })
  }

  spans
}

// Without this, a log that was emptied, or has one row and no header, would pass for one of no use.
fn read_header(text: Str) -> csv.Reader {
  claim succeeds == has_header(text)

  reader = csv.named_reader(text, ',') catch error { fail broken_header(error) }
  if reader.names.is_empty() { fail BadHeader { line: 1, reason: "the header is missing" } }
  if columns.first_where(column => not reader.names.has(column)) is some(missing) {
    fail BadHeader { line: reader.line, reason: "the header has no \"{missing}\" column" }
  }

  reader
}

fn broken_header(error: csv.ParseError) -> BadHeader {
  BadHeader { line: error.line, reason: "the header is missing or broken: {error}" }
}

// It's another listed child's, or is over by the start of the week. One with no end that began
// before then ended with its own day.
fn Row.cannot_matter(self, family: Family, child: Str, week_start: Moment) -> Bool {
  owner = family.child(@child) catch _ { return false }
  if owner.name != child { return true }
  start = family.calendar.read_latest(@start) else return false
  if start >= week_start { return false }
  written_end = @end else return true
  family.calendar.read_latest(written_end) is some(end) and end <= week_start
}

fn Row.span(self, family: Family, device: Str) -> Span? {
  start = family.calendar.read(@start)
  end = @end.map(text => family.calendar.read(text))
  Span.of(family, Entry { child: @child, device, activity: @activity, called: @called, start, end })
}
