import ./fixtures { example_family, header }

fn read_log(log: [u8]) -> List<Span> {
  family = example_family()
  read_csv(family, "Maya", log, family.calendar.read("2027-01-07 16:00"))
}

test "a bad row is refused by its line" {
  (row, reason) = each(
    ("Mia,tv,video,,2027-01-07 16:00,", "\"Mia\" isn't one of the children"),
    ("Maya,tv,vidoe,,2027-01-07 16:00,", "no activity called \"vidoe\" has been listed"),
    (
      "Maya,tv,video,Dad,2027-01-07 16:00,",
      "only a call can be with someone, and \"video\" isn't one",
    ),
    ("Maya,tv,video,,2027-01-07 16:00:30,2027-01-07 16:00:10", "it ends before it starts"),
    ("Maya,tv,video,,16:00,", "a time must be a date and a time, such as 2027-01-07 16:30"),
  )
  log = header + "Leo,tv,video,,2027-01-07 16:00,\n{row}\n"
  expect read_log(log) fails BadRow { line: 3, reason }
}

test "a log needs every column, so that a misspelled one can't make family calls count" {
  log = "child,activity,caled,start,end\nMaya,calls,Mum,2027-01-07 16:00,\n"
  expect read_log(log) fails BadHeader { line: 1, reason: `the header has no "called" column` }
}

test "a row isn't taken for the header" {
  expect read_log("Maya,tv,video,,2027-01-07 16:00,2027-01-07 17:00\n") fails BadHeader {
    line: 1,
    ..,
  }
}

test "a header alone is a log of no use, and an empty log is refused" {
  before = each("", "\u{feff}", "\n\r\n")
  expect read_log(before + each(header, header.trim())).is_empty()
  expect read_log(before) fails BadHeader { line: 1, reason: "the header is missing" }
}

// Each % becomes a byte that isn't UTF-8.
fn garbled(log: Str) -> List<u8> { log.bytes.replace("%", [0xEB]) }

test "a bad byte is blamed on the header only if that's no good without it" {
  expect read_log(garbled("%" + header)) fails BadHeader { line: 1, .. }

  log = garbled(header.replace("device", "d%vice"))
  expect read_log(log) fails csv.ParseError { line: 1, kind: :invalid_utf8 }
}

test "a bad byte is named before its own line's other faults, but not an earlier line's" {
  chess = header + "Maya,tv,chess,,2027-01-07 16:00,"
  expect read_log(garbled("{chess}%")) fails csv.ParseError { line: 2, kind: :invalid_utf8 }
  expect read_log(garbled("{chess}\n%")) fails BadRow { line: 2, .. }
  expect read_log(garbled("child\n%")) fails BadHeader { line: 1, .. }
}
