// Which logs the command refuses, and which line it names.
import random { Rng }
import unicode
import server/scenarios { CommandResult, run_command, write_file }
import ../fixtures { example_usage, header }
import ../main { answer, refusal, with_files, yes_to_family }

test "a log that can't be read isn't taken for a week of no use" with scenarios {
  with_files(() => {
    expect run_command("rules x Maya") == refusal(`"x": no such file or folder`)

    for row in [`Maya,tv,"video`, "Maya,tv,video"] {
      write_file("log", concat([example_usage, row]))
      result = run_command("rules log Maya")
      expect result.exit_code == 2 and result.stdout == ""
      expect result.stderr.starts_with("screentime: in the usage log: ")
      expect result.stderr.contains("line 13")
    }
  })
}

test "an emptied log doesn't give Maya her minutes back, or stop her calling Mum" with scenarios {
  log = each("", "\u{feff}", "\u{feff}\n \n")
  with_files(log: log, () => {
    for question in ["games", "--week"] {
      result = run_command("rules log Maya {question} --at 2027-01-07T16:30")
      expect result.exit_code == 2 and result.stdout == "" and result.stderr.contains("header")
    }

    expect run_command("rules log Maya calls --called Mum --at 2027-01-07T21:00")
      == CommandResult { stdout: yes_to_family }
  })
}

// What may be left of a log that has lost its header.
const scraps: List<Text> = [
  "\n",
  "\r\n",
  "\r",
  " ",
  "\t",
  "\u{feff}",
  "\u{a0}",
  "\u{0}",
  ",",
  `"`,
  "child,device,activ",
  "Maya,tv,video,,2027-01-07 16:00,2027-01-07 16:10\n",
  "Leo,tv,video,,2027-01-07 16:00,2027-01-07 16:00\n",
]

test "a log with no header is refused for that, whatever is left in it" (picks: List<u8>)
    with scenarios {
  log = picks.map(pick => scraps[Int(pick) % scraps.size]).join("")
  with_files(log: log, () => {
    for question in ["", "games", "calls --called Sam", "--week"] {
      result = run_command("rules log Maya {question} --at 2027-01-07T16:30")
      expect result.exit_code == 2 and result.stdout == "" and result.stderr.contains("header")
    }
  })
}

test "bad rows of Leo's, or from before the week, don't refuse Maya's question" with scenarios {
  rows = """
    Leo,tv,minecraft,,2027-01-07 15:00,2027-01-07 15:30
    Maya,tv,video,,2026-10-25 01:30,2026-10-25 01:40
    Maya,tv,minecraft,,2027-01-04 03:50,2027-01-04 04:00
    Maya,tablet,games,,2027-01-07 16:00,2027-01-07 16:20
    """
  with_files(log: header + rows, () => {
    expect answer("Maya games --at 2027-01-07T16:30")
      == "games  yes  40 min, until 17:10, when the games allowance is used up"
    expect run_command("rules log Maya --week --at 2027-01-07T16:30").exit_code == 0
    expect run_command("rules log Leo --at 2027-01-07T16:30")
      == refusal(`in the usage log: line 2: no activity called "minecraft" has been listed`)
  })
}

test "a bad row that reaches one minute into the week is the one that's named" with scenarios {
  rows = """
    Leo,tv,minecraft,,2027-01-07 15:00,2027-01-07 15:30
    Maya,tv,minecraft,,2027-01-04 03:50,2027-01-04 04:01
    Mia,tv,video,,2027-01-07 15:00,2027-01-07 15:30
    """
  with_files(log: header + rows, () => {
    expect run_command("rules log Maya games --at 2027-01-07T16:30")
      == refusal(`in the usage log: line 3: no activity called "minecraft" has been listed`)
  })
}

// Checks that Maya's questions are refused, and that they name this line of the log and no other.
fn check_refused_at(line: Int) {
  for question in ["games", "--week"] {
    result = run_command("rules log Maya {question} --at 2027-01-07T16:30")
    expect result.exit_code == 2 and result.stdout == ""
    expect result.stderr.contains("line {line}")
    for rest in result.stderr.split_text("line ") {
      number = unicode.split_prefix_where(rest, char => char.is_digit()).0
      expect number.is_empty() or number == "{line}"
    }
  }
}

test "a row in Windows-1252, or cut short inside a letter, is named by its line" with scenarios {
  windows = concat(["Leo,phone,calls,Zo", [0xEB], ",2027-01-07 15:00,2027-01-07 15:10\n"])
  row = each(windows, concat(["Leo,phone,calls,Zo", [0xC3]]))
  with_files(log: concat([example_usage, row]), () => {
    check_refused_at(13)

    write_file("log", concat([example_usage.replace_first("games", "chess"), row]))
    check_refused_at(2)
  })
}

test "a bad header after two blank lines is on line 3" with scenarios {
  with_files(log: "\n\nchild,activity\n", () => { check_refused_at(3) })
}

test "blank lines, and those inside a cell, count toward the line that's named" with scenarios {
  log = header + "Maya,\"the\nold tv\",video,,2027-01-07 16:00,2027-01-07 16:10\n\nLeo,tv,vid\n"
  with_files(log: log, () => { check_refused_at(5) })
}

// In these, ! marks the line that's to be named, and % stands for a byte that isn't UTF-8.
const bad_headers: List<Text> = [
  "!child,device,activity,start,end",
  "!child,child,activity,called,start,end",
  "!child,d%vice,activity,called,start,end",
  "!%child,device,activity,called,start,end",
]

const harmless_rows: List<Text> = [
  "",
  "Maya,tv,video,,2027-01-07 16:00,",
  "Maya,\"the\n\nold tv\",video,,2027-01-07 16:00,",
  "Maya,Zoë's \u{fffd},video,,2027-01-07 16:00,",
  "Leo,tv,chess,,2027-01-07 16:00,",
]

const bad_rows: List<Text> = [
  "!Leo,phone,calls,Zo%,2026-01-07 16:00,",
  "!%",
  "Maya,\"the\n!t%l%\",video,,2027-01-07 16:00,",
  "!Maya,\"the\nold tv\",chess,,2027-01-07 16:00,",
  "!Maya,tv,video,,2027-01-07 16:00,2027-01-07 15:00",
  "!Maya,tv,video,,teatime,",
  "!Leo,tv,vid",
  "!Leo,t\"v,video,,2027-01-07 16:00,",
  "!Leo,t\rv,video,,2027-01-07 16:00,",
]

fn random_bad_log(edit rng: Rng) -> Text {
  var lines = List.filled(rng.below(3), Text())
  lines.push(
    if rng.below(4) == 0 { bad_headers[rng.below(bad_headers.size)] } else { header.trim() }
  )
  for _ in 0..1 + rng.below(2) {
    for _ in 0..rng.below(4) { lines.push(harmless_rows[rng.below(harmless_rows.size)]) }
    lines.push(bad_rows[rng.below(bad_rows.size)])
  }

  log = "\u{feff}".repeat(rng.below(2)) + lines.join("\n") + "\n".repeat(rng.below(2))
  if rng.below(2) == 0 { log.replace("\n", "\r\n") } else { log }
}

test "a refusal names the first bad line, whatever is wrong with it" (seed: u64) with scenarios {
  var rng = random.new(seed)
  log = random_bad_log(edit rng)
  bytes = log.replace("!", "").bytes.replace("%", [u8(0x80 + rng.below(0x80))])
  with_files(log: bytes, () => { check_refused_at(1 + log.cut('!').0.count("\n")) })
}
