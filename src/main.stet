// The command that drives the library. It only reads the two files and the clock, and prints.
import cli
import csv
import io
import json
import system
import ./calendar { TimeError }
import ./family { Family }
import ./mistake { Mistake }
import ./question { ask_bytes, read_standing }
import ./report
import ./usage_log { BadHeader, BadRow }

// Says what a child may do now, until when and why.
data Options {
  rules: cli.File,  // the family's rules, in JSON
  usage: cli.File,  // the usage log, in CSV
  child: Text,      // whose time to count
  activity: Text?,  // ask about this activity alone
  called: Text?,    // who the call is with
  at: Text?,        // ask about another time, such as "2027-01-07 16:30"
  week: Bool,       // show where each minute since Monday went
}
  where called is none or activity is not none, "--called needs an activity, such as calls",
    not week or activity is none, "--week shows every activity"

Options is cli.Cli {
  rules as "RULES",
  usage as "USAGE",
  child as "CHILD",
  activity as "ACTIVITY",
  called as "--called NAME",
  at as "--at TIME"
}

data BadInput { message: Text }

fn read_family(file: cli.File) -> Family {
  Family.read(io.read(file.path())) catch e {
    fail BadInput {
      message: match e {
        io.Error(error) => "{error}"
        json.Error(error) => "in the rules: {error}"
        Mistake(mistake) => "in the rules: {mistake.message()}"
      },
    }
  }
}

fn run(options: Options) -> Text {
  family = read_family(options.rules)
  now = if options.at is some(text) { family.calendar.read(text) } else { Clock.now() }
  log = options.usage.path()
  if options.week {
    return report.statement(read_standing(family, options.child, io.read(log), now))
  }

  uses = if options.activity is some(name) {
    [family.use(family.child(options.child), name, options.called)]
  } else {
    family.uses()
  }

  report.answers(ask_bytes(family, options.child, uses, now, () => io.read(log)))
}

fn main() -> u8 {
  options = cli.read<Options>("screentime") catch e { return cli.report(e) }
  output = run(options) catch e {
    message: Text = match e {
      BadInput(input) => input.message
      Mistake(mistake) => mistake.message()
      TimeError(error) => "the time {error.message}"
      io.Error(error) => "{error}"
      csv.ParseError(error) => "in the usage log: {error}"
      csv.RecordError(error) => "in the usage log: {error}"
      BadHeader(header) => "in the usage log: line {header.line}: {header.reason}"
      BadRow(row) => "in the usage log: line {row.line}: {row.reason}"
    }

    return io.report(2, "screentime: {system.unquoted_line(message)}")
  }

  io.with_stdout(add => add(output)) catch e {
    return io.report(3, "screentime: output was lost: {e}")
  }

  0
}
