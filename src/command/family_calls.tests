// Which calls are with the family, and that nothing in the log can stop one.
import server/scenarios { CommandResult, run_command, write_file }
import ../fixtures { damage, example_usage, header, rules_with }
import ../main { answer, refusal, with_files, yes_to_family }

test "Maya can't call a friend called Maya at bedtime" with scenarios {
  with_files(log: header, () => {
    expect answer("Maya calls --called maya --at 2027-01-07T23:00")
      == "calls  no  it's bedtime on a school night; back at 07:00 on Fri 8 Jan"
    expect answer("Leo calls --called maya --at 2027-01-07T23:00")
      == "family calls  yes  always allowed, and never counted"
  })
}

test "Maya's logged call with Maya is counted, and her call with Leo isn't" with scenarios {
  rows = """
    Maya,phone,calls,Maya,2027-01-07 07:30,2027-01-07 08:00
    Maya,phone,calls,Leo,2027-01-07 08:00,2027-01-07 08:15
    Maya,tv,video,,2027-01-07 16:10,
    Maya,tablet,games,,2027-01-07 16:20,
    Maya,laptop,video,,2027-01-07 16:25,
    Maya,phone,calls,Grandma,2027-01-07 16:00,
    Maya,laptop,homework,,2027-01-07 16:31,
    """
  stdout = """
    Maya on Thursday 7 January 2027, 16:30

    screen  yes  70 min, until 17:40, when the screen allowance is used up

    Still on: games, video. Each time above assumes that nothing else is on.

    """
  with_files(log: header + rows, () => {
    expect run_command("rules log Maya screen --at 2027-01-07T16:30") == CommandResult { stdout }
  })
}

test "a call is with family just if it's with someone else on the list" with scenarios {
  child = each("Maya", "LEO")
  called = each("Maya", "mAYA", "Leo", "leo", "Mum", "Grandma", "Sam")
  is_family = called != "Sam" and not called.equals_no_case_ascii(child)
  log = header + "{child},phone,calls, {called} ,2027-01-07 23:00,\n"
  with_files(log: log, () => {
    week = run_command("rules log {child} --week --at 2027-01-07T23:10").stdout
    expect week.contains("10 min at bedtime without permission") == not is_family

    reply = run_command("rules log {child} calls --called {called} --at 2027-01-07T23:10").stdout
    expect reply.lines()[2].starts_with(if is_family { "family calls  yes" } else { "calls  no" })
    expect reply.contains("Still on: calls.") == not is_family

    write_file("log", header + "Maya,tv,vid")
    expect run_command("rules log {child} calls --called {called}").exit_code
      == if is_family { 0 } else { 2 }
  })
}

test "Maya can call Nana at bedtime, as her phone types the name" with scenarios {
  called = each("Nana O’Neil", "IŞIK", "ipek")
  rules = rules_with(`"Grandma"`, `"Nana O'Neil", "Işık", "İpek"`)
  with_files(rules, () => {
    expect run_command("rules log Maya calls --called \"{called}\" --at 2027-01-07T21:00")
      == CommandResult { stdout: yes_to_family }
  })
}

test "logged calls with family cost nothing, but other spellings and several names do"
    with scenarios {
  rows = """
    Maya,phone,calls,NANA O’NEIL,2027-01-07 12:00,2027-01-07 13:00
    Maya,phone,calls,IŞIK,2027-01-07 13:00,2027-01-07 13:20
    Maya,phone,calls,ipek,2027-01-07 13:20,2027-01-07 13:30
    Maya,phone,calls,dʼarcy,2027-01-07 13:30,2027-01-07 13:33
    Maya,phone,calls,"Mum, Dad",2027-01-07 14:00,2027-01-07 14:05
    Maya,phone,calls,Nana ONeil,2027-01-07 15:00,2027-01-07 15:07
    """
  rules = rules_with(`"Grandma"`, `"Nana O'Neil", "Işık", "İpek", "D'Arcy", "D’Arcy"`)
  with_files(rules, header + rows, () => {
    expect answer("Maya screen --at 2027-01-07T16:30")
      == "screen  yes  108 min, until 18:18, when the screen allowance is used up"
  })
}

test "a half-written row doesn't stop Maya calling Mum" with scenarios {
  with_files(log: header + "Maya,tv,vid", () => {
    expect run_command("rules log Maya calls --called Mum --at 2027-01-07T21:00")
      == CommandResult { stdout: yes_to_family }
  })
}

type Log = missing | bytes(List<u8>) | damaged(position: u16, new_byte: u8?)
type Relative = mum | dad | grandma | leo

test "a family call gets its yes whatever the log holds" (log: Log, relative: Relative)
    with scenarios {
  with_files(() => {
    match log {
      :missing => scenarios.remove_file("log")
      :bytes(bytes) => write_file("log", bytes)
      :damaged(position, new_byte) => write_file("log", damage(example_usage, position, new_byte))
    }

    expect run_command("rules log Maya calls --called {relative.name} --at 2027-01-07T21:00")
      == CommandResult { stdout: yes_to_family }
  })
}

test "a question about a family call still needs good rules and arguments" with scenarios {
  with_files(() => {
    expect run_command("x log Maya calls --called Mum") == refusal(`"x": no such file or folder`)
    expect run_command("rules log Mia calls --called Mum")
      == refusal(`"Mia" isn't one of the children`)
    expect run_command("rules log Maya games --called Mum")
      == refusal(`only a call can be with someone, and "games" isn't one`)
    expect run_command("rules log Maya calls --called Mum --at 9999-12-31T12:00")
      == refusal("the time must be in the years 1 to 9998")
    expect run_command("rules x Maya calls --called Sam") == refusal(`"x": no such file or folder`)
  })
}

test "a child is never told that family calls aren't allowed" with scenarios {
  rules = rules_with(`"name": "homework"`, `"name": "homework"}, {"name": "Family calls"`)
  with_files(rules, () => {
    expect run_command("rules log Maya --at 2027-01-07T21:00") == refusal(
      `in the rules: "Family calls" is built in, as any call that's with one of the family`
    )
  })
}
