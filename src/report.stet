// A standing in words that a child can check.
import printf
import time { Date }
import unicode { Align }
import zone { Zone }
import ./account { Account }
import ./activity { Activity, Use, family_calls }
import ./calendar { start_of }
import ./ledger { Grounds, Refusal }
import ./question { Answer }
import ./standing { DayRecord, Outlook, Standing, days_ahead }

// Gives a line to each use: whether it's allowed, until when and why.
pub fn answers(answer: Answer) -> Text {
  rows = answer.outlooks.map(((use, outlook)) => row(answer, use, outlook))
  heading(answer.child, answer.zone, answer.now)
    + unicode.format_table(rows, [])
    + warning(answer.still_on)
    + school_notice(answer.school_ended)
}

fn warning(still_on: [Activity]) -> Text {
  if still_on.is_empty() { return "" }
  names = still_on.map(activity => printf.replace_control_chars(activity.name)).join(", ")
  "\nStill on: {names}. Each time above assumes that nothing else is on.\n"
}

fn school_notice(ended: Date?) -> Text {
  last = ended else return ""
  date = zone.format("%-d %B %Y", last.start_of_day())
  "\nSchool dates ended on {date}. Every later day counts as a day off.\n"
}

fn heading(child: Str, local: Zone, now: Moment) -> Text {
  time = tell_time(local, "%A %-d %B %Y, %H:%M", now)
  "{printf.replace_control_chars(child)} on {time}\n\n"
}

fn row(answer: Answer, use: Use, outlook: Outlook) -> List<Text> {
  :activity(activity) = use else return [family_calls, "yes", "always allowed, and never counted"]
  match outlook {
    :allowed(grounds, stop) => {
      ending: Text = if stop is some(end) {
        "{end.minutes_left} min, until {when(answer, end.at)}, when {explain(end.reason)}"
      } else {
        "no end in the next {days_ahead} days"
      }

      [activity.name, "yes", "{ending}{remark(grounds)}"]
    }
    :refused(reason, resumes) => {
      ending: Text = if resumes is some(moment) {
        "back at {when(answer, moment)}"
      } else {
        "not back in the next {days_ahead} days"
      }

      [activity.name, "no", "{explain(reason)}; {ending}"]
    }
  }
}

fn explain(reason: Refusal) -> Text {
  match reason {
    :paused(parent, activity) => "{parent} has paused {activity}"
    :bedtime(:school_night) => "it's bedtime on a school night"
    :bedtime(:other_night) => "it's bedtime"
    :off_hours(name) => "it's off hours for {name}"
    :used_up(activity) => "the {activity} allowance is used up"
  }
}

fn remark(grounds: Grounds) -> Text {
  match grounds {
    :time_left | :family_call => ""
    :free_hours => " (free hours now)"
    :past_bedtime(parent) => " ({parent} allowed a bonus past bedtime)"
  }
}

// Leaves out the date if it's today's.
fn when(answer: Answer, moment: Moment) -> Text {
  local = answer.zone
  is_today = local.to_local(moment).date == local.to_local(answer.now).date
  tell_time(local, if is_today { "%H:%M" } else { "%H:%M on %a %-d %b" }, moment)
}

// If the clocks show this time twice, it says which is meant.
fn tell_time(local: Zone, pattern: Str, moment: Moment) -> Text {
  time = local.format(pattern, moment)
  :ambiguous(first, _) = local.to_moment(local.to_local(moment)) else return time
  "{time} {if moment == first { "before" } else { "after" }} the clocks go back"
}

// Shows the working: where each minute since Monday was drawn from, and what's put aside.
pub fn statement(standing: Standing) -> Text {
  var rows: List<List<Text>> = [
    [
      "Day", "Allowance", "Limit", "Used", "Usual", "Bonus", "Carried", "Over", "Usual left",
      "For weekend",
    ],
  ]
  var notes = ""
  for day in standing.week() {
    name = day_name(day.date)
    for account in day.ledger.accounts {
      rows.push([name, account.allowance.activity] + figures(account))
    }

    for remark in remarks(day) {
      notes.add("{name}: {printf.replace_control_chars(remark)}\n")
    }
  }

  columns = unicode.format_table(rows, List.filled(2, Align.left) + List.filled(8, Align.right))
  heading(standing.child.name, standing.calendar.zone, start_of(standing.now))
    + columns
    + (if notes.is_empty() { "" } else { "\n{notes}" })
    + school_notice(standing.school_ended)
}

fn day_name(date: Date) -> Text { zone.format("%a %-d %b", date.start_of_day()) }

fn figures(account: Account) -> List<Text> {
  drawn = account.drawn
  [
    account.usual(),
    drawn.total(),
    drawn.usual,
    drawn.bonus,
    drawn.carried,
    drawn.over,
    account.usual_left(),
    account.for_weekend(),
  ].map(minutes => "{minutes}")
}

fn remarks(day: DayRecord) -> List<Text> {
  var lines = List<Text>()
  for bonus in day.ledger.bonuses {
    ending: Text = if bonus.past_bedtime_by is some(parent) {
      ", which {parent} allowed past bedtime"
    } else if bonus.kept_from is some(origin) and origin.date != day.date {
      ", kept from {day_name(origin.date)}"
    } else {
      ""
    }

    lines.push(
      "spent {bonus.spent} of {bonus.minutes} bonus minutes for {bonus.activity.name}{ending}"
    )
  }

  if day.ledger.bedtime_broken > 0 {
    lines.push("{day.ledger.bedtime_broken} min at bedtime without permission")
  }

  if day.ledger.pause_broken > 0 { lines.push("{day.ledger.pause_broken} min during a pause") }
  if day.ledger.off_hours_broken > 0 {
    lines.push("{day.ledger.off_hours_broken} min in off hours")
  }

  lines
}
