fn games() -> Account {
  carry = Carry { per_day: 15, per_week: 40 }
  allowance = Allowance { activity: "games", school_day: 30, day_off: 60, carry }
  Account.new(Limit { allowance, activity: Activity.screen().subkind("games") }, :school_day)
}

fn Account.play(edit self, minutes: Int) {
  for _ in 0..minutes { @draw(is_paid_by_bonus: false) }
}

test "use past the allowance is counted as over" {
  var account = games()
  account.play(35)
  expect account.drawn == Drawn { usual: 30, over: 5 }
  expect account.is_used_up()
}

test "leftovers are limited for each day and for the week" {
  var account = games()
  for (played, saved) in [(25, 5), (0, 20), (45, 20), (0, 35), (0, 40)] {
    account.play(played)
    account.begin_day(:school_day)
    expect account.saved == saved
  }
}

test "a holiday has the longer allowance, but no carried minutes" {
  var account = games()
  account.begin_day(:holiday)
  account.play(61)
  expect account.saved == 15 and account.drawn == Drawn { usual: 60, over: 1 }
}

test "Sunday has only the carried minutes that Saturday didn't spend" {
  var account = games()
  account.begin_day(:weekend)
  account.play(70)
  expect account.drawn == Drawn { usual: 60, carried: 10 }

  account.begin_day(:weekend)
  account.play(70)
  expect account.drawn == Drawn { usual: 60, carried: 5, over: 5 }
}

test "Saturday's own leftovers aren't carried" {
  var account = games()
  account.begin_day(:weekend)
  account.begin_day(:weekend)
  expect account.carried_left() == 15
}

test "a paused day puts nothing aside, and keeps what other days did" {
  var account = games()
  account.begin_day(:school_day, forfeits_carry: true)
  expect account.for_weekend() == 15 and account.usual_left() == 30

  account.begin_day(:school_day)
  expect account.saved == 15 and account.for_weekend() == 30

  account.begin_day(:weekend, forfeits_carry: true)
  expect account.carried_left() == 30
}
