const screen = Activity.screen()
const fun = screen.subkind("fun")
const games: Use = :activity(fun.subkind("games"))
const video: Use = :activity(fun.subkind("video"))
const homework: Use = :activity(screen.subkind("homework"))
const daytime = Period {}
const bedtime = Period { is_bedtime: true }

// 120 minutes in all, of which 90 may be fun, of which 30 may be games.
fn monday() -> Ledger {
  allowances = [("screen", 120), ("fun", 90), ("games", 30)].map(((activity, minutes)) => {
    Allowance { activity, school_day: minutes, day_off: minutes }
  })

  Ledger.new(allowances, :school_day)
}

fn Ledger.spend(edit self, minutes: Int, uses: [Use], period: Period = daytime) {
  for _ in 0..minutes { @record(uses, period) }
}

fn Ledger.used(self) -> List<Int> { @accounts.map(account => account.drawn.total()) }

test "a minute is drawn from each allowance around it" {
  var ledger = monday()
  ledger.spend(10, [games])
  ledger.spend(20, [video])
  ledger.spend(40, [homework])
  expect ledger.used() == [70, 30, 10]
}

test "a minute on several devices counts once" {
  var ledger = monday()
  ledger.spend(10, [games, video, games, homework])
  expect ledger.used() == [10, 10, 10]
}

test "an empty allowance stops what's inside it, and nothing else" {
  var ledger = monday()
  ledger.spend(30, [games])
  expect ledger.verdict(games, daytime) == :refused(:used_up("games"))
  expect ledger.verdict(video, daytime) == :allowed(:time_left)

  ledger.spend(60, [video])
  expect ledger.verdict(each(games, video), daytime) == :refused(:used_up("fun"))
  expect ledger.verdict(homework, daytime) == :allowed(:time_left)
}

test "a call to family is free, and doesn't hide what goes on beside it" {
  var ledger = monday()
  ledger.spend(500, [:family_call], each(daytime, bedtime))
  ledger.spend(120, [:family_call, homework])
  expect ledger.used() == [120, 0, 0]
  expect ledger.verdict(:family_call, each(daytime, bedtime)) == :allowed(:family_call)
}

test "free hours cover only their own activity" {
  free_fun = Period { free: ["fun"] }
  var ledger = monday()
  ledger.spend(120, [games, homework], free_fun)
  expect ledger.used() == [120, 0, 0]
  expect ledger.verdict(games, free_fun) == :allowed(:free_hours)
  expect ledger.verdict(homework, free_fun) == :refused(:used_up("screen"))
}

test "use at bedtime is refused and counted, even in free hours" {
  period = Period { is_bedtime: true, free: ["screen"] }
  var ledger = monday()
  expect ledger.verdict(games, period) == :refused(:bedtime)
  ledger.spend(5, [games], period)
  expect ledger.used() == [5, 5, 5]
}
