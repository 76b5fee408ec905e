import time { Date }
import ./account { Allowance, Carry, Drawn }
import ./activity { Ban, Phase }
import ./bonus { Origin }

const screen = Activity.screen()
const fun = screen.subkind("fun")
const games: Use = :activity(fun.subkind("games"))
const video: Use = :activity(fun.subkind("video"))
const homework: Use = :activity(screen.subkind("homework"))
const daytime = Period {}
const bedtime = Period { phase: :tonight(:school_night) }
const before_dawn = Period { phase: :last_night(:school_night) }

// 120 minutes in all, of which 90 may be fun, of which 30 may be games.
fn monday(bonuses: [Bonus] = []) -> Ledger {
  carry = Carry { per_day: 10, per_week: 10 }
  limits = [(screen, 120), (fun, 90), (fun.subkind("games"), 30)].map(((activity, minutes)) => {
    allowance = Allowance { activity: activity.name, school_day: minutes, day_off: minutes, carry }
    Limit { allowance, activity }
  })

  Ledger.new(limits, :school_day, bonuses)
}

fn Ledger.spend(edit self, minutes: Int, uses: [Use], period: Period = daytime) {
  for _ in 0..minutes { @record(uses, period) }
}

fn Ledger.used(self) -> List<Int> { @accounts.map(account => account.drawn.total()) }

test "a minute is drawn from each allowance around it" {
  var ledger = monday()
  ledger.spend(10, [games])
  ledger.spend(20, [video])
  ledger.spend(40, [homework])
  expect ledger.used() == [70, 30, 10]
}

test "a minute on several devices counts once" {
  var ledger = monday()
  ledger.spend(10, [games, video, games, homework])
  expect ledger.used() == [10, 10, 10]
}

test "an empty allowance stops what's inside it, and nothing else" {
  var ledger = monday()
  ledger.spend(30, [games])
  expect ledger.verdict(games, daytime) == :refused(:used_up("games"))
  expect ledger.verdict(video, daytime) == :allowed(:time_left)

  ledger.spend(60, [video])
  expect ledger.verdict(each(games, video), daytime) == :refused(:used_up("fun"))
  expect ledger.verdict(homework, daytime) == :allowed(:time_left)
}

test "a call to family is free, and doesn't hide what goes on beside it" {
  var ledger = monday()
  ledger.spend(500, [:family_call], each(before_dawn, daytime, bedtime))
  ledger.spend(120, [:family_call, homework])
  expect ledger.used() == [120, 0, 0]
  expect ledger.verdict(:family_call, each(before_dawn, daytime, bedtime)) == :allowed(:family_call)
}

test "free hours cover only their own activity" {
  free_fun = Period { free: ["fun"] }
  var ledger = monday()
  ledger.spend(120, [games, homework], free_fun)
  expect ledger.used() == [120, 0, 0]
  expect ledger.verdict(games, free_fun) == :allowed(:free_hours)
  expect ledger.verdict(homework, free_fun) == :refused(:used_up("screen"))
}

test "use at bedtime is refused and counted, even in free hours" {
  period = Period { ..each(before_dawn, bedtime), free: ["screen"] }
  var ledger = monday()
  expect ledger.verdict(games, period) == :refused(:bedtime(:school_night))
  ledger.spend(5, [games], period)
  expect ledger.used() == [5, 5, 5] and ledger.bedtime_broken == 5
}

fn for_games(minutes: Minutes) -> Bonus { Bonus(fun.subkind("games"), minutes) }
fn late_video(minutes: Minutes) -> Bonus { Bonus(fun.subkind("video"), minutes, "Mum") }
fn Ledger.bonuses_spent(self) -> List<Int> { @bonuses.map(bonus => bonus.spent) }

test "a bonus for games is spent last, and leaves the daily total alone" {
  var ledger = monday([for_games(20)])
  ledger.spend(50, [games])
  expect ledger.accounts.all(account => account.drawn == Drawn { usual: 30, bonus: 20 })
  expect ledger.verdict(games, daytime) == :refused(:used_up("games"))
}

test "a bonus for games gets past an empty total, but only for games" {
  var ledger = monday([for_games(20)])
  ledger.spend(120, [homework])
  expect ledger.verdict(games, daytime) == :allowed(:time_left)
  expect ledger.verdict(video, daytime) == :refused(:used_up("screen"))
}

test "a bonus for all screen time doesn't lift the limit on games" {
  var ledger = monday([Bonus(screen, 20)])
  ledger.spend(30, [games])
  expect ledger.verdict(games, daytime) == :refused(:used_up("games"))
}

test "one minute spends one bonus if one will do, the narrowest" {
  var ledger = monday([Bonus(screen, 20), for_games(20), for_games(20)])
  ledger.spend(120, [homework])
  ledger.spend(25, [games, homework])
  expect ledger.bonuses_spent() == [20, 5, 0]
  expect ledger.accounts[0].drawn == Drawn { usual: 120, bonus: 25 }
}

test "bonus minutes don't override bedtime" {
  expect monday([Bonus(screen, 20), for_games(20)]).verdict(games, bedtime)
    == :refused(:bedtime(:school_night))
}

test "a parent's word lifts bedtime for that bonus's activity and minutes" {
  var ledger = monday([late_video(20), Bonus(screen, 60)])
  expect ledger.verdict(games, bedtime) == :refused(:bedtime(:school_night))

  ledger.spend(19, [video], bedtime)
  expect ledger.verdict(video, bedtime) == :allowed(:past_bedtime("Mum"))

  ledger.spend(1, [video], bedtime)
  expect ledger.verdict(video, bedtime) == :refused(:bedtime(:school_night))
  expect ledger.bedtime_broken == 0
}

test "a parent's word doesn't lift last night's bedtime, and the bonus pays last there" {
  var ledger = monday()
  ledger.begin_day(:weekend, [late_video(20)])
  expect ledger.verdict(video, before_dawn) == :refused(:bedtime(:school_night))

  ledger.spend(103, [video], before_dawn)
  expect ledger.accounts[1].drawn == Drawn { usual: 90, carried: 10, bonus: 3 }
  expect ledger.bedtime_broken == 103
  expect ledger.verdict(video, daytime) == :allowed(:time_left)
}

test "a bonus goes before carried minutes, unless it's good past bedtime" {
  var ledger = monday()
  ledger.begin_day(:weekend, [late_video(20), Bonus(fun, 5)])
  ledger.spend(95, [video])
  expect ledger.bonuses_spent() == [5, 0] and ledger.accounts[1].drawn.carried == 0

  ledger.spend(11, [video])
  expect ledger.bonuses_spent() == [5, 1] and ledger.accounts[1].drawn.carried == 10
}

test "a bonus ends with its day" {
  var ledger = monday([for_games(20)])
  ledger.begin_day(:school_day, [])
  ledger.spend(30, [games])
  expect ledger.verdict(games, daytime) == :refused(:used_up("games"))
}

// `day` is its date in January.
fn Bonus.kept(self, day: Str, position: Int = 0) -> Bonus {
  date = Date.parse("2027-01-{day}") else panic("that's a date")
  Bonus(@activity, @minutes, @past_bedtime_by, Origin { date, position })
}

fn Ledger.bonus_minutes(self) -> List<Int> { @bonuses.map(bonus => bonus.minutes) }

test "a bonus that isn't kept goes first, then the narrower, and then the earlier" {
  var ledger = monday([Bonus(fun, 1).kept("04"), for_games(2).kept("04", 1)])
  ledger.begin_day(:school_day, [for_games(3).kept("05"), Bonus(screen, 4), for_games(5)])
  expect ledger.bonus_minutes() == [5, 4, 2, 3, 1]
}

test "once its parent's word has ended, a kept bonus goes where it was listed" {
  var ledger = monday([late_video(1).kept("04"), Bonus(fun.subkind("video"), 2).kept("04", 1)])
  expect ledger.bonus_minutes() == [2, 1]

  ledger.begin_day(:weekend, [])
  expect ledger.bonus_minutes() == [1, 2]

  ledger.spend(94, [video])
  expect ledger.accounts[1].drawn == Drawn { usual: 90, bonus: 3, carried: 1 }
}

test "of two with a parent's word, the one that isn't kept goes first" {
  var ledger = monday([late_video(10).kept("04"), Bonus(fun, 20, "Dad")])
  ledger.spend(23, [video], bedtime)
  ledger.begin_day(:school_day, [])
  expect ledger.bonus_minutes() == [7]
}

const no_screens = Ban { activity: "screen", source: "Dad" }

fn Period.banned(self) -> Period {
  Period { ..self, pauses: [no_screens], off_hours: [no_screens] }
}

test "banned use is paid for as any other, and breaks bedtime just as it would have" {
  period = each(before_dawn, daytime, bedtime)
  var plain = monday([late_video(20), Bonus(fun, 5)])
  var banned = copy plain
  plain.spend(130, [video], period)
  banned.spend(130, [video], Period { ..period.banned(), free: ["video"] })
  expect banned.accounts == plain.accounts and banned.bonuses == plain.bonuses
  expect banned.bedtime_broken == plain.bedtime_broken
}

test "a banned minute is noted once for each kind of ban, until the day ends" {
  no_fun = Ban { activity: "fun", except: ["video"], source: "tea" }
  period = Period { ..bedtime, pauses: [no_screens, no_fun], off_hours: [no_fun, no_fun] }
  var ledger = monday()
  ledger.spend(3, [games, video, games], period)
  ledger.spend(4, [video, homework], period)
  expect (ledger.bedtime_broken, ledger.pause_broken, ledger.off_hours_broken) == (7, 7, 3)

  ledger.begin_day(:school_day, [])
  expect ledger.pause_broken == 0 and ledger.off_hours_broken == 0
}

test "no ban stops a call to family, or makes it count" {
  period = each(before_dawn, daytime, bedtime).banned()
  var ledger = monday()
  ledger.spend(10, [:family_call], period)
  expect ledger == monday()
  expect ledger.verdict(:family_call, period) == :allowed(:family_call)
}

type Kind = screen | fun | games | video | homework

fn Kind.activity(self) -> Activity {
  match self {
    :screen => screen
    :fun => fun
    :games | :video => fun.subkind(@name)
    :homework => screen.subkind(@name)
  }
}

data Grant { kind: Kind, minutes: u8, is_late: Bool }
data Sitting { kinds: List<Kind>, minutes: u8, phase: Phase }

// The proofs show that enough bonuses are spent. This shows that no more are.
test "no bonus minute is wasted" (grants: List<Grant>, sittings: List<Sitting>) {
  var ledger = monday(grants.map(grant => {
    Bonus(grant.kind.activity(), grant.minutes, if grant.is_late { "Mum" } else { none })
  }))

  for sitting in sittings {
    activities = sitting.kinds.map(kind => kind.activity())
    uses = activities.map(activity => Use.activity(activity))
    period = Period { phase: sitting.phase }
    for _ in 0..sitting.minutes {
      before = copy ledger
      ledger.record(uses, period)
      var spent = List<Bonus>()
      for at, bonus in before.bonuses {
        if ledger.bonuses[at] != bonus { spent.push(bonus) }
      }

      for bonus in spent {
        alone_pays = before.accounts.any(account => {
          account.is_used_up()
            and bonus.pays_for(account)
            and spent.count(other => other.pays_for(account)) == 1
        })

        alone_lifts = sitting.phase is :tonight(_) and activities.any(activity => {
          bonus.lifts_bedtime_for(activity, period)
            and spent.count(other => other.lifts_bedtime_for(activity, period)) == 1
        })

        expect alone_pays or alone_lifts
      }
    }
  }
}
