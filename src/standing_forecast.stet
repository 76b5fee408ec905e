// What a standing's claims mean by a true forecast. None of this runs.
part of standing

// This is stated apart from `days_ahead`, so that a slip there can't shorten the claims too.
spec fn minutes_ahead() -> Int { 7 * 24 * 60 }

// Only claims call this. To them, it's none if the minute can't be counted, which is a panic.
fn Standing.after_minute(self, uses: [Use]) -> Standing? {
  var later = copy self
  later.pass_minute(uses)
  later
}

// Where the child would stand after these minutes, if they were counted as the log's are.
spec fn Standing.after(self, minutes: Int, uses: [Use]) -> Standing? {
  if minutes <= 0 { return self }
  (try @after(minutes - 1, uses)).after_minute(uses)
}

// If the child did only this, each of the next `minutes` would be allowed, and there'd be a minute
// left for it in each allowance that it counts toward.
spec fn Standing.allows_for(self, minutes: Int, use: Use) -> Bool {
  every passed in 0..minutes {
    @after(passed, [use]) is some(later)
      and later.verdict(use) is :allowed(_)
      and later.ledger.has_minute_for(use, later.today.period(later.now))
  }
}

// If the child did nothing, each of the next `minutes` would be refused.
spec fn Standing.refuses_for(self, minutes: Int, use: Use) -> Bool {
  every passed in 0..minutes {
    @after(passed, []) is some(later) and later.verdict(use) is :refused(_)
  }
}

// The stop is at the first minute that would be refused, and has that minute's reason. If there's
// none, nothing is refused up to and including this time next week.
spec fn Standing.is_true_stop(self, use: Use, stop: Stop?) -> Bool {
  end = stop else return @allows_for(minutes_ahead() + 1, use)
  1 <= end.minutes_left <= minutes_ahead()
    and end.at.micros() == micros_at(@now + end.minutes_left)
    and @allows_for(end.minutes_left, use)
    and @after(end.minutes_left, [use]) is some(later)
    and later.verdict(use) == :refused(end.reason)
}

// Likewise, it resumes at the first minute that would be allowed.
spec fn Standing.is_true_resumption(self, use: Use, resumes: Moment?) -> Bool {
  moment = resumes else return @refuses_for(minutes_ahead() + 1, use)
  wait = minute_of(moment) - @now
  1 <= wait <= minutes_ahead()
    and moment.micros() == micros_at(@now + wait)
    and @refuses_for(wait, use)
    and @after(wait, []) is some(later)
    and later.verdict(use) is :allowed(_)
}

// The minutes by which one of this week's days has gone over one of the allowances.
spec fn Standing.minutes_over(self, day: Int, at: Int) -> Int {
  record = @days().get(day) else return 0
  record.ledger.accounts.get(at)?.drawn.over else 0
}

spec fn Standing.is_no_further_over_than(self, before: Standing) -> Bool {
  every day in 0..7 {
    every at in 0..@child.limits.size {
      @minutes_over(day, at)
        == if @is_in_week_of(before) { before.minutes_over(day, at) } else { 0 }
    }
  }
}

// Doing only this, for any part of the next `minutes`, would add no minute over any allowance.
spec fn Standing.is_safe_for(self, minutes: Int, use: Use) -> Bool {
  every passed in 0..=minutes {
    @after(passed, [use]) is some(later) and later.is_no_further_over_than(self)
  }
}
