// Terms for when a session ends, and for the warning that comes first.

part of idleladder

// Whether the limit falls no later than `limit` after `start`.
pub spec fn Ladder.ends_by(self, start: Moment, limit: Duration) -> Bool {
  @limit_left is some(left) and left <= limit - (@clock - start)
}

// Whether the limit falls no sooner than `limit` after `start`.
pub spec fn Ladder.lasts_for(self, start: Moment, limit: Duration) -> Bool {
  @limit_left is some(left) and left >= limit - (@clock - start)
}

// Whether the limit has come by `now`, or the ending is due and unheld.
pub spec fn Ladder.is_over_at(self, now: Moment) -> Bool { @is_over_after(@time_until(now)) }

spec fn Ladder.is_over_after(self, passed: Duration) -> Bool {
  (@limit_left is some(left) and left <= passed)
    or (@plan.has_ending() and is_due_and_unheld(@rungs[@rungs.size - 1], passed))
}

// Whether a later stage's wait is longer, and by as much as the plan says.
spec fn keeps_its_lead<Name: Owned>(rung: Rung<Name>, later: Rung<Name>) -> Bool {
  rung.wait < later.wait and later.wait - rung.wait >= rung.stage.least_lead_over(later.stage)
}

// Whether the first warning or prompt is due already, or will leave the plan's time to answer
// before an ending that isn't held.
spec fn Ladder.warns_in_time(self) -> Bool {
  if @idle_left() is some(left) {
    every at, rung in @rungs {
      if @plan.first_warns_at(at) {
        rung.left <= 0s or left - rung.left >= @plan.time_to_answer(at)
      }
    }
  }
}
