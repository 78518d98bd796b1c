// Terms for the clock and the stages' timers, which the other files here build on. The Ladder's
// claims are written in these terms, and they're never compiled. Some look like the code that they
// check, and are kept apart from it so that one slip can't change both.

part of idleladder

pub spec fn Ladder.given_plan(self) -> Plan<Name> { @plan }

pub spec fn Ladder.latest_time(self) -> Moment { @clock }

spec fn Ladder.time_until(self, now: Moment) -> Duration { max(now - @clock, 0s) }

spec fn less(left: Duration?, passed: Duration) -> Duration? {
  if left is some(time) { time - passed } else { none }
}

// What a stage's timer will have left at `now`, whether or not it's held.
pub spec fn Ladder.timer_at(self, at: Int, now: Moment) -> Duration {
  (@rungs.get(at)?.left else 0s) - @time_until(now)
}

pub spec fn Ladder.last_timer_at(self, now: Moment) -> Duration { @timer_at(@rungs.size - 1, now) }

// Whether the stage's timer has run out once some more time has passed, and no hold is on it.
spec fn is_due_and_unheld<Name: Owned>(rung: Rung<Name>, passed: Duration) -> Bool {
  rung.holds.is_empty() and rung.left <= passed
}

// Whether each stage counts its usual wait from `active`, with no holds, dismissals or asking, and
// the limit counts from `started`. A time in the future counts as now.
spec fn Ladder.is_fresh(self, started: Moment, active: Moment, now: Moment) -> Bool {
  @clock == now
    and @limit_left == less(@plan.limit, max(now - started, 0s))
    and @notices_gone == 0
    and every rung in @rungs {
      rung.left == rung.stage.after - max(now - active, 0s)
        and rung.wait == rung.stage.after
        and rung.quick_wakes == 0
        and not rung.was_asked_for
        and rung.holds.is_empty()
    }
}

// Whether nothing has happened but the passing of time.
pub spec fn Ladder.has_only_aged(self, before: Ladder<Name>) -> Bool {
  passed = before.time_until(@clock)
  identical(@plan, before.plan)
    and @limit_left == less(before.limit_left, passed)
    and @notices_gone == before.notices_gone
    and identical(@heard, before.heard)
    and @pointer.has_only_aged(before.pointer, passed)
    and @rungs.size == before.rungs.size
    and every i, was in before.rungs { @rungs[i].has_only_aged(was, passed) }
}

// Whether a call has accounted for all the time up to `now`. The session is over if it had run out
// by then. Otherwise the stages that are due and unheld are just those that `expected` picks, given
// each one's index and its state before the call.
spec fn Ladder.caught_up(
  self,
  before: Ladder<Name>,
  now: Moment,
  expected: fn(Int, Rung<Name>) -> Bool,
) -> Bool {
  @rungs.size == before.rungs.size
    and @is_over_at(now) == before.is_over_at(now)
    and (@is_over_at(now) or every i, was in before.rungs {
      is_due_and_unheld(@rungs[i], @time_until(now)) == expected(i, was)
    })
}
