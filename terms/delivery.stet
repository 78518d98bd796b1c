// Terms for which inputs reach the app.

part of idleladder

// Input is only ever swallowed for one of these reasons.
spec fn Ladder.delivers(self, input: Input, now: Moment) -> Bool {
  if input is :release(button) { return not @swallows_release(button) }
  if input is :repeat(button) and @gate.swallowed.has(button) { return false }
  not (@is_closed_at(@clock) or @is_closed_at(now) or @is_guarded_at(now))
}

// Whether the app has been given a press of this button, and no release since.
pub spec fn Ladder.owes_release(self, button: Text) -> Bool { @gate.owed.has(button) }

pub spec fn Ladder.swallows_release(self, button: Text) -> Bool {
  @gate.swallowed.has(button) and not @owes_release(button)
}

pub spec fn Ladder.is_closed_at(self, now: Moment) -> Bool { @is_over_at(now) or @is_dark_at(now) }

// Whether the last stage that can show at `now` is a dark one.
pub spec fn Ladder.is_dark_at(self, now: Moment) -> Bool {
  passed = @time_until(now)
  any i, rung in @rungs {
    rung.stage.kind is :dark and is_last_that_can_show(@rungs, i, passed, @has_notice_after(passed))
  }
}

pub spec fn Ladder.is_guarded_at(self, now: Moment) -> Bool { @time_until(now) < @wake_guard_left }

spec fn Ladder.guard_ran_down(self, before: Ladder<Name>) -> Bool {
  before.is_closed_at(before.clock)
    or before.is_closed_at(@clock)
    or @wake_guard_left == before.wake_guard_left - before.time_until(@clock)
}
