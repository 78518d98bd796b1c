// Letting time pass, which each call does before it changes anything else.

part of idleladder

fn Ladder.advance(edit self, now: Moment) {
  claim @clock == now and @has_only_aged(old self)
  claim @is_dark_at(now) == (old self).is_dark_at(now)
  claim @is_over_at(now) == (old self).is_over_at(now)
  claim @guard_ran_down(old self)

  was_closed = @is_closed()

  // If the clock was set back, counting goes on from its new reading. Waiting for it to catch up
  // would extend the session.
  passed = max(now - @clock, 0s)
  @clock = now
  for edit rung in @rungs { rung.pass(passed) }
  @limit_left = @limit_left.map(left => left - passed)
  @pointer.pass(passed)

  // Any call that finds the screen closed may be the one that opens it.
  @wake_guard_left = if was_closed or @is_closed() {
    @plan.wake_guard
  } else {
    @wake_guard_left - passed
  }
}

// Whether the screen is closed to input.
fn Ladder.is_closed(self) -> Bool {
  claim result == @is_closed_at(@clock)

  has_notice = @has_notice()
  @has_ended() or @rungs.last_where(rung => rung.is_reached(has_notice))?.stage.kind == :dark
}
