// Terms for what an input counts as, and which stages it puts off.

part of idleladder

pub spec fn Ladder.counts_as(self, input: Input, now: Moment) -> Role {
  if @is_over_at(now) { return :ignored }
  role: Role = match input {
    :confirm => return :presence
    :press(_) => :presence
    :repeat(_) => :wake_only
    :release(_) => :ignored
    :move(point) => if @pointer.is_jitter(point, @plan.jitter, @time_until(now)) {
      :ignored
    } else {
      @plan.roles.move
    }
    :scroll => @plan.roles.scroll
    :hint => @plan.roles.hint
  }

  if role is :presence and @is_prompting_at(now) { :wake_only } else { role }
}

pub spec fn Ladder.resting_place(self) -> Point? { @pointer.resting_at }

pub spec fn Ladder.latest_position(self) -> Point? { @pointer.latest }

// Where a move at `now` would be measured from.
pub spec fn Ladder.origin_at(self, now: Moment) -> Point? {
  @pointer.origin_after(@time_until(now))
}

// A move gives the pointer its latest position, and either becomes the resting place or leaves that
// to settle on time.
spec fn Ladder.followed_pointer(self, input: Input, before: Ladder<Name>, now: Moment) -> Bool {
  passed = before.time_until(now)
  :move(point) = input else return @pointer.has_only_aged(before.pointer, passed)
  @pointer.latest == point
    and (@pointer.resting_at == point
      or (@pointer.resting_at == before.pointer.resting_at
        and @pointer.settle_left == before.pointer.settle_left - passed
        and @pointer.settle_left > 0s))
}

spec fn Ladder.is_prompting_at(self, now: Moment) -> Bool {
  any rung in @rungs {
    rung.stage.kind is :prompt and is_due_and_unheld(rung, @time_until(now))
  }
}

// Whether the input would be presence, but for a prompt.
spec fn Ladder.is_unconfirmed(self, input: Input, now: Moment) -> Bool {
  @counts_as(input, now) is :wake_only and @plan.roles.of(input) is :presence
}

// Whether a stage is a warning that comes after a prompt that's due and unheld.
spec fn Ladder.covers_prompt(self, at: Int, now: Moment) -> Bool {
  0 <= at < @rungs.size and @rungs[at].stage.kind is :warning and any earlier in 0..at {
    @rungs[earlier].stage.kind is :prompt and is_due_and_unheld(@rungs[earlier], @time_until(now))
  }
}

spec fn Ladder.has_warning_over_prompt(self, now: Moment) -> Bool {
  any at, rung in @rungs {
    @covers_prompt(at, now) and is_due_and_unheld(rung, @time_until(now))
  }
}

spec fn wakes(role: Role, kind: Kind) -> Bool {
  role is :presence or (role is :wake_only and kind is :quiet | :dark)
}

// Whether the input puts this stage off, by its role or by taking it off a prompt.
spec fn Ladder.puts_off(self, input: Input, at: Int, now: Moment) -> Bool {
  (@rungs.get(at) is some(rung) and wakes(@counts_as(input, now), rung.stage.kind))
    or (@is_unconfirmed(input, now) and @covers_prompt(at, now))
}

// The stages that this input puts off have their whole wait ahead of them. For the rest, nothing
// has happened but the time up to `now`, except that waking a warning over a prompt may shorten
// their next waits.
spec fn Ladder.restarted_only_by(self, input: Input, before: Ladder<Name>, now: Moment) -> Bool {
  passed = before.time_until(now)
  @rungs.size == before.rungs.size and every i, was in before.rungs {
    if wakes(before.counts_as(input, now), was.stage.kind) {
      is_restarted(@rungs[i], was, passed)
    } else if before.puts_off(input, i, now) {
      is_put_off(@rungs, i, was, passed, @plan.patience)
    } else if before.is_unconfirmed(input, now) and before.has_warning_over_prompt(now) {
      @rungs[i].has_run_on(was, passed)
    } else {
      @rungs[i].has_only_aged(was, passed)
    }
  }
}

// Whether a stage has its whole wait ahead of it, or what it had left if that's more.
spec fn is_restarted<Name: Owned>(rung: Rung<Name>, was: Rung<Name>, passed: Duration) -> Bool {
  rung.left == max(rung.wait, was.left - passed)
    and not rung.was_asked_for
    and identical(rung.holds, was.holds)
}

// Whether a warning has its whole wait ahead of it, and more only if it or an earlier warning has
// earned more.
spec fn is_put_off<Name: Owned>(
  rungs: [Rung<Name>],
  at: Int,
  was: Rung<Name>,
  passed: Duration,
  patience: Patience,
) -> Bool {
  rung = rungs.get(at) else return false
  restarted = max(rung.wait, was.left - passed)
  rung.left >= restarted
    and identical(rung.holds, was.holds)
    and (rung.left == restarted or any earlier in 0..=at {
      rungs[earlier].stage.kind is :warning
        and earned_factor(rungs[earlier], patience) > rung.wait_factor
    })
}
