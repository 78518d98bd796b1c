// Terms for quick and slow wakes, and the longer waits that they earn.

part of idleladder

pub spec fn Ladder.quick_wakes(self, at: Int) -> Int? { @rungs.get(at)?.quick_wakes }

// Whether this stage's wait has run out by `now`, and nothing keeps it back.
pub spec fn Ladder.has_come_by_itself(self, at: Int, now: Moment) -> Bool {
  passed = @time_until(now)
  @rungs.get(at) is some(rung)
    and not rung.was_asked_for
    and can_show(rung, passed, @has_notice_after(passed))
}

// Each stage that the input puts off has counted it, and the others' runs are as they were.
spec fn Ladder.learned_from(self, input: Input, before: Ladder<Name>, now: Moment) -> Bool {
  passed = before.time_until(now)
  @rungs.size == before.rungs.size and every i, was in before.rungs {
    if before.puts_off(input, i, now) {
      has_learned(@rungs[i], was, passed, before.has_notice_after(passed), @plan.patience)
    } else {
      @rungs[i].quick_wakes == was.quick_wakes
    }
  }
}

// A quick wake adds to a stage's run, and a slow one ends it. Once the run is long enough, the
// stage counts down at least twice its usual time, and then three times, as far as it's allowed. A
// wake of a stage that was asked for is neither.
spec fn has_learned<Name: Owned>(
  rung: Rung<Name>,
  was: Rung<Name>,
  passed: Duration,
  has_notice: Bool,
  patience: Patience,
) -> Bool {
  if was.was_asked_for or not can_show(was, passed, has_notice) {
    rung.quick_wakes == was.quick_wakes
  } else if passed - was.left > patience.within {
    rung.quick_wakes == 0
  } else {
    rung.left == (was.stage.up_to else was.stage.after)
      or (rung.quick_wakes == was.quick_wakes + 1
        and rung.left >= was.stage.after * (rung.quick_wakes - patience.wakes + 2))
  }
}

// Whether each stage is stretched as far as its own quick wakes have earned, and those of every
// stage before it.
spec fn has_earned_waits<Name: Owned>(rungs: [Rung<Name>], patience: Patience) -> Bool {
  every at, rung in rungs {
    every earlier in 0..=at {
      rung.wait_factor >= rungs[earlier].quick_wakes - patience.wakes + 2
    }
  }
}
