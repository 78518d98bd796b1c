// Terms for stages that are asked for.

part of idleladder

// Whether asking for this name at `now` would bring this stage.
spec fn Ladder.brings(self, name: Name, rung: Rung<Name>, now: Moment) -> Bool {
  rung.stage.name == name and rung.left > @time_until(now) and not @is_over_at(now)
}

// A stage that asking brought has just come due, and the rest have run on to `now`.
spec fn Ladder.brought_only(self, name: Name, before: Ladder<Name>, now: Moment) -> Bool {
  @rungs.size == before.rungs.size and every i, was in before.rungs {
    if before.brings(name, was, now) {
      @rungs[i].left == 0s
        and @rungs[i].was_asked_for
        and @rungs[i].wait == was.wait
        and @rungs[i].wait_factor == was.wait_factor
        and @rungs[i].quick_wakes == was.quick_wakes
        and identical(@rungs[i].holds, was.holds)
    } else {
      @rungs[i].has_only_aged(was, before.time_until(now))
    }
  }
}

// Whether asking brought this stage at `time`, and its wait hasn't started again since.
pub spec fn Ladder.was_asked_for_at(self, at: Int, time: Moment) -> Bool {
  @rungs.get(at) is some(rung) and rung.was_asked_for and rung.left == time - @clock
}

// Whether asking brought this stage no longer ago than this.
spec fn was_asked_for_within<Name: Owned>(rung: Rung<Name>, ago: Duration) -> Bool {
  rung.was_asked_for and rung.left + ago >= 0s
}

// The stages that count as asked for are those that did before, and whose timers have only run on.
spec fn Ladder.remembers_asking(self, before: Ladder<Name>) -> Bool {
  @rungs.size == before.rungs.size and every i, was in before.rungs {
    is_still_asked_for(@rungs[i], was, before.time_until(@clock))
  }
}

spec fn is_still_asked_for<Name: Owned>(
  rung: Rung<Name>,
  was: Rung<Name>,
  passed: Duration,
) -> Bool {
  rung.was_asked_for == (was.was_asked_for and rung.left == was.left - passed)
}
