// Terms for what a hold blocks, and what setting or removing one does to the timers.

part of idleladder

pub spec fn Ladder.is_held(self, at: Int) -> Bool {
  @rungs.get(at) is some(rung) and not rung.holds.is_empty()
}

pub spec fn Ladder.is_last_stage_held(self) -> Bool { @is_held(@rungs.size - 1) }

pub spec fn Ladder.blocks_exactly(self, hold: Str, names: [Name]) -> Bool {
  every rung in @rungs { rung.holds.has(hold) == names.has(rung.stage.name) }
}

// The other holds are as they were. A stage that this one has let go begins its wait again, unless
// it keeps its time, and each of the rest has run on to `now`, unless it's a warning that's
// crowded.
spec fn Ladder.differs_only_by_hold(self, before: Ladder<Name>, hold: Str, now: Moment) -> Bool {
  @rungs.size == before.rungs.size and every i, was in before.rungs {
    @rungs[i].stage.name == was.stage.name
      and @rungs[i].wait == was.wait
      and @rungs[i].quick_wakes == was.quick_wakes
      and has_same_other_holds(@rungs[i], was, hold)
      and @rungs[i].left
        == @left_after_crowding(i, before.left_with_hold(was, @rungs[i], now, hold), before)
  }
}

spec fn has_same_other_holds<Name: Owned>(rung: Rung<Name>, was: Rung<Name>, hold: Str) -> Bool {
  (every other: Text {
    other == hold or rung.holds.has(other) == was.holds.has(other)
  }) and (was.holds.has(hold) or rung.holds.has(hold) or identical(rung.holds, was.holds))
}

// Whether the hold is on one stage just if it `is_blocked`, and only a stage that it let go has had
// its timer moved.
spec fn has_hold_set<Name: Owned>(
  rung: Rung<Name>,
  was: Rung<Name>,
  hold: Str,
  is_blocked: Bool,
  is_ending_coming: Bool,
) -> Bool {
  had_no_other = was.holds.is_empty() or (was.holds.has(hold) and was.holds.size == 1)
  keeps_its_time = is_ending_coming and was.stage.kind is :warning | :prompt
  rung.holds.has(hold) == is_blocked
    and rung.holds.is_empty() == (had_no_other and not is_blocked)
    and has_same_other_holds(rung, was, hold)
    and is_still_asked_for(rung, was, 0s)
    and if was.holds.has(hold) and not is_blocked {
      rung.left == max(was.left, if keeps_its_time { 0s } else { was.wait })
    } else {
      rung.left == was.left
    }
}

// Whether a stage is a warning or a prompt, and there's an ending that isn't held.
spec fn Ladder.keeps_its_time(self, rung: Rung<Name>) -> Bool {
  rung.stage.kind is :warning | :prompt and @plan.has_ending() and not @is_last_stage_held()
}

// What a stage's timer has left at `now`, once the hold has gone from `was` to `rung`.
spec fn Ladder.left_with_hold(
  self,
  was: Rung<Name>,
  rung: Rung<Name>,
  now: Moment,
  hold: Str,
) -> Duration {
  left = was.left - @time_until(now)
  if rung.holds.has(hold) or not was.holds.has(hold) { return left }
  max(left, if @keeps_its_time(was) { 0s } else { was.wait })
}

// The first warning's countdown gives way to its wait, if the ending has just been freed and would
// follow it by less than the difference between their waits.
spec fn Ladder.left_after_crowding(
  self,
  at: Int,
  left: Duration,
  before: Ladder<Name>,
) -> Duration {
  if @plan.first_warns_at(at)
      and before.is_last_stage_held()
      and @idle_left() is some(end)
      and end - left < @rungs[@rungs.size - 1].wait - @rungs[at].wait {
    min(left, @rungs[at].wait)
  } else {
    left
  }
}

// Whether a stage would be due and unheld at `now`, if the hold then came to block just these
// stages.
spec fn Ladder.would_be_due_and_unheld(
  self,
  rung: Rung<Name>,
  now: Moment,
  hold: Str,
  blocks: [Name],
) -> Bool {
  rung.left <= @time_until(now)
    and not blocks.has(rung.stage.name)
    and (rung.holds.is_empty()
      or (rung.holds.has(hold) and rung.holds.size == 1 and @keeps_its_time(rung)))
}
