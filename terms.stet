// The Ladder's claims are written in these terms, which are never compiled.

part of idleladder

pub spec fn Ladder.latest_time(self) -> Moment { @clock }

pub spec fn Ladder.given_plan(self) -> Plan<Name> { @plan }

pub spec fn Ladder.resting_place(self) -> Point? { @pointer.resting_at }

pub spec fn Ladder.latest_position(self) -> Point? { @pointer.latest }

// Where a move at `now` would be measured from.
pub spec fn Ladder.origin_at(self, now: Moment) -> Point? {
  @pointer.origin_after(@time_until(now))
}

// Whether each stage counts its usual wait from `active`, with no holds, dismissals or asking, and
// the limit counts from `started`. A time in the future counts as now.
spec fn Ladder.is_fresh(self, started: Moment, active: Moment, now: Moment) -> Bool {
  @clock == now
    and @limit_left == less(@plan.limit, max(now - started, 0s))
    and @notices_gone == 0
    and every rung in @rungs {
      rung.left == rung.stage.after - max(now - active, 0s)
        and rung.wait == rung.stage.after
        and rung.quick_wakes == 0
        and not rung.was_asked_for
        and rung.holds.is_empty()
    }
}

// Whether the limit falls no later than `limit` after `start`.
pub spec fn Ladder.ends_by(self, start: Moment, limit: Duration) -> Bool {
  @limit_left is some(left) and left <= limit - (@clock - start)
}

// Whether the limit falls no sooner than `limit` after `start`.
pub spec fn Ladder.lasts_for(self, start: Moment, limit: Duration) -> Bool {
  @limit_left is some(left) and left >= limit - (@clock - start)
}

// What the last stage's timer will have left at `now`, whether or not it's held.
pub spec fn Ladder.last_timer_at(self, now: Moment) -> Duration {
  (@rungs.last()?.left else 0s) - @time_until(now)
}

// The same, for any stage.
pub spec fn Ladder.timer_at(self, at: Int, now: Moment) -> Duration {
  (@rungs.get(at)?.left else 0s) - @time_until(now)
}

pub spec fn Ladder.quick_wakes(self, at: Int) -> Int? { @rungs.get(at)?.quick_wakes }

// Whether this stage's wait has run out by `now`, and nothing keeps it back.
pub spec fn Ladder.has_come_by_itself(self, at: Int, now: Moment) -> Bool {
  passed = @time_until(now)
  @rungs.get(at) is some(rung)
    and not rung.was_asked_for
    and can_show(rung, passed, @is_kept_lit(passed))
}

// Whether asking brought this stage at `time`, and its wait hasn't started again since.
pub spec fn Ladder.was_asked_for_at(self, at: Int, time: Moment) -> Bool {
  @rungs.get(at) is some(rung) and rung.was_asked_for and rung.left == time - @clock
}

pub spec fn Ladder.is_held(self, at: Int) -> Bool {
  @rungs.get(at) is some(rung) and not rung.holds.is_empty()
}

pub spec fn Ladder.is_last_stage_held(self) -> Bool {
  @rungs.last() is some(last) and not last.holds.is_empty()
}

// Whether a later stage's wait is longer, and by as much as the plan says.
spec fn keeps_its_lead<Name: Owned>(rung: Rung<Name>, later: Rung<Name>) -> Bool {
  rung.wait < later.wait and later.wait - rung.wait >= rung.stage.least_lead_over(later.stage)
}

// Whether the first warning or prompt is due already, or will leave the plan's time to answer
// before an ending that isn't held.
spec fn Ladder.warns_in_time(self) -> Bool {
  if @idle_left() is some(left) {
    every at, rung in @rungs {
      if @plan.first_warns_at(at) {
        rung.left <= 0s or left - rung.left >= @plan.time_to_answer(at)
      }
    }
  }
}

// Whether the app has been given a press of this button, and no release since.
pub spec fn Ladder.owes_release(self, button: Text) -> Bool { @gate.owed.has(button) }

pub spec fn Ladder.swallows_release(self, button: Text) -> Bool {
  @gate.swallowed.has(button) and not @owes_release(button)
}

pub spec fn Ladder.blocks_exactly(self, hold: Str, names: [Name]) -> Bool {
  every rung in @rungs { rung.holds.has(hold) == names.has(rung.stage.name) }
}

// Whether a stage is a warning or a prompt, and there's an ending that isn't held.
spec fn Ladder.keeps_its_time(self, rung: Rung<Name>) -> Bool {
  rung.stage.kind is :warning | :prompt and @plan.has_ending() and not @is_last_stage_held()
}

// The other holds are as they were. A stage that this one has let go begins its wait again, unless
// it keeps its time, and each of the rest has run on to `now`, as far as `in_time` allows.
spec fn Ladder.differs_only_by_hold(self, before: Ladder<Name>, hold: Str, now: Moment) -> Bool {
  @rungs.size == before.rungs.size and every i, was in before.rungs {
    @rungs[i].stage.name == was.stage.name
      and @rungs[i].wait == was.wait
      and @rungs[i].quick_wakes == was.quick_wakes
      and has_same_other_holds(@rungs[i], was, hold)
      and @rungs[i].left == @in_time(i, before.left_with_hold(was, @rungs[i], now, hold), before)
  }
}

// The first warning's countdown gives way to its wait, if the ending has just been freed and would
// follow it by less than the difference between their waits.
spec fn Ladder.in_time(self, at: Int, left: Duration, before: Ladder<Name>) -> Duration {
  if @plan.first_warns_at(at)
      and before.is_last_stage_held()
      and @idle_left() is some(end)
      and end - left < @rungs[@rungs.size - 1].wait - @rungs[at].wait {
    min(left, @rungs[at].wait)
  } else {
    left
  }
}

spec fn has_same_other_holds<Name: Owned>(rung: Rung<Name>, was: Rung<Name>, hold: Str) -> Bool {
  (every other: Text {
    other == hold or rung.holds.has(other) == was.holds.has(other)
  }) and (was.holds.has(hold) or rung.holds.has(hold) or identical(rung.holds, was.holds))
}

// What a stage's timer has left at `now`, once the hold has gone from `was` to `rung`.
spec fn Ladder.left_with_hold(
  self,
  was: Rung<Name>,
  rung: Rung<Name>,
  now: Moment,
  hold: Str,
) -> Duration {
  left = was.left - @time_until(now)
  if rung.holds.has(hold) or not was.holds.has(hold) { return left }
  max(left, if @keeps_its_time(was) { 0s } else { was.wait })
}

// A move gives the pointer its latest position, and either becomes the resting place or leaves that
// to settle on time.
spec fn Ladder.followed_pointer(self, input: Input, before: Ladder<Name>, now: Moment) -> Bool {
  passed = before.time_until(now)
  :move(point) = input else return @pointer.has_only_aged(before.pointer, passed)
  @pointer.latest == point
    and (@pointer.resting_at == point
      or (@pointer.resting_at == before.pointer.resting_at
        and @pointer.settle_left == before.pointer.settle_left - passed
        and @pointer.settle_left > 0s))
}

pub spec fn Ladder.counts_as(self, input: Input, now: Moment) -> Role {
  if @is_over_at(now) { return :ignored }
  role: Role = match input {
    :confirm => return :presence
    :press(_) => :presence
    :repeat(_) => :wake_only
    :release(_) => :ignored
    :move(point) => if @pointer.is_jitter(point, @plan.jitter, @time_until(now)) {
      :ignored
    } else {
      @plan.roles.move
    }
    :scroll => @plan.roles.scroll
    :hint => @plan.roles.hint
  }

  if role is :presence and @is_prompting_at(now) { :wake_only } else { role }
}

spec fn Ladder.is_prompting_at(self, now: Moment) -> Bool {
  any rung in @rungs {
    rung.stage.kind is :prompt and is_due(rung, @time_until(now))
  }
}

// Whether the input would be presence, but for a prompt.
spec fn Ladder.is_unconfirmed(self, input: Input, now: Moment) -> Bool {
  @counts_as(input, now) is :wake_only and @plan.roles.of(input) is :presence
}

// Whether a stage is a warning that comes after a prompt that's due.
spec fn Ladder.covers_prompt(self, at: Int, now: Moment) -> Bool {
  0 <= at < @rungs.size and @rungs[at].stage.kind is :warning and any earlier in 0..at {
    @rungs[earlier].stage.kind is :prompt and is_due(@rungs[earlier], @time_until(now))
  }
}

spec fn wakes(role: Role, kind: Kind) -> Bool {
  role is :presence or (role is :wake_only and kind is :quiet | :dark)
}

// Whether the input puts this stage off, by its role or by taking it off a prompt.
spec fn Ladder.puts_off(self, input: Input, at: Int, now: Moment) -> Bool {
  (@rungs.get(at) is some(rung) and wakes(@counts_as(input, now), rung.stage.kind))
    or (@is_unconfirmed(input, now) and @covers_prompt(at, now))
}

// The session is over if it had run out by `now`. Otherwise the stages that are due are all those
// that had come due by then, less the ones that this call woke.
spec fn Ladder.caught_up(self, before: Ladder<Name>, now: Moment, input: Input) -> Bool {
  @rungs.size == before.rungs.size
    and @is_over_at(now) == before.is_over_at(now)
    and (@is_over_at(now) or every i, was in before.rungs {
      is_due(@rungs[i], @time_until(now))
        == (is_due(was, before.time_until(now)) and not before.puts_off(input, i, now))
    })
}

// The same, for a call that sets what a hold blocks.
spec fn Ladder.caught_up_with_hold(
  self,
  before: Ladder<Name>,
  now: Moment,
  hold: Str,
  blocks: [Name],
) -> Bool {
  @rungs.size == before.rungs.size
    and @is_over_at(now) == before.is_over_at(now)
    and (@is_over_at(now) or every i, was in before.rungs {
      is_due(@rungs[i], @time_until(now)) == before.is_due_with_hold(was, now, hold, blocks)
    })
}

// The same, for a call that may dismiss a notice.
spec fn Ladder.caught_up_with_dismissal(
  self,
  before: Ladder<Name>,
  now: Moment,
  is_dismissed: Bool,
) -> Bool {
  @rungs.size == before.rungs.size
    and @is_over_at(now) == before.is_over_at(now)
    and @is_kept_lit(@time_until(now))
      == (before.is_kept_lit(before.time_until(now)) and not is_dismissed)
    and every i, was in before.rungs {
      is_due(@rungs[i], @time_until(now))
        == (is_due(was, before.time_until(now)) and not (is_dismissed and was.stage.kind is :dark))
    }
}

// The same, for a call that asks for a stage.
spec fn Ladder.caught_up_with_asking(self, before: Ladder<Name>, now: Moment, name: Name) -> Bool {
  @rungs.size == before.rungs.size
    and @is_over_at(now) == before.is_over_at(now)
    and (@is_over_at(now) or every i, was in before.rungs {
      is_due(@rungs[i], @time_until(now))
        == (is_due(was, before.time_until(now))
          or (was.stage.name == name and was.holds.is_empty()))
    })
}

// Whether asking for this name at `now` would bring this stage.
spec fn Ladder.brings(self, name: Name, rung: Rung<Name>, now: Moment) -> Bool {
  rung.stage.name == name and rung.left > @time_until(now) and not @is_over_at(now)
}

// A stage that asking brought has just come due, and the rest have run on to `now`.
spec fn Ladder.brought_only(self, name: Name, before: Ladder<Name>, now: Moment) -> Bool {
  @rungs.size == before.rungs.size and every i, was in before.rungs {
    if before.brings(name, was, now) {
      @rungs[i].left == 0s
        and @rungs[i].was_asked_for
        and @rungs[i].wait == was.wait
        and @rungs[i].wait_factor == was.wait_factor
        and @rungs[i].quick_wakes == was.quick_wakes
        and identical(@rungs[i].holds, was.holds)
    } else {
      @rungs[i].has_only_aged(was, before.time_until(now))
    }
  }
}

// The stages that count as asked for are those that did before, and whose timers have only run on.
spec fn Ladder.remembers_asking(self, before: Ladder<Name>) -> Bool {
  @rungs.size == before.rungs.size and every i, was in before.rungs {
    is_still_asked_for(@rungs[i], was, before.time_until(@clock))
  }
}

spec fn is_still_asked_for<Name: Owned>(
  rung: Rung<Name>,
  was: Rung<Name>,
  passed: Duration,
) -> Bool {
  rung.was_asked_for == (was.was_asked_for and rung.left == was.left - passed)
}

// Whether asking brought this stage no longer ago than this.
spec fn was_asked_for_within<Name: Owned>(rung: Rung<Name>, ago: Duration) -> Bool {
  rung.was_asked_for and rung.left + ago >= 0s
}

// Whether a stage would be due at `now`, if the hold then came to block just these stages.
spec fn Ladder.is_due_with_hold(
  self,
  rung: Rung<Name>,
  now: Moment,
  hold: Str,
  blocks: [Name],
) -> Bool {
  rung.left <= @time_until(now)
    and not blocks.has(rung.stage.name)
    and (rung.holds.is_empty()
      or (rung.holds.has(hold) and rung.holds.size == 1 and @keeps_its_time(rung)))
}

// The stages that this input restarts have their whole wait ahead of them. For the rest, nothing
// has happened but the time up to `now`, except that waking a warning may shorten their next waits.
spec fn Ladder.restarted_only_by(self, input: Input, before: Ladder<Name>, now: Moment) -> Bool {
  passed = before.time_until(now)
  @rungs.size == before.rungs.size and every i, was in before.rungs {
    if wakes(before.counts_as(input, now), was.stage.kind) {
      is_restarted(@rungs[i], was, passed)
    } else if before.puts_off(input, i, now) {
      is_put_off(@rungs, i, was, passed, @plan.patience)
    } else if before.is_unconfirmed(input, now) and before.has_warning_over_prompt(now) {
      @rungs[i].has_run_on(was, passed)
    } else {
      @rungs[i].has_only_aged(was, passed)
    }
  }
}

// Whether a stage has its whole wait ahead of it, or what it had left if that's more.
spec fn is_restarted<Name: Owned>(rung: Rung<Name>, was: Rung<Name>, passed: Duration) -> Bool {
  rung.left == max(rung.wait, was.left - passed)
    and not rung.was_asked_for
    and identical(rung.holds, was.holds)
}

spec fn Ladder.has_warning_over_prompt(self, now: Moment) -> Bool {
  any at, rung in @rungs { @covers_prompt(at, now) and is_due(rung, @time_until(now)) }
}

// Whether a warning has its whole wait ahead of it, and more only if it or an earlier warning has
// earned more.
spec fn is_put_off<Name: Owned>(
  rungs: [Rung<Name>],
  at: Int,
  was: Rung<Name>,
  passed: Duration,
  patience: Patience,
) -> Bool {
  rung = rungs.get(at) else return false
  restarted = max(rung.wait, was.left - passed)
  rung.left >= restarted
    and identical(rung.holds, was.holds)
    and (rung.left == restarted or any earlier in 0..=at {
      rungs[earlier].stage.kind is :warning
        and earned_factor(rungs[earlier], patience) > rung.wait_factor
    })
}

// Each stage that the input puts off has counted it, and the others' runs are as they were.
spec fn Ladder.learned_from(self, input: Input, before: Ladder<Name>, now: Moment) -> Bool {
  passed = before.time_until(now)
  @rungs.size == before.rungs.size and every i, was in before.rungs {
    if before.puts_off(input, i, now) {
      has_learned(@rungs[i], was, passed, before.is_kept_lit(passed), @plan.patience)
    } else {
      @rungs[i].quick_wakes == was.quick_wakes
    }
  }
}

// Whether each stage is stretched as far as its own quick wakes have earned, and those of every
// stage before it.
spec fn has_earned_waits<Name: Owned>(rungs: [Rung<Name>], patience: Patience) -> Bool {
  every at, rung in rungs {
    every earlier in 0..=at {
      rung.wait_factor >= rungs[earlier].quick_wakes - patience.wakes + 2
    }
  }
}

// A quick wake adds to a stage's run, and a slow one ends it. Once the run is long enough, the
// stage counts down at least twice its usual time, and then three times, as far as it's allowed. A
// wake of a stage that was asked for is neither.
spec fn has_learned<Name: Owned>(
  rung: Rung<Name>,
  was: Rung<Name>,
  passed: Duration,
  is_kept_lit: Bool,
  patience: Patience,
) -> Bool {
  if was.was_asked_for or not can_show(was, passed, is_kept_lit) {
    rung.quick_wakes == was.quick_wakes
  } else if passed - was.left > patience.within {
    rung.quick_wakes == 0
  } else {
    rung.left == (was.stage.up_to else was.stage.after)
      or (rung.quick_wakes == was.quick_wakes + 1
        and rung.left >= was.stage.after * (rung.quick_wakes - patience.wakes + 2))
  }
}

spec fn Ladder.is_news(self, report: Moment, now: Moment) -> Bool {
  not @was_early(report) and (report - now <= 1s or not @has_heard_on_time_after(now))
}

// Whether this report is remembered as having come before its time.
pub spec fn Ladder.was_early(self, report: Moment) -> Bool { @heard.early.has(report) }

pub spec fn Ladder.has_heard_on_time_after(self, time: Moment) -> Bool {
  @heard.latest is some(latest) and latest > time
}

// Each timer has run on to `now`, or else counts from a report that hadn't come early before, and
// that's later than any asking that brought the stage.
spec fn Ladder.put_off_only_by(self, times: [Moment], before: Ladder<Name>, now: Moment) -> Bool {
  @rungs.size == before.rungs.size and every i, was in before.rungs {
    @rungs[i].wait == was.wait
      and @rungs[i].quick_wakes == was.quick_wakes
      and identical(@rungs[i].holds, was.holds)
      and @rungs[i].left >= was.left - before.time_until(now)
      and if @rungs[i].left > was.left - before.time_until(now) {
        not was.stage.is_local and any time in times {
          not before.was_early(time)
            and @rungs[i].left == was.wait - max(now - time, 0s)
            and not was_asked_for_within(was, max(now - time, 0s) - before.time_until(now))
        }
      }
  }
}

// Whether every stage that listens to siblings is at least its wait away from `time`, unless it has
// been asked for since.
pub spec fn Ladder.counts_from(self, time: Moment) -> Bool {
  every rung in @rungs {
    rung.stage.is_local
      or rung.left >= rung.wait - (@clock - time)
      or was_asked_for_within(rung, @clock - time)
  }
}

// Whether the ladder has caught up with `now`, and this is its status.
spec fn Ladder.reports(self, status: Status<Name>, now: Moment) -> Bool {
  @clock == now and status == @status()
}

// Whether nothing has happened but the passing of time.
pub spec fn Ladder.has_only_aged(self, before: Ladder<Name>) -> Bool {
  passed = before.time_until(@clock)
  identical(@plan, before.plan)
    and @limit_left == less(before.limit_left, passed)
    and @notices_gone == before.notices_gone
    and identical(@heard, before.heard)
    and @pointer.has_only_aged(before.pointer, passed)
    and @rungs.size == before.rungs.size
    and every i, was in before.rungs { @rungs[i].has_only_aged(was, passed) }
}

// Input is only ever swallowed for one of these reasons.
spec fn Ladder.delivers(self, input: Input, now: Moment) -> Bool {
  if input is :release(button) { return not @swallows_release(button) }
  if input is :repeat(button) and @gate.swallowed.has(button) { return false }
  not (@is_closed_at(@clock) or @is_closed_at(now) or @is_guarded_at(now))
}

pub spec fn Ladder.is_guarded_at(self, now: Moment) -> Bool { @time_until(now) < @wake_guard_left }

spec fn Ladder.guard_ran_down(self, before: Ladder<Name>) -> Bool {
  before.is_closed_at(before.clock)
    or before.is_closed_at(@clock)
    or @wake_guard_left == before.wake_guard_left - before.time_until(@clock)
}

pub spec fn Ladder.is_closed_at(self, now: Moment) -> Bool { @is_over_at(now) or @is_dark_at(now) }

// Whether the limit or the ending is due by `now`.
pub spec fn Ladder.is_over_at(self, now: Moment) -> Bool { @is_over_after(@time_until(now)) }

spec fn Ladder.is_over_after(self, passed: Duration) -> Bool {
  (@limit_left is some(left) and left <= passed)
    or (@plan.has_ending() and is_due(@rungs[@rungs.size - 1], passed))
}

// Whether the last stage that can show at `now` is a dark one.
pub spec fn Ladder.is_dark_at(self, now: Moment) -> Bool {
  passed = @time_until(now)
  any i, rung in @rungs {
    rung.stage.kind is :dark and is_latest_due(@rungs, i, passed, @is_kept_lit(passed))
  }
}

pub spec fn Ladder.is_notice_due(self, at: Int, passed: Duration) -> Bool {
  0 <= at < @plan.notices.size
    and @limit_left is some(left)
    and left - passed <= @plan.notices[at].before
}

// Whether this is the last notice to have been dismissed.
pub spec fn Ladder.last_dismissed(self, at: Int) -> Bool { @notices_gone == at + 1 }

// Whether this notice or a later one has been dismissed.
pub spec fn Ladder.is_notice_gone(self, at: Int) -> Bool { at < @notices_gone }

// Whether a notice is due that comes after all that have been dismissed.
spec fn Ladder.is_kept_lit(self, passed: Duration) -> Bool { @is_notice_due(@notices_gone, passed) }

// The last notice that's due once some more time has passed, unless it has been dismissed or the
// session is over.
spec fn Ladder.notice_after(self, passed: Duration) -> Name? {
  left = try @limit_left
  at = try @plan.notices.find_last_where(notice => left - passed <= notice.before)
  if at < @notices_gone or @is_over_after(passed) { none } else { @plan.notices[at].name }
}

// Whether this notice would be showing at `now`, and isn't one that stays.
spec fn Ladder.can_dismiss(self, name: Name, now: Moment) -> Bool {
  @notice_after(@time_until(now)) == name
    and every notice in @plan.notices { notice.name != name or not notice.stays }
}

// The dark stages have their whole wait ahead of them, and the rest have run on to `now`.
spec fn Ladder.restarted_only_the_dark(self, before: Ladder<Name>, now: Moment) -> Bool {
  @rungs.size == before.rungs.size and every i, was in before.rungs {
    if was.stage.kind is :dark {
      @rungs[i].left == max(was.wait, was.left - before.time_until(now))
        and @rungs[i].wait == was.wait
        and @rungs[i].quick_wakes == was.quick_wakes
        and identical(@rungs[i].holds, was.holds)
    } else {
      @rungs[i].has_only_aged(was, before.time_until(now))
    }
  }
}

// Whether `name` is the last stage that can show once some more time has passed.
spec fn Ladder.will_show(self, name: Name, passed: Duration) -> Bool {
  is_last_due(@rungs, @plan.awake, name, passed, @is_kept_lit(passed))
}

// If nothing happens, the status's stage shows until its countdown runs out, and then the next
// does.
spec fn Ladder.foretells(self, status: Status<Name>) -> Bool {
  (every passed: Duration {
    if is_before(passed, status.next) { @shows_after(status.stage, passed) }
  })
    and if status.next is some(next) {
      next.remaining > 0s and @shows_after(next.stage, next.remaining)
    }
}

// The same, for its notice.
spec fn Ladder.foretells_notice(self, status: Status<Name>) -> Bool {
  (every passed: Duration {
    if is_before(passed, status.next) { @notice_after(passed) == status.notice?.name }
  }) and if status.next is some(next) { @notice_after(next.remaining) == next.notice }
}

spec fn Ladder.shows_after(self, name: Name, passed: Duration) -> Bool {
  if @limit_left is some(left) and left <= passed {
    @plan.stages.last()?.name == name
  } else {
    @will_show(name, passed)
  }
}

// The same as `foretells`, for some of the stages, with no limit and no change of notice.
spec fn is_next_due<Name: Owned + Equal>(
  rungs: [Rung<Name>],
  awake: Name,
  name: Name,
  next: Countdown<Name>?,
  is_kept_lit: Bool,
) -> Bool {
  (every passed: Duration {
    if is_before(passed, next) { is_last_due(rungs, awake, name, passed, is_kept_lit) }
  })
    and if next is some(first) {
      first.remaining > 0s and is_last_due(rungs, awake, first.stage, first.remaining, is_kept_lit)
    }
}

spec fn is_before<Name: Owned>(passed: Duration, next: Countdown<Name>?) -> Bool {
  passed >= 0s and if next is some(first) { passed < first.remaining }
}

spec fn is_last_due<Name: Owned + Equal>(
  rungs: [Rung<Name>],
  awake: Name,
  name: Name,
  passed: Duration,
  is_kept_lit: Bool,
) -> Bool {
  (if (every rung in rungs { not can_show(rung, passed, is_kept_lit) }) { name == awake })
    and every i, rung in rungs {
      if is_latest_due(rungs, i, passed, is_kept_lit) { name == rung.stage.name }
    }
}

spec fn is_latest_due<Name: Owned>(
  rungs: [Rung<Name>],
  at: Int,
  passed: Duration,
  is_kept_lit: Bool,
) -> Bool {
  0 <= at < rungs.size
    and can_show(rungs[at], passed, is_kept_lit)
    and every later in at + 1..rungs.size { not can_show(rungs[later], passed, is_kept_lit) }
}

spec fn can_show<Name: Owned>(rung: Rung<Name>, passed: Duration, is_kept_lit: Bool) -> Bool {
  is_due(rung, passed) and not (is_kept_lit and rung.stage.kind is :dark)
}

spec fn is_due<Name: Owned>(rung: Rung<Name>, passed: Duration) -> Bool {
  rung.holds.is_empty() and rung.left <= passed
}

spec fn Ladder.time_until(self, now: Moment) -> Duration { max(now - @clock, 0s) }

spec fn less(left: Duration?, passed: Duration) -> Duration? {
  if left is some(time) { time - passed } else { none }
}
