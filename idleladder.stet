// Takes an interface through stages such as hiding its controls, dimming, warning and ending the
// session, while nobody seems to be there.
//
// A Ladder reads no clock and starts no timer. Each call takes the time, and returns what to show.
//
// This file has the Ladder and its public calls. What they return is in answers.stet, and their
// private helpers are in ladder/.

pub module

must only panic explicitly

import ./gate { Gate }
import ./input as inputs
import ./plan { restarts }
import ./pointer { Pointer }
import ./reports { Reports }
import ./rung { Rung }

part answers
part ladder/clock, ladder/holds, ladder/siblings, ladder/status, ladder/waits

// These are only for the proofs.
part terms/time, terms/ending, terms/status, terms/delivery, terms/presence
part terms/waits, terms/siblings, terms/holds, terms/notices, terms/asking
part lemmas

pub type Plan<Name: Owned> = plan.Plan<Name>
pub type Stage<Name: Owned> = plan.Stage<Name>
pub type Notice<Name: Owned> = plan.Notice<Name>
pub type Kind = plan.Kind
pub type Patience = plan.Patience
pub type PlanError = plan.PlanError
pub type Input = inputs.Input
pub type Role = inputs.Role
pub type Roles = inputs.Roles
pub type Point = pointer.Point
pub type Jitter = pointer.Jitter

pub type Ladder<Name: Owned + Copy + Equal> {
  plan: Plan<Name>,
  rungs: List<Rung<Name>>,
  // The time of the latest call, which every countdown here is measured from.
  clock: Moment,
  limit_left: Duration?,
  // How many notices a dismissal has done away with: the dismissed one, and all before it.
  notices_gone: Size = 0,
  wake_guard_left: Duration = 0s,
  gate: Gate = Gate.new(),
  pointer: Pointer = Pointer.new(),
  heard: Reports = Reports.new(),
}
  claim @plan.is_valid()
  claim (@limit_left is none) == (@plan.limit is none)
  claim @wake_guard_left <= @plan.wake_guard
  claim @pointer.settle_left <= @plan.jitter.settle

  // The timers are for the stages that the developer gave.
  claim @rungs.size == @plan.stages.size
    and every i, rung in @rungs { rung.stage == @plan.stages[i] }

  // Only a notice that has come due, and doesn't stay, is ever dismissed.
  claim if @notices_gone > 0 {
    @is_notice_due(@notices_gone - 1, 0s) and not @plan.notices[@notices_gone - 1].stays
  }

  // However the waits grow and shrink, a warning's or a prompt's is shorter than every later one.
  claim every i, rung in @rungs {
    if rung.stage.kind is :warning | :prompt {
      every later in @rungs[i + 1..] {
        rung.wait_factor <= later.wait_factor and keeps_its_lead(rung, later)
      }
    }
  }

  // The first warning always comes due in time to be answered, though a hold may keep it back.
  claim @warns_in_time()

  claim every method { identical(@plan, (old self).plan) }

  // Only time changes what's left of the limit, and nothing undoes an ending.
  claim every pub method except [new_session] {
    @limit_left == less((old self).limit_left, (old self).time_until(@clock))
      and if (old self).has_ended() { @has_ended() }
  }

  // No input, report or hold hides a notice, or brings one back.
  claim every pub method except [dismiss, new_session] { @notices_gone == (old self).notices_gone }

  // A stage counts as asked for just until its wait starts again.
  claim every pub method except [ask_for] { @remembers_asking(old self) }

  // Only input moves the pointer.
  claim every pub method except [input] {
    @pointer.has_only_aged((old self).pointer, (old self).time_until(@clock))
  }

  // Only a closed screen starts the wake guard.
  claim every pub method { @guard_ran_down(old self) }

// Starts a session, with someone present. A window that joins a session passes the times when that
// `started` and was `last_active`, or else opening a window would be a way around the limit and the
// idle ending. Every stage then counts its usual wait from the last activity, so the window may
// begin dark, warned or ended.
pub fn Ladder.new(
  take plan: Plan<Name>,
  now: Moment,
  started: Moment? = none,
  last_active: Moment? = none,
) -> Ladder<Name> fails PlanError {
  spec began = started else last_active else now

  claim succeeds == (old plan).is_valid()
  claim if succeeds { not result.is_guarded_at(now) }
  claim if succeeds {
    identical(result.plan, old plan)
      and result.is_fresh(began, max(last_active else now, began), now)
  }

  claim if succeeds and (old plan).limit is some(limit) { result.ends_by(began, limit) }

  plan.check()
  age = max(now - (started else last_active else now), 0s)
  idle = min(max(now - (last_active else now), 0s), age)
  Ladder {
    rungs: plan.stages.map(stage => Rung.new(stage, idle)),
    clock: now,
    limit_left: plan.limit.map(limit => limit - age),
    plan,
  }
}

// Lets time pass. One long gap gives the same status as many ticks along the way.
pub fn Ladder.tick(edit self, now: Moment) -> Status<Name> {
  claim @has_status_at(result, now) and @has_only_aged(old self)
  claim (old self).shows_after(result.stage, (old self).time_until(now))

  @advance(now)
  @status()
}

// Takes one input. The time up to `now` passes first, so an input that comes too late finds the
// session already over.
pub fn Ladder.input(edit self, input: Input, now: Moment) -> Outcome<Name> {
  claim result.should_deliver == (old self).delivers(input, now)
  claim @has_status_at(result.status, now)
  claim @caught_up(old self, now, (at, was) => {
    is_due_and_unheld(was, (old self).time_until(now)) and not (old self).puts_off(input, at, now)
  })

  claim if input is :press(button) {
    @owes_release(button) == (result.should_deliver or (old self).owes_release(button))
      and @swallows_release(button) == not @owes_release(button)
  }

  claim if input is :release(button) { not @owes_release(button) }
  claim every button: Text {
    input.is_press_or_release_of(button)
      or (@swallows_release(button) == (old self).swallows_release(button)
        and @owes_release(button) == (old self).owes_release(button))
  }

  claim @followed_pointer(input, old self, now)
  claim result.counted_as == (old self).counts_as(input, now)
  claim @restarted_only_by(input, old self, now)
  claim @learned_from(input, old self, now)
  claim if result.counted_as is :presence { has_earned_waits(@rungs, @plan.patience) }
  claim if result.counted_as is not :presence {
    @idle_left() == less((old self).idle_left(), (old self).time_until(now))
  }

  // If no tick came in time, the screen still shows what the last call said, so that counts too.
  was_closed = @is_closed()
  @advance(now)
  is_usable = not was_closed and not @is_closed() and @wake_guard_left <= 0s
  should_deliver = @gate.admit(input, is_usable)

  is_jitter = input is :move(point) and not @pointer.move_to(point, @plan.jitter)
  var role = if is_jitter or @has_ended() { Role.ignored } else { @plan.roles.of(input) }

  // The claims speak of the prompts as they were before the call, so these steps carry them over.
  proof {
    spec is_prompting = @reached_prompt() is not none
    prove is_prompting == (old self).is_prompting_at(now)
    prove (old self).is_unconfirmed(input, now)
      == (role is :presence and input is not :confirm and is_prompting)
    prove every at in 0..@rungs.size {
      @covers_prompt(at, now) == (old self).covers_prompt(at, now)
    }

    prove @has_warning_over_prompt(now) == (old self).has_warning_over_prompt(now)
  }

  // Under a prompt, other signs of presence only wake, but that includes the warnings after it.
  if role is :presence and input is not :confirm and @reached_prompt() is some(prompt) {
    role = :wake_only
    @wake_warnings_after(prompt)
  }

  prove role == (old self).counts_as(input, now)
  @restart_stages(role)
  Outcome { should_deliver, counted_as: role, status: @status() }
}

// Takes the times when someone was present in the session's other windows. Each counts from when it
// happened, or from now if that's in the future, so reports can be late, repeated or out of order.
// A window that has been asleep should pass all that are waiting in one call, before any other call
// finds that its session ran out.
pub fn Ladder.sibling_activity(edit self, times: [Moment], now: Moment) -> Status<Name> {
  claim @has_status_at(result, now)
  claim @put_off_only_by(times, old self, now)
  claim every time in times {
    if (old self).is_news(time, now) and not (old self).is_over_at(min(time, now)) {
      @counts_from(min(time, now))
    }
  }

  claim every time: Moment {
    if (old self).was_early(time) or (time > now and times.has(time)) {
      @was_early(time) or now - time > @plan.longest_wait()
    } else {
      not @was_early(time)
    }
  }

  claim @heard.latest == (old self).heard.latest or not @has_heard_on_time_after(now)

  // Activity from after the session ran out doesn't bring it back.
  spec is_too_late = (old self).is_over_at(now)
    and every time in times { (old self).is_over_at(time) }
  claim if is_too_late { result.has_ended() }

  had_ended = @has_ended()
  @advance(now)
  news = @heard.hear(times, now)
  @heard.forget_older_than(@plan.longest_wait(), now)
  if had_ended { return @status() }
  for at, time in news {
    invariant @put_off_only_by(times, old self, now)
    invariant @remembers_asking(old self)
    invariant if is_too_late {
      (@limit_left is some(left) and left <= 0s)
        or @last_timer_at(now) == (old self).last_timer_at(now)
    }

    invariant every done in news[..at] {
      if not (old self).is_over_at(min(done, now)) { @counts_from(min(done, now)) }
    }

    @count_sibling(max(now - time, 0s))
  }

  @status()
}

// Blocks some stages until the hold is removed, and lets the others come on time. It replaces any
// hold of the same name, and lets that one's other stages go as `remove_hold` does. Blocking the
// ending doesn't block the limit.
pub fn Ladder.add_hold(edit self, hold: Str, blocks: [Name], now: Moment) -> Status<Name>
    fails UnknownStage {
  claim fails == any name in blocks {
    every rung in old @rungs { rung.stage.name != name }
  }

  claim if fails {
    identical(self, old self)
  } else {
    @caught_up(old self, now, (_, was) => {
      (old self).would_be_due_and_unheld(was, now, hold, blocks)
    })
  }

  claim if succeeds and not @has_ended() { @blocks_exactly(hold, blocks) }
  claim if succeeds and @has_ended() { @has_only_aged(old self) }
  claim if succeeds {
    @differs_only_by_hold(old self, hold, now) and @has_status_at(result, now)
  }

  for index, name in blocks {
    if not @rungs.any(rung => rung.stage.name == name) { fail UnknownStage { index } }
  }

  @set_hold(hold, blocks, now)
}

// The stages that the hold blocked begin their waits again, except that a warning or a prompt keeps
// its time if there's an ending that wasn't held. Freeing the ending brings the first warning or
// prompt forward if it would otherwise leave too little time to answer. Only time passes if there's
// no such hold, or the session has ended.
pub fn Ladder.remove_hold(edit self, hold: Str, now: Moment) -> Status<Name> {
  claim if @has_ended() { @has_only_aged(old self) } else { @blocks_exactly(hold, []) }
  claim @caught_up(old self, now, (_, was) => {
    (old self).would_be_due_and_unheld(was, now, hold, [])
  })

  claim @differs_only_by_hold(old self, hold, now) and @has_status_at(result, now)

  @set_hold(hold, [], now)
}

// Takes a notice away for the rest of the session, and the dark stages begin their waits again.
// Only time passes if that notice isn't showing, or is one that stays.
pub fn Ladder.dismiss(edit self, notice: Name, now: Moment) -> Status<Name> fails UnknownNotice {
  spec is_dismissed = (old self).can_dismiss(notice, now)
  spec passed = (old self).time_until(now)

  claim fails == every known in old @plan.notices { known.name != notice }
  claim if fails { identical(self, old self) } else { @has_status_at(result, now) }
  claim if succeeds {
    @has_notice_after(0s) == ((old self).has_notice_after(passed) and not is_dismissed)
      and @caught_up(old self, now, (_, was) => {
        is_due_and_unheld(was, passed) and not (is_dismissed and was.stage.kind is :dark)
      })
  }

  claim if succeeds and not is_dismissed { @has_only_aged(old self) }
  claim if succeeds and is_dismissed {
    result.notice is none
      and @notices_gone > old @notices_gone
      and @plan.notices[@notices_gone - 1].name == notice
      and @restarted_only_the_dark(old self, now)
  }

  at = @plan.notices.find_where(known => known.name == notice) else fail UnknownNotice {}
  @advance(now)
  is_showing = not @has_ended() and @shown_notice()?.name == notice
  if is_showing and not @plan.notices[at].stays {
    @notices_gone = at + 1
    for edit rung in @rungs {
      if rung.stage.kind is :dark { rung.restart() }
    }
  }

  @status()
}

// Makes a quiet or dark stage due at once, as for a "screen off" button. The other stages keep
// their times, and a hold or a notice still keeps this one back. Only time passes if it's due
// already, or the session has ended.
pub fn Ladder.ask_for(edit self, stage: Name, now: Moment) -> Status<Name> fails NotQuietOrDark {
  claim succeeds
    == any known in old @plan.stages { known.name == stage and known.kind is :quiet | :dark }

  claim if fails { identical(self, old self) } else { @has_status_at(result, now) }
  claim if succeeds { @brought_only(stage, old self, now) }
  claim if succeeds {
    @caught_up(old self, now, (_, was) => {
      is_due_and_unheld(was, (old self).time_until(now))
        or (was.stage.name == stage and was.holds.is_empty())
    })
  }

  claim if succeeds and not (any was in old @rungs { (old self).brings(stage, was, now) }) {
    @has_only_aged(old self)
  }

  at = @rungs.find_where(rung => rung.stage.name == stage and rung.stage.kind is :quiet | :dark)
    else fail NotQuietOrDark {}
  @advance(now)
  if not @has_ended() { @rungs[at].ask_for() }
  @status()
}

// Begins a new session with the same plan, and no holds, dismissals, longer waits or stages asked
// for. Unlike a new Ladder, it remembers the buttons, the pointer and the reports. So it swallows
// the release of a press that was swallowed, such as the one that asked for this session.
pub fn Ladder.new_session(edit self, now: Moment) -> Status<Name> {
  claim @is_fresh(now, now, now) and @has_status_at(result, now)
  claim result.stage == @plan.awake and not result.has_ended()

  @advance(now)
  @rungs = @plan.stages.map(stage => Rung.new(stage))
  @limit_left = @plan.limit
  @notices_gone = 0
  @status()
}

// The status as of the latest call.
pub fn Ladder.status(self) -> Status<Name> {
  claim result.end == @end() and result.has_ended() == @has_ended()
  claim if @has_ended() { result.stage == @last_name() } else { @will_show(result.stage, 0s) }
  claim if @has_ended() { result.next is none } else { @foretells(result) }
  claim result.notice?.name == @notice_after(0s) and @foretells_notice(result)
  claim if result.notice is some(notice) { notice.remaining == @limit_left }

  end = @end()
  if @has_ended() { return Status { stage: @last_name(), next: none, end } }

  notice = @shown_notice()
  (stage, next_stage) = @stage_and_next(notice)
  Status { stage, next: @next_change(next_stage, end), end, notice }
}
