// Takes an interface through stages such as hiding its controls, dimming, warning and ending the
// session, while nobody seems to be there.
//
// A Ladder reads no clock and starts no timer. Each call takes the time, and returns what to show.

pub module

must only panic explicitly

import ./gate { Gate }
import ./input as inputs
import ./plan { restarts }
import ./pointer { Pointer }
import ./reports { Reports }
import ./rung { Rung }

part terms, lemmas

pub type Plan<Name: Owned> = plan.Plan<Name>
pub type Stage<Name: Owned> = plan.Stage<Name>
pub type Notice<Name: Owned> = plan.Notice<Name>
pub type Kind = plan.Kind
pub type Patience = plan.Patience
pub type PlanError = plan.PlanError
pub type Input = inputs.Input
pub type Role = inputs.Role
pub type Roles = inputs.Roles
pub type Point = pointer.Point
pub type Jitter = pointer.Jitter

pub data Status<Name: Owned> {
  // The stage to show, which is the last one in the plan that has been reached.
  stage: Name,
  // The next change of stage or notice if nothing happens. There's no need to call `tick` before
  // then.
  next: Countdown<Name>?,
  // When the session ends if nothing happens, or none if it wouldn't.
  end: End?,
  // The notice to show beside the stage.
  notice: ShownNotice<Name>? = none,
}

// `remaining` is the time until the limit, though idleness may end the session sooner.
pub data ShownNotice<Name: Owned> { name: Name, remaining: Duration }

// The stage and the notice that will show then. Either may be the present one.
pub data Countdown<Name: Owned> { stage: Name, remaining: Duration, notice: Name? = none }

// Once the session has ended, `remaining` stays at 0s.
pub data End { cause: Cause, remaining: Duration }
pub type Cause = idle | limit

pub fn Status.has_ended(self) -> Bool { @end is some(end) and end.remaining == 0s }

// What became of one input. If it counted as `:presence`, send its time to the sibling windows.
pub data Outcome<Name: Owned> { should_deliver: Bool, counted_as: Role, status: Status<Name> }

// `blocks[index]` isn't the name of one of the plan's stages.
pub data UnknownStage { index: Int }

pub UnknownStage is Shown {
  fn text(self) -> Text { "blocks[{@index}] isn't one of the plan's stages" }
}

// The name isn't that of one of the plan's notices.
pub data UnknownNotice {}

pub UnknownNotice is Shown {
  fn text(self) -> Text { "that isn't one of the plan's notices" }
}

// The name isn't that of one of the plan's quiet or dark stages.
pub data NotQuietOrDark {}

pub NotQuietOrDark is Shown {
  fn text(self) -> Text { "that isn't one of the plan's quiet or dark stages" }
}

pub type Ladder<Name: Owned + Copy + Equal> {
  plan: Plan<Name>,
  rungs: List<Rung<Name>>,
  // The time of the latest call, which every countdown here is measured from.
  clock: Moment,
  limit_left: Duration?,
  // How many notices a dismissal has done away with: the dismissed one, and all before it.
  notices_gone: Size = 0,
  wake_guard_left: Duration = 0s,
  gate: Gate = Gate.new(),
  pointer: Pointer = Pointer.new(),
  heard: Reports = Reports.new(),
}
  claim @plan.is_valid()
  claim (@limit_left is none) == (@plan.limit is none)
  claim @wake_guard_left <= @plan.wake_guard
  claim @pointer.settle_left <= @plan.jitter.settle

  // The timers are for the stages that the developer gave.
  claim @rungs.size == @plan.stages.size
    and every i, rung in @rungs { rung.stage == @plan.stages[i] }

  // Only a notice that has come due, and doesn't stay, is ever dismissed.
  claim if @notices_gone > 0 {
    @is_notice_due(@notices_gone - 1, 0s) and not @plan.notices[@notices_gone - 1].stays
  }

  // However the waits grow and shrink, no later stage overtakes a warning and hides it.
  claim every i, rung in @rungs {
    if rung.stage.kind is :warning | :prompt {
      every later in @rungs[i + 1..] { rung.factor <= later.factor and keeps_its_lead(rung, later) }
    }
  }

  // Nothing puts the first warning off until it's too late to answer.
  claim @warns_in_time()

  claim every method { identical(@plan, (old self).plan) }

  // Only time changes what's left of the limit, and nothing undoes an ending.
  claim every pub method except [new_session] {
    @limit_left == less((old self).limit_left, (old self).time_until(@clock))
      and if (old self).has_ended() { @has_ended() }
  }

  // No input, report or hold hides a notice, or brings one back.
  claim every pub method except [dismiss, new_session] { @notices_gone == (old self).notices_gone }

  // A stage counts as asked for just until its wait starts again.
  claim every pub method except [ask_for] { @remembers_asking(old self) }

  // Only input moves the pointer.
  claim every pub method except [input] {
    @pointer.has_only_aged((old self).pointer, (old self).time_until(@clock))
  }

  // Only a closed screen starts the wake guard.
  claim every pub method { @guard_ran_down(old self) }

// Starts a session, with someone present. A window that joins a session passes the times when that
// `started` and was `last_active`, or else opening a window would be a way around the limit and the
// idle ending. Every stage then counts its usual wait from the last activity, so the window may
// begin dark, warned or ended.
pub fn Ladder.new(
  take plan: Plan<Name>,
  now: Moment,
  started: Moment? = none,
  last_active: Moment? = none,
) -> Ladder<Name> fails PlanError {
  spec began = started else last_active else now

  claim succeeds == (old plan).is_valid()
  claim if succeeds { not result.is_guarded_at(now) }
  claim if succeeds {
    identical(result.plan, old plan)
      and result.is_fresh(began, max(last_active else now, began), now)
  }

  claim if succeeds and (old plan).limit is some(limit) { result.ends_by(began, limit) }

  plan.check()
  age = max(now - (started else last_active else now), 0s)
  idle = min(max(now - (last_active else now), 0s), age)
  Ladder {
    rungs: plan.stages.map(stage => Rung.new(stage, idle)),
    clock: now,
    limit_left: plan.limit.map(limit => limit - age),
    plan,
  }
}

// Lets time pass. It doesn't matter how often this is called.
pub fn Ladder.tick(edit self, now: Moment) -> Status<Name> {
  claim @reports(result, now) and @has_only_aged(old self)
  claim (old self).shows_after(result.stage, (old self).time_until(now))

  @advance(now)
  @status()
}

// Takes one input. The time up to `now` passes first, so an input that comes too late finds the
// session already over.
pub fn Ladder.input(edit self, input: Input, now: Moment) -> Outcome<Name> {
  spec is_unconfirmed = (old self).is_unconfirmed(input, now)

  claim result.should_deliver == (old self).delivers(input, now)
  claim @reports(result.status, now)
  claim @caught_up(old self, now, result.counted_as, is_unconfirmed)
  claim if input is :press(button) {
    @owes_release(button) == (result.should_deliver or (old self).owes_release(button))
      and @swallows_release(button) == not @owes_release(button)
  }

  claim if input is :release(button) { not @owes_release(button) }
  claim every button: Text {
    input.is_press_or_release_of(button)
      or (@swallows_release(button) == (old self).swallows_release(button)
        and @owes_release(button) == (old self).owes_release(button))
  }

  claim @followed_pointer(input, old self, now)
  claim result.counted_as == (old self).counts_as(input, now)
  claim @restarted_only_by(result.counted_as, old self, now, is_unconfirmed)
  claim @learned_from(result.counted_as, old self, now, is_unconfirmed)
  claim if result.counted_as is :presence { has_earned_waits(@rungs, @plan.patience) }
  claim if result.counted_as is not :presence {
    @idle_left() == less((old self).idle_left(), (old self).time_until(now))
  }

  // If no tick came in time, the screen still shows what the last call said, so that counts too.
  was_closed = @is_closed()
  @advance(now)
  is_usable = not was_closed and not @is_closed() and @wake_guard_left <= 0s
  should_deliver = @gate.admit(input, is_usable)

  is_jitter = input is :move(point) and not @pointer.move_to(point, @plan.jitter)
  var role = if is_jitter or @has_ended() { Role.ignored } else { @plan.roles.of(input) }
  if role is :presence and input is not :confirm and @reached_prompt() is some(prompt) {
    role = :wake_only
    @uncover(prompt)
  }

  @restart_stages(role)
  Outcome { should_deliver, counted_as: role, status: @status() }
}

fn Ladder.restart_stages(edit self, role: Role) {
  claim if role is not :presence { @idle_left() == (old self).idle_left() }
  claim @restarted_only_by(role, old self, @clock, is_unconfirmed: false)
  claim @learned_from(role, old self, @clock, is_unconfirmed: false)
  claim if role is :presence { has_earned_waits(@rungs, @plan.patience) }

  has_notice = @has_notice()

  // A stage stretches at least as much as those before it, even those that this input leaves alone,
  // so that they stay in order.
  var factor = 1
  for at, edit rung in @rungs {
    invariant every i in 0..at {
      @rungs[i].factor <= factor
        and if wakes(role, @rungs[i].stage.kind) {
          has_learned(@rungs[i], (old @rungs)[i], @rungs[i].wait, 0s, has_notice, @plan.patience)
            and @rungs[i].factor >= @rungs[i].earned_factor(@plan.patience)
        } else {
          @rungs[i].has_only_aged((old @rungs)[i], 0s)
        }
    }

    // The first warning and the ending restart together, so the warning stays ahead.
    invariant every i in 0..at {
      @rungs[i].left
        == if wakes(role, @rungs[i].stage.kind) {
          max((old @rungs)[i].left, @rungs[i].wait)
        } else {
          (old @rungs)[i].left
        }
    }

    invariant every later in 0..at {
      if wakes(role, @rungs[later].stage.kind) {
        every i in 0..later { @rungs[i].factor <= @rungs[later].factor }
      }
    }

    if restarts(role, rung.stage.kind) {
      rung.note_input(@plan.patience, has_notice)
      rung.stretch(max(factor, rung.earned_factor(@plan.patience)))
      rung.restart()
    }

    // A warning that was woken under a prompt has earned more than it's stretched by so far.
    factor = max(factor, max(rung.factor, rung.lasting_factor(@plan.patience, has_notice)))
  }

  prove every later in 0..@rungs.size {
    every i in 0..later {
      if @rungs[i].factor <= @rungs[later].factor { keeps_its_lead(@rungs[i], @rungs[later]) }
    }
  } by {
    a_longer_stage_stays_longer(@rungs[i], @rungs[later])
  }
}

fn Ladder.reached_prompt(self) -> Size? {
  @rungs.find_where(rung => rung.stage.kind is :prompt and rung.is_reached(@has_notice()))
}

// A later warning would hide a prompt's buttons, so someone who has yet to confirm still puts it
// off, and that's a wake of it. A longer wait goes only into its countdown until there's presence.
// Stretching it now would take it past the ending's wait, and stretching that would let an old
// report put off the end.
fn Ladder.uncover(edit self, prompt: Size) {
  proved require @reached_prompt() == prompt

  claim @restarted_only_by(:ignored, old self, @clock, is_unconfirmed: true)
  claim @learned_from(:ignored, old self, @clock, is_unconfirmed: true)

  has_notice = @has_notice()
  if @rungs[prompt..].any(rung => rung.stage.kind is :warning and rung.is_reached(has_notice)) {
    drop_lost_waits(edit @rungs, @plan.patience, has_notice)
    prove every later in 0..@rungs.size {
      every i in 0..later {
        if @rungs[i].factor <= @rungs[later].factor { keeps_its_lead(@rungs[i], @rungs[later]) }
      }
    } by {
      a_longer_stage_stays_longer(@rungs[i], @rungs[later])
    }
  }

  spec dropped = @rungs
  var factor = 1
  for at, edit rung in @rungs {
    invariant factor == 1 or any i in 0..at {
      @rungs[i].stage.kind is :warning and @rungs[i].earned_factor(@plan.patience) == factor
    }

    invariant every i in 0..at {
      if i > prompt and @rungs[i].stage.kind is :warning {
        has_learned(@rungs[i], dropped[i], @rungs[i].left, 0s, has_notice, @plan.patience)
      } else {
        @rungs[i].has_only_aged(dropped[i], 0s)
      }
    }

    invariant every i in 0..at {
      if i > prompt and @rungs[i].stage.kind is :warning {
        is_put_off(@rungs, i, dropped[i], 0s, @plan.patience)
      }
    }

    if at > prompt and rung.stage.kind is :warning {
      rung.note_input(@plan.patience, has_notice)
      factor = max(factor, rung.earned_factor(@plan.patience))
      rung.put_off(factor)
      prove has_learned(rung, dropped[at], rung.left, 0s, has_notice, @plan.patience)
    }
  }
}

// Shortens each wait that confirming is bound to shorten, and moves no timer. No activity brings a
// stage sooner, so a warning that restarted with such a wait would come late the next time.
fn drop_lost_waits<Name: Owned>(edit rungs: [Rung<Name>], patience: Patience, has_notice: Bool) {
  proved require every rung in rungs { 0s < rung.stage.after <= rung.stage.longest_wait() }

  claim every i, was in old rungs { rungs[i].has_run_on(was, 0s) and rungs[i].stage == was.stage }
  claim every later in 0..rungs.size {
    every i in 0..later {
      if (old rungs)[i].factor <= (old rungs)[later].factor {
        rungs[i].factor <= rungs[later].factor
      }
    }
  }

  var factor = 1
  for at, edit rung in rungs {
    invariant every i in 0..at { rungs[i].factor <= min(factor, (old rungs)[i].factor) }

    factor = max(factor, rung.lasting_factor(patience, has_notice))
    rung.stretch(min(rung.factor, factor))
  }
}

// Takes the times when someone was present in the session's other windows. Each counts from when it
// happened, so reports can be late, repeated or out of order. A window that has been asleep should
// pass all that are waiting in one call, before any other call finds that its session ran out.
pub fn Ladder.sibling_activity(edit self, times: [Moment], now: Moment) -> Status<Name> {
  claim @reports(result, now)
  claim @put_off_only_by(times, old self, now)
  claim every time in times {
    if (old self).is_news(time, now) and not (old self).is_over_at(min(time, now)) {
      @counts_from(min(time, now))
    }
  }

  claim every time: Moment {
    if (old self).was_early(time) or (time > now and times.has(time)) {
      @was_early(time) or now - time > @plan.longest_wait()
    } else {
      not @was_early(time)
    }
  }

  claim @heard.latest == (old self).heard.latest or not @has_heard_on_time_after(now)

  // Activity from after the session ran out doesn't bring it back.
  spec is_too_late = (old self).is_over_at(now)
    and every time in times { (old self).is_over_at(time) }
  claim if is_too_late { result.has_ended() }

  had_ended = @has_ended()
  @advance(now)
  news = @heard.hear(times, now)
  @heard.forget_older_than(@plan.longest_wait(), now)
  if had_ended { return @status() }
  for at, time in news {
    invariant @put_off_only_by(times, old self, now)
    invariant @remembers_asking(old self)
    invariant if is_too_late {
      (@limit_left is some(left) and left <= 0s)
        or @last_timer_at(now) == (old self).last_timer_at(now)
    }

    invariant every done in news[..at] {
      if not (old self).is_over_at(min(done, now)) { @counts_from(min(done, now)) }
    }

    @count_sibling(max(now - time, 0s))
  }

  @status()
}

fn Ladder.count_sibling(edit self, ago: Duration) {
  require ago >= 0s

  spec is_late = (old self).idle_left() is some(left) and left + ago <= 0s
  claim @rungs.size == (old @rungs).size and every i, was in old @rungs {
    is_ignored = is_late or was.stage.is_local or was_asked_for_within(was, ago)
    @rungs[i].left == if is_ignored { was.left } else { max(was.left, was.wait - ago) }
      and @rungs[i].was_asked_for == (was.was_asked_for and is_ignored)
      and @rungs[i].wait == was.wait
      and @rungs[i].quick_wakes == was.quick_wakes
      and identical(@rungs[i].holds, was.holds)
  }

  came_too_late = @idle_left() is some(left) and left + ago <= 0s
  if came_too_late { return }
  for edit rung in @rungs { rung.note_sibling(ago) }
}

// Blocks some stages until the hold is removed, and lets the others come on time. It replaces any
// hold of the same name. Blocking the ending doesn't block the limit.
pub fn Ladder.add_hold(edit self, hold: Str, blocks: [Name], now: Moment) -> Status<Name>
    fails UnknownStage {
  claim fails == any name in blocks {
    every rung in old @rungs { rung.stage.name != name }
  }

  claim if fails {
    identical(self, old self)
  } else {
    @caught_up_with_hold(old self, now, hold, blocks)
  }

  claim if succeeds and not @has_ended() { @blocks_exactly(hold, blocks) }
  claim if succeeds and @has_ended() { @has_only_aged(old self) }
  claim if succeeds {
    @differs_only_by_hold(old self, hold, now) and @reports(result, now)
  }

  for index, name in blocks {
    if not @rungs.any(rung => rung.stage.name == name) { fail UnknownStage { index } }
  }

  @set_hold(hold, blocks, now)
}

// The stages that the hold blocked begin their waits again, except that a warning or a prompt keeps
// its time if there's an ending that wasn't held. Nothing happens if there's no such hold.
pub fn Ladder.remove_hold(edit self, hold: Str, now: Moment) -> Status<Name> {
  claim if @has_ended() { @has_only_aged(old self) } else { @blocks_exactly(hold, []) }
  claim @caught_up_with_hold(old self, now, hold, [])
  claim @differs_only_by_hold(old self, hold, now) and @reports(result, now)

  @set_hold(hold, [], now)
}

fn Ladder.set_hold(edit self, hold: Str, blocks: [Name], now: Moment) -> Status<Name> {
  claim if @has_ended() { @has_only_aged(old self) } else { @blocks_exactly(hold, blocks) }
  claim @caught_up_with_hold(old self, now, hold, blocks)
  claim @clock == now and @limit_left == less((old self).limit_left, (old self).time_until(now))
  claim @differs_only_by_hold(old self, hold, now) and @reports(result, now)
  claim @guard_ran_down(old self) and @notices_gone == old @notices_gone
  claim @remembers_asking(old self)
  claim @pointer.has_only_aged((old self).pointer, (old self).time_until(now))

  @advance(now)
  if @has_ended() { return @status() }
  is_ending_coming = @idle_left() is not none
  spec aged = self
  for at, edit rung in @rungs {
    invariant every i in 0..at {
      is_due(@rungs[i], 0s) == aged.is_due_with_hold(aged.rungs[i], now, hold, blocks)
    }

    invariant every i in 0..at {
      @rungs[i].left == aged.left_with_hold(aged.rungs[i], @rungs[i], now, hold)
    }

    invariant every i in 0..at { is_still_asked_for(@rungs[i], aged.rungs[i], 0s) }
    invariant every i in 0..at { has_same_other_holds(@rungs[i], aged.rungs[i], hold) }
    invariant every done in @rungs[..at] { done.holds.has(hold) == blocks.has(done.stage.name) }

    if blocks.has(rung.stage.name) {
      rung.add_hold(hold)
    } else {
      rung.remove_hold(hold, is_ending_coming)
    }
  }

  spec held = @rungs
  if not is_ending_coming { keep_warning_ahead(edit @rungs) }
  prove every i, rung in @rungs { is_due(rung, 0s) == is_due(held[i], 0s) }
  prove every i, rung in @rungs { is_still_asked_for(rung, aged.rungs[i], 0s) }
  prove @remembers_asking(old self)
  prove every i, was in old @rungs {
    aged.is_due_with_hold(aged.rungs[i], now, hold, blocks)
      == (old self).is_due_with_hold(was, now, hold, blocks)
  }

  prove every i, was in old @rungs {
    held[i].left == (old self).left_with_hold(was, @rungs[i], now, hold)
  }

  prove every i, rung in @rungs { rung.left == @in_time(i, held[i].left, old self) }
  @status()
}

// The waits can shrink while the ending is held. Once it's freed, it might then leave too little
// time to answer a warning that's still counting down a longer one.
fn keep_warning_ahead<Name: Owned>(edit rungs: [Rung<Name>]) {
  first = rungs.find_where(rung => rung.stage.kind is :warning | :prompt) else return
  last = rungs[rungs.size - 1]
  is_too_close = last.left - rungs[first].left < last.wait - rungs[first].wait
  if last.stage.kind is :ending and not last.is_held() and is_too_close { rungs[first].shorten() }
}

// Takes a notice away for the rest of the session, and the dark stages begin their waits again.
// Only time passes if that notice isn't showing, or is one that stays.
pub fn Ladder.dismiss(edit self, notice: Name, now: Moment) -> Status<Name> fails UnknownNotice {
  spec is_dismissed = (old self).can_dismiss(notice, now)

  claim fails == every known in old @plan.notices { known.name != notice }
  claim if fails { identical(self, old self) } else { @reports(result, now) }
  claim if succeeds { @caught_up_with_dismissal(old self, now, is_dismissed) }
  claim if succeeds and not is_dismissed { @has_only_aged(old self) }
  claim if succeeds and is_dismissed {
    result.notice is none
      and @notices_gone > old @notices_gone
      and @plan.notices[@notices_gone - 1].name == notice
      and @restarted_only_the_dark(old self, now)
  }

  at = @plan.notices.find_where(known => known.name == notice) else fail UnknownNotice {}
  @advance(now)
  is_showing = not @has_ended() and @shown_notice()?.name == notice
  if is_showing and not @plan.notices[at].stays {
    @notices_gone = at + 1
    for edit rung in @rungs {
      if rung.stage.kind is :dark { rung.restart() }
    }
  }

  @status()
}

// Makes a quiet or dark stage due at once, as for a "screen off" button. The other stages keep
// their times, and a hold or a notice still keeps this one back. Only time passes if it's due
// already, or the session has ended.
pub fn Ladder.ask_for(edit self, stage: Name, now: Moment) -> Status<Name> fails NotQuietOrDark {
  claim succeeds
    == any known in old @plan.stages { known.name == stage and known.kind is :quiet | :dark }

  claim if fails { identical(self, old self) } else { @reports(result, now) }
  claim if succeeds { @brought_only(stage, old self, now) }
  claim if succeeds { @caught_up_with_asking(old self, now, stage) }
  claim if succeeds and not (any was in old @rungs { (old self).brings(stage, was, now) }) {
    @has_only_aged(old self)
  }

  at = @rungs.find_where(rung => rung.stage.name == stage and rung.stage.kind is :quiet | :dark)
    else fail NotQuietOrDark {}
  @advance(now)
  if not @has_ended() { @rungs[at].ask_for() }
  @status()
}

// Begins a new session with the same plan, and no holds or dismissals. Unlike a new Ladder, it
// still swallows the release of a press that was swallowed, such as the one that asked for this
// session.
pub fn Ladder.new_session(edit self, now: Moment) -> Status<Name> {
  claim @is_fresh(now, now, now) and @reports(result, now)
  claim result.stage == @plan.awake and not result.has_ended()

  @advance(now)
  @rungs = @plan.stages.map(stage => Rung.new(stage))
  @limit_left = @plan.limit
  @notices_gone = 0
  @status()
}

// The status as of the latest call.
pub fn Ladder.status(self) -> Status<Name> {
  claim result.end == @end() and result.has_ended() == @has_ended()
  claim if @has_ended() { result.stage == @last_name() } else { @will_show(result.stage, 0s) }
  claim if @has_ended() { result.next is none } else { @foretells(result) }
  claim result.notice?.name == @notice_after(0s) and @foretells_notice(result)
  claim if result.notice is some(notice) { notice.remaining == @limit_left }

  end = @end()
  if @has_ended() { return Status { stage: @last_name(), next: none, end } }

  notice = @shown_notice()
  has_notice = notice is not none
  var stage = @plan.awake, next: Countdown<Name>? = none
  for at, rung in @rungs {
    invariant is_next_due(@rungs[..at], @plan.awake, stage, next, has_notice)
    invariant if next is some(first) { first.notice == notice?.name }

    if rung.is_reached(has_notice) {
      stage = rung.stage.name
      next = none
    } else if not rung.is_kept_back(has_notice) {
      next = sooner(next, Countdown {
        stage: rung.stage.name,
        remaining: rung.left,
        notice: notice?.name,
      })
    }
  }

  if @next_notice() is some(coming) { next = sooner(next, coming) }
  if end is some(coming) {
    next = sooner(next, Countdown { stage: @last_name(), remaining: coming.remaining })
  }

  Status { stage, next, end, notice }
}

fn Ladder.shown_notice(self) -> ShownNotice<Name>? {
  if not @has_notice() { return none }
  ShownNotice { name: @plan.notices[@notices_due() - 1].name, remaining: try @limit_left }
}

// Whether a notice is showing, unless the session has ended.
fn Ladder.has_notice(self) -> Bool {
  notice = @plan.notices.get(@notices_gone) else return false
  @limit_left is some(left) and left <= notice.before
}

// What will show when the next notice comes due, if the session lasts that long.
fn Ladder.next_notice(self) -> Countdown<Name>? {
  notice = try @plan.notices.get(@notices_due())
  remaining = (try @limit_left) - notice.before
  last_due =
    @rungs.last_where(rung => rung.left <= remaining and not rung.is_kept_back(has_notice: true))
  Countdown { stage: last_due?.stage.name else @plan.awake, remaining, notice: notice.name }
}

// Notices have no timers. They go by what's left of the limit, so that only time can move them.
fn Ladder.notices_due(self) -> Size {
  left = @limit_left else return 0
  @plan.notices.find_where(notice => notice.before < left) else @plan.notices.size
}

// In a tie, the later one says what will be shown.
fn sooner<Name: Owned + Copy>(
  earlier: Countdown<Name>?,
  later: Countdown<Name>,
) -> Countdown<Name> {
  if earlier is some(first) and first.remaining < later.remaining { first } else { later }
}

fn Ladder.last_name(self) -> Name {
  require @rungs.size > 0

  @rungs[@rungs.size - 1].stage.name
}

fn Ladder.end(self) -> End? {
  idle_left = @idle_left()
  if @limit_left is some(left) and left <= (idle_left else left) {
    return End { cause: :limit, remaining: max(left, 0s) }
  }

  End { cause: :idle, remaining: max(try idle_left, 0s) }
}

// The time until the session ends for lack of activity, if it can.
fn Ladder.idle_left(self) -> Duration? {
  last = try @rungs.last()
  if last.stage.kind is :ending and not last.is_held() { last.left } else { none }
}

fn Ladder.has_ended(self) -> Bool {
  claim result == @is_over_at(@clock)

  @end() is some(end) and end.remaining == 0s
}

// Whether the screen is closed to input.
fn Ladder.is_closed(self) -> Bool {
  claim result == @is_closed_at(@clock)

  has_notice = @has_notice()
  @has_ended() or @rungs.last_where(rung => rung.is_reached(has_notice))?.stage.kind == :dark
}

fn Ladder.advance(edit self, now: Moment) {
  claim @clock == now and @has_only_aged(old self)
  claim @is_dark_at(now) == (old self).is_dark_at(now)
  claim @is_over_at(now) == (old self).is_over_at(now)
  claim @guard_ran_down(old self)

  was_closed = @is_closed()

  // If the clock was set back, counting goes on from its new reading. Waiting for it to catch up
  // would extend the session.
  passed = max(now - @clock, 0s)
  @clock = now
  for edit rung in @rungs { rung.pass(passed) }
  @limit_left = @limit_left.map(left => left - passed)
  @pointer.pass(passed)

  // Any call that finds the screen closed may be the one that opens it.
  @wake_guard_left = if was_closed or @is_closed() {
    @plan.wake_guard
  } else {
    @wake_guard_left - passed
  }
}
