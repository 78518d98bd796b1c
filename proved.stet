// Rules that span several calls. Each function makes the real calls, and is only here to be proved.

import ./idleladder { Input, Ladder, Plan, Point, Status }
import ./pointer { is_within }

// Anything that can happen to a ladder, with stages named by numbers.
pub type Event =
  | tick
  | input(Input)
  | siblings(List<Moment>)
  | add_hold(Text, List<Int>)
  | remove_hold(Text)
  | new_session

// The times needn't be in order, since a clock can be set back.
pub data Call { event: Event, now: Moment }

// Returns the call's own status, or none if it was refused.
fn make(edit ladder: Ladder<Int>, call: Call) -> ignorable Status<Int>? {
  claim if result is some(status) {
    status == ladder.status() and ladder.latest_time() == call.now
  } else {
    identical(ladder, old ladder)
  }

  match call.event {
    :tick => ladder.tick(call.now)
    :input(input) => ladder.input(input, call.now).status
    :siblings(times) => ladder.sibling_activity(times, call.now)
    :add_hold(hold, blocks) => ladder.add_hold(hold, blocks, call.now) catch _ { return none }
    :remove_hold(hold) => ladder.remove_hold(hold, call.now)
    :new_session => ladder.new_session(call.now)
  }
}

spec fn is_one_session(calls: [Call]) -> Bool {
  every call in calls { call.event is not :new_session }
}

pub fn nothing_extends_the_limit(
  plan: Plan<Int>,
  started: Moment,
  opened: Moment,
  calls: [Call],
  now: Moment,
) -> Status<Int> {
  proved require is_one_session(calls)

  claim if succeeds and plan.limit is some(limit) and now - started >= limit { result.has_ended() }

  var ladder = Ladder<Int>.new(plan, opened, started)
  for call in calls {
    invariant if plan.limit is some(limit) { ladder.ends_by(started, limit) }

    make(edit ladder, call)
  }

  ladder.tick(now)
}

pub fn nothing_extends_the_limit_of_a_later_session(
  edit ladder: Ladder<Int>,
  started: Moment,
  calls: [Call],
  now: Moment,
) -> Status<Int> {
  proved require is_one_session(calls)

  spec plan = (old ladder).given_plan()
  claim if plan.limit is some(limit) and now - started >= limit { result.has_ended() }

  _ = ladder.new_session(started)
  for call in calls {
    invariant if plan.limit is some(limit) { ladder.ends_by(started, limit) }

    make(edit ladder, call)
  }

  ladder.tick(now)
}

pub fn an_ended_session_stays_ended(edit ladder: Ladder<Int>, calls: [Call]) {
  proved require is_one_session(calls)

  claim if (old ladder).status().has_ended() { ladder.status().has_ended() }

  for call in calls { make(edit ladder, call) }
}

// Follows one button through any history, as the app would see it. If the button is down, its
// release is delivered exactly when a press has been since the last release.
pub fn a_release_follows_its_press(
  plan: Plan<Int>,
  opened: Moment,
  calls: [Call],
  button: Text,
  now: Moment,
) -> Bool {
  claim if succeeds { result }

  var ladder = Ladder<Int>.new(plan, opened), is_down = false, is_down_in_app = false
  for call in calls {
    invariant ladder.owes_release(button) == is_down_in_app
    invariant if is_down { ladder.swallows_release(button) == not is_down_in_app }

    match call.event {
      :input(:press(name)) if name == button => {
        is_down = true
        if ladder.input(:press(button), call.now).should_deliver { is_down_in_app = true }
      }
      :input(:release(name)) if name == button => {
        is_down = false
        if ladder.input(:release(button), call.now).should_deliver { is_down_in_app = false }
      }
      else => make(edit ladder, call)
    }
  }

  is_delivered = ladder.input(:release(button), now).should_deliver
  if is_down { is_delivered == is_down_in_app } else { not is_down_in_app }
}

// Returns whether the press or its release was delivered.
pub fn a_waking_press_is_swallowed_with_its_release(
  edit ladder: Ladder<Int>,
  button: Text,
  pressed: Moment,
  between: [Call],
  released: Moment,
) -> Bool {
  proved require every call in between {
    not (call.event is :input(input) and input.is_press_or_release_of(button))
  }

  // The one exception is a release that an earlier press is still waiting for.
  claim if (old ladder).is_dark_at(pressed) { result == (old ladder).owes_release(button) }

  press = ladder.input(:press(button), pressed)
  spec is_swallowed = ladder.swallows_release(button)
  for call in between {
    invariant ladder.swallows_release(button) == is_swallowed

    make(edit ladder, call)
  }

  ladder.input(:release(button), released).should_deliver or press.should_deliver
}

// Whether the screen can be used, going only by the plan and what the app was told.
spec fn is_lit(plan: Plan<Int>, status: Status<Int>) -> Bool {
  not status.has_ended()
    and every stage in plan.stages { stage.name != status.stage or stage.kind is not :dark }
}

proof fn lit_means_open(ladder: Ladder<Int>) {
  claim is_lit(ladder.given_plan(), ladder.status())
    == not ladder.is_closed_at(ladder.latest_time())
}

// Returns what the screen showed, and whether a press on it was delivered.
pub fn a_press_is_delivered_if_the_screen_is_lit(
  edit ladder: Ladder<Int>,
  button: Text,
  now: Moment,
) -> (Status<Int>, Bool) {
  spec plan = (old ladder).given_plan()
  spec was_lit_in_time =
    is_lit(plan, (old ladder).status()) and now - (old ladder).latest_time() >= plan.wake_guard

  claim if was_lit_in_time and is_lit(plan, result.0) { result.1 }
  claim if not is_lit(plan, result.0) { not result.1 }

  proof lit_means_open(ladder)
  shown = ladder.tick(now)
  proof lit_means_open(ladder)
  (shown, ladder.input(:press(button), now).should_deliver)
}

// However busy a lit screen is, the wake guard runs out on time, and nothing starts it again.
pub fn presses_are_delivered_while_the_screen_stays_lit(
  edit ladder: Ladder<Int>,
  calls: [Call],
  button: Text,
  now: Moment,
) -> ProofOnly<Bool> {
  claim result

  spec var must_deliver = not ladder.is_guarded_at(ladder.latest_time())
    or now - ladder.latest_time() >= ladder.given_plan().wake_guard
  for call in calls {
    invariant if must_deliver { not ladder.is_guarded_at(now) }

    spec must_deliver = must_deliver and stays_lit(ladder, call.now)
    make(edit ladder, call)
  }

  spec must_deliver = must_deliver and stays_lit(ladder, now)
  press = ladder.input(:press(button), now)
  proof_only(if must_deliver { press.should_deliver })
}

spec fn stays_lit(ladder: Ladder<Int>, now: Moment) -> Bool {
  not ladder.is_closed_at(ladder.latest_time()) and not ladder.is_closed_at(now)
}

pub fn a_hold_lasts_until_it_is_removed(
  edit ladder: Ladder<Int>,
  hold: Text,
  blocks: [Int],
  start: Moment,
  calls: [Call],
) {
  proved require is_one_session(calls)
  proved require every call in calls {
    not (call.event is :add_hold(name, _) | :remove_hold(name) and name == hold)
  }

  claim if succeeds {
    ladder.status().has_ended() or ladder.blocks_exactly(hold, blocks)
  }

  _ = ladder.add_hold(hold, blocks, start)
  for call in calls {
    invariant ladder.status().has_ended() or ladder.blocks_exactly(hold, blocks)

    make(edit ladder, call)
  }
}

// Whether the input is one that must never count as presence, going only by the plan.
spec fn can_only_wake(plan: Plan<Int>, input: Input) -> Bool {
  match input {
    :press(_) | :confirm => false
    :repeat(_) | :release(_) => true
    :move(_) => plan.roles.move is not :presence
    :scroll => plan.roles.scroll is not :presence
    :hint => plan.roles.hint is not :presence
  }
}

// Such an input doesn't put off the end here, and isn't reported to the siblings either.
pub fn waking_never_keeps_a_session_open(
  edit ladder: Ladder<Int>,
  input: Input,
  now: Moment,
) -> Bool {
  claim if can_only_wake((old ladder).given_plan(), input) { result }

  var untouched = copy ladder
  outcome = ladder.input(input, now)
  outcome.counted_as is not :presence and outcome.status.end == untouched.tick(now).end
}

// A pointer that has never been further than the radius from here isn't moving, whatever else has
// happened.
pub fn jitter_does_no_more_than_a_tick(
  plan: Plan<Int>,
  opened: Moment,
  calls: [Call],
  here: Point,
  now: Moment,
) -> Bool {
  proved require every call in calls {
    if call.event is :input(:move(point)) { is_within(point, here, plan.jitter.radius) }
  }

  claim if succeeds { result }

  var ladder = Ladder<Int>.new(plan, opened)
  for call in calls {
    invariant identical(ladder.given_plan(), plan)
    invariant if ladder.resting_place() is some(rest) { is_within(rest, here, plan.jitter.radius) }

    make(edit ladder, call)
  }

  var untouched = copy ladder
  outcome = ladder.input(:move(here), now)
  outcome.counted_as is :ignored and outcome.status == untouched.tick(now)
}

fn tick_at_each(edit ladder: Ladder<Int>, ticks: [Moment]) {
  proved require ticks.is_sorted() and every time in ticks { time >= ladder.latest_time() }

  claim ladder.has_only_aged(old ladder)
  claim ladder.latest_time() == (ticks.last() else (old ladder).latest_time())

  for at, time in ticks {
    invariant ladder.has_only_aged(old ladder)
    invariant ladder.latest_time() == (ticks[..at].last() else (old ladder).latest_time())

    _ = ladder.tick(time)
  }
}

spec fn are_in_order(first: Moment, times: [Moment], last: Moment) -> Bool {
  first <= last and times.is_sorted() and every time in times { first <= time <= last }
}

pub fn one_gap_is_like_many_ticks(
  edit asleep: Ladder<Int>,
  edit busy: Ladder<Int>,
  ticks: [Moment],
  now: Moment,
) -> Bool {
  proved require identical(asleep, busy) and are_in_order(busy.latest_time(), ticks, now)

  claim result

  tick_at_each(edit busy, ticks)
  is_same = asleep.tick(now) == busy.tick(now)
  prove busy.has_only_aged(asleep)
  prove busy.has_same_timers(asleep)
  is_same
}

// A sibling's report is left out, since it can save a session until a call has said that it ended.
pub fn a_call_after_a_gap_returns_the_same_stage(
  edit asleep: Ladder<Int>,
  edit busy: Ladder<Int>,
  ticks: [Moment],
  call: Call,
) -> Bool {
  proved require identical(asleep, busy) and are_in_order(busy.latest_time(), ticks, call.now)
  proved require call.event is not :siblings(_)

  claim result

  tick_at_each(edit busy, ticks)
  proof asleep.aging_changes_no_forecast(busy, call.now)
  after_gap = make(edit asleep, call)
  after_ticks = make(edit busy, call)
  prove (after_gap is none) == (after_ticks is none)
  prove if after_gap is not none { asleep.has_same_stages_due(busy, call.now) } by {
    cases call.event
  }

  proof asleep.the_stages_due_decide_the_stage(busy)
  after_gap?.stage == after_ticks?.stage
}
