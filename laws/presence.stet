// Input that isn't a sign of anyone being there.

part of proved

// Whether the input is one that must never count as presence, going only by the plan.
spec fn can_only_wake(plan: Plan<Int>, input: Input) -> Bool {
  match input {
    :press(_) | :confirm => false
    :repeat(_) | :release(_) => true
    :move(_) => plan.roles.move is not :presence
    :scroll => plan.roles.scroll is not :presence
    :hint => plan.roles.hint is not :presence
  }
}

// Such an input doesn't put off the end here, and isn't reported to the siblings either.
pub fn waking_never_keeps_a_session_open(
  edit ladder: Ladder<Int>,
  input: Input,
  now: Moment,
) -> Bool {
  claim if can_only_wake((old ladder).given_plan(), input) { result }

  var untouched = copy ladder
  outcome = ladder.input(input, now)
  outcome.counted_as is not :presence and outcome.status.end == untouched.tick(now).end
}

// A pointer that has never been further than the radius from here isn't moving, whatever else has
// happened.
pub fn jitter_does_no_more_than_a_tick(
  plan: Plan<Int>,
  opened: Moment,
  calls: [Call],
  here: Point,
  now: Moment,
) -> Bool {
  proved require every call in calls {
    if call.event is :input(:move(point)) { is_within(point, here, plan.jitter.radius) }
  }

  claim if succeeds { result }

  var ladder = Ladder<Int>.new(plan, opened)
  for call in calls {
    invariant if ladder.resting_place() is some(rest) { is_within(rest, here, plan.jitter.radius) }
    invariant if ladder.latest_position() is some(last) {
      is_within(last, here, plan.jitter.radius)
    }

    make(edit ladder, call)
  }

  var untouched = copy ladder
  outcome = ladder.input(:move(here), now)
  ticked = untouched.tick(now)
  prove outcome.counted_as is :ignored
  proof ladder.the_timers_decide_the_status(untouched)
  outcome.counted_as is :ignored and outcome.status == ticked
}

// Whatever it did before, and however often it has reported that same position since.
pub fn a_still_pointer_is_judged_from_where_it_stopped(
  edit ladder: Ladder<Int>,
  stop: Point,
  stopped: Moment,
  calls: [Call],
  next: Point,
  now: Moment,
) -> Outcome<Int> {
  proved require now - stopped >= ladder.given_plan().jitter.settle
  proved require every call in calls {
    if call.event is :input(:move(point)) { point == stop }
  }

  spec plan = (old ladder).given_plan()
  claim (result.counted_as is :ignored)
    == (is_within(stop, next, plan.jitter.radius)
      or plan.roles.move is :ignored
      or result.status.has_ended())

  _ = ladder.input(:move(stop), stopped)
  for call in calls {
    invariant ladder.latest_position() == stop and ladder.origin_at(now) == stop

    make(edit ladder, call)
  }

  ladder.input(:move(next), now)
}

// Nobody is left facing a stage that they can neither dismiss nor answer.
pub fn a_press_clears_every_stage_but_a_prompt(
  edit ladder: Ladder<Int>,
  button: Text,
  now: Moment,
) -> Status<Int> {
  spec plan = (old ladder).given_plan()
  claim result.has_ended()
    or result.stage == plan.awake
    or any stage in plan.stages { stage.name == result.stage and stage.kind is :prompt }

  status = ladder.input(:press(button), now).status
  prove status.has_ended() or ladder.is_awake_or_prompting()
  proof ladder.shows_no_stage_but_a_prompt()
  status
}
