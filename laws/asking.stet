// What asking for a stage does, and what it leaves alone.

part of proved

pub fn asking_never_moves_the_end(edit ladder: Ladder<Int>, stage: Int, now: Moment) -> Bool {
  claim if succeeds { result }

  var untouched = copy ladder
  ladder.ask_for(stage, now).end == untouched.tick(now).end
}

// At any time afterward, the screen shows either that stage or what it would have anyway.
pub fn asking_changes_nothing_else_on_the_screen(
  edit ladder: Ladder<Int>,
  stage: Int,
  now: Moment,
  later: Moment,
) -> Bool {
  claim if succeeds { result }

  var untouched = copy ladder
  _ = ladder.ask_for(stage, now)
  _ = untouched.tick(now)
  shown = ladder.tick(later)
  usual = untouched.tick(later)
  prove ladder.adds_only(stage, untouched)
  proof ladder.one_more_stage_shows_or_is_covered(stage, untouched)
  (shown.stage == stage or shown.stage == usual.stage) and shown.notice == usual.notice
}

// Whether a call neither shows that anyone has come back after `since`, nor lets a stage go.
spec fn leaves_it_alone(ladder: Ladder<Int>, call: Call, since: Moment) -> Bool {
  match call.event {
    :tick | :ask_for(_) => true
    :input(input) => ladder.counts_as(input, call.now) is :ignored
    :siblings(times) => every time in times { time <= since or ladder.was_early(time) }
    :add_hold(_, _) | :remove_hold(_) | :dismiss(_) | :new_session => false
  }
}

// The stage stays due however long it's left, and whatever old reports arrive. The input that then
// wakes it leaves its run of quick wakes as it was.
pub fn waking_a_stage_that_was_asked_for_is_neither_quick_nor_slow(
  edit ladder: Ladder<Int>,
  at: Int,
  stage: Stage<Int>,
  asked: Moment,
  calls: [Call],
  input: Input,
  woken: Moment,
) -> ProofOnly<Bool> {
  proved require ladder.given_plan().stages.get(at) == stage and stage.kind is :quiet | :dark
  proved require ladder.timer_at(at, asked) > 0s and not ladder.is_over_at(asked)
  proved require never_goes_back(asked, calls, woken)

  claim succeeds and result

  spec quick_wakes = ladder.quick_wakes(at)
  _ = ladder.ask_for(stage.name, asked)
  spec var was_left_alone = true
  for i, call in calls {
    invariant asked <= ladder.latest_time() <= (calls.get(i)?.now else woken)
    invariant if was_left_alone {
      ladder.was_asked_for_at(at, asked) and ladder.quick_wakes(at) == quick_wakes
    }

    spec was_left_alone = was_left_alone and leaves_it_alone(ladder, call, asked)
    make(edit ladder, call)
  }

  spec is_due = ladder.timer_at(at, woken) <= 0s
  _ = ladder.input(input, woken)
  proof_only(if was_left_alone { is_due and ladder.quick_wakes(at) == quick_wakes })
}
