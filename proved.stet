// Rules that span several calls. Each function makes the real calls, and is only here to be proved.

import ./idleladder { Input, Ladder, Plan, Status }

// Anything that can happen during a session, with stages named by numbers.
pub type Event =
  | tick
  | input(Input)
  | siblings(List<Moment>)
  | add_hold(Text, List<Int>)
  | remove_hold(Text)

// The times needn't be in order, since a clock can be set back.
pub data Call { event: Event, now: Moment }

fn make(edit ladder: Ladder<Int>, call: Call) {
  match call.event {
    :tick => _ = ladder.tick(call.now)
    :input(input) => _ = ladder.input(input, call.now)
    :siblings(times) => _ = ladder.sibling_activity(times, call.now)
    :add_hold(hold, blocks) => _ = ladder.add_hold(hold, blocks, call.now) catch _ { return }
    :remove_hold(hold) => _ = ladder.remove_hold(hold, call.now)
  }
}

pub fn nothing_extends_the_limit(
  plan: Plan<Int>,
  started: Moment,
  opened: Moment,
  calls: [Call],
  now: Moment,
) -> Status<Int> {
  claim if succeeds and plan.limit is some(limit) and now - started >= limit { result.has_ended() }

  var ladder = Ladder<Int>.new(plan, opened, started)
  for call in calls {
    invariant if plan.limit is some(limit) { ladder.ends_by(started, limit) }

    make(edit ladder, call)
  }

  ladder.tick(now)
}

pub fn an_ended_session_stays_ended(edit ladder: Ladder<Int>, calls: [Call]) {
  claim if (old ladder).status().has_ended() { ladder.status().has_ended() }

  for call in calls { make(edit ladder, call) }
}

// Returns whether the press and its release were delivered.
pub fn a_release_follows_its_press(
  edit ladder: Ladder<Int>,
  button: Text,
  pressed: Moment,
  between: [Call],
  released: Moment,
) -> (Bool, Bool) {
  proved require every call in between {
    not (call.event is :input(input) and input.is_press_or_release_of(button))
  }

  claim result.1 == result.0
  claim if (old ladder).is_dark_at(pressed) { not result.0 }

  press = ladder.input(:press(button), pressed)
  for call in between {
    invariant ladder.swallows_release(button) == not press.should_deliver

    make(edit ladder, call)
  }

  (press.should_deliver, ladder.input(:release(button), released).should_deliver)
}

pub fn a_hold_lasts_until_it_is_removed(
  edit ladder: Ladder<Int>,
  hold: Text,
  blocks: [Int],
  start: Moment,
  calls: [Call],
) {
  proved require every call in calls {
    not (call.event is :add_hold(name, _) | :remove_hold(name) and name == hold)
  }

  claim if succeeds {
    ladder.status().has_ended() or ladder.blocks_exactly(hold, blocks)
  }

  _ = ladder.add_hold(hold, blocks, start)
  for call in calls {
    invariant ladder.status().has_ended() or ladder.blocks_exactly(hold, blocks)

    make(edit ladder, call)
  }
}
