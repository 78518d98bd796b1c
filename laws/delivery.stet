// Which presses and releases reach the app.

part of proved

// Follows one button through any history, as the app would see it. If the button is down, its
// release is delivered exactly when a press has been since the last release.
pub fn a_release_follows_its_press(
  plan: Plan<Int>,
  opened: Moment,
  calls: [Call],
  button: Text,
  now: Moment,
) -> Bool {
  claim if succeeds { result }

  var ladder = Ladder<Int>.new(plan, opened), is_down = false, is_down_in_app = false
  for call in calls {
    invariant ladder.owes_release(button) == is_down_in_app
    invariant if is_down { ladder.swallows_release(button) == not is_down_in_app }

    match call.event {
      :input(:press(name)) if name == button => {
        is_down = true
        if ladder.input(:press(button), call.now).should_deliver { is_down_in_app = true }
      }
      :input(:release(name)) if name == button => {
        is_down = false
        if ladder.input(:release(button), call.now).should_deliver { is_down_in_app = false }
      }
      else => make(edit ladder, call)
    }
  }

  is_delivered = ladder.input(:release(button), now).should_deliver
  if is_down { is_delivered == is_down_in_app } else { not is_down_in_app }
}

// Returns whether the press or its release was delivered.
pub fn a_waking_press_is_swallowed_with_its_release(
  edit ladder: Ladder<Int>,
  button: Text,
  pressed: Moment,
  between: [Call],
  released: Moment,
) -> Bool {
  proved require every call in between {
    not (call.event is :input(input) and input.is_press_or_release_of(button))
  }

  // The one exception is a release that an earlier press is still waiting for.
  claim if (old ladder).is_dark_at(pressed) { result == (old ladder).owes_release(button) }

  press = ladder.input(:press(button), pressed)
  spec is_swallowed = ladder.swallows_release(button)
  for call in between {
    invariant ladder.swallows_release(button) == is_swallowed

    make(edit ladder, call)
  }

  ladder.input(:release(button), released).should_deliver or press.should_deliver
}

// Returns what the screen showed, and whether a press on it was delivered.
pub fn a_press_is_delivered_if_the_screen_is_lit(
  edit ladder: Ladder<Int>,
  button: Text,
  now: Moment,
) -> (Status<Int>, Bool) {
  spec plan = (old ladder).given_plan()
  spec was_lit_in_time =
    is_lit(plan, (old ladder).status()) and now - (old ladder).latest_time() >= plan.wake_guard

  claim if was_lit_in_time and is_lit(plan, result.0) { result.1 }
  claim if not is_lit(plan, result.0) { not result.1 }

  shown = ladder.tick(now)
  proof lit_means_open(ladder)
  (shown, ladder.input(:press(button), now).should_deliver)
}

// However busy a lit screen is, the wake guard runs out on time, and nothing starts it again.
pub fn presses_are_delivered_while_the_screen_stays_lit(
  edit ladder: Ladder<Int>,
  calls: [Call],
  button: Text,
  now: Moment,
) -> ProofOnly<Bool> {
  claim result

  spec var must_deliver = not ladder.is_guarded_at(ladder.latest_time())
    or now - ladder.latest_time() >= ladder.given_plan().wake_guard
  for call in calls {
    invariant if must_deliver { not ladder.is_guarded_at(now) }

    spec must_deliver = must_deliver and stays_lit(ladder, call.now)
    make(edit ladder, call)
  }

  spec must_deliver = must_deliver and stays_lit(ladder, now)
  press = ladder.input(:press(button), now)
  proof_only(if must_deliver { press.should_deliver })
}

spec fn stays_lit(ladder: Ladder<Int>, now: Moment) -> Bool {
  not ladder.is_closed_at(ladder.latest_time()) and not ladder.is_closed_at(now)
}
