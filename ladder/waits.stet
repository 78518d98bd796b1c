// Restarting the stages at an input, and the longer waits of someone who keeps waking one at once.
//
// A stage's wait is its usual one times a factor, as far as its `up_to`. There are three factors:
// - `rung.wait_factor` is the one that its present wait has.
// - `earned_factor` is what its own run of quick wakes is worth.
// - `lasting_factor` is what it has earned and can still keep. That's 1 once it's too late to wake
//   the stage quickly, since its next wake will end the run.
//
// A stage waits longer along with those before it, so that they stay in order. So each walk here
// carries forward the largest factor that it has met, of the sort that it says.

part of idleladder

// Whether an input that restarted this stage now would count as a wake. Waking a stage that was
// asked for says nothing about whether it comes too soon.
fn would_be_a_wake<Name: Owned>(rung: Rung<Name>, has_notice: Bool) -> Bool {
  rung.is_reached(has_notice) and not rung.was_asked_for
}

// Whether such a wake would be a slow one.
fn would_be_slow<Name: Owned>(rung: Rung<Name>, patience: Patience) -> Bool {
  -rung.left > patience.within
}

fn earned_factor<Name: Owned>(rung: Rung<Name>, patience: Patience) -> Int {
  max(rung.quick_wakes - patience.wakes + 2, 1)
}

fn lasting_factor<Name: Owned>(rung: Rung<Name>, patience: Patience, has_notice: Bool) -> Int {
  is_lost = would_be_a_wake(rung, has_notice) and would_be_slow(rung, patience)
  if is_lost { 1 } else { earned_factor(rung, patience) }
}

// A slow wake ends the stage's run, and a quick one adds to it until the wait can grow no more.
fn count_wake<Name: Owned>(edit rung: Rung<Name>, patience: Patience, has_notice: Bool) {
  if not would_be_a_wake(rung, has_notice) { return }
  if would_be_slow(rung, patience) {
    rung.end_run()
  } else if rung.stage.after * earned_factor(rung, patience) < rung.stage.longest_wait() {
    rung.add_quick_wake()
  }
}

// Wakes the stages that this role restarts, and starts each again with the wait that it now has.
fn Ladder.restart_stages(edit self, role: Role) {
  claim if role is not :presence { @idle_left() == (old self).idle_left() }
  claim if role is :presence { has_earned_waits(@rungs, @plan.patience) }
  claim @rungs.size == (old @rungs).size and every i, was in old @rungs {
    if wakes(role, was.stage.kind) {
      is_restarted(@rungs[i], was, 0s)
        and has_learned(@rungs[i], was, 0s, (old self).has_notice_after(0s), @plan.patience)
    } else {
      @rungs[i].has_only_aged(was, 0s)
    }
  }

  has_notice = @has_notice()

  // This comes from all the stages so far, even those that the input leaves alone.
  var inherited = 1
  for at, edit rung in @rungs {
    invariant every i in 0..at {
      @rungs[i].wait_factor <= inherited
        and if wakes(role, @rungs[i].stage.kind) {
          has_learned(@rungs[i], (old @rungs)[i], 0s, has_notice, @plan.patience)
            and @rungs[i].wait_factor >= earned_factor(@rungs[i], @plan.patience)
        } else {
          @rungs[i].has_only_aged((old @rungs)[i], 0s)
        }
    }

    // The first warning and the ending restart together, so the warning stays ahead.
    invariant every i in 0..at {
      @rungs[i].left
        == if wakes(role, @rungs[i].stage.kind) {
          max((old @rungs)[i].left, @rungs[i].wait)
        } else {
          (old @rungs)[i].left
        }
    }

    invariant every later in 0..at {
      if wakes(role, @rungs[later].stage.kind) {
        every i in 0..later { @rungs[i].wait_factor <= @rungs[later].wait_factor }
      }
    }

    if restarts(role, rung.stage.kind) {
      count_wake(edit rung, @plan.patience, has_notice)
      rung.set_wait(max(inherited, earned_factor(rung, @plan.patience)))
      rung.restart()
    }

    // A warning that was woken under a prompt has earned more than its wait has so far.
    lasting = lasting_factor(rung, @plan.patience, has_notice)
    inherited = max(max(inherited, rung.wait_factor), lasting)
  }

  proof later_stages_keep_their_leads(@rungs)
}

// A later warning would hide a prompt's buttons, so someone who has yet to confirm still wakes it.
// What it earns goes only into its countdown until there's presence. A longer wait would now take
// it past the ending's, and lengthening that too would let an old report put off the end.
fn Ladder.wake_warnings_after(edit self, prompt: Size) {
  proved require @reached_prompt() == prompt

  claim @rungs.size == (old @rungs).size and every i, was in old @rungs {
    if (old self).covers_prompt(i, @clock) {
      is_put_off(@rungs, i, was, 0s, @plan.patience)
        and has_learned(@rungs[i], was, 0s, (old self).has_notice_after(0s), @plan.patience)
    } else if (old self).has_warning_over_prompt(@clock) {
      @rungs[i].has_run_on(was, 0s)
    } else {
      @rungs[i].has_only_aged(was, 0s)
    }
  }

  has_notice = @has_notice()
  if @rungs[prompt..].any(rung => rung.stage.kind is :warning and rung.is_reached(has_notice)) {
    drop_lost_waits(edit @rungs, @plan.patience, has_notice)
    proof later_stages_keep_their_leads(@rungs)
  }

  spec dropped = @rungs

  // This comes only from the warnings that are woken here.
  var most_earned = 1
  for at, edit rung in @rungs {
    invariant most_earned == 1 or any i in 0..at {
      @rungs[i].stage.kind is :warning and earned_factor(@rungs[i], @plan.patience) == most_earned
    }

    invariant every i in 0..at {
      if i > prompt and @rungs[i].stage.kind is :warning {
        has_learned(@rungs[i], dropped[i], 0s, has_notice, @plan.patience)
      } else {
        @rungs[i].has_only_aged(dropped[i], 0s)
      }
    }

    invariant every i in 0..at {
      if i > prompt and @rungs[i].stage.kind is :warning {
        is_put_off(@rungs, i, dropped[i], 0s, @plan.patience)
      }
    }

    if at > prompt and rung.stage.kind is :warning {
      most_earned = wake_warning(edit rung, most_earned, @plan.patience, has_notice)
    }
  }
}

// Counts the wake, and counts down what this warning has then earned, or `inherited` if that's
// more. Returns the factor that it used.
fn wake_warning<Name: Owned>(
  edit rung: Rung<Name>,
  inherited: Int,
  patience: Patience,
  has_notice: Bool,
) -> Int {
  proved require 0s < rung.stage.after <= rung.stage.longest_wait()

  claim has_learned(rung, old rung, 0s, has_notice, patience)

  count_wake(edit rung, patience, has_notice)
  factor = max(inherited, earned_factor(rung, patience))
  rung.restart_with_long_countdown(factor)
  factor
}

// Shortens each wait that confirming is bound to shorten, and moves no timer. No activity brings a
// stage sooner, so a warning that restarted with such a wait would come late the next time.
fn drop_lost_waits<Name: Owned>(edit rungs: [Rung<Name>], patience: Patience, has_notice: Bool) {
  proved require every rung in rungs { 0s < rung.stage.after <= rung.stage.longest_wait() }

  claim every i, was in old rungs { rungs[i].has_run_on(was, 0s) and rungs[i].stage == was.stage }
  claim every later in 0..rungs.size {
    every i in 0..later {
      if (old rungs)[i].wait_factor <= (old rungs)[later].wait_factor {
        rungs[i].wait_factor <= rungs[later].wait_factor
      }
    }
  }

  var most_lasting = 1
  for at, edit rung in rungs {
    invariant every i in 0..at {
      rungs[i].wait_factor <= min(most_lasting, (old rungs)[i].wait_factor)
    }

    most_lasting = max(most_lasting, lasting_factor(rung, patience, has_notice))
    rung.set_wait(min(rung.wait_factor, most_lasting))
  }
}
