// Longer waits, for someone who keeps waking a stage at once.

part of idleladder

fn Ladder.restart_stages(edit self, role: Role) {
  claim if role is not :presence { @idle_left() == (old self).idle_left() }
  claim @restarted_only_by(role, old self, @clock, is_unconfirmed: false)
  claim @learned_from(role, old self, @clock, is_unconfirmed: false)
  claim if role is :presence { has_earned_waits(@rungs, @plan.patience) }

  has_notice = @has_notice()

  // A stage stretches at least as much as those before it, even those that this input leaves alone,
  // so that they stay in order.
  var factor = 1
  for at, edit rung in @rungs {
    invariant every i in 0..at {
      @rungs[i].factor <= factor
        and if wakes(role, @rungs[i].stage.kind) {
          has_learned(@rungs[i], (old @rungs)[i], @rungs[i].wait, 0s, has_notice, @plan.patience)
            and @rungs[i].factor >= @rungs[i].earned_factor(@plan.patience)
        } else {
          @rungs[i].has_only_aged((old @rungs)[i], 0s)
        }
    }

    // The first warning and the ending restart together, so the warning stays ahead.
    invariant every i in 0..at {
      @rungs[i].left
        == if wakes(role, @rungs[i].stage.kind) {
          max((old @rungs)[i].left, @rungs[i].wait)
        } else {
          (old @rungs)[i].left
        }
    }

    invariant every later in 0..at {
      if wakes(role, @rungs[later].stage.kind) {
        every i in 0..later { @rungs[i].factor <= @rungs[later].factor }
      }
    }

    if restarts(role, rung.stage.kind) {
      rung.note_input(@plan.patience, has_notice)
      rung.stretch(max(factor, rung.earned_factor(@plan.patience)))
      rung.restart()
    }

    // A warning that was woken under a prompt has earned more than it's stretched by so far.
    factor = max(factor, max(rung.factor, rung.lasting_factor(@plan.patience, has_notice)))
  }

  prove every later in 0..@rungs.size {
    every i in 0..later {
      if @rungs[i].factor <= @rungs[later].factor { keeps_its_lead(@rungs[i], @rungs[later]) }
    }
  } by {
    a_longer_stage_stays_longer(@rungs[i], @rungs[later])
  }
}

fn Ladder.reached_prompt(self) -> Size? {
  @rungs.find_where(rung => rung.stage.kind is :prompt and rung.is_reached(@has_notice()))
}

// A later warning would hide a prompt's buttons, so someone who has yet to confirm still puts it
// off, and that's a wake of it. A longer wait goes only into its countdown until there's presence.
// Stretching it now would take it past the ending's wait, and stretching that would let an old
// report put off the end.
fn Ladder.uncover(edit self, prompt: Size) {
  proved require @reached_prompt() == prompt

  claim @restarted_only_by(:ignored, old self, @clock, is_unconfirmed: true)
  claim @learned_from(:ignored, old self, @clock, is_unconfirmed: true)

  has_notice = @has_notice()
  if @rungs[prompt..].any(rung => rung.stage.kind is :warning and rung.is_reached(has_notice)) {
    drop_lost_waits(edit @rungs, @plan.patience, has_notice)
    prove every later in 0..@rungs.size {
      every i in 0..later {
        if @rungs[i].factor <= @rungs[later].factor { keeps_its_lead(@rungs[i], @rungs[later]) }
      }
    } by {
      a_longer_stage_stays_longer(@rungs[i], @rungs[later])
    }
  }

  spec dropped = @rungs
  var factor = 1
  for at, edit rung in @rungs {
    invariant factor == 1 or any i in 0..at {
      @rungs[i].stage.kind is :warning and @rungs[i].earned_factor(@plan.patience) == factor
    }

    invariant every i in 0..at {
      if i > prompt and @rungs[i].stage.kind is :warning {
        has_learned(@rungs[i], dropped[i], @rungs[i].left, 0s, has_notice, @plan.patience)
      } else {
        @rungs[i].has_only_aged(dropped[i], 0s)
      }
    }

    invariant every i in 0..at {
      if i > prompt and @rungs[i].stage.kind is :warning {
        is_put_off(@rungs, i, dropped[i], 0s, @plan.patience)
      }
    }

    if at > prompt and rung.stage.kind is :warning {
      rung.note_input(@plan.patience, has_notice)
      factor = max(factor, rung.earned_factor(@plan.patience))
      rung.put_off(factor)
      prove has_learned(rung, dropped[at], rung.left, 0s, has_notice, @plan.patience)
    }
  }
}

// Shortens each wait that confirming is bound to shorten, and moves no timer. No activity brings a
// stage sooner, so a warning that restarted with such a wait would come late the next time.
fn drop_lost_waits<Name: Owned>(edit rungs: [Rung<Name>], patience: Patience, has_notice: Bool) {
  proved require every rung in rungs { 0s < rung.stage.after <= rung.stage.longest_wait() }

  claim every i, was in old rungs { rungs[i].has_run_on(was, 0s) and rungs[i].stage == was.stage }
  claim every later in 0..rungs.size {
    every i in 0..later {
      if (old rungs)[i].factor <= (old rungs)[later].factor {
        rungs[i].factor <= rungs[later].factor
      }
    }
  }

  var factor = 1
  for at, edit rung in rungs {
    invariant every i in 0..at { rungs[i].factor <= min(factor, (old rungs)[i].factor) }

    factor = max(factor, rung.lasting_factor(patience, has_notice))
    rung.stretch(min(rung.factor, factor))
  }
}
