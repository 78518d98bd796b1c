// What adding, replacing or removing a hold does to the stages.

part of idleladder

fn Ladder.set_hold(edit self, hold: Str, blocks: [Name], now: Moment) -> Status<Name> {
  claim if @has_ended() { @has_only_aged(old self) } else { @blocks_exactly(hold, blocks) }
  claim @caught_up(old self, now, (_, was) => {
    (old self).would_be_due_and_unheld(was, now, hold, blocks)
  })

  claim @clock == now and @limit_left == less((old self).limit_left, (old self).time_until(now))
  claim @differs_only_by_hold(old self, hold, now) and @has_status_at(result, now)
  claim @guard_ran_down(old self) and @notices_gone == old @notices_gone
  claim @remembers_asking(old self)
  claim @pointer.has_only_aged((old self).pointer, (old self).time_until(now))

  @advance(now)
  if @has_ended() { return @status() }
  is_ending_coming = @idle_left() is not none
  spec aged = self
  for at, edit rung in @rungs {
    invariant every i in 0..at {
      is_due_and_unheld(@rungs[i], 0s)
        == aged.would_be_due_and_unheld(aged.rungs[i], now, hold, blocks)
    }

    invariant every i in 0..at {
      @rungs[i].left == aged.left_with_hold(aged.rungs[i], @rungs[i], now, hold)
    }

    invariant every i in 0..at { is_still_asked_for(@rungs[i], aged.rungs[i], 0s) }
    invariant every i in 0..at { has_same_other_holds(@rungs[i], aged.rungs[i], hold) }
    invariant every done in @rungs[..at] { done.holds.has(hold) == blocks.has(done.stage.name) }

    if blocks.has(rung.stage.name) {
      rung.add_hold(hold)
    } else {
      rung.remove_hold(hold, is_ending_coming)
    }
  }

  spec held = @rungs
  if not is_ending_coming { keep_warning_ahead(edit @rungs) }
  prove every i, rung in @rungs {
    is_due_and_unheld(rung, 0s) == is_due_and_unheld(held[i], 0s)
  }

  prove every i, rung in @rungs { is_still_asked_for(rung, aged.rungs[i], 0s) }
  prove @remembers_asking(old self)
  prove every i, was in old @rungs {
    aged.would_be_due_and_unheld(aged.rungs[i], now, hold, blocks)
      == (old self).would_be_due_and_unheld(was, now, hold, blocks)
  }

  prove every i, was in old @rungs {
    held[i].left == (old self).left_with_hold(was, @rungs[i], now, hold)
  }

  prove every i, rung in @rungs { rung.left == @left_after_crowding(i, held[i].left, old self) }
  @status()
}

// The waits can shrink while the ending is held. Once it's freed, it might then leave too little
// time to answer a warning that's still counting down a longer one.
fn keep_warning_ahead<Name: Owned>(edit rungs: [Rung<Name>]) {
  first = rungs.find_where(rung => rung.stage.kind is :warning | :prompt) else return
  last = rungs[rungs.size - 1]
  is_too_close = last.left - rungs[first].left < last.wait - rungs[first].wait
  if last.stage.kind is :ending and not last.is_held() and is_too_close {
    rungs[first].cut_countdown_to_wait()
  }
}
