// What adding, replacing or removing a hold does to the stages.

part of idleladder

// Removing a hold is making it block nothing. These claims are what `add_hold` and `remove_hold`
// need for their own, and for those that Ladder makes of every public call.
fn Ladder.set_hold(edit self, hold: Str, blocks: [Name], now: Moment) -> Status<Name> {
  claim if @has_ended() { @has_only_aged(old self) } else { @blocks_exactly(hold, blocks) }
  claim @caught_up(old self, now, (_, was) => {
    (old self).would_be_due_and_unheld(was, now, hold, blocks)
  })

  claim @clock == now and @limit_left == less((old self).limit_left, (old self).time_until(now))
  claim @differs_only_by_hold(old self, hold, now) and @has_status_at(result, now)
  claim @guard_ran_down(old self) and @notices_gone == old @notices_gone
  claim @remembers_asking(old self)
  claim @pointer.has_only_aged((old self).pointer, (old self).time_until(now))

  @advance(now)
  if not @has_ended() { @change_hold(hold, blocks) }
  @status()
}

// Makes the hold block just these stages, in a session that's still open.
fn Ladder.change_hold(edit self, hold: Str, blocks: [Name]) {
  proved require not @has_ended()

  claim @blocks_exactly(hold, blocks) and @differs_only_by_hold(old self, hold, @clock)
  claim @remembers_asking(old self)
  claim @caught_up(old self, @clock, (_, was) => {
    (old self).would_be_due_and_unheld(was, @clock, hold, blocks)
  })

  is_ending_coming = @idle_left() is not none
  block_only(edit @rungs, hold, blocks, is_ending_coming)
  if not is_ending_coming { keep_warning_ahead(edit @rungs) }
}

// Puts the hold on the stages that it names, and takes it off the rest.
fn block_only<Name: Owned + Equal>(
  edit rungs: [Rung<Name>],
  hold: Str,
  blocks: [Name],
  is_ending_coming: Bool,
) {
  proved require every rung in rungs { 0s < rung.stage.after <= rung.stage.longest_wait() }

  claim every i, was in old rungs {
    has_hold_set(rungs[i], was, hold, blocks.has(was.stage.name), is_ending_coming)
  }

  for at, edit rung in rungs {
    invariant every i in 0..at {
      has_hold_set(
        rungs[i],
        (old rungs)[i],
        hold,
        blocks.has(rungs[i].stage.name),
        is_ending_coming,
      )
    }

    if blocks.has(rung.stage.name) {
      rung.add_hold(hold)
    } else {
      rung.remove_hold(hold, is_ending_coming)
    }
  }
}

// The waits can shrink while the ending is held. Once it's freed, it might then leave too little
// time to answer a warning that's still counting down a longer one.
fn keep_warning_ahead<Name: Owned>(edit rungs: [Rung<Name>]) {
  first = rungs.find_where(rung => rung.stage.kind is :warning | :prompt) else return
  last = rungs[rungs.size - 1]
  is_too_close = last.left - rungs[first].left < last.wait - rungs[first].wait
  if last.stage.kind is :ending and not last.is_held() and is_too_close {
    rungs[first].cut_countdown_to_wait()
  }
}
