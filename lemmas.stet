// Steps for the proofs of the Ladder, and for those in laws/.

part of idleladder

// A status's claims speak of the last stage that can show, so most lemmas about it need to know
// that there is one.
proof fn Ladder.one_stage_is_last_if_any_can_show(self) {
  spec has_notice = @has_notice_after(0s)
  claim (every rung in @rungs { not can_show(rung, 0s, has_notice) }) or any at, rung in @rungs {
    is_last_that_can_show(@rungs, at, 0s, has_notice) and @plan.stages[at] == rung.stage
  }

  if @rungs.find_last_where(rung => can_show(rung, 0s, has_notice)) is some(at) {
    prove is_last_that_can_show(@rungs, at, 0s, has_notice)
  }
}

internal spec fn Ladder.can_show_the_same_stages(self, other: Ladder<Name>, now: Moment) -> Bool {
  identical(@plan, other.plan)
    and @is_over_at(now) == other.is_over_at(now)
    and @has_notice_after(@time_until(now)) == other.has_notice_after(other.time_until(now))
    and (@is_over_at(now) or every i, rung in @rungs {
      is_due_and_unheld(rung, @time_until(now))
        == is_due_and_unheld(other.rungs[i], other.time_until(now))
    })
}

internal proof fn Ladder.aging_changes_no_forecast(self, aged: Ladder<Name>, now: Moment) {
  require aged.has_only_aged(self), @latest_time() <= aged.latest_time() <= now

  claim @can_show_the_same_stages(aged, now)
  claim every input: Input { @counts_as(input, now) == aged.counts_as(input, now) }
  claim every at in 0..@rungs.size { @covers_prompt(at, now) == aged.covers_prompt(at, now) }
  claim every name: Name { @can_dismiss(name, now) == aged.can_dismiss(name, now) }
}

internal proof fn Ladder.what_can_show_decides_the_stage(self, other: Ladder<Name>) {
  claim if @clock == other.clock and @can_show_the_same_stages(other, @clock) {
    @status().stage == other.status().stage
  }

  @one_stage_is_last_if_any_can_show()
}

internal spec fn Ladder.has_same_timers(self, other: Ladder<Name>) -> Bool {
  identical(@plan, other.plan)
    and @limit_left == other.limit_left
    and @notices_gone == other.notices_gone
    and every i, rung in @rungs { rung.has_only_aged(other.rungs[i], 0s) }
}

internal proof fn Ladder.the_timers_decide_the_status(self, other: Ladder<Name>) {
  require @has_same_timers(other)

  claim @status() == other.status()

  prove identical(@rungs, other.rungs)
}

// Whether the same stages can show in both, except that this one may have one more.
internal spec fn Ladder.adds_only(self, name: Name, other: Ladder<Name>) -> Bool {
  identical(@plan, other.plan)
    and @has_ended() == other.has_ended()
    and @has_notice_after(0s) == other.has_notice_after(0s)
    and every i, rung in @rungs {
      is_due_and_unheld(rung, 0s) == is_due_and_unheld(other.rungs[i], 0s)
        or (is_due_and_unheld(rung, 0s) and rung.stage.name == name)
    }
}

internal proof fn Ladder.one_more_stage_shows_or_is_covered(self, name: Name, other: Ladder<Name>) {
  claim if @adds_only(name, other) {
    @status().stage == name or @status().stage == other.status().stage
  }

  @one_stage_is_last_if_any_can_show()
}

internal proof fn Ladder.only_one_stage_will_show(self, now: Moment, one: Name, other: Name) {
  spec passed = @time_until(now)
  claim if @shows_after(one, passed) and @shows_after(other, passed) { one == other }
}

internal proof fn Ladder.shows_no_held_stage(self, hold: Str, blocks: [Name]) {
  spec status = @status()
  claim if not status.has_ended() and @blocks_exactly(hold, blocks) {
    status.stage == @plan.awake or not blocks.has(status.stage)
  }

  @one_stage_is_last_if_any_can_show()
}

internal proof fn Ladder.shows_a_due_stage_or_a_later_one(self, due: Int) {
  require 0 <= due < @rungs.size and can_show(@rungs[due], 0s, @has_notice_after(0s))
  require @plan.has_ending() and not @has_ended()

  claim any at in due..@plan.stages.size - 1 { @plan.stages[at].name == @status().stage }

  @one_stage_is_last_if_any_can_show()
}

internal proof fn Ladder.dark_means_a_dark_stage_shows(self) {
  spec status = @status()
  claim if not status.has_ended() {
    @is_dark_at(@clock)
      == any stage in @plan.stages { stage.name == status.stage and stage.kind is :dark }
  }

  @one_stage_is_last_if_any_can_show()
}

// Whether the last stage that can show, if there is one, is a prompt.
internal spec fn Ladder.is_awake_or_prompting(self) -> Bool {
  every at, rung in @rungs {
    if is_last_that_can_show(@rungs, at, 0s, @has_notice_after(0s)) { rung.stage.kind is :prompt }
  }
}

internal proof fn Ladder.shows_no_stage_but_a_prompt(self) {
  spec status = @status()
  claim if not status.has_ended() and @is_awake_or_prompting() {
    status.stage == @plan.awake
      or any stage in @plan.stages { stage.name == status.stage and stage.kind is :prompt }
  }

  @one_stage_is_last_if_any_can_show()
}

// However an input changes the waits, a report that had counted has nothing more to give.
internal proof fn Ladder.input_leaves_a_report_counted(
  self,
  input: Input,
  before: Ladder<Name>,
  report: Moment,
) {
  require identical(@plan, before.plan) and report <= before.clock <= @clock
  require @restarted_only_by(input, before, @clock) and before.counts_from(report)

  claim @counts_from(report)
}

// Wherever the factors are in order, so are the waits.
proof fn later_stages_keep_their_leads<Name: Owned>(rungs: [Rung<Name>]) {
  require every later, long in rungs {
    0s < long.stage.after <= long.stage.longest_wait() and every short in rungs[..later] {
      short.stage.after < long.stage.after
        and short.stage.longest_wait() < long.stage.longest_wait()
    }
  }

  claim every later in 0..rungs.size {
    every i in 0..later {
      if rungs[i].wait_factor <= rungs[later].wait_factor { keeps_its_lead(rungs[i], rungs[later]) }
    }
  }
}
