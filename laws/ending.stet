// When a session ends.

part of proved

pub fn nothing_extends_the_limit(
  plan: Plan<Int>,
  started: Moment,
  last_active: Moment?,
  opened: Moment,
  calls: [Call],
  now: Moment,
) -> Status<Int> {
  proved require is_one_session(calls)

  claim if succeeds and plan.limit is some(limit) and now - started >= limit { result.has_ended() }

  var ladder = Ladder<Int>.new(plan, opened, started, last_active)
  for call in calls {
    invariant if plan.limit is some(limit) { ladder.ends_by(started, limit) }

    make(edit ladder, call)
  }

  ladder.tick(now)
}

pub fn nothing_extends_the_limit_of_a_later_session(
  edit ladder: Ladder<Int>,
  started: Moment,
  calls: [Call],
  now: Moment,
) -> Status<Int> {
  proved require is_one_session(calls)

  spec plan = (old ladder).given_plan()
  claim if plan.limit is some(limit) and now - started >= limit { result.has_ended() }

  _ = ladder.new_session(started)
  for call in calls {
    invariant if plan.limit is some(limit) { ladder.ends_by(started, limit) }

    make(edit ladder, call)
  }

  ladder.tick(now)
}

pub fn an_ended_session_stays_ended(edit ladder: Ladder<Int>, calls: [Call]) {
  proved require is_one_session(calls)

  claim if (old ladder).status().has_ended() { ladder.status().has_ended() }

  for call in calls { make(edit ladder, call) }
}

// Whether a call neither shows that anyone was there after `since`, nor blocks the ending.
spec fn is_idle(ladder: Ladder<Int>, call: Call, since: Moment, ending: Stage<Int>) -> Bool {
  match call.event {
    :tick | :remove_hold(_) | :dismiss(_) | :ask_for(_) => true
    :input(input) => ladder.counts_as(input, call.now) is not :presence
    :siblings(times) => every time in times { time <= since }
    :add_hold(_, blocks) => not blocks.has(ending.name)
    :new_session => false
  }
}

// However often the screen is woken, old reports are repeated or the clock is set back.
pub fn an_idle_session_ends(
  edit ladder: Ladder<Int>,
  ending: Stage<Int>,
  calls: [Call],
  now: Moment,
) -> ProofOnly<Bool> {
  proved require is_ending_of(ladder.given_plan(), ending) and not ladder.is_last_stage_held()
  proved require now - ladder.latest_time() >= (ending.up_to else ending.after)

  claim result

  spec since = ladder.latest_time()
  spec var was_idle = true
  for call in calls {
    invariant is_ending_of(ladder.given_plan(), ending)
    invariant if was_idle {
      not ladder.is_last_stage_held() and ladder.last_timer_at(now) <= 0s
    }

    spec was_idle = was_idle and is_idle(ladder, call, since, ending)
    make(edit ladder, call)
    prove if was_idle { not ladder.is_last_stage_held() } by { cases call.event }
    prove if was_idle { ladder.last_timer_at(now) <= 0s } by { cases call.event }
  }

  status = ladder.tick(now)
  proof_only(if was_idle { status.has_ended() })
}

// Whether a call shows that someone was there at `seen`.
spec fn shows_presence(ladder: Ladder<Int>, call: Call, seen: Moment, ending: Stage<Int>) -> Bool {
  match call.event {
    :tick | :add_hold(_, _) | :remove_hold(_) | :dismiss(_) | :ask_for(_) => false
    :input(input) => seen == call.now and ladder.counts_as(input, seen) is :presence
    :siblings(times) => times.has(seen)
      and seen <= call.now
      and not (ladder.was_early(seen) or ladder.is_over_at(seen) or ending.is_local)
    :new_session => seen == call.now
  }
}

pub fn only_the_limit_ends_a_session_soon_after_presence(
  edit ladder: Ladder<Int>,
  ending: Stage<Int>,
  sign: Call,
  seen: Moment,
  calls: [Call],
  now: Moment,
) -> Status<Int> {
  proved require is_ending_of(ladder.given_plan(), ending)
    and shows_presence(ladder, sign, seen, ending)
  proved require never_goes_back(sign.now, calls, now) and now - seen < ending.after

  claim if result.has_ended() { result.end?.cause == :limit }

  make(edit ladder, sign)
  outlast(edit ladder, ending, calls, now)
}

// No call brings the ending sooner.
fn outlast(
  edit ladder: Ladder<Int>,
  ending: Stage<Int>,
  calls: [Call],
  now: Moment,
) -> Status<Int> {
  proved require is_ending_of(ladder.given_plan(), ending)
    and never_goes_back(ladder.latest_time(), calls, now)
  proved require ladder.last_timer_at(now) > 0s and now - ladder.latest_time() < ending.after

  claim if result.has_ended() { result.end?.cause == :limit }

  for at, call in calls {
    invariant is_ending_of(ladder.given_plan(), ending)
    invariant ladder.latest_time() <= (calls.get(at)?.now else now)
    invariant ladder.last_timer_at(now) > 0s

    make(edit ladder, call)
    prove ladder.last_timer_at(now) > 0s by { cases call.event }
  }

  ladder.tick(now)
}

pub fn only_the_limit_ends_a_session_soon_after_it_opens(
  plan: Plan<Int>,
  ending: Stage<Int>,
  started: Moment?,
  last_active: Moment?,
  opened: Moment,
  calls: [Call],
  now: Moment,
) -> Status<Int> {
  proved require is_ending_of(plan, ending)
  proved require never_goes_back(opened, calls, now)
  proved require now - min(last_active else opened, opened) < ending.after

  claim if succeeds and result.has_ended() { result.end?.cause == :limit }

  var ladder = Ladder<Int>.new(plan, opened, started, last_active)
  outlast(edit ladder, ending, calls, now)
}

pub fn the_limit_never_comes_early(
  plan: Plan<Int>,
  started: Moment,
  last_active: Moment?,
  opened: Moment,
  calls: [Call],
  now: Moment,
) -> ProofOnly<Bool> {
  proved require never_goes_back(opened, calls, now)

  claim if succeeds { result }

  var ladder = Ladder<Int>.new(plan, opened, started, last_active)
  spec var start = min(started, opened)
  for at, call in calls {
    invariant start <= ladder.latest_time() <= (calls.get(at)?.now else now)
    invariant if plan.limit is some(limit) { ladder.lasts_for(start, limit) }

    spec start = if call.event is :new_session { call.now } else { start }
    make(edit ladder, call)
  }

  status = ladder.tick(now)
  proof_only(
    if status.has_ended() and status.end?.cause == :limit {
      plan.limit is some(limit) and now - start >= limit
    }
  )
}

// This covers a wait that has grown, which the rules above only put between `after` and `up_to`.
pub fn an_idle_session_ends_when_its_countdown_said(
  edit ladder: Ladder<Int>,
  ending: Stage<Int>,
  calls: [Call],
  now: Moment,
) -> ProofOnly<Bool> {
  proved require is_ending_of(ladder.given_plan(), ending) and not ladder.is_last_stage_held()
  proved require never_goes_back(ladder.latest_time(), calls, now)
  proved require every call in calls { call.event is not :siblings(_) }

  claim result

  spec has_run_out =
    ladder.status().end is some(end) and now - ladder.latest_time() >= end.remaining
  spec var was_idle = true
  for at, call in calls {
    invariant is_ending_of(ladder.given_plan(), ending)
    invariant ladder.latest_time() <= (calls.get(at)?.now else now)
    invariant if was_idle {
      not ladder.is_last_stage_held() and ladder.is_over_at(now) == has_run_out
    }

    spec was_idle = was_idle and is_idle(ladder, call, now, ending)
    make(edit ladder, call)
    prove if was_idle { not ladder.is_last_stage_held() } by { cases call.event }
    prove if was_idle { ladder.is_over_at(now) == has_run_out }
  }

  status = ladder.tick(now)
  proof_only(if was_idle { status.has_ended() == has_run_out })
}
