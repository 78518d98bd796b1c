// When a session ends.

part of proved

pub fn nothing_extends_the_limit(
  plan: Plan<Int>,
  started: Moment,
  opened: Moment,
  calls: [Call],
  now: Moment,
) -> Status<Int> {
  proved require is_one_session(calls)

  claim if succeeds and plan.limit is some(limit) and now - started >= limit { result.has_ended() }

  var ladder = Ladder<Int>.new(plan, opened, started)
  for call in calls {
    invariant if plan.limit is some(limit) { ladder.ends_by(started, limit) }

    make(edit ladder, call)
  }

  ladder.tick(now)
}

pub fn nothing_extends_the_limit_of_a_later_session(
  edit ladder: Ladder<Int>,
  started: Moment,
  calls: [Call],
  now: Moment,
) -> Status<Int> {
  proved require is_one_session(calls)

  spec plan = (old ladder).given_plan()
  claim if plan.limit is some(limit) and now - started >= limit { result.has_ended() }

  _ = ladder.new_session(started)
  for call in calls {
    invariant if plan.limit is some(limit) { ladder.ends_by(started, limit) }

    make(edit ladder, call)
  }

  ladder.tick(now)
}

pub fn an_ended_session_stays_ended(edit ladder: Ladder<Int>, calls: [Call]) {
  proved require is_one_session(calls)

  claim if (old ladder).status().has_ended() { ladder.status().has_ended() }

  for call in calls { make(edit ladder, call) }
}
