// When a notice shows, and what it leaves alone.

part of proved

spec fn never_dismisses(calls: [Call], notice: Notice<Int>) -> Bool {
  notice.stays or every call in calls { not (call.event is :dismiss(name) and name == notice.name) }
}

// Whether this is the last notice to have come due, when the limit is `left` away.
spec fn is_latest_notice(plan: Plan<Int>, at: Int, left: Duration) -> Bool {
  0 <= at < plan.notices.size
    and left <= plan.notices[at].before
    and every later in at + 1..plan.notices.size { left > plan.notices[later].before }
}

// This goes only by the plan and the clock, whatever inputs, reports and holds came before.
pub fn a_notice_shows_just_when_it_is_due(
  plan: Plan<Int>,
  at: Int,
  started: Moment,
  last_active: Moment?,
  opened: Moment,
  calls: [Call],
  now: Moment,
) -> Status<Int> {
  proved require 0 <= at < plan.notices.size and never_dismisses(calls, plan.notices[at])
  proved require is_one_session(calls) and started <= opened and never_goes_back(opened, calls, now)

  spec left = (plan.limit else 0s) - (now - started)
  claim if succeeds {
    (result.notice?.name == plan.notices[at].name)
      == (is_latest_notice(plan, at, left) and not result.has_ended())
  }

  claim if succeeds and result.notice is some(shown) { shown.remaining == left }

  var ladder = Ladder<Int>.new(plan, opened, started, last_active)
  for i, call in calls {
    invariant started <= ladder.latest_time() <= (calls.get(i)?.now else now)
    invariant plan.limit is some(limit)
      and ladder.ends_by(started, limit)
      and ladder.lasts_for(started, limit)
    invariant not ladder.last_dismissed(at)

    make(edit ladder, call)
  }

  ladder.tick(now)
}

// This holds in any session, even if the clock is set back.
pub fn a_notice_shows_until_it_is_dismissed_or_replaced(
  edit ladder: Ladder<Int>,
  at: Int,
  calls: [Call],
) {
  proved require 0 <= at < ladder.given_plan().notices.size
    and ladder.status().notice?.name == ladder.given_plan().notices[at].name
    and never_dismisses(calls, ladder.given_plan().notices[at])
  proved require is_one_session(calls)

  spec plan = (old ladder).given_plan()
  claim ladder.status().notice?.name == plan.notices[at].name
    or ladder.is_notice_due(at + 1, 0s)
    or ladder.status().has_ended()

  for call in calls {
    invariant ladder.is_notice_due(at, 0s) and not ladder.last_dismissed(at)

    make(edit ladder, call)
  }
}

// Nobody is given a notice that they can't read.
pub proof fn a_notice_shows_only_on_a_lit_screen(ladder: Ladder<Int>) {
  claim if ladder.status().notice is not none { is_lit(ladder.given_plan(), ladder.status()) }

  lit_means_open(ladder)
}

// No earlier notice comes back either.
pub fn a_dismissed_notice_never_comes_back(
  edit ladder: Ladder<Int>,
  at: Int,
  notice: Notice<Int>,
  now: Moment,
  calls: [Call],
) {
  proved require ladder.given_plan().notices.get(at) == notice and not notice.stays
  proved require ladder.status().notice?.name == notice.name and now == ladder.latest_time()
  proved require is_one_session(calls)

  spec plan = (old ladder).given_plan()
  claim succeeds
  claim every gone in 0..=at { ladder.status().notice?.name != plan.notices[gone].name }

  _ = ladder.dismiss(notice.name, now)
  for call in calls {
    invariant identical(ladder.given_plan(), plan) and ladder.is_notice_gone(at)

    make(edit ladder, call)
  }
}

pub fn dismissing_never_moves_the_end(edit ladder: Ladder<Int>, notice: Int, now: Moment) -> Bool {
  claim if succeeds { result }

  var untouched = copy ladder
  ladder.dismiss(notice, now).end == untouched.tick(now).end
}

// Whatever notices come due in that time.
pub fn time_only_counts_the_end_down(edit ladder: Ladder<Int>, now: Moment) -> Status<Int> {
  spec before = (old ladder).status()
  spec passed = max(now - (old ladder).latest_time(), 0s)

  claim result.end?.remaining == before.end.map(end => max(end.remaining - passed, 0s))

  ladder.tick(now)
}

// So an app that sleeps until the countdown runs out misses no notice.
pub fn the_notice_changes_when_its_countdown_said(edit ladder: Ladder<Int>, now: Moment) -> Int? {
  spec before = (old ladder).status()
  spec passed = now - (old ladder).latest_time()

  claim if before.next is none { result == before.notice?.name }
  claim if before.next is some(next) and passed <= next.remaining {
    result == if passed < next.remaining { before.notice?.name } else { next.notice }
  }

  ladder.tick(now).notice?.name
}
