// What a long gap in the clock does.

part of proved

fn tick_at_each(edit ladder: Ladder<Int>, ticks: [Moment]) {
  proved require ticks.is_sorted() and every time in ticks { time >= ladder.latest_time() }

  claim ladder.has_only_aged(old ladder)
  claim ladder.latest_time() == (ticks.last() else (old ladder).latest_time())

  for at, time in ticks {
    // With the clock going forward, the short gaps add up to one long one.
    invariant ladder.has_only_aged(old ladder)
    invariant ladder.latest_time() == (ticks[..at].last() else (old ladder).latest_time())

    _ = ladder.tick(time)
  }
}

spec fn are_in_order(first: Moment, times: [Moment], last: Moment) -> Bool {
  first <= last and times.is_sorted() and every time in times { first <= time <= last }
}

pub fn one_gap_is_like_many_ticks(
  edit asleep: Ladder<Int>,
  edit busy: Ladder<Int>,
  ticks: [Moment],
  now: Moment,
) -> Bool {
  proved require identical(asleep, busy) and are_in_order(busy.latest_time(), ticks, now)

  claim result

  tick_at_each(edit busy, ticks)
  is_same = asleep.tick(now) == busy.tick(now)
  prove busy.has_only_aged(asleep)
  is_same
}

// So reloading a page, or restoring a tab, gains nobody any time.
pub fn a_window_that_joins_is_like_one_that_was_left_open(
  plan: Plan<Int>,
  started: Moment?,
  last_active: Moment,
  now: Moment,
) -> Bool {
  proved require (started else last_active) <= last_active <= now

  claim if succeeds { result }

  joined = Ladder<Int>.new(plan, now, started, last_active)
  var open = Ladder<Int>.new(plan, last_active, started)
  status = open.tick(now)
  proof joined.the_timers_decide_the_status(open)
  joined.status() == status
}

// A sibling's report is left out, since it can save a session until a call has said that it ended.
pub fn a_call_after_a_gap_returns_the_same_stage(
  edit asleep: Ladder<Int>,
  edit busy: Ladder<Int>,
  ticks: [Moment],
  call: Call,
) -> Bool {
  proved require identical(asleep, busy) and are_in_order(busy.latest_time(), ticks, call.now)
  proved require call.event is not :siblings(_)

  claim result

  tick_at_each(edit busy, ticks)
  proof asleep.aging_changes_no_forecast(busy, call.now)
  after_gap = make(edit asleep, call)
  after_ticks = make(edit busy, call)
  prove (after_gap is none) == (after_ticks is none)

  // Taken together, these cases need a much longer search.
  proof {
    spec agree = after_gap is none or asleep.can_show_the_same_stages(busy, call.now)
    prove if call.event is :tick { busy.has_only_aged(asleep) }
    prove if call.event is :tick { agree } by { asleep.aging_changes_no_forecast(busy, call.now) }
    prove if call.event is :new_session { agree }
    prove if call.event is :input(_) { agree }
    prove if call.event is :add_hold(_, _) | :remove_hold(_) { agree }
    prove if call.event is :dismiss(_) { agree }
    prove if call.event is :ask_for(_) { agree }
  }

  proof asleep.what_can_show_decides_the_stage(busy)
  after_gap?.stage == after_ticks?.stage
}

// So an app that sleeps until the countdown runs out misses no stage.
pub fn the_stage_changes_when_its_countdown_said(edit ladder: Ladder<Int>, now: Moment) -> Int {
  spec before = (old ladder).status()
  spec passed = now - (old ladder).latest_time()

  claim if before.next is none { result == before.stage }
  claim if before.next is some(next) and passed <= next.remaining {
    result == if passed < next.remaining { before.stage } else { next.stage }
  }

  spec start = ladder
  stage = ladder.tick(now).stage
  proof start.only_one_stage_will_show(now, stage, before.stage)
  proof start.only_one_stage_will_show(now, stage, before.next?.stage else stage)
  stage
}
