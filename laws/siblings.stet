// Which of the siblings' reports count.

part of proved

spec fn passes(call: Call, report: Moment) -> Bool {
  call.event is :siblings(times) and times.has(report)
}

// Whatever was reported before it. The sibling's clock may be any way ahead, or up to 1s if this
// one has been set back.
pub fn a_new_report_keeps_the_session_open(
  plan: Plan<Int>,
  ending: Stage<Int>,
  opened: Moment,
  calls: [Call],
  times: [Moment],
  report: Moment,
  now: Moment,
) -> ProofOnly<Bool> {
  proved require is_ending_of(plan, ending) and not ending.is_local
  proved require never_goes_back(opened, calls, now) or report - now <= 1s
  proved require times.has(report) and every call in calls { not passes(call, report) }

  claim if succeeds { result }

  var ladder = Ladder<Int>.new(plan, opened)
  for call in calls {
    invariant is_ending_of(ladder.given_plan(), ending)
    invariant not ladder.was_early(report)
    invariant report - now <= 1s or not ladder.has_heard_on_time_after(now)

    make(edit ladder, call)
  }

  spec seen = min(report, now)
  spec is_in_time = not ladder.is_over_at(seen)
  _ = ladder.sibling_activity(times, now)
  proof_only(if is_in_time { ladder.last_timer_at(now) >= ending.after - (now - seen) })
}

// An app that keeps reading the same report mustn't keep an unattended session open. The clock may
// have been set back at any time up to the first of these calls.
pub fn a_report_counts_only_once(
  edit ladder: Ladder<Int>,
  report: Moment,
  first: Moment,
  calls: [Call],
  now: Moment,
) -> Bool {
  proved require never_goes_back(first, calls, now)

  claim result

  _ = ladder.sibling_activity([report], first)
  for at, call in calls {
    invariant first <= ladder.latest_time() <= (calls.get(at)?.now else now)
    invariant ladder.was_early(report)
      or ladder.latest_time() - report > ladder.given_plan().longest_wait()
      or (report <= first
        and (ladder.is_over_at(ladder.latest_time()) or ladder.counts_from(report)))

    spec before = ladder
    spec had_counted = report <= first and ladder.counts_from(report)
    make(edit ladder, call)

    // Taken together, these cases need a much longer search.
    proof {
      spec still_counts = not had_counted or ladder.counts_from(report)
      prove if call.event is :tick { still_counts }
      prove if call.event is :new_session { still_counts }
      if had_counted and call.event is :input(input) {
        ladder.input_leaves_a_report_counted(input, before, report)
      }

      prove if call.event is :input(_) { still_counts }
      prove if call.event is :siblings(_) { still_counts }
      prove if call.event is :add_hold(_, _) { still_counts }
      prove if call.event is :remove_hold(_) { still_counts }
      prove if call.event is :dismiss(_) { still_counts }
      prove if call.event is :ask_for(_) { still_counts }
    }
  }

  var untouched = copy ladder
  spec had_ended = ladder.status().has_ended()
  repeated = ladder.sibling_activity([report], now)
  ticked = untouched.tick(now)
  prove if had_ended { repeated.has_ended() and ticked.has_ended() }
  prove ladder.is_last_stage_held() == untouched.is_last_stage_held()
  prove had_ended or max(ladder.last_timer_at(now), 0s) == max(untouched.last_timer_at(now), 0s)
  repeated.end?.remaining == ticked.end?.remaining
}
