// The terms that the laws of several files share.

part of proved

spec fn is_one_session(calls: [Call]) -> Bool {
  every call in calls { call.event is not :new_session }
}

spec fn is_ending_of(plan: Plan<Int>, stage: Stage<Int>) -> Bool {
  plan.stages.last() == stage and stage.kind is :ending
}

// Whether the clock is never set back from `first`, through the calls, to `last`.
spec fn never_goes_back(first: Moment, calls: [Call], last: Moment) -> Bool {
  first <= last
    and (every call in calls { first <= call.now <= last })
    and every i in 1..calls.size { calls[i - 1].now <= calls[i].now }
}

// Whether the screen can be used, going only by the plan and what the app was told.
spec fn is_lit(plan: Plan<Int>, status: Status<Int>) -> Bool {
  not status.has_ended()
    and every stage in plan.stages { stage.name != status.stage or stage.kind is not :dark }
}

proof fn lit_means_open(ladder: Ladder<Int>) {
  claim is_lit(ladder.given_plan(), ladder.status())
    == not ladder.is_closed_at(ladder.latest_time())

  // Without this, the search is long.
  ladder.dark_means_a_dark_stage_shows()
}
