// What a hold blocks.

part of proved

pub fn a_hold_lasts_until_it_is_removed(
  edit ladder: Ladder<Int>,
  hold: Text,
  blocks: [Int],
  start: Moment,
  calls: [Call],
) {
  proved require is_one_session(calls)
  proved require every call in calls {
    not (call.event is :add_hold(name, _) | :remove_hold(name) and name == hold)
  }

  claim if succeeds {
    ladder.status().has_ended() or ladder.blocks_exactly(hold, blocks)
  }

  // Nobody sees a stage that they've blocked, unless the session ends anyway.
  claim if succeeds {
    ladder.status().has_ended() or not blocks.has(ladder.status().stage)
  }

  _ = ladder.add_hold(hold, blocks, start)
  for call in calls {
    invariant ladder.is_over_at(ladder.latest_time()) or ladder.blocks_exactly(hold, blocks)

    spec had_ended = ladder.is_over_at(ladder.latest_time())
    make(edit ladder, call)

    // Without this step, the search is much longer.
    prove had_ended or ladder.blocks_exactly(hold, blocks)
  }

  proof ladder.shows_no_held_stage(hold, blocks)
}
