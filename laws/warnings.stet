// What comes before a session ends for idleness.

part of proved

// For all of the plan's time to answer, up to the last moment of such a session, the stage is the
// first warning or prompt, or one that covers it.
pub fn an_idle_session_is_warned_before_it_ends(
  edit ladder: Ladder<Int>,
  warning: Int,
  now: Moment,
) -> Status<Int> {
  proved require ladder.given_plan().first_warns_at(warning) and not ladder.is_held(warning)
  proved require now >= ladder.latest_time()
  proved require ladder.status().end is some(end)
    and end.cause is :idle
    and 0s
      < end.remaining - (now - ladder.latest_time())
      <= ladder.given_plan().time_to_answer(warning)

  spec stages = (old ladder).given_plan().stages
  claim not result.has_ended()
  claim any at in warning..stages.size - 1 { stages[at].name == result.stage }

  status = ladder.tick(now)
  proof ladder.shows_a_due_stage_or_a_later_one(warning)
  status
}
