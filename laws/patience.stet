// What waking a stage does to its wait.

part of proved

// Any input that puts off a stage that had come by itself is a wake of it, whatever the stage's
// kind and whatever the input counted as.
pub fn a_quick_wake_earns_a_longer_wait_and_a_slow_one_ends_the_run(
  edit ladder: Ladder<Int>,
  at: Int,
  stage: Stage<Int>,
  input: Input,
  now: Moment,
) -> ProofOnly<Bool> {
  proved require ladder.given_plan().stages.get(at) == stage and ladder.has_come_by_itself(at, now)

  claim result

  spec patience = ladder.given_plan().patience
  spec is_quick = -ladder.timer_at(at, now) <= patience.within
  spec run = (ladder.quick_wakes(at) else 0) + 1
  _ = ladder.input(input, now)
  spec wait = ladder.timer_at(at, now)
  proof_only(
    if wait > 0s and is_quick {
      wait >= (stage.up_to else stage.after)
        or (ladder.quick_wakes(at) == run and wait >= stage.after * (run - patience.wakes + 2))
    } else if wait > 0s {
      ladder.quick_wakes(at) == 0
    }
  )
}
