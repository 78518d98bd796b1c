import idleladder { Jitter, Patience, Plan, PlanError }
import ./kiosk

test "a plan needs neither an ending nor any stages" {
  var plan = kiosk.plan()
  plan.stages.truncate(each(0..=4))
  plan.check()
}

test "no name is used twice" {
  var plan = kiosk.plan()
  plan.stages[2].name = each(:active, :controls_hidden)
  expect plan.check() fails :repeated_name(2)
}

test "the first stage has to wait" {
  var plan = kiosk.plan()
  plan.stages[0].after = each(0s, -1s)
  expect plan.check() fails :wait_too_short(0)
}

test "each stage waits longer than the one before" {
  var plan = kiosk.plan()
  plan.stages[1].after = each(10s, 9s)
  expect plan.check() fails :wait_too_short(1)
}

test "nothing comes after the ending" {
  var plan = kiosk.plan()
  plan.stages[2].kind = :ending
  expect plan.check() fails :ending_not_last(2)
}

test "a limit is positive" {
  expect Plan { ..kiosk.plan(), limit: each(0s, -1s) }.check() fails :out_of_range("limit")
}

test "a limit needs a stage to end in" {
  var plan = Plan { ..kiosk.plan(), limit: 1h }
  plan.check()
  plan.stages.truncate(each(0, 3))
  expect plan.check() fails :limit_without_ending
}

test "the wake guard isn't negative" {
  expect Plan { ..kiosk.plan(), wake_guard: -1us }.check() fails :out_of_range("wake_guard")
}

test "the pointer takes some time to settle" {
  plan = Plan { ..kiosk.plan(), jitter: Jitter { settle: 0s } }
  expect plan.check() fails :out_of_range("jitter.settle")
}

test "a wait can't shrink, or grow into the next stage" {
  var plan = kiosk.plan()
  plan.stages[1].up_to = 59s
  expect plan.check() fails :longest_wait_too_short(1)
  plan.stages[1].up_to = 240s
  expect plan.check() fails :longest_wait_too_short(2)
  plan.stages[2].up_to = 241s
  plan.check()
}

test "patience needs a time and a number of wakes" {
  expect Plan { ..kiosk.plan(), patience: Patience { within: -1s } }.check() fails :out_of_range(
    "patience.within"
  )
  expect Plan { ..kiosk.plan(), patience: Patience { wakes: 0 } }.check() fails :out_of_range(
    "patience.wakes"
  )
}

test "a local ending needs each warning and prompt to be local" {
  var plan = kiosk.plan()
  plan.stages[1].kind = each(:warning, :prompt)
  plan.stages[3].is_local = true
  expect plan.check() fails :warning_not_local(1)
  plan.stages[1].is_local = true
  expect plan.check() fails :warning_not_local(2)
  plan.stages[2].is_local = true
  plan.check()
  expect "{PlanError.warning_not_local(2)}"
    == "stages[2] warns of an ending that's local, so it has to be local too"
}

test "a last stage that isn't an ending can be local by itself" {
  var plan = kiosk.plan()
  plan.stages[3].kind = :dark
  plan.stages[3].is_local = true
  plan.check()
}

test "any other fault is reported ahead of a warning that isn't local" {
  var plan = kiosk.plan()
  plan.stages[3].is_local = true
  expect Plan { ..plan, limit: 0s }.check() fails :out_of_range("limit")
  plan.stages[3].after = 240s
  expect plan.check() fails :wait_too_short(3)
}

test "notices need a limit" {
  kiosk.notice_plan().check()
  expect Plan { ..kiosk.notice_plan(), limit: none }.check() fails :notice_without_limit(0)
}

test "a notice comes after the session starts" {
  var plan = kiosk.notice_plan()
  plan.notices[0].before = each(20m, 21m)
  expect plan.check() fails :notice_time_out_of_range(0)
  plan.notices[0].before = 20m - 1us
  plan.check()
}

test "a notice comes after the one before it, and before the limit" {
  var plan = kiosk.notice_plan()
  plan.notices[1].before = each(10m, 11m, 0s, -1s)
  expect plan.check() fails :notice_time_out_of_range(1)
  plan.notices[1].before = each(10m - 1us, 1us)
  plan.check()
}

test "a notice has a name of its own" {
  var plan = kiosk.notice_plan()
  plan.notices[1].name = each(:active, :dimmed, :signed_out, :closing_soon)
  expect plan.check() fails :repeated_notice_name(1)
}

test "the first bad notice is the one that's reported, and its time before its name" {
  var plan = kiosk.notice_plan()
  plan.notices[0].name = :dimmed
  plan.notices[1].before = 0s
  expect plan.check() fails :repeated_notice_name(0)
  plan.notices[0].before = 0s
  expect plan.check() fails :notice_time_out_of_range(0)
}

test "any other fault is reported ahead of a bad notice" {
  var plan = kiosk.notice_plan()
  plan.notices[0].name = :active
  expect Plan { ..plan, limit: 0s }.check() fails :out_of_range("limit")
  plan.stages[3].is_local = true
  expect plan.check() fails :warning_not_local(2)
}

test "an error says what's wrong with a notice" {
  expect "{PlanError.notice_without_limit(0)}"
    == "notices[0] comes before the limit, so the plan needs one"
  expect "{PlanError.notice_time_out_of_range(1)}"
    == "notices[1] needs a time above 0s, and shorter than the limit and the previous notice's"
  expect "{PlanError.repeated_notice_name(1)}" == "notices[1] has a name that's already in use"
}
