// Nobody is signed out for idleness before their warning has come due.
import idleladder { End, Ladder }
import ./kiosk { Screen, at, readme_plan }

test "a local ending is refused if siblings can put off its warning" {
  var plan = readme_plan()
  plan.stages[3].is_local = true
  expect Ladder<Screen>.new(plan, at(0s)) fails :warning_not_local(2)
}

test "a local warning comes before a local ending, whatever a sibling reports" {
  var plan = readme_plan()
  for stage in [2, 3] { plan.stages[stage].is_local = true }
  var ladder = Ladder<Screen>.new(plan, at(0s))
  _ = ladder.sibling_activity([at(200s)], at(200s))
  expect ladder.tick(at(240s - 1us)).stage == :bare
  status = ladder.tick(at(240s))
  expect status.stage == :warned and status.end == End { cause: :idle, remaining: 60s }
  expect ladder.tick(at(300s)).has_ended()
}
