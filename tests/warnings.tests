// The first warning leaves time to answer before an idle ending, unless a hold keeps it back.
import idleladder { End, Ladder }
import ./kiosk { Screen, at, coming, readme_ladder, readme_plan, stages_to_come }

test "a local ending is refused if siblings can put off its warning" {
  var plan = readme_plan()
  plan.stages[3].is_local = true
  expect Ladder<Screen>.new(plan, at(0s)) fails :warning_not_local(2)
}

test "a local warning comes before a local ending, whatever a sibling reports" {
  var plan = readme_plan()
  for stage in [2, 3] { plan.stages[stage].is_local = true }
  var ladder = Ladder<Screen>.new(plan, at(0s))
  _ = ladder.sibling_activity([at(200s)], at(200s))
  expect stages_to_come(ladder, 200s) == [(:warning, 240s), (:signed_out, 300s)]
}

test "a hold that's long gone doesn't put off the warning" {
  var ladder = readme_ladder()
  _ = ladder.add_hold("menu", [:warning], at(61s))
  status = ladder.remove_hold("menu", at(62s))
  expect status.stage == :dimmed and status.end == End { cause: :idle, remaining: 238s }
  expect status.next == coming(:warning, 178s)
  expect stages_to_come(ladder, 62s) == [(:warning, 240s), (:signed_out, 300s)]
}

test "a warning that's freed after its time comes at once" {
  var ladder = readme_ladder()
  _ = ladder.add_hold("slides", [:dimmed, :warning], at(1s))
  status = ladder.remove_hold("slides", at(270s))
  expect status.stage == :warning and status.end?.remaining == 30s
  outcome = ladder.input(:press("a"), at(280s))
  expect outcome.should_deliver
  expect outcome.status.stage == :active and outcome.status.end?.remaining == 300s
}

test "a warning that's freed along with the ending waits in full" {
  var ladder = readme_ladder()
  _ = ladder.add_hold("video", [:dimmed, :warning, :signed_out], at(1s))
  _ = ladder.remove_hold("video", at(600s))
  expect stages_to_come(ladder, 600s) == [(:dimmed, 660s), (:warning, 840s), (:signed_out, 900s)]
}

test "a warning with two holds waits from the removal of the one that held the ending" {
  var ladder = readme_ladder()
  _ = ladder.add_hold("A", [:warning, :signed_out], at(1s))
  _ = ladder.add_hold("B", [:warning], at(1s))
  _ = ladder.remove_hold("A", at(100s))
  _ = ladder.remove_hold("B", at(200s))
  expect stages_to_come(ladder, 200s) == [(:warning, 340s), (:signed_out, 400s)]
}

test "a prompt comes at once when its hold is replaced after its time" {
  var plan = readme_plan()
  plan.stages[2].kind = :prompt
  var ladder = Ladder<Screen>.new(plan, at(0s))
  _ = ladder.add_hold("slides", [:warning], at(1s))
  status = ladder.add_hold("slides", [:dimmed], at(250s))
  expect status.stage == :warning and status.end?.remaining == 50s
}

test "a freed warning waits in full while another hold is on the ending" {
  var ladder = readme_ladder()
  _ = ladder.add_hold("upload", [:signed_out], at(1s))
  _ = ladder.add_hold("menu", [:warning], at(1s))
  _ = ladder.remove_hold("menu", at(100s))
  expect stages_to_come(ladder, 100s) == [(:warning, 340s), (:signed_out, 8h)]
}

test "a freed warning waits in full if the plan has no ending" {
  var plan = kiosk.plan()
  plan.stages.truncate(3)
  var ladder = Ladder<Screen>.new(plan, at(0s))
  _ = ladder.add_hold("menu", [:warning], at(1s))
  _ = ladder.remove_hold("menu", at(100s))
  expect stages_to_come(ladder, 100s) == [(:warning, 340s)]
}

test "a hold that moves from the warning to the ending doesn't put off the warning" {
  var ladder = readme_ladder()
  _ = ladder.add_hold("menu", [:warning], at(1s))
  _ = ladder.add_hold("menu", [:signed_out], at(100s))
  expect stages_to_come(ladder, 100s) == [(:warning, 240s), (:signed_out, 8h)]
}

test "a hold that stays on the warning lets the session end unwarned" {
  var ladder = readme_ladder()
  _ = ladder.add_hold("menu", [:warning], at(1s))
  expect ladder.tick(at(60s)).next == coming(:signed_out, 240s)
  expect ladder.remove_hold("menu", at(300s)).has_ended()
}

test "a wake is quick if it comes soon after a late warning was freed" {
  var plan = readme_plan()
  plan.stages[2].up_to = 8m
  plan.stages[3].up_to = 10m
  plan.patience.wakes = 1
  var ladder = Ladder<Screen>.new(plan, at(0s))
  _ = ladder.add_hold("menu", [:warning], at(1s))
  _ = ladder.remove_hold("menu", at(270s))
  (wake, end) = each((275s, 10m), (275s + 1us, 5m))
  expect ladder.input(:scroll, at(wake)).status.end?.remaining == end
}

// A warning is freed at 1000s with a wait that has grown to 480s, while the ending is still held. A
// slow wake then shortens both waits, but leaves the warning due at 1480s.
fn ladder_with_a_long_countdown() -> Ladder<Screen> {
  var plan = readme_plan()
  plan.stages[2].up_to = 8m
  plan.stages[3].up_to = 10m
  var ladder = Ladder<Screen>.new(plan, at(0s))
  for time in [61s, 122s] { _ = ladder.input(:scroll, at(time)) }
  _ = ladder.add_hold("upload", [:signed_out], at(123s))
  _ = ladder.add_hold("menu", [:warning], at(123s))
  _ = ladder.remove_hold("menu", at(1000s))
  _ = ladder.input(:scroll, at(1010s))
  ladder
}

test "a freed ending doesn't overtake or crowd a warning that's counting down a longer wait" {
  var ladder = ladder_with_a_long_countdown()
  freed = each(1020s, 1180s, 1181s, 1240s - 1us)
  _ = ladder.remove_hold("upload", at(freed))
  expect stages_to_come(ladder, freed).last_items(2)
    == [(:warning, freed + 240s), (:signed_out, freed + 300s)]
}

test "freeing the ending leaves alone a warning that will come in time" {
  var ladder = ladder_with_a_long_countdown()
  freed = each(1240s, 1300s)
  _ = ladder.remove_hold("upload", at(freed))
  expect stages_to_come(ladder, freed).last_items(2)
    == [(:warning, 1480s), (:signed_out, freed + 300s)]
}

test "a hold's call leaves the warning alone unless it frees the ending" {
  var plan = readme_plan()
  plan.stages[2].up_to = 8m
  plan.stages[3].up_to = 8m + 10s
  var ladder = Ladder<Screen>.new(plan, at(0s))

  // The waits grow until they're only 10s apart, and then a slow wake shortens them again.
  for time in [61s, 122s, 250s] { _ = ladder.input(:scroll, at(time)) }
  _ = ladder.add_hold("menu", [:controls_hidden], at(251s))
  _ = ladder.remove_hold("menu", at(252s))
  expect stages_to_come(ladder, 252s)
    == [(:controls_hidden, 255s), (:dimmed, 310s), (:warning, 602s), (:signed_out, 612s)]
}

test "a warning that was freed with a long wait still leaves the plan's time to answer" {
  var plan = readme_plan()
  plan.stages[2].up_to = 12m
  plan.stages[3].up_to = 15m
  var ladder = Ladder<Screen>.new(plan, at(0s))
  for time in [61s, 122s, 243s] { _ = ladder.input(:scroll, at(time)) }
  _ = ladder.add_hold("video", [:warning, :signed_out], at(250s))
  _ = ladder.add_hold("video", [:signed_out], at(1000s))
  _ = ladder.input(:scroll, at(1001s))
  status = ladder.remove_hold("video", at(1421s))
  expect status.stage == :dimmed and status.end?.remaining == 300s
  expect status.next == coming(:warning, 240s)
  expect stages_to_come(ladder, 1421s) == [(:warning, 1661s), (:signed_out, 1721s)]
}
