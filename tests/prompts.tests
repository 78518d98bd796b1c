import idleladder { Input, Kind, Ladder, Patience, Plan, Stage }
import ./kiosk { Screen, at, stages_to_come }

// The prompt comes at 240s, the screen goes off behind it at 270s, and the session ends at 300s.
fn prompting_ladder() -> Ladder<Screen> {
  var plan = kiosk.plan()
  plan.stages[2].kind = :prompt
  plan.stages[1] = plan.stages[2]
  plan.stages[2] = Stage { name: :dimmed, kind: :dark, after: 270s }
  Ladder<Screen>.new(plan, at(0s))
}

test "a prompt stays up while someone clicks its buttons" {
  var ladder = prompting_ladder()
  outcome = ladder.input(:press("mouse"), at(250s))
  expect outcome.should_deliver and outcome.counted_as == :wake_only
  expect outcome.status.stage == :warning and outcome.status.end?.remaining == 50s
}

test "confirming dismisses a prompt" {
  var ladder = prompting_ladder()
  outcome = ladder.input(:confirm, at(250s))
  expect outcome.counted_as == :presence and outcome.status == prompting_ladder().status()
}

test "a sibling's activity dismisses a prompt" {
  var ladder = prompting_ladder()
  expect ladder.sibling_activity([at(250s)], at(250s)).stage == :active
}

test "a press puts off a prompt that hasn't appeared" {
  var ladder = prompting_ladder()
  expect ladder.input(:press("a"), at(239s)).status.end?.remaining == 300s
}

test "waking a dark screen reveals the prompt behind it" {
  var ladder = prompting_ladder()
  outcome = ladder.input(:press("a"), at(280s))
  expect not outcome.should_deliver and outcome.status.stage == :warning
}

fn last_call_plan() -> Plan<Text> {
  Plan {
    awake: "active",
    stages: [
      Stage { name: "still there?", kind: :prompt, after: 240s },
      Stage { name: "last call", kind: :warning, after: 270s },
      Stage { name: "signed out", kind: :ending, after: 300s },
    ],
  }
}

test "presence dismisses a warning that hides the prompt, but only confirming puts off the end" {
  var ladder = Ladder<Text>.new(last_call_plan(), at(0s))
  expect ladder.input(:hint, at(275s)).status.stage == "last call"
  outcome = ladder.input(each(Input.press("a"), Input.scroll), at(280s))
  expect outcome.status.stage == "still there?"
  expect outcome.counted_as == :wake_only and outcome.status.end?.remaining == 20s
  expect ladder.input(:confirm, at(285s)).status.end?.remaining == 300s
}

test "confirming is too late once the session has ended" {
  var ladder = prompting_ladder()
  expect ladder.input(:confirm, at(300s)).status.has_ended()
}

// The "last call" plan, with room for its warning and its ending to wait longer.
fn growing_plan() -> Plan<Text> {
  var plan = last_call_plan()
  plan.stages[1].up_to = 14m
  plan.stages[2].up_to = 15m
  plan
}

test "quick presses that take a warning off the prompt earn a longer wait" {
  var ladder = Ladder<Text>.new(growing_plan(), at(0s))
  for time in [271s, 543s] {
    status = ladder.input(:press("a"), at(time)).status
    expect status.stage == "still there?" and status.end?.remaining == 29s
    _ = ladder.input(:confirm, at(time + 1s))
  }

  expect stages_to_come(ladder, 544s)
    == [("still there?", 784s), ("last call", 1084s), ("signed out", 1144s)]
}

test "a slow press that takes it off loses the longer wait" {
  var ladder = Ladder<Text>.new(growing_plan(), at(0s))
  for time in [271s, 542s] { _ = ladder.input(:confirm, at(time)) }
  _ = ladder.input(:press("a"), at(1112s))
  _ = ladder.input(:confirm, at(1113s))
  expect stages_to_come(ladder, 1113s)
    == [("still there?", 1353s), ("last call", 1383s), ("signed out", 1413s)]
}

test "a press that wakes a warning doesn't let an old report put off the end" {
  var ladder = Ladder<Text>.new(growing_plan(), at(0s))
  _ = ladder.input(:confirm, at(271s))
  _ = ladder.sibling_activity([at(280s)], at(280s))
  _ = ladder.input(:press("a"), at(551s))
  expect ladder.sibling_activity([at(280s)], at(552s)).end?.remaining == 28s
}

test "if a sibling dismisses the prompt, the ending doesn't get the warning's longer wait" {
  var ladder = Ladder<Text>.new(growing_plan(), at(0s))
  _ = ladder.input(:press("a"), at(271s))
  _ = ladder.input(:confirm, at(272s))
  _ = ladder.input(:press("a"), at(543s))
  expect ladder.sibling_activity([at(544s)], at(544s)).stage == "active"
  expect stages_to_come(ladder, 544s) == [("still there?", 784s), ("signed out", 844s)]
}

test "the warning and a dark stage after it wait longer even before anyone confirms" {
  var plan = growing_plan()
  plan.stages[2] = Stage { name: "off", kind: :dark, after: 300s, up_to: 15m }
  var ladder = Ladder<Text>.new(plan, at(0s))
  for time in [271s, 542s] { _ = ladder.input(:press("a"), at(time)) }
  expect stages_to_come(ladder, 542s) == [("last call", 1082s), ("off", 1142s)]
  _ = ladder.input(:press("a"), at(550s))
  expect stages_to_come(ladder, 550s) == [("last call", 1090s), ("off", 1150s)]
  _ = ladder.input(:press("a"), at(1100s))
  expect stages_to_come(ladder, 1100s) == [("last call", 1370s), ("off", 1400s)]
}

// Someone comes back just after one of the changes of stage, or a while after.
data Visit { change: Change, is_quick: Bool }
type Change = Int where 0 <= it <= 5

// A stage can have its longer wait from any stage before it, and loses it along with that one.
test "presses through a warning change no wait that confirming gives" (visits: [Visit; 12]) {
  kinds: List<Kind> = [:dark, :prompt, :warning, :dark, :warning, :quiet, :ending]
  var plan = Plan<Text> { awake: "active", stages: [], patience: Patience { wakes: each(1, 2) } }
  for i, kind in kinds {
    plan.stages.push(Stage { name: "{i}", kind, after: (i + 1) * 20s, up_to: (i + 1) * 60s })
  }

  var ladder = Ladder<Text>.new(plan, at(0s)), now = 0s
  for visit in visits {
    now = stages_to_come(ladder, now)[visit.change].1 + if visit.is_quick { 1s } else { 10s }
    var pressed = copy ladder
    _ = ladder.input(:confirm, at(now))
    if visit.change < 2 { continue }
    for input in [Input.scroll, :press("a"), :confirm] { _ = pressed.input(input, at(now)) }
    expect stages_to_come(pressed, now) == stages_to_come(ladder, now)
  }
}
