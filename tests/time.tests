import idleladder { End, Ladder, Plan }
import ./kiosk { Screen, at, coming }

test "each stage begins exactly when its wait is over" {
  var ladder = kiosk.ladder(), before = Screen.active
  for stage in kiosk.plan().stages {
    status = ladder.tick(at(stage.after - 1us))
    expect status.stage == before and not status.has_ended()
    expect status.next == coming(stage.name, 1us)
    expect ladder.tick(at(stage.after)).stage == stage.name
    before = stage.name
  }

  expect ladder.status().has_ended() and ladder.status().next is none
}

test "the countdown to the end runs from the start" {
  var ladder = kiosk.ladder()
  expect ladder.status().end == End { cause: :idle, remaining: 300s }
  expect ladder.tick(at(250s)).end == End { cause: :idle, remaining: 50s }
  expect ladder.tick(at(1h)).end == End { cause: :idle, remaining: 0s }
}

test "a long gap skips the stages in between" {
  var ladder = kiosk.ladder()
  expect ladder.tick(at(299s)).stage == :warning
  expect ladder.tick(at(24h * 365 * 10_000)).stage == :signed_out
}

test "any call that isn't activity finds the stage that a long gap led to" {
  var ladder = kiosk.ladder()
  (gap, stage) = each((60s, Screen.dimmed), (299s, Screen.warning), (9h, Screen.signed_out))
  status = match each(0..4) {
    0 => ladder.input(:release("a"), at(gap)).status
    1 => ladder.sibling_activity([at(0s)], at(gap))
    2 => ladder.add_hold("menu", [:controls_hidden], at(gap))
    else => ladder.remove_hold("menu", at(gap))
  }

  expect status.stage == stage
}

test "a plan without an ending rests on its last stage" {
  var plan = kiosk.plan()
  plan.stages.truncate(2)
  var ladder = Ladder<Screen>.new(plan, at(0s))
  status = ladder.tick(at(100h))
  expect status.stage == :dimmed and status.next is none and status.end is none
}

test "a ladder isn't made from a bad plan" {
  expect Ladder<Screen>.new(
    Plan { ..kiosk.plan(), awake: :controls_hidden },
    at(0s),
  ) fails :repeated_name(0)
}

test "the limit ends the session ahead of the stages" {
  var ladder = kiosk.ladder(limit: 30s)
  status = ladder.tick(at(20s))
  expect status.next == coming(:signed_out, 10s)
  expect status.end == End { cause: :limit, remaining: 10s }
  expect ladder.tick(at(30s)).stage == :signed_out
}

test "after a gap, the cause of the end is whichever came first" {
  var short = kiosk.ladder(limit: 300s), long = kiosk.ladder(limit: 301s)
  expect short.tick(at(1h)).end?.cause == :limit
  expect long.tick(at(1h)).end?.cause == :idle
}

test "setting the clock back neither undoes time nor stops it" {
  var ladder = kiosk.ladder(limit: 100s)
  before = ladder.tick(at(70s))
  expect ladder.tick(at(-1h)) == before
  expect ladder.tick(at(-1h + 30s)).has_ended()
  expect ladder.tick(at(-2h)).has_ended()
}
