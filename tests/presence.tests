import idleladder { End, Input, Ladder, Plan, Roles }
import ./kiosk { Screen, at, coming }

test "a press or a scroll restarts every stage" {
  var ladder = kiosk.ladder()
  outcome = ladder.input(each(Input.press("a"), Input.scroll), at(each(5s, 30s, 100s, 299s)))
  expect outcome.counted_as == :presence
  expect outcome.status == kiosk.ladder().status()
}

test "a hint or a repeating key lights the screen, but the end comes on time" {
  var ladder = kiosk.ladder()
  outcome = ladder.input(each(Input.hint, Input.repeat("a")), at(200s))
  expect outcome.counted_as == :wake_only and outcome.status.stage == :active
  expect outcome.status.end == End { cause: :idle, remaining: 100s }
  expect ladder.tick(at(210s)).next == coming(:warning, 30s)
}

test "only presence dismisses the warning" {
  var ladder = kiosk.ladder()
  expect ladder.input(:hint, at(250s)).status.stage == :warning
  expect ladder.input(:press("a"), at(251s)).status.stage == :active
}

test "a release wakes nothing" {
  var ladder = kiosk.ladder()
  outcome = ladder.input(:release("a"), at(100s))
  expect outcome.counted_as == :ignored and outcome.status.stage == :dimmed
}

test "the developer chooses what a scroll and a hint count as" {
  roles = Roles { scroll: :ignored, hint: :presence }
  var ladder = Ladder<Screen>.new(Plan { ..kiosk.plan(), roles }, at(0s))
  expect ladder.input(:scroll, at(250s)).status.stage == :warning
  expect ladder.input(:hint, at(251s)).status.stage == :active
}

test "a press after a long gap is too late, even if nothing ticked" {
  var ladder = kiosk.ladder()
  outcome = ladder.input(:press("a"), at(each(300s, 9h)))
  expect outcome.counted_as == :ignored and outcome.status.stage == :signed_out
}

test "steady typing doesn't extend the limit" {
  var ladder = kiosk.ladder(limit: 1h)
  for second in 0..3600 {
    expect ladder.input(:press("a"), at(second * 1s)).status.stage == :active
  }

  expect ladder.input(:press("a"), at(1h)).status.end == End { cause: :limit, remaining: 0s }
}
