import idleladder { End, UnknownStage }
import ./kiosk { Screen, at, coming }

const video: List<Screen> = [:dimmed, :warning, :signed_out]

test "a video lets the controls hide, and blocks the rest" {
  var ladder = kiosk.ladder()
  _ = ladder.add_hold("video", video, at(0s))
  status = ladder.tick(at(2h))
  expect status.stage == :controls_hidden and status.next is none and status.end is none
}

test "stages after a blocked one still come on time" {
  var ladder = kiosk.ladder()
  _ = ladder.add_hold("slides", [:dimmed], at(0s))
  status = ladder.tick(at(100s))
  expect status.stage == :controls_hidden
  expect status.next == coming(:warning, 140s)
  expect ladder.tick(at(300s)).has_ended()
}

test "a hold leaves a stage that's already showing" {
  var ladder = kiosk.ladder()
  expect ladder.add_hold("video", video, at(100s)).stage == :controls_hidden
}

test "when a film ends, the blocked stages wait in full" {
  var ladder = kiosk.ladder()
  _ = ladder.add_hold("video", video, at(0s))
  status = ladder.remove_hold("video", at(2h))
  expect status.stage == :controls_hidden and status.end?.remaining == 300s
  expect status.next == coming(:dimmed, 60s)
}

test "a stage is blocked until its last hold is removed" {
  var ladder = kiosk.ladder()
  _ = ladder.add_hold("video", video, at(0s))
  _ = ladder.add_hold("upload", [:warning, :signed_out], at(0s))
  _ = ladder.remove_hold("video", at(1h))
  expect ladder.tick(at(2h)).stage == :dimmed
  _ = ladder.remove_hold("upload", at(2h))
  expect ladder.tick(at(2h + 240s)).stage == :warning
}

test "a hold replaces one of the same name" {
  var ladder = kiosk.ladder()
  _ = ladder.add_hold("player", video, at(0s))
  _ = ladder.add_hold("player", [:warning, :signed_out], at(1h))
  expect ladder.tick(at(2h)).stage == :dimmed
  expect ladder.remove_hold("player", at(2h)).end?.remaining == 300s
}

test "removing a hold that isn't there restarts nothing" {
  var ladder = kiosk.ladder()
  expect ladder.remove_hold("video", at(250s)).stage == :warning
}

test "a hold doesn't extend the limit" {
  var ladder = kiosk.ladder(limit: 1h)
  expect ladder.add_hold("video", video, at(0s)).end == End { cause: :limit, remaining: 1h }
  expect ladder.tick(at(1h)).stage == :signed_out
}

test "a hold that comes too late doesn't bring the session back" {
  var ladder = kiosk.ladder()
  expect ladder.add_hold("video", video, at(300s)).has_ended()
}

test "a hold on a stage that isn't in the plan is refused, and changes nothing" {
  var ladder = kiosk.ladder()
  expect ladder.add_hold("video", [:dimmed, :active], at(100s)) fails UnknownStage { index: 1 }
  expect ladder.status() == kiosk.ladder().status()
}

test "the refusal of a hold says which name was wrong" {
  var ladder = kiosk.readme_ladder()
  expect ladder.add_hold("video", [:dimmed, :active], at(0s)) fails refusal
    and "{refusal}" == "blocks[1] isn't one of the plan's stages"
}

test "a new session doesn't inherit holds" {
  var ladder = kiosk.ladder()
  _ = ladder.add_hold("video", video, at(0s))
  expect ladder.new_session(at(1h)) == kiosk.ladder().status()
}
