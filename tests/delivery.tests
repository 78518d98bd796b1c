import idleladder { End, Input, Ladder, Plan }
import ./kiosk { Screen, at }

test "the press that wakes a dark screen is swallowed, with its repeats and its release" {
  var ladder = kiosk.ladder()
  outcome = ladder.input(:press("a"), at(60s))
  expect not outcome.should_deliver and outcome.status.stage == :active
  expect not ladder.input(:repeat("a"), at(61s)).should_deliver
  expect not ladder.input(:release("a"), at(62s)).should_deliver
  expect ladder.input(:press("a"), at(63s)).should_deliver
  expect ladder.input(:repeat("a"), at(64s)).should_deliver
  expect ladder.input(:release("a"), at(65s)).should_deliver
}

test "input is delivered while the screen can be seen" {
  var ladder = kiosk.ladder()
  now = at(each(1s, 59s, 250s))
  expect ladder.input(each(Input.press("a"), Input.scroll, Input.hint), now).should_deliver
}

test "fast typing is delivered from the first moment of a session" {
  var ladder = kiosk.ladder()
  for key in 0..100 {
    expect ladder.input(:press("a"), at(key * 10ms)).should_deliver
  }
}

test "each release goes the way of its own press" {
  var ladder = kiosk.ladder()
  expect not ladder.input(:press("shift"), at(100s)).should_deliver
  expect ladder.input(:press("a"), at(101s)).should_deliver
  expect not ladder.input(:release("shift"), at(102s)).should_deliver
  expect ladder.input(:release("a"), at(103s)).should_deliver
}

test "a delivered press gets its release on a dark screen, and after the end" {
  var ladder = kiosk.ladder()
  expect ladder.input(:press("a"), at(1s)).should_deliver
  expect ladder.input(:release("a"), at(each(100s, 1h))).should_deliver
}

test "a lost release doesn't cost the next click" {
  var ladder = kiosk.ladder()
  expect not ladder.input(:press("a"), at(100s)).should_deliver
  expect ladder.input(:press("a"), at(101s)).should_deliver
  expect ladder.input(:release("a"), at(102s)).should_deliver
}

test "a delivered press gets its release, though a second press of the button was swallowed" {
  var ladder = kiosk.ladder()
  expect ladder.input(:press("k"), at(1s)).should_deliver
  expect not ladder.input(:press("k"), at(70.5s)).should_deliver
  expect ladder.input(:release("k"), at(70.6s)).should_deliver

  // The app was owed only one, so the next press that wakes the screen loses its release as usual.
  expect not ladder.input(:press("k"), at(140s)).should_deliver
  expect not ladder.input(:release("k"), at(141s)).should_deliver
}

test "if a delivered press and a swallowed one are both released, the app gets one release" {
  var ladder = kiosk.ladder()
  expect ladder.input(:press("k"), at(1s)).should_deliver
  expect not ladder.input(:press("k"), at(70s)).should_deliver
  expect not ladder.input(:repeat("k"), at(71s)).should_deliver
  expect ladder.input(:release("k"), at(72s)).should_deliver
  expect not ladder.input(:release("k"), at(73s)).should_deliver
}

test "a press from the last session gets its release in the new one" {
  var ladder = kiosk.ladder()
  expect ladder.input(:press("k"), at(1s)).should_deliver
  if each(false, true) { expect not ladder.input(:press("k"), at(1h)).should_deliver }
  _ = ladder.new_session(at(1h))
  expect ladder.input(:release("k"), at(1h)).should_deliver
}

test "a press is swallowed if the app hasn't yet been told to light the screen" {
  var ladder = kiosk.ladder()
  expect ladder.tick(at(100s)).stage == :dimmed
  expect not ladder.input(:press("a"), at(250s)).should_deliver
}

test "a second finger that lands with the first is swallowed too" {
  var ladder = kiosk.ladder()
  expect not ladder.input(:press("finger-1"), at(100s)).should_deliver
  expect not ladder.input(:press("finger-2"), at(100s + 199ms)).should_deliver
  expect ladder.input(:press("finger-3"), at(100s + 200ms)).should_deliver
}

test "with no wake guard, only the waking press is swallowed" {
  var ladder = Ladder<Screen>.new(Plan { ..kiosk.plan(), wake_guard: 0s }, at(0s))
  expect not ladder.input(:press("a"), at(100s)).should_deliver
  expect ladder.input(:press("b"), at(100s)).should_deliver
}

test "the press that asks for a new session doesn't click in it" {
  var ladder = kiosk.ladder(limit: 200s)
  expect not ladder.input(:press("a"), at(1h)).should_deliver
  status = ladder.new_session(at(1h))
  expect status.stage == :active and status.end == End { cause: :limit, remaining: 200s }
  expect not ladder.input(:release("a"), at(1h + 1s)).should_deliver
  expect ladder.input(:press("a"), at(1h + 2s)).should_deliver
}

test "a press aimed at a dark screen is swallowed if something else has only just lit it" {
  var ladder = kiosk.ladder()
  expect ladder.tick(at(100s)).stage == :dimmed
  now = at(250s)
  _ = match each(0..4) {
    0 => ladder.tick(now)
    1 => ladder.sibling_activity([now], now)
    2 => ladder.add_hold("call", [:dimmed, :warning], now)
    else => ladder.new_session(now)
  }

  expect not ladder.input(:press("a"), now + 199ms).should_deliver
  expect ladder.input(:press("b"), now + 200ms).should_deliver
}

test "the wake guard also follows a dark stage that came due but was never returned" {
  var ladder = kiosk.readme_ladder()
  _ = ladder.sibling_activity([at(100s)], at(100s))
  expect not ladder.input(:press("a"), at(100.1s)).should_deliver
  expect ladder.input(:press("b"), at(100.2s)).should_deliver
}

test "a release with no press is delivered on a dark screen, and after the end" {
  var ladder = kiosk.readme_ladder()
  dark = ladder.input(:release("a"), at(100s))
  expect dark.should_deliver and dark.status.stage == :dimmed
  ended = ladder.input(:release("a"), at(400s))
  expect ended.should_deliver and ended.status.has_ended()
}
