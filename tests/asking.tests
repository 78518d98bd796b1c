import idleladder { End, Ladder, NotQuietOrDark, Point, Stage }
import ./kiosk { Screen, at, coming, join, notice_plan, readme_ladder }

test "the stage comes at once, and the others come when they would have" {
  var ladder = readme_ladder()
  status = ladder.ask_for(:dimmed, at(1s))
  expect status.stage == :dimmed and status.next == coming(:warning, 239s)
  expect status.end?.remaining == 299s
  expect ladder.tick(at(3s)).stage == :dimmed
  expect ladder.tick(at(240s)).stage == :warning
  ended = ladder.tick(at(300s))
  expect ended.stage == :signed_out and ended.end == End { cause: :idle, remaining: 0s }
}

test "a press on a quiet stage that was asked for is delivered" {
  var ladder = readme_ladder()
  status = ladder.ask_for(:controls_hidden, at(1s))
  expect status.stage == :controls_hidden and status.next == coming(:dimmed, 59s)
  press = ladder.input(:press("a"), at(2s))
  expect press.should_deliver
  expect press.status.stage == :active and press.status.next == coming(:controls_hidden, 3s)
}

test "a press on a dark one is swallowed with its release, and a new session forgets the asking" {
  var ladder = readme_ladder()
  _ = ladder.ask_for(:dimmed, at(10s))
  expect not ladder.input(:press("a"), at(20s)).should_deliver
  expect not ladder.input(:release("a"), at(20.1s)).should_deliver
  status = ladder.tick(at(23s))
  expect status.stage == :controls_hidden and status.next == coming(:dimmed, 57s)
  expect ladder.ask_for(:dimmed, at(30s)).stage == :dimmed
  expect ladder.new_session(at(32s)).stage == :active
}

test "the press that turned the screen off gets its release, which doesn't wake it" {
  var ladder = readme_ladder()
  expect ladder.input(:press("off"), at(10s)).should_deliver
  _ = ladder.ask_for(:dimmed, at(10s))
  release = ladder.input(:release("off"), at(10.1s))
  expect release.should_deliver and release.status.stage == :dimmed
}

test "input wakes it however soon that comes, and starts the wake guard" {
  var ladder = readme_ladder()
  _ = ladder.ask_for(:dimmed, at(10s))
  scroll = ladder.input(:scroll, at(10s))
  expect not scroll.should_deliver and scroll.status.stage == :active
  expect not ladder.input(:press("a"), at(10.2s - 1us)).should_deliver
  expect ladder.input(:press("b"), at(10.2s)).should_deliver
}

test "someone who comes back in a sibling window wakes it" {
  var ladder = readme_ladder()
  _ = ladder.ask_for(:dimmed, at(10s))
  status = ladder.sibling_activity([at(30s)], at(30s))
  expect status.stage == :controls_hidden and status.next == coming(:dimmed, 60s)
  expect status.end?.remaining == 300s
}

test "only time passes if the stage is due already, or the session has ended" {
  var ladder = readme_ladder()
  status = ladder.ask_for(:dimmed, at(250s))
  expect status.stage == :warning and status.next == coming(:signed_out, 50s)
  expect ladder.ask_for(:dimmed, at(300s)).stage == :signed_out
}

test "any name but a quiet or dark stage's is refused, and no time passes" {
  var ladder = readme_ladder()
  _ = ladder.tick(at(10s))
  name: Screen = each(:warning, :signed_out, :active, :closing)
  expect ladder.ask_for(name, at(20s)) fails NotQuietOrDark {}
  expect ladder.status().stage == :controls_hidden and ladder.status().next == coming(:dimmed, 50s)
}

test "the refusal says what was wrong" {
  var ladder = readme_ladder()
  expect ladder.ask_for(:warning, at(0s)) fails refusal
    and "{refusal}" == "that isn't one of the plan's quiet or dark stages"
}

test "a hold still blocks the stage, and its removal starts the wait again" {
  var ladder = readme_ladder()
  _ = ladder.add_hold("film", [:dimmed], at(1s))
  expect ladder.ask_for(:dimmed, at(10s)).stage == :controls_hidden
  expect ladder.input(:move(Point { x: 0, y: 0 }), at(11s)).should_deliver
  status = ladder.remove_hold("film", at(20s))
  expect status.stage == :controls_hidden and status.next == coming(:dimmed, 60s)
  expect ladder.ask_for(:dimmed, at(20s)).stage == :dimmed
}

test "a notice keeps the stage back, and its dismissal starts the wait again" {
  var ladder = join(notice_plan(), 590s)
  _ = ladder.ask_for(:dimmed, at(each(595s, 605s)))
  status = ladder.tick(at(610s))
  expect status.stage == :controls_hidden and status.notice?.name == :closing_soon
  expect ladder.dismiss(:closing_soon, at(620s)).next == coming(:dimmed, 60s)
}

test "a stage that comes after a prompt covers it, until someone wakes the screen" {
  var plan = kiosk.plan()
  plan.stages[1] = Stage { name: :warning, kind: :prompt, after: 240s }
  plan.stages[2] = Stage { name: :dimmed, kind: :dark, after: 270s }
  var ladder = Ladder<Screen>.new(plan, at(0s))
  expect ladder.ask_for(:dimmed, at(1s)).next == coming(:signed_out, 299s)
  expect ladder.input(:press("a"), at(250s)).status.stage == :warning
}

test "turning the screen off and on again earns no longer wait" {
  var ladder = readme_ladder()
  for time in [10s, 20s, 30s] {
    _ = ladder.ask_for(:dimmed, at(time))
    _ = ladder.input(:scroll, at(time + 1s))
  }

  status = ladder.tick(at(40s))
  expect status.stage == :controls_hidden and status.next == coming(:dimmed, 51s)
}

// Two quick wakes have earned dimmed a wait of 2m, which began at 122s.
fn patient_ladder() -> Ladder<Screen> {
  var ladder = readme_ladder()
  for time in [61s, 122s] { _ = ladder.input(:scroll, at(time)) }
  ladder
}

test "nor does it lose one, even after the stage would have come by itself" {
  var ladder = patient_ladder()
  _ = ladder.ask_for(:dimmed, at(130s))
  woken = each(150s, 243s, 300s)
  _ = ladder.input(:scroll, at(woken))
  status = ladder.tick(at(woken + 10s))
  expect status.stage == :controls_hidden and status.next == coming(:dimmed, 110s)
}

test "a run of quick wakes carries on past it" {
  var ladder = readme_ladder()
  _ = ladder.input(:scroll, at(61s))
  _ = ladder.ask_for(:dimmed, at(70s))
  _ = ladder.input(:scroll, at(100s))
  _ = ladder.input(:scroll, at(161s))
  expect ladder.tick(at(171s)).next == coming(:dimmed, 110s)
}

test "wakes count as usual once anything has started the wait again" {
  var ladder = patient_ladder()
  _ = ladder.ask_for(:dimmed, at(130s))
  match each(0..3) {
    0 => _ = ladder.input(:hint, at(140s))
    1 => _ = ladder.sibling_activity([at(140s)], at(140s))
    else => {
      _ = ladder.add_hold("film", [:dimmed], at(135s))
      _ = ladder.remove_hold("film", at(140s))
    }
  }

  (delay, wait) = each((5s, 3m), (6s, 1m))
  _ = ladder.input(:scroll, at(260s + delay))
  expect ladder.tick(at(270s + delay)).next == coming(:dimmed, wait - 10s)
}

test "asking for a stage that came by itself leaves its wake quick or slow" {
  var ladder = patient_ladder()
  _ = ladder.ask_for(:dimmed, at(each(242s, 246s)))
  (woken, wait) = each((247s, 3m), (248s, 1m))
  _ = ladder.input(:scroll, at(woken))
  expect ladder.tick(at(woken + 10s)).next == coming(:dimmed, wait - 10s)
}

test "a report that's passed again doesn't wake it" {
  var ladder = readme_ladder()
  report = at(each(5s, 10s, 12s))
  _ = ladder.sibling_activity([report], at(10s))
  _ = ladder.ask_for(:dimmed, at(10s))
  now = at(each(10s, 11s, 20s))
  var untouched = copy ladder
  status = ladder.sibling_activity([report], now)
  expect status.stage == :dimmed and status == untouched.tick(now)
}

test "a late report of earlier activity puts off only the other stages" {
  var ladder = readme_ladder()
  _ = ladder.ask_for(:dimmed, at(10s))
  status = ladder.sibling_activity([at(10s)], at(11s))
  expect status.stage == :dimmed and status.end?.remaining == 299s

  // It's still the stage that asking brought, so this wake doesn't begin a run of quick ones.
  for time in [12s, 73s] { _ = ladder.input(:scroll, at(time)) }
  expect ladder.tick(at(83s)).next == coming(:dimmed, 50s)
}

test "a late report of later activity wakes it, from when that happened" {
  var ladder = readme_ladder()
  _ = ladder.ask_for(:dimmed, at(10s))
  status = ladder.sibling_activity([at(10s + 1us), at(5s)], at(30s))
  expect status.stage == :controls_hidden and status.next == coming(:dimmed, 40s + 1us)
}

test "no sibling wakes a local stage" {
  var ladder = readme_ladder()
  _ = ladder.ask_for(:controls_hidden, at(1s))
  expect ladder.sibling_activity([at(2s)], at(2s)).stage == :controls_hidden
}

test "a sibling can still wake it after the clock is set back" {
  var ladder = readme_ladder()
  _ = ladder.ask_for(:dimmed, at(50s))
  expect ladder.tick(at(10s)).stage == :dimmed
  expect ladder.sibling_activity([at(11s)], at(12s)).next == coming(:dimmed, 59s)
}
