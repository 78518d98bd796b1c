import idleladder { Countdown, End, Ladder, ShownNotice, UnknownStage }
import ./kiosk { Screen, at }

// A session in which a film has been playing since 1s.
fn watching() -> Ladder<Screen> {
  var ladder = Ladder<Screen>.new(kiosk.notice_plan(), at(0s))
  _ = ladder.add_hold("film", [:dimmed, :warned, :signed_out], at(1s))
  _ = ladder.tick(at(10s))
  ladder
}

fn joined(now: Duration) -> Ladder<Screen> {
  Ladder<Screen>.new(kiosk.notice_plan(), at(now), started: at(0s))
}

fn shown(name: Screen, remaining: Duration) -> ShownNotice<Screen> {
  ShownNotice { name, remaining }
}

fn coming(stage: Screen, notice: Screen?, remaining: Duration) -> Countdown<Screen> {
  Countdown { stage, notice, remaining }
}

test "someone who's watching a film gets each notice, and none after the end" {
  var ladder = watching()
  expect ladder.status().stage == :bare and ladder.status().notice is none
  expect ladder.status().next == coming(:bare, :closing_soon, 590s)
  expect ladder.tick(at(600s - 1us)).notice is none
  expect ladder.tick(at(600s)).notice == shown(:closing_soon, 600s)
  expect ladder.status().next == coming(:bare, :closing, 540s)
  expect ladder.tick(at(1140s)).notice == shown(:closing, 60s)
  expect ladder.status().next == coming(:signed_out, none, 60s)
  status = ladder.tick(at(1200s))
  expect status.stage == :signed_out and status.end?.cause == :limit and status.notice is none
}

test "a notice shows even if idleness will end the session first" {
  var ladder = joined(500s)
  status = ladder.tick(at(600s))
  expect status.notice == shown(:closing_soon, 600s)
  expect status.end == End { cause: :idle, remaining: 200s }
  ended = ladder.tick(at(800s))
  expect ended.stage == :signed_out and ended.end?.cause == :idle and ended.notice is none
}

test "a long gap skips to the last notice that's due" {
  var ladder = watching()
  expect ladder.tick(at(1199s)).notice == shown(:closing, 1s)
}

test "setting the clock back neither puts a notice off nor hides it" {
  var ladder = watching()
  _ = ladder.tick(at(590s))
  expect ladder.tick(at(100s)).notice is none
  expect ladder.status().next == coming(:bare, :closing_soon, 10s)
  expect ladder.tick(at(110s)).notice == shown(:closing_soon, 600s)
  expect ladder.tick(at(0s)).notice == shown(:closing_soon, 600s)
}

test "no input, report or hold moves a notice" {
  var ladder = watching()
  (now, notice) = each((700s, shown(:closing_soon, 500s)), (1140s, shown(:closing, 60s)))
  status = match each(0..5) {
    0 => ladder.input(:press("a"), at(now)).status
    1 => ladder.input(:confirm, at(now)).status
    2 => ladder.sibling_activity([at(now)], at(now))
    3 => ladder.add_hold("all", [:bare, :dimmed, :warned, :signed_out], at(now))
    else => ladder.remove_hold("film", at(now))
  }

  expect status.notice == notice
}

test "a window that joins late starts with the notice, and no hold can name it" {
  var ladder = joined(1170s)
  status = ladder.status()
  expect status.stage == :active and status.notice == shown(:closing, 30s)
  expect ladder.add_hold("film", [:closing], at(1175s)) fails UnknownStage { index: 0 }
  expect ladder.status() == status
}

test "the countdown to a stage keeps the notice that's showing" {
  expect joined(700s).status().next == coming(:bare, :closing_soon, 3s)
}

test "a stage and a notice that come together share a countdown" {
  expect joined(597s).status().next == coming(:bare, :closing_soon, 3s)
}

test "a notice that's due just as the session ends is never counted down to" {
  var ladder = joined(300s)
  expect ladder.tick(at(590s)).next == coming(:signed_out, none, 10s)
  expect ladder.tick(at(600s)).notice is none
}

// A window whose screen was dimmed from 560s until the first notice came, at 600s.
fn lit_by_a_notice() -> Ladder<Screen> {
  var ladder = joined(500s)
  _ = ladder.tick(at(560s))
  _ = ladder.tick(at(600s))
  ladder
}

test "a notice lights a dark screen, and the other stages come on time" {
  var ladder = joined(500s)
  dark = ladder.tick(at(560s))
  expect dark.stage == :dimmed and dark.next == coming(:bare, :closing_soon, 40s)
  lit = ladder.tick(at(600s))
  expect lit.stage == :bare and lit.notice == shown(:closing_soon, 600s)
  expect lit.end == End { cause: :idle, remaining: 200s }
  expect lit.next == coming(:warned, :closing_soon, 140s)
  ended = ladder.tick(at(800s))
  expect ended.stage == :signed_out and ended.end?.cause == :idle and ended.notice is none
}

test "a dark stage that's due together with a notice doesn't come" {
  var ladder = joined(540s)
  expect ladder.tick(at(550s)).next == coming(:bare, :closing_soon, 50s)
  expect ladder.tick(at(600s)).stage == :bare
}

test "a notice uncovers a warning that a later dark stage was hiding" {
  var plan = kiosk.notice_plan()
  plan.stages[1].kind = :warning
  plan.stages[2].kind = :dark
  var ladder = Ladder<Screen>.new(plan, at(350s), started: at(0s))
  expect ladder.tick(at(590s)).stage == plan.stages[2].name
  expect ladder.tick(at(600s)).stage == plan.stages[1].name
}

test "a press aimed at the dark screen is swallowed when a notice has only just lit it" {
  var ladder = lit_by_a_notice()
  expect not ladder.input(:press("a"), at(600.1s)).should_deliver
  expect not ladder.input(:release("a"), at(600.5s)).should_deliver
  outcome = ladder.input(:press("a"), at(601s))
  expect outcome.should_deliver and outcome.status.stage == :active
  expect outcome.status.notice == shown(:closing_soon, 599s)
  expect outcome.status.end?.remaining == 300s
}

test "a press is swallowed if the app hasn't yet been told of the notice that lights the screen" {
  var ladder = joined(500s)
  _ = ladder.tick(at(560s))
  expect not ladder.input(:press("a"), at(650s)).should_deliver
}

test "a notice that comes on a lit screen swallows nothing" {
  var ladder = joined(550s)
  expect ladder.input(:press("a"), at(each(600s, 610s, 700s))).should_deliver
}
