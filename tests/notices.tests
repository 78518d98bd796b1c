import idleladder { End, Ladder, ShownNotice, UnknownNotice, UnknownStage }
import ./kiosk { Screen, at, coming, join, notice_plan }

// A session in which a film has been playing since 1s.
fn watching() -> Ladder<Screen> {
  var ladder = Ladder<Screen>.new(notice_plan(), at(0s))
  _ = ladder.add_hold("film", [:dimmed, :warning, :signed_out], at(1s))
  _ = ladder.tick(at(10s))
  ladder
}

fn shown(name: Screen, remaining: Duration) -> ShownNotice<Screen> {
  ShownNotice { name, remaining }
}

test "someone who's watching a film gets each notice, and none after the end" {
  var ladder = watching()
  expect ladder.status().stage == :controls_hidden and ladder.status().notice is none
  expect ladder.status().next == coming(:controls_hidden, 590s, notice: :closing_soon)
  expect ladder.tick(at(600s - 1us)).notice is none
  expect ladder.tick(at(600s)).notice == shown(:closing_soon, 600s)
  expect ladder.status().next == coming(:controls_hidden, 540s, notice: :closing)
  expect ladder.tick(at(1140s)).notice == shown(:closing, 60s)
  expect ladder.status().next == coming(:signed_out, 60s)
  status = ladder.tick(at(1200s))
  expect status.stage == :signed_out and status.end?.cause == :limit and status.notice is none
}

test "a notice shows even if idleness will end the session first" {
  var ladder = join(notice_plan(), 500s)
  status = ladder.tick(at(600s))
  expect status.notice == shown(:closing_soon, 600s)
  expect status.end == End { cause: :idle, remaining: 200s }
  ended = ladder.tick(at(800s))
  expect ended.stage == :signed_out and ended.end?.cause == :idle and ended.notice is none
}

test "a long gap skips to the last notice that's due" {
  var ladder = watching()
  expect ladder.tick(at(1199s)).notice == shown(:closing, 1s)
}

test "setting the clock back neither puts a notice off nor hides it" {
  var ladder = watching()
  _ = ladder.tick(at(590s))
  expect ladder.tick(at(100s)).notice is none
  expect ladder.status().next == coming(:controls_hidden, 10s, notice: :closing_soon)
  expect ladder.tick(at(110s)).notice == shown(:closing_soon, 600s)
  expect ladder.tick(at(0s)).notice == shown(:closing_soon, 600s)
}

test "no input, report or hold moves a notice" {
  var ladder = watching()
  (now, notice) = each((700s, shown(:closing_soon, 500s)), (1140s, shown(:closing, 60s)))
  status = match each(0..5) {
    0 => ladder.input(:press("a"), at(now)).status
    1 => ladder.input(:confirm, at(now)).status
    2 => ladder.sibling_activity([at(now)], at(now))
    3 => ladder.add_hold("all", [:controls_hidden, :dimmed, :warning, :signed_out], at(now))
    else => ladder.remove_hold("film", at(now))
  }

  expect status.notice == notice
}

test "a window that joins late starts with the notice, and no hold can name it" {
  var ladder = join(notice_plan(), 1170s)
  status = ladder.status()
  expect status.stage == :active and status.notice == shown(:closing, 30s)
  expect ladder.add_hold("film", [:closing], at(1175s)) fails UnknownStage { index: 0 }
  expect ladder.status() == status
}

test "the countdown to a stage keeps the notice that's showing" {
  expect join(notice_plan(), 700s).status().next
    == coming(:controls_hidden, 3s, notice: :closing_soon)
}

test "a stage and a notice that come together share a countdown" {
  expect join(notice_plan(), 597s).status().next
    == coming(:controls_hidden, 3s, notice: :closing_soon)
}

test "a notice that's due just as the session ends is never counted down to" {
  var ladder = join(notice_plan(), 300s)
  expect ladder.tick(at(590s)).next == coming(:signed_out, 10s)
  expect ladder.tick(at(600s)).notice is none
}

// A window whose screen was dimmed from 560s until the first notice came, at 600s.
fn lit_by_a_notice() -> Ladder<Screen> {
  var ladder = join(notice_plan(), 500s)
  _ = ladder.tick(at(560s))
  _ = ladder.tick(at(600s))
  ladder
}

test "a notice lights a dark screen, and the other stages come on time" {
  var ladder = join(notice_plan(), 500s)
  dark = ladder.tick(at(560s))
  expect dark.stage == :dimmed and dark.next == coming(:controls_hidden, 40s, notice: :closing_soon)
  lit = ladder.tick(at(600s))
  expect lit.stage == :controls_hidden and lit.notice == shown(:closing_soon, 600s)
  expect lit.end == End { cause: :idle, remaining: 200s }
  expect lit.next == coming(:warning, 140s, notice: :closing_soon)
  ended = ladder.tick(at(800s))
  expect ended.stage == :signed_out and ended.end?.cause == :idle and ended.notice is none
}

test "a dark stage that's due together with a notice doesn't come" {
  var ladder = join(notice_plan(), 540s)
  expect ladder.tick(at(550s)).next == coming(:controls_hidden, 50s, notice: :closing_soon)
  expect ladder.tick(at(600s)).stage == :controls_hidden
}

test "a notice uncovers a warning that a later dark stage was hiding" {
  var plan = notice_plan()
  plan.stages[1].kind = :warning
  plan.stages[2].kind = :dark
  var ladder = join(plan, 350s)
  expect ladder.tick(at(590s)).stage == plan.stages[2].name
  expect ladder.tick(at(600s)).stage == plan.stages[1].name
}

test "a press aimed at the dark screen is swallowed when a notice has only just lit it" {
  var ladder = lit_by_a_notice()
  expect not ladder.input(:press("a"), at(600.1s)).should_deliver
  expect not ladder.input(:release("a"), at(600.5s)).should_deliver
  outcome = ladder.input(:press("a"), at(601s))
  expect outcome.should_deliver and outcome.status.stage == :active
  expect outcome.status.notice == shown(:closing_soon, 599s)
  expect outcome.status.end?.remaining == 300s
}

test "a press is swallowed if the app hasn't yet been told of the notice that lights the screen" {
  var ladder = join(notice_plan(), 500s)
  _ = ladder.tick(at(560s))
  expect not ladder.input(:press("a"), at(650s)).should_deliver
}

test "a notice that comes on a lit screen swallows nothing" {
  var ladder = join(notice_plan(), 550s)
  expect ladder.input(:press("a"), at(each(600s, 610s, 700s))).should_deliver
}

test "dismissing a notice restarts the dark stage, and no other" {
  var ladder = lit_by_a_notice()
  status = ladder.dismiss(:closing_soon, at(650s))
  expect status.stage == :controls_hidden and status.notice is none
  expect status.next == coming(:dimmed, 60s)
  expect status.end == End { cause: :idle, remaining: 150s }
}

test "dismissing a notice again restarts nothing" {
  var ladder = lit_by_a_notice()
  _ = ladder.dismiss(:closing_soon, at(650s))
  expect ladder.dismiss(:closing_soon, at(700s)).next == coming(:dimmed, 10s)
}

test "a dismissal that comes too early does nothing" {
  var ladder = join(notice_plan(), 500s)
  expect ladder.dismiss(:closing_soon, at(599s)).stage == :dimmed
  expect ladder.tick(at(600s)).notice == shown(:closing_soon, 600s)
}

test "a later notice still comes after a dismissal" {
  var ladder = watching()
  status = ladder.dismiss(:closing_soon, at(600s))
  expect status.notice is none and status.next == coming(:controls_hidden, 540s, notice: :closing)
  expect ladder.tick(at(1140s)).notice == shown(:closing, 60s)
}

test "a notice that has been replaced, or that stays, can't be dismissed" {
  var ladder = watching()
  expect ladder.dismiss(:closing_soon, at(1150s)).notice == shown(:closing, 50s)
  expect ladder.dismiss(:closing, at(1155s)).notice == shown(:closing, 45s)
  status = ladder.new_session(at(1160s))
  expect status.stage == :active and status.notice is none
}

test "no earlier notice comes back after a dismissal, even one that stays" {
  var plan = notice_plan()
  plan.notices[0].stays = each(false, true)
  plan.notices[1].stays = false
  var ladder = join(plan, 1150s)
  expect ladder.dismiss(:closing, at(1160s)).notice is none
  expect ladder.tick(at(1199s)).notice is none
}

test "a new session forgets a dismissal" {
  var ladder = watching()
  _ = ladder.dismiss(:closing_soon, at(700s))
  _ = ladder.new_session(at(1000s))
  _ = ladder.add_hold("film", [:signed_out], at(1000s))
  expect ladder.tick(at(1600s)).notice == shown(:closing_soon, 600s)
}

test "dismissing what isn't a notice is refused, and changes nothing" {
  var ladder = join(notice_plan(), 1170s)
  status = ladder.status()
  expect ladder.dismiss(each(:dimmed, :active), at(1175s)) fails UnknownNotice {}
  expect ladder.status() == status
}

test "the refusal of a dismissal says what was wrong" {
  var ladder = kiosk.readme_ladder()
  expect ladder.dismiss(:dimmed, at(0s)) fails refusal
    and "{refusal}" == "that isn't one of the plan's notices"
}

test "a hold and a notice each keep the screen lit without the other" {
  var ladder = lit_by_a_notice()
  _ = ladder.add_hold("slides", [:dimmed], at(610s))
  _ = if each(true, false) {
    ladder.remove_hold("slides", at(620s))
  } else {
    ladder.dismiss(:closing_soon, at(620s))
  }

  expect ladder.tick(at(700s)).stage == :controls_hidden
}

test "input under a notice isn't a quick wake of the dark stage" {
  var ladder = join(notice_plan(), 550s)
  for now in [611s, 672s, 733s] { _ = ladder.input(:scroll, at(now)) }
  expect ladder.dismiss(:closing_soon, at(740s)).next == coming(:dimmed, 60s)
}

test "input under a notice isn't a slow wake of the dark stage" {
  var ladder = join(notice_plan(), 400s)
  for now in [461s, 522s] { _ = ladder.input(:scroll, at(now)) }
  _ = ladder.input(:scroll, at(700s))
  expect ladder.dismiss(:closing_soon, at(710s)).next == coming(:dimmed, 120s)
}
