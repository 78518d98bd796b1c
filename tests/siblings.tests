import idleladder { End, Ladder, Plan }
import ./kiosk { Screen, at, coming, readme_plan }

test "a sibling's activity counts from when it happened" {
  var ladder = kiosk.ladder()
  status = ladder.sibling_activity([at(220s)], at(250s))
  expect status.stage == :controls_hidden and status.end?.remaining == 270s
}

test "a local stage ignores siblings" {
  var plan = kiosk.plan()
  plan.stages[0].is_local = true
  var ladder = Ladder<Screen>.new(plan, at(0s))
  expect ladder.sibling_activity([at(100s)], at(100s)).stage == :controls_hidden
}

test "an old or repeated report changes nothing" {
  var ladder = kiosk.ladder()
  before = ladder.sibling_activity([at(50s)], at(100s))
  expect ladder.sibling_activity([at(50s), at(20s), at(-9h)], at(100s)) == before
}

test "a window that slept catches up on a sibling that was busy throughout" {
  var ladder = kiosk.ladder()
  expect ladder.sibling_activity([at(800s), at(299s), at(598s)], at(805s)).stage == :active
}

test "activity after the session ran out doesn't save it" {
  var ladder = kiosk.ladder()
  expect ladder.sibling_activity([at(100s), at(400s)], at(401s)).has_ended()
}

test "a late report doesn't undo an end that has been reported" {
  var ladder = kiosk.ladder()
  expect ladder.tick(at(300s)).has_ended()
  expect ladder.sibling_activity([at(299s)], at(300s)).has_ended()
}

test "a report from the future counts as now, and only once" {
  var ladder = kiosk.ladder()
  expect ladder.sibling_activity([at(9h)], at(100s)).end?.remaining == 300s
  expect ladder.sibling_activity([at(9h)], at(200s)).end?.remaining == 200s
}

test "a report from the future doesn't count again when its time comes" {
  var ladder = kiosk.ladder()
  for second in 100..400 { _ = ladder.sibling_activity([at(350s)], at(second * 1s)) }
  expect ladder.tick(at(400s)).has_ended()
}

test "a report that's read again and again doesn't count twice when the clock is set back" {
  var ladder = kiosk.ladder()
  _ = ladder.sibling_activity([at(250s)], at(250s))
  for second in 0..300 { _ = ladder.sibling_activity([at(250s)], at(second * 1s)) }
  expect ladder.tick(at(300s)).has_ended()
}

// A sibling reports on time at 10:00:01, and the clock then goes back to 9:00:02.
fn ladder_after_a_set_back() -> Ladder<Screen> {
  var ladder = Ladder<Screen>.new(readme_plan(), at(10h))
  _ = ladder.sibling_activity([at(10h + 1s)], at(10h + 1s))
  _ = ladder.tick(at(9h + 2s))
  ladder
}

test "after a set-back, a report that's just ahead counts as now, and only once" {
  var ladder = ladder_after_a_set_back()
  now = at(9h + 4m)
  expect ladder.sibling_activity([now + 5ms], now).end?.remaining == 300s
  expect ladder.sibling_activity([now + 5ms], now + 10s).end?.remaining == 290s
}

test "after a set-back, a report can be at most 1s ahead" {
  var ladder = ladder_after_a_set_back()
  now = at(9h + 4m)
  expect ladder.sibling_activity([now + each(2s, 1s + 1us)], now).end?.remaining == 62s
  expect ladder.sibling_activity([now + 1s], now).end?.remaining == 300s
}

test "after a set-back, a busy sibling whose clock is just ahead keeps the session open" {
  var ladder = ladder_after_a_set_back()
  for minute in 1..=90 {
    now = at(9h + minute * 1m)
    expect ladder.sibling_activity([now + 5ms], now).end?.remaining == 300s
  }
}

test "a report that was too far ahead after a set-back doesn't count when it's nearer" {
  var ladder = ladder_after_a_set_back()
  now = at(9h + 4m)
  _ = ladder.sibling_activity([now + 2s], now)
  pause = each(1s, 2s, 3s)
  expect ladder.sibling_activity([now + 2s], now + pause).end?.remaining == 62s - pause
}

test "after a set-back, a report that's later than all that came on time counts" {
  var ladder = ladder_after_a_set_back()
  expect ladder.sibling_activity([at(10h + 1s + 1us)], at(9h + 4m)).end?.remaining == 300s
}

test "a report that came after the end doesn't count in the next session" {
  var ladder = kiosk.ladder()
  expect ladder.tick(at(1h)).has_ended()
  _ = ladder.sibling_activity([at(9h)], at(1h))
  _ = ladder.new_session(at(1h))
  expect ladder.sibling_activity([at(9h)], at(1h + 100s)).end?.remaining == 200s
}

type Tens = Int where 0 <= it <= 20

// A sibling's report is up to 100s behind or ahead.
data Turn { pause: Tens, report: Tens?, starts_over: Bool }

test "passing every report again changes nothing" (turns: List<Turn>) {
  var once = kiosk.ladder(), again = kiosk.ladder(), reports = List<Moment>(), now = at(0s)
  for turn in turns {
    now += turn.pause * 10s
    known = reports.size
    if turn.report is some(tens) { reports.push_unique(now + (tens - 10) * 10s) }
    expect again.sibling_activity(reports, now) == once.sibling_activity(reports[known..], now)
    if turn.starts_over { expect again.new_session(now) == once.new_session(now) }
  }
}

type Halves = Int where 0 <= it <= 8

// A report is up to 2s behind or ahead, and the clock goes back by up to 4s.
data NearTurn { pause: Halves, report: Halves, set_back: Halves? }

test "a report counts only once between one set-back and the next" (turns: List<NearTurn>) {
  var ladder = kiosk.ladder(), passed = List<Moment>(), now = at(0s)
  for turn in turns {
    step = (turn.set_back.map(halves => -halves) else turn.pause) * 500ms
    now += step
    if step < 0s { passed.clear() }

    var untouched = copy ladder
    expect ladder.sibling_activity(passed, now) == untouched.tick(now)
    report = now + (turn.report - 4) * 500ms
    _ = ladder.sibling_activity([report], now)
    passed.push(report)
  }
}

test "a report counts only once, though there are so many that old ones are forgotten" {
  var ladder = kiosk.ladder()
  for second in 0..5000 {
    now = at(second * 1s)
    _ = ladder.sibling_activity([now + 200s], now)
  }

  reports = List.filled_by(5000, second => at(second * 1s + 200s))
  for second in 5000..5299 {
    expect ladder.sibling_activity(reports, at(second * 1s)).end?.remaining == (5299 - second) * 1s
  }
}

test "a busy sibling whose clock is ahead keeps the session open, after one that's further ahead" {
  var ladder = kiosk.ladder()
  _ = ladder.sibling_activity([at(9h)], at(0s))
  if each(false, true) { _ = ladder.new_session(at(0s)) }
  for turn in 1..=60 {
    now = at(turn * 10s)
    expect ladder.sibling_activity([now + 5ms], now).end?.remaining == 300s
  }
}

test "a sibling doesn't extend the limit" {
  var ladder = kiosk.ladder(limit: 100s)
  expect ladder.sibling_activity([at(99s)], at(100s)).has_ended()
}

test "windows that share their presence end together" {
  var windows = [kiosk.ladder(), kiosk.ladder(), kiosk.ladder()]
  for minute in 1..=30 {
    now = at(minute * 1m)
    for edit window in windows { expect not window.tick(now).has_ended() }

    // Two are used at the same moment, and each report goes to all three a little later.
    expect windows[0].input(:press("a"), now).counted_as == :presence
    expect windows[1].input(:scroll, now).counted_as == :presence
    for edit window in windows { _ = window.sibling_activity([now, now], now + 2s) }
  }

  for edit window in windows { expect window.tick(at(34m)).end?.remaining == 1m }
}

test "busy windows that joined at different times reach the limit together" {
  plan = Plan { ..kiosk.plan(), limit: 10m }
  var windows = List<Ladder<Screen>>()
  for turn in 0..9 {
    now = at(turn * 70.25s)
    windows.push(Ladder<Screen>.new(plan, now, started: at(0s)))
    for edit window in windows { expect window.input(:scroll, now).counted_as == :presence }
    for edit window in windows { _ = window.sibling_activity([now], now + 1ms) }
  }

  for edit window in windows {
    expect window.tick(at(10m - 1us)).end == End { cause: :limit, remaining: 1us }
    expect window.tick(at(10m)).has_ended()
  }
}

test "a sibling doesn't share a longer wait, so it can end before the window in use has warned" {
  var plan = readme_plan()
  plan.stages[2].up_to = 12m
  plan.stages[3].up_to = 15m
  var in_use = Ladder<Screen>.new(plan, at(0s)), sibling = Ladder<Screen>.new(plan, at(0s))
  for now in [at(61s), at(122s)] {
    _ = in_use.input(:scroll, now)
    _ = sibling.sibling_activity([now], now)
  }

  status = in_use.tick(at(422s))
  expect status.stage == :dimmed and status.next == coming(:warning, 180s)
  expect status.end?.remaining == 300s
  expect sibling.tick(at(422s)).end == End { cause: :idle, remaining: 0s }
}
