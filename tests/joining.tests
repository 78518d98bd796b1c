// A window that opens in a session that has already begun, such as a restored tab.
import idleladder { End, Ladder, Plan }
import ./kiosk { Nudge, Screen, at, join, notice_plan, readme_plan, stages_to_come }

test "a tab that's restored after the idle ending finds the session ended" {
  var ladder = join(readme_plan(), 2h, started: 0s, last_active: 0s)
  expect ladder.status().stage == :signed_out
  expect ladder.status().end == End { cause: :idle, remaining: 0s }
  expect not ladder.input(:press("a"), at(2h + 1s)).should_deliver
  expect ladder.sibling_activity([at(2h + 2s)], at(2h + 2s)).has_ended()
}

test "a window can begin with the warning, and a press answers it" {
  var ladder = join(readme_plan(), 290s, started: 0s, last_active: 40s)
  expect ladder.status().stage == :warning and ladder.status().end?.remaining == 50s
  press = ladder.input(:press("a"), at(291s))
  expect press.should_deliver and press.status.end?.remaining == 300s
}

test "a window that begins dark swallows the press that wakes it, with its release" {
  var ladder = join(readme_plan(), 100s, started: 0s, last_active: 0s)
  expect not ladder.input(:press("a"), at(100s)).should_deliver
  expect not ladder.input(:release("a"), at(101s)).should_deliver
}

test "a local stage counts from the last activity too" {
  expect join(readme_plan(), 13s, started: 0s, last_active: 10s).status().stage == :controls_hidden
}

test "activity in the future counts as now" {
  status = join(readme_plan(), 100s, started: 0s, last_active: 200s).status()
  expect status.stage == :active and status.end?.remaining == 300s
}

test "activity from before the start counts as the start" {
  status = join(readme_plan(), 200s, started: 100s, last_active: 0s).status()
  expect status.stage == :dimmed and status.end?.remaining == 200s
}

test "with no start, the session started at the last activity" {
  var ladder = join(readme_plan(), 200s, started: none, last_active: 0s)
  expect ladder.status().stage == :dimmed and ladder.status().end?.remaining == 100s
  end = ladder.add_hold("video", [:signed_out], at(200s)).end
  expect end == End { cause: :limit, remaining: 8h - 200s }
}

test "with no last activity, a window joins with someone present" {
  status = join(readme_plan(), 2h, started: 0s, last_active: none).status()
  expect status.stage == :active and status.end?.remaining == 300s
}

test "a window that joins a session gets only what's left of the limit" {
  plan = Plan { ..kiosk.plan(), limit: 2m }
  expect Ladder<Screen>.new(plan, at(90s), started: at(0s)).status().end?.remaining == 30s
  expect Ladder<Screen>.new(plan, at(2m), started: at(0s)).status().has_ended()
  expect Ladder<Screen>.new(plan, at(0s), started: at(1h)).status().end?.remaining == 2m
}

test "the first wake is quick or slow by when the stage's wait ran out, and not by the joining" {
  (joined, dimmed) = each((62s, 244s), (100s, 222s))
  var ladder = join(readme_plan(), joined, started: 0s, last_active: 0s)
  for time in [joined + 1s, joined + 62s] { _ = ladder.input(:scroll, at(time)) }
  expect stages_to_come(ladder, joined + 62s)[1] == (:dimmed, dimmed)
}

test "a last activity in the future isn't a report, so a report of that time counts once" {
  var ladder = join(readme_plan(), 100s, started: 0s, last_active: 200s)
  for (now, end) in [(150s, 300s), (160s, 290s), (210s, 240s)] {
    expect ladder.sibling_activity([at(200s)], at(now)).end?.remaining == end
  }
}

// These count in tens of seconds, so that they often land on a stage, a notice or the limit.
type Gap = Int where 0 <= it <= 130

test "a window that joins is like one that was left open" (busy: Gap, idle: Gap, nudge: Nudge) {
  last_active = busy * 10s
  var now = last_active + max(idle * 10s + nudge * 1us, 0s)
  var joined = join(notice_plan(), now, started: 0s, last_active)
  var open = Ladder<Screen>.new(notice_plan(), at(last_active), started: at(0s))
  expect joined.status() == open.tick(at(now))
  while open.status().next is some(next) {
    now += next.remaining
    expect joined.tick(at(now)) == open.tick(at(now))
  }
}
