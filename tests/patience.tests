import idleladder { Input, Ladder, Stage }
import ./kiosk { Screen, at, stages_to_come }

// Someone who reads without touching anything, and wakes the screen each time that it dims.
type Reader { ladder: Ladder<Screen>, now: Moment = at(0s) }

// Dimming may wait up to 200s. The later stages may be given room to grow too.
fn reader(warning_up_to: Duration? = none, ending_up_to: Duration? = none) -> Reader {
  var plan = kiosk.plan()
  plan.stages[1].up_to = 200s
  plan.stages[2].up_to = warning_up_to
  plan.stages[3].up_to = ending_up_to
  Reader { ladder: Ladder<Screen>.new(plan, at(0s)) }
}

// Returns how long the screen took to dim.
fn Reader.wake_after(edit self, delay: Duration, input: Input = :scroll) -> Duration {
  start = @now
  while @ladder.status().stage != :dimmed {
    next = @ladder.status().next else panic("the screen never dimmed")
    @now += next.remaining
    _ = @ladder.tick(@now)
  }

  waited = @now - start
  @now += delay
  _ = @ladder.input(input, @now)
  waited
}

test "the wait grows from the second quick wake, and stops at up_to" {
  var reader = reader()
  for wait in [60s, 60s, 120s, 180s, 200s, 200s] { expect reader.wake_after(5s) == wait }
  expect reader.ladder.status().end?.remaining == 300s
}

test "a slow wake takes the wait back to the start" {
  var reader = reader()
  for _ in 0..2 { _ = reader.wake_after(1s) }
  expect reader.wake_after(5s + 1us) == 120s
  for wait in [60s, 60s, 120s] { expect reader.wake_after(1s) == wait }
}

test "a stage without up_to never waits longer" {
  var reader = Reader { ladder: kiosk.ladder() }
  for _ in 0..5 { expect reader.wake_after(1s) == 60s }
}

test "later stages that have room grow with it" {
  var reader = reader(warning_up_to: 10m, ending_up_to: 11m)
  for _ in 0..2 { _ = reader.wake_after(1s) }
  expect reader.ladder.status().end?.remaining == 10m
  expect reader.ladder.status().next?.remaining == 10s
}

test "input that only wakes earns a longer wait, but doesn't put off the end" {
  var reader = reader(warning_up_to: 10m, ending_up_to: 11m)
  for _ in 0..2 { _ = reader.wake_after(1s, :hint) }
  expect reader.ladder.tick(at(239s)).stage == :controls_hidden
  expect reader.ladder.tick(at(300s)).has_ended()
}

test "a longer wait that hints earned reaches the ending only once someone is present" {
  var reader = reader(warning_up_to: 10m, ending_up_to: 11m)
  for _ in 0..2 { _ = reader.wake_after(1s, :hint) }
  expect reader.ladder.status().end?.remaining == at(300s) - reader.now
  expect reader.ladder.input(:scroll, reader.now).status.end?.remaining == 10m
}

test "a hint doesn't let a dark stage overtake a warning whose wait has grown" {
  var plan = kiosk.plan()
  plan.stages[1] = Stage { name: :warning, kind: :warning, after: 240s, up_to: 480s }
  plan.stages[2] = Stage { name: :dimmed, kind: :dark, after: 270s, up_to: 540s }
  plan.stages[3].up_to = 600s
  var ladder = Ladder<Screen>.new(plan, at(0s))
  for time in [241s, 482s] { _ = ladder.input(:scroll, at(time)) }
  _ = ladder.input(:hint, at(483s))
  if each(false, true) {
    _ = ladder.sibling_activity([at(900s)], at(900s))
  } else {
    _ = ladder.add_hold("video", [:warning, :dimmed, :signed_out], at(500s))
    _ = ladder.remove_hold("video", at(900s))
  }

  expect ladder.tick(at(900s + 480s)).stage == :warning
  expect ladder.tick(at(900s + 540s)).stage == :dimmed
}

test "a quick wake of one stage loses a longer wait that it had from the stage before" {
  var plan = kiosk.readme_plan()
  plan.stages[0].up_to = 30s
  var ladder = Ladder<Screen>.new(plan, at(0s))
  for time in [4s, 8s, 15s] { _ = ladder.input(:scroll, at(time)) }
  expect stages_to_come(ladder, 15s).first_items(2) == [(:controls_hidden, 24s), (:dimmed, 195s)]
  _ = ladder.input(:scroll, at(196s))
  expect stages_to_come(ladder, 196s).first_items(2) == [(:controls_hidden, 199s), (:dimmed, 256s)]
}

test "a new session forgets what the last one earned" {
  var reader = reader()
  for _ in 0..3 { _ = reader.wake_after(1s) }
  _ = reader.ladder.new_session(reader.now)
  expect reader.wake_after(1s) == 60s
}
