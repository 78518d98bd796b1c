import idleladder { Input, Ladder, Plan, Point, Role, Roles }
import ./kiosk { Screen, at }

fn to(x: Int, y: Int) -> Input { :move(Point { x, y }) }

test "the first position isn't a move" {
  var ladder = kiosk.ladder()
  expect ladder.input(to(500, 500), at(100s)).status.stage == :dimmed
}

test "a move has to leave the circle around the resting place" {
  for (x, y, counts) in [
    (4, 0, false),
    (0, -4, false),
    (2, 3, false),
    (3, 3, true),
    (-5, 0, true),
  ] {
    var ladder = kiosk.ladder()
    _ = ladder.input(to(0, 0), at(0s))
    expect ladder.input(to(x, y), at(100s)).status.stage == if counts { :active } else { :dimmed }
  }
}

test "a trembling or drifting pointer doesn't keep the session open" {
  var ladder = kiosk.ladder()
  pixels_per_second = each(0, 1)
  for tenth in 0..3000 {
    input = to(tenth / 10 * pixels_per_second + tenth % 3, tenth % 2)
    expect ladder.input(input, at(tenth * 100ms)).counted_as == :ignored
  }

  expect ladder.tick(at(300s)).has_ended()
}

test "small steps add up to a move when they come quickly" {
  var ladder = kiosk.ladder()
  for x in 0..=4 {
    expect ladder.input(to(x, 0), at(30s + x * 16ms)).counted_as == :ignored
  }

  expect ladder.input(to(5, 0), at(30s + 80ms)).counted_as == :presence
}

// A hand slows to a stop, 4 units past its last real move.
fn ladder_with_a_stopped_pointer() -> Ladder<Screen> {
  var ladder = kiosk.readme_ladder()
  for (x, time) in [(0, 0s), (100, 1s), (104, 1.1s)] { _ = ladder.input(to(x, 0), at(time)) }
  ladder
}

test "a bump of the desk doesn't dismiss the warning" {
  var ladder = ladder_with_a_stopped_pointer()
  bump = ladder.input(to(105, 0), at(290s))
  expect bump.counted_as == :ignored
  expect bump.status.stage == :warning and bump.status.end?.remaining == 11s
}

test "a move away from where the pointer stopped does" {
  var ladder = ladder_with_a_stopped_pointer()
  move = ladder.input(to(96, 0), at(290s))
  expect move.counted_as == :presence
  expect move.status.stage == :active and move.status.end?.remaining == 300s
}

test "moves are measured from the resting place until the settling time has passed" {
  var ladder = ladder_with_a_stopped_pointer()
  (time, role) = each((1.9s, Role.presence), (2s - 1us, Role.presence), (2s, Role.ignored))
  expect ladder.input(to(105, 0), at(time)).counted_as == role
}

test "a bump of the desk doesn't light a screen that was turned off" {
  var ladder = ladder_with_a_stopped_pointer()
  _ = ladder.ask_for(:dimmed, at(3s))
  status = ladder.input(to(105, 0), at(20s)).status
  expect status.stage == :dimmed and status.end?.remaining == 281s
}

test "a drift of 3 units every 0.9s doesn't keep the session open" {
  var ladder = kiosk.readme_ladder()
  for step in 0..=333 {
    expect ladder.input(to(3 * step, 0), at(step * 0.9s)).counted_as == :ignored
  }

  expect not ladder.tick(at(300s - 1us)).has_ended()
  expect ladder.tick(at(300s)).has_ended()
}

test "a tremble that's wider than the radius from side to side counts as presence" {
  var ladder = kiosk.readme_ladder()
  _ = ladder.input(to(-3, 0), at(0s))
  expect ladder.input(to(3, 0), at(100s)).counted_as == :presence
  expect ladder.input(to(-3, 0), at(100.5s)).counted_as == :presence
}

test "a tremble that's no wider counts as nothing" {
  var ladder = kiosk.readme_ladder()
  _ = ladder.input(to(-2, 0), at(0s))
  expect ladder.input(to(2, 0), at(100s)).counted_as == :ignored
  back = ladder.input(to(-2, 0), at(100.5s))
  expect back.counted_as == :ignored
  expect back.status.stage == :dimmed and back.status.end?.remaining == 199.5s
}

test "a tiny move is still delivered on a lit screen, for precise work" {
  var ladder = kiosk.ladder()
  expect ladder.input(to(0, 0), at(1s)).should_deliver
  expect ladder.input(to(1, 0), at(2s)).should_deliver
  expect not ladder.input(to(0, 0), at(100s)).should_deliver
}

test "a touch that arrives as a move and then a press doesn't click on a dark screen" {
  var ladder = kiosk.ladder()
  _ = ladder.input(to(0, 0), at(0s))
  expect ladder.input(to(300, 200), at(100s)).status.stage == :active
  expect not ladder.input(:press("finger"), at(100s + 5ms)).should_deliver
  expect not ladder.input(:release("finger"), at(101s)).should_deliver
}

test "moves can be made to only wake the screen" {
  plan = Plan { ..kiosk.plan(), roles: Roles { move: :wake_only } }
  var ladder = Ladder<Screen>.new(plan, at(0s))
  _ = ladder.input(to(0, 0), at(0s))
  status = ladder.input(to(50, 0), at(100s)).status
  expect status.stage == :active and status.end?.remaining == 200s
}

test "the farthest points don't overflow" {
  var ladder = kiosk.ladder()
  _ = ladder.input(to(Int.min_value(), Int.min_value()), at(0s))
  expect ladder.input(to(Int.max_value(), Int.max_value()), at(1s)).counted_as == :presence
}
