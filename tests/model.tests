// Runs the package beside a plain model, on generated plans and histories. The model counts whole
// seconds from the start and stores when things happened, where the package keeps countdowns. It
// finds its own countdowns by trying each second in turn.
import idleladder {
  Cause, Countdown, End, Input, Jitter, Kind, Ladder, Patience, Plan, Point, Role, Roles, Stage,
}
import ./kiosk { at }

// The numbers are tiny, so that ties and near misses are common.
type Few = Int where 0 <= it <= 3
type Either = a | b
type Look = quiet | dark | warning | prompt

data Draft { look: Look, gap: Few, growth: Few, is_local: Bool }

data Setup {
  drafts: [Draft; 4],
  has_ending: Bool,
  has_limit: Bool,
  limit: Few,
  roles: Roles,
  within: Few,
  wakes: Few,
  wake_guard: Few,
}

type Action =
  | tick
  | long_gap(Few)
  | set_clock_back(Few)
  | press(Either)
  | repeat(Either)
  | release(Either)
  | move(Few, Few)
  | scroll
  | hint
  | confirm
  | siblings(Few, Few)
  | add_hold(Either, [Bool; 4])
  | remove_hold(Either)
  | new_session

data Step { delay: Few, action: Action }

// Stages are named 0 to 3, and this is the name for being in none of them.
const awake = -1
const last = 3
const settle = 2
const radius = 2

// Nothing in these plans waits this many seconds.
const horizon = 60

fn plan_of(setup: Setup) -> Plan<Int> {
  var stages = List<Stage<Int>>(), after = 0s, growth = 0s
  for name, draft in setup.drafts {
    after += (draft.gap + 1) * 1s
    growth += draft.growth * 2s
    kind = if setup.has_ending and name == last {
      Kind.ending
    } else {
      Kind.from_name(draft.look.name) else panic("each look is a kind")
    }

    stages.push(Stage { name, kind, after, up_to: after + growth, is_local: draft.is_local })
  }

  Plan {
    awake,
    stages,
    limit: if setup.has_ending and setup.has_limit { (setup.limit + 1) * 7s } else { none },
    roles: setup.roles,
    jitter: Jitter { radius, settle: settle * 1s },
    patience: Patience { within: setup.within * 1s, wakes: u32(setup.wakes + 1) },
    wake_guard: setup.wake_guard * 1s,
  }
}

type Model {
  plan: Plan<Int>,
  now: Int = 0,
  clock: Int = 0,
  started: Int = 0,
  // For each stage, every time that it has been put off until. The latest is the one that counts.
  put_off: List<List<Int>> = [],
  waits: List<Int> = [],
  streaks: List<Int> = [],
  holds: Map<Either, [Bool; 4]> = Map(),
  // The presses that haven't been released, and whether each was delivered.
  presses: List<(Text, Bool)> = [],
  closed_at: Int = -horizon,
  rest: (Point, Int)? = none,
  reports: List<Int> = [],
}

fn Model.begin(edit self) {
  @started = @now
  @waits = @plan.stages.map(stage => stage.after.seconds())
  @put_off = @waits.map(wait => [@now + wait])
  @streaks = [0, 0, 0, 0]
  @holds = Map()
}

fn Model.due(self, stage: Int) -> Int { @put_off[stage].max() else panic("each stage has a time") }
fn Model.is_held(self, stage: Int) -> Bool { @holds.any((_, blocks) => blocks[stage]) }

fn Model.is_reached(self, stage: Int, time: Int) -> Bool {
  not @is_held(stage) and time >= @due(stage)
}

fn Model.is_idle_over(self, time: Int) -> Bool {
  @plan.stages[last].kind is :ending and @is_reached(last, time)
}

fn Model.is_past_limit(self, time: Int) -> Bool {
  @plan.limit is some(limit) and time >= @started + limit.seconds()
}

fn Model.is_over(self, time: Int) -> Bool { @is_idle_over(time) or @is_past_limit(time) }

fn Model.stage(self, time: Int) -> Int {
  if @is_past_limit(time) { return last }
  for stage in reverse 0..=last {
    if @is_reached(stage, time) { return stage }
  }

  awake
}

fn Model.is_closed(self) -> Bool {
  stage = @stage(@now)
  stage != awake and @plan.stages[stage].kind is :dark | :ending
}

fn Model.next(self) -> Countdown<Int>? {
  for ahead in 1..horizon {
    stage = @stage(@now + ahead)
    if stage != @stage(@now) { return Countdown { stage, remaining: ahead * 1s } }
  }

  none
}

fn Model.end(self) -> End? {
  for time in @started..@now + horizon {
    if not @is_over(time) { continue }
    cause = if @is_past_limit(time) { Cause.limit } else { Cause.idle }
    return End { cause, remaining: max(time - @now, 0) * 1s }
  }

  none
}

// Returns whether the screen was dark or ended at the last call, or is now.
fn Model.pass(edit self, seconds: Int) -> Bool {
  was_closed = @is_closed()
  @now += max(seconds, 0)
  @clock += seconds
  is_closed = was_closed or @is_closed()
  if is_closed { @closed_at = @now }
  is_closed
}

fn Model.delivers(edit self, input: Input, is_closed: Bool) -> Bool {
  can_see = not is_closed and @now >= @closed_at + @plan.wake_guard.seconds()
  match input {
    :press(button) => {
      if can_see { @presses.retain(press => press.0 != button) }
      @presses.push((button, can_see))
      can_see
    }
    :repeat(button) => can_see and not @presses.has((button, false))
    :release(button) => {
      is_delivered = @presses.has((button, true)) or not @presses.has((button, false))
      @presses.retain(press => press != (button, is_delivered))
      is_delivered
    }
    else => can_see
  }
}

fn Model.has_moved(edit self, to: Point) -> Bool {
  (from, since) = @rest else {
    @rest = (to, @now)
    return false
  }

  is_far = (to.x - from.x).pow(2) + (to.y - from.y).pow(2) > radius * radius
  if is_far or @now - since >= settle { @rest = (to, @now) }
  is_far
}

fn Model.count(edit self, input: Input) -> Role {
  var role: Role = match input {
    :press(_) | :confirm => :presence
    :repeat(_) => :wake_only
    :release(_) => :ignored
    :move(to) => if @has_moved(to) { @plan.roles.move } else { :ignored }
    :scroll => @plan.roles.scroll
    :hint => @plan.roles.hint
  }

  if role is :ignored or @is_over(@now) { return :ignored }
  if input is not :confirm
      and @plan.stages.any(stage => stage.kind is :prompt and @is_reached(stage.name, @now)) {
    role = :wake_only
  }

  var earned = [1, 1, 1, 1]
  for i, stage in copy @plan.stages {
    if role is :wake_only and stage.kind is not :quiet | :dark { continue }
    if @is_reached(i, @now) {
      @streaks[i] = if @now - @due(i) <= @plan.patience.within.seconds() {
        @streaks[i] + 1
      } else {
        0
      }
    }

    usual = stage.after.seconds()
    longest = (stage.up_to else stage.after).seconds()
    for wake in 1..=@streaks[i] {
      if wake >= @plan.patience.wakes and usual * earned[i] < longest { earned[i] += 1 }
    }

    @waits[i] = min(usual * (earned.max() else 1), longest)
    @put_off[i].push(@now + @waits[i])
  }

  role
}

fn Model.hear(edit self, report: Int) {
  is_stale = report > @clock and @reports.any(earlier => earlier >= report)
  @reports.push(report)
  time = @now - max(@clock - report, 0)
  if is_stale or @is_idle_over(time) { return }
  for i in 0..=last {
    if not @plan.stages[i].is_local { @put_off[i].push(time + @waits[i]) }
  }
}

fn Model.hold(edit self, name: Either, blocks: [Bool; 4]) {
  if @is_over(@now) { return }
  before = @holds.get(name) else [false; 4]
  for i in 0..=last {
    if before[i] and not blocks[i] { @put_off[i].push(@now + @waits[i]) }
  }

  @holds[name] = blocks
}

fn input_of(action: Action) -> Input? {
  match action {
    :press(button) => :press(button.name)
    :repeat(button) => :repeat(button.name)
    :release(button) => :release(button.name)
    :move(x, y) => :move(Point { x, y })
    :scroll => :scroll
    :hint => :hint
    :confirm => :confirm
    else => none
  }
}

fn compare(setup: Setup, steps: [Step]) {
  var ladder = Ladder<Int>.new(plan_of(setup), at(0s)), model = Model { plan: plan_of(setup) }
  model.begin()
  for step in steps {
    was_over = model.is_over(model.now)
    is_closed = model.pass(match step.action {
      :long_gap(size) => size * 6 + step.delay
      :set_clock_back(size) => -size * 3
      else => step.delay
    })

    now = at(model.clock * 1s)
    status = match step.action {
      :siblings(first, second) => {
        reports = [model.clock + 1 - first, model.clock + 3 - second * 3]
        if not was_over {
          for report in reports.sorted() { model.hear(report) }
        }

        ladder.sibling_activity(reports.map(report => at(report * 1s)), now)
      }
      :add_hold(name, blocks) => {
        model.hold(name, blocks)
        ladder.add_hold(name.name, [0, 1, 2, 3].filter(stage => blocks[stage]), now)
      }
      :remove_hold(name) => {
        model.hold(name, [false; 4])
        ladder.remove_hold(name.name, now)
      }
      :new_session => {
        model.begin()
        ladder.new_session(now)
      }
      else => if input_of(step.action) is some(input) {
        outcome = ladder.input(input, now)
        expect outcome.should_deliver == model.delivers(input, is_closed)
        expect outcome.counted_as == model.count(input)
        outcome.status
      } else {
        ladder.tick(now)
      }
    }

    expect status.stage == model.stage(model.now)
    expect status.next == model.next()
    expect status.end == model.end()
    expect status == ladder.status()
  }
}

test "it agrees with the model" (setup: Setup, steps: List<Step>) { compare(setup, steps) }

// Generated lists are short, and earning a longer wait takes many steps.
test "it agrees with the model over a long history" (setup: Setup, steps: [Step; 120]) {
  compare(setup, steps)
}
