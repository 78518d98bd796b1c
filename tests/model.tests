// Runs the package beside a plain model, on generated plans and histories. The model stores when
// things happened, where the package keeps countdowns. It finds its own countdowns by trying each
// deadline in turn.
import idleladder {
  Cause, Countdown, End, Input, Jitter, Kind, Ladder, NotQuietOrDark, Notice, Patience, Plan, Point,
  Role, Roles, ShownNotice, Stage, Status, UnknownNotice,
}
import ./kiosk { Nudge, at }

// The numbers are tiny, so that ties and near misses are common.
type Few = Int where 0 <= it <= 3
type Either = a | b
type Look = quiet | dark | warning | prompt

// What a setup's numbers count in.
table Unit | size: Duration {
  second   | 1s
  uneven   | 333_333us
  tiny     | 1us
  huge     | 25h
}

data Draft { look: Look, gap: Few, growth: Few, is_local: Bool }
data NoticeDraft { gap: Few, nudge: Nudge, stays: Bool }

data Setup {
  unit: Unit,
  drafts: [Draft; most_stages],
  // How many of the drafts are left out of the plan.
  unused: StageCount,
  has_ending: Bool,
  has_limit: Bool,
  limit: Few,
  notices: [NoticeDraft; 3],
  // How many of those are in the plan, if they fit within its limit.
  notice_count: Few,
  // How long ago the session began, if this window joins one.
  age: (Age, Nudge)?,
  // How long ago it was last active, if the window is told.
  idle: (Age, Nudge)?,
  roles: Roles,
  radius: Few,
  settle: Few,
  within: Few,
  wakes: Few,
  wake_guard: Few,
}

type StageCount = Int where 0 <= it <= most_stages
type Age = Int where -2 <= it <= 15

type Action =
  | tick
  // These three only move the clock, so that any kind of call can be the first to notice.
  | long_gap(Few)
  | set_clock_back(Few)
  | wait_for_next_stage(Nudge)
  | press(Either)
  | repeat(Either)
  | release(Either)
  | move(Few, Few)
  | scroll
  | hint
  | confirm
  | siblings(Few, Few, Nudge)
  | add_hold(Either, Blocks)
  | remove_hold(Either)
  | dismiss(Few)
  | ask_for(StageCount)
  | new_session

type Blocks = [Bool; most_stages]

data Step { action: Action, pause: Few }

// Stages are named from 0 up, and this is the name for being in none of them. Notices are named
// from `most_stages` up.
const awake = -1
const most_stages = 6
const no_blocks: Blocks = [false; most_stages]

fn plan_of(setup: Setup) -> Plan<Int> {
  unit = setup.unit.size
  count = most_stages - setup.unused
  var stages = List<Stage<Int>>(), after = 0s, growth = 0s
  for name, draft in setup.drafts[..count] {
    after += (draft.gap + 1) * unit
    growth += draft.growth * 2 * unit
    kind = if setup.has_ending and name == count - 1 {
      Kind.ending
    } else {
      Kind.from_name(draft.look.name) else panic("each look is a kind")
    }

    up_to: Duration? = if growth > 0s { after + growth } else { none }
    stages.push(Stage { name, kind, after, up_to, is_local: draft.is_local })
  }

  has_limit = count > 0 and setup.has_ending and setup.has_limit
  limit: Duration? = if has_limit { (setup.limit + 1) * 7 * unit } else { none }
  Plan {
    awake,
    stages,
    limit,
    notices: if limit is some(time) { notices_of(setup, time) } else { [] },
    roles: setup.roles,
    jitter: Jitter { radius: u32(setup.radius), settle: (setup.settle + 1) * unit },
    patience: Patience { within: setup.within * unit, wakes: u32(setup.wakes + 1) },
    wake_guard: setup.wake_guard * unit,
  }
}

fn notices_of(setup: Setup, limit: Duration) -> List<Notice<Int>> {
  var notices = List<Notice<Int>>(), before = limit
  for i, draft in setup.notices[..setup.notice_count] {
    before -= max((draft.gap * 2 + 1) * setup.unit.size + draft.nudge * 1us, 1us)
    if before > 0s {
      notices.push(Notice { name: most_stages + i, before, stays: draft.stays })
    }
  }

  notices
}

// Expects a local ending to be refused until each warning and prompt is local, and makes them so.
fn mend_locals(edit plan: Plan<Int>) {
  if not plan.stages.any(stage => stage.kind is :ending and stage.is_local) { return }
  for i in 0..plan.stages.size {
    if plan.stages[i].kind is :warning | :prompt and not plan.stages[i].is_local {
      expect plan.check() fails :warning_not_local(refused) and refused == i
      plan.stages[i].is_local = true
    }
  }
}

// Its times count from when the window opened.
type Model {
  plan: Plan<Int>,
  // The time that has passed, and the clock's reading, which is less if it has been set back.
  now: Duration = 0s,
  clock: Duration = 0s,
  started: Duration = 0s,
  // For each stage, every time that it has been put off until. The latest is the one that counts.
  put_off: List<List<Duration>> = [],
  // When each stage was last brought by asking.
  asked_at: Map<Int, Duration> = Map(),
  waits: List<Duration> = [],
  // How many times its usual wait each stage was last given, before `up_to` applied.
  factors: List<Int> = [],
  streaks: List<Int> = [],
  holds: Map<Either, Blocks> = Map(),
  dismissed: Set<Int> = Set(),
  // The presses that haven't been released, and whether each was delivered.
  presses: List<(Text, Bool)> = [],
  closed_at: Duration? = none,
  rest: (Point, Duration)? = none,
  positions: List<Point> = [],
  // Every report so far, and whether it was from the future.
  reports: List<(Duration, Bool)> = [],
}

fn Model.begin(edit self, started: Duration? = none, last_active: Duration? = none) {
  var active = min(last_active else @now, @now)
  @started = min(started else active, @now)
  if active < @started { active = @started }
  @waits = @plan.stages.map(stage => stage.after)
  @put_off = @waits.map(wait => [active + wait])
  @asked_at = Map()
  @factors = @waits.map(_ => 1)
  @streaks = @waits.map(_ => 0)
  @holds = Map()
  @dismissed = Set()
}

fn Model.due(self, stage: Int) -> Duration {
  @put_off[stage].max() else panic("each stage has a time")
}

// Whether asking brought the stage, and its wait hasn't started again since.
fn Model.was_asked_for(self, stage: Int) -> Bool { @asked_at.get(stage) == @due(stage) }

fn Model.is_held(self, stage: Int) -> Bool { @holds.any((_, blocks) => blocks[stage]) }

fn Model.is_reached(self, stage: Int, time: Duration) -> Bool {
  is_kept_lit = @plan.stages[stage].kind is :dark and @notice(time) is not none
  not @is_held(stage) and not is_kept_lit and time >= @due(stage)
}

fn Model.is_idle_over(self, time: Duration) -> Bool {
  @plan.stages.any(stage => stage.kind is :ending and @is_reached(stage.name, time))
}

fn Model.is_past_limit(self, time: Duration) -> Bool {
  @plan.limit is some(limit) and time >= @started + limit
}

fn Model.is_over(self, time: Duration) -> Bool { @is_idle_over(time) or @is_past_limit(time) }

fn Model.limit_time(self) -> Duration { @started + (@plan.limit else panic("there's a limit")) }

fn Model.notice(self, time: Duration) -> Int? {
  if @is_over(time) { return none }
  last_due = try @plan.notices.last_where(notice => time >= @limit_time() - notice.before)
  if @dismissed.has(last_due.name) { none } else { last_due.name }
}

fn Model.stage(self, time: Duration) -> Int {
  for stage in reverse 0..@plan.stages.size {
    if @is_past_limit(time) or @is_reached(stage, time) { return stage }
  }

  awake
}

fn Model.is_closed(self) -> Bool {
  stage = @stage(@now)
  stage != awake and @plan.stages[stage].kind is :dark | :ending
}

// The only times at which anything can change by itself.
fn Model.deadlines(self) -> List<Duration> {
  var times = @plan.stages.map(stage => @due(stage.name))
  if @plan.limit is some(limit) { times.push(@started + limit) }
  for notice in @plan.notices { times.push(@limit_time() - notice.before) }
  times.sorted()
}

fn Model.next(self) -> Countdown<Int>? {
  shown = (@stage(@now), @notice(@now))
  time =
    try @deadlines().first_where(time => time > @now and (@stage(time), @notice(time)) != shown)
  Countdown { stage: @stage(time), remaining: time - @now, notice: @notice(time) }
}

fn Model.end(self) -> End? {
  time = try @deadlines().first_where(time => @is_over(time))
  cause = if @is_past_limit(time) { Cause.limit } else { Cause.idle }
  End { cause, remaining: max(time - @now, 0s) }
}

fn Model.status(self) -> Status<Int> {
  notice = @notice(@now).map(name => ShownNotice { name, remaining: @limit_time() - @now })
  Status { stage: @stage(@now), next: @next(), end: @end(), notice }
}

// Returns whether the screen was dark or ended at the last call, or is now.
fn Model.read_clock(edit self, clock: Duration) -> Bool {
  was_closed = @is_closed()
  @now += max(clock - @clock, 0s)
  @clock = clock
  is_closed = was_closed or @is_closed()
  if is_closed { @closed_at = @now }
  is_closed
}

fn Model.delivers(edit self, input: Input, is_closed: Bool) -> Bool {
  can_see = not is_closed and not (@closed_at is some(time) and @now < time + @plan.wake_guard)
  match input {
    :press(button) => {
      if can_see { @presses.retain(press => press.0 != button) }
      @presses.push((button, can_see))
      can_see
    }
    :repeat(button) => can_see and not @presses.has((button, false))
    :release(button) => {
      is_delivered = @presses.has((button, true)) or not @presses.has((button, false))
      @presses.retain(press => press != (button, is_delivered))
      is_delivered
    }
    else => can_see
  }
}

fn Model.has_moved(edit self, to: Point) -> Bool {
  @positions.push(to)
  (place, since) = @rest else {
    @rest = (to, @now)
    return false
  }

  has_settled = @now - since >= @plan.jitter.settle
  from = if has_settled { @positions[@positions.size - 2] } else { place }
  is_far = (to.x - from.x).pow(2) + (to.y - from.y).pow(2) > Int(@plan.jitter.radius).pow(2)
  if is_far or has_settled { @rest = (to, @now) }
  is_far
}

fn Model.count(edit self, input: Input) -> Role {
  var role: Role = match input {
    :press(_) | :confirm => :presence
    :repeat(_) => :wake_only
    :release(_) => :ignored
    :move(to) => if @has_moved(to) { @plan.roles.move } else { :ignored }
    :scroll => @plan.roles.scroll
    :hint => @plan.roles.hint
  }

  if role is :ignored or @is_over(@now) { return :ignored }
  prompts = @plan.stages.filter(stage => stage.kind is :prompt and @is_reached(stage.name, @now))
  if role is :presence and input is not :confirm and not prompts.is_empty() {
    role = :wake_only
    @uncover(
      @plan.stages.filter(stage => stage.kind is :warning and stage.after > prompts[0].after)
    )
  }

  for i, stage in copy @plan.stages {
    if role is :wake_only and stage.kind is not :quiet | :dark { continue }
    @wake(i)
    @stretch(i, max(max(@earned(i), @lasting(i - 1)), @factors[..i].max() else 1))
    @put_off[i].push(@now + @waits[i])
  }

  role
}

// Takes these warnings off a prompt. No other timer moves, and no wait grows before it's confirmed.
fn Model.uncover(edit self, warnings: [Stage<Int>]) {
  if warnings.any(warning => @is_reached(warning.name, @now)) {
    for i in 0..@plan.stages.size { @stretch(i, min(@factors[i], @lasting(i))) }
  }

  for warning in warnings { @wake(warning.name) }
  for i, warning in warnings {
    @put_off[warning.name].push(@now + @waits[warning.name])
    for earlier in warnings[..=i] {
      @put_off[warning.name].push(@now + stretched(warning, @earned(earlier.name)))
    }
  }
}

// The stage's run of quick wakes, if input restarted it now.
fn Model.streak_if_woken(self, stage: Int) -> Int {
  if not @is_reached(stage, @now) or @was_asked_for(stage) { return @streaks[stage] }
  if @now - @due(stage) <= @plan.patience.within { @streaks[stage] + 1 } else { 0 }
}

fn Model.wake(edit self, stage: Int) { @streaks[stage] = @streak_if_woken(stage) }

fn Model.earned(self, stage: Int) -> Int {
  given = @plan.stages[stage]
  var earned = 1
  for wake in 1..=@streaks[stage] {
    if wake >= @plan.patience.wakes and given.after * earned < (given.up_to else given.after) {
      earned += 1
    }
  }

  earned
}

// The most that any stage up to this one has earned, and wouldn't lose if it were woken now.
fn Model.lasting(self, last: Int) -> Int {
  var most = 1
  for stage in 0..=last {
    if @streak_if_woken(stage) > 0 { most = max(most, @earned(stage)) }
  }

  most
}

fn Model.stretch(edit self, stage: Int, factor: Int) {
  @factors[stage] = factor
  @waits[stage] = stretched(@plan.stages[stage], factor)
}

fn stretched(stage: Stage<Int>, factor: Int) -> Duration {
  min(stage.after * factor, stage.up_to else stage.after)
}

fn Model.hear(edit self, report: Duration, was_over: Bool) {
  is_early = report > @clock
  predates_set_back = @reports.any(((earlier, was_early)) => not was_early and earlier >= report)
  is_stale = @reports.has((report, true)) or (report > @clock + 1s and predates_set_back)
  @reports.push((report, is_early))
  time = @now - max(@clock - report, 0s)
  if was_over or is_stale or @is_idle_over(time) { return }
  for i in 0..@plan.stages.size {
    has_come_back = not @was_asked_for(i) or time > @asked_at[i]
    if has_come_back and not @plan.stages[i].is_local { @put_off[i].push(time + @waits[i]) }
  }
}

fn Model.hold(edit self, name: Either, blocks: Blocks) {
  if @is_over(@now) { return }
  before = @holds.get(name) else no_blocks
  is_ending_free = @plan.stages.any(stage => stage.kind is :ending and not @is_held(stage.name))
  for i, stage in copy @plan.stages {
    if not before[i] or blocks[i] { continue }
    keeps_its_time = is_ending_free and stage.kind is :warning | :prompt
    @put_off[i].push(if keeps_its_time { @now } else { @now + @waits[i] })
  }

  @holds[name] = blocks
  first = @plan.stages.find_where(stage => stage.kind is :warning | :prompt) else return
  ending = @plan.stages.find_where(stage => stage.kind is :ending) else return
  if is_ending_free or @is_held(ending) { return }
  if @due(ending) - @due(first) < @waits[ending] - @waits[first] {
    @put_off[first] = [min(@due(first), @now + @waits[first])]
  }
}

fn Model.dismiss(edit self, name: Int) {
  stays = @plan.notices.any(notice => notice.name == name and notice.stays)
  if @notice(@now) != name or stays { return }
  @dismissed.add(name)
  for i in 0..@plan.stages.size {
    if @plan.stages[i].kind is :dark { @put_off[i].push(@now + @waits[i]) }
  }
}

fn Model.ask_for(edit self, stage: Int) {
  if @is_over(@now) or @due(stage) <= @now { return }
  @put_off[stage] = [@now]
  @asked_at[stage] = @now
}

fn input_of(action: Action) -> Input? {
  match action {
    :press(button) => :press(button.name)
    :repeat(button) => :repeat(button.name)
    :release(button) => :release(button.name)
    :move(x, y) => :move(Point { x, y })
    :scroll => :scroll
    :hint => :hint
    :confirm => :confirm
    else => none
  }
}

fn compare(setup: Setup, steps: [Step]) {
  unit = setup.unit.size
  var plan = plan_of(setup)
  mend_locals(edit plan)
  started = setup.age.map(((age, nudge)) => nudge * 1us - age * unit)
  active = setup.idle.map(((age, nudge)) => nudge * 1us - age * unit)
  var ladder =
    Ladder<Int>.new(plan, at(0s), started.map(time => at(time)), active.map(time => at(time)))
  var model = Model { plan }, clock = 0s, delay = 0s
  model.begin(started, active)
  expect ladder.status() == model.status()

  for step in steps {
    match step.action {
      :long_gap(size) => delay += (size * 6 + step.pause) * unit
      :set_clock_back(size) => delay = -size * 3 * unit
      :wait_for_next_stage(nudge) => delay = (model.next()?.remaining else 0s) + nudge * 1us
      else => {
        clock += delay
        delay = step.pause * unit
        compare_call(edit ladder, edit model, step.action, clock, unit)
      }
    }
  }
}

fn compare_call(
  edit ladder: Ladder<Int>,
  edit model: Model,
  action: Action,
  clock: Duration,
  unit: Duration,
) {
  now = at(clock)
  if action is :dismiss(index) and index >= model.plan.notices.size {
    expect ladder.dismiss(most_stages + index, now) fails UnknownNotice {}
    expect ladder.status() == model.status()
    return
  }

  if action is :ask_for(name) and model.plan.stages.get(name)?.kind is not some(:quiet | :dark) {
    expect ladder.ask_for(name, now) fails NotQuietOrDark {}
    expect ladder.status() == model.status()
    return
  }

  was_over = model.is_over(model.now)
  is_closed = model.read_clock(clock)
  status = match action {
    :siblings(first, second, nudge) => {
      reports = [clock + (1 - first) * unit + nudge * 1us, clock + (3 - second * 3) * unit]
      for report in reports.sorted() { model.hear(report, was_over) }
      ladder.sibling_activity(reports.map(report => at(report)), now)
    }
    :add_hold(name, blocks) => {
      model.hold(name, blocks)
      names = model.plan.stages.map(stage => stage.name)
      ladder.add_hold(name.name, names.filter(stage => blocks[stage]), now)
    }
    :remove_hold(name) => {
      model.hold(name, no_blocks)
      ladder.remove_hold(name.name, now)
    }
    :dismiss(index) => {
      model.dismiss(most_stages + index)
      ladder.dismiss(most_stages + index, now)
    }
    :ask_for(name) => {
      model.ask_for(name)
      ladder.ask_for(name, now)
    }
    :new_session => {
      model.begin()
      ladder.new_session(now)
    }
    else => if input_of(action) is some(input) {
      outcome = ladder.input(input, now)
      expect outcome.should_deliver == model.delivers(input, is_closed)
      expect outcome.counted_as == model.count(input)
      outcome.status
    } else {
      ladder.tick(now)
    }
  }

  expect status == model.status()
  expect status == ladder.status()
}

test "it agrees with the model" (setup: Setup, steps: List<Step>) { compare(setup, steps) }

// Generated lists are short, and earning a longer wait takes many steps.
test "it agrees with the model over a long history" (setup: Setup, steps: [Step; 120]) {
  compare(setup, steps)
}

// Most setups have no limit, and so no notices.
test "it agrees with the model on plans that have notices" (setup: Setup, steps: [Step; 60]) {
  notice_count = max(setup.notice_count, 1)
  unused = min(setup.unused, most_stages - 2)
  compare(Setup { ..setup, has_ending: true, has_limit: true, notice_count, unused }, steps)
}

// Few setups have a warning after a prompt, and few histories wake it.
test "it agrees with the model on a warning after a prompt" (
  setup: Setup,
  prompt: Few,
  rounds: [(Few, Nudge, Step); 40],
) {
  var drafts = setup.drafts, steps = List<Step>()
  drafts[prompt].look = :prompt
  drafts[prompt + 1].look = :warning
  for (changes, nudge, step) in rounds {
    for _ in 0..changes {
      steps.push(Step { action: :wait_for_next_stage(nudge), pause: 0 })
      steps.push(Step { action: :tick, pause: 0 })
    }

    steps.extend([Step { action: :press(:a), pause: step.pause }, step])
  }

  compare(Setup { ..setup, drafts, unused: 0 }, steps)
}
