// A plain model of the package, which comparison.tests runs beside it. The model stores when things
// happened, where the package keeps countdowns. It finds its own countdowns by trying each deadline
// in turn. It shares no logic with the package, so that one slip can't change both.
import idleladder { Cause, Countdown, End, Input, Plan, Point, Role, ShownNotice, Stage, Status }
import ./generators { Blocks, Either, awake, no_blocks }

// Its times count from when the window opened.
pub type Model {
  pub readonly plan: Plan<Int>,
  // The time that has passed, and the clock's reading, which is less if it has been set back.
  pub readonly now: Duration = 0s,
  clock: Duration = 0s,
  started: Duration = 0s,
  // For each stage, every time that it has been put off until. The latest is the one that counts.
  put_off: List<List<Duration>> = [],
  // When each stage was last brought by asking.
  asked_at: Map<Int, Duration> = Map(),
  waits: List<Duration> = [],
  // How many times its usual wait each stage was last given, before `up_to` applied.
  factors: List<Int> = [],
  streaks: List<Int> = [],
  holds: Map<Either, Blocks> = Map(),
  dismissed: Set<Int> = Set(),
  // The presses that haven't been released, and whether each was delivered.
  presses: List<(Text, Bool)> = [],
  closed_at: Duration? = none,
  rest: (Point, Duration)? = none,
  positions: List<Point> = [],
  // Every report so far, and whether it was from the future.
  reports: List<(Duration, Bool)> = [],
}

pub fn Model.new(take plan: Plan<Int>) -> Model { Model { plan } }

pub fn Model.begin(edit self, started: Duration? = none, last_active: Duration? = none) {
  var active = min(last_active else @now, @now)
  @started = min(started else active, @now)
  if active < @started { active = @started }
  @waits = @plan.stages.map(stage => stage.after)
  @put_off = @waits.map(wait => [active + wait])
  @asked_at = Map()
  @factors = @waits.map(_ => 1)
  @streaks = @waits.map(_ => 0)
  @holds = Map()
  @dismissed = Set()
}

fn Model.due(self, stage: Int) -> Duration {
  @put_off[stage].max() else panic("each stage has a time")
}

// Whether asking brought the stage, and its wait hasn't started again since.
fn Model.was_asked_for(self, stage: Int) -> Bool { @asked_at.get(stage) == @due(stage) }

fn Model.is_held(self, stage: Int) -> Bool { @holds.any((_, blocks) => blocks[stage]) }

fn Model.is_reached(self, stage: Int, time: Duration) -> Bool {
  is_under_a_notice = @plan.stages[stage].kind is :dark and @notice(time) is not none
  not @is_held(stage) and not is_under_a_notice and time >= @due(stage)
}

fn Model.is_idle_over(self, time: Duration) -> Bool {
  @plan.stages.any(stage => stage.kind is :ending and @is_reached(stage.name, time))
}

fn Model.is_past_limit(self, time: Duration) -> Bool {
  @plan.limit is some(limit) and time >= @started + limit
}

pub fn Model.is_over(self, time: Duration) -> Bool { @is_idle_over(time) or @is_past_limit(time) }

fn Model.limit_time(self) -> Duration { @started + (@plan.limit else panic("there's a limit")) }

fn Model.notice(self, time: Duration) -> Int? {
  if @is_over(time) { return none }
  last_due = try @plan.notices.last_where(notice => time >= @limit_time() - notice.before)
  if @dismissed.has(last_due.name) { none } else { last_due.name }
}

fn Model.stage(self, time: Duration) -> Int {
  for stage in reverse 0..@plan.stages.size {
    if @is_past_limit(time) or @is_reached(stage, time) { return stage }
  }

  awake
}

fn Model.is_closed(self) -> Bool {
  stage = @stage(@now)
  stage != awake and @plan.stages[stage].kind is :dark | :ending
}

// The only times at which anything can change by itself.
fn Model.deadlines(self) -> List<Duration> {
  var times = @plan.stages.map(stage => @due(stage.name))
  if @plan.limit is some(limit) { times.push(@started + limit) }
  for notice in @plan.notices { times.push(@limit_time() - notice.before) }
  times.sorted()
}

pub fn Model.next(self) -> Countdown<Int>? {
  shown = (@stage(@now), @notice(@now))
  time =
    try @deadlines().first_where(time => time > @now and (@stage(time), @notice(time)) != shown)
  Countdown { stage: @stage(time), remaining: time - @now, notice: @notice(time) }
}

fn Model.end(self) -> End? {
  time = try @deadlines().first_where(time => @is_over(time))
  cause = if @is_past_limit(time) { Cause.limit } else { Cause.idle }
  End { cause, remaining: max(time - @now, 0s) }
}

pub fn Model.status(self) -> Status<Int> {
  notice = @notice(@now).map(name => ShownNotice { name, remaining: @limit_time() - @now })
  Status { stage: @stage(@now), next: @next(), end: @end(), notice }
}

// Returns whether the screen was dark or ended at the last call, or is now.
pub fn Model.read_clock(edit self, clock: Duration) -> Bool {
  was_closed = @is_closed()
  @now += max(clock - @clock, 0s)
  @clock = clock
  is_closed = was_closed or @is_closed()
  if is_closed { @closed_at = @now }
  is_closed
}

pub fn Model.delivers(edit self, input: Input, is_closed: Bool) -> Bool {
  can_see = not is_closed and not (@closed_at is some(time) and @now < time + @plan.wake_guard)
  match input {
    :press(button) => {
      if can_see { @presses.retain(press => press.0 != button) }
      @presses.push((button, can_see))
      can_see
    }
    :repeat(button) => can_see and not @presses.has((button, false))
    :release(button) => {
      is_delivered = @presses.has((button, true)) or not @presses.has((button, false))
      @presses.retain(press => press != (button, is_delivered))
      is_delivered
    }
    else => can_see
  }
}

fn Model.has_moved(edit self, to: Point) -> Bool {
  @positions.push(to)
  (place, since) = @rest else {
    @rest = (to, @now)
    return false
  }

  has_settled = @now - since >= @plan.jitter.settle
  from = if has_settled { @positions[@positions.size - 2] } else { place }
  is_far = (to.x - from.x).pow(2) + (to.y - from.y).pow(2) > Int(@plan.jitter.radius).pow(2)
  if is_far or has_settled { @rest = (to, @now) }
  is_far
}

pub fn Model.count(edit self, input: Input) -> Role {
  var role: Role = match input {
    :press(_) | :confirm => :presence
    :repeat(_) => :wake_only
    :release(_) => :ignored
    :move(to) => if @has_moved(to) { @plan.roles.move } else { :ignored }
    :scroll => @plan.roles.scroll
    :hint => @plan.roles.hint
  }

  if role is :ignored or @is_over(@now) { return :ignored }
  prompts = @plan.stages.filter(stage => stage.kind is :prompt and @is_reached(stage.name, @now))
  if role is :presence and input is not :confirm and not prompts.is_empty() {
    role = :wake_only
    @uncover(
      @plan.stages.filter(stage => stage.kind is :warning and stage.after > prompts[0].after)
    )
  }

  for i, stage in copy @plan.stages {
    if role is :wake_only and stage.kind is not :quiet | :dark { continue }
    @wake(i)
    @stretch(i, max(max(@earned(i), @lasting(i - 1)), @factors[..i].max() else 1))
    @put_off[i].push(@now + @waits[i])
  }

  role
}

// Takes these warnings off a prompt. No other timer moves, and no wait grows before it's confirmed.
fn Model.uncover(edit self, warnings: [Stage<Int>]) {
  if warnings.any(warning => @is_reached(warning.name, @now)) {
    for i in 0..@plan.stages.size { @stretch(i, min(@factors[i], @lasting(i))) }
  }

  for warning in warnings { @wake(warning.name) }
  for i, warning in warnings {
    @put_off[warning.name].push(@now + @waits[warning.name])
    for earlier in warnings[..=i] {
      @put_off[warning.name].push(@now + stretched(warning, @earned(earlier.name)))
    }
  }
}

// The stage's run of quick wakes, if input restarted it now.
fn Model.streak_if_woken(self, stage: Int) -> Int {
  if not @is_reached(stage, @now) or @was_asked_for(stage) { return @streaks[stage] }
  if @now - @due(stage) <= @plan.patience.within { @streaks[stage] + 1 } else { 0 }
}

fn Model.wake(edit self, stage: Int) { @streaks[stage] = @streak_if_woken(stage) }

fn Model.earned(self, stage: Int) -> Int {
  given = @plan.stages[stage]
  var earned = 1
  for wake in 1..=@streaks[stage] {
    if wake >= @plan.patience.wakes and given.after * earned < (given.up_to else given.after) {
      earned += 1
    }
  }

  earned
}

// The most that any stage up to this one has earned, and wouldn't lose if it were woken now.
fn Model.lasting(self, last: Int) -> Int {
  var most = 1
  for stage in 0..=last {
    if @streak_if_woken(stage) > 0 { most = max(most, @earned(stage)) }
  }

  most
}

fn Model.stretch(edit self, stage: Int, factor: Int) {
  @factors[stage] = factor
  @waits[stage] = stretched(@plan.stages[stage], factor)
}

fn stretched(stage: Stage<Int>, factor: Int) -> Duration {
  min(stage.after * factor, stage.up_to else stage.after)
}

pub fn Model.hear(edit self, report: Duration, was_over: Bool) {
  is_early = report > @clock
  predates_set_back = @reports.any(((earlier, was_early)) => not was_early and earlier >= report)
  is_stale = @reports.has((report, true)) or (report > @clock + 1s and predates_set_back)
  @reports.push((report, is_early))
  time = @now - max(@clock - report, 0s)
  if was_over or is_stale or @is_idle_over(time) { return }
  for i in 0..@plan.stages.size {
    has_come_back = not @was_asked_for(i) or time > @asked_at[i]
    if has_come_back and not @plan.stages[i].is_local { @put_off[i].push(time + @waits[i]) }
  }
}

pub fn Model.hold(edit self, name: Either, blocks: Blocks) {
  if @is_over(@now) { return }
  before = @holds.get(name) else no_blocks
  is_ending_free = @plan.stages.any(stage => stage.kind is :ending and not @is_held(stage.name))
  for i, stage in copy @plan.stages {
    if not before[i] or blocks[i] { continue }
    keeps_its_time = is_ending_free and stage.kind is :warning | :prompt
    @put_off[i].push(if keeps_its_time { @now } else { @now + @waits[i] })
  }

  @holds[name] = blocks
  first = @plan.stages.find_where(stage => stage.kind is :warning | :prompt) else return
  ending = @plan.stages.find_where(stage => stage.kind is :ending) else return
  if is_ending_free or @is_held(ending) { return }
  if @due(ending) - @due(first) < @waits[ending] - @waits[first] {
    @put_off[first] = [min(@due(first), @now + @waits[first])]
  }
}

pub fn Model.dismiss(edit self, name: Int) {
  stays = @plan.notices.any(notice => notice.name == name and notice.stays)
  if @notice(@now) != name or stays { return }
  @dismissed.add(name)
  for i in 0..@plan.stages.size {
    if @plan.stages[i].kind is :dark { @put_off[i].push(@now + @waits[i]) }
  }
}

pub fn Model.ask_for(edit self, stage: Int) {
  if @is_over(@now) or @due(stage) <= @now { return }
  @put_off[stage] = [@now]
  @asked_at[stage] = @now
}
