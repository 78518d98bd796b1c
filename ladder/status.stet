// Working out the status from the timers. Nothing here changes the Ladder.

part of idleladder

// The stage that shows beside this notice, and the next one that its timer will bring.
fn Ladder.stage_and_next(self, notice: ShownNotice<Name>?) -> (Name, Countdown<Name>?) {
  has_notice = notice is not none
  var stage = @plan.awake, next: Countdown<Name>? = none
  for at, rung in @rungs {
    invariant foretells_among(@rungs[..at], @plan.awake, stage, next, has_notice)
    invariant if next is some(first) { first.notice == notice?.name }

    if rung.is_reached(has_notice) {
      stage = rung.stage.name
      next = none
    } else if not rung.is_kept_back(has_notice) {
      next = sooner(next, Countdown {
        stage: rung.stage.name,
        remaining: rung.left,
        notice: notice?.name,
      })
    }
  }

  (stage, next)
}

// Whichever comes first of the next stage, the next notice and the end.
fn Ladder.next_change(self, next_stage: Countdown<Name>?, end: End?) -> Countdown<Name>? {
  proved require end is none or @rungs.size > 0

  var next = next_stage
  if @next_notice() is some(coming) { next = sooner(next, coming) }
  if end is some(coming) {
    next = sooner(next, Countdown { stage: @last_name(), remaining: coming.remaining })
  }

  next
}

fn Ladder.shown_notice(self) -> ShownNotice<Name>? {
  if not @has_notice() { return none }
  ShownNotice { name: @plan.notices[@notices_due() - 1].name, remaining: try @limit_left }
}

// Whether a notice is showing, unless the session has ended.
fn Ladder.has_notice(self) -> Bool {
  notice = @plan.notices.get(@notices_gone) else return false
  @limit_left is some(left) and left <= notice.before
}

// What will show when the next notice comes due, if the session lasts that long.
fn Ladder.next_notice(self) -> Countdown<Name>? {
  notice = try @plan.notices.get(@notices_due())
  remaining = (try @limit_left) - notice.before
  last_due =
    @rungs.last_where(rung => rung.left <= remaining and not rung.is_kept_back(has_notice: true))
  Countdown { stage: last_due?.stage.name else @plan.awake, remaining, notice: notice.name }
}

// Notices have no timers. They go by what's left of the limit, so that only time can move them.
fn Ladder.notices_due(self) -> Size {
  left = @limit_left else return 0
  @plan.notices.find_where(notice => notice.before < left) else @plan.notices.size
}

// In a tie, the later one says what will be shown.
fn sooner<Name: Owned + Copy>(
  earlier: Countdown<Name>?,
  later: Countdown<Name>,
) -> Countdown<Name> {
  if earlier is some(first) and first.remaining < later.remaining { first } else { later }
}

// The first prompt that's due and not held, even if a later stage covers it.
fn Ladder.reached_prompt(self) -> Size? {
  @rungs.find_where(rung => rung.stage.kind is :prompt and rung.is_reached(@has_notice()))
}

fn Ladder.last_name(self) -> Name {
  require @rungs.size > 0

  @rungs[@rungs.size - 1].stage.name
}

fn Ladder.end(self) -> End? {
  idle_left = @idle_left()
  if @limit_left is some(left) and left <= (idle_left else left) {
    return End { cause: :limit, remaining: max(left, 0s) }
  }

  End { cause: :idle, remaining: max(try idle_left, 0s) }
}

// The time until the session ends for lack of activity, if it can.
fn Ladder.idle_left(self) -> Duration? {
  last = try @rungs.last()
  if last.stage.kind is :ending and not last.is_held() { last.left } else { none }
}

fn Ladder.has_ended(self) -> Bool {
  claim result == @is_over_at(@clock)

  @end() is some(end) and end.remaining == 0s
}
