// The plans and helpers that the tests share.
import idleladder { Countdown, Ladder, Notice, Plan, Stage }

pub type Screen = active | controls_hidden | dimmed | warning | signed_out | closing_soon | closing

// A microsecond either way, to land just short of a boundary or just past it.
pub type Nudge = Int where -1 <= it <= 1

// The simplest plan, which most tests start from.
pub fn plan() -> Plan<Screen> {
  Plan {
    awake: :active,
    stages: [
      Stage { name: :controls_hidden, kind: :quiet, after: 10s },
      Stage { name: :dimmed, kind: :dark, after: 60s },
      Stage { name: :warning, kind: :warning, after: 240s },
      Stage { name: :signed_out, kind: :ending, after: 300s },
    ],
  }
}

// The plan in README.md.
pub fn readme_plan() -> Plan<Screen> {
  Plan {
    awake: :active,
    stages: [
      Stage { name: :controls_hidden, kind: :quiet, after: 3s, is_local: true },
      Stage { name: :dimmed, kind: :dark, after: 1m, up_to: 3m },
      Stage { name: :warning, kind: :warning, after: 4m },
      Stage { name: :signed_out, kind: :ending, after: 5m },
    ],
    limit: 8h,
    notices: [
      Notice { name: :closing_soon, before: 10m },
      Notice { name: :closing, before: 1m, stays: true },
    ],
  }
}

// README.md's plan with a short limit, so that its notices come at 600s and 1140s.
pub fn notice_plan() -> Plan<Screen> { Plan { ..readme_plan(), limit: 20m } }

pub fn at(offset: Duration) -> Moment { Moment.from_seconds(1_800_000_000) + offset }

pub fn ladder(limit: Duration? = none) -> Ladder<Screen> {
  Ladder<Screen>.new(Plan { ..plan(), limit }, at(0s))
}

pub fn readme_ladder() -> Ladder<Screen> { Ladder<Screen>.new(readme_plan(), at(0s)) }

// A window that opens at `now`, in a session that has already begun.
pub fn join(
  plan: Plan<Screen>,
  now: Duration,
  started: Duration? = 0s,
  last_active: Duration? = none,
) -> Ladder<Screen> {
  Ladder<Screen>.new(
    plan,
    at(now),
    started.map(time => at(time)),
    last_active.map(time => at(time)),
  )
}

pub fn coming(stage: Screen, remaining: Duration, notice: Screen? = none) -> Countdown<Screen> {
  Countdown { stage, remaining, notice }
}

// Each stage that's still to come and its time, if nothing happens after the latest call, which was
// at `since`. It expects each countdown to end in a change, and not a microsecond early.
pub fn stages_to_come<Name: Owned + Copy + Equal>(
  ladder: Ladder<Name>,
  since: Duration,
) -> List<(Name, Duration)> {
  var left_alone = copy ladder, now = since, stages = List<(Name, Duration)>()
  while left_alone.status().next is some(next) {
    shown = left_alone.status()
    now += next.remaining
    expect left_alone.tick(at(now - 1us)).stage == shown.stage
    status = left_alone.tick(at(now))
    if status.stage == shown.stage {
      expect status.notice?.name != shown.notice?.name
    } else {
      stages.push((status.stage, now))
    }
  }

  stages
}
