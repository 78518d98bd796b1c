// The plan that most tests start from.
import idleladder { Ladder, Notice, Plan, Stage }

pub type Screen = active | controls_hidden | dimmed | warning | signed_out | closing_soon | closing

pub fn plan() -> Plan<Screen> {
  Plan {
    awake: :active,
    stages: [
      Stage { name: :controls_hidden, kind: :quiet, after: 10s },
      Stage { name: :dimmed, kind: :dark, after: 60s },
      Stage { name: :warning, kind: :warning, after: 240s },
      Stage { name: :signed_out, kind: :ending, after: 300s },
    ],
  }
}

// The plan in README.md.
pub fn readme_plan() -> Plan<Screen> {
  Plan {
    awake: :active,
    stages: [
      Stage { name: :controls_hidden, kind: :quiet, after: 3s, is_local: true },
      Stage { name: :dimmed, kind: :dark, after: 1m, up_to: 3m },
      Stage { name: :warning, kind: :warning, after: 4m },
      Stage { name: :signed_out, kind: :ending, after: 5m },
    ],
    limit: 8h,
    notices: [
      Notice { name: :closing_soon, before: 10m },
      Notice { name: :closing, before: 1m, stays: true },
    ],
  }
}

// README.md's plan with a short limit, so that its notices come at 600s and 1140s.
pub fn notice_plan() -> Plan<Screen> { Plan { ..readme_plan(), limit: 20m } }

pub fn at(offset: Duration) -> Moment { Moment.from_seconds(1_800_000_000) + offset }

pub fn ladder(limit: Duration? = none) -> Ladder<Screen> {
  Ladder<Screen>.new(Plan { ..plan(), limit }, at(0s))
}
