// README.md's first example: one session, from its first dimming to its limit.
import idleladder { Ladder, Notice, Plan, Stage }

type Screen = active | controls_hidden | dimmed | warning | signed_out | closing_soon | closing

fn main() {
  plan = Plan<Screen> {
    awake: :active,
    stages: [
      Stage { name: :controls_hidden, kind: :quiet, after: 3s, is_local: true },
      Stage { name: :dimmed, kind: :dark, after: 1m, up_to: 3m },
      Stage { name: :warning, kind: :warning, after: 4m },
      Stage { name: :signed_out, kind: :ending, after: 5m },
    ],
    limit: 8h,
    notices: [
      Notice { name: :closing_soon, before: 10m },
      Notice { name: :closing, before: 1m, stays: true },
    ],
  }

  start = Clock.now()
  var ladder = Ladder<Screen>.new(plan, start)
  Console.print("{ladder.tick(start + 90s).stage}")

  outcome = ladder.input(:press("Space"), start + 95s)
  Console.print("{outcome.status.stage} {outcome.should_deliver}")

  _ = ladder.add_hold("video", [:dimmed, :warning, :signed_out], start + 2m)
  Console.print("{ladder.tick(start + 2h).stage}")

  if ladder.tick(start + 7h + 55m).notice is some(notice) {
    Console.print("{notice.name} {notice.remaining.seconds()}")
    _ = ladder.dismiss(notice.name, start + 7h + 56m)
  }

  Console.print("{ladder.tick(start + 8h).stage}")
}
