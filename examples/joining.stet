// README.md's example of a second window that joins a session.
import idleladder { Ladder, Plan, Stage }

// A real app keeps this where all of its windows can read it.
data Saved { started: Moment, last_active: Moment }

const plan = Plan<Text> {
  awake: "active",
  stages: [
    Stage { name: "warning", kind: :warning, after: 4m },
    Stage { name: "signed out", kind: :ending, after: 5m },
  ],
}

fn open_window(saved: Saved, now: Moment) -> Ladder<Text> {
  Ladder<Text>.new(plan, now, started: saved.started, last_active: saved.last_active)
}

fn main() {
  start = Clock.now()
  var saved = Saved { started: start, last_active: start }
  var first = open_window(saved, start)
  if first.input(:scroll, start + 1m).counted_as is :presence { saved.last_active = start + 1m }

  Console.print(open_window(saved, start + 330s).status().stage)
  Console.print(open_window(saved, start + 2h).status().stage)
}
