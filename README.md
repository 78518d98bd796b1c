# idleladder
A Stet package that takes an interface through hiding its controls, dimming, warning and ending the
session while nobody seems to be there. You define the stages, and pass in input, the time, activity
from sibling windows and holds such as a playing video. It returns the stage, a countdown and whether
to deliver each input. It reads no clock, starts no timer and needs no grants.

Add it with `stet add PATH_TO_THIS_FOLDER local/idleladder`, and then:

```stet
import local/idleladder { Ladder, Plan, Stage }

type Screen = active | controls_hidden | dimmed | warning | signed_out

fn main() {
  plan = Plan<Screen> {
    awake: :active,
    stages: [
      Stage { name: :controls_hidden, kind: :quiet, after: 3s, is_local: true },
      Stage { name: :dimmed, kind: :dark, after: 1m, up_to: 3m },
      Stage { name: :warning, kind: :warning, after: 4m },
      Stage { name: :signed_out, kind: :ending, after: 5m },
    ],
    limit: 8h,
  }

  start = Clock.now()
  var ladder = Ladder<Screen>.new(plan, start)
  Console.print("{ladder.tick(start + 90s).stage}")  // dimmed

  outcome = ladder.input(:press("Space"), start + 95s)
  Console.print("{outcome.status.stage} {outcome.should_deliver}")  // active false

  _ = ladder.add_hold("video", [:dimmed, :warning, :signed_out], start + 2m)
  Console.print("{ladder.tick(start + 2h).stage}")  // controls_hidden
  Console.print("{ladder.tick(start + 8h).stage}")  // signed_out
}
```

After every call, show `status.stage`, and set one timer to call `tick` in `status.next.remaining`.
Pass the wall clock's current reading as `now`, and not an event's own timestamp. Call `tick` when the
machine wakes from sleep too. [demo/main.stet](demo/main.stet) has the whole loop.

## Calls
| Call | What it does |
|-|-|
| `Ladder<Name>.new(plan, now)` | Starts a session, or fails with a `PlanError`. A window that joins a session adds `started:`, so that it shares the limit. |
| `tick(now)` | Lets time pass. |
| `input(input, now)` | Returns `should_deliver`, `counted_as` and `status`. If it counted as `:presence`, send `now` to the sibling windows. |
| `sibling_activity(times, now)` | Takes the times that siblings sent. A window that slept should pass all that are waiting at once, before any other call. |
| `add_hold(name, stages, now)` | Blocks those stages, while the others come on time. It fails on a stage that isn't in the plan. |
| `remove_hold(name, now)` | Starts the waits of the blocked stages again. |
| `new_session(now)` | Starts over, with a full limit and no holds. |
| `status()` | Repeats the latest status. |

A status has the `stage`, the `next` stage with its `remaining` time, the session's `end` with its
`remaining` time and `cause` (`:idle` or `:limit`), and `has_ended()`.

## Stages
Each `after` counts from the last activity, and has to be longer than the one before. Of the stages
that are due and not held, the last one shows. A stage with `is_local` ignores siblings.

| Kind | Input is | What restarts it |
|-|-|-|
| `:quiet` | delivered | presence, or input that only wakes |
| `:dark` | swallowed | presence, or input that only wakes |
| `:warning` | delivered | presence |
| `:prompt` | delivered | presence, but once it's reached, only `:confirm` or a sibling |
| `:ending` | swallowed | presence, but once it's reached, nothing |

A stage with `up_to` waits longer for someone who keeps waking it. Two wakes in a row, each within 5s
of the stage beginning, double its wait, a third triples it, and so on until `up_to`. Later stages
grow with it, as far as their own `up_to`. A slow wake resets it. `plan.patience` sets those numbers.

## Inputs
| Input | Counts as |
|-|-|
| `:press(button)`, `:confirm` | presence |
| `:move(point)`, `:scroll` | presence, unless `plan.roles` says otherwise |
| `:hint`, such as a motion sensor | only waking, unless `plan.roles` says otherwise |
| `:repeat(button)`, a key's auto-repeat | only waking |
| `:release(button)` | nothing. It's delivered unless its press was swallowed |

A move is jitter, and counts as nothing, unless it gets more than 4 units from where the pointer was
resting. That place follows the pointer once a second, so drift doesn't add up (`plan.jitter`). Input
is still swallowed for 200ms after a dark screen lights up, since one touch can arrive as a move and
then a press (`plan.wake_guard`).

## What's proved
The proofs are checked for stages named by Ints, with any plan and any times.
- Once the limit's time has passed, the session has ended, whatever inputs, holds, sibling reports or
  clock changes came before. An ended session stays ended until `new_session`.
- A press is swallowed if a dark stage is showing at that time. The release of a button that's down
  is delivered exactly when the app has had a press of it since its last release, whatever came
  between, including more presses and `new_session`.
- Unless the session has ended, `tick` returns the last stage that's due and not held, given all the
  time since the previous call.
- Until the session ends, a hold is on exactly the stages that it names, until it's removed or
  replaced. Adding or removing it leaves other holds, and the timers of other stages, alone.
- An input that's reported as anything but presence doesn't move the end of the session.
- No stage's timer is ever set for longer than its `up_to`, or than its `after` if it has none.
- No index or sum goes out of range, apart from the count of quick wakes, which is checked at run time.

The rest is only tested, by examples and against a plain model: the countdowns, when an idle session
ends, which inputs count as what (including jitter), that a press on a lit screen is delivered, the
wake guard, prompts, the timing of sibling reports, how waits grow, and `new_session`. Which plans
are refused is tested by examples.
