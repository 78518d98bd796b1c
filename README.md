# idleladder
Kiosks, video players and shared workstations all react in stages when nobody seems to be there: they
hide their controls, dim, warn and end the session. This Stet package decides when each stage comes,
and which inputs count as someone being there.

You define the stages, and pass in input, the time, activity from sibling windows and holds such as a
playing video. It returns the stage, any notice that the session's limit is near, a countdown and
whether to deliver each input. It reads no clock, starts no timer and needs no grants. Read its
[limits](#limits) before you rely on it to sign people out.

## An example
This is [examples/stages.stet](examples/stages.stet). The screen dims, a press wakes it and is
swallowed, a video holds off the idle ending, and the 8-hour limit still ends the session.

```stet
import idleladder { Ladder, Notice, Plan, Stage }

type Screen = active | controls_hidden | dimmed | warning | signed_out | closing_soon | closing

fn main() {
  plan = Plan<Screen> {
    awake: :active,
    stages: [
      Stage { name: :controls_hidden, kind: :quiet, after: 3s, is_local: true },
      Stage { name: :dimmed, kind: :dark, after: 1m, up_to: 3m },
      Stage { name: :warning, kind: :warning, after: 4m },
      Stage { name: :signed_out, kind: :ending, after: 5m },
    ],
    limit: 8h,
    notices: [
      Notice { name: :closing_soon, before: 10m },
      Notice { name: :closing, before: 1m, stays: true },
    ],
  }

  start = Clock.now()
  var ladder = Ladder<Screen>.new(plan, start)
  Console.print("{ladder.tick(start + 90s).stage}")

  outcome = ladder.input(:press("Space"), start + 95s)
  Console.print("{outcome.status.stage} {outcome.should_deliver}")

  _ = ladder.add_hold("video", [:dimmed, :warning, :signed_out], start + 2m)
  Console.print("{ladder.tick(start + 2h).stage}")

  if ladder.tick(start + 7h + 55m).notice is some(notice) {
    Console.print("{notice.name} {notice.remaining.seconds()}")
    _ = ladder.dismiss(notice.name, start + 7h + 56m)
  }

  Console.print("{ladder.tick(start + 8h).stage}")
}
```

It prints:

```text
dimmed
active false
controls_hidden
closing_soon 300
signed_out
```

To use the package in your own project, run `stet add PATH_TO_THIS_FOLDER local/idleladder` there, and
import `local/idleladder` in place of `idleladder`.

After every call, show `status.stage` and any `status.notice`, and set one timer to call `tick` in
`status.next.remaining`. Pass the wall clock's current reading as `now`, and not an event's own
timestamp. Call `tick` when the machine wakes from sleep too. [demo/main.stet](demo/main.stet) has the
whole loop.

Run these commands from this folder:

| Command | What it does |
|-|-|
| `stet run examples/stages.stet` | Runs the example above. |
| `stet run demo/main.stet` | Plays a scripted visit to a kiosk, and prints each change. |
| `stet test --thorough --scripts` | Runs the tests. |
| `stet prove --thorough` | Checks the proofs, which takes a few minutes the first time. |

## Limits
- Holds and longer waits belong to one window. So a sibling can end the session during a film, or
  before the window in use has warned. The app has to add a hold to each window itself. A window that
  joins has neither, so reloading late in a film finds the session ended.
- A hold outlasts the machine's sleep. If a film's hold is removed after hours of sleep, the session
  is still open, unless the limit has come.
- A tremble that's wider than the jitter's radius from side to side counts as presence.
- A window that joins without `last_active` begins with someone present, so restoring a tab then gets
  around the idle ending.
- `new_session` takes no start time, so a window that's told late gets a full limit from then.
- Every rule goes by the clock readings that you pass. So setting the clock back can make a session
  last longer in real time, and by more in one window than in another. Putting it right again counts
  as time passing.
- Reports from a clock that's far ahead pile up in memory, even across sessions.

### When a warning can go unseen
The plan's first warning or prompt comes due before the session ends for idleness, unless it's held.
But someone may still not see a warning:
- A hold stays on it until the end, or is removed only a moment before.
- A later stage covers it. That stage may be due already, as when a hold kept back only the warning,
  a sibling put off the warning but not a later stage that's local, or a later stage was asked for.
- No call is made while it's due, as when the machine sleeps through it, or the window joins later.
- The limit ends the session. No warning comes for that, since no answer would help, so give the plan
  [notices](#notices).
- It isn't the first. Presence under a prompt, or a wait that had grown, can put a later one off past
  the end.

### When a notice can go unseen
- The session ends for idleness before the notice is due, or just as it is.
- No call is made from when it's due until a later notice is, or the session ends. The machine may
  have slept through it, or the clock jumped forward.
- The window joins the session after a later notice is due, or only a moment before the limit.
- The app dismisses it without having shown it. `dismiss` can be the first call to find it due.
- Something other than the plan's dark stages hides the screen, such as the system's screen saver.

## Calls
| Call | What it does |
|-|-|
| `Ladder<Name>.new(plan, now)` | Starts a session, or fails with a `PlanError`. A window that joins a session adds `started:` and `last_active:`, as [Joining a session](#joining-a-session) says. |
| `tick(now)` | Lets time pass. |
| `input(input, now)` | Returns `should_deliver`, `counted_as` and `status`. If it counted as `:presence`, send `now` to the sibling windows. |
| `sibling_activity(times, now)` | Takes the times that siblings sent. A window that slept should pass all that are waiting at once, before any other call. |
| `add_hold(name, stages, now)` | Blocks those stages, while the others come on time. It fails on a stage that isn't in the plan. |
| `remove_hold(name, now)` | Frees the blocked stages, as [Holds](#holds) says. |
| `dismiss(name, now)` | Takes away the notice of that name, as [Notices](#notices) says. It fails with `UnknownNotice` on a name that isn't a notice's. |
| `ask_for(stage, now)` | Makes a quiet or dark stage due at once, as [Asking for a stage](#asking-for-a-stage) says. It fails with `NotQuietOrDark` on any other name. |
| `new_session(now)` | Starts over, with a full limit and no holds, dismissals, longer waits or stages asked for. |
| `status()` | Repeats the latest status. |

A status has:
- The `stage`, and `has_ended()`.
- The `notice` that's showing, if any, with its `name` and the time `remaining` to the limit.
- The `next` change of either, with its `remaining` time and the `stage` and `notice` that will show
  then. One of those may be the present one.
- The session's `end`, with its `remaining` time and `cause` (`:idle` or `:limit`).

## Inputs
| Input | Counts as |
|-|-|
| `:press(button)`, `:confirm` | presence |
| `:move(point)`, `:scroll` | presence, unless `plan.roles` says otherwise |
| `:hint`, such as a motion sensor | only waking, unless `plan.roles` says otherwise |
| `:repeat(button)`, a key's auto-repeat | only waking |
| `:release(button)` | nothing. It's delivered unless its press was swallowed, and always if the app still has the button down |

A move is jitter, and counts as nothing, unless it gets more than 4 units from where the pointer was
resting. Once a second has passed since that place was set, the next move is measured from the
pointer's latest position, and becomes the resting place, so drift doesn't add up (`plan.jitter`).
Input is still swallowed for 200ms after a dark screen lights up, since one touch can arrive as a move
and then a press (`plan.wake_guard`).

## Stages
Each `after` counts from the last activity, and has to be longer than the one before. Of the stages
that are due and not held, the last one shows. A stage with `is_local` ignores siblings. If the
ending is local, each warning and prompt has to be too, or the plan fails with `:warning_not_local`
and the index of the first that isn't.

The plan's *time to answer* is the gap between the `after` of its first warning or prompt and the
ending's, or between their longest waits if that's less. A stage's longest wait is its `up_to`, or its
`after` if it has none.

| Kind | Input is | What restarts it |
|-|-|-|
| `:quiet` | delivered | presence, or input that only wakes |
| `:dark` | swallowed | presence, or input that only wakes |
| `:warning` | delivered | presence, even if an earlier prompt still has to be confirmed |
| `:prompt` | delivered | presence, but once it's reached, only `:confirm` or a sibling |
| `:ending` | swallowed | presence, but once it's reached, nothing |

A stage with `up_to` waits longer for someone who keeps waking it. Two wakes in a row, each within 5s
of the stage beginning, double its wait, a third triples it, and so on until `up_to`. Later stages
grow with it, as far as their own `up_to`. A slow wake resets it. `plan.patience` sets those numbers.
Only this window's own input earns a longer wait.

Input that takes a warning off an unconfirmed prompt is a wake of that warning, quick or slow as usual.
It moves neither the prompt nor the end. Once the person confirms, the warning and the later stages
have the waits that the wake left them.

## Asking for a stage
For a "screen off" button, or a tap that hides the controls, call `ladder.ask_for(:dimmed, now)` with
the name of a quiet or dark stage. Pass the button's own press to `input` first, or it will wake the
stage again. Its release won't, but a key's auto-repeat will, so for a key, ask on the release.

`ask_for` lets time pass first. The stage is then due, as though its wait had just run out. The other
stages and the end come when they would have, and the last stage that's due shows. If the stage is due
already, or the session has ended, only time passes. A name that's refused changes nothing. Asking
isn't presence, and is for one window only.

The stage then swallows or delivers input as usual. Someone who comes back wakes it, here or in a
sibling window if it isn't local, and its whole wait starts again.
- That wake is neither quick nor slow for this stage, however long it has been showing. Its later
  wakes count as usual.
- A sibling's report wakes it only if the activity was later than the asking, so a late or repeated
  report doesn't light the screen, unless the clock has been set back.
- A hold or a notice keeps it back as usual, and its wait starts again when the hold is removed or the
  notice dismissed. To turn the screen off during a film, first replace the film's hold with one that
  doesn't name that stage. Do that only while a film is playing, since `add_hold` would otherwise add
  a hold that nothing removes.

## Holds
When a hold is removed or replaced, the stages that it lets go start their waits again. A warning or
a prompt does so only if the ending was held just before that call, or the plan has no ending.
Otherwise it comes when it would have without that hold, and at once if that time has passed.

The waits can shrink while the ending is held. If freeing the ending would then leave less time between
the first warning or prompt and the end than the difference between their present waits, that stage
is brought forward to one wait from the call. The end doesn't move.

## Notices
A notice says "save now" some time `before` the limit. It isn't a stage, and shows beside whichever
stage does. The last one that has come due shows, even if an earlier one `stays`, until it's dismissed
or the session ends. It does so even if idleness will end the session before the limit. Notices count
time just as the limit does, and no input, report or hold moves or hides one.

While a notice shows, it keeps back every dark stage as a hold would, so input isn't a wake of one,
and neither earns nor loses its longer wait. The other stages come on time. If the notice lights a dark
screen, input is swallowed until the wake guard is over.

`dismiss` lets time pass first. If that notice is then showing, and isn't one that `stays`, it goes
for the rest of the session and the dark stages start their waits again. No earlier notice comes
back, and later ones still come. Otherwise only time passes. Dismissing isn't presence, and is for one
window only.

| A plan fails with the index of its first bad notice | If |
|-|-|
| `:notice_without_limit` | The plan has no limit. |
| `:notice_time_out_of_range` | `before` isn't above 0s, and shorter than both the limit and the previous notice's. |
| `:repeated_notice_name` | The name is the awake name, a stage's or an earlier notice's. |

## Siblings
A report from the future counts as now, and only once. After the clock is set back, one counts only
if it's at most 1s ahead, or later than every report that has been passed at or after its time. Any
other is taken for an old one, and doesn't count when its time comes either.

## Joining a session
Keep two times where every window of the session can read them: when it started, and its last
activity. Set both when a session begins, and set the second to `now` whenever an input counts as
`:presence`. Pass them to each window that's opened, reloaded or restored:

```stet
import idleladder { Ladder, Plan, Stage }

// A real app keeps this where all of its windows can read it.
data Saved { started: Moment, last_active: Moment }

const plan = Plan<Text> {
  awake: "active",
  stages: [
    Stage { name: "warning", kind: :warning, after: 4m },
    Stage { name: "signed out", kind: :ending, after: 5m },
  ],
}

fn open_window(saved: Saved, now: Moment) -> Ladder<Text> {
  Ladder<Text>.new(plan, now, started: saved.started, last_active: saved.last_active)
}

fn main() {
  start = Clock.now()
  var saved = Saved { started: start, last_active: start }
  var first = open_window(saved, start)
  if first.input(:scroll, start + 1m).counted_as is :presence { saved.last_active = start + 1m }

  Console.print(open_window(saved, start + 330s).status().stage)
  Console.print(open_window(saved, start + 2h).status().stage)
}
```

`stet run examples/joining.stet` prints `warning`, and then `signed out`.

The window shares the limit, and every stage, local or not, counts its usual wait from the last
activity. So show `ladder.status()` at once, since it may begin dimmed, warned or ended. A time in the
future counts as now, and activity from before the start counts as the start. With no `started`, the
session started at `last_active`.

## What's proved
These hold for any plan and any times, with stages and notices named by Ints. A † marks what's
proved only while the clock isn't set back.

**A session ends on time.**
- Once the clock reads the limit's time, the session has ended, even a joined or a later one, and
  whatever came before. An ended session stays ended until `new_session`.
- With nobody present and no hold on the ending, the session ends within the ending's longest wait,
  despite waking and old reports. With no reports at all, it ends just when `end.remaining` said.†
- The limit never comes early.† An idle ending waits at least its `after` from the last presence that
  counted, here or in a sibling, and from the window's opening or its earlier `last_active`.†
- Unless it's held, the first warning or prompt is due for the whole time to answer before an idle
  ending, though a later stage may cover it.

**The screen shows the right stage.**
- Until the end, every call returns the last stage that's due and not kept back by a hold or a notice.
- If nothing happens, the stage and the notice change to what `next` said, on time and no sooner.
- One long gap gives the same status as many ticks,† and any call but `sibling_activity` then gives the
  same stage.† A window that joins counts the usual waits from the last activity, and is like one left
  open since then if that was between the start and now.

**Nobody clicks in the dark.**
- A press is swallowed exactly when the screen is dark or ended, was so at the previous call, or is
  within the wake guard. A new Ladder has no guard, and on a lit screen one is over within `wake_guard`.
- A button that's down has its release delivered exactly when the app has had a press of it since its
  last release, even across `new_session`.

**Only presence keeps a session open.**
- Inputs count as [their table](#inputs) says, except that only `:confirm` is presence under a prompt,
  and nothing counts after the end. They restart stages as [the table of kinds](#stages) says. No input
  but presence moves the end, and a press leaves no stage showing but a prompt or the ending.
- Jitter moves no timer. A move is always jitter if it's within the radius of every earlier position.
  Once the pointer has been still for the settling time, a move is jitter exactly when it's within the
  radius of where the pointer stopped.
- A new report counts from its time, or from now if that's sooner, unless the session had run out by
  then or a call has said that it ended. After a set-back, that's proved only for a report that's at
  most 1s ahead. It counts for every stage but a local one, or one that was asked for since.
- A report moves a timer only to count from one of the reported times, and a call whose reports are all
  from after the session ran out doesn't save it. Passing a report again never moves the end.†

**Holds, notices and asking do only what they say.**
- Until the end, a hold blocks exactly the stages that it names, for as long as it's on. Adding or
  removing it changes no other hold, and moves timers only as [Holds](#holds) says.
- Until the end, just the last notice that's due shows, unless it has been dismissed. It gives the time
  to the limit, and never has a dark stage. No input, report, hold or set-back hides it.
- `dismiss` works as [Notices](#notices) says. Neither a notice nor its dismissal moves the end.
- `ask_for` makes its stage due, unless it is already or the session has ended, and moves no other
  stage and not the end. Ticks, ignored input and reports from no later than the asking don't wake it.†
- `dismiss` and `ask_for` fail exactly on a name of the wrong sort, and then change nothing.

**Waits grow within their bounds.**
- Enough quick wakes in a row at least double a stage's next wait, one more at least triples it, and so
  on until `up_to`. A slow wake ends the run. Any input that puts off a stage that came by itself is a
  wake, even under a prompt. Input leaves a run as it was if a notice keeps that stage back, or if
  asking brought it and its wait hasn't started again since.
- After presence, each stage waits at least as many times longer as it or any earlier stage has
  earned, as far as its `up_to`. No timer is ever set for more than its stage's longest wait.
- A warning's or a prompt's wait is always shorter than those after it, though a warning that's taken
  off a prompt can count down its longer wait before they have theirs.

**Plans are checked.**
- A plan is refused exactly for the reasons in `PlanError`. Each session starts with the usual waits,
  and no holds or dismissals.
- No index or sum goes out of range, apart from the count of quick wakes, which is checked at run time.

## What's only tested
- That quick small steps add up to a move, and that a drift which never stops doesn't.
- That the wake guard starts, as when a notice lights the screen, and lasts its full time.
- That something does change when the countdown runs out.
- That a chain of reports carries a window through a sleep that's longer than the ending's wait, and
  that a chain with too long a gap in it doesn't.
- That a repeated report moves no stage before the ending, and how reports more than 1s ahead count
  after the clock is set back.
- That reports from the future are forgotten once they're too old to matter.
- That a longer wait outlasts input that only wakes, and that later stages grow with it before there's
  presence.
- That a wait grows no faster than described, and that a slow wake shortens it again, including one that
  takes a warning off a prompt.
- Which `cause` is given when both are possible, and which `PlanError` a bad plan gets.

All of that is tested by examples. All but `PlanError` and forgetting is also compared with a plain
model, on plans of 0 to 6 stages, times down to a microsecond, and sessions that were joined partway.

## Where things are
| Path | What's there |
|-|-|
| idleladder.stet | The Ladder and its public calls, each with its claims. |
| plan.stet, input.stet, answers.stet | The types that the calls take and return. |
| ladder/ | The calls' private helpers: the clock, holds, siblings, the status and longer waits. |
| rung.stet, gate.stet, pointer.stet, reports.stet | One stage's timer, delivery, jitter, and telling new reports from old. |
| terms/, lemmas.stet | The terms that the claims are written in, and steps for their proofs. |
| proved.stet, laws/ | The proofs of rules that span several calls. |
| tests/ | The tests by subject, and the plain model. |
| NOTES.md | The rules that must always hold, and the finer points that this page leaves out. |
