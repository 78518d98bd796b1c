# idleladder
A Stet package that takes an interface through hiding its controls, dimming, warning and ending the
session while nobody seems to be there. You define the stages, and pass in input, the time, activity
from sibling windows and holds such as a playing video. It returns the stage, any notice that the
session's limit is near, a countdown and whether to deliver each input. It reads no clock, starts no
timer and needs no grants.

Add it with `stet add PATH_TO_THIS_FOLDER local/idleladder`, and then:

```stet
import local/idleladder { Ladder, Notice, Plan, Stage }

type Screen = active | controls_hidden | dimmed | warning | signed_out | closing_soon | closing

fn main() {
  plan = Plan<Screen> {
    awake: :active,
    stages: [
      Stage { name: :controls_hidden, kind: :quiet, after: 3s, is_local: true },
      Stage { name: :dimmed, kind: :dark, after: 1m, up_to: 3m },
      Stage { name: :warning, kind: :warning, after: 4m },
      Stage { name: :signed_out, kind: :ending, after: 5m },
    ],
    limit: 8h,
    notices: [
      Notice { name: :closing_soon, before: 10m },
      Notice { name: :closing, before: 1m, stays: true },
    ],
  }

  start = Clock.now()
  var ladder = Ladder<Screen>.new(plan, start)
  Console.print("{ladder.tick(start + 90s).stage}")  // dimmed

  outcome = ladder.input(:press("Space"), start + 95s)
  Console.print("{outcome.status.stage} {outcome.should_deliver}")  // active false

  _ = ladder.add_hold("video", [:dimmed, :warning, :signed_out], start + 2m)
  Console.print("{ladder.tick(start + 2h).stage}")  // controls_hidden

  if ladder.tick(start + 7h + 55m).notice is some(notice) {
    Console.print("{notice.name} {notice.remaining.seconds()}")  // closing_soon 300
    _ = ladder.dismiss(notice.name, start + 7h + 56m)
  }

  Console.print("{ladder.tick(start + 8h).stage}")  // signed_out
}
```

After every call, show `status.stage` and any `status.notice`, and set one timer to call `tick` in
`status.next.remaining`. Pass the wall clock's current reading as `now`, and not an event's own
timestamp. Call `tick` when the machine wakes from sleep too. [demo/main.stet](demo/main.stet) has the
whole loop.

## Calls
| Call | What it does |
|-|-|
| `Ladder<Name>.new(plan, now)` | Starts a session, or fails with a `PlanError`. A window that joins a session adds `started:` and `last_active:`, as [Joining a session](#joining-a-session) says. |
| `tick(now)` | Lets time pass. |
| `input(input, now)` | Returns `should_deliver`, `counted_as` and `status`. If it counted as `:presence`, send `now` to the sibling windows. |
| `sibling_activity(times, now)` | Takes the times that siblings sent. A window that slept should pass all that are waiting at once, before any other call. |
| `add_hold(name, stages, now)` | Blocks those stages, while the others come on time. It fails on a stage that isn't in the plan. |
| `remove_hold(name, now)` | Frees the blocked stages, as [Holds](#holds) says. |
| `dismiss(name, now)` | Takes away the notice of that name, as [Notices](#notices) says. It fails with `UnknownNotice` on a name that isn't a notice's. |
| `ask_for(stage, now)` | Makes a quiet or dark stage due at once, as [Asking for a stage](#asking-for-a-stage) says. It fails with `NotQuietOrDark` on any other name. |
| `new_session(now)` | Starts over, with a full limit and no holds, dismissals or stages asked for. |
| `status()` | Repeats the latest status. |

A status has:
- The `stage`, and `has_ended()`.
- The `notice` that's showing, if any, with its `name` and the time `remaining` to the limit.
- The `next` change of either, with its `remaining` time and the `stage` and `notice` that will show
  then. One of those may be the present one.
- The session's `end`, with its `remaining` time and `cause` (`:idle` or `:limit`).

## Stages
Each `after` counts from the last activity, and has to be longer than the one before. Of the stages
that are due and not held, the last one shows. A stage with `is_local` ignores siblings. If the
ending is local, each warning and prompt has to be too, or the plan fails with `:warning_not_local`
and the index of the first that isn't.

| Kind | Input is | What restarts it |
|-|-|-|
| `:quiet` | delivered | presence, or input that only wakes |
| `:dark` | swallowed | presence, or input that only wakes |
| `:warning` | delivered | presence, even if an earlier prompt still has to be confirmed |
| `:prompt` | delivered | presence, but once it's reached, only `:confirm` or a sibling |
| `:ending` | swallowed | presence, but once it's reached, nothing |

A stage with `up_to` waits longer for someone who keeps waking it. Two wakes in a row, each within 5s
of the stage beginning, double its wait, a third triples it, and so on until `up_to`. Later stages
grow with it, as far as their own `up_to`. A slow wake resets it. `plan.patience` sets those numbers.

Input that takes a warning off an unconfirmed prompt is a wake of that warning, quick or slow as usual.
It moves neither the prompt nor the end. Once the person confirms, the warning and the later stages
have the waits that the wake left them.

## Joining a session
Keep two times where every window of the session can read them: when it started, and its last
activity. Set both when a session begins, and set the second to `now` whenever an input counts as
`:presence`. Pass them to each window that's opened, reloaded or restored:

```stet
var ladder = Ladder<Screen>.new(plan, now, started: saved.started, last_active: saved.last_active)
if ladder.input(input, now).counted_as is :presence { saved.last_active = now }
```

The window then shares the limit, and every stage, local or not, counts its usual wait from the last
activity. So show `ladder.status()` at once, since it may begin dimmed, warned or ended.
- A time in the future counts as now, and activity from before the start counts as the start.
- With no `started`, the session started at `last_active`.
- With no `last_active`, the window begins with someone present, so restoring a tab gets around the
  idle ending.
- Holds and longer waits aren't restored, so reloading late in a film finds the session ended.

## Asking for a stage
For a "screen off" button, or a tap that hides the controls, call `ladder.ask_for(:dimmed, now)` with
the name of a quiet or dark stage. Pass the button's own press to `input` first, or it will wake the
stage again. Its release won't, but a key's auto-repeat will, so for a key, ask on the release.

`ask_for` lets time pass first. The stage is then due, as though its wait had just run out. The other
stages and the end come when they would have, and the last stage that's due shows. If the stage is due
already, or the session has ended, only time passes. A name that's refused changes nothing. Asking
isn't presence, and is for one window only.

The stage then swallows or delivers input as usual. Someone who comes back wakes it, here or in a
sibling window if it isn't local, and its whole wait starts again.
- That wake is neither quick nor slow for this stage, however long it has been showing. Its later
  wakes count as usual.
- A sibling's report wakes it only if the activity was later than the asking, so a late or repeated
  report doesn't light the screen, unless the clock has been set back.
- A hold or a notice keeps it back as usual, and its wait starts again when the hold is removed or the
  notice dismissed. To turn the screen off during a film, first replace the film's hold with one that
  doesn't name that stage. Do that only while a film is playing, since `add_hold` would otherwise add
  a hold that nothing removes.

## Holds
When a hold is removed or replaced, the stages that it lets go start their waits again. A warning or
a prompt does so only if the ending was held just before that call, or the plan has no ending.
Otherwise it comes when it would have without that hold, and at once if that time has passed.

The waits can shrink while the ending is held. If freeing the ending would then leave less time between
the first warning or prompt and the end than the difference between their present waits, that stage
is brought forward to one wait from the call. The end doesn't move.

## Notices
A notice says "save now" some time `before` the limit. It isn't a stage, and shows beside whichever
stage does. The last one that has come due shows until it's dismissed or the session ends, even if
idleness will end the session before the limit. Notices count time just as the limit does, and no
input, report or hold moves or hides one.

While a notice shows, it keeps back every dark stage as a hold would, so input isn't a wake of one.
The other stages come on time. If it lights a dark screen, input is swallowed until the wake guard
is over.

`dismiss` lets time pass first. If that notice is then showing, and isn't one that `stays`, it goes
for the rest of the session and the dark stages start their waits again. No earlier notice comes
back, and later ones still come. Otherwise only time passes. Dismissing isn't presence, and is for one
window only.

| A plan fails with the index of its first bad notice | If |
|-|-|
| `:notice_without_limit` | The plan has no limit. |
| `:notice_time_out_of_range` | `before` isn't above 0s, and shorter than both the limit and the previous notice's. |
| `:repeated_notice_name` | The name is the awake name, a stage's or an earlier notice's. |

### When a notice can go unseen
- The session ends for idleness before the notice is due, or just as it is.
- No call is made from when it's due until a later notice is, or the session ends. The machine may
  have slept through it, or the clock jumped forward.
- The window joins the session after a later notice is due, or only a moment before the limit.
- The app dismisses it without having shown it. `dismiss` can be the first call to find it due.
- Something other than the plan's dark stages hides the screen, such as the system's screen saver.

## Siblings
A report from the future counts as now, and only once. After the clock is set back, one counts only
if it's at most 1s ahead, or later than every report that has been passed at or after its time. Any
other is taken for an old one, and doesn't count when its time comes either.

## When a warning can go unseen
The plan's first warning or prompt comes due before the session ends for idleness, unless it's held.
But someone may still not see a warning:
- A hold stays on it until the end, or is removed only a moment before.
- A later stage covers it. That stage may be due already, as when a hold kept back only the warning,
  a sibling put off the warning but not a later stage that's local, or a later stage was asked for.
- No call is made while it's due, as when the machine sleeps through it, or the window joins later.
- The limit ends the session. No warning comes for that, since no answer would help, so give the plan
  [notices](#notices).
- It isn't the first. Presence under a prompt, or a wait that had grown, can put a later one off past
  the end.

## Inputs
| Input | Counts as |
|-|-|
| `:press(button)`, `:confirm` | presence |
| `:move(point)`, `:scroll` | presence, unless `plan.roles` says otherwise |
| `:hint`, such as a motion sensor | only waking, unless `plan.roles` says otherwise |
| `:repeat(button)`, a key's auto-repeat | only waking |
| `:release(button)` | nothing. It's delivered unless its press was swallowed, and always if the app still has the button down |

A move is jitter, and counts as nothing, unless it gets more than 4 units from where the pointer was
resting. Once a second has passed since that place was set, the next move is measured from the
pointer's latest position, and becomes the resting place, so drift doesn't add up (`plan.jitter`).
Input is still swallowed for 200ms after a dark screen lights up, since one touch can arrive as a move
and then a press (`plan.wake_guard`).

## What's proved
The proofs are checked for stages and notices named by Ints, with any plan and any times. The rules
that span several calls are in [laws/](laws).

Every rule goes by the clock readings that you pass. So setting the clock back can make a session last
longer in real time, and putting it right again counts as time passing.

**The end of a session**
- Once the clock reads the limit's time, the session has ended, whatever inputs, holds or sibling
  reports came before. That includes a joined session, and one begun by `new_session`. An ended
  session stays ended until `new_session`.
- If nobody is present and the ending isn't held, the session has ended once the ending's `up_to` has
  passed, or its `after` if it has none. Input that only wakes the screen doesn't put that off, and
  nor do repeated reports of earlier times.
- Unless the clock is set back, a session never ends early. The limit doesn't come before its time.
  An idle ending waits at least its `after` from the window's opening, or its `last_active` if that's
  earlier, and from the last presence that counted, here or in a sibling. With no presence, reports or
  hold on the ending, the session ends just when `end.remaining` said.
- Before a session ends for idleness, the plan's first warning or prompt comes due, unless a hold is
  on it to the end. While no hold is on it, it's due for all of the plan's time to answer: the gap
  between its `after` and the ending's, or between their longest waits if that's less. A later stage
  may still cover it.

**Delivery**
- A press is swallowed exactly when the screen is dark or ended, was so at the previous call, or is
  within the wake guard. On a screen that stays lit, the guard is over within `wake_guard`, and a new
  Ladder has none.
- The release of a button that's down is delivered exactly when the app has had a press of it since
  its last release, whatever came between, including more presses and `new_session`.

**Time**
- Until the session ends, every call returns the last stage that's due and not kept back by a hold or
  a notice, given all the time since the previous call.
- One long gap gives the same status from `tick` as any number of ticks along the way, and the same
  stage from `input`, `add_hold`, `remove_hold`, `dismiss` and `ask_for`.
- A window that joins with the last activity counts each stage's usual wait from then. If that was
  between the start and now, it has the status of one that was opened at that time and left alone.
- If nothing happens, the stage and the notice stay the same until `next.remaining` is up, and are
  then `next.stage` and `next.notice`.

**Notices**
- A notice that hasn't been dismissed shows exactly when it's the last that has come due and the
  session hasn't ended, whatever inputs, holds or reports came before. It gives the time left to the
  limit. Setting the clock back doesn't take away a notice that's showing.
- A status that has a notice never has a dark stage. Input under a notice neither adds to a dark
  stage's run of quick wakes nor ends it.
- `dismiss` takes away a notice that's showing and doesn't stay, and restarts the dark stages and no
  others. Neither that notice nor an earlier one shows again in that session. For any other notice it
  only lets time pass. It fails exactly when the name isn't a notice's, and then changes nothing.
- Neither a notice's coming due nor its dismissal moves the end.

**Asking for a stage**
- `ask_for` makes that stage due, though a hold or a notice still keeps it back. If it was due
  already, or the session has ended, only time passes. The call fails exactly when the name isn't a
  quiet or dark stage's, and then changes nothing.
- Asking moves neither the end nor any other stage. Until something else happens, the screen shows
  either that stage or what it would have anyway.
- Unless the clock is set back, the stage isn't woken by ticks, by input that counts as nothing, or by
  reports of activity from no later than the asking.
- Waking it neither adds to its run of quick wakes nor ends that run. Once its wait has started again,
  its wakes count as usual.

**Siblings**
- A new report counts from its time, or from now if that's in the future. It counts for every stage
  but a local one, or one that was asked for after that activity. The activity has to be from before
  the session ran out, and no call may have said that the session ended. After the clock is set back,
  this is proved only for a report that's at most 1s ahead.
- If all the reports in a call are from after the session ran out, they don't save it.
- After a report, each stage's timer has either run on, or counts from one of the reported times.
- Until the clock is next set back, passing a report again never moves the end. That includes one
  from the future whose time has since come.

**Presence**
- Each input counts as the table above says, except that only `:confirm` is presence under a prompt,
  and nothing counts after the end. So a repeat, or a hint that only wakes, is never presence.
- Input that only wakes doesn't move the end. It restarts the quiet and dark stages and no others,
  except that presence under a prompt also restarts the warnings after it.
- After a press, no stage shows but a prompt or the ending.
- A move that's taken for jitter counts as nothing, and leaves every stage's timer alone. A move is
  always taken for jitter if it's within the radius of every position that this Ladder has been given.
- Once the pointer has been still for the settling time, a move is jitter exactly when it's within the
  radius of where the pointer stopped, whatever it did before.

**Holds, waits and plans**
- Until the session ends, a hold is on exactly the stages that it names, and none of them shows, until
  it's removed or replaced. Adding or removing it leaves other holds, and the timers of other stages,
  alone, except to bring forward a first warning that would leave too little time. The stages that it
  lets go wait as [Holds](#holds) says.
- Enough quick wakes in a row at least double a stage's next wait, one more at least triples it, and
  so on until `up_to`. A slow wake ends the run. Any input that puts off a stage that had come by
  itself is such a wake, including one that takes a warning off a prompt.
- After presence, such as confirming, each stage's wait is at least as long as its own run has earned,
  and stretched as far as any earlier stage's run has, up to its `up_to`.
- No timer is ever set for longer than its stage's `up_to`, or its `after` if it has none. A warning or
  a prompt always has a shorter wait than the stages after it, though a warning that's taken off a
  prompt can count down its longer wait before they have theirs.
- A plan is refused only for one of the reasons in `PlanError`, and always for those. Each session
  starts with the plan's usual waits, and no holds or dismissals.
- No index or sum goes out of range, apart from the count of quick wakes, which is checked at run time.

## What's only tested
- That quick small steps add up to a move, and that a drift which never stops doesn't.
- That the wake guard starts, as when a notice lights the screen, and lasts its full time.
- That something does change when the countdown runs out.
- That a chain of reports carries a window through a sleep that's longer than the ending's wait, and
  that a chain with too long a gap in it doesn't.
- That a repeated report moves no stage before the ending, and how reports more than 1s ahead count
  after the clock is set back.
- That reports from the future are forgotten once they're too old to matter.
- That a longer wait outlasts input that only wakes, and that later stages grow with it before there's
  presence.
- That a wait grows no faster than described, and that a slow wake shortens it again, including one that
  takes a warning off a prompt.
- Which `cause` is given when both are possible, and which `PlanError` a bad plan gets.

All of that is tested by examples. All but `PlanError` and forgetting is also compared with a plain
model, on plans of 0 to 6 stages, times down to a microsecond, and sessions that were joined partway.
