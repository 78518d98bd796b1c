# Notes

## Rules that must always hold
1. The press that wakes a dark screen never reaches the app, and nor does its release, unless a
   delivered press shares that release. A press that did reach the app always gets its release, which
   is the next one of that button.
2. No hold or activity extends the absolute session limit, which goes by the clock's readings.
3. A session that has ended stays ended, whatever is reported afterward.
4. The stage reflects all the time that has passed, both after a long gap in the clock and in a window
   that joins with the last activity.
5. A hold blocks the stages that it names, and no others.
6. Pointer jitter changes nothing. A pointer that has been still for the settling time is judged from
   where it stopped, whatever it did before.
7. An input that should only wake the screen never keeps a session open.
8. Someone who keeps waking a stage at once gets a longer wait, but never longer than the developer
   allowed. Waking a stage that asking brought neither adds to its run of quick wakes nor ends it.
9. A sibling's report counts once, however often it's passed between one set-back of the clock and
   the next.
10. Someone who's present can dismiss or answer any stage but the ending.
11. Before a session ends for idleness, the plan's first warning or prompt comes due, unless a hold
    is on it to the end. It leaves the plan's time to answer, unless a hold keeps it back.
12. Once a notice is due, it shows on a screen that isn't dark until it's dismissed, a later one
    comes due, or the session ends.
13. Neither a notice's coming or going nor asking for a stage moves the session's end. Asking doesn't
    move any other stage either.
14. If nothing happens, neither the stage nor the notice changes before the countdown runs out, and
    both are then as it said.

## Other rules
**Time and plans**
- If the clock is set back, no time passes on that call, and counting goes on from the new reading.
- If the limit and the idle ending fall together, the cause is the limit.
- A plan with several faults is refused for its stages first, then its settings, then
  `:warning_not_local`, and last its notices. A notice's time is checked before its name.

**Input**
- The first pointer position is never a move. Jitter is delivered while the screen is lit.
- Input is swallowed if the previous call returned a dark stage, even if a lit one has come due since.
- The wake guard also follows `new_session` on an ended or dark screen, and a dark stage that came
  due but was never returned, as when a window catches up on a sibling.
- A release whose press the ladder never saw is delivered, even on a dark screen or after the end.
- A swallowed press's repeats are swallowed until its release has been, or until another press of
  that button is delivered.
- Presses of one button aren't counted, since a second press usually means that a release was lost.
  A delivered press and then a waking press share the next release, even in a new session, and a
  second release is swallowed. So two devices that can be down at once need different names for their
  buttons.

**Siblings**
- Reports are told apart only by their times, so one with exactly the time of an earlier report from
  the future is taken for a repeat. A joining window's `last_active` isn't a report, so it makes none
  a repeat.
- A report that came on time can count once more after the clock is set back.
- A window that slept past its ending needs a chain of reports, and ends if it's given only the latest.
- No report wakes a stage that was asked for until some time has passed since, even one from the
  future, or in a call that finds the clock set back.

**Holds and notices**
- A hold that's added while one of its stages is showing leaves that stage at once. It replaces any
  hold of the same name. Removing a hold that isn't there does nothing.
- Removing a hold or dismissing a notice acts on a stage's wait at once, even if another hold still
  blocks that stage.
- A notice that comes due just as the session ends never shows. A dark stage that comes due together
  with a notice is kept back.

**Longer waits**
- A wake is quick or slow by when the stage began. That's when its wait ran out, even if the window
  joined later. But a warning or prompt that's freed after its time begins when it's freed.
- Input is a wake of every stage that it restarts and that had come by itself, even one that's covered
  by a later stage or by one that was asked for. So a quick wake of one stage is usually a slow wake
  of the one before, and it loses any longer wait that it had from that one.
- No activity brings a stage sooner, even when a slow wake has just shortened its wait.
- Input that only wakes can earn a longer wait. That leaves the end where it was, but the later stages
  grow to match at the next presence, as far as their own `up_to`.
- A warning that's woken under a prompt counts down its longer wait at once, and so do the quiet and
  dark stages and the warnings after it. The rest grow only at the next presence, so not if a sibling
  dismisses the prompt. That wake also takes back each longer wait that confirming is by then bound
  to lose, even the prompt's or the ending's. Their timers run on.
