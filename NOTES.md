# Notes

## Open questions
None.

## Rules that must always hold
1. The press that wakes a dark screen never reaches the app, and nor does its release, unless a
   delivered press shares that release. A press that did reach the app always gets its release, which
   is the next one of that button.
2. No hold or activity extends the absolute session limit, which goes by the clock's readings.
3. After a long gap in the clock, the stage reflects all the time that passed.
4. A session that has ended stays ended.
5. A hold blocks the stages that it names, and no others.
6. Pointer jitter changes nothing, and an input that should only wake the screen never keeps a
   session open.
7. Someone who keeps waking a stage at once gets a longer wait, but never longer than the developer
   allowed.
8. A sibling's report counts once, however often it's passed between one set-back of the clock and
   the next.
9. Someone who's present can dismiss or answer any stage but the ending.
10. Before a session ends for idleness, the plan's first warning or prompt comes due, unless a hold
    is on it to the end. It leaves the plan's time to answer, unless a hold keeps it back.
11. Once a notice is due, it shows on a screen that isn't dark until it's dismissed, a later one
    comes due, or the session ends.
12. A notice's coming or going never moves the session's end.
13. If nothing happens, neither the stage nor the notice changes before the countdown runs out, and
    both are then as it said.
14. Asking for a stage never moves the session's end, or the time when any other stage is due.
15. Waking a stage that asking brought neither adds to its run of quick wakes nor ends it.
16. A pointer that has been still for the settling time is judged from where it stopped, whatever it
    did before.
17. A window that joins with the last activity shows the stage that all the time since then has
    brought.

## Other rules
- If the clock is set back, no time passes on that call, and counting goes on from the new reading. A
  jump forward counts in full.
- A plan's notices are checked last, and `:warning_not_local` just before them. A notice with a bad
  time and a bad name is refused for its time.
- A joining window's `last_active` isn't a report. If it's in the future, a report of the same time
  still counts once.
- A stage that a joining window finds due began when its wait ran out, and its wake is quick or slow
  by that time.
- Reports are told apart only by their times, so one with exactly the time of an earlier report from
  the future is taken for a repeat.
- A report that came on time can count once more after the clock is set back.
- No report brings back a session that has ended. A window that slept past its ending needs a chain
  of reports, and ends if it's given only the latest.
- The first pointer position is never a move. Jitter is still delivered while the screen is lit.
- Input is swallowed if the previous call returned a dark stage, even if a lit one has come due since.
- The wake guard also follows `new_session` on an ended or dark screen, and a dark stage that came
  due but was never returned, as when a window catches up on a sibling.
- The release of a delivered press is delivered on a dark screen and after the end. So is a release
  whose press the ladder never saw.
- If a release is lost, a delivered press and then a waking press share the next one. It's delivered,
  even in a new session, and a second release is swallowed.
- A swallowed press's repeats are swallowed until its release has been, or until another press of
  that button is delivered.
- Presses of one button aren't counted, since a second press usually means that a release was lost.
  So two devices that can be down at once need different names for their buttons.
- A hold is on one window only, so the app has to add it to each.
- A hold that's added while one of its stages is showing leaves that stage at once. It replaces any
  hold of the same name. Removing a hold that isn't there does nothing.
- Each hold's removal acts on a stage's wait when it happens, even if another hold still blocks that
  stage.
- A warning or prompt that's freed after its time begins then, so a wake just afterward is quick.
- A quick wake of one stage is usually a slow wake of the one before, so it loses any longer wait that
  it had from that one.
- No activity brings a stage sooner, even when a slow wake has just shortened its wait.
- Input that only wakes can earn a longer wait. That leaves the end where it was, but the later stages
  grow to match at the next presence, as far as their own `up_to`.
- A warning that's woken under a prompt counts down its longer wait at once, and so do the quiet and
  dark stages and the warnings after it. The rest grow only at the next presence, so not if a sibling
  dismisses the prompt.
- That wake also takes back each longer wait that confirming is by then bound to lose, even the prompt's
  or the ending's. Their timers run on.
- Only this window's own input earns a longer wait, and `new_session` forgets it.
- If the limit and the idle ending fall together, the cause is the limit.
- A notice that comes due just as the session ends never shows. A dark stage that comes due together
  with a notice is kept back.
- Dismissing a notice restarts a dark stage's wait even if a hold still blocks that stage.
- A notice that stays still gives way to a later one, and doesn't come back if that one is dismissed.
- Input under a notice neither earns nor loses a dark stage's longer wait, and so nor the longer waits
  that later stages take from it.
- No report wakes a stage that was asked for until some time has passed since, even one from the
  future, or in a call that finds the clock set back.
- Input that wakes a stage that was asked for is still a quick or slow wake of each other stage that
  had come by itself, even one that it covered.
