# Notes

## Open questions
- **Should the warning stage also appear before the absolute limit?** It doesn't. That stage asks
  "are you still there?", and no answer would help. The countdown to the end says when the limit is
  its cause, so that an app can show a notice of its own.
- **Is the session lost if a sibling's activity is reported only after this window's session ran
  out?** Yes, if this window has already said that it ended, or if the activity itself came too late.
  We chose the safer side: nothing brings a session back. So a window that slept past its ending
  needs a chain of reports, and ends if it's given only the latest.
- **Which inputs "should only wake it"?** We read that in two ways, and do both. An input on a dark
  screen isn't delivered. And some inputs, such as a motion sensor, light the screen without putting
  off the warning or the end.
- **If a delivered press and then a waking press of one button share a release, does the app get
  it?** That happens when the first release is lost, and rule 1 then asks for both. It's delivered,
  since the app would otherwise see a stuck button. If a second release follows, that's swallowed.
  The cost is that a waking press's release can reach the app hours later, even in a new session.
- **May input that only wakes earn a longer wait for the ending?** It can, at one remove. Its quick
  wakes lengthen a dark stage's wait and leave the end where it was, but at the next presence the
  later stages grow to match. That needs an `up_to` on the ending, so we take it to be within rule 6.
- **Should the limit hold in real time if the clock is set back?** It doesn't. An 8h film with no
  calls in it lasts 9h if the clock goes back an hour, and a window that joins afterward gains that
  hour too. To prevent it, callers would have to pass a second clock that can't be set.
- **May a session end with no warning, though the plan has one?** It can. A hold may block the warning
  but not the ending.
- **Should a hold reach the sibling windows?** It doesn't, so a window with no hold ends its session
  while a film plays in another. The app has to add the hold to each.
- **Should the wake guard follow a dark stage that was never returned?** It does. If a window catches
  up on a sibling just after its dark stage came due, it stays lit, but a press in the next 200ms is
  swallowed. We kept that, since the machine may have been asleep with its screen off.

## Rules that must always hold
1. The press that wakes a dark screen never reaches the app, and nor does its release. A press that
   did reach the app always gets its release, which is the next one of that button.
2. No hold or activity extends the absolute session limit.
3. After a long gap in the clock, the stage reflects all the time that passed.
4. A session that has ended stays ended.
5. A hold blocks the stages that it names, and no others.
6. Pointer jitter changes nothing, and an input that should only wake the screen never keeps a
   session open.
7. Someone who keeps waking a stage at once gets a longer wait, but never longer than the developer
   allowed.
8. A sibling's report counts once, however often it's passed between one set-back of the clock and
   the next.
9. Someone who's present can dismiss or answer any stage but the ending.
10. Before a session ends for idleness, the plan's first warning or prompt comes due, unless a hold
    is on it to the end.

## Other rules
- If the clock is set back, no time passes on that call, and counting goes on from the new reading. A
  jump forward counts in full.
- A plan gets `:warning_not_local` only if nothing else is wrong with it.
- A `started` time in the future counts as now.
- Reports are told apart only by their times, so one with exactly the time of an earlier report from
  the future is taken for a repeat.
- A report that came on time can count once more after the clock is set back.
- The first pointer position is never a move. Jitter is still delivered while the screen is lit.
- Input is swallowed if the previous call returned a dark stage, even if a lit one has come due since.
- The wake guard also follows `new_session` on an ended or dark screen.
- The release of a delivered press is delivered on a dark screen and after the end. So is a release
  whose press the ladder never saw.
- A swallowed press's repeats are swallowed until its release has been, or until another press of
  that button is delivered.
- Presses of one button aren't counted, since a second press usually means that a release was lost.
  So two devices that can be down at once need different names for their buttons.
- A hold that's added while one of its stages is showing leaves that stage at once. It replaces any
  hold of the same name. Removing a hold that isn't there does nothing.
- Each hold's removal acts on a stage's wait when it happens, even if another hold still blocks that
  stage.
- A warning or prompt that's freed after its time begins then, so a wake just afterward is quick.
- A quick wake of one stage is usually a slow wake of the one before, so it loses any longer wait that
  it had from that one.
- No activity brings a stage sooner, even when a slow wake has just shortened its wait.
- Only this window's own input earns a longer wait, and `new_session` forgets it.
- If the limit and the idle ending fall together, the cause is the limit.
