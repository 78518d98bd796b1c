# Notes

## Open questions
- **Should the warning stage also appear before the absolute limit?** It doesn't. That stage asks
  "are you still there?", and no answer would help. The countdown to the end says when the limit is
  its cause, so that an app can show a notice of its own.
- **Is the session lost if a sibling's activity is reported only after this window's session ran
  out?** Yes, if this window has already said that it ended, or if the activity itself came too late.
  We chose the safer side: nothing brings a session back.
- **Which inputs "should only wake it"?** We read that in two ways, and do both. An input on a dark
  screen isn't delivered. And some inputs, such as a motion sensor, light the screen without putting
  off the warning or the end.

## Rules that must always hold
1. The press that wakes a dark screen never reaches the app, and nor does its release. A press that
   did reach the app always gets its release.
2. No hold or activity extends the absolute session limit.
3. After a long gap in the clock, the stage reflects all the time that passed.
4. A session that has ended stays ended.
5. A hold blocks the stages that it names, and no others.
6. Pointer jitter changes nothing, and an input that should only wake the screen never keeps a
   session open.
7. Someone who keeps waking a stage at once gets a longer wait, but never longer than the developer
   allowed.
