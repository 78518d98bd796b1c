# Reviews
Each review describes the commit that it names. Both bugs below have since been fixed, and so have the
gaps about a drift of 3 units every 0.9s, a warning that lasts a second, a restored tab and the demo's
"Screen off".

## 2027-01-08, of d7682e8
One bug. Examples use README.md's plan unless they say otherwise, and times count from the session's
start.

### Bug: a 1-unit nudge of a resting pointer counts as presence
Move the pointer to (0, 0) at 0s, to (100, 0) at 1s and to (104, 0) at 1.1s, as a hand does when it
slows to a stop. Tick every second. At 290s, under the warning, move it to (105, 0).

- **Right answer:** `counted_as` is `:ignored`, the warning stays, and the session ends at 301s. The
  pointer has rested at (104, 0) for almost five minutes, and has moved 1 unit. SPEC.md says that
  jitter is ignored, and so does rule 6 of NOTES.md. README.md says that a move is jitter unless it
  gets more than 4 units from where the pointer was resting, and that this place follows the pointer
  once a second.
- **What it did:** `counted_as` is `:presence`, the stage is active, and the end is 300s away again.
  So a bump of the desk keeps an unattended session open for another whole wait, and the app is told
  to report presence to its siblings.

With the same first three moves:
- Ask for dimmed at 3s, and move to (105, 0) at 20s. The screen should stay off, but it lights up.
- Move to (96, 0) at 290s. That's 8 units, so it should be presence, but it's ignored and the warning
  stays.

It isn't rare. Of 100,000 made-up strokes that ended in 0 to 9 steps of 1 unit, a fifth were followed
by a 1-unit nudge that counted as presence. The plain model doesn't catch it.

### Gaps for the owner to decide
I saw each of these. README.md or NOTES.md allows them, but they could hurt someone.

**An unattended session stays open**
- A pointer that trembles 3 units to either side of one spot counts as presence. So does a drift of 3
  units every 0.9s, or of 1 every 0.24s. Each kept a session open for the whole hour that I ran it.
- After the clock is set back, a newly opened window gets a later limit. Set it back 6h at 7h: the old
  window has 1h left, and one that joins with the same `started` has 7h.
- After a set-back, an old report counts again. Report 10s at 10s, tick at 290s, set the clock to 20s
  and repeat the report. The end goes from 20s away to 290s.

**Someone is signed out while they're there, or without warning**
- The warning can show for only a moment, though no hold has been on it for minutes. Give the warning
  `up_to: 12m` and the ending `up_to: 15m`. Scroll at 61s, 122s and 243s. Hold the warning and the
  ending at 250s, and only the ending at 1000s. Scroll at 1001s, and remove the hold at 1421s. The
  warning comes at 1720s and the end at 1721s, where the plan gives 60s. README.md's list of ways in
  which a warning can go unseen doesn't have this one.
- No warning shows if a hold names it but not the ending, if the machine sleeps through it, or if a
  dark stage that comes after it in the plan was asked for.
- A clock that's set back 2h and corrected a second later ends the session at once.
- After a set-back of 1h, a busy sibling whose clock is 2s ahead is ignored, and this window ends.
- A window that slept for 10m ends if it's given only its busy sibling's latest report. A window also
  ends during a sibling's film, unless the app added the hold to both.
- `dismiss` can take away a notice that was never shown, and with it an earlier one that `stays`.

**The screen doesn't do what was meant**
- If a delivered press's release is lost, the release of the next waking press is delivered. An app
  that acts on releases then acts on a screen that was dark.
- "Screen off" does nothing under a hold that names the stage. A key's auto-repeat undoes it, and a
  notice lights the screen again. A sibling's late report of earlier activity doesn't wake it.
- A quick wake can shorten a wait. Give controls_hidden `up_to: 30s`, and scroll at 4s, 8s and 15s, so
  that dimming waits 3m. Wake it after 1s, at 196s, and it next waits 1m.

### What else I tried, and found nothing in
- README.md's example from a separate project, the demo, and a minute of the model's tests.
- 20,000 random plans and histories, checking that repeating every report changes no status, that
  something changes when each countdown runs out, and that a press on a dark screen is swallowed with
  its release.
- Chains of reports out of order and with a gap, times 30,000 years apart, the longest Durations, and
  empty or odd Text as names.
- 1.7 million reports from the future, a million in one call, 100,000 holds and 50,000 stages. Each
  took under a second.

### What's called proved
In a scratch copy, I dropped an earned longer wait at any input that isn't a counted wake. All 193
claims were still proved, and only tests failed. The claims of `sibling_activity` also held when one
report that's in time let every later one count, across any gap. Only its private helper's claim rules
that out. The law about jitter says nothing once the pointer has really moved, which is where the bug
is, and the law about warnings allows one that lasts a microsecond.

## 2027-01-08, a second review, of 854e8a7
One more bug, smaller than the one above, which isn't fixed yet. Plans and times are as above.

### Bug: a warning that comes after a prompt never waits longer for someone who keeps waking it
Use three stages: a prompt at 4m, a warning `last_call` at 270s with `up_to: 14m`, and the ending at 5m
with `up_to: 15m`. Press at 271s, which takes the warning off the prompt, and confirm at 272s. The
warning is back at 542s. Press at 543s, and confirm at 544s.

- **Right answer:** the warning next waits 540s, and the end is 600s away. Those were two wakes in a
  row, each 1s after the warning began. SPEC.md and rule 7 of NOTES.md promise a longer wait for that,
  and README.md says that it doubles, and that later stages grow with it. It lists the doubling as
  proved, with no exception for prompts.
- **What it did:** the warning comes after 270s again, at 814s, and the session ends at 844s. Five
  rounds earned nothing. The right answer comes if the prompt is made a warning, or if the presses are
  left out, but nobody can click "I'm still here" without pressing.

A slow wake is missed too. Confirm at 271s and 542s with no presses, which doubles the waits. The
warning comes at 1082s. Press at 1112s, and confirm at 1113s. The end should be 300s away, as it is
without that press, but it's 600s away.

In 20,000 random plans, I woke each stage that has an `up_to` five times, 1s after it showed. All 3,916
warnings that came after a prompt got the wrong wait, and the other 47,165 stages got the right one.
The plain model doesn't catch it.

### More gaps for the owner to decide
I saw each of these. The documents allow them or don't say, but they could hurt someone.

**An unattended session stays open**
- Opening a window gets around the idle ending. The session ends for idleness at 300s, but a window
  that joins at 2h with its `started` is active, with 300s left. Passing it the last real activity
  doesn't end it. So a reloaded page or a restored tab is signed in, unless the app records the ending.
- The demo's "Screen off" adds the film's hold even if no film is playing, and README.md points to the
  demo for the whole loop. With that button at 5s as the only event, no prompt comes, and the session
  lasts to the 15m limit instead of 150s. The demo's own visit doesn't show this.
- A hold outlasts sleep. Sleep for 7h during a film and then remove its hold, and there are 300s left.
- Windows can disagree about the limit. Set the clock back 1h at 4h: a busy window ends after 8 real
  hours, while one with a film and no notices has another hour. And `new_session` takes no `started`,
  so a window that's told of a new session late gets a full limit from then.

**Someone is signed out while they're there, or without warning**
- Windows can disagree about the idle ending. Give the warning `up_to: 12m` and the ending
  `up_to: 15m`, scroll at 61s and 122s, and report both. The sibling ends at 422s, when the window in
  use is still 180s from its warning. If either window's ending signs the person out, they see none.
- With times in whole seconds, a sibling whose clock has been corrected is ignored. It reports every
  second, 10m ahead until 600s and on time after that. This window takes the new reports for repeats,
  and ends at 900s.
- Add a local dark stage at 270s. One report at 100s then hides the warning for good: the screen is
  dark from 160s until the end at 400s.
- With a prompt at 240s and a warning at 270s, one press at 245s means that the warning never shows.

**The screen doesn't do what was meant**
- Turning the screen off and on can still put off dimming. Give controls_hidden `up_to: 30s`, ask for
  dimmed at 1s and 6s, and scroll 4s after each. Dimming then waits 2m.
- A late report can make a slow wake quick. Scroll at 61s, pass a report of 110s at 171s, and scroll at
  172s. The screen had been dark for 51s, but dimming then waits 2m.
- A release whose press was never seen is delivered on a dark or ended screen. If two fingers with one
  name wake the screen, the second release is delivered. So is the rest of a waking swipe, after 200ms.

**Memory**
- Reports from a sibling whose clock is far ahead pile up, even across `new_session`. With 60 a second
  for 56h, the program peaked at 314 MB if that clock was a year ahead, and at 13 MB if it was 5ms.

### What else I tried, and found nothing in
All from a separate project that imports the package.
- Names that are records, or optionals with `none` as the awake name, a stage's or a notice's, since
  the proofs are only for Ints. Each matched Int names on 10,000 random histories of 60 steps, with
  every kind of call and with set-backs. The records ran on a clock that crosses the start of 1970.
- 50,000 random histories in which a window that slept gets its reports at once, shuffled and each
  twice. It always had the same status as a window that got each on time.
- A slow wake after the five quick ones above. Each stage then had its usual wait.
