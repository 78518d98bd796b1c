// A visit to a museum kiosk, on a scripted clock. A real app has the same loop: it waits for an
// event or for the countdown to run out, tells the ladder, and shows what comes back.
//
// A notice goes unseen if the loop doesn't run while it's due, as when the machine sleeps, or if
// the session ends for idleness first. README.md lists all the ways.
import idleladder { Input, Ladder, Notice, Plan, Point, Stage, Status }

type Screen = active | controls_hidden | dimmed | still_there | signed_out | closing_soon | closing

const plan = Plan<Screen> {
  awake: :active,
  stages: [
    Stage { name: :controls_hidden, kind: :quiet, after: 10s, is_local: true },
    Stage { name: :dimmed, kind: :dark, after: 30s, up_to: 90s },
    Stage { name: :still_there, kind: :prompt, after: 2m },
    Stage { name: :signed_out, kind: :ending, after: 150s },
  ],
  limit: 15m,
  notices: [
    Notice { name: :closing_soon, before: 8m },
    Notice { name: :closing, before: 75s, stays: true },
  ],
}

type Event =
  | input(Input)
  | film_starts
  | film_ends
  | sibling_used
  | dismiss(Screen)
  | hide_controls
  | screen_off

const visit: List<(Duration, Text, Event)> = [
  (1s, "the pointer appears", :input(:move(Point { x: 400, y: 300 }))),
  (31s, "the desk shakes", :input(:move(Point { x: 402, y: 301 }))),
  (32s, "a finger presses", :input(:press("finger"))),
  (33s, "the finger lifts", :input(:release("finger"))),
  (64s, "a quick scroll", :input(:scroll)),
  (130s, "a film starts", :film_starts),
  (430s, "the notice is dismissed", :dismiss(:closing_soon)),
  (8m, "a finger presses", :input(:press("finger"))),
  (481s, "the finger lifts", :input(:release("finger"))),
  (481s, "that tap hides the controls", :hide_controls),
  (500s, "\"Screen off\"", :screen_off),
  (9m, "a finger presses", :input(:press("finger"))),
  (541s, "the finger lifts", :input(:release("finger"))),
  (541s, "the film is watched again", :film_starts),
  (10m, "the film ends", :film_ends),
  (11m, "someone walks past", :input(:hint)),
  (725s, "\"I'm still here\"", :input(:confirm)),
  (14m, "another window is used", :sibling_used),
  (850s, "this one can't be dismissed", :dismiss(:closing)),
  (15m, "a finger presses", :input(:press("finger"))),
]

fn main() { play(visit) }

// Goes through the events, and then waits for the session to end.
fn play(events: [(Duration, Text, Event)]) {
  var now = Moment.epoch(), is_film_playing = false
  var ladder = Ladder<Screen>.new(plan, now)
  for (offset, what, event) in events {
    time = Moment.epoch() + offset
    while ladder.status().next is some(next) and now + next.remaining <= time {
      now += next.remaining
      show(now, "", ladder.tick(now))
    }

    now = time
    match event {
      :input(input) => {
        outcome = ladder.input(input, now)
        fate = if outcome.should_deliver { "delivered" } else { "swallowed" }
        show(now, "{what} ({fate})", outcome.status)
      }
      :film_starts => {
        is_film_playing = true
        show(now, what, ladder.add_hold("film", [:dimmed, :still_there, :signed_out], now))
      }
      :film_ends => {
        is_film_playing = false
        show(now, what, ladder.remove_hold("film", now))
      }
      :sibling_used => show(now, what, ladder.sibling_activity([now], now))
      :dismiss(notice) => show(now, what, ladder.dismiss(notice, now))
      :hide_controls => show(now, what, ladder.ask_for(:controls_hidden, now))
      :screen_off => {
        // A hold blocks even a stage that's asked for, so a film has to let this one go first.
        if is_film_playing {
          _ = ladder.add_hold("film", [:still_there, :signed_out], now)
        }

        show(now, what, ladder.ask_for(:dimmed, now))
      }
    }
  }

  while ladder.status().next is some(next) {
    now += next.remaining
    show(now, "", ladder.tick(now))
  }
}

fn show(now: Moment, what: Str, status: Status<Screen>) {
  end = if status.end is some(end) { "{minutes(end.remaining)} left ({end.cause})" } else { "" }
  notice = if status.notice is some(shown) {
    "  {shown.name} in {minutes(shown.remaining)}"
  } else {
    ""
  }

  time = minutes(now - Moment.epoch())
  Console.print("{time}  {what.pad_end(32)}{status.stage.name.pad_end(17)}{end}{notice}")
}

fn minutes(time: Duration) -> Text {
  "{(time.seconds() / 60).zero_pad(2)}:{(time.seconds() % 60).zero_pad(2)}"
}
