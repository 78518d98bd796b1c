import system { FakeLog, FakeStdout }

test "the visit goes as scripted" {
  var stdout = FakeStdout.new()
  code = with Console = edit stdout, Log = FakeLog.new() { main() }
  expect code == 0
  expect stdout.out.utf8_lossy() == """
    00:01  the pointer appears (delivered) active           02:29 left (idle)
    00:10                                  controls_hidden  02:20 left (idle)
    00:30                                  dimmed           02:00 left (idle)
    00:31  the desk shakes (swallowed)     dimmed           01:59 left (idle)
    00:32  a finger presses (swallowed)    active           02:30 left (idle)
    00:33  the finger lifts (swallowed)    active           02:29 left (idle)
    00:42                                  controls_hidden  02:20 left (idle)
    01:02                                  dimmed           02:00 left (idle)
    01:04  a quick scroll (swallowed)      active           02:30 left (idle)
    01:14                                  controls_hidden  02:20 left (idle)
    02:04                                  dimmed           01:30 left (idle)
    02:10  a film starts                   controls_hidden  12:50 left (limit)
    07:00                                  controls_hidden  08:00 left (limit)  closing_soon in 08:00
    07:10  the notice is dismissed         controls_hidden  07:50 left (limit)
    08:00  a finger presses (delivered)    active           07:00 left (limit)
    08:01  the finger lifts (delivered)    active           06:59 left (limit)
    08:01  that tap hides the controls     controls_hidden  06:59 left (limit)
    08:20  "Screen off"                    dimmed           06:40 left (limit)
    09:00  a finger presses (swallowed)    active           06:00 left (limit)
    09:01  the finger lifts (swallowed)    active           05:59 left (limit)
    09:01  the film is watched again       active           05:59 left (limit)
    09:10                                  controls_hidden  05:50 left (limit)
    10:00  the film ends                   controls_hidden  02:30 left (idle)
    11:00                                  dimmed           01:30 left (idle)
    11:00  someone walks past (swallowed)  active           01:30 left (idle)
    11:10                                  controls_hidden  01:20 left (idle)
    12:00                                  still_there      00:30 left (idle)
    12:05  "I'm still here" (delivered)    active           02:30 left (idle)
    12:15                                  controls_hidden  02:20 left (idle)
    13:35                                  dimmed           01:00 left (idle)
    13:45                                  controls_hidden  00:50 left (idle)  closing in 01:15
    14:00  another window is used          controls_hidden  01:00 left (limit)  closing in 01:00
    14:10  this one can't be dismissed     controls_hidden  00:50 left (limit)  closing in 00:50
    15:00                                  signed_out       00:00 left (limit)
    15:00  a finger presses (swallowed)    signed_out       00:00 left (limit)

    """
}

fn transcript(events: [(Duration, Text, Event)]) -> Text {
  var stdout = FakeStdout.new()
  with Console = edit stdout { play(events) }
  stdout.out.utf8_lossy()
}

test "with no film, turning the screen off holds nothing back" {
  expect transcript([(5s, "screen off", :screen_off)]) == """
    00:05  screen off                      dimmed           02:25 left (idle)
    02:00                                  still_there      00:30 left (idle)
    02:30                                  signed_out       00:00 left (idle)

    """
}

test "nor does it once a film has ended" {
  events: List<(Duration, Text, Event)> = [
    (1s, "a film starts", :film_starts),
    (2s, "it ends", :film_ends),
    (5s, "screen off", :screen_off),
  ]
  expect transcript(events) == """
    00:01  a film starts                   active           14:59 left (limit)
    00:02  it ends                         active           02:30 left (idle)
    00:05  screen off                      dimmed           02:27 left (idle)
    02:02                                  still_there      00:30 left (idle)
    02:32                                  signed_out       00:00 left (idle)

    """
}

type Few = List<Event> where it.size <= 8

// The events are too few and too close together for the session to end among them.
test "only a film that's playing keeps an unattended session open" (events: Few) {
  var script = List<(Duration, Text, Event)>(), time = 0s
  for event in events {
    time += 15s
    script.push((time, "", if event is :dismiss(_) { :dismiss(:closing_soon) } else { event }))
  }

  ending = transcript(script).lines().last() else panic("the end is always shown")
  expect ending.contains("signed_out")
  if events.last_where(event => event is :film_starts | :film_ends) is some(:film_starts) {
    expect ending.starts_with("15:00")
  } else {
    expect ending.first_bytes(5) <= minutes(time + 150s)
  }
}
