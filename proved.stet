// Rules that span several calls. Each function in laws/ makes the real calls, and is only there to
// be proved. This file has the calls that their histories are made of.

import ./idleladder { Input, Ladder, Notice, Outcome, Plan, Point, Stage, Status }
import ./pointer { is_within }

part laws/asking
part laws/delivery
part laws/ending
part laws/gaps
part laws/holds
part laws/notices
part laws/patience
part laws/presence
part laws/shared
part laws/siblings
part laws/warnings

// Anything that can happen to a ladder, with stages and notices named by numbers.
pub type Event =
  | tick
  | input(Input)
  | siblings(List<Moment>)
  | add_hold(Text, List<Int>)
  | remove_hold(Text)
  | dismiss(Int)
  | ask_for(Int)
  | new_session

// The times needn't be in order, since a clock can be set back.
pub data Call { event: Event, now: Moment }

// Returns the call's own status, or none if it was refused.
fn make(edit ladder: Ladder<Int>, call: Call) -> ignorable Status<Int>? {
  claim if result is some(status) {
    status == ladder.status() and ladder.latest_time() == call.now
  } else {
    identical(ladder, old ladder)
  }

  match call.event {
    :tick => ladder.tick(call.now)
    :input(input) => ladder.input(input, call.now).status
    :siblings(times) => ladder.sibling_activity(times, call.now)
    :add_hold(hold, blocks) => ladder.add_hold(hold, blocks, call.now) catch _ { return none }
    :remove_hold(hold) => ladder.remove_hold(hold, call.now)
    :dismiss(notice) => ladder.dismiss(notice, call.now) catch _ { return none }
    :ask_for(stage) => ladder.ask_for(stage, call.now) catch _ { return none }
    :new_session => ladder.new_session(call.now)
  }
}
