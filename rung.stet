// One stage of a running ladder. Each has a timer of its own, so that an input or a hold can put
// off some stages and leave the rest to come on time.

import ./plan { Stage }

pub type Rung<Name: Owned> {
  pub readonly stage: Stage<Name>,
  // The time until the stage is due. Once it's due, this goes negative and says how long ago.
  pub readonly left: Duration,
}

pub fn Rung.new(take stage: Stage<Name>) -> Rung<Name> { Rung { left: stage.after, stage } }

pub fn Rung.is_reached(self) -> Bool { @left <= 0s }

pub fn Rung.pass(edit self, time: Duration) { @left -= time }

pub fn Rung.restart(edit self) { @left = @stage.after }
