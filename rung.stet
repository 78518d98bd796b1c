// One stage of a running ladder. Each has a timer of its own, so that an input or a hold can put
// off some stages and leave the rest to come on time.
//
// A stage's wait is how long its timer is set for when it starts again, and its countdown, `left`,
// is what remains of the time that it's running now. Changing one leaves the other as it was.
// ladder/waits.stet decides when a wait grows or shrinks.

import ./plan { Stage }

pub type Rung<Name: Owned> {
  pub readonly stage: Stage<Name>,
  // The stage's usual wait, or a longer one for someone who keeps waking it or an earlier stage.
  pub readonly wait: Duration,
  // How many times its usual wait that is, unless `up_to` cut it short.
  pub readonly wait_factor: Int = 1,
  // How many times in a row it has been woken at once, up to as many as its longest wait takes.
  pub readonly quick_wakes: Size = 0,
  // The time until the stage is due. Once it's due, this goes negative and says how long ago.
  pub readonly left: Duration,
  // Whether it's due because it was asked for, and not because its wait ran out.
  pub readonly was_asked_for: Bool = false,
  // The names of the holds that block this stage. `left` runs on behind them.
  pub readonly holds: Set<Text> = Set(),
}
  // However often it's woken, a stage is never further off than the developer allowed.
  claim max(@left, @wait) <= max(@stage.after, @stage.up_to else @stage.after)

  // Nor is its wait ever shorter than the usual one.
  claim if 0s < @stage.after <= (@stage.up_to else @stage.after) { @wait >= @stage.after }

  claim @wait_factor >= 1
    and if @stage.after <= @stage.longest_wait() {
      @wait == min(@stage.after * @wait_factor, @stage.longest_wait())
    }

  claim if @was_asked_for { @left <= 0s and @stage.kind is :quiet | :dark }

// Its wait counts from some time ago.
pub fn Rung.new(take stage: Stage<Name>, ago: Duration = 0s) -> Rung<Name> {
  require ago >= 0s

  Rung { wait: stage.after, left: stage.after - ago, stage }
}

pub fn Rung.is_held(self) -> Bool { not @holds.is_empty() }

// Nobody can read a notice in the dark, so one that's showing acts as a hold on a dark stage.
pub fn Rung.is_kept_back(self, has_notice: Bool) -> Bool {
  @is_held() or (has_notice and @stage.kind is :dark)
}

pub fn Rung.is_reached(self, has_notice: Bool) -> Bool {
  @left <= 0s and not @is_kept_back(has_notice)
}

pub fn Rung.pass(edit self, time: Duration) {
  require time >= 0s

  @left -= time
}

// Starts the wait again from some time ago, unless that would bring the stage sooner.
pub fn Rung.restart(edit self, ago: Duration = 0s) {
  require ago >= 0s

  @left = max(@left, @wait - ago)
  @was_asked_for = false
}

// Counts a sibling's activity. Activity from before the stage was asked for isn't someone coming
// back, and may have counted once already.
pub fn Rung.note_sibling(edit self, ago: Duration) {
  require ago >= 0s

  if @stage.is_local or (@was_asked_for and ago >= -@left) { return }
  @restart(ago)
}

// Makes the stage due now, unless it is already.
pub fn Rung.ask_for(edit self) {
  proved require @stage.kind is :quiet | :dark

  if @left <= 0s { return }
  @left = 0s
  @was_asked_for = true
}

pub fn Rung.add_quick_wake(edit self) { @quick_wakes += 1 }

pub fn Rung.end_run(edit self) { @quick_wakes = 0 }

// Makes the wait that many times the usual one, as far as `up_to`.
pub fn Rung.set_wait(edit self, factor: Int) {
  require factor >= 1

  @wait_factor = factor
  @wait = @stage.stretched_wait(factor)
}

// Starts the wait again, and for this once counts down at least that many times the usual one, as
// far as `up_to`.
pub fn Rung.restart_with_long_countdown(edit self, factor: Int) {
  proved require 0s < @stage.after <= @stage.longest_wait()

  claim @left >= max(old @left, @wait)
    and @left >= min(@stage.after * factor, @stage.longest_wait())
  claim if factor <= @wait_factor { @left == max(old @left, @wait) }

  @restart()
  @left = max(@left, @stage.stretched_wait(factor))
}

// A countdown can be longer than the wait, if that has shrunk since it began.
pub fn Rung.cut_countdown_to_wait(edit self) { @left = min(@left, @wait) }

pub fn Rung.add_hold(edit self, hold: Str) { @holds.add(hold) }

// The wait starts over, or the end of a film would sign its viewer out on the spot. But a warning
// keeps its time while the ending is counting down, or it might come too late. If that time has
// passed, it begins now, so that a wake can still be quick.
pub fn Rung.remove_hold(edit self, hold: Str, is_ending_coming: Bool) {
  require @stage.after > 0s

  if not @holds.has(hold) { return }
  _ = @holds.swap_remove(hold)
  if is_ending_coming and @stage.kind is :warning | :prompt {
    @left = max(@left, 0s)
  } else {
    @restart()
  }
}

pub spec fn Rung.has_only_aged(self, was: Rung<Name>, time: Duration) -> Bool {
  @has_run_on(was, time) and @wait == was.wait and @wait_factor == was.wait_factor
}

// Whether nothing has happened but the passing of time, except that its wait may have shrunk.
pub spec fn Rung.has_run_on(self, was: Rung<Name>, time: Duration) -> Bool {
  @left == was.left - time
    and @wait <= was.wait
    and @quick_wakes == was.quick_wakes
    and @was_asked_for == was.was_asked_for
    and identical(@holds, was.holds)
}
