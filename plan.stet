// What a developer decides up front: the stages, and when each one begins.

import ./input { Role, Roles }
import ./pointer { Jitter }

pub type Kind =
  // The screen can still be seen and used, as when a player hides its controls.
  | quiet
  // The screen is dimmed or off, so input is swallowed.
  | dark
  // The session is about to end, and any sign of presence dismisses the warning.
  | warning
  // A warning with buttons, which stays until it's answered or a sibling window is used. Input is
  // delivered, so that someone can reach "Sign out", but only `:confirm` counts as presence.
  | prompt
  // The session is over, and input is swallowed. Only the last stage can be of this kind.
  | ending

pub table restarts(role: Role, kind: Kind) -> Bool {
  :ignored   | _                              => false
  :wake_only | :quiet or :dark                => true
  :wake_only | :warning or :prompt or :ending => false
  :presence  | _                              => true
}

// Name is the developer's own type for naming stages, which is usually a variant.
pub data Stage<Name: Owned> {
  name: Name,
  kind: Kind,
  // How long nobody has to be there. It counts from the last activity, not from the stage before.
  after: Duration,
  // How long the wait may grow for someone who keeps waking this stage or an earlier one at once.
  // With none, it never grows.
  up_to: Duration? = none,
  // Whether to ignore activity in sibling windows, as a player's controls should.
  is_local: Bool = false,
}

pub fn Stage.longest_wait(self) -> Duration { @up_to else @after }

internal fn Stage.stretched_wait(self, factor: Int) -> Duration {
  min(@after * factor, @longest_wait())
}

// Tells people that the limit is near. It shows beside whichever stage does.
pub data Notice<Name: Owned> {
  name: Name,
  // How long before the limit it comes due.
  before: Duration,
  // Whether it can't be dismissed.
  stays: Bool = false,
}

// After `wakes` quick wakes in a row, a stage waits twice its usual time, after one more three
// times, and so on as far as its `up_to`. A slow wake takes it back to the start.
pub data Patience {
  // A wake is quick if it comes within this long of the stage beginning.
  within: Duration = 5s,
  wakes: u32 = 2,
}

pub data Plan<Name: Owned> {
  // The status's stage while none of the plan's stages shows.
  awake: Name,
  stages: List<Stage<Name>>,
  // The longest that a session can last by the clock's readings, whatever happens in it.
  limit: Duration? = none,
  // In the order in which they come due.
  notices: List<Notice<Name>> = [],
  roles: Roles = Roles {},
  jitter: Jitter = Jitter {},
  patience: Patience = Patience {},
  // How long input is still swallowed once a dark screen lights up. One touch can arrive as several
  // inputs, and nobody reacts to what they see this quickly.
  wake_guard: Duration = 200ms,
}

// Activity from longer ago than this can't put off any stage.
internal fn Plan.longest_wait(self) -> Duration { @stages.last()?.longest_wait() else 0s }

// A number is an index into the plan's stages, or into its notices for the last three.
pub type PlanError =
  | repeated_name(Int)
  | wait_too_short(Int)
  | longest_wait_too_short(Int)
  | ending_not_last(Int)
  | limit_without_ending
  | out_of_range(Text)
  | warning_not_local(Int)
  | notice_without_limit(Int)
  | notice_time_out_of_range(Int)
  | repeated_notice_name(Int)

pub PlanError is Shown {
  fn text(self) -> Text {
    match self {
      :repeated_name(at) => "stages[{at}] has a name that's already in use"
      :wait_too_short(at) => "stages[{at}] has to wait longer than 0s and than the stage before it"
      :longest_wait_too_short(at) => "stages[{at}] needs an up_to that's at least its own wait, and longer than the stage before it can wait"
      :ending_not_last(at) => "stages[{at}] ends the session, so it has to be the last stage"
      :limit_without_ending => "a plan with a limit needs a last stage that ends the session"
      :out_of_range(setting) => "the plan's {setting} is out of range"
      :warning_not_local(at) =>
        "stages[{at}] warns of an ending that's local, so it has to be local too"
      :notice_without_limit(at) => "notices[{at}] comes before the limit, so the plan needs one"
      :notice_time_out_of_range(at) =>
        "notices[{at}] needs a time above 0s, and shorter than the limit and the previous notice's"
      :repeated_notice_name(at) => "notices[{at}] has a name that's already in use"
    }
  }
}

pub fn Plan.check<Name: Owned + Equal>(self) fails PlanError {
  claim succeeds == @is_valid()

  for at, stage in @stages {
    if stage.name == @awake or @stages[..at].any(earlier => earlier.name == stage.name) {
      fail :repeated_name(at)
    }

    if stage.after <= 0s or (at > 0 and stage.after <= @stages[at - 1].after) {
      fail :wait_too_short(at)
    }

    // Otherwise a growing wait could overtake the next stage, and the warning might never show.
    longest = stage.longest_wait()
    if longest < stage.after or (at > 0 and longest <= @stages[at - 1].longest_wait()) {
      fail :longest_wait_too_short(at)
    }

    if stage.kind is :ending and at < @stages.size - 1 { fail :ending_not_last(at) }
  }

  if @wake_guard < 0s { fail :out_of_range("wake_guard") }
  if @jitter.settle <= 0s { fail :out_of_range("jitter.settle") }
  if @patience.within < 0s { fail :out_of_range("patience.within") }
  if @patience.wakes == 0 { fail :out_of_range("patience.wakes") }
  if @limit is some(limit) {
    if limit <= 0s { fail :out_of_range("limit") }
    if @stages.last()?.kind != :ending { fail :limit_without_ending }
  }

  // Otherwise a sibling could put off a warning until after the end.
  if @stages.last() is some(last) and last.kind is :ending and last.is_local {
    for at, stage in @stages {
      if stage.kind is :warning | :prompt and not stage.is_local { fail :warning_not_local(at) }
    }
  }

  @check_notices()
}

fn Plan.check_notices<Name: Owned + Equal>(self) fails PlanError {
  claim succeeds == @has_valid_notices(@notices.size)

  for at, notice in @notices {
    limit = @limit else fail :notice_without_limit(at)
    if not (0s < notice.before < limit) or (at > 0 and notice.before >= @notices[at - 1].before) {
      fail :notice_time_out_of_range(at)
    }

    is_taken = notice.name == @awake
      or @stages.any(stage => stage.name == notice.name)
      or @notices[..at].any(earlier => earlier.name == notice.name)
    if is_taken { fail :repeated_notice_name(at) }
  }
}

pub spec fn Plan.is_valid<Name: Owned + Equal>(self) -> Bool {
  @is_in_order(@stages.size)
    and @has_valid_notices(@notices.size)
    and @wake_guard >= 0s
    and @jitter.settle > 0s
    and @patience.within >= 0s
    and @patience.wakes > 0
    and (if @limit is some(limit) { limit > 0s and @has_ending() })
    and if @has_ending() and @stages[@stages.size - 1].is_local {
      every stage in @stages { stage.is_local or stage.kind is not :warning | :prompt }
    }
}

pub spec fn Plan.has_ending(self) -> Bool {
  @stages.size > 0 and @stages[@stages.size - 1].kind is :ending
}

// Whether this stage is the first warning or prompt.
pub spec fn Plan.first_warns_at(self, at: Int) -> Bool {
  0 <= at < @stages.size
    and @stages[at].kind is :warning | :prompt
    and every earlier in 0..at { @stages[earlier].kind is not :warning | :prompt }
}

// The least that the plan leaves between a stage and the last one, however their waits grow.
pub spec fn Plan.time_to_answer(self, at: Int) -> Duration {
  stage = @stages.get(at) else return 0s
  stage.least_lead_over(@stages[@stages.size - 1])
}

pub spec fn Stage.least_lead_over(self, later: Stage<Name>) -> Duration {
  min(later.after - @after, (later.up_to else later.after) - (@up_to else @after))
}

// Whether each of the first `count` stages makes sense, by itself and after all those before it.
spec fn Plan.is_in_order<Name: Owned + Equal>(self, count: Int) -> Bool {
  count <= @stages.size and every i in 0..count {
    @stages[i].name != @awake
      and 0s < @stages[i].after <= (@stages[i].up_to else @stages[i].after)
      and (@stages[i].kind is not :ending or i == @stages.size - 1)
      and every earlier in 0..i { @stages[earlier].can_precede(@stages[i]) }
  }
}

spec fn Stage.can_precede<Name: Owned + Equal>(self, later: Stage<Name>) -> Bool {
  @name != later.name
    and @after < later.after
    and (@up_to else @after) < (later.up_to else later.after)
}

// Whether each of the first `count` notices makes sense, by itself and after all those before it.
spec fn Plan.has_valid_notices<Name: Owned + Equal>(self, count: Int) -> Bool {
  count <= @notices.size and every i in 0..count {
    (@limit is some(limit) and 0s < @notices[i].before < limit)
      and @notices[i].name != @awake
      and (every stage in @stages { stage.name != @notices[i].name })
      and every earlier in 0..i {
        @notices[earlier].name != @notices[i].name and @notices[earlier].before > @notices[i].before
      }
  }
}
