// The public types that a Ladder's calls return and fail with.

part of idleladder

pub data Status<Name: Owned> {
  // The stage to show. That's the ending once the session has ended. Until then it's the last one
  // that's due and not kept back by a hold or a notice, or else the plan's `awake`.
  stage: Name,
  // The next change of stage or notice if nothing happens. There's no need to call `tick` before
  // then.
  next: Countdown<Name>?,
  // When the session ends if nothing happens, or none if it wouldn't.
  end: End?,
  // The notice to show beside the stage.
  notice: ShownNotice<Name>? = none,
}

// `remaining` is the time until the limit, though idleness may end the session sooner.
pub data ShownNotice<Name: Owned> { name: Name, remaining: Duration }

// The stage and the notice that will show then. Either may be the present one.
pub data Countdown<Name: Owned> { stage: Name, remaining: Duration, notice: Name? = none }

// Once the session has ended, `remaining` stays at 0s.
pub data End { cause: Cause, remaining: Duration }
pub type Cause = idle | limit

pub fn Status.has_ended(self) -> Bool { @end is some(end) and end.remaining == 0s }

// What became of one input. If it counted as `:presence`, send its time to the sibling windows.
pub data Outcome<Name: Owned> { should_deliver: Bool, counted_as: Role, status: Status<Name> }

// `blocks[index]` isn't the name of one of the plan's stages.
pub data UnknownStage { index: Int }

pub UnknownStage is Shown {
  fn text(self) -> Text { "blocks[{@index}] isn't one of the plan's stages" }
}

// The name isn't that of one of the plan's notices.
pub data UnknownNotice {}

pub UnknownNotice is Shown {
  fn text(self) -> Text { "that isn't one of the plan's notices" }
}

// The name isn't that of one of the plan's quiet or dark stages.
pub data NotQuietOrDark {}

pub NotQuietOrDark is Shown {
  fn text(self) -> Text { "that isn't one of the plan's quiet or dark stages" }
}
