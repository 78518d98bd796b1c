// What the person does, and how much each thing says about whether they're there.

import ./pointer { Point }

// A button is any name that stays the same from a press to its release, such as "KeyA",
// "mouse-left" or "finger-3".
pub type Input =
  | press(Text)
  // The keyboard's auto-repeat. It can only wake the screen, since a book on a key does it too.
  | repeat(Text)
  // Pass a canceled touch as this too.
  | release(Text)
  // The pointer's new position.
  | move(Point)
  | scroll
  // Something that suggests a person, such as a motion sensor or the window gaining focus.
  | hint
  // The person answered a prompt with "I'm still here". The app sends this itself.
  | confirm

pub type Role =
  | ignored
  // It restarts the quiet and dark stages, and never puts off the end. Presence under a prompt
  // counts as this until it's confirmed, and also puts off the warnings that come after the prompt.
  | wake_only
  // It restarts every stage.
  | presence

// The roles that a developer can choose.
pub data Roles { move: Role = :presence, scroll: Role = :presence, hint: Role = :wake_only }

pub fn Roles.of(self, input: Input) -> Role {
  match input {
    :press(_) | :confirm => :presence
    :repeat(_) => :wake_only
    :release(_) => :ignored
    :move(_) => @move
    :scroll => @scroll
    :hint => @hint
  }
}

pub spec fn Input.is_press_or_release_of(self, button: Text) -> Bool {
  self is :press(name) | :release(name) and name == button
}
