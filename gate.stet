// Decides which inputs reach the app, so that nobody acts on a screen that they can't see.

import ./input { Input }

pub type Gate {
  // The buttons whose press was swallowed, and that haven't been released yet.
  pub readonly swallowed: Set<Text> = Set(),
}

pub fn Gate.new() -> Gate { Gate {} }

// Returns whether to deliver the input.
pub fn Gate.admit(edit self, input: Input, is_usable: Bool) -> Bool {
  match input {
    // A press starts afresh, since the last release may have gone to another window.
    :press(button) => {
      if is_usable { _ = @swallowed.swap_remove(button) } else { @swallowed.add(button) }
      is_usable
    }
    :repeat(button) => is_usable and not @swallowed.has(button)
    // A release follows its press whatever the screen shows, or the app would see a stuck button.
    :release(button) => {
      was_swallowed = @swallowed.has(button)
      _ = @swallowed.swap_remove(button)
      not was_swallowed
    }
    :move(_) | :scroll | :hint | :confirm => is_usable
  }
}
