// Decides which inputs reach the app, so that nobody acts on a screen that they can't see.

import ./input { Input }

pub type Gate {
  // The buttons whose press was swallowed, until a release is swallowed too or a press delivered.
  pub readonly swallowed: Set<Text> = Set(),
  // The buttons that the app has seen go down, and not yet come up. One that's pressed again while
  // the screen is dark is in both sets.
  pub readonly owed: Set<Text> = Set(),
}

pub fn Gate.new() -> Gate { Gate {} }

// Returns whether to deliver the input.
pub fn Gate.admit(edit self, input: Input, is_usable: Bool) -> Bool {
  match input {
    // A delivered press starts afresh, since the last release may have gone to another window.
    :press(button) => {
      if is_usable {
        _ = @swallowed.swap_remove(button)
        @owed.add(button)
      } else {
        @swallowed.add(button)
      }

      is_usable
    }
    :repeat(button) => is_usable and not @swallowed.has(button)
    // A release follows its press whatever the screen shows, or the app would see a stuck button.
    :release(button) => @owed.swap_remove(button) or not @swallowed.swap_remove(button)
    :move(_) | :scroll | :hint | :confirm => is_usable
  }
}
