// Rules in the user's own terms, which are stated through the public calls alone. This file is only
// here for its proofs, and can't be imported.

import ./keylabels { Control, Hints, Screen }

// No badge's label equals or begins that of another control.
pub proof fn no_label_begins_another(hints: Hints) {
  claim every a in hints.badges() {
    every b in hints.badges() { a.id == b.id or not b.label.starts_with(a.label) }
  }
}

// No badge has a reserved key, and a reserved label is on no badge but its own control's.
pub proof fn reservations_are_honored(hints: Hints) {
  claim every badge in hints.badges() {
    every key in badge.label.char_list() { not hints.keyboard.reserved_keys.has(key) }
  }

  claim every badge in hints.badges() {
    every id, label in hints.keyboard.reserved_labels { (badge.id == id) == (badge.label == label) }
  }
}

pub type Event = press(Char) | backspace | update(List<Control>, Screen)

// From the first key on, whatever happens, each badge says what the user saw before they pressed
// it, and `history` has those labels for the next round.
pub fn type_then_change(edit hints: Hints, first_key: Char, events: [Event]) {
  claim every before in (old hints).badges() {
    every after in hints.badges() { (before.id == after.id) == (before.label == after.label) }
  }

  claim identical(hints.history, (old hints).history)
  claim every before in (old hints).badges() { hints.history.get(before.id) == before.label }

  _ = hints.press(first_key)
  for event in events {
    invariant hints.has_begun and identical(hints.labels(), (old hints).labels())
    invariant identical(hints.history, (old hints).history)

    match event {
      :press(key) => _ = hints.press(key)
      :backspace => hints.backspace()
      :update(controls, screen) => hints.update(controls, screen) catch _ { continue }
    }
  }
}
