// Decides which control gets which label.

import ./controls { Control, Problem, check_ids, ranked }
import ./keyboard { Keyboard }
import ./roster { Roster }
import ./supply { free_labels, long_length, short_count }

// Gives every control a label. The result also has the reserved labels of absent controls.
pub fn assign(controls: [Control], keyboard: Keyboard) -> Roster fails Problem {
  check_ids(controls)
  var roster = with_reserved_labels(keyboard)
  waiting = ranked(controls).filter(control => not roster.labels.has(control.id))
  long = long_length(roster, keyboard.usable_keys(), waiting.size)
  give_new_labels(edit roster, waiting, keyboard, long)
  roster
}

fn with_reserved_labels(keyboard: Keyboard) -> Roster fails Problem {
  var roster = Roster.new(keyboard.reserved_keys)
  for id, label in keyboard.reserved_labels {
    if roster.give(id, label) { continue }
    if label.is_empty() { fail :empty_label(id) }
    if roster.has_reserved_key(label) { fail :label_has_reserved_key(id) }
    fail :labels_clash(roster.rival(label) else panic("only a clash is left to refuse it"), id)
  }

  roster
}

// `waiting` has the most important control first, and there has to be room for all of them.
fn give_new_labels(edit roster: Roster, waiting: [Control], keyboard: Keyboard, long: Int) {
  keys = keyboard.usable_keys()
  short_labels = keyboard.by_comfort(free_labels(roster, keys, long - 1))
  long_room = free_labels(roster, keys, long).size
  shorts = short_count(waiting.size, short_labels.size, long_room, keys.size)
  for rank, control in waiting[..shorts] { _ = roster.give(control.id, short_labels[rank]) }

  long_labels = keyboard.by_comfort(free_labels(roster, keys, long))
  for rank, control in waiting[shorts..] { _ = roster.give(control.id, long_labels[rank]) }
}
