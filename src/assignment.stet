// Decides which control gets which label.

import ./controls { Control, Problem, check_ids, ranked }
import ./keyboard { Keyboard }
import ./roster { Roster }
import ./supply { free_labels, long_length, short_count }

// Gives every control a label. The result also has the reserved labels of absent controls.
// `earlier` has the labels that controls had before, by id.
pub fn assign(controls: [Control], keyboard: Keyboard, earlier: Map<Text, Text>) -> Roster
    fails Problem {
  check_ids(controls)
  var roster = with_reserved_labels(keyboard)
  keys = keyboard.usable_keys()
  unreserved = unlabeled(ranked(controls), roster)
  long = long_length(roster, keys, unreserved.size)
  keep_earlier_labels(edit roster, unreserved, earlier, keys, long)
  give_new_labels(edit roster, unlabeled(unreserved, roster), keyboard, long)
  roster
}

fn unlabeled(controls: [Control], roster: Roster) -> List<Control> {
  controls.filter(control => not roster.labels.has(control.id))
}

fn with_reserved_labels(keyboard: Keyboard) -> Roster fails Problem {
  var roster = Roster.new(keyboard.reserved_keys)
  for id, label in keyboard.reserved_labels {
    if roster.give(id, label) { continue }
    if label.is_empty() { fail :empty_label(id) }
    if roster.has_reserved_key(label) { fail :label_has_reserved_key(id) }
    fail :labels_clash(roster.rival(label) else panic("only a clash is left to refuse it"), id)
  }

  roster
}

// Lets each control in turn keep its label, if that leaves long ones for all the others.
fn keep_earlier_labels(
  edit roster: Roster,
  waiting: [Control],
  earlier: Map<Text, Text>,
  keys: [Char],
  long: Int,
) {
  var spare = free_labels(roster, keys, long).size - waiting.size
  for control in waiting {
    label = earlier.get(control.id) else continue
    is_usable = label.char_count() <= long and label.char_list().all(key => keys.has(key))
    if not is_usable or not roster.is_free(label) { continue }

    // It takes away every long label that it begins, and one of those was this control's anyway.
    cost = keys.size.pow(long - label.char_count()) - 1
    if cost <= spare and roster.give(control.id, label) { spare -= cost }
  }
}

// `waiting` has the most important control first, and there has to be room for all of them.
fn give_new_labels(edit roster: Roster, waiting: [Control], keyboard: Keyboard, long: Int) {
  keys = keyboard.usable_keys()
  short_labels = keyboard.by_comfort(free_labels(roster, keys, long - 1))
  long_room = free_labels(roster, keys, long).size
  shorts = short_count(waiting.size, short_labels.size, long_room, keys.size)
  for rank, control in waiting[..shorts] { _ = roster.give(control.id, short_labels[rank]) }

  long_labels = keyboard.by_comfort(free_labels(roster, keys, long))
  for rank, control in waiting[shorts..] { _ = roster.give(control.id, long_labels[rank]) }
}
