// Decides which control gets which label.

import ./controls { Control, Problem, check_ids, ranked }
import ./dealer { Cue, Dealer }
import ./keyboard { Keyboard }
import ./mnemonics { Name }
import ./roster { Roster }
import ./supply { Length, free_labels, long_length }

// Gives every control a label. The result also has the reserved labels of absent controls.
// `earlier` has the labels that controls had before, by id.
pub fn assign(controls: [Control], keyboard: Keyboard, earlier: Map<Text, Text>) -> Roster
    fails Problem {
  check_ids(controls)
  var roster = with_reserved_labels(keyboard)
  unreserved = unlabeled(ranked(controls), roster)
  long = long_length(roster, keyboard.usable_keys(), unreserved.size)
  keep_earlier_labels(edit roster, unreserved, earlier, keyboard, long)
  give_new_labels(edit roster, unlabeled(unreserved, roster), keyboard, long)
  roster
}

fn unlabeled(controls: [Control], roster: Roster) -> List<Control> {
  controls.filter(control => not roster.labels.has(control.id))
}

fn with_reserved_labels(keyboard: Keyboard) -> Roster fails Problem {
  var roster = Roster.new(keyboard.reserved_keys)
  for id, label in keyboard.reserved_labels {
    if roster.give(id, label) { continue }
    if label.is_empty() { fail :empty_label(id) }
    if roster.has_reserved_key(label) { fail :label_has_reserved_key(id) }
    fail :labels_clash(roster.rival(label) else panic("only a clash is left to refuse it"), id)
  }

  roster
}

// Lets each control in turn keep its label, if that leaves long ones for all the others.
fn keep_earlier_labels(
  edit roster: Roster,
  waiting: [Control],
  earlier: Map<Text, Text>,
  keyboard: Keyboard,
  long: Length,
) {
  keys = keyboard.usable_keys()
  var spare = free_labels(roster, keys, long).size - waiting.size
  for control in waiting {
    label = earlier.get(control.id) else continue
    is_allowed = label.char_count() <= long and keyboard.can_type(label) and roster.is_free(label)
    if not is_allowed { continue }

    // It takes away every long label that it begins, and one of those was this control's anyway.
    cost = keys.size.pow(long - label.char_count()) - 1
    if cost <= spare and roster.give(control.id, label) { spare -= cost }
  }
}

// `waiting` has the most important control first, and there has to be room for all of them.
fn give_new_labels(edit roster: Roster, waiting: [Control], keyboard: Keyboard, long: Length) {
  var dealer = Dealer(roster, keyboard, long, waiting.size)
  shorts = dealer.shorts
  names = waiting.map(control => Name(control.name, keyboard))
  for cue in Cue.all {
    for rank, control in waiting {
      if roster.labels.has(control.id) { continue }
      length = if rank < shorts { long - 1 } else { long }
      label = dealer.pick(roster, names[rank], cue, length) else continue
      if not roster.give(control.id, label) { panic("the dealer only picks free labels") }
    }
  }

  if waiting.any(control => not roster.labels.has(control.id)) {
    panic("the dealer leaves a label for every control")
  }
}
