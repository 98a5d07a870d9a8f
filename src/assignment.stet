// Decides which control gets which label.

import ./controls { Control, Problem, check_ids, has_distinct_ids, is_ranked, ranked }
import ./dealer { Cue, Dealer }
import ./keyboard { Keyboard }
import ./mnemonics { Name }
import ./roster { Roster }
import ./supply { Length, free_labels, long_length }

// Gives every control a label. The result also has the reserved labels of absent controls.
// `earlier` has the labels that controls had before, by id.
pub fn assign(controls: [Control], keyboard: Keyboard, earlier: Map<Text, Text>) -> Roster
    fails Problem {
  claim if succeeds { identical(result.reserved_keys, keyboard.reserved_keys) }
  claim if succeeds { includes(result.labels, keyboard.reserved_labels) }
  claim if succeeds { has_usable_keys(result.labels, keyboard) }
  claim if succeeds {
    every control in controls { result.labels.has(control.id) }
  }

  claim if succeeds {
    respects_importance(result.labels, controls, keyboard, earlier)
  }

  check_ids(controls)
  var roster = with_reserved_labels(keyboard)
  unreserved = unlabeled(ranked(controls), roster)
  long = long_length(roster, keyboard.usable_keys(), unreserved.size)
  keep_earlier_labels(edit roster, unreserved, earlier, keyboard, long)
  give_new_labels(edit roster, unlabeled(unreserved, roster), keyboard, long)
  roster
}

// Whether `labels` gives each control in `part` the label that it has there.
pub spec fn includes(labels: Map<Text, Text>, part: Map<Text, Text>) -> Bool {
  every id, label in part { labels.get(id) == label }
}

// Only a reserved label may have a key that isn't usable.
pub spec fn has_usable_keys(labels: Map<Text, Text>, keyboard: Keyboard) -> Bool {
  every id, label in labels {
    keyboard.reserved_labels.get(id) == label or keyboard.spells(label)
  }
}

// Among newly assigned labels, a more important control never has a longer one.
pub spec fn respects_importance(
  labels: Map<Text, Text>,
  controls: [Control],
  keyboard: Keyboard,
  earlier: Map<Text, Text>,
) -> Bool {
  every a in controls {
    every b in controls {
      if is_new(a.id, labels, keyboard, earlier) and is_new(b.id, labels, keyboard, earlier) {
        a.importance <= b.importance or labels[a.id].char_count() <= labels[b.id].char_count()
      }
    }
  }
}

spec fn is_new(
  id: Text,
  labels: Map<Text, Text>,
  keyboard: Keyboard,
  earlier: Map<Text, Text>,
) -> Bool {
  labels.has(id) and not keyboard.reserved_labels.has(id) and labels.get(id) != earlier.get(id)
}

fn unlabeled(controls: [Control], roster: Roster) -> List<Control> {
  claim every control in result { not roster.labels.has(control.id) }
  claim every control in controls { roster.labels.has(control.id) or result.has(control) }
  claim if is_ranked(controls) { is_ranked(result) }
  claim if has_distinct_ids(controls) { has_distinct_ids(result) }

  controls.filter(control => not roster.labels.has(control.id))
}

fn with_reserved_labels(keyboard: Keyboard) -> Roster fails Problem {
  claim if succeeds { identical(result.reserved_keys, keyboard.reserved_keys) }
  claim if succeeds { includes(result.labels, keyboard.reserved_labels) }
  claim if succeeds { includes(keyboard.reserved_labels, result.labels) }

  var roster = Roster.new(copy keyboard.reserved_keys)
  for id, label in keyboard.reserved_labels {
    if roster.give(id, label) { continue }
    if label.is_empty() { fail :empty_label(id) }
    if roster.has_reserved_key(label) { fail :label_has_reserved_key(id) }
    fail :labels_clash(roster.rival(label) else panic("only a clash is left to refuse it"), id)
  }

  roster
}

// Lets each control in turn keep its label, if that leaves long ones for all the others.
fn keep_earlier_labels(
  edit roster: Roster,
  waiting: [Control],
  earlier: Map<Text, Text>,
  keyboard: Keyboard,
  long: Length,
) {
  proved require identical(roster.reserved_keys, keyboard.reserved_keys)
  claim identical(roster.reserved_keys, old roster.reserved_keys)
  claim includes(roster.labels, old roster.labels)
  claim every id, label in roster.labels { (old roster.labels).has(id) or earlier.get(id) == label }
  claim if has_usable_keys(old roster.labels, keyboard) { has_usable_keys(roster.labels, keyboard) }

  keys = keyboard.usable_keys()
  var spare = free_labels(roster, keys, long).size - waiting.size
  for control in waiting {
    label = earlier.get(control.id) else continue
    is_allowed = label.char_count() <= long and keyboard.can_type(label) and roster.is_free(label)
    if not is_allowed { continue }

    // It takes away every long label that it begins, and one of those was this control's anyway.
    cost = keys.size.pow(long - label.char_count()) - 1
    if cost <= spare and roster.give(control.id, label) { spare -= cost }
  }
}

// `waiting` has the most important control first, and there has to be room for all of them.
fn give_new_labels(edit roster: Roster, waiting: [Control], keyboard: Keyboard, long: Length) {
  proved require identical(roster.reserved_keys, keyboard.reserved_keys)
  proved require is_ranked(waiting), has_distinct_ids(waiting)
  proved require every control in waiting { not roster.labels.has(control.id) }
  claim identical(roster.reserved_keys, old roster.reserved_keys)
  claim includes(roster.labels, old roster.labels)
  claim if has_usable_keys(old roster.labels, keyboard) { has_usable_keys(roster.labels, keyboard) }
  claim every control in waiting { roster.labels.has(control.id) }
  claim every a in waiting {
    every b in waiting {
      a.importance <= b.importance
        or roster.labels[a.id].char_count() <= roster.labels[b.id].char_count()
    }
  }

  var dealer = Dealer(roster, keyboard, long, waiting.size)
  shorts = dealer.shorts
  names = waiting.map(control => Name(control.name, keyboard))
  for cue in Cue.all {
    invariant has_lengths(roster.labels, waiting, shorts, long)

    for rank, control in waiting {
      if roster.labels.has(control.id) { continue }
      length = if rank < shorts { long - 1 } else { long }
      label = dealer.pick(roster, names[rank], cue, length) else continue
      if not roster.give(control.id, label) { panic("the dealer only picks free labels") }
    }
  }

  if waiting.any(control => not roster.labels.has(control.id)) {
    panic("the dealer leaves a label for every control")
  }
}

// Of the labels given so far, those of the first `shorts` controls are short, and the rest are
// long.
spec fn has_lengths(labels: Map<Text, Text>, waiting: [Control], shorts: Int, long: Int) -> Bool {
  every rank, control in waiting {
    if labels.get(control.id) is some(label) {
      label.char_count() == if rank < shorts { long - 1 } else { long }
    }
  }
}
