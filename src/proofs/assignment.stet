// Lemmas about the controls that are still waiting for a label, and those that keep an earlier one.

part of assignment

proof fn one_fewer(
  before: Map<Text, Text>,
  after: Map<Text, Text>,
  id: Text,
  label: Text,
  controls: [Control],
) {
  require adds(before, after, id, label), has_distinct_ids(controls)
  claim unlabeled_count(after, controls)
    == unlabeled_count(before, controls) - Int(controls.any(control => control.id == id))
}

// The control at `rank` counts among the first `shorts` or among the rest, until it's served.
proof fn one_served(
  before: Map<Text, Text>,
  after: Map<Text, Text>,
  waiting: [Control],
  shorts: Size,
  rank: Size,
) {
  require shorts <= waiting.size, rank < waiting.size, has_distinct_ids(waiting)

  spec id = waiting[rank].id

  require not before.has(id)
  require if after.get(id) is some(label) {
    adds(before, after, id, label)
  } else {
    identical(after, before)
  }

  claim unlabeled_count(before, if rank < shorts { waiting[..shorts] } else { waiting[shorts..] })
    > 0
  claim unlabeled_count(after, waiting[..shorts])
    == unlabeled_count(before, waiting[..shorts]) - Int(after.has(id) and rank < shorts)
  claim unlabeled_count(after, waiting[shorts..])
    == unlabeled_count(before, waiting[shorts..]) - Int(after.has(id) and rank >= shorts)

  // Ids are distinct, so the label counts in only one of the two parts.
  if after.get(id) is some(label) {
    one_fewer(before, after, id, label, waiting[..shorts])
    one_fewer(before, after, id, label, waiting[shorts..])
  }
}

// Whether `labels` has the reserved labels, and otherwise only earlier ones of these controls.
spec fn has_only_kept(
  labels: Map<Text, Text>,
  controls: [Control],
  keyboard: Keyboard,
  earlier: Map<Text, Text>,
  long: Int,
) -> Bool {
  includes(labels, keyboard.reserved_labels) and every id, label in labels {
    keyboard.reserved_labels.has(id)
      or (earlier.get(id) == label
        and keyboard.spells(label)
        and label.char_count() <= long
        and any control in controls { control.id == id })
  }
}

// Whether a control could have this label, and still leave room for all the others.
spec fn fits(
  label: Str,
  roster: Roster,
  waiting: [Control],
  keyboard: Keyboard,
  long: Int,
) -> Bool {
  spare =
    room(roster.labels, keyboard.usable_keys(), long) - unlabeled_count(roster.labels, waiting)
  label.char_count() <= long
    and keyboard.spells(label)
    and roster.is_free(label)
    and weight(label, keyboard, long) - 1 <= spare
}

// If an earlier label doesn't fit when its control's turn comes, it can't be kept.
proof fn keeps_if_it_fits(
  roster: Roster,
  waiting: [Control],
  at: Size,
  keyboard: Keyboard,
  earlier: Map<Text, Text>,
  long: Length,
) {
  require at < waiting.size, is_ranked(waiting), has_distinct_ids(waiting)
  require identical(roster.reserved_keys, keyboard.reserved_keys)
  require every control in waiting { not keyboard.reserved_labels.has(control.id) }
  require has_only_kept(roster.labels, waiting[..at], keyboard, earlier, long)
  claim not roster.labels.has(waiting[at].id)
  claim (earlier.get(waiting[at].id) is some(label)
      and fits(label, roster, waiting, keyboard, long))
    or keeps_if_possible(waiting[at], roster.labels, waiting, keyboard, earlier, long)

  control = waiting[at]
  label = earlier.get(control.id) else return
  prove every other: Map<Text, Text> {
    if is_labeling(other, waiting, keyboard, long)
        and keeps(other, earlier, control.id)
        and includes(other, roster.labels) {
      fits(label, roster, waiting, keyboard, long)
    }
  } by {
    needs_room(other, roster.labels, waiting, keyboard, long)
  }

  prove every other: Map<Text, Text> {
    if includes(other, keyboard.reserved_labels) and not includes(other, roster.labels) {
      any rival in waiting[..at] {
        keeps(roster.labels, earlier, rival.id) and not keeps(other, earlier, rival.id)
      }
    }
  }
}

// What was impossible still is, once there are more labels or more controls.
proof fn still_keep(
  before: Map<Text, Text>,
  after: Map<Text, Text>,
  few: [Control],
  controls: [Control],
  keyboard: Keyboard,
  earlier: Map<Text, Text>,
  long: Length,
) {
  require includes(after, before), every control in few { controls.has(control) }
  claim every control in few {
    if keeps_if_possible(control, before, few, keyboard, earlier, long) {
      keeps_if_possible(control, after, controls, keyboard, earlier, long)
    }
  }
}

// A control with a reserved label has no choice, so only the others need checking.
proof fn all_keep(
  before: Map<Text, Text>,
  after: Map<Text, Text>,
  unreserved: [Control],
  controls: [Control],
  keyboard: Keyboard,
  earlier: Map<Text, Text>,
  long: Length,
) {
  require includes(after, before), includes(after, keyboard.reserved_labels)
  require every control in unreserved {
    controls.has(control)
      and keeps_if_possible(control, before, unreserved, keyboard, earlier, long)
  }

  require every control in controls {
    keyboard.reserved_labels.has(control.id) or unreserved.has(control)
  }

  claim every control in controls {
    keeps_if_possible(control, after, controls, keyboard, earlier, long)
  }

  // A labeling of all the controls is also one of the unreserved ones.
  still_keep(before, after, unreserved, controls, keyboard, earlier, long)
}
