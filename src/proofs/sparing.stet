// Why the room that's set aside is enough to keep a label that was showing from other controls.

part of assignment

// The labels that room is set aside for.
spec fn to_spare(
  recent: Map<Text, Text>,
  reserved: Map<Text, Text>,
  controls: [Control],
  keyboard: Keyboard,
  limit: Int,
) -> Map<Text, Text> {
  has_room =
    room(reserved, keyboard.usable_keys(), limit) - controls.size >= long_count(recent, limit)
  if has_room { recent } else { Map() }
}

// The long labels that would be left if each control that has no label took one.
spec fn leftover_room(
  labels: Map<Text, Text>,
  controls: [Control],
  keyboard: Keyboard,
  spared: Map<Text, Text>,
  limit: Int,
) -> Int {
  room(labels, keyboard.usable_keys(), limit)
    - unlabeled_count(labels, controls)
    - long_count(spared, limit)
}

// Whether a control's earlier label, if that's sound, would take more than the leftover room.
spec fn needs_more(
  control: Control,
  leftover: Int,
  keyboard: Keyboard,
  earlier: Map<Text, Text>,
  limit: Int,
) -> Bool {
  label = earlier.get(control.id) else return true
  not is_sound(control.id, label, earlier, keyboard, limit)
    or weight(label, keyboard, limit) - 1 > leftover
}

proof fn longer_will_do(controls: [Control], keyboard: Keyboard, longer: Length) {
  claim every limit: Length {
    if limit < longer and can_label(controls, keyboard, limit) {
      can_label(controls, keyboard, longer)
    }
  }
}

proof fn recent_are_held(
  past: Past,
  few: [Control],
  controls: [Control],
  keyboard: Keyboard,
  earlier: Map<Text, Text>,
  limit: Length,
) {
  require can_hold(past.held, controls, keyboard, earlier, past.limit)
  require past.limit <= limit, every control in few { controls.has(control) }
  claim can_hold(past.recent, few, keyboard, earlier, limit)
}

proof fn held_is_usable(
  past: Past,
  controls: [Control],
  keyboard: Keyboard,
  earlier: Map<Text, Text>,
) {
  require can_hold(past.held, controls, keyboard, earlier, past.limit)
  claim every id, label in past.held {
    not is_among(id, controls) and keyboard.spells(label) and label.char_count() <= past.limit
  }
}

// No reserved or kept label clashes with a held one.
proof fn held_are_free(
  gone: Map<Text, Text>,
  labels: Map<Text, Text>,
  controls: [Control],
  keyboard: Keyboard,
  earlier: Map<Text, Text>,
  limit: Length,
) {
  require can_hold(gone, controls, keyboard, earlier, limit)
  require has_only_kept(labels, controls, keyboard, earlier, limit)
  claim are_free(gone, labels, keyboard, limit)
  claim every _, held in gone {
    every _, label in labels { not held.starts_with(label) }
  }

  prove every _, held in gone {
    every _, label in labels { not clash(held, label) }
  }
}

// `settled` has the reserved and kept labels, and the dealer gave the rest to those `waiting`.
proof fn spares_what_it_can(
  labels: Map<Text, Text>,
  reserved: Map<Text, Text>,
  settled: Map<Text, Text>,
  waiting: [Control],
  unreserved: [Control],
  controls: [Control],
  keyboard: Keyboard,
  earlier: Map<Text, Text>,
  past: Past,
  limit: Length,
) {
  spec spared = to_spare(past.recent, reserved, unreserved, keyboard, limit)
  spec leftover = leftover_room(settled, unreserved, keyboard, spared, limit)

  require can_hold(past.held, controls, keyboard, earlier, past.limit), past.limit <= limit
  require are_unreserved(unreserved, controls, reserved, keyboard)
  require has_only_kept(settled, unreserved, keyboard, earlier, limit), leftover >= 0
  require every control in unreserved {
    settled.has(control.id) or needs_more(control, leftover, keyboard, earlier, limit)
  }

  require waiting.size == unlabeled_count(settled, unreserved)
  require every control in controls { settled.has(control.id) or waiting.has(control) }
  require concedes_least(settled, labels, waiting, words_of(past.held.values()), keyboard, limit)
  require is_labeling(labels, controls, keyboard, limit), includes(labels, settled)
  require every control in controls {
    keeps_if_possible(control, labels, controls, keyboard, earlier, spared, limit)
  }

  claim is_best_labeling(labels, controls, keyboard, earlier, past.recent, limit)
  claim spares_if_possible(labels, controls, keyboard, past.recent, limit)
  claim passes_none_on(labels, controls, keyboard, earlier, limit)

  recent = past.recent
  recent_are_held(past, unreserved, controls, keyboard, earlier, limit)
  if room(reserved, keyboard.usable_keys(), limit) - unreserved.size >= long_count(recent, limit) {
    held_are_free(recent, settled, unreserved, keyboard, earlier, limit)
    older = past.held.values()[..past.held.size - recent.size]
    recent_go_last(labels, settled, older, recent, waiting, keyboard, limit)
    prove spares(labels, controls, recent)
  } else {
    cannot_spare(recent, reserved, unreserved, controls, keyboard, earlier, limit)
  }

  prove can_hold(spared, unreserved, keyboard, earlier, limit)
  none_passed_on(labels, settled, spared, unreserved, controls, keyboard, earlier, limit)
}

// With room beside the recent labels, the dealer stops before it gives out any of them.
proof fn recent_go_last(
  labels: Map<Text, Text>,
  settled: Map<Text, Text>,
  older: [Text],
  recent: Map<Text, Text>,
  waiting: [Control],
  keyboard: Keyboard,
  limit: Length,
) {
  spec held = words_of(older + recent.values())

  require held.size <= Size.max_items(), are_free(recent, settled, keyboard, limit)
  require room(settled, keyboard.usable_keys(), limit) - long_count(recent, limit) >= waiting.size
  require concedes_least(settled, labels, waiting, held, keyboard, limit)

  claim spares(labels, waiting, recent)

  concessions = held.size + older.size
  taken = words_of(recent.values())
  words = all_words(keyboard.usable_keys(), limit)
  prove held == words_of(older) + taken

  // By then every held label may be a stem, and the older ones may be given out again.
  prove every word: List<Char> {
    is_permitted(word, held, concessions) == every gone in taken { not word.is_prefix_of(gone) }
  }

  prove every gone in taken { gone.size <= limit }
  prove every word in words { is_permitted(word, held, concessions) == not taken.has(word) }
  room_beside(recent, settled, keyboard, limit)
  count_same(
    words,
    word => is_open(settled, word) and is_permitted(word, held, concessions),
    word => is_open(settled, word) and not taken.has(word),
  )

  prove permitted_room(settled, held, concessions, keyboard.usable_keys(), limit) >= waiting.size
  prove are_permitted(labels, waiting, held, concessions)
  prove every _, gone in recent { taken.has(word_of(gone)) }
}

// With too little room to set aside, no labeling spares the recent labels.
proof fn cannot_spare(
  recent: Map<Text, Text>,
  reserved: Map<Text, Text>,
  unreserved: [Control],
  controls: [Control],
  keyboard: Keyboard,
  earlier: Map<Text, Text>,
  limit: Length,
) {
  require are_unreserved(unreserved, controls, reserved, keyboard)
  require can_hold(recent, controls, keyboard, earlier, limit)
  require room(reserved, keyboard.usable_keys(), limit) - unreserved.size
    < long_count(recent, limit)
  claim not has_room_for_both(controls, recent.keys(), keyboard, limit)
  claim every other: Map<Text, Text> {
    if is_labeling(other, controls, keyboard, limit) { not spares(other, controls, recent) }
  } by {
    held_are_free(recent, reserved, controls, keyboard, earlier, limit)
    if spares(other, controls, recent) {
      needs_room_beside(other, reserved, recent, unreserved, keyboard, limit)
    }
  }

  if has_room_for_both(controls, recent.keys(), keyboard, limit) {
    room_for_both(reserved, recent, unreserved, controls, keyboard, limit)
  }
}

// A label that was given up needs more room than was left, and so does any label that begins it.
proof fn none_passed_on(
  labels: Map<Text, Text>,
  settled: Map<Text, Text>,
  spared: Map<Text, Text>,
  unreserved: [Control],
  controls: [Control],
  keyboard: Keyboard,
  earlier: Map<Text, Text>,
  limit: Length,
) {
  spec leftover = leftover_room(settled, unreserved, keyboard, spared, limit)

  require has_distinct_ids(unreserved), every control in unreserved { controls.has(control) }
  require every control in controls {
    keyboard.reserved_labels.has(control.id) or unreserved.has(control)
  }

  require has_only_kept(settled, unreserved, keyboard, earlier, limit)
  require every control in unreserved {
    settled.has(control.id) or needs_more(control, leftover, keyboard, earlier, limit)
  }

  require is_labeling(labels, controls, keyboard, limit), includes(labels, settled)
  require can_hold(spared, unreserved, keyboard, earlier, limit), spares(labels, controls, spared)

  claim passes_none_on(labels, controls, keyboard, earlier, limit)

  held_are_free(spared, settled, unreserved, keyboard, earlier, limit)
  needs_room_beside(labels, settled, spared, unreserved, keyboard, limit)
  prove every control in controls {
    every other in controls {
      if earlier.get(control.id) is some(label)
          and is_sound(control.id, label, earlier, keyboard, limit)
          and labels.get(other.id) is some(given) {
        other.id == control.id or not label.starts_with(given)
      }
    }
  } by {
    if not settled.has(control.id) and not settled.has(other.id) {
      // The label that was given up didn't fit in the leftover room, and the new one did.
      prove weight(earlier[control.id], keyboard, limit) - 1 > leftover
        and weight(labels[other.id], keyboard, limit) - 1 <= leftover
      start_weighs_more(labels[other.id], earlier[control.id], keyboard, limit)
    }
  }
}

proof fn start_weighs_more(start: Text, label: Text, keyboard: Keyboard, limit: Length) {
  require is_real(label), not label.is_empty(), keyboard.spells(label)
  claim if label.starts_with(start) {
    weight(start, keyboard, limit) >= weight(label, keyboard, limit)
  }

  prove keyboard.usable_keys().has(word_of(label)[0])

  if label.starts_with(start) { prove start.char_count() <= label.char_count() }
}
