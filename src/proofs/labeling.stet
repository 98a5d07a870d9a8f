// Why counting the room is enough to tell which labelings are possible.

part of labeling

pub spec fn unlabeled_count(labels: Map<Text, Text>, controls: [Control]) -> Int {
  controls.count(control => not labels.has(control.id))
}

// Whether `whole` is a labeling that has all of `labels`, which have the reserved ones.
pub spec fn completes(
  whole: Map<Text, Text>,
  labels: Map<Text, Text>,
  controls: [Control],
  keyboard: Keyboard,
  limit: Int,
) -> Bool {
  is_labeling(whole, controls, keyboard, limit)
    and includes(whole, labels)
    and includes(labels, keyboard.reserved_labels)
}

// How many words of this length begin with the label.
pub spec fn weight(label: Str, keyboard: Keyboard, length: Int) -> Int {
  keyboard.usable_keys().size.power(max(length - label.char_count(), 0))
}

// Whether the word begins with a label that `whole` adds for one of the controls.
spec fn is_added(
  word: [Char],
  whole: Map<Text, Text>,
  labels: Map<Text, Text>,
  controls: [Control],
) -> Bool {
  any control in controls {
    not labels.has(control.id)
      and whole.get(control.id) is some(label)
      and word_of(label).is_prefix_of(word)
  }
}

proof fn never_clash(whole: Map<Text, Text>, id: Text, label: Text) {
  require is_prefix_free(whole), whole.get(id) == label
  claim every other_id, other in whole {
    other_id == id or not words_clash(word_of(other), word_of(label))
  }
}

// No word begins with two of the labels, so the words that they begin add up.
proof fn count_added(
  whole: Map<Text, Text>,
  labels: Map<Text, Text>,
  controls: [Control],
  keyboard: Keyboard,
  limit: Size,
) {
  spec words = all_words(keyboard.usable_keys(), limit)
  spec added = words.count(word => is_added(word, whole, labels, controls))

  require completes(whole, labels, controls, keyboard, limit), has_distinct_ids(controls)

  claim added >= unlabeled_count(labels, controls)
  claim every control in controls {
    if not labels.has(control.id) and whole.get(control.id) is some(label) {
      added >= unlabeled_count(labels, controls) - 1 + weight(label, keyboard, limit)
    }
  }

  last = controls.last() else return
  rest = controls[..controls.size - 1]
  count_added(whole, labels, rest, keyboard, limit)
  prove controls == rest + [last]
  prove unlabeled_count(labels, controls)
    == unlabeled_count(labels, rest) + Int(not labels.has(last.id))
  if not labels.has(last.id) and whole.get(last.id) is some(label) {
    start = word_of(label)
    never_clash(whole, last.id, label)
    count_begun(keyboard.usable_keys(), start, limit)
    prove keyboard.usable_keys().has(start[0])
    prove weight(label, keyboard, limit) >= 1
    prove every word in words {
      not (is_added(word, whole, labels, rest) and start.is_prefix_of(word))
    }

    count_parts(
      words,
      word => is_added(word, whole, labels, controls),
      word => is_added(word, whole, labels, rest),
      word => start.is_prefix_of(word),
    )
  } else {
    count_same(
      words,
      word => is_added(word, whole, labels, controls),
      word => is_added(word, whole, labels, rest),
    )
  }
}

// If the labels can be completed, there's room for each control that's left, even once one of them
// has taken all the words that its label begins.
pub proof fn needs_room(
  whole: Map<Text, Text>,
  labels: Map<Text, Text>,
  controls: [Control],
  keyboard: Keyboard,
  limit: Size,
) {
  spec leftover = room(labels, keyboard.usable_keys(), limit) - unlabeled_count(labels, controls)

  require completes(whole, labels, controls, keyboard, limit), has_distinct_ids(controls)

  claim leftover >= 0
  claim every control in controls {
    if not labels.has(control.id) and whole.get(control.id) is some(label) {
      is_open(labels, word_of(label)) and leftover >= weight(label, keyboard, limit) - 1
    }
  }

  words = all_words(keyboard.usable_keys(), limit)
  count_added(whole, labels, controls, keyboard, limit)
  prove every id, label in whole { labels.has(id) or is_open(labels, word_of(label)) } by {
    never_clash(whole, id, label)
  }

  prove every word in words {
    if is_added(word, whole, labels, controls) { is_open(labels, word) }
  } by {
    prove every id, label in whole {
      if not labels.has(id) and word_of(label).is_prefix_of(word) { is_open(labels, word) }
    }
  }
}

// If they can be completed with permitted labels alone, there's that much room among those.
pub proof fn needs_permitted_room(
  whole: Map<Text, Text>,
  labels: Map<Text, Text>,
  controls: [Control],
  keyboard: Keyboard,
  limit: Size,
  held: [List<Char>],
  concessions: Int,
) {
  require completes(whole, labels, controls, keyboard, limit), has_distinct_ids(controls)
  require every control in controls {
    if whole.get(control.id) is some(label) { is_permitted(word_of(label), held, concessions) }
  }

  claim permitted_room(labels, held, concessions, keyboard.usable_keys(), limit)
    >= unlabeled_count(labels, controls)

  count_added(whole, labels, controls, keyboard, limit)
  needs_room(whole, labels, controls, keyboard, limit)
  prove every word in all_words(keyboard.usable_keys(), limit) {
    if is_added(word, whole, labels, controls) {
      is_open(labels, word) and is_permitted(word, held, concessions)
    }
  } by {
    prove every control in controls {
      if not labels.has(control.id)
          and whole.get(control.id) is some(label)
          and word_of(label).is_prefix_of(word) {
        is_open(labels, word) and is_permitted(word, held, concessions)
      }
    } by {
      if not labels.has(control.id)
          and whole.get(control.id) is some(label)
          and word_of(label).is_prefix_of(word) {
        open_from_start(labels, word_of(label), word)
        permitted_from_start(word_of(label), word, held, concessions)
      }
    }
  }
}

// How many of the labels have this many keys.
pub spec fn long_count(labels: Map<Text, Text>, length: Int) -> Int {
  labels.values().count(label => label.char_count() == length)
}

// Whether all the labels that are `gone` could be added to `labels`.
pub spec fn are_free(
  gone: Map<Text, Text>,
  labels: Map<Text, Text>,
  keyboard: Keyboard,
  limit: Int,
) -> Bool {
  is_prefix_free(gone) and every _, label in gone {
    is_real(label)
      and keyboard.spells(label)
      and label.char_count() <= limit
      and is_open(labels, word_of(label))
  }
}

// Each long label that's gone takes one word from the room.
pub proof fn room_beside(
  gone: Map<Text, Text>,
  labels: Map<Text, Text>,
  keyboard: Keyboard,
  limit: Size,
) {
  spec keys = keyboard.usable_keys()
  spec taken = words_of(gone.values())

  require are_free(gone, labels, keyboard, limit)

  claim all_words(keys, limit).count(word => is_open(labels, word) and not taken.has(word))
    == room(labels, keys, limit) - long_count(gone, limit)

  count_listed(gone.values(), keys, limit)
  prove every word in taken { is_open(labels, word) }
}

// If the labels can be completed and spare those that are `gone`, there's that much room beside
// them.
pub proof fn needs_room_beside(
  whole: Map<Text, Text>,
  labels: Map<Text, Text>,
  gone: Map<Text, Text>,
  controls: [Control],
  keyboard: Keyboard,
  limit: Size,
) {
  spec leftover = room(labels, keyboard.usable_keys(), limit)
    - unlabeled_count(labels, controls)
    - long_count(gone, limit)

  require completes(whole, labels, controls, keyboard, limit), has_distinct_ids(controls)
  require spares(whole, controls, gone), are_free(gone, labels, keyboard, limit)

  claim leftover >= 0
  claim every control in controls {
    if not labels.has(control.id) and whole.get(control.id) is some(label) {
      leftover >= weight(label, keyboard, limit) - 1
    }
  }

  words = all_words(keyboard.usable_keys(), limit)
  taken = words_of(gone.values())
  count_added(whole, labels, controls, keyboard, limit)
  needs_room(whole, labels, controls, keyboard, limit)
  room_beside(gone, labels, keyboard, limit)
  prove every _, held in gone { not is_added(word_of(held), whole, labels, controls) }
  prove every word in taken { not is_added(word, whole, labels, controls) }
  prove every word in words {
    if is_added(word, whole, labels, controls) { is_open(labels, word) and not taken.has(word) }
  }

  prove words.count(word => is_added(word, whole, labels, controls))
    <= words.count(word => is_open(labels, word) and not taken.has(word))
}

// Whether `reserved` has just the reserved labels, and `unreserved` has the other controls.
pub spec fn are_unreserved(
  unreserved: [Control],
  controls: [Control],
  reserved: Map<Text, Text>,
  keyboard: Keyboard,
) -> Bool {
  includes(reserved, keyboard.reserved_labels)
    and includes(keyboard.reserved_labels, reserved)
    and has_distinct_ids(unreserved)
    and (every control in unreserved { controls.has(control) and not reserved.has(control.id) })
    and every control in controls { reserved.has(control.id) or unreserved.has(control) }
}

// Where the reserved labels leave too little room for some of the controls, no labeling exists.
pub proof fn lacks_room(
  reserved: Map<Text, Text>,
  unreserved: [Control],
  controls: [Control],
  keyboard: Keyboard,
) {
  require are_unreserved(unreserved, controls, reserved, keyboard)
  claim every limit: Length {
    if room(reserved, keyboard.usable_keys(), limit) < unreserved.size {
      not can_label(controls, keyboard, limit)
    }
  }

  prove every limit: Length {
    every whole: Map<Text, Text> {
      if is_labeling(whole, controls, keyboard, limit) {
        room(reserved, keyboard.usable_keys(), limit) >= unreserved.size
      }
    }
  } by {
    needs_room(whole, reserved, unreserved, keyboard, limit)
  }
}

// Room for both is a long label for each of the controls, and for each that's `gone`.
pub proof fn room_for_both(
  reserved: Map<Text, Text>,
  gone: Map<Text, Text>,
  unreserved: [Control],
  controls: [Control],
  keyboard: Keyboard,
  limit: Length,
) {
  require are_unreserved(unreserved, controls, reserved, keyboard)
  require every id, _ in gone { not is_among(id, controls) and not reserved.has(id) }
  require has_room_for_both(controls, gone.keys(), keyboard, limit)
  claim room(reserved, keyboard.usable_keys(), limit) >= unreserved.size + gone.size

  rect = Rect { x: 0, y: 0, width: 0, height: 0 }
  absent = gone.keys().map(id => Control { id, name: "", rect })
  both = unreserved + absent
  prove every together: List<Control> {
    every whole: Map<Text, Text> {
      if is_labeling(whole, together, keyboard, limit)
          and (every control in controls { is_among(control.id, together) })
          and (every id in gone.keys() { is_among(id, together) }) {
        is_labeling(whole, both, keyboard, limit)
      }
    }
  }

  lacks_room(reserved, both, both, keyboard)
}

// Labels that were the best can all be kept, so they are.
pub proof fn best_is_stable(
  first: Map<Text, Text>,
  second: Map<Text, Text>,
  controls: [Control],
  keyboard: Keyboard,
  history: Map<Text, Text>,
  limit: Int,
) {
  require is_labeling(first, controls, keyboard, limit), includes(history, first)
  require is_best_labeling(second, controls, keyboard, history, Map(), limit)
  claim every control in controls { second.get(control.id) == first.get(control.id) }
}
