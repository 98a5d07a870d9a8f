// Why the room that's set aside is enough to keep a label that was showing from other controls.

part of assignment

// The labels that room is set aside for.
spec fn to_spare(
  recent: Map<Text, Text>,
  reserved: Map<Text, Text>,
  controls: [Control],
  keyboard: Keyboard,
  limit: Int,
) -> Map<Text, Text> {
  has_room =
    room(reserved, keyboard.usable_keys(), limit) - controls.size >= long_count(recent, limit)
  if has_room { recent } else { Map() }
}

// The long labels that would be left if each control that has no label took one.
spec fn leftover_room(
  labels: Map<Text, Text>,
  controls: [Control],
  keyboard: Keyboard,
  spared: Map<Text, Text>,
  limit: Int,
) -> Int {
  room(labels, keyboard.usable_keys(), limit)
    - unlabeled_count(labels, controls)
    - long_count(spared, limit)
}

// Whether a control's earlier label, if that's sound, would take more than the leftover room.
spec fn needs_more(
  control: Control,
  leftover: Int,
  keyboard: Keyboard,
  earlier: Map<Text, Text>,
  limit: Int,
) -> Bool {
  label = earlier.get(control.id) else return true
  not is_sound(control.id, label, earlier, keyboard, limit)
    or weight(label, keyboard, limit) - 1 > leftover
}

// No reserved or kept label clashes with a held one.
proof fn held_are_free(
  gone: Map<Text, Text>,
  labels: Map<Text, Text>,
  controls: [Control],
  keyboard: Keyboard,
  earlier: Map<Text, Text>,
  limit: Length,
) {
  require can_hold(gone, controls, keyboard, earlier, limit)
  require has_only_kept(labels, controls, keyboard, earlier, limit)
  claim are_free(gone, labels, keyboard, limit)
  claim every _, held in gone {
    every _, label in labels { not held.starts_with(label) }
  }

  prove every _, held in gone {
    every _, label in labels { not clash(held, label) }
  }
}

// Either room was set aside for the recent labels and they're spared, or they couldn't have been.
proof fn Task.spares_what_it_can(
  self,
  settled: Map<Text, Text>,
  waiting: [Control],
  roster: Roster,
) {
  spec labels = roster.labels

  require @is_valid(), @was_settled(settled), @was_dealt(settled, waiting, roster)

  claim spares(labels, @controls, @spared())
  claim spares_if_possible(labels, @controls, @keyboard, @past.recent, @limit)
  claim if is_labeling(labels, @controls, @keyboard, @limit)
      and spares(labels, @controls, @past.recent) {
    identical(@spared(), @past.recent)
  }

  recent = @past.recent
  prove can_hold(recent, @unreserved, @keyboard, @earlier, @limit)
  if room(@reserved, @keyboard.usable_keys(), @limit) - @unreserved.size
      >= long_count(recent, @limit) {
    held_are_free(recent, settled, @unreserved, @keyboard, @earlier, @limit)
    older = @past.held.values()[..@past.held.size - recent.size]
    recent_go_last(labels, settled, older, recent, waiting, @keyboard, @limit)
    prove spares(labels, @controls, recent)
  } else {
    @cannot_spare()
  }
}

// With room beside the recent labels, the dealer stops before it gives out any of them.
proof fn recent_go_last(
  labels: Map<Text, Text>,
  settled: Map<Text, Text>,
  older: [Text],
  recent: Map<Text, Text>,
  waiting: [Control],
  keyboard: Keyboard,
  limit: Length,
) {
  spec held = words_of(older + recent.values())

  require held.size <= Size.max_items(), are_free(recent, settled, keyboard, limit)
  require room(settled, keyboard.usable_keys(), limit) - long_count(recent, limit) >= waiting.size
  require concedes_least(settled, labels, waiting, held, keyboard, limit)

  claim spares(labels, waiting, recent)

  concessions = held.size + older.size
  taken = words_of(recent.values())
  words = all_words(keyboard.usable_keys(), limit)
  prove held == words_of(older) + taken

  // By then every held label may be a stem, and the older ones may be given out again.
  prove every word: List<Char> {
    is_permitted(word, held, concessions) == every gone in taken { not word.is_prefix_of(gone) }
  }

  prove every gone in taken { gone.size <= limit }
  prove every word in words { is_permitted(word, held, concessions) == not taken.has(word) }
  room_beside(recent, settled, keyboard, limit)
  count_same(
    words,
    word => is_open(settled, word) and is_permitted(word, held, concessions),
    word => is_open(settled, word) and not taken.has(word),
  )

  prove permitted_room(settled, held, concessions, keyboard.usable_keys(), limit) >= waiting.size
  prove are_permitted(labels, waiting, held, concessions)
  prove every _, gone in recent { taken.has(word_of(gone)) }
}

// With too little room to set aside, no labeling spares the recent labels.
proof fn Task.cannot_spare(self) {
  spec recent = @past.recent

  require @is_valid(), can_hold(recent, @controls, @keyboard, @earlier, @limit)
  require room(@reserved, @keyboard.usable_keys(), @limit) - @unreserved.size
    < long_count(recent, @limit)

  claim not has_room_for_both(@controls, recent.keys(), @keyboard, @limit)
  claim every other: Map<Text, Text> {
    if is_labeling(other, @controls, @keyboard, @limit) { not spares(other, @controls, recent) }
  } by {
    held_are_free(recent, @reserved, @controls, @keyboard, @earlier, @limit)
    if spares(other, @controls, recent) {
      needs_room_beside(other, @reserved, recent, @unreserved, @keyboard, @limit)
    }
  }

  if has_room_for_both(@controls, recent.keys(), @keyboard, @limit) {
    room_for_both(@reserved, recent, @unreserved, @controls, @keyboard, @limit)
  }
}

// A label that was given up needs more room than was left, and so does any label that begins it.
proof fn Task.none_passed_on(self, settled: Map<Text, Text>, labels: Map<Text, Text>) {
  spec spared = @spared()
  spec leftover = leftover_room(settled, @unreserved, @keyboard, spared, @limit)

  require @is_valid(), @was_settled(settled)
  require is_labeling(labels, @controls, @keyboard, @limit), includes(labels, settled)
  require can_hold(spared, @unreserved, @keyboard, @earlier, @limit),
    spares(labels, @controls, spared)

  claim passes_none_on(labels, @controls, @keyboard, @earlier, @limit)

  held_are_free(spared, settled, @unreserved, @keyboard, @earlier, @limit)
  needs_room_beside(labels, settled, spared, @unreserved, @keyboard, @limit)
  prove every control in @controls {
    every other in @controls {
      if @earlier.get(control.id) is some(label)
          and is_sound(control.id, label, @earlier, @keyboard, @limit)
          and labels.get(other.id) is some(given) {
        other.id == control.id or not label.starts_with(given)
      }
    }
  } by {
    if not settled.has(control.id) and not settled.has(other.id) {
      // The label that was given up didn't fit in the leftover room, and the new one did.
      prove weight(@earlier[control.id], @keyboard, @limit) - 1 > leftover
        and weight(labels[other.id], @keyboard, @limit) - 1 <= leftover
      start_weighs_more(labels[other.id], @earlier[control.id], @keyboard, @limit)
    }
  }
}

proof fn start_weighs_more(start: Text, label: Text, keyboard: Keyboard, limit: Length) {
  require is_real(label), not label.is_empty(), keyboard.spells(label)
  claim if label.starts_with(start) {
    weight(start, keyboard, limit) >= weight(label, keyboard, limit)
  }

  prove keyboard.usable_keys().has(word_of(label)[0])

  if label.starts_with(start) { prove start.char_count() <= label.char_count() }
}
