// Lemmas that tie the badges of one update to the labels of the next.

part of keylabels

// Nothing is wrong with any of this round's labels, as an earlier one.
proof fn labels_are_sound(hints: Hints) {
  claim every id, label in hints.roster.labels {
    hints.keyboard.reserved_labels.has(id)
      or is_sound(id, label, hints.history, hints.keyboard, hints.limit)
  }
}

proof fn hidden_are_held(
  still_held: Map<Text, Text>,
  held: Map<Text, Text>,
  labels: Map<Text, Text>,
  badges: [Badge],
  controls: [Control],
  scene: Scene,
  keyboard: Keyboard,
) {
  spec reachable = in_reach(controls, scene)

  require shows_labels(badges, controls, labels, scene),
    has_no_strays(labels, reachable, keyboard, held)
  require every id, _ in held {
    not is_among(id, reachable) and not keyboard.reserved_labels.has(id)
  }

  require every id, label in labels { still_held.has(id) == (held.get(id) == label) }

  claim is_held_if_hidden(still_held, labels, badges, keyboard)
}

// A label that was showing is reserved, or its control has stayed, or it's one of the recent ones.
proof fn showing_are_safe(before: Hints, after: Hints, past: Past, reachable: [Control]) {
  spec labels = after.roster.labels

  require before.loses(past.recent, reachable)
  require identical(after.keyboard, before.keyboard), after.limit >= before.limit
  require every badge in after.all_badges { is_among(badge.id, reachable) }
  require spares_if_possible(labels, reachable, after.keyboard, past.recent, after.limit)
  require passes_none_on(labels, reachable, after.keyboard, before.history, after.limit)

  claim after.is_safe_after(before.all_badges, reachable)

  ids = before.all_badges.map(badge => badge.id)
  labels_are_sound(before)
  if has_room_for_both(reachable, ids, after.keyboard, after.limit) {
    prove every id in past.recent.keys() { ids.has(id) }
    prove has_room_for_both(reachable, past.recent.keys(), after.keyboard, after.limit)
    prove spares(labels, reachable, past.recent)
  }
}
