// Why the steps of `assign` add up to its claims.

part of assignment

// What `assign` has to work with, once it has given the `reserved` labels and set the limit.
spec data Task {
  controls: List<Control>,
  unreserved: List<Control>,
  reserved: Map<Text, Text>,
  keyboard: Keyboard,
  earlier: Map<Text, Text>,
  past: Past,
  limit: Length,
}

spec fn Task.is_valid(self) -> Bool {
  are_unreserved(@unreserved, @controls, @reserved, @keyboard)
    and can_hold(@past.held, @controls, @keyboard, @earlier, @past.limit)
    and @past.limit <= @limit
}

spec fn Task.spared(self) -> Map<Text, Text> {
  to_spare(@past.recent, @reserved, @unreserved, @keyboard, @limit)
}

// Whether `settled` has the reserved labels, and the earlier ones that there was room to keep.
spec fn Task.was_settled(self, settled: Map<Text, Text>) -> Bool {
  leftover = leftover_room(settled, @unreserved, @keyboard, @spared(), @limit)
  has_only_kept(settled, @unreserved, @keyboard, @earlier, @limit)
    and leftover >= 0
    and every control in @unreserved {
      keeps_if_possible(control, settled, @unreserved, @keyboard, @earlier, @spared(), @limit)
        and (settled.has(control.id) or needs_more(control, leftover, @keyboard, @earlier, @limit))
    }
}

// Whether the roster has the `settled` labels, new ones for those `waiting`, and the held ones that
// are left.
spec fn Task.was_dealt(self, settled: Map<Text, Text>, waiting: [Control], roster: Roster) -> Bool {
  held = @past.held
  identical(roster.reserved_keys, @keyboard.reserved_keys)
    and has_only_kept(settled, @controls, @keyboard, @earlier, @limit)
    and includes(roster.labels, settled)
    and has_distinct_ids(waiting)
    and waiting.size == unlabeled_count(settled, @unreserved)
    and are_fairly_labeled(roster.labels, waiting, @keyboard, @limit)
    and concedes_least(settled, roster.labels, waiting, words_of(held.values()), @keyboard, @limit)
    and (every control in waiting { @controls.has(control) and not settled.has(control.id) })
    and (every control in @unreserved { settled.has(control.id) or waiting.has(control) })
    and (every id, label in roster.labels {
      settled.has(id) or is_among(id, waiting) or held.get(id) == label
    })
    and every id, label in held {
      is_real(label)
        and not is_among(id, @controls)
        and (roster.labels.has(id) or not roster.is_free(label))
    }
}

// Whether every control has a label, and the labels follow the rules that have no exceptions.
spec fn Task.is_met_by(self, labels: Map<Text, Text>) -> Bool {
  is_labeling(labels, @controls, @keyboard, @limit)
    and has_usable_keys(labels, @keyboard)
    and is_within_limit(labels, @keyboard, @limit)
    and has_no_strays(labels, @controls, @keyboard, @past.held)
    and respects_importance(labels, @controls, @keyboard, @earlier)
}

// No limit will do that leaves too little room. One below `least` will only do if `least` will.
proof fn room_sets_limit(
  reserved: Map<Text, Text>,
  unreserved: [Control],
  controls: [Control],
  keyboard: Keyboard,
  least: Length,
) {
  require are_unreserved(unreserved, controls, reserved, keyboard)
  claim every limit: Length {
    if can_label(controls, keyboard, limit) {
      room(reserved, keyboard.usable_keys(), limit) >= unreserved.size
        and (limit >= least or can_label(controls, keyboard, least))
    }
  }

  lacks_room(reserved, unreserved, controls, keyboard)
}

// Earlier labels were kept, and held ones spared, as far as any labeling could manage.
proof fn Task.does_what_it_can(self, settled: Map<Text, Text>, waiting: [Control], roster: Roster) {
  spec labels = roster.labels

  require @is_valid(), @was_settled(settled), @was_dealt(settled, waiting, roster)

  claim @is_met_by(labels)
  claim is_best_labeling(labels, @controls, @keyboard, @earlier, @past.recent, @limit)
  claim holds_if_possible(@past.held, labels, @controls, @keyboard, @earlier, @limit)
  claim spares_if_possible(labels, @controls, @keyboard, @past.recent, @limit)
  claim passes_none_on(labels, @controls, @keyboard, @earlier, @limit)

  @is_met(settled, waiting, roster)

  // A control with a reserved label has no choice, so only the others could have kept more.
  still_keep(settled, labels, @unreserved, @controls, @keyboard, @earlier, @spared(), @limit)
  prove every control in @controls {
    keeps_if_possible(control, labels, @controls, @keyboard, @earlier, @spared(), @limit)
  }

  @holds_what_it_can(settled, waiting, roster)
  @spares_what_it_can(settled, waiting, roster)
  @none_passed_on(settled, labels)
}

proof fn Task.is_met(self, settled: Map<Text, Text>, waiting: [Control], roster: Roster) {
  require @is_valid(), @was_dealt(settled, waiting, roster)
  claim @is_met_by(roster.labels)

  prove every _, label in @past.held { @keyboard.spells(label) and label.char_count() <= @limit }
  prove every control in @controls { settled.has(control.id) or waiting.has(control) }
}
