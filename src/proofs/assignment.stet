// Lemmas about the controls that are still waiting for a label, and those that keep an earlier one.

part of assignment

proof fn one_fewer(
  before: Map<Text, Text>,
  after: Map<Text, Text>,
  id: Text,
  label: Text,
  controls: [Control],
) {
  require adds(before, after, id, label), has_distinct_ids(controls)
  claim unlabeled_count(after, controls)
    == unlabeled_count(before, controls) - Int(controls.any(control => control.id == id))
}

// The control at `rank` counts among the first `shorts` or among the rest, until it's served.
proof fn one_served(
  before: Map<Text, Text>,
  after: Map<Text, Text>,
  waiting: [Control],
  shorts: Size,
  rank: Size,
) {
  require shorts <= waiting.size, rank < waiting.size, has_distinct_ids(waiting)

  spec id = waiting[rank].id

  require not before.has(id)
  require if after.get(id) is some(label) {
    adds(before, after, id, label)
  } else {
    identical(after, before)
  }

  claim unlabeled_count(before, if rank < shorts { waiting[..shorts] } else { waiting[shorts..] })
    > 0
  claim unlabeled_count(after, waiting[..shorts])
    == unlabeled_count(before, waiting[..shorts]) - Int(after.has(id) and rank < shorts)
  claim unlabeled_count(after, waiting[shorts..])
    == unlabeled_count(before, waiting[shorts..]) - Int(after.has(id) and rank >= shorts)

  // Ids are distinct, so the label counts in only one of the two parts.
  if after.get(id) is some(label) {
    one_fewer(before, after, id, label, waiting[..shorts])
    one_fewer(before, after, id, label, waiting[shorts..])
  }
}

// Whether `labels` has the reserved labels, and otherwise only earlier ones of these controls.
spec fn has_only_kept(
  labels: Map<Text, Text>,
  controls: [Control],
  keyboard: Keyboard,
  earlier: Map<Text, Text>,
  limit: Int,
) -> Bool {
  includes(labels, keyboard.reserved_labels) and every id, label in labels {
    keyboard.reserved_labels.has(id)
      or (earlier.get(id) == label
        and keyboard.spells(label)
        and label.char_count() <= limit
        and any control in controls { control.id == id })
  }
}

// Whether a control could have this label, and still leave room for all the others.
spec fn fits(
  label: Str,
  roster: Roster,
  waiting: [Control],
  keyboard: Keyboard,
  spared: Map<Text, Text>,
  limit: Int,
) -> Bool {
  leftover = leftover_room(roster.labels, waiting, keyboard, spared, limit)
  label.char_count() <= limit
    and keyboard.spells(label)
    and roster.is_free(label)
    and weight(label, keyboard, limit) - 1 <= leftover
}

// If an earlier label doesn't fit when its control's turn comes, it can't be kept.
proof fn keeps_if_it_fits(
  roster: Roster,
  waiting: [Control],
  at: Size,
  keyboard: Keyboard,
  earlier: Map<Text, Text>,
  spared: Map<Text, Text>,
  limit: Length,
) {
  require at < waiting.size, is_ranked(waiting), has_distinct_ids(waiting)
  require identical(roster.reserved_keys, keyboard.reserved_keys)
  require every control in waiting { not keyboard.reserved_labels.has(control.id) }
  require has_only_kept(roster.labels, waiting[..at], keyboard, earlier, limit)
  require can_hold(spared, waiting, keyboard, earlier, limit)
  claim not roster.labels.has(waiting[at].id)
  claim (earlier.get(waiting[at].id) is some(label)
      and fits(label, roster, waiting, keyboard, spared, limit))
    or keeps_if_possible(waiting[at], roster.labels, waiting, keyboard, earlier, spared, limit)

  control = waiting[at]
  label = earlier.get(control.id) else return
  held_are_free(spared, roster.labels, waiting, keyboard, earlier, limit)
  prove every other: Map<Text, Text> {
    if is_labeling(other, waiting, keyboard, limit)
        and spares(other, waiting, spared)
        and keeps(other, earlier, control.id)
        and includes(other, roster.labels) {
      fits(label, roster, waiting, keyboard, spared, limit)
    }
  } by {
    needs_room_beside(other, roster.labels, spared, waiting, keyboard, limit)
  }

  prove every other: Map<Text, Text> {
    if includes(other, keyboard.reserved_labels) and not includes(other, roster.labels) {
      any rival in waiting[..at] {
        keeps(roster.labels, earlier, rival.id) and not keeps(other, earlier, rival.id)
      }
    }
  }
}

// What was impossible still is, once there are more labels or more controls.
proof fn still_keep(
  before: Map<Text, Text>,
  after: Map<Text, Text>,
  few: [Control],
  controls: [Control],
  keyboard: Keyboard,
  earlier: Map<Text, Text>,
  spared: Map<Text, Text>,
  limit: Length,
) {
  require includes(after, before), every control in few { controls.has(control) }
  claim every control in few {
    if keeps_if_possible(control, before, few, keyboard, earlier, spared, limit) {
      keeps_if_possible(control, after, controls, keyboard, earlier, spared, limit)
    }
  }
}

// Whether each control has a usable label within the limit, and none is longer than a less
// important control's.
spec fn are_fairly_labeled(
  labels: Map<Text, Text>,
  controls: [Control],
  keyboard: Keyboard,
  limit: Int,
) -> Bool {
  (every control in controls {
    labels.get(control.id) is some(label) and keyboard.spells(label) and label.char_count() <= limit
  })
    and every a in controls {
      every b in controls {
        a.importance <= b.importance or labels[a.id].char_count() <= labels[b.id].char_count()
      }
    }
}

// Whether the dealer has a short label for each of the first `shorts` controls that needs one, and
// a long one for each of the rest.
spec fn can_serve(dealer: Dealer, roster: Roster, waiting: [Control], shorts: Size) -> Bool {
  shorts <= waiting.size
    and dealer.is_stocked(roster)
    and dealer.shorts_left(roster.labels) == unlabeled_count(roster.labels, waiting[..shorts])
    and dealer.longs_left(roster.labels) >= unlabeled_count(roster.labels, waiting[shorts..])
}

// The labels given so far have usable keys. Those of the first `shorts` controls are short, and the
// rest are long.
spec fn are_dealt_by_rank(
  labels: Map<Text, Text>,
  waiting: [Control],
  keyboard: Keyboard,
  shorts: Int,
  limit: Int,
) -> Bool {
  every rank, control in waiting {
    if labels.get(control.id) is some(label) {
      keyboard.spells(label) and label.char_count() == if rank < shorts { limit - 1 } else { limit }
    }
  }
}

spec fn are_permitted(
  labels: Map<Text, Text>,
  controls: [Control],
  held: [List<Char>],
  concessions: Int,
) -> Bool {
  every control in controls {
    if labels.get(control.id) is some(label) { is_permitted(word_of(label), held, concessions) }
  }
}

// Whether the new labels take no more concessions than it took to make room for them.
spec fn concedes_least(
  before: Map<Text, Text>,
  after: Map<Text, Text>,
  waiting: [Control],
  held: [List<Char>],
  keyboard: Keyboard,
  limit: Int,
) -> Bool {
  every concessions: Size {
    if permitted_room(before, held, concessions, keyboard.usable_keys(), limit) >= waiting.size {
      are_permitted(after, waiting, held, concessions)
    }
  }
}

// With no concessions a label clashes with none that's held, and with one for each it begins none.
proof fn permitted_by_text(label: Text, held: Map<Text, Text>) {
  spec words = words_of(held.values())

  require is_real(label), every _, other in held { is_real(other) }

  claim is_permitted(word_of(label), words, 0) == every _, other in held { not clash(other, label) }

  claim is_permitted(word_of(label), words, held.size)
    == every _, other in held { not other.starts_with(label) }

  prove every _, other in held {
    other.starts_with(label) == word_of(label).is_prefix_of(word_of(other))
      and label.starts_with(other) == word_of(other).is_prefix_of(word_of(label))
  }

  prove every _, other in held { words.has(word_of(other)) }
  prove every word in words {
    any _, other in held { word == word_of(other) }
  }
}

// Another labeling that needs few concessions shows that there was room, so no more were made.
proof fn Task.holds_what_it_can(
  self,
  settled: Map<Text, Text>,
  waiting: [Control],
  roster: Roster,
) {
  spec held = @past.held
  spec labels = roster.labels

  require @is_valid(), @was_dealt(settled, waiting, roster)
  require is_labeling(labels, @controls, @keyboard, @limit)

  claim holds_if_possible(held, labels, @controls, @keyboard, @earlier, @limit)

  prove every other: Map<Text, Text> {
    if is_labeling(other, @controls, @keyboard, @limit)
        and keeps_as_many(other, labels, @controls, @earlier) {
      (includes(labels, held) or not includes(other, held))
        and (spares(labels, @controls, held) or not spares(other, @controls, held))
    }
  } by {
    // The other labeling has the same reserved and kept labels.
    prove is_labeling(other, waiting, @keyboard, @limit) and includes(other, settled)
    if includes(other, held) { @holds_as_much(other, settled, waiting, roster) }

    if spares(other, @controls, held) { @spares_as_much(other, settled, waiting, roster) }
  }
}

proof fn Task.holds_as_much(
  self,
  other: Map<Text, Text>,
  settled: Map<Text, Text>,
  waiting: [Control],
  roster: Roster,
) {
  spec held = @past.held

  require @is_valid(), @was_dealt(settled, waiting, roster)
  require is_labeling(other, waiting, @keyboard, @limit), includes(other, settled)
  require includes(other, held)

  claim includes(roster.labels, held)

  words = words_of(held.values())
  prove every control in waiting {
    if other.get(control.id) is some(label) { is_permitted(word_of(label), words, 0) }
  } by {
    permitted_by_text(other[control.id], held)
  }

  needs_permitted_room(other, settled, waiting, @keyboard, @limit, words, 0)
  prove are_permitted(roster.labels, waiting, words, 0)
  prove every id, label in roster.labels {
    other.get(id) == label or every _, gone in held { not clash(gone, label) }
  } by {
    permitted_by_text(label, held)
  }

  prove every id, _ in held { roster.labels.has(id) }
}

proof fn Task.spares_as_much(
  self,
  other: Map<Text, Text>,
  settled: Map<Text, Text>,
  waiting: [Control],
  roster: Roster,
) {
  spec held = @past.held

  require @is_valid(), @was_dealt(settled, waiting, roster)
  require is_labeling(other, waiting, @keyboard, @limit), includes(other, settled)
  require spares(other, @controls, held)

  claim spares(roster.labels, @controls, held)

  words = words_of(held.values())
  prove every control in waiting {
    if other.get(control.id) is some(label) { is_permitted(word_of(label), words, held.size) }
  } by {
    permitted_by_text(other[control.id], held)
  }

  needs_permitted_room(other, settled, waiting, @keyboard, @limit, words, held.size)
  prove unlabeled_count(settled, waiting) == waiting.size
  prove every control in waiting {
    if roster.labels.get(control.id) is some(label) {
      every _, gone in held { not gone.starts_with(label) }
    }
  }
}
