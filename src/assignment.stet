// Decides which control gets which label.

import ./controls { Control, Problem, check_ids, has_distinct_ids, is_ranked, ranked }
import ./dealer { Cue, Dealer }
import ./holds { Past, is_permitted, permitted_room }
import ./keyboard { Keyboard }
import ./labeling {
  are_free, are_unreserved, can_hold, can_label, follows_rules, has_no_strays, has_room_for_both,
  has_usable_keys, holds_if_possible, includes, is_among, is_best_labeling, is_impossible,
  is_labeling, is_lowest_limit, is_sound, is_within_limit, keeps, keeps_as_many, keeps_if_possible,
  lacks_room, long_count, needs_permitted_room, needs_room_beside, passes_none_on,
  respects_importance, room_beside, room_for_both, spares, spares_if_possible, unlabeled_count,
  weight,
}
import ./mnemonics { Name }
import ./room { adds, is_open, room, room_after }
import ./roster { Roster, clash }
import ./supply { Length, free_by_keys, free_labels, lowest_limit }
import ./words { all_words, is_real, word_of, words_of }

part proofs/task, proofs/assignment, proofs/sparing

// The roster also has the reserved labels of absent controls, and the held ones that there was room
// for. Only a reserved label has more keys than the limit.
pub data Assignment { roster: Roster, limit: Length }

// Gives every control a label. `earlier` has the labels that controls had before, by id.
pub fn assign(
  controls: [Control],
  keyboard: Keyboard,
  earlier: Map<Text, Text>,
  past: Past = Past.empty(),
) -> Assignment fails Problem {
  proved require can_hold(past.held, controls, keyboard, earlier, past.limit)
  claim if succeeds {
    identical(result.roster.reserved_keys, keyboard.reserved_keys)
  }

  claim if succeeds { includes(result.roster.labels, keyboard.reserved_labels) }
  claim if succeeds { has_usable_keys(result.roster.labels, keyboard) }
  claim if succeeds {
    has_no_strays(result.roster.labels, controls, keyboard, past.held)
  }

  claim if succeeds {
    every control in controls { result.roster.labels.has(control.id) }
  }

  claim if succeeds {
    respects_importance(result.roster.labels, controls, keyboard, earlier)
  }

  claim if succeeds {
    is_lowest_limit(result.limit, past.limit, controls, keyboard)
  }

  claim if succeeds {
    is_within_limit(result.roster.labels, keyboard, result.limit)
  }

  claim if succeeds {
    (labels, limit) = (result.roster.labels, result.limit)
    is_best_labeling(labels, controls, keyboard, earlier, past.recent, limit)
      and holds_if_possible(past.held, labels, controls, keyboard, earlier, limit)
      and spares_if_possible(labels, controls, keyboard, past.recent, limit)
      and passes_none_on(labels, controls, keyboard, earlier, limit)
  }

  claim if fails {
    not has_distinct_ids(controls) or is_impossible(controls, keyboard)
  }

  check_ids(controls)
  var roster = with_reserved_labels(keyboard)
  unreserved = unlabeled(ranked(controls), roster)
  proof room_sets_limit(roster.labels, unreserved, controls, keyboard, past.limit)

  limit = lowest_limit(roster, keyboard.usable_keys(), unreserved.size, past.limit)
  spec task = Task { controls, unreserved, reserved: roster.labels, keyboard, earlier, past, limit }

  keep_earlier_labels(edit roster, unreserved, earlier, past, keyboard, limit)
  waiting = unlabeled(unreserved, roster)
  spec settled = roster.labels

  give_new_labels(edit roster, waiting, past.held.values(), keyboard, limit)
  hold(edit roster, past.held)
  proof task.does_what_it_can(settled, waiting, roster)

  Assignment { roster, limit }
}

fn unlabeled(controls: [Control], roster: Roster) -> List<Control> {
  claim result.size == unlabeled_count(roster.labels, controls)
  claim every control in result { controls.has(control) and not roster.labels.has(control.id) }
  claim every control in controls { roster.labels.has(control.id) or result.has(control) }
  claim if is_ranked(controls) { is_ranked(result) }
  claim if has_distinct_ids(controls) { has_distinct_ids(result) }

  controls.filter(control => not roster.labels.has(control.id))
}

fn with_reserved_labels(keyboard: Keyboard) -> Roster fails Problem {
  claim if succeeds { identical(result.reserved_keys, keyboard.reserved_keys) }
  claim if succeeds { includes(result.labels, keyboard.reserved_labels) }
  claim if succeeds { includes(keyboard.reserved_labels, result.labels) }
  claim succeeds == follows_rules(keyboard.reserved_labels, keyboard)

  var roster = Roster.new(copy keyboard.reserved_keys)
  for id, label in keyboard.reserved_labels {
    invariant includes(keyboard.reserved_labels, roster.labels)
    invariant every given, _ in roster.labels { not _rest.has(given) }

    if roster.give(id, label) { continue }
    if label.is_empty() { fail :empty_label(id) }
    if roster.has_reserved_key(label) { fail :label_has_reserved_key(id) }
    fail :labels_clash(roster.rival(label) else panic("only a clash is left to refuse it"), id)
  }

  roster
}

// Lets each control in turn keep its label, if that leaves long ones for all the others, as well as
// the room that's set aside for held labels. `waiting` has the most important control first.
fn keep_earlier_labels(
  edit roster: Roster,
  waiting: [Control],
  earlier: Map<Text, Text>,
  past: Past,
  keyboard: Keyboard,
  limit: Length,
) {
  spec spared = to_spare(past.recent, old roster.labels, waiting, keyboard, limit)
  proved require can_hold(past.recent, waiting, keyboard, earlier, limit)
  proved require identical(roster.reserved_keys, keyboard.reserved_keys)
  proved require includes(roster.labels, keyboard.reserved_labels),
    includes(keyboard.reserved_labels, roster.labels)
  proved require is_ranked(waiting), has_distinct_ids(waiting)
  proved require every control in waiting { not roster.labels.has(control.id) }
  proved require room(roster.labels, keyboard.usable_keys(), limit) >= waiting.size
  claim identical(roster.reserved_keys, old roster.reserved_keys)
  claim leftover_room(roster.labels, waiting, keyboard, spared, limit) >= 0
  claim has_only_kept(roster.labels, waiting, keyboard, earlier, limit)
  claim every control in waiting {
    keeps_if_possible(control, roster.labels, waiting, keyboard, earlier, spared, limit)
  }

  claim every control in waiting {
    roster.labels.has(control.id)
      or needs_more(
        control,
        leftover_room(roster.labels, waiting, keyboard, spared, limit),
        keyboard,
        earlier,
        limit,
      )
  }

  keys = keyboard.usable_keys()
  var leftover = free_labels(roster, keys, limit).size - waiting.size
  leftover -= past.room_to_set_aside(leftover, limit)
  prove can_hold(spared, waiting, keyboard, earlier, limit)

  for at, control in waiting {
    invariant identical(roster.reserved_keys, old roster.reserved_keys)
    invariant leftover == leftover_room(roster.labels, waiting, keyboard, spared, limit)
    invariant 0 <= leftover < Int.max_value()
    invariant has_only_kept(roster.labels, waiting[..at], keyboard, earlier, limit)
    invariant every done in waiting[..at] {
      keeps_if_possible(done, roster.labels, waiting, keyboard, earlier, spared, limit)
    }

    invariant every done in waiting[..at] {
      roster.labels.has(done.id) or needs_more(done, leftover, keyboard, earlier, limit)
    }

    spec before = roster.labels
    proof keeps_if_it_fits(roster, waiting, at, keyboard, earlier, spared, limit)
    label = earlier.get(control.id) else continue
    is_allowed = label.char_count() <= limit and keyboard.can_type(label) and roster.is_free(label)
    prove is_allowed or not is_sound(control.id, label, earlier, keyboard, limit)
    if not is_allowed { continue }

    proof free_by_keys(roster, label)
    prove weight(label, keyboard, limit) == keys.size.power(limit - label.char_count()) >= 1

    // It takes away every long label that it begins, and one of those was this control's anyway.
    taken = keys.size.checked_pow(limit - label.char_count()) else continue
    cost = taken - 1
    if cost <= leftover and roster.give(control.id, label) {
      leftover -= cost
      proof room_after(before, roster.labels, control.id, label, keys, limit)
      proof one_fewer(before, roster.labels, control.id, label, waiting)
      proof still_keep(before, roster.labels, waiting, waiting, keyboard, earlier, spared, limit)
    }
  }
}

// `waiting` has the most important control first.
fn give_new_labels(
  edit roster: Roster,
  waiting: [Control],
  held: [Text],
  keyboard: Keyboard,
  limit: Length,
) {
  proved require identical(roster.reserved_keys, keyboard.reserved_keys)
  proved require room(roster.labels, keyboard.usable_keys(), limit) >= waiting.size
  proved require is_ranked(waiting), has_distinct_ids(waiting)
  proved require every control in waiting { not roster.labels.has(control.id) }
  claim identical(roster.reserved_keys, old roster.reserved_keys)
  claim includes(roster.labels, old roster.labels)
  claim if has_usable_keys(old roster.labels, keyboard) { has_usable_keys(roster.labels, keyboard) }
  claim every id, _ in roster.labels {
    (old roster.labels).has(id) or any control in waiting { control.id == id }
  }

  claim are_fairly_labeled(roster.labels, waiting, keyboard, limit)
  claim concedes_least(old roster.labels, roster.labels, waiting, words_of(held), keyboard, limit)

  var dealer = Dealer(roster, keyboard, held, limit, waiting.size)
  shorts = dealer.shorts
  spec holds = dealer.holds
  names = waiting.map(control => Name(control.name, keyboard))
  for pass, cue in Cue.all {
    invariant are_dealt_by_rank(roster.labels, waiting, keyboard, shorts, limit)
    invariant can_serve(dealer, roster, waiting, shorts)
    invariant identical(dealer.holds, holds)
      and are_permitted(roster.labels, waiting, holds.words, holds.concessions)
    invariant if pass == Cue.all.size {
      every control in waiting { roster.labels.has(control.id) }
    }

    for rank, control in waiting {
      invariant are_dealt_by_rank(roster.labels, waiting, keyboard, shorts, limit)
      invariant can_serve(dealer, roster, waiting, shorts)
      invariant identical(dealer.holds, holds)
        and are_permitted(roster.labels, waiting, holds.words, holds.concessions)
      invariant if cue == :easiest {
        every done in waiting[..rank] { roster.labels.has(done.id) }
      }

      if roster.labels.has(control.id) { continue }
      length = if rank < shorts { limit - 1 } else { limit }
      spec before = roster.labels
      dealer.deal(edit roster, control.id, names[rank], cue, length)
      proof one_served(before, roster.labels, waiting, shorts, rank)
    }
  }
}

// Leaves each held label with its control. The roster refuses those that gave way to a new label.
fn hold(edit roster: Roster, held: Map<Text, Text>) {
  claim identical(roster.reserved_keys, old roster.reserved_keys)
  claim includes(roster.labels, old roster.labels)
  claim every id, label in roster.labels { (old roster.labels).has(id) or held.get(id) == label }
  claim every id, label in held { roster.labels.has(id) or not roster.is_free(label) }

  for id, label in held { _ = roster.give(id, label) }
}
