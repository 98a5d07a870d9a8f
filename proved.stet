// Rules in the user's own terms, which are stated through the public calls alone. This file is only
// here for its proofs, and can't be imported.

import ./keylabels { Badge, Control, Hints, Keyboard, Outcome, Pane, Rect, Screen, Side }
import ./src/badge_terms { has_side_if_free, is_free_if_clear, is_in_doubt }
import ./src/labeling { best_is_stable, can_label, has_room_for_both, is_among }
import ./src/placement { where_badges_are, where_picks_are }
import ./src/reach {
  depth_of, is_chosen, is_exposed, is_reachable, is_sliver, one_key_height, one_key_width,
}
import ./src/scene { Scene }
import ./src/words { begins_by_keys, equal_by_keys, word_of }

// ---- Reach: which controls have badges.

// Before any key is pressed, each reachable control has a badge, and no other does.
pub fn new_round_has_badges_for_just_the_reachable(
  controls: [Control],
  screen: Screen,
  keyboard: Keyboard,
  earlier: Map<Text, Text>,
  panes: [Pane],
) -> List<Badge> {
  claim if succeeds {
    every control in controls {
      if is_reachable(control, screen, panes) {
        any badge in result {
          badge.id == control.id and screen.viewport.contains(badge.rect)
        }
      }
    }
  }

  claim if succeeds {
    every badge in result {
      any control in controls {
        control.id == badge.id and is_reachable(control, screen, panes)
      }
    }
  }

  Hints(controls, screen, keyboard, earlier, panes).badges()
}

// A control that's out of reach has no badge. Until typing begins, every other has one.
pub fn update_leaves_badges_on_just_the_reachable(
  edit hints: Hints,
  controls: [Control],
  screen: Screen,
  panes: [Pane],
) -> List<Badge> {
  claim if succeeds {
    every badge in result {
      every control in controls {
        control.id != badge.id or is_reachable(control, screen, panes)
      }
    }
  }

  claim if succeeds and not hints.has_begun {
    every control in controls {
      if is_reachable(control, screen, panes) {
        any badge in result { badge.id == control.id }
      }
    }
  }

  hints.update(controls, screen, panes)
  hints.badges()
}

// With no panes, an enabled control is reachable if the part in the viewport isn't a sliver either
// across or down, and its badge is placed by that part.
pub proof fn viewport_decides_reach_without_panes(control: Control, screen: Screen) {
  require control.pane is none, not control.is_disabled
  claim is_reachable(control, screen, [])
    == (control.rect.intersection(screen.viewport) is some(part)
      and not is_sliver(part.width, control.rect.width, one_key_width(screen))
      and not is_sliver(part.height, control.rect.height, one_key_height(screen)))

  claim if is_reachable(control, screen, []) {
    control.rect.intersection(screen.viewport) is some(part)
      and is_chosen(part, control, screen, [])
  }
}

// A side never puts a control in or out of reach, and so never costs it its badge.
pub proof fn reach_ignores_side(control: Control, side: Side?, screen: Screen, panes: [Pane]) {
  claim is_reachable(Control { ..control, side }, screen, panes)
    == is_reachable(control, screen, panes)
}

// ---- Labels: what the badges say.

// No badge's label equals or begins that of another control.
pub proof fn no_label_begins_another(hints: Hints) {
  claim every a in hints.badges() {
    every b in hints.badges() { a.id == b.id or not b.label.starts_with(a.label) }
  }
}

// No badge has a reserved key, and a reserved label is on no badge but its own control's.
pub proof fn reservations_are_honored(hints: Hints) {
  claim every badge in hints.badges() {
    every key in badge.label.char_list() { not hints.keyboard.reserved_keys.has(key) }
  }

  claim every badge in hints.badges() {
    every id, label in hints.keyboard.reserved_labels { (badge.id == id) == (badge.label == label) }
  }
}

// Unless its label is reserved, a badge has only keys that the keyboard lists.
pub proof fn labels_can_be_typed(hints: Hints) {
  claim every badge in hints.badges() {
    hints.keyboard.reserved_labels.has(badge.id)
      or every key in badge.label.char_list() { hints.keyboard.comfort.has(key) }
  }
}

// If the controls haven't changed, the next round gives each the label that it had.
pub fn next_round_keeps_labels(
  controls: [Control],
  screen: Screen,
  keyboard: Keyboard,
  earlier: Map<Text, Text>,
  panes: [Pane],
) -> (Hints, Hints)? {
  claim if result is some((first, second)) {
    every control in controls {
      if is_reachable(control, screen, panes) {
        second.labels().get(control.id) == first.labels().get(control.id)
      }
    }
  }

  first = Hints(controls, screen, keyboard, earlier, panes) catch _ { return none }
  second = Hints(controls, screen, keyboard, first.history, panes) catch _ { return none }
  spec scene = Scene(screen, panes)
  spec reachable = controls.filter(control => scene.can_reach(control))

  // The same controls need the same limit, so the first round's labels can all be kept.
  prove second.length_limit() == first.length_limit()
  proof best_is_stable(
    first.labels(),
    second.labels(),
    reachable,
    keyboard,
    first.history,
    first.length_limit(),
  )
  (first, second)
}

// No update makes the label of a badge that was showing choose another control, with its last key
// or sooner, if the length limit has room for the reachable controls of before and after
// `together`.
pub fn update_passes_no_label_on(
  edit hints: Hints,
  controls: [Control],
  screen: Screen,
  panes: [Pane],
  together: [Control],
) {
  proved require every seen in hints.badges() { is_among(seen.id, together) }
  proved require every control in controls {
    if is_reachable(control, screen, panes) { is_among(control.id, together) }
  }

  claim if succeeds and can_label(together, hints.keyboard, hints.length_limit()) {
    every seen in (old hints).badges() {
      every badge in hints.badges() {
        badge.id == seen.id or not seen.label.starts_with(badge.label)
      }
    }
  }

  spec ids = hints.badges().map(badge => badge.id)
  hints.update(controls, screen, panes)
  spec scene = Scene(screen, panes)
  spec reachable = controls.filter(control => scene.can_reach(control))
  prove if can_label(together, hints.keyboard, hints.length_limit()) {
    has_room_for_both(reachable, ids, hints.keyboard, hints.length_limit())
  }
}

// ---- Typing: what keys do.

// Typing a badge's label narrows the badges until its last key, which chooses that control.
pub fn label_chooses_its_control(edit hints: Hints, badge: Badge) -> List<Outcome> {
  proved require hints.typed == "" and hints.badges().has(badge)
  claim result.last() == :chosen(badge.id)
  claim every outcome in result[..result.size - 1] { outcome is :narrowed(_) }

  var outcomes = List<Outcome>()
  keys = badge.label.char_list()
  for at, key in keys {
    invariant hints.badges().has(badge) and word_of(hints.typed) == keys[..at]
    invariant outcomes.size == at
    invariant every i, outcome in outcomes {
      if i == keys.size - 1 { outcome == :chosen(badge.id) } else { outcome is :narrowed(_) }
    }

    next = "{hints.typed}{key}"
    prove word_of(next) == keys[..at + 1]
    proof begins_by_keys(next, badge.label)
    proof equal_by_keys(next, badge.label)
    outcomes.push(hints.press(key))
  }

  outcomes
}

// A key never chooses a control that the last update left out, or put out of reach.
pub fn key_chooses_only_the_reachable(
  edit hints: Hints,
  controls: [Control],
  screen: Screen,
  panes: [Pane],
  key: Char,
) -> Outcome {
  claim if succeeds and result is :chosen(id) {
    any control in controls { control.id == id and is_reachable(control, screen, panes) }
  }

  hints.update(controls, screen, panes)
  hints.press(key)
}

// Backspace undoes a key that was accepted.
pub fn backspace_undoes_key(edit hints: Hints, key: Char) {
  claim hints.typed == old hints.typed and hints.badges() == (old hints).badges()

  if hints.press(key) is not :no_match {
    spec longer = hints.typed
    prove word_of(longer) == word_of(old hints.typed) + [key]
    hints.backspace()
    proof equal_by_keys(hints.typed, old hints.typed)
  }
}

pub type Event = press(Char) | backspace | update(List<Control>, Screen, List<Pane>)

// From the first key on, whatever happens, each badge says what the user saw before they pressed
// it, and `history` has those labels for the next round.
pub fn typing_freezes_labels(edit hints: Hints, first_key: Char, events: [Event]) {
  claim every before in (old hints).badges() {
    every after in hints.badges() { (before.id == after.id) == (before.label == after.label) }
  }

  claim identical(hints.history, (old hints).history)
  claim every before in (old hints).badges() { hints.history.get(before.id) == before.label }

  _ = hints.press(first_key)
  for event in events {
    invariant hints.has_begun and identical(hints.labels(), (old hints).labels())
    invariant identical(hints.history, (old hints).history)

    match event {
      :press(key) => _ = hints.press(key)
      :backspace => hints.backspace()
      :update(controls, screen, panes) => hints.update(controls, screen, panes) catch _ { continue }
    }
  }
}

// ---- Badges: where they lie.

// Each badge is on or beside its control's chosen rectangle. One that fits on that rectangle never
// lies outside its own pane, or on a pane in front.
pub fn badge_stays_by_its_control_and_in_its_pane(
  edit hints: Hints,
  controls: [Control],
  screen: Screen,
  panes: [Pane],
) -> List<Badge> {
  claim if succeeds {
    every badge in result {
      every control in controls {
        if control.id == badge.id {
          any chosen: Rect {
            is_chosen(chosen, control, screen, panes) and badge.rect.touches(chosen)
          }
        }
      }
    }
  }

  claim if succeeds {
    every badge in result {
      every control in controls {
        every chosen: Rect {
          if control.id == badge.id
              and is_chosen(chosen, control, screen, panes)
              and badge.rect.width <= chosen.width
              and badge.rect.height <= chosen.height {
            is_exposed(badge.rect, depth_of(control.pane, panes), screen, panes)
          }
        }
      }
    }
  }

  hints.update(controls, screen, panes)
  proof where_badges_are(hints.badges(), controls, Scene(screen, panes))
  hints.badges()
}

// The user types the label that they see on a control. So a badge that's on a neighbor, on a pane
// in front or outside its own pane is on its own control too, and wholly so if it fits there.
pub fn badge_never_leaves_for_neighbor(
  edit hints: Hints,
  controls: [Control],
  screen: Screen,
  panes: [Pane],
) -> List<Badge> {
  claim if succeeds {
    every badge in result {
      every control in controls {
        every chosen: Rect {
          if control.id == badge.id
              and is_chosen(chosen, control, screen, panes)
              and is_in_doubt(badge.rect, chosen, control, controls, screen, panes) {
            if badge.rect.width <= chosen.width and badge.rect.height <= chosen.height {
              chosen.contains(badge.rect)
            } else {
              chosen.overlaps(badge.rect)
            }
          }
        }
      }
    }
  }

  hints.update(controls, screen, panes)
  proof where_badges_are(hints.badges(), controls, Scene(screen, panes))
  hints.badges()
}

// A badge isn't mostly on the next row or column. Each way, its control has at least half of a
// one-key badge, or else the badge has half of the control.
pub fn badge_is_not_mostly_on_neighbor(
  edit hints: Hints,
  controls: [Control],
  screen: Screen,
  panes: [Pane],
) -> List<Badge> {
  claim if succeeds {
    every badge in result {
      every control in controls {
        every chosen: Rect {
          if control.id == badge.id
              and is_chosen(chosen, control, screen, panes)
              and is_in_doubt(badge.rect, chosen, control, controls, screen, panes) {
            badge.rect.intersection(chosen) is some(part)
              and 2 * part.height
                >= min(min(badge.rect.height, one_key_height(screen)), control.rect.height)
              and 2 * part.width
                >= min(min(badge.rect.width, one_key_width(screen)), control.rect.width)
          }
        }
      }
    }
  }

  hints.update(controls, screen, panes)
  proof where_badges_are(hints.badges(), controls, Scene(screen, panes))
  hints.badges()
}

// A badge has the spot on its control's side, unless that's on a neighbor, on a pane in front,
// outside its own pane or the viewport, or under a badge that's drawn later. Keys that are typed
// only hide badges, which still count, so this looks when none is hidden.
pub fn badge_takes_free_side(
  edit hints: Hints,
  controls: [Control],
  screen: Screen,
  panes: [Pane],
) -> List<Badge> {
  claim if succeeds and hints.typed == "" {
    every at, badge in result {
      every control in controls {
        every chosen: Rect {
          if control.id == badge.id and is_chosen(chosen, control, screen, panes) {
            has_side_if_free(badge, chosen, control, result[at + 1..], controls, screen, panes)
          }
        }
      }
    }
  }

  hints.update(controls, screen, panes)
  if hints.typed == "" {
    proof where_picks_are(hints.badges(), controls, Scene(screen, panes))
  }

  hints.badges()
}

// A badge is never on a neighbor or under one that's drawn later, if there's a clear place along
// its control's top or left edge. This too looks when no badge is hidden.
pub fn badge_takes_clear_place(
  edit hints: Hints,
  controls: [Control],
  screen: Screen,
  panes: [Pane],
) -> List<Badge> {
  claim if succeeds and hints.typed == "" {
    every at, badge in result {
      every control in controls {
        every chosen: Rect {
          if control.id == badge.id and is_chosen(chosen, control, screen, panes) {
            is_free_if_clear(badge, chosen, control, result[at + 1..], controls, screen, panes)
          }
        }
      }
    }
  }

  hints.update(controls, screen, panes)
  if hints.typed == "" {
    proof where_picks_are(hints.badges(), controls, Scene(screen, panes))
  }

  hints.badges()
}
