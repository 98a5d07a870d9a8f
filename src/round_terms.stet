// The private terms that the claims of keylabels.stet and rounds.stet use. Their lemmas are in
// proofs/rounds.stet.

part of keylabels

spec fn in_reach(controls: [Control], scene: Scene) -> List<Control> {
  controls.filter(control => scene.can_reach(control))
}

// Every reachable control has a label, which is its earlier one where possible. A new one is never
// longer than a less important control's, and the limit has only risen from `least` if it had to.
// The `recent` held labels choose no control, if there's room to spare them. Nor does a label that
// a control gave up for lack of room choose another.
spec fn Hints.is_freshly_labeled(
  self,
  controls: [Control],
  scene: Scene,
  earlier: Map<Text, Text>,
  recent: Map<Text, Text>,
  least: Int,
) -> Bool {
  reachable = in_reach(controls, scene)
  (every control in reachable { @roster.labels.has(control.id) })
    and respects_importance(@roster.labels, reachable, @keyboard, earlier)
    and is_lowest_limit(@limit, least, reachable, @keyboard)
    and is_best_labeling(@roster.labels, reachable, @keyboard, earlier, recent, @limit)
    and spares_if_possible(@roster.labels, reachable, @keyboard, recent, @limit)
    and passes_none_on(@roster.labels, reachable, @keyboard, earlier, @limit)
}

// A control with no label in this round has its earlier one in `history`, if that's still free.
spec fn remembers(history: Map<Text, Text>, earlier: Map<Text, Text>, roster: Roster) -> Bool {
  (every id, label in earlier {
    roster.labels.has(id) or history.has(id) == roster.is_free(label)
  }) and every id, label in history { roster.labels.has(id) or earlier.get(id) == label }
}

// Any label that `history` has for another control clashes with none of these.
spec fn adds_only_free(history: Map<Text, Text>, labels: Map<Text, Text>) -> Bool {
  opaque
  every id, added in history {
    labels.has(id) or every _, label in labels { not clash(label, added) }
  }
}

// The held labels are just those that aren't reserved, and have no badge.
spec fn is_held_if_hidden(
  held: Map<Text, Text>,
  labels: Map<Text, Text>,
  badges: [Badge],
  keyboard: Keyboard,
) -> Bool {
  opaque
  every id, _ in labels {
    held.has(id) == not (keyboard.reserved_labels.has(id) or has_badge(id, badges))
  }
}

// Whether `held` has just the unreserved labels of the controls that aren't among these.
spec fn Hints.holds_rest(self, held: Map<Text, Text>, reachable: [Control]) -> Bool {
  includes(@roster.labels, held) and every id, _ in @roster.labels {
    held.has(id) == not (is_among(id, reachable) or @keyboard.reserved_labels.has(id))
  }
}

// Whether `recent` has just the unreserved labels that are showing, of controls that aren't among
// these.
spec fn Hints.loses(self, recent: Map<Text, Text>, reachable: [Control]) -> Bool {
  opaque
  includes(@roster.labels, recent) and every id: Text {
    recent.has(id)
      == (has_badge(id, @all_badges)
        and not is_among(id, reachable)
        and not @keyboard.reserved_labels.has(id))
  }
}

// Typing the label of a badge from `before` chooses no other control, or else there's no room for
// both.
spec fn Hints.is_safe_after(self, before: [Badge], reachable: [Control]) -> Bool {
  if has_room_for_both(reachable, before.map(badge => badge.id), @keyboard, @limit) {
    every seen in before {
      every badge in @all_badges {
        badge.id == seen.id or not seen.label.starts_with(badge.label)
      }
    }
  }
}
