// What the caller supplies, and the ways in which that can be refused.

import ./geometry { Rect }

pub type Side = left | right | above | below

pub data Control {
  // Identifies the control from one call to the next. No two controls may share one.
  id: Text,
  // What the user reads on the control.
  name: Text,
  rect: Rect,
  // A control with a higher number is served sooner. Ties go to the one that's listed first.
  importance: Int = 0,
  // The id of the pane that it's in. With none, it's behind every pane.
  pane: Text? = none,
  // A disabled control gets no badge, though other badges still keep off it.
  is_disabled: Bool = false,
  // Asks for its badge just outside this edge. It's ignored if that spot isn't free.
  side: Side? = none,
}

// Each Text is the id of a control, or in the last three cases of a pane.
pub type Problem =
  | duplicate_id(Text)
  | empty_label(Text)
  | label_has_reserved_key(Text)
  | labels_clash(Text, Text)
  | too_few_keys
  | duplicate_pane(Text)
  // A control names this pane, which isn't listed.
  | unlisted_pane(Text)
  // A pane has this parent, which isn't listed before it.
  | unlisted_parent(Text)

Problem is Shown {
  fn text(self) -> Text {
    match self {
      :duplicate_id(id) => "two controls have the id \"{id}\""
      :empty_label(id) => "the label that's reserved for \"{id}\" is empty"
      :label_has_reserved_key(id) => "the label that's reserved for \"{id}\" has a reserved key"
      :labels_clash(a, b) => "of the labels reserved for \"{a}\" and \"{b}\", one begins the other"
      :too_few_keys => "too few keys are free to give every control a label"
      :duplicate_pane(id) => "two panes have the id \"{id}\""
      :unlisted_pane(id) => "a control is in the pane \"{id}\", which isn't listed"
      :unlisted_parent(id) => "a pane has the parent \"{id}\", which isn't listed before it"
    }
  }
}

pub spec fn has_distinct_ids(controls: [Control]) -> Bool {
  every i in 0..controls.size {
    every j in 0..i { controls[i].id != controls[j].id }
  }
}

pub fn check_ids(controls: [Control]) fails Problem {
  claim succeeds == has_distinct_ids(controls)

  var seen = Set<Text>()
  for at, control in controls {
    invariant every id: Text { seen.has(id) == controls[..at].any(other => other.id == id) }

    if seen.has(control.id) { fail :duplicate_id(control.id) }
    seen.add(control.id)
  }
}

pub spec fn is_ranked(controls: [Control]) -> Bool {
  every i in 0..controls.size {
    every j in 0..i { controls[j].importance >= controls[i].importance }
  }
}

// Puts the most important control first, and leaves equals in the order that they were listed.
pub fn ranked(controls: [Control]) -> List<Control> {
  claim is_permutation(result, controls) and is_ranked(result)
  claim keeps_ties(result, controls, (a, b) => a.importance > b.importance)
  claim if has_distinct_ids(controls) { has_distinct_ids(result) }

  var sorted = copy controls
  sorted.sort_with((a, b) => a.importance > b.importance)
  sorted
}
