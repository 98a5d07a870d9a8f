// Says which ways of labeling the controls are possible, with no mention of how one is found. The
// claims that promise something "where possible" compare their result with all of these.

import ./controls { Control, has_distinct_ids }
import ./holds { is_permitted, permitted_from_start, permitted_room }
import ./keyboard { Keyboard }
import ./room { is_open, open_from_start, room }
import ./roster { avoids, is_prefix_free }
import ./supply { Length }
import ./words { all_words, clash, count_begun, count_parts, word_of }

part proofs/labeling

// Whether `labels` gives each control in `part` the label that it has there.
pub spec fn includes(labels: Map<Text, Text>, part: Map<Text, Text>) -> Bool {
  every id, label in part { labels.get(id) == label }
}

// No label is empty, has a reserved key, or equals or begins another.
pub spec fn follows_rules(labels: Map<Text, Text>, keyboard: Keyboard) -> Bool {
  is_prefix_free(labels) and every _, label in labels {
    not label.is_empty() and avoids(label, keyboard.reserved_keys)
  }
}

// Whether these labels follow the rules, and each control has one that's reserved or else has at
// most `limit` usable keys.
pub spec fn is_labeling(
  labels: Map<Text, Text>,
  controls: [Control],
  keyboard: Keyboard,
  limit: Int,
) -> Bool {
  follows_rules(labels, keyboard)
    and includes(labels, keyboard.reserved_labels)
    and every control in controls {
      keyboard.reserved_labels.has(control.id)
        or (labels.get(control.id) is some(label)
          and keyboard.spells(label)
          and label.char_count() <= limit)
    }
}

pub spec fn can_label(controls: [Control], keyboard: Keyboard, limit: Int) -> Bool {
  any labels: Map<Text, Text> { is_labeling(labels, controls, keyboard, limit) }
}

// Whether no labels of any length would do.
pub spec fn is_impossible(controls: [Control], keyboard: Keyboard) -> Bool {
  every limit: Length { not can_label(controls, keyboard, limit) }
}

// Whether the labels follow the rules, have more than two keys only if they have to, and are the
// earlier ones where possible.
pub spec fn is_best_labeling(
  labels: Map<Text, Text>,
  controls: [Control],
  keyboard: Keyboard,
  earlier: Map<Text, Text>,
) -> Bool {
  any limit: Length {
    is_labeling(labels, controls, keyboard, limit)
      and (limit == 2 or not can_label(controls, keyboard, limit - 1))
      and every control in controls {
        keeps_if_possible(control, labels, controls, keyboard, earlier, limit)
      }
  }
}

// Whether the control has its earlier label, or else no labeling could give it back without taking
// one from a control that matters as much.
pub spec fn keeps_if_possible(
  control: Control,
  labels: Map<Text, Text>,
  controls: [Control],
  keyboard: Keyboard,
  earlier: Map<Text, Text>,
  limit: Int,
) -> Bool {
  keeps(labels, earlier, control.id) or every other: Map<Text, Text> {
    if is_labeling(other, controls, keyboard, limit) and keeps(other, earlier, control.id) {
      any rival in controls {
        rival.importance >= control.importance
          and keeps(labels, earlier, rival.id)
          and not keeps(other, earlier, rival.id)
      }
    }
  }
}

pub spec fn keeps(labels: Map<Text, Text>, earlier: Map<Text, Text>, id: Text) -> Bool {
  earlier.has(id) and labels.get(id) == earlier.get(id)
}

// `before` has the labels from before an update, and those that aren't for one of the controls are
// *held*. This is whether they all stay with their own controls, or failing that choose no other,
// if some labeling could manage it that's no longer than is needed and keeps the same earlier
// labels.
pub spec fn holds_if_possible(
  before: Map<Text, Text>,
  labels: Map<Text, Text>,
  controls: [Control],
  keyboard: Keyboard,
  earlier: Map<Text, Text>,
) -> Bool {
  every limit: Length {
    every other: Map<Text, Text> {
      if is_labeling(other, controls, keyboard, limit)
          and (limit == 2 or not can_label(controls, keyboard, limit - 1))
          and keeps_as_many(other, labels, controls, earlier) {
        (holds_all(before, labels, controls) or not holds_all(before, other, controls))
          and (reuses_none(before, labels, controls) or not reuses_none(before, other, controls))
      }
    }
  }
}

// Whether `other` keeps each earlier label that `labels` does.
pub spec fn keeps_as_many(
  other: Map<Text, Text>,
  labels: Map<Text, Text>,
  controls: [Control],
  earlier: Map<Text, Text>,
) -> Bool {
  every control in controls {
    keeps(other, earlier, control.id) or not keeps(labels, earlier, control.id)
  }
}

pub spec fn is_among(id: Text, controls: [Control]) -> Bool {
  any control in controls { control.id == id }
}

// Whether each held label is still its own control's.
pub spec fn holds_all(
  before: Map<Text, Text>,
  labels: Map<Text, Text>,
  controls: [Control],
) -> Bool {
  every id, held in before { is_among(id, controls) or labels.get(id) == held }
}

// Whether typing a held label would choose none of the controls, with its last key or sooner.
pub spec fn reuses_none(
  before: Map<Text, Text>,
  labels: Map<Text, Text>,
  controls: [Control],
) -> Bool {
  every control in controls {
    if labels.get(control.id) is some(label) {
      every id, held in before { is_among(id, controls) or not held.starts_with(label) }
    }
  }
}
