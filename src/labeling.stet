// Says which ways of labeling the controls are possible, with no mention of how one is found. The
// claims that promise something "where possible" compare their result with all of these.

import ./controls { Control, has_distinct_ids }
import ./keyboard { Keyboard }
import ./room { is_open, open_from_start, room }
import ./roster { avoids, is_prefix_free }
import ./supply { Length }
import ./words { all_words, begins_by_keys, clash, count_begun, count_parts, word_of }

part proofs/labeling

// Whether `labels` gives each control in `part` the label that it has there.
pub spec fn includes(labels: Map<Text, Text>, part: Map<Text, Text>) -> Bool {
  every id, label in part { labels.get(id) == label }
}

// No label is empty, has a reserved key, or equals or begins another.
pub spec fn follows_rules(labels: Map<Text, Text>, keyboard: Keyboard) -> Bool {
  is_prefix_free(labels) and every _, label in labels {
    not label.is_empty() and avoids(label, keyboard.reserved_keys)
  }
}

// Whether these labels follow the rules, and each control has one that's reserved or else has at
// most `limit` usable keys.
pub spec fn is_labeling(
  labels: Map<Text, Text>,
  controls: [Control],
  keyboard: Keyboard,
  limit: Int,
) -> Bool {
  follows_rules(labels, keyboard)
    and includes(labels, keyboard.reserved_labels)
    and every control in controls {
      keyboard.reserved_labels.has(control.id)
        or (labels.get(control.id) is some(label)
          and keyboard.spells(label)
          and label.char_count() <= limit)
    }
}

pub spec fn can_label(controls: [Control], keyboard: Keyboard, limit: Int) -> Bool {
  any labels: Map<Text, Text> { is_labeling(labels, controls, keyboard, limit) }
}

// Whether no labels of any length would do.
pub spec fn is_impossible(controls: [Control], keyboard: Keyboard) -> Bool {
  every limit: Length { not can_label(controls, keyboard, limit) }
}

// Whether the labels follow the rules, and have more than two keys only if they have to.
pub spec fn is_best_labeling(
  labels: Map<Text, Text>,
  controls: [Control],
  keyboard: Keyboard,
) -> Bool {
  any limit: Length {
    is_labeling(labels, controls, keyboard, limit)
      and (limit == 2 or not can_label(controls, keyboard, limit - 1))
  }
}
