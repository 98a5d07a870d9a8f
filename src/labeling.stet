// Says which ways of labeling the controls are possible, with no mention of how one is found. The
// claims that promise something "where possible" compare their result with all of these.

import ./controls { Control, has_distinct_ids }
import ./geometry { Rect }
import ./holds { is_permitted, permitted_from_start, permitted_room }
import ./keyboard { Keyboard }
import ./room { is_open, open_from_start, room }
import ./roster { avoids, clash, is_prefix_free }
import ./supply { Length }
import ./words {
  all_words, words_clash, count_begun, count_listed, count_parts, is_real, word_of, words_of,
}

part proofs/labeling

// Whether `labels` gives each control in `part` the label that it has there.
pub spec fn includes(labels: Map<Text, Text>, part: Map<Text, Text>) -> Bool {
  every id, label in part { labels.get(id) == label }
}

// No label is empty, has a reserved key, or equals or begins another.
pub spec fn follows_rules(labels: Map<Text, Text>, keyboard: Keyboard) -> Bool {
  is_prefix_free(labels) and every _, label in labels {
    not label.is_empty() and avoids(label, keyboard.reserved_keys)
  }
}

// Whether these labels follow the rules, and each control has one that's reserved or else has at
// most `limit` usable keys.
pub spec fn is_labeling(
  labels: Map<Text, Text>,
  controls: [Control],
  keyboard: Keyboard,
  limit: Int,
) -> Bool {
  follows_rules(labels, keyboard)
    and includes(labels, keyboard.reserved_labels)
    and every control in controls {
      keyboard.reserved_labels.has(control.id)
        or (labels.get(control.id) is some(label)
          and keyboard.spells(label)
          and label.char_count() <= limit)
    }
}

pub spec fn can_label(controls: [Control], keyboard: Keyboard, limit: Int) -> Bool {
  any labels: Map<Text, Text> { is_labeling(labels, controls, keyboard, limit) }
}

// Whether no labels of any length would do.
pub spec fn is_impossible(controls: [Control], keyboard: Keyboard) -> Bool {
  every limit: Length { not can_label(controls, keyboard, limit) }
}

// Whether the length limit is `least`, or else no lower one would do.
pub spec fn is_lowest_limit(
  limit: Int,
  least: Int,
  controls: [Control],
  keyboard: Keyboard,
) -> Bool {
  limit == least or (limit > least and not can_label(controls, keyboard, limit - 1))
}

// Only a reserved label may be longer than the limit.
pub spec fn is_within_limit(labels: Map<Text, Text>, keyboard: Keyboard, limit: Int) -> Bool {
  every id, label in labels {
    keyboard.reserved_labels.has(id) or label.char_count() <= limit
  }
}

// Only a reserved label may have a key that isn't usable.
pub spec fn has_usable_keys(labels: Map<Text, Text>, keyboard: Keyboard) -> Bool {
  every id, label in labels {
    keyboard.reserved_labels.get(id) == label or keyboard.spells(label)
  }
}

// A control that isn't among these has only a reserved label, or the one that's `held` for it.
pub spec fn has_no_strays(
  labels: Map<Text, Text>,
  controls: [Control],
  keyboard: Keyboard,
  held: Map<Text, Text>,
) -> Bool {
  every id, label in labels {
    keyboard.reserved_labels.has(id) or is_among(id, controls) or held.get(id) == label
  }
}

// Among newly assigned labels, a more important control never has a longer one.
pub spec fn respects_importance(
  labels: Map<Text, Text>,
  controls: [Control],
  keyboard: Keyboard,
  earlier: Map<Text, Text>,
) -> Bool {
  every a in controls {
    every b in controls {
      if is_new(a.id, labels, keyboard, earlier) and is_new(b.id, labels, keyboard, earlier) {
        a.importance <= b.importance or labels[a.id].char_count() <= labels[b.id].char_count()
      }
    }
  }
}

spec fn is_new(
  id: Text,
  labels: Map<Text, Text>,
  keyboard: Keyboard,
  earlier: Map<Text, Text>,
) -> Bool {
  labels.has(id) and not keyboard.reserved_labels.has(id) and labels.get(id) != earlier.get(id)
}

// Whether the labels follow the rules, and are the earlier ones where possible. One may be given up
// for the `recent` held labels, but only if they're then all spared.
pub spec fn is_best_labeling(
  labels: Map<Text, Text>,
  controls: [Control],
  keyboard: Keyboard,
  earlier: Map<Text, Text>,
  recent: Map<Text, Text>,
  limit: Int,
) -> Bool {
  spared = if spares(labels, controls, recent) { recent } else { Map() }
  is_labeling(labels, controls, keyboard, limit) and every control in controls {
    keeps_if_possible(control, labels, controls, keyboard, earlier, spared, limit)
  }
}

// Whether the control has its earlier label, or else no labeling could give it back without passing
// on a `spared` one, or taking one from a control that matters as much.
pub spec fn keeps_if_possible(
  control: Control,
  labels: Map<Text, Text>,
  controls: [Control],
  keyboard: Keyboard,
  earlier: Map<Text, Text>,
  spared: Map<Text, Text>,
  limit: Int,
) -> Bool {
  keeps(labels, earlier, control.id) or every other: Map<Text, Text> {
    if is_labeling(other, controls, keyboard, limit)
        and spares(other, controls, spared)
        and keeps(other, earlier, control.id) {
      any rival in controls {
        rival.importance >= control.importance
          and keeps(labels, earlier, rival.id)
          and not keeps(other, earlier, rival.id)
      }
    }
  }
}

// Whether typing a label that's `gone` would choose none of the controls, with its last key or
// sooner.
pub spec fn spares(labels: Map<Text, Text>, controls: [Control], gone: Map<Text, Text>) -> Bool {
  every control in controls {
    if labels.get(control.id) is some(label) {
      every _, held in gone { not held.starts_with(label) }
    }
  }
}

// Whether the limit has room for these controls, together with those that have the `ids`.
pub spec fn has_room_for_both(
  controls: [Control],
  ids: [Text],
  keyboard: Keyboard,
  limit: Int,
) -> Bool {
  opaque
  any together: List<Control> {
    can_label(together, keyboard, limit)
      and (every control in controls { is_among(control.id, together) })
      and every id in ids { is_among(id, together) }
  }
}

// Whether the `recent` held labels are spared, or else there's no room to spare them.
pub spec fn spares_if_possible(
  labels: Map<Text, Text>,
  controls: [Control],
  keyboard: Keyboard,
  recent: Map<Text, Text>,
  limit: Int,
) -> Bool {
  opaque
  could_spare = any other: Map<Text, Text> {
    is_labeling(other, controls, keyboard, limit) and spares(other, controls, recent)
  }

  spares(labels, controls, recent)
    or not (could_spare or has_room_for_both(controls, recent.keys(), keyboard, limit))
}

// Whether this is a control's earlier label, and only a lack of room could stand in its way.
pub spec fn is_sound(
  id: Text,
  label: Text,
  earlier: Map<Text, Text>,
  keyboard: Keyboard,
  limit: Int,
) -> Bool {
  earlier.get(id) == label
    and not keyboard.reserved_labels.has(id)
    and is_real(label)
    and not label.is_empty()
    and label.char_count() <= limit
    and keyboard.spells(label)
    and (every other_id, other in earlier { other_id == id or not clash(other, label) })
    and every _, other in keyboard.reserved_labels { not clash(other, label) }
}

// Whether these are the sound earlier labels of controls that aren't among `controls`.
pub spec fn can_hold(
  gone: Map<Text, Text>,
  controls: [Control],
  keyboard: Keyboard,
  earlier: Map<Text, Text>,
  limit: Int,
) -> Bool {
  opaque
  every id, label in gone {
    not is_among(id, controls) and is_sound(id, label, earlier, keyboard, limit)
  }
}

// Whether typing a control's sound earlier label chooses no other, even if it had to give that up.
pub spec fn passes_none_on(
  labels: Map<Text, Text>,
  controls: [Control],
  keyboard: Keyboard,
  earlier: Map<Text, Text>,
  limit: Int,
) -> Bool {
  opaque
  every control in controls {
    every other in controls {
      if earlier.get(control.id) is some(label)
          and is_sound(control.id, label, earlier, keyboard, limit)
          and labels.get(other.id) is some(given) {
        other.id == control.id or not label.starts_with(given)
      }
    }
  }
}

pub spec fn keeps(labels: Map<Text, Text>, earlier: Map<Text, Text>, id: Text) -> Bool {
  earlier.has(id) and labels.get(id) == earlier.get(id)
}

// Whether the `held` labels all stay with their own controls, or failing that are all spared, if
// some labeling could manage it that keeps the same earlier labels.
pub spec fn holds_if_possible(
  held: Map<Text, Text>,
  labels: Map<Text, Text>,
  controls: [Control],
  keyboard: Keyboard,
  earlier: Map<Text, Text>,
  limit: Int,
) -> Bool {
  every other: Map<Text, Text> {
    if is_labeling(other, controls, keyboard, limit)
        and keeps_as_many(other, labels, controls, earlier) {
      (includes(labels, held) or not includes(other, held))
        and (spares(labels, controls, held) or not spares(other, controls, held))
    }
  }
}

// Whether `other` keeps each earlier label that `labels` does.
pub spec fn keeps_as_many(
  other: Map<Text, Text>,
  labels: Map<Text, Text>,
  controls: [Control],
  earlier: Map<Text, Text>,
) -> Bool {
  every control in controls {
    keeps(other, earlier, control.id) or not keeps(labels, earlier, control.id)
  }
}

pub spec fn is_among(id: Text, controls: [Control]) -> Bool {
  any control in controls { control.id == id }
}
