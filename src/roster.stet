// Records which control has which label. Every label passes through `give`, so the rules that are
// stated here hold however the labels are chosen.

pub type Roster {
  pub readonly reserved_keys: Set<Char>,
  // Each control's label, by its id.
  pub readonly labels: Map<Text, Text>,
  // These two indexes find a clash without visiting every label. They hold bytes, since one text
  // begins another exactly when its bytes do.
  whole_labels: Set<List<u8>>,
  beginnings: Set<List<u8>>,
}
  claim is_prefix_free(@labels)
  claim every _, label in @labels { not label.is_empty() and avoids(label, @reserved_keys) }
  claim every _, label in @labels { @whole_labels.has(label.bytes) }
  claim every _, label in @labels {
    every size in 0..=label.size { @beginnings.has(label.bytes[..size]) }
  }

  // The indexes hold nothing else, so they never refuse a label for no reason.
  claim every bytes in @whole_labels {
    any _, label in @labels { label.bytes == bytes }
  }
  claim every bytes in @beginnings {
    any _, label in @labels { label.bytes.starts_with(bytes) }
  }

// No label equals or begins another.
pub spec fn is_prefix_free(labels: Map<Text, Text>) -> Bool {
  every id, label in labels {
    every other_id, other in labels { id == other_id or not other.starts_with(label) }
  }
}

// Whether one label equals or begins the other.
pub spec fn clash(a: Str, b: Str) -> Bool { a.starts_with(b) or b.starts_with(a) }

pub spec fn avoids(label: Str, keys: Set<Char>) -> Bool {
  every key in label.char_list() { not keys.has(key) }
}

pub fn Roster.new(take reserved_keys: Set<Char>) -> Roster {
  claim result.labels.is_empty() and identical(result.reserved_keys, old reserved_keys)

  Roster { reserved_keys, labels: Map(), whole_labels: Set(), beginnings: Set() }
}

// Whether `keys` is a label that has been given, or the beginning of one.
fn Roster.is_begun(self, keys: Str) -> Bool {
  claim result == any _, label in @labels { label.starts_with(keys) }

  @beginnings.has(keys.bytes)
}

// Whether typing `keys` would choose a control, with the last key or sooner.
pub fn Roster.is_covered(self, keys: Str) -> Bool {
  claim result == any size in 0..=keys.size { @whole_labels.has(keys.bytes[..size]) }
  claim result == any _, label in @labels { keys.starts_with(label) }

  for size in 0..=keys.size {
    if @whole_labels.has(keys.bytes[..size]) { return true }
  }

  false
}

pub fn Roster.has_reserved_key(self, label: Str) -> Bool {
  label.char_list().any(key => @reserved_keys.has(key))
}

pub fn Roster.is_free(self, label: Str) -> Bool {
  claim result
    == (not label.is_empty()
      and avoids(label, @reserved_keys)
      and every _, other in @labels { not clash(other, label) })

  not (label.is_empty() or @has_reserved_key(label) or @is_begun(label) or @is_covered(label))
}

// The id of the control that has this label. It visits every label.
pub fn Roster.owner(self, label: Str) -> Text? {
  claim if result is some(found) { @labels.get(found) == label }
  claim every id, other in @labels {
    if other == label { result == id }
  }

  for id, other in @labels {
    if other == label { return id }
  }

  none
}

// The id of a control whose label equals, begins or extends this one. It visits every label.
pub fn Roster.rival(self, label: Str) -> Text? {
  claim (result is none) == every _, other in @labels { not clash(other, label) }

  for id, other in @labels {
    if other.starts_with(label) or label.starts_with(other) { return id }
  }

  none
}

// Gives a control a label. It returns false if the control already has one, or this one isn't free.
pub fn Roster.give(edit self, id: Str, label: Str) -> Bool {
  claim result == (not (old @labels).has(id) and (old self).is_free(label))
  claim if result { @labels.get(id) == label } else { identical(self, old self) }
  claim every other: Text {
    other == id or @labels.get(other) == (old @labels).get(other)
  }

  claim identical(@reserved_keys, old @reserved_keys)

  if @labels.has(id) or not @is_free(label) { return false }

  add_beginnings(edit @beginnings, label)
  @labels[id] = label
  @whole_labels.add(label.bytes)
  true
}

fn add_beginnings(edit beginnings: Set<List<u8>>, label: Str) {
  claim every known in old beginnings { beginnings.has(known) }
  claim every size in 0..=label.size { beginnings.has(label.bytes[..size]) }
  claim every known in beginnings {
    (old beginnings).has(known) or label.bytes.starts_with(known)
  }

  for size in 0..=label.size { beginnings.add(label.bytes[..size]) }
}
