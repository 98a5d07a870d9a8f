// The keys that labels are made from.

import ./words { word_of }

pub data Keyboard {
  // Each usable key, and how easy it is to press. A higher number is easier.
  comfort: Map<Char, Int>,
  // Keys that the app needs for itself. They're in no label, even if `comfort` lists them.
  reserved_keys: Set<Char> = Set(),
  // Labels that always belong to one control, by its id. They may have keys that `comfort` doesn't
  // list. One is held back even while its control is absent, so that habit can't choose another.
  reserved_labels: Map<Text, Text> = Map(),
}

// Makes a keyboard from its usable keys, with the easiest first.
pub fn Keyboard.easiest_first(keys: Str) -> Keyboard {
  var comfort = Map<Char, Int>()
  for position, key in keys.char_list() {
    if not comfort.has(key) { comfort[key] = keys.char_count() - position }
  }

  Keyboard { comfort }
}

// The 26 lower-case letters, with a QWERTY keyboard's home row first.
pub fn Keyboard.qwerty() -> Keyboard { Keyboard.easiest_first("fjdkslaghrueiwovmcntpqyxbz") }

// Whether a key may be handed out.
internal fn Keyboard.is_usable(self, key: Char) -> Bool {
  @comfort.has(key) and not @reserved_keys.has(key)
}

internal fn Keyboard.usable_keys(self) -> List<Char> {
  claim result.all_distinct(key => key)
  claim every key: Char {
    result.has(key) == (@comfort.has(key) and not @reserved_keys.has(key))
  }

  @comfort.keys().filter(key => @is_usable(key))
}

// Whether `comfort` lists each of the label's keys, and none of them is reserved.
pub spec fn Keyboard.spells(self, label: Str) -> Bool {
  every key in word_of(label) { @comfort.has(key) and not @reserved_keys.has(key) }
}

internal fn Keyboard.can_type(self, label: Str) -> Bool {
  claim result == @spells(label)

  label.char_list().all(key => @is_usable(key))
}

// Orders labels of one length by the total comfort of their keys, with the easiest first.
internal fn Keyboard.by_comfort(self, labels: [Text]) -> List<Text> {
  proved require every label in labels { @spells(label) }
  claim every label in labels { result.has(label) }

  var scored = labels.map(label => (label.char_list().sum(key => i128(@comfort[key])), label))
  scored.sort_with((a, b) => a.0 > b.0)
  scored.map(((_, label)) => label)
}
