// Judges `assign` on random, crowded cases, by listing every possible label.

import random
import /src/assignment { assign }
import /src/controls { Control }
import /src/geometry { Rect }
import /src/keyboard { Keyboard }
import ./helpers { clash }

data Case { controls: List<Control>, keyboard: Keyboard, earlier: Map<Text, Text> }

// Few keys make clashes common. 'x' is never usable, and 'é' is longer than a byte.
const alphabet: List<Char> = ['a', 'b', 'c', 'é', 'x']

fn random_text(edit rng: random.Rng, length: Size) -> Text {
  var text = ""
  for _ in 0..length { text.push_char(alphabet[rng.below(alphabet.size)]) }
  text
}

fn random_case(seed: u64) -> Case {
  var rng = random.new(seed), keyboard = Keyboard { comfort: Map() }
  for key in alphabet[..4] {
    if rng.below(5) > 0 { keyboard.comfort[key] = rng.below(3) }
    if rng.below(8) == 0 { keyboard.reserved_keys.add(key) }
  }

  // Some of these ids belong to absent controls.
  for _ in 0..rng.below(4) {
    length = 1 + rng.below(3)
    label = random_text(edit rng, length)
    is_valid = keyboard.reserved_labels.all((_, other) => not clash(label, other))
      and not label.char_list().any(key => keyboard.reserved_keys.has(key))
    if is_valid { keyboard.reserved_labels["{rng.below(12)}"] = label }
  }

  var controls = List<Control>(), earlier = Map<Text, Text>()
  for index in 0..rng.below(20) {
    lengths = (rng.below(3), rng.below(3), rng.below(4))
    name = "{random_text(edit rng, lengths.0)} {random_text(edit rng, lengths.1)}"
    rect = Rect { x: 0, y: 0, width: 1, height: 1 }
    controls.push(Control { id: "{index}", name, rect, importance: rng.below(5) })
    if rng.below(2) == 0 { earlier["{index}"] = random_text(edit rng, lengths.2) }
  }

  Case { controls, keyboard, earlier }
}

fn Case.keys(self) -> List<Char> {
  alphabet.filter(key => @keyboard.comfort.has(key) and not @keyboard.reserved_keys.has(key))
}

// How many labels of this length clash with none of `taken`.
fn Case.room(self, taken: [Text], length: Size) -> Int {
  var all: List<Text> = [""]
  for _ in 0..length {
    all = all.flat_map(start => @keys().map(key => "{start}{key}"))
  }

  all.count(label => not taken.any(other => clash(label, other)))
}

fn Case.unreserved(self) -> List<Control> {
  @controls.filter(control => not @keyboard.reserved_labels.has(control.id))
}

// Reserved labels have at most 3 keys, and 5 more keys make 32 labels, which is enough if any are.
fn Case.length_needed(self) -> Size? {
  for length in 2..=8 {
    if @room(@keyboard.reserved_labels.values(), length) >= @unreserved().size { return length }
  }

  none
}

fn Case.assigned(self) -> Map<Text, Text> { assign(@controls, @keyboard, @earlier).roster.labels }

test "labels follow the rules, and are refused only if no labels could" (seed: u64) {
  case = random_case(seed)
  limit = case.length_needed() else {
    expect case.assigned() fails :too_few_keys
    return
  }

  labels = case.assigned()
  expect labels.all((id, a) => labels.all((other, b) => id == other or not clash(a, b)))
  expect case.keyboard.reserved_labels.all((id, label) => labels.get(id) == label)
  for control in case.unreserved() {
    keys = labels[control.id].char_list()
    expect 1 <= keys.size <= limit and keys.all(key => case.keys().has(key))
  }

  fresh = case.unreserved().filter(control => case.earlier.get(control.id) != labels[control.id])
  for a in fresh {
    for b in fresh {
      expect a.importance <= b.importance or labels[a.id].char_count() <= labels[b.id].char_count()
    }
  }
}

test "an earlier label is lost only to the rules, or to a control that matters as much" (
  seed: u64,
) {
  case = random_case(seed)
  limit = case.length_needed() else return
  labels = case.assigned()
  for control in case.unreserved() {
    wanted = case.earlier.get(control.id) else continue
    is_typable = wanted.char_list().all(key => case.keys().has(key))
    if wanted == labels[control.id] or not is_typable or not 1 <= wanted.char_count() <= limit {
      continue
    }

    keepers = case.unreserved().filter(other => {
      other.importance >= control.importance and case.earlier.get(other.id) == labels[other.id]
    })

    taken = case.keyboard.reserved_labels.values() + keepers.map(other => labels[other.id])
    others = case.unreserved().size - keepers.size - 1
    expect taken.any(other => clash(wanted, other)) or case.room(taken + [wanted], limit) < others
  }
}

test "assigning again changes nothing" (seed: u64) {
  case = random_case(seed)
  if case.length_needed() is none { return }
  labels = case.assigned()
  expect Case { ..case, controls: case.controls.reversed(), earlier: labels }.assigned() == labels
}

test "no more controls could have had a short label" (seed: u64) {
  case = Case { ..random_case(seed), earlier: Map() }
  limit = case.length_needed() else return
  labels = case.assigned()
  long_count = case.unreserved().count(control => labels[control.id].char_count() == limit)
  if long_count == 0 { return }

  // Every free short label would take the same room: one long label for each key.
  taken = labels
    .filter((id, label) => {
      case.keyboard.reserved_labels.has(id) or label.char_count() < limit
    })
    .values()

  expect case.room(taken, limit - 1) == 0
    or case.room(taken, limit) - case.keys().size < long_count - 1
}
