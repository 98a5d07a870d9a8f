// What keys do, and what updates do once typing has begun.

import keylabels { Control, Hints, Keyboard }
import ./helpers { clash, column, label_summary, labels, terminal }

// One is "f", two is "jf" and three is "jj".
fn three_hints() -> Hints {
  Hints(column(["1", "2", "3"]), terminal, Keyboard.easiest_first("fj"))
}

test "one key chooses a control by its initial" {
  var hints = Hints(column(["Save", "Open"]), terminal)
  expect label_summary(hints) == "Save=s Open=o"
  expect hints.press('o') == :chosen("Open")
}

test "the first of two keys narrows the badges, and doesn't move them" {
  var hints = three_hints()
  before = hints.badges()
  expect label_summary(hints) == "1=f 2=jf 3=jj"
  expect hints.press('j') == :narrowed(before[..2])
  expect hints.typed == "j"
  expect hints.press('f') == :chosen("2")
}

test "a key that continues no label is ignored" {
  var hints = three_hints()
  _ = hints.press('j')
  expect hints.press(each('x', 'J', 'é')) == :no_match
  expect hints.press('j') == :chosen("3")
  expect hints.press('j') == :no_match
}

test "backspace takes back one key" {
  var hints = Hints(column(["1", "2", "3"]), terminal, Keyboard.easiest_first("éè"))
  _ = hints.press('è')
  hints.backspace()
  expect hints.typed == "" and hints.badges().size == 3
  hints.backspace()
  expect hints.press('é') == :chosen("1")
}

test "backspace leaves the keys before the last" {
  var hints = Hints(column(["1", "2", "3", "4", "5"]), terminal, Keyboard.easiest_first("éè"))
  for key in "èèé".chars { _ = hints.press(key) }
  for rest in ["èè", "è", "", ""] {
    hints.backspace()
    expect hints.typed == rest
  }
}

test "typing an absent control's reserved label chooses nothing else" {
  keyboard = Keyboard { ..Keyboard.qwerty(), reserved_labels: Map.of_pairs([("Docs", "gd")]) }
  var hints = Hints(column(["Delete"]), terminal, keyboard)
  expect label_summary(hints) == "Delete=d"
  expect hints.press('g') == :narrowed([])
  expect hints.press('d') == :unavailable("Docs")
}

test "with no controls, no key matches" {
  var hints = Hints([], terminal)
  expect hints.badges().is_empty() and hints.press('f') == :no_match
}

test "after any key, an update moves the badges but gives no new labels" {
  var hints = three_hints()
  _ = hints.press(each('j', 'x'))
  hints.backspace()
  hints.update(column(["new", "3", "1"]), terminal)
  expect label_summary(hints) == "3=jj 1=f"
  expect hints.badges().map(badge => badge.rect.y) == [2, 1]
}

test "a control that goes during typing can't be chosen, unless it comes back" {
  var hints = three_hints()
  _ = hints.press('j')
  hints.update(column(["1", "3"]), terminal)
  expect hints.press('f') == :unavailable("2")
  hints.backspace()
  hints.update(column(["1", "2", "3"]), terminal)
  expect hints.press('f') == :chosen("2")
}

test "an update that fails changes nothing" {
  var hints = three_hints()
  if each(false, true) { _ = hints.press('j') }
  before = hints.badges()
  expect hints.update(column(["1", "1"]), terminal) fails :duplicate_id("1")
  expect hints.badges() == before
}

test "after any key, an update needs no keys for its newcomers" {
  var hints = Hints(column(["Find"]), terminal, Keyboard.easiest_first("f"))
  _ = hints.press('x')
  hints.update(column(["Find", "Open"]), terminal)
  expect label_summary(hints) == "Find=f"
  expect hints.press('f') == :chosen("Find")
}

type Letter = f | j | d | x

// `show` has a bit for each of eight controls.
type Step = show(u8) | press(Letter) | backspace

fn some_controls(bits: u8) -> List<Control> {
  column(["a", "b", "c", "d", "e", "f", "g", "h"])
    .filter(control => { ((bits >> control.rect.y) & 1) == 1 })
}

test "a round only chooses a present control, by the label it first had" (
  first: u8,
  steps: List<Step>,
) {
  var controls = some_controls(first)
  var hints = Hints(controls, terminal, Keyboard.easiest_first("fjd"))
  var seen = Map<Text, Text>(), has_pressed = false
  for step in steps {
    if not has_pressed {
      expect hints.badges().size == controls.size

      // A gone control's label is held, until another control has one that clashes with it.
      seen.retain((_, label) => not hints.badges().any(badge => clash(badge.label, label)))
      for badge in hints.badges() { seen[badge.id] = badge.label }
    }

    match step {
      :show(bits) => {
        controls = some_controls(bits)
        hints.update(controls, terminal)
      }
      :backspace => hints.backspace()
      :press(letter) => {
        has_pressed = true
        keys = hints.typed + letter.name
        wanted = controls.first_where(control => seen.get(control.id) == keys)?.id
        outcome = hints.press(letter.name.char_list()[0])
        if wanted is some(id) {
          expect outcome == :chosen(id)
        } else {
          expect outcome is not :chosen(_)
        }
      }
    }

    if has_pressed {
      remaining = seen.filter((id, label) => {
        label.starts_with(hints.typed) and controls.any(control => control.id == id)
      })

      expect labels(hints) == remaining
      expect seen.all((id, label) => hints.history.get(id) == label)
    }
  }
}
