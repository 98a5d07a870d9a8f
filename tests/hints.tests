// Uses the package as a caller would.

import keylabels { Control, Hints, Keyboard, Rect, Screen }
import random
import ./helpers { clash, column, label_summary, labels, pixels, terminal }

// One is "f", two is "jf" and three is "jj".
fn three_hints() -> Hints {
  Hints(column(["1", "2", "3"]), terminal, Keyboard.easiest_first("fj"))
}

test "one key chooses a control by its initial" {
  var hints = Hints(column(["Save", "Open"]), terminal)
  expect label_summary(hints) == "Save=s Open=o"
  expect hints.press('o') == :chosen("Open")
}

test "a control that's named by a sign gets that key" {
  keyboard = Keyboard.easiest_first("fjdks+-/")
  expect label_summary(Hints(column(["+", "-", "/"]), terminal, keyboard)) == "+=+ -=- /=/"
  zooming = Hints(column(["Zoom +", "Zoom -", "Re-send"]), terminal, keyboard)
  expect label_summary(zooming) == "Zoom +=+ Zoom -=- Re-send=s"
}

test "the first of two keys narrows the badges, and doesn't move them" {
  var hints = three_hints()
  before = hints.badges()
  expect label_summary(hints) == "1=f 2=jf 3=jj"
  expect hints.press('j') == :narrowed(before[..2])
  expect hints.typed == "j"
  expect hints.press('f') == :chosen("2")
}

test "a key that continues no label is ignored" {
  var hints = three_hints()
  _ = hints.press('j')
  expect hints.press(each('x', 'J', 'é')) == :no_match
  expect hints.press('j') == :chosen("3")
  expect hints.press('j') == :no_match
}

test "backspace takes back one key" {
  var hints = Hints(column(["1", "2", "3"]), terminal, Keyboard.easiest_first("éè"))
  _ = hints.press('è')
  hints.backspace()
  expect hints.typed == "" and hints.badges().size == 3
  hints.backspace()
  expect hints.press('é') == :chosen("1")
}

test "backspace leaves the keys before the last" {
  var hints = Hints(column(["1", "2", "3", "4", "5"]), terminal, Keyboard.easiest_first("éè"))
  for key in "èèé".chars { _ = hints.press(key) }
  for rest in ["èè", "è", "", ""] {
    hints.backspace()
    expect hints.typed == rest
  }
}

test "the more important control picks its spot first, and is drawn last" {
  rect = Rect { x: 0, y: 0, width: 9, height: 1 }
  controls = [(0, "Low"), (2, "High"), (0, "Tied")].map(((importance, name)) => Control {
    id: name,
    name,
    rect,
    importance,
  })

  var hints = Hints(controls, terminal)
  if each(false, true) { _ = hints.press('x') }
  if each(false, true) { hints.update(controls, terminal) }
  expect label_summary(hints) == "High=h Low=l Tied=t"
  expect hints.badges().map(badge => badge.rect.x) == [1, 8, 0]
}

test "a badge keeps off a control that appeared too late for a label" {
  var hints = Hints(column(["Panel"]), terminal)
  _ = hints.press('x')
  late = Control { id: "late", name: "", rect: Rect { x: 0, y: 0, width: 2, height: 1 } }
  hints.update(column(["Panel"]) + [late], terminal)
  expect hints.badges().map(badge => badge.rect.x) == [8]
}

test "in a grid that's scrolled by part of a row, each whole icon wears its own badge" {
  // The icons are 24 pixels square and their badges are 20 by 14. Two pixels of the top row show.
  viewport = Rect { x: 0, y: 22, width: 9 * 24, height: 9 * 24 - 22 }
  window = Screen { ..pixels, viewport }
  icons = List.filled_by(81, at => {
    rect = Rect { x: at % 9 * 24, y: at / 9 * 24, width: 24, height: 24 }
    Control { id: "{at}", name: "", rect }
  })

  badges = Hints(icons, window, Keyboard.easiest_first("fjdkslagh")).badges()
  bare = icons[9..].filter(icon => {
    not badges.any(badge => badge.id == icon.id and icon.rect.contains(badge.rect))
  })

  expect bare.size == 0
}

test "in any grid, a badge is never on other cells in place of its own" (seed: u64) {
  var rng = random.new(seed)
  (width, height, gap) = (1 + rng.below(30), 1 + rng.below(30), rng.below(3))
  viewport = Rect { x: rng.below(30), y: rng.below(30), width: 120, height: 120 }
  window = Screen { ..pixels, viewport }
  var cells = List<Control>()
  for at in 0..36 {
    rect = Rect { x: at % 6 * (width + gap), y: at / 6 * (height + gap), width, height }
    cells.push(Control { id: "{at}", name: "", rect, importance: rng.below(2) })
  }

  for badge in Hints(cells, window, Keyboard.easiest_first("fjdksl")).badges() {
    own = cells.first_where(cell => cell.id == badge.id) else panic("each badge has a cell")
    shown = own.rect.intersection(viewport) else panic("only a visible cell has a badge")
    under = cells.filter(cell => cell.rect.overlaps(badge.rect))
    expect under.is_empty() or under.has(own)
    if shown.width >= badge.rect.width and shown.height >= badge.rect.height {
      expect under.all(cell => cell == own)
    }
  }
}

test "a control that's off the screen takes no label" {
  hints = Hints(column(["Save", "Send"]).reversed(), Screen.of_cells(80, 1))
  expect label_summary(hints) == "Save=s"
}

test "two controls can't share an id, even if one is off the screen" {
  expect Hints(column(["a", "a"]), Screen.of_cells(80, each(1, 2))) fails :duplicate_id("a")
}

test "typing an absent control's reserved label chooses nothing else" {
  keyboard = Keyboard { ..Keyboard.qwerty(), reserved_labels: Map.of_pairs([("Docs", "gd")]) }
  var hints = Hints(column(["Delete"]), terminal, keyboard)
  expect label_summary(hints) == "Delete=d"
  expect hints.press('g') == :narrowed([])
  expect hints.press('d') == :unavailable("Docs")
}

test "with no controls, no key matches" {
  var hints = Hints([], terminal)
  expect hints.badges().is_empty() and hints.press('f') == :no_match
}

test "before typing, an update labels new controls and leaves the others' labels alone" {
  var hints = Hints(column(["Send"]), terminal)
  hints.update(column(["Save", "Send"]), terminal)
  expect label_summary(hints) == "Save=a Send=s"
}

test "after any key, an update moves the badges but gives no new labels" {
  var hints = three_hints()
  _ = hints.press(each('j', 'x'))
  hints.backspace()
  hints.update(column(["new", "3", "1"]), terminal)
  expect label_summary(hints) == "3=jj 1=f"
  expect hints.badges().map(badge => badge.rect.y) == [2, 1]
}

test "a control that goes during typing can't be chosen, unless it comes back" {
  var hints = three_hints()
  _ = hints.press('j')
  hints.update(column(["1", "3"]), terminal)
  expect hints.press('f') == :unavailable("2")
  hints.backspace()
  hints.update(column(["1", "2", "3"]), terminal)
  expect hints.press('f') == :chosen("2")
}

test "an update that fails changes nothing" {
  var hints = three_hints()
  if each(false, true) { _ = hints.press('j') }
  before = hints.badges()
  expect hints.update(column(["1", "1"]), terminal) fails :duplicate_id("1")
  expect hints.badges() == before
}

test "an update fails if there are too few keys for its newcomers" {
  var hints = Hints(column(["Find"]), terminal, Keyboard.easiest_first("f"))
  expect hints.update(column(["Find", "Open"]), terminal) fails :too_few_keys
  expect hints.press('f') == :chosen("Find")
}

test "after any key, an update needs no keys for its newcomers" {
  var hints = Hints(column(["Find"]), terminal, Keyboard.easiest_first("f"))
  _ = hints.press('x')
  hints.update(column(["Find", "Open"]), terminal)
  expect label_summary(hints) == "Find=f"
  expect hints.press('f') == :chosen("Find")
}

test "a control gets its label back after a round without it" {
  first = Hints(column(["Save", "Send"]), terminal)
  second = Hints(column(["Open"]), terminal, earlier: first.history)
  third = Hints(column(["Send"]), terminal, earlier: second.history)
  expect label_summary(third) == "Send=d"
}

test "a control that comes back doesn't take its old label from the new owner" {
  first = Hints(column(["Save"]), terminal)
  var hints = Hints(column(["Send"]), terminal, earlier: first.history)
  hints.update(column(["Save", "Send"]), terminal)
  expect label_summary(hints) == "Save=a Send=s"
}

test "a control keeps its label in the round after one was chosen" {
  var first = Hints(column(["Save", "Send"]), terminal)
  _ = first.press('x')
  if each(false, true) { first.update(column(["Save"]), terminal) }
  first.backspace()
  expect first.press('s') == :chosen("Save")

  second = Hints(column(["Send", "Save"]), terminal, earlier: first.history)
  expect label_summary(second) == "Send=d Save=s"
}

test "history forgets an absent control's label only if another clashes with it" {
  earlier: Map<Text, Text> =
    Map.of_pairs([("here", "fj"), ("gone", each("f", "fj", "fjj")), ("away", "ff")])
  hints = Hints(column(["here"]), terminal, Keyboard.easiest_first("fj"), earlier)
  expect hints.history == Map.of_pairs([("here", "fj"), ("away", "ff")])
}

type Letter = f | j | d | x

// `show` has a bit for each of eight controls.
type Step = show(u8) | press(Letter) | backspace

fn some_controls(bits: u8) -> List<Control> {
  column(["a", "b", "c", "d", "e", "f", "g", "h"])
    .filter(control => { ((bits >> control.rect.y) & 1) == 1 })
}

test "a round only chooses a present control, by the label it first had" (
  first: u8,
  steps: List<Step>,
) {
  var controls = some_controls(first)
  var hints = Hints(controls, terminal, Keyboard.easiest_first("fjd"))
  var seen = Map<Text, Text>(), has_pressed = false
  for step in steps {
    if not has_pressed {
      expect hints.badges().size == controls.size

      // A gone control's label is held, until another control has one that clashes with it.
      seen.retain((_, label) => not hints.badges().any(badge => clash(badge.label, label)))
      for badge in hints.badges() { seen[badge.id] = badge.label }
    }

    match step {
      :show(bits) => {
        controls = some_controls(bits)
        hints.update(controls, terminal)
      }
      :backspace => hints.backspace()
      :press(letter) => {
        has_pressed = true
        keys = hints.typed + letter.name
        wanted = controls.first_where(control => seen.get(control.id) == keys)?.id
        outcome = hints.press(letter.name.char_list()[0])
        if wanted is some(id) {
          expect outcome == :chosen(id)
        } else {
          expect outcome is not :chosen(_)
        }
      }
    }

    if has_pressed {
      remaining = seen.filter((id, label) => {
        label.starts_with(hints.typed) and controls.any(control => control.id == id)
      })

      expect labels(hints) == remaining
      expect seen.all((id, label) => hints.history.get(id) == label)
    }
  }
}
