// Uses the package as a caller would.

import keylabels { Badge, Control, Hints, Keyboard, Rect, Screen }

const screen = Screen.of_cells(80, 24)

// A column of controls, whose ids are their names.
fn column(names: [Text]) -> List<Control> {
  List.filled_by(names.size, y => {
    Control { id: names[y], name: names[y], rect: Rect { x: 0, y, width: 9, height: 1 } }
  })
}

fn summary(badges: [Badge]) -> Text { badges.map(badge => "{badge.id}={badge.label}").join(" ") }

// One is "f", two is "jf" and three is "jj".
fn three_hints() -> Hints {
  Hints(column(["1", "2", "3"]), screen, Keyboard.easiest_first("fj"))
}

test "one key chooses a control by its initial" {
  var hints = Hints(column(["Save", "Open"]), screen)
  expect summary(hints.badges()) == "Open=o Save=s"
  expect hints.press('o') == :chosen("Open")
}

test "the first of two keys narrows the badges, and doesn't move them" {
  var hints = three_hints()
  before = hints.badges()
  expect summary(before) == "3=jj 2=jf 1=f"
  expect hints.press('j') == :narrowed(before[..2])
  expect hints.typed == "j"
  expect hints.press('f') == :chosen("2")
}

test "a key that continues no label is ignored" {
  var hints = three_hints()
  _ = hints.press('j')
  expect hints.press(each('x', 'J', 'é')) == :no_match
  expect hints.press('j') == :chosen("3")
  expect hints.press('j') == :no_match
}

test "backspace takes back one key" {
  var hints = Hints(column(["1", "2", "3"]), screen, Keyboard.easiest_first("éè"))
  _ = hints.press('è')
  hints.backspace()
  expect hints.typed == "" and hints.badges().size == 3
  hints.backspace()
  expect hints.press('é') == :chosen("1")
}

test "a control that's off the screen takes no label" {
  hints = Hints(column(["Save", "Send"]).reversed(), Screen.of_cells(80, 1))
  expect summary(hints.badges()) == "Save=s"
}

test "two controls can't share an id, even if one is off the screen" {
  expect Hints(column(["a", "a"]), Screen.of_cells(80, each(1, 2))) fails :duplicate_id("a")
}

test "typing an absent control's reserved label chooses nothing else" {
  keyboard = Keyboard { ..Keyboard.qwerty(), reserved_labels: Map.of_pairs([("Docs", "gd")]) }
  var hints = Hints(column(["Delete"]), screen, keyboard)
  expect summary(hints.badges()) == "Delete=d"
  expect hints.press('g') == :narrowed([])
  expect hints.press('d') == :unavailable("Docs")
}

test "with no controls, no key matches" {
  var hints = Hints([], screen)
  expect hints.badges().is_empty() and hints.press('f') == :no_match
}
