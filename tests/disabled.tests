// Controls that are marked disabled.

import keylabels { Control, Hints, Keyboard, Rect, Screen }

const screen = Screen.of_cells(80, 24)

// A control of one cell, whose id is its name.
fn cell(name: Str, x: Int, is_disabled: Bool = false) -> Control {
  Control { id: name, name, rect: Rect { x, y: 5, width: 1, height: 1 }, is_disabled }
}

fn summary(hints: Hints) -> Text {
  hints.badges().map(badge => "{badge.id}={badge.label}@{badge.rect.x}").sorted().join(" ")
}

test "a disabled control gets no label, and doesn't make the others' longer" {
  controls = [cell("Able", 0, is_disabled: true), cell("Ant", 10), cell("Bee", 20)]
  expect summary(Hints(controls, screen, Keyboard.easiest_first("ab"))) == "Ant=a@10 Bee=b@20"
}

test "a disabled control's reserved label is unavailable" {
  keyboard = Keyboard { ..Keyboard.qwerty(), reserved_labels: Map.of_pairs([("Help", "?")]) }
  var hints = Hints([cell("Help", 0, is_disabled: true)], screen, keyboard)
  expect hints.badges().is_empty() and hints.press('?') == :unavailable("Help")
}

test "a control that's disabled during a round has its label held" {
  var hints = Hints([cell("Download", 0)], screen)
  if each(false, true) { _ = hints.press('z') }
  hints.update([cell("Download", 0, is_disabled: true), cell("Delete", 10)], screen)
  expect hints.press('d') == :unavailable("Download")
  hints.backspace()
  hints.update([cell("Download", 0), cell("Delete", 10)], screen)
  expect hints.press('d') == :chosen("Download")
}

test "a badge keeps off a disabled control" {
  keyboard = Keyboard { ..Keyboard.qwerty(), reserved_labels: Map.of_pairs([("Go", "go")]) }
  expect summary(Hints([cell("Go", 5)], screen, keyboard)) == "Go=go@5"
  controls = [cell("Go", 5), cell("Stop", 6, is_disabled: true)]
  expect summary(Hints(controls, screen, keyboard)) == "Go=go@4"
}
