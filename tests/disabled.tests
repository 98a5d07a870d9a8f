// Controls that are marked disabled.

import keylabels { Hints, Keyboard }
import ./helpers { badge_summary, cell, terminal }

test "a disabled control gets no label, and doesn't make the others' longer" {
  controls = [cell("Able", 0, is_disabled: true), cell("Ant", 10), cell("Bee", 20)]
  expect badge_summary(Hints(controls, terminal, Keyboard.easiest_first("ab")))
    == "Ant=a@10,5 Bee=b@20,5"
}

test "a disabled control's reserved label is unavailable" {
  keyboard = Keyboard { ..Keyboard.qwerty(), reserved_labels: Map.of_pairs([("Help", "?")]) }
  var hints = Hints([cell("Help", 0, is_disabled: true)], terminal, keyboard)
  expect hints.badges().is_empty() and hints.press('?') == :unavailable("Help")
}

test "a control that's disabled during a round has its label held" {
  var hints = Hints([cell("Download", 0)], terminal)
  if each(false, true) { _ = hints.press('z') }
  hints.update([cell("Download", 0, is_disabled: true), cell("Delete", 10)], terminal)
  expect hints.press('d') == :unavailable("Download")
  hints.backspace()
  hints.update([cell("Download", 0), cell("Delete", 10)], terminal)
  expect hints.press('d') == :chosen("Download")
}

test "a badge keeps off a disabled control" {
  keyboard = Keyboard { ..Keyboard.qwerty(), reserved_labels: Map.of_pairs([("Go", "go")]) }
  expect badge_summary(Hints([cell("Go", 5)], terminal, keyboard)) == "Go=go@5,5"
  controls = [cell("Go", 5), cell("Stop", 6, is_disabled: true)]
  expect badge_summary(Hints(controls, terminal, keyboard)) == "Go=go@4,5"
}
