// The labels that one round passes to the next.

import keylabels { Hints, Keyboard }
import ./helpers { column, label_summary, terminal }

test "a control gets its label back after a round without it" {
  first = Hints(column(["Save", "Send"]), terminal)
  second = Hints(column(["Open"]), terminal, earlier: first.history)
  third = Hints(column(["Send"]), terminal, earlier: second.history)
  expect label_summary(third) == "Send=d"
}

test "a control that comes back doesn't take its old label from the new owner" {
  first = Hints(column(["Save"]), terminal)
  var hints = Hints(column(["Send"]), terminal, earlier: first.history)
  hints.update(column(["Save", "Send"]), terminal)
  expect label_summary(hints) == "Save=a Send=s"
}

test "a control keeps its label in the round after one was chosen" {
  var first = Hints(column(["Save", "Send"]), terminal)
  _ = first.press('x')
  if each(false, true) { first.update(column(["Save"]), terminal) }
  first.backspace()
  expect first.press('s') == :chosen("Save")

  second = Hints(column(["Send", "Save"]), terminal, earlier: first.history)
  expect label_summary(second) == "Send=d Save=s"
}

test "history forgets an absent control's label only if another clashes with it" {
  earlier: Map<Text, Text> =
    Map.of_pairs([("here", "fj"), ("gone", each("f", "fj", "fjj")), ("away", "ff")])
  hints = Hints(column(["here"]), terminal, Keyboard.easiest_first("fj"), earlier)
  expect hints.history == Map.of_pairs([("here", "fj"), ("away", "ff")])
}
