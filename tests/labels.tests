// Which controls get labels, when a round starts or is updated before typing.

import keylabels { Hints, Keyboard, Screen }
import ./helpers { column, label_summary, terminal }

test "a control that's named by a sign gets that key" {
  keyboard = Keyboard.easiest_first("fjdks+-/")
  expect label_summary(Hints(column(["+", "-", "/"]), terminal, keyboard)) == "+=+ -=- /=/"
  zooming = Hints(column(["Zoom +", "Zoom -", "Re-send"]), terminal, keyboard)
  expect label_summary(zooming) == "Zoom +=+ Zoom -=- Re-send=s"
}

test "a control that's off the screen takes no label" {
  hints = Hints(column(["Save", "Send"]).reversed(), Screen.of_cells(80, 1))
  expect label_summary(hints) == "Save=s"
}

test "two controls can't share an id, even if one is off the screen" {
  expect Hints(column(["a", "a"]), Screen.of_cells(80, each(1, 2))) fails :duplicate_id("a")
}

test "before typing, an update labels new controls and leaves the others' labels alone" {
  var hints = Hints(column(["Send"]), terminal)
  hints.update(column(["Save", "Send"]), terminal)
  expect label_summary(hints) == "Save=a Send=s"
}

test "an update fails if there are too few keys for its newcomers" {
  var hints = Hints(column(["Find"]), terminal, Keyboard.easiest_first("f"))
  expect hints.update(column(["Find", "Open"]), terminal) fails :too_few_keys
  expect hints.press('f') == :chosen("Find")
}
