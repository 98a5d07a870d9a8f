// The labels of controls that go during a round.

import keylabels { Control, Hints, Keyboard, Outcome, Pane, Rect, Screen }
import ./helpers { column, label_summary, labels, terminal }

// What the last of these keys would do.
fn after_typing(take hints: Hints, keys: Str) -> Outcome? {
  keys.char_list().map(key => hints.press(key)).last()
}

test "a newcomer doesn't get the label of the control that it replaces" {
  var hints = Hints(column(["Open", "Download"]), terminal)
  expect label_summary(hints) == "Open=o Download=d"
  hints.update(column(["Open", "Delete"]), terminal)
  expect label_summary(hints) == "Open=o Delete=l"
  expect after_typing(hints, "d") == :unavailable("Download")

  hints.update(column(["Open", "Delete", "Download"]), terminal)
  expect label_summary(hints) == "Open=o Delete=l Download=d"
  expect after_typing(hints, "d") == :chosen("Download")
}

test "a new round holds nothing" {
  var first = Hints(column(["Open", "Download"]), terminal)
  if each(false, true) { first.update(column(["Open"]), terminal) }
  second = Hints(column(["Open", "Delete"]), terminal, earlier: first.history)
  expect label_summary(second) == "Open=o Delete=d"
}

test "with no key to spare, a short held label becomes the start of a longer one" {
  var hints = Hints(column(["Ant", "Bee"]), terminal, Keyboard.easiest_first("ab"))
  expect label_summary(hints) == "Ant=a Bee=b"
  hints.update(column(["Ant", "Cat"]), terminal)
  expect label_summary(hints) == "Ant=a Cat=ba"
  expect after_typing(hints, "b") == :narrowed(hints.badges().filter(badge => badge.id == "Cat"))

  // It's no longer its old control's.
  hints.update(column(["Ant", "Cat", "Bee"]), terminal)
  expect label_summary(hints) == "Ant=a Cat=ba Bee=bb"
}

fn full_house(favorite: Text? = none) -> Hints {
  earlier: Map<Text, Text> = Map.of_pairs([("W", "aa"), ("X", "ab"), ("Y", "ba"), ("Z", "bb")])
  Hints(column(["W", "X", "Y", "Z"], favorite), terminal, Keyboard.easiest_first("ab"), earlier)
}

test "a held label narrows until its last key" {
  var hints = full_house()
  hints.update(column(["Y", "Z"]), terminal)
  expect hints.press('a') == :narrowed([])
  expect hints.press('b') == :unavailable("X")
}

test "when there's no other room, the label that went longest ago is given out again" {
  var hints = full_house()
  hints.update(column(["W", "Y", "Z"]), terminal)
  hints.update(column(["Y", "Z"]), terminal)
  hints.update(column(["Y", "Z", "V"]), terminal)
  expect label_summary(hints) == "Y=ba Z=bb V=ab"
  expect after_typing(hints, "aa") == :unavailable("W")
}

test "scrolling a list passes on none of the labels that left" {
  rows = column(List.filled_by(40, at => "Mail {at}"))
  var hints = Hints(rows, Screen.of_cells(80, 15))
  before = hints.badges()
  hints.update(rows, Screen { ..terminal, viewport: Rect { x: 0, y: 15, width: 80, height: 15 } })
  expect before.size == 15 and hints.badges().size == 15
  for badge in before {
    expect after_typing(hints, badge.label) == :unavailable(badge.id)
  }
}

test "a held label that becomes a stem doesn't cost a newcomer the last free key" {
  var hints = Hints(column(["A", "B"]), terminal, Keyboard.easiest_first("abc"))
  hints.update(column(["A", "B1", "B2", "B3", "B4"]), terminal)
  expect label_summary(hints) == "A=a B1=c B2=bb B3=ba B4=bc"
}

test "the round's highest length limit applies to new, held and kept labels" {
  var hints = Hints(column(["1", "2", "3", "4", "5"]), terminal, Keyboard.easiest_first("fj"))
  expect label_summary(hints) == "1=ff 2=fj 3=jf 4=jjf 5=jjj"

  // Two keys would cover these, but only by passing a label on.
  hints.update(column(["1", "2", "6"]), terminal)
  expect label_summary(hints) == "1=ff 2=fj 6=jff"
  expect after_typing(hints, "jjf") == :unavailable("4")

  hints.update(column(["1", "2", "6", "4"]), terminal)
  expect label_summary(hints) == "1=ff 2=fj 6=jff 4=jjf"
}

test "a control that went before typing began has its label if it returns after" {
  var hints = full_house()
  hints.update(column(["Y", "Z"]), terminal)
  _ = hints.press('a')
  hints.update(column(["X", "Y", "Z"]), terminal)
  expect hints.press('b') == :chosen("X")
}

test "a control that goes a second time counts as having gone last" {
  var hints = full_house()
  hints.update(column(["W", "Y", "Z"]), terminal)
  hints.update(column(["X", "Y", "Z"]), terminal)
  hints.update(column(["Y", "Z"]), terminal)
  hints.update(column(["Y", "Z", "V"]), terminal)
  expect label_summary(hints) == "Y=ba Z=bb V=aa"
}

// Controls that share a name, and have ids such as "Row 1".
fn namesakes(name: Str, first: Int, last: Int) -> List<Control> {
  List.filled_by(last - first + 1, at => {
    rect = Rect { x: if name == "Row" { 20 } else { 0 }, y: 1 + at, width: 9, height: 1 }
    Control { id: "{name} {first + at}", name, rect }
  })
}

const tall_screen = Screen.of_cells(80, 800)

test "filtering a long list changes no label until the next round" {
  rows = namesakes("Row", 1, 700)
  var hints = Hints(rows, tall_screen)
  before = labels(hints)
  hints.update(rows[690..], tall_screen)
  expect labels(hints).count((id, label) => label == before[id] and label.size == 3) == 10
  expect after_typing(hints, "ro") == :unavailable("Row 1")

  next = Hints(rows[690..], tall_screen, earlier: hints.history)
  expect next.badges().count(badge => badge.label.size == 1) == 10
}

test "an update that fails doesn't raise the length limit" {
  var hints = full_house()
  expect hints.update(column(["V", "W", "X", "Y", "Z", "Z"]), terminal) fails :duplicate_id("Z")
  hints.update(column(["V", "X", "Y", "Z"]), terminal)
  expect label_summary(hints) == "V=aa X=ab Y=ba Z=bb"
}

test "a dialog costs only the least important control its key" {
  compose = Control { ..column(["Compose"])[0], importance: 1 }
  controls = [compose] + namesakes("Button", 1, 25)
  var hints = Hints(controls, tall_screen)
  before = labels(hints)
  expect before["Compose"] == "c"

  rect = Rect { x: 40, y: 5, width: 20, height: 5 }
  ok = Control { id: "OK", name: "OK", rect, pane: "dialog" }
  hints.update(controls + [ok], tall_screen, [Pane { id: "dialog", rect, is_modal: true }])
  expect labels(hints)["OK"] == before["Button 25"] + "o"

  hints.update(controls, tall_screen)
  after = labels(hints)
  expect before.filter((id, label) => after[id] != label).keys() == ["Button 25"]
  expect after["Button 25"].size == 2
  expect labels(Hints(controls, tall_screen, earlier: hints.history)) == after
}

test "a button gives up its single key, so that scrolling a page passes no label on" {
  buttons = namesakes("Button", 1, 30)
  var hints = Hints(buttons + namesakes("Row", 1, 20), tall_screen)
  first = labels(hints)
  expect buttons.filter(button => first[button.id].size == 1) == buttons[..25]

  // The later pages reuse older labels, and cost no more buttons their keys.
  for page in 1..=10 {
    before = labels(hints)
    hints.update(buttons + namesakes("Row", 20 * page + 1, 20 * page + 20), tall_screen)
    for row in namesakes("Row", 20 * page - 19, 20 * page) {
      expect after_typing(hints, before[row.id]) == :unavailable(row.id)
    }

    after = labels(hints)
    expect buttons.filter(button => after[button.id] != first[button.id]) == [buttons[24]]
    expect after["Button 25"].size == 2
  }
}

fn ant_and_two() -> Hints {
  earlier: Map<Text, Text> = Map.of_pairs([("Ant", "a"), ("X", "ba"), ("Y", "bb")])
  Hints(column(["Ant", "X", "Y"]), terminal, Keyboard.easiest_first("ab"), earlier)
}

test "a short earlier label gives way to one that has just gone" {
  var hints = ant_and_two()
  hints.update(column(["Ant", "V", "Y"]), terminal)
  expect label_summary(hints) == "Ant=aa V=ab Y=bb"
  expect after_typing(hints, "ba") == :unavailable("X")
}

test "a short earlier label doesn't give way to one that went in an earlier update" {
  var hints = ant_and_two()
  hints.update(column(["Ant", "Y"]), terminal)
  hints.update(column(["Ant", "V", "Y"]), terminal)
  expect label_summary(hints) == "Ant=a V=ba Y=bb"
}

test "a short earlier label doesn't give way if there would still be too little room" {
  var hints = ant_and_two()
  hints.update(column(["Ant", "V", "W"]), terminal)
  expect label_summary(hints) == "Ant=a V=ba W=bb"
}

test "an update that raises the length limit lengthens only the last listed control's label" {
  var hints = full_house()
  hints.update(column(["W", "X", "Y", "Z", "V"]), terminal)
  expect label_summary(hints) == "W=aa X=ab Y=ba Z=bba V=bbb"
  remaining = hints.badges().filter(badge => badge.id is "V" | "Z")
  expect after_typing(hints, "bb") == :narrowed(remaining)
}

test "of labels that go together, the last listed control's gives way first" {
  var hints = full_house()
  hints.update(column(["Y", "Z", "V"]), terminal)
  expect label_summary(hints) == "Y=ba Z=bb V=ab"
  expect after_typing(hints, "aa") == :unavailable("W")
}

test "of labels that go together, a more important control's gives way later" {
  var hints = full_house(favorite: "X")
  hints.update(column(["Y", "Z", "V"]), terminal)
  expect label_summary(hints) == "Y=ba Z=bb V=aa"
  expect after_typing(hints, "ab") == :unavailable("X")
}

// The labels once Bee has gone, and come back with Cat.
fn after_bee_returns(favorite: Str) -> Text {
  earlier: Map<Text, Text> = Map.of_pairs([("Ant", "a"), ("Bee", "b")])
  var hints =
    Hints(column(["Ant", "Bee"], favorite), terminal, Keyboard.easiest_first("ab"), earlier)
  hints.update(column(["Ant"], favorite), terminal)
  hints.update(column(["Ant", "Bee", "Cat"], favorite), terminal)
  label_summary(hints)
}

test "the less important control gives up its short label, whether it stayed or returned" {
  expect after_bee_returns(favorite: "Bee") == "Bee=b Ant=aa Cat=ab"
  expect after_bee_returns(favorite: "Ant") == "Ant=a Bee=bb Cat=ba"
}
