import ./geometry { Rect }

fn nameless(id: Str, importance: Int = 0) -> Control {
  Control { id, name: "", rect: Rect { x: 0, y: 0, width: 1, height: 1 }, importance }
}

// Nameless controls, whose ids count from 0.
fn numbered(count: Size) -> List<Control> { List.filled_by(count, index => nameless("{index}")) }

// The controls' labels, in the order of the controls.
fn assigned(controls: [Control], keyboard: Keyboard, earlier: [(Text, Text)] = []) -> Text {
  roster = assign(controls, keyboard, Map.of_pairs(earlier)).roster
  controls.map(each => roster.labels[each.id]).join(" ")
}

test "the most important control gets the easiest key" {
  controls = [nameless("a", Int.min_value()), nameless("b", Int.max_value()), nameless("c")]
  expect assigned(controls, Keyboard.qwerty()) == "d f j"
}

test "of equally important controls, the first is served first" {
  controls = List.filled_by(26, at => Control { ..nameless("{at}"), name: "?".repeat(at) })
  expect assigned(controls, Keyboard.qwerty()).replace(" ", "") == "fjdkslaghrueiwovmcntpqyxbz"
}

test "a key that's listed twice is as easy as its first place" {
  expect assigned(numbered(2), Keyboard.easiest_first("fjf")) == "f j"
}

test "comfort decides, and not the order of the keys" {
  comfort =
    Map.of_pairs([('a', Int.min_value()), ('b', Int.max_value()), ('c', Int.max_value() - 1)])
  expect assigned(numbered(4), Keyboard { comfort }) == "b c ab ac"
}

test "as many controls as possible get one key" {
  keyboard = Keyboard.easiest_first("fjd")
  expect assigned(numbered(3), keyboard) == "f j d"
  expect assigned(numbered(5), keyboard) == "f j df dj dd"
  expect assigned(numbered(6), keyboard) == "f jf jj df jd dj"
}

test "labels grow past two keys only when two can't cover the controls" {
  keyboard = Keyboard.easiest_first("fj")
  expect assigned(numbered(4), keyboard) == "ff fj jf jj"
  expect assigned(numbered(5), keyboard) == "ff fj jf jjf jjj"
}

test "a reserved key is left out" {
  keyboard = Keyboard { ..Keyboard.easiest_first("fjd"), reserved_keys: Set.of(['f']) }
  expect assigned(numbered(3), keyboard) == "j dj dd"
}

test "one key serves one control, and no keys serve none" {
  expect assigned(numbered(1), Keyboard.easiest_first("ff")) == "f"
  expect assigned(numbered(2), Keyboard.easiest_first("ff")) fails :too_few_keys
  expect assigned(numbered(0), Keyboard.easiest_first("")) == ""
  expect assigned(numbered(1), Keyboard.easiest_first("")) fails :too_few_keys
}

test "two controls can't share an id" {
  expect assigned([nameless("a"), nameless("a")], Keyboard.qwerty()) fails :duplicate_id("a")
}

fn reserving(keys: Str, pairs: [(Text, Text)]) -> Keyboard {
  Keyboard { ..Keyboard.easiest_first(keys), reserved_labels: Map.of_pairs(pairs) }
}

test "a reserved label goes to its control, whatever its length and keys" {
  expect assigned(numbered(3), reserving("fjd", [("2", "f")])) == "j d f"
  expect assigned(numbered(3), reserving("fjd", [("0", "fff"), ("1", "?")])) == "fff ? j"
  expect assigned(numbered(1), reserving("", [("0", "?")])) == "?"
}

test "a reserved label is held back while its control is absent" {
  expect assigned(numbered(2), reserving("fjd", [("save", "f")])) == "j d"
  expect assigned(numbered(1), reserving("fj", [("a", "f"), ("b", "j")])) fails :too_few_keys
}

test "new labels fit in the gaps that reserved ones leave" {
  expect assigned(numbered(3), reserving("fj", [("a", "ff")])) == "fj jf jj"
  keyboard = reserving("fj", [("a", "f"), ("b", "jf"), ("c", "jjf"), ("d", "jjjf")])
  expect assigned(numbered(2), keyboard) == "jjjjf jjjjj"
}

test "reserved labels that would break a rule are refused" {
  expect assigned([], reserving("fj", [("a", "")])) fails :empty_label("a")
  clashing = reserving("fj", [("a", "fj"), ("b", each("f", "fj", "fjj"))])
  expect assigned([], clashing) fails :labels_clash("a", "b")
  keyboard = Keyboard { ..reserving("fj", [("a", "fq")]), reserved_keys: Set.of(['q']) }
  expect assigned([], keyboard) fails :label_has_reserved_key("a")
}

test "earlier labels are kept, even when a more important control arrives" {
  controls = [nameless("new", 9), nameless("a"), nameless("b")]
  expect assigned(controls, Keyboard.easiest_first("fjd"), [("a", "f"), ("b", "jj")]) == "d f jj"
}

test "when there's no room, only the least important control gives up its label" {
  controls = [nameless("a", 2), nameless("b", 1), nameless("c", 3), nameless("new", 0)]
  earlier: List<(Text, Text)> = [("a", "f"), ("b", "j"), ("c", "d")]
  expect assigned(controls, Keyboard.easiest_first("fjd"), earlier) == "f jf d jj"
}

test "an earlier label is dropped if it's no longer allowed" {
  keyboard = Keyboard { ..reserving("fjdq", [("save", "d")]), reserved_keys: Set.of(['q']) }
  expect assigned(numbered(1), keyboard, [("0", each("", "d", "dj", "q", "jq", "x", "jjj"))]) == "f"
  expect assigned([nameless("save")], keyboard, [("save", "j")]) == "d"
}

test "of two earlier labels that clash, the more important control's is kept" {
  controls = [nameless("a", 1), nameless("b", 2)]
  expect assigned(controls, Keyboard.easiest_first("fjd"), [("a", "d"), ("b", "dj")]) == "f dj"
}

// Controls that have these names, with the most important first.
fn named(names: [Text]) -> List<Control> { names.map(name => Control { ..nameless(name), name }) }

test "a control gets its initial, or else a later word's, or else its easiest other letter" {
  expect assigned(named(["Save", "Save As", "Share", "Ss"]), Keyboard.qwerty()) == "s a h f"
}

test "a later word's initial comes before an easier letter" {
  expect assigned(named(["Save", each("Send To", "send_to", "Send/To")]), Keyboard.qwerty())
    == "s t"
}

test "a two-key label that can't be spelled from the name ends with its initial" {
  expect assigned(named(["A", "B", "Ax", "Bx"]), Keyboard.easiest_first("cab")) == "a b ca cb"
}

test "a control doesn't lose its initial to one that could have had any key" {
  expect assigned(named(["", "Save", "Sad", "Find", "Delete"]), Keyboard.qwerty()) == "j s a f d"
}

test "a reserved initial is passed over" {
  keyboard = Keyboard { ..Keyboard.qwerty(), reserved_keys: Set.of(['q']) }
  expect assigned(named(["Quit"]), keyboard) == "u"
}

test "two-key labels are memorable too" {
  controls = named(["Save", "Find", "Help", "Print", "Open File", "Options", "Others", "Sort"])
  expect assigned(controls, Keyboard.easiest_first("fshop")) == "s f h p of op os oh"
}
