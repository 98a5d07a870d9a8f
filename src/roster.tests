test "a label that equals, begins or extends another is refused" {
  var roster = Roster.new(Set())
  expect roster.give("open", "of")
  expect not roster.give("other", each("of", "o", "off", ""))
  expect roster.give("other", "oo")
}

test "a control gets only one label" {
  var roster = Roster.new(Set())
  expect roster.give("save", "s") and not roster.give("save", "v")
  expect roster.labels == Map.of_pairs([("save", "s")])
}

test "a reserved key is refused anywhere in a label" {
  var roster = Roster.new(Set.of(['q']))
  expect not roster.give("quit", each("q", "qa", "aq"))
}

test "keys that share their first byte don't clash" {
  var roster = Roster.new(Set())
  expect roster.give("a", "é") and roster.give("b", "è")
}

type Letter = a | b | q

test "a label is refused only when a rule forbids it" (offers: List<List<Letter>>) {
  var roster = Roster.new(Set.of(['q'])), given = List<Text>()
  for index, letters in offers {
    label = letters.map(letter => letter.name).join("")
    clashes = given.any(other => other.starts_with(label) or label.starts_with(other))
    is_allowed = not (letters.is_empty() or letters.has(:q) or clashes)
    expect roster.give("{index}", label) == is_allowed
    if is_allowed { given.push(label) }
  }
}
