fn name(text: Str) -> Name { Name(text, Keyboard.qwerty()) }

test "a name suggests its initials, its words' beginnings and its other letters" {
  expect name("Open File").openings(2) == ["of", "op"]
  expect name("Open File").later_words(2) == ["fi"]
  expect name("Open File").later_letters(2, Keyboard.qwerty())
    == ["of", "ol", "oe", "oi", "on", "op"]
  expect name("Save").later_letters(1, Keyboard.qwerty()) == ["s", "a", "e", "v"]
}

test "a name is split into words at spaces, -, _ and /, and nowhere else" {
  expect name("open{each(" ", "\t", "\u{a0}", "-", "_", "/", " / ")}file").later_words(2) == ["fi"]
  expect name("open{each("", "'", ".", ":", "+")}file").later_words(2).is_empty()
}

test "a letter or a digit that has no key isn't skipped over" {
  expect name("3D View").openings(2) == ["3v", "3d"]
  expect Name("Save", Keyboard.easiest_first("ave")).initial() == 'S'
}

test "punctuation, case and accents are ignored" {
  expect name(each("Don't Save", "“DON’T” … save", "don't-save")).openings(2) == ["ds", "do"]
  expect name(each("Éditer", "E\u{301}diter")).initial() == 'e'
}

test "a key that's nearer to the letter is preferred" {
  expect Name(each("Éditer", "E\u{301}diter"), Keyboard.easiest_first("eé")).initial() == 'é'
  expect Name("Йод", Keyboard.easiest_first("ий")).initial() == 'й'
  expect Name("éditer", Keyboard.easiest_first("E")).initial() == 'E'
  expect Name("éditer", Keyboard.easiest_first("eÉ")).initial() == 'É'
  expect Name("Éditer", Keyboard.easiest_first("Éé")).initial() == 'é'
  expect Name("ǅ", Keyboard.easiest_first("Ǆǅ")).initial() == 'ǅ'
  expect Name("+", Keyboard.easiest_first("+")).initial() == '+'
}

test "a name with no letters has no initial" {
  expect name(each("", " ", "…", "→")).initial() is none
}

const signs = "+-_/!#$%&'()*,.:;<=>?@[]^|~"

test "any sign that stands alone is a word, if it has a key" {
  sign = each(signs.char_list())
  space = each(" ", "\t", "\u{a0}")
  keyboard = Keyboard.easiest_first("ab{sign}")
  expect Name("{sign}", keyboard).words == [[sign]]
  expect Name("{sign}{space}a{space}{sign}{space}b{space}{sign}", keyboard).words
    == [[sign], ['a'], [sign], ['b'], [sign]]
}

table Piece | text: Str {
  letter    | "a"
  space     | " "
  plus      | "+"
  dash      | "-"
  line      | "_"
  slash     | "/"
}

test "-, _ and / are matched as + is where they stand alone, and split words elsewhere" (
  pieces: List<Piece>,
) {
  var words: List<Text> = [""]
  for at, piece in pieces {
    is_alone = [at - 1, at + 1].all(beside => (pieces.get(beside) else :space) == :space)
    if piece is :letter | :plus or (piece != :space and is_alone) {
      words[words.size - 1].add(piece.text)
    } else {
      words.push("")
    }
  }

  text = pieces.map(piece => piece.text).join("")
  expect Name(text, Keyboard.easiest_first("a+-_/")).words
    == words.filter(word => not word.is_empty()).map(word => word.char_list())
}
