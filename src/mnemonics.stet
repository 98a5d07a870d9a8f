// Suggests labels that a control's name would bring to mind.

import text_search
import unicode
import ./keyboard { Keyboard }

// A name's words. A letter that a key stands for is written as that key.
pub type Name { words: List<List<Char>> }
  claim every word in @words { not word.is_empty() }

pub fn Name.new(text: Str, keyboard: Keyboard) -> Name {
  composed = unicode.nfc(text)
  words = unicode
    .split_where(composed, c => c.is_space())
    .flat_map(part => split_at_signs(part))
    .map(word => word.char_list().filter_map(c => spelling(c, keyboard)))
  Name { words: words.filter(word => not word.is_empty()) }
}

// A sign that stands alone, as in "Zoom -", joins no words, so it's a word itself.
fn split_at_signs(part: Str) -> List<Str> {
  if part.char_count() == 1 { return [part] }
  unicode.split_where(part, c => c is '-' | '_' | '/')
}

// The key that stands for a character, whatever its case and accents. A letter that has no key
// stays as it is, so that the next one isn't taken for an initial. Other characters are dropped.
fn spelling(c: Char, keyboard: Keyboard) -> Char? {
  var forms: List<Char> = [unicode.lower_char(c), c, unicode.upper_char(c)]
  if text_search.fold("{c}").char_list().first() is some(plain) {
    forms.extend([plain, unicode.upper_char(plain)])
  }

  if forms.first_where(form => keyboard.is_usable(form)) is some(key) { return key }
  if unicode.is_letter(c) or unicode.is_digit(c) { c } else { none }
}

pub fn Name.initial(self) -> Char? { (try @words.first())[0] }

// For "Open File", these are "of" and "op". Like the other suggestions, they may be too short.
pub fn Name.openings(self, length: Size) -> List<Text> {
  [spell(@words.map(word => word[0]).first_items(length)), spell(@letters().first_items(length))]
}

// For "Open File", this is "fi".
pub fn Name.later_words(self, length: Size) -> List<Text> {
  if @words.is_empty() { return [] }
  @words[1..].map(word => spell(word.first_items(length)))
}

// For "Open File", these are "of", "ol", "oe" and so on, with the easiest first.
pub fn Name.later_letters(self, length: Size, keyboard: Keyboard) -> List<Text> {
  letters = @letters()
  if not 1 <= length <= letters.size { return [] }
  start = spell(letters[..length - 1])
  endings = Set.of(letters[length - 1..]).keys().filter(key => keyboard.is_usable(key))
  keyboard.by_comfort(endings.map(key => "{key}")).map(ending => start + ending)
}

fn Name.letters(self) -> List<Char> { @words.flat_map(word => copy word) }

fn spell(keys: [Char]) -> Text { keys.map(key => "{key}").join("") }
