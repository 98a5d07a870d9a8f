// Counts the labels that are still free. This file is only for proofs.

import ./words { all_words, words_clash, count_begun, count_by_stems, is_spelled, word_of }

pub spec fn is_open(labels: Map<Text, Text>, word: [Char]) -> Bool {
  every _, label in labels { not words_clash(word_of(label), word) }
}

// How many words of this length clash with none of the labels.
pub spec fn room(labels: Map<Text, Text>, keys: [Char], length: Int) -> Int {
  all_words(keys, length).count(word => is_open(labels, word))
}

// Whether `after` is `before`, with this label given to one more control.
pub spec fn adds(before: Map<Text, Text>, after: Map<Text, Text>, id: Text, label: Text) -> Bool {
  not before.has(id)
    and after.get(id) == label
    and every other: Text { other == id or after.get(other) == before.get(other) }
}

pub proof fn open_after(
  before: Map<Text, Text>,
  after: Map<Text, Text>,
  id: Text,
  label: Text,
  word: [Char],
) {
  require adds(before, after, id, label)
  claim is_open(after, word) == (is_open(before, word) and not words_clash(word_of(label), word))
}

// A word is open if its beginning is.
pub proof fn open_from_start(labels: Map<Text, Text>, start: [Char], word: [Char]) {
  require is_open(labels, start), start.is_prefix_of(word)
  claim is_open(labels, word)
}

// A new label takes away the words that it begins.
pub proof fn room_after(
  before: Map<Text, Text>,
  after: Map<Text, Text>,
  id: Text,
  label: Text,
  keys: [Char],
  length: Int,
) {
  spec given = word_of(label)

  require adds(before, after, id, label), is_open(before, given), given.size <= length
  require keys.all_distinct(key => key), is_spelled(given, keys)

  claim room(after, keys, length)
    == room(before, keys, length) - keys.size.power(length - given.size)

  count_begun(keys, given, length)
  words = all_words(keys, length)
  prove every word in words {
    Int(is_open(before, word)) == Int(is_open(after, word)) + Int(given.is_prefix_of(word))
  } by {
    open_after(before, after, id, label, word)
    if given.is_prefix_of(word) { open_from_start(before, given, word) }
  }
}

// Past the labels that have been given, there's no more room unless there's some, and two keys.
pub proof fn no_more_room(labels: Map<Text, Text>, keys: [Char], length: Size, longer: Size) {
  require length <= longer, every _, label in labels { label.char_count() <= length }
  require room(labels, keys, length) == 0 or keys.size < 2
  claim room(labels, keys, longer) <= room(labels, keys, length)

  if length < longer {
    no_more_room(labels, keys, length, longer - 1)
    room_multiplies(labels, keys, longer - 1)
  }
}

pub proof fn room_multiplies(labels: Map<Text, Text>, keys: [Char], length: Size) {
  require every _, label in labels { label.char_count() <= length }
  claim room(labels, keys, length + 1) == keys.size * room(labels, keys, length)

  count_by_stems(
    all_words(keys, length),
    keys,
    word => is_open(labels, word),
    word => is_open(labels, word),
  )
}
