// Lets proofs treat a label as its list of keys, which is called its *word*, and not as bytes.

// Whether code could hold this text. A proof's own texts can be any size.
pub spec fn is_real(label: Str) -> Bool { label.size <= Size.max_items() }

pub spec fn word_of(label: Str) -> List<Char> {
  if is_real(label) { label.chars.remaining() } else { [] }
}

pub spec fn words_of(labels: [Text]) -> List<List<Char>> { labels.map(label => word_of(label)) }

pub proof fn begins_by_keys(start: Str, label: Str) {
  require is_real(start), is_real(label)
  claim label.starts_with(start) == word_of(start).is_prefix_of(word_of(label))
}

pub proof fn equal_by_keys(a: Str, b: Str) {
  require is_real(a), is_real(b)
  claim (a == b) == (word_of(a) == word_of(b))
}

// Whether one word equals or begins the other.
pub spec fn words_clash(a: [Char], b: [Char]) -> Bool { a.is_prefix_of(b) or b.is_prefix_of(a) }

pub spec fn is_spelled(word: [Char], keys: [Char]) -> Bool {
  every key in word { keys.has(key) }
}

// Every word of this length that the keys can make.
pub spec fn all_words(keys: [Char], length: Int) -> List<List<Char>> {
  claim every word in result { word.size == max(length, 0) and is_spelled(word, keys) }

  if length <= 0 { [[]] } else { extended(all_words(keys, length - 1), keys) }
}

// Each stem, followed by each key.
pub spec fn extended(stems: [List<Char>], keys: [Char]) -> List<List<Char>> {
  claim every word in result {
    word.size > 0 and stems.has(word[..word.size - 1]) and keys.has(word[word.size - 1])
  }

  last = stems.last() else return []
  extended(stems[..stems.size - 1], keys) + keys.map(key => last + [key])
}

proof fn extended_has(stems: [List<Char>], keys: [Char], stem: [Char], key: Char) {
  require stems.has(stem), keys.has(key)
  claim extended(stems, keys).has(stem + [key])

  if stems[stems.size - 1] != stem { extended_has(stems[..stems.size - 1], keys, stem, key) }
}

pub proof fn all_words_has(keys: [Char], word: [Char]) {
  require is_spelled(word, keys)
  claim all_words(keys, word.size).has(word)

  if word.last() is some(key) {
    stem = word[..word.size - 1]
    all_words_has(keys, stem)
    extended_has(all_words(keys, stem.size), keys, stem, key)
  }
}

proof fn extended_differ(stems: [List<Char>], keys: [Char]) {
  require stems.all_distinct(stem => stem), keys.all_distinct(key => key)
  claim extended(stems, keys).all_distinct(word => word)

  if stems.last() is some(last) {
    rest = stems[..stems.size - 1]
    extended_differ(rest, keys)
  }
}

proof fn all_words_differ(keys: [Char], length: Int) {
  require keys.all_distinct(key => key)
  claim all_words(keys, length).all_distinct(word => word)

  if length > 0 {
    all_words_differ(keys, length - 1)
    extended_differ(all_words(keys, length - 1), keys)
  }
}

// If a word passes just when its stem does, each stem that passes counts once for each key.
pub proof fn count_by_stems(
  stems: [List<Char>],
  keys: [Char],
  passes: fn(List<Char>) -> Bool,
  stem_passes: fn(List<Char>) -> Bool,
) {
  require every word in extended(stems, keys) { passes(word) == stem_passes(word[..word.size - 1]) }
  claim extended(stems, keys).count(passes) == keys.size * stems.count(stem_passes)

  if stems.last() is some(last) {
    rest = stems[..stems.size - 1]
    added = keys.map(key => last + [key])
    count_by_stems(rest, keys, passes, stem_passes)
    prove every word in added {
      word[..word.size - 1] == last and passes(word) == stem_passes(last)
    }
  }
}

// How many words of this length begin with `start`.
pub proof fn count_begun(keys: [Char], start: [Char], length: Int) {
  require keys.all_distinct(key => key), is_spelled(start, keys), start.size <= length
  claim all_words(keys, length).count(word => start.is_prefix_of(word))
    == keys.size.power(length - start.size)

  words = all_words(keys, length)
  if length == start.size {
    all_words_has(keys, start)
    all_words_differ(keys, length)
    count_same(words, word => start.is_prefix_of(word), word => word == start)
  } else {
    count_begun(keys, start, length - 1)
    count_by_stems(
      all_words(keys, length - 1),
      keys,
      word => start.is_prefix_of(word),
      word => start.is_prefix_of(word),
    )
  }
}

// Each label of this length is one of the words.
pub proof fn count_listed(labels: [Text], keys: [Char], length: Size) {
  require keys.all_distinct(key => key), labels.all_distinct(label => label)
  require every label in labels { is_real(label) and is_spelled(word_of(label), keys) }
  claim all_words(keys, length).count(word => words_of(labels).has(word))
    == labels.count(label => label.char_count() == length)

  last = labels.last() else return
  rest = labels[..labels.size - 1]
  words = all_words(keys, length)
  count_listed(rest, keys, length)
  prove labels == rest + [last]
  prove words_of(labels) == words_of(rest) + [word_of(last)]
  prove every label in rest { word_of(label) != word_of(last) } by { equal_by_keys(label, last) }
  all_words_has(keys, word_of(last))
  all_words_differ(keys, length)
  prove words.count(word => word == word_of(last)) == Int(last.char_count() == length)
  count_parts(
    words,
    word => words_of(labels).has(word),
    word => words_of(rest).has(word),
    word => word == word_of(last),
  )
}

pub proof fn count_parts(
  words: [List<Char>],
  whole: fn(List<Char>) -> Bool,
  first: fn(List<Char>) -> Bool,
  second: fn(List<Char>) -> Bool,
) {
  require every word in words { Int(whole(word)) == Int(first(word)) + Int(second(word)) }
  claim words.count(whole) == words.count(first) + words.count(second)
}
