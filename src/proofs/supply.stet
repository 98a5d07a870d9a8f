// Lemmas that tie the labels which supply.stet lists to the words which room.stet counts.

part of supply

spec fn covers(labels: Map<Text, Text>, word: [Char]) -> Bool {
  any _, label in labels { word_of(label).is_prefix_of(word) }
}

spec fn uncovered(labels: Map<Text, Text>, words: [List<Char>]) -> List<List<Char>> {
  words.filter(word => not covers(labels, word))
}

proof fn drop_covered(roster: Roster, labels: [Text]) {
  require every label in labels { is_real(label) }
  claim words_of(labels.filter(label => not roster.is_covered(label)))
    == uncovered(roster.labels, words_of(labels))

  prove every label in labels {
    roster.is_covered(label) == covers(roster.labels, word_of(label))
  } by {
    covered_by_keys(roster, label)
  }
}

proof fn keep_free(roster: Roster, labels: [Text], keys: [Char], length: Int) {
  spec words = all_words(keys, length)
  spec free = labels.filter(label => roster.is_free(label))

  require length > 0, every key in keys { not roster.reserved_keys.has(key) }
  require every label in labels { is_real(label) }
  require words_of(labels) == uncovered(roster.labels, words)

  claim words_of(free) == words.filter(word => is_open(roster.labels, word))
  claim free.size == room(roster.labels, keys, length)

  prove every label in labels { words.has(word_of(label)) }
  prove every label in labels {
    roster.is_free(label) == is_open(roster.labels, word_of(label))
  } by {
    free_by_keys(roster, label)
  }

  filter_by_words(labels, label => roster.is_free(label), word => is_open(roster.labels, word))
  open_is_uncovered(roster.labels, words)
  prove free.size == words_of(free).size
  filter_size(words, word => is_open(roster.labels, word))
}

proof fn covered_by_keys(roster: Roster, label: Str) {
  require is_real(label)
  claim roster.is_covered(label) == covers(roster.labels, word_of(label))

  prove every _, other in roster.labels {
    label.starts_with(other) == word_of(other).is_prefix_of(word_of(label))
  }
}

pub proof fn free_by_keys(roster: Roster, label: Str) {
  require is_real(label),
    word_of(label).size > 0,
    every key in word_of(label) { not roster.reserved_keys.has(key) }
  claim roster.is_free(label) == is_open(roster.labels, word_of(label))
}

proof fn filter_by_words(
  labels: [Text],
  keeps: fn(Text) -> Bool,
  keeps_word: fn(List<Char>) -> Bool,
) {
  require every label in labels { keeps(label) == keeps_word(word_of(label)) }
  claim words_of(labels.filter(keeps)) == words_of(labels).filter(keeps_word)
}

proof fn open_is_uncovered(labels: Map<Text, Text>, words: [List<Char>]) {
  claim uncovered(labels, words).filter(word => is_open(labels, word))
    == words.filter(word => is_open(labels, word))
}

// Nothing is lost by dropping a covered stem early.
proof fn extend_uncovered(labels: Map<Text, Text>, stems: [List<Char>], keys: [Char]) {
  claim uncovered(labels, extended(uncovered(labels, stems), keys))
    == uncovered(labels, extended(stems, keys))

  if stems.last() is some(last) {
    rest = stems[..stems.size - 1]
    added = keys.map(key => last + [key])
    extend_uncovered(labels, rest, keys)
    prove uncovered(labels, extended(stems, keys))
      == uncovered(labels, extended(rest, keys)) + uncovered(labels, added)
    if covers(labels, last) {
      prove every word in added { covers(labels, word) }
      prove uncovered(labels, stems) == uncovered(labels, rest)
    }
  }
}

proof fn filter_size(words: [List<Char>], keeps: fn(List<Char>) -> Bool) {
  claim words.filter(keeps).size == words.count(keeps)
}
