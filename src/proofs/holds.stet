// Counts the labels that are both free and permitted.

part of holds

spec fn is_index(index: Index, words: [List<Char>]) -> Bool {
  (every word, at in index.whole { at < words.size and words[at] == word })
    and (every start, at in index.beginnings { at < words.size and start.is_prefix_of(words[at]) })
    and every at, word in words {
      index.whole.get(word) is some(newest) and newest >= at and every size in 0..=word.size {
        index.beginnings.get(word[..size]) is some(latest) and latest >= at
      }
    }
}

// How many words of this length clash with none of the labels, and are permitted.
pub spec fn permitted_room(
  labels: Map<Text, Text>,
  held: [List<Char>],
  concessions: Int,
  keys: [Char],
  length: Int,
) -> Int {
  all_words(keys, length)
    .count(word => is_open(labels, word) and is_permitted(word, held, concessions))
}

// A word is permitted if its beginning is.
pub proof fn permitted_from_start(
  start: [Char],
  word: [Char],
  held: [List<Char>],
  concessions: Int,
) {
  require is_permitted(start, held, concessions), start.is_prefix_of(word)
  claim is_permitted(word, held, concessions)
}

// A new label that's permitted takes away the words that it begins.
pub proof fn permitted_room_after(
  before: Map<Text, Text>,
  after: Map<Text, Text>,
  id: Text,
  label: Text,
  held: [List<Char>],
  concessions: Int,
  keys: [Char],
  length: Int,
) {
  spec given = word_of(label)

  require adds(before, after, id, label), is_open(before, given), given.size <= length
  require is_permitted(given, held, concessions)
  require keys.all_distinct(key => key), is_spelled(given, keys)

  claim permitted_room(after, held, concessions, keys, length)
    == permitted_room(before, held, concessions, keys, length)
      - keys.size.power(length - given.size)

  count_begun(keys, given, length)
  words = all_words(keys, length)
  prove every word in words {
    Int(is_open(before, word) and is_permitted(word, held, concessions))
      == Int(is_open(after, word) and is_permitted(word, held, concessions))
        + Int(given.is_prefix_of(word))
  } by {
    open_after(before, after, id, label, word)
    if given.is_prefix_of(word) { open_from_start(before, given, word) }
  }
}

// It also takes away its stem, if that was still open and permitted.
pub proof fn stems_after(
  before: Map<Text, Text>,
  after: Map<Text, Text>,
  id: Text,
  label: Text,
  held: [List<Char>],
  concessions: Int,
  keys: [Char],
  length: Int,
) {
  spec given = word_of(label)

  require adds(before, after, id, label), length >= 0, given.size == length + 1
  require keys.all_distinct(key => key), is_spelled(given, keys)

  claim permitted_room(after, held, concessions, keys, length)
    == permitted_room(before, held, concessions, keys, length)
      - Int(is_open(before, given[..length]) and is_permitted(given[..length], held, concessions))

  stem = given[..length]
  words = all_words(keys, length)
  prove every word in words {
    is_open(after, word) == (is_open(before, word) and not stem.is_prefix_of(word))
      and stem.is_prefix_of(word) == (word == stem)
  }

  if is_open(before, stem) and is_permitted(stem, held, concessions) {
    count_begun(keys, stem, length)
    count_parts(
      words,
      word => is_open(before, word) and is_permitted(word, held, concessions),
      word => is_open(after, word) and is_permitted(word, held, concessions),
      word => stem.is_prefix_of(word),
    )
  }
}

// Of the free labels of a length, those that are permitted make up the permitted room.
pub proof fn count_permitted(
  free: [Text],
  labels: Map<Text, Text>,
  held: [List<Char>],
  keys: [Char],
  length: Int,
) {
  require words_of(free) == all_words(keys, length).filter(word => is_open(labels, word))
  claim every concessions: Int {
    free.count(label => is_permitted(word_of(label), held, concessions))
      == permitted_room(labels, held, concessions, keys, length)
  } by {
    count_by_words(free, held, concessions)
  }
}

proof fn count_by_words(free: [Text], held: [List<Char>], concessions: Int) {
  claim free.count(label => is_permitted(word_of(label), held, concessions))
    == words_of(free).count(word => is_permitted(word, held, concessions))
}

proof fn count_by_costs(free: [Text], costs: [Int], held: [List<Char>]) {
  require costs.size == free.size,
    every at, label in free {
      every concessions: Int {
        (costs[at] <= concessions) == is_permitted(word_of(label), held, concessions)
      }
    }

  claim every concessions: Int {
    costs.count(cost => cost <= concessions)
      == free.count(label => is_permitted(word_of(label), held, concessions))
  }

  if free.size > 0 {
    count_by_costs(free[..free.size - 1], costs[..free.size - 1], held)
  }
}

// In sorted order, an item is within a bound just if the items up to it all are.
proof fn count_sorted(sorted: [Int], at: Size, bound: Int) {
  require sorted.is_sorted(), at < sorted.size
  claim (sorted[at] <= bound) == (sorted.count(each => each <= bound) > at)
}
