// Why the dealer never runs out: its piles keep every word that it admits, and each label that it
// deals takes exactly one from the short or the long labels that are left.

part of dealer

spec fn pile(piles: Piles, length: Int) -> List<Text> { piles.get((length, none)) else [] }

spec fn Dealer.room(self, labels: Map<Text, Text>, length: Int) -> Int {
  permitted_room(labels, @holds.words, @holds.concessions, @keyboard.usable_keys(), length)
}

// Whether a word counts in that room.
spec fn Dealer.counts(self, labels: Map<Text, Text>, word: [Char]) -> Bool {
  is_open(labels, word) and is_permitted(word, @holds.words, @holds.concessions)
}

spec fn Dealer.has_open_stem(self, labels: Map<Text, Text>, word: [Char]) -> Bool {
  word.size == @limit and @counts(labels, word[..@limit - 1])
}

spec fn Dealer.admits(self, labels: Map<Text, Text>, word: [Char]) -> Bool {
  @counts(labels, word) and (@leftover_stems > 0 or not @has_open_stem(labels, word))
}

spec fn Dealer.can_deal(self, labels: Map<Text, Text>, label: Str, length: Int) -> Bool {
  label.char_count() == length and @keyboard.spells(label) and @admits(labels, word_of(label))
}

spec fn Dealer.has_all(self, labels: Map<Text, Text>, length: Int) -> Bool {
  every word in all_words(@keyboard.usable_keys(), length) {
    if @admits(labels, word) {
      any label in pile(@piles, length) { word_of(label) == word }
    }
  }
}

// Whether `piles` still has each of this dealer's labels that could be dealt, apart from `picked`.
spec fn Dealer.loses_only(self, piles: Piles, labels: Map<Text, Text>, picked: Text?) -> Bool {
  every length: Int {
    every label in pile(@piles, length) {
      pile(piles, length).has(label) or picked == label or not @can_deal(labels, label, length)
    }
  }
}

proof fn files_open_words(
  piles: Piles,
  free: [Text],
  holds: Holds,
  labels: Map<Text, Text>,
  keys: [Char],
  length: Size,
) {
  require words_of(free) == all_words(keys, length).filter(word => is_open(labels, word))
  require every label in free {
    is_real(label)
      and if is_permitted(word_of(label), holds.words, holds.concessions) {
        pile(piles, label.char_count()).has(label)
      }
  }

  claim every word in all_words(keys, length) {
    if is_open(labels, word) and is_permitted(word, holds.words, holds.concessions) {
      any label in pile(piles, length) { word_of(label) == word }
    }
  }
}

proof fn stem_is_free(roster: Roster, label: Str, stem: Str) {
  require is_real(label), label.starts_with(stem), stem.char_count() > 0
  require every key in word_of(label) { not roster.reserved_keys.has(key) }
  claim roster.is_free(stem) == is_open(roster.labels, word_of(label)[..stem.char_count()])
  claim word_of(stem) == word_of(label)[..stem.char_count()]
}

proof fn nothing_left(dealer: Dealer, labels: Map<Text, Text>, length: Size) {
  require dealer.limit - 1 <= length <= dealer.limit, dealer.has_all(labels, length)
  require every label in pile(dealer.piles, length) { not dealer.can_deal(labels, label, length) }
  claim if length < dealer.limit { dealer.shorts_left(labels) <= 0 }
  claim if length == dealer.limit and dealer.shorts_left(labels) >= 0 {
    dealer.longs_left(labels) <= 0
  }

  keys = dealer.keyboard.usable_keys()
  prove every word in all_words(keys, length) { not dealer.admits(labels, word) }
  if length == dealer.limit and dealer.leftover_stems == 0 {
    (held, concessions) = (dealer.holds.words, dealer.holds.concessions)
    count_by_stems(
      all_words(keys, length - 1),
      keys,
      word => is_open(labels, word) and is_permitted(word, held, concessions),
      word => is_open(labels, word) and is_permitted(word, held, concessions),
    )
  } else {
    prove dealer.room(labels, length) == 0
  }
}

// Whether `next` is the dealer after it has dealt `label`, leaving aside its piles.
spec fn Dealer.deals(self, next: Dealer, labels: Map<Text, Text>, label: Text) -> Bool {
  @limit - 1 <= label.char_count() <= @limit
    and @can_deal(labels, label, label.char_count())
    and identical(next.keyboard, @keyboard)
    and next.limit == @limit
    and identical(next.holds, @holds)
    and next.leftover_stems == @leftover_stems - Int(@has_open_stem(labels, word_of(label)))
}

proof fn counts_after(
  dealer: Dealer,
  next: Dealer,
  before: Map<Text, Text>,
  after: Map<Text, Text>,
  id: Text,
  label: Text,
) {
  require dealer.deals(next, before, label), adds(before, after, id, label)
  claim next.shorts_left(after)
    == dealer.shorts_left(before) - Int(label.char_count() < dealer.limit)
  claim next.longs_left(after)
    == dealer.longs_left(before) - Int(label.char_count() == dealer.limit)

  keys = dealer.keyboard.usable_keys()
  (held, concessions) = (dealer.holds.words, dealer.holds.concessions)
  permitted_room_after(before, after, id, label, held, concessions, keys, dealer.limit)
  if label.char_count() < dealer.limit {
    permitted_room_after(before, after, id, label, held, concessions, keys, dealer.limit - 1)
  } else {
    stems_after(before, after, id, label, held, concessions, keys, dealer.limit - 1)
  }
}

// A word that's admitted now was admitted before, so it wasn't thrown away.
proof fn stocked_after(
  dealer: Dealer,
  next: Dealer,
  before: Map<Text, Text>,
  after: Map<Text, Text>,
  id: Text,
  label: Text,
  length: Size,
) {
  require dealer.deals(next, before, label), adds(before, after, id, label)
  require dealer.has_all(before, length), dealer.loses_only(next.piles, before, label)
  claim next.has_all(after, length)

  prove every word in all_words(dealer.keyboard.usable_keys(), length) {
    if next.admits(after, word) { dealer.admits(before, word) and word != word_of(label) }
  } by {
    // With no stems left over, a stem only closes by being dealt, which takes its words too.
    if word.size == dealer.limit {
      open_after(before, after, id, label, word[..dealer.limit - 1])
    }
  }
}
