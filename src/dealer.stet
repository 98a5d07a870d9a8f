// Gives out new labels. Any label that it gives leaves enough for the controls that are still
// waiting.

import ./holds {
  Holds, count_permitted, is_permitted, permitted_room, permitted_room_after, stems_after,
}
import ./keyboard { Keyboard }
import ./mnemonics { Name }
import ./room { adds, is_open, open_after, room }
import ./roster { Roster }
import ./supply { Length, free_by_keys, free_labels, short_count }
import ./words { all_words, count_by_stems, is_real, word_of, words_of }

part proofs/dealer

// Where a label comes from, with the most memorable first. Every control tries one cue before any
// tries the next, so that no control loses its initial to one that could have had any key.
pub type Cue = opening | later_word | later_letter | ends_with_initial | easiest

pub type Dealer {
  pub readonly keyboard: Keyboard,
  // A long label has this many keys, and a short one has one fewer.
  pub readonly limit: Length,
  // This many controls get a short label.
  pub readonly shorts: Size,
  // Which labels may be dealt, given those that are held.
  pub readonly holds: Holds,
  // How many more free short labels may become stems. The rest are needed as they are.
  leftover_stems: Size,
  // The labels that haven't been tried.
  piles: Piles,
}

// Labels are filed by their length, and again by their length and last key, with the easiest last.
type Piles = Map<(Int, Char?), List<Text>>

// Whether the piles have every label that may be dealt.
pub spec fn Dealer.is_stocked(self, roster: Roster) -> Bool {
  identical(roster.reserved_keys, @keyboard.reserved_keys)
    and @has_all(roster.labels, @limit - 1)
    and @has_all(roster.labels, @limit)
}

// How many more short labels can be dealt.
pub spec fn Dealer.shorts_left(self, labels: Map<Text, Text>) -> Int {
  @room(labels, @limit - 1) - @leftover_stems
}

// How many more long labels can be dealt, as well as all of those short ones.
pub spec fn Dealer.longs_left(self, labels: Map<Text, Text>) -> Int {
  @room(labels, @limit) - @keyboard.usable_keys().size * @shorts_left(labels)
}

pub fn Dealer.new(
  roster: Roster,
  keyboard: Keyboard,
  held: [Text],
  limit: Length,
  count: Size,
) -> Dealer {
  proved require identical(roster.reserved_keys, keyboard.reserved_keys)
  proved require room(roster.labels, keyboard.usable_keys(), limit) >= count
  claim identical(result.keyboard, keyboard) and result.limit == limit and result.shorts <= count
  claim result.is_stocked(roster)
  claim result.shorts_left(roster.labels) == result.shorts
  claim result.longs_left(roster.labels) >= count - result.shorts
  claim result.holds.words == words_of(held)
  claim every concessions: Size {
    if permitted_room(roster.labels, words_of(held), concessions, keyboard.usable_keys(), limit)
        >= count {
      result.holds.concessions <= concessions
    }
  }

  keys = keyboard.usable_keys()
  free_shorts = free_labels(roster, keys, limit - 1)
  free_longs = free_labels(roster, keys, limit)
  holds = Holds(held, free_longs, count)
  short_labels = holds.permitted(free_shorts)
  long_labels = holds.permitted(free_longs)
  proof count_permitted(free_shorts, roster.labels, holds.words, keys, limit - 1)
  proof count_permitted(free_longs, roster.labels, holds.words, keys, limit)
  shorts = short_count(count, short_labels.size, long_labels.size, keys.size)
  leftover_stems = short_labels.size - shorts
  piles = file(keyboard.by_comfort(short_labels) + keyboard.by_comfort(long_labels))
  proof files_open_words(piles, free_shorts, holds, roster.labels, keys, limit - 1)
  proof files_open_words(piles, free_longs, holds, roster.labels, keys, limit)
  Dealer { keyboard, limit, shorts, holds, leftover_stems, piles }
}

fn file(labels: [Text]) -> Piles {
  claim every label in labels { pile(result, label.char_count()).has(label) }

  var piles = Piles()
  for at, label in reverse labels {
    invariant every filed in labels[at..] { pile(piles, filed.char_count()).has(filed) }

    piles.get_or_insert((label.char_count(), none), []).push(label)
    piles.get_or_insert((label.char_count(), label.char_list().last()), []).push(label)
  }

  piles
}

// Gives a control a label of this length, if the cue suggests one that's free. The last cue always
// does, while there are any left.
pub fn Dealer.deal(edit self, edit roster: Roster, id: Str, name: Name, cue: Cue, length: Size) {
  spec shorts_left = (old self).shorts_left(old roster.labels)
  spec longs_left = (old self).longs_left(old roster.labels)
  proved require @is_stocked(roster), not roster.labels.has(id), @limit - 1 <= length <= @limit
  claim identical(@keyboard, old @keyboard) and @limit == old @limit and @is_stocked(roster)
  claim identical(@holds, old @holds)
  claim if roster.labels.get(id) is some(label) {
    adds(old roster.labels, roster.labels, id, label)
      and label.char_count() == length
      and @keyboard.spells(label)
      and is_permitted(word_of(label), @holds.words, @holds.concessions)
  } else {
    identical(roster, old roster)
  }

  claim @shorts_left(roster.labels) == shorts_left - Int(roster.labels.has(id) and length < @limit)
  claim @longs_left(roster.labels) == longs_left - Int(roster.labels.has(id) and length == @limit)
  claim if cue == :easiest and length < @limit and shorts_left > 0 { roster.labels.has(id) }
  claim if cue == :easiest and shorts_left >= 0 and longs_left > 0 and length == @limit {
    roster.labels.has(id)
  }

  label = @pick(roster, name, cue, length) else {
    proof if cue == :easiest { nothing_left(old self, roster.labels, length) }
    return
  }

  if @opens_stem(roster, label) { @leftover_stems -= 1 }

  // The label is free, so the roster can't refuse it.
  proof free_by_keys(roster, label)
  _ = roster.give(id, label)
  proof counts_after(old self, self, old roster.labels, roster.labels, id, label)
  proof stocked_after(old self, self, old roster.labels, roster.labels, id, label, @limit - 1)
  proof stocked_after(old self, self, old roster.labels, roster.labels, id, label, @limit)
}

fn Dealer.pick(edit self, roster: Roster, name: Name, cue: Cue, length: Size) -> Text? {
  proved require length > 0, identical(roster.reserved_keys, @keyboard.reserved_keys)
  claim identical(self, Dealer { ..old self, piles: @piles })
  claim (old self).loses_only(@piles, roster.labels, result)
  claim if result is some(picked) { (old self).can_deal(roster.labels, picked, length) }
  claim if result is none and cue == :easiest {
    every label in pile(old @piles, length) {
      not (old self).can_deal(roster.labels, label, length)
    }
  }

  match cue {
    :opening => @first_allowed(roster, name.openings(length), length)
    :later_word => @first_allowed(roster, name.later_words(length), length)
    :later_letter => @first_allowed(roster, name.later_letters(length, @keyboard), length)
    :ends_with_initial => @draw(roster, length, try name.initial())
    :easiest => @draw(roster, length, none)
  }
}

fn Dealer.first_allowed(self, roster: Roster, labels: [Text], length: Size) -> Text? {
  proved require length > 0, identical(roster.reserved_keys, @keyboard.reserved_keys)
  claim if result is some(first) { @can_deal(roster.labels, first, length) }

  labels.first_where(label => @allows(roster, label, length))
}

// A label that isn't allowed now never will be, so those are thrown away.
fn Dealer.draw(edit self, roster: Roster, length: Size, last_key: Char?) -> Text? {
  proved require length > 0, identical(roster.reserved_keys, @keyboard.reserved_keys)
  claim identical(self, Dealer { ..old self, piles: @piles })
  claim (old self).loses_only(@piles, roster.labels, result)
  claim if result is some(drawn) { (old self).can_deal(roster.labels, drawn, length) }
  claim if result is none and last_key is none { pile(@piles, length).is_empty() }

  loop {
    decreases @piles.get((length, last_key))?.size else 0
    invariant identical(self, Dealer { ..old self, piles: @piles })
    invariant (old self).loses_only(@piles, roster.labels, none)

    label = try (try @piles.get((length, last_key))).pop()
    if @allows(roster, label, length) { return label }
  }
}

fn Dealer.allows(self, roster: Roster, label: Str, length: Size) -> Bool {
  proved require length > 0, identical(roster.reserved_keys, @keyboard.reserved_keys)
  claim result == @can_deal(roster.labels, label, length) by {
    if label.char_count() == length and @keyboard.spells(label) { free_by_keys(roster, label) }
  }

  label.char_count() == length
    and @keyboard.can_type(label)
    and @is_available(roster, label)
    and (@leftover_stems > 0 or not @opens_stem(roster, label))
}

// Whether this long label's stem could still be dealt as a short one.
fn Dealer.opens_stem(self, roster: Roster, label: Str) -> Bool {
  proved require @keyboard.spells(label), identical(roster.reserved_keys, @keyboard.reserved_keys)
  claim result == @has_open_stem(roster.labels, word_of(label)) by {
    if label.char_count() == @limit { stem_is_free(roster, label, label.first_chars(@limit - 1)) }
  }

  label.char_count() == @limit and @is_available(roster, label.first_chars(@limit - 1))
}

fn Dealer.is_available(self, roster: Roster, label: Str) -> Bool {
  roster.is_free(label) and @holds.permits(label)
}
