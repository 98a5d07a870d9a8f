// Picks new labels. Any label that it picks leaves enough for the controls that are still waiting.

import ./keyboard { Keyboard }
import ./mnemonics { Name }
import ./roster { Roster }
import ./supply { Length, free_labels, short_count }

// Where a label comes from, with the most memorable first. Every control tries one cue before any
// tries the next, so that no control loses its initial to one that could have had any key.
pub type Cue = opening | later_word | later_letter | ends_with_initial | easiest

pub type Dealer {
  pub readonly keyboard: Keyboard,
  pub readonly long: Length,
  // This many controls get a short label.
  pub readonly shorts: Size,
  // How many more free short labels may become stems. The rest are needed as they are.
  spare_stems: Size,
  // The labels that haven't been tried, with the easiest last. They're filed by their length, and
  // again by their length and last key.
  piles: Map<(Int, Char?), List<Text>>,
}

// There has to be room for `count` long labels.
pub fn Dealer.new(roster: Roster, keyboard: Keyboard, long: Length, count: Size) -> Dealer {
  proved require identical(roster.reserved_keys, keyboard.reserved_keys)

  keys = keyboard.usable_keys()
  short_labels = free_labels(roster, keys, long - 1)
  long_labels = free_labels(roster, keys, long)
  shorts = short_count(count, short_labels.size, long_labels.size, keys.size)
  spare_stems = short_labels.size - shorts

  var piles = Map<(Int, Char?), List<Text>>()
  for label in reverse keyboard.by_comfort(short_labels) + keyboard.by_comfort(long_labels) {
    piles.get_or_insert((label.char_count(), none), []).push(label)
    piles.get_or_insert((label.char_count(), label.char_list().last()), []).push(label)
  }

  Dealer { keyboard, long, shorts, spare_stems, piles }
}

// Picks a free label, which the caller has to give out before it picks another.
pub fn Dealer.pick(edit self, roster: Roster, name: Name, cue: Cue, length: Size) -> Text? {
  claim if result is some(picked) { picked.char_count() == length and @keyboard.spells(picked) }
  claim identical(@keyboard, old @keyboard)

  label = try match cue {
    :opening => @first_allowed(roster, name.openings(length), length)
    :later_word => @first_allowed(roster, name.later_words(length), length)
    :later_letter => @first_allowed(roster, name.later_letters(length, @keyboard), length)
    :ends_with_initial => @draw(roster, length, try name.initial())
    :easiest => @draw(roster, length, none)
  }

  if @opens_stem(roster, label) { @spare_stems -= 1 }
  label
}

fn Dealer.first_allowed(self, roster: Roster, labels: [Text], length: Size) -> Text? {
  labels.first_where(label => @allows(roster, label, length))
}

// A label that isn't allowed now never will be, so those are thrown away.
fn Dealer.draw(edit self, roster: Roster, length: Size, last_key: Char?) -> Text? {
  claim if result is some(drawn) { drawn.char_count() == length and @keyboard.spells(drawn) }
  claim identical(@keyboard, old @keyboard)

  loop {
    label = try (try @piles.get((length, last_key))).pop()
    if @allows(roster, label, length) { return label }
  }
}

fn Dealer.allows(self, roster: Roster, label: Str, length: Size) -> Bool {
  label.char_count() == length
    and @keyboard.can_type(label)
    and roster.is_free(label)
    and (@spare_stems > 0 or not @opens_stem(roster, label))
}

// Whether this is the first long label with its stem.
fn Dealer.opens_stem(self, roster: Roster, label: Str) -> Bool {
  label.char_count() == @long and roster.is_free(label.first_chars(@long - 1))
}
