// Works out which labels are still free, and how long they have to be.
//
// New labels have two lengths, which are one key apart: usually one key and two. A short label is
// either handed out, or used as the *stem* of long ones.

import ./controls { Problem }
import ./room { is_open, no_more_room, room, room_multiplies }
import ./roster { Roster }
import ./words { all_words, extended, is_real, is_spelled, word_of, words_of }

part proofs/supply

// A length limit, which is the number of keys in a long label.
pub type Length = Size where it >= 2

// Every label of this length that could be given now.
pub fn free_labels(roster: Roster, keys: [Char], length: Int) -> List<Text> {
  proved require length > 0, every key in keys { not roster.reserved_keys.has(key) }
  claim words_of(result) == all_words(keys, length).filter(word => is_open(roster.labels, word))
  claim every label in result { is_spelled(word_of(label), keys) }
  claim result.size == room(roster.labels, keys, length)

  var labels: List<Text> = [""]
  for done in 0..length {
    invariant words_of(labels) == uncovered(roster.labels, all_words(keys, done))

    labels = extend(labels, keys)
    proof extend_uncovered(roster.labels, all_words(keys, done), keys)
    proof drop_covered(roster, labels)
    labels.retain(label => not roster.is_covered(label))
  }

  proof keep_free(roster, labels, keys, length)
  labels.filter(label => roster.is_free(label))
}

// Each stem, followed by each key.
fn extend(stems: [Text], keys: [Char]) -> List<Text> {
  claim words_of(result) == extended(words_of(stems), keys)

  var labels = List<Text>()
  for stem in stems {
    spec before = words_of(labels)
    for at, key in keys {
      invariant words_of(labels) == before + keys[..at].map(each => word_of(stem) + [each])

      labels.push("{stem}{key}")
    }
  }

  labels
}

// The length limit is `least`, unless `count` more labels can't be that short.
pub fn lowest_limit(roster: Roster, keys: [Char], count: Int, least: Length) -> Length
    fails Problem {
  proved require every key in keys { not roster.reserved_keys.has(key) }
  claim if succeeds {
    result >= least and room(roster.labels, keys, result) >= count
  }

  claim if succeeds and result > least { room(roster.labels, keys, result - 1) < count }
  claim if fails {
    every length: Length { length < least or room(roster.labels, keys, length) < count }
  }

  longest_given = roster.labels.values().map(label => label.char_count()).max() else 0
  var length: Int = least
  loop {
    decreases (max(longest_given - length, 0), max(count - room(roster.labels, keys, length), 0))
    invariant length >= least
      and every shorter in least..length { room(roster.labels, keys, shorter) < count }

    free = free_labels(roster, keys, length).size
    if free >= count { return length }

    // Past the labels that have been given, one more key just multiplies the room by `keys.size`.
    if length >= longest_given and (free == 0 or keys.size < 2) {
      prove every longer: Length {
        if longer >= length { room(roster.labels, keys, longer) < count }
      } by {
        no_more_room(roster.labels, keys, length, longer)
      }

      fail :too_few_keys
    }

    proof if length >= longest_given { room_multiplies(roster.labels, keys, length) }
    length += 1
  }
}

// How many of `count` controls can have a short label, and still leave long ones for the rest.
pub fn short_count(count: Size, short_room: Size, long_room: Size, key_count: Size) -> Size {
  require count <= long_room
  claim result <= min(count, short_room) and long_room - key_count * result >= count - result

  most = min(count, short_room)
  if key_count < 2 { return most }

  // A short label serves one control, and takes away `key_count` long ones.
  min(most, (long_room - count) / (key_count - 1))
}
