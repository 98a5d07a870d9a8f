// Works out which labels are still free, and how long they have to be.
//
// New labels have two lengths, which are one key apart: usually one key and two. A short label is
// either handed out, or used as the *stem* of long ones.

import ./controls { Problem }
import ./roster { Roster }

// The number of keys in a long label.
pub type Length = Size where it >= 2

// Every label of this length that could be given now.
pub fn free_labels(roster: Roster, keys: [Char], length: Int) -> List<Text> {
  var labels: List<Text> = [""]
  for _ in 0..length {
    labels = labels.flat_map(stem => keys.map(key => "{stem}{key}"))
    labels.retain(label => not roster.is_covered(label))
  }

  labels.filter(label => roster.is_free(label))
}

// The length of a long label. It's 2, unless `count` more labels can't be that short.
pub fn long_length(roster: Roster, keys: [Char], count: Int) -> Length fails Problem {
  longest_given = roster.labels.values().map(label => label.char_count()).max() else 0
  var length = 2
  loop {
    room = free_labels(roster, keys, length).size
    if room >= count { return length }

    // Past the labels that have been given, one more key just multiplies the room by `keys.size`.
    if length >= longest_given and (room == 0 or keys.size < 2) { fail :too_few_keys }
    length += 1
  }
}

// How many of `count` controls can have a short label, and still leave long ones for the rest.
pub fn short_count(count: Size, short_room: Size, long_room: Size, key_count: Size) -> Size {
  require count <= long_room

  most = min(count, short_room)
  if key_count < 2 { return most }

  // A short label serves one control, and takes away `key_count` long ones.
  min(most, (long_room - count) / (key_count - 1))
}
