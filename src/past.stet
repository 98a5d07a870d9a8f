// What the round so far leaves to an update.

import ./controls { Control }
import ./keyboard { Keyboard }
import ./labeling { includes, is_among, is_sound }
import ./supply { Length }

pub type Past {
  // The highest length limit that a call has needed.
  pub readonly limit: Length,
  // The labels of the controls that have gone, by id, in the order that they give way.
  pub readonly held: Map<Text, Text>,
  // The last of those, whose controls this update takes away.
  pub readonly recent: Map<Text, Text>,
}
  claim includes(@held, @recent)
  claim @recent.size <= @held.size
    and @held.values()[@held.size - @recent.size..] == @recent.values()

// A new round has the defaults. The `older` labels have been held since earlier updates.
pub fn Past.new(
  limit: Length = 2,
  take older: Map<Text, Text> = Map(),
  recent: Map<Text, Text> = Map(),
) -> Past {
  proved require every id, _ in recent { not older.has(id) }
  claim result.limit == limit and identical(result.recent, recent)
  claim every id: Text {
    result.held.get(id) == (recent.get(id) else (old older).get(id))
  }

  var held = older
  entries = recent.entry_list()
  for at, entry in entries {
    invariant held.values() == (old older).values() + recent.values()[..at]
    invariant every id: Text {
      held.get(id)
        == if entries[..at].any(done => done.key == id) {
          recent.get(id)
        } else {
          (old older).get(id)
        }
    }

    held[entry.key] = entry.value
  }

  Past { limit, held, recent }
}

// Whether these are the sound earlier labels of controls that aren't among `controls`.
pub spec fn can_hold(
  gone: Map<Text, Text>,
  controls: [Control],
  keyboard: Keyboard,
  earlier: Map<Text, Text>,
  limit: Int,
) -> Bool {
  opaque
  every id, label in gone {
    not is_among(id, controls) and is_sound(id, label, earlier, keyboard, limit)
  }
}
