// What the round so far leaves to an update.

import ./supply { Length }

// A new round has the defaults. Held labels are by id, and in the order that they give way.
pub data Past {
  // The highest length limit that a call has needed.
  limit: Length = 2,
  // The labels that have been held since earlier updates.
  older: Map<Text, Text> = Map(),
  // The labels of the controls that this update takes away.
  recent: Map<Text, Text> = Map(),
}

pub fn Past.held(self) -> Map<Text, Text> {
  var held = copy @older
  for id, label in @recent { held[id] = label }
  held
}
