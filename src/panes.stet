// The lists, menus and dialogs that a window's controls are in.

import ./controls { Control, Problem }
import ./geometry { Rect }

// Panes are listed from back to front.
pub data Pane {
  // No two panes may share an id, though a pane and a control may.
  id: Text,
  rect: Rect,
  // The id of a pane that's listed before this one.
  parent: Text? = none,
  // A modal pane blocks every control behind it, covered or not.
  is_modal: Bool = false,
}

// No two panes share an id, each parent is listed before its child, and each control's pane is
// listed.
pub spec fn has_valid_panes(controls: [Control], panes: [Pane]) -> Bool {
  (every at, pane in panes {
    not is_listed(pane.id, panes[..at])
      and if pane.parent is some(id) { is_listed(id, panes[..at]) }
  })
    and every control in controls {
      if control.pane is some(id) { is_listed(id, panes) }
    }
}

spec fn is_listed(id: Text, panes: [Pane]) -> Bool {
  any pane in panes { pane.id == id }
}

pub fn check_panes(controls: [Control], panes: [Pane]) fails Problem {
  claim succeeds == has_valid_panes(controls, panes)

  var seen = Set<Text>()
  for at, pane in panes {
    invariant every id: Text { seen.has(id) == is_listed(id, panes[..at]) }

    if seen.has(pane.id) { fail :duplicate_pane(pane.id) }
    if pane.parent is some(id) and not seen.has(id) { fail :unlisted_parent(id) }
    seen.add(pane.id)
  }

  for control in controls {
    if control.pane is some(id) and not seen.has(id) { fail :unlisted_pane(id) }
  }
}
