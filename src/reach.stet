// Says what shows and what's reachable, with no mention of how that's worked out. Only claims use
// these terms.

import ./controls { Control }
import ./geometry { Rect }
import ./panes { Pane }
import ./scene { Screen }

// A pane's place in the list, counting from 1 at the back. No pane at all is behind them, at 0.
pub spec fn depth_of(pane_id: Text?, panes: [Pane]) -> Int {
  claim 0 <= result <= panes.size

  id = pane_id else return 0
  at = panes.find_where(pane => pane.id == id) else return 0
  at + 1
}

// A pane's area is its rectangle, cut to its parent's area or else to the viewport.
pub spec fn area_at(depth: Int, screen: Screen, panes: [Pane]) -> Rect {
  decreases depth
  claim screen.viewport.contains(result)

  if not 1 <= depth <= panes.size { return screen.viewport }
  pane = panes[depth - 1]
  pane.rect.cut_to(area_at(depth_of(pane.parent, panes[..depth - 1]), screen, panes))
}

// Whether a rectangle is inside the area at this depth, and on no pane in front.
pub spec fn is_exposed(rect: Rect, depth: Int, screen: Screen, panes: [Pane]) -> Bool {
  area_at(depth, screen, panes).contains(rect) and every front in depth + 1..panes.size + 1 {
    not rect.overlaps(area_at(front, screen, panes))
  }
}

// Whether a rectangle is a part of the control, and all of it shows.
pub spec fn is_showing(part: Rect, control: Control, screen: Screen, panes: [Pane]) -> Bool {
  part.width > 0
    and part.height > 0
    and control.rect.contains(part)
    and is_exposed(part, depth_of(control.pane, panes), screen, panes)
}

// Whether a part of the control shows, and isn't a sliver either across or down.
pub spec fn qualifies(part: Rect, control: Control, screen: Screen, panes: [Pane]) -> Bool {
  is_showing(part, control, screen, panes)
    and not is_sliver(part.width, control.rect.width, one_key_width(screen))
    and not is_sliver(part.height, control.rect.height, one_key_height(screen))
}

pub spec fn is_sliver(shown: Int, whole: Int, badge: Int) -> Bool {
  2 * shown < whole and shown < badge
}

pub spec fn one_key_width(screen: Screen) -> Int {
  min(screen.key_width + 2 * screen.badge_padding, screen.viewport.width)
}

pub spec fn one_key_height(screen: Screen) -> Int {
  min(screen.badge_height, screen.viewport.height)
}

pub spec fn is_blocked(control: Control, panes: [Pane]) -> Bool {
  any at, pane in panes { pane.is_modal and at + 1 > depth_of(control.pane, panes) }
}

pub spec fn is_reachable(control: Control, screen: Screen, panes: [Pane]) -> Bool {
  opaque
  not control.is_disabled
    and not is_blocked(control, panes)
    and any part: Rect { qualifies(part, control, screen, panes) }
}

// Whether this is the rectangle that the control's badge is placed by.
pub spec fn is_chosen(part: Rect, control: Control, screen: Screen, panes: [Pane]) -> Bool {
  opaque
  qualifies(part, control, screen, panes) and every other: Rect {
    if qualifies(other, control, screen, panes) { not comes_before(other, part) }
  }
}

// The topmost comes first, then the leftmost, then the widest, and then the tallest.
pub spec fn comes_before(a: Rect, b: Rect) -> Bool {
  if a.y != b.y {
    a.y < b.y
  } else if a.x != b.x {
    a.x < b.x
  } else if a.width != b.width {
    a.width > b.width
  } else {
    a.height > b.height
  }
}
