// Says where a badge may lie as the user sees it, by controls and panes, with no mention of how a
// spot is found. Only claims use these terms.

import ./controls { Control, Side }
import ./geometry { Rect }
import ./panes { Pane }
import ./placement { Badge }
import ./reach { depth_of, is_chosen, is_exposed, is_showing, one_key_height }
import ./scene { Screen }

pub spec fn has_badge_size(spot: Rect, label: Str, screen: Screen) -> Bool {
  full_width = label.char_count() * screen.key_width + 2 * screen.badge_padding
  spot.width == min(full_width, screen.viewport.width) and spot.height == one_key_height(screen)
}

// Whether a badge with this label could lie here, wholly on `chosen` and along its top or left
// edge.
pub spec fn is_along_edge(spot: Rect, chosen: Rect, label: Str, screen: Screen) -> Bool {
  has_badge_size(spot, label, screen)
    and chosen.contains(spot)
    and (spot.y == chosen.y or spot.x == chosen.x)
}

// Whether this is the spot that a side asks for, for a badge with this label.
pub spec fn is_on_side(spot: Rect, side: Side?, chosen: Rect, label: Str, screen: Screen) -> Bool {
  edge = side else return false
  has_badge_size(spot, label, screen) and match edge {
    :left => spot.right() == chosen.x and spot.y == chosen.y
    :right => spot.x == chosen.right() and spot.y == chosen.y
    :above => spot.bottom() == chosen.y and spot.x == chosen.x
    :below => spot.y == chosen.bottom() and spot.x == chosen.x
  }
}

// Whether a badge is outside its control's pane, on a pane in front, or on what shows of a
// neighbor. A control that shows all around `chosen` is no neighbor, but just background.
pub spec fn is_in_doubt(
  badge: Rect,
  chosen: Rect,
  control: Control,
  controls: [Control],
  screen: Screen,
  panes: [Pane],
) -> Bool {
  opaque
  not is_exposed(badge, depth_of(control.pane, panes), screen, panes) or any other in controls {
    not is_showing(chosen, other, screen, panes) and any part: Rect {
      is_showing(part, other, screen, panes) and badge.overlaps(part)
    }
  }
}

// Whether a spot is neither in doubt, nor under a badge that's drawn `later`.
pub spec fn looks_free(
  spot: Rect,
  chosen: Rect,
  control: Control,
  later: [Badge],
  controls: [Control],
  screen: Screen,
  panes: [Pane],
) -> Bool {
  not is_in_doubt(spot, chosen, control, controls, screen, panes)
    and every other in later { not spot.overlaps(other.rect) }
}

// Whether a badge has the spot on its control's side, if that's free.
pub spec fn has_side_if_free(
  badge: Badge,
  chosen: Rect,
  control: Control,
  later: [Badge],
  controls: [Control],
  screen: Screen,
  panes: [Pane],
) -> Bool {
  opaque
  every asked: Rect {
    if is_on_side(asked, control.side, chosen, badge.label, screen)
        and looks_free(asked, chosen, control, later, controls, screen, panes) {
      badge.rect == asked and not badge.rect.overlaps(chosen)
    }
  }
}

// Whether a badge is in a free spot, if there's a clear place along its control's top or left edge.
pub spec fn is_free_if_clear(
  badge: Badge,
  chosen: Rect,
  control: Control,
  later: [Badge],
  controls: [Control],
  screen: Screen,
  panes: [Pane],
) -> Bool {
  opaque
  every choice: Rect {
    if is_along_edge(choice, chosen, badge.label, screen)
        and looks_free(choice, chosen, control, later, controls, screen, panes) {
      looks_free(badge.rect, chosen, control, later, controls, screen, panes)
    }
  }
}
