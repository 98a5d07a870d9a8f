// Works out what shows of each control, and which controls the user can reach.

import ./controls { Control }
import ./covers { first_opening, is_opening, without }
import ./geometry { Extent, Rect }
import ./panes { Pane }
import ./reach { area_at, depth_of, is_blocked, is_chosen, is_exposed, is_reachable, qualifies }

pub data Screen {
  // The area that the user can see.
  viewport: Rect,
  // A badge is `key_width` wide for each key in its label, with `badge_padding` on either side.
  key_width: Extent,
  badge_height: Extent,
  badge_padding: Extent = 0,
} where key_width > 0 and badge_height > 0

// A terminal's screen, where each key takes one cell.
pub fn Screen.of_cells(columns: Extent, rows: Extent) -> Screen {
  Screen {
    viewport: Rect { x: 0, y: 0, width: columns, height: rows },
    key_width: 1,
    badge_height: 1,
  }
}

// A badge is cut to the viewport's size if it couldn't fit there.
internal fn Screen.badge_size(self, key_count: Size) -> (Extent, Extent) {
  full_width = i128(key_count) * @key_width + 2 * @badge_padding
  (Int(min(full_width, @viewport.width)), min(@badge_height, @viewport.height))
}

// The least that a control has to show, across and down, to be more than a sliver. A sliver's badge
// would lie mostly on the next row or column.
fn Screen.least_size(self, whole: Rect) -> (Extent, Extent) {
  (width, height) = @badge_size(1)
  (min(whole.width.ceil_div(2), width), min(whole.height.ceil_div(2), height))
}

// A screen with its panes. It has a *layer* for each pane, from 1 at the back, and layer 0 is for
// the controls that are in no pane.
pub type Scene {
  pub readonly screen: Screen,
  pub readonly panes: List<Pane>,
  // Each layer's area, which may be empty.
  areas: List<Rect>,
}
  claim @areas.size == @panes.size + 1
  claim every layer, area in @areas { area == area_at(layer, @screen, @panes) }

pub fn Scene.new(screen: Screen, panes: [Pane]) -> Scene {
  claim never panics
  claim terminates
  claim result.screen == screen and result.panes == panes

  var areas: List<Rect> = [screen.viewport]
  for at, pane in panes {
    areas.push(pane.rect.cut_to(areas[layer_of(pane.parent, panes[..at])]))
  }

  Scene { screen, panes: copy panes, areas }
}

fn layer_of(pane_id: Text?, panes: [Pane]) -> Size {
  claim result == depth_of(pane_id, panes)

  if panes.find_where(pane => pane_id == pane.id) is some(at) { at + 1 } else { 0 }
}

// The rectangle that a control's badge is placed by, or none if the control is out of reach.
pub fn Scene.chosen_rect(self, control: Control) -> Rect? {
  claim (result is not none) == is_reachable(control, @screen, @panes)
  claim if result is some(part) { is_chosen(part, control, @screen, @panes) }
  claim if result is some(part) {
    part.width > 0
      and part.height > 0
      and control.rect.contains(part)
      and @screen.viewport.contains(part)
  }

  layer = layer_of(control.pane, @panes)
  prove is_blocked(control, @panes) == @panes[layer..].any(pane => pane.is_modal)
  if control.is_disabled or @panes[layer..].any(pane => pane.is_modal) { return none }

  bounds = try control.rect.intersection(@areas[layer])
  (width, height) = @screen.least_size(control.rect)
  prove every part: Rect {
    qualifies(part, control, @screen, @panes)
      == is_opening(part, bounds, @areas[layer + 1..], width, height)
  }

  first_opening(bounds, @areas[layer + 1..], width, height)
}

pub fn Scene.can_reach(self, control: Control) -> Bool { @chosen_rect(control) is not none }

pub fn Scene.reachable(self, controls: [Control]) -> List<Control> {
  controls.filter(control => @can_reach(control))
}

// A rectangle in one layer.
pub data Patch { rect: Rect, layer: Size }

// All of a control, whether or not it shows.
pub fn Scene.patch_of(self, control: Control) -> Patch {
  Patch { rect: control.rect, layer: layer_of(control.pane, @panes) }
}

// Whether all of a rectangle is in a layer's area, with nothing in front.
pub fn Scene.shows(self, rect: Rect, layer: Size) -> Bool {
  claim result == (layer <= @panes.size and is_exposed(rect, layer, @screen, @panes))

  @areas.get(layer) is some(area)
    and area.contains(rect)
    and not @areas[layer + 1..].any(cover => rect.overlaps(cover))
}

// Splits a rectangle by which layer shows in each part of it.
pub fn Scene.split(self, rect: Rect) -> List<Patch> {
  var patches = List<Patch>(), rest: List<Rect> = [rect]
  for layer, area in reverse @areas {
    if not area.overlaps(rect) { continue }
    for piece in rest {
      if piece.intersection(area) is some(part) { patches.push(Patch { rect: part, layer }) }
    }

    rest = rest.flat_map(piece => without(piece, area))
  }

  patches
}
