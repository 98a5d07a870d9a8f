// Small random windows for the models. What shows in one is found by looking at every point, and
// trying every rectangle.

import keylabels { Control, Hints, Keyboard, Pane, Rect, Screen, Side }
import random

pub type Point = (Int, Int)

pub data Window { screen: Screen, panes: List<Pane>, controls: List<Control> }

fn random_rect(edit rng: random.Rng, most: Int) -> Rect {
  (x, y) = (rng.below(8) - 1, rng.below(7) - 1)
  Rect { x, y, width: 1 + rng.below(most), height: 1 + rng.below(most) }
}

fn random_pane_id(edit rng: random.Rng, panes: [Pane]) -> Text? {
  panes.get(rng.below(panes.size + 2))?.id
}

pub fn random_window(edit rng: random.Rng) -> Window {
  var panes = List<Pane>(), controls = List<Control>()
  for at in 0..rng.below(5) {
    (rect, parent) = (random_rect(edit rng, 7), random_pane_id(edit rng, panes))
    panes.push(Pane { id: "{at}", rect, parent, is_modal: rng.below(8) == 0 })
  }

  for at in 0..12 {
    (rect, pane) = (random_rect(edit rng, 2 + at % 3 * 3), random_pane_id(edit rng, panes))
    (importance, is_disabled) = (rng.below(2), rng.below(8) == 0)
    controls.push(Control { id: "{at}", name: "", rect, importance, pane, is_disabled })
  }

  viewport = Rect { x: 0, y: 0, width: 8, height: 7 }
  screen = Screen { viewport, key_width: 1 + rng.below(2), badge_height: 1 + rng.below(3) }
  Window { screen, panes, controls }
}

// The same window, where large controls have small ones all over them, as rows have icons.
pub fn Window.with_cluttered_controls(self, edit rng: random.Rng) -> Window {
  var window = copy self
  for edit control in window.controls {
    control.rect = if rng.below(2) == 0 { @screen.viewport } else { random_rect(edit rng, 2) }
  }

  window
}

// The same window, where most controls ask for a side.
pub fn Window.with_random_sides(self, edit rng: random.Rng) -> Window {
  var window = copy self
  for edit control in window.controls { control.side = Side.all.get(rng.below(5)) }
  window
}

pub fn points(rect: Rect) -> List<Point> {
  List.filled_by(
    rect.width * rect.height,
    at => (rect.x + at % rect.width, rect.y + at / rect.width),
  )
}

pub fn has(rect: Rect, point: Point) -> Bool {
  rect.x <= point.0 < rect.x + rect.width and rect.y <= point.1 < rect.y + rect.height
}

fn Window.is_in_area(self, id: Text?, point: Point) -> Bool {
  pane = @panes.first_where(each => id == each.id) else return has(@screen.viewport, point)
  has(pane.rect, point) and @is_in_area(pane.parent, point)
}

// The id of the pane that the user sees at a point.
pub fn Window.pane_at(self, point: Point) -> Text? {
  @panes.last_where(pane => @is_in_area(pane.id, point))?.id
}

pub fn Window.shows(self, control: Control, point: Point) -> Bool {
  has(control.rect, point) and has(@screen.viewport, point) and @pane_at(point) == control.pane
}

fn Window.is_blocked(self, control: Control) -> Bool {
  for _, pane in reverse @panes {
    if control.pane == pane.id { return false }
    if pane.is_modal { return true }
  }

  false
}

pub fn Window.chosen_rect(self, control: Control) -> Rect? {
  if control.is_disabled or @is_blocked(control) { return none }
  showing = points(control.rect).filter(point => @shows(control, point))
  var qualified = List<Rect>()
  for (x, y) in showing {
    for (last_x, last_y) in showing.filter(point => point.0 >= x and point.1 >= y) {
      rect = Rect { x, y, width: last_x - x + 1, height: last_y - y + 1 }
      is_thin = 2 * rect.width < control.rect.width and rect.width < @screen.key_width
      is_flat = 2 * rect.height < control.rect.height and rect.height < @screen.badge_height
      is_whole = showing.count(point => has(rect, point)) == rect.width * rect.height
      if is_whole and not is_thin and not is_flat { qualified.push(rect) }
    }
  }

  qualified.min_by(rect => (rect.y, rect.x, -rect.width, -rect.height))
}

pub const keys = "abc"

pub fn Window.open(self) -> Hints {
  Hints(@controls, @screen, Keyboard.easiest_first(keys), panes: @panes)
}

// Presses the same two keys in both rounds, and then takes them back.
pub fn expect_same_typing(edit hints: Hints, edit plain: Hints, edit rng: random.Rng) {
  for _ in 0..2 {
    key = keys.char_list()[rng.below(3)]
    (outcome, expected) = (hints.press(key), plain.press(key))
    expect if expected is :narrowed(_) { outcome is :narrowed(_) } else { outcome == expected }
  }

  for _ in 0..2 {
    hints.backspace()
    plain.backspace()
  }
}
