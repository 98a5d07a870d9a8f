// Judges small random windows by looking at every point, and trying every rectangle.

import keylabels { Badge, Control, Hints, Keyboard, Pane, Rect, Screen, Side }
import random
import ./helpers { label_summary }

type Point = (Int, Int)

data Window { screen: Screen, panes: List<Pane>, controls: List<Control> }

fn random_rect(edit rng: random.Rng, most: Int) -> Rect {
  (x, y) = (rng.below(8) - 1, rng.below(7) - 1)
  Rect { x, y, width: 1 + rng.below(most), height: 1 + rng.below(most) }
}

fn random_pane_id(edit rng: random.Rng, panes: [Pane]) -> Text? {
  panes.get(rng.below(panes.size + 2))?.id
}

fn random_window(edit rng: random.Rng) -> Window {
  var panes = List<Pane>(), controls = List<Control>()
  for at in 0..rng.below(5) {
    (rect, parent) = (random_rect(edit rng, 7), random_pane_id(edit rng, panes))
    panes.push(Pane { id: "{at}", rect, parent, is_modal: rng.below(8) == 0 })
  }

  for at in 0..12 {
    (rect, pane) = (random_rect(edit rng, 2 + at % 3 * 3), random_pane_id(edit rng, panes))
    (importance, is_disabled) = (rng.below(2), rng.below(8) == 0)
    controls.push(Control { id: "{at}", name: "", rect, importance, pane, is_disabled })
  }

  viewport = Rect { x: 0, y: 0, width: 8, height: 7 }
  screen = Screen { viewport, key_width: 1 + rng.below(2), badge_height: 1 + rng.below(3) }
  Window { screen, panes, controls }
}

// The same window, where large controls have small ones all over them, as rows have icons.
fn Window.with_cluttered_controls(self, edit rng: random.Rng) -> Window {
  var window = copy self
  for edit control in window.controls {
    control.rect = if rng.below(2) == 0 { @screen.viewport } else { random_rect(edit rng, 2) }
  }

  window
}

// The same window, where most controls ask for a side.
fn Window.with_random_sides(self, edit rng: random.Rng) -> Window {
  var window = copy self
  for edit control in window.controls { control.side = Side.all.get(rng.below(5)) }
  window
}

fn points(rect: Rect) -> List<Point> {
  List.filled_by(
    rect.width * rect.height,
    at => (rect.x + at % rect.width, rect.y + at / rect.width),
  )
}

fn has(rect: Rect, point: Point) -> Bool {
  rect.x <= point.0 < rect.x + rect.width and rect.y <= point.1 < rect.y + rect.height
}

fn Window.is_in_area(self, id: Text?, point: Point) -> Bool {
  pane = @panes.first_where(each => id == each.id) else return has(@screen.viewport, point)
  has(pane.rect, point) and @is_in_area(pane.parent, point)
}

// The id of the pane that the user sees at a point.
fn Window.pane_at(self, point: Point) -> Text? {
  @panes.last_where(pane => @is_in_area(pane.id, point))?.id
}

fn Window.shows(self, control: Control, point: Point) -> Bool {
  has(control.rect, point) and has(@screen.viewport, point) and @pane_at(point) == control.pane
}

fn Window.is_blocked(self, control: Control) -> Bool {
  for _, pane in reverse @panes {
    if control.pane == pane.id { return false }
    if pane.is_modal { return true }
  }

  false
}

fn Window.chosen_rect(self, control: Control) -> Rect? {
  if control.is_disabled or @is_blocked(control) { return none }
  showing = points(control.rect).filter(point => @shows(control, point))
  var qualified = List<Rect>()
  for (x, y) in showing {
    for (last_x, last_y) in showing.filter(point => point.0 >= x and point.1 >= y) {
      rect = Rect { x, y, width: last_x - x + 1, height: last_y - y + 1 }
      is_thin = 2 * rect.width < control.rect.width and rect.width < @screen.key_width
      is_flat = 2 * rect.height < control.rect.height and rect.height < @screen.badge_height
      is_whole = showing.count(point => has(rect, point)) == rect.width * rect.height
      if is_whole and not is_thin and not is_flat { qualified.push(rect) }
    }
  }

  qualified.min_by(rect => (rect.y, rect.x, -rect.width, -rect.height))
}

// How many neighbors are at a point, of a control with this chosen rectangle.
fn Window.neighbors_at(self, point: Point, own: Control, chosen: Rect) -> Int {
  others = @controls.count(
    other => @shows(other, point) and not points(chosen).all(each => @shows(other, each))
  )
  if @pane_at(point) == own.pane { others } else { others + 1 }
}

// The spot on a control's side, if each of its points is on the screen, and on no neighbor or
// badge.
fn Window.free_side(self, badge: Rect, own: Control, chosen: Rect, earlier: [Badge]) -> Rect? {
  spot = match try own.side {
    :left => Rect { ..badge, x: chosen.x - badge.width, y: chosen.y }
    :right => Rect { ..badge, x: chosen.x + chosen.width, y: chosen.y }
    :above => Rect { ..badge, x: chosen.x, y: chosen.y - badge.height }
    :below => Rect { ..badge, x: chosen.x, y: chosen.y + chosen.height }
  }

  for point in points(spot) {
    if not has(@screen.viewport, point) or @neighbors_at(point, own, chosen) > 0 { return none }
    if earlier.any(other => has(other.rect, point)) { return none }
  }

  spot
}

// Whether each point of a spot is on the chosen rectangle, and on no neighbor or badge.
fn Window.is_clear(self, spot: Rect, own: Control, chosen: Rect, earlier: [Badge]) -> Bool {
  points(spot).all(point => {
    has(chosen, point)
      and not earlier.any(other => has(other.rect, point))
      and @neighbors_at(point, own, chosen) == 0
  })
}

// Tries the corners, then each place along the top edge, and then each down the left edge.
fn Window.clear_place(self, badge: Rect, own: Control, chosen: Rect, earlier: [Badge]) -> Rect? {
  (right, bottom) = (chosen.right() - badge.width, chosen.bottom() - badge.height)
  corners: List<Point> = [
    (chosen.x, chosen.y),
    (right, chosen.y),
    (chosen.x, bottom),
    (right, bottom),
  ]
  (corners + points(Rect { ..chosen, height: 1 }) + points(Rect { ..chosen, width: 1 }))
    .map(((x, y)) => Rect { ..badge, x, y })
    .first_where(spot => @is_clear(spot, own, chosen, earlier))
}

fn Window.check_spot(self, badge: Rect, own: Control, earlier: [Badge]) {
  chosen = @chosen_rect(own) else panic("only a reachable control has a badge")
  (width, height) = (badge.width, badge.height)
  var costs = Map<Rect, (Int, Int)>()
  for x in [chosen.x, chosen.right() - width, chosen.x - width, chosen.right()] {
    for y in [chosen.y, chosen.bottom() - height, chosen.y - height, chosen.bottom()] {
      spot = Rect { x: x.clamp(0, 8 - width), y: y.clamp(0, 7 - height), width, height }
      under = points(spot)
      on_own = under.count(point => has(chosen, point))
      on_badges = under.sum(point => earlier.count(other => has(other.rect, point)))
      on_neighbors = under.sum(point => @neighbors_at(point, own, chosen))
      if on_neighbors == 0 or on_own == min(width, chosen.width) * min(height, chosen.height) {
        costs[spot] = (on_badges, on_neighbors)
      }
    }
  }

  free = @free_side(badge, own, chosen, earlier) else @clear_place(badge, own, chosen, earlier)
  if free is some(spot) {
    expect badge == spot
  } else {
    expect costs.has(badge) and costs.get(badge) == costs.values().min()
  }

  if width <= chosen.width and height <= chosen.height {
    expect points(badge).all(point => @pane_at(point) == own.pane)
  }
}

// The same controls with no panes, where those that are out of reach are off the screen.
fn Window.without_panes(self) -> List<Control> {
  @controls.map(control => {
    x = if @chosen_rect(control) is none { 100 } else { 0 }
    rect = Rect { x, y: 0, width: 1, height: 1 }
    Control { ..control, rect, pane: none, is_disabled: false }
  })
}

const keys = "abc"

fn Window.open(self) -> Hints {
  Hints(@controls, @screen, Keyboard.easiest_first(keys), panes: @panes)
}

// Presses the same two keys in both rounds, and then takes them back.
fn expect_same_typing(edit hints: Hints, edit plain: Hints, edit rng: random.Rng) {
  for _ in 0..2 {
    key = keys.char_list()[rng.below(3)]
    (outcome, expected) = (hints.press(key), plain.press(key))
    expect if expected is :narrowed(_) { outcome is :narrowed(_) } else { outcome == expected }
  }

  for _ in 0..2 {
    hints.backspace()
    plain.backspace()
  }
}

test "each reachable control has a badge, in its best spot" (seed: u64) {
  var rng = random.new(seed)
  (has_sides, is_cluttered) = (each(false, true), each(false, true))
  for _ in 0..4 {
    var window = random_window(edit rng)
    if is_cluttered { window = window.with_cluttered_controls(edit rng) }
    if has_sides { window = window.with_random_sides(edit rng) }
    badges = window.open().badges().reversed()
    for control in window.controls {
      turn = badges.find_where(badge => badge.id == control.id)
      expect (turn is none) == (window.chosen_rect(control) is none)
      if turn is some(at) { window.check_spot(badges[at].rect, control, badges[..at]) }
    }
  }
}

test "through a round, a control that's out of reach is like one that's off the screen" (
  seed: u64,
) {
  var rng = random.new(seed)
  var hints = Hints([], Screen.of_cells(8, 7), Keyboard.easiest_first(keys))
  var plain = copy hints
  for step in 0..6 {
    window = random_window(edit rng)
    hints.update(window.controls, window.screen, window.panes)
    plain.update(window.without_panes(), window.screen)
    expect label_summary(hints) == label_summary(plain) and hints.history == plain.history
    if step >= 3 { expect_same_typing(edit hints, edit plain, edit rng) }
  }
}

test "a side that can't be had is like no side at all" (seed: u64) {
  var rng = random.new(seed)
  window = random_window(edit rng).with_random_sides(edit rng)
  badges = window.open().badges().reversed()
  for at, control in window.controls {
    chosen = window.chosen_rect(control) else continue
    turn = badges.find_where(badge => badge.id == control.id) else panic("it's reachable")
    if window.free_side(badges[turn].rect, control, chosen, badges[..turn]) is none {
      var plain = copy window
      plain.controls[at].side = none
      expect plain.open().badges().reversed() == badges
    }
  }
}

test "through a round, sides change no label, no badge's turn and nothing that a key does" (
  seed: u64,
) {
  var rng = random.new(seed)
  first = random_window(edit rng)
  var hints = first.with_random_sides(edit rng).open(), plain = first.open()
  expect label_summary(hints) == label_summary(plain)
  for step in 0..6 {
    window = random_window(edit rng)
    hints.update(window.with_random_sides(edit rng).controls, window.screen, window.panes)
    plain.update(window.controls, window.screen, window.panes)
    expect label_summary(hints) == label_summary(plain) and hints.history == plain.history
    if step >= 3 { expect_same_typing(edit hints, edit plain, edit rng) }
  }
}
