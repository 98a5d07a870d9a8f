// Judges where each badge lies in small random windows, by looking at every point of every spot.

import keylabels { Badge, Control, Rect }
import random
import ./windows { Point, Window, expect_same_typing, has, points, random_window }
import ./helpers { label_summary }

// How many neighbors are at a point, of a control with this chosen rectangle.
fn Window.neighbors_at(self, point: Point, own: Control, chosen: Rect) -> Int {
  others = @controls.count(
    other => @shows(other, point) and not points(chosen).all(each => @shows(other, each))
  )
  if @pane_at(point) == own.pane { others } else { others + 1 }
}

// The spot on a control's side, if each of its points is on the screen, and on no neighbor or
// badge.
fn Window.free_side(self, badge: Rect, own: Control, chosen: Rect, earlier: [Badge]) -> Rect? {
  spot = match try own.side {
    :left => Rect { ..badge, x: chosen.x - badge.width, y: chosen.y }
    :right => Rect { ..badge, x: chosen.x + chosen.width, y: chosen.y }
    :above => Rect { ..badge, x: chosen.x, y: chosen.y - badge.height }
    :below => Rect { ..badge, x: chosen.x, y: chosen.y + chosen.height }
  }

  for point in points(spot) {
    if not has(@screen.viewport, point) or @neighbors_at(point, own, chosen) > 0 { return none }
    if earlier.any(other => has(other.rect, point)) { return none }
  }

  spot
}

// Whether each point of a spot is on the chosen rectangle, and on no neighbor or badge.
fn Window.is_clear(self, spot: Rect, own: Control, chosen: Rect, earlier: [Badge]) -> Bool {
  points(spot).all(point => {
    has(chosen, point)
      and not earlier.any(other => has(other.rect, point))
      and @neighbors_at(point, own, chosen) == 0
  })
}

// Tries the corners, then each place along the top edge, and then each down the left edge.
fn Window.clear_place(self, badge: Rect, own: Control, chosen: Rect, earlier: [Badge]) -> Rect? {
  (right, bottom) = (chosen.right() - badge.width, chosen.bottom() - badge.height)
  corners: List<Point> = [
    (chosen.x, chosen.y),
    (right, chosen.y),
    (chosen.x, bottom),
    (right, bottom),
  ]
  (corners + points(Rect { ..chosen, height: 1 }) + points(Rect { ..chosen, width: 1 }))
    .map(((x, y)) => Rect { ..badge, x, y })
    .first_where(spot => @is_clear(spot, own, chosen, earlier))
}

// How much of other badges, and of neighbors, each of the 16 spots covers. Those that leave the
// control for a neighbor are left out.
fn Window.spot_costs(
  self,
  badge: Rect,
  own: Control,
  chosen: Rect,
  earlier: [Badge],
) -> Map<Rect, (Int, Int)> {
  (width, height, viewport) = (badge.width, badge.height, @screen.viewport)
  var costs = Map<Rect, (Int, Int)>()
  for x in [chosen.x, chosen.right() - width, chosen.x - width, chosen.right()] {
    for y in [chosen.y, chosen.bottom() - height, chosen.y - height, chosen.bottom()] {
      spot = Rect {
        x: x.clamp(viewport.x, viewport.right() - width),
        y: y.clamp(viewport.y, viewport.bottom() - height),
        width,
        height,
      }

      under = points(spot)
      on_own = under.count(point => has(chosen, point))
      on_badges = under.sum(point => earlier.count(other => has(other.rect, point)))
      on_neighbors = under.sum(point => @neighbors_at(point, own, chosen))
      if on_neighbors == 0 or on_own == min(width, chosen.width) * min(height, chosen.height) {
        costs[spot] = (on_badges, on_neighbors)
      }
    }
  }

  costs
}

fn Window.check_spot(self, badge: Rect, own: Control, earlier: [Badge]) {
  chosen = @chosen_rect(own) else panic("only a reachable control has a badge")
  free = @free_side(badge, own, chosen, earlier) else @clear_place(badge, own, chosen, earlier)
  if free is some(spot) {
    expect badge == spot
  } else {
    costs = @spot_costs(badge, own, chosen, earlier)
    expect costs.has(badge) and costs.get(badge) == costs.values().min()
  }

  if badge.width <= chosen.width and badge.height <= chosen.height {
    expect points(badge).all(point => @pane_at(point) == own.pane)
  }
}

test "each reachable control has a badge, in its best spot" (seed: u64) {
  var rng = random.new(seed)
  (has_sides, is_cluttered) = (each(false, true), each(false, true))
  for _ in 0..4 {
    var window = random_window(edit rng)
    if is_cluttered { window = window.with_cluttered_controls(edit rng) }
    if has_sides { window = window.with_random_sides(edit rng) }
    badges = window.open().badges().reversed()
    for control in window.controls {
      turn = badges.find_where(badge => badge.id == control.id)
      expect (turn is none) == (window.chosen_rect(control) is none)
      if turn is some(at) { window.check_spot(badges[at].rect, control, badges[..at]) }
    }
  }
}

test "a side that can't be had is like no side at all" (seed: u64) {
  var rng = random.new(seed)
  window = random_window(edit rng).with_random_sides(edit rng)
  badges = window.open().badges().reversed()
  for at, control in window.controls {
    chosen = window.chosen_rect(control) else continue
    turn = badges.find_where(badge => badge.id == control.id) else panic("it's reachable")
    if window.free_side(badges[turn].rect, control, chosen, badges[..turn]) is none {
      var plain = copy window
      plain.controls[at].side = none
      expect plain.open().badges().reversed() == badges
    }
  }
}

test "through a round, sides change no label, no badge's turn and nothing that a key does" (
  seed: u64,
) {
  var rng = random.new(seed)
  first = random_window(edit rng)
  var hints = first.with_random_sides(edit rng).open(), plain = first.open()
  expect label_summary(hints) == label_summary(plain)
  for step in 0..6 {
    window = random_window(edit rng)
    hints.update(window.with_random_sides(edit rng).controls, window.screen, window.panes)
    plain.update(window.controls, window.screen, window.panes)
    expect label_summary(hints) == label_summary(plain) and hints.history == plain.history
    if step >= 3 { expect_same_typing(edit hints, edit plain, edit rng) }
  }
}
