import random
import /tests/helpers { pixels, rect }

// The badges of controls at these places, which each have a label of two keys.
fn badge_rects(rects: [Rect], screen: Screen = pixels) -> List<Rect> {
  controls = List.filled_by(rects.size, at => Control { id: "{at}", name: "", rect: rects[at] })
  labels = Map.of(controls, control => (control.id, Text("fé")))
  place(controls, labels, Scene(screen, [])).map(badge => badge.rect)
}

fn has_overlap(rects: [Rect]) -> Bool {
  for at, first in rects {
    if rects[..at].any(second => first.overlaps(second)) { return true }
  }

  false
}

test "a badge with room sits in its control's top left corner" {
  expect badge_rects([rect(100, 50, 80, 30)]) == [rect(100, 50, 20, 14)]
}

test "a badge is as wide as its label's keys" {
  controls = [Control { id: "a", name: "", rect: rect(0, 0, 80, 30) }]
  keys = each(1..4)
  badges = place(controls, Map.of_pairs([(Text("a"), "é".repeat(keys))]), Scene(pixels, []))
  expect badges.map(badge => badge.rect) == [rect(0, 0, 8 * keys + 4, 14)]
}

test "a control that's partly scrolled away has its badge on the part that shows" {
  expect badge_rects([rect(-500, -500, 600, 600)]) == [rect(0, 0, 20, 14)]
  expect badge_rects([rect(799, 599, 2, 2)]) == [rect(780, 586, 20, 14)]
  expect badge_rects([rect(788, 586, 80, 30)]) == [rect(780, 586, 20, 14)]
}

test "a control with nothing showing, or just a sliver, has no badge" {
  expect badge_rects([rect(799, 599, 80, 30)]).is_empty()
  expect badge_rects([each(rect(800, 0, 9, 9), rect(0, -9, 9, 9), rect(5, 5, 0, 9))]).is_empty()
}

test "a panel's badge leaves the corner to the button that's there" {
  badges = badge_rects([rect(100, 100, 300, 200), rect(100, 100, 40, 20)])
  expect badges == [rect(380, 100, 20, 14), rect(100, 100, 20, 14)]
}

test "sixteen controls in one place get separate badges" {
  expect not has_overlap(badge_rects(List.filled(16, rect(100, 100, 80, 30))))
}

test "spots inside a control are taken first, then those beside it, then its outer corners" {
  // It's just too narrow for a badge between its corners.
  badges = badge_rects(List.filled(16, rect(100, 100, 59, 30)))
  expect badges.map(badge => (badge.x, badge.y)) == [
    (100, 100),
    (139, 100),
    (100, 116),
    (139, 116),
    (80, 100),
    (159, 100),
    (100, 86),
    (100, 130),
    (80, 116),
    (159, 116),
    (139, 86),
    (139, 130),
    (80, 86),
    (159, 86),
    (80, 130),
    (159, 130),
  ]
}

test "a row of icons that are narrower than their badges has no overlap" {
  expect not has_overlap(badge_rects(List.filled_by(30, at => rect(100 + 12 * at, 100, 12, 12))))
}

test "a badge that's larger than the viewport is cut to it" {
  huge = Screen { ..pixels, key_width: 0x7fff_ffff, badge_height: 0x7fff_ffff }
  expect badge_rects([rect(5, 5, 9, 9)], huge) == [pixels.viewport]
}

fn is_sliver(control: Rect, screen: Screen) -> Bool {
  shown = control.intersection(screen.viewport) else return false
  is_thin = shown.width < screen.viewport.width
    and shown.width < screen.key_width + 2 * screen.badge_padding
  is_flat = shown.height < screen.viewport.height and shown.height < screen.badge_height
  (is_thin and shown.width < control.width - shown.width)
    or (is_flat and shown.height < control.height - shown.height)
}

test "every badge is on the screen and touches its control" (rects: List<Rect>, screen: Screen) {
  showing = rects.filter(each => each.overlaps(screen.viewport) and not is_sliver(each, screen))
  badges = badge_rects(rects, screen)
  expect badges.size == showing.size
  for at, badge in badges {
    expect screen.viewport.contains(badge) and badge.touches(showing[at])
  }
}

// Whether a badge covers less of its control than it could, and is on one that doesn't surround it.
fn strays(badge: Rect, own: Rect, controls: [Rect]) -> Bool {
  badge.shared_area(own) < min(badge.width, own.width) * min(badge.height, own.height)
    and controls.any(other => other.overlaps(badge) and not other.contains(own))
}

test "badges overlap only if the later one had no clear spot, short of straying" (
  corners: List<(u8, u8)>,
) {
  rects = corners.map(((x, y)) => rect(Int(x) % 64, Int(y) % 64, 16, 16))
  badges = badge_rects(rects)
  for at, badge in badges {
    if not badges[..at].any(other => other.overlaps(badge)) { continue }
    for (across, down) in spots {
      choice = spot(rects[at], "ff", pixels, across, down)
      if strays(choice, rects[at], rects) { continue }
      expect badges[..at].any(other => other.overlaps(choice))
    }
  }
}

// How much of a badge at `spot` lies on each of `others`, counted one point at a time.
fn points_covered(spot: Rect, others: [Rect]) -> Int {
  var count = 0
  for x in spot.x..spot.x + spot.width {
    for y in spot.y..spot.y + spot.height {
      count += others.count(o => o.x <= x < o.x + o.width and o.y <= y < o.y + o.height)
    }
  }

  count
}

test "a badge covers least of the earlier badges, and then of other controls" (seed: u64) {
  var rng = random.new(seed), rects = List<Rect>()
  for _ in 0..12 {
    (x, y) = (rng.below(5), rng.below(4))
    rects.push(rect(x, y, 1 + rng.below(4), 1 + rng.below(4)))
  }

  screen = Screen { viewport: rect(0, 0, 8, 7), key_width: 1, badge_height: 2 }
  badges = badge_rects(rects, screen)
  for at, badge in badges {
    shown = rects[at]
    area = shown.width * shown.height
    others = rects.filter(other => points_covered(shown, [other]) < area)
    edges = List.filled_by(shown.width, x => rect(shown.x + x, shown.y, 2, 2))
      + List.filled_by(shown.height, y => rect(shown.x, shown.y + y, 2, 2))
    clear_places = edges.filter(choice => {
      shown.contains(choice) and points_covered(choice, others + badges[..at]) == 0
    })

    choices = spots.map(((across, down)) => spot(shown, "ff", screen, across, down)) + clear_places
    costs = choices
      .filter(choice => not strays(choice, shown, rects))
      .map(choice => (points_covered(choice, badges[..at]), points_covered(choice, others)))

    expect not strays(badge, shown, rects)
    expect costs.min() == (points_covered(badge, badges[..at]), points_covered(badge, others))
  }
}
