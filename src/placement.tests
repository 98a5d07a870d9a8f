const pixels = Screen {
  viewport: Rect { x: 0, y: 0, width: 800, height: 600 },
  key_width: 8,
  badge_height: 14,
  badge_padding: 2,
}

fn rect(x: Int, y: Int, width: Int, height: Int) -> Rect { Rect { x, y, width, height } }

// The badges of controls at these places, which each have a label of two keys.
fn placed(rects: [Rect], screen: Screen = pixels) -> List<Rect> {
  controls = List.filled_by(rects.size, at => Control { id: "{at}", name: "", rect: rects[at] })
  labels = Map.of(controls, control => (control.id, Text("fé")))
  place(controls, labels, screen).map(badge => badge.rect)
}

fn has_overlap(rects: [Rect]) -> Bool {
  for at, first in rects {
    if rects[..at].any(second => first.overlaps(second)) { return true }
  }

  false
}

test "a badge with room sits in its control's top left corner" {
  expect placed([rect(100, 50, 80, 30)]) == [rect(100, 50, 20, 14)]
}

test "a control that's partly scrolled away has its badge on the part that shows" {
  expect placed([rect(-500, -500, 600, 600)]) == [rect(0, 0, 20, 14)]
  expect placed([rect(799, 599, 80, 30)]) == [rect(780, 586, 20, 14)]
}

test "a control with nothing showing has no badge" {
  expect placed([each(rect(800, 0, 9, 9), rect(0, -9, 9, 9), rect(5, 5, 0, 9))]).is_empty()
}

test "a panel's badge leaves the corner to the button that's there" {
  badges = placed([rect(100, 100, 300, 200), rect(100, 100, 40, 20)])
  expect badges == [rect(380, 100, 20, 14), rect(100, 100, 20, 14)]
}

test "sixteen controls in one place get separate badges" {
  expect not has_overlap(placed(List.filled(16, rect(100, 100, 80, 30))))
}

test "a row of icons that are narrower than their badges has no overlap" {
  expect not has_overlap(placed(List.filled_by(30, at => rect(100 + 12 * at, 100, 12, 12))))
}

test "a badge that's larger than the viewport is cut to it" {
  huge = Screen { ..pixels, key_width: 0x7fff_ffff, badge_height: 0x7fff_ffff }
  expect placed([rect(5, 5, 9, 9)], huge) == [pixels.viewport]
}

test "every badge is on the screen and touches its control" (rects: List<Rect>, screen: Screen) {
  showing = rects.filter(each => each.overlaps(screen.viewport))
  badges = placed(rects, screen)
  expect badges.size == showing.size
  for at, badge in badges {
    expect screen.viewport.contains(badge) and badge.touches(showing[at])
  }
}

test "badges overlap only if the later one had no clear spot" (corners: List<(u8, u8)>) {
  rects = corners.map(((x, y)) => rect(Int(x) % 64, Int(y) % 64, 16, 16))
  badges = placed(rects)
  for at, badge in badges {
    if not badges[..at].any(other => other.overlaps(badge)) { continue }
    for (across, down) in spots {
      choice = spot(rects[at], "ff", pixels, across, down)
      expect badges[..at].any(other => other.overlaps(choice))
    }
  }
}
