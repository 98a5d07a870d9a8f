// Finds what's left of a rectangle when others lie in front of it.

import ./geometry { Coordinate, Extent, Rect }

// Of the rectangles in `bounds` that are clear of the covers and at least this large, the topmost,
// then the leftmost, then the widest, and then the tallest.
pub fn first_opening(bounds: Rect, covers: [Rect], width: Extent, height: Extent) -> Rect? {
  require width > 0, height > 0

  corner = try first_fit(bounds, covers, width, height)
  heightened(widened(corner, bounds, covers), bounds, covers)
}

// Slides a rectangle of just this size along each row in turn, jumping past any cover that it
// meets. The next row that's worth trying is where the first of those covers ends.
fn first_fit(bounds: Rect, covers: [Rect], width: Extent, height: Extent) -> Rect? {
  require width > 0, height > 0

  var y: Coordinate = bounds.y
  while y + height <= bounds.bottom() {
    var x: Coordinate = bounds.x, next_y: Coordinate = bounds.bottom()
    while x + width <= bounds.right() {
      trial = Rect { x, y, width, height }
      cover = covers.first_where(each => each.overlaps(trial)) else return trial
      x = cover.right()
      next_y = min(next_y, cover.bottom())
    }

    y = next_y
  }

  none
}

// Stretches a clear rectangle to the right, as far as it stays clear and in bounds.
fn widened(rect: Rect, bounds: Rect, covers: [Rect]) -> Rect {
  var wide = Rect { ..rect, width: bounds.right() - rect.x }
  for cover in covers {
    if cover.overlaps(wide) { wide = Rect { ..rect, width: cover.x - rect.x } }
  }

  wide
}

// Stretches a clear rectangle downward, as far as it stays clear and in bounds.
fn heightened(rect: Rect, bounds: Rect, covers: [Rect]) -> Rect {
  var tall = Rect { ..rect, height: bounds.bottom() - rect.y }
  for cover in covers {
    if cover.overlaps(tall) { tall = Rect { ..rect, height: cover.y - rect.y } }
  }

  tall
}

pub spec fn is_clear(rect: Rect, others: [Rect]) -> Bool {
  every other in others { not rect.overlaps(other) }
}

// The rest of a rectangle, as pieces that don't overlap.
pub fn without(rect: Rect, cover: Rect) -> List<Rect> {
  hole = rect.intersection(cover) else return [rect]
  above = Rect { ..rect, height: hole.y - rect.y }
  below = Rect { ..rect, y: hole.bottom(), height: rect.bottom() - hole.bottom() }
  left = Rect { ..hole, x: rect.x, width: hole.x - rect.x }
  right = Rect { ..hole, x: hole.right(), width: rect.right() - hole.right() }
  [above, below, left, right].filter(piece => piece.width > 0 and piece.height > 0)
}
