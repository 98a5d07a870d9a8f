// Finds what's left of a rectangle when others lie in front of it.

import ./geometry { Coordinate, Extent, Rect }
import ./reach { comes_before }

// Whether a rectangle is in `bounds`, overlaps no cover, and is at least this large.
pub spec fn is_opening(rect: Rect, bounds: Rect, covers: [Rect], width: Int, height: Int) -> Bool {
  bounds.contains(rect)
    and overlaps_none(rect, covers)
    and rect.width >= width
    and rect.height >= height
}

pub spec fn overlaps_none(rect: Rect, others: [Rect]) -> Bool {
  every other in others { not rect.overlaps(other) }
}

// Of all openings, the topmost, then the leftmost, then the widest, and then the tallest.
pub fn first_opening(bounds: Rect, covers: [Rect], width: Extent, height: Extent) -> Rect? {
  require width > 0, height > 0
  claim if result is some(first) { is_opening(first, bounds, covers, width, height) }
  claim every other: Rect {
    if is_opening(other, bounds, covers, width, height) {
      result is some(first) and not comes_before(other, first)
    }
  }

  corner = try first_fit(bounds, covers, width, height)
  heightened(widened(corner, bounds, covers), bounds, covers)
}

// Slides a rectangle of just this size along each row in turn, jumping past any cover that it
// meets. The next row that's worth trying is where the first of those covers ends.
fn first_fit(bounds: Rect, covers: [Rect], width: Extent, height: Extent) -> Rect? {
  require width > 0, height > 0
  claim if result is some(fit) {
    is_opening(fit, bounds, covers, width, height) and fit.width == width and fit.height == height
  }

  claim every other: Rect {
    if is_opening(other, bounds, covers, width, height) {
      result is some(fit) and (fit.y < other.y or (fit.y == other.y and fit.x <= other.x))
    }
  }

  var y: Coordinate = bounds.y
  while y + height <= bounds.bottom() {
    decreases bounds.bottom() - y
    invariant y >= bounds.y
    invariant every other: Rect {
      if is_opening(other, bounds, covers, width, height) { other.y >= y }
    }

    var x: Coordinate = bounds.x, next_y: Coordinate = bounds.bottom()
    while x + width <= bounds.right() {
      decreases bounds.right() - x
      invariant x >= bounds.x and next_y > y
      invariant every other: Rect {
        if is_opening(other, bounds, covers, width, height) { other.x >= x or other.y >= next_y }
      }

      trial = Rect { x, y, width, height }
      cover = covers.first_where(each => each.overlaps(trial)) else return trial
      x = cover.right()
      next_y = min(next_y, cover.bottom())
    }

    y = next_y
  }

  none
}

// Stretches an opening to the right, as far as it stays uncovered and in bounds.
fn widened(rect: Rect, bounds: Rect, covers: [Rect]) -> Rect {
  proved require is_opening(rect, bounds, covers, 1, 1)
  claim result.x == rect.x and result.y == rect.y and result.height == rect.height
  claim is_opening(result, bounds, covers, rect.width, rect.height)
  claim every other: Rect {
    if other.x == rect.x
        and other.y == rect.y
        and is_opening(other, bounds, covers, 1, rect.height) {
      other.width <= result.width
    }
  }

  var wide = Rect { ..rect, width: bounds.right() - rect.x }
  for cover in covers {
    invariant wide.x == rect.x and wide.y == rect.y and wide.height == rect.height

    if cover.overlaps(wide) { wide = Rect { ..rect, width: cover.x - rect.x } }
  }

  wide
}

// Stretches an opening downward, as far as it stays uncovered and in bounds.
fn heightened(rect: Rect, bounds: Rect, covers: [Rect]) -> Rect {
  proved require is_opening(rect, bounds, covers, 1, 1)
  claim result.x == rect.x and result.y == rect.y and result.width == rect.width
  claim is_opening(result, bounds, covers, rect.width, rect.height)
  claim every other: Rect {
    if other.x == rect.x
        and other.y == rect.y
        and is_opening(other, bounds, covers, rect.width, 1) {
      other.height <= result.height
    }
  }

  var tall = Rect { ..rect, height: bounds.bottom() - rect.y }
  for cover in covers {
    invariant tall.x == rect.x and tall.y == rect.y and tall.width == rect.width

    if cover.overlaps(tall) { tall = Rect { ..rect, height: cover.y - rect.y } }
  }

  tall
}

// The leftmost opening of just this size along the top edge, or else the topmost along the left.
pub fn first_along_edges(bounds: Rect, covers: [Rect], width: Extent, height: Extent) -> Rect? {
  require 0 < width <= bounds.width, 0 < height <= bounds.height
  claim if result is some(fit) {
    is_opening(fit, bounds, covers, width, height) and fit.width == width and fit.height == height
  }

  claim every other: Rect {
    if is_opening(other, bounds, covers, width, height)
        and (other.y == bounds.y or other.x == bounds.x) {
      result is some(fit) and (fit.y < other.y or (fit.y == other.y and fit.x <= other.x))
    }
  }

  (top, left) = (Rect { ..bounds, height }, Rect { ..bounds, width })
  across = covers.filter(cover => cover.overlaps(top)).map(cover => (cover.x, cover.right()))
  x = first_gap(across, bounds.x, width)
  prove every other: Rect {
    if is_opening(other, bounds, covers, width, height) and other.y == bounds.y { other.x >= x }
  }

  if x + width <= bounds.right() { return Rect { x, y: bounds.y, width, height } }

  down = covers.filter(cover => cover.overlaps(left)).map(cover => (cover.y, cover.bottom()))
  y = first_gap(down, bounds.y, height)
  prove every other: Rect {
    if is_opening(other, bounds, covers, width, height) and other.x == bounds.x { other.y >= y }
  }

  if y + height <= bounds.bottom() { Rect { x: bounds.x, y, width, height } } else { none }
}

// Where the first gap of this size begins, among spans that each have a start and an end. An edge
// may have thousands of badges along it, which `first_fit` would search again at each jump.
fn first_gap(
  take spans: List<(Coordinate, Coordinate)>,
  from: Coordinate,
  size: Extent,
) -> Coordinate {
  claim result >= from
  claim every span in old spans { span.1 <= result or result + size <= span.0 }
  claim every sooner in from..result {
    any span in old spans { sooner < span.1 and span.0 < sooner + size }
  }

  spans.sort_by_int(span => span.0)
  var gap = from
  for (start, end) in spans {
    invariant gap >= from

    if start < gap + size { gap = max(gap, end) }
  }

  gap
}

// The rest of a rectangle, as pieces that don't overlap.
pub fn without(rect: Rect, cover: Rect) -> List<Rect> {
  hole = rect.intersection(cover) else return [rect]
  above = Rect { ..rect, height: hole.y - rect.y }
  below = Rect { ..rect, y: hole.bottom(), height: rect.bottom() - hole.bottom() }
  left = Rect { ..hole, x: rect.x, width: hole.x - rect.x }
  right = Rect { ..hole, x: hole.right(), width: rect.right() - hole.right() }
  [above, below, left, right].filter(piece => piece.width > 0 and piece.height > 0)
}
