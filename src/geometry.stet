// Rectangles, in whatever whole units the caller draws with, such as pixels or a terminal's cells.

// These are the 32 bits that window systems give a position.
pub type Coordinate = Int where -0x8000_0000 <= it <= 0x7fff_ffff
pub type Extent = Int where 0 <= it <= 0x7fff_ffff

// x grows to the right and y grows downward. The right and bottom edges are outside the rectangle.
pub data Rect { x: Coordinate, y: Coordinate, width: Extent, height: Extent }
  where x + width <= 0x7fff_ffff and y + height <= 0x7fff_ffff

pub fn Rect.right(self) -> Coordinate { @x + @width }
pub fn Rect.bottom(self) -> Coordinate { @y + @height }

pub spec fn Rect.has_point(self, x: Int, y: Int) -> Bool {
  @x <= x < @x + @width and @y <= y < @y + @height
}

// The part that's in both, or none if that has no area.
pub fn Rect.intersection(self, other: Rect) -> Rect? {
  claim if result is some(part) { part.width > 0 and part.height > 0 }
  claim every px: Int {
    every py: Int {
      (result is some(part) and part.has_point(px, py))
        == (@has_point(px, py) and other.has_point(px, py))
    }
  }

  x = max(@x, other.x)
  y = max(@y, other.y)
  width = min(@right(), other.right()) - x
  height = min(@bottom(), other.bottom()) - y
  if width > 0 and height > 0 { Rect { x, y, width, height } } else { none }
}

// The part that's inside `bounds`, which may be empty.
internal fn Rect.cut_to(self, bounds: Rect) -> Rect {
  claim bounds.contains(result)
  claim every x: Int {
    every y: Int {
      result.has_point(x, y) == (@has_point(x, y) and bounds.has_point(x, y))
    }
  }

  @intersection(bounds) else Rect { ..bounds, width: 0, height: 0 }
}

pub fn Rect.overlaps(self, other: Rect) -> Bool { @intersection(other) is not none }

pub fn Rect.shared_area(self, other: Rect) -> Int {
  claim result >= 0 and (result > 0) == @overlaps(other)

  part = @intersection(other) else return 0
  part.width * part.height
}

pub fn Rect.contains(self, inner: Rect) -> Bool {
  claim if inner.width > 0 and inner.height > 0 { result == (@intersection(inner) == inner) }

  @x <= inner.x and inner.right() <= @right() and @y <= inner.y and inner.bottom() <= @bottom()
}

// Whether the two overlap as much as rectangles of their sizes can.
pub fn Rect.sits_on(self, other: Rect) -> Bool {
  part = @intersection(other) else return false
  part.width == min(@width, other.width) and part.height == min(@height, other.height)
}

// Whether there's no gap between the two. Sharing an edge or a corner is enough.
pub fn Rect.touches(self, other: Rect) -> Bool {
  claim result
    == (max(@x, other.x) <= min(@x + @width, other.x + other.width)
      and max(@y, other.y) <= min(@y + @height, other.y + other.height))

  @x <= other.right() and other.x <= @right() and @y <= other.bottom() and other.y <= @bottom()
}
