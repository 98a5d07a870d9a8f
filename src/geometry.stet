// Rectangles, in whatever whole units the caller draws with, such as pixels or a terminal's cells.

// These are the 32 bits that window systems give a position.
pub type Coordinate = Int where -0x8000_0000 <= it <= 0x7fff_ffff
pub type Extent = Int where 0 <= it <= 0x7fff_ffff

// x grows to the right and y grows downward. The right and bottom edges are outside the rectangle.
pub data Rect { x: Coordinate, y: Coordinate, width: Extent, height: Extent }
  where x + width <= 0x7fff_ffff and y + height <= 0x7fff_ffff
