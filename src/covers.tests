import /tests/helpers { rect }

const square = rect(0, 0, 10, 10)

test "with nothing in the way, the opening is the whole rectangle" {
  cover = each(rect(10, 0, 5, 5), rect(5, 5, 0, 3))
  expect first_opening(square, [cover], 2, 2) == square
}

test "an opening is higher before it's further left, and wider before it's taller" {
  expect first_opening(square, [rect(0, 0, 8, 2)], 2, 2) == rect(8, 0, 2, 10)
  expect first_opening(square, [rect(0, 0, 9, 2)], 2, 2) == rect(0, 2, 10, 8)
  expect first_opening(square, [rect(9, 2, 1, 8)], 2, 2) == rect(0, 0, 10, 2)
  expect first_opening(square, [rect(9, 1, 1, 9)], 2, 2) == rect(0, 0, 9, 10)
}

test "an L that's wide one way and tall the other has no opening" {
  expect first_opening(square, [rect(1, 1, 9, 9)], 2, 2) is none
}

test "an opening can reach across all the coordinates that a rectangle can" {
  huge = rect(each(-0x8000_0000, 0), 0, 0x7fff_ffff, 0x7fff_ffff)
  cover = Rect { ..huge, height: 0x7fff_fffe }
  expect first_opening(huge, [cover], 1, 1) == Rect { ..huge, y: 0x7fff_fffe, height: 1 }
}
