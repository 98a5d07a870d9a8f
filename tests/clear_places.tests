// Controls whose corners are all taken, as a row's are by an icon at each end.

import keylabels { Control, Hints, Pane, Rect, Screen, Side }

// A badge is 12 by 14 for one key, and 20 by 14 for two.
const pixels = Screen {
  viewport: Rect { x: 0, y: 0, width: 800, height: 600 },
  key_width: 8,
  badge_height: 14,
  badge_padding: 2,
}

fn control(name: Str, x: Int, y: Int, width: Int, height: Int) -> Control {
  Control { id: "{name} {y}", name, rect: Rect { x, y, width, height } }
}

// The top left corner of each control's badge.
fn corners(controls: [Control], screen: Screen = pixels) -> List<(Int, Int)> {
  by_id = Map.of(Hints(controls, screen).badges(), badge => (badge.id, badge.rect))
  controls.map(each => (by_id[each.id].x, by_id[each.id].y))
}

fn row_with_icons(y: Int, width: Int) -> List<Control> {
  [
    control("Row", 0, y, width, 24),
    control("Delete", 0, y, 24, 24),
    control("Star", width - 24, y, 24, 24),
  ]
}

test "a row and the icons at its ends each wear their own badge" {
  tops = List.filled_by(25, at => 24 * at)
  expect corners(tops.flat_map(y => row_with_icons(y, 800)))
    == tops.flat_map(y => [(24, y), (0, y), (776, y)])
}

test "a clear corner comes before the rest of the top edge" {
  expect corners(row_with_icons(0, 800)[..2]) == [(788, 0), (0, 0)]
}

test "a row's badge isn't hidden by those of buttons that are listed before it" {
  lines = List.filled_by(24, y => y)
  controls = lines.flat_map(y => {
    [control("Delete", 0, y, 2, 1), control("Star", 78, y, 2, 1), control("Row", 0, y, 80, 1)]
  })

  expect corners(controls, Screen.of_cells(80, 24))
    == lines.flat_map(y => [(0, y), (78, y), (2, y)])
}

fn column(side: Side?) -> List<Control> {
  [
    Control { ..control("Column", 100, 100, 100, 300), side },
    control("Title", 100, 100, 100, 30),
    control("Add", 100, 370, 100, 30),
  ]
}

test "if its top edge is taken, a badge goes down its left edge" {
  expect corners(column(none)) == [(100, 130), (100, 100), (100, 370)]
}

test "a clear bottom corner comes before the rest of the left edge" {
  expect corners(column(none)[..2]) == [(100, 386), (100, 100)]
}

test "a free side comes before a clear place" { expect corners(column(:left))[0] == (88, 100) }

test "a gap is a clear place only if all of the badge fits there" {
  expect corners(row_with_icons(0, 60))[0] == (24, 0)
  expect corners(row_with_icons(0, 59))[0] == (59, 0)
}

test "a clear place is on the chosen rectangle, and on no disabled control" {
  icons = [200, 776].map(x => Control { ..control("Icon {x}", x, 100, 24, 24), is_disabled: true })
  pane = Pane { id: "empty", rect: Rect { x: 0, y: 90, width: 200, height: 100 } }
  hints = Hints([control("Row", 0, 100, 800, 24)] + icons, pixels, panes: [pane])
  expect hints.badges().map(badge => (badge.rect.x, badge.rect.y)) == [(224, 100)]
}
