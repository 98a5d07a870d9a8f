// Controls whose corners are all taken, as a row's are by an icon at each end.

import keylabels { Control, Hints, Pane, Rect, Screen, Side }
import ./helpers { control, pixels, rect }

// The top left corner of each control's badge.
fn corners(controls: [Control], screen: Screen = pixels) -> List<(Int, Int)> {
  by_id = Map.of(Hints(controls, screen).badges(), badge => (badge.id, badge.rect))
  controls.map(each => (by_id[each.id].x, by_id[each.id].y))
}

// Each row's controls have the same names, so their ids say which row they're in.
fn in_row(name: Str, rect: Rect) -> Control { Control { id: "{name} {rect.y}", name, rect } }

fn row_with_icons(y: Int, width: Int) -> List<Control> {
  [
    in_row("Row", rect(0, y, width, 24)),
    in_row("Delete", rect(0, y, 24, 24)),
    in_row("Star", rect(width - 24, y, 24, 24)),
  ]
}

test "a row and the icons at its ends each wear their own badge" {
  tops = List.filled_by(25, at => 24 * at)
  expect corners(tops.flat_map(y => row_with_icons(y, 800)))
    == tops.flat_map(y => [(24, y), (0, y), (776, y)])
}

test "a clear corner comes before the rest of the top edge" {
  expect corners(row_with_icons(0, 800)[..2]) == [(788, 0), (0, 0)]
}

test "a row's badge isn't hidden by those of buttons that are listed before it" {
  lines = List.filled_by(24, y => y)
  controls = lines.flat_map(y => {
    [
      in_row("Delete", rect(0, y, 2, 1)),
      in_row("Star", rect(78, y, 2, 1)),
      in_row("Row", rect(0, y, 80, 1)),
    ]
  })

  expect corners(controls, Screen.of_cells(80, 24))
    == lines.flat_map(y => [(0, y), (78, y), (2, y)])
}

fn capped_column(side: Side?) -> List<Control> {
  [
    Control { ..control("Column", rect(100, 100, 100, 300)), side },
    control("Title", rect(100, 100, 100, 30)),
    control("Add", rect(100, 370, 100, 30)),
  ]
}

test "if its top edge is taken, a badge goes down its left edge" {
  expect corners(capped_column(none)) == [(100, 130), (100, 100), (100, 370)]
}

test "a clear bottom corner comes before the rest of the left edge" {
  expect corners(capped_column(none)[..2]) == [(100, 386), (100, 100)]
}

test "a free side comes before a clear place" {
  expect corners(capped_column(:left))[0] == (88, 100)
}

test "a gap is a clear place only if all of the badge fits there" {
  expect corners(row_with_icons(0, 60))[0] == (24, 0)
  expect corners(row_with_icons(0, 59))[0] == (59, 0)
}

test "a clear place is on the chosen rectangle, and on no disabled control" {
  icons =
    [200, 776].map(x => Control { ..control("Icon {x}", rect(x, 100, 24, 24)), is_disabled: true })
  pane = Pane { id: "empty", rect: rect(0, 90, 200, 100) }
  hints = Hints([control("Row", rect(0, 100, 800, 24))] + icons, pixels, panes: [pane])
  expect hints.badges().map(badge => (badge.rect.x, badge.rect.y)) == [(224, 100)]
}
