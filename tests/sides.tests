// Controls that ask for their badge on one side.

import keylabels { Control, Hints, Keyboard, Pane, Screen, Side }
import ./helpers { badge_summary, button, control, pixels, rect }

// An icon that's narrower than its badge.
fn star(x: Int, y: Int, side: Side?) -> Control { control("Star", rect(x, y, 16, 16), side: side) }

fn open(controls: [Control], panes: [Pane] = []) -> Hints {
  var keyboard = Keyboard.qwerty()
  if controls.any(each => each.id == "Star") { keyboard.reserved_labels["Star"] = "st" }
  Hints(controls, pixels, keyboard, panes: panes)
}

fn placed(controls: [Control], panes: [Pane] = []) -> Text { badge_summary(open(controls, panes)) }

test "a badge lies just outside the edge that its control asks for" {
  expect placed([button("Save", 100, 100, side: :left)]) == "Save=s@88,100"
  expect placed([button("Save", 100, 100, side: :right)]) == "Save=s@180,100"
  expect placed([button("Save", 100, 100, side: :above)]) == "Save=s@100,86"
  expect placed([button("Save", 100, 100, side: :below)]) == "Save=s@100,130"
  expect placed([button("Save", 100, 100)]) == "Save=s@100,100"
}

test "a badge that's wider than its icon can be on any side of it" {
  expect open([star(100, 100, :left)]).badges()[0].rect == rect(80, 100, 20, 14)
  expect placed([star(100, 100, :right)]) == "Star=st@116,100"
  expect placed([star(100, 100, :above)]) == "Star=st@100,86"
  expect placed([star(100, 100, :below)]) == "Star=st@100,116"
}

test "a side is ignored unless its spot is wholly in the viewport" {
  expect placed([button("Save", 12, 100, side: :left)]) == "Save=s@0,100"
  expect placed([button("Save", 11, 100, side: :left)]) == "Save=s@11,100"
  expect placed([button("Save", 100, 556, side: :below)]) == "Save=s@100,586"
  expect placed([button("Save", 100, 557, side: :below)]) == "Save=s@100,557"

  // It isn't slid along the edge to fit, either.
  expect placed([star(780, 100, :above)]) == "Star=st@780,86"
  expect placed([star(781, 100, :above)]) == "Star=st@780,100"
}

test "a side that's past the range of positions is ignored" {
  corner = each(-0x8000_0000, 0x7fff_ffff - 30)
  viewport = rect(corner, corner, 30, 30)
  hints = Hints([control("Save", viewport, side: each(Side.all))], Screen { ..pixels, viewport })
  expect badge_summary(hints) == "Save=s@{corner},{corner}"
}

test "where two sides overlap, the badge that's placed first has its own" {
  (first, second) = (button("Open", 100, 100, side: :right), button("Save", 200, 100, side: :left))
  expect placed([first, second]) == "Open=o@180,100 Save=s@200,100"
  expect placed([first, Control { ..second, importance: 1 }]) == "Save=s@188,100 Open=o@100,100"

  apart = button("Save", 204, 100, side: :left)
  expect placed([Control { ..first, importance: each(0, 1) }, apart])
    == "Open=o@180,100 Save=s@192,100"
  expect placed([first, Control { ..apart, importance: 1 }]) == "Save=s@192,100 Open=o@180,100"
}

test "asking for a side doesn't bring a control's turn forward" {
  row = control("Lunch", rect(80, 100, 400, 24))
  expect placed([row, star(100, 100, :left)]) == "Lunch=l@80,100 Star=st@100,100"
  expect placed([star(100, 100, :left), row]) == "Star=st@80,100 Lunch=l@468,100"
}

const list = Pane { id: "list", rect: rect(0, 40, 800, 560) }

fn row_in_list(side: Side) -> Control {
  Control { ..control("Lunch", rect(100, 32, 400, 24), side: side), pane: "list" }
}

test "a side is an edge of the chosen rectangle" {
  expect placed([row_in_list(:left)], [list]) == "Lunch=l@88,40"
  expect placed([row_in_list(:right)], [list]) == "Lunch=l@500,40"
  expect placed([row_in_list(:below)], [list]) == "Lunch=l@100,56"
}

test "a side doesn't take a badge out of its pane" {
  expect placed([row_in_list(:above)], [list]) == "Lunch=l@100,40"
  expect placed([Control { ..star(100, 53, :above), pane: "list" }], [list]) == "Star=st@100,53"
  expect placed([Control { ..star(100, 54, :above), pane: "list" }], [list]) == "Star=st@100,40"
}

test "a side doesn't put a badge on a pane in front" {
  expect placed([button("Save", 100, 0, side: :below)], [list]) == "Save=s@100,0"
  expect placed([star(100, 11, :below)], [list]) == "Star=st@100,11"
  expect placed([star(100, 10, :below)], [list]) == "Star=st@100,26"
}

test "a side doesn't put a badge on a neighbor, even a disabled one" {
  save = button("Save", 100, 100, side: :left)
  expect placed([save, button("Open", 8, 100)]) == "Save=s@88,100 Open=o@8,100"
  expect placed([save, button("Open", 9, 100)]) == "Save=s@100,100 Open=o@9,100"
  expect placed([save, Control { ..button("Open", 9, 100), is_disabled: true }]) == "Save=s@100,100"
}

test "a control that's hidden behind the pane isn't in a side's way" {
  expect placed([row_in_list(:left), button("Open", 20, 40)], [list]) == "Lunch=l@88,40"
}

test "each update gives the sides afresh, even after typing has begun" {
  var hints = open([button("Save", 100, 100, side: :left)])
  if each(false, true) { expect hints.press('z') == :no_match }
  hints.update([button("Save", 300, 200, side: :below)], pixels)
  expect badge_summary(hints) == "Save=s@300,230"
  hints.update([button("Save", 300, 200)], pixels)
  expect badge_summary(hints) == "Save=s@300,200"
  expect hints.press('s') == :chosen("Save")
  hints.update([button("Save", 300, 200, side: :right)], pixels)
  expect badge_summary(hints) == "Save=s@380,200"
}
