// Controls that ask for their badge on one side.

import keylabels { Control, Hints, Keyboard, Pane, Rect, Screen, Side }

// A one-key badge is 12 by 14.
const screen = Screen {
  viewport: rect(0, 0, 800, 600),
  key_width: 8,
  badge_height: 14,
  badge_padding: 2,
}

fn rect(x: Int, y: Int, width: Int, height: Int) -> Rect { Rect { x, y, width, height } }

// A control whose id is its name.
fn control(name: Str, rect: Rect, side: Side? = none) -> Control {
  Control { id: name, name, rect, side }
}

fn button(name: Str, x: Int, y: Int, side: Side? = none) -> Control {
  control(name, rect(x, y, 80, 30), side)
}

// An icon that's narrower than its badge.
fn star(x: Int, y: Int, side: Side?) -> Control { control("Star", rect(x, y, 16, 16), side) }

fn open(controls: [Control], panes: [Pane] = []) -> Hints {
  var keyboard = Keyboard.qwerty()
  if controls.any(each => each.id == "Star") { keyboard.reserved_labels["Star"] = "st" }
  Hints(controls, screen, keyboard, panes: panes)
}

// Each badge's label and corner, in the order that they're drawn.
fn summary(hints: Hints) -> Text {
  hints.badges().map(badge => "{badge.label}@{badge.rect.x},{badge.rect.y}").join(" ")
}

fn placed(controls: [Control], panes: [Pane] = []) -> Text { summary(open(controls, panes)) }

test "a badge lies just outside the edge that its control asks for" {
  expect placed([button("Save", 100, 100, :left)]) == "s@88,100"
  expect placed([button("Save", 100, 100, :right)]) == "s@180,100"
  expect placed([button("Save", 100, 100, :above)]) == "s@100,86"
  expect placed([button("Save", 100, 100, :below)]) == "s@100,130"
  expect placed([button("Save", 100, 100)]) == "s@100,100"
}

test "a badge that's wider than its icon can be on any side of it" {
  expect open([star(100, 100, :left)]).badges()[0].rect == rect(80, 100, 20, 14)
  expect placed([star(100, 100, :right)]) == "st@116,100"
  expect placed([star(100, 100, :above)]) == "st@100,86"
  expect placed([star(100, 100, :below)]) == "st@100,116"
}

test "a side is ignored unless its spot is wholly in the viewport" {
  expect placed([button("Save", 12, 100, :left)]) == "s@0,100"
  expect placed([button("Save", 11, 100, :left)]) == "s@11,100"
  expect placed([button("Save", 100, 556, :below)]) == "s@100,586"
  expect placed([button("Save", 100, 557, :below)]) == "s@100,557"

  // It isn't slid along the edge to fit, either.
  expect placed([star(780, 100, :above)]) == "st@780,86"
  expect placed([star(781, 100, :above)]) == "st@780,100"
}

test "a side that's past the range of positions is ignored" {
  corner = each(-0x8000_0000, 0x7fff_ffff - 30)
  viewport = rect(corner, corner, 30, 30)
  hints = Hints([control("Save", viewport, each(Side.all))], Screen { ..screen, viewport })
  expect summary(hints) == "s@{corner},{corner}"
}

test "where two sides overlap, the badge that's placed first has its own" {
  (first, second) = (button("Open", 100, 100, :right), button("Save", 200, 100, :left))
  expect placed([first, second]) == "s@200,100 o@180,100"
  expect placed([first, Control { ..second, importance: 1 }]) == "o@100,100 s@188,100"

  apart = button("Save", 204, 100, :left)
  expect placed([Control { ..first, importance: each(0, 1) }, apart]) == "s@192,100 o@180,100"
  expect placed([first, Control { ..apart, importance: 1 }]) == "o@180,100 s@192,100"
}

test "asking for a side doesn't bring a control's turn forward" {
  row = control("Lunch", rect(80, 100, 400, 24))
  expect placed([row, star(100, 100, :left)]) == "st@100,100 l@80,100"
  expect placed([star(100, 100, :left), row]) == "l@468,100 st@80,100"
}

const list = Pane { id: "list", rect: rect(0, 40, 800, 560) }

fn lunch(side: Side) -> Control {
  Control { ..control("Lunch", rect(100, 32, 400, 24), side), pane: "list" }
}

test "a side is an edge of the chosen rectangle" {
  expect placed([lunch(:left)], [list]) == "l@88,40"
  expect placed([lunch(:right)], [list]) == "l@500,40"
  expect placed([lunch(:below)], [list]) == "l@100,56"
}

test "a side doesn't take a badge out of its pane" {
  expect placed([lunch(:above)], [list]) == "l@100,40"
  expect placed([Control { ..star(100, 53, :above), pane: "list" }], [list]) == "st@100,53"
  expect placed([Control { ..star(100, 54, :above), pane: "list" }], [list]) == "st@100,40"
}

test "a side doesn't put a badge on a pane in front" {
  expect placed([button("Save", 100, 0, :below)], [list]) == "s@100,0"
  expect placed([star(100, 11, :below)], [list]) == "st@100,11"
  expect placed([star(100, 10, :below)], [list]) == "st@100,26"
}

test "a side doesn't put a badge on a neighbor, even a disabled one" {
  save = button("Save", 100, 100, :left)
  expect placed([save, button("Open", 8, 100)]) == "o@8,100 s@88,100"
  expect placed([save, button("Open", 9, 100)]) == "o@9,100 s@100,100"
  expect placed([save, Control { ..button("Open", 9, 100), is_disabled: true }]) == "s@100,100"
}

test "a control that's hidden behind the pane isn't in a side's way" {
  expect placed([lunch(:left), button("Open", 20, 40)], [list]) == "l@88,40"
}

test "each update gives the sides afresh, even after typing has begun" {
  var hints = open([button("Save", 100, 100, :left)])
  if each(false, true) { expect hints.press('z') == :no_match }
  hints.update([button("Save", 300, 200, :below)], screen)
  expect summary(hints) == "s@300,230"
  hints.update([button("Save", 300, 200)], screen)
  expect summary(hints) == "s@300,200"
  expect hints.press('s') == :chosen("Save")
  hints.update([button("Save", 300, 200, :right)], screen)
  expect summary(hints) == "s@380,200"
}
