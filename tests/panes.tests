// Controls in lists, menus and dialogs.

import keylabels { Control, Hints, Pane, Problem, Rect, Screen }

// A one-key badge is 12 by 14.
const screen = Screen {
  viewport: rect(0, 0, 800, 600),
  key_width: 8,
  badge_height: 14,
  badge_padding: 2,
}

fn rect(x: Int, y: Int, width: Int, height: Int) -> Rect { Rect { x, y, width, height } }

// A control whose id is its name.
fn control(name: Str, rect: Rect, pane: Text? = none) -> Control {
  Control { id: name, name, rect, pane }
}

fn button(name: Str, x: Int, y: Int, pane: Text? = none) -> Control {
  control(name, rect(x, y, 80, 30), pane)
}

// Each badge's control, label and corner.
fn summary(hints: Hints) -> Text {
  hints.badges()
    .map(badge => "{badge.id}={badge.label}@{badge.rect.x},{badge.rect.y}")
    .sorted()
    .join(" ")
}

fn toolbar() -> List<Control> { [button("Open", 10, 10), button("Download", 100, 10)] }

// A new round fails with this problem, and so does an update, which changes nothing.
fn expect_refused(controls: [Control], panes: [Pane], problem: Problem) {
  var problems = List<Problem>(), hints = Hints(toolbar(), screen)
  _ = Hints(controls, screen, panes: panes) catch e { problems.push(e) }
  if each(false, true) { _ = hints.press('z') }
  hints.update(controls, screen, panes) catch e { problems.push(e) }
  expect problems == [problem, problem]
  expect summary(hints) == "Download=d@100,10 Open=o@10,10"
  expect hints.press('d') == :chosen("Download")
}

const menu = Pane { id: "menu", rect: rect(0, 90, 200, 100) }

test "two panes can't share an id" { expect_refused([], [menu, menu], :duplicate_pane("menu")) }

test "a control's pane has to be listed, even if the control is disabled or off the screen" {
  stray = Control { ..button("Copy", each(0, 900), 90, "menu"), is_disabled: each(false, true) }
  expect_refused([stray], [], :unlisted_pane("menu"))
}

test "a pane's parent has to be listed before it" {
  sub = Pane { ..menu, id: "sub", parent: "menu" }
  expect_refused([], [sub, menu], :unlisted_parent("menu"))
  expect_refused([], [sub], :unlisted_parent("menu"))
  expect_refused([], [Pane { ..menu, parent: "menu" }], :unlisted_parent("menu"))
}

test "of several faults, the controls' ids come first, and then the panes" {
  stray = button("Copy", 0, 90, "other")
  expect_refused([stray, stray], [menu, menu], :duplicate_id("Copy"))
  expect_refused([stray], [menu, menu], :duplicate_pane("menu"))
}

test "a pane and a control may share an id" {
  expect summary(Hints([button("menu", 0, 90, "menu")], screen, panes: [menu])) == "menu=m@0,90"
}
