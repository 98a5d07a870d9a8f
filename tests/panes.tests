// Controls in lists, menus and dialogs.

import keylabels { Control, Hints, Keyboard, Pane, Problem, Rect }
import ./helpers { badge_summary, button, cell, control, pixels, rect, terminal }

fn toolbar() -> List<Control> { [button("Open", 10, 10), button("Download", 100, 10)] }

// A new round fails with this problem, and so does an update, which changes nothing.
fn expect_refused(controls: [Control], panes: [Pane], problem: Problem) {
  var problems = List<Problem>(), hints = Hints(toolbar(), pixels)
  _ = Hints(controls, pixels, panes: panes) catch e { problems.push(e) }
  if each(false, true) { _ = hints.press('z') }
  hints.update(controls, pixels, panes) catch e { problems.push(e) }
  expect problems == [problem, problem]
  expect badge_summary(hints) == "Open=o@10,10 Download=d@100,10"
  expect hints.press('d') == :chosen("Download")
}

const menu = Pane { id: "menu", rect: rect(0, 90, 200, 100) }

test "two panes can't share an id" { expect_refused([], [menu, menu], :duplicate_pane("menu")) }

test "a control's pane has to be listed, even if the control is disabled or off the screen" {
  stray = Control { ..button("Copy", each(0, 900), 90, "menu"), is_disabled: each(false, true) }
  expect_refused([stray], [], :unlisted_pane("menu"))
}

test "a pane's parent has to be listed before it" {
  sub = Pane { ..menu, id: "sub", parent: "menu" }
  expect_refused([], [sub, menu], :unlisted_parent("menu"))
  expect_refused([], [sub], :unlisted_parent("menu"))
  expect_refused([], [Pane { ..menu, parent: "menu" }], :unlisted_parent("menu"))
}

test "of several faults, the controls' ids come first, and then the panes" {
  stray = button("Copy", 0, 90, "other")
  expect_refused([stray, stray], [menu, menu], :duplicate_id("Copy"))
  expect_refused([stray], [menu, menu], :duplicate_pane("menu"))
}

test "a pane and a control may share an id" {
  expect badge_summary(Hints([button("menu", 0, 90, "menu")], pixels, panes: [menu]))
    == "menu=m@0,90"
}

// A list under a toolbar, whose first row is at `top`.
fn scrolled_list(top: Int) -> Hints {
  controls = [
    control("Delete", rect(0, 0, 100, 40)),
    control("Lunch", rect(0, top, 800, 24), "list"),
    control("Invoice", rect(0, top + 24, 800, 24), "list"),
    control("Photos", rect(0, top + 48, 800, 24), "list"),
  ]

  Hints(controls, pixels, panes: [Pane { id: "list", rect: rect(0, 40, 800, 560) }])
}

test "a row that scrolls under a toolbar has a badge until it's a sliver" {
  var hints = scrolled_list(18)
  expect badge_summary(hints) == "Delete=d@0,0 Invoice=i@0,42 Photos=p@0,66"
  expect hints.press('l') == :no_match
  expect badge_summary(scrolled_list(32))
    == "Delete=d@0,0 Lunch=l@0,40 Invoice=i@0,56 Photos=p@0,80"
}

test "a pane that's outside its parent shows nothing, and nor does its child" {
  panes = [
    menu,
    Pane { id: "away", rect: rect(300, 300, 200, 200), parent: "menu" },
    Pane { id: "inner", rect: pixels.viewport, parent: "away" },
  ]

  controls = [button("Copy", 300, 300, "away"), button("Paste", 0, 90, "inner")]
  expect badge_summary(Hints(controls, pixels, panes: panes)) == ""
}

const dialog = Pane { id: "dialog", rect: rect(200, 200, 400, 200), is_modal: true }

test "a modal pane blocks what's behind it, but not its own controls or a later pane's" {
  keyboard = Keyboard { ..Keyboard.qwerty(), reserved_labels: Map.of_pairs([("Help", "?")]) }
  choices = Pane { id: "choices", rect: rect(550, 300, 150, 200) }
  controls = [
    button("Save", 10, 10),
    button("Help", 100, 10),
    button("Send", 220, 350, "dialog"),
    button("Copy", 560, 450, "choices"),
  ]

  var hints = Hints(controls, pixels, keyboard, panes: [dialog, choices])
  expect badge_summary(hints) == "Send=s@220,350 Copy=c@560,450"
  expect hints.press('?') == :unavailable("Help")
  expect badge_summary(Hints(controls, pixels, keyboard, panes: [choices, dialog]))
    == "Send=s@220,350"
}

test "a modal pane blocks even if it's empty or off the screen" {
  modal = Pane { ..dialog, rect: each(rect(900, 0, 50, 50), rect(0, 0, 0, 0)) }
  var hints = Hints(toolbar(), pixels)
  if each(false, true) { _ = hints.press('z') }
  hints.update(toolbar(), pixels, [modal])
  expect badge_summary(hints) == "" and hints.press('d') == :unavailable("Download")
  hints.backspace()
  hints.update(toolbar(), pixels)
  expect hints.press('d') == :chosen("Download")
}

test "a pane that's listed after a modal one isn't blocked, even if its parent is" {
  main = Pane { id: "main", rect: pixels.viewport }
  list = Pane { id: "list", rect: rect(0, 40, 800, 560), parent: "main" }
  controls = [button("OK", 220, 350, "dialog"), button("Delete", 10, 50, "list")]
  expect badge_summary(Hints(controls, pixels, panes: [main, dialog, list])) == "Delete=d@10,50"
  expect badge_summary(Hints(controls, pixels, panes: [main, list, dialog])) == "OK=o@220,350"
}

test "after an ignored key, a dialog has no badges until the next round" {
  controls = [button("Save", 10, 10), button("OK", 220, 350, "dialog")]
  var hints = Hints(controls[..1], pixels)
  expect hints.press('1') == :no_match
  hints.update(controls, pixels, [dialog])
  expect hints.badges().is_empty()
  expect hints.press('o') == :no_match
  expect hints.press('s') == :unavailable("Save")

  earlier = each(Map<Text, Text>(), hints.history)
  expect badge_summary(Hints(controls, pixels, earlier: earlier, panes: [dialog])) == "OK=o@220,350"
}

test "the modal pane of an update that fails blocks nothing" {
  expect_refused(toolbar() + [button("Copy", 0, 90, "menu")], [dialog], :unlisted_pane("menu"))
}

test "a child is cut to its parent, and hides its parent's own controls" {
  panes = [
    Pane { id: "page", rect: rect(0, 100, 400, 300) },
    Pane { id: "table", rect: rect(300, 50, 300, 200), parent: "page" },
  ]

  controls = [
    control("Above", rect(310, 60, 60, 20), "table"),
    control("Cell", rect(310, 95, 60, 20), "table"),
    control("Right", rect(420, 150, 60, 20), "table"),
    control("Under", rect(320, 200, 60, 20), "page"),
  ]

  expect badge_summary(Hints(controls, pixels, panes: panes)) == "Cell=c@310,100"

  // The part that's cut off hides nothing.
  expect badge_summary(Hints([button("Far", 420, 150)], pixels, panes: panes)) == "Far=f@420,150"
}

fn lunch() -> Control { control("Lunch", rect(0, 100, 800, 24)) }

fn row_under_menu(x: Int) -> Text {
  controls = [lunch(), control("Copy", rect(x, 90, 200, 30), "menu")]
  badge_summary(Hints(controls, pixels, panes: [Pane { ..menu, rect: rect(x, 90, 200, 100) }]))
}

test row_under_menu {
  0   => "Lunch=l@200,100 Copy=c@0,90"
  100 => "Lunch=l@0,100 Copy=c@100,90"
  5   => "Lunch=l@205,100 Copy=c@5,90"
}

fn row_behind(rects: [Rect]) -> Text {
  panes = rects.map(each => Pane { id: "{each.x}", rect: each })
  badge_summary(Hints([lunch()], pixels, panes: panes))
}

test "empty panes hide a row, unless they leave more than a sliver in one piece" {
  expect row_behind([rect(0, 102, 780, 100)]) == "Lunch=l@780,100"
  expect row_behind([rect(0, 102, 789, 100)]) == ""
  expect row_behind([rect(0, 90, 400, 50), rect(400, 90, 400, 50)]) == ""
}

fn open_popup(edit hints: Hints) {
  popup = Pane { id: "popup", rect: rect(95, 0, 200, 100) }
  hints.update(toolbar() + [button("Delete", 100, 10, "popup")], pixels, [popup])
}

test "the label of a control that a pane covers is held until the pane goes" {
  var hints = Hints(toolbar(), pixels)
  expect badge_summary(hints) == "Open=o@10,10 Download=d@100,10"
  open_popup(edit hints)
  expect badge_summary(hints) == "Open=o@10,10 Delete=l@100,10"
  if each(false, true) {
    expect hints.press('d') == :unavailable("Download")
  } else {
    hints.update(toolbar(), pixels)
    expect badge_summary(hints) == "Open=o@10,10 Download=d@100,10"
  }
}

test "a pane that comes during typing covers a control, and gets no labels" {
  var hints = Hints(toolbar(), pixels)
  _ = hints.press('z')
  open_popup(edit hints)
  expect badge_summary(hints) == "Open=o@10,10"
  expect hints.press('d') == :unavailable("Download")
}

// Where the badge of Go is on a terminal. It's at 5,5, and one cell is too narrow for its label.
fn go_badge(pane: Text?, others: [Control], panes: [Pane]) -> Text {
  keyboard = Keyboard { ..Keyboard.qwerty(), reserved_labels: Map.of_pairs([("Go", "go")]) }
  badge_summary(Hints([cell("Go", 5, pane)] + others, terminal, keyboard, panes: panes))
}

test "a control that's hidden or cut off is nobody's neighbor" {
  stop = cell("Stop", 6, is_disabled: true)
  expect go_badge("pad", [stop], [Pane { id: "pad", rect: rect(0, 0, 20, 10) }]) == "Go=go@5,5"
  far = Pane { id: "far", rect: rect(30, 0, 20, 10) }
  expect go_badge(none, [cell("Stop", 6, "far")], [far]) == "Go=go@5,5"
}

test "a badge keeps off what's outside its pane, and off a pane in front" {
  expect go_badge("pad", [], [Pane { id: "pad", rect: rect(0, 0, 6, 10) }]) == "Go=go@4,5"
  expect go_badge(none, [], [Pane { id: "pad", rect: rect(6, 0, 20, 10) }]) == "Go=go@4,5"
}

test "a badge that has to hang over its pane keeps off a blocked control" {
  narrow = Pane { id: "narrow", rect: rect(5, 0, 1, 10), is_modal: true }
  expect go_badge("narrow", [], [narrow]) == "Go=go@5,5"
  expect go_badge("narrow", [cell("Stop", 6)], [narrow]) == "Go=go@4,5"
}

test "badges that fit overlap each other before they leave their pane" {
  area = rect(100, 100, 12, 14)
  controls = [control("Ant", area, "slot"), control("Bee", area, "slot")]
  hints = Hints(controls, pixels, panes: [Pane { id: "slot", rect: area }])
  expect badge_summary(hints) == "Ant=a@100,100 Bee=b@100,100"
}
