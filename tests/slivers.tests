// Controls that are mostly outside the viewport.

import keylabels { Control, Hints, Keyboard, Rect, Screen }
import random
import ./helpers { control, pixels, rect }

fn scrolled_to(y: Int) -> Screen { Screen { ..pixels, viewport: Rect { ..pixels.viewport, y } } }

fn mail_list() -> List<Control> {
  names: List<Text> = ["Lunch", "Invoice", "Photos", "Tax"]
  List.filled_by(names.size, at => control(names[at], rect(0, 24 * at, 800, 24)))
}

// A control's label, and where its badge is.
fn badge_of(id: Str, hints: Hints) -> Text? {
  badge = try hints.badges().first_where(each => each.id == id)
  "{badge.label} at {badge.rect.x},{badge.rect.y}"
}

test "a sliver of a row has no badge, and the next row's stays in its corner" {
  var hints = Hints(mail_list(), scrolled_to(each(22, 13)))
  expect badge_of("Lunch", hints) is none
  expect badge_of("Invoice", hints) == "i at 0,24"
  expect hints.press('l') == :no_match
}

test "half of a row is enough for a badge" {
  expect badge_of("Lunch", Hints(mail_list(), scrolled_to(12))) == "l at 0,12"
}

fn has_badge(x: Int, y: Int, width: Int, height: Int, screen: Screen = scrolled_to(0)) -> Bool {
  only = Control { id: "only", name: "", rect: Rect { x, y, width, height } }
  not Hints([only], screen).badges().is_empty()
}

test "a large control needs to show as much as a one-key badge measures" {
  expect not has_badge(789, 100, 100, 30) and has_badge(788, 100, 100, 30)
  expect has_badge(79, 0, 10, 1, Screen.of_cells(80, 24))
}

test "a small control needs to show half of itself" {
  expect has_badge(100, 100, 8, 8) and has_badge(100, 596, 8, 8)
  expect not has_badge(100, 597, 8, 8)
}

test "however a list is scrolled, no badge lies mostly on another row" (seed: u64) {
  var rng = random.new(seed)
  height = 14 + rng.below(30)
  rows = List.filled_by(50, at => {
    Control { id: "{at}", name: "", rect: Rect { x: 0, y: height * at, width: 800, height } }
  })

  var hints = Hints(rows, scrolled_to(0))
  if rng.below(2) == 0 { _ = hints.press('?') }
  hints.update(rows, scrolled_to(rng.below(100)))
  for badge in hints.badges() {
    for row in rows.filter(each => each.id != badge.id) {
      expect 2 * badge.rect.shared_area(row.rect) <= badge.rect.width * badge.rect.height
    }
  }
}

test "a badge that's cut to the viewport asks only that much of a control" {
  narrow = Screen { ..scrolled_to(0), viewport: Rect { x: 0, y: 0, width: 5, height: 6 } }
  expect has_badge(0, 0, 100, 100, narrow)
  expect not has_badge(1, 0, 100, 100, narrow) and not has_badge(0, 1, 100, 100, narrow)
}

test "a control that becomes a sliver during typing can't be chosen until it's back" {
  var hints = Hints(mail_list(), scrolled_to(0))
  _ = hints.press('x')
  hints.update(mail_list(), scrolled_to(22))
  expect badge_of("Lunch", hints) is none and hints.press('l') == :unavailable("Lunch")
  hints.backspace()
  hints.update(mail_list(), scrolled_to(0))
  expect hints.press('l') == :chosen("Lunch")
}

test "a sliver has no badge even if its label is reserved" {
  keyboard = Keyboard { ..Keyboard.qwerty(), reserved_labels: Map.of_pairs([("Lunch", "?")]) }
  var hints = Hints(mail_list(), scrolled_to(22), keyboard)
  expect badge_of("Lunch", hints) is none and hints.press('?') == :unavailable("Lunch")
}

test "a badge keeps off a sliver" {
  sliver = Control { id: "sliver", name: "", rect: Rect { x: 0, y: -22, width: 30, height: 24 } }
  expect badge_of("Lunch", Hints(mail_list() + [sliver], scrolled_to(0))) == "l at 788,0"
}
