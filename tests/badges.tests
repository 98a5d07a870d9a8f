// Where a round's badges lie, and the order in which they're drawn.

import keylabels { Control, Hints, Keyboard, Rect, Screen }
import random
import ./helpers { column, label_summary, pixels, terminal }

test "the more important control picks its spot first, and is drawn last" {
  rect = Rect { x: 0, y: 0, width: 9, height: 1 }
  controls = [(0, "Low"), (2, "High"), (0, "Tied")].map(((importance, name)) => Control {
    id: name,
    name,
    rect,
    importance,
  })

  var hints = Hints(controls, terminal)
  if each(false, true) { _ = hints.press('x') }
  if each(false, true) { hints.update(controls, terminal) }
  expect label_summary(hints) == "High=h Low=l Tied=t"
  expect hints.badges().map(badge => badge.rect.x) == [1, 8, 0]
}

test "a badge keeps off a control that appeared too late for a label" {
  var hints = Hints(column(["Panel"]), terminal)
  _ = hints.press('x')
  late = Control { id: "late", name: "", rect: Rect { x: 0, y: 0, width: 2, height: 1 } }
  hints.update(column(["Panel"]) + [late], terminal)
  expect hints.badges().map(badge => badge.rect.x) == [8]
}

test "in a grid that's scrolled by part of a row, each whole icon wears its own badge" {
  // The icons are 24 pixels square and their badges are 20 by 14. Two pixels of the top row show.
  viewport = Rect { x: 0, y: 22, width: 9 * 24, height: 9 * 24 - 22 }
  window = Screen { ..pixels, viewport }
  icons = List.filled_by(81, at => {
    rect = Rect { x: at % 9 * 24, y: at / 9 * 24, width: 24, height: 24 }
    Control { id: "{at}", name: "", rect }
  })

  badges = Hints(icons, window, Keyboard.easiest_first("fjdkslagh")).badges()
  bare = icons[9..].filter(icon => {
    not badges.any(badge => badge.id == icon.id and icon.rect.contains(badge.rect))
  })

  expect bare.size == 0
}

test "in any grid, a badge is never on other cells in place of its own" (seed: u64) {
  var rng = random.new(seed)
  (width, height, gap) = (1 + rng.below(30), 1 + rng.below(30), rng.below(3))
  viewport = Rect { x: rng.below(30), y: rng.below(30), width: 120, height: 120 }
  window = Screen { ..pixels, viewport }
  var cells = List<Control>()
  for at in 0..36 {
    rect = Rect { x: at % 6 * (width + gap), y: at / 6 * (height + gap), width, height }
    cells.push(Control { id: "{at}", name: "", rect, importance: rng.below(2) })
  }

  for badge in Hints(cells, window, Keyboard.easiest_first("fjdksl")).badges() {
    own = cells.first_where(cell => cell.id == badge.id) else panic("each badge has a cell")
    shown = own.rect.intersection(viewport) else panic("only a visible cell has a badge")
    under = cells.filter(cell => cell.rect.overlaps(badge.rect))
    expect under.is_empty() or under.has(own)
    if shown.width >= badge.rect.width and shown.height >= badge.rect.height {
      expect under.all(cell => cell == own)
    }
  }
}
