// Labels 3,000 controls, more than a screen shows, both spread out and in one pile. Then it
// replaces them all, until their labels can no longer all be held, and filters them down to a few.
// Last, it puts them in and behind panes, has them ask for sides, and has their badges line the
// edges of one rectangle.

import keylabels { Control, Hints, Pane, Rect, Screen, Side }

const most = 3_000

const screen = Screen {
  viewport: Rect { x: 0, y: 0, width: 8000, height: 4000 },
  key_width: 8,
  badge_height: 14,
}

const words: List<Text> = ["Open", "Save", "File", "Row", "Édit", "Delete", "Quit"]

fn controls(count: Size, spacing: Int, page: Int = 0) -> List<Control> {
  List.filled_by(count, at => {
    rect = Rect { x: at % 200 * spacing, y: at / 200 * spacing, width: 36, height: 20 }
    name = "{words[at % 7]} {words[at / 7 % 7]} {at}"
    Control { id: "{page} {at}", name, rect, importance: at % 10 }
  })
}

fn check(count: Size, spacing: Int) {
  started = Clock.monotonic()
  var hints = Hints(controls(count, spacing), screen)
  Console.print("{count} controls, {spacing} apart: {Clock.monotonic() - started}")

  badges = hints.badges()
  if badges.size != count { panic("a control has no badge") }

  // In sorted order, a label that begins another comes just before one that it begins.
  labels = badges.map(badge => badge.label).sorted()
  for at in 1..count {
    if labels[at].starts_with(labels[at - 1]) { panic("one label begins another") }
  }

  outcomes = badges[0].label.char_list().map(key => hints.press(key))
  if outcomes.last() != :chosen(badges[0].id) { panic("a label didn't choose its control") }
}

fn check_holding(count: Size, pages: Size) {
  var hints = Hints(controls(count, 40), screen)
  for page in 1..pages {
    before = Set.of(hints.badges().map(badge => badge.label))
    started = Clock.monotonic()
    hints.update(controls(count, 40, page), screen)
    if page == pages - 1 {
      Console.print("{count} controls, page {pages}: {Clock.monotonic() - started}")
    }

    badges = hints.badges()
    if badges.size != count { panic("a control has no badge") }
    for badge in badges {
      if before.has(badge.label) { panic("a label passed straight to a newcomer") }
    }
  }
}

fn check_filtering(count: Size) {
  all = controls(count, 40)
  var hints = Hints(all, screen)
  before = copy hints.history
  hints.update(all.last_items(10), screen)
  if hints.history != before { panic("filtering changed a label") }
}

// Overlapping panes that step down to the right, each with a share of the controls.
fn check_cascade(count: Size, pane_count: Size) {
  panes = List.filled_by(pane_count, at => {
    Pane { id: "{at}", rect: Rect { x: 10 * at, y: 30 * at, width: 7000, height: 900 } }
  })

  spread = List.filled_by(count, at => {
    (layer, column) = (at % pane_count, at / pane_count)
    rect = Rect { x: 10 * layer + 40 * column, y: 30 * layer + 15, width: 36, height: 20 }
    Control { id: "{at}", name: words[at % 7], rect, pane: "{layer}" }
  })

  check_panes("in a cascade of", spread, panes)
}

// A pile of large controls behind thin panes that cross, which leave an opening only at the bottom.
fn check_lattice(count: Size, pane_count: Size) {
  side = 3 * pane_count
  panes = List.filled_by(pane_count, at => {
    across = Rect { x: 0, y: 3 * at, width: side, height: 1 }
    down = Rect { x: 3 * at, y: 0, width: 1, height: side }
    Pane { id: "{at}", rect: if at % 2 == 0 { down } else { across } }
  })

  rect = Rect { x: 0, y: 0, width: side, height: side + 14 }
  check_panes(
    "behind a lattice of",
    controls(count, 0).map(each => Control { ..each, rect }),
    panes,
  )
}

fn check_panes(layout: Str, all: [Control], panes: [Pane]) {
  started = Clock.monotonic()
  hints = Hints(all, screen, panes: panes)
  Console.print("{all.size} controls {layout} {panes.size} panes: {Clock.monotonic() - started}")
  if hints.badges().size != all.size { panic("a reachable control has no badge") }
}

// Icons that ask for each side in turn, of which the first `granted` should get it.
fn check_sides(count: Size, spacing: Int, granted: Size) {
  icons = List.filled_by(count, at => {
    (x, y) = (40 + at % 100 * spacing, 40 + at / 100 * spacing)
    rect = Rect { x, y, width: 16, height: 16 }
    Control { id: "{at}", name: words[at % 7], rect, side: Side.all[at % 4] }
  })

  started = Clock.monotonic()
  badges = Hints(icons, screen).badges().reversed()
  Console.print("{count} controls with sides, {spacing} apart: {Clock.monotonic() - started}")
  if badges.size != count { panic("a control has no badge") }
  for at, icon in icons[..granted] {
    if badges[at].rect.overlaps(icon.rect) { panic("a badge hides an icon whose side is free") }
  }
}

// A pile of controls that are large enough for every badge to have a clear place, though not all
// along the top.
fn check_edges(count: Size) {
  rect = Rect { x: 0, y: 0, width: 8 * count, height: 14 * count }
  pile = controls(count, 0).map(each => Control { ..each, rect })
  started = Clock.monotonic()
  badges = Hints(pile, Screen { ..screen, viewport: rect }).badges()
  Console.print("{count} badges along two edges: {Clock.monotonic() - started}")
  if badges.size != count { panic("a control has no badge") }
  for at, badge in badges {
    if badges[..at].any(other => other.rect.overlaps(badge.rect)) { panic("a badge hides another") }
  }
}

fn main() {
  check(500, 40)
  check(most, 40)
  check(most, 0)
  check_holding(300, 10)
  check_holding(most, 10)
  check_filtering(most)
  check_cascade(500, 30)
  check_lattice(500, 30)
  check_cascade(most, 100)
  check_lattice(most, 100)
  check_sides(most, 70, granted: most)
  check_sides(most, 0, granted: 4)
  check_edges(most)
}
