// Labels 3,000 controls, more than a screen shows, both spread out and in one pile. Then it
// replaces them all, until their labels can no longer all be held.

import keylabels { Control, Hints, Rect, Screen }

const most = 3_000

const screen = Screen {
  viewport: Rect { x: 0, y: 0, width: 8000, height: 4000 },
  key_width: 8,
  badge_height: 14,
}

const words: List<Text> = ["Open", "Save", "File", "Row", "Édit", "Delete", "Quit"]

fn controls(count: Size, spacing: Int, page: Int = 0) -> List<Control> {
  List.filled_by(count, at => {
    rect = Rect { x: at % 200 * spacing, y: at / 200 * spacing, width: 36, height: 20 }
    name = "{words[at % 7]} {words[at / 7 % 7]} {at}"
    Control { id: "{page} {at}", name, rect, importance: at % 10 }
  })
}

fn check(count: Size, spacing: Int) {
  started = Clock.monotonic()
  var hints = Hints(controls(count, spacing), screen)
  Console.print("{count} controls, {spacing} apart: {Clock.monotonic() - started}")

  badges = hints.badges()
  if badges.size != count { panic("a control has no badge") }

  // In sorted order, a label that begins another comes just before one that it begins.
  labels = badges.map(badge => badge.label).sorted()
  for at in 1..count {
    if labels[at].starts_with(labels[at - 1]) { panic("one label begins another") }
  }

  outcomes = badges[0].label.char_list().map(key => hints.press(key))
  if outcomes.last() != :chosen(badges[0].id) { panic("a label didn't choose its control") }
}

fn check_holding(count: Size, pages: Size) {
  var hints = Hints(controls(count, 40), screen)
  for page in 1..pages {
    before = Set.of(hints.badges().map(badge => badge.label))
    started = Clock.monotonic()
    hints.update(controls(count, 40, page), screen)
    if page == pages - 1 {
      Console.print("{count} controls, page {pages}: {Clock.monotonic() - started}")
    }

    badges = hints.badges()
    if badges.size != count { panic("a control has no badge") }
    for badge in badges {
      if before.has(badge.label) { panic("a label passed straight to a newcomer") }
    }
  }
}

fn main() {
  check(500, 40)
  check(most, 40)
  check(most, 0)
  check_holding(300, 10)
  check_holding(most, 10)
}
