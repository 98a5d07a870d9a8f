// Compares rounds of small random windows with rounds that have no panes.

import keylabels { Control, Hints, Keyboard, Rect }
import random
import ./windows { Window, expect_same_typing, keys, random_window }
import ./helpers { label_summary, terminal }

// The same controls with no panes, where those that are out of reach are off the screen.
fn Window.without_panes(self) -> List<Control> {
  @controls.map(control => {
    x = if @chosen_rect(control) is none { 100 } else { 0 }
    rect = Rect { x, y: 0, width: 1, height: 1 }
    Control { ..control, rect, pane: none, is_disabled: false }
  })
}

test "through a round, a control that's out of reach is like one that's off the screen" (
  seed: u64,
) {
  var rng = random.new(seed)
  var hints = Hints([], terminal, Keyboard.easiest_first(keys))
  var plain = copy hints
  for step in 0..6 {
    window = random_window(edit rng)
    hints.update(window.controls, window.screen, window.panes)
    plain.update(window.without_panes(), window.screen)
    expect label_summary(hints) == label_summary(plain) and hints.history == plain.history
    if step >= 3 { expect_same_typing(edit hints, edit plain, edit rng) }
  }
}
