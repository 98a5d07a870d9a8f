// The screens, controls and summaries that tests share.

import keylabels { Control, Hints, Rect, Screen, Side }

// A badge is 12 by 14 for one key, and 20 by 14 for two.
pub const pixels = Screen {
  viewport: rect(0, 0, 800, 600),
  key_width: 8,
  badge_height: 14,
  badge_padding: 2,
}

pub const terminal = Screen.of_cells(80, 24)

pub fn rect(x: Int, y: Int, width: Int, height: Int) -> Rect { Rect { x, y, width, height } }

// A control whose id is its name, as are those below.
pub fn control(name: Str, rect: Rect, pane: Text? = none, side: Side? = none) -> Control {
  Control { id: name, name, rect, pane, side }
}

pub fn button(name: Str, x: Int, y: Int, pane: Text? = none, side: Side? = none) -> Control {
  control(name, rect(x, y, 80, 30), pane, side)
}

// One cell of a terminal, on line 5.
pub fn cell(name: Str, x: Int, pane: Text? = none, is_disabled: Bool = false) -> Control {
  Control { ..control(name, rect(x, 5, 1, 1), pane), is_disabled }
}

// A control on each line of a terminal. The `favorite` is more important than the rest.
pub fn column(names: [Text], favorite: Text? = none) -> List<Control> {
  List.filled_by(names.size, y => {
    Control { ..control(names[y], rect(0, y, 9, 1)), importance: Int(favorite == names[y]) }
  })
}

// The label on each badge, by its control's id.
pub fn labels(hints: Hints) -> Map<Text, Text> {
  Map.of(hints.badges(), badge => (badge.id, badge.label))
}

// Each badge's control and label. Both summaries list the badges in the order that they're placed,
// which is the reverse of how they're drawn: the most important first, and then as listed.
pub fn label_summary(hints: Hints) -> Text {
  hints.badges().reversed().map(badge => "{badge.id}={badge.label}").join(" ")
}

// Each badge's control, label and top left corner.
pub fn badge_summary(hints: Hints) -> Text {
  badges = hints.badges().reversed()
  badges.map(badge => "{badge.id}={badge.label}@{badge.rect.x},{badge.rect.y}").join(" ")
}

// The models' own test, which is kept apart from the package's.
pub fn clash(a: Str, b: Str) -> Bool { a.starts_with(b) or b.starts_with(a) }
