// Gives visible controls short labels, and narrows them as the user types until one is chosen.

pub module

import ./src/assignment { assign }
import ./src/controls as control_list
import ./src/geometry
import ./src/keyboard as keys
import ./src/placement
import ./src/roster { Roster }

pub type Extent = geometry.Extent

pub type Coordinate = geometry.Coordinate

pub type Badge = placement.Badge
pub type Control = control_list.Control
pub type Keyboard = keys.Keyboard
pub type Problem = control_list.Problem
pub type Rect = geometry.Rect
pub type Screen = placement.Screen

// What a key did.
pub type Outcome =
  // More keys are needed, and these badges remain.
  | narrowed(List<Badge>)
  // It finished the label of the control with this id.
  | chosen(Text)
  // It finished the label of the control with this id, but that control isn't on the screen.
  | unavailable(Text)
  // No label goes on with it, so it was ignored.
  | no_match

// One round of hints, from showing the badges to choosing a control.
pub type Hints {
  keyboard: Keyboard,
  roster: Roster,
  // Every visible control's badge, in the order to draw them.
  all_badges: List<Badge>,
  // The keys that have been accepted. Each remaining badge's label begins with them.
  pub readonly typed: Text = "",
  // Whether any key has been pressed, even one that was ignored or taken back.
  pub readonly has_begun: Bool = false,
  // The labels to pass as `earlier` to the next round. They're this round's, and those of controls
  // that are out of sight if nothing has taken them since.
  pub readonly history: Map<Text, Text>,
}

// Labels the visible controls. They keep their `earlier` labels, which are by id, where possible.
pub fn Hints.new(
  controls: [Control],
  screen: Screen,
  keyboard: Keyboard = Keyboard.qwerty(),
  earlier: Map<Text, Text> = Map(),
) -> Hints fails Problem {
  control_list.check_ids(controls)
  roster = assign(placement.visible(controls, screen), keyboard, earlier)
  all_badges = lay_out(controls, roster, screen)
  history = remember(earlier, roster)
  Hints { keyboard: copy keyboard, roster, all_badges, history }
}

// Follows the controls as they move, appear and disappear. Once typing has begun, only the badges
// move: a control that has no label has to wait for the next round. A failure changes nothing.
pub fn Hints.update(edit self, controls: [Control], screen: Screen) fails Problem {
  if @has_begun {
    control_list.check_ids(controls)
    @all_badges = lay_out(controls, @roster, screen)
  } else {
    self = Hints(controls, screen, @keyboard, @history)
  }
}

// The badges that remain, in the order to draw them, so that the most important ends up on top.
pub fn Hints.badges(self) -> List<Badge> {
  @all_badges.filter(badge => badge.label.starts_with(@typed))
}

pub fn Hints.press(edit self, key: Char) -> Outcome {
  @has_begun = true

  // An absent control's label is followed too. If its first key were ignored, its second would be
  // taken for the start of some other label.
  attempt = "{@typed}{key}"
  if not @roster.labels.any((_, label) => label.starts_with(attempt)) { return :no_match }

  @typed = attempt
  id = @roster.owner(@typed) else return :narrowed(@badges())
  if @all_badges.any(badge => badge.id == id) { :chosen(id) } else { :unavailable(id) }
}

// Takes back the last key that was accepted, if there is one.
pub fn Hints.backspace(edit self) { _ = @typed.pop() }

fn lay_out(controls: [Control], roster: Roster, screen: Screen) -> List<Badge> {
  placement.place(control_list.ranked(controls), roster.labels, screen).reversed()
}

// A label that has been taken is forgotten, or its old owner could come back and take it away.
fn remember(earlier: Map<Text, Text>, roster: Roster) -> Map<Text, Text> {
  var history = earlier.filter((_, label) => roster.is_free(label))
  for id, label in roster.labels { history[id] = label }
  history
}
