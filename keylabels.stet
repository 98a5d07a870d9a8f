// Gives reachable controls short labels, and narrows them as the user types until one is chosen.

pub module

import ./src/assignment { Assignment, assign }
import ./src/controls as control_list { has_distinct_ids }
import ./src/geometry
import ./src/holds { Past }
import ./src/keyboard as keys
import ./src/labeling {
  can_hold, has_no_strays, has_room_for_both, has_usable_keys, holds_if_possible, includes,
  is_among, is_best_labeling, is_impossible, is_lowest_limit, is_sound, is_within_limit,
  passes_none_on, respects_importance, spares, spares_if_possible,
}
import ./src/panes as pane_list { check_panes, has_valid_panes }
import ./src/placement { has_badge, is_laid_out, lay_out, shows_labels }
import ./src/roster { Roster, clash }
import ./src/scene as scenes { Scene }
import ./src/supply { Length }

part src/rounds, src/round_terms, src/proofs/rounds

pub type Badge = placement.Badge
pub type Control = control_list.Control
pub type Coordinate = geometry.Coordinate
pub type Extent = geometry.Extent
pub type Keyboard = keys.Keyboard
pub type Pane = pane_list.Pane
pub type Problem = control_list.Problem
pub type Rect = geometry.Rect
pub type Screen = scenes.Screen
pub type Side = control_list.Side

// What a key did.
pub type Outcome =
  // More keys are needed, and these badges remain.
  | narrowed(List<Badge>)
  // It finished the label of the control with this id.
  | chosen(Text)
  // It finished the label of the control with this id, but that control is out of reach.
  | unavailable(Text)
  // No label goes on with it, so it was ignored.
  | no_match

// One round of hints, from showing the badges to choosing a control.
pub type Hints {
  pub readonly keyboard: Keyboard,
  roster: Roster,
  // The most keys that a label may have, unless it's reserved. If it fell during the round,
  // controls would lose their labels to each other.
  limit: Length,
  // The unreserved labels in `roster` of controls that went before typing began, in the order
  // that they give way.
  held: Map<Text, Text>,
  // Every reachable control's badge, in the order to draw them.
  all_badges: List<Badge>,
  // The keys that have been accepted. Each remaining badge's label begins with them.
  pub readonly typed: Text = "",
  // Whether any key has been pressed, even one that was ignored or taken back.
  pub readonly has_begun: Bool = false,
  // The labels to pass as `earlier` to the next round. They're this round's, and those of controls
  // that are out of reach if nothing has taken them since.
  pub readonly history: Map<Text, Text>,
}
  claim identical(@roster.reserved_keys, @keyboard.reserved_keys)
  claim includes(@roster.labels, @keyboard.reserved_labels)
  claim has_usable_keys(@roster.labels, @keyboard)
  claim is_within_limit(@roster.labels, @keyboard, @limit)
  claim includes(@history, @roster.labels) and includes(@roster.labels, @held)
  claim adds_only_free(@history, @roster.labels)
  claim @has_begun or is_held_if_hidden(@held, @roster.labels, @all_badges, @keyboard)
  claim every badge in @all_badges { @roster.labels.get(badge.id) == badge.label }
  claim @has_begun or @typed == ""
  claim every method { identical(@keyboard, old @keyboard) and @limit >= old @limit }

  // Labels never change once the user has begun typing.
  claim every method {
    if old @has_begun {
      @has_begun
        and identical(@roster.labels, old @roster.labels)
        and identical(@history, old @history)
    }
  }

// Labels the reachable controls. They keep their `earlier` labels, which are by id, where possible.
pub fn Hints.new(
  controls: [Control],
  screen: Screen,
  keyboard: Keyboard = Keyboard.qwerty(),
  earlier: Map<Text, Text> = Map(),
  panes: [Pane] = [],
) -> Hints fails Problem {
  spec scene = Scene(screen, panes)

  claim never panics
  claim terminates
  claim if succeeds {
    identical(result.keyboard, keyboard) and result.typed == "" and not result.has_begun
  }

  claim if succeeds {
    result.is_freshly_labeled(controls, scene, earlier, recent: Map(), least: 2)
  }

  claim if succeeds {
    has_no_strays(result.roster.labels, in_reach(controls, scene), keyboard, held: Map())
  }

  claim if succeeds { remembers(result.history, earlier, result.roster) }
  claim if succeeds {
    is_laid_out(result.all_badges, controls, result.roster, scene)
  }

  // It's refused if its panes make no sense, and otherwise only if it has to be.
  claim if succeeds { has_valid_panes(controls, panes) }
  claim if fails and has_distinct_ids(controls) and has_valid_panes(controls, panes) {
    is_impossible(in_reach(controls, scene), keyboard)
  }

  control_list.check_ids(controls)
  check_panes(controls, panes)
  current = Scene(screen, panes)
  label_controls(controls, current.reachable(controls), current, keyboard, earlier, Past.empty())
}

// Follows the controls as they move, appear and disappear. The label of one that goes is held for
// it, as far as there's room. Once typing has begun, only the badges move: a control that has no
// label has to wait for the next round. A failure changes nothing.
pub fn Hints.update(edit self, controls: [Control], screen: Screen, panes: [Pane] = [])
    fails Problem {
  spec scene = Scene(screen, panes)

  claim never panics
  claim terminates
  claim if fails { identical(self, old self) }
  claim if succeeds {
    has_distinct_ids(controls) and has_valid_panes(controls, panes)
  }

  claim if fails and has_distinct_ids(controls) and has_valid_panes(controls, panes) {
    not @has_begun and is_impossible(in_reach(controls, scene), @keyboard)
  }

  claim @has_begun == old @has_begun and @typed == old @typed
  claim if succeeds { is_laid_out(@all_badges, controls, @roster, scene) }
  claim if succeeds and not old @has_begun {
    any recent: Map<Text, Text> {
      (old self).loses(recent, in_reach(controls, scene))
        and @is_freshly_labeled(controls, scene, old @history, recent, old @limit)
    }
  }

  claim if succeeds and not old @has_begun { remembers(@history, old @history, @roster) }

  // The label of a control that has gone never chooses another, while there's room to avoid it.
  claim if succeeds and not old @has_begun {
    reachable = in_reach(controls, scene)
    any held: Map<Text, Text> {
      (old self).holds_rest(held, reachable)
        and holds_if_possible(held, @roster.labels, reachable, @keyboard, old @history, @limit)
    }
  }

  claim if succeeds and not old @has_begun {
    has_no_strays(@roster.labels, in_reach(controls, scene), @keyboard, old @roster.labels)
  }

  // Nor does any label that was showing, if there's room for the controls of before and after
  // together.
  claim if succeeds and not old @has_begun {
    @is_safe_after(old @all_badges, in_reach(controls, scene))
  }

  control_list.check_ids(controls)
  check_panes(controls, panes)
  current = Scene(screen, panes)
  if @has_begun {
    @all_badges = lay_out(controls, @roster, current)
  } else {
    reachable = current.reachable(controls)
    prove reachable == in_reach(controls, scene)
    past = @past(reachable)
    self = label_controls(controls, reachable, current, @keyboard, @history, past)
    proof showing_are_safe(old self, self, past, reachable)
  }
}

// The badges that remain, in the order to draw them, so that the most important ends up on top.
pub fn Hints.badges(self) -> List<Badge> {
  claim never panics
  claim terminates

  // Their order is kept.
  claim result == @all_badges.filter(badge => badge.label.starts_with(@typed))
  claim if @typed == "" { result == @all_badges }
  claim every badge in result { @all_badges.has(badge) and badge.label.starts_with(@typed) }
  claim every badge in @all_badges {
    if badge.label.starts_with(@typed) { result.has(badge) }
  }

  @all_badges.filter(badge => badge.label.starts_with(@typed))
}

pub fn Hints.press(edit self, key: Char) -> Outcome {
  spec keys = "{old @typed}{key}"

  claim never panics
  claim terminates
  claim @has_begun and identical(@roster.labels, old @roster.labels)
  claim @all_badges == old @all_badges and identical(@history, old @history)
  claim @typed == if result is :no_match { old @typed } else { keys }
  claim if result is :narrowed(remaining) { remaining == @badges() }

  // A control is chosen exactly when the keys spell the label on its badge, and never sooner.
  claim if result is :chosen(id) {
    any badge in @all_badges { badge.id == id and badge.label == keys }
  }

  claim every badge in @all_badges {
    if badge.label == keys {
      result == :chosen(badge.id)
    } else if badge.label.starts_with(keys) {
      result is :narrowed(_)
    }
  }

  // The labels of absent controls count too, so these settle every other key.
  claim (result is :no_match) == every _, label in @roster.labels { not label.starts_with(keys) }
  claim (result is :narrowed(_))
    == any _, label in @roster.labels { label.starts_with(keys) and label != keys }

  claim if result is :unavailable(id) {
    @roster.labels.get(id) == keys and every badge in @all_badges { badge.id != id }
  }

  @has_begun = true

  // An absent control's label is followed too. If its first key were ignored, its second would be
  // taken for the start of some other label.
  attempt = "{@typed}{key}"
  if not @roster.labels.any((_, label) => label.starts_with(attempt)) { return :no_match }

  @typed = attempt
  id = @roster.owner(@typed) else return :narrowed(@badges())
  if @all_badges.any(badge => badge.id == id) { :chosen(id) } else { :unavailable(id) }
}

// Takes back the last key that was accepted, if there is one.
pub fn Hints.backspace(edit self) {
  claim never panics
  claim terminates
  claim identical(self, Hints { ..old self, typed: @typed })
  claim (old @typed).starts_with(@typed)
  claim @typed.char_count() == max((old @typed).char_count() - 1, 0)

  _ = @typed.pop()
}

// Each control's label in this round, by id, whether or not it has a badge.
pub spec fn Hints.labels(self) -> Map<Text, Text> { @roster.labels }

// The most keys that a label may now have, unless it's reserved.
pub spec fn Hints.length_limit(self) -> Int { @limit }
