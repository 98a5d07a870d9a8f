// Decides where each badge is drawn.

import ./badge_terms {
  has_side_if_free, is_along_edge, is_free_if_clear, is_in_doubt, is_on_side, looks_free,
}
import ./controls { Control, Side, has_distinct_ids, is_ranked, ranked }
import ./covers { first_along_edges, overlaps_none }
import ./geometry { Coordinate, Extent, Rect }
import ./reach { depth_of, is_chosen, is_exposed, is_showing, qualifies }
import ./roster { Roster }
import ./scene { Patch, Scene, Screen }

part placement_terms, proofs/placement, proofs/badges

pub data Badge { id: Text, label: Text, rect: Rect }

// Where a badge lies along one axis, compared with its control.
type Alignment = start | end | before | after

// The spots to try, across and then down. Those inside the control come first, since they leave no
// doubt about whose badge it is.
const spots: List<(Alignment, Alignment)> = [
  (:start, :start),
  (:end, :start),
  (:start, :end),
  (:end, :end),
  (:before, :start),
  (:after, :start),
  (:start, :before),
  (:start, :after),
  (:before, :end),
  (:after, :end),
  (:end, :before),
  (:end, :after),
  (:before, :before),
  (:after, :before),
  (:before, :after),
  (:after, :after),
]

const corners = spots[..4]

// Makes a badge for each reachable control that has a label, in the order to draw them. The most
// important control has the first turn to pick a spot, and its badge is drawn last.
pub fn lay_out(controls: [Control], roster: Roster, scene: Scene) -> List<Badge> {
  proved require has_distinct_ids(controls)
  claim is_laid_out(result, controls, roster, scene)

  in_viewport = controls.filter(control => control.rect.overlaps(scene.screen.viewport))
  by_turn = ranked(in_viewport)
  badges = place(by_turn, roster.labels, scene)
  proof outside_is_ignored(badges, by_turn, controls, roster.labels, scene)
  proof turns_in_any_order(badges, by_turn, controls, scene)
  prove badges.reversed().reversed() == badges
  badges.reversed()
}

// A control's place in `controls` is its turn to pick a spot, and the badges are in that order.
fn place(controls: [Control], labels: Map<Text, Text>, scene: Scene) -> List<Badge> {
  proved require every _, label in labels { not label.is_empty() }
  claim shows_labels(result, controls, labels, scene)
  claim are_unmistakable(result, controls, scene)
  claim takes_turns(result, controls, scene)
  claim if is_ranked(controls) and has_distinct_ids(controls) { is_by_importance(result, controls) }

  // Badges keep off controls that are out of reach too.
  patches = controls.map(control => scene.patch_of(control))
  var badges = List<Badge>(), badge_rects = List<Rect>()
  proof no_turns_yet(controls, scene)
  for turn, control in controls {
    invariant takes_turns(badges, controls, scene)
    invariant badge_rects == badges.map(badge => badge.rect)

    // The badges so far are those of controls that have had their turn, which matter no less.
    invariant every badge in badges {
      any earlier in controls[..turn] { earlier.id == badge.id }
    }

    chosen = chosen_patch(control, scene) else continue
    label = labels.get(control.id) else continue
    rect = asked_spot(control.side, chosen, label, scene, badge_rects, patches)
      else clear_place(chosen, label, scene, badge_rects, patches)
      else best_spot(chosen, label, scene, badge_rects, patches)

    proof next_turn(badges, Badge { id: control.id, label, rect }, controls, turn, scene)
    badges.push(Badge { id: control.id, label, rect })
    badge_rects.push(rect)
  }

  badges
}

// A control's chosen rectangle, in its layer.
fn chosen_patch(control: Control, scene: Scene) -> Patch? {
  claim if result is some(chosen) { scene.shows(chosen.rect, chosen.layer) }

  Patch { ..scene.patch_of(control), rect: try scene.chosen_rect(control) }
}

// The spot on the side that a control asks for, if it asks for one and that's free. A side is only
// a preference, so it's no reason to lie on a neighbor or where another layer shows.
fn asked_spot(
  side: Side?,
  chosen: Patch,
  label: Str,
  scene: Scene,
  badges: [Rect],
  controls: [Patch],
) -> Rect? {
  claim if result is some(rect) {
    is_on_side(rect, side, chosen.rect, label, scene.screen)
      and is_well_placed(rect, chosen.rect, scene.screen)
      and is_unmistakable(rect, chosen, scene, controls)
      and overlaps_none(rect, badges)
      and is_free(rect, chosen, scene, badges, controls)
  }

  claim every asked: Rect {
    if is_on_side(asked, side, chosen.rect, label, scene.screen)
        and is_free(asked, chosen, scene, badges, controls) {
      result == asked
    }
  }

  rect = try beside(chosen.rect, try side, label, scene.screen)
  if not scene.shows(rect, chosen.layer) or badges.any(other => rect.overlaps(other)) {
    return none
  }

  is_on_neighbor =
    controls.any(other => rect.overlaps(other.rect) and is_neighbor_in_layer(other, chosen))
  if is_on_neighbor { none } else { rect }
}

// A badge just outside one edge of `chosen`, or none if that isn't wholly in the viewport.
fn beside(chosen: Rect, side: Side, label: Str, screen: Screen) -> Rect? {
  claim every rect: Rect {
    (result == rect)
      == (is_on_side(rect, side, chosen, label, screen) and screen.viewport.contains(rect))
  }

  viewport = screen.viewport
  (width, height) = screen.badge_size(label.char_count())
  (x, y) = match side {
    :left => (chosen.x - width, chosen.y)
    :right => (chosen.right(), chosen.y)
    :above => (chosen.x, chosen.y - height)
    :below => (chosen.x, chosen.bottom())
  }

  // This comes before the Rect is built, since a spot may be past the range of a Coordinate.
  is_in_viewport =
    viewport.x <= x <= viewport.right() - width and viewport.y <= y <= viewport.bottom() - height
  if is_in_viewport { Rect { x, y, width, height } } else { none }
}

// A place that's wholly on the control, and on no neighbor or badge. It's a corner if one will do,
// and otherwise along the top or left edge.
fn clear_place(
  chosen: Patch,
  label: Str,
  scene: Scene,
  badges: [Rect],
  controls: [Patch],
) -> Rect? {
  require scene.screen.viewport.contains(chosen.rect), chosen.rect.width > 0, chosen.rect.height > 0
  require not label.is_empty()
  proved require scene.shows(chosen.rect, chosen.layer)
  claim if result is some(rect) {
    rect.sits_on(chosen.rect)
      and is_well_placed(rect, chosen.rect, scene.screen)
      and overlaps_none(rect, badges)
      and is_clear(rect, chosen, scene, badges, controls)
  }

  claim every choice: Rect {
    if is_along_edge(choice, chosen.rect, label, scene.screen)
        and is_clear(choice, chosen, scene, badges, controls) {
      result is not none
    }
  }

  screen = scene.screen
  (width, height) = screen.badge_size(label.char_count())
  if width > chosen.rect.width or height > chosen.rect.height { return none }

  layer_neighbors = controls.filter(
    other => other.rect.touches(chosen.rect) and is_neighbor_in_layer(other, chosen)
  )
  covers =
    badges.filter(rect => rect.touches(chosen.rect)) + layer_neighbors.map(other => other.rect)
  prove every rect: Rect {
    if chosen.rect.contains(rect) {
      overlaps_none(rect, covers) == is_clear(rect, chosen, scene, badges, controls)
    }
  } by {
    touching_is_enough(rect, chosen, scene, covers, badges, controls)
  }

  for (across, down) in corners {
    corner = spot(chosen.rect, label, screen, across, down)
    if not covers.any(cover => corner.overlaps(cover)) { return corner }
  }

  first_along_edges(chosen.rect, covers, width, height)
}

// Of the unmistakable spots, the one that covers least of the other badges, and then least of its
// neighbors.
fn best_spot(chosen: Patch, label: Str, scene: Scene, badges: [Rect], controls: [Patch]) -> Rect {
  require scene.screen.viewport.contains(chosen.rect), chosen.rect.width > 0, chosen.rect.height > 0
  require not label.is_empty()
  claim is_well_placed(result, chosen.rect, scene.screen)
  claim is_unmistakable(result, chosen, scene, controls)
  claim avoids_badges(result, chosen, label, scene, badges, controls)

  screen = scene.screen
  first = spot(chosen.rect, label, screen, :before, :before)
  last = spot(chosen.rect, label, screen, :after, :after)
  near_badges = badges.filter(rect => is_between(rect, first, last))
  neighbors =
    controls.filter(other => is_between(other.rect, first, last) and is_neighbor(other, chosen))

  // A badge that's too large for a clear place, as an icon's is, often has its first corner to
  // itself. No spot beats that.
  corner = spot(chosen.rect, label, screen, :start, :start)
  proof near_is_enough(corner, first, last, chosen, scene, near_badges, badges, neighbors, controls)
  if cost(corner, chosen, scene, near_badges, neighbors) == (false, 0, 0) { return corner }

  choices = spots.map(((across, down)) => spot(chosen.rect, label, screen, across, down))
  best = choices.min_by(rect => cost(rect, chosen, scene, near_badges, neighbors))
    else panic("there's more than one spot")

  prove every across: Alignment {
    every down: Alignment { choices.has(spot(chosen.rect, label, screen, across, down)) }
  }

  prove every choice in choices { is_within(choice, first, last) }
  prove every choice in choices {
    overlaps_none(choice, near_badges) == overlaps_none(choice, badges)
      and is_unmistakable(choice, chosen, scene, controls)
        == is_unmistakable(choice, chosen, scene, neighbors)
  } by {
    near_is_enough(choice, first, last, chosen, scene, near_badges, badges, neighbors, controls)
  }

  proof first_spot_sits(chosen.rect, label, screen)
  prove is_unmistakable(choices[0], chosen, scene, controls)
  prove every choice in choices {
    if is_unmistakable(choice, chosen, scene, controls) and overlaps_none(choice, badges) {
      overlaps_none(best, badges)
    }
  }

  best
}

// A control that surrounds the chosen rectangle in its own layer is only its background, as a panel
// is to its buttons. Every other is a neighbor.
fn is_neighbor(other: Patch, chosen: Patch) -> Bool {
  other.layer != chosen.layer or not other.rect.contains(chosen.rect)
}

// Where only a badge's own layer shows, these are the only neighbors that it could be on.
fn is_neighbor_in_layer(other: Patch, chosen: Patch) -> Bool {
  other.layer == chosen.layer and is_neighbor(other, chosen)
}

// Straying onto a neighbor is worse than any overlap. The badge would be taken for the neighbor's,
// and would push that one on in turn, across a whole grid.
fn cost(
  rect: Rect,
  chosen: Patch,
  scene: Scene,
  badges: [Rect],
  neighbors: [Patch],
) -> (Bool, i128, i128) {
  proved require every other in neighbors { is_neighbor(other, chosen) }
  claim result.0 == not is_unmistakable(rect, chosen, scene, neighbors)
  claim result.1 >= 0 and (result.0 or (result.1 == 0) == overlaps_none(rect, badges))

  if scene.shows(rect, chosen.layer) {
    on_neighbors = area_on_layer(Patch { ..chosen, rect }, neighbors)
    (on_neighbors > 0 and not rect.sits_on(chosen.rect), covered_area(rect, badges), on_neighbors)
  } else if rect.sits_on(chosen.rect) {
    (
      false,
      covered_area(rect, badges),
      covered_area(rect, obstacles(rect, chosen, scene, neighbors)),
    )
  } else {
    (true, 0, 0)  // Some spot always sits on the control, so this one needn't be measured.
  }
}

fn area_on_layer(patch: Patch, others: [Patch]) -> i128 {
  claim result >= 0
  claim (result == 0) == every other in others {
    other.layer != patch.layer or not patch.rect.overlaps(other.rect)
  }

  others.sum(other => if other.layer == patch.layer {
    i128(patch.rect.shared_area(other.rect))
  } else {
    0
  })
}

// What a badge is on when it hangs over its pane's edge, or onto a pane in front. That's each part
// where another layer shows, and whatever shows of its neighbors.
fn obstacles(rect: Rect, chosen: Patch, scene: Scene, neighbors: [Patch]) -> List<Rect> {
  var parts = List<Rect>()
  for patch in scene.split(rect) {
    if patch.layer != chosen.layer { parts.push(patch.rect) }
    for other in neighbors {
      if other.layer == patch.layer and other.rect.intersection(patch.rect) is some(part) {
        parts.push(part)
      }
    }
  }

  parts
}

// Whether a rectangle reaches into the area from the top left of `first` to the bottom right of
// `last`.
fn is_between(rect: Rect, first: Rect, last: Rect) -> Bool {
  rect.x < last.right()
    and first.x < rect.right()
    and rect.y < last.bottom()
    and first.y < rect.bottom()
}

fn covered_area(rect: Rect, others: [Rect]) -> i128 {
  claim result >= 0 and (result == 0) == overlaps_none(rect, others)

  others.sum(other => i128(rect.shared_area(other)))
}

// A badge is pushed into the viewport.
fn spot(chosen: Rect, label: Str, screen: Screen, across: Alignment, down: Alignment) -> Rect {
  require screen.viewport.contains(chosen)
  claim is_well_placed(result, chosen, screen)

  viewport = screen.viewport
  (width, height) = screen.badge_size(label.char_count())
  x = offset(across, chosen.x, chosen.right(), width).clamp(viewport.x, viewport.right() - width)
  y = offset(down, chosen.y, chosen.bottom(), height).clamp(viewport.y, viewport.bottom() - height)
  Rect { x, y, width, height }
}

// Where a badge of this size begins, for a control that runs from `start` to `end`.
fn offset(alignment: Alignment, start: Coordinate, end: Coordinate, size: Extent) -> Int {
  match alignment {
    :start => start
    :end => end - size
    :before => start - size
    :after => end
  }
}
