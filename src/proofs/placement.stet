// Lemmas about how one badge picks its spot, and how badges take turns.

part of placement

// Only what touches a control can be in the way of a badge that's wholly on it.
proof fn touching_is_enough(
  rect: Rect,
  chosen: Patch,
  scene: Scene,
  covers: [Rect],
  badges: [Rect],
  controls: [Patch],
) {
  spec layer_neighbors = controls.filter(
    other => other.rect.touches(chosen.rect) and is_neighbor_in_layer(other, chosen)
  )

  require scene.shows(chosen.rect, chosen.layer), chosen.rect.contains(rect)
  require covers
    == badges.filter(other => other.touches(chosen.rect)) + layer_neighbors.map(other => other.rect)

  claim overlaps_none(rect, covers) == is_free(rect, chosen, scene, badges, controls)

  prove scene.shows(rect, chosen.layer)
}

// What isn't near a control overlaps none of its spots, so only the near things matter.
proof fn near_is_enough(
  rect: Rect,
  first: Rect,
  last: Rect,
  chosen: Patch,
  scene: Scene,
  near_badges: [Rect],
  badges: [Rect],
  neighbors: [Patch],
  controls: [Patch],
) {
  require is_within(rect, first, last)
  require near_badges == badges.filter(other => is_between(other, first, last))
  require neighbors
    == controls.filter(other => is_between(other.rect, first, last) and is_neighbor(other, chosen))
  claim overlaps_none(rect, near_badges) == overlaps_none(rect, badges)
  claim is_unmistakable(rect, chosen, scene, controls)
    == is_unmistakable(rect, chosen, scene, neighbors)
}

spec fn is_within(rect: Rect, first: Rect, last: Rect) -> Bool {
  first.x <= rect.x
    and rect.right() <= last.right()
    and first.y <= rect.y
    and rect.bottom() <= last.bottom()
}

proof fn first_spot_sits(chosen: Rect, label: Str, screen: Screen) {
  require 0 < label.size <= Size.max_items(),
    screen.viewport.contains(chosen),
    chosen.width > 0,
    chosen.height > 0

  spec rect = spot(chosen, label, screen, :start, :start)
  claim rect.sits_on(chosen)
}

proof fn no_turns_yet(controls: [Control], scene: Scene) { claim takes_turns([], controls, scene) }

proof fn next_turn(badges: [Badge], next: Badge, controls: [Control], turn: Size, scene: Scene) {
  require turn < controls.size, next.id == controls[turn].id
  require every badge in badges {
    any earlier in controls[..turn] { earlier.id == badge.id }
  }

  require takes_turns(badges, controls, scene)
  require had_its_pick(next, controls[turn], scene, badges, controls)
  claim takes_turns(badges + [next], controls, scene)
  claim if is_ranked(controls)
      and has_distinct_ids(controls)
      and is_by_importance(badges, controls) {
    is_by_importance(badges + [next], controls)
  }
}

// Whether `sorted` has just the controls that are in the viewport, in any order.
spec fn are_in_viewport(sorted: [Control], controls: [Control], scene: Scene) -> Bool {
  (every control in sorted { controls.has(control) }) and every control in controls {
    if control.rect.overlaps(scene.screen.viewport) { sorted.has(control) }
  }
}

// A control that's outside the viewport has no badge, and is under none.
proof fn outside_is_ignored(
  badges: [Badge],
  sorted: [Control],
  controls: [Control],
  labels: Map<Text, Text>,
  scene: Scene,
) {
  require are_in_viewport(sorted, controls, scene)
  require shows_labels(badges, sorted, labels, scene), are_unmistakable(badges, sorted, scene)
  claim shows_labels(badges, controls, labels, scene)
  claim are_unmistakable(badges, controls, scene)

  prove every badge in badges {
    every chosen: Patch {
      if is_unmistakable(badge.rect, chosen, scene, patches_of(sorted, scene)) {
        is_unmistakable(badge.rect, chosen, scene, patches_of(controls, scene))
      }
    }
  } by {
    same_spots(chosen, [], sorted, controls, scene)
  }
}

// Leaving out the controls that are outside the viewport makes no difference to any spot.
proof fn same_spots(
  chosen: Patch,
  badges: [Rect],
  sorted: [Control],
  controls: [Control],
  scene: Scene,
) {
  spec few = patches_of(sorted, scene)
  spec all = patches_of(controls, scene)

  require are_in_viewport(sorted, controls, scene)

  claim every rect: Rect {
    is_unmistakable(rect, chosen, scene, few) == is_unmistakable(rect, chosen, scene, all)
  }

  claim every rect: Rect {
    is_free(rect, chosen, scene, badges, few) == is_free(rect, chosen, scene, badges, all)
  }
}

// It doesn't matter in what order the controls are listed, or that some with no badge are left out.
proof fn turns_in_any_order(badges: [Badge], sorted: [Control], controls: [Control], scene: Scene) {
  require has_distinct_ids(controls), are_in_viewport(sorted, controls, scene)
  require is_by_importance(badges, sorted), takes_turns(badges, sorted, scene)
  claim is_by_importance(badges, controls) and takes_turns(badges, controls, scene)

  prove every at, badge in badges {
    every control in sorted {
      if had_its_pick(badge, control, scene, badges[..at], sorted) {
        had_its_pick(badge, control, scene, badges[..at], controls)
      }
    }
  } by {
    if chosen_patch(control, scene) is some(chosen) {
      same_spots(chosen, badges[..at].map(other => other.rect), sorted, controls, scene)
    }
  }
}
