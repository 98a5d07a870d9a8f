// Lemmas about the badges that have a clear place along an edge of their control.

part of placement

// Only what touches a control can be in the way of a badge that's wholly on it.
proof fn touching_is_enough(
  rect: Rect,
  chosen: Patch,
  scene: Scene,
  covers: [Rect],
  badges: [Rect],
  controls: [Patch],
) {
  spec layer_neighbors = controls.filter(
    other => other.rect.touches(chosen.rect) and is_neighbor_in_layer(other, chosen)
  )

  require scene.shows(chosen.rect, chosen.layer), chosen.rect.contains(rect)
  require covers
    == badges.filter(other => other.touches(chosen.rect)) + layer_neighbors.map(other => other.rect)

  claim overlaps_none(rect, covers) == is_free(rect, chosen, scene, badges, controls)

  prove scene.shows(rect, chosen.layer)
}

proof fn no_places_yet(controls: [Control], scene: Scene) {
  claim uses_clear_places([], controls, scene)
}

proof fn next_place(
  badges: [Badge],
  next: Badge,
  control: Control,
  controls: [Control],
  scene: Scene,
) {
  require controls.has(control),
    next.id == control.id,
    is_free_if_clear(next, control, scene, badges, controls)
  require uses_clear_places(badges, controls, scene)
  claim uses_clear_places(badges + [next], controls, scene)
}

// A control that's outside the viewport is in no badge's way.
pub proof fn places_in_any_order(
  badges: [Badge],
  sorted: [Control],
  controls: [Control],
  scene: Scene,
) {
  require uses_clear_places(badges, sorted, scene), are_in_viewport(sorted, controls, scene)
  claim uses_clear_places(badges, controls, scene)

  prove every at, badge in badges {
    every control in sorted {
      if is_free_if_clear(badge, control, scene, badges[..at], sorted) {
        is_free_if_clear(badge, control, scene, badges[..at], controls)
      }
    }
  } by {
    if chosen_patch(control, scene) is some(chosen) {
      just_as_free(chosen, scene, badges[..at].map(other => other.rect), sorted, controls)
    }
  }
}

proof fn just_as_free(
  chosen: Patch,
  scene: Scene,
  badges: [Rect],
  sorted: [Control],
  controls: [Control],
) {
  require are_in_viewport(sorted, controls, scene)
  claim every rect: Rect {
    is_free(rect, chosen, scene, badges, patches_of(sorted, scene))
      == is_free(rect, chosen, scene, badges, patches_of(controls, scene))
  }
}

// Restates that in the user's terms, for badges in the order that they're drawn.
pub proof fn where_places_are(drawn: [Badge], controls: [Control], scene: Scene) {
  require has_distinct_ids(controls), uses_clear_places(drawn.reversed(), controls, scene)
  claim are_clear_if_possible(drawn, controls, scene.screen, scene.panes)

  prove every at, badge in drawn {
    every control in controls {
      every chosen: Rect {
        every choice: Rect {
          if control.id == badge.id
              and is_chosen(chosen, control, scene.screen, scene.panes)
              and is_along_edge(choice, chosen, badge.label, scene.screen)
              and not is_in_doubt(choice, chosen, control, controls, scene.screen, scene.panes)
              and (every later in drawn[at + 1..] { not choice.overlaps(later.rect) }) {
            not is_in_doubt(badge.rect, chosen, control, controls, scene.screen, scene.panes)
              and every later in drawn[at + 1..] { not badge.rect.overlaps(later.rect) }
          }
        }
      }
    }
  } by {
    where_place_is(drawn, at, choice, chosen, control, controls, scene)
  }
}

proof fn where_place_is(
  drawn: [Badge],
  at: Int,
  choice: Rect,
  chosen: Rect,
  control: Control,
  controls: [Control],
  scene: Scene,
) {
  require has_distinct_ids(controls), uses_clear_places(drawn.reversed(), controls, scene)
  require 0 <= at < drawn.size, controls.has(control), control.id == drawn[at].id
  require is_chosen(chosen, control, scene.screen, scene.panes)
  require is_along_edge(choice, chosen, drawn[at].label, scene.screen)
  require not is_in_doubt(choice, chosen, control, controls, scene.screen, scene.panes)
  require every later in drawn[at + 1..] { not choice.overlaps(later.rect) }
  claim not is_in_doubt(drawn[at].rect, chosen, control, controls, scene.screen, scene.panes)
  claim every later in drawn[at + 1..] { not drawn[at].rect.overlaps(later.rect) }

  earlier = drawn.reversed()[..drawn.size - 1 - at]
  rects = earlier.map(other => other.rect)
  prove is_free_if_clear(drawn[at], control, scene, earlier, controls)
  prove scene.chosen_rect(control) == chosen
  prove overlaps_none(choice, rects)
  free_by_doubt(choice, chosen, control, rects, controls, scene)
  free_by_doubt(drawn[at].rect, chosen, control, rects, controls, scene)
}

proof fn free_by_doubt(
  rect: Rect,
  chosen: Rect,
  control: Control,
  badges: [Rect],
  controls: [Control],
  scene: Scene,
) {
  spec chosen_in_layer = Patch { ..scene.patch_of(control), rect: chosen }

  require is_chosen(chosen, control, scene.screen, scene.panes)

  claim is_free(rect, chosen_in_layer, scene, badges, patches_of(controls, scene))
    == (overlaps_none(rect, badges)
      and not is_in_doubt(rect, chosen, control, controls, scene.screen, scene.panes))

  prove qualifies(chosen, control, scene.screen, scene.panes)
  if scene.shows(rect, chosen_in_layer.layer) {
    prove every other in controls {
      if scene.patch_of(other).layer == chosen_in_layer.layer
          and rect.intersection(other.rect) is some(part) {
        is_showing(part, other, scene.screen, scene.panes) and rect.overlaps(part)
      }
    }

    prove every other in controls {
      every part: Rect {
        if is_showing(part, other, scene.screen, scene.panes) and rect.overlaps(part) {
          scene.patch_of(other).layer == chosen_in_layer.layer and rect.overlaps(other.rect)
        }
      }
    }
  }
}
