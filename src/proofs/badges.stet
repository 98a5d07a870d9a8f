// Lemmas that restate placement's claims in the user's terms, which are those of badge_terms.stet.

part of placement

// A badge that's unmistakable is on its chosen rectangle, or else isn't in doubt.
pub proof fn where_badges_are(badges: [Badge], controls: [Control], scene: Scene) {
  require has_distinct_ids(controls), are_unmistakable(badges, controls, scene)
  claim every badge in badges {
    every control in controls {
      every chosen: Rect {
        if control.id == badge.id and is_chosen(chosen, control, scene.screen, scene.panes) {
          qualifies(chosen, control, scene.screen, scene.panes)
            and (badge.rect.sits_on(chosen)
              or not is_in_doubt(badge.rect, chosen, control, controls, scene.screen, scene.panes))
        }
      }
    }
  } by {
    where_badge_is(badge.rect, chosen, control, controls, scene)
  }

  claim every badge in badges {
    every control in controls {
      every chosen: Rect {
        if control.id == badge.id
            and is_chosen(chosen, control, scene.screen, scene.panes)
            and badge.rect.width <= chosen.width
            and badge.rect.height <= chosen.height {
          is_exposed(badge.rect, depth_of(control.pane, scene.panes), scene.screen, scene.panes)
        }
      }
    }
  } by {
    where_badge_is(badge.rect, chosen, control, controls, scene)
  }
}

proof fn where_badge_is(
  rect: Rect,
  chosen: Rect,
  control: Control,
  controls: [Control],
  scene: Scene,
) {
  spec screen = scene.screen
  spec panes = scene.panes

  require is_chosen(chosen, control, screen, panes)
  require chosen_patch(control, scene) is some(chosen_in_layer)
    and is_unmistakable(rect, chosen_in_layer, scene, patches_of(controls, scene))

  claim qualifies(chosen, control, screen, panes)
  claim rect.sits_on(chosen) or not is_in_doubt(rect, chosen, control, controls, screen, panes)
  claim if rect.width <= chosen.width and rect.height <= chosen.height {
    is_exposed(rect, depth_of(control.pane, panes), screen, panes)
  }

  prove scene.chosen_rect(control) == chosen
  if not rect.sits_on(chosen) {
    prove is_exposed(rect, depth_of(control.pane, panes), screen, panes)
    prove every other in controls {
      every part: Rect {
        if is_showing(part, other, screen, panes) and rect.overlaps(part) {
          depth_of(other.pane, panes) == depth_of(control.pane, panes) and rect.overlaps(other.rect)
        }
      }
    }
  }
}

// Badges are drawn in the reverse of their turns, so each had its pick beside those drawn later.
pub proof fn where_picks_are(drawn: [Badge], controls: [Control], scene: Scene) {
  spec screen = scene.screen
  spec panes = scene.panes

  require has_distinct_ids(controls), takes_turns(drawn.reversed(), controls, scene)

  claim every at, badge in drawn {
    every control in controls {
      every chosen: Rect {
        if control.id == badge.id and is_chosen(chosen, control, screen, panes) {
          has_side_if_free(badge, chosen, control, drawn[at + 1..], controls, screen, panes)
            and is_free_if_clear(badge, chosen, control, drawn[at + 1..], controls, screen, panes)
        }
      }
    }
  } by {
    where_pick_is(drawn, at, chosen, control, controls, scene)
  }
}

proof fn where_pick_is(
  drawn: [Badge],
  at: Int,
  chosen: Rect,
  control: Control,
  controls: [Control],
  scene: Scene,
) {
  spec screen = scene.screen
  spec panes = scene.panes

  require has_distinct_ids(controls), takes_turns(drawn.reversed(), controls, scene)
  require 0 <= at < drawn.size, controls.has(control), control.id == drawn[at].id
  require is_chosen(chosen, control, screen, panes)

  claim has_side_if_free(drawn[at], chosen, control, drawn[at + 1..], controls, screen, panes)
  claim is_free_if_clear(drawn[at], chosen, control, drawn[at + 1..], controls, screen, panes)

  later = drawn[at + 1..]
  earlier = drawn.reversed()[..drawn.size - 1 - at]
  badges = earlier.map(other => other.rect)
  chosen_in_layer = Patch { ..scene.patch_of(control), rect: chosen }
  prove had_its_pick(drawn[at], control, scene, earlier, controls)
  prove scene.chosen_rect(control) == chosen
  prove every rect: Rect {
    is_free(rect, chosen_in_layer, scene, badges, patches_of(controls, scene))
      == looks_free(rect, chosen, control, later, controls, screen, panes)
  } by {
    free_by_doubt(rect, chosen, control, badges, controls, scene)
  }
}

proof fn free_by_doubt(
  rect: Rect,
  chosen: Rect,
  control: Control,
  badges: [Rect],
  controls: [Control],
  scene: Scene,
) {
  spec chosen_in_layer = Patch { ..scene.patch_of(control), rect: chosen }

  require is_chosen(chosen, control, scene.screen, scene.panes)

  claim is_free(rect, chosen_in_layer, scene, badges, patches_of(controls, scene))
    == (overlaps_none(rect, badges)
      and not is_in_doubt(rect, chosen, control, controls, scene.screen, scene.panes))

  prove qualifies(chosen, control, scene.screen, scene.panes)
  if scene.shows(rect, chosen_in_layer.layer) {
    prove every other in controls {
      if scene.patch_of(other).layer == chosen_in_layer.layer
          and rect.intersection(other.rect) is some(part) {
        is_showing(part, other, scene.screen, scene.panes) and rect.overlaps(part)
      }
    }

    prove every other in controls {
      every part: Rect {
        if is_showing(part, other, scene.screen, scene.panes) and rect.overlaps(part) {
          scene.patch_of(other).layer == chosen_in_layer.layer and rect.overlaps(other.rect)
        }
      }
    }
  }
}
