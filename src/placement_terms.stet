// The terms that placement.stet's claims use. Their lemmas are in proofs/.

part of placement

// The badges show the labels. The last to be drawn, which is on top, was the first to pick a spot.
pub spec fn is_laid_out(
  badges: [Badge],
  controls: [Control],
  roster: Roster,
  scene: Scene,
) -> Bool {
  shows_labels(badges, controls, roster.labels, scene)
    and are_unmistakable(badges, controls, scene)
    and takes_turns(badges.reversed(), controls, scene)
    and honors_sides(badges.reversed(), controls, scene)
    and uses_clear_places(badges.reversed(), controls, scene)
}

// Each reachable control that has a label has a badge that shows it, and there are no other badges.
pub spec fn shows_labels(
  badges: [Badge],
  controls: [Control],
  labels: Map<Text, Text>,
  scene: Scene,
) -> Bool {
  (every badge in badges { labels.get(badge.id) == badge.label })
    and (every badge in badges {
      any control in controls { is_badge_of(badge, control, scene) }
    })
    and every control in controls {
      if labels.has(control.id) and scene.can_reach(control) {
        any badge in badges { badge.id == control.id }
      }
    }
}

// Whether a badge is wholly on the screen, and on or beside this control's chosen rectangle.
pub spec fn is_badge_of(badge: Badge, control: Control, scene: Scene) -> Bool {
  badge.id == control.id
    and scene.chosen_rect(control) is some(chosen)
    and is_well_placed(badge.rect, chosen, scene.screen)
}

spec fn is_well_placed(rect: Rect, chosen: Rect, screen: Screen) -> Bool {
  screen.viewport.contains(rect) and rect.touches(chosen)
}

// No badge is where it would be taken for another control's.
pub spec fn are_unmistakable(badges: [Badge], controls: [Control], scene: Scene) -> Bool {
  every badge in badges {
    any control in controls {
      badge.id == control.id
        and chosen_patch(control, scene) is some(chosen)
        and is_unmistakable(badge.rect, chosen, scene, patches_of(controls, scene))
    }
  }
}

// A badge is squarely on its control. Or else it's where only its own layer shows, and there it's
// on no control but those that surround its own.
spec fn is_unmistakable(rect: Rect, chosen: Patch, scene: Scene, controls: [Patch]) -> Bool {
  rect.sits_on(chosen.rect)
    or (scene.shows(rect, chosen.layer) and every other in controls {
      other.layer != chosen.layer
        or other.rect.contains(chosen.rect)
        or not rect.overlaps(other.rect)
    })
}

// Of any two badges, the more important control's comes first, and that one had its pick of spots.
pub spec fn takes_turns(badges: [Badge], controls: [Control], scene: Scene) -> Bool {
  is_by_importance(badges, controls) and every at, badge in badges {
    any control in controls {
      badge.id == control.id
        and chosen_patch(control, scene) is some(chosen)
        and avoids_badges(
          badge.rect,
          chosen,
          badge.label,
          scene,
          badges[..at].map(each => each.rect),
          patches_of(controls, scene),
        )
    }
  }
}

spec fn is_by_importance(badges: [Badge], controls: [Control]) -> Bool {
  every i in 0..badges.size {
    every j in 0..i {
      every a in controls {
        every b in controls {
          if a.id == badges[j].id and b.id == badges[i].id { a.importance >= b.importance }
        }
      }
    }
  }
}

// Each badge has the side that its control asks for, if those before it have left that free.
pub spec fn honors_sides(badges: [Badge], controls: [Control], scene: Scene) -> Bool {
  opaque
  every at, badge in badges {
    any control in controls {
      badge.id == control.id and has_its_side(badge, control, scene, badges[..at], controls)
    }
  }
}

spec fn has_its_side(
  badge: Badge,
  control: Control,
  scene: Scene,
  others: [Badge],
  controls: [Control],
) -> Bool {
  chosen_patch(control, scene) is some(chosen) and every asked: Rect {
    if is_on_side(asked, control.side, chosen.rect, badge.label, scene.screen)
        and is_unmistakable(asked, chosen, scene, patches_of(controls, scene))
        and overlaps_none(asked, others.map(other => other.rect)) {
      badge.rect == asked
    }
  }
}

// No badge is on a neighbor or on one before it, if there's a clear place along its control's
// edges.
pub spec fn uses_clear_places(badges: [Badge], controls: [Control], scene: Scene) -> Bool {
  opaque
  every at, badge in badges {
    any control in controls {
      badge.id == control.id and is_free_if_clear(badge, control, scene, badges[..at], controls)
    }
  }
}

spec fn is_free_if_clear(
  badge: Badge,
  control: Control,
  scene: Scene,
  others: [Badge],
  controls: [Control],
) -> Bool {
  rects = others.map(other => other.rect)
  chosen_patch(control, scene) is some(chosen) and every choice: Rect {
    if is_along_edge(choice, chosen.rect, badge.label, scene.screen)
        and is_clear(choice, chosen, scene, rects, patches_of(controls, scene)) {
      is_free(badge.rect, chosen, scene, rects, patches_of(controls, scene))
    }
  }
}

// A badge overlaps none of the `others`, unless each of its unmistakable spots does.
spec fn avoids_badges(
  rect: Rect,
  chosen: Patch,
  label: Str,
  scene: Scene,
  others: [Rect],
  controls: [Patch],
) -> Bool {
  scene.screen.viewport.contains(chosen.rect) and every across: Alignment {
    every down: Alignment {
      if is_unmistakable(
        spot(chosen.rect, label, scene.screen, across, down),
        chosen,
        scene,
        controls,
      ) and overlaps_none(spot(chosen.rect, label, scene.screen, across, down), others) {
        overlaps_none(rect, others)
      }
    }
  }
}

// A spot is free where only the badge's own layer shows, and no neighbor or other badge is.
spec fn is_free(
  rect: Rect,
  chosen: Patch,
  scene: Scene,
  badges: [Rect],
  controls: [Patch],
) -> Bool {
  opaque
  scene.shows(rect, chosen.layer) and overlaps_none(rect, badges) and every other in controls {
    not (is_neighbor_in_layer(other, chosen) and rect.overlaps(other.rect))
  }
}

// A clear place is a free spot that's wholly on the chosen rectangle.
spec fn is_clear(
  rect: Rect,
  chosen: Patch,
  scene: Scene,
  badges: [Rect],
  controls: [Patch],
) -> Bool {
  chosen.rect.contains(rect) and is_free(rect, chosen, scene, badges, controls)
}

spec fn patches_of(controls: [Control], scene: Scene) -> List<Patch> {
  controls.map(control => scene.patch_of(control))
}
