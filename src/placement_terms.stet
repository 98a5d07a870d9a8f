// The terms that placement.stet's claims use. Their lemmas are in proofs/.

part of placement

// The badges show the labels. The last to be drawn, which is on top, was the first to pick a spot.
pub spec fn is_laid_out(
  badges: [Badge],
  controls: [Control],
  roster: Roster,
  scene: Scene,
) -> Bool {
  shows_labels(badges, controls, roster.labels, scene)
    and are_unmistakable(badges, controls, scene)
    and is_by_importance(badges.reversed(), controls)
    and takes_turns(badges.reversed(), controls, scene)
}

// Each reachable control that has a label has a badge that shows it, and there are no other badges.
pub spec fn shows_labels(
  badges: [Badge],
  controls: [Control],
  labels: Map<Text, Text>,
  scene: Scene,
) -> Bool {
  (every badge in badges { labels.get(badge.id) == badge.label })
    and (every badge in badges {
      any control in controls { is_badge_of(badge, control, scene) }
    })
    and every control in controls {
      if labels.has(control.id) and scene.can_reach(control) { has_badge(control.id, badges) }
    }
}

pub spec fn has_badge(id: Text, badges: [Badge]) -> Bool {
  any badge in badges { badge.id == id }
}

// Whether a badge is wholly on the screen, and on or beside this control's chosen rectangle.
spec fn is_badge_of(badge: Badge, control: Control, scene: Scene) -> Bool {
  badge.id == control.id
    and scene.chosen_rect(control) is some(chosen)
    and is_well_placed(badge.rect, chosen, scene.screen)
}

spec fn is_well_placed(rect: Rect, chosen: Rect, screen: Screen) -> Bool {
  screen.viewport.contains(rect) and rect.touches(chosen)
}

// No badge is where it would be taken for another control's.
pub spec fn are_unmistakable(badges: [Badge], controls: [Control], scene: Scene) -> Bool {
  every badge in badges {
    any control in controls {
      badge.id == control.id
        and chosen_patch(control, scene) is some(chosen)
        and is_unmistakable(badge.rect, chosen, scene, patches_of(controls, scene))
    }
  }
}

// A badge is squarely on its control. Or else it's where only its own layer shows, and there it's
// on no control but those that surround its own.
spec fn is_unmistakable(rect: Rect, chosen: Patch, scene: Scene, controls: [Patch]) -> Bool {
  rect.sits_on(chosen.rect)
    or (scene.shows(rect, chosen.layer) and every other in controls {
      other.layer != chosen.layer
        or other.rect.contains(chosen.rect)
        or not rect.overlaps(other.rect)
    })
}

// Of any two badges, the more important control's comes first.
spec fn is_by_importance(badges: [Badge], controls: [Control]) -> Bool {
  every i in 0..badges.size {
    every j in 0..i {
      every a in controls {
        every b in controls {
          if a.id == badges[j].id and b.id == badges[i].id { a.importance >= b.importance }
        }
      }
    }
  }
}

// Each badge had its pick of the spots that those before it left.
spec fn takes_turns(badges: [Badge], controls: [Control], scene: Scene) -> Bool {
  opaque
  every at, badge in badges {
    any control in controls {
      badge.id == control.id and had_its_pick(badge, control, scene, badges[..at], controls)
    }
  }
}

// A badge has the side that its control asks for, if that's free. It's in a free spot, if there's a
// clear place along the top or left edge. In any case it avoids the `earlier` badges if it can.
spec fn had_its_pick(
  badge: Badge,
  control: Control,
  scene: Scene,
  earlier: [Badge],
  controls: [Control],
) -> Bool {
  opaque
  chosen = chosen_patch(control, scene) else return false
  badges = earlier.map(other => other.rect)
  patches = patches_of(controls, scene)
  honors_side = every asked: Rect {
    if is_on_side(asked, control.side, chosen.rect, badge.label, scene.screen)
        and is_free(asked, chosen, scene, badges, patches) {
      badge.rect == asked
    }
  }

  uses_clear_place = every choice: Rect {
    if is_along_edge(choice, chosen.rect, badge.label, scene.screen)
        and is_clear(choice, chosen, scene, badges, patches) {
      is_free(badge.rect, chosen, scene, badges, patches)
    }
  }

  honors_side
    and uses_clear_place
    and avoids_badges(badge.rect, chosen, badge.label, scene, badges, patches)
}

// A badge overlaps none of the `others`, unless each of its unmistakable spots does.
spec fn avoids_badges(
  rect: Rect,
  chosen: Patch,
  label: Str,
  scene: Scene,
  others: [Rect],
  controls: [Patch],
) -> Bool {
  scene.screen.viewport.contains(chosen.rect) and every across: Alignment {
    every down: Alignment {
      choice = spot(chosen.rect, label, scene.screen, across, down)
      if is_unmistakable(choice, chosen, scene, controls) and overlaps_none(choice, others) {
        overlaps_none(rect, others)
      }
    }
  }
}

// A spot is free where only the badge's own layer shows, and no neighbor or other badge is.
spec fn is_free(
  rect: Rect,
  chosen: Patch,
  scene: Scene,
  badges: [Rect],
  controls: [Patch],
) -> Bool {
  opaque
  scene.shows(rect, chosen.layer) and overlaps_none(rect, badges) and every other in controls {
    not (is_neighbor_in_layer(other, chosen) and rect.overlaps(other.rect))
  }
}

// A clear place is a free spot that's wholly on the chosen rectangle.
spec fn is_clear(
  rect: Rect,
  chosen: Patch,
  scene: Scene,
  badges: [Rect],
  controls: [Patch],
) -> Bool {
  chosen.rect.contains(rect) and is_free(rect, chosen, scene, badges, controls)
}

spec fn patches_of(controls: [Control], scene: Scene) -> List<Patch> {
  controls.map(control => scene.patch_of(control))
}
