// Lemmas about the order in which badges pick their spots.

part of placement

// What isn't near a control overlaps none of its spots, so only the near things matter.
proof fn near_is_enough(
  rect: Rect,
  first: Rect,
  last: Rect,
  chosen: Patch,
  scene: Scene,
  near_badges: [Rect],
  badges: [Rect],
  neighbors: [Patch],
  controls: [Patch],
) {
  require is_within(rect, first, last)
  require near_badges == badges.filter(other => is_between(other, first, last))
  require neighbors
    == controls.filter(other => is_between(other.rect, first, last) and is_neighbor(other, chosen))
  claim overlaps_none(rect, near_badges) == overlaps_none(rect, badges)
  claim is_unmistakable(rect, chosen, scene, controls)
    == is_unmistakable(rect, chosen, scene, neighbors)
}

spec fn is_within(rect: Rect, first: Rect, last: Rect) -> Bool {
  first.x <= rect.x
    and rect.right() <= last.right()
    and first.y <= rect.y
    and rect.bottom() <= last.bottom()
}

proof fn first_spot_sits(chosen: Rect, label: Str, screen: Screen) {
  require 0 < label.size <= Size.max_items(),
    screen.viewport.contains(chosen),
    chosen.width > 0,
    chosen.height > 0

  spec rect = spot(chosen, label, screen, :start, :start)
  claim rect.sits_on(chosen)
}

proof fn next_turn(badges: [Badge], next: Badge, controls: [Control], turn: Size, scene: Scene) {
  require turn < controls.size, next.id == controls[turn].id
  require every badge in badges {
    any earlier in controls[..turn] { earlier.id == badge.id }
  }

  require chosen_patch(controls[turn], scene) is some(chosen)
    and avoids_badges(
      next.rect,
      chosen,
      next.label,
      scene,
      badges.map(each => each.rect),
      patches_of(controls, scene),
    )
  claim if is_ranked(controls)
      and has_distinct_ids(controls)
      and takes_turns(badges, controls, scene) {
    takes_turns(badges + [next], controls, scene)
  }

  if is_ranked(controls) and has_distinct_ids(controls) and takes_turns(badges, controls, scene) {
    prove is_by_importance(badges + [next], controls)
  }
}

// With more controls, there are only fewer unmistakable spots to compare with.
proof fn still_avoids_badges(
  rect: Rect,
  chosen: Patch,
  label: Str,
  scene: Scene,
  badges: [Rect],
  few: [Patch],
  controls: [Patch],
) {
  require label.size <= Size.max_items(), every control in few { controls.has(control) }
  claim if avoids_badges(rect, chosen, label, scene, badges, few) {
    avoids_badges(rect, chosen, label, scene, badges, controls)
  }

  prove every choice: Rect {
    if is_unmistakable(choice, chosen, scene, controls) {
      is_unmistakable(choice, chosen, scene, few)
    }
  }
}

// Whether `sorted` has just the controls that are in the viewport, in any order.
pub spec fn are_in_viewport(sorted: [Control], controls: [Control], scene: Scene) -> Bool {
  (every control in sorted { controls.has(control) }) and every control in controls {
    if control.rect.overlaps(scene.screen.viewport) { sorted.has(control) }
  }
}

// A control that's outside the viewport has no badge, and is under none.
pub proof fn outside_is_ignored(
  badges: [Badge],
  sorted: [Control],
  controls: [Control],
  labels: Map<Text, Text>,
  scene: Scene,
) {
  require are_in_viewport(sorted, controls, scene)
  require shows_labels(badges, sorted, labels, scene), are_unmistakable(badges, sorted, scene)
  claim shows_labels(badges, controls, labels, scene)
  claim are_unmistakable(badges, controls, scene)

  prove every badge in badges {
    every chosen: Patch {
      if is_unmistakable(badge.rect, chosen, scene, patches_of(sorted, scene)) {
        is_unmistakable(badge.rect, chosen, scene, patches_of(controls, scene))
      }
    }
  } by {
    still_unmistakable(badge.rect, chosen, sorted, controls, scene)
  }
}

proof fn still_unmistakable(
  rect: Rect,
  chosen: Patch,
  sorted: [Control],
  controls: [Control],
  scene: Scene,
) {
  require are_in_viewport(sorted, controls, scene), scene.screen.viewport.contains(rect)
  claim if is_unmistakable(rect, chosen, scene, patches_of(sorted, scene)) {
    is_unmistakable(rect, chosen, scene, patches_of(controls, scene))
  }
}

// It doesn't matter in what order the controls are listed, or that some with no badge are left out.
pub proof fn turns_in_any_order(
  badges: [Badge],
  sorted: [Control],
  controls: [Control],
  scene: Scene,
) {
  require has_distinct_ids(controls), every control in sorted { controls.has(control) }
  require takes_turns(badges, sorted, scene)
  claim takes_turns(badges, controls, scene)

  few = patches_of(sorted, scene)
  all = patches_of(controls, scene)
  prove every at, badge in badges {
    every chosen: Patch {
      if avoids_badges(
        badge.rect,
        chosen,
        badge.label,
        scene,
        badges[..at].map(each => each.rect),
        few,
      ) {
        avoids_badges(
          badge.rect,
          chosen,
          badge.label,
          scene,
          badges[..at].map(each => each.rect),
          all,
        )
      }
    }
  } by {
    still_avoids_badges(
      badge.rect,
      chosen,
      badge.label,
      scene,
      badges[..at].map(each => each.rect),
      few,
      all,
    )
  }
}

// Restates where the badges are in the user's terms, which are those of reach.stet.
pub proof fn where_badges_are(badges: [Badge], controls: [Control], scene: Scene) {
  require has_distinct_ids(controls), are_unmistakable(badges, controls, scene)
  claim every badge in badges {
    every control in controls {
      every chosen: Rect {
        if control.id == badge.id and is_chosen(chosen, control, scene.screen, scene.panes) {
          qualifies(chosen, control, scene.screen, scene.panes)
            and (badge.rect.sits_on(chosen)
              or not is_in_doubt(badge.rect, chosen, control, controls, scene.screen, scene.panes))
        }
      }
    }
  } by {
    where_badge_is(badge.rect, chosen, control, controls, scene)
  }

  claim every badge in badges {
    every control in controls {
      every chosen: Rect {
        if control.id == badge.id
            and is_chosen(chosen, control, scene.screen, scene.panes)
            and badge.rect.width <= chosen.width
            and badge.rect.height <= chosen.height {
          is_exposed(badge.rect, depth_of(control.pane, scene.panes), scene.screen, scene.panes)
        }
      }
    }
  } by {
    where_badge_is(badge.rect, chosen, control, controls, scene)
  }
}

proof fn where_badge_is(
  rect: Rect,
  chosen: Rect,
  control: Control,
  controls: [Control],
  scene: Scene,
) {
  spec screen = scene.screen
  spec panes = scene.panes

  require is_chosen(chosen, control, screen, panes)
  require chosen_patch(control, scene) is some(chosen_in_layer)
    and is_unmistakable(rect, chosen_in_layer, scene, patches_of(controls, scene))

  claim qualifies(chosen, control, screen, panes)
  claim rect.sits_on(chosen) or not is_in_doubt(rect, chosen, control, controls, screen, panes)
  claim if rect.width <= chosen.width and rect.height <= chosen.height {
    is_exposed(rect, depth_of(control.pane, panes), screen, panes)
  }

  prove scene.chosen_rect(control) == chosen
  if not rect.sits_on(chosen) {
    prove is_exposed(rect, depth_of(control.pane, panes), screen, panes)
    prove every other in controls {
      every part: Rect {
        if is_showing(part, other, screen, panes) and rect.overlaps(part) {
          depth_of(other.pane, panes) == depth_of(control.pane, panes) and rect.overlaps(other.rect)
        }
      }
    }
  }
}

proof fn no_sides_yet(controls: [Control], scene: Scene) { claim honors_sides([], controls, scene) }

proof fn next_side(
  badges: [Badge],
  next: Badge,
  control: Control,
  controls: [Control],
  scene: Scene,
) {
  require controls.has(control),
    next.id == control.id,
    has_its_side(next, control, scene, badges, controls)
  require honors_sides(badges, controls, scene)
  claim honors_sides(badges + [next], controls, scene)
}

// With more controls, there are only fewer sides that are free.
pub proof fn sides_in_any_order(
  badges: [Badge],
  sorted: [Control],
  controls: [Control],
  scene: Scene,
) {
  require honors_sides(badges, sorted, scene), every control in sorted { controls.has(control) }
  claim honors_sides(badges, controls, scene)

  prove every asked: Rect {
    every chosen: Patch {
      if is_unmistakable(asked, chosen, scene, patches_of(controls, scene)) {
        is_unmistakable(asked, chosen, scene, patches_of(sorted, scene))
      }
    }
  }
}

// Restates that a free side is had in the user's terms, for badges in the order that they're drawn.
pub proof fn where_sides_are(drawn: [Badge], controls: [Control], scene: Scene) {
  require has_distinct_ids(controls), honors_sides(drawn.reversed(), controls, scene)
  claim every at, badge in drawn {
    every control in controls {
      every chosen: Rect {
        every asked: Rect {
          if control.id == badge.id
              and is_chosen(chosen, control, scene.screen, scene.panes)
              and is_on_side(asked, control.side, chosen, badge.label, scene.screen)
              and not is_in_doubt(asked, chosen, control, controls, scene.screen, scene.panes)
              and (every later in drawn[at + 1..] { not asked.overlaps(later.rect) }) {
            badge.rect == asked
          }
        }
      }
    }
  } by {
    where_side_is(drawn, at, asked, chosen, control, controls, scene)
  }
}

proof fn where_side_is(
  drawn: [Badge],
  at: Int,
  asked: Rect,
  chosen: Rect,
  control: Control,
  controls: [Control],
  scene: Scene,
) {
  require has_distinct_ids(controls), honors_sides(drawn.reversed(), controls, scene)
  require 0 <= at < drawn.size, controls.has(control), control.id == drawn[at].id
  require is_chosen(chosen, control, scene.screen, scene.panes)
  require is_on_side(asked, control.side, chosen, drawn[at].label, scene.screen)
  require not is_in_doubt(asked, chosen, control, controls, scene.screen, scene.panes)
  require every later in drawn[at + 1..] { not asked.overlaps(later.rect) }
  claim drawn[at].rect == asked

  turn = drawn.size - 1 - at
  earlier = drawn.reversed()[..turn]
  prove has_its_side(drawn[at], control, scene, earlier, controls)
  prove scene.chosen_rect(control) == chosen
  beyond_doubt(asked, chosen, control, controls, scene)
}

proof fn beyond_doubt(
  rect: Rect,
  chosen: Rect,
  control: Control,
  controls: [Control],
  scene: Scene,
) {
  spec chosen_in_layer = Patch { ..scene.patch_of(control), rect: chosen }

  require not is_in_doubt(rect, chosen, control, controls, scene.screen, scene.panes)

  claim is_unmistakable(rect, chosen_in_layer, scene, patches_of(controls, scene))

  prove scene.shows(rect, chosen_in_layer.layer)
  prove every other in controls {
    if scene.patch_of(other).layer == chosen_in_layer.layer
        and rect.intersection(other.rect) is some(part) {
      is_showing(part, other, scene.screen, scene.panes) and rect.overlaps(part)
    }
  }
}
