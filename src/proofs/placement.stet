// Lemmas about the order in which badges pick their spots.

part of placement

// What isn't near a control overlaps none of its spots, so only the near things matter.
proof fn near_is_enough(
  rect: Rect,
  first: Rect,
  last: Rect,
  shown: Rect,
  near_badges: [Rect],
  badges: [Rect],
  neighbors: [Rect],
  controls: [Control],
) {
  require is_within(rect, first, last)
  require near_badges == badges.filter(other => is_between(other, first, last))
  require are_neighbors(neighbors, controls, shown, first, last)
  claim is_clear(rect, near_badges) == is_clear(rect, badges)
  claim is_unmistakable(rect, shown, controls) == (rect.sits_on(shown) or is_clear(rect, neighbors))
}

spec fn is_within(rect: Rect, first: Rect, last: Rect) -> Bool {
  first.x <= rect.x
    and rect.right() <= last.right()
    and first.y <= rect.y
    and rect.bottom() <= last.bottom()
}

spec fn are_neighbors(
  neighbors: [Rect],
  controls: [Control],
  shown: Rect,
  first: Rect,
  last: Rect,
) -> Bool {
  (every rect in neighbors {
    not rect.contains(shown) and any control in controls { control.rect == rect }
  })
    and every control in controls {
      if is_between(control.rect, first, last) and not control.rect.contains(shown) {
        neighbors.has(control.rect)
      }
    }
}

proof fn first_spot_sits(shown: Rect, label: Str, screen: Screen) {
  require label.size <= Size.max_items(),
    screen.viewport.contains(shown),
    shown.width > 0,
    shown.height > 0

  spec rect = spot(shown, label, screen, :start, :start)
  claim rect.sits_on(shown) or rect.width == 0
}

proof fn next_turn(badges: [Badge], next: Badge, controls: [Control], turn: Size, scene: Scene) {
  require turn < controls.size, next.id == controls[turn].id
  require every badge in badges {
    any earlier in controls[..turn] { earlier.id == badge.id }
  }

  require scene.chosen_rect(controls[turn]) is some(shown)
    and gives_way(
      next.rect,
      shown,
      next.label,
      scene.screen,
      badges.map(each => each.rect),
      controls,
    )
  claim if is_ranked(controls)
      and has_distinct_ids(controls)
      and takes_turns(badges, controls, scene) {
    takes_turns(badges + [next], controls, scene)
  }

  if is_ranked(controls) and has_distinct_ids(controls) and takes_turns(badges, controls, scene) {
    prove is_by_importance(badges + [next], controls)
  }
}

// With more controls, there are only fewer unmistakable spots to compare with.
proof fn still_gives_way(
  rect: Rect,
  shown: Rect,
  label: Str,
  screen: Screen,
  badges: [Rect],
  few: [Control],
  controls: [Control],
) {
  require label.size <= Size.max_items(), every control in few { controls.has(control) }
  claim if gives_way(rect, shown, label, screen, badges, few) {
    gives_way(rect, shown, label, screen, badges, controls)
  }

  prove every choice: Rect {
    if is_unmistakable(choice, shown, controls) { is_unmistakable(choice, shown, few) }
  }
}

// It doesn't matter in what order the controls are listed.
pub proof fn turns_in_any_order(
  badges: [Badge],
  sorted: [Control],
  controls: [Control],
  scene: Scene,
) {
  require is_permutation(sorted, controls), takes_turns(badges, sorted, scene)
  claim takes_turns(badges, controls, scene)

  prove every at, badge in badges {
    every shown: Rect {
      if gives_way(
        badge.rect,
        shown,
        badge.label,
        scene.screen,
        badges[..at].map(each => each.rect),
        sorted,
      ) {
        gives_way(
          badge.rect,
          shown,
          badge.label,
          scene.screen,
          badges[..at].map(each => each.rect),
          controls,
        )
      }
    }
  } by {
    still_gives_way(
      badge.rect,
      shown,
      badge.label,
      scene.screen,
      badges[..at].map(each => each.rect),
      sorted,
      controls,
    )
  }
}
