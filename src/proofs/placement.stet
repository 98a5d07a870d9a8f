// Lemmas about the order in which badges pick their spots.

part of placement

// What isn't near a control overlaps none of its spots, so only the near things matter.
proof fn near_is_enough(
  rect: Rect,
  first: Rect,
  last: Rect,
  own: Patch,
  scene: Scene,
  near_badges: [Rect],
  badges: [Rect],
  neighbors: [Patch],
  controls: [Patch],
) {
  require is_within(rect, first, last)
  require near_badges == badges.filter(other => is_between(other, first, last))
  require neighbors == controls.filter(
    other => is_between(other.rect, first, last) and not is_background(other, own)
  )
  claim is_clear(rect, near_badges) == is_clear(rect, badges)
  claim is_unmistakable(rect, own, scene, controls) == is_unmistakable(rect, own, scene, neighbors)
}

spec fn is_within(rect: Rect, first: Rect, last: Rect) -> Bool {
  first.x <= rect.x
    and rect.right() <= last.right()
    and first.y <= rect.y
    and rect.bottom() <= last.bottom()
}

proof fn first_spot_sits(shown: Rect, label: Str, screen: Screen) {
  require label.size <= Size.max_items(),
    screen.viewport.contains(shown),
    shown.width > 0,
    shown.height > 0

  spec rect = spot(shown, label, screen, :start, :start)
  claim rect.sits_on(shown) or rect.width == 0
}

proof fn next_turn(badges: [Badge], next: Badge, controls: [Control], turn: Size, scene: Scene) {
  require turn < controls.size, next.id == controls[turn].id
  require every badge in badges {
    any earlier in controls[..turn] { earlier.id == badge.id }
  }

  require target_of(controls[turn], scene) is some(own)
    and gives_way(
      next.rect,
      own,
      next.label,
      scene,
      badges.map(each => each.rect),
      patches_of(controls, scene),
    )
  claim if is_ranked(controls)
      and has_distinct_ids(controls)
      and takes_turns(badges, controls, scene) {
    takes_turns(badges + [next], controls, scene)
  }

  if is_ranked(controls) and has_distinct_ids(controls) and takes_turns(badges, controls, scene) {
    prove is_by_importance(badges + [next], controls)
  }
}

// With more controls, there are only fewer unmistakable spots to compare with.
proof fn still_gives_way(
  rect: Rect,
  own: Patch,
  label: Str,
  scene: Scene,
  badges: [Rect],
  few: [Patch],
  controls: [Patch],
) {
  require label.size <= Size.max_items(), every control in few { controls.has(control) }
  claim if gives_way(rect, own, label, scene, badges, few) {
    gives_way(rect, own, label, scene, badges, controls)
  }

  prove every choice: Rect {
    if is_unmistakable(choice, own, scene, controls) { is_unmistakable(choice, own, scene, few) }
  }
}

// It doesn't matter in what order the controls are listed.
pub proof fn turns_in_any_order(
  badges: [Badge],
  sorted: [Control],
  controls: [Control],
  scene: Scene,
) {
  require is_permutation(sorted, controls), takes_turns(badges, sorted, scene)
  claim takes_turns(badges, controls, scene)

  few = patches_of(sorted, scene)
  all = patches_of(controls, scene)
  prove every patch in few { all.has(patch) }
  prove every at, badge in badges {
    every own: Patch {
      if gives_way(badge.rect, own, badge.label, scene, badges[..at].map(each => each.rect), few) {
        gives_way(badge.rect, own, badge.label, scene, badges[..at].map(each => each.rect), all)
      }
    }
  } by {
    still_gives_way(
      badge.rect,
      own,
      badge.label,
      scene,
      badges[..at].map(each => each.rect),
      few,
      all,
    )
  }
}
