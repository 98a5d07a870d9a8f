// Lemmas about the order in which badges pick their spots.

part of placement

// A badge that isn't near a control overlaps none of its spots, so only the near ones matter.
proof fn near_is_enough(
  best: Rect,
  choices: [Rect],
  near: [Rect],
  shown: Rect,
  label: Str,
  screen: Screen,
  badges: [Rect],
) {
  require label.size <= Size.max_items(), screen.viewport.contains(shown)

  spec first = spot(shown, label, screen, :before, :before)
  spec last = spot(shown, label, screen, :after, :after)

  require near == badges.filter(rect => is_between(rect, first, last))
  require choices == spots.map(((across, down)) => spot(shown, label, screen, across, down))
  require choices.has(best),
    every choice in choices {
      if is_clear(choice, near) { is_clear(best, near) }
    }

  claim gives_way(best, shown, label, screen, badges)

  prove every across: Side {
    every down: Side { choices.has(spot(shown, label, screen, across, down)) }
  }

  prove first.x <= best.x
    and best.right() <= last.right()
    and first.y <= best.y
    and best.bottom() <= last.bottom()

  prove every choice in choices {
    if is_clear(choice, badges) { is_clear(best, badges) }
  }
}

proof fn next_turn(badges: [Badge], next: Badge, controls: [Control], turn: Size, screen: Screen) {
  require turn < controls.size, next.id == controls[turn].id
  require every badge in badges {
    any earlier in controls[..turn] { earlier.id == badge.id }
  }

  require controls[turn].rect.intersection(screen.viewport) is some(shown)
    and gives_way(next.rect, shown, next.label, screen, badges.map(each => each.rect))
  claim if is_ranked(controls)
      and has_distinct_ids(controls)
      and takes_turns(badges, controls, screen) {
    takes_turns(badges + [next], controls, screen)
  }

  if is_ranked(controls) and has_distinct_ids(controls) and takes_turns(badges, controls, screen) {
    prove is_by_importance(badges + [next], controls)
  }
}
