// The steps that `Hints.new` and `update` take to label a window before typing has begun.

part of keylabels

// Labels the `reachable` controls, and places their badges among all the `controls`.
fn label_controls(
  controls: [Control],
  reachable: [Control],
  scene: Scene,
  keyboard: Keyboard,
  earlier: Map<Text, Text>,
  past: Past,
) -> Hints fails Problem {
  spec held = past.held
  proved require has_distinct_ids(controls), reachable == in_reach(controls, scene)
  proved require can_hold(past.held, reachable, keyboard, earlier, past.limit)
  claim if succeeds {
    identical(result.keyboard, keyboard) and result.typed == "" and not result.has_begun
  }

  claim if succeeds {
    result.is_freshly_labeled(controls, scene, earlier, past.recent, past.limit)
  }

  claim if succeeds {
    has_no_strays(result.roster.labels, reachable, keyboard, held)
  }

  claim if succeeds {
    holds_if_possible(held, result.roster.labels, reachable, keyboard, earlier, result.limit)
  }

  claim if succeeds { remembers(result.history, earlier, result.roster) }
  claim if succeeds {
    is_laid_out(result.all_badges, controls, result.roster, scene)
  }

  claim if fails { is_impossible(reachable, keyboard) }

  Assignment { roster, limit } = assign(reachable, keyboard, earlier, past)
  still_held = past.held.filter((id, label) => roster.labels.get(id) == label)
  all_badges = lay_out(controls, roster, scene)
  proof hidden_are_held(still_held, held, roster.labels, all_badges, controls, scene, keyboard)
  history = remember(earlier, roster)
  Hints { keyboard: copy keyboard, roster, limit, held: still_held, all_badges, history }
}

// A label that has been taken is forgotten, or its old owner could come back and take it away.
fn remember(earlier: Map<Text, Text>, roster: Roster) -> Map<Text, Text> {
  claim includes(result, roster.labels) and remembers(result, earlier, roster)
  claim adds_only_free(result, roster.labels)

  var history = earlier.filter((_, label) => roster.is_free(label))
  for id, label in roster.labels { history[id] = label }
  history
}

// What this round leaves to an update that has these controls.
fn Hints.past(self, reachable: [Control]) -> Past {
  proved require not @has_begun
  claim result.limit == @limit and @loses(result.recent, reachable)
  claim @holds_rest(result.held, reachable)
  claim can_hold(result.held, reachable, @keyboard, @history, @limit) by { labels_are_sound(self) }

  Past(@limit, @held, @all_badges, reachable, @keyboard)
}
