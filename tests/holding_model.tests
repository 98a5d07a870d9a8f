// Judges each update of a random, crowded round, by listing every possible label.

import keylabels { Badge, Control, Hints, Keyboard, Rect }
import random
import ./helpers { clash, labels, terminal }

const alphabet: List<Char> = ['a', 'b', 'é']

// The label of a control that has gone, and its turn to give way. That goes by the update that took
// it away, then by its length, then by the importance that it had, and then from the last listed.
data Held { id: Text, label: Text, turn: (Int, Int, Int, Int) }

// What an update had to work with, and the new labels that it gave.
data Update {
  keys: List<Char>,
  // The longest that labels have needed to be in this round.
  limit: Size,
  // The reserved labels, and the earlier ones that were kept.
  fixed: List<Text>,
  held: List<Held>,
  fresh: List<Text>,
}

fn free_labels(keys: [Char], taken: [Text], length: Size) -> List<Text> {
  var all: List<Text> = [""]
  for _ in 0..length { all = all.flat_map(start => keys.map(key => "{start}{key}")) }
  all.filter(label => not taken.any(other => clash(label, other)))
}

// The room that's left for new labels while these are held.
fn Update.room(self, held: [Held]) -> Int {
  free_labels(@keys, @fixed + held.map(each => each.label), @limit).size
}

fn Update.is_short(self, label: Str) -> Bool { label.char_count() < @limit }

fn Update.still_held(self) -> List<Held> {
  @held.filter(each => not @fresh.any(label => clash(label, each.label)))
}

// Short held labels become stems only as room demands, beginning with the oldest.
fn Update.check_stems(self) {
  stems = @held
    .filter(each => @fresh.any(label => label.starts_with(each.label)))
    .filter(each => not @fresh.has(each.label))
  for stem in stems {
    rest = @held.filter(each => each.turn >= stem.turn or not @is_short(each.label))
    expect @room(rest) < @fresh.size
    if @limit == 2 { expect @room(@still_held() + [stem]) < @fresh.size }
  }
}

// A held label chooses another control only as room demands, beginning with the oldest.
fn Update.check_reuse(self) {
  shortage = @fresh.size - @room(@held.filter(each => not @is_short(each.label)))
  reused = @fresh.filter(label => @held.any(each => each.label.starts_with(label)))
  expect reused.size == max(shortage, 0)
  if reused.is_empty() { return }

  for each in @held.filter(each => reused.any(label => each.label.starts_with(label))) {
    expect not @is_short(each.label)
    expect @room(@held.filter(it => it.turn >= each.turn and not @is_short(it.label))) < @fresh.size
  }
}

// No more newcomers could have had a short label, without giving up more of the held ones.
fn Update.check_shorts(self) {
  shorts = @fresh.filter(label => @is_short(label))
  taken = @fixed + @still_held().map(each => each.label) + shorts
  has_free_short = free_labels(@keys, taken, @limit - 1)
    .any(label => not @held.any(each => each.label.starts_with(label)))
  if has_free_short and shorts.size < @fresh.size {
    expect free_labels(@keys, taken, @limit).size - @keys.size < @fresh.size - shorts.size - 1
  }
}

// Each control in turn keeps its earlier label, if that leaves room for the rest. The labels that
// have `just_gone` take up room too, unless there's too little for them anyway.
fn kept_labels(
  controls: [Control],
  before: Hints,
  just_gone: [Text],
  limit: Size,
) -> Map<Text, Text> {
  (keys, reserved) = (before.keyboard.comfort.keys(), before.keyboard.reserved_labels.values())
  spared = reserved + just_gone.filter(label => label.char_count() == limit)
  can_spare = free_labels(keys, spared, limit).size >= controls.size
  var kept = Map<Text, Text>()
  for control in controls.sorted_by(each => -each.importance) {
    label = before.history.get(control.id) else continue
    taken = kept.values() + if can_spare { spared } else { reserved }
    if label.char_count() > limit or taken.any(other => clash(label, other)) { continue }
    room = free_labels(keys, taken + [label], limit).size
    if room >= controls.size - kept.size - 1 { kept[control.id] = label }
  }

  kept
}

fn random_keyboard(edit rng: random.Rng) -> Keyboard {
  var keyboard = Keyboard { comfort: Map() }
  for key in alphabet[..[1, 2, 2, 3, 3, 3][rng.below(6)]] { keyboard.comfort[key] = rng.below(3) }
  if rng.below(3) == 0 {
    keyboard.reserved_labels["0"] = rng.choice(["?", "a", "ab", "aab"]) else panic("there are some")
  }

  keyboard
}

// Up to 14 controls, some of which are out of sight.
fn random_controls(edit rng: random.Rng) -> List<Control> {
  var controls = List<Control>()
  chance = rng.below(10)
  for index in 0..14 {
    if rng.below(10) > chance { continue }
    rect = Rect { x: 0, y: if rng.below(5) == 0 { 30 } else { index }, width: 9, height: 1 }
    name = "{alphabet[rng.below(3)]}{alphabet[rng.below(3)]}"
    controls.push(Control { id: "{index}", name, rect, importance: rng.below(3) })
  }

  controls
}

fn check_is_held(take hints: Hints, held: Held) {
  outcomes = held.label.char_list().map(key => hints.press(key))
  expect outcomes.last() == :unavailable(held.id)
  expect outcomes[..outcomes.size - 1].all(outcome => outcome is :narrowed(_))
}

fn check_chooses_no_other(take hints: Hints, badge: Badge) {
  for key in badge.label.chars {
    if hints.press(key) is :chosen(id) { expect id == badge.id }
  }
}

test "labels change hands only as room demands, and give way in order" (seed: u64) {
  var rng = random.new(seed)
  keyboard = random_keyboard(edit rng)
  (keys, reserved) = (keyboard.comfort.keys(), keyboard.reserved_labels)

  // Half of the rounds begin with an earlier one's history.
  last_round = Hints(random_controls(edit rng), terminal, keyboard) catch _ { Hints([], terminal) }
  var hints =
    Hints([], terminal, keyboard, if rng.below(2) == 0 { last_round.history } else { Map() })
  var held = List<Held>(), limit = 2, showing = List<Control>()
  for number in 0..12 {
    controls = random_controls(edit rng)
    before = copy hints

    // A new round holds nothing, so it shows what holding mustn't make worse.
    unheld = Hints(controls, terminal, keyboard, before.history) catch _ {
      expect hints.update(controls, terminal) fails :too_few_keys
      continue
    }

    hints.update(controls, terminal)
    given = labels(hints)
    expect given.keys().sorted() == labels(unheld).keys().sorted()
    expect reserved.all((id, label) => not given.has(id) or given[id] == label)
    expect held.all(each => before.history.get(each.id) == each.label)
    for at, control in showing {
      label = labels(before)[control.id]
      turn = (number, label.char_count(), control.importance, -at)
      held.push(Held { id: control.id, label, turn })
    }

    held.retain(each => not given.has(each.id))
    unreserved = controls.filter(control => given.has(control.id) and not reserved.has(control.id))
    while free_labels(keys, reserved.values(), limit).size < unreserved.size { limit += 1 }

    together = Set.of((showing + unreserved).map(control => control.id))
    if free_labels(keys, reserved.values(), limit).size >= together.size {
      for badge in before.badges() { check_chooses_no_other(hints, badge) }
    }

    just_gone = held.filter(each => each.turn.0 == number).map(each => each.label)
    kept = kept_labels(unreserved, before, just_gone, limit)
    expect kept.all((id, label) => given[id] == label)
    newcomers = unreserved.filter(control => not kept.has(control.id))
    for a in newcomers {
      expect limit - 1 <= given[a.id].char_count() <= limit
      expect newcomers.all(b => {
        a.importance <= b.importance or given[a.id].char_count() <= given[b.id].char_count()
      })
    }

    fresh = newcomers.map(control => given[control.id])
    update = Update { keys, limit, fixed: reserved.values() + kept.values(), held, fresh }
    update.check_reuse()
    update.check_stems()
    update.check_shorts()
    held = update.still_held()
    for each in held { check_is_held(hints, each) }
    showing = unreserved
  }
}
