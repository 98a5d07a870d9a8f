// Judges each update of a random, crowded round, by listing every possible label.

import keylabels { Badge, Control, Hints, Keyboard, Rect }
import random
import ./helpers { clash, labels, terminal }

const alphabet: List<Char> = ['a', 'b', 'é']

// The label of a control that has gone, and its turn to give way. That goes by the update that took
// it away, then by its length, then by the importance that it had, and then from the last listed.
data Held { id: Text, label: Text, turn: (Int, Int, Int, Int) }

// What an update had to work with, and the new labels that it gave.
data Update {
  before: Hints,
  after: Hints,
  // A new round with the same controls. It holds nothing, so it shows what holding mustn't make
  // worse.
  unheld: Hints,
  // The ids of the unreserved controls that were reachable before or after.
  together: Set<Text>,
  keys: List<Char>,
  // The longest that labels have needed to be in this round.
  limit: Size,
  // The earlier labels that should have been kept, and the controls that needed new ones.
  kept: Map<Text, Text>,
  newcomers: List<Control>,
  held: List<Held>,
  fresh: List<Text>,
}

// A round, and what the model remembers from one of its updates to the next.
data Round {
  hints: Hints,
  limit: Size = 2,
  held: List<Held> = [],
  // The unreserved controls that have badges.
  showing: List<Control> = [],
}

fn free_labels(keys: [Char], taken: [Text], length: Size) -> List<Text> {
  var all: List<Text> = [""]
  for _ in 0..length { all = all.flat_map(start => keys.map(key => "{start}{key}")) }
  all.filter(label => not taken.any(other => clash(label, other)))
}

// The reserved labels, and the earlier ones that were kept.
fn Update.fixed(self) -> List<Text> { @after.keyboard.reserved_labels.values() + @kept.values() }

// The room that's left for new labels while these are held.
fn Update.room(self, held: [Held]) -> Int {
  free_labels(@keys, @fixed() + held.map(each => each.label), @limit).size
}

fn Update.is_short(self, label: Str) -> Bool { label.char_count() < @limit }

fn Update.still_held(self) -> List<Held> {
  @held.filter(each => not @fresh.any(label => clash(label, each.label)))
}

// Each control in turn keeps its earlier label, if that leaves room for the rest. The labels that
// have `just_gone` take up room too, unless there's too little for them anyway.
fn kept_labels(
  controls: [Control],
  before: Hints,
  just_gone: [Text],
  limit: Size,
) -> Map<Text, Text> {
  (keys, reserved) = (before.keyboard.comfort.keys(), before.keyboard.reserved_labels.values())
  spared = reserved + just_gone.filter(label => label.char_count() == limit)
  can_spare = free_labels(keys, spared, limit).size >= controls.size
  var kept = Map<Text, Text>()
  for control in controls.sorted_by(each => -each.importance) {
    label = before.history.get(control.id) else continue
    taken = kept.values() + if can_spare { spared } else { reserved }
    if label.char_count() > limit or taken.any(other => clash(label, other)) { continue }
    room = free_labels(keys, taken + [label], limit).size
    if room >= controls.size - kept.size - 1 { kept[control.id] = label }
  }

  kept
}

fn random_keyboard(edit rng: random.Rng) -> Keyboard {
  var keyboard = Keyboard { comfort: Map() }
  for key in alphabet[..[1, 2, 2, 3, 3, 3][rng.below(6)]] { keyboard.comfort[key] = rng.below(3) }
  if rng.below(3) == 0 {
    keyboard.reserved_labels["0"] = rng.choice(["?", "a", "ab", "aab"]) else panic("there are some")
  }

  keyboard
}

// Up to 14 controls, some of which are out of sight.
fn random_controls(edit rng: random.Rng) -> List<Control> {
  var controls = List<Control>()
  chance = rng.below(10)
  for index in 0..14 {
    if rng.below(10) > chance { continue }
    rect = Rect { x: 0, y: if rng.below(5) == 0 { 30 } else { index }, width: 9, height: 1 }
    name = "{alphabet[rng.below(3)]}{alphabet[rng.below(3)]}"
    controls.push(Control { id: "{index}", name, rect, importance: rng.below(3) })
  }

  controls
}

// Makes the round's update with this number. It gives none if there are too few keys.
fn Round.update(edit self, number: Int, controls: [Control]) -> Update? {
  before = copy @hints
  (keys, reserved) = (before.keyboard.comfort.keys(), before.keyboard.reserved_labels)
  unheld = Hints(controls, terminal, before.keyboard, before.history) catch _ {
    expect @hints.update(controls, terminal) fails :too_few_keys
    return none
  }

  @hints.update(controls, terminal)
  given = labels(@hints)
  unreserved = controls.filter(control => given.has(control.id) and not reserved.has(control.id))
  while free_labels(keys, reserved.values(), @limit).size < unreserved.size { @limit += 1 }

  for at, control in @showing {
    label = labels(before)[control.id]
    turn = (number, label.char_count(), control.importance, -at)
    @held.push(Held { id: control.id, label, turn })
  }

  held = @held.filter(each => not given.has(each.id))
  just_gone = held.filter(each => each.turn.0 == number).map(each => each.label)
  kept = kept_labels(unreserved, before, just_gone, @limit)
  newcomers = unreserved.filter(control => not kept.has(control.id))
  fresh = newcomers.map(control => given[control.id])
  together = Set.of((@showing + unreserved).map(control => control.id))
  update = Update {
    before,
    after: @hints,
    unheld,
    together,
    keys,
    limit: @limit,
    kept,
    newcomers,
    held,
    fresh,
  }

  @held = update.still_held()
  @showing = unreserved
  update
}

// The updates of a random round that succeeded. Half of the rounds begin with an earlier one's
// history.
fn random_updates(seed: u64) -> List<Update> {
  var rng = random.new(seed)
  keyboard = random_keyboard(edit rng)
  last_round = Hints(random_controls(edit rng), terminal, keyboard) catch _ { Hints([], terminal) }
  earlier: Map<Text, Text> = if rng.below(2) == 0 { last_round.history } else { Map() }
  var round = Round { hints: Hints([], terminal, keyboard, earlier) }, updates = List<Update>()
  for number in 0..12 {
    if round.update(number, random_controls(edit rng)) is some(update) { updates.push(update) }
  }

  updates
}

fn check_is_held(take hints: Hints, held: Held) {
  outcomes = held.label.char_list().map(key => hints.press(key))
  expect outcomes.last() == :unavailable(held.id)
  expect outcomes[..outcomes.size - 1].all(outcome => outcome is :narrowed(_))
}

fn check_chooses_no_other(take hints: Hints, badge: Badge) {
  for key in badge.label.chars {
    if hints.press(key) is :chosen(id) { expect id == badge.id }
  }
}

test "holding costs no control its badge, or its reserved label" (seed: u64) {
  for update in random_updates(seed) {
    given = labels(update.after)
    expect given.keys().sorted() == labels(update.unheld).keys().sorted()
    for id, label in update.after.keyboard.reserved_labels {
      expect not given.has(id) or given[id] == label
    }
  }
}

test "no label that was showing is passed on, if there's room for both windows" (seed: u64) {
  for update in random_updates(seed) {
    reserved = update.after.keyboard.reserved_labels.values()
    if free_labels(update.keys, reserved, update.limit).size >= update.together.size {
      for badge in update.before.badges() { check_chooses_no_other(update.after, badge) }
    }
  }
}

test "earlier labels are kept as far as room allows" (seed: u64) {
  for update in random_updates(seed) {
    given = labels(update.after)
    expect update.kept.all((id, label) => given[id] == label)
  }
}

test "new labels are at the limit or one key short, by importance" (seed: u64) {
  for update in random_updates(seed) {
    lengths = Map.of(update.after.badges(), badge => (badge.id, badge.label.char_count()))
    for a in update.newcomers {
      expect update.limit - 1 <= lengths[a.id] <= update.limit
      for b in update.newcomers {
        expect a.importance <= b.importance or lengths[a.id] <= lengths[b.id]
      }
    }
  }
}

test "short held labels become stems only as room demands, and in order" (seed: u64) {
  for update in random_updates(seed) {
    stems = update.held
      .filter(each => update.fresh.any(label => label.starts_with(each.label)))
      .filter(each => not update.fresh.has(each.label))
    for stem in stems {
      rest = update.held.filter(each => each.turn >= stem.turn or not update.is_short(each.label))
      expect update.room(rest) < update.fresh.size
      if update.limit == 2 {
        expect update.room(update.still_held() + [stem]) < update.fresh.size
      }
    }
  }
}

test "held labels choose other controls only as room demands, and in order" (seed: u64) {
  for update in random_updates(seed) {
    shortage =
      update.fresh.size - update.room(update.held.filter(each => not update.is_short(each.label)))
    reused = update.fresh.filter(label => update.held.any(each => each.label.starts_with(label)))
    expect reused.size == max(shortage, 0)
    if reused.is_empty() { continue }

    for each in update.held.filter(each => reused.any(label => each.label.starts_with(label))) {
      expect not update.is_short(each.label)
      expect update.room(
        update.held.filter(it => it.turn >= each.turn and not update.is_short(it.label))
      ) < update.fresh.size
    }
  }
}

test "no more newcomers could have had a short label, with as many held" (seed: u64) {
  for update in random_updates(seed) {
    shorts = update.fresh.filter(label => update.is_short(label))
    taken = update.fixed() + update.still_held().map(each => each.label) + shorts
    has_free_short = free_labels(update.keys, taken, update.limit - 1)
      .any(label => not update.held.any(each => each.label.starts_with(label)))
    if has_free_short and shorts.size < update.fresh.size {
      expect free_labels(update.keys, taken, update.limit).size - update.keys.size
        < update.fresh.size - shorts.size - 1
    }
  }
}

test "a label that's still held is unavailable, and stays in the history" (seed: u64) {
  for update in random_updates(seed) {
    for held in update.still_held() {
      check_is_held(update.after, held)
      expect update.after.history.get(held.id) == held.label
    }
  }
}
