// Decides which labels give way when there's too little room, and in what order.
//
// The label of a control that goes during a round is *held*, and new labels keep away from it. It's
// *recent* during the update that takes its control away. `Past.new` lines the held labels up:
// first by the update that they went in, then the shorter, then the least important control's, and
// then the last listed.
//
// These give way in turn, and no more than are needed. Steps 1, 2 and 4 each go along that line.
// 1. Short held labels become the start of longer ones.
// 2. Held labels that aren't recent are given out again.
// 3. Reachable controls give up short earlier labels, the least important first. This is skipped
//    if it couldn't spare all the recent labels.
// 4. Recent labels are given out again.
//
// Step 3 has to be settled first, since earlier labels are kept before new ones are dealt. They're
// kept in order of importance, in the room that `Past.room_to_set_aside` leaves. `Holds` then makes
// the other steps, one *concession* at a time: step 1 for each label in the line, and then 2 or 4.

import ./controls { Control }
import ./keyboard { Keyboard }
import ./labeling { includes, is_among }
import ./placement { Badge, has_badge }
import ./room { adds, is_open, open_after, open_from_start }
import ./supply { Length }
import ./words { all_words, count_begun, count_parts, is_spelled, word_of, words_of }

part proofs/holds

// What the round so far leaves to an update.
pub type Past {
  // The highest length limit that a call has needed.
  pub readonly limit: Length,
  // The labels of the controls that have gone, by id, in the order that they give way.
  pub readonly held: Map<Text, Text>,
  // The last of those, whose controls this update takes away.
  pub readonly recent: Map<Text, Text>,
}
  claim includes(@held, @recent)
  claim @recent.size <= @held.size
    and @held.values()[@held.size - @recent.size..] == @recent.values()

// A new round holds nothing, and its length limit starts at two keys.
pub fn Past.empty() -> Past { Past { limit: 2, held: Map(), recent: Map() } }

// Lines up the labels that were already `held`, and then the unreserved ones that were `drawn`,
// leaving out those of the controls that are now `reachable`.
pub fn Past.new(
  limit: Length,
  held: Map<Text, Text>,
  drawn: [Badge],
  reachable: [Control],
  keyboard: Keyboard,
) -> Past {
  proved require every badge in drawn { not held.has(badge.id) }
  claim result.limit == limit
  claim every id: Text {
    result.recent.has(id)
      == (has_badge(id, drawn)
        and not is_among(id, reachable)
        and not keyboard.reserved_labels.has(id))
  }

  claim every id, label in result.recent {
    any badge in drawn { badge.id == id and badge.label == label }
  }

  claim every id: Text {
    result.held.get(id)
      == if is_among(id, reachable) { none } else { result.recent.get(id) else held.get(id) }
  }

  ids = Set.of(reachable.map(control => control.id))
  prove every id: Text { ids.has(id) == is_among(id, reachable) }
  var gone =
    drawn.filter(badge => not ids.has(badge.id) and not keyboard.reserved_labels.has(badge.id))

  // A shorter label makes more room by giving way. The sort is stable, and badges are drawn from
  // the least important and the last listed.
  gone.sort_by_int(badge => badge.label.char_count())
  recent = Map.of(gone, badge => (badge.id, badge.label))
  older = held.filter((id, _) => not ids.has(id))
  Past { limit, held: joined(older, recent), recent }
}

fn joined(take older: Map<Text, Text>, recent: Map<Text, Text>) -> Map<Text, Text> {
  proved require every id, _ in recent { not older.has(id) }
  claim result.values() == (old older).values() + recent.values()
  claim every id: Text { result.get(id) == (recent.get(id) else (old older).get(id)) }

  var held = older
  entries = recent.entry_list()
  for at, entry in entries {
    invariant held.values() == (old older).values() + recent.values()[..at]
    invariant every id: Text {
      held.get(id)
        == if entries[..at].any(done => done.key == id) {
          recent.get(id)
        } else {
          (old older).get(id)
        }
    }

    held[entry.key] = entry.value
  }

  held
}

// How much of the `leftover` room the earlier labels have to leave for the recent ones. A short one
// needs none, since it can become the start of longer ones.
pub fn Past.room_to_set_aside(self, leftover: Int, limit: Length) -> Int {
  claim result == 0 or 0 < result <= leftover

  needed = @recent.values().count(label => label.char_count() == limit)
  if needed <= leftover { needed } else { 0 }
}

// How far the held labels have given way to new ones.
pub type Holds {
  // The held labels' keys, in the order that they give way.
  pub readonly words: List<List<Char>>,
  // How many concessions have been made.
  pub readonly concessions: Int,
  index: Index,
}
  claim is_index(@index, @words)

// Finds the newest held label that some keys equal, or begin, as its place in `words`.
data Index { whole: Map<List<Char>, Size>, beginnings: Map<List<Char>, Size> }

// Whether a new label may have these keys, after this many concessions.
pub spec fn is_permitted(word: [Char], held: [List<Char>], concessions: Int) -> Bool {
  concessions >= 0 and every at, other in held {
    if word.is_prefix_of(other) {
      held.size + at < concessions
    } else {
      at < concessions or not other.is_prefix_of(word)
    }
  }
}

// Makes the fewest concessions that permit `count` of the `free` labels.
pub fn Holds.new(held: [Text], free: [Text], count: Size) -> Holds {
  proved require count <= free.size
  claim result.words == words_of(held) and result.concessions >= 0
  claim every concessions: Size {
    (result.concessions <= concessions)
      == (free.count(label => is_permitted(word_of(label), result.words, concessions)) >= count)
  }

  words = held.map(label => label.char_list())
  var holds = Holds { words, concessions: 0, index: index_of(words) }
  if count > 0 and not held.is_empty() {
    costs = free.map(label => holds.cost(label))
    proof count_by_costs(free, costs, holds.words)
    holds.concessions = nth_lowest(costs, count)
  }

  holds
}

fn nth_lowest(costs: [Int], n: Size) -> Int {
  proved require 1 <= n <= costs.size
  claim costs.has(result)
  claim every bound: Int {
    (result <= bound) == (costs.count(cost => cost <= bound) >= n)
  }

  sorted = costs.sorted()
  prove every bound: Int {
    (sorted[n - 1] <= bound) == (costs.count(cost => cost <= bound) >= n)
  } by {
    count_sorted(sorted, n - 1, bound)
  }

  sorted[n - 1]
}

pub fn Holds.permitted(self, labels: [Text]) -> List<Text> {
  claim result.size == labels.count(label => is_permitted(word_of(label), @words, @concessions))
  claim every label in result { labels.has(label) }
  claim every label in labels {
    if is_permitted(word_of(label), @words, @concessions) { result.has(label) }
  }

  labels.filter(label => @permits(label))
}

pub fn Holds.permits(self, label: Str) -> Bool {
  claim result == is_permitted(word_of(label), @words, @concessions)

  @cost(label) <= @concessions
}

// How many concessions it takes to permit a label.
fn Holds.cost(self, label: Str) -> Int {
  claim result >= 0
  claim every concessions: Int {
    (result <= concessions) == is_permitted(word_of(label), @words, concessions)
  }

  if @words.is_empty() { return 0 }
  word = label.char_list()
  if @index.beginnings.get(word) is some(at) { return @words.size + at + 1 }

  var cost = 0
  for size in 0..word.size {
    invariant every at, other in @words {
      if other.size < size and other.is_prefix_of(word) { at < cost }
    }

    invariant cost == 0 or (cost <= @words.size and @words[cost - 1].is_prefix_of(word))

    if @index.whole.get(word[..size]) is some(at) { cost = max(cost, at + 1) }
  }

  cost
}

fn index_of(words: [List<Char>]) -> Index {
  claim is_index(result, words)

  var whole = Map<List<Char>, Size>(), beginnings = Map<List<Char>, Size>()
  for at, word in words {
    invariant is_index(Index { whole, beginnings }, words[..at])

    whole[word] = at
    add_beginnings(edit beginnings, word, at)
  }

  Index { whole, beginnings }
}

fn add_beginnings(edit beginnings: Map<List<Char>, Size>, word: [Char], at: Size) {
  claim every start: List<Char> {
    beginnings.get(start) == if start.is_prefix_of(word) { at } else { (old beginnings).get(start) }
  }

  for size in 0..word.size + 1 {
    invariant every start: List<Char> {
      beginnings.get(start)
        == if start.size < size and start.is_prefix_of(word) {
          at
        } else {
          (old beginnings).get(start)
        }
    }

    beginnings[word[..size]] = at
  }
}
