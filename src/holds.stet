// Keeps new labels away from the *held* ones, whose controls have gone during this round.
//
// Where that leaves too little room, *concessions* are made in a fixed order. First each held label
// in turn may become the start of longer ones, and then each in turn may be given out again. Both
// begin with the label that went longest ago.

import ./room { adds, is_open, open_after, open_from_start }
import ./words { all_words, count_begun, count_parts, is_spelled, word_of, words_of }

part proofs/holds

pub type Holds {
  // The held labels' keys, with the oldest first.
  pub readonly words: List<List<Char>>,
  // How many concessions have been made.
  pub readonly concessions: Int,
  index: Index,
}
  claim is_index(@index, @words)

// Finds the newest held label that some keys equal, or begin, as its place in `words`.
data Index { whole: Map<List<Char>, Size>, beginnings: Map<List<Char>, Size> }

// Whether a new label may have these keys, after this many concessions.
pub spec fn is_permitted(word: [Char], held: [List<Char>], concessions: Int) -> Bool {
  concessions >= 0 and every at, other in held {
    if word.is_prefix_of(other) {
      held.size + at < concessions
    } else {
      at < concessions or not other.is_prefix_of(word)
    }
  }
}

// Makes the fewest concessions that permit `count` of the `free` labels.
pub fn Holds.new(held: [Text], free: [Text], count: Size) -> Holds {
  proved require count <= free.size
  claim result.words == words_of(held) and result.concessions >= 0
  claim every concessions: Size {
    (result.concessions <= concessions)
      == (free.count(label => is_permitted(word_of(label), result.words, concessions)) >= count)
  }

  words = held.map(label => label.char_list())
  var holds = Holds { words, concessions: 0, index: index_of(words) }
  if count > 0 and not held.is_empty() {
    costs = free.map(label => holds.cost(label))
    proof count_by_costs(free, costs, holds.words)
    holds.concessions = nth_lowest(costs, count)
  }

  holds
}

fn nth_lowest(costs: [Int], n: Size) -> Int {
  proved require 1 <= n <= costs.size
  claim costs.has(result)
  claim every bound: Int {
    (result <= bound) == (costs.count(cost => cost <= bound) >= n)
  }

  sorted = costs.sorted()
  prove every bound: Int {
    (sorted[n - 1] <= bound) == (costs.count(cost => cost <= bound) >= n)
  } by {
    count_sorted(sorted, n - 1, bound)
  }

  sorted[n - 1]
}

pub fn Holds.permitted(self, labels: [Text]) -> List<Text> {
  claim result.size == labels.count(label => is_permitted(word_of(label), @words, @concessions))
  claim every label in result { labels.has(label) }
  claim every label in labels {
    if is_permitted(word_of(label), @words, @concessions) { result.has(label) }
  }

  labels.filter(label => @permits(label))
}

pub fn Holds.permits(self, label: Str) -> Bool {
  claim result == is_permitted(word_of(label), @words, @concessions)

  @cost(label) <= @concessions
}

// How many concessions it takes to permit a label.
fn Holds.cost(self, label: Str) -> Int {
  claim result >= 0
  claim every concessions: Int {
    (result <= concessions) == is_permitted(word_of(label), @words, concessions)
  }

  if @words.is_empty() { return 0 }
  word = label.char_list()
  if @index.beginnings.get(word) is some(at) { return @words.size + at + 1 }

  var cost = 0
  for size in 0..word.size {
    invariant every at, other in @words {
      if other.size < size and other.is_prefix_of(word) { at < cost }
    }

    invariant cost == 0 or (cost <= @words.size and @words[cost - 1].is_prefix_of(word))

    if @index.whole.get(word[..size]) is some(at) { cost = max(cost, at + 1) }
  }

  cost
}

fn index_of(words: [List<Char>]) -> Index {
  claim is_index(result, words)

  var whole = Map<List<Char>, Size>(), beginnings = Map<List<Char>, Size>()
  for at, word in words {
    invariant is_index(Index { whole, beginnings }, words[..at])

    whole[word] = at
    add_beginnings(edit beginnings, word, at)
  }

  Index { whole, beginnings }
}

fn add_beginnings(edit beginnings: Map<List<Char>, Size>, word: [Char], at: Size) {
  claim every start: List<Char> {
    beginnings.get(start) == if start.is_prefix_of(word) { at } else { (old beginnings).get(start) }
  }

  for size in 0..word.size + 1 {
    invariant every start: List<Char> {
      beginnings.get(start)
        == if start.size < size and start.is_prefix_of(word) {
          at
        } else {
          (old beginnings).get(start)
        }
    }

    beginnings[word[..size]] = at
  }
}
