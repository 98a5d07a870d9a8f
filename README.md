# keylabels
This package gives each visible control a short label, so that a keyboard user can reach any button with
a key or two. You supply the controls and the keys. The package picks memorable, easy labels, says where
to draw the *badges* that show them, and narrows those as keys arrive. It draws nothing and reads no
input itself.

Add it to a Stet program with `stet add DIR ui/keylabels`, where DIR is this folder.

## Running a round
A *round* lasts from showing the badges to choosing a control. Start one by making a `Hints`, draw its
badges, and pass it each key that the user presses. Drop it to end the round.

```stet
import ui/keylabels { Control, Hints, Rect, Screen }

fn main() {
  controls: List<Control> = [
    Control { id: "save", name: "Save", rect: Rect { x: 10, y: 10, width: 80, height: 30 } },
    Control { id: "send", name: "Send", rect: Rect { x: 100, y: 10, width: 80, height: 30 }, importance: 1 },
  ]

  viewport = Rect { x: 0, y: 0, width: 800, height: 600 }
  screen = Screen { viewport, key_width: 8, badge_height: 14, badge_padding: 2 }

  var hints = Hints(controls, screen)
  for badge in hints.badges() {
    Console.print("{badge.label} at {badge.rect.x},{badge.rect.y}")  // a at 10,10 and s at 100,10
  }

  match hints.press('s') {
    :chosen(id) => Console.print("activate {id}")  // activate send
    :narrowed(badges) => Console.print("draw only these {badges.size}")
    :unavailable(id) => Console.print("{id} isn't on the screen")
    :no_match => Console.print("beep")
  }
}
```

Send is the more important control, so it gets `s`, and Save gets another of its letters. Positions are
whole numbers in any unit, and `Screen.of_cells(80, 24)` suits a terminal.

demo/main.stet is a longer example. Build it with `stet build demo/main.stet -o tmp/demo`, and run
`tmp/demo ai` to see a mail window's badges narrow as `a` and `i` are pressed.

### Calls
Only *reachable* controls get badges. Those are the ones that are enabled, show more than a sliver, and
aren't behind a modal dialog. You describe dialogs, menus and scrolling lists as [panes](#panes).

| Call | What it does |
|-|-|
| `Hints(controls, screen, keyboard, earlier, panes)` | It labels the reachable controls. The last three arguments are optional. |
| `badges()` | It returns the remaining badges, in the order to draw them. Each has an `id`, a `label` and a `rect`. |
| `press(key)` | It takes a key, and ignores one that continues no label. Case matters, so lower it first if Caps Lock shouldn't. |
| `backspace()` | It takes back a key. |
| `update(controls, screen, panes)` | It follows controls and panes that move, come or go. Pass the whole window each time: if you leave out `panes`, there are none. |
| `typed` | This has the keys accepted so far, which you might dim in each badge. |
| `history` | Pass this as `earlier` to the next round, and controls keep their labels. |

### Three things to watch for
- **If a first key is ignored, the second can choose another control.** Someone who means `rl` but still
  has Shift down types `R`, which is ignored, and then chooses the control whose label is `l`. To prevent
  that, you can end the round on `:no_match`.
- **A pane that's listed after a modal one isn't blocked, even if its parent is.** Only the order of the
  list says which pane is in front, so list a dialog after every pane that it should block.
- **After any key, a dialog that an update opens has no badges, so start a new round.** An update gives
  no new labels once typing has begun, and even a key that was ignored or taken back begins it.

## Choosing the keys
The default is `Keyboard.qwerty()`, which has the 26 letters. For your own, set `comfort`, a Map from
each usable key to how easy it is, or list the keys in order. You can also reserve keys for your app, and
labels for particular controls.

```stet
import ui/keylabels { Control, Hints, Keyboard, Rect, Screen }

fn main() {
  keyboard = Keyboard {
    ..Keyboard.easiest_first("fjdkslaq"),
    reserved_keys: Set.of(['q']),                    // The app needs this key, so no label has it.
    reserved_labels: Map.of_pairs([("help", "?")]),  // The control with this id always has this label.
  }

  controls: List<Control> = [
    Control { id: "help", name: "Help", rect: Rect { x: 0, y: 0, width: 6, height: 1 } },
    Control { id: "quit", name: "Quit", rect: Rect { x: 8, y: 0, width: 6, height: 1 } },
  ]

  for badge in Hints(controls, Screen.of_cells(80, 24), keyboard).badges() {
    Console.print("{badge.id} has {badge.label}")  // quit has f and help has ?
  }
}
```

## How labels are chosen
A more important control is served first, and of two equals, the one that's listed first.

1. Reserved labels come first, and then earlier ones, as far as they leave room for the other controls.
2. Of the rest, as many as possible get one key, starting with the most important, and the others get
   two. Labels are longer only if two keys can't cover every control (676, with 26 letters). The fewest
   that can are then the *length limit*, in place of two. It never falls within a round, and a new round
   works it out afresh.
3. A label comes from the start of the control's name if it can, then from its other letters, and
   otherwise from the easiest keys that are left.

Names are matched to keys whatever their case and accents. Hangul syllables and voiced kana aren't
matched to their base keys, so 한 doesn't suggest ㅎ, and が doesn't suggest か.

## Panes
Describe your scrolling lists, menus and dialogs as panes, from back to front, and the package works
out what the user can reach. Give each control its whole rectangle, however little of it shows.

```stet
import ui/keylabels { Control, Hints, Pane, Rect, Screen }

fn rect(x: Int, y: Int, width: Int, height: Int) -> Rect { Rect { x, y, width, height } }

fn show(hints: Hints) {
  Console.print(hints.badges().map(badge => "{badge.label} at {badge.rect.x},{badge.rect.y}").join("; "))
}

fn main() {
  screen = Screen { viewport: rect(0, 0, 800, 600), key_width: 8, badge_height: 14, badge_padding: 2 }

  // A list has scrolled under a toolbar, so that only 2 pixels of Lunch show.
  list = Pane { id: "list", rect: rect(0, 40, 800, 560) }
  var controls: List<Control> = [
    Control { id: "delete", name: "Delete", rect: rect(0, 0, 100, 40) },
    Control { id: "undo", name: "Undo", rect: rect(100, 0, 100, 40), is_disabled: true },
    Control { id: "lunch", name: "Lunch", rect: rect(0, 18, 800, 24), pane: "list" },
    Control { id: "invoice", name: "Invoice", rect: rect(0, 42, 800, 24), pane: "list" },
  ]

  var hints = Hints(controls, screen, panes: [list])
  show(hints)  // i at 0,42; d at 0,0

  // A dialog opens over it, and blocks everything else.
  dialog = Pane { id: "dialog", rect: rect(200, 200, 400, 200), is_modal: true }
  controls.push(Control { id: "send", name: "Send", rect: rect(220, 350, 80, 30), pane: "dialog" })
  hints.update(controls, screen, [list, dialog])
  show(hints)  // s at 220,350
}
```

## Sides
A badge usually sits on its control's top left corner, where it can hide most of an icon. To put it
beside the control, set the control's `side` to `:left`, `:right`, `:above` or `:below` (a `Side`).

```stet
import ui/keylabels { Control, Hints, Rect, Screen }

fn rect(x: Int, y: Int, width: Int, height: Int) -> Rect { Rect { x, y, width, height } }

fn main() {
  screen = Screen { viewport: rect(0, 0, 800, 600), key_width: 8, badge_height: 14, badge_padding: 2 }
  controls: List<Control> = [
    Control { id: "star", name: "Star", rect: rect(100, 100, 16, 16), side: :left },
    // Star is in the way of this one, so its badge stays on its corner.
    Control { id: "flag", name: "Flag", rect: rect(120, 100, 16, 16), side: :left },
  ]

  for badge in Hints(controls, screen).badges() {
    Console.print("{badge.label} at {badge.rect.x},{badge.rect.y}")  // f at 120,100 and s at 88,100
  }
}
```

A side is only a preference, and is ignored if something is in the way. It changes no label, and nor does
it change the order in which badges are placed or drawn. Each update gives the sides afresh, even after
typing has begun.

## The fine print
[NOTES.md](NOTES.md) has the rules that must always hold, and some smaller ones that aren't given here.

### Which controls are reachable
- A pane's *area* is its rectangle, cut to the viewport and to the area of its `parent`, if it has one.
  Its controls show only there, and it hides whatever is behind it, including its parent's own
  controls. A control with no `pane` is behind every pane.
- A modal pane *blocks* every control behind it, covered or not, even if the pane is off the screen.
- A rectangle of a control is a *sliver* if, across or down, it's less than half of the whole control
  and also less than a one-key badge measures.
- A control is reachable if it's neither disabled nor blocked, and some rectangle of it shows that isn't
  a sliver. Any other counts as off the screen.

### Where a badge goes
- A badge is placed by its control's *chosen rectangle*. Of those that show and aren't slivers, that's
  the topmost, then the leftmost, then the widest, and then the tallest.
- A *neighbor* is whatever shows of another control, even one that's out of reach. But a control in the
  same pane that surrounds the chosen rectangle, as a row does its star, isn't a neighbor.
- A spot is *free* if it's wholly in the viewport and in the badge's own pane, and on no pane in front,
  no neighbor and no badge that was placed earlier.
- A *clear place* is a free spot that's wholly on the chosen rectangle.

Badges are placed in the order that their controls are served, and each takes the first of these:
1. It takes its control's side, if that exact spot is free. The spot lies just outside that edge of the
   chosen rectangle, with no gap. On the left or right, their tops are level. Above or below, their left
   edges line up.
2. It takes a clear place. That's a corner if one is clear, or else the leftmost along the top edge, or
   else the topmost along the left edge.
3. It tries 16 spots in and around the chosen rectangle, but never leaves that for a neighbor, where it
   would be taken for that one's. Here panes in front count as neighbors, and so does all that's outside
   its own pane. It takes the spot that covers least of the badges that were placed earlier, and then
   least of its neighbors. So in a crowd badges may overlap, and one can hide a key of another.

### When a control goes
If an update takes a labeled control away or out of reach, its label is *held* for the rest of the
round, so that a key that's already on its way can't choose something else. Typing it narrows until
its last key, which gives `:unavailable`, and the control has it again if it returns. No new label
equals, begins or goes on from a held one, even if a newcomer then gets two keys and not one.

Holding never leaves a reachable control with no label, makes a call fail, or takes labels past the
length limit. So where there's too little room, these give way in turn, and no more than are needed:
1. Short held labels become the start of longer ones. Typing one then only narrows, and it's no
   longer its old control's.
2. Labels that have been held since earlier updates are given out again.
3. Reachable controls give up short earlier labels, the least important first. They do that only for
   the labels that this update takes away, so a long scroll doesn't cost a toolbar all its single keys.

If even all of that would leave too little room, step 3 is skipped, and this update's held labels are
given out again.

Held labels give way in the order that they went. Of those that went in one update, the shorter come
first, then the least important control's, and then the last listed, by the window just before they went.

A new round holds nothing, so start one when a dialog opens, and its buttons get their initials.

### When a call fails
`Hints(…)` and `update` fail with a `Problem` if two controls share an id, if a reserved label is
empty, has a reserved key or clashes with another, or if the keys can't make enough labels of any length.
They also fail, naming the pane, if two panes share an id (`:duplicate_pane`), a control's pane isn't
listed (`:unlisted_pane`), or a parent isn't listed before its child (`:unlisted_parent`).

### Speed
A round takes about 3 ms for 500 controls. With 30 overlapping panes it took from 2 ms to 12 ms, and
20,000 controls in 1,000 panes took 1 s. Placing badges is quadratic: 20,000 controls took 1 s when
spread out, and 10 s in a single pile. An update also takes time for each label that's held, and took
about 1 s with 20,000 controls and over 400,000 held labels.

## What's proved
These hold for any controls, sides, panes, keyboard and keys, and none rests on a check at run time. They
are stated in proved.stet, and in the claims of keylabels.stet.

**Labels**
- Until typing begins, every reachable control has a label and a badge, and any other has only a
  reserved or a held label.
- No label equals or begins another.
- No label has a reserved key. A control with a reserved label gets it, and no other control does.
  Every other label has only keys that `comfort` lists.
- Among newly assigned labels, a more important control never gets a longer one.
- Reserved ones aside, labels stay within the length limit. A round begins with two keys, or if two can't
  cover every control, the fewest that can. The limit never falls within the round, and an update raises
  it only as far as its own controls need.
- A control keeps its earlier label, unless that would break a rule above, take an earlier label from a
  control that's at least as important, or pass on a label that this update takes away. The last reason
  counts only if none of those is then passed on. So if you start a round, and start another from its
  `history` with the same controls, panes, screen and keyboard, the labels are the same. Keeping earlier
  labels can push most others to the limit.
- No update makes the label of a badge that was showing just before it choose another control, if the
  length limit has room for the reachable controls of before and after together. That includes a label
  whose control stays but gives it up.
- `history` has each of this round's labels, and an absent control's earlier one just while that's
  still free.
- An update leaves every held label with its control, if there's room within the length limit once
  earlier labels are kept. Failing that, it lets no held label choose another control, if there's room
  for that. This is proved for one update at a time. A label that has given way is no longer held, so a
  later update may give it to another control, even with room to spare.

**Typing**
- Once a key has been pressed, no label changes and nor does `history`, whatever follows.
- As a badge's label is typed, the badges narrow to those that begin with the keys so far, and the
  last key chooses its control. No other label does, and no key chooses a control that the last
  successful update removed or put out of reach.
- A key gives `:no_match` exactly when no label goes on with it, and `:unavailable` exactly when it
  completes the label of a control that has no badge.
- `backspace` takes back the last key that was accepted, and changes nothing else.

**Badges**
- Only reachable controls have badges. Each badge is in the viewport, on or beside its control's chosen
  rectangle. With no panes, that's the part in the viewport.
- A badge that fits on the chosen rectangle never lies outside its own pane, or on a pane in front.
- A badge never leaves its control for a neighbor. If it's on what shows of one, on a pane in front or
  outside its own pane, then it's on the chosen rectangle too, and wholly so if it fits there. Both
  across and down, the part on that rectangle is at least half of a one-key badge, or half of the
  control. A control in the same pane that surrounds the rectangle, such as a row, isn't a neighbor.
- A badge is never on a neighbor or on a badge that was placed earlier, if there's a clear place along its
  chosen rectangle's top or left edge.
- A more important control's badge is placed earlier and drawn later, and so on top. A badge is also under
  no other if one of its 16 spots is under none, and wouldn't leave its control for a neighbor. Otherwise
  others may hide it.
- A badge has exactly the spot on its control's side whenever that's free, and a side never changes
  whether a control is reachable. That it changes no label is only tested.

**Failures**
- `Hints(…)` and `update` fail if the panes have a fault that "When a call fails" lists. Otherwise they
  fail only if two controls share an id, or no labels could follow the rules. An update that fails
  changes nothing.
- Those two, `badges`, `press` and `backspace` always end and never panic, short of running out of
  memory. They do assume that each `Rect` and `Screen` is valid, which is checked as you build one.

## What's only tested
- Brute-force models check that as many controls as possible get the shorter label, which clear place a
  badge takes, and that with none it takes the spot that covers least of other badges, and then of its
  neighbors and other panes. They also check that held labels give way in the order above, and no more
  than are needed.
- Random rounds are compared with and without sides, to check that the labels, the badges' order and what
  each key does are the same, and that a side that isn't free is like no side at all.
- Generated names check how a name is split into words.
- Examples check which letters and keys are picked, that the first of two equally important controls is
  served first, a badge's size, where its 16 spots are, and which `Problem` and id a failure names.
- test/large.stet runs thousands of controls, with and without panes or sides.
- slow/imported.sh checks that another project can release this page's examples, and that they print what
  they say. `stet test` doesn't run it, so run it after changing a proof or an example.
