# keylabels
Gives each visible control a short label, so that a keyboard user can reach any button with a key or
two. You supply the controls and the keys. The package picks memorable, easy labels, says where to
draw their badges, and narrows them as keys arrive. It draws nothing and reads no input itself.

Add it to a Stet program with `stet add DIR ui/keylabels`, where DIR is this folder.

```stet
import ui/keylabels { Control, Hints, Rect, Screen }

fn main() {
  controls: List<Control> = [
    Control { id: "save", name: "Save", rect: Rect { x: 10, y: 10, width: 80, height: 30 } },
    Control { id: "send", name: "Send", rect: Rect { x: 100, y: 10, width: 80, height: 30 }, importance: 1 },
  ]

  viewport = Rect { x: 0, y: 0, width: 800, height: 600 }
  screen = Screen { viewport, key_width: 8, badge_height: 14, badge_padding: 2 }

  var hints = Hints(controls, screen)
  for badge in hints.badges() {
    Console.print("{badge.label} at {badge.rect.x},{badge.rect.y}")  // a at 10,10 and s at 100,10
  }

  match hints.press('s') {
    :chosen(id) => Console.print("activate {id}")  // activate send
    :narrowed(badges) => Console.print("draw only these {badges.size}")
    :unavailable(id) => Console.print("{id} isn't on the screen")
    :no_match => Console.print("beep")
  }
}
```

demo/main.stet is a longer example. Build it with `stet build demo/main.stet -o tmp/demo`, and run
`tmp/demo ai` to see a mail window's badges narrow as `a` and `i` are pressed.

## Calls
A `Hints` is one round, from showing the badges to choosing a control. Drop it to end the round.

| Call | What it does |
|-|-|
| `Hints(controls, screen, keyboard, earlier)` | Labels the visible controls. The last two arguments are optional. |
| `badges()` | Returns the remaining badges, in the order to draw them. Each has an `id`, a `label` and a `rect`. |
| `press(key)` | Takes a key. One that continues no label is ignored. Case matters, so lower it first if Caps Lock shouldn't. |
| `backspace()` | Takes back a key. |
| `update(controls, screen)` | Follows controls that move, come or go, and holds the labels of those that go. After the first key, it gives no new labels. |
| `typed` | The keys accepted so far, which you might dim in each badge. |
| `history` | Pass it as `earlier` to the next round, and controls keep their labels. |

`Hints(…)` and `update` fail with a `Problem` if two controls share an id, if a reserved label is
empty, has a reserved key or clashes with another, or if the keys can't make enough labels of any length.

Positions are whole numbers in any unit, and `Screen.of_cells(80, 24)` suits a terminal. Leave out
controls that are disabled or hidden behind others, since the package only knows their rectangles.

A control is a *sliver* if, across or down, the part in the viewport is less than half of it and also
less than a one-key badge measures. A sliver counts as off the screen, and not as visible, except that
badges still keep off it as they do any neighbor.

## Keys
The default is `Keyboard.qwerty()`, which has the 26 letters. For your own, set `comfort`, a Map from
each usable key to how easy it is, or list the keys in order:

```stet
keyboard = Keyboard {
  ..Keyboard.easiest_first("fjdkslaq"),
  reserved_keys: Set.of(['q']),                    // The app needs this key, so no label has it.
  reserved_labels: Map.of_pairs([("help", "?")]),  // The control with this id always has this label.
}
```

Names are matched to keys whatever their case and accents. Hangul syllables and voiced kana aren't
matched to their base keys, so 한 doesn't suggest ㅎ, and が doesn't suggest か.

## How labels are chosen
1. Reserved labels come first, and then earlier ones, as far as they leave room for the other controls.
2. Of the rest, as many as possible get one key, starting with the most important, and the others get
   two. Labels are longer only if two keys can't cover every control (676, with 26 letters).
3. A label comes from the start of the control's name if it can, then from its other letters, and
   otherwise from the easiest keys that are left.
4. A badge tries 16 spots in and around its control, but never leaves its control for a neighbor,
   where it would be taken for that one's. It takes the spot that covers least of the badges of more
   important controls, and then least of other controls. In a crowd, some may still overlap.

## When a control goes
If an update takes a labeled control away or out of sight, its label is *held* for the rest of the
round, so that a key that's already on its way can't choose something else. Typing it narrows until
its last key, which gives `:unavailable`, and the control has it again if it returns. No new label
equals, begins or goes on from a held one, even if a newcomer then gets two keys and not one.

Holding never costs a visible control its label, makes a call fail, or takes labels past the length
that's needed anyway. So where there's too little room:
1. Short held labels become the start of longer ones. Typing one then only narrows, and it's no
   longer its old control's.
2. If room is still short, held labels are given out again, no more than are needed, beginning with
   those that went longest ago.

A new round holds nothing, so start one when a dialog opens, and its buttons get their initials.

## Speed
A round takes about 6 ms for 500 controls. Placing badges is quadratic: 20,000 controls took 2 s when
spread out, and 20 s in a single pile. An update also takes time for each label that's held, and took
about twice as long as a round with 20,000 controls and over 400,000 held labels.

## What's proved
These hold for any controls, keyboard and keys (see proved.stet, the claims in keylabels.stet, and
the terms in src/labeling.stet). None rests on a check at run time.

**Labels**
- Until typing begins, every visible control has a label and a badge, and any other has only a
  reserved or a held label.
- No label equals or begins another.
- No label has a reserved key. A control with a reserved label gets it, and no other control does.
  Every other label has only keys that `comfort` lists.
- Among newly assigned labels, a more important control never gets a longer one.
- Reserved and held ones aside, no label has more than two keys unless two can't cover every control.
  The longest is then as short as it can be, though keeping earlier labels can make most of them that
  long.
- A control keeps its earlier label, unless every way of labeling within that length would deny it,
  or would take an earlier label from a control that's at least as important. So if you pass
  `history` with the same controls, screen and keyboard, the labels are the same.
- `history` has each of this round's labels, and an absent control's earlier one just while that's
  still free.
- An update leaves every held label with its control, if any labeling could that's within that length
  and keeps the same earlier labels. Failing that, no held label chooses another control, if any such
  labeling could avoid it.

**Typing**
- Once a key has been pressed, no label changes and nor does `history`, whatever follows.
- As a badge's label is typed, the badges narrow to those that begin with the keys so far, and the
  last key chooses its control. No other label does, and no key chooses a control that the last
  successful update removed.
- A key gives `:no_match` exactly when no label goes on with it, and `:unavailable` exactly when it
  completes the label of a control that has no badge.
- `backspace` takes back the last key that was accepted, and changes nothing else.

**Badges**
- Only visible controls have badges, so no sliver has one. Each badge is in the viewport, on or beside
  its control.
- A badge that's on a neighbor is on its own control too, and wholly so if it fits there. A control
  that surrounds its own, such as a panel, doesn't count as a neighbor. Each way, such a badge
  shares with its control at least half of a one-key badge, or half of the control.
- A more important control's badge is drawn later. A badge is clear of those drawn after it, if
  any spot that it may take is. It may take those squarely on its control, and those on no neighbor.

**Failures**
- `Hints(…)` and `update` fail only if two controls share an id, or no labels could follow the rules.
  An update that fails changes nothing.
- Those two, `badges`, `press` and `backspace` always end and never panic, short of running out of
  memory. They do assume that each `Rect` and `Screen` is valid, which is checked as you build one.

## What's only tested
- Against a brute-force model: that as many controls as possible get the shorter label, and that a
  badge takes the spot that covers least of other badges, and then of other controls. Also, when some
  held labels have to give way, that it's the oldest, and no more than are needed.
- By generated names: how they're split into words.
- By examples: which letters and keys are picked, that the first of two equally important controls
  is served first, a badge's size, where its 16 spots are, and which `Problem` a failure names.
- By script: thousands of controls (test/large.stet), and that another project can release with this
  package (slow/imported.sh). `stet test` doesn't run the second, so run it after changing a proof.
