# keylabels
Gives each visible control a short label, so that a keyboard user can reach any button with a key or
two. You supply the controls and the keys. The package picks memorable, easy labels, says where to
draw their badges, and narrows them as keys arrive. It draws nothing and reads no input itself.

Add it to a Stet program with `stet add DIR ui/keylabels`, where DIR is this folder.

```stet
import ui/keylabels { Control, Hints, Rect, Screen }

fn main() {
  controls: List<Control> = [
    Control { id: "save", name: "Save", rect: Rect { x: 10, y: 10, width: 80, height: 30 } },
    Control { id: "send", name: "Send", rect: Rect { x: 100, y: 10, width: 80, height: 30 }, importance: 1 },
  ]

  viewport = Rect { x: 0, y: 0, width: 800, height: 600 }
  screen = Screen { viewport, key_width: 8, badge_height: 14, badge_padding: 2 }

  var hints = Hints(controls, screen)
  for badge in hints.badges() {
    Console.print("{badge.label} at {badge.rect.x},{badge.rect.y}")  // a at 10,10 and s at 100,10
  }

  match hints.press('s') {
    :chosen(id) => Console.print("activate {id}")  // activate send
    :narrowed(badges) => Console.print("draw only these {badges.size}")
    :unavailable(id) => Console.print("{id} isn't on the screen")
    :no_match => Console.print("beep")
  }
}
```

demo/main.stet is a longer example. Build it with `stet build demo/main.stet -o tmp/demo`, and run
`tmp/demo ai` to see a mail window's badges narrow as `a` and `i` are pressed.

## Calls
A `Hints` is one round, from showing the badges to choosing a control. Drop it to end the round.

| Call | What it does |
|-|-|
| `Hints(controls, screen, keyboard, earlier)` | Labels the controls that show in the viewport. The last two arguments are optional. |
| `badges()` | Returns the remaining badges, in the order to draw them. Each has an `id`, a `label` and a `rect`. |
| `press(key)` | Takes a key. One that continues no label is ignored. Case matters, so lower it first if Caps Lock shouldn't. |
| `backspace()` | Takes back a key. |
| `update(controls, screen)` | Follows controls that move, come or go. After the first key, it gives no new labels. |
| `typed` | The keys accepted so far, which you might dim in each badge. |
| `history` | Pass it as `earlier` to the next round, and controls keep their labels. |

`Hints(…)` and `update` fail with a `Problem` if two controls share an id, if a reserved label is
empty, has a reserved key or clashes with another, or if the keys can't make enough labels of any length.

Positions are whole numbers in any unit, and `Screen.of_cells(80, 24)` suits a terminal. Leave out
controls that are disabled or hidden behind others, since the package only knows their rectangles.

## Keys
The default is `Keyboard.qwerty()`, which has the 26 letters. For your own, set `comfort`, a Map from
each usable key to how easy it is, or list the keys in order:

```stet
keyboard = Keyboard {
  ..Keyboard.easiest_first("fjdkslaq"),
  reserved_keys: Set.of(['q']),                    // The app needs this key, so no label has it.
  reserved_labels: Map.of_pairs([("help", "?")]),  // The control with this id always has this label.
}
```

## How labels are chosen
1. Reserved labels come first, and then earlier ones, as far as they leave room for the other controls.
2. Of the rest, as many as possible get one key, starting with the most important, and the others get
   two. Labels are longer only if two keys can't cover every control (676, with 26 letters).
3. A label comes from the start of the control's name if it can, then from its other letters, and
   otherwise from the easiest keys that are left.
4. A badge tries 16 spots in and around its control. It takes the one that covers least of the badges
   of more important controls, and then least of other controls. In a crowd, some may still overlap.

A round takes about 6 ms for 500 controls. Placing badges is quadratic: 20,000 controls took 2 s when
spread out, and 20 s in a single pile.

## What's proved
These hold for every call that returns (see proved.stet, and the claims in keylabels.stet).
- No label equals or begins another.
- No label has a reserved key. A control with a reserved label gets it, and no other control does.
- Among newly assigned labels, a more important control never gets a longer one.
- Once a key has been pressed, no label changes, whatever keys and updates follow.
- A key chooses a control exactly when it completes the label on that control's badge. If it only
  continues a badge's label, the badges narrow to those that begin with the keys so far.
- Only visible controls have badges, and each badge is in the viewport, on or beside its control.
- An update that fails changes nothing.

That every visible control gets a label before typing begins is checked on every call, which would
panic otherwise. That each of those labels gets a badge is proved.

These are only tested, the first three against a brute-force model: that a call is refused only when
it has to be, that earlier labels are kept where possible, that new labels are as short as they can be
and use only usable keys, which letters are picked, how badges avoid each other, `backspace` and
`history`.
