# Notes

## Open questions about the spec
None.

## Rules that must always hold
1. No label equals or begins another.
2. A reserved key is in no label, and a reserved label goes only to its own control.
3. Among newly assigned labels, a more important control never gets a longer one.
4. Labels never change once I've begun typing.
5. Every control that's reachable when I start typing has a badge on the screen. While a control is out
   of reach, as a sliver is, it has no badge and no key chooses it.
6. Typing a badge's label chooses that control, and never another one or one that has gone.
7. A control keeps the label that it had, unless that's no longer possible, or would pass on the label of
   a control that the same update takes away.
8. Within a round, a label isn't passed on while there's room to avoid it. No update makes one that was
   showing just before it choose another control, if the length limit has room for the reachable controls
   of before and after together. Nor does the label of a control that has gone choose another while
   there's any room, which for one that went in an earlier update is the room left by rule 7.
9. A badge never leaves its control for a neighbor, where I'd take it for that one's. It's on no neighbor
   at all, and on no badge that was placed earlier, if there's a clear place along its control's top or
   left edge.
10. A badge that fits on its control's chosen rectangle never lies outside its own pane, or on a pane in
    front.
11. A badge has exactly the spot that its control's side asks for, or else is placed as if that control
    had asked for no side. A side never changes a label, which controls have badges, or which control a
    key chooses, and never makes a call fail.

## Other rules
**Labels**
- An earlier label is dropped if it has a key that's no longer usable, or is longer than the length
  limit. It's never dropped just because a shorter one has become free.
- The length limit never rises to save an earlier label. Where some short label has to go, the least
  important control gives way, whether it stayed or has just returned.
- If a control gives up a short label, any room that's left over goes to keeping older labels held.
- A new label has as many keys as the length limit, or one fewer. So once a round has needed three keys,
  its newcomers get two or three, however few controls are left.
- The key of a one-key reserved label may still be the second key of another label.
- Names are split into words at spaces, `-`, `_` and `/`. One of those three that stands alone, with only
  a space or an end of the name on each side, is matched to its key as `+` is.
- A two-key label is as easy as the sum of its keys' comfort.

**Typing**
- A control is chosen only by its whole label, even if its badge is the last one left, so that the
  label's last key doesn't reach the app. After that, more keys match nothing until one is taken back.
- A reserved label waits for its absent control as a held one does, and typing it gives `:unavailable`.
  The control gets either kind back even if it returns after typing has begun.

**Badges**
- A badge that's larger than the viewport is cut to the viewport's size, and never to a pane's. So is the
  one-key badge that a sliver is measured by.
- A badge that's too large for its chosen rectangle may have to hang over. Each point of it that's
  outside its pane or on panes in front then counts as one neighbor, however many panes lie there, and
  each control that shows there counts as one more.
- A side isn't kept free for a control whose turn is still to come, so an earlier badge may take it.

**Callers**
- If a call has several faults, two controls that share an id are named first, then the first pane at
  fault, and then the first control's unlisted pane, even if that control is disabled or off the screen.
- `Control` may gain fields that have defaults, and `Problem` may gain cases. A pattern that names every
  field with no `..`, or a match of every case with no `else`, then has to name those too.
