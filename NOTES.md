# Notes

## Open questions about the spec
None.

## Rules that must always hold
1. No label equals or begins another.
2. A reserved key is in no label, and a reserved label goes only to its own control.
3. Among newly assigned labels, a more important control never gets a longer one.
4. Labels never change once I've begun typing.
5. Every control that's reachable when I start typing has a badge on the screen. While a control is out
   of reach, as a sliver is, it has no badge and no key chooses it.
6. Typing a badge's label chooses that control, and never another one or one that has gone.
7. A control keeps the label that it had, unless that's no longer possible, or would pass on the label of
   a control that the same update takes away.
8. A badge never leaves its control for a neighbor, where I'd take it for that one's.
9. Within a round, the label of a control that has gone never chooses another, while there's room to
   avoid it. For one that went in an earlier update, that's the room left by rule 7.
10. A badge that fits on its control's chosen rectangle never lies outside its own pane, or on a pane in
    front.
11. A side never changes a label, which controls have badges, or which control a key chooses, and never
    makes a call fail.
12. A badge has exactly the spot that its control's side asks for, or else is placed as if that control
    had asked for no side.
13. A badge is never on a neighbor or on a badge that was placed earlier, if there's a clear place along
    its control's top or left edge.
14. No update makes the label of a badge that was showing just before it choose another control, if the
    length limit has room for the reachable controls of before and after together.

## Other rules
- When two keys can't cover every control, labels grow to the shortest length that's enough, and the
  call doesn't fail.
- Two keys win over an earlier label, as long as they've been able to cover every control in the round.
  Earlier labels are then given up to make room, those of the least important controls first. Past that,
  earlier labels win, even if most controls then get the longest labels.
- Reserved labels and reserved keys are two things. A reserved label belongs to one control. A reserved
  key belongs to the app, and is in no label at all, so a reserved label that has one is refused.
- Where importance is equal, the control that's listed first is served first.
- A reserved label is held back even while its control is absent. Typing it gives `:unavailable`, as
  does typing the label of a control that went away during the round.
- A held label's control gets it back even if it returns after typing has begun.
- When an update brings a control back along with so many newcomers that some short label has to go,
  the less important control gives way, whether it returned or stayed.
- A new label has as many keys as the length limit, or one fewer. So once a round has needed three keys,
  its newcomers get two or three, however few controls are left.
- If a control gives up a short label, any room that's left over goes to keeping older labels held.
- The key of a one-key reserved label may still be the second key of another label.
- Any key counts as beginning to type, even one that's ignored or taken back.
- An update that fails changes nothing, so a control that it left out can still be chosen.
- A control is chosen only by its whole label, even if its badge is the last one left, so that the
  label's last key doesn't reach the app.
- After a label is finished, more keys match nothing until one is taken back.
- An earlier label is dropped if it has a key that's no longer usable, or is longer than the length
  limit. It's never dropped just because a shorter one has become free.
- `history` forgets an absent control's label once another control has one that clashes with it.
- Names are matched to keys whatever their case and accents, and are split into words at spaces, `-`,
  `_` and `/`. One of those three that stands alone, with only a space or an end of the name on each
  side, is matched to its key as `+` is.
- A two-key label is as easy as the sum of its keys' comfort.
- Overlapping badges are better than a badge on a neighbor. So where controls are smaller than their
  badges and tightly packed, badges overlap, and one can hide a key of another.
- A badge that's larger than the viewport is cut to the viewport's size.
- Only the order of the list says which pane is in front. So a child that's listed after a modal pane
  isn't blocked by it, even if its parent is.
- Each update describes the whole window, so one that lists no panes has none.
- The sliver measure's one-key badge is cut to the viewport, and not to a pane.
- A badge that's too large for its chosen rectangle may have to hang over. Each point of it that's
  outside its pane or on panes in front then counts as one neighbor, however many panes lie there, and
  each control that shows there counts as one more.
- A control is a badge's background, and not its neighbor, only if it's in the same pane and surrounds
  the chosen rectangle.
- If a call has several faults, two controls that share an id are named first, then the first pane at
  fault, and then the first control's unlisted pane, even if that control is disabled or off the screen.
- A badge that's too large for its chosen rectangle, as an icon's may be, is also refused a side that's
  outside its pane or on a pane in front.
- A side isn't kept free for a control whose turn is still to come, so an earlier badge may take it.
- `Control` may gain fields that have defaults, and a pattern that names every field with no `..` then has
  to name them too.
- `Problem` may gain cases, and a caller that matches every case with no `else` then needs arms for them.
