# Notes

## Open questions about the spec
- **Who gives way, a control that returns or one that stayed?** When an update brings a control back
  along with so many newcomers that some short label has to go, the ticket promises both their labels.
  The less important one gives way, as it would if nothing were held. A control that returns also
  loses a label that's longer than labels now need to be.
- **Is a held label still kept back once it has become the start of longer ones?** Only by those
  longer labels, since it's no longer its old control's. If they're all dropped, as when labels have
  passed two keys and then shrink, it's free like any other.

## Rules that must always hold
1. No label equals or begins another.
2. A reserved key is in no label, and a reserved label goes only to its own control.
3. Among newly assigned labels, a more important control never gets a longer one.
4. Labels never change once I've begun typing.
5. Every control that I can see when I start typing, slivers aside, has a badge on the screen, and no
   sliver has one.
6. Typing a badge's label chooses that control, and never another one or one that has gone.
7. A control keeps the label that it had, unless that's no longer possible.
8. A badge never leaves its control for a neighbor, where I'd take it for that one's.
9. Within a round, the label of a control that has gone never chooses another, while there's room to
   avoid it.

## Other rules
- When two keys can't cover every control, labels grow to the shortest length that's enough, and the
  call doesn't fail.
- Two keys win over an earlier label, as long as they can cover every control. Earlier labels are then
  given up to make room, those of the least important controls first. Past that, earlier labels win,
  even if most controls then get the longest labels.
- Reserved labels and reserved keys are two things. A reserved label belongs to one control. A reserved
  key belongs to the app, and is in no label at all, so a reserved label that has one is refused.
- Where importance is equal, the control that's listed first is served first.
- A reserved label is held back even while its control is absent. Typing it gives `:unavailable`, as
  does typing the label of a control that went away during the round.
- A held label's control gets it back even if it returns after typing has begun.
- Held labels become the start of longer ones in the order that they went, and only as far as room
  demands. Of those that went in one update, the shorter give way first.
- Where held labels are longer than labels now need to be, one new label can displace several. They
  count as having gone when the last of them did.
- The key of a one-key reserved label may still be the second key of another label.
- Any key counts as beginning to type, even one that's ignored or taken back.
- An update that fails changes nothing, so a control that it left out can still be chosen.
- A control is chosen only by its whole label, even if its badge is the last one left, so that the
  label's last key doesn't reach the app.
- After a label is finished, more keys match nothing until one is taken back.
- An earlier label is dropped if it has a key that's no longer usable, or is longer than labels now
  need to be. It's never dropped just because a shorter one has become free.
- `history` forgets an absent control's label once another control has one that clashes with it.
- Names are matched to keys whatever their case and accents, and are split into words at spaces, `-`,
  `_` and `/`. One of those three that stands alone, with only a space or an end of the name on each
  side, is matched to its key as `+` is.
- A two-key label is as easy as the sum of its keys' comfort.
- Overlapping badges are better than a badge on a neighbor. So where controls are smaller than their
  badges and tightly packed, badges overlap, and one can hide a key of another.
- A badge that's larger than the viewport is cut to the viewport's size.
