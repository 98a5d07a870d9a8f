# Reviews

## 2027-01-07, after sides were added
**No bug found.** I tried these through a separate program that imports the package:
- 12,000 random windows with panes, disabled controls and sides, some at the ends of the range of
  positions or with an empty viewport. Every badge was where a new point-by-point model put it, and
  taking the sides away changed no label and no badge's turn.
- 40,000 random rounds of five updates, with 2 to 4 keys, many ties, and reserved and earlier labels.
  I checked clashes, lengths, importance and the reuse of labels over the whole round. Only 1 and 3
  below came up, and only once labels had passed two keys.
- Names in several scripts, with accents, signs and odd spaces, empty or a megabyte long. Keyboards of
  no key, one key and 300 keys. The highest and lowest importance. Updates after typing has begun.
- 20,000 controls with sides: spread out (under 1 s), in 1,000 panes (under 1 s) and in one pile (8 s).
  Replacing 20,000 controls until over 400,000 labels were held (about 1 s an update), and scrolling a
  list 3,000 times.

### For the owner to decide
README.md or NOTES.md allows each of these, but each could hurt a user. The keyboard is the default,
and a one-key badge is 12 by 14.

1. **A gone control's label can choose another though there's room, against rule 9.** Start with 25
   controls whose earlier labels are the keys other than `d`, and Download, whose earlier label is `do`.
   An update replaces Download with 652 controls named "Delete Old", and 26 of them get labels that
   begin with `do`. A second update lists just those 26. Now `do` chooses a Delete Old, though hundreds of
   two-key labels would have avoided it. NOTES.md says that such a label is "free like any other", but
   rule 9 has no such exception. Which should stand?
2. **Filtering a long list passes labels straight to other rows.** Start with 700 controls named "Row",
   and update to just the last 10. They lose their three-key labels, and get those of the first 10 rows,
   so `ro`, which the first row wore a moment ago, chooses the 691st. Should they keep three keys instead?
3. **The old label of a control that stays isn't held.** Start with 677 controls named "Row", and remove
   the first. The 676th goes from `ffr` to `ro`, and the 677th from `fff` to `ff`. Someone who has just read
   `ffr` chooses the 677th with their second key, and their third may reach the app.
4. **A dialog can cost the most important control its key, in later rounds too.** Start with 26 controls,
   of which Compose matters most and has `c`. An update opens a modal pane with OK, which gets `co`. When
   another closes it, Compose has `cs`, and it still has in the next round, given `history`. The 25 less
   important controls keep one key each. Should the least important give way first?
5. **A side can take the corner of the row around it.** Mail is 400 by 24 at 0,100. Star, which matters
   more, is 16 by 16 at 12,100 and asks for left. Its `s` is at 0,100, where other rows wear their own
   badges, and Mail's `m` moves to 388,100. Someone who means to open the message may star it.
6. **Packed controls that are smaller than their badges can't all be read.** On a terminal, in a 10 by 10
   grid of one-cell controls, the inner two-key badges overlap, so that only one key of each shows.
   NOTES.md already prefers that to a badge on a neighbor.
