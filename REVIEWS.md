# Reviews

## 2027-01-07, after sides were added
**No bug found.** I tried these through a separate program that imports the package:
- 12,000 random windows with panes, disabled controls and sides, some at the ends of the range of
  positions or with an empty viewport. Every badge was where a new point-by-point model put it, and
  taking the sides away changed no label and no badge's turn.
- 40,000 random rounds of five updates, with 2 to 4 keys, many ties, and reserved and earlier labels.
  I checked clashes, lengths, importance and the reuse of labels over the whole round. Only 1 and 3
  below came up, and only once labels had passed two keys.
- Names in several scripts, with accents, signs and odd spaces, empty or a megabyte long. Keyboards of
  no key, one key and 300 keys. The highest and lowest importance. Updates after typing has begun.
- 20,000 controls with sides: spread out (under 1 s), in 1,000 panes (under 1 s) and in one pile (8 s).
  Replacing 20,000 controls until over 400,000 labels were held (about 1 s an update), and scrolling a
  list 3,000 times.

### For the owner to decide
README.md or NOTES.md allows each of these, but each could hurt a user. The keyboard is the default,
and a one-key badge is 12 by 14.

1. **A gone control's label can choose another though there's room, against rule 9.** Start with 25
   controls whose earlier labels are the keys other than `d`, and Download, whose earlier label is `do`.
   An update replaces Download with 652 controls named "Delete Old", and 26 of them get labels that
   begin with `do`. A second update lists just those 26. Now `do` chooses a Delete Old, though hundreds of
   two-key labels would have avoided it. NOTES.md says that such a label is "free like any other", but
   rule 9 has no such exception. Which should stand?
2. **Filtering a long list passes labels straight to other rows.** Start with 700 controls named "Row",
   and update to just the last 10. They lose their three-key labels, and get those of the first 10 rows,
   so `ro`, which the first row wore a moment ago, chooses the 691st. Should they keep three keys instead?
3. **The old label of a control that stays isn't held.** Start with 677 controls named "Row", and remove
   the first. The 676th goes from `ffr` to `ro`, and the 677th from `fff` to `ff`. Someone who has just read
   `ffr` chooses the 677th with their second key, and their third may reach the app.
4. **A dialog can cost the most important control its key, in later rounds too.** Start with 26 controls,
   of which Compose matters most and has `c`. An update opens a modal pane with OK, which gets `co`. When
   another closes it, Compose has `cs`, and it still has in the next round, given `history`. The 25 less
   important controls keep one key each. Should the least important give way first?
5. **A side can take the corner of the row around it.** Mail is 400 by 24 at 0,100. Star, which matters
   more, is 16 by 16 at 12,100 and asks for left. Its `s` is at 0,100, where other rows wear their own
   badges, and Mail's `m` moves to 388,100. Someone who means to open the message may star it.
6. **Packed controls that are smaller than their badges can't all be read.** On a terminal, in a 10 by 10
   grid of one-cell controls, the inner two-key badges overlap, so that only one key of each shows.
   NOTES.md already prefers that to a badge on a neighbor.

## 2027-01-07, a second look
**No bug found.** I looked where the review above didn't, again through a separate caller:
- The package before and after sides, on 10,000 random rounds with no side, chained by `history`, with
  panes, updates, keys and `backspace`. Every answer was the same, and the times were within noise.
- 20,000 random keyboards with tied and negative comfort. No label passed over a free start of its name,
  and none that owed nothing to its name passed over easier keys.
- Unicode's cased and accented letters, composed and decomposed, against their base keys (8,348 pairs).
  Besides the kana that README.md names, only a few missed, such as й for и, ǿ for ø and ऩ for न.
- A list of a million rows, 5,000 nested panes, a sheet with a pane for each of 5,184 cells, 500,000
  earlier labels, a reserved label of 10,000 keys and a keyboard of 1,000 (each under 1 s). A list with a
  pane and three controls in every row took 1.3 s for 20,000 rows and 10 s for 50,000, though few show.
- slow/imported.sh, which passes, the demo with odd arguments, and the everyday windows below.

### For the owner to decide
README.md or NOTES.md allows each of these too, and the worst come first. Unless a case says otherwise,
the keyboard is the default, importance is equal, and a badge is 12 by 14 for one key and 20 by 14 for two.

7. **A row and its Delete icon can wear each other's badges.** Stack 25 rows of 800 by 24. List each row,
   then Delete, 24 by 24 at its left end, and then Star, the same at its right end. In 17 rows, the row's
   badge is wholly on Delete, and Delete's is wholly off it, at x = 24, where the subject would begin.
   Someone who means to open the message deletes it. Rule 8 is there to stop this harm, but allows it,
   since the row's badge is still on the row, and a row isn't its icon's neighbor. Should a badge try
   the free middle of its control before it sits on another?
8. **A badge can be wholly hidden, though its control is nearly empty.** On an 80 by 24 terminal, make
   each line a row with a two-cell button at each end, and list the buttons before their row. In 16 rows,
   the row's badge is exactly under the left button's, so its label can't be read, though 76 cells are
   free. Unlike in 6, no control is smaller than its badge.
9. **Scrolling a window of just 50 controls passes labels straight to other rows.** List 30 controls
   named "Button", and then a list that shows 20 named "Row". Scroll by two rows in one update, and `ro`,
   which the first row just wore, chooses the 21st. Scroll by a page, and 19 of the 20 labels choose
   another row. The 70 controls would fit in 676 labels, but 25 buttons keep one key each, and README.md
   counts room only "once earlier labels are kept". One button giving up its key would hold them all.
   Should rule 9 come before rule 7? Unlike 1 to 3, this needs no long labels.
10. **An ignored first key lets the second choose another control.** In 9's window, before it scrolls, the
    fifth row has `rl`. If Shift is still down, `R` is ignored and `l` chooses the 11th button. A caller
    can lower the case, as README.md says, but a slip onto any key that begins no label does the same.
11. **A modal dialog doesn't block a list that's listed after it.** List the panes by depth: "main", a
    modal dialog, and then main's child "list", which reaches under the dialog. The dialog's OK has no
    badge, and `d` chooses the list's Delete. Should a child of a blocked pane be blocked, or refused?
12. **One stray key leaves a dialog with no badges.** Press `1`, which is ignored, and then let an update
    open a modal dialog with OK. There are no badges at all, though `typed` is empty, and neither
    `backspace` nor another update brings any. Only a new round does.
13. **The most important control can get the hardest key.** Name it "+", and give 299 lesser controls the
    names Save, Open, Print, Quit, Reply, Delete, Help, Edit, View and Tools in turn. It gets `z`, while
    `f` and `j` begin the two-key labels of the others. With 108 controls in all it gets `m`, the 17th
    easiest.
