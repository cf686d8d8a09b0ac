# Reviews

## 2027-01-09, of 9b840f9

### What was tried

The built page was tried in Chromium.

- 1,250 random steps of dragging, loading, reshelving, packing, changing the kiln and Undo. After
  each, a separate model checked the gaps, headroom and stock, and that no piece was lost. The 151
  bills among them matched exact fractions to the cent, with their marks, on Costs and in the guide.
  None of this found a fault.
- The edges of the minimum, odd amounts and names, keys in dialogs, two tabs firing the same load,
  a cut-off backup, restoring twice and undoing it, another time zone, a phone and the print styles.
- Large inputs. Packing 300 mixed pieces took 1 to 2 s, and 300 flat ornaments or 500 tiles took 10
  to 12 s. Opening Costs took 2 s with 300 past firings of 15 members each, and 11 s with 1,000.

### Bugs, worst first

1. **A member is billed twice if the space in their name isn't a plain one.**
   - Input: in the example, add and load two mugs of 8 × 8 cm. One is for `Ann Lee`, and the other
     for the same name with a no-break space (U+00A0), as when it's pasted from an e-mail. Set the
     minimum to 3.
   - Right: one share of $3.00. README.md says that names which differ only in case or spacing are
     one member, and that the minimum is paid once.
   - Seen: two rows that both read "Ann Lee", each "minimum $3.00", so she owes $6.00. A firing
     records both rows. The wide space of a Japanese keyboard (U+3000) makes another member too.

2. **A corrected name goes back to its old spelling once the member's pieces are fired.**
   - Input: start with an empty cart. Add a piece for `ann lee`, pack, and mark it as fired. Add a
     second piece for her, correct its owner to `Ann Lee`, pack, and mark that as fired. Download the
     spreadsheet. Then add a third piece, typing `Ann Lee`.
   - Right: "Ann Lee" in both rows and on the third piece. README.md says that the spreadsheet uses
     a member's present spelling throughout, and nobody changed it back.
   - Seen: the spreadsheet says "Ann Lee" until the second firing. After it, both rows say "ann lee",
     even the one that was billed as "Ann Lee". The third piece is saved as "ann lee".

3. **"Pack it for me" packs nothing if the posts can hold up half shelves but not a round one.**
   - Input: in the example, under Studio, set the number of every height of post to 3, and save. On
     Load, press Empty. The cart offers "Fill the gaps with 8 pieces". Press "Pack it for me".
   - Right: a load on half shelves. README.md says that packing leaves no gap that a waiting piece
     would be suggested for. With Round shelves set to 0 as well, it packs 17 pieces.
   - Seen: "Packed 0 pieces, and left 23 on the cart", and both half shelves are taken out. Without
     Empty, it adds nothing to the 5 pieces that are in, while 3 more are still suggested.

4. **A correction that was set aside is lost when its piece is marked as glazed.**
   - Input: with the Planter out for glazing, edit it, change its height from 18 to 25, and press
     Escape. Opening the form again shows 25, so press Escape again. Press Glazed, and open the form.
   - Right: 25, not yet saved. README.md says that a form keeps what's typed until it's saved or
     canceled, or the page is reloaded.
   - Seen: 18, and nothing says that the correction was dropped.

5. **A click on "Mark as fired" is lost just after a minimum is typed.**
   - Input: in the example, at 1280 × 800, type 5 as the minimum. Without pressing Enter, click the
     middle of "Mark as fired".
   - Right: the question before firing opens, as it does after typing a cost in the same way.
   - Seen: the minimum is saved, the button moves 20 pixels down during the click, and nothing opens.

### Known gaps, for the owner to decide

README.md names each of these. Each was tried, and could hurt someone.

- **A platter always has round ends.** A rectangular one of 52 × 30 cm, entered as a Platter, is
  suggested for the example's 54 cm shelf, though it's 60 cm from corner to corner. The form doesn't
  say that it has to be entered as a tray.
- **Choosing Bisque drops the cone that was typed.** Add a piece, set "Fires to" to cone 04, and then
  choose Bisque. Its glaze cone is 6, so low-fire clay is headed for cone 6 unless someone notices.
- **A backup's spellings aren't checked.** Saved data with one loaded piece for `Wendell` and one for
  `wendell` opens without a warning, and at a minimum of 3 he pays $3.00 twice.
- **Only case and spacing are ignored in a name.** `O'Neil` with a straight apostrophe and `O’Neil`
  with a curly one, as a phone may type it, are two members.
- **A minimum that the cost can't cover splits it evenly.** This is README.md's open question. In the
  example, at a minimum of 10, Wendell pays $8.08 for 5% of the space, and Odette $8.09 for 36%.

## 2027-01-09, a second review, of 9dbe3ad

### What was tried

The built page was tried in Chromium, where the review above didn't look. The code hasn't changed
since then, so that review's bugs are still open, and aren't repeated here.

- Forms left open while another tab saves or undoes, or while a backup is restored. These found
  bugs 1 and 2.
- Packing with large pieces at the front of the queue, with only half shelves, and with 14 heights
  of post. This found bug 3. The slowest took 14 s, for 250 pieces and 16 shelves.
- The guide printed to PDF: from Load, in dark mode, and with 140 pieces of 70 members.
- Costs typed in ten locales, fractions of an inch, short years, a half-typed owner, awkward names in
  the spreadsheet, full storage, nine changes to a loaded kiln's settings, double clicks, dragging by
  touch, and keys or another tab's change during a drag. None of these found a bug.

### Bugs, worst first

1. **Saving the kiln silently brings back old posts, so the guide calls for posts that the studio
   doesn't own.**
   - Input: open the example's Studio in two tabs. In the first, change the number of 2.5 cm posts
     from 4 to 8, and don't save yet. In the second, change the number of 15 cm posts from 6 to 2,
     and save. Now save in the first, and pack.
   - Right: both changes are kept, or the later save is refused. README.md says that saving the kiln
     is refused if another tab has changed what it would replace, and that no change erases another
     tab's work.
   - Seen: "Saved.", and both tabs are back to six posts of 15 cm, a row that the first tab never
     touched. The guide says to gather "4 posts of 15 cm", though the studio has two.
   - It happens in one tab too. Press "Add a height", and then restore a backup that has other posts.
     The form takes the backup's inside height, but keeps the old posts. Change the gap and save, and
     all of the backup's posts are replaced by the example's.

2. **Delete in a piece's form can delete a different member's piece.**
   - Input: open the page in two tabs. In the second, add "Wrong mug" for Ann. In the first, open its
     form. In the second, press Undo, and add "Teacup" for Bo. In the first, where the form still
     shows Ann's mug, press Delete.
   - Right: Bo's teacup stays, since the form isn't for it. README.md says that no change erases
     another tab's work, and Save in that same form is refused.
   - Seen: "Deleted Teacup.", and it's gone from the save.

3. **"Pack it for me" uses one shelf when large pieces have waited longest, and their owner pays for
   the empty kiln.**
   - Input: in the example, start with an empty cart. Add two jars of 38 × 30 cm for Bo, and then 40
     mugs of 10 × 9 cm for Ann, all on the same day. Pack.
   - Right: about 41 pieces. If the mugs are entered first, the same pieces pack as one jar and all
     40 mugs on four shelves, and Bo owes $26.49. README.md calls packing a rule of thumb, but also
     says that it does well, and this leaves out 35 pieces that fit.
   - Seen: one jar and 5 mugs on a single shelf, with half of the kiln's height empty. Bo owes $43.94
     of the $48.50 for the same one jar. Packing again changes nothing. One jar of 42 × 45 cm ahead
     of the mugs does it too, and packs 4 pieces.

### Gaps, for the owner to decide

Each was seen, but an owner could fairly accept it.

- **Packing never uses more than eight round shelves or eight halves,** and neither the page nor
  README.md says so. With 12 halves, no round shelves, ample posts and 100 mugs of 10 × 9 cm, it
  packs 54. Adding two halves by hand and filling the gaps makes 64.
- **Rounding to the millimeter refuses an exact fit in inches.** A 5.5 in mug with 0.5 in of headroom
  can't go under a shelf on 6 in posts. The page says "The studio doesn't have the posts for that."
- **The guide's numbers run together on small pieces.** With 40 pendants of 2.5 cm, the two-digit
  numbers overlap in print, and are hard to match to their pieces.
- **A double click on "Remove shelf" removes two shelves.** In the example, 8 pieces go back to the
  cart. The page says so.
