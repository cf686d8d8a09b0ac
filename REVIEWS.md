# Reviews

## 2027-01-09, of 9b840f9

### What was tried

The built page was tried in Chromium.

- 1,250 random steps of dragging, loading, reshelving, packing, changing the kiln and Undo. After
  each, a separate model checked the gaps, headroom and stock, and that no piece was lost. The 151
  bills among them matched exact fractions to the cent, with their marks, on Costs and in the guide.
  None of this found a fault.
- The edges of the minimum, odd amounts and names, keys in dialogs, two tabs firing the same load,
  a cut-off backup, restoring twice and undoing it, another time zone, a phone and the print styles.
- Large inputs. Packing 300 mixed pieces took 1 to 2 s, and 300 flat ornaments or 500 tiles took 10
  to 12 s. Opening Costs took 2 s with 300 past firings of 15 members each, and 11 s with 1,000.

### Bugs, worst first

1. **A member is billed twice if the space in their name isn't a plain one.**
   - Input: in the example, add and load two mugs of 8 × 8 cm. One is for `Ann Lee`, and the other
     for the same name with a no-break space (U+00A0), as when it's pasted from an e-mail. Set the
     minimum to 3.
   - Right: one share of $3.00. README.md says that names which differ only in case or spacing are
     one member, and that the minimum is paid once.
   - Seen: two rows that both read "Ann Lee", each "minimum $3.00", so she owes $6.00. A firing
     records both rows. The wide space of a Japanese keyboard (U+3000) makes another member too.

2. **A corrected name goes back to its old spelling once the member's pieces are fired.**
   - Input: start with an empty cart. Add a piece for `ann lee`, pack, and mark it as fired. Add a
     second piece for her, correct its owner to `Ann Lee`, pack, and mark that as fired. Download the
     spreadsheet. Then add a third piece, typing `Ann Lee`.
   - Right: "Ann Lee" in both rows and on the third piece. README.md says that the spreadsheet uses
     a member's present spelling throughout, and nobody changed it back.
   - Seen: the spreadsheet says "Ann Lee" until the second firing. After it, both rows say "ann lee",
     even the one that was billed as "Ann Lee". The third piece is saved as "ann lee".

3. **"Pack it for me" packs nothing if the posts can hold up half shelves but not a round one.**
   - Input: in the example, under Studio, set the number of every height of post to 3, and save. On
     Load, press Empty. The cart offers "Fill the gaps with 8 pieces". Press "Pack it for me".
   - Right: a load on half shelves. README.md says that packing leaves no gap that a waiting piece
     would be suggested for. With Round shelves set to 0 as well, it packs 17 pieces.
   - Seen: "Packed 0 pieces, and left 23 on the cart", and both half shelves are taken out. Without
     Empty, it adds nothing to the 5 pieces that are in, while 3 more are still suggested.

4. **A correction that was set aside is lost when its piece is marked as glazed.**
   - Input: with the Planter out for glazing, edit it, change its height from 18 to 25, and press
     Escape. Opening the form again shows 25, so press Escape again. Press Glazed, and open the form.
   - Right: 25, not yet saved. README.md says that a form keeps what's typed until it's saved or
     canceled, or the page is reloaded.
   - Seen: 18, and nothing says that the correction was dropped.

5. **A click on "Mark as fired" is lost just after a minimum is typed.**
   - Input: in the example, at 1280 × 800, type 5 as the minimum. Without pressing Enter, click the
     middle of "Mark as fired".
   - Right: the question before firing opens, as it does after typing a cost in the same way.
   - Seen: the minimum is saved, the button moves 20 pixels down during the click, and nothing opens.

### Known gaps, for the owner to decide

README.md names each of these. Each was tried, and could hurt someone.

- **A platter always has round ends.** A rectangular one of 52 × 30 cm, entered as a Platter, is
  suggested for the example's 54 cm shelf, though it's 60 cm from corner to corner. The form doesn't
  say that it has to be entered as a tray.
- **Choosing Bisque drops the cone that was typed.** Add a piece, set "Fires to" to cone 04, and then
  choose Bisque. Its glaze cone is 6, so low-fire clay is headed for cone 6 unless someone notices.
- **A backup's spellings aren't checked.** Saved data with one loaded piece for `Wendell` and one for
  `wendell` opens without a warning, and at a minimum of 3 he pays $3.00 twice.
- **Only case and spacing are ignored in a name.** `O'Neil` with a straight apostrophe and `O’Neil`
  with a curly one, as a phone may type it, are two members.
- **A minimum that the cost can't cover splits it evenly.** This is README.md's open question. In the
  example, at a minimum of 10, Wendell pays $8.08 for 5% of the space, and Odette $8.09 for 36%.
