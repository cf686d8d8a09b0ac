# Kiln Loader

A planner for the volunteer who loads a community studio's kiln. It arranges members' pots on round
and half shelves, picks the posts, suggests long-waiting pieces for the gaps, prints a loading guide
and divides the cost. It's one web page with no server, and keeps its data in the browser.

It's written in Stet, whose pages are experimental. It has only been tried in Chromium.

    stet run --watch    # serves it at http://127.0.0.1:8080 (needs Node 22.15 or later)
    stet prove          # proves the claims
    stet test           # runs the tests, some of them in Chromium
    stet release        # writes the site to site/dist

## Using it

A first visit shows an example studio, which one click clears away.

1. **Studio.** Give the kiln's height, and the shelves and posts that you own, in centimeters or
   inches. Backups are made and restored here too.
2. **Load.** Add pieces to the cart, and drag them onto the shelf or into the side view. The posts
   and the stack follow as you drag. Dashed green outlines are suggestions. Stand a tall vase on the
   top round shelf, and build half shelves up beside it. Or press "Pack it for me".
3. **Guide.** Print what to gather, each shelf in turn, and the shares.
4. **Costs.** Set the price and any minimum share, and mark the load as fired. Past firings download
   as a spreadsheet. Each keeps the currency that it was marked in, and nothing is converted. Those
   in an older save or backup take the currency that it was saved with.

The **minimum share** is one amount for both kinds of firing. It starts at 0, in an older save or
backup too. A member whose part by space, before rounding, is under it pays the minimum, once,
however many pieces they have. The others divide what's left by space, and if that takes one of them
under the minimum, they pay it too. Costs and the guide mark each raised share "minimum". A past
firing keeps its amounts, without the marks. On a phone, a bill leaves out Pieces and Part.

A firing is a **bisque** or a **glaze firing**, chosen beside its cone. Each kind remembers its own
cone and cost. A piece needs one of the two next, at its cone, and is only suggested, packed or loaded
if both match. One that needs a bisque also has a glaze cone, or no glaze firing.

When a bisque is marked as fired, each piece with a glaze cone goes **out for glazing**, in a list
under the cart. There it isn't waiting, and can be searched for, corrected or deleted. "Glazed" puts
it back on the cart for its glaze firing, waiting since that day. Every other fired piece is cleared
away. A past firing shows its kind, and the names that each member's pieces had that day.

In a save or backup from before there were kinds, the load and every piece are of the glaze kind. The
bisque starts at cone 04 with that save's cost, and its past firings have no kind or names.

The last 100 changes can be undone, until the page is reloaded or another tab changes something.
A form keeps what's typed in it until it's saved or canceled. There are two limits: a form that
isn't saved doesn't survive a reload, and a browser that's killed may lose its last minute of saves.

In the kiln's form, each field and each row of posts follows what's saved, after another tab's save,
a restore, Undo or Redo, and heights come and go with it. A field or a row that's been typed in,
added or removed stays as it was left. If that lists a height twice, saving is refused. If it hides
a change in what's saved, the form lists what saving would replace.

If a change can't be stored, as when the browser's storage is full, it still shows, but no message
reports success. Every screen then warns that changes will be lost, and offers a backup that has
them, until a save succeeds. If another tab saves meanwhile, this one won't save over its work, so
the warning stays until the page is reloaded.

If the save can't be read, the page warns and shows the example. Its exact text can be downloaded
from the warning, and under Studio until it's discarded. If that happens again, the latest is the one
on offer, and discarding it deletes the earlier ones too.

The page can be used from the keyboard, and `?` lists the keys. Enter on a piece goes to its buttons.
The arrow keys slide a piece but can't lift it over another, so take that one out first.

## The rules, and how we know

**Proved, for every input.** The files named here are in `site/src/rules/`. Three limits
apply throughout:

- A piece is taken to have its form's shape. Only a tray or a sculpture has corners, so the corners
  of a square plate or platter aren't kept clear.
- Two names are one member's if they have the same key. That the key ignores just case and spacing,
  with every kind of space, is only tested.
- The rules about what a change leaves alone don't cover Undo or restoring a backup, which replace
  the whole studio.

The load (`safety.stet`)

- A suggested piece needs the firing's kind and cone next, and isn't out for glazing. It lies on its
  shelf, keeps the gap from its neighbors, the posts and the other suggestions, and has its headroom
  under every shelf above it and under the lid. Taking one suggestion, or all of them, is never
  refused for want of room.
- The same holds for every piece in the kiln, however it got there, and no piece is in it twice.
- The stack never uses more round shelves, half shelves, or posts of any height than the studio owns.

The shapes and heights behind those rules (`harm.stet`, `stack.stet`, `plan.stet` and `kiln.stet`)

- A piece's outline holds its whole shape, and is at most a millimeter wider or deeper.
- No outline touches another, a post, a shelf other than its own, or the lid, whatever their
  levels. None overhangs its shelf, and neighbors are the whole gap apart. This is proved to the
  millimeter.
- Each shelf rests on its posts, which stand on the shelf below or on the floor. They're wholly under
  it, and each post and shelf is counted against the stock.

Changes to the load (`changes.stet`)

- Placing a piece, unless it's refused, puts that piece on that shelf and moves no other. If it was
  aimed at a spot, it lands within 6 cm of it. Turning the pointer into that spot is only tested.
- Loading, taking out, packing and changing the shelves never alter the kiln's settings or the
  firing's kind and cone. Only loading and packing bring pieces in.
- When shelves are added, removed or reordered, a piece stays on its own shelf or goes back to the
  cart. How many pieces stay, and how many are packed or suggested, is only tested.
- After packing, no piece on the cart is suggested for a gap.
- If the posts still fit the load, picking them again keeps them, unless others are shorter in total.

The bill (`shares.stet`)

- The bill is for just the pieces in the kiln, and adds up to the cost, to the cent. Each member
  with a piece in it gets one share, and nobody else does. A share is never negative. A member who
  takes more space never pays less than one who takes less, whatever the minimum.
- With a minimum of 0, nobody is raised, and a share is less than a cent from the member's exact part
  by width × depth × height.
- If the cost covers everyone's minimum, nobody pays less than it. A member is raised to it if their
  space would cost less at the rate that the others pay, and not otherwise. Each of the others is
  less than a cent from their exact part of what's left.
- If the cost doesn't cover that, each share is less than a cent from an even split, and nobody
  counts as raised.
- A minimum never costs extra for someone who pays more than it, apart from rounding to the cent.
- A share counts and names each of its member's pieces in the kiln once, and no others.
- Marking a load as fired records those shares, with its kind and the studio's currency, and
  empties the kiln. Each piece from a bisque that has a glaze cone goes out for glazing, at that cone
  and from that day, and is otherwise the same. The load's other pieces are cleared away, and no
  other piece changes.

The studio (`studio.stet`)

- Each piece in the studio's list is in just one place: the cart, the kiln or out for glazing. One in
  the kiln is the same as its entry in the list, and the cart is in order of wait. Only adding,
  deleting and firing change which pieces there are.
- "Glazed" puts the chosen pieces on the cart for a glaze firing, waiting from that day, and changes
  nothing else. It's refused only if one of them has changed or gone since it was shown, and then
  none moves. That "All glazed" chooses all of a member's pieces is only tested.
- A kind's cone or cost changes only when it's set for that kind. Changing the firing's kind or cone
  empties the kiln.
- The minimum changes only when it's set. Setting it changes nothing else, so no past firing changes
  and no piece moves.
- Every past firing adds up.
- A member's unfired pieces have one spelling, in a new studio, in any save or backup once it's
  read, and after every change. So a bill never has two shares for one member, or two minimums.
- The text of a save or backup reads back as the same studio. If it has several spellings of a
  member, her unfired pieces take that of the one which was added first, and nothing else changes:
  no piece moves, and no past firing is touched. Storing that text is only tested.
- When a correction changes just the case or spacing of that piece's own owner, all of that member's
  unfired pieces take the new spelling. If nothing else is corrected, no piece or post moves.
- Otherwise, adding, correcting or deleting a piece changes no other piece.
- Deleting takes away just the piece that was shown. It's refused only if that piece has changed or
  gone since, and then nothing changes. That its form passes on the piece as it opened, and says why
  nothing was deleted, is only tested.
- Adding pieces never crashes. It's refused only if a piece's number would pass 999,999,999, and
  then nothing changes. Reading them from the form is only tested.
- Only the settings change the kiln or its stock. A past firing's amounts, currency, kind and names
  never change, and only deleting everything drops one.

**Checked as it runs**

- Searches propose spots and posts, and a check accepts or refuses them on every change. What's
  proved is that nothing gets past that check, and that it passes exactly the plans that keep the
  rules.
- Loading or correcting a piece, marking a load as fired or a piece as glazed, Undo and Redo are
  refused if another tab has meanwhile changed what they'd replace. Saving the kiln is refused if
  another tab has changed it so lately that the form hasn't yet followed.
- Saved data and backups are checked against the rules above when they're read. A past bill is only
  checked to add up, since its pieces are gone.
- The example is checked as it's built.

The proofs are about calls that return. That the rest of the page doesn't crash is only tested.

**Only tested**

- That a spot is found when there is one, that a drop on a free spot stays there, that reshelving
  keeps the pieces that it can, and that the longest wait gets the first choice of gaps. The search
  goes along rows 2 mm apart, so it can miss a very tight fit.
- That the posts picked are the shortest in total that the stock allows. That's compared with trying
  every choice, for three to eight shelves. With ten heights of post, the search also builds each of
  some 1,700 stacks of six to twelve shelves that are known to be possible. It stops after 20,000
  tries, and if it runs out, a stack may be higher than it need be, or be refused needlessly.
- That packing does well, that it adds shelves for the pieces behind large ones, and that owning
  shelves which can't be stood up makes no difference to it. It's a rule of thumb, and a person can
  often squeeze in more.
- Just where under a shelf its posts stand, and who gets a spare cent. Bills with and without a
  minimum are compared, to the cent, with a slow model.
- That a loaded piece keeps its spot when only its glaze cone is corrected.
- That the kiln's form follows what's saved, and lists what an edit hides. Its rows of posts are
  compared with a model, over drawn edits and saves.
- That older saves and backups open as they were, apart from second spellings, and that a save which
  can't be read stays on offer.
- All that the page draws, prints and stores, including that it shows the bill, the marks and the
  currency which were proved, and its forms, units, dates, dragging and Undo. That no change erases
  another tab's work, and that nothing is said to be saved when it isn't.

## What we decided where the brief was silent

- A firing temperature is a whole Orton cone from 022 to 10. It has to match exactly, for a piece
  loaded by hand too, and 01 isn't 1. Changing the firing's kind or cone empties the kiln.
- A cost or a minimum share is a number from 0 to 100,000 with at most two decimals. Anything else is
  refused, and the field goes back to what's saved. The bisque keeps the cost that it started with,
  even if the glaze firing's changes before a bisque is ever chosen.
- If the cost can't cover everyone's minimum, it's split evenly, as the owner has decided. Spare
  cents go to those who take the most space, and then to whoever has waited longest. No share is
  marked, and Costs and the guide say why.
- Choosing Bisque in a piece's form sets its cone to the studio's bisque cone. Choosing Glaze sets it
  to the form's glaze cone, or the studio's if that's "No glaze firing". Neither changes the form's
  glaze cone, and the cone can still be changed afterwards.
- A piece that's out for glazing always has a glaze cone, so delete one that won't be glazed after
  all. It counts as unfired for the spelling of names.
- The list of pieces that are out is folded until it's opened or a search finds something in it. A
  member's "All glazed" takes all of theirs, even those that the search hides.
- Space is a piece's own width × depth × height, so a mug doesn't pay for the air under a tall
  neighbor's shelf. Spare cents go to the shares that were rounded down the most, and then to
  whoever has waited longest. Names that differ only in case or spacing are one member, and the
  spreadsheet uses their present spelling throughout. Every kind of space is spacing, even a
  no-break, wide or zero-width one, but "AnnLee" isn't "Ann Lee".
- A piece that's added, or given to a different member, takes that member's known spelling, even one
  from a past firing. A respelling is one step of Undo, and counts even if the same correction
  changes something else, such as a size. There's no general rename.
- Round shelves go at the bottom, and each side has its own tower of halves above them. A round
  shelf takes four posts and a half takes three, so that they stand in line. The lowest shelf is on
  posts too. Two posts may be stacked, and a post is taken to be 36 mm across.
- Packing chooses shelves for the front of the queue, and then adds more for the pieces behind, for
  as long as that takes nothing out. So large pieces that fit keep their turn, even where leaving one
  out would make room for several small ones.
- A suggestion never needs a shelf to be raised. A piece that you load yourself may raise one.
- Pieces stand upright, don't nest or overhang, and turn only by quarters. Sizes are rounded to the
  millimeter. A mug, bowl, plate, vase or jar is a circle, a teapot or platter has round ends, and a
  tray or sculpture is a rectangle.
- If new posts land on a piece, it's nudged aside. If it has nowhere to go, or the kiln's settings
  no longer allow it, it goes back to the cart and the page says so.

## The code

`site/src/rules/` has the rules, with no page in them. `state/` has what the page remembers and does,
and `views/` draws it. Tests are beside what they test.

The page uses Stet's look, data table, sortable list and its dragging, undo, uploads, icons, dialogs,
toasts, tabs, menus, tooltips, shortcuts and combobox. It leaves these parts that might have fitted:

- extra/zoomable, since a whole shelf fits the screen, and panning would fight with dragging a piece.
- extra/panes, since the three columns have natural widths, and become one column on a phone.
- extra/data_table and extra/sortable for the cart, whose rows are pictures to drag onto a drawing,
  and whose order is always the wait.
- extra/data_table's groups and extra/tree_view for the pieces that are out for glazing, whose rows
  match the cart's above them, follow its search, and have nothing to sort or select.
- avatar, since a member's color has to match the glaze of their pieces in the drawings.
