# Kiln Loader

This is a planner for the volunteer who loads a community studio's kiln. It arranges members' pots
on round and half shelves, picks the posts, and suggests long-waiting pieces for the gaps. It then
prints a loading guide, and divides the cost by the space that each member takes.

It's one web page with no server, and it keeps its data in the browser. It has only been tried in
Chromium.

## Start the page

You need Stet, the language that it's written in, and Node 22.15 or later. Run this in the project's
folder, and then open http://127.0.0.1:8080.

    stet run --watch

A first visit shows an example studio. To clear its pieces away and keep its kiln, press "Start with
an empty cart", and then "Delete them".

## Plan a firing

1. Under **Studio**, give the kiln's height and the shelves and posts that you own, in centimeters
   or inches, and press "Save the kiln".
2. Under **Load**, choose the kind of firing and its cone. Press "Add piece" for each piece that's
   waiting.
3. Press "Pack it for me", or drag the pieces onto the shelf or into the side view yourself. The
   posts and the stack follow as you drag, and dashed green outlines are suggestions. You can stand
   a tall vase on the top round shelf, and build half shelves up beside it.
4. Under **Costs**, set the cost of the firing and any minimum share.
5. Under **Guide**, print what to gather, each shelf in turn, and the shares.
6. After the firing, press "Mark as fired" under **Costs**. That records the shares and empties the
   kiln. You can download the past firings there as a spreadsheet.

The page can be used from the keyboard, and `?` lists the keys. Enter on a piece goes to its
buttons. The arrow keys slide a piece but can't lift it over another, so take that one out first.

### An example

On a first visit, start with an empty cart. That leaves the example's kiln, and its cost of $48.50.
Add these three pieces, and leave the rest of the form as it is, so that each is a Mug.

| Owner | Width (cm) | Height (cm) |
|-|-|-|
| Ann | 10 | 9 |
| Bo | 20 | 10 |
| Cy | 12 | 40 |

Press "Pack it for me". The guide says to gather 1 half shelf and 3 posts of 2.5 cm. Ann owes $4.09,
Bo owes $18.20, and Cy owes $26.21.

## The rules

### Pieces and shelves

- Pieces stand upright, don't nest or overhang, and turn only by quarters. A mug, bowl, plate, vase
  or jar is a circle, a teapot or platter has round ends, and a tray or sculpture is a rectangle.
- Round shelves go at the bottom, and each side has its own tower of halves above them. A round
  shelf takes four posts and a half takes three, so that they stand in line. The lowest shelf is on
  posts too. Two posts may be stacked, and a post is taken to be 36 mm across.
- A suggestion never needs a shelf to be raised. A piece that you load yourself may raise one.
- If new posts land on a piece, it's nudged aside. If it has nowhere to go, or the kiln's settings
  no longer allow it, it goes back to the cart and the page says so.
- Packing favors the longest waits. It chooses shelves for the front of the queue, and then adds
  more for the pieces behind, so long as that takes nothing out. So large pieces that fit keep their
  turn, even where leaving one out would make room for several small ones. It's a rule of thumb, and
  a person can often squeeze in more.

### Bisque and glaze firings

- A firing is a bisque or a glaze firing, to a whole Orton cone from 022 to 10. Each kind remembers
  its own cone and cost, and changing the firing's kind or cone empties the kiln. The bisque starts
  at cone 04 with the studio's first cost, and keeps that when the glaze firing's changes.
- A piece needs one kind of firing next, at its own cone. It's only suggested, packed or loaded if
  both match exactly, and cone 01 isn't cone 1.
- A piece that needs a bisque also has a glaze cone, or no glaze firing. Choosing Bisque in its form
  sets its cone to the studio's bisque cone. Choosing Glaze sets it to the form's glaze cone, or to
  the studio's if the form has none. You can still change the cone afterwards.
- When a bisque is marked as fired, each piece with a glaze cone goes out for glazing. Every other
  fired piece is cleared away.
- The pieces that are out are listed under the cart, folded away until you open the list or a search
  finds one. They aren't waiting, and can be corrected or deleted. Each has to keep a glaze cone, so
  delete one that won't be glazed after all.
- "Glazed" puts a piece back on the cart for its glaze firing, waiting since that day. A member's
  "All glazed" takes all of theirs, even those that the search hides.

### Shares of the cost

- A cost or a minimum share is a number from 0 to 100,000 with at most two decimals. Anything else
  is refused, and the field goes back to what's saved.
- Members pay by space. That's a piece's own width × depth × height, so a mug doesn't pay for the
  air under a tall neighbor's shelf. Spare cents go to the shares that were rounded down the most,
  and then to whoever has waited longest.
- The minimum share is one amount for both kinds of firing, and starts at 0. A member whose part,
  before rounding, is under it pays the minimum once, however many pieces they have. The others
  divide what's left by space, and if that takes one of them under the minimum, they pay it too.
  Costs and the guide mark each raised share "minimum".
- If the cost can't cover everyone's minimum, it's split evenly. Spare cents then go to those who
  take the most space, and next to whoever has waited longest. No share is marked, and Costs and the
  guide say why.
- A past firing keeps its kind, its amounts and its currency, and the names that its pieces had that
  day. It doesn't keep the marks, and no amount is ever converted.
- On a phone, a bill leaves out the columns Pieces and Part.

### Members' names

Names that differ only in case or spacing are one member's. Every kind of space is spacing, even a
no-break, wide or zero-width one, but "AnnLee" isn't "Ann Lee". A member's unfired pieces all have
one spelling, whether they're on the cart, in the kiln or out for glazing.

- A piece that's added, or given to a different member, takes that member's known spelling. That's
  the one on their unfired pieces, or if they have none, the oldest that was billed. The spreadsheet
  uses the known spelling too.
- If you correct just the case or spacing of a piece's owner, all of that member's unfired pieces
  take the new spelling. That's one step of Undo, and it counts even if you correct a size as well.
- If a save or backup has several spellings, that of the piece which was added first wins.
- A past firing's own record is never respelled, and there's no general rename.

### Undo, forms and other tabs

- The last 100 changes can be undone, until the page is reloaded or another tab changes something.
- The page can be open in several tabs. If a change rests on a piece, a load or a kiln that another
  tab has since changed, it's refused, and the page says why.
- A form that you close or leave keeps what's typed in it, until it's saved or canceled or the page
  is reloaded. The one exception is under "Known limits".
- The kiln's form follows what's saved, after another tab's save, a restore, Undo or Redo. But a
  field or a row of posts that you've typed in, added or removed stays as you left it. If that hides
  a change in what's saved, the form lists what saving would replace. If it lists a height twice,
  saving is refused.

### Saves and backups

- Changes are saved in the browser as you make them, though a browser that's killed may lose its
  last minute of saves. Backups are made and restored under Studio.
- Older saves and backups still open. If one has no kinds, its load and its pieces are of the glaze
  kind, its cost serves for the bisque too, and its past firings show no kind or names. If it has no
  minimum, that's 0. A past firing with no currency takes the one that the studio was saved with.
- If a change can't be stored, as when the browser's storage is full, it still shows, but no message
  reports success. Until a save succeeds, every screen warns that changes will be lost, and offers a
  backup that has them. If another tab saves meanwhile, the warning stays until the page is
  reloaded.
- If the save can't be read, the page warns and shows the example. You can download its exact text
  from the warning, and under Studio until you discard it. If that happens again, the latest is the
  one on offer, and discarding it deletes the earlier ones too.

## Known limits

- A corrected spelling goes back to the oldest billed one once all of that member's pieces are
  fired, in the spreadsheet too.
- Straight and curly apostrophes make two members, as in `O'Neil` and `O’Neil`.
- An unsaved correction is lost when its piece is marked as glazed.
- A platter with corners has to be entered as a tray, or its corners aren't kept clear.
- Choosing Bisque doesn't make the cone that you just chose the glaze cone, so check that field.
- Packing uses at most eight round shelves and eight halves. You can add more by hand.
- Sizes are rounded to the millimeter, which can refuse an exact fit in inches.
- The guide's numbers can overlap on very small pieces.
- A click on "Mark as fired" can miss just after a minimum is typed, and a double click on "Remove
  shelf" removes two shelves.

## What's proved

Stet proves these for every input. The files that are named are in `site/src/rules/`. The proofs
take a piece to have its form's shape, and are about calls that return. Those about what a change
leaves alone don't cover Undo or restoring a backup, which replace the whole studio.

**The load is safe** (`safety.stet`).

- A suggested piece needs the firing's kind and cone next, and isn't out for glazing. It lies on its
  shelf, keeps the gap from its neighbors, the posts and the other suggestions, and has its headroom
  under every shelf above it and under the lid. Taking one suggestion, or all of them, is never
  refused for want of room.
- The same holds for every piece in the kiln, however it got there, and no piece is in it twice.
- The stack never uses more round shelves, half shelves, or posts of any height than the studio
  owns.

**The shapes and heights behind that are right** (`harm.stet`, `stack.stet`, `plan.stet`,
`kiln.stet`).

- A piece's outline holds its whole shape, and is at most a millimeter wider or deeper.
- No outline touches another, a post, a shelf other than its own, or the lid, whatever their levels.
  None overhangs its shelf, and neighbors are the whole gap apart. This is proved to the millimeter.
- Each shelf rests on its posts, which stand on the shelf below or on the floor. They're wholly
  under it, and each post and shelf is counted against the stock.

**A change to the load does only what it should** (`changes.stet`).

- Placing a piece, unless it's refused, puts that piece on that shelf and moves no other. If it was
  aimed at a spot, it lands within 6 cm of it.
- Loading, taking out, packing and changing the shelves never alter the kiln's settings or the
  firing's kind and cone. Only loading and packing bring pieces in.
- When shelves are added, removed or reordered, a piece stays on its own shelf or goes back to the
  cart.
- After packing, no piece on the cart is suggested for a gap.
- If the posts still fit the load, picking them again keeps them, unless others are shorter in
  total.

**The bill is fair** (`shares.stet`, `studio/firings.stet`).

- The bill is for just the pieces in the kiln, and adds up to the cost, to the cent. Each member
  with a piece in it gets one share, which counts and names each of those pieces once, and nobody
  else gets one. A share is never negative, and a member who takes more space never pays less.
- With a minimum of 0, nobody is raised, and a share is less than a cent from the member's exact
  part by width × depth × height.
- If the cost covers everyone's minimum, nobody pays less than it. A member is raised to it if their
  space would cost less at the rate that the others pay, and not otherwise. Each of the others is
  less than a cent from their exact part of what's left.
- If the cost doesn't cover that, each share is less than a cent from an even split, and nobody
  counts as raised.
- A minimum never costs extra for someone who pays more than it, apart from rounding to the cent.
- Marking a load as fired records those shares, with its kind and the studio's currency, and empties
  the kiln. Each piece from a bisque that has a glaze cone goes out for glazing, at that cone and
  from that day, and is otherwise the same. The load's other pieces are cleared away, and no other
  piece changes.
- Every past firing adds up. Its amounts, currency, kind and names never change, and only deleting
  everything drops one.

**A member's unfired pieces have one spelling** (`members.stet`, `studio.stet`). These proofs go by
a key that's made from each name. That the key ignores just case and spacing is only tested.

- They have one spelling in a new studio, in any save or backup once it's read, and after every
  change. So a bill never has two shares for one member, or two minimums.
- When a correction changes just the case or spacing of a piece's owner, all of that member's
  unfired pieces take the new spelling. If nothing else is corrected, no piece or post moves.
- If a save has several spellings, those pieces take that of the one which was added first, and
  nothing else changes.

**The studio loses nothing** (`studio.stet`, `studio/`).

- Each piece in the studio's list is in just one place: the cart, the kiln or out for glazing. One
  in the kiln is the same as its entry in the list, and the cart is in order of wait. Only adding,
  deleting and firing change which pieces there are.
- Adding, correcting or deleting a piece changes no other piece, apart from a respelling.
- Adding pieces never crashes. It's refused only if a piece's number would pass 999,999,999, and
  then nothing changes.
- Deleting takes away just the piece that was shown. "Glazed" puts just the chosen pieces on the
  cart for a glaze firing, waiting from that day. Each is refused only if one of its pieces has
  changed or gone since it was shown, and then nothing changes.
- A kind's cone or cost changes only when it's set for that kind. Changing the firing's kind or cone
  empties the kiln.
- The minimum changes only when it's set, and setting it changes nothing else. Only the settings
  change the kiln or its stock.
- The text of a save or backup reads back as the same studio, apart from any second spelling.

## What's checked as it runs

- Searches propose spots and posts, and a check accepts or refuses them on every change. What's
  proved is that nothing gets past that check, and that it passes exactly the plans that keep the
  rules.
- Loading or correcting a piece, marking a load as fired or a piece as glazed, Undo and Redo are
  refused if another tab has meanwhile changed what they'd replace. Saving the kiln is refused if
  another tab has changed it so lately that the form hasn't yet followed.
- Saved data and backups are checked against the rules above when they're read. A past bill is only
  checked to add up, since its pieces are gone.
- The example is checked as it's built.

## What's only tested

- The search for a spot is tested to find one when there is one, to leave a drop on a free spot
  where it is, and to give the longest wait the first choice of gaps. It goes along rows 2 mm apart,
  so it can miss a very tight fit.
- The posts that are picked are tested to be the shortest in total that the stock allows. That's
  compared with trying every choice, for three to eight shelves. With ten heights of post, the
  search also builds each of some 1,700 stacks of six to twelve shelves that are known to be
  possible. It stops after 20,000 tries, and if it runs out, a stack may be higher than it need be,
  or be refused needlessly. Just where under a shelf its posts stand is only tested too.
- Tests show how many pieces are packed or suggested, and how many stay when the shelves change.
  They show that packing adds shelves for the pieces behind large ones, and that owning shelves
  which can't be stood up makes no difference to it.
- Who gets a spare cent is tested by comparing bills, with and without a minimum, with a slow model.
- Tests show that a member with no unfired pieces takes the oldest spelling that was billed, and
  that a loaded piece keeps its spot when only its glaze cone is corrected.
- The kiln's form is tested to follow what's saved, and to list what an edit hides. Its rows of
  posts are compared with a model, over drawn edits and saves.
- Older saves and backups are tested to open as they were, and one that can't be read to stay on
  offer.
- All that the page reads, draws, prints and stores is only tested. That takes in its forms, units,
  dates, dragging and Undo, and whether it shows the bill, the marks and the currency that were
  proved. It also takes in what the page passes to the proved rules: the spot under the pointer, the
  piece that's to be deleted, and the pieces that "All glazed" chooses.
- Tests show that the page doesn't crash, that no change erases another tab's work without warning,
  and that nothing is said to be saved when it isn't.

## Work on the code

    stet prove      # proves the claims
    stet test       # runs the tests, some of them in Chromium
    stet release    # writes the site to site/dist

Stet's pages are experimental. The code is in `site/src/`, where `rules/` has the rules, with no
page in them, `state/` has what the page remembers and does, and `views/` draws it.

A module's tests are in the `.tests` file beside it. Those in `rules/` never open the page. A topic
that crosses screens, such as packing, members or saves, has its page tests in one file of
`journeys/`. The tests share the values in `rules/examples.tests` and the steps in `helpers.tests`.

The page uses Stet's look, data table, sortable list and its dragging, undo, uploads, icons,
dialogs, toasts, tabs, menus, tooltips, shortcuts and combobox. A few other parts might have fitted.

- It leaves extra/zoomable, since a whole shelf fits the screen, and panning would fight with
  dragging a piece.
- It leaves extra/panes, since the three columns have natural widths, and become one on a phone.
- The cart uses neither extra/data_table nor extra/sortable, since its rows are pictures to drag
  onto a drawing, and its order is always the wait.
- The pieces that are out for glazing use neither extra/data_table's groups nor extra/tree_view,
  since their rows match the cart's, follow its search, and have nothing to sort or select.
- It leaves avatar, since a member's color has to match the glaze of their pieces in the drawings.
