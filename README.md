# Kiln Loader

A planner for the volunteer who loads a community studio's kiln. It arranges members' pots on round
and half shelves, picks the posts, suggests long-waiting pieces for the gaps, prints a loading guide
and divides the cost. It's one web page with no server, and keeps its data in the browser.

It's written in Stet, whose pages are experimental. It has only been tried in Chromium.

    stet run --watch    # serves it at http://127.0.0.1:8080 (needs Node 22.15 or later)
    stet prove          # proves the claims
    stet test           # runs the tests, some of them in Chromium
    stet release        # writes the site to site/dist

## Using it

A first visit shows an example studio, which one click clears away.

1. **Studio.** Give the kiln's height, and the shelves and posts that you own, in centimeters or
   inches. Backups are made and restored here too.
2. **Load.** Add pieces to the cart, and drag them onto the shelf or into the side view. The posts
   and the stack follow as you drag. Dashed green outlines are suggestions. Stand a tall vase on the
   top round shelf, and build half shelves up beside it. Or press "Pack it for me".
3. **Guide.** Print what to gather, each shelf in turn, and the shares.
4. **Costs.** Set the price, and mark the load as fired. Past firings download as a spreadsheet.

The last 100 changes can be undone, until the page is reloaded or another tab changes something.
Everything can be done from the keyboard, and `?` lists the keys.

## The rules, and how we know

**Proved, for every input** (the rules are stated in `site/src/rules/safety.stet`)

- A suggested piece is for the firing's cone. It lies on its shelf, keeps the gap from its
  neighbors, the posts and the other suggestions, and has its headroom under every shelf above it
  and under the lid.
- The same holds for every piece in the kiln, however it got there, and no piece is in it twice.
- The stack never uses more round shelves, half shelves, or posts of any height than the studio owns.
- No two pieces' outlines touch, even on different shelves, and no higher shelf cuts into one.
- The shares of a load add up to its cost, to the cent. Each member with a piece in it gets one
  share, which is never negative, and is less than a cent from their exact part by space.

Loads and suggestions keep these rules because they're checked on every change. Searches propose
spots and posts, and a check accepts or refuses them. What's proved is that nothing gets past that
check, and that it passes exactly the plans that keep the rules.

**Only tested**

- The sums that the rules are stated in: a piece's outline and space, a shelf's height, where its
  posts stand, and how many it uses.
- That a spot is found when there is one, and that the longest wait gets the first choice of gaps.
  The search goes along rows 2 mm apart, so it can miss a very tight fit.
- That the posts give the lowest stack. That's compared with trying every choice, for three shelves.
  The search stops after 4,000 tries, so a tall stack that's short of posts may be refused needlessly.
- That packing does well. It's a rule of thumb, and a person can often squeeze in more.
- That the bill is given just the pieces in the kiln, and that more space never costs less.
- All that the page draws, prints and saves, and its forms, units, dragging and Undo.

## What we decided where the brief was silent

- A firing temperature is an Orton cone, and has to match exactly, for a piece loaded by hand too.
  Changing the firing's cone empties the kiln.
- Space is a piece's own width × depth × height, so a mug doesn't pay for the air under a tall
  neighbor's shelf. Spare cents go to the shares that were rounded down the most, and then to
  whoever has waited longest. Names that differ only in case are one member.
- Round shelves go at the bottom, and each side has its own tower of halves above them. A round
  shelf takes four posts and a half takes three, so that they stand in line. The lowest shelf is on
  posts too. Two posts may be stacked, and a post is taken to be 36 mm across.
- A suggestion never needs a shelf to be raised. A piece that you load yourself may raise one.
- Pieces stand upright, don't nest or overhang, and turn only by quarters. Sizes are rounded to the
  millimeter. A mug, bowl, plate, vase or jar is a circle, a teapot or platter has round ends, and a
  tray or sculpture is a rectangle.
- If new posts land on a piece, it's nudged aside. If it has nowhere to go, or the kiln's settings
  no longer allow it, it goes back to the cart and the page says so.

## The code

`site/src/rules/` has the rules, with no page in them. `state/` has what the page remembers and does,
and `views/` draws it. Tests are beside what they test.

The page uses Stet's look, data table, sortable list and its dragging, undo, uploads, icons, dialogs,
toasts, tabs, menus, tooltips, shortcuts and combobox. It leaves these parts that might have fitted:

- extra/zoomable, since a whole shelf fits the screen, and panning would fight with dragging a piece.
- extra/panes, since the three columns have natural widths, and become one column on a phone.
- extra/data_table and extra/sortable for the cart, whose rows are pictures to drag onto a drawing,
  and whose order is always the wait.
- avatar, since a member's color has to match the glaze of their pieces in the drawings.
