import json
import test_tabs { BrowserTab, css, open_tab, role }
import ../helpers { named, on_cart, open_studio, pack, stored_studio, studio_with }
import ../rules/examples { day, mug, raw_mug, round_piece }
import ../rules/piece { Piece }
import ../rules/sample
import ../rules/studio { Studio }

with test_tabs

// Bo has a mug out and "ann lee" has two, all since February 22, and she has one more on the cart.
// The page's clock starts on March 1.
fn after_bisque() -> Studio {
  var start = studio_with(
    [],
    [
      Piece { ..named("Cup", raw_mug(1, :cone_6)), owner: "Bo" },
      Piece { ..named("Mug 1", raw_mug(2, :cone_6)), owner: "ann lee" },
      Piece { ..named("Mug 2", raw_mug(3, :cone_6)), owner: "ann lee" },
      Piece { ..named("Jar", mug(4)), owner: "ann lee" },
    ],
  )

  start.set_kind(:bisque)
  start.pack(day(22))
  start.fire(day(22))
  start.set_kind(:glaze)
  start
}

fn unfold(tab: BrowserTab) { tab.click(css(".out h3 button")) }

fn open_list(saved: Studio) -> BrowserTab {
  tab = open_studio(saved)
  unfold(tab)
  tab
}

fn out_names(tab: BrowserTab) -> List<Text> { tab.texts(css(".bisqued strong")) }

test "the list is by member, with each piece's cone and days, and none of it is waiting" {
  tab = open_studio(after_bisque())
  expect tab.texts(css(".out")) == ["Out for glazing 3 pieces"]
  unfold(tab)
  expect tab.texts(css(".out h4")) == ["ann lee 2 pieces", "Bo 1 piece"]
  expect tab.texts(css(".out ul[aria-label=Bo] li"))
    == ["Cup Cone 6 · 10 × 9 cm Bisqued 7 days ago Glazed"]
  expect tab.is_visible("1 waiting") and tab.is_visible("Fill the gaps with 1 piece")
  pack(tab)
  expect tab.is_visible("Packed 1 piece.") and out_names(tab) == ["Mug 1", "Mug 2", "Cup"]
}

test "a glazed piece waits from today, and one Undo puts it back out" {
  tab = open_list(after_bisque())
  tab.click("Glazed: Mug 2")
  expect tab.is_visible("Put Mug 2 on the cart.") and out_names(tab) == ["Mug 1", "Cup"]
  expect on_cart(tab) == ["Jar", "Mug 2"] and tab.texts(css(".wait")) == ["28 days", "today"]
  expect tab.is_visible("Load Mug 2")
  tab.click("Undo")
  expect stored_studio(tab) == after_bisque()
}

test "the cart's search opens the list at what it finds there" {
  tab = open_studio(after_bisque())
  tab.type("Find a piece or a member", "ann")
  expect on_cart(tab) == ["Jar"] and out_names(tab) == ["Mug 1", "Mug 2"]
  tab.type("Find a piece or a member", "mug 2")
  expect tab.texts(css(".out :is(h3, h4)")) == ["Out for glazing 1 of 3", "ann lee 1 of 2"]
  for search in ["jar", ""] {
    tab.type("Find a piece or a member", search)
    expect out_names(tab).is_empty()
  }
}

test "a piece is corrected while it's out, and then all of its member's are glazed in one step" {
  set_time_limit(120s)
  tab = open_list(after_bisque())
  tab.click("Edit Mug 1")
  expect not tab.is_visible("Next firing") and not tab.is_visible("Waiting since")
  tab.type("Name", "Blue mug")
  tab.type("Owner", "Ann Lee")
  tab.press("tab")
  tab.type("Glaze cone", "Cone 10 · 1285 °C")
  tab.click("Save")
  corrected = stored_studio(tab)
  expect corrected.pieces.map(piece => piece.owner) == ["Bo", "Ann Lee", "Ann Lee", "Ann Lee"]
  expect out_names(tab) == ["Blue mug", "Mug 2", "Cup"]

  tab.type("Find a piece or a member", "blue")
  expect out_names(tab) == ["Blue mug"]
  tab.click("All glazed: Ann Lee")
  tab.type("Find a piece or a member", "")
  expect on_cart(tab) == ["Jar", "Mug 2", "Blue mug"] and out_names(tab) == ["Cup"]
  expect tab.texts(css(".waiting .badge")) == ["Cone 10 glaze"]

  tab.click("Undo")
  expect stored_studio(tab) == corrected
  expect tab.texts(css(".since")) == List.filled(3, "Bisqued 7 days ago")
  tab.click(role(:tab, "Costs"))
  tab.click(css("summary"))
  expect tab.texts(css(".fired > *")) == ["ann lee", "Mug 1, Mug 2", "Bo", "Cup"]
}

test "a piece that's out can be deleted, and gives its spelling to another piece" {
  tab = open_list(after_bisque())
  tab.click("Edit Jar")
  tab.type("Owner", "BO")
  tab.press("tab")
  tab.click("Save")
  expect tab.texts(css(".facts")) == ["Bo · 10 × 9 cm"]
  tab.click("Edit Cup")
  tab.click("Delete")
  expect out_names(tab) == ["Mug 1", "Mug 2"] and on_cart(tab) == ["Jar"]
}

test "the question before a bisque says what goes out, and Undo puts it back in its spot" {
  var start = studio_with([], [raw_mug(1, :cone_10), raw_mug(2, none)])
  start.set_kind(:bisque)
  start.pack(day(9))
  tab = open_list(start)
  tab.click(role(:tab, "Costs"))
  tab.click("Mark as fired")
  expect tab.has_text(css("dialog"), "clears 2 pieces out of the kiln. 1 goes out for glazing.")
  tab.click("It's fired")
  tab.click(role(:tab, "Load"))
  expect tab.texts(css(".bisqued")) == ["Piece 1 Cone 10 · 10 × 9 cm Bisqued today Glazed"]
  tab.click("Undo")
  expect stored_studio(tab) == start and out_names(tab).is_empty()
}

test "a piece that another tab has glazed or deleted isn't copied or brought back" {
  (button, is_deleted) = (each("Glazed: Cup", "All glazed: Bo"), each(false, true))
  var theirs = after_bisque()
  if is_deleted {
    theirs.delete(theirs.out()[0])
  } else {
    theirs.mark_glazed(theirs.out()[..1], day(28))
  }

  tab = open_list(after_bisque())
  tab.store(:local, "studio", json.encode(theirs), is_heard: false)
  tab.click(button)
  expect stored_studio(tab) == theirs and out_names(tab) == ["Mug 1", "Mug 2"]
  expect tab.texts(css("[data-kind]")).size == 1
  expect tab.is_visible("What's out for glazing was changed in another tab, so look it over again.")
}

test "an open form doesn't put back out a piece that another tab has glazed" {
  (first, second) = (open_list(after_bisque()), open_tab("/"))
  first.click("Edit Cup")
  unfold(second)
  second.click("Glazed: Cup")
  first.type("Name", "Blue cup")
  first.click("Save")
  expect on_cart(second) == ["Jar", "Cup"] and out_names(second) == ["Mug 1", "Mug 2"]
}

test "with storage full, a glazed piece shows on the cart, but no success is reported" {
  tab = open_list(after_bisque())
  tab.set_storage_full(true)
  tab.click("Glazed: Cup")
  expect on_cart(tab) == ["Jar", "Cup"] and tab.is_visible("That change wasn't stored.")
  expect tab.count(css("[data-kind]")) == tab.count(css("[data-kind=warning]"))
}

// The example, with this many pieces out for glazing among 30 members.
fn example_with_out(count: Int) -> Studio {
  var example = sample.studio(day(28))
  for i in 0..count {
    piece = Piece { ..round_piece(0, 100, 90), stage: :out, arrived: day(1 + i % 28) }
    example.add(Piece { ..piece, name: "Pot {i}", owner: "Member {i % 30}" }, 1)
  }

  example
}

// Where the cart's list starts and ends, and where the button that packs is.
fn layout(tab: BrowserTab) -> List<F64> {
  cart = tab.bounding_box(css(".cart-lists"))
  [cart.y, cart.y + cart.height, tab.bounding_box("Pack it for me").y]
}

test "three hundred pieces out for glazing don't move the cart or the button that packs" {
  set_time_limit(120s)
  (width, height) = each((1280, 800), (800, 1000), (360, 740))
  tab = open_studio(example_with_out(0))
  tab.resize(width, height)
  with_none = layout(tab)
  tab.store(:local, "studio", json.encode(example_with_out(300)))
  expect tab.texts(css(".out")) == ["Out for glazing 300 pieces"] and layout(tab) == with_none

  // Even unfolded, the list scrolls in less than half of the window.
  tab.click(css(".out h3 button"))
  expect tab.count(css(".bisqued")) == 300 and tab.count(css(".out h4")) == 30
  expect tab.bounding_box(css(".out")).height < F64(height / 2)
  expect not tab.overflows_horizontally(css("html"))
}
