import test_tabs { BrowserTab, css }
import ../helpers { named, on_cart, open_empty_cart, open_studio, pack, studio_with }
import ../rules/examples { day, mug, pot, round_piece }
import ../rules/piece { Piece }

with test_tabs

// The page's clock starts on March 1. The gaps are 10 cm high on the first shelf, and 5 on the
// next.
fn open_cart() -> BrowserTab {
  open_studio(
    studio_with(
      [pot(named("Loaded", mug(1)), 0, -100, 0)],
      [
        Piece { ..named("Cup", mug(2)), arrived: day(27), owner: "Bo" },
        Piece { ..named("Urn", round_piece(3, 300, 140)), arrived: day(9) },
        Piece { ..named("Tile", round_piece(4, 80, 10)), form: :tray, depth: 60, arrived: day(28) },
        Piece { ..named("Raku", mug(5)), cone: :cone_06 },
      ],
    )
  )
}

test "the cart lists this firing's pieces by their wait, and says which fit a gap" {
  tab = open_cart()
  expect on_cart(tab) == ["Urn", "Cup", "Tile", "Raku"]
  expect tab.texts(css(".wait")) == ["20 days", "2 days", "1 day", "28 days"]
  expect tab.texts(css(".facts"))
    == ["Ann · 30 × 14 cm", "Bo · 10 × 9 cm", "Ann · 8 × 6 × 1 cm", "Ann · 10 × 9 cm"]
  expect tab.texts(css(".fits")) == ["Fits shelf 1", "Fits shelf 2"]
  expect tab.is_visible("Load Cup") and not tab.is_visible("Load Raku")
}

test "the search finds a member, and says when it finds nothing" {
  tab = open_cart()
  tab.type("Find a piece or a member", "bo")
  expect on_cart(tab) == ["Cup"]
  tab.type("Find a piece or a member", "zebra")
  expect tab.is_visible("Nothing on the cart matches that.")
}

test "filling the gaps loads the suggestions, and leaves the posts as they are" {
  tab = open_cart()
  posts = tab.texts(css(".gauge"))
  tab.click("Fill the gaps with 2 pieces")
  expect on_cart(tab) == ["Urn", "Raku"] and tab.texts(css(".gauge")) == posts
}

test "loading a piece that fits no gap raises the shelf above" {
  tab = open_cart()
  tab.click("Load Urn")
  tab.click("Shelf 3")
  expect tab.is_visible("left half, on 15 cm posts") and on_cart(tab) == ["Cup", "Tile", "Raku"]
}

test "a new temperature empties the kiln, and brings its own pieces to the front" {
  tab = open_cart()
  tab.type("Firing to", "Cone 06 · 998 °C")
  expect tab.is_visible("Loaded went back to the cart.")
  expect on_cart(tab) == ["Raku", "Loaded", "Urn", "Cup", "Tile"]
}

test "packing takes every piece for this firing, and emptying puts them back" {
  tab = open_cart()
  pack(tab)
  expect tab.is_visible("Packed 4 pieces.") and on_cart(tab) == ["Raku"]
  tab.click("Empty")
  expect on_cart(tab).size == 5 and tab.is_disabled("Empty")
}

test "a tray's corners keep it off the shelf that a platter of its size fits" {
  set_time_limit(120s)
  tab = open_empty_cart()
  tab.click("Add piece")
  tab.click(css(".forms label", text: "Tray or tile"))
  tab.type("Name", "Dish")
  tab.type("Owner", "Ann")
  tab.press("tab")
  for (field, size) in [("Width", 52), ("Depth", 30), ("Height", 3)] {
    tab.type("{field} (cm)", "{size}")
  }

  tab.click("Save")
  tab.click("Load Dish")
  expect tab.is_visible("No shelf has room for it. Try adding a shelf, or taking something out.")
  expect on_cart(tab) == ["Dish"]

  tab.click("Edit Dish")
  tab.click(css(".forms label", text: "Platter"))
  tab.click("Save")
  tab.click("Load Dish")
  expect on_cart(tab).is_empty() and tab.count(css(".cutaway .clay")) == 1
}
