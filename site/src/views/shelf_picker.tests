import test_tabs { BrowserTab, css }
import ../helpers { named, open_studio, studio_with }
import ../rules/examples { mug, pot, round_piece }

with test_tabs

fn heading(tab: BrowserTab) -> Text { tab.texts(css(".shelf-heading :is(h2, p)")).join(": ") }

fn add_shelf(tab: BrowserTab, shape: Str) {
  tab.click("Add shelf")
  tab.click("Add a {shape} shelf")
}

test "each shelf says what it stands on, and the stock adds those up" {
  tab = open_studio(studio_with([pot(round_piece(1, 100, 230), 0, 0, 0)], []))
  expect heading(tab) == "Shelf 2: round, on 15 + 10 cm posts"
  tab.click("Shelf 4")
  expect heading(tab) == "Shelf 4: left half, on 5 cm posts"
  expect tab.texts(css(".gauge")) == [
    "Round 2 of 3", "Half 2 of 3", "2.5 cm 4 of 4", "5 cm 6 of 8", "10 cm 4 of 8", "15 cm 4 of 4",
  ]
}

test "a new shelf is shown, and the last spare can't be added twice" {
  tab = open_studio(studio_with([], []))
  add_shelf(tab, "right half")
  expect heading(tab).starts_with("Shelf 5: right half")
  tab.click("Add shelf")
  expect tab.is_disabled("Add a left half shelf") and tab.is_enabled("Add a round shelf")
}

test "a shelf that would come down on the vase is refused" {
  tab = open_studio(studio_with([pot(round_piece(1, 100, 475), 1, 100, 0)], []))
  add_shelf(tab, "right half")
  expect tab.is_visible("The stack would be too tall for the lid.")
  expect tab.count(css(".level")) == 4
}

test "removing a shelf says which pieces came out, and is kept after a reload" {
  tab = open_studio(studio_with([pot(named("Cup", mug(1)), 1, 100, 0)], []))
  tab.click("Remove shelf")
  expect tab.is_visible("Cup went back to the cart.")
  tab.reload()
  expect tab.count(css(".level")) == 3
}

test "shelves are reordered with their pieces, but a half can't go under a round one" {
  tab = open_studio(studio_with([pot(mug(1), 0, -100, 0)], []))
  tab.press_in(css(".shelf-picker li:nth-child(1) button:not([aria-label^=Shelf])"), "space")
  tab.press("right")
  tab.press("space")
  tab.click("Shelf 2")
  expect tab.count(css("#shelf-plan .pot")) == 1

  tab.press_in(css(".shelf-picker li:nth-child(3) button:not([aria-label^=Shelf])"), "space")
  tab.press("left")
  tab.press("space")
  expect tab.is_visible("Round shelves have to go under the half shelves.")
}
