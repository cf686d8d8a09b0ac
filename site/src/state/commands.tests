import json
import test_tabs { css, open_tab, role }
import ../helpers { center_of, named, on_cart, open_studio, studio_with }
import ../rules/examples { mug, pot, round_piece }

with test_tabs

test "Undo brings back a shelf with its pieces, and Redo takes it away again" {
  tab = open_studio(studio_with([pot(named("Cup", mug(1)), 1, 100, 0)], []))
  expect tab.is_disabled("Undo")
  tab.click("Remove shelf")
  tab.click("Undo")
  expect center_of(tab, "Cup") == ["100", "0"] and tab.is_disabled("Undo")
  tab.press("ctrl+shift+z")
  expect tab.count(css(".level")) == 3 and tab.is_disabled("Redo")
}

test "the last hundred changes can be undone, and no more" {
  set_time_limit(120s)
  tab = open_studio(studio_with([pot(named("Cup", mug(1)), 1, 60, 0)], []))
  for _ in 0..101 { tab.press_in(role(:button, "Cup"), "shift+right") }
  for _ in 0..100 { tab.click("Undo") }
  expect center_of(tab, "Cup") == ["61", "0"] and tab.is_disabled("Undo")
}

test "a refused change isn't a step to undo" {
  tab = open_studio(studio_with([], [named("Giant", round_piece(1, 100, 900))]))
  tab.click("Load Giant")
  expect tab.is_visible("The stack would be too tall for the lid.") and tab.is_disabled("Undo")
}

test "two tabs both keep their changes, and neither can undo past the other's" {
  first = open_studio(studio_with([], [named("Cup", mug(1)), named("Jar", mug(2))]))
  second = open_tab("/")
  first.click("Load Cup")
  second.click("Load Jar")
  expect first.count(css(".cutaway .clay")) == 2 and second.count(css(".cutaway .clay")) == 2
  expect first.is_disabled("Undo") and second.is_enabled("Undo")
}

test "a piece that another tab has only just changed isn't loaded as it used to be" {
  newest = studio_with([], each([], [named("Cup", round_piece(1, 100, 140))]))
  tab = open_studio(studio_with([], [named("Cup", mug(1))]))
  tab.store(:local, "studio", json.encode(newest), is_heard: false)
  tab.click("Load Cup")
  expect tab.is_visible("That piece was changed in another tab, so look it over again.")
  tab.reload()
  expect tab.count(css(".notice[role=alert]")) == 0
  expect tab.stored(:local, "studio") == json.encode(newest)
}

test "the keys climb the shelves and take a piece out, but not while typing" {
  tab = open_studio(studio_with([pot(named("Cup", mug(1)), 3, -100, 0)], []))
  for _ in 0..3 { tab.press("]") }
  tab.click(role(:button, "Cup"))
  tab.press_in("Find a piece or a member", "delete")
  expect tab.count(css(".pot")) == 1
  tab.press_in(role(:button, "Cup"), "delete")
  expect tab.count(css(".pot")) == 0
  tab.press("?")
  expect tab.is_visible("Take the chosen piece out")
}

test "[ goes down a shelf at a time, and stops at the lowest" {
  tab = open_tab("/")
  expect tab.texts(css(".shelf-heading h2")) == ["Shelf 3"]
  for shown in ["Shelf 2", "Shelf 1", "Shelf 1"] {
    tab.press("[")
    expect tab.texts(css(".shelf-heading h2")) == [shown]
  }
}

test "n opens the form for a new piece on Load, and does nothing on Costs" {
  screen = each("Load", "Costs")
  tab = open_tab("/")
  tab.click(role(:tab, screen))
  tab.press("n")
  expect tab.is_visible(css(".piece-form h2", text: "Add a piece")) == (screen == "Load")
}

test "Undo doesn't erase a piece that another tab added while this one wasn't listening" {
  tab = open_studio(studio_with([], [named("Cup", mug(1))]))
  tab.click("Load Cup")
  newest = json.encode(studio_with([], [named("Cup", mug(1)), named("Jar", mug(2))]))
  tab.store(:local, "studio", newest, is_heard: false)
  tab.click("Undo")
  expect on_cart(tab) == ["Cup", "Jar"]
  expect tab.stored(:local, "studio") == newest
  expect tab.is_disabled("Undo") and tab.is_disabled("Redo")
}
