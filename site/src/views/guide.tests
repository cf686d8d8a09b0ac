import test_tabs { BrowserTab, css, role }
import ../helpers { attributes, named, open_studio, studio_with }
import ../rules/examples { mug, pot, round_piece }

with test_tabs

fn open_guide() -> BrowserTab {
  pots = [
    pot(named("Front", mug(1)), 0, 0, 110),
    pot(named("Back", round_piece(2, 120, 230)), 0, 20, -110),
    pot(named("Top", mug(3)), 3, -100, 0),
  ]
  tab = open_studio(studio_with(pots, [named("Waiting", mug(4))]))
  tab.click(role(:tab, "Guide"))
  tab
}

test "the guide says what to gather, and what each shelf stands on" {
  tab = open_guide()
  expect tab.texts(css("hgroup p")) == ["Cone 6 glaze firing, 1222 °C · 3 pieces · Mar 1, 2027"]
  expect tab.texts(css(".gather li")) == [
    "2 round shelves", "2 half shelves", "4 posts of 2.5 cm", "6 posts of 5 cm", "4 posts of 10 cm",
    "4 posts of 15 cm",
  ]
  expect tab.texts(css(".setting")) == [
    "Set it on 4 posts of 2.5 cm, which stand on the kiln's floor.",
    "Set it on 4 stacks of 15 + 10 cm, which stand on shelf 1.",
    "Set it on 3 posts of 5 cm, which stand on shelf 2.",
    "Set it on 3 posts of 5 cm, which stand on shelf 3.",
  ]
}

test "each shelf's list matches the numbers in its drawing, and leaves out what's only suggested" {
  tab = open_guide()
  expect tab.texts(css(".step[aria-label='Shelf 1'] li"))
    == ["Back Ann · 12 × 23 cm", "Front Ann · 10 × 9 cm"]
  expect tab.texts(css(".step[aria-label='Shelf 1'] text[x='20'][y='-110']")) == ["1"]
  expect tab.texts(css(".step[aria-label='Shelf 1'] text[x='0'][y='110']")) == ["2"]
  expect tab.texts(css(".step li strong")) == ["Back", "Front", "Top"]
}

test "on paper there's the guide and the shares, and none of the controls" {
  tab = open_guide()
  expect tab.is_visible("Print") and tab.is_visible("Undo")
  tab.set_printing(true)
  expect not tab.is_visible("Print") and not tab.is_visible("Undo")
  expect tab.is_visible("Total $40.00") and tab.is_visible("Shelf 4, left half")
}

test "an empty kiln has nothing to print" {
  tab = open_studio(studio_with([], []))
  tab.click(role(:tab, "Guide"))
  expect tab.is_disabled("Print")
}

test "printing from the loading screen prints the guide" {
  tab = open_studio(studio_with([pot(mug(1), 0, 0, 0)], []))
  tab.set_printing(true)
  expect tab.is_visible("Loading guide")
}

test "a right half stands on the round shelf, and not on the left half before it" {
  tab = open_studio(studio_with([pot(mug(1), 0, 0, 0)], []))
  tab.click("Add shelf")
  tab.click("Add a right half shelf")
  tab.click(role(:tab, "Guide"))
  expect tab.texts(css(".setting"))[4].ends_with("which stand on shelf 2.")
  expect tab.texts(css(".gather li"))[..2] == ["2 round shelves", "3 half shelves"]
}
