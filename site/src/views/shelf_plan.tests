import test_tabs { BrowserTab, css, role }
import ../helpers { attributes, center_of, named, open_studio, studio_with }
import ../rules/examples { mug, pot, round_piece }
import ../rules/piece { Piece }

with test_tabs

test "a suggestion is loaded just where it's drawn" {
  tab = open_studio(studio_with([], [named("Vase", round_piece(1, 100, 400))]))
  drawn = attributes(tab, ".suggestion .label", ["x", "y"])
  tab.click("Put Vase here")
  expect center_of(tab, "Vase") == drawn and tab.count(css(".suggestion")) == 0
}

test "the arrow keys move a piece, and stop at its neighbor" {
  tab = open_studio(studio_with([pot(named("Cup", mug(1)), 1, 60, 0), pot(mug(2), 1, 185, 0)], []))
  tab.press_in(role(:button, "Cup"), "right")
  expect center_of(tab, "Cup") == ["70", "0"]
  tab.press("right")
  tab.press("right")
  tab.press("shift+left")
  expect center_of(tab, "Cup") == ["74", "0"]
}

test "the bar gives a piece's clearance, and turns it, moves it and takes it out" {
  tray = Piece { ..named("Tray", round_piece(1, 200, 30)), form: :tray, depth: 80 }
  tab = open_studio(studio_with([pot(tray, 1, 0, 0)], []))
  tab.click(role(:button, "Tray"))
  expect tab.texts(css(".inspector small")) == ["Ann · 20 × 8 × 3 cm · 2 cm clear above"]
  tab.click("Turn")
  expect attributes(tab, ".pot .clay", ["width", "height"]) == ["80", "200"]
  tab.click("Move to another shelf")
  tab.click("Shelf 1, round")
  expect tab.texts(css(".shelf-heading h2")) == ["Shelf 1"] and tab.count(css(".pot")) == 1
  tab.click("Take out")
  expect tab.count(css(".pot")) == 0 and tab.is_visible("Load Tray")
}

test "a loaded piece that turns out to be too tall goes back to the cart" {
  tab = open_studio(studio_with([pot(named("Cup", mug(1)), 1, 100, 0)], []))
  tab.click(role(:button, "Cup"))
  tab.click("Edit Cup")
  tab.type("Height (cm)", "70")
  tab.click("Save")
  expect tab.is_visible("Cup went back to the cart.") and tab.count(css(".pot")) == 0
}

test "a kiln with no shelves says what to do" {
  tab = open_studio(studio_with([], [named("Cup", mug(1))]))
  for _ in 0..4 { tab.click("Remove shelf") }
  expect tab.is_visible("The kiln has no shelves in it. Add one, or have it packed for you.")
  tab.click("Load Cup")
  expect tab.is_visible("Add a shelf first.")
}

fn open_three_trays() -> BrowserTab {
  trays = List.filled_by(3, i => {
    tray = Piece { ..named("Tray {i + 1}", round_piece(i + 1, 60, 30)), form: :tray, depth: 40 }
    pot(tray, 1, 100, 100 * i - 100)
  })

  open_studio(studio_with(trays, []))
}

test "the keyboard can edit a piece that isn't the last on its shelf" {
  tab = open_three_trays()
  tab.press_in(role(:button, "Tray 2"), "enter")
  for _ in 0..3 { tab.press("tab") }
  expect tab.texts(css(".inspector strong")) == ["Tray 2"] and tab.is_focused("Edit Tray 2")
}

test "from any piece, the keyboard reaches every button that the bar has for it" {
  tab = open_three_trays()
  for name in ["Tray 1", "Tray 2", "Tray 3"] {
    for key in ["enter", "space"] {
      tab.press_in(role(:button, name), key)
      for number in 1..=tab.count(css(".inspector > button")) {
        tab.press("tab")
        expect tab.is_focused(css(".inspector > button:nth-of-type({number})"))
        expect tab.texts(css(".inspector strong")) == [name]
      }

      expect tab.is_focused("Take out")
    }
  }
}
