import test_tabs { BrowserTab, css, open_tab, role, wait }
import ../helpers { attributes, center_of, named, open_studio, studio_with }
import ../rules/examples { mug, pot, raw_mug, round_piece }
import ../rules/piece { Piece }
import ../rules/plan { Pot }

with test_tabs

// The second shelf is shown. Its left side is under a half shelf, and its right has the cup.
fn open_bench() -> BrowserTab {
  open_studio(
    studio_with(
      [pot(named("Cup", mug(1)), 1, 120, 0)],
      [named("Jar", round_piece(2, 100, 140)), Piece { ..named("Raku", mug(3)), cone: :cone_06 }],
    )
  )
}

fn pick_from_cart(tab: BrowserTab, name: Str) {
  tab.hover(css(".waiting strong", text: name))
  tab.pointer_down()
}

fn carry_to(tab: BrowserTab, x: F64, y: F64) { tab.point_at(css("#shelf-plan"), x, y) }

fn pick_from_shelf(tab: BrowserTab, x: F64, y: F64) {
  carry_to(tab, x, y)
  tab.pointer_down()
}

fn forecast(tab: BrowserTab) -> Text { tab.texts(css(".inspector")).join("") }

test "a drag foretells the new posts, and the drop brings them" {
  tab = open_bench()
  pick_from_cart(tab, "Jar")
  carry_to(tab, -100.0, 50.0)

  // Shelf 3 gives up its short posts, and shelf 4, which had to make do with taller ones, takes
  // them.
  expect forecast(tab)
    == "It fits on shelf 2. Shelf 3 goes on 15 cm posts. Shelf 4 goes on 5 cm posts."
  expect tab.texts(css(".gauge")).has("15 cm 3 of 4")
  tab.pointer_up()
  expect center_of(tab, "Jar") == ["-100", "50"]
  expect tab.texts(css(".gauge")).has("15 cm 3 of 4")
}

test "a piece that's picked up by its rim keeps that grip" {
  tab = open_bench()
  pick_from_shelf(tab, 150.0, 20.0)
  carry_to(tab, 130.0, -80.0)
  tab.pointer_up()
  expect center_of(tab, "Cup") == ["100", "-100"]
}

test "a drop on another piece, or of the wrong cone, is refused with the reason" {
  tab = open_bench()
  pick_from_cart(tab, "Jar")
  carry_to(tab, 120.0, 0.0)
  expect forecast(tab) == "It would be too close to Cup." and tab.is_visible(css(".refused"))
  tab.pointer_up()
  pick_from_cart(tab, "Raku")
  carry_to(tab, 0.0, 100.0)
  tab.pointer_up()
  expect tab.is_visible("That piece needs a different firing temperature.")
  expect tab.count(css(".pot")) == 1
}

test "a piece can be dropped on a shelf in the side view, and dragged back to the cart" {
  tab = open_bench()
  pick_from_shelf(tab, 120.0, 0.0)
  tab.point_at(css("#cutaway"), -100.0, -500.0)
  tab.pointer_up()
  expect tab.texts(css(".shelf-heading h2")) == ["Shelf 4"]
  tab.drag(role(:button, "Cup"), css("#cart"))
  expect tab.is_visible("Load Cup")
}

test "a click in the side view shows the shelf under it" {
  tab = open_bench()
  tab.point_at(css("#cutaway"), 100.0, -60.0)
  tab.pointer_down()
  tab.pointer_up()
  expect tab.texts(css(".shelf-heading h2")) == ["Shelf 1"]
}

test "Escape, a drop on nothing and an interrupted touch all leave the piece where it was" {
  tab = open_bench()
  pick_from_shelf(tab, 120.0, 0.0)
  carry_to(tab, 100.0, 100.0)
  tab.press("escape")
  tab.pointer_up()
  expect center_of(tab, "Cup") == ["120", "0"]
  tab.drag(role(:button, "Cup"), css("h1"))
  tab.finger_down(css("#shelf-plan"), 120.0, 0.0)
  tab.finger_move(css("#shelf-plan"), 100.0, 100.0)
  expect tab.is_visible(css(".landing"))
  tab.cancel_touch()
  expect center_of(tab, "Cup") == ["120", "0"] and not tab.is_visible(css(".landing"))
}

test "a finger moves a piece" {
  tab = open_bench()
  tab.finger_down(css("#shelf-plan"), 120.0, 0.0)
  tab.finger_move(css("#shelf-plan"), 100.0, 100.0)
  tab.finger_up()
  expect center_of(tab, "Cup") == ["100", "100"]
}

test "a piece that another tab deletes during the drag isn't loaded" {
  tab = open_bench()
  other = open_tab("/")
  pick_from_cart(tab, "Jar")
  carry_to(tab, -100.0, 50.0)
  other.click("Edit Jar")
  other.click("Delete")
  tab.pointer_up()
  expect tab.count(css(".pot")) == 1 and tab.count(css(".waiting")) == 1
}

test "a tray that's been turned stays turned while it's dragged" {
  tray = Piece { ..round_piece(1, 200, 30), form: :tray, depth: 80 }
  tab = open_studio(studio_with([Pot { ..pot(tray, 1, 100, 0), is_turned: true }], []))
  pick_from_shelf(tab, 100.0, 0.0)
  carry_to(tab, 80.0, 40.0)
  tab.pointer_up()
  expect attributes(tab, ".pot .clay", ["x", "y", "width", "height"]) == ["40", "-60", "80", "200"]
}

test "raw clay is refused by a glaze firing to its own cone, since it needs a bisque" {
  tab = open_studio(studio_with([], [named("A", raw_mug(1, :cone_6))]))
  tab.type("Firing to", "Cone 04 · 1063 °C")
  expect tab.texts(css(".waiting .badge")) == ["Cone 04 bisque"]
  expect tab.is_disabled("Pack it for me") and not tab.is_visible("Load A")
  pick_from_cart(tab, "A")
  carry_to(tab, 100.0, 0.0)
  expect forecast(tab) == "That piece needs a bisque."
  tab.pointer_up()
  expect tab.is_visible("That piece needs a bisque.") and tab.count(css(".pot")) == 0
}
