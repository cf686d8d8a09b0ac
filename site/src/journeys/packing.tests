// "Pack it for me", through the page. rules/packing.tests has the rest of packing.
import test_tabs { css, open_tab, role }
import ../helpers { add_pieces, open_empty_cart, open_studio, owed, pack, stored_studio }
import ../rules/examples { day, round_piece, stock }
import ../rules/kiln { Kiln }
import ../rules/piece { Piece }
import ../rules/sample
import ../rules/studio { Studio }

with test_tabs

test "with three posts of each height, half shelves are packed until nothing is suggested" {
  set_time_limit(120s)
  tab = open_tab("/")
  tab.click(role(:tab, "Studio"))
  for row in 1..=7 { tab.type("Number of posts in row {row}", "3") }
  tab.click("Save the kiln")
  tab.click(role(:tab, "Load"))
  if each(true, false) { tab.click("Empty") }

  expect tab.screen().contains("Fill the gaps")
  pack(tab)
  expect stored_studio(tab).load.plan.pots.size >= 17
  expect tab.count(css(".fits")) == 0 and not tab.screen().contains("Fill the gaps")
}

test "two big jars at the front of the queue don't keep forty mugs out" {
  set_time_limit(120s)
  tab = open_empty_cart()
  add_pieces(tab, "Jar", "Bo", 38, 30, 2)
  add_pieces(tab, "Mug", "Ann", 10, 9, 40)
  pack(tab)
  expect tab.is_visible("Packed 41 pieces, and left 1 on the cart.")
  tab.click(role(:tab, "Costs"))
  expect owed(tab) == ["Ann $22.01", "Bo $26.49"]
}

// README.md gives this as its example.
test "three pieces go on one half shelf, and their owners pay by space" {
  set_time_limit(120s)
  tab = open_empty_cart()
  add_pieces(tab, "", "Ann", 10, 9, 1)
  add_pieces(tab, "", "Bo", 20, 10, 1)
  add_pieces(tab, "", "Cy", 12, 40, 1)
  pack(tab)
  expect tab.is_visible("Packed 3 pieces.")
  tab.click(role(:tab, "Guide"))
  expect tab.texts(css(".gather li")) == ["1 half shelf", "3 posts of 2.5 cm"]
  tab.click(role(:tab, "Costs"))
  expect owed(tab) == ["Ann $4.09", "Bo $18.20", "Cy $26.21"]
}

test "packing uses only eight of twelve half shelves" {
  set_time_limit(120s)
  tab = open_empty_cart()
  tab.click(role(:tab, "Studio"))
  tab.type("Round shelves", "0")
  tab.type("Half shelves", "12")
  tab.type("Number of posts in row 1", "6")
  tab.type("Number of posts in row 4", "30")
  tab.click("Save the kiln")
  for _ in 0..2 { add_pieces(tab, "Mug", "Ann", 10, 9, 50) }
  pack(tab)
  expect tab.is_visible("Packed 54 pieces, and left 46 on the cart.")
  expect tab.texts(css(".gauge")).has("Half 8 of 12")
}

test "large pieces that fit keep their turn, though leaving one out would let more mugs in" {
  set_time_limit(120s)
  tab = open_empty_cart()
  add_pieces(tab, "Jar", "Bo", 30, 30, 3)
  add_pieces(tab, "Mug", "Ann", 10, 9, 40)
  pack(tab)
  plan = stored_studio(tab).load.plan
  expect plan.shelves.map(shelf => shelf.shape) == [:round, :round]
  expect ["Bo", "Ann"].map(owner => plan.pots.count(pot => pot.piece.owner == owner)) == [2, 16]
  tab.click(role(:tab, "Costs"))
  expect owed(tab) == ["Ann $10.21", "Bo $38.29"]
}

// A busy studio before the holidays, with far more on the cart than one firing can take.
fn busy_studio() -> Studio {
  var busy = sample.studio(day(28))
  busy.clear()
  kiln = Kiln {
    ..busy.load.plan.kiln,
    round_shelves: 6,
    half_shelves: 8,
    posts: [25, 50, 75, 100, 125, 150, 200].map(height => stock(height, 12)),
  }

  busy.set_kiln(kiln)
  for i in 0..200 {
    piece = round_piece(0, 70 + i * 37 % 110, 30 + i * 53 % 130)
    busy.add(
      Piece { ..piece, name: "Pot {i}", owner: "Member {i % 30}", arrived: day(1 + i % 28) },
      1,
    )
  }

  busy
}

test "two hundred pieces are packed, and the members' shares still add up" {
  set_time_limit(300s)
  tab = open_studio(busy_studio())
  pack(tab)
  loaded = tab.count(css(".cutaway .clay"))
  expect loaded >= 40 and loaded + tab.count(css(".waiting")) == 200

  // Every row has to be on the paper, though a table on a screen only draws those in view.
  tab.click(role(:tab, "Guide"))
  tab.set_printing(true)
  amounts =
    tab.texts(css("td strong")).map(text => text.replace("$", "").replace(".", "").to_int() else 0)
  expect amounts.sum() == 4850 and tab.count(css(".step li strong")) == loaded
}
