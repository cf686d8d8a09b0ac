// A busy studio before the holidays, with far more on the cart than one firing can take.
import json
import test_tabs { BrowserTab, css, role, wait }
import ./helpers { open_studio, pack, set_cost, set_minimum, studio_with }
import ./rules/examples { day, pot, round_piece, stock }
import ./rules/kiln { Kiln }
import ./rules/piece { Piece }
import ./rules/sample
import ./rules/shelving
import ./rules/studio { Studio }

with test_tabs

fn busy_studio() -> Studio {
  var busy = sample.studio(day(28))
  busy.clear()
  kiln = Kiln {
    ..busy.load.plan.kiln,
    round_shelves: 6,
    half_shelves: 8,
    posts: [25, 50, 75, 100, 125, 150, 200].map(height => stock(height, 12)),
  }

  busy.set_kiln(kiln)
  for i in 0..200 {
    piece = round_piece(0, 70 + i * 37 % 110, 30 + i * 53 % 130)
    busy.add(
      Piece { ..piece, name: "Pot {i}", owner: "Member {i % 30}", arrived: day(1 + i % 28) },
      1,
    )
  }

  busy
}

test "two hundred pieces are packed, and the members' shares still add up" {
  set_time_limit(300s)
  tab = open_studio(busy_studio())
  pack(tab)
  loaded = tab.count(css(".cutaway .clay"))
  expect loaded >= 40 and loaded + tab.count(css(".waiting")) == 200

  // Every row has to be on the paper, though a table on a screen only draws those in view.
  tab.click(role(:tab, "Guide"))
  tab.set_printing(true)
  amounts =
    tab.texts(css("td strong")).map(text => text.replace("$", "").replace(".", "").to_int() else 0)
  expect amounts.sum() == 4850 and tab.count(css(".step li strong")) == loaded
}

test "two hundred members share the largest cost with a minimum, on a phone and on paper" {
  set_time_limit(300s)
  pots = List.filled_by(200, i => {
    bead = Piece { ..round_piece(i - 200, 10, 1 + i), owner: "Member {i.zero_pad(3)}" }
    pot(bead, 0, i % 15 * 21 - 147, i / 15 * 21 - 147)
  })

  tab = open_studio(studio_with(pots, []))
  tab.resize(360, 740)
  set_cost(tab, "100000")
  set_minimum(tab, "400")
  tab.scroll_by(css("html"), 0.0, 20_000.0)
  wait(1s)
  expect tab.is_visible("Member 199")
  expect tab.bounding_box(css(".shares table")).width <= tab.bounding_box(css(".shares")).width

  tab.click(role(:tab, "Guide"))
  tab.set_printing(true)
  amounts = tab.texts(css("td strong"))
    .map(text => text.replace("$", "").replace(",", "").replace(".", "").to_int() else 0)
  expect amounts.size == 200 and amounts.sum() == 10_000_000 and amounts == amounts.sorted()
  expect amounts[0] == 40_000 and tab.count(css("td .badge")) == 100
}

// The example, with this many pieces out for glazing among 30 members.
fn example_with_out(count: Int) -> Studio {
  var example = sample.studio(day(28))
  for i in 0..count {
    piece = Piece { ..round_piece(0, 100, 90), stage: :out, arrived: day(1 + i % 28) }
    example.add(Piece { ..piece, name: "Pot {i}", owner: "Member {i % 30}" }, 1)
  }

  example
}

// Where the cart's list starts and ends, and where the button that packs is.
fn layout(tab: BrowserTab) -> List<F64> {
  cart = tab.bounding_box(css(".cart-lists"))
  [cart.y, cart.y + cart.height, tab.bounding_box("Pack it for me").y]
}

test "three hundred pieces out for glazing don't move the cart or the button that packs" {
  set_time_limit(120s)
  (width, height) = each((1280, 800), (800, 1000), (360, 740))
  tab = open_studio(example_with_out(0))
  tab.resize(width, height)
  with_none = layout(tab)
  tab.store(:local, "studio", json.encode(example_with_out(300)))
  expect tab.texts(css(".out")) == ["Out for glazing 300 pieces"] and layout(tab) == with_none

  // Even unfolded, the list scrolls in less than half of the window.
  tab.click(css(".out h3 button"))
  expect tab.count(css(".bisqued")) == 300 and tab.count(css(".out h4")) == 30
  expect tab.bounding_box(css(".out")).height < F64(height / 2)
  expect not tab.overflows_horizontally(css("html"))
}
