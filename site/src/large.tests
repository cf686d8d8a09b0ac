// A busy studio before the holidays, with far more on the cart than one firing can take.
import test_tabs { css, role, wait }
import ./helpers { open_studio }
import ./rules/examples { day, round_piece, stock }
import ./rules/kiln { Kiln }
import ./rules/piece { Piece }
import ./rules/sample
import ./rules/shelving
import ./rules/studio { Studio }

with test_tabs

fn busy_studio() -> Studio {
  var busy = sample.studio(day(28))
  busy.clear()
  kiln = Kiln {
    ..busy.load.plan.kiln,
    round_shelves: 6,
    half_shelves: 8,
    posts: [25, 50, 75, 100, 125, 150, 200].map(height => stock(height, 12)),
  }

  busy.set_kiln(kiln)
  for i in 0..200 {
    piece = round_piece(0, 70 + i * 37 % 110, 30 + i * 53 % 130)
    busy.add(
      Piece { ..piece, name: "Pot {i}", owner: "Member {i % 30}", arrived: day(1 + i % 28) },
      1,
    )
  }

  busy
}

test "two hundred pieces are packed, and the members' shares still add up" {
  set_time_limit(300s)
  tab = open_studio(busy_studio())
  tab.click("Pack it for me")
  wait(1s)
  loaded = tab.count(css(".cutaway .clay"))
  expect loaded >= 40 and loaded + tab.count(css(".waiting")) == 200

  // Every row has to be on the paper, though a table on a screen only draws those in view.
  tab.click(role(:tab, "Guide"))
  tab.set_printing(true)
  amounts =
    tab.texts(css("td strong")).map(text => text.replace("$", "").replace(".", "").to_int() else 0)
  expect amounts.sum() == 4850 and tab.count(css(".step li strong")) == loaded
}
