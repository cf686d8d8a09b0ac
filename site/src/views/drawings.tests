import test_tabs { css }
import ../helpers { attributes, named, open_studio, studio_with }
import ../rules/examples { mug, pot, round_piece }
import ../rules/piece { Form, Piece }
import ../rules/plan { Pot }

with test_tabs

test "the shelf shows a turned tray at its size and place, and the posts of the half above" {
  tray = Piece { ..mug(1), form: :tray, width: 200, depth: 80 }
  tab = open_studio(studio_with([Pot { ..pot(tray, 1, 100, -30), is_turned: true }], []))
  expect attributes(tab, "#shelf-plan .clay", ["x", "y", "width", "height"])
    == ["60", "-130", "80", "200"]
  expect tab.count(css("#shelf-plan .post")) == 3
  expect tab.count(css(`#shelf-plan .post[cx="-220"][cy="0"]`)) == 1
}

test "the cutaway draws each shelf at its height, and each piece at its size" {
  tab = open_studio(
    studio_with([pot(mug(1), 0, 0, 0), pot(named("Vase", round_piece(2, 120, 400)), 1, 100, 0)], [])
  )

  // The legs are 25, 100, 50 and 50, and a shelf is 20 thick. The highest is drawn first.
  for place, surface in [305, 235, 165, 45] {
    style = tab.attribute(css(".level:nth-of-type({place + 1})"), "style") else ""
    expect style.contains("translateY(-{surface}px)")
  }

  expect attributes(tab, ".level.chosen .clay", ["transform"])
    == ["translate(40 -400) scale(1.2 4)"]
}

test "a vase shows beside the half shelves that it rises past, and a mug doesn't" {
  tab = open_studio(
    studio_with([pot(round_piece(1, 120, 400), 1, 100, 70), pot(mug(2), 1, 100, -70)], [])
  )
  expect tab.count(css(".passing")) == 0
  tab.click("Shelf 4")
  expect attributes(tab, ".passing", ["x", "y", "width"]) == ["40", "10", "120"]
}

test "the cutaway shows a turned tray end on, and the taller of two posts underneath" {
  tray = Piece { ..round_piece(1, 200, 30), form: :tray, depth: 80 }
  tab = open_studio(
    studio_with(
      [Pot { ..pot(tray, 1, 100, 0), is_turned: true }, pot(round_piece(2, 100, 230), 0, 0, 0)],
      [],
    )
  )
  expect attributes(tab, ".level.chosen .clay", ["transform"])
    == ["translate(60 -30) scale(0.8 0.3)"]
  expect tab.count(css(".level.chosen .post[y='20'][height='100']")) == 3
  expect tab.count(css(".level.chosen .post[y='120'][height='150']")) == 3
}

test "a half shelf is drawn on its own side, in both views" {
  tab = open_studio(studio_with([], []))
  tab.click("Add shelf")
  tab.click("Add a right half shelf")
  for (number, from) in [(4, -250), (5, 5)] {
    tab.click("Shelf {number}")
    expect attributes(tab, ".level.chosen .slab", ["x", "width"]) == ["{from}", "245"]
    (kiln, slab) =
      (tab.bounding_box(css("#shelf-plan")), tab.bounding_box(css("#shelf-plan .slab")))
    expect (slab.x + slab.width / 2.0 < kiln.x + kiln.width / 2.0) == (from < 0)
  }
}

test "a platter and a teapot are drawn with round ends, and a sculpture with its corners" {
  for (form, radius) in [(Form.platter, "40"), (:teapot, "40"), (:sculpture, "2")] {
    piece = Piece { ..mug(1), form, width: 200, depth: 80 }
    tab = open_studio(studio_with([pot(piece, 1, 0, 0)], []))
    expect attributes(tab, "#shelf-plan .clay", ["width", "height", "rx"]) == ["200", "80", radius]
    tab.close()
  }
}
