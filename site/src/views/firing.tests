import json
import test_tabs { css, open_tab, role }
import ../helpers {
  cone_and_cost, mark_fired, named, on_cart, open_studio, pack, set_cost, set_kind,
  spreadsheet_rows, stored_studio, studio_with,
}
import ../rules/examples { day, mug, pot, raw_mug }
import ../rules/piece { Cone, Piece }
import ../rules/sample

with test_tabs

const celsius = [
  586, 600, 626, 678, 715, 738, 772, 791, 807, 837, 861, 875, 903, 920, 942, 976, 998, 1031,
  1063, 1086, 1102, 1119, 1137, 1142, 1152, 1162, 1186, 1222, 1239, 1249, 1260, 1285,
]

const fahrenheit = [
  1087, 1112, 1159, 1252, 1319, 1360, 1422, 1456, 1485, 1539, 1582, 1607, 1657, 1688, 1728,
  1789, 1828, 1888, 1945, 1987, 2016, 2046, 2079, 2088, 2106, 2124, 2167, 2232, 2262, 2280,
  2300, 2345,
]

test "both lists have every cone from 022 to 10, coolest first, with its temperature" {
  (units, degrees, scale) =
    each(("Centimeters and °C", celsius, "°C"), ("Inches and °F", fahrenheit, "°F"))
  numbers = List.filled_by(22, i => "0{22 - i}") + List.filled_by(10, i => "{i + 1}")
  expected = List.filled_by(32, i => "Cone {numbers[i]} · {degrees[i]} {scale}")

  tab = open_tab("/")
  tab.click(role(:tab, "Studio"))
  tab.type("Units", units)
  tab.click(role(:tab, "Load"))
  expect tab.texts(css(".firing option[value^=cone]")) == expected
  tab.click("Add piece")
  expect tab.texts(css(".piece-form option[value^=cone]")) == expected
}

test "a firing to cone 7 or 01 takes only that cone's mug, and 01 isn't 1" {
  var start = sample.studio(day(28))
  start.clear()
  for cone in [Cone.cone_6, :cone_7, :cone_01, :cone_1] {
    start.add(named("Mug {cone.number}", Piece { ..mug(0), cone }), 1)
  }

  tab = open_studio(start)
  for (choice, name) in [("Cone 7 · 1239 °C", "Mug 7"), ("Cone 01 · 1119 °C", "Mug 01")] {
    tab.type("Firing to", choice)
    expect tab.texts(css(".suggestion .label")) == [name]
    pack(tab)
    expect tab.count(css(".cutaway .clay")) == 1 and tab.count(css(".suggestion")) == 0
    waiting = on_cart(tab)
    expect waiting.size == 3 and not waiting.has(name)
  }

  mark_fired(tab)
  expect spreadsheet_rows(tab)[1..] == ["2027-03-01,Cone 01,Ann,1,48.50,USD,Glaze"]
}

test "each kind remembers its own cone and cost, and the bisque starts with the studio's cost" {
  set_time_limit(120s)
  tab = open_studio(studio_with([pot(named("Cup", mug(1)), 0, 0, 0)], []))
  set_cost(tab, "55")
  set_kind(tab, "Bisque")
  expect tab.is_visible("Cup went back to the cart.") and tab.count(css(".cutaway .clay")) == 0
  expect cone_and_cost(tab) == "cone_04 40.00"

  set_cost(tab, "30")
  tab.click(role(:tab, "Load"))
  tab.type("Firing to", "Cone 06 · 998 °C")
  set_kind(tab, "Glaze")
  expect cone_and_cost(tab) == "cone_6 55.00"
  tab.reload()
  set_kind(tab, "Bisque")
  expect cone_and_cost(tab) == "cone_06 30.00"
}

test "a cone or a cost goes to the kind that's shown, though another tab has just chosen a bisque" {
  var theirs = studio_with([], [raw_mug(1, none)])
  theirs.set_kind(:bisque)
  theirs.pack(day(9))
  (screen, field, typed, glaze) = each(
    ("Load", "Firing to", "Cone 10 · 1285 °C", (Cone.cone_10, 4000)),
    ("Costs", "Cost of the firing", "55", (Cone.cone_6, 5500)),
  )

  tab = open_studio(studio_with([], [raw_mug(1, none)]))
  tab.click(role(:tab, screen))
  tab.store(:local, "studio", json.encode(theirs), is_heard: false)
  tab.type(field, typed)
  tab.press("tab")
  kept = stored_studio(tab)
  expect kept.load == theirs.load and kept.cost == 4000
  expect (kept.cone_of(:glaze), Int(kept.cost_of(:glaze))) == glaze
}

test "the guide, the bill and the question before firing name the kind" {
  (label, noun, heading) = each(
    ("Bisque", "bisque", "Cone 04 bisque, 1063 °C · 1 piece · Mar 1, 2027"),
    ("Glaze", "glaze firing", "Cone 6 glaze firing, 1222 °C · 1 piece · Mar 1, 2027"),
  )

  tab = open_studio(studio_with([], [raw_mug(1, none), mug(2)]))
  set_kind(tab, label)
  tab.click("Fill the gaps with 1 piece")
  tab.click(role(:tab, "Guide"))
  expect tab.texts(css("hgroup p")) == [heading]
  expect tab.is_visible("Each member's share of this {noun}")
  tab.click(role(:tab, "Costs"))
  expect tab.is_visible("Who pays what for this {noun}")
  tab.click("Mark as fired")
  expect tab.is_visible("Mark this {noun} as fired?")
}
