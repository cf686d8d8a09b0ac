import test_tabs { css, open_tab, role, wait }
import ../helpers { named, open_studio }
import ../rules/examples { day, mug }
import ../rules/piece { Cone, Piece }
import ../rules/sample

with test_tabs

const celsius = [
  586, 600, 626, 678, 715, 738, 772, 791, 807, 837, 861, 875, 903, 920, 942, 976, 998, 1031,
  1063, 1086, 1102, 1119, 1137, 1142, 1152, 1162, 1186, 1222, 1239, 1249, 1260, 1285,
]

const fahrenheit = [
  1087, 1112, 1159, 1252, 1319, 1360, 1422, 1456, 1485, 1539, 1582, 1607, 1657, 1688, 1728,
  1789, 1828, 1888, 1945, 1987, 2016, 2046, 2079, 2088, 2106, 2124, 2167, 2232, 2262, 2280,
  2300, 2345,
]

test "both lists have every cone from 022 to 10, coolest first, with its temperature" {
  (units, degrees, scale) =
    each(("Centimeters and °C", celsius, "°C"), ("Inches and °F", fahrenheit, "°F"))
  numbers = List.filled_by(22, i => "0{22 - i}") + List.filled_by(10, i => "{i + 1}")
  expected = List.filled_by(32, i => "Cone {numbers[i]} · {degrees[i]} {scale}")

  tab = open_tab("/")
  tab.click(role(:tab, "Studio"))
  tab.type("Units", units)
  tab.click(role(:tab, "Load"))
  expect tab.texts(css(".firing option")) == expected
  tab.click("Add piece")
  expect tab.texts(css(".piece-form select option")) == expected
}

test "a firing to cone 7 or 01 takes only that cone's mug, and 01 isn't 1" {
  var start = sample.studio(day(28))
  start.clear()
  for cone in [Cone.cone_6, :cone_7, :cone_01, :cone_1] {
    start.add(named("Mug {cone.number}", Piece { ..mug(0), cone }), 1)
  }

  tab = open_studio(start)
  for (choice, name) in [("Cone 7 · 1239 °C", "Mug 7"), ("Cone 01 · 1119 °C", "Mug 01")] {
    tab.type("Firing to", choice)
    expect tab.texts(css(".suggestion .label")) == [name]
    tab.click("Pack it for me")
    wait(1s)
    expect tab.count(css(".cutaway .clay")) == 1 and tab.count(css(".suggestion")) == 0
    waiting = tab.texts(css(".waiting strong"))
    expect waiting.size == 3 and not waiting.has(name)
  }

  tab.click(role(:tab, "Costs"))
  tab.click("Mark as fired")
  tab.click("It's fired")
  tab.click("Download as a spreadsheet")
  expect tab.downloads()[0].text().replace("\"", "").lines()[1..]
    == ["2027-03-01,Cone 01,Ann,1,48.50,USD"]
}
