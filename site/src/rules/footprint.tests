fn at(x: Offset, y: Offset) -> Point { Point { x, y } }

test "two mugs clear each other at exactly the gap, and no closer" {
  mug = circle(at(0, 0), 45)
  expect mug.clears(circle(at(60, 80), 45), 10)
  expect not mug.clears(circle(at(60, 79), 45), 10)
}

test "a mug can tuck in by an oval's end, where a rectangle's corner would be" {
  mug = circle(at(125, 75), 30)
  expect mug.clears(around(at(0, 0), 200, 100, true), 10)
  expect not mug.clears(around(at(0, 0), 200, 100, false), 10)
}

test "two trays that cross don't clear each other, though no corner is inside the other" {
  expect not around(at(0, 0), 300, 40, false).clears(around(at(0, 0), 40, 300, false), 1)
}

test "a tray is on the shelf only if its corners are" {
  expect around(at(0, 0), 300, 400, false).is_within(250)
  expect not around(at(1, 0), 300, 400, false).is_within(250)
  expect not circle(at(0, 0), 251).is_within(250)
}
