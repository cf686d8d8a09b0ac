import ./examples { small_kiln, stock }

test "every post is under the shelf that it holds up, and clear of the others" (
  kiln: Kiln,
  shape: Shape,
) {
  spots = kiln.post_spots(shape)
  expect spots.size == shape.corners
  for i, spot in spots {
    expect kiln.holds(shape, spot)
    expect spots[..i].all(other => other.clears(spot, 1))
  }
}

test "a piece rises past a half shelf only if it keeps the gap from its edge" {
  expect not small_kiln().covers(:left, circle(Point { x: 55, y: 0 }, 50))
  expect small_kiln().covers(:left, circle(Point { x: 54, y: 0 }, 50))
  expect not small_kiln().covers(:right, circle(Point { x: -55, y: 0 }, 50))
  expect small_kiln().covers(:right, circle(Point { x: -54, y: 0 }, 50))
}

test "two boxes of the same posts are counted together" {
  kiln = Kiln { ..small_kiln(), posts: [stock(50, 3), stock(100, 9), stock(50, 4)] }
  expect kiln.posts_owned(50) == 7 and kiln.posts_owned(75) == 0
}
