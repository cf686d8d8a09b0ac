import ./examples { day, mug }

test "the cones are listed from coolest to hottest, and the two scales agree" {
  expect Cone.all.map(cone => cone.celsius) == Cone.all.map(cone => cone.celsius).sorted()
  expect Cone.all.all(cone => (cone.celsius * 9 / 5 + 32 - cone.fahrenheit).abs() <= 1)
}

test "a piece that's dated in the future hasn't waited at all" {
  piece = Piece { ..mug(1), arrived: day(10) }
  expect piece.days_waited(day(24)) == 14
  expect piece.days_waited(day(3)) == 0
}

test "the longest wait comes first, and a tie goes to the piece that was entered first" {
  cart = [mug(3), Piece { ..mug(1), arrived: day(20) }, mug(2)]
  expect longest_waiting_first(cart).map(piece => piece.id) == [2, 3, 1]
}
