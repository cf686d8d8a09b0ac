import ./examples { day, mug, pot, round_piece, shelf, small_kiln, tower }
import ./plan { Plan }

fn places(pots: [Pot]) -> List<(Int, Int)> { pots.map(pot => (pot.piece.id, Int(pot.level))) }

test "when there's room for one plate, it's the one that has waited longest" {
  load = Load.checked(Plan { kiln: small_kiln(), cone: :cone_6, shelves: [shelf(1, :round, [25])] })
  cart = [1, 2, 3].map(id => Piece { ..round_piece(id, 300, 30), arrived: day([9, 4, 20][id - 1]) })
  expect places(suggest(load, cart)) == [(2, 0)]
}

test "a piece for another cone isn't suggested, however long it has waited" {
  cart = [Piece { ..mug(1), cone: :cone_06 }, Piece { ..mug(2), arrived: day(28) }]
  expect places(suggest(Load.checked(tower()), cart)) == [(2, 0)]
}

test "each piece gets the lowest gap that it fits, and one that fits none is passed over" {
  // The gaps are 100 on the first shelf, 145 on the top half, 150 under that, and 435 beside them.
  cart = [
    round_piece(1, 100, 426), round_piece(2, 100, 425), round_piece(3, 100, 140),
    round_piece(4, 100, 135), mug(5),
  ]
  expect places(suggest(Load.checked(tower()), cart)) == [(2, 1), (3, 2), (4, 3), (5, 0)]
}

test "nothing is suggested twice, or for a kiln with no shelves" {
  load = Load.checked(Plan { ..tower(), pots: [pot(mug(1), 0, 0, 0)] })
  expect places(suggest(load, [mug(1), mug(2), mug(2)])) == [(2, 0)]
  expect suggest(Load.empty(small_kiln(), :cone_6), [mug(1)]).is_empty()
}
