import ./examples { day, mug, round_piece, small_kiln }

fn ids(load: Load) -> List<Int> { load.plan.pots.map(pot => pot.piece.id).sorted() }
fn shapes(load: Load) -> List<Shape> { load.plan.shelves.map(shelf => shelf.shape) }

test "a few mugs take one shelf, and a piece for another cone stays out" {
  load = pack(small_kiln(), :cone_6, [mug(1), mug(2), Piece { ..mug(3), cone: :cone_04 }])
  expect ids(load) == [1, 2] and load.plan.shelves.size == 1
  expect pack(small_kiln(), :cone_6, []).plan.shelves.is_empty()
}

test "half shelves are built up beside a vase that's too tall to go under anything" {
  load =
    pack(small_kiln(), :cone_6, [round_piece(0, 150, 540)] + List.filled_by(18, i => mug(i + 1)))
  expect load.plan.pots.size == 19
  expect shapes(load) == [:round, :left, :left]
}

test "when there's only room for three platters, the newest waits" {
  cart = List.filled_by(4, i => Piece { ..round_piece(i, 360, 40), arrived: day([5, 20, 1, 9][i]) })
  expect ids(pack(small_kiln(), :cone_6, cart)) == [0, 2, 3]
}

test "a piece that can never fit doesn't hold up the queue" {
  expect ids(pack(small_kiln(), :cone_6, [round_piece(1, 100, 900), mug(2)])) == [2]
}

test "a studio with only half shelves fills both sides" {
  kiln = Kiln { ..small_kiln(), round_shelves: 0, half_shelves: 2 }
  load = pack(kiln, :cone_6, [round_piece(1, 240, 500), round_piece(2, 240, 500)])
  expect ids(load) == [1, 2] and shapes(load) == [:left, :right]
}
