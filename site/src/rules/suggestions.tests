import ./examples { day, mug, pot, round_piece, shelf, small_kiln, total_height, tower }
import ./faults
import ./loading
import ./piece { Form }
import ./plan { Plan }
import ./posts

fn places(pots: [Pot]) -> List<(Int, Int)> { pots.map(pot => (pot.piece.id, Int(pot.level))) }

test "when there's room for one plate, it's the one that has waited longest" {
  load = Load.checked(Plan { kiln: small_kiln(), cone: :cone_6, shelves: [shelf(1, :round, [25])] })
  cart = [1, 2, 3].map(id => Piece { ..round_piece(id, 300, 30), arrived: day([9, 4, 20][id - 1]) })
  expect places(suggest(load, cart)) == [(2, 0)]
}

test "a piece for another cone isn't suggested, however long it has waited" {
  cart = [Piece { ..mug(1), cone: :cone_06 }, Piece { ..mug(2), arrived: day(28) }]
  expect places(suggest(Load.checked(tower()), cart)) == [(2, 0)]
}

test "each piece gets the lowest gap that it fits, and one that fits none is passed over" {
  // The gaps are 100 on the first shelf, 145 on the top half, 150 under that, and 435 beside them.
  cart = [
    round_piece(1, 100, 426), round_piece(2, 100, 425), round_piece(3, 100, 140),
    round_piece(4, 100, 135), mug(5),
  ]
  expect places(suggest(Load.checked(tower()), cart)) == [(2, 1), (3, 2), (4, 3), (5, 0)]
}

test "nothing is suggested twice, or for a kiln with no shelves" {
  load = Load.checked(Plan { ..tower(), pots: [pot(mug(1), 0, 0, 0)] })
  expect places(suggest(load, [mug(1), mug(2), mug(2)])) == [(2, 0)]
  expect suggest(Load.empty(small_kiln(), :glaze, :cone_6), [mug(1)]).is_empty()
}

data Waiting {
  form: Form,
  width: Int where 60 <= it <= 300,
  depth: Int where 60 <= it <= 300,
  height: Int where 20 <= it <= 200,
  since: Int where 1 <= it <= 4,
}

fn cart_of(waiting: [Waiting]) -> List<Piece> {
  List.filled_by(waiting.size, id => Piece {
    ..round_piece(id, waiting[id].width, waiting[id].height),
    form: waiting[id].form,
    depth: waiting[id].depth,
    arrived: day(waiting[id].since),
  })
}

fn fits_on_grid(plan: Plan, piece: Piece, others: [Pot]) -> Bool {
  for level in 0..plan.shelves.size {
    for x in -240..=240 by 20 {
      for y in -240..=240 by 20 {
        for is_turned in [false, true] {
          tried = Pot { ..pot(piece, level, x, y), is_turned }
          if faults.in_pot(plan, tried, others) is none { return true }
        }
      }
    }
  }

  false
}

test "a piece is passed over only if those that have waited longer leave it no gap" (
  waiting: [Waiting; 12],
) {
  set_time_limit(120s)
  cart = cart_of(waiting)
  suggested = suggest(Load.checked(tower()), cart.reversed())
  for piece in cart {
    if suggested.any(pot => pot.piece.id == piece.id) { continue }
    ahead = suggested.filter(pot => (pot.piece.arrived, pot.piece.id) < (piece.arrived, piece.id))
    expect not fits_on_grid(tower(), piece, ahead)
  }
}

test "suggestions can be taken in any order, and add nothing to the posts" (waiting: [Waiting; 8]) {
  start = posts.restack(Plan { ..tower(), pots: [pot(mug(99), 0, 0, 0)] })
  var load = copy start
  for taken in suggest(start, cart_of(waiting)).reversed() {
    load = loading.place(load, taken)
    expect total_height(load.plan) == total_height(start.plan)
  }
}
