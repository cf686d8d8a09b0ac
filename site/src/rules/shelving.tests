import ./examples { day, mug, pot, round_piece, shapes, shelf, small_kiln, stock, tower }
import ./faults
import ./footprint { Point }
import ./piece { Piece }

fn one_shelf(pots: List<Pot>) -> Load {
  Load.checked(Plan { kiln: small_kiln(), cone: :cone_6, shelves: [shelf(1, :round, [25])], pots })
}

test "a round shelf goes in under the halves, and their pieces stay on them" {
  load = add_shelf(Load.checked(Plan { ..tower(), pots: [pot(mug(1), 3, -100, 0)] }), :round)
  expect shapes(load) == [:round, :round, :round, :left, :left]
  expect load.plan.pots == [pot(mug(1), 4, -100, 0)]
}

test "there's no adding a shelf that the studio doesn't own" {
  load = add_shelf(add_shelf(Load.checked(tower()), :round), :right)
  expect add_shelf(load, :round) fails :too_few_rounds
  expect add_shelf(load, :left) fails :too_few_halves
}

test "a new shelf's posts nudge a mug aside, and put out a plate that has nowhere to go" {
  expect add_shelf(one_shelf([pot(mug(1), 0, 180, 0)]), :round).plan.pot(1)?.at
    == Point { x: 142, y: 0 }
  expect add_shelf(one_shelf([pot(round_piece(1, 480, 30), 0, 0, 0)]), :round).plan.pots.is_empty()
}

test "only a half shelf on the other side can go in beside the vase" {
  load = one_shelf([pot(round_piece(1, 100, 540), 0, 100, 0)])
  expect add_shelf(load, :round) fails :above_lid
  expect add_shelf(load, :right) fails :above_lid
  expect shapes(add_shelf(load, :left)) == [:round, :left]
}

test "removing a shelf puts out its own pieces, and brings the rest down" {
  load = Load.checked(Plan { ..tower(), pots: [pot(mug(1), 2, -100, 0), pot(mug(2), 3, -100, 0)] })
  expect remove_shelf(load, 3).plan.pots == [pot(mug(2), 2, -100, 0)]
}

test "when the tall posts are gone, so is the piece that needed them" {
  load = loading.place(
    Load.checked(Plan { ..tower(), pots: [pot(mug(1), 0, 0, 0)] }),
    pot(round_piece(2, 100, 200), 0, 110, 0),
  )
  poorer = with_kiln(load, Kiln { ..small_kiln(), posts: [stock(50, 18)] })
  expect poorer.plan.pots == [pot(mug(1), 0, 0, 0)] and poorer.plan.shelves.size == 4
}

test "any kiln at all can take the place of this one" (kiln: Kiln) {
  load = Load.checked(Plan { ..tower(), pots: [pot(mug(1), 0, 0, 0), pot(mug(2), 3, -100, 0)] })
  expect faults.in_plan(with_kiln(load, kiln).plan) is none
}

test "saving the same kiln, or swapping two shelves, moves no piece that needn't move" {
  pots = [pot(mug(1), 0, 142, 0), pot(mug(2), 2, -100, 31), pot(round_piece(3, 100, 40), 3, -55, 0)]
  load = Load.checked(Plan { ..tower(), pots })
  expect with_kiln(load, small_kiln()).plan.pots == pots

  var swapped = copy load.plan.shelves
  swapped.swap(2, 3)
  expect with_shelves(load, swapped).plan.pots
    == [pots[0], Pot { ..pots[1], level: 3 }, Pot { ..pots[2], level: 2 }]
}

test "when a smaller kiln has room for one of two pieces, it keeps the one that has waited longer" {
  (newer, older) = (Piece { ..round_piece(1, 100, 200), arrived: day(9) }, round_piece(2, 100, 200))
  load = loading.place(add_shelf(one_shelf([pot(newer, 0, 0, 0)]), :round), pot(older, 1, 0, 0))
  expect with_kiln(load, Kiln { ..small_kiln(), height: 400 }).plan.pots == [pot(older, 1, 0, 0)]
}
