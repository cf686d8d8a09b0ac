import ./examples { mug, pot, round_piece, shelf, small_kiln, stock, tower }
import ./faults { Fault }
import ./piece { Form, Piece }

fn fault_with(pots: List<Pot>) -> Fault? { faults.in_plan(Plan { ..tower(), pots }) }

test "a piece may be as tall as the posts above it, less the headroom" {
  expect fault_with([pot(round_piece(1, 100, 90), 0, 0, 0)]) is none
  expect fault_with([pot(round_piece(1, 100, 91), 0, 0, 0)]) == :under_low_shelf
}

test "a vase rises past the half shelves beside it, as far as the lid" {
  expect fault_with([pot(round_piece(1, 100, 425), 1, 55, 0)]) is none
  expect fault_with([pot(round_piece(1, 100, 426), 1, 55, 0)]) == :above_lid
  expect fault_with([pot(round_piece(1, 100, 425), 1, 54, 0)]) == :under_low_shelf
}

test "a piece keeps the gap from its neighbors and the posts, and stays on its shelf" {
  expect fault_with([pot(mug(1), 0, 0, 0), pot(mug(2), 0, 110, 0)]) is none
  expect fault_with([pot(mug(1), 0, 0, 0), pot(mug(2), 0, 109, 0)]) == :touches("Piece 1")
  expect fault_with([pot(mug(1), 0, 142, 0)]) is none
  expect fault_with([pot(mug(1), 0, 143, 0)]) == :on_post
  expect fault_with([pot(mug(1), 3, -200, 0)]) is none
  expect fault_with([pot(mug(1), 3, -201, 0)]) == :off_shelf
  expect fault_with([pot(mug(1), 3, -54, 0)]) == :off_shelf
  expect fault_with([pot(mug(1), 4, -100, 0)]) == :off_shelf
}

test "a piece for another cone is refused, and so is one that's already in" {
  expect fault_with([pot(Piece { ..mug(1), cone: :cone_06 }, 0, 0, 0)]) == :wrong_cone
  expect fault_with([pot(mug(1), 0, 0, 0), pot(mug(1), 1, 100, 0)]) == :loaded_twice
}

test "a stack is refused if the studio is one shelf or one post short" {
  expect Load.checked(Plan {
    ..tower(),
    kiln: Kiln { ..small_kiln(), round_shelves: 1 },
  }) fails :too_few_rounds

  expect Load.checked(Plan {
    ..tower(),
    kiln: Kiln { ..small_kiln(), half_shelves: 1 },
  }) fails :too_few_halves

  var plan = tower()
  plan.kiln.posts = [stock(25, 4), stock(100, 7), stock(150, 3)]
  expect faults.in_plan(plan) is none
  plan.kiln.posts[1].count = 6
  expect faults.in_plan(plan) == :too_few_posts
}

test "a round shelf can't go above a half" {
  var plan = tower()
  plan.shelves.push(shelf(5, :round, [50]))
  expect faults.in_plan(plan) == :out_of_order
}

test "a saved plan that isn't safe can't be read" {
  expect Load.from_stand_in(tower()) is not none
  expect Load.from_stand_in(Plan { ..tower(), pots: [pot(mug(1), 0, 220, 0)] }) is none
}

test "a mug tucks in by the end of a teapot or a platter, but not by a sculpture's corner" {
  faults_beside = [Form.teapot, :platter, :tray, :sculpture].map(form => {
    fault_with([pot(Piece { ..mug(1), form, width: 200 }, 0, -50, -50), pot(mug(2), 0, 80, 30)])
  })

  expect faults_beside == [none, none, :touches("Piece 1"), :touches("Piece 1")]
}
