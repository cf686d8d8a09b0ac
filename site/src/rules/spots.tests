import ./examples { mug, pot, round_piece, tower }
import ./faults
import ./piece { Form, Piece }

test "a pot that's dropped on another slides off it, by just enough" {
  plan = Plan { ..tower(), pots: [pot(mug(1), 0, 0, 0)] }
  dropped = pot(mug(2), 0, 90, 0)
  expect on_shelf(plan, dropped).nearest(dropped)?.at == Point { x: 110, y: 0 }
}

test "a pot on a free spot stays there, even between the rows" {
  dropped = pot(mug(2), 0, 31, 17)
  expect on_shelf(tower(), dropped).nearest(dropped) == dropped
}

test "a plate that only just fits between the posts is centered" {
  plate = pot(round_piece(1, 384, 30), 0, 50, 50)
  expect on_shelf(tower(), plate).nearest(plate)?.at == Point { x: 0, y: 0 }
  wider = pot(round_piece(1, 386, 30), 0, 50, 50)
  expect on_shelf(tower(), wider).nearest(wider) is none
}

test "a long tray is turned to lie along a half shelf" {
  tray = pot(Piece { ..mug(1), form: :tray, width: 360 }, 3, 0, 0)
  expect on_shelf(tower(), tray).snuggest(tray)?.is_turned == true
}

test "a tall vase has a gap only beside the half shelves" {
  vase = round_piece(1, 100, 400)
  expect in_gap(tower(), pot(vase, 0, 0, 0)) is none
  expect in_gap(tower(), pot(vase, 1, 0, 0))?.nearest(pot(vase, 1, 0, 0))?.at
    == Point { x: 55, y: 0 }
}

data Wanted {
  form: Form,
  width: Int where 20 <= it <= 260,
  depth: Int where 20 <= it <= 260,
  height: Int where 20 <= it <= 200,
  level: Int where 0 <= it <= 3,
}

test "every spot that's found is safe, and none is missed on a coarse grid" (cart: [Wanted; 8]) {
  var plan = tower()
  for id, wanted in cart {
    piece = Piece {
      ..round_piece(id, wanted.width, wanted.height),
      form: wanted.form,
      depth: wanted.depth,
    }

    start = pot(piece, wanted.level, 0, 0)
    if in_gap(plan, start)?.nearest(start) is some(found) {
      plan.pots.push(found)
      expect faults.in_plan(plan) is none
      continue
    }

    for x in -240..240 by 30 {
      for y in -240..240 by 30 {
        expect faults.in_pot(plan, pot(piece, wanted.level, x, y), plan.pots) is not none
      }
    }
  }
}
