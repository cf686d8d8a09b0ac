import ./examples { mug, pot, round_piece, shelf, tower }
import ./footprint { Length }
import ./piece { Form }
import ./plan { Plan }

test "the shelf above rises for a tall piece, and comes down when it's taken out" {
  load = place(
    place(Load.checked(tower()), pot(mug(1), 0, 0, 0)),
    pot(round_piece(2, 100, 140), 0, 110, 0),
  )
  expect load.plan.shelves[1].leg == [150]
  expect take_out(load, 2).plan.shelves[1].leg == [100]
}

test "moving a piece leaves one of it, and it isn't in its own way" {
  load = place(place(Load.checked(tower()), pot(mug(1), 0, 0, 0)), pot(mug(1), 0, 5, 0))
  expect load.plan.pots == [pot(mug(1), 0, 5, 0)]
}

test "a near miss slides into place, and a wide one names what's in the way" {
  load = place(Load.checked(tower()), pot(mug(1), 0, 0, 0))
  expect place_near(load, pot(mug(2), 0, 50, 0)).plan.pot(2)?.at == Point { x: 110, y: 0 }
  expect place_near(load, pot(mug(2), 0, 49, 0)) fails :touches("Piece 1")
  expect place(load, pot(mug(2), 0, 50, 0)) fails :touches("Piece 1")
}

test "a vase that's dropped just under a half shelf slides out" {
  vase = round_piece(1, 100, 400)
  expect place_near(Load.checked(tower()), pot(vase, 1, 20, 0)).plan.pot(1)?.at
    == Point { x: 55, y: 0 }
  expect place_near(Load.checked(tower()), pot(vase, 1, -100, 0)) fails :too_few_posts
}

test "a shelf refuses a piece that's too wide for it, or for another cone" {
  load = Load.checked(tower())
  expect place_on(load, round_piece(1, 300, 30), 3) fails :no_room
  expect place_on(load, Piece { ..mug(1), cone: :cone_10 }, 0) fails :wrong_cone
  expect place_on(load, mug(1), 4) fails :off_shelf
  expect place_on(load, round_piece(1, 300, 30), 0).plan.pots.size == 1
}

test "a piece that's too wide for the chosen shelf goes on another" {
  expect place_anywhere(Load.checked(tower()), round_piece(1, 300, 30), 3).plan.pot(1)?.level == 1
  expect place_anywhere(Load.checked(tower()), round_piece(1, 501, 30), 3) fails :no_room_anywhere
}

type Measure = Int where 20 <= it <= 140
type Row = Int where -200 <= it <= 200
type Level = Int where 0 <= it <= 3

test "a drop on a free spot lands exactly there, all along a row" (
  form: Form,
  sizes: [Measure; 3],
  is_turned: Bool,
  level: Level,
  y: Row,
) {
  platter = Piece { ..round_piece(1, 161, 30), form: :platter, depth: 75 }
  load = Load.checked(Plan { ..tower(), pots: [pot(platter, level, -100, 45)] })
  piece = Piece { ..round_piece(2, sizes[0], sizes[1]), form, depth: sizes[2] }
  for x in -250..=250 {
    aimed = Pot { ..pot(piece, level, x, y), is_turned }
    if faults.in_pot(load.plan, aimed, load.plan.pots) is none {
      expect place_near(load, aimed).plan.pot(2) == aimed
    }
  }
}

// A round shelf with a half on each side above it. Each half has a piece of the given height.
fn two_halves(left: Length, right: Length) -> Load {
  restack(Plan {
    ..tower(),
    shelves: [shelf(1, :round, [25]), shelf(2, :left, [50]), shelf(3, :right, [50])],
    pots: [pot(round_piece(1, 240, left), 1, -125, 0), pot(round_piece(2, 240, right), 2, 125, 0)],
  })
}

test "a bowl goes under the right half when the left one can't be raised" {
  load = place_anywhere(two_halves(470, 100), round_piece(3, 160, 90), 0)
  expect load.plan.shelves.map(shelf => shelf.leg) == [[25], [50], [100]]
}

fn can_be_dropped(load: Load, piece: Piece) -> Bool {
  for x in -240..=240 by 20 {
    for y in -240..=240 by 20 {
      for is_turned in [false, true] {
        _ = place(load, Pot { ..pot(piece, 0, x, y), is_turned }) catch _ { continue }
        return true
      }
    }
  }

  false
}

test "a shelf takes any piece that could be dropped somewhere on it" (
  form: Form,
  sizes: [Measure; 3],
) {
  set_time_limit(120s)
  piece = Piece { ..round_piece(3, 2 * sizes[0], sizes[1]), form, depth: sizes[2] }
  for load in [two_halves(470, 100), two_halves(100, 470), two_halves(100, 100)] {
    is_taken = (place_on(load, piece, 0).plan.pot(3) is not none) catch _ { false }
    expect is_taken or not can_be_dropped(load, piece)
  }
}
