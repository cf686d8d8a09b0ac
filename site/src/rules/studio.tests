import json
import ./examples { day, mug, pot, round_piece, tower }

// Ann's first mug is in the kiln, and her second is on the cart.
fn two_mugs() -> Studio {
  load = loading.place(Load.checked(tower()), pot(mug(1), 0, 0, 0))
  Studio { pieces: [mug(1), mug(2)], load, cost: 4000, next_id: 3 }
}

test "a set of pieces is numbered, and its owner's name is spelled as it was before" {
  var studio = two_mugs()
  studio.add(Piece { ..mug(0), name: "Cup", owner: "aNN" }, 2)
  expect studio.cart().map(piece => "{piece.id} {piece.name} {piece.owner}")
    == ["2 Piece 2 Ann", "3 Cup 1 Ann", "4 Cup 2 Ann"]
}

test "a corrected piece stays in the kiln only while it fits" {
  var studio = two_mugs()
  studio.correct(round_piece(1, 100, 140))
  expect studio.load.plan.shelves[1].leg == [150] and studio.cart().size == 1
  studio.correct(Piece { ..mug(1), cone: :cone_10 })
  expect studio.load.plan.pots.is_empty() and studio.piece(1)?.cone == :cone_10
}

test "a firing is billed once, and leaves the cart as it was" {
  var studio = two_mugs()
  studio.fire(day(9))
  studio.fire(day(9))
  expect studio.pieces == [mug(2)] and studio.load.plan.pots.is_empty()
  expect studio.firings == [
    Firing {
      day: day(9),
      cone: :cone_6,
      cost: 4000,
      shares: [Share { owner: "Ann", pieces: 1, space: 900_000, cents: 4000 }],
    },
  ]
}

test "a studio reads back as it was saved, unless its ids have been tampered with" {
  saved = json.encode(two_mugs())
  expect read(saved) == two_mugs()
  expect read(saved.replace(`"next_id":3`, `"next_id":2`)) is none
}
