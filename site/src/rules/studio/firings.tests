import ../examples { day, mug, pot, raw_mug, tower, two_mugs }

test "a firing is billed once, and leaves the cart as it was" {
  var studio = two_mugs()
  studio.fire(day(9))
  studio.fire(day(9))
  expect studio.pieces == [mug(2)] and studio.load.plan.pots.is_empty()
  expect studio.firings == [
    Firing {
      day: day(9),
      kind: :glaze,
      cone: :cone_6,
      cost: 4000,
      currency: :usd,
      shares: [Share { owner: "Ann", pieces: 1, space: 900_000, cents: 4000, names: ["Piece 1"] }],
    },
  ]
}

test "a spare cent goes to whoever has waited longest, whichever piece was loaded or moved last" {
  pots = List.filled_by(3, i => {
    piece = Piece { ..mug(i + 1), owner: ["Ann", "Bo", "Cy"][i], arrived: day([5, 2, 9][i]) }
    pot(piece, 0, 110 * i - 110, 0)
  })

  var studio = Studio {
    pieces: pots.map(pot => pot.piece),
    load: Load.checked(tower()),
    cost: 100,
    next_id: 4,
  }

  studio.load = loading.place_all(studio.load, pots)
  for moved in pots {
    studio.load = loading.place(studio.load, moved)
    expect studio.bill().shares.map(share => "{share.owner} {share.cents}")
      == ["Bo 34", "Ann 33", "Cy 33"]
  }
}

// Four mugs have been loaded for a bisque or left behind. Only the first has two firings to come.
fn bisque_load() -> Studio {
  pieces: List<Piece> = [raw_mug(1, :cone_10), raw_mug(2, none), mug(3), raw_mug(4, :cone_6)]
  var studio = Studio { pieces, load: Load.checked(tower()), cost: 4000, next_id: 1_000_000_000 }
  studio.set_kind(:bisque)
  studio.pack(day(9))
  studio.take_out(4)
  studio
}

test "a bisque sends out just its pieces with a glaze cone, even with no numbers left" {
  var studio = bisque_load()
  studio.fire(day(9))
  expect studio.out() == [Piece { ..mug(1), stage: :out, cone: :cone_10, arrived: day(9) }]
  expect studio.cart() == [mug(3), raw_mug(4, :cone_6)] and studio.firings[0].shares[0].pieces == 2

  studio.mark_glazed(studio.out(), day(16))
  expect studio.out().is_empty()
  expect studio.cart().last() == Piece { ..mug(1), cone: :cone_10, arrived: day(16) }
}

test "marking as glazed is refused whole if a piece has been glazed, corrected or deleted since" {
  var studio = bisque_load()
  studio.pack(day(9))
  studio.fire(day(9))
  seen = studio.out()
  match each("glazed", "corrected", "deleted") {
    "glazed" => studio.mark_glazed(seen[1..], day(10))
    "corrected" => studio.correct(Piece { ..seen[1], cone: :cone_7 })
    else => studio.delete(seen[1])
  }

  before = copy studio
  expect studio.mark_glazed(seen, day(16)) fails Outdated {}
  expect studio == before
}
