import ./examples { mug, round_piece }
import ./footprint { Length }

fn owned(owner: Str, take piece: Piece) -> Piece { Piece { ..piece, owner } }

test "a dollar among three equal members leaves a cent for the first" {
  pieces = [owned("Ann", mug(1)), owned("Bo", mug(2)), owned("Cy", mug(3))]
  expect divide(100, pieces).map(share => share.cents) == [34, 33, 33]
}

test "a member's pieces are added up, and the spare cent goes to the largest remainder" {
  // Ann has 1.8 liters of 6.7, which is 1208.96 cents. Bo's is 2686.57, and Cy's 604.48.
  pieces = [
    owned("Ann", mug(1)), owned("Bo", round_piece(2, 200, 100)), owned("Cy", mug(3)),
    owned("Ann", mug(4)),
  ]
  expect divide(4500, pieces) == [
    Share { owner: "Ann", pieces: 2, space: 1_800_000, cents: 1209, names: ["Piece 1", "Piece 4"] },
    Share { owner: "Bo", pieces: 1, space: 4_000_000, cents: 2687, names: ["Piece 2"] },
    Share { owner: "Cy", pieces: 1, space: 900_000, cents: 604, names: ["Piece 3"] },
  ]
}

test "an empty kiln bills nobody, and a free firing bills nothing" {
  expect divide(4500, []).is_empty()
  expect divide(0, [mug(1)]).map(share => share.cents) == [0]
}

test "whoever takes more space never pays less" (cost: Cents, sizes: List<(Length, Length)>) {
  pieces =
    List.filled_by(sizes.size, i => owned("Member {i % 7}", round_piece(i, sizes[i].0, sizes[i].1)))
  shares = divide(cost, pieces)
  for a in shares {
    expect shares.all(b => a.space <= b.space or a.cents >= b.cents)
  }
}
