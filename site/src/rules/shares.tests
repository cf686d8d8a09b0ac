import ./examples { mug, round_piece }
import ./footprint { Length }

fn owned(owner: Str, take piece: Piece) -> Piece { Piece { ..piece, owner } }

test "a dollar among three equal members leaves a cent for the first" {
  pieces = [owned("Ann", mug(1)), owned("Bo", mug(2)), owned("Cy", mug(3))]
  expect divide(100, 0, pieces).shares.map(share => share.cents) == [34, 33, 33]
}

test "a member's pieces are added up, and the spare cent goes to the largest remainder" {
  // Ann has 1.8 liters of 6.7, which is 1208.96 cents. Bo's is 2686.57, and Cy's 604.48.
  pieces = [
    owned("Ann", mug(1)), owned("Bo", round_piece(2, 200, 100)), owned("Cy", mug(3)),
    owned("Ann", mug(4)),
  ]
  expect divide(4500, 0, pieces).shares == [
    Share { owner: "Ann", pieces: 2, space: 1_800_000, cents: 1209, names: ["Piece 1", "Piece 4"] },
    Share { owner: "Bo", pieces: 1, space: 4_000_000, cents: 2687, names: ["Piece 2"] },
    Share { owner: "Cy", pieces: 1, space: 900_000, cents: 604, names: ["Piece 3"] },
  ]
}

test "an empty kiln bills nobody, and a free firing bills nothing" {
  expect divide(4500, 0, []).shares.is_empty()
  expect divide(0, 0, [mug(1)]).shares.map(share => share.cents) == [0]
}

test "whoever takes more space never pays less" (
  cost: Cents,
  minimum: Cents,
  sizes: List<(Length, Length)>,
) {
  pieces =
    List.filled_by(sizes.size, i => owned("Member {i % 7}", round_piece(i, sizes[i].0, sizes[i].1)))
  for least in [0, minimum] {
    shares = divide(cost, least, pieces).shares
    for a in shares {
      expect shares.all(b => a.space <= b.space or a.cents >= b.cents)
    }
  }
}

// A piece for each member, on a base of 10 × 10 cm. Heights are in millimeters.
fn blocks(heights: [(Str, Length)]) -> List<Piece> {
  List.filled_by(heights.size, i => owned(heights[i].0, round_piece(i, 100, heights[i].1)))
}

// A star marks a share that was raised.
fn summary(bill: Bill) -> Text {
  bill.shares
    .map(
      share => "{share.owner} {share.cents}{if bill.raised.has(share.owner) { "*" } else { "" }}"
    )
    .join(", ")
}

test "the minimum applies once to a member, and not to one whose part is just that" {
  pieces = blocks([("Ann", 10), ("Ann", 10), ("Bo", 80), ("Cy", 300)])
  expect summary(divide(4000, 300, pieces)) == "Ann 300*, Bo 779, Cy 2921"
  expect summary(divide(4000, 200, pieces)) == "Ann 200, Bo 800, Cy 3000"
}

test "a part that would only round up to the minimum is raised" {
  // Ann's part is 99.9 cents.
  expect summary(divide(999, 100, blocks([("Ann", 10), ("Bo", 90)]))) == "Ann 100*, Bo 899"
}

test "raising one member can take another under, whichever comes first" {
  // Bo's part is 300 until Ann is raised, and then 267.
  expect summary(divide(1500, 300, blocks([("Bo", 20), ("Ann", 10), ("Cy", 70)])))
    == "Bo 300*, Ann 300*, Cy 900"
}

test "a cost that just covers everyone's minimum isn't split evenly, and a lower one is" {
  pieces = blocks([("Ann", 10), ("Bo", 20), ("Cy", 20), ("Dee", 900)])
  (cost, expected) = each(
    (2001, "Ann 500*, Bo 500*, Cy 500*, Dee 501"),
    (2000, "Ann 500*, Bo 500*, Cy 500*, Dee 500"),
    (1999, "Ann 499, Bo 500, Cy 500, Dee 500"),
    (1998, "Ann 499, Bo 500, Cy 499, Dee 500"),
    (1, "Ann 0, Bo 0, Cy 0, Dee 1"),
    (0, "Ann 0, Bo 0, Cy 0, Dee 0"),
  )

  bill = divide(cost, 500, pieces)
  expect summary(bill) == expected and bill.is_split_evenly == (cost < 2000)
}

test "a minimum bills nobody for an empty kiln, and a lone member no more than the cost" {
  expect divide(4500, 300, []) == Bill { shares: [] }
  expect summary(divide(200, 10_000_000, [mug(1)])) == "Ann 200"
}

// The slow way, a round at a time. Everyone whose part of what's left is under the minimum is
// raised to it, until nobody's is, and then the others divide the rest. A raised member's amount is
// none.
fn slow_amounts(cost: Int, minimum: Int, spaces: [Int]) -> List<Int?> {
  var others = List.filled_by(spaces.size, i => i)
  loop {
    left = cost - minimum * (spaces.size - others.size)
    whole = others.sum(i => spaces[i])
    staying = others.filter(i => left * spaces[i] / whole >= minimum)
    if staying != others {
      others = staying
      continue
    }

    var amounts = List<Int?>.filled(spaces.size, none)
    spare = left - others.sum(i => left * spaces[i] / whole)
    for rank, i in others.sorted_by(i => -(left * spaces[i] % whole)) {
      amounts[i] = left * spaces[i] / whole + if rank < spare { 1 } else { 0 }
    }

    return amounts
  }
}

type Percent = Int where 0 <= it <= 100

test "a bill is what the slow model gives, for any minimum that the cost covers" (
  cost: Cents,
  percent: Percent,
  heights: List<Length>,
) {
  pieces =
    List.filled_by(heights.size, i => owned("Member {i % 7}", round_piece(i, 100, heights[i])))
  spaces = divide(cost, 0, pieces).shares.map(share => share.space)
  for minimum in [0, cost * percent / 100 / max(1, spaces.size)] {
    bill = divide(cost, minimum, pieces)
    for i, amount in slow_amounts(cost, minimum, spaces) {
      expect bill.shares[i].cents == (amount else minimum)
      expect bill.raised.has(bill.shares[i].owner) == (amount is none)
    }
  }
}
