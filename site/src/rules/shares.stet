// Divides the cost of a firing among the members, by the space that their pieces take.
import ./piece { Piece }

pub type Cents = Int where 0 <= it <= 10_000_000

pub data Share { key owner: Text, pieces: Int, space: Int, cents: Int }

// One share for each member who has a piece in the firing, in the order of their first pieces.
pub fn divide(cost: Cents, pieces: [Piece]) -> List<Share> {
  spec whole = result.sum(share => share.space)
  claim pieces.is_empty() or result.sum(share => share.cents) == cost

  // Each member is billed once, and only for their own pieces.
  claim every piece in pieces { result.any(share => share.owner == piece.owner) }
  claim every later in 0..result.size {
    every earlier in 0..later { result[earlier].owner != result[later].owner }
  }

  claim every share in result {
    share.space == space_of(share.owner, pieces) and share.space > 0
  }

  // Nobody pays a whole cent more or less than their exact part, and nobody is paid to fire.
  claim every share in result { -whole < share.cents * whole - cost * share.space < whole }
  claim every share in result { share.cents >= 0 }

  if pieces.is_empty() { return [] }
  owners = owners_of(pieces)
  spaces = owners.map(owner => space_of(owner, pieces))
  amounts = split(cost, spaces)
  List.filled_by(owners.size, i => Share {
    owner: owners[i],
    pieces: pieces.count(piece => piece.owner == owners[i]),
    space: spaces[i],
    cents: amounts[i],
  })
}

pub fn space_of(owner: Str, pieces: [Piece]) -> Int {
  pieces.sum(piece => if piece.owner == owner { piece.space() } else { 0 })
}

pub fn owners_of(pieces: [Piece]) -> List<Text> {
  claim every piece in pieces { result.has(piece.owner) }
  claim every owner in result { pieces.any(piece => piece.owner == owner) }
  claim every later in 0..result.size {
    every earlier in 0..later { result[earlier] != result[later] }
  }

  var owners = List<Text>()
  for piece in pieces {
    if not owners.has(piece.owner) { owners.push(piece.owner) }
  }

  owners
}

// Rounds every part down, and then gives each spare cent to the one that was rounded down the most.
fn split(cost: Cents, weights: [Int]) -> List<Int> {
  proved require not weights.is_empty() and weights.all(weight => weight > 0)
  spec sum = weights.sum()
  claim result.size == weights.size and result.sum() == cost
  claim every i, cents in result { cents >= 0 and -sum < cents * sum - cost * weights[i] < sum }

  whole = weights.sum()
  var amounts = List<Int>(), shortfalls = List<Int>()
  for at, weight in weights {
    invariant amounts.size == at and shortfalls.size == at
    invariant amounts.sum() * whole + shortfalls.sum() == cost * weights[..at].sum()
    invariant every i in 0..at {
      amounts[i] >= 0
        and 0 <= shortfalls[i] < whole
        and amounts[i] * whole + shortfalls[i] == cost * weights[i]
    }

    amounts.push(cost * weight / whole)
    shortfalls.push(cost * weight % whole)
  }

  for paid in amounts.sum()..cost {
    invariant amounts.size == weights.size and shortfalls.size == weights.size
    invariant amounts.sum() == paid and paid * whole + shortfalls.sum() == cost * whole
    invariant every i in 0..weights.size {
      amounts[i] >= 0
        and -whole < shortfalls[i] < whole
        and amounts[i] * whole + shortfalls[i] == cost * weights[i]
    }

    next = index_of_largest(shortfalls)
    amounts[next] += 1
    shortfalls[next] -= whole
  }

  amounts
}

fn index_of_largest(numbers: [Int]) -> Size {
  proved require numbers.sum() > 0
  claim result < numbers.size and numbers[result] > 0

  largest = numbers.max() else panic("numbers with a sum above zero can't be missing")
  numbers.find(largest) else panic("the largest number is one of them")
}
