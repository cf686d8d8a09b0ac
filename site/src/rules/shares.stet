// Divides the cost of a firing among the members, by the space that their pieces take.
import ./piece { Piece }

pub type Cents = Int where 0 <= it <= 10_000_000

// `names` are those of the member's pieces. A past bill in an older save has none.
pub data Share { key owner: Text, pieces: Int, space: Int, cents: Int, names: List<Text> = [] }

// What it takes for a bill to be right for these pieces, in whatever order they come.
pub spec fn is_fair(bill: [Share], cost: Cents, pieces: [Piece]) -> Bool {
  whole = pieces.sum(piece => volume(piece))
  (pieces.is_empty() or bill.sum(share => share.cents) == cost)
    and (every piece in pieces { bill.any(share => share.owner == piece.owner) })
    and bill.all_distinct(share => share.owner)
    and every share in bill {
      share.pieces == pieces.count(piece => piece.owner == share.owner)
        and has_names(share, pieces)
        and share.space == volume_of(share.owner, pieces)
        and share.space > 0
        and share.cents >= 0
        and -whole < share.cents * whole - cost * share.space < whole
    }
}

// The share names each of its member's pieces once, and nothing else.
spec fn has_names(share: Share, pieces: [Piece]) -> Bool {
  every name: Text {
    share.names.count_of(name)
      == pieces.count(piece => piece.owner == share.owner and piece.name == name)
  }
}

spec fn volume(piece: Piece) -> Int { piece.width * piece.depth * piece.height }

spec fn volume_of(owner: Str, pieces: [Piece]) -> Int {
  pieces.sum(piece => if piece.owner == owner { volume(piece) } else { 0 })
}

// Whoever takes more space never pays less.
pub spec fn rises_with_space(bill: [Share]) -> Bool {
  every a in bill {
    every b in bill { a.space <= b.space or a.cents >= b.cents }
  }
}

// One share for each member who has a piece in the firing, in the order of their first pieces.
pub fn divide(cost: Cents, pieces: [Piece]) -> List<Share> {
  spec whole = result.sum(share => share.space)
  claim is_fair(result, cost, pieces) and rises_with_space(result)
  claim pieces.is_empty() or result.sum(share => share.cents) == cost

  // Each member is billed once, and only for their own pieces.
  claim every piece in pieces { result.any(share => share.owner == piece.owner) }
  claim every later in 0..result.size {
    every earlier in 0..later { result[earlier].owner != result[later].owner }
  }

  claim every share in result {
    share.space == space_of(share.owner, pieces) and share.space > 0
  }

  // Nobody pays a whole cent more or less than their exact part, and nobody is paid to fire.
  claim every share in result { -whole < share.cents * whole - cost * share.space < whole }
  claim every share in result { share.cents >= 0 }

  if pieces.is_empty() { return [] }
  owners = owners_of(pieces)
  spaces = owners.map(owner => space_of(owner, pieces))
  amounts = split(cost, spaces)
  proof owners_have_it_all(owners, pieces)
  prove spaces == owners.map(owner => volume_of(owner, pieces))
  List.filled_by(owners.size, i => Share {
    owner: owners[i],
    pieces: pieces.count(piece => piece.owner == owners[i]),
    space: spaces[i],
    cents: amounts[i],
    names: names_of(owners[i], pieces),
  })
}

// The members' spaces add up to the space of all the pieces.
proof fn owners_have_it_all(owners: [Text], pieces: [Piece]) {
  require every piece in pieces { owners.count_of(piece.owner) == 1 }
  claim owners.sum(owner => volume_of(owner, pieces)) == pieces.sum(piece => volume(piece))

  if pieces.last() is some(last) {
    owners_have_it_all(owners, pieces[..pieces.size - 1])
    one_more_piece(owners, pieces)
  }
}

proof fn one_more_piece(owners: [Text], pieces: [Piece]) {
  require pieces.size > 0

  spec last = pieces[pieces.size - 1]
  claim owners.sum(owner => volume_of(owner, pieces))
    == owners.sum(owner => volume_of(owner, pieces[..pieces.size - 1]))
      + owners.count_of(last.owner) * volume(last)

  if owners.size > 0 { one_more_piece(owners[..owners.size - 1], pieces) }
}

pub fn space_of(owner: Str, pieces: [Piece]) -> Int {
  claim result == volume_of(owner, pieces)

  pieces.sum(piece => if piece.owner == owner { piece.space() } else { 0 })
}

fn names_of(owner: Str, pieces: [Piece]) -> List<Text> {
  claim every name: Text {
    result.count_of(name) == pieces.count(piece => piece.owner == owner and piece.name == name)
  }

  pieces.filter(piece => piece.owner == owner).map(piece => piece.name)
}

pub fn owners_of(pieces: [Piece]) -> List<Text> {
  claim every piece in pieces { result.has(piece.owner) }
  claim every owner in result { pieces.any(piece => piece.owner == owner) }
  claim every later in 0..result.size {
    every earlier in 0..later { result[earlier] != result[later] }
  }

  var owners = List<Text>()
  for piece in pieces {
    if not owners.has(piece.owner) { owners.push(piece.owner) }
  }

  owners
}

// Rounds every part down, and then gives each spare cent to the one that was rounded down the most.
fn split(cost: Cents, weights: [Int]) -> List<Int> {
  proved require not weights.is_empty() and weights.all(weight => weight > 0)
  spec sum = weights.sum()
  claim result.size == weights.size and result.sum() == cost
  claim every i, cents in result { cents >= 0 and -sum < cents * sum - cost * weights[i] < sum }
  claim every i, a in result {
    every j, b in result { weights[i] <= weights[j] or a >= b }
  }

  whole = weights.sum()
  var amounts = List<Int>(), shortfalls = List<Int>()
  for at, weight in weights {
    invariant amounts.size == at and shortfalls.size == at
    invariant amounts.sum() * whole + shortfalls.sum() == cost * weights[..at].sum()
    invariant every i in 0..at {
      amounts[i] >= 0
        and 0 <= shortfalls[i] < whole
        and amounts[i] * whole + shortfalls[i] == cost * weights[i]
    }

    amounts.push(cost * weight / whole)
    shortfalls.push(cost * weight % whole)
  }

  for paid in amounts.sum()..cost {
    invariant amounts.size == weights.size and shortfalls.size == weights.size
    invariant amounts.sum() == paid and paid * whole + shortfalls.sum() == cost * whole
    invariant every i in 0..weights.size {
      amounts[i] >= 0
        and -whole < shortfalls[i] < whole
        and amounts[i] * whole + shortfalls[i] == cost * weights[i]
    }

    // Nobody has had a spare cent while someone who was rounded down more goes without.
    invariant every a in shortfalls {
      every b in shortfalls { a <= b + whole }
    }

    next = index_of_largest(shortfalls)
    amounts[next] += 1
    shortfalls[next] -= whole
  }

  amounts
}

fn index_of_largest(numbers: [Int]) -> Size {
  proved require numbers.sum() > 0
  claim result < numbers.size and numbers[result] > 0
  claim every number in numbers { number <= numbers[result] }

  largest = numbers.max() else panic("numbers with a sum above zero can't be missing")
  numbers.find(largest) else panic("the largest number is one of them")
}
