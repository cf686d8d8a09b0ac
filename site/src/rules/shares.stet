// Divides the cost of a firing among the members, by the space that their pieces take.
import ./piece { Piece }

pub type Cents = Int where 0 <= it <= 10_000_000

// `names` are those of the member's pieces. A past bill in an older save has none.
pub data Share { key owner: Text, pieces: Int, space: Int, cents: Int, names: List<Text> = [] }

// `raised` has the members whose shares were raised to the minimum. If the cost is too low for
// everyone to pay that, it's split evenly instead.
pub data Bill { shares: List<Share>, raised: List<Text> = [], is_split_evenly: Bool = false }

// What it takes for a bill to be for these pieces, in whatever order they come.
pub spec fn accounts_for(bill: [Share], cost: Cents, pieces: [Piece]) -> Bool {
  (pieces.is_empty() or bill.sum(share => share.cents) == cost)
    and (every piece in pieces { bill.any(share => share.owner == piece.owner) })
    and bill.all_distinct(share => share.owner)
    and every share in bill {
      share.pieces == pieces.count(piece => piece.owner == share.owner)
        and has_names(share, pieces)
        and share.space == volume_of(share.owner, pieces)
        and share.space > 0
        and share.cents >= 0
    }
}

// What it takes for a bill's amounts to be right. A member is raised just when their part of what's
// left would be under the minimum, and the others pay that part to within a cent.
pub spec fn is_fair(bill: Bill, cost: Cents, minimum: Cents) -> Bool {
  members = bill.shares.size
  left = cost - minimum * bill.shares.count(share => bill.raised.has(share.owner))
  whole = bill.shares.sum(share => if bill.raised.has(share.owner) { 0 } else { share.space })
  bill.is_split_evenly == (minimum * members > cost) and every share in bill.shares {
    if bill.is_split_evenly {
      bill.raised.is_empty() and -members < share.cents * members - cost < members
    } else if bill.raised.has(share.owner) {
      left * share.space < minimum * whole and share.cents == minimum
    } else {
      left * share.space >= minimum * whole
        and -whole < share.cents * whole - left * share.space < whole
    }
  }
}

// The share names each of its member's pieces once, and nothing else.
spec fn has_names(share: Share, pieces: [Piece]) -> Bool {
  every name: Text {
    share.names.count_of(name)
      == pieces.count(piece => piece.owner == share.owner and piece.name == name)
  }
}

spec fn volume(piece: Piece) -> Int { piece.width * piece.depth * piece.height }

spec fn volume_of(owner: Str, pieces: [Piece]) -> Int {
  pieces.sum(piece => if piece.owner == owner { volume(piece) } else { 0 })
}

// Whoever takes more space never pays less.
pub spec fn rises_with_space(bill: [Share]) -> Bool {
  every a in bill {
    every b in bill { a.space <= b.space or a.cents >= b.cents }
  }
}

// One share for each member who has a piece in the firing, in the order of their first pieces.
pub fn divide(cost: Cents, minimum: Cents, pieces: [Piece]) -> Bill {
  spec bill = result.shares
  spec whole = pieces.sum(piece => volume(piece))
  claim accounts_for(bill, cost, pieces) and is_fair(result, cost, minimum)
  claim rises_with_space(bill)
  claim pieces.is_empty() or bill.sum(share => share.cents) == cost

  // Each member is billed once, and only for their own pieces.
  claim every piece in pieces { bill.any(share => share.owner == piece.owner) }
  claim every later in 0..bill.size {
    every earlier in 0..later { bill[earlier].owner != bill[later].owner }
  }

  claim every share in bill {
    share.space == space_of(share.owner, pieces) and share.space > 0
  }

  // With no minimum, nobody pays a whole cent more or less than their exact part.
  claim if minimum == 0 {
    result.raised.is_empty()
      and every share in bill { -whole < share.cents * whole - cost * share.space < whole }
  }

  // Nobody is paid to fire, and a minimum never makes anyone pay more than both it and their part.
  claim every share in bill { share.cents >= 0 }
  claim every share in bill {
    share.cents <= minimum or share.cents * whole - cost * share.space < whole
  }

  // Nobody pays less than the minimum, if the cost is enough for everyone to pay it.
  claim if minimum * bill.size <= cost { bill.all(share => share.cents >= minimum) }

  if pieces.is_empty() { return Bill { shares: [] } }
  owners = owners_of(pieces)
  spaces = owners.map(owner => space_of(owner, pieces))
  is_split_evenly = minimum * owners.size > cost
  (amounts, is_raised) = if is_split_evenly {
    (split_evenly(cost, spaces), List.filled(owners.size, false))
  } else {
    split_with_minimum(cost, minimum, spaces)
  }

  proof owners_have_it_all(owners, pieces)
  prove spaces == owners.map(owner => volume_of(owner, pieces))
  shares = List.filled_by(owners.size, i => Share {
    owner: owners[i],
    pieces: pieces.count(piece => piece.owner == owners[i]),
    space: spaces[i],
    cents: amounts[i],
    names: names_of(owners[i], pieces),
  })

  var raised = List<Text>()
  for i, owner in owners {
    if is_raised[i] { raised.push(owner) }
  }

  Bill { shares, raised, is_split_evenly }
}

// The members' spaces add up to the space of all the pieces.
proof fn owners_have_it_all(owners: [Text], pieces: [Piece]) {
  require every piece in pieces { owners.count_of(piece.owner) == 1 }
  claim owners.sum(owner => volume_of(owner, pieces)) == pieces.sum(piece => volume(piece))

  if pieces.last() is some(last) {
    owners_have_it_all(owners, pieces[..pieces.size - 1])
    one_more_piece(owners, pieces)
  }
}

proof fn one_more_piece(owners: [Text], pieces: [Piece]) {
  require pieces.size > 0

  spec last = pieces[pieces.size - 1]
  claim owners.sum(owner => volume_of(owner, pieces))
    == owners.sum(owner => volume_of(owner, pieces[..pieces.size - 1]))
      + owners.count_of(last.owner) * volume(last)

  if owners.size > 0 { one_more_piece(owners[..owners.size - 1], pieces) }
}

pub fn space_of(owner: Str, pieces: [Piece]) -> Int {
  claim result == volume_of(owner, pieces)

  pieces.sum(piece => if piece.owner == owner { piece.space() } else { 0 })
}

fn names_of(owner: Str, pieces: [Piece]) -> List<Text> {
  claim every name: Text {
    result.count_of(name) == pieces.count(piece => piece.owner == owner and piece.name == name)
  }

  pieces.filter(piece => piece.owner == owner).map(piece => piece.name)
}

pub fn owners_of(pieces: [Piece]) -> List<Text> {
  claim every piece in pieces { result.has(piece.owner) }
  claim every owner in result { pieces.any(piece => piece.owner == owner) }
  claim every later in 0..result.size {
    every earlier in 0..later { result[earlier] != result[later] }
  }

  var owners = List<Text>()
  for piece in pieces {
    if not owners.has(piece.owner) { owners.push(piece.owner) }
  }

  owners
}

// Raises one member at a time, since each leaves less for the others to divide. Returns the
// amounts, and which of them were raised.
fn split_with_minimum(cost: Cents, minimum: Cents, spaces: [Int]) -> (List<Int>, List<Bool>) {
  proved require not spaces.is_empty() and spaces.all(space => space > 0)
  proved require minimum * spaces.size <= cost

  // A member who has been raised has no weight in what's left.
  var weights: List<Int> = spaces, left: Int = cost, whole = spaces.sum()
  while weights.find_where(weight => weight > 0 and left * weight < minimum * whole) is some(next) {
    left -= minimum
    whole -= weights[next]
    weights[next] = 0
  }

  parts = split(left, weights)
  amounts = List.filled_by(spaces.size, i => if weights[i] == 0 { Int(minimum) } else { parts[i] })
  (amounts, weights.map(weight => weight == 0))
}

// Spare cents go to the largest spaces, so that more space never pays less.
fn split_evenly(cost: Cents, spaces: [Int]) -> List<Int> {
  proved require not spaces.is_empty() and spaces.all(space => space > 0)

  var amounts = List.filled(spaces.size, Int(cost / spaces.size)), waiting: List<Int> = spaces
  for _ in 0..cost % spaces.size {
    next = index_of_largest(waiting)
    amounts[next] += 1
    waiting[next] = 0
  }

  amounts
}

// Rounds every part down, and then gives each spare cent to the one that was rounded down the most.
fn split(cost: Cents, weights: [Int]) -> List<Int> {
  proved require weights.sum() > 0 and weights.all(weight => weight >= 0)
  spec sum = weights.sum()
  claim result.size == weights.size and result.sum() == cost
  claim every i, cents in result { cents >= 0 and -sum < cents * sum - cost * weights[i] < sum }
  claim every i, a in result {
    every j, b in result { weights[i] <= weights[j] or a >= b }
  }

  whole = weights.sum()
  var amounts = List<Int>(), shortfalls = List<Int>()
  for at, weight in weights {
    invariant amounts.size == at and shortfalls.size == at
    invariant amounts.sum() * whole + shortfalls.sum() == cost * weights[..at].sum()
    invariant every i in 0..at {
      amounts[i] >= 0
        and 0 <= shortfalls[i] < whole
        and amounts[i] * whole + shortfalls[i] == cost * weights[i]
    }

    amounts.push(cost * weight / whole)
    shortfalls.push(cost * weight % whole)
  }

  for paid in amounts.sum()..cost {
    invariant amounts.size == weights.size and shortfalls.size == weights.size
    invariant amounts.sum() == paid and paid * whole + shortfalls.sum() == cost * whole
    invariant every i in 0..weights.size {
      amounts[i] >= 0
        and -whole < shortfalls[i] < whole
        and amounts[i] * whole + shortfalls[i] == cost * weights[i]
    }

    // Nobody has had a spare cent while someone who was rounded down more goes without.
    invariant every a in shortfalls {
      every b in shortfalls { a <= b + whole }
    }

    next = index_of_largest(shortfalls)
    amounts[next] += 1
    shortfalls[next] -= whole
  }

  amounts
}

fn index_of_largest(numbers: [Int]) -> Size {
  proved require numbers.sum() > 0
  claim result < numbers.size and numbers[result] > 0
  claim every number in numbers { number <= numbers[result] }

  largest = numbers.max() else panic("numbers with a sum above zero can't be missing")
  numbers.find(largest) else panic("the largest number is one of them")
}
