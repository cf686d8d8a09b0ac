// Divides the cost of a firing among the members, by the space that their pieces take.
import ./piece { Piece }

pub type Cents = Int where 0 <= it <= 10_000_000

// `names` are those of the member's pieces. A past bill in an older save has none.
pub data Share { key owner: Text, pieces: Int, space: Int, cents: Int, names: List<Text> = [] }

// `raised` has the members whose shares were raised to the minimum. If the cost is too low for
// everyone to pay that, it's split evenly instead.
pub data Bill { shares: List<Share>, raised: List<Text> = [], is_split_evenly: Bool = false }

// What it takes for a bill to be for these pieces, in whatever order they come. Its shares add up
// to the cost, to the cent. Each owner has just one, for their own pieces, and nobody is paid to
// fire.
pub spec fn accounts_for(bill: [Share], cost: Cents, pieces: [Piece]) -> Bool {
  (pieces.is_empty() or bill.sum(share => share.cents) == cost)
    and (every piece in pieces { bill.any(share => share.owner == piece.owner) })
    and bill.all_distinct(share => share.owner)
    and every share in bill {
      share.pieces == pieces.count(piece => piece.owner == share.owner)
        and has_names(share, pieces)
        and share.space == volume_of(share.owner, pieces)
        and share.space > 0
        and share.cents >= 0
    }
}

// What it takes for a bill's amounts to be right. A member is raised just when their part of what's
// left would be under the minimum, and the others pay that part to within a cent.
pub spec fn is_fair(bill: Bill, cost: Cents, minimum: Cents) -> Bool {
  members = bill.shares.size
  left = cost - minimum * bill.shares.count(share => bill.raised.has(share.owner))
  whole = bill.shares.sum(share => if bill.raised.has(share.owner) { 0 } else { share.space })
  bill.is_split_evenly == (minimum * members > cost) and every share in bill.shares {
    if bill.is_split_evenly {
      bill.raised.is_empty() and -members < share.cents * members - cost < members
    } else if bill.raised.has(share.owner) {
      left * share.space < minimum * whole and share.cents == minimum
    } else {
      left * share.space >= minimum * whole
        and -whole < share.cents * whole - left * share.space < whole
    }
  }
}

// The share names each of its member's pieces once, and nothing else.
spec fn has_names(share: Share, pieces: [Piece]) -> Bool {
  every name: Text {
    share.names.count_of(name)
      == pieces.count(piece => piece.owner == share.owner and piece.name == name)
  }
}

spec fn volume(piece: Piece) -> Int { piece.width * piece.depth * piece.height }

spec fn volume_of(owner: Str, pieces: [Piece]) -> Int {
  pieces.sum(piece => if piece.owner == owner { volume(piece) } else { 0 })
}

// Whoever takes more space never pays less.
pub spec fn rises_with_space(bill: [Share]) -> Bool {
  every a in bill {
    every b in bill { a.space <= b.space or a.cents >= b.cents }
  }
}

// One share for each member who has a piece in the firing, in the order of their first pieces.
pub fn divide(cost: Cents, minimum: Cents, pieces: [Piece]) -> Bill {
  spec bill = result.shares
  spec whole = pieces.sum(piece => volume(piece))

  // The shares add up to the cost, to the cent, and each member is billed once, for their own
  // pieces.
  claim accounts_for(bill, cost, pieces) and is_fair(result, cost, minimum)
  claim rises_with_space(bill)

  // With no minimum, nobody pays a whole cent more or less than their exact part.
  claim if minimum == 0 {
    result.raised.is_empty()
      and every share in bill { -whole < share.cents * whole - cost * share.space < whole }
  }

  // A minimum never makes anyone pay more than both it and their part.
  claim every share in bill {
    share.cents <= minimum or share.cents * whole - cost * share.space < whole
  }

  // Nobody pays less than the minimum, if the cost is enough for everyone to pay it.
  claim if minimum * bill.size <= cost { bill.all(share => share.cents >= minimum) }

  if pieces.is_empty() { return Bill { shares: [] } }
  owners = owners_of(pieces)
  spaces = owners.map(owner => space_of(owner, pieces))
  is_split_evenly = minimum * owners.size > cost
  weights = if is_split_evenly { copy spaces } else { weights_after_raising(cost, minimum, spaces) }
  amounts = if is_split_evenly {
    split_evenly(cost, spaces)
  } else {
    split_with_minimum(cost, minimum, weights)
  }

  proof owners_have_it_all(owners, pieces)
  prove spaces == owners.map(owner => volume_of(owner, pieces))
  shares = List.filled_by(owners.size, i => Share {
    owner: owners[i],
    pieces: pieces.count(piece => piece.owner == owners[i]),
    space: spaces[i],
    cents: amounts[i],
    names: names_of(owners[i], pieces),
  })

  raised = without_weight(owners, weights)
  prove weights == shares.map(share => if raised.has(share.owner) { 0 } else { share.space })
  prove weights.count_of(0) == shares.count(share => raised.has(share.owner))
  prove weights.sum() == shares.sum(share => if raised.has(share.owner) { 0 } else { share.space })
  spec rest = cost - minimum * weights.count_of(0)
  prove every i, cents in amounts {
    cents <= minimum or (cents - 1) * spaces.sum() < cost * spaces[i]
  } by {
    if cents > minimum {
      rates_in_order(cents - 1, spaces[i], rest, weights.sum(), cost, spaces.sum())
    }
  }

  Bill { shares, raised, is_split_evenly }
}

fn without_weight(owners: [Text], weights: [Int]) -> List<Text> {
  proved require owners.size == weights.size and owners.all_distinct(owner => owner)
  claim every i, owner in owners { result.has(owner) == (weights[i] == 0) }
  claim result.size == weights.count_of(0)

  var found = List<Text>()
  for i, owner in owners {
    if weights[i] == 0 { found.push(owner) }
  }

  found
}

// The members' spaces add up to the space of all the pieces.
proof fn owners_have_it_all(owners: [Text], pieces: [Piece]) {
  require every piece in pieces { owners.count_of(piece.owner) == 1 }
  claim owners.sum(owner => volume_of(owner, pieces)) == pieces.sum(piece => volume(piece))

  if pieces.last() is some(last) {
    owners_have_it_all(owners, pieces[..pieces.size - 1])
    one_more_piece(owners, pieces)
  }
}

proof fn one_more_piece(owners: [Text], pieces: [Piece]) {
  require pieces.size > 0

  spec last = pieces[pieces.size - 1]
  claim owners.sum(owner => volume_of(owner, pieces))
    == owners.sum(owner => volume_of(owner, pieces[..pieces.size - 1]))
      + owners.count_of(last.owner) * volume(last)

  if owners.size > 0 { one_more_piece(owners[..owners.size - 1], pieces) }
}

pub fn space_of(owner: Str, pieces: [Piece]) -> Int {
  claim result == volume_of(owner, pieces)

  pieces.sum(piece => if piece.owner == owner { piece.space() } else { 0 })
}

fn names_of(owner: Str, pieces: [Piece]) -> List<Text> {
  claim every name: Text {
    result.count_of(name) == pieces.count(piece => piece.owner == owner and piece.name == name)
  }

  pieces.filter(piece => piece.owner == owner).map(piece => piece.name)
}

pub fn owners_of(pieces: [Piece]) -> List<Text> {
  claim every piece in pieces { result.has(piece.owner) }
  claim every owner in result { pieces.any(piece => piece.owner == owner) }
  claim every later in 0..result.size {
    every earlier in 0..later { result[earlier] != result[later] }
  }

  var owners = List<Text>()
  for piece in pieces {
    if not owners.has(piece.owner) { owners.push(piece.owner) }
  }

  owners
}

// Each member's weight in what's left to divide: their space, or 0 if they're raised to the
// minimum.
fn weights_after_raising(cost: Cents, minimum: Cents, spaces: [Int]) -> List<Int> {
  proved require not spaces.is_empty() and spaces.all(space => space > 0)
  proved require minimum * spaces.size <= cost
  spec rest = cost - minimum * result.count_of(0)
  claim result.size == spaces.size and result.sum() > 0 and 0 <= rest <= cost
  claim every i, weight in result {
    if weight == 0 {
      rest * spaces[i] < minimum * result.sum()
    } else {
      weight == spaces[i] and rest * weight >= minimum * result.sum()
    }
  }

  // Raising only ever makes space cheaper for the others.
  claim rest * spaces.sum() <= cost * result.sum()
  claim if minimum == 0 { result == spaces }

  var weights: List<Int> = spaces, left: Int = cost, whole = spaces.sum()
  loop {
    invariant weights.size == spaces.size and whole == weights.sum() and whole > 0
    invariant left == cost - minimum * weights.count_of(0) and left >= 0
    invariant left * spaces.sum() <= cost * whole
    invariant every i, weight in weights {
      if weight == 0 { left * spaces[i] < minimum * whole } else { weight == spaces[i] }
    }

    next = weights.find_where(weight => weight > 0 and left * weight < minimum * whole)
      else return weights
    proof rates_in_order(left - minimum, whole - weights[next], left, whole, cost, spaces.sum())
    left -= minimum
    whole -= weights[next]
    weights[next] = 0
  }
}

// If a / b is less than c / d, which is at most e / f, then it's less than e / f.
proof fn rates_in_order(a: Int, b: Int, c: Int, d: Int, e: Int, f: Int) {
  require b > 0 and d > 0 and f > 0 and a * d < c * b and c * f <= e * d
  claim a * f < e * b
}

// Those with no weight pay the minimum, and the others divide what's left.
fn split_with_minimum(cost: Cents, minimum: Cents, weights: [Int]) -> List<Int> {
  spec rest = cost - minimum * weights.count_of(0)
  spec whole = weights.sum()
  proved require whole > 0 and weights.all(weight => weight >= 0) and 0 <= rest <= cost
  claim result.size == weights.size and result.sum() == cost
  claim every i, cents in result {
    if weights[i] == 0 {
      cents == minimum
    } else {
      cents >= 0 and -whole < cents * whole - rest * weights[i] < whole
    }
  }

  claim every i, a in result {
    every j, b in result { weights[j] == 0 or weights[i] <= weights[j] or a >= b }
  }

  var amounts = split(cost - minimum * weights.count(weight => weight == 0), weights)
  spec parts = amounts
  for i, weight in weights {
    invariant amounts.size == weights.size
      and amounts.sum() == rest + minimum * weights[..i].count_of(0)
    invariant every j, cents in amounts {
      cents == if j < i and weights[j] == 0 { minimum } else { parts[j] }
    }

    if weight == 0 { amounts[i] = minimum }
  }

  amounts
}

// Spare cents go to the largest spaces, so that more space never pays less.
fn split_evenly(cost: Cents, spaces: [Int]) -> List<Int> {
  proved require not spaces.is_empty() and spaces.all(space => space > 0)
  claim result.size == spaces.size and result.sum() == cost
  claim every cents in result {
    cents >= 0 and -spaces.size < cents * spaces.size - cost < spaces.size
  }

  claim every i, a in result {
    every j, b in result { spaces[i] <= spaces[j] or a >= b }
  }

  least: Int = cost / spaces.size
  var amounts = List.filled(spaces.size, least), waiting: List<Int> = spaces
  for given in 0..cost % spaces.size {
    invariant amounts.sum() == least * spaces.size + given and waiting.count_of(0) == given
    invariant every i, space in waiting {
      if space == 0 {
        amounts[i] == least + 1 and waiting.all(other => other <= spaces[i])
      } else {
        amounts[i] == least and space == spaces[i]
      }
    }

    next = index_of_largest(waiting)
    amounts[next] += 1
    waiting[next] = 0
  }

  amounts
}

// Rounds every part down, and then gives each spare cent to the one that was rounded down the most.
fn split(cost: Cents, weights: [Int]) -> List<Int> {
  proved require weights.sum() > 0 and weights.all(weight => weight >= 0)
  spec sum = weights.sum()
  claim result.size == weights.size and result.sum() == cost
  claim every i, cents in result { cents >= 0 and -sum < cents * sum - cost * weights[i] < sum }
  claim every i, a in result {
    every j, b in result { weights[i] <= weights[j] or a >= b }
  }

  whole = weights.sum()
  var amounts = List<Int>(), shortfalls = List<Int>()
  for at, weight in weights {
    invariant amounts.size == at and shortfalls.size == at
    invariant amounts.sum() * whole + shortfalls.sum() == cost * weights[..at].sum()
    invariant every i in 0..at {
      amounts[i] >= 0
        and 0 <= shortfalls[i] < whole
        and amounts[i] * whole + shortfalls[i] == cost * weights[i]
    }

    amounts.push(cost * weight / whole)
    shortfalls.push(cost * weight % whole)
  }

  for paid in amounts.sum()..cost {
    invariant amounts.size == weights.size and shortfalls.size == weights.size
    invariant amounts.sum() == paid and paid * whole + shortfalls.sum() == cost * whole
    invariant every i in 0..weights.size {
      amounts[i] >= 0
        and -whole < shortfalls[i] < whole
        and amounts[i] * whole + shortfalls[i] == cost * weights[i]
    }

    // Nobody has had a spare cent while someone who was rounded down more goes without.
    invariant every a in shortfalls {
      every b in shortfalls { a <= b + whole }
    }

    next = index_of_largest(shortfalls)
    amounts[next] += 1
    shortfalls[next] -= whole
  }

  amounts
}

fn index_of_largest(numbers: [Int]) -> Size {
  proved require numbers.sum() > 0
  claim result < numbers.size and numbers[result] > 0
  claim every number in numbers { number <= numbers[result] }

  largest = numbers.max() else panic("numbers with a sum above zero can't be missing")
  numbers.find(largest) else panic("the largest number is one of them")
}
