// Suggests pieces from the cart for the gaps that are left, without moving anything.
import ./footprint { Point }
import ./load { Load }
import ./piece { Piece, longest_waiting_first }
import ./plan { Plan, Pot }
import ./safety
import ./spots

// The pieces that have waited longest get the first choice of the gaps. The suggestions clear one
// another too, so any or all of them can be taken.
pub fn suggest(load: Load, cart: [Piece]) -> List<Pot> {
  spec plan = load.plan
  claim every pot in result {
    cart.has(pot.piece) and safety.is_right_firing(plan, pot.piece)
  }

  claim every pot in result { safety.belongs(plan, pot) }
  claim every pot in result {
    every other in plan.pots { safety.are_apart(plan, pot, other) }
  }

  claim safety.are_all_apart(plan, result)
  claim result.is_empty() == every piece in cart { not has_gap(load, piece) }

  var filled = copy load, suggested = List<Pot>()
  queue = longest_waiting_first(cart)
  for done, piece in queue {
    invariant suggested.is_empty() == every earlier in queue[..done] { not has_gap(load, earlier) }
    invariant filled.plan.pots == plan.pots + suggested and safety.are_all_apart(plan, suggested)

    if not load.plan.is_for(piece) { continue }
    pot = gap_for(filled, piece) else continue
    if filled.add(pot) { suggested.push(pot) }
  }

  suggested
}

// Whether the piece would be suggested if it were alone on the cart.
pub spec fn has_gap(load: Load, piece: Piece) -> Bool {
  gap_for(load, piece) is some(pot)
    and safety.belongs(load.plan, pot)
    and every other in load.plan.pots { safety.are_apart(load.plan, pot, other) }
}

// Of the shelves that have a gap for the piece, this takes the one with the least room overhead,
// and so saves the tall gaps for tall pieces.
pub fn gap_for(load: Load, piece: Piece) -> Pot? {
  claim if result is some(pot) { identical(pot.piece, piece) }

  var best: Pot? = none
  for level in 0..load.plan.shelves.size {
    start = Pot { piece, level, at: Point { x: 0, y: 0 } }
    found = spots.in_gap(load.plan, start)?.snuggest(start) else continue
    if best is some(other) and load.plan.clearance(other) <= load.plan.clearance(found) { continue }
    best = found
  }

  best
}
