// What a change to a load has to leave alone. These definitions are only for the prover.
import ./piece { Piece }
import ./plan { Plan, Pot, Shelf }

// A load is only safe by the kiln, stock, kind and cone that it carries, so they mustn't drift.
pub spec fn is_same_firing(before: Plan, after: Plan) -> Bool {
  identical(after.kiln, before.kiln) and after.kind == before.kind and after.cone == before.cone
}

// They're the same shelves in the same order, though their posts may differ.
pub spec fn are_same_shelves(before: [Shelf], after: [Shelf]) -> Bool {
  after.size == before.size and every level in 0..before.size {
    after[level].id == before[level].id and after[level].shape == before[level].shape
  }
}

// The kiln now has just these pots, and nothing else has changed but the posts.
pub spec fn now_has(before: Plan, after: Plan, pots: [Pot]) -> Bool {
  is_same_firing(before, after)
    and are_same_shelves(before.shelves, after.shelves)
    and after.pots == pots
}

// The pot has come in, or has moved there, and every other pot is where it was.
pub spec fn is_placed(before: Plan, after: Plan, pot: Pot) -> Bool {
  now_has(before, after, before.pots.filter(other => other.piece.id != pot.piece.id) + [pot])
}

// Every piece in the kiln was in it before, just as it is now, or is one of these.
pub spec fn only_adds(before: Plan, after: Plan, pieces: [Piece]) -> Bool {
  every pot in after.pots {
    pieces.has(pot.piece) or any earlier in before.pots { earlier.piece == pot.piece }
  }
}

// What every step of packing keeps to: the firing is the same, and only these pieces have come in.
pub spec fn only_loads(before: Plan, after: Plan, pieces: [Piece]) -> Bool {
  is_same_firing(before, after) and only_adds(before, after, pieces)
}

// Every piece in the kiln was in it before, on the very same shelf, wherever that shelf has gone.
pub spec fn stay_on_their_shelves(before: Plan, after: Plan) -> Bool {
  every pot in after.pots {
    any earlier in before.pots {
      earlier.piece == pot.piece
        and earlier.level < before.shelves.size
        and pot.level < after.shelves.size
        and after.shelves[pot.level].id == before.shelves[earlier.level].id
    }
  }
}
