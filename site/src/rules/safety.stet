// What makes a plan safe to fire. These definitions are only for the prover, and never run.
// faults.stet has the code that's proved to agree with them.
import ./piece { Piece }
import ./plan { Plan, Pot }

pub spec fn is_safe(plan: Plan) -> Bool {
  is_in_order(plan)
    and is_within_stock(plan)
    and is_under_lid(plan)
    and (every pot in plan.pots { belongs(plan, pot) })
    and are_all_apart(plan, plan.pots)
}

// No round shelf is above a half, and no two shelves have the same id.
pub spec fn is_in_order(plan: Plan) -> Bool {
  every upper in 0..plan.shelves.size {
    every lower in 0..upper {
      (plan.shelves[upper].shape != :round or plan.shelves[lower].shape == :round)
        and plan.shelves[upper].id != plan.shelves[lower].id
    }
  }
}

// The stack uses no more shelves of either kind, and no more posts of any height, than are owned.
pub spec fn is_within_stock(plan: Plan) -> Bool {
  plan.rounds_used() <= plan.kiln.round_shelves
    and plan.halves_used() <= plan.kiln.half_shelves
    and every height: Int { plan.posts_used(height) <= plan.kiln.posts_owned(height) }
}

pub spec fn is_under_lid(plan: Plan) -> Bool {
  every level in 0..plan.shelves.size {
    plan.surface(level) + plan.kiln.headroom <= plan.kiln.height
  }
}

// A bisque takes only raw clay, and a glaze firing only what's been glazed, each at its own cone.
pub spec fn is_right_firing(plan: Plan, piece: Piece) -> Bool {
  piece.cone == plan.cone
    and if plan.kind == :bisque { piece.stage is :raw(_) } else { piece.stage == :glazed }
}

// All that a pot needs, apart from room among the other pots.
pub spec fn belongs(plan: Plan, pot: Pot) -> Bool {
  is_right_firing(plan, pot.piece)
    and pot.level < plan.shelves.size
    and plan.kiln.holds(plan.shelves[pot.level].shape, pot.footprint())
    and clears_posts(plan, pot)
    and clears_overhead(plan, pot)
}

pub spec fn clears_posts(plan: Plan, pot: Pot) -> Bool {
  every upper in pot.level + 1..plan.shelves.size {
    if plan.stands_on(upper, pot.level) {
      every post in plan.kiln.post_spots(plan.shelves[upper].shape) {
        pot.footprint().clears(post, plan.kiln.gap)
      }
    }
  }
}

// The pot has its headroom under the lid, and under every higher shelf that reaches over it.
pub spec fn clears_overhead(plan: Plan, pot: Pot) -> Bool {
  require pot.level < plan.shelves.size

  reach = plan.surface(pot.level) + pot.piece.height + plan.kiln.headroom
  reach <= plan.kiln.height and every upper in pot.level + 1..plan.shelves.size {
    if plan.kiln.covers(plan.shelves[upper].shape, pot.footprint()) {
      reach <= plan.underside(upper)
    }
  }
}

// They're different pieces, and if they share a shelf, there's a gap between them.
pub spec fn are_apart(plan: Plan, a: Pot, b: Pot) -> Bool {
  a.piece.id != b.piece.id
    and (a.level != b.level or a.footprint().clears(b.footprint(), plan.kiln.gap))
}

pub spec fn are_all_apart(plan: Plan, pots: [Pot]) -> Bool {
  every later in 0..pots.size {
    every earlier in 0..later { are_apart(plan, pots[later], pots[earlier]) }
  }
}
