// Finds what's wrong with a plan. Each check is proved to pass exactly when its rule holds, so it
// neither lets a bad plan through nor turns a good one down.
import ./piece { Kind, Piece }
import ./plan { Plan, Pot }
import ./safety

pub type Fault =
  | out_of_order
  | too_few_rounds
  | too_few_halves
  | too_few_posts
  | above_lid
  | out_for_glazing
  | wrong_kind(needed: Kind)
  | wrong_cone
  | off_shelf
  | on_post
  | under_low_shelf
  | loaded_twice
  | no_room
  | no_room_anywhere
  | touches(neighbor: Text)

pub fn in_plan(plan: Plan) -> Fault? {
  claim (result is none) == safety.is_safe(plan)

  if in_stack(plan) is some(fault) { return fault }
  for index, pot in plan.pots {
    if in_pot(plan, pot, plan.pots[..index]) is some(fault) { return fault }
  }

  none
}

fn in_stack(plan: Plan) -> Fault? {
  claim (result is none)
    == (safety.is_in_order(plan) and safety.is_within_stock(plan) and safety.is_under_lid(plan))

  if not is_in_order(plan) { return :out_of_order }
  if plan.rounds_used() > plan.kiln.round_shelves { return :too_few_rounds }
  if plan.halves_used() > plan.kiln.half_shelves { return :too_few_halves }
  if not has_enough_posts(plan) { return :too_few_posts }
  for level in 0..plan.shelves.size {
    if plan.surface(level) + plan.kiln.headroom > plan.kiln.height { return :above_lid }
  }

  none
}

fn is_in_order(plan: Plan) -> Bool {
  claim result == safety.is_in_order(plan)

  for level, shelf in plan.shelves {
    below = plan.shelves[..level]
    if shelf.shape == :round and below.any(other => other.shape != :round) { return false }
    if below.any(other => other.id == shelf.id) { return false }
  }

  true
}

fn has_enough_posts(plan: Plan) -> Bool {
  claim result == every height: Int { plan.posts_used(height) <= plan.kiln.posts_owned(height) }

  plan.shelves.all(shelf => {
    shelf.leg.all(height => plan.posts_used(height) <= plan.kiln.posts_owned(height))
  })
}

pub fn in_piece(plan: Plan, piece: Piece) -> Fault? {
  claim (result is none) == safety.is_right_firing(plan, piece)

  needed = piece.kind() else return :out_for_glazing
  if needed != plan.kind { return :wrong_kind(needed) }
  if piece.cone != plan.cone { :wrong_cone } else { none }
}

pub fn in_pot(plan: Plan, pot: Pot, others: [Pot]) -> Fault? {
  claim (result is none)
    == (safety.belongs(plan, pot) and every other in others { safety.are_apart(plan, pot, other) })

  if in_piece(plan, pot.piece) is some(fault) { return fault }
  shelf = plan.shelves.get(pot.level) else return :off_shelf
  if not plan.kiln.holds(shelf.shape, pot.footprint()) { return :off_shelf }
  if is_on_post(plan, pot) { return :on_post }
  if among(plan, pot, others) is some(fault) { return fault }
  overhead(plan, pot)
}

fn is_on_post(plan: Plan, pot: Pot) -> Bool {
  claim result == not safety.clears_posts(plan, pot)

  footprint = pot.footprint()
  for upper in pot.level + 1..plan.shelves.size {
    if not plan.stands_on(upper, pot.level) { continue }
    posts = plan.kiln.post_spots(plan.shelves[upper].shape)
    if posts.any(post => not footprint.clears(post, plan.kiln.gap)) { return true }
  }

  false
}

fn among(plan: Plan, pot: Pot, others: [Pot]) -> Fault? {
  claim (result is none) == every other in others { safety.are_apart(plan, pot, other) }

  footprint = pot.footprint()
  for other in others {
    if other.piece.id == pot.piece.id { return :loaded_twice }
    if other.level == pot.level and not footprint.clears(other.footprint(), plan.kiln.gap) {
      return :touches(other.piece.name)
    }
  }

  none
}

fn overhead(plan: Plan, pot: Pot) -> Fault? {
  require pot.level < plan.shelves.size
  claim (result is none) == safety.clears_overhead(plan, pot)

  footprint = pot.footprint()
  reach = plan.surface(pot.level) + pot.piece.height + plan.kiln.headroom
  if reach > plan.kiln.height { return :above_lid }
  for upper in pot.level + 1..plan.shelves.size {
    is_over = plan.kiln.covers(plan.shelves[upper].shape, footprint)
    if is_over and reach > plan.underside(upper) { return :under_low_shelf }
  }

  none
}
