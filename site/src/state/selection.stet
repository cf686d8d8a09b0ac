// The shelf and the piece that the volunteer is looking at.
import ../rules/plan { Plan, Pot }
import ./store

var shelf_id: Int? = none
var piece_id: Int? = none

pub live level = level_of(store.load.plan, @shelf_id)

pub live pot: Pot? =
  store.load.plan.pots.first_where(pot => pot.piece.id == @piece_id and pot.level == @level)

// If the chosen shelf has gone, or none was chosen, this gives the top round shelf.
fn level_of(plan: Plan, id: Int?) -> Size? {
  if plan.shelves.is_empty() { return none }
  plan.shelves.find_where(shelf => shelf.id == id) else Size(max(0, plan.rounds_used() - 1))
}

pub fn show_shelf(shown: Size) { show_shelf_by_id(store.load.plan.shelves.get(shown)?.id) }

pub fn show_shelf_by_id(id: Int?) { (@shelf_id, @piece_id) = (id, none) }

// Chooses a piece, and turns to its shelf if it's in the kiln.
pub fn show_piece(id: Int) {
  if store.load.plan.pot(id) is some(found) { show_shelf(found.level) }
  @piece_id = id
}

pub fn clear_piece() { @piece_id = none }
