// Phrases that several parts of the page share.
import text_search
import ./rules/faults { Fault }
import ./rules/piece { Piece }
import ./rules/plan { Leg, Plan }
import ./rules/units { Units }

pub fn refusal(fault: Fault) -> Text {
  match fault {
    :out_of_order => "Round shelves have to go under the half shelves."
    :too_few_rounds => "The studio has no more round shelves."
    :too_few_halves => "The studio has no more half shelves."
    :too_few_posts => "The studio doesn't have the posts for that."
    :above_lid => "The stack would be too tall for the lid."
    :out_for_glazing => "That piece is out for glazing."
    :wrong_kind(needed) => "That piece needs a {needed.noun}."
    :wrong_cone => "That piece needs a different firing temperature."
    :off_shelf => "It would hang over the edge of the shelf."
    :on_post => "A post stands there."
    :under_low_shelf => "The shelf above is too low."
    :loaded_twice => "That piece is in the kiln already."
    :no_room => "There's no room for it on that shelf."
    :no_room_anywhere => "No shelf has room for it. Try adding a shelf, or taking something out."
    :touches(neighbor) => "It would be too close to {neighbor}."
  }
}

// Such as "Cone 04 bisque".
pub fn firing(plan: Plan) -> Text { "Cone {plan.cone.number} {plan.kind.noun}" }

pub fn size(piece: Piece, units: Units) -> Text {
  width = units.number(piece.width)
  height = units.length(piece.height)
  if piece.form.outline == :round {
    "{width} × {height}"
  } else {
    "{width} × {units.number(piece.depth)} × {height}"
  }
}

// Such as "10 cm", or "15 + 5 cm" for two posts that are stacked.
pub fn leg(posts: Leg, units: Units) -> Text {
  "{posts.map(height => units.number(height)).join(" + ")} {units.symbol}"
}

pub fn wait(days: Int) -> Text {
  if days == 0 { "today" } else { days.with_noun("day", "days") }
}

// A search looks in the words that a list shows for a piece: its name and its owner.
pub fn is_found(piece: Piece, search: Str) -> Bool {
  text_search.contains("{piece.name} {piece.owner}", search.trim())
}
