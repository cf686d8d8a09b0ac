// What the page does when the volunteer loads a piece, or moves one that's in the kiln.
import widgets/toasts
import ../rules/footprint { Point }
import ../rules/loading
import ../rules/piece { Piece }
import ../rules/plan { Pot }
import ../rules/suggestions
import ./selection
import ./shelves
import ./store

pub live suggested = suggestions.suggest(store.load, store.cart)

pub fn suggestion_for(id: Int) -> Pot? { @suggested.first_where(pot => pot.piece.id == id) }

// Puts the piece where it's suggested, or else wherever the shelves can be raised to take it.
pub fn load_piece(piece: Piece) {
  if suggestion_for(piece.id) is some(pot) { return accept(pot) }

  level = selection.level else return toasts.show("Add a shelf first.", kind: :warning)
  if shelves.rearrange(load => loading.place_anywhere(load, piece, level)) {
    selection.show_piece(piece.id)
  }
}

pub fn accept(pot: Pot) {
  if shelves.rearrange(load => loading.place(load, pot)) { selection.show_piece(pot.piece.id) }
}

pub fn accept_all() {
  pots = copy @suggested
  _ = shelves.rearrange(load => loading.place_all(load, pots))
}

pub fn take_out(id: Int) { store.change(studio => studio.take_out(id)) }

pub fn nudge(pot: Pot, across: Int, down: Int) {
  move(Pot { ..pot, at: Point { x: pot.at.x + across, y: pot.at.y + down } })
}

pub fn turn(pot: Pot) { move(Pot { ..pot, is_turned: not pot.is_turned }) }

fn move(pot: Pot) { _ = shelves.rearrange(load => loading.place_near(load, pot)) }

pub fn move_to_shelf(piece: Piece, level: Size) {
  if shelves.rearrange(load => loading.place_on(load, piece, level)) {
    selection.show_piece(piece.id)
  }
}
