// The form in which a piece is added or corrected.
import widgets/toasts
import ../rules/entry { Entry, Mistake }
import ../rules/piece { Piece }
import ./shelves
import ./store

// An existing piece is held as it was when its form opened.
pub type Subject = new_piece | existing(Piece)

pub var subject: Subject? = none

// A new piece's form keeps what was typed if it's closed, since a stray click can close it.
var unfinished: Entry? = none

pub fn begin_new() { @subject = :new_piece }
pub fn begin_correcting(piece: Piece) { @subject = :existing(piece) }

pub fn first_entry() -> Entry {
  if @subject is some(:existing(piece)) { return entry.of(piece, store.units) }

  @unfinished else Entry { units: store.units, cone: store.load.plan.cone, arrived: store.today }
}

pub fn close(typed: Entry) {
  if @subject == :new_piece {
    @unfinished = if typed.width.is_blank() and typed.name.is_blank() { none } else { typed }
  }

  @subject = none
}

pub fn finish() { (@subject, @unfinished) = (none, none) }

pub fn add(typed: Entry) fails Mistake {
  (piece, count) = (typed.piece(0, store.today), typed.copies())
  store.change(studio => studio.add(piece, count))
  toasts.show(
    "Added {if count == 1 { piece.name } else { "{count} pieces" }} to the cart.",
    kind: :success,
  )
}

pub fn correct(opened: Piece, typed: Entry) fails Mistake {
  piece = typed.piece(opened.id, store.today)
  before = copy store.load
  store.change(studio => {
    newest = studio.piece(opened.id) else fail Mistake { message: "This piece has been fired or deleted in another tab." }
    if newest != opened {
      fail Mistake { message: "This piece has been changed in another tab. Cancel, and open it again." }
    }

    studio.correct(piece)
  })

  shelves.report_returned(before)
}

pub fn delete(id: Int) {
  name = store.current.piece(id)?.name else return
  toasts.show("Deleted {name}.")
  store.change(studio => studio.delete(id))
}
