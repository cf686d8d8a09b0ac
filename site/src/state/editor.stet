// The form in which a piece is added or corrected.
import ../rules/entry { Entry, Mistake }
import ../rules/piece { Piece }
import ./shelves
import ./store

// An existing piece is held as it was when its form opened.
pub type Subject = new_piece | existing(Piece)

pub var subject: Subject? = none

// A form keeps what was typed if it's closed, since a stray click can close it.
pub var drafts = Map<Subject, Entry>()

pub fn begin_new() { @subject = :new_piece }
pub fn begin_correcting(piece: Piece) { @subject = :existing(piece) }

pub fn fresh_entry(opened: Subject) -> Entry {
  match opened {
    :new_piece => Entry { units: store.units, cone: store.load.plan.cone, arrived: store.today }
    :existing(piece) => entry.of(piece, store.units)
  }
}

pub fn set_aside(typed: Entry) {
  if @subject.take() is some(closed) { @drafts[closed] = typed }
}

pub fn finish() {
  if @subject.take() is some(closed) { _ = @drafts.swap_remove(closed) }
}

pub fn add(typed: Entry) fails Mistake {
  (piece, count) = (typed.piece(0, store.today), typed.copies())
  store.change(studio => studio.add(piece, count))
  store.report(
    "Added {if count == 1 { piece.name } else { "{count} pieces" }} to the cart.",
    kind: :success,
  )
}

pub fn correct(opened: Piece, typed: Entry) fails Mistake {
  piece = typed.piece(opened.id, store.today)
  before = copy store.load
  store.change(studio => {
    newest = studio.piece(opened.id)
      else fail Mistake { message: "This piece has been fired or deleted in another tab." }
    if newest != opened {
      fail Mistake {
        message: "This piece has been changed in another tab. Cancel, and open it again.",
      }
    }

    studio.correct(piece)
  })

  shelves.report_returned(before)
}

pub fn delete(id: Int) {
  name = store.current.piece(id)?.name else return
  store.change(studio => studio.delete(id))
  store.report("Deleted {name}.")
}
