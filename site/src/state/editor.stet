// The form in which a piece is added or corrected.
import ../rules/entry { Entry }
import ../rules/form_input { Mistake }
import ../rules/members { member_key }
import ../rules/piece { Piece }
import ../rules/studio { Studio }
import ./shelves
import ./store

// An existing piece is held as it was when its form opened.
pub type Subject = new_piece | existing(Piece)

pub var subject: Subject? = none

// A form keeps what was typed if it's closed, since a stray click can close it.
var drafts = Map<Subject, Draft>()

// `owner` is how the piece's owner was spelled at the time.
data Draft { typed: Entry, owner: Text }

// A draft is still its piece's when a correction to another piece respells their owner.
fn Subject.draft_key(self) -> Subject {
  match self {
    :new_piece => :new_piece
    :existing(piece) => :existing(Piece { ..piece, owner: member_key(piece.owner) })
  }
}

pub fn begin_new() { @subject = :new_piece }
pub fn begin_correcting(piece: Piece) { @subject = :existing(piece) }

pub fn fresh_entry(opened: Subject) -> Entry {
  match opened {
    :new_piece => Entry {
      units: store.units,
      kind: store.load.plan.kind,
      cone: store.load.plan.cone,
      glaze_cone: store.current.cone_of(:glaze),
      arrived: store.today,
    }
    :existing(piece) => entry.of(piece, store.units)
  }
}

// An owner that wasn't typed in takes today's spelling, or saving would bring back the old one.
pub fn draft(opened: Subject) -> Entry? {
  kept = try @drafts.get(opened.draft_key())
  if kept.typed.owner != kept.owner { return kept.typed }
  Entry { ..kept.typed, owner: fresh_entry(opened).owner }
}

pub fn set_aside(typed: Entry) {
  closed = @subject.take() else return
  @drafts[closed.draft_key()] = Draft { typed, owner: fresh_entry(closed).owner }
}

pub fn finish() {
  if @subject.take() is some(closed) { _ = @drafts.swap_remove(closed.draft_key()) }
}

pub fn add(typed: Entry) fails Mistake {
  (piece, count) = (typed.piece(0, store.today), typed.copies())
  store.change(studio => studio.add(piece, count)) catch _ {
    fail Mistake {
      message: "The studio doesn't have enough piece numbers left, so nothing was added.",
    }
  }

  store.report(
    "Added {if count == 1 { piece.name } else { "{count} pieces" }} to the cart.",
    kind: :success,
  )
}

pub fn correct(opened: Piece, typed: Entry) fails Mistake {
  piece = typed.piece(opened.id, store.today)
  before = copy store.load
  store.change(studio => {
    if not studio.pieces.has(opened) { fail why_outdated(studio, opened) }
    studio.correct(piece)
  })

  shelves.report_returned(before)
}

pub fn delete(opened: Piece) fails Mistake {
  store.change(studio => studio.delete(opened) catch _ { fail why_outdated(studio, opened) })
  store.report("Deleted {opened.name}.")
}

fn why_outdated(newest: Studio, opened: Piece) -> Mistake {
  if newest.piece(opened.id) is none {
    Mistake { message: "This piece has been fired or deleted in another tab." }
  } else {
    Mistake { message: "This piece has been changed in another tab. Cancel, and open it again." }
  }
}
