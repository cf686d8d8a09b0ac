// Reading a save or a backup.
part of studio

pub Studio is Json

// Reads what was saved, which may have been damaged or edited by hand since. Decoding tests the
// claims of the studio and of its firings.
pub fn read(text: Str) -> Studio? {
  claim if result is some(studio) { has_one_spelling(studio.pieces) }

  with_one_spelling(try json.try_decode<Studio>(text))
}

// Whatever is saved can be read at the next visit, and only a second spelling is changed.
pub proof fn reads_back(studio: Studio) {
  claim read(json.encode(studio)) == with_one_spelling(studio)
  claim if has_one_spelling(studio.pieces) { read(json.encode(studio)) == studio }
}

// Only the spelling of owners changes, so no piece moves and no past firing is touched.
fn with_one_spelling(take studio: Studio) -> Studio {
  spec before = old studio
  claim has_one_spelling(result.pieces)
  claim if has_one_spelling(before.pieces) { result == before }
  claim identical(result, Studio { ..before, pieces: result.pieces, load: result.load })
  claim members.took_first_spellings(before.pieces, result.pieces)

  spec pots = result.load.plan.pots
  claim identical(result.load.plan, Plan { ..before.load.plan, pots })
  claim pots.size == before.load.plan.pots.size and every i, was in before.load.plan.pots {
    pots[i] == Pot { ..was, piece: Piece { ..was.piece, owner: pots[i].piece.owner } }
  }

  studio.respell(members.first_of_each_member(studio.pieces))
  studio
}
