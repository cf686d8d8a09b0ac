// Who counts as one member, and which spelling of their name wins.
//
// Names that differ only in case or spacing are one member's. A bill goes by spelling, so a studio
// keeps just one among each member's unfired pieces:
//
// 1. A piece that's added, or given to another member, takes the spelling that's already known.
// 2. If a correction changes just the case or spacing of a piece's owner, that spelling wins.
// 3. If a save has several spellings, that of the piece which was added first wins.
//
// A past firing is never respelled.
import unicode
import ./piece { Piece }
import ./shares { owners_of }

// Two names are one member's if they have the same key. `unicode.words` knows every kind of space
// but the zero-width one.
pub fn member_key(name: Str) -> Text {
  unicode.name_key(unicode.words(name.replace("\u{200b}", " ")).join(" "))
}

// Each member's known spelling. It's that of their unfired pieces, or if they have none, the first
// in `billed`, which has the names on past bills from the oldest on.
pub fn known_names(pieces: [Piece], billed: [Text]) -> List<Text> {
  claim owners_of(pieces).is_prefix_of(result)

  var names = owners_of(pieces)
  var keys = Set.of(names.map(name => member_key(name)))
  for name in Set.of(billed) {
    if keys.has(member_key(name)) { continue }
    keys.add(member_key(name))
    names.push(name)
  }

  names
}

// This is rule 1. A new member's name stays as it was typed.
pub fn known_spelling(typed: Str, known: [Text]) -> Text {
  known.first_where(name => member_key(name) == member_key(typed)) else "{typed}"
}

// Whether rule 2 applies.
pub fn respells_owner(was: Piece, corrected: Piece) -> Bool {
  was.owner != corrected.owner and member_key(was.owner) == member_key(corrected.owner)
}

// Members' keys, each with the piece whose spelling is to win.
pub type Winners = Map<Text, Piece>

// By rule 2, the corrected piece wins, and no other member is respelled.
pub fn only_winner(corrected: Piece) -> Winners {
  var winners = Map<Text, Piece>()
  winners[member_key(corrected.owner)] = corrected
  winners
}

// By rule 3, each member's piece with the lowest number wins.
pub fn first_of_each_member(pieces: [Piece]) -> Winners {
  claim every key, first in result { pieces.has(first) and member_key(first.owner) == key }
  claim every piece in pieces {
    result.get(member_key(piece.owner)) is some(first) and first.id <= piece.id
  }

  var firsts = Map<Text, Piece>()
  for piece in pieces {
    key = member_key(piece.owner)
    if firsts.get(key) is some(first) and first.id <= piece.id { continue }
    firsts[key] = piece
  }

  firsts
}

// A piece whose member has no winner is left as it is.
pub fn respelled(piece: Piece, winners: Winners) -> Piece {
  Piece { ..piece, owner: winners.get(member_key(piece.owner))?.owner else piece.owner }
}

// The rest is only for the prover. The studio's claims use it to check the code above.

pub spec fn is_same_member(a: Str, b: Str) -> Bool { a == b or member_key(a) == member_key(b) }

pub spec fn has_one_spelling(pieces: [Piece]) -> Bool {
  every a in pieces {
    every b in pieces { a.owner == b.owner or not is_same_member(a.owner, b.owner) }
  }
}

// Whether the correction keeps the piece's member, and spells their name in another way.
pub spec fn is_respelling(pieces: [Piece], piece: Piece) -> Bool {
  any was in pieces {
    was.id == piece.id and was.owner != piece.owner and is_same_member(was.owner, piece.owner)
  }
}

// What a correction leaves of another piece.
pub spec fn after_correcting(pieces: [Piece], piece: Piece, other: Piece) -> Piece {
  is_theirs = is_respelling(pieces, piece) and is_same_member(other.owner, piece.owner)
  if is_theirs { Piece { ..other, owner: piece.owner } } else { other }
}

// Each piece has taken the spelling of its member's that was added first, and is otherwise the
// same.
pub spec fn took_first_spellings(before: [Piece], after: [Piece]) -> Bool {
  after.size == before.size and every i, was in before {
    any first in before {
      is_first_of_member(before, first, was.owner)
        and after[i] == Piece { ..was, owner: first.owner }
    }
  }
}

spec fn is_first_of_member(pieces: [Piece], first: Piece, name: Str) -> Bool {
  is_same_member(first.owner, name) and every other in pieces {
    first.id <= other.id or not is_same_member(other.owner, name)
  }
}
