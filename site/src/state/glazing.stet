// The pieces that are out with their owners for glazing.
import locale
import widgets/toasts
import ../rules/members { member_key }
import ../rules/piece { Piece }
import ./store

pub data Member { key name: Text, pieces: List<Piece> }

pub live out = store.current.out()
pub live members = by_member(@out)

fn by_member(pieces: [Piece]) -> List<Member> {
  var found = Map<Text, Member>()
  for piece in pieces {
    edit member =
      found.get_or_insert(member_key(piece.owner), Member { name: piece.owner, pieces: [] })
    member.pieces.push(piece)
  }

  var sorted = found.values()
  locale.sort_by(edit sorted, member => member.name)
  sorted
}

pub fn mark_glazed(take pieces: List<Piece>) {
  day = store.today
  what = if pieces.size == 1 { "{pieces[0].name}" } else { "{pieces.size} pieces" }
  store.change(studio => studio.mark_glazed(pieces, day)) catch _ {
    return toasts.show(
      "What's out for glazing was changed in another tab, so look it over again.",
      kind: :warning,
    )
  }

  store.report("Put {what} on the cart.", kind: :success)
}
