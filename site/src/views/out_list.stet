// The pieces that are out for glazing, by member. They're folded away under the cart.
import icons { Icon }
import ../rules/piece { Piece }
import ../state/glazing { Member }
import ../state/store
import ../wording
import ./piece_title { Title }
import ./pots

// This is kept out here, so that it survives a look at another screen.
var is_unfolded = false

// While there's a search, the list is open just if that finds something in it.
pub view OutList(search: Str) {
  live found = glazing.out.count(piece => wording.is_found(piece, search))
  live is_open = if search.is_blank() { @is_unfolded } else { @found > 0 }

  <section class="out" aria-label="Out for glazing" tabindex="-1">
    <h3>
      <button
        class="plain"
        aria-expanded={@is_open}
        disabled={not search.is_blank()}
        on.click={@is_unfolded = not @is_unfolded}
      >
        <Icon name={if @is_open { icons.chevron_down } else { icons.chevron_right }}/>
        "Out for glazing "
        <small class="muted">{tally(@found, glazing.out.size)}</small>
      </button>
    </h3>
    if @is_open {
      <div class="out-lists">
        if glazing.out.is_empty() {
          <p class="muted">"After a bisque, each piece with a glaze cone is listed here."</p>
        }
        for member in glazing.members { <Group member={member} search={search}/> }
      </div>
    }
  </section>
}

fn tally(found: Int, all: Int) -> Text {
  if found == all { all.with_noun("piece", "pieces") } else { "{found} of {all}" }
}

view Group(member: Member, search: Str) {
  live found = member.pieces.filter(piece => wording.is_found(piece, search))

  if @found.is_empty() { return }
  <header>
    <h4>"{member.name} " <small class="muted">{tally(@found.size, member.pieces.size)}</small></h4>
    <button
      class="ghost small"
      aria-label="All glazed: {member.name}"
      on.click={glazing.mark_glazed(member.pieces)}
    >
      "All glazed"
    </button>
  </header>
  <ul aria-label={member.name}>
    for piece in @found { <Row piece={piece}/> }
  </ul>
}

view Row(piece: Piece) {
  days = piece.days_waited(store.today)

  <li class="bisqued">
    <pots.Thumbnail piece={piece}/>
    <div>
      <Title piece={piece}/>
      <small class="muted">"Cone {piece.cone.number} · {wording.size(piece, store.units)}"</small>
      <small class="since muted">
        "Bisqued {wording.wait(days)}{if days > 0 { " ago" } else { "" }}"
      </small>
    </div>
    <button class="small" aria-label="Glazed: {piece.name}" on.click={glazing.mark_glazed([piece])}>
      "Glazed"
    </button>
  </li>
}
