// The pieces that are waiting to be fired, with the longest wait first.
import icons { Icon }
import ../rules/piece { Piece }
import ../state/carrying
import ../state/editor
import ../state/pieces
import ../state/store
import ../wording
import ./out_list { OutList }
import ./piece_title { Title }
import ./pots

// A piece that has waited this many days stands out.
const long_wait = 14

pub view Cart() {
  var search = ""
  live found = store.cart.filter(piece => wording.is_found(piece, @search))
  live matching = @found.filter(piece => store.load.plan.is_for(piece))
  live others = @found.filter(piece => not store.load.plan.is_for(piece))

  plan = store.load.plan

  <section id="cart" class="cart" aria-label="The cart" tabindex="-1">
    <header>
      <h2>"Cart " <small class="muted">"{store.cart.size} waiting"</small></h2>
      <button on.click={editor.begin_new()}><Icon name={icons.plus}/>"Add piece"</button>
    </header>
    <input
      type="search"
      aria-label="Find a piece or a member"
      placeholder="Find a piece or a member"
      value={edit @search}
    />
    <div class="cart-lists">
      if store.cart.is_empty() {
        <p class="empty">"The cart is empty. Add the pieces that members leave for firing."</p>
      } else if @found.is_empty() {
        <p class="empty">"Nothing on the cart matches that."</p>
      }
      <Group title="For this {plan.kind.noun}, cone {plan.cone.number}" waiting={@matching}/>
      <Group title="For other firings" waiting={@others}/>
    </div>
    if not pieces.suggested.is_empty() {
      <footer>
        <button on.click={pieces.accept_all()}>
          <Icon name={icons.sparkles}/>
          "Fill the gaps with {pieces.suggested.size.with_noun("piece", "pieces")}"
        </button>
      </footer>
    }
    <OutList search={@search}/>
  </section>
}

view Group(title: Str, waiting: [Piece]) {
  if waiting.is_empty() { return }
  <h3>{title}</h3>
  <ul aria-label={title}>
    for piece in waiting { <Waiting piece={piece}/> }
  </ul>
}

view Waiting(piece: Piece) {
  days = piece.days_waited(store.today)

  <li
    class="waiting"
    class.lifted={carrying.held?.id == piece.id}
    on.pointerdown={carrying.press_on_cart(piece, event)}
  >
    <pots.Thumbnail piece={piece}/>
    <div>
      <Title piece={piece}/>
      <small class="facts muted">"{piece.owner} · {wording.size(piece, store.units)}"</small>
      <small class="tags">
        <span class="wait" class.long={days >= long_wait}>
          <Icon name={icons.hourglass}/>{wording.wait(days)}
        </span>
        if pieces.suggestion_for(piece.id) is some(pot) {
          <span class="fits"><Icon name={icons.sparkles}/>"Fits shelf {pot.level + 1}"</span>
        }
      </small>
    </div>
    if store.load.plan.is_for(piece) {
      <button class="small" aria-label="Load {piece.name}" on.click={pieces.load_piece(piece)}>
        "Load"
      </button>
    } else if piece.kind() is some(kind) {
      <span class="badge">"Cone {piece.cone.number} {kind.name}"</span>
    }
  </li>
}
