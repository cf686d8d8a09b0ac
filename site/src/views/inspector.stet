// The bar under the shelf, which describes the chosen piece or says what to do next.
import icons { Icon }
import widgets/menus
import ../rules/plan { Plan, Pot }
import ../state/carrying
import ../state/editor
import ../state/pieces
import ../state/selection
import ../state/store
import ../wording
import ./carried
import ./pots

pub view Inspector(plan: Plan) {
  <div id="inspector" class="inspector" role="group" aria-label="The chosen piece" tabindex="-1">
    if carrying.held is some(piece) {
      <carried.Forecast id={piece.id}/>
    } else if selection.pot is some(pot) {
      <Chosen plan={plan} pot={pot}/>
    } else {
      <p class="muted">
        "Drag pieces here from the cart, and the posts adjust. Click a dashed green outline to take a suggestion."
      </p>
    }
  </div>
}

view Chosen(plan: Plan, pot: Pot) {
  piece = pot.piece

  <pots.Thumbnail piece={piece}/>
  <div class="about">
    <strong>{piece.name}</strong>
    <small class="muted">
      "{piece.owner} · {wording.size(piece, store.units)} · {store.units.length(plan.clearance(pot))} clear above"
    </small>
  </div>
  if piece.width != piece.depth {
    <button class="icon" aria-label="Turn" data-tip="Turn" on.click={pieces.turn(pot)}>
      <Icon name={icons.rotate_cw}/>
    </button>
  }
  <menus.Menu
    class="icon"
    aria-label="Move to another shelf"
    data-tip="Move to another shelf"
    disabled={plan.shelves.size < 2}
  >
    view label() { <Icon name={icons.arrow_up_down}/> }
    for level, shelf in reverse plan.shelves {
      <menus.MenuItem disabled={level == pot.level} on.click={pieces.move_to_shelf(piece, level)}>
        "Shelf {level + 1}, {shelf.shape.label}"
      </menus.MenuItem>
    }
  </menus.Menu>
  <button
    class="icon"
    aria-label="Edit {piece.name}"
    data-tip="Edit"
    on.click={editor.begin_correcting(piece)}
  >
    <Icon name={icons.pencil}/>
  </button>
  <button on.click={pieces.take_out(piece.id)}>"Take out"</button>
}
