// What shows while a piece is being dragged.
import ../rules/plan { Plan }
import ../state/carrying
import ../state/store
import ../wording
import ./pots

// On the shelf, the piece is drawn where it would land, or in red under the pointer if it can't.
pub view Landing(size: Int) {
  :spot(aimed) = carrying.aim else return

  if carrying.outcome is some(:accepted(load)) and load.plan.pot(aimed.piece.id) is some(pot) {
    <g class="landing"><pots.FromAbove pot={pot}/><pots.Label pot={pot} size={size}/></g>
  } else {
    <g class="landing refused"><pots.Outline footprint={aimed.footprint()} inset={0}/></g>
  }
}

// Anywhere else, a small picture of it follows the pointer.
pub view Tag() {
  piece = carrying.held else return

  if carrying.aim is :spot(_) { return }
  <div class="carried" style.left="{carrying.pointer.x}px" style.top="{carrying.pointer.y}px">
    <pots.Thumbnail piece={piece}/>
  </div>
}

pub view Forecast(id: Int) {
  match carrying.outcome {
    some(:refused(fault)) => <p class="danger">{wording.refusal(fault)}</p>
    some(:accepted(load)) => <p class="success">{forecast(store.load.plan, load.plan, id)}</p>
    none => <p class="muted">
      "Drop it on the shelf, on any shelf in the side view, or on the cart."
    </p>
  }
}

fn forecast(before: Plan, after: Plan, id: Int) -> Text {
  var text = "It fits on shelf {(after.pot(id)?.level else panic("the drop loads the piece")) + 1}."
  for level, shelf in after.shelves {
    if shelf.leg != before.shelves[level].leg {
      text.add(" Shelf {level + 1} goes on {wording.leg(shelf.leg, store.units)} posts.")
    }
  }

  text
}
