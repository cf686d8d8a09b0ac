// Dragging a piece. Nothing is changed until the drop, so a drag that's interrupted leaves no
// trace.
import page
import extra/sortable/dragging
import ../frames { Frame }
import ../rules/faults { Fault }
import ../rules/footprint { Point }
import ../rules/load { Load }
import ../rules/loading
import ../rules/piece { Piece }
import ../rules/plan { Pot }
import ./pieces
import ./selection
import ./shelves
import ./store

// What the pointer is over: a spot on the chosen shelf, a shelf in the cutaway, or the cart.
pub type Aim = spot(Pot) | shelf(Size) | cart | nowhere

pub type Outcome = accepted(Load) | refused(Fault)

var held_id: Int? = none

// The way from the pointer to the piece's middle, so that it doesn't jump when it's picked up.
var grip = (0, 0)

pub var aim = Aim.nowhere

live drag = dragging.drag<Int>(
  on.lift: lift(value),
  on.follow: follow(),
  on.drop: drop(),
  on.cancel: let_go(),
)

pub live held: Piece? = if @held_id is some(id) { store.current.piece(id) } else { none }
pub live pointer = @drag.pointer

// What a drop would do now.
pub live outcome: Outcome? = if @held is some(piece) and @aim is :spot(_) | :shelf(_) {
  Outcome.accepted(dropped(store.load, piece, @aim)) catch fault { Outcome.refused(fault) }
} else {
  none
}

fn dropped(load: Load, piece: Piece, target: Aim) -> Load fails Fault {
  match target {
    :spot(pot) => loading.place_near(load, Pot { ..pot, piece })
    :shelf(level) => loading.place_on(load, piece, level)
    :cart => loading.take_out(load, piece.id)
    :nowhere => load
  }
}

pub fn press_on_cart(piece: Piece, press: PointerEvent) {
  if @drag.begin(piece.id, press.handle) { @grip = (0, 0) }
}

pub fn press_on_shelf(pot: Pot, press: PointerEvent) {
  if not @drag.begin(pot.piece.id, press.handle, on_handle: true) { return }
  selection.show_piece(pot.piece.id)
  (x, y) = point_on_shelf(press.client_x, press.client_y) else (Int(pot.at.x), Int(pot.at.y))
  @grip = (pot.at.x - x, pot.at.y - y)
}

fn lift(id: Int) {
  @held_id = id
  follow()
}

fn follow() {
  @aim = if @held is some(piece) { aim_at(piece, @pointer.x, @pointer.y) } else { :nowhere }
}

fn aim_at(piece: Piece, x: F64, y: F64) -> Aim {
  plan = store.load.plan
  if selection.level is some(level) and point_on_shelf(x, y) is some((across, down)) {
    at = Point { x: across + @grip.0, y: down + @grip.1 }
    return :spot(Pot { piece, level, at, is_turned: plan.pot(piece.id)?.is_turned else false })
  }

  if point_in("#cutaway", frames.from_front(plan.kiln), x, y) is some((across, down))
      and frames.shelf_under(plan, across, down) is some(level) {
    return :shelf(level)
  }

  is_over_cart =
    page.rect("#cart") is some(box) and box.overlaps(page.Rect { x, y, width: 1.0, height: 1.0 })
  if is_over_cart { :cart } else { :nowhere }
}

fn point_on_shelf(x: F64, y: F64) -> (Int, Int)? {
  point_in("#shelf-plan", frames.from_above(store.load.plan.kiln), x, y)
}

fn point_in(selector: Str, frame: Frame, x: F64, y: F64) -> (Int, Int)? {
  frame.point_at(try page.rect(selector), x, y)
}

fn drop() {
  (carried, target) = (copy @held, copy @aim)
  let_go()
  piece = carried else return
  match target {
    :nowhere => {}
    :cart => if store.load.plan.pot(piece.id) is not none { pieces.take_out(piece.id) }
    :spot(_) | :shelf(_) => if shelves.rearrange(load => dropped(load, piece, target)) {
      selection.show_piece(piece.id)
    }
  }
}

fn let_go() { (@held_id, @aim) = (none, :nowhere) }

task cancel_on_escape {
  run while @held_id is not none

  await Window.wait_for_key("Escape")
  @drag.stop()
  let_go()
}
