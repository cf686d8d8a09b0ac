// What the page does when the volunteer changes the shelves.
import locale
import extra/sortable
import widgets/toasts
import ../rules/faults { Fault }
import ../rules/kiln { Shape }
import ../rules/load { Load }
import ../rules/piece { Cone, Kind }
import ../rules/shelving
import ../rules/studio { Outdated }
import ../wording
import ./selection
import ./store

pub fn add(shape: Shape) {
  id = shelving.next_shelf_id(store.load)
  if rearrange(load => shelving.add_shelf(load, shape)) { selection.show_shelf_by_id(id) }
}

pub fn remove(id: Int) { _ = rearrange(load => shelving.remove_shelf(load, id)) }

pub fn reorder(move: sortable.Move<Int>) {
  _ = rearrange(load => {
    var order = copy load.plan.shelves
    move.apply(edit order, shelf => shelf.id)
    shelving.with_shelves(load, order)
  })
}

pub fn set_kind(kind: Kind) {
  before = copy store.load
  store.change(studio => studio.set_kind(kind))
  report_returned(before)
}

pub fn set_cone(cone: Cone) {
  before = copy store.load
  store.change(studio => studio.set_cone(before.plan.kind, cone))
  report_returned(before)
}

pub fn empty() {
  _ = rearrange(load => shelving.emptied(load, load.plan.kind, load.plan.cone))
}

pub action pack() {
  skip if running

  // A long cart takes a second or two, so the button is given time to show that it's busy.
  await sleep(50ms)
  day = store.today
  store.change(studio => studio.pack(day))
  left_out = store.cart.count(piece => store.load.plan.is_for(piece))
  packed = "Packed {store.load.plan.pots.size.with_noun("piece", "pieces")}"
  store.report(
    if left_out == 0 { "{packed}." } else { "{packed}, and left {left_out} on the cart." }
  )
}

// Changes the load, and says why not if that's refused, or else which pieces had to come out.
pub fn rearrange(make_load: pure fn(Load) -> Load fails Fault) -> Bool {
  before = copy store.load
  store.change(studio => studio.set_load(make_load(studio.load))) catch e {
    reason = match e {
      Fault(fault) => wording.refusal(fault)
      Outdated(_) => "That piece was changed in another tab, so look it over again."
    }

    toasts.show(reason, kind: :warning)
    return false
  }

  report_returned(before)
  true
}

pub fn report_returned(before: Load) {
  names = store.cart.filter(piece => before.plan.pot(piece.id) is not none).map(piece => piece.name)
  if names.is_empty() { return }

  pieces = if names.size <= 3 { locale.list(names) } else { "{names.size} pieces" }
  toasts.show(
    "{pieces} went back to the cart.",
    kind: if store.is_stored { :info } else { :warning },
  )
}
