// Packs the whole kiln, so as to end the most waiting. This is a rule of thumb, and a person can
// often squeeze in more. It has three steps, each with a file of its own in packing/:
//
// 1. `best_layout` tries each way of shelving an empty kiln, with the front of the queue.
// 2. `fill_spare_room` gives what room is left on those shelves to the rest of the queue.
// 3. `add_shelves` adds more shelves for the pieces that are still out.
import time { Date }
import ./changes { is_same_firing, only_adds, only_loads }
import ./kiln { Kiln, Shape }
import ./load { Load }
import ./loading
import ./piece { Piece, longest_waiting_first }
import ./plan { Plan, Shelf }
import ./posts { restack }
import ./shelving
import ./suggestions

part packing/layouts, packing/spare_room, packing/extra_shelves

// Packing adds no shelf beyond these, however many the studio owns.
const most_rounds = 8
const most_halves = 8

// Each piece counts as having waited this much longer, so that one from today is worth packing too.
// A piece that has waited a week is then as urgent as four of those.
const head_start_days = 7

// Starts over from an empty kiln. It also takes the given load through steps 2 and 3, and keeps
// that instead if it ends more waiting.
pub fn pack(load: Load, pieces: [Piece], today: Date) -> Load {
  claim only_loads(load.plan, result.plan, pieces)
  claim every piece in pieces { not suggestions.has_gap(result, piece) }

  empty = Load.empty(copy load.plan.kiln, load.plan.kind, load.plan.cone)
  queue = longest_waiting_first(
    pieces.filter(piece => load.plan.is_for(piece) and fits_alone(empty, piece))
  )
  var fresh = copy empty
  for order in Order.all {
    invariant only_loads(load.plan, fresh.plan, pieces)

    packed = fill_spare_room(best_layout(empty, queue, order, today), queue)
    if worth(packed, today) >= worth(fresh, today) { fresh = packed }
  }

  var best = add_shelves(fresh, queue, today)

  // The given load has to be ahead already, or it could win by adding shelves without the pieces
  // that head the queue.
  kept = fill_spare_room(copy load, queue)
  if worth(kept, today) > worth(fresh, today) {
    fuller = add_shelves(kept, queue, today)
    if worth(fuller, today) > worth(best, today) { best = fuller }
  }

  prove only_adds(load.plan, best.plan, pieces)

  // Taking out a bare shelf can open a gap.
  fill_gaps(without_bare_shelves(best), pieces)
}

// A half shelf takes fewer posts, so it may stand lower than a round one, or where that can't at
// all.
fn fits_alone(empty: Load, piece: Piece) -> Bool {
  [Shape.round, :left].any(shape => {
    _ = loading.place_on(shelved(empty, [shape]), piece, 0) catch _ { return false }
    true
  })
}

// Urgency grows faster than the wait does, so a big piece can't be passed over for small ones
// forever.
fn urgency(piece: Piece, today: Date) -> Int { (piece.days_waited(today) + head_start_days).pow(2) }

// How much waiting a load ends. This is how any two loads are compared.
fn worth(load: Load, today: Date) -> Int { load.plan.pots.sum(pot => urgency(pot.piece, today)) }

fn left_out(load: Load, pieces: [Piece]) -> List<Piece> {
  pieces.filter(piece => load.plan.pot(piece.id) is none)
}

// The bare shelves all stay in, if taking them out would put a piece out too.
fn without_bare_shelves(load: Load) -> Load {
  used = load.plan.shelves.filter(
    shelf => load.plan.pots.any(pot => load.plan.shelves[pot.level].id == shelf.id)
  )
  trimmed = shelving.with_shelves(load, used) catch _ { return load }
  if trimmed.plan.pots.size == load.plan.pots.size { trimmed } else { load }
}
