// Packs the whole kiln. It tries several ways of shelving it, and keeps the one that's fairest to
// the queue. This is a rule of thumb, and a person can often squeeze in more.
import ./kiln { Kiln, Shape }
import ./load { Load }
import ./loading
import ./piece { Cone, Piece, longest_waiting_first }
import ./plan { Plan, Shelf }
import ./posts { restack }
import ./shelving
import ./suggestions

const most_rounds = 8
const most_halves = 8

// About how much of a shelf, in percent, the boxes around its pieces can cover.
const usual_cover = 75

pub fn pack(kiln: Kiln, cone: Cone, pieces: [Piece]) -> Load {
  queue = longest_waiting_first(pieces.filter(piece => piece.cone == cone))
  var best = Load.empty(kiln, cone)
  for shapes in layouts(kiln) {
    if best.plan.pots.size == queue.size { break }
    shelves = List.filled_by(shapes.size, i => Shelf { id: i + 1, shape: shapes[i], leg: [1] })
    bare = restack(Plan { kiln, cone, shelves }) catch _ { continue }
    packed = filled(bare, queue)
    if who_gets_in(packed, queue) > who_gets_in(best, queue) { best = packed }
  }

  without_bare_shelves(best)
}

// Lists are compared from the front, so the fairer of two loads is the one that takes the longest
// waiting piece that the other leaves out.
fn who_gets_in(load: Load, queue: [Piece]) -> List<Bool> {
  queue.map(piece => load.plan.pots.any(pot => pot.piece.id == piece.id))
}

// The ways to shelve the kiln, with the fewest shelves first. The halves make one tower, which
// leaves the other side open for tall pieces, or else they make two.
fn layouts(kiln: Kiln) -> List<List<Shape>> {
  var found = List<List<Shape>>()
  for rounds in 0..=min(kiln.round_shelves, most_rounds) {
    for halves in 0..=min(kiln.half_shelves, most_halves) {
      base = List.filled(rounds, Shape.round)
      if halves <= most_halves / 2 { found.push(base + List.filled(halves, Shape.left)) }
      if halves >= 2 and halves % 2 == 0 {
        found.push(base + List.filled_by(halves, i => if i % 2 == 0 { Shape.left } else { :right }))
      }
    }
  }

  found.sorted_by(shapes => shapes.size)
}

// The pieces at the front of the queue go in tallest first, so that like heights share a shelf.
// The rest then take what gaps are left, in their turn.
fn filled(take load: Load, queue: [Piece]) -> Load {
  front = likely_to_fit(load.plan, queue)
  for piece in queue[..front].sorted_by(piece => -piece.height) + queue[front..] {
    if suggestions.gap_for(load, piece) is some(pot) and load.add(pot) { continue }
    for level in reverse 0..load.plan.shelves.size {
      load = loading.place_on(load, piece, level) catch _ { continue }
      break
    }
  }

  load
}

fn likely_to_fit(plan: Plan, queue: [Piece]) -> Size {
  half_area = plan.kiln.shelf_radius().pow(2) * 157 / 100
  var area_left = (2 * plan.rounds_used() + plan.halves_used()) * half_area * usual_cover / 100
  for count, piece in queue {
    area_left -= piece.width * piece.depth
    if area_left < 0 { return count }
  }

  queue.size
}

fn without_bare_shelves(load: Load) -> Load {
  used = load.plan.shelves.filter(
    shelf => load.plan.pots.any(pot => load.plan.shelves[pot.level].id == shelf.id)
  )
  trimmed = shelving.with_shelves(load, used) catch _ { return load }
  if trimmed.plan.pots.size == load.plan.pots.size { trimmed } else { load }
}
