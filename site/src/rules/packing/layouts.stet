// Step 1 of packing: chooses the shelves, by trying each layout with the front of the queue.
part of packing

// About how much of the shelves' area, and of the kiln's volume, the boxes around the pieces can
// take up. These are percentages.
const usual_cover = 75
const usual_fill = 50

// Half of π, in hundredths. A half shelf's area is that times the square of its radius.
const half_pi = 157

// A piece counts as flat, like a platter, if it's more than this many times as wide as it's tall.
const flat_ratio = 5

// Pieces go in from the tallest down, so that like heights share a shelf. But a platter may then
// find no whole shelf left, so it's worth trying the flat, wide pieces first too.
type Order = tallest_first | platters_first

// Of two layouts that end as much waiting, this keeps the one with fewer shelves.
fn best_layout(empty: Load, queue: [Piece], order: Order, today: Date) -> Load {
  proved require empty.plan.pots.is_empty()
  claim is_same_firing(empty.plan, result.plan)
  claim every pot in result.plan.pots { queue.has(pot.piece) }

  var best = copy empty
  for shapes in layouts(empty.plan.kiln) {
    if best.plan.pots.size == queue.size { break }
    bare = shelved(empty, shapes) catch _ { continue }
    front = queue[..likely_to_fit(bare.plan, queue)]
    best = outdo(worth(best, today), bare, front, order, today) else continue
  }

  best
}

// The ways to shelve the kiln, with the fewest shelves first. The halves make one tower, which
// leaves the other side open for tall pieces, or else they make two.
fn layouts(kiln: Kiln) -> List<List<Shape>> {
  var found = List<List<Shape>>()
  for rounds in 0..=min(kiln.round_shelves, most_rounds) {
    for halves in 0..=min(kiln.half_shelves, most_halves) {
      base = List.filled(rounds, Shape.round)
      if halves <= most_halves / 2 { found.push(base + List.filled(halves, Shape.left)) }
      if halves >= 2 and halves % 2 == 0 {
        found.push(base + List.filled_by(halves, i => if i % 2 == 0 { Shape.left } else { :right }))
      }
    }
  }

  found.sorted_by(shapes => shapes.size)
}

fn shelved(empty: Load, shapes: [Shape]) -> Load {
  shelves = List.filled_by(shapes.size, i => Shelf(i + 1, shapes[i]))
  restack(Plan { ..copy empty.plan, shelves })
}

// How many pieces from the front of the queue these shelves are likely to take.
fn likely_to_fit(plan: Plan, queue: [Piece]) -> Size {
  half_area = plan.kiln.shelf_radius().pow(2) * half_pi / 100
  var area_left = (2 * plan.rounds_used() + plan.halves_used()) * half_area * usual_cover / 100
  var space_left = 2 * half_area * plan.kiln.height * usual_fill / 100
  for count, piece in queue {
    area_left -= piece.width * piece.depth
    space_left -= piece.space()
    if count > 0 and (area_left < 0 or space_left < 0) { return count }
  }

  queue.size
}

// Loads the pieces, and gives up as soon as the load can't be worth more than `target`.
fn outdo(target: Int, take load: Load, pieces: [Piece], order: Order, today: Date) -> Load? {
  claim if result is some(packed) { only_loads((old load).plan, packed.plan, pieces) }

  var within_reach = pieces.sum(piece => urgency(piece, today))
  for piece in pieces.sorted_by(piece => (not goes_first(piece, order), -piece.height)) {
    if within_reach <= target { return none }
    load = try_piece(load, piece, from_bottom: goes_first(piece, order))
    if load.plan.pot(piece.id) is none { within_reach -= urgency(piece, today) }
  }

  if within_reach > target { load } else { none }
}

fn goes_first(piece: Piece, order: Order) -> Bool {
  order == :platters_first and max(piece.width, piece.depth) > flat_ratio * piece.height
}
