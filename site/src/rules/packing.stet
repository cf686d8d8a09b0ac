// Packs the whole kiln. It tries several ways of shelving it, and keeps the one that ends the
// most waiting. This is a rule of thumb, and a person can often squeeze in more.
import time { Date }
import ./changes { is_same_firing, only_adds, only_loads }
import ./kiln { Kiln, Shape }
import ./load { Load }
import ./loading
import ./piece { Piece, longest_waiting_first }
import ./plan { Plan, Shelf }
import ./posts { restack }
import ./shelving
import ./suggestions

const most_rounds = 8
const most_halves = 8

// About how much of the shelves' area, and of the kiln's volume, the boxes around the pieces can
// take up. These are percentages.
const usual_cover = 75
const usual_fill = 50

// This many pieces from further back in the queue may have shelves raised for them.
const most_latecomers = 10

// Pieces go in from the tallest down, so that like heights share a shelf. But a platter may then
// find no whole shelf left, so it's worth trying the flat, wide pieces first too.
type Order = tallest_first | platters_first

// It only tops up the load that it's given, if starting over would do worse.
pub fn pack(load: Load, pieces: [Piece], today: Date) -> Load {
  claim only_loads(load.plan, result.plan, pieces)
  claim every piece in pieces { not suggestions.has_gap(result, piece) }

  empty = Load.empty(copy load.plan.kiln, load.plan.kind, load.plan.cone)
  queue = longest_waiting_first(
    pieces.filter(piece => load.plan.is_for(piece) and fits_alone(empty, piece))
  )
  var fresh = copy empty
  for order in Order.all {
    invariant only_loads(load.plan, fresh.plan, pieces)

    packed = topped_up(best_shelving(empty, queue, order, today), queue)
    if worth(packed, today) >= worth(fresh, today) { fresh = packed }
  }

  var best = built_up(fresh, queue, today)

  // The load that's in has to be ahead already, or it could win by building up without the pieces
  // that head the queue.
  kept = topped_up(copy load, queue)
  if worth(kept, today) > worth(fresh, today) {
    fuller = built_up(kept, queue, today)
    if worth(fuller, today) > worth(best, today) { best = fuller }
  }

  prove only_adds(load.plan, best.plan, pieces)

  // Taking out a bare shelf can open a gap.
  with_gaps_filled(without_bare_shelves(best), pieces)
}

fn best_shelving(empty: Load, queue: [Piece], order: Order, today: Date) -> Load {
  proved require empty.plan.pots.is_empty()
  claim is_same_firing(empty.plan, result.plan)
  claim every pot in result.plan.pots { queue.has(pot.piece) }

  var best = copy empty
  for shapes in layouts(empty.plan.kiln) {
    if best.plan.pots.size == queue.size { break }
    bare = shelved(empty, shapes) catch _ { continue }
    front = queue[..likely_to_fit(bare.plan, queue)]
    best = outdo(worth(best, today), bare, front, order, today) else continue
  }

  best
}

fn shelved(empty: Load, shapes: [Shape]) -> Load {
  shelves = List.filled_by(shapes.size, i => Shelf(i + 1, shapes[i]))
  restack(Plan { ..copy empty.plan, shelves })
}

// A half shelf takes fewer posts, so it may stand lower than a round one, or where that can't at
// all.
fn fits_alone(empty: Load, piece: Piece) -> Bool {
  [Shape.round, :left].any(shape => {
    _ = loading.place_on(shelved(empty, [shape]), piece, 0) catch _ { return false }
    true
  })
}

fn left_out(load: Load, pieces: [Piece]) -> List<Piece> {
  pieces.filter(piece => load.plan.pot(piece.id) is none)
}

// Urgency grows faster than the wait does, so a big piece can't be passed over for small ones
// forever.
fn urgency(piece: Piece, today: Date) -> Int { (piece.days_waited(today) + 7).pow(2) }

fn worth(load: Load, today: Date) -> Int { load.plan.pots.sum(pot => urgency(pot.piece, today)) }

// The ways to shelve the kiln, with the fewest shelves first. The halves make one tower, which
// leaves the other side open for tall pieces, or else they make two.
fn layouts(kiln: Kiln) -> List<List<Shape>> {
  var found = List<List<Shape>>()
  for rounds in 0..=min(kiln.round_shelves, most_rounds) {
    for halves in 0..=min(kiln.half_shelves, most_halves) {
      base = List.filled(rounds, Shape.round)
      if halves <= most_halves / 2 { found.push(base + List.filled(halves, Shape.left)) }
      if halves >= 2 and halves % 2 == 0 {
        found.push(base + List.filled_by(halves, i => if i % 2 == 0 { Shape.left } else { :right }))
      }
    }
  }

  found.sorted_by(shapes => shapes.size)
}

// Loads the pieces, and gives up as soon as the load can't be worth more than `target`.
fn outdo(target: Int, take load: Load, pieces: [Piece], order: Order, today: Date) -> Load? {
  claim if result is some(packed) { only_loads((old load).plan, packed.plan, pieces) }

  var within_reach = pieces.sum(piece => urgency(piece, today))
  for piece in pieces.sorted_by(piece => (not goes_first(piece, order), -piece.height)) {
    if within_reach <= target { return none }
    load = with_piece(load, piece, from_bottom: goes_first(piece, order))
    if load.plan.pot(piece.id) is none { within_reach -= urgency(piece, today) }
  }

  if within_reach > target { load } else { none }
}

fn goes_first(piece: Piece, order: Order) -> Bool {
  order == :platters_first and max(piece.width, piece.depth) > 5 * piece.height
}

fn with_piece(take load: Load, piece: Piece, from_bottom: Bool = false) -> Load {
  claim only_loads((old load).plan, result.plan, [piece])

  if not from_bottom and suggestions.gap_for(load, piece) is some(pot) and load.add(pot) {
    return load
  }

  count = load.plan.shelves.size
  for step in 0..count {
    return loading.place_on(
      load,
      piece,
      if from_bottom { step } else { count - 1 - step },
    ) catch _ {
      continue
    }
  }

  load
}

fn likely_to_fit(plan: Plan, queue: [Piece]) -> Size {
  half_area = plan.kiln.shelf_radius().pow(2) * 157 / 100
  var area_left = (2 * plan.rounds_used() + plan.halves_used()) * half_area * usual_cover / 100
  var space_left = 2 * half_area * plan.kiln.height * usual_fill / 100
  for count, piece in queue {
    area_left -= piece.width * piece.depth
    space_left -= piece.space()
    if count > 0 and (area_left < 0 or space_left < 0) { return count }
  }

  queue.size
}

// The rest of the queue takes what room is left, in its turn.
fn topped_up(take load: Load, queue: [Piece]) -> Load {
  claim only_loads((old load).plan, result.plan, queue)

  rest = left_out(load, queue)
  for piece in rest[..min(rest.size, most_latecomers)] { load = with_piece(load, piece) }
  with_gaps_filled(load, rest)
}

// A few large pieces can use up all that's likely to fit, and so be given few shelves. This adds
// shelves for the pieces behind them, for as long as that gets more in and takes nothing out.
fn built_up(load: Load, queue: [Piece], today: Date) -> Load {
  claim only_loads(load.plan, result.plan, queue)

  start = without_bare_shelves(load)
  in_turn = with_more_shelves(start, queue)
  if in_turn.plan.pots.size == start.plan.pots.size { return start }

  // Another large piece may be next in turn, and take room that would end more waiting if it went
  // to small ones.
  by_size = with_more_shelves(
    start,
    queue.sorted_by(piece => F64(piece.space()) / F64(urgency(piece, today))),
  )
  if worth(by_size, today) > worth(in_turn, today) { by_size } else { in_turn }
}

fn with_more_shelves(take load: Load, queue: [Piece]) -> Load {
  claim only_loads((old load).plan, result.plan, queue)

  while with_another_shelf(load, queue) is some(fuller) { load = fuller }
  load
}

fn with_another_shelf(load: Load, queue: [Piece]) -> Load? {
  claim if result is some(fuller) { only_loads(load.plan, fuller.plan, queue) }

  rest = left_out(load, queue)
  if rest.is_empty() { return none }

  // A round shelf goes under or over the other round ones. Pieces gather on the left, so a half is
  // likelier to find room on the right.
  (rounds, top) = (load.plan.rounds_used(), load.plan.shelves.size)
  var places = List<(Shape, Int)>()
  if rounds < most_rounds { places.extend([(:round, 0), (:round, rounds)]) }
  if top - rounds < most_halves { places.extend([(:right, top), (:left, top)]) }
  for (shape, level) in places {
    fuller = with_loaded_shelf(load, shape, level, rest) catch _ { continue }
    if fuller.plan.pots.size > load.plan.pots.size
        and load.plan.pots.all(pot => fuller.plan.pot(pot.piece.id) is not none) {
      return fuller
    }
  }

  none
}

fn with_loaded_shelf(load: Load, shape: Shape, level: Size, rest: [Piece]) -> Load {
  claim if succeeds { only_loads(load.plan, result.plan, rest) }

  var fuller = shelving.insert_shelf(load, shape, level)
  crowded = load.plan.pots.first_where(pot => fuller.plan.pot(pot.piece.id) is none)
    else return with_shelf_filled(fuller, level, rest)

  // The new posts have crowded a piece out, so its shelf is loaded again from the widest down.
  neighbors = load.plan.pots_on(crowded.level).map(pot => pot.piece)
  for piece in neighbors { fuller.remove(piece.id) }
  pieces = neighbors.sorted_by(piece => -piece.width * piece.depth) + rest
  with_shelf_filled(with_shelf_filled(fuller, crowded.level, pieces), level, pieces)
}

fn with_shelf_filled(take load: Load, level: Size, pieces: [Piece]) -> Load {
  claim only_loads((old load).plan, result.plan, pieces)

  // A try is slow, so once a piece proves too tall or too wide, no larger one is tried.
  var too_tall = Int.max_value(), too_wide = Int.max_value()
  for piece in pieces {
    is_too_large = piece.height >= too_tall or min(piece.width, piece.depth) >= too_wide
    if is_too_large or load.plan.pot(piece.id) is not none { continue }
    load = loading.place_on(load, piece, level) catch fault {
      if fault == :no_room { too_wide = min(too_wide, max(piece.width, piece.depth)) }
      if fault is :above_lid | :too_few_posts { too_tall = piece.height }
      continue
    }
  }

  load
}

fn with_gaps_filled(take load: Load, pieces: [Piece]) -> Load {
  claim only_loads((old load).plan, result.plan, pieces)
  claim every piece in pieces { not suggestions.has_gap(result, piece) }

  loop {
    found = suggestions.suggest(load, left_out(load, pieces))
    if found.is_empty() { return load }
    for pot in found { _ = load.add(pot) }
  }
}

fn without_bare_shelves(load: Load) -> Load {
  used = load.plan.shelves.filter(
    shelf => load.plan.pots.any(pot => load.plan.shelves[pot.level].id == shelf.id)
  )
  trimmed = shelving.with_shelves(load, used) catch _ { return load }
  if trimmed.plan.pots.size == load.plan.pots.size { trimmed } else { load }
}
