// Step 3 of packing. A few large pieces can use up all that's likely to fit, and so be given few
// shelves. This adds shelves for the pieces behind them, for as long as that gets more in and takes
// nothing out.
part of packing

// Tries the queue in two orders, and keeps the load that ends more waiting.
fn add_shelves(load: Load, queue: [Piece], today: Date) -> Load {
  claim only_loads(load.plan, result.plan, queue)

  start = without_bare_shelves(load)
  in_turn = add_shelves_in_order(start, queue)
  if in_turn.plan.pots.size == start.plan.pots.size { return start }

  // Another large piece may be next in turn, and take room that would end more waiting if it went
  // to small ones.
  by_size = add_shelves_in_order(
    start,
    queue.sorted_by(piece => F64(piece.space()) / F64(urgency(piece, today))),
  )
  if worth(by_size, today) > worth(in_turn, today) { by_size } else { in_turn }
}

fn add_shelves_in_order(take load: Load, queue: [Piece]) -> Load {
  claim only_loads((old load).plan, result.plan, queue)

  while first_shelf_that_helps(load, queue) is some(fuller) { load = fuller }
  load
}

// The load with one more shelf, if there's a place where that gets more in and takes nothing out.
fn first_shelf_that_helps(load: Load, queue: [Piece]) -> Load? {
  claim if result is some(fuller) { only_loads(load.plan, fuller.plan, queue) }

  rest = left_out(load, queue)
  if rest.is_empty() { return none }

  // A round shelf goes under or over the other round ones. Pieces gather on the left, so a half is
  // likelier to find room on the right.
  (rounds, top) = (load.plan.rounds_used(), load.plan.shelves.size)
  var places = List<(Shape, Int)>()
  if rounds < most_rounds { places.extend([(:round, 0), (:round, rounds)]) }
  if top - rounds < most_halves { places.extend([(:right, top), (:left, top)]) }
  for (shape, level) in places {
    fuller = try_shelf_at(load, shape, level, rest) catch _ { continue }
    if fuller.plan.pots.size > load.plan.pots.size
        and load.plan.pots.all(pot => fuller.plan.pot(pot.piece.id) is not none) {
      return fuller
    }
  }

  none
}

// Inserts a shelf and fills it. Its posts may put a piece out, which the caller has to look for.
fn try_shelf_at(load: Load, shape: Shape, level: Size, rest: [Piece]) -> Load {
  claim if succeeds { only_loads(load.plan, result.plan, rest) }

  var fuller = shelving.insert_shelf(load, shape, level)
  crowded = load.plan.pots.first_where(pot => fuller.plan.pot(pot.piece.id) is none)
    else return fill_level(fuller, level, rest)

  // The new posts have crowded a piece out, so its shelf is loaded again from the widest down.
  neighbors = load.plan.pots_on(crowded.level).map(pot => pot.piece)
  for piece in neighbors { fuller.remove(piece.id) }
  pieces = neighbors.sorted_by(piece => -piece.width * piece.depth) + rest
  fill_level(fill_level(fuller, crowded.level, pieces), level, pieces)
}

// Puts as many of the pieces on this one shelf as it will take, and raises those above if need be.
fn fill_level(take load: Load, level: Size, pieces: [Piece]) -> Load {
  claim only_loads((old load).plan, result.plan, pieces)

  // A try is slow, so once a piece proves too tall or too wide, no larger one is tried.
  var too_tall = Int.max_value(), too_wide = Int.max_value()
  for piece in pieces {
    is_too_large = piece.height >= too_tall or min(piece.width, piece.depth) >= too_wide
    if is_too_large or load.plan.pot(piece.id) is not none { continue }
    load = loading.place_on(load, piece, level) catch fault {
      if fault == :no_room { too_wide = min(too_wide, max(piece.width, piece.depth)) }
      if fault is :above_lid | :too_few_posts { too_tall = piece.height }
      continue
    }
  }

  load
}
