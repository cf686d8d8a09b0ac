// Step 2 of packing: fills the shelves that are in, and adds none.
part of packing

// This many pieces from further back in the queue may have shelves raised for them.
const most_latecomers = 10

// The rest of the queue takes what room is left, in its turn.
fn fill_spare_room(take load: Load, queue: [Piece]) -> Load {
  claim only_loads((old load).plan, result.plan, queue)

  rest = left_out(load, queue)
  for piece in rest[..min(rest.size, most_latecomers)] { load = try_piece(load, piece) }
  fill_gaps(load, rest)
}

// Puts the piece in a gap, or else on the highest shelf that can be made to take it. `from_bottom`
// puts it on the lowest instead. If none will do, the load is left as it is.
fn try_piece(take load: Load, piece: Piece, from_bottom: Bool = false) -> Load {
  claim only_loads((old load).plan, result.plan, [piece])

  if not from_bottom and suggestions.gap_for(load, piece) is some(pot) and load.add(pot) {
    return load
  }

  count = load.plan.shelves.size
  for step in 0..count {
    return loading.place_on(
      load,
      piece,
      if from_bottom { step } else { count - 1 - step },
    ) catch _ {
      continue
    }
  }

  load
}

// Takes suggestions until there are none, and so raises no shelf.
fn fill_gaps(take load: Load, pieces: [Piece]) -> Load {
  claim only_loads((old load).plan, result.plan, pieces)
  claim every piece in pieces { not suggestions.has_gap(result, piece) }

  loop {
    found = suggestions.suggest(load, left_out(load, pieces))
    if found.is_empty() { return load }
    for pot in found { _ = load.add(pot) }
  }
}
