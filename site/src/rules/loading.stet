// What the volunteer does with a piece. Each function returns a new load, with its posts picked
// afresh, or fails with the reason that it can't be done.
import ./changes { is_placed, now_has }
import ./faults { Fault }
import ./footprint { Point }
import ./load { Load }
import ./piece { Piece }
import ./plan { Pot }
import ./posts { restack }
import ./safety
import ./spots

// A pot that's put down in a bad spot slides to a free one, if there's one this near.
const slide_limit = 60

// Puts the pot exactly where it says, and moves it there if it's already in the kiln.
pub fn place(load: Load, pot: Pot) -> Load {
  // The kiln is the same, and every other pot is where it was.
  claim if succeeds { is_placed(load.plan, result.plan, pot) }

  // A good spot is never refused.
  spec is_free = every other in load.plan.pots {
    other.piece.id == pot.piece.id or safety.are_apart(load.plan, pot, other)
  }

  claim if is_free and safety.belongs(load.plan, pot) { never fails }

  others = load.plan.pots.filter(other => other.piece.id != pot.piece.id)

  // This names the neighbor that's in the way. Lack of headroom is left for new posts to mend.
  if faults.in_pot(load.plan, pot, others) is some(fault)
      and fault is not (:under_low_shelf | :above_lid) {
    fail fault
  }

  var plan = copy load.plan
  plan.pots = others + [pot]
  restack(plan)
}

// Like `place`, but forgives a near miss.
pub fn place_near(load: Load, pot: Pot) -> Load {
  // It lands on the same shelf, turned the same way, and no more than 6 cm from where it was aimed.
  claim if succeeds {
    result.plan.pots.last() is some(landed)
      and is_placed(load.plan, result.plan, landed)
      and identical(landed, Pot { ..pot, at: landed.at })
      and is_near(landed.at, pot.at)
  }

  if pot.level >= load.plan.shelves.size { fail Fault.off_shelf }

  slid = slide(pot, spots.on_shelf(load.plan, pot)) else return place(load, pot)
  place(load, slid) catch fault {
    // A vase that's too tall for the half shelf may only need to slide out from under it.
    room = spots.in_gap(load.plan, pot) else fail fault
    place(load, slide(pot, room) else fail fault)
  }
}

spec fn is_near(a: Point, b: Point) -> Bool {
  (a.x - b.x) * (a.x - b.x) + (a.y - b.y) * (a.y - b.y) <= 60 * 60
}

fn slide(pot: Pot, room: spots.Room) -> Pot? {
  slid = try room.nearest(pot)
  distance = (slid.at.x - pot.at.x).pow(2) + (slid.at.y - pot.at.y).pow(2)
  if distance <= slide_limit.pow(2) { slid } else { none }
}

// Finds a spot for the piece on this shelf, and only raises the shelves above if it has to.
pub fn place_on(load: Load, piece: Piece, level: Size) -> Load {
  claim if succeeds {
    result.plan.pots.last() is some(landed)
      and is_placed(load.plan, result.plan, landed)
      and identical(landed.piece, piece)
      and landed.level == level
  }

  if faults.in_piece(load.plan, piece) is some(fault) { fail fault }
  if level >= load.plan.shelves.size { fail Fault.off_shelf }

  start = Pot { piece, level, at: Point { x: 0, y: 0 } }
  if spots.in_gap(load.plan, start)?.snuggest(start) is some(pot) { return place(load, pot) }

  anywhere = spots.on_shelf(load.plan, start).snuggest(start) else fail Fault.no_room
  place(load, anywhere) catch fault {
    // If a half shelf over that spot can't be raised, the one on the other side may be.
    for upper, shelf in load.plan.shelves {
      if load.plan.stands_on(upper, level)
          and load.plan.kiln.covers(shelf.shape, anywhere.footprint()) {
        room = spots.on_shelf(load.plan, start).beside(load.plan.kiln, shelf.shape)
        aside = room?.snuggest(start) else continue
        return place(load, aside) catch _ { continue }
      }
    }

    fail fault
  }
}

pub fn take_out(load: Load, id: Int) -> Load {
  claim now_has(load.plan, result.plan, load.plan.pots.filter(pot => pot.piece.id != id))

  var lighter = copy load
  lighter.remove(id)
  restack(lighter.plan) catch _ { panic("a safe plan can always keep its posts") }
}

// Tries the shelf at `first`, and then the others from the top down, since raising a high shelf
// disturbs the least. If none will do, it fails with the first shelf's reason.
pub fn place_anywhere(load: Load, piece: Piece, first: Size) -> Load {
  claim if succeeds {
    result.plan.pots.last() is some(landed)
      and is_placed(load.plan, result.plan, landed)
      and identical(landed.piece, piece)
  }

  place_on(load, piece, first) catch fault {
    for level in reverse 0..load.plan.shelves.size {
      return place_on(load, piece, level) catch _ { continue }
    }

    fail if fault == :no_room { Fault.no_room_anywhere } else { fault }
  }
}

pub fn place_all(load: Load, pots: [Pot]) -> Load {
  claim if succeeds { now_has(load.plan, result.plan, load.plan.pots + pots) }

  // Pots that keep the promises which suggestions make are never refused.
  spec each_fits = every pot in pots {
    safety.belongs(load.plan, pot)
      and every other in load.plan.pots { safety.are_apart(load.plan, pot, other) }
  }

  claim if each_fits and safety.are_all_apart(load.plan, pots) { never fails }

  var plan = copy load.plan
  plan.pots.extend(pots)
  restack(plan)
}
