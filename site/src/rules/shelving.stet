// What the volunteer does with the shelves and the kiln. Posts may then land where pieces stand, so
// those pieces are nudged aside, and any that have nowhere to go are left out of the new load.
import ./changes { are_same_shelves, is_same_firing, only_adds, stay_on_their_shelves }
import ./kiln { Kiln, Shape }
import ./load { Load }
import ./loading
import ./piece { Cone, Kind }
import ./plan { Plan, Pot, Shelf }
import ./posts { restack }
import ./spots

// A half goes on top of its side, and a round shelf goes on the other round ones, under any halves.
pub fn add_shelf(load: Load, shape: Shape) -> Load {
  claim if succeeds {
    is_same_firing(load.plan, result.plan) and stay_on_their_shelves(load.plan, result.plan)
  }

  claim if succeeds {
    result.plan.shelves.size == load.plan.shelves.size + 1 and any shelf in result.plan.shelves {
      shelf.id == next_shelf_id(load) and shelf.shape == shape
    }
  }

  level = if shape == :round { load.plan.rounds_used() } else { load.plan.shelves.size }
  insert_shelf(load, shape, level)
}

pub fn insert_shelf(load: Load, shape: Shape, level: Size) -> Load {
  var shelves = copy load.plan.shelves
  shelves.insert(level, Shelf(next_shelf_id(load), shape))
  with_shelves(load, shelves)
}

pub fn next_shelf_id(load: Load) -> Int {
  ids = load.plan.shelves.map(shelf => shelf.id)
  if (ids.max() else 0).checked_add(1) is some(next) { return next }

  // A backup may have used the largest number, but it can't have used all the small ones too.
  var free = 1
  while ids.has(free) { free += 1 }
  free
}

pub fn remove_shelf(load: Load, id: Int) -> Load {
  claim if succeeds {
    is_same_firing(load.plan, result.plan)
      and are_same_shelves(load.plan.shelves.filter(shelf => shelf.id != id), result.plan.shelves)
      and stay_on_their_shelves(load.plan, result.plan)
  }

  with_shelves(load, load.plan.shelves.filter(shelf => shelf.id != id))
}

// Restacks the kiln with these shelves, from the bottom up. Each piece goes with its shelf.
pub fn with_shelves(load: Load, take shelves: List<Shelf>) -> Load {
  claim if succeeds {
    is_same_firing(load.plan, result.plan)
      and are_same_shelves(shelves, result.plan.shelves)
      and stay_on_their_shelves(load.plan, result.plan)
  }

  pots = load.plan.pots.filter_map(pot => follow(pot, load.plan.shelves, shelves))
  restack(nudged(Plan { ..copy load.plan, shelves, pots }))
}

fn follow(pot: Pot, before: [Shelf], after: [Shelf]) -> Pot? {
  Pot { ..pot, level: try after.find_where(shelf => shelf.id == before[pot.level].id) }
}

// The pots that are still in good spots keep them, and the others take the nearest that are free.
fn nudged(take plan: Plan) -> Plan {
  claim identical(result, Plan { ..old plan, pots: result.pots })
  claim every pot in result.pots {
    any earlier in (old plan).pots { earlier.piece == pot.piece and earlier.level == pot.level }
  }

  var displaced = List<Pot>()
  for pot in replace(edit plan.pots, []) {
    if spots.on_shelf(plan, pot).nearest(pot) == pot {
      plan.pots.push(pot)
    } else {
      displaced.push(pot)
    }
  }

  for pot in displaced {
    if spots.on_shelf(plan, pot).nearest(pot) is some(moved) { plan.pots.push(moved) }
  }

  plan
}

// The kiln is what it is, so this is never refused. It keeps as much of the load as it can.
pub fn with_kiln(load: Load, kiln: Kiln) -> Load {
  claim identical(result.plan.kiln, kiln)
  claim result.plan.kind == load.plan.kind and result.plan.cone == load.plan.cone
  claim only_adds(load.plan, result.plan, [])

  restack(Plan { ..nudged(Plan { ..copy load.plan, kiln }), kiln }) catch _ {
    rebuilt(load.plan, kiln)
  }
}

// Starts from an empty kiln, and puts back each shelf and then each piece that still fits.
fn rebuilt(old_plan: Plan, kiln: Kiln) -> Load {
  claim identical(result.plan.kiln, kiln)
  claim result.plan.kind == old_plan.kind and result.plan.cone == old_plan.cone
  claim only_adds(old_plan, result.plan, [])

  var load = Load.empty(kiln, old_plan.kind, old_plan.cone)
  for shelf in old_plan.shelves {
    var taller = copy load.plan
    taller.shelves.push(shelf)
    load = restack(taller) catch _ { continue }
  }

  for pot in (copy old_plan.pots).sorted_by(pot => pot.piece.arrived) {
    moved = follow(pot, old_plan.shelves, load.plan.shelves) else continue
    load = loading.place_near(load, moved) catch _ { continue }
  }

  load
}

// Empties the shelves, and leaves them in the kiln for a firing of this kind and cone.
pub fn emptied(load: Load, kind: Kind, cone: Cone) -> Load {
  claim result.plan.pots.is_empty() and result.plan.kind == kind and result.plan.cone == cone
  claim identical(result.plan.kiln, load.plan.kiln)
  claim are_same_shelves(load.plan.shelves, result.plan.shelves)

  restack(Plan { ..copy load.plan, kind, cone, pots: [] }) catch _ {
    panic("bare shelves can keep their posts")
  }
}
