// Proves that the heights which plan.stet adds up are those of a real stack, in which each shelf
// rests on its posts.
import ./kiln { Shape }
import ./plan { Plan }
import ./safety

// How high the feet of a shelf's posts are above the kiln's floor.
pub spec fn footing(plan: Plan, level: Size) -> Int {
  require level < plan.shelves.size

  plan.surface(level) - plan.kiln.shelf_thickness - plan.shelves[level].leg_height()
}

// A shelf's posts stand on the surface of the shelf that it stands on. If it stands on none, they
// stand on the floor.
pub proof fn shelves_rest_on_their_posts(plan: Plan, upper: Size) {
  require safety.is_in_order(plan) and upper < plan.shelves.size
  claim plan.underside(upper) == footing(plan, upper) + plan.shelves[upper].leg_height()
  claim every lower in 0..upper {
    if plan.stands_on(upper, lower) { footing(plan, upper) == plan.surface(lower) }
  }

  claim footing(plan, upper) == 0 or any lower in 0..upper { plan.stands_on(upper, lower) }

  shape = plan.shelves[upper].shape
  prove footing(plan, upper) == tower(plan, upper, shape)
  prove every lower in 0..upper {
    if plan.stands_on(upper, lower) { footing(plan, upper) == plan.surface(lower) }
  } by {
    other_side_adds_nothing(plan, lower + 1, upper, shape)
    if plan.shelves[lower].shape == :round { rounds_hold_up_both_sides(plan, lower + 1, shape) }
  }

  if plan.shelves[..upper].find_last_where(shelf => shelf.shape.overlaps(shape)) is some(lower) {
    prove plan.stands_on(upper, lower)
  } else {
    other_side_adds_nothing(plan, 0, upper, shape)
  }
}

// Of two shelves that are one above the other, the later in the list is the higher, posts and all.
pub proof fn later_is_higher(plan: Plan, lower: Size, upper: Size) {
  require safety.is_in_order(plan) and lower < upper < plan.shelves.size
  require plan.shelves[lower].shape.overlaps(plan.shelves[upper].shape)
  claim plan.surface(lower) <= footing(plan, upper)

  shape = plan.shelves[upper].shape
  prove footing(plan, upper) == tower(plan, upper, shape)
  towers_grow(plan, lower + 1, upper, shape)
  if plan.shelves[lower].shape == :round { rounds_hold_up_both_sides(plan, lower + 1, shape) }
}

// The height of the first `count` shelves, on the side where a shelf of this shape would go.
spec fn tower(plan: Plan, count: Size, shape: Shape) -> Int {
  require count <= plan.shelves.size

  plan.shelves[..count].sum(shelf => {
    if shelf.shape.overlaps(shape) { shelf.leg_height() + plan.kiln.shelf_thickness } else { 0 }
  })
}

proof fn towers_grow(plan: Plan, from: Size, to: Size, shape: Shape) {
  require from <= to <= plan.shelves.size
  claim tower(plan, from, shape) <= tower(plan, to, shape)

  if from < to { towers_grow(plan, from, to - 1, shape) }
}

proof fn other_side_adds_nothing(plan: Plan, from: Size, to: Size, shape: Shape) {
  require from <= to <= plan.shelves.size
  require every level in from..to { not plan.shelves[level].shape.overlaps(shape) }
  claim tower(plan, from, shape) == tower(plan, to, shape)

  if from < to { other_side_adds_nothing(plan, from, to - 1, shape) }
}

proof fn rounds_hold_up_both_sides(plan: Plan, count: Size, shape: Shape) {
  require count <= plan.shelves.size
  require every level in 0..count { plan.shelves[level].shape == :round }
  claim tower(plan, count, shape) == tower(plan, count, :round)

  if count > 0 { rounds_hold_up_both_sides(plan, count - 1, shape) }
}
