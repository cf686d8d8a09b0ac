// Finds free spots on a shelf. What it finds is only a proposal, which a Load then checks.
import ./footprint { Footprint, Point }
import ./kiln { Kiln, Shape }
import ./plan { Plan, Pot }

// The search goes along rows that are this far apart.
const row_spacing = 2

// The part of a shelf that a pot may use, which lies between the lines at `left` and `right`.
pub type Room { radius: Int, left: Int, right: Int, gap: Int, obstacles: List<Footprint> }

// The room on the pot's shelf, if the shelves above could be raised to make way for it.
pub fn on_shelf(plan: Plan, pot: Pot) -> Room {
  shape = plan.shelves[pot.level].shape
  radius = plan.kiln.shelf_radius()
  var obstacles = plan.pots.filter_map(other => {
    if other.level == pot.level and other.piece.id != pot.piece.id {
      other.footprint()
    } else {
      none
    }
  })

  for upper, shelf in plan.shelves {
    if plan.stands_on(upper, pot.level) { obstacles.extend(plan.kiln.post_spots(shelf.shape)) }
  }

  Room {
    radius,
    left: if shape == :right { plan.kiln.seam() } else { -radius },
    right: if shape == :left { -plan.kiln.seam() } else { radius },
    gap: plan.kiln.gap,
    obstacles,
  }
}

// The room on the pot's shelf with every shelf left where it is, or none if the pot is too tall.
pub fn in_gap(plan: Plan, pot: Pot) -> Room? {
  reach = plan.surface(pot.level) + pot.piece.height + plan.kiln.headroom
  if reach > plan.kiln.height { return none }

  var room = on_shelf(plan, pot)
  for upper in pot.level + 1..plan.shelves.size {
    if reach > plan.underside(upper) {
      room = try room.beside(plan.kiln, plan.shelves[upper].shape)
    }
  }

  room
}

// The part of the room that a shelf of this shape wouldn't cover.
pub fn Room.beside(take self, kiln: Kiln, shape: Shape) -> Room? {
  margin = kiln.gap - kiln.seam()
  match shape {
    :round => none
    :left => Room { ..self, left: max(@left, margin) }
    :right => Room { ..self, right: min(@right, -margin) }
  }
}

// Moves the pot to the free spot that's nearest to where it is.
pub fn Room.nearest(self, pot: Pot) -> Pot? {
  claim if result is some(moved) { identical(moved, Pot { ..pot, at: moved.at }) }

  footprint = pot.footprint()
  if @nearest_in_row(footprint, pot.at.y) == Int(pot.at.x) { return pot }

  var best: Point? = none, least = Int.max_value()
  rows = @radius / row_spacing
  for row in -rows..=rows {
    y = row * row_spacing
    if (y - pot.at.y).pow(2) >= least { continue }
    x = @nearest_in_row(footprint, y) else continue
    distance = (x - pot.at.x).pow(2) + (y - pot.at.y).pow(2)
    if distance < least { (best, least) = (Point { x, y }, distance) }
  }

  Pot { ..pot, at: try best }
}

// Finds a spot toward the back left, so that the pots gather there and leave the largest gap. A
// piece that's longer than it's wide is turned if that's the only way that it fits.
pub fn Room.snuggest(self, pot: Pot) -> Pot? {
  claim if result is some(moved) {
    identical(moved.piece, pot.piece) and moved.level == pot.level
  }

  start = Pot { ..pot, at: Point { x: -@radius, y: -@radius } }
  if @nearest(start) is some(found) { return found }
  if pot.piece.width == pot.piece.depth { return none }
  @nearest(Pot { ..start, is_turned: not pot.is_turned })
}

// The free x that's nearest to the footprint's own, if its center has to be on this row.
fn Room.nearest_in_row(self, footprint: Footprint, y: Int) -> Int? {
  slack = @radius - footprint.radius
  down = y.abs() + footprint.half_depth
  if down > slack { return none }

  reach = whole(other_side(slack, down).floor()) - footprint.half_width
  low = max(-reach, @left + footprint.half_width + footprint.radius)
  high = min(reach, @right - footprint.half_width - footprint.radius)
  if low > high { return none }

  blocked = @obstacles.filter_map(obstacle => @stretch_blocked(obstacle, footprint, y))
  wanted = Int(footprint.x).clamp(low, high)
  var before = wanted, after = wanted
  while blocked.first_where(((from, to)) => from < before < to) is some((from, _)) { before = from }
  while blocked.first_where(((from, to)) => from < after < to) is some((_, to)) { after = to }
  [before, after].filter(x => low <= x <= high).min_by(x => (x - footprint.x).abs())
}

// The stretch of this row in which the footprint's center would be too close to the obstacle.
fn Room.stretch_blocked(self, obstacle: Footprint, footprint: Footprint, y: Int) -> (Int, Int)? {
  down = max(0, (y - obstacle.y).abs() - footprint.half_depth - obstacle.half_depth)
  needed = footprint.radius + obstacle.radius + @gap
  if down >= needed { return none }

  span = whole(other_side(needed, down).ceil()) + footprint.half_width + obstacle.half_width
  (obstacle.x - span, obstacle.x + span)
}

// The third side of a right triangle.
fn other_side(hypotenuse: Int, side: Int) -> F64 {
  F64(hypotenuse * hypotenuse - side * side).sqrt()
}

fn whole(length: F64) -> Int {
  length.to_int() else panic("a length on a shelf is a small number")
}
