// What must never happen in the kiln, said without the rules' own tests for overlap and headroom.
// If one of those were wrong, the rules would still agree with themselves, but these would fail.
import ./footprint { Footprint, Length }
import ./load { Load }
import ./plan { Plan, Pot }

// How far a coordinate is outside the stretch that runs `half` either way from `middle`.
spec fn overshoot(coordinate: Int, middle: Int, half: Int) -> Int {
  max(0, max(coordinate - (middle + half), (middle - half) - coordinate))
}

spec fn has_point(footprint: Footprint, x: Int, y: Int) -> Bool {
  across = overshoot(x, footprint.x, footprint.half_width)
  down = overshoot(y, footprint.y, footprint.half_depth)
  across * across + down * down <= footprint.radius * footprint.radius
}

// Whether the point is under the piece itself, going only by its form and its measurements. This
// works in half millimeters, so an odd size is exact.
spec fn is_under_piece(pot: Pot, x: Int, y: Int) -> Bool {
  piece = pot.piece
  (along, athwart) = if pot.is_turned {
    (y - pot.at.y, x - pot.at.x)
  } else {
    (x - pot.at.x, y - pot.at.y)
  }

  ends = if piece.form is :tray | :sculpture { 0 } else { min(piece.width, piece.depth) }
  across = overshoot(2 * along, 0, piece.width - ends)
  down = overshoot(2 * athwart, 0, piece.depth - ends)
  across * across + down * down <= ends * ends
}

// No part of a piece sticks out of its footprint, not even a sculpture's corner. So what's proved
// of footprints below is true of the pieces.
pub proof fn footprint_holds_piece(pot: Pot, x: Int, y: Int) {
  require is_under_piece(pot, x, y)
  claim has_point(pot.footprint(), x, y)

  (piece, outline) = (pot.piece, pot.footprint())
  (width, depth) = if pot.is_turned {
    (piece.depth, piece.width)
  } else {
    (piece.width, piece.depth)
  }

  ends = if piece.form is :tray | :sculpture { 0 } else { min(width, depth) }
  (ax, ay) =
    (overshoot(2 * (x - pot.at.x), 0, width - ends), overshoot(2 * (y - pot.at.y), 0, depth - ends))
  (bx, by) =
    (overshoot(x, outline.x, outline.half_width), overshoot(y, outline.y, outline.half_depth))

  // Rounding an odd size up adds a little to the radius, and takes no more than that from the core.
  growth = 2 * outline.radius - ends
  (dx, dy) = if width >= depth { (growth, 0) } else { (0, growth) }
  triangle(ax, ay, ends, dx, dy, growth)
  squares_grow(2 * bx, ax + dx)
  squares_grow(2 * by, ay + dy)
}

// Whether the point is in the upright prism that just holds the pot.
spec fn is_in_pot(plan: Plan, pot: Pot, x: Int, y: Int, z: Int) -> Bool {
  pot.level < plan.shelves.size
    and has_point(pot.footprint(), x, y)
    and 0 < z - plan.surface(pot.level) <= pot.piece.height
}

// This takes a shelf to reach the kiln's wall, which only makes the claim below stronger.
spec fn is_in_shelf(plan: Plan, level: Size, x: Int, z: Int) -> Bool {
  level < plan.shelves.size
    and 0 <= plan.surface(level) - z <= plan.kiln.shelf_thickness
    and match plan.shelves[level].shape {
      :round => true
      :left => x <= -plan.kiln.seam()
      :right => x >= plan.kiln.seam()
    }
}

// No two pieces touch, even if they're on different shelves. Their glazes would fuse.
pub proof fn pieces_never_touch(load: Load, first: Size, second: Size, x: Int, y: Int, z: Int) {
  require first < second < load.plan.pots.size
  claim not (is_in_pot(load.plan, load.plan.pots[first], x, y, z)
    and is_in_pot(load.plan, load.plan.pots[second], x, y, z))

  plan = load.plan
  (a, b) = (plan.pots[first], plan.pots[second])
  if a.level == b.level {
    no_common_point(b.footprint(), a.footprint(), plan.kiln.gap, x, y)
  } else {
    stays_between_sides(a.footprint(), x, y)
    stays_between_sides(b.footprint(), x, y)
  }
}

// No higher shelf comes down on a piece, and neither does the lid.
pub proof fn nothing_is_crushed(load: Load, index: Size, level: Size, x: Int, y: Int, z: Int) {
  require index < load.plan.pots.size and load.plan.pots[index].level < level
  require is_in_pot(load.plan, load.plan.pots[index], x, y, z)
  claim not is_in_shelf(load.plan, level, x, z)
  claim z < load.plan.kiln.height

  stays_between_sides(load.plan.pots[index].footprint(), x, y)
}

proof fn stays_between_sides(footprint: Footprint, x: Int, y: Int) {
  claim if has_point(footprint, x, y) { footprint.left() <= x <= footprint.right() }
}

proof fn no_common_point(a: Footprint, b: Footprint, gap: Length, x: Int, y: Int) {
  require a.clears(b, gap)
  claim not (has_point(a, x, y) and has_point(b, x, y))

  if has_point(a, x, y) and has_point(b, x, y) {
    (ax, ay) = (overshoot(x, a.x, a.half_width), overshoot(y, a.y, a.half_depth))
    (bx, by) = (overshoot(x, b.x, b.half_width), overshoot(y, b.y, b.half_depth))
    across = max(0, (a.x - b.x).abs() - a.half_width - b.half_width)
    down = max(0, (a.y - b.y).abs() - a.half_depth - b.half_depth)
    triangle(ax, ay, a.radius, bx, by, b.radius)
    squares_grow(across, ax + bx)
    squares_grow(down, ay + by)

    // A common point would put the cores within the two radii, but they're a gap further apart.
    squares_grow(a.radius + b.radius, a.radius + b.radius + gap)
  }
}

// Two steps, no longer than r and s, can't go further than r + s.
proof fn triangle(ax: Int, ay: Int, r: Int, bx: Int, by: Int, s: Int) {
  require r >= 0 and s >= 0 and ax * ax + ay * ay <= r * r and bx * bx + by * by <= s * s
  claim (ax + bx) * (ax + bx) + (ay + by) * (ay + by) <= (r + s) * (r + s)

  (dot, cross) = (ax * bx + ay * by, ax * by - ay * bx)
  prove dot * dot + cross * cross == (ax * ax + ay * ay) * (bx * bx + by * by)
  prove (ax * ax + ay * ay) * (bx * bx + by * by) <= (r * r) * (s * s)
  prove dot * dot <= (r * s) * (r * s)
  if dot > r * s { squares_grow(r * s, dot) }
}

proof fn squares_grow(small: Int, large: Int) {
  require 0 <= small <= large
  claim small * small <= large * large
  claim if small < large { small * small < large * large }
}
