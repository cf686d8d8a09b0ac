// What must never happen in the kiln, said without the rules' own tests for overlap and headroom.
// If one of those were wrong, the rules would still agree with themselves, but these would fail.
import ./footprint { Footprint, Length }
import ./load { Load }
import ./plan { Plan, Pot }
import ./stack { footing, later_is_higher }

// How far a coordinate is outside the stretch that runs `half` either way from `middle`.
spec fn overshoot(coordinate: Int, middle: Int, half: Int) -> Int {
  max(0, max(coordinate - (middle + half), (middle - half) - coordinate))
}

spec fn has_point(footprint: Footprint, x: Int, y: Int) -> Bool {
  across = overshoot(x, footprint.x, footprint.half_width)
  down = overshoot(y, footprint.y, footprint.half_depth)
  across * across + down * down <= footprint.radius * footprint.radius
}

// Whether the point is under the piece itself, going only by its form and its measurements. This
// works in half millimeters, so an odd size is exact.
spec fn is_under_piece(pot: Pot, x: Int, y: Int) -> Bool {
  piece = pot.piece
  (along, athwart) = if pot.is_turned {
    (y - pot.at.y, x - pot.at.x)
  } else {
    (x - pot.at.x, y - pot.at.y)
  }

  ends = if piece.form is :tray | :sculpture { 0 } else { min(piece.width, piece.depth) }
  across = overshoot(2 * along, 0, piece.width - ends)
  down = overshoot(2 * athwart, 0, piece.depth - ends)
  across * across + down * down <= ends * ends
}

// No part of a piece sticks out of its footprint, not even a sculpture's corner. So what's proved
// of footprints below is true of the pieces.
pub proof fn footprint_holds_piece(pot: Pot, x: Int, y: Int) {
  require is_under_piece(pot, x, y)
  claim has_point(pot.footprint(), x, y)

  (piece, outline) = (pot.piece, pot.footprint())
  (width, depth) = if pot.is_turned {
    (piece.depth, piece.width)
  } else {
    (piece.width, piece.depth)
  }

  ends = if piece.form is :tray | :sculpture { 0 } else { min(width, depth) }
  (ax, ay) =
    (overshoot(2 * (x - pot.at.x), 0, width - ends), overshoot(2 * (y - pot.at.y), 0, depth - ends))
  (bx, by) =
    (overshoot(x, outline.x, outline.half_width), overshoot(y, outline.y, outline.half_depth))

  // Rounding an odd size up adds a little to the radius, and takes no more than that from the core.
  growth = 2 * outline.radius - ends
  (dx, dy) = if width >= depth { (growth, 0) } else { (0, growth) }
  triangle(ax, ay, ends, dx, dy, growth)
  squares_grow(2 * bx, ax + dx)
  squares_grow(2 * by, ay + dy)
}

// Whether the point is in the upright prism that just holds the pot.
spec fn is_in_pot(plan: Plan, pot: Pot, x: Int, y: Int, z: Int) -> Bool {
  pot.level < plan.shelves.size
    and has_point(pot.footprint(), x, y)
    and 0 < z - plan.surface(pot.level) <= pot.piece.height
}

// This takes a shelf to reach the kiln's wall, which only makes the claim below stronger.
spec fn is_in_shelf(plan: Plan, level: Size, x: Int, z: Int) -> Bool {
  level < plan.shelves.size
    and 0 <= plan.surface(level) - z <= plan.kiln.shelf_thickness
    and match plan.shelves[level].shape {
      :round => true
      :left => x <= -plan.kiln.seam()
      :right => x >= plan.kiln.seam()
    }
}

// Whether the point is in one of the posts that hold up this shelf.
spec fn is_in_post(plan: Plan, level: Size, x: Int, y: Int, z: Int) -> Bool {
  level < plan.shelves.size
    and footing(plan, level) < z <= plan.underside(level)
    and any post in plan.kiln.post_spots(plan.shelves[level].shape) { has_point(post, x, y) }
}

// No two pieces touch, even if they're on different shelves. Their glazes would fuse.
pub proof fn pieces_never_touch(load: Load, first: Size, second: Size, x: Int, y: Int, z: Int) {
  require first < second < load.plan.pots.size
  claim not (is_in_pot(load.plan, load.plan.pots[first], x, y, z)
    and is_in_pot(load.plan, load.plan.pots[second], x, y, z))

  plan = load.plan
  (a, b) = (plan.pots[first], plan.pots[second])
  if a.level == b.level {
    if has_point(a.footprint(), x, y) and has_point(b.footprint(), x, y) {
      neighbors_keep_the_gap(load, first, second, (x, y), (x, y))
    }
  } else {
    stays_between_sides(a.footprint(), x, y)
    stays_between_sides(b.footprint(), x, y)
  }
}

// Two pieces on one shelf are the whole gap apart, at their nearest points.
pub proof fn neighbors_keep_the_gap(
  load: Load,
  first: Size,
  second: Size,
  a: (Int, Int),
  b: (Int, Int),
) {
  require first < second < load.plan.pots.size
  require load.plan.pots[first].level == load.plan.pots[second].level
  require has_point(load.plan.pots[first].footprint(), a.0, a.1)
  require has_point(load.plan.pots[second].footprint(), b.0, b.1)
  claim (a.0 - b.0) * (a.0 - b.0) + (a.1 - b.1) * (a.1 - b.1)
    >= load.plan.kiln.gap * load.plan.kiln.gap

  gap_between(
    load.plan.pots[second].footprint(),
    load.plan.pots[first].footprint(),
    load.plan.kiln.gap,
    b,
    a,
  )
}

// So are two pieces on different shelves, wherever they're side by side, as a tall vase is with the
// pieces on the halves that it rises past.
pub proof fn other_shelves_keep_the_gap(
  load: Load,
  first: Size,
  second: Size,
  a: (Int, Int),
  b: (Int, Int),
  z: Int,
) {
  require first < load.plan.pots.size and second < load.plan.pots.size
  require load.plan.pots[first].level != load.plan.pots[second].level
  require is_in_pot(load.plan, load.plan.pots[first], a.0, a.1, z)
  require is_in_pot(load.plan, load.plan.pots[second], b.0, b.1, z)
  claim max(a.0 - b.0, b.0 - a.0) >= load.plan.kiln.gap

  stays_between_sides(load.plan.pots[first].footprint(), a.0, a.1)
  stays_between_sides(load.plan.pots[second].footprint(), b.0, b.1)
}

// No part of a piece hangs over the rim of its shelf, or over the straight edge of a half.
pub proof fn nothing_overhangs(load: Load, index: Size, x: Int, y: Int) {
  require index < load.plan.pots.size and has_point(load.plan.pots[index].footprint(), x, y)

  spec kiln = load.plan.kiln
  claim 4 * (x * x + y * y) <= kiln.shelf_diameter * kiln.shelf_diameter
  claim match load.plan.shelves[load.plan.pots[index].level].shape {
    :round => true
    :left => 2 * x <= -kiln.gap
    :right => 2 * x >= kiln.gap
  }

  outline = load.plan.pots[index].footprint()
  stays_between_sides(outline, x, y)
  stays_within(outline, kiln.shelf_radius(), x, y)
}

// No shelf cuts into a piece, and neither does the lid. It could even grow by its headroom.
pub proof fn nothing_is_crushed(load: Load, index: Size, level: Size, x: Int, y: Int, z: Int) {
  require index < load.plan.pots.size
  require is_in_pot(load.plan, load.plan.pots[index], x, y, z)
  claim every growth in 0..load.plan.kiln.headroom {
    not is_in_shelf(load.plan, level, x, z + growth)
  }

  claim z + load.plan.kiln.headroom <= load.plan.kiln.height

  (plan, pot) = (load.plan, load.plan.pots[index])
  stays_between_sides(pot.footprint(), x, y)
  if level < pot.level and plan.shelves[level].shape.overlaps(plan.shelves[pot.level].shape) {
    later_is_higher(plan, level, pot.level)
  }
}

// No post touches a piece, whichever shelf it holds up, and however far the piece rises.
pub proof fn no_post_touches_a_piece(load: Load, index: Size, level: Size, x: Int, y: Int, z: Int) {
  require index < load.plan.pots.size and level < load.plan.shelves.size
  require is_in_pot(load.plan, load.plan.pots[index], x, y, z)
  claim not is_in_post(load.plan, level, x, y, z)

  (plan, pot) = (load.plan, load.plan.pots[index])
  shape = plan.shelves[level].shape
  if not shape.overlaps(plan.shelves[pot.level].shape) {
    stays_between_sides(pot.footprint(), x, y)
    prove every post in plan.kiln.post_spots(shape) { not has_point(post, x, y) } by {
      stays_between_sides(post, x, y)
    }
  } else if level < pot.level {
    later_is_higher(plan, level, pot.level)
  } else if level > pot.level and footing(plan, level) < z {
    higher_posts_are_clear(load, index, level)
    prove every post in plan.kiln.post_spots(shape) { not has_point(post, x, y) } by {
      if has_point(post, x, y) {
        gap_between(pot.footprint(), post, plan.kiln.gap, (x, y), (x, y))
      }
    }
  }
}

// A tower of halves has its posts in line, so a piece that clears the lowest clears them all.
proof fn higher_posts_are_clear(load: Load, index: Size, upper: Size) {
  require index < load.plan.pots.size
    and load.plan.pots[index].level < upper < load.plan.shelves.size
  require load.plan.shelves[load.plan.pots[index].level].shape.overlaps(
    load.plan.shelves[upper].shape
  )
  require footing(load.plan, upper)
    < load.plan.surface(load.plan.pots[index].level) + load.plan.pots[index].piece.height
  claim every post in load.plan.kiln.post_spots(load.plan.shelves[upper].shape) {
    load.plan.pots[index].footprint().clears(post, load.plan.kiln.gap)
  }

  decreases upper

  (plan, pot) = (load.plan, load.plan.pots[index])
  shape = plan.shelves[upper].shape
  if plan.shelves[..upper].find_last_where(shelf => shelf.shape.overlaps(shape)) is some(lower) {
    // If this is the piece's own shelf, the rules keep the piece clear of the posts on it.
    prove plan.stands_on(upper, lower)

    // Otherwise the piece rises past it, so it's a half, with its posts in the same spots.
    if lower > pot.level {
      later_is_higher(plan, lower, upper)
      prove plan.shelves[lower].shape == shape
      higher_posts_are_clear(load, index, lower)
    }
  }
}

proof fn stays_between_sides(footprint: Footprint, x: Int, y: Int) {
  claim if has_point(footprint, x, y) { footprint.left() <= x <= footprint.right() }
}

proof fn stays_within(footprint: Footprint, radius: Length, x: Int, y: Int) {
  require footprint.is_within(radius) and has_point(footprint, x, y)
  claim x * x + y * y <= radius * radius

  (across, down) =
    (footprint.x.abs() + footprint.half_width, footprint.y.abs() + footprint.half_depth)
  (dx, dy) = (
    overshoot(x, footprint.x, footprint.half_width),
    overshoot(y, footprint.y, footprint.half_depth),
  )
  triangle(across, down, radius - footprint.radius, dx, dy, footprint.radius)
  squares_grow(max(x, -x), across + dx)
  squares_grow(max(y, -y), down + dy)
}

proof fn gap_between(a: Footprint, b: Footprint, gap: Length, p: (Int, Int), q: (Int, Int)) {
  require a.clears(b, gap) and has_point(a, p.0, p.1) and has_point(b, q.0, q.1)
  claim (p.0 - q.0) * (p.0 - q.0) + (p.1 - q.1) * (p.1 - q.1) >= gap * gap

  (dx, dy) = (max(p.0 - q.0, q.0 - p.0), max(p.1 - q.1, q.1 - p.1))
  if dx * dx + dy * dy < gap * gap {
    (ax, ay) = (overshoot(p.0, a.x, a.half_width), overshoot(p.1, a.y, a.half_depth))
    (bx, by) = (overshoot(q.0, b.x, b.half_width), overshoot(q.1, b.y, b.half_depth))
    across = max(0, (a.x - b.x).abs() - a.half_width - b.half_width)
    down = max(0, (a.y - b.y).abs() - a.half_depth - b.half_depth)

    // Points that near would put the cores closer than the two radii and the gap.
    triangle(ax, ay, a.radius, bx, by, b.radius)
    triangle(ax + bx, ay + by, a.radius + b.radius, dx, dy, gap)
    squares_grow(across, ax + bx + dx)
    squares_grow(down, ay + by + dy)
  }
}

// Two steps, no longer than r and s, can't go further than r + s.
proof fn triangle(ax: Int, ay: Int, r: Int, bx: Int, by: Int, s: Int) {
  require r >= 0 and s >= 0 and ax * ax + ay * ay <= r * r and bx * bx + by * by <= s * s
  claim (ax + bx) * (ax + bx) + (ay + by) * (ay + by) <= (r + s) * (r + s)
  claim if bx * bx + by * by < s * s {
    (ax + bx) * (ax + bx) + (ay + by) * (ay + by) < (r + s) * (r + s)
  }

  (dot, cross) = (ax * bx + ay * by, ax * by - ay * bx)
  prove dot * dot + cross * cross == (ax * ax + ay * ay) * (bx * bx + by * by)
  prove (ax * ax + ay * ay) * (bx * bx + by * by) <= (r * r) * (s * s)
  prove dot * dot <= (r * s) * (r * s)
  if dot > r * s { squares_grow(r * s, dot) }
}

proof fn squares_grow(small: Int, large: Int) {
  require 0 <= small <= large
  claim small * small <= large * large
  claim if small < large { small * small < large * large }
}
