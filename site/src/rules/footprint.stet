// The ground that a pot or a post covers, seen from above. Lengths are whole millimeters, so that
// every comparison is exact. The middle of the kiln is (0, 0), x grows to the right, and y grows
// toward the front.

pub const longest = 2000

pub type Length = Int where 1 <= it <= longest
pub type Extent = Int where 0 <= it <= longest
pub type Offset = Int where -longest <= it <= longest

pub data Point { x: Offset, y: Offset }

// All the points within `radius` of a rectangle, which is called the core. A circle's core is a
// point, an oval's is a line, and a rectangle has no radius, so one formula serves for all three.
pub data Footprint { x: Offset, y: Offset, half_width: Extent, half_depth: Extent, radius: Extent }

pub fn circle(center: Point, radius: Extent) -> Footprint {
  Footprint { x: center.x, y: center.y, half_width: 0, half_depth: 0, radius }
}

// An odd size is rounded up, so a footprint is never smaller than the thing that it stands for.
pub fn around(center: Point, width: Length, depth: Length, is_rounded: Bool) -> Footprint {
  claim 0 <= result.right() - result.left() - width <= 1
  claim 0 <= 2 * (result.half_depth + result.radius) - depth <= 1

  (across, down) = ((width + 1) / 2, (depth + 1) / 2)
  radius = if is_rounded { min(across, down) } else { 0 }
  Footprint {
    x: center.x,
    y: center.y,
    half_width: across - radius,
    half_depth: down - radius,
    radius,
  }
}

pub fn Footprint.left(self) -> Int { @x - @half_width - @radius }
pub fn Footprint.right(self) -> Int { @x + @half_width + @radius }

// Whether there is at least `gap` between the two footprints.
pub fn Footprint.clears(self, other: Footprint, gap: Length) -> Bool {
  across = max(0, (@x - other.x).abs() - @half_width - other.half_width)
  down = max(0, (@y - other.y).abs() - @half_depth - other.half_depth)
  needed = @radius + other.radius + gap
  across * across + down * down >= needed * needed
}

// Whether the footprint lies inside a circle that's centered on the middle of the kiln.
pub fn Footprint.is_within(self, radius: Extent) -> Bool {
  across = @x.abs() + @half_width
  down = @y.abs() + @half_depth
  room = radius - @radius
  room >= 0 and across * across + down * down <= room * room
}
