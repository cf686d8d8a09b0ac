// The edges of the two drawings, in the kiln's millimeters, and the way back to those from pixels.
import page { Rect }
import ./rules/kiln { Kiln }
import ./rules/plan { Plan }

pub data Frame { left: Int, top: Int, width: Int, height: Int }

pub fn wall(kiln: Kiln) -> Int { kiln.shelf_diameter / 14 }

// From above, the middle of the kiln is (0, 0).
pub fn from_above(kiln: Kiln) -> Frame {
  reach = kiln.shelf_radius() * 118 / 100
  Frame { left: -reach, top: -reach, width: 2 * reach, height: 2 * reach }
}

// From the front, the middle of the floor is (0, 0), so what's above it has a negative y.
pub fn from_front(kiln: Kiln) -> Frame {
  reach = kiln.shelf_radius() + 2 * wall(kiln)
  Frame {
    left: -reach,
    top: -kiln.height - wall(kiln),
    width: 2 * reach,
    height: kiln.height + 2 * wall(kiln),
  }
}

pub fn Frame.view_box(self) -> Text { "{@left} {@top} {@width} {@height}" }

// The point that's drawn at a pixel of the window, if any. A drawing is centered in its box, and is
// as large as will fit.
pub fn Frame.point_at(self, box: Rect, x: F64, y: F64) -> (Int, Int)? {
  scale = min(box.width / F64(@width), box.height / F64(@height))
  across = try ((x - box.x - box.width / 2.0) / scale + F64(@width) / 2.0).round().to_int()
  down = try ((y - box.y - box.height / 2.0) / scale + F64(@height) / 2.0).round().to_int()
  if 0 <= across <= @width and 0 <= down <= @height { (@left + across, @top + down) } else { none }
}

// The shelf that a piece would land on, if it were let go at this point of the view from the front.
pub fn shelf_under(plan: Plan, x: Int, y: Int) -> Size? {
  for level, shelf in reverse plan.shelves {
    is_on_side = shelf.shape.overlaps(if x < 0 { :left } else { :right })
    if is_on_side and plan.underside(level) <= -y { return level }
  }

  none
}
