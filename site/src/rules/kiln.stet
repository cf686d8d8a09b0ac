// The kiln, and the shelves and posts that the studio owns.
import ./footprint { Footprint, Length, Point, circle }

pub const post_radius = 18

// How far a post's center is from the rim of its shelf.
const post_inset = 30

pub type Count = Int where 0 <= it <= 99

pub data PostStock { height: Length, count: Count }

pub data Kiln {
  // From the floor to the lid.
  height: Int where 100 <= it <= 2000,
  shelf_diameter: Int where 250 <= it <= 1200,
  shelf_thickness: Int where 5 <= it <= 60,
  round_shelves: Count,
  half_shelves: Count,
  posts: List<PostStock>,
  // The least room between a piece and anything beside it.
  gap: Int where 1 <= it <= 50,
  // The least room between a piece and the shelf or the lid above it.
  headroom: Int where 1 <= it <= 100,
}

// A round shelf has four posts, so that a half shelf's three can stand in line with them.
pub table Shape | label: Str   | corners: Int {
  round         | "round"      | 4
  left          | "left half"  | 3
  right         | "right half" | 3
}

// Whether shelves of these shapes would be one above the other, and not side by side.
pub fn Shape.overlaps(self, other: Shape) -> Bool {
  claim result == ((self, other) is not ((:left, :right) | (:right, :left)))

  self == :round or other == :round or self == other
}

pub fn Kiln.posts_owned(self, height: Int) -> Int {
  claim result == @posts.filter(stock => stock.height == height).sum(stock => Int(stock.count))

  @posts.sum(stock => if stock.height == height { stock.count } else { 0 })
}

pub fn Kiln.shelf_radius(self) -> Length {
  claim @shelf_diameter - 1 <= 2 * result <= @shelf_diameter

  @shelf_diameter / 2
}

// A half shelf stops this far short of the middle, which keeps the pieces on two halves apart.
pub fn Kiln.seam(self) -> Length {
  claim @gap <= 2 * result <= @gap + 1

  (@gap + 1) / 2
}

// Whether a shelf of this shape is under every part of the footprint.
pub fn Kiln.holds(self, shape: Shape, footprint: Footprint) -> Bool {
  // The core's far corner, with the radius beyond it, is inside the rim. harm.stet goes on from
  // here.
  spec across = max(footprint.x, -footprint.x) + footprint.half_width
  spec down = max(footprint.y, -footprint.y) + footprint.half_depth
  spec room = @shelf_diameter / 2 - footprint.radius
  spec reach = footprint.half_width + footprint.radius + @seam()
  claim result
    == (room >= 0
      and across * across + down * down <= room * room
      and (shape != :left or footprint.x <= -reach)
      and (shape != :right or footprint.x >= reach))

  footprint.is_within(@shelf_radius()) and match shape {
    :round => true
    :left => footprint.right() <= -@seam()
    :right => footprint.left() >= @seam()
  }
}

// Whether a shelf of this shape would be over the footprint, or too close for a piece to rise past.
pub fn Kiln.covers(self, shape: Shape, footprint: Footprint) -> Bool {
  match shape {
    :round => true
    :left => footprint.left() - @gap < -@seam()
    :right => footprint.right() + @gap > @seam()
  }
}

// Where the posts stand that hold up a shelf of this shape.
pub fn Kiln.post_spots(self, shape: Shape) -> List<Footprint> {
  claim result.size == if shape == :round { 4 } else { 3 }
  claim every post in result {
    post.radius == 18 and post.half_width == 0 and post.half_depth == 0
  }

  // Each is wholly under its shelf, and no two are in each other's way.
  claim every post in result { @holds(shape, post) }
  claim every later in 0..result.size {
    every earlier in 0..later { result[later].clears(result[earlier], 1) }
  }

  rim = @shelf_radius() - post_inset
  edge = @seam() + post_radius
  match shape {
    :round => [post_at(0, -rim), post_at(0, rim), post_at(-rim, 0), post_at(rim, 0)]
    :left => [post_at(-edge, -rim), post_at(-edge, rim), post_at(-rim, 0)]
    :right => [post_at(edge, -rim), post_at(edge, rim), post_at(rim, 0)]
  }
}

fn post_at(x: Int, y: Int) -> Footprint { circle(Point { x, y }, post_radius) }
