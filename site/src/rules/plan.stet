// An arrangement of shelves and pieces, which may or may not keep the rules. load.stet has those.
//
// The round shelves are at the bottom. Above them, each side of the kiln has its own tower of half
// shelves, so a tall piece can stand on the top round shelf and rise past the halves beside it.
import ./footprint { Footprint, Length, Point, around }
import ./kiln { Kiln, Shape }
import ./piece { Cone, Kind, Piece }

// What stands at each corner of a shelf: the height of one post, or of two that are stacked.
pub type Leg = List<Length> where 1 <= it.size <= 2

pub data Shelf { key id: Int, shape: Shape, leg: Leg }

// A shelf whose posts are still to be picked. Any leg will do, since restacking replaces it.
pub fn Shelf.new(id: Int, shape: Shape) -> Shelf { Shelf { id, shape, leg: [1] } }

// A piece that has a place in the kiln. Its `level` is the index of its shelf.
pub data Pot { piece: Piece, level: Size, at: Point, is_turned: Bool = false }

pub data Plan {
  kiln: Kiln,
  // The load in an older save is a glaze firing.
  kind: Kind = :glaze,
  cone: Cone,
  shelves: List<Shelf> = [],
  pots: List<Pot> = [],
}

pub fn Plan.is_for(self, piece: Piece) -> Bool { piece.needs(@kind, @cone) }

pub fn Pot.footprint(self) -> Footprint {
  // It's centered on the pot's spot, and is the piece's size to the millimeter.
  spec across = if @is_turned { @piece.depth } else { @piece.width }
  spec down = if @is_turned { @piece.width } else { @piece.depth }
  claim result.x == @at.x and result.y == @at.y
  claim across <= 2 * (result.half_width + result.radius) <= across + 1
  claim down <= 2 * (result.half_depth + result.radius) <= down + 1

  // A tray or a sculpture keeps its corners, and any other piece is as round as its size allows.
  claim if @piece.form is :tray | :sculpture {
    result.radius == 0
  } else {
    result.half_width == 0 or result.half_depth == 0
  }

  is_rounded = @piece.form.outline != :rectangle
  if @is_turned {
    around(@at, @piece.depth, @piece.width, is_rounded)
  } else {
    around(@at, @piece.width, @piece.depth, is_rounded)
  }
}

pub fn Shelf.leg_height(self) -> Int {
  claim result == if @leg.size == 1 { Int(@leg[0]) } else { @leg[0] + @leg[1] }

  @leg.sum(post => Int(post))
}

pub fn Shelf.posts_used(self, height: Int) -> Int {
  spec in_each_leg = (if @leg[0] == height { 1 } else { 0 })
    + (if @leg.size == 2 and @leg[1] == height { 1 } else { 0 })
  claim result == if @shape == :round { 4 * in_each_leg } else { 3 * in_each_leg }

  @shape.corners * @leg.count(post => post == height)
}

// How high a shelf's top face is above the kiln's floor.
pub fn Plan.surface(self, level: Size) -> Int {
  require level < @shelves.size

  shape = @shelves[level].shape
  @shelves[..level + 1].sum(shelf => {
    if shelf.shape.overlaps(shape) { shelf.leg_height() + @kiln.shelf_thickness } else { 0 }
  })
}

pub fn Plan.underside(self, level: Size) -> Int {
  require level < @shelves.size

  @surface(level) - @kiln.shelf_thickness
}

// Whether the posts of the shelf at `upper` stand on the shelf at `lower`.
pub fn Plan.stands_on(self, upper: Size, lower: Size) -> Bool {
  require upper < @shelves.size and lower < @shelves.size

  // It's the nearest shelf below that isn't a half on the other side.
  claim result
    == (lower < upper
      and @shelves[lower].shape.overlaps(@shelves[upper].shape)
      and every between in lower + 1..upper {
        not @shelves[between].shape.overlaps(@shelves[upper].shape)
      })

  shape = @shelves[upper].shape
  lower < upper
    and @shelves[lower].shape.overlaps(shape)
    and not @shelves[lower + 1..upper].any(between => between.shape.overlaps(shape))
}

// The height of each post that holds the shelf up.
spec fn posts_under(shelf: Shelf) -> [Int] {
  leg = shelf.leg.map(post => Int(post))
  if shelf.shape == :round { leg + leg + leg + leg } else { leg + leg + leg }
}

pub fn Plan.posts_used(self, height: Int) -> Int {
  claim result == @shelves.flat_map(shelf => posts_under(shelf)).count_of(height)

  @shelves.sum(shelf => shelf.posts_used(height))
}

pub fn Plan.rounds_used(self) -> Int {
  // Every shelf is counted, as one kind or the other.
  claim result + @halves_used() == @shelves.size

  @shelves.count(shelf => shelf.shape == :round)
}

pub fn Plan.halves_used(self) -> Int {
  claim result
    == @shelves.count(shelf => shelf.shape == :left)
      + @shelves.count(shelf => shelf.shape == :right)

  @shelves.count(shelf => shelf.shape != :round)
}

pub fn Plan.pots_on(self, level: Int) -> List<Pot> { @pots.filter(pot => pot.level == level) }
pub fn Plan.pot(self, id: Int) -> read Pot? { @pots.first_where(pot => pot.piece.id == id) }

// The room between the top of a pot and the shelf or the lid that's above it.
pub fn Plan.clearance(self, pot: Pot) -> Int {
  var ceiling = Int(@kiln.height)
  for upper in pot.level + 1..@shelves.size {
    if @kiln.covers(@shelves[upper].shape, pot.footprint()) {
      ceiling = min(ceiling, @underside(upper))
    }
  }

  ceiling - @surface(pot.level) - pot.piece.height
}
