// Values that the tests of the rules share.
import time { Date }
import ./footprint { Length, Offset, Point }
import ./kiln { Count, Kiln, PostStock, Shape }
import ./load { Load }
import ./loading
import ./piece { Cone, Piece }
import ./plan { Leg, Plan, Pot, Shelf }
import ./sample
import ./studio { Studio }

// A day in February 2027.
pub fn day(number: Int) -> Date {
  Date.of(2027, 2, number) else panic("February has no such day")
}

pub fn round_piece(id: Int, width: Length, height: Length) -> Piece {
  Piece {
    id,
    name: "Piece {id}",
    owner: "Ann",
    form: :jar,
    width,
    depth: width,
    height,
    cone: :cone_6,
    arrived: day(1),
  }
}

pub fn mug(id: Int) -> Piece { round_piece(id, 100, 90) }

// A mug that needs a cone 04 bisque.
pub fn raw_mug(id: Int, glaze_cone: Cone?) -> Piece {
  Piece { ..mug(id), cone: :cone_04, stage: :raw(glaze_cone) }
}

// Its shelves have a radius of 250, so their posts are 220 from the middle.
pub fn small_kiln() -> Kiln {
  Kiln {
    height: 600,
    shelf_diameter: 500,
    shelf_thickness: 20,
    round_shelves: 3,
    half_shelves: 3,
    posts: [stock(25, 4), stock(50, 8), stock(100, 8), stock(150, 4)],
    gap: 10,
    headroom: 10,
  }
}

// The kiln that a first visit shows.
pub fn example_kiln() -> Kiln { sample.studio(day(28)).load.plan.kiln }

pub fn stock(height: Length, count: Count) -> PostStock { PostStock { height, count } }

pub fn shelf(id: Int, shape: Shape, leg: Leg) -> Shelf { Shelf { id, shape, leg } }

pub fn pot(piece: Piece, level: Size, x: Offset, y: Offset) -> Pot {
  Pot { piece, level, at: Point { x, y } }
}

// The shelves' surfaces are 45, 165, 285 and 455 above the floor.
pub fn tower() -> Plan {
  Plan {
    kiln: small_kiln(),
    cone: :cone_6,
    shelves: [
      shelf(1, :round, [25]),
      shelf(2, :round, [100]),
      shelf(3, :left, [100]),
      shelf(4, :left, [150]),
    ],
  }
}

// Ann's first mug is in the kiln, and her second is on the cart.
pub fn two_mugs() -> Studio {
  load = loading.place(Load.checked(tower()), pot(mug(1), 0, 0, 0))
  Studio([mug(1), mug(2)], load, cost: 4000, next_id: 3)
}

pub fn shapes(load: Load) -> List<Shape> { load.plan.shelves.map(shelf => shelf.shape) }

// The height of one leg under each shelf, added up.
pub fn total_height(plan: Plan) -> Int { plan.shelves.sum(shelf => shelf.leg_height()) }

// The first release saved this. It has one past firing of 40.00, which is all Ann's, and no
// currency but the studio's.
pub const first_release: Str = embed "older_saves/first_release.json"

// The last release without kinds wrote this. It has a cup and a bowl loaded for cone 04, a jar on
// the cart, a cost of 40 and one past firing.
pub const before_kinds: Str = embed "older_saves/before_kinds.json"

// The last release without a minimum wrote this, and billed its bisque at 29.74 and 0.26.
pub const before_minimum: Str = embed "older_saves/before_minimum.json"

// An earlier release wrote this. Ann's second mug has a no-break space in her name, both in the
// kiln and in the past firing, which billed her twice.
pub const two_spellings: Str = embed "older_saves/two_spellings.json"
