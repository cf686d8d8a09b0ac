import random
import ./examples { day, example_kiln, mug, raw_mug, round_piece, shapes, small_kiln, stock }
import ./piece { Cone, Kind }
import ./sample

fn packed(kiln: Kiln, cart: [Piece]) -> Load {
  pack(Load.empty(kiln, :glaze, :cone_6), cart, day(28))
}

fn ids(load: Load) -> List<Int> { load.plan.pots.map(pot => pot.piece.id).sorted() }

test "a few mugs take one shelf, and a piece for another cone stays out" {
  load = packed(small_kiln(), [mug(1), mug(2), Piece { ..mug(3), cone: :cone_04 }])
  expect ids(load) == [1, 2] and load.plan.shelves.size == 1
  expect packed(small_kiln(), []).plan.shelves.is_empty()
}

test "half shelves are built up beside a vase that's too tall to go under anything" {
  load = packed(small_kiln(), [round_piece(0, 150, 540)] + List.filled_by(18, i => mug(i + 1)))
  expect load.plan.pots.size == 19
  expect shapes(load) == [:round, :left, :left]
}

test "when there's only room for three platters, the newest waits" {
  cart = List.filled_by(4, i => Piece { ..round_piece(i, 360, 40), arrived: day([5, 20, 1, 9][i]) })
  expect ids(packed(small_kiln(), cart)) == [0, 2, 3]
}

test "a piece that can never fit doesn't hold up the queue" {
  expect ids(packed(small_kiln(), [round_piece(1, 100, 900), mug(2)])) == [2]
}

test "a studio with only half shelves fills both sides" {
  kiln = Kiln { ..small_kiln(), round_shelves: 0, half_shelves: 2 }
  load = packed(kiln, [round_piece(1, 240, 500), round_piece(2, 240, 500)])
  expect ids(load) == [1, 2] and shapes(load) == [:left, :right]
}

test "a platter that has waited a month isn't crowded out by today's mugs" {
  kiln = Kiln { ..small_kiln(), round_shelves: 2, half_shelves: 0 }
  mugs = List.filled_by(30, i => Piece { ..mug(i + 1), arrived: day(28) })
  load = packed(kiln, [round_piece(0, 360, 40)] + mugs)
  expect ids(load).has(0) and load.plan.pots.size > 12
}

test "packing the example does better than filling its gaps, and packing again loses nothing" {
  example = sample.studio(day(28))
  once = pack(example.load, example.pieces, day(28))
  expect once.plan.pots.size == 22
  expect ids(pack(once, example.pieces, day(28))) == ids(once)
}

type Measure = Int where 20 <= it <= 260
type Day = Int where 1 <= it <= 28

// The wait that a load ends, with a long wait counting for more than two short ones.
fn relief(load: Load) -> Int {
  load.plan.pots.sum(pot => (28 - pot.piece.arrived.day + 7).pow(2))
}

test "packing leaves no bare shelf that it could do without, and packing again never does worse" (
  sizes: [(Measure, Measure, Day); 10],
) {
  set_time_limit(120s)
  cart = List.filled_by(10, i => Piece {
    ..round_piece(i, sizes[i].0, sizes[i].1),
    arrived: day(sizes[i].2),
  })

  once = packed(small_kiln(), cart)
  expect not once.plan.pots.is_empty()
  expect relief(pack(once, cart, day(28))) >= relief(once)

  var used = List<Shelf>()
  for level, shelf in once.plan.shelves {
    if not once.plan.pots_on(level).is_empty() { used.push(shelf) }
  }

  kept = shelving.with_shelves(once, used).plan.pots.size catch _ { 0 }
  expect used == once.plan.shelves or kept < once.plan.pots.size
}

test "a bare round shelf stays in if there aren't the tall posts for two halves without it" {
  sizes = [
    (145, 141), (147, 41), (147, 141), (71, 42), (151, 142), (20, 41), (203, 41), (61, 42),
    (247, 206), (151, 156),
  ]
  load = packed(small_kiln(), List.filled_by(10, i => round_piece(i, sizes[i].0, sizes[i].1)))
  expect shapes(load) == [:round, :round, :left, :right]
  expect load.plan.pots.size == 10 and load.plan.pots_on(1).is_empty()
}

fn drawn_cart(seed: Int) -> List<Piece> {
  var rng = random.new(seed)
  List.filled_by(4 + rng.below(25), id => Piece {
    ..round_piece(id, 60 + rng.below(240), 20 + rng.below(300)),
    arrived: day(1 + rng.below(28)),
  })
}

test "the gap that opens when a bare shelf comes out is filled too" {
  cart = drawn_cart(122)
  expect suggestions.suggest(packed(small_kiln(), cart), cart).size == 0
}

test "packing leaves no piece on the cart that there's a gap for" {
  set_time_limit(120s)
  for seed in 0..200 {
    cart = drawn_cart(seed)
    expect suggestions.suggest(packed(example_kiln(), cart), cart).size == 0
  }
}

test "only a piece of the firing's kind and cone is suggested, packed or placed" {
  (kind, cone, wanted) =
    each((Kind.bisque, Cone.cone_04, 1), (:glaze, :cone_04, 2), (:glaze, :cone_6, 4))
  pieces = [
    raw_mug(1, :cone_6),
    Piece { ..mug(2), cone: :cone_04 },
    Piece { ..raw_mug(3, :cone_04), cone: :cone_06 },
    mug(4),
    Piece { ..mug(5), stage: :out },
    Piece { ..mug(6), cone: :cone_04, stage: :out },
  ]

  load = shelving.add_shelf(Load.empty(small_kiln(), kind, cone), :round)
  expect suggestions.suggest(load, pieces).map(pot => pot.piece.id) == [wanted]
  expect pack(load, pieces, day(28)).plan.pots.map(pot => pot.piece.id) == [wanted]
  for piece in pieces {
    placed = some(loading.place_anywhere(load, piece, 0)) catch _ { none }
    expect (placed is not none) == (piece.id == wanted)
  }
}

// A studio that has so few posts that some of its shelves may not stand, or only on tall ones.
fn drawn_kiln(seed: Int) -> Kiln {
  var rng = random.new(seed)
  Kiln {
    ..small_kiln(),
    round_shelves: rng.below(4),
    half_shelves: rng.below(4),
    posts: [25, 100, 150, 200].map(height => stock(height, [0, 3, 3, 3, 4, 7][rng.below(6)])),
  }
}

test "owning more round shelves than there are posts for makes no difference to packing" {
  set_time_limit(120s)
  for seed in 0..60 {
    (kiln, cart) = (drawn_kiln(seed), drawn_cart(seed))
    sets_of_four = kiln.posts.sum(owned => Int(owned.count) / 4)
    enough = packed(Kiln { ..kiln, round_shelves: sets_of_four }, cart)
    spare = packed(Kiln { ..kiln, round_shelves: sets_of_four + 2 }, cart)
    expect (spare.plan.shelves, spare.plan.pots) == (enough.plan.shelves, enough.plan.pots)
    expect suggestions.suggest(spare, cart).is_empty()
  }
}

test "a piece by itself is packed if it can be loaded by hand on a shelf of either shape" {
  for seed in 0..60 {
    empty = Load.empty(drawn_kiln(seed), :glaze, :cone_6)
    for (width, height) in [(100, 90), (100, 540), (400, 90), (400, 440)] {
      piece = round_piece(1, width, height)
      by_hand = [Shape.round, :left].any(shape => {
        _ = loading.place_on(shelving.add_shelf(empty, shape), piece, 0) catch _ { return false }
        true
      })

      expect pack(empty, [piece], day(28)).plan.pots.is_empty() != by_hand
    }
  }
}

// Mugs that were left today, and so are behind any other piece in the queue.
fn new_mugs(count: Int) -> List<Piece> {
  List.filled_by(count, i => Piece { ..mug(100 + i), arrived: day(28) })
}

test "a huge jar that has waited 30 days goes in, with a shelf of today's mugs under it" {
  arrived = day(28).plus_days(-30) else panic("January has that day")
  load = packed(example_kiln(), [Piece { ..round_piece(1, 420, 450), arrived }] + new_mugs(40))
  expect ids(load).has(1) and load.plan.pots.size >= 18
}

// Whether the volunteer could add a shelf, take nothing out, and load one of the pieces on it.
fn could_add_shelf_for(load: Load, pieces: [Piece]) -> Bool {
  id = shelving.next_shelf_id(load)
  for shape in Shape.all {
    for level in 0..=load.plan.shelves.size {
      if shape != :round and level < load.plan.shelves.size { continue }
      if shape == :round and level != 0 and level != load.plan.rounds_used() { continue }
      var shelves = copy load.plan.shelves
      shelves.insert(level, Shelf { id, shape, leg: [1] })
      taller = shelving.with_shelves(load, shelves) catch _ { continue }
      for piece in pieces {
        fuller = loading.place_on(taller, piece, level) catch _ { continue }
        if fuller.plan.pots.size > load.plan.pots.size { return true }
      }
    }
  }

  false
}

test "whatever large pieces head the queue, no piece is left that one more shelf would take" {
  set_time_limit(120s)
  for seed in 0..60 {
    var rng = random.new(seed)
    large = List.filled_by(1 + rng.below(12), id => Piece {
      ..round_piece(id, 240 + rng.below(280), 30 + rng.below(500)),
      arrived: day(1 + rng.below(28)),
    })

    // The shelves of an earlier load may still be in.
    start = if seed % 2 == 0 {
      Load.empty(example_kiln(), :glaze, :cone_6)
    } else {
      shelving.emptied(sample.studio(day(28)).load, :glaze, :cone_6)
    }

    cart = large + new_mugs(40)
    load = pack(start, cart, day(28))
    expect not could_add_shelf_for(load, cart.filter(piece => load.plan.pot(piece.id) is none))
  }
}

test "a large piece that has waited two months goes in, however many new mugs would fit instead" {
  set_time_limit(120s)
  (width, height) = (each(240, 380, 500), each(150, 450, 600))
  arrived = day(28).plus_days(-60) else panic("December has that day")
  cart = [Piece { ..round_piece(1, width, height), arrived }] + new_mugs(60)
  expect ids(packed(example_kiln(), cart)).has(1)
}
