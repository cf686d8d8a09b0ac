import random { Rng }
import ./examples {
  day, example_kiln, mug, pot, round_piece, shelf, small_kiln, stock, total_height,
}
import ./faults
import ./kiln { Shape }
import ./loading
import ./packing
import ./piece { Piece }
import ./suggestions

fn legs(load: Load) -> List<Leg> { load.plan.shelves.map(shelf => shelf.leg) }

fn rounds(count: Size) -> Plan {
  Plan {
    kiln: small_kiln(),
    cone: :cone_6,
    shelves: List.filled_by(count, i => shelf(i, :round, [25])),
  }
}

test "a shelf gets the shortest posts that clear the tallest piece under it" {
  pots = [pot(round_piece(1, 100, 40), 0, 0, 0), pot(round_piece(2, 100, 90), 0, 110, 0)]
  expect legs(restack(Plan { ..rounds(2), pots })) == [[25], [100]]
  expect legs(restack(Plan { ..rounds(2), pots: pots[..1] })) == [[25], [50]]
}

test "two posts are stacked when no one post is tall enough" {
  plan = Plan { ..rounds(2), pots: [pot(round_piece(1, 100, 230), 0, 0, 0)] }
  expect legs(restack(plan)) == [[25], [150, 100]]
}

test "a vase beside a half shelf doesn't raise it" {
  var plan = rounds(1)
  plan.shelves.push(shelf(9, :left, [25]))
  plan.pots = [pot(round_piece(1, 100, 500), 0, 100, 0), pot(mug(2), 0, -100, 0)]
  expect legs(restack(plan)) == [[25], [100]]
}

test "the refusal says whether it's the posts or the lid that's in the way" {
  expect restack(Plan {
    ..rounds(2),
    pots: [pot(round_piece(1, 100, 300), 0, 0, 0)],
  }) fails :too_few_posts

  expect restack(Plan {
    ..rounds(2),
    pots: [pot(round_piece(1, 100, 560), 0, 0, 0)],
  }) fails :above_lid
}

type Few = Int where 0 <= it <= 9
type Tall = Int where 1 <= it <= 200

// The slow way, which tries every leg under every shelf.
fn lowest_by_trying_all(take plan: Plan, level: Size) -> Int? {
  if level == plan.shelves.size {
    return if faults.in_plan(plan) is none { total_height(plan) } else { none }
  }

  var totals = List<Int>()
  for leg in [
    Leg([40]),
    [90],
    [150],
    [40, 40],
    [90, 40],
    [90, 90],
    [150, 40],
    [150, 90],
    [150, 150],
  ] {
    plan.shelves[level].leg = leg
    if lowest_by_trying_all(plan, level + 1) is some(total) { totals.push(total) }
  }

  totals.min()
}

test "the stack is as low as trying every leg makes it" (
  counts: [Few; 3],
  heights: [Tall; 3],
  has_half: Bool,
) {
  var plan = rounds(3)
  if has_half { plan.shelves[2].shape = :left }
  plan.kiln.posts = [stock(40, counts[0] + 3), stock(90, counts[1] + 3), stock(150, counts[2])]
  plan.pots = List.filled_by(3, i => pot(round_piece(i, 100, heights[i]), i, -100, 0))
  found: Int? = total_height(restack(plan).plan) catch _ { none }
  expect found == lowest_by_trying_all(plan, 0)
}

// Each shelf is given as its shape and the height of its pieces, or 0 if it's bare. A round shelf
// has a piece on either side, so both towers have to clear them.
fn stack(kiln: Kiln, levels: [(Shape, Int)]) -> Plan {
  var plan = Plan { kiln, cone: :cone_6 }
  for level, (shape, height) in levels {
    plan.shelves.push(shelf(level, shape, [1]))
    for (side, x) in [(Shape.left, -100), (:right, 100)] {
      if height == 0 or not shape.overlaps(side) { continue }
      plan.pots.push(pot(round_piece(plan.pots.size, 100, height), level, x, 0))
    }
  }

  plan
}

// Four to eight shelves, of which no more than four are round and no more than four are halves.
fn ordinary_levels(edit rng: Rng) -> List<(Shape, Int)> {
  round_count = 1 + rng.below(4)
  half_count = max(4 - round_count, min(4, rng.below(7)))
  tallest = [50, 90, 150][rng.below(3)]
  var levels = List<(Shape, Int)>()
  for level in 0..round_count + half_count {
    shape = if level < round_count { Shape.round } else { [Shape.left, :right][rng.below(2)] }
    levels.push((shape, if rng.below(5) == 0 { 0 } else { 15 + rng.below(tallest) }))
  }

  levels
}

// A stack that's partly built, with the height of the top shelf on each side.
data Partial { posts_left: List<Int>, left: Int = 0, right: Int = 0 }

// The slow way for a tall stack, which shares nothing with the search. It goes up from the floor,
// tries every leg on every stack so far, and only merges stacks that have come to the same thing.
fn lowest_by_building_all(kiln: Kiln, levels: [(Shape, Int)]) -> Int? {
  var totals = Map<Partial, Int>()
  totals[Partial { posts_left: kiln.posts.map(box => Int(box.count)) }] = 0
  for level, (shape, height) in levels {
    under = levels[..level].last_where(((other, _)) => other == :round or other == shape)?.1 else 0
    var next = Map<Partial, Int>()
    for boxes in every_leg(kiln.posts.size) {
      leg = boxes.sum(box => Int(kiln.posts[box].height))
      if under > 0 and leg < under + kiln.headroom { continue }
      for below, total in totals {
        built = below.with_shelf(shape, boxes, leg + kiln.shelf_thickness) else continue
        surface = if shape == :right { built.right } else { built.left }
        if surface + height + kiln.headroom > kiln.height { continue }
        next[built] = min(total + leg, next.get(built) else Int.max_value())
      }
    }

    totals = next
  }

  totals.values().min()
}

fn every_leg(box_count: Size) -> List<List<Int>> {
  var found = List<List<Int>>()
  for first in 0..box_count {
    found.push([first])
    for second in first..box_count { found.push([first, second]) }
  }

  found
}

fn Partial.with_shelf(self, shape: Shape, boxes: [Int], rise: Int) -> Partial? {
  corners = if shape == :round { 4 } else { 3 }
  if boxes.any(box => @posts_left[box] < corners * boxes.count(other => other == box)) {
    return none
  }

  var built = copy self
  for box in boxes { built.posts_left[box] -= corners }
  if shape != :right { built.left += rise }
  if shape != :left { built.right += rise }
  built
}

fn lowest_by_search(kiln: Kiln, levels: [(Shape, Int)]) -> Int? {
  total_height(restack(stack(kiln, levels)).plan) catch _ { none }
}

test "four to eight shelves are as low as building every stack makes them" (
  seed: Int,
  counts: [Few; 5],
  has_example_posts: Bool,
) {
  set_time_limit(120s)
  var kiln = example_kiln(), rng = random.new(seed)
  if not has_example_posts {
    kiln.posts = List.filled_by(5, i => stock([13, 25, 76, 102, 178][i], counts[i] + 3))
  }

  levels = ordinary_levels(edit rng)
  expect lowest_by_search(kiln, levels) == lowest_by_building_all(kiln, levels)
}

test "with the example's posts, the search for four to eight shelves ends within 4,000 tries" {
  var rng = random.new(1)
  kiln = example_kiln()
  for _ in 0..2000 {
    expect (searched(stack(kiln, ordinary_levels(edit rng)))?.tries else 0) <= 4000
  }
}

test "nor does it take more on a kiln that's been packed, with any one piece taken out" (
  seed: Int,
) {
  set_time_limit(120s)
  var rng = random.new(seed), cart = List<Piece>()
  tallest = [40, 80, 140][rng.below(3)]
  for id in 0..30 {
    cart.push(round_piece(id, 120 + rng.below(130), 20 + rng.below(tallest)))
  }

  plan = packing.pack(Load.empty(example_kiln(), :glaze, :cone_6), cart, day(28)).plan
  expect plan.shelves.size >= 4
  for out in plan.pots {
    lighter = Plan { ..copy plan, pots: plan.pots.filter(pot => pot != out) }
    expect searched(lighter) is some(search) and search.tries <= 4000
  }
}

test "stacks on which the search once ran out of tries get their lowest posts" {
  seven: List<(Shape, Int)> = [
    (:round, 41), (:round, 58), (:round, 0), (:round, 69), (:left, 65), (:right, 56), (:right, 91),
  ]
  eight: List<(Shape, Int)> = [
    (:round, 38), (:round, 0), (:round, 101), (:round, 104), (:left, 55), (:right, 17), (:left, 0),
    (:right, 0),
  ]

  // The first was refused, and the second got 825.
  expect lowest_by_search(example_kiln(), seven) == 625
  expect lowest_by_search(example_kiln(), eight) == 725
}

test "the short posts go to whichever side has the piece that nearly reaches the lid" {
  kiln = Kiln { ..example_kiln(), posts: [stock(25, 4), stock(50, 3), stock(100, 3)] }
  expect legs(restack(stack(kiln, [(:round, 0), (:left, 0), (:right, 583)]))) == [[25], [100], [50]]
  expect legs(restack(stack(kiln, [(:round, 0), (:left, 583), (:right, 0)]))) == [[25], [50], [100]]
}

// Six posts of each usual height, from half an inch to ten inches.
fn kiln_with_post_kit() -> Kiln {
  posts = [13, 25, 38, 51, 76, 102, 127, 152, 203, 254].map(height => stock(height, 6))
  Kiln { ..example_kiln(), half_shelves: 12, posts }
}

// Round shelves, and then halves on alternate sides, with pieces of these heights.
fn twin_towers(round_count: Size, heights: [Int]) -> List<(Shape, Int)> {
  List.filled_by(heights.size, level => {
    (
      if level < round_count { Shape.round } else { [Shape.left, :right][level % 2] },
      heights[level],
    )
  })
}

test "taking a piece out doesn't make the stack taller" {
  levels = twin_towers(1, [60, 110, 20, 60, 120, 30, 60, 130, 90, 80])
  load = restack(stack(kiln_with_post_kit(), levels))
  expect total_height(loading.take_out(load, 10).plan) <= total_height(load.plan)
}

test "taking a suggestion changes no shelf's posts" {
  set_time_limit(120s)
  var rng = random.new(1)
  kiln = example_kiln()
  for _ in 0..3000 {
    load = restack(stack(kiln, ordinary_levels(edit rng))) catch _ { continue }
    for suggested in suggestions.suggest(load, [round_piece(99, 100, 20 + rng.below(150))]) {
      expect legs(loading.place(load, suggested)) == legs(load)
    }
  }
}

test "ten shelves that a kit of posts can hold up aren't refused" {
  levels = twin_towers(2, [1, 55, 26, 103, 69, 9, 4, 1, 121, 109])
  expect restack(stack(kiln_with_post_kit(), levels)) succeeds
}

// A stack that's known to be possible, since its posts are dealt out first, and its pieces are then
// made to fit under them. This is none if it comes out too tall, or the posts run out.
fn dealt_stack(edit rng: Rng, kiln: Kiln, count: Size) -> Plan? {
  var levels = twin_towers(rng.below(4), List.filled(count, 0)), plan = Plan { kiln, cone: :cone_6 }
  for level, (shape, _) in levels {
    spare = kiln.posts[1..8].filter(box => plan.posts_used(box.height) + shape.corners <= box.count)
    if spare.is_empty() { return none }
    plan.shelves.push(shelf(level, shape, [spare[rng.below(spare.size)].height]))
  }

  for level in 0..count {
    var room = min(150, kiln.height - plan.surface(level))
    for upper, above in plan.shelves {
      if plan.stands_on(upper, level) { room = min(room, above.leg_height()) }
    }

    levels[level].1 = max(1, room - kiln.headroom - rng.below(40))
  }

  plan.pots = stack(kiln, levels).pots
  if faults.in_plan(plan) is none { plan } else { none }
}

test "with a kit of posts, stacks of six to twelve shelves that can be built get posts as low" {
  set_time_limit(120s)
  var rng = random.new(1), possible = 0
  kiln = kiln_with_post_kit()
  for round in 0..2100 {
    dealt = dealt_stack(edit rng, kiln, 6 + round % 7) else continue
    possible += 1
    unposted = Plan { ..copy dealt, shelves: dealt.shelves.map(it => shelf(it.id, it.shape, [1])) }
    expect total_height(restack(unposted).plan) <= total_height(dealt)
  }

  expect possible > 1000
}
