import ./examples { mug, pot, round_piece, shelf, small_kiln, stock, tower }
import ./faults

fn legs(load: Load) -> List<Leg> { load.plan.shelves.map(shelf => shelf.leg) }

fn rounds(count: Size) -> Plan {
  Plan {
    kiln: small_kiln(),
    cone: :cone_6,
    shelves: List.filled_by(count, i => shelf(i, :round, [25])),
  }
}

test "a shelf gets the shortest posts that clear the tallest piece under it" {
  pots = [pot(round_piece(1, 100, 40), 0, 0, 0), pot(round_piece(2, 100, 90), 0, 110, 0)]
  expect legs(restack(Plan { ..rounds(2), pots })) == [[25], [100]]
  expect legs(restack(Plan { ..rounds(2), pots: pots[..1] })) == [[25], [50]]
}

test "two posts are stacked when no one post is tall enough" {
  plan = Plan { ..rounds(2), pots: [pot(round_piece(1, 100, 230), 0, 0, 0)] }
  expect legs(restack(plan)) == [[25], [150, 100]]
}

test "a vase beside a half shelf doesn't raise it" {
  var plan = rounds(1)
  plan.shelves.push(shelf(9, :left, [25]))
  plan.pots = [pot(round_piece(1, 100, 500), 0, 100, 0), pot(mug(2), 0, -100, 0)]
  expect legs(restack(plan)) == [[25], [100]]
}

test "the refusal says whether it's the posts or the lid that's in the way" {
  expect restack(Plan {
    ..rounds(2),
    pots: [pot(round_piece(1, 100, 300), 0, 0, 0)],
  }) fails :too_few_posts

  expect restack(Plan {
    ..rounds(2),
    pots: [pot(round_piece(1, 100, 560), 0, 0, 0)],
  }) fails :above_lid
}

type Few = Int where 0 <= it <= 9
type Tall = Int where 1 <= it <= 200

fn total_height(plan: Plan) -> Int { plan.shelves.sum(shelf => shelf.leg_height()) }

// The slow way, which tries every leg under every shelf.
fn lowest_by_trying_all(take plan: Plan, level: Size) -> Int? {
  if level == plan.shelves.size {
    return if faults.in_plan(plan) is none { total_height(plan) } else { none }
  }

  var totals = List<Int>()
  for leg in [
    Leg([40]),
    [90],
    [150],
    [40, 40],
    [90, 40],
    [90, 90],
    [150, 40],
    [150, 90],
    [150, 150],
  ] {
    plan.shelves[level].leg = leg
    if lowest_by_trying_all(plan, level + 1) is some(total) { totals.push(total) }
  }

  totals.min()
}

test "the stack is as low as trying every leg makes it" (
  counts: [Few; 3],
  heights: [Tall; 3],
  has_half: Bool,
) {
  var plan = rounds(3)
  if has_half { plan.shelves[2].shape = :left }
  plan.kiln.posts = [stock(40, counts[0] + 3), stock(90, counts[1] + 3), stock(150, counts[2])]
  plan.pots = List.filled_by(3, i => pot(round_piece(i, 100, heights[i]), i, -100, 0))
  found: Int? = total_height(restack(plan).plan) catch _ { none }
  expect found == lowest_by_trying_all(plan, 0)
}
