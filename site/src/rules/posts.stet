// Picks the posts for every shelf. The search only proposes, and Load.checked has the last word.
import ./changes
import ./faults { Fault }
import ./kiln { Kiln, Shape }
import ./load { Load }
import ./plan { Leg, Plan }
import ./safety

// The search settles for the best that it has found after this many tries, so a drag stays smooth.
const most_tries = 20_000

// Gives the plan the lowest stack that the studio's posts allow. A shelf's posts depend on the
// tallest piece that's under it, so they change whenever a piece comes, goes or moves.
pub fn restack(take plan: Plan) -> Load {
  claim if safety.is_safe(plan) { never fails }
  claim if succeeds {
    identical(result.plan, Plan { ..plan, shelves: result.plan.shelves })
      and changes.are_same_shelves(plan.shelves, result.plan.shelves)
  }

  // Posts that will do are only ever changed for less in all.
  claim if succeeds and safety.is_safe(plan) {
    result.plan.shelves == plan.shelves
      or result.plan.shelves.sum(shelf => shelf.leg_height())
        < plan.shelves.sum(shelf => shelf.leg_height())
  }

  var proposed = copy plan
  if choose_legs(plan) is some(legs) {
    for level, leg in legs { proposed.shelves[level].leg = leg }
  }

  restacked = Load.checked(proposed) catch _ {
    return Load.checked(plan) catch fault { fail blame(plan, fault) }
  }

  if total_legs(restacked.plan) < total_legs(plan) or restacked.plan.shelves == plan.shelves {
    return restacked
  }

  Load.checked(plan) catch _ { restacked }
}

fn total_legs(plan: Plan) -> Int { plan.shelves.sum(shelf => shelf.leg_height()) }

// When no posts would do, the fault that the old posts have isn't the one to report.
fn blame(plan: Plan, fault: Fault) -> Fault {
  if fault is not (:under_low_shelf | :above_lid | :too_few_posts) { return fault }

  // More posts would help only if legs of just the right height would fit under the lid.
  shortest = plan.kiln.posts.map(stock => Int(stock.height)).min() else 0
  ideal = room_needed(plan).map(need => max(need, shortest))
  if fits_under_lid(plan, ideal, tallest_pieces(plan)) { :too_few_posts } else { :above_lid }
}

// The least height of each shelf's legs.
fn room_needed(plan: Plan) -> List<Int> {
  var needs = List.filled(plan.shelves.size, 0)
  for pot in plan.pots {
    for upper in pot.level + 1..plan.shelves.size {
      if plan.stands_on(upper, pot.level)
          and plan.kiln.covers(plan.shelves[upper].shape, pot.footprint()) {
        needs[upper] = max(needs[upper], pot.piece.height + plan.kiln.headroom)
      }
    }
  }

  needs
}

fn tallest_pieces(plan: Plan) -> List<Int> {
  var heights = List.filled(plan.shelves.size, 0)
  for pot in plan.pots {
    if edit heights.get(pot.level) is some(height) { height = max(height, pot.piece.height) }
  }

  heights
}

fn fits_under_lid(plan: Plan, leg_heights: [Int], tallest: [Int]) -> Bool {
  var left = 0, right = 0
  for level, shelf in plan.shelves {
    rise = leg_heights[level] + plan.kiln.shelf_thickness
    if shelf.shape != :right { left += rise }
    if shelf.shape != :left { right += rise }
    surface = if shelf.shape == :right { right } else { left }
    if surface + tallest[level] + plan.kiln.headroom > plan.kiln.height { return false }
  }

  true
}

// A leg that could be built. `boxes` has the place of each of its posts in the kiln's stock.
data Choice { leg: Leg, boxes: List<Size>, height: Int }

// Every post and every pair of posts, lowest first. One post is steadier than two, so it wins a
// tie.
fn all_choices(kiln: Kiln) -> List<Choice> {
  var choices = List<Choice>()
  for i, first in kiln.posts {
    choices.push(Choice { leg: [first.height], boxes: [i], height: first.height })
    for j, second in kiln.posts[..i + 1] {
      leg: Leg = [max(first.height, second.height), min(first.height, second.height)]
      choices.push(Choice { leg, boxes: [i, j], height: Int(first.height) + second.height })
    }
  }

  choices.sorted_by(choice => (choice.height, choice.leg.size, -choice.leg[0]))
}

type Search {
  choices: List<Choice>,
  // Round shelves choose first, and then those that need the tallest posts, since they have the
  // fewest choices.
  order: List<Size>,
  tallest: List<Int>,
  // The least that each shelf's legs could be, if there were posts to spare.
  lowest: List<Int>,
  // The height that each shelf has chosen, or its lowest if it hasn't chosen yet.
  heights: List<Int>,
  picks: List<Size>,
  posts_left: List<Int>,
  best: List<Size>? = none,
  // What a stack's legs have to add up to less than, to be the best so far.
  best_total: Int,
  tries: Int = 0,
}

fn choose_legs(plan: Plan) -> List<Leg>? {
  search = try searched(plan)
  (try search.best).map(pick => search.choices[pick].leg)
}

// This is none if a piece is taller than any leg.
fn searched(plan: Plan) -> Search? {
  choices = all_choices(plan.kiln)
  var lowest = List<Int>()
  for need in room_needed(plan) {
    lowest.push((try choices.first_where(choice => choice.height >= need)).height)
  }

  levels = List.filled_by(lowest.size, level => Size(level))
  tallest = tallest_pieces(plan)
  var search = Search {
    choices,
    order: levels.sorted_by(level => (plan.shelves[level].shape != :round, -lowest[level])),
    tallest,
    lowest,
    heights: lowest,
    picks: List.filled(lowest.size, Size(0)),
    posts_left: plan.kiln.posts.map(stock => Int(stock.count)),
    best_total: most_total(plan, lowest, tallest) + 1,
  }

  search.explore(plan, 0)
  search
}

// No stack with more than this in legs fits under the lid, since each side can only rise so far.
fn most_total(plan: Plan, lowest: [Int], tallest: [Int]) -> Int {
  var total = lowest.sum()
  for side in [Shape.left, :right] {
    top = plan.shelves.find_last_where(shelf => shelf.shape.overlaps(side)) else continue
    total += plan.kiln.height - plan.kiln.headroom - tallest[top]
    for level, shelf in plan.shelves {
      if shelf.shape.overlaps(side) { total -= lowest[level] + plan.kiln.shelf_thickness }
    }
  }

  total
}

// Tries each leg for the next shelf in the order, and drops any branch that can't beat the best.
fn Search.explore(edit self, plan: Plan, done: Size) {
  level = @order.get(done) else {
    (@best, @best_total) = (@picks, @heights.sum())
    return
  }

  least = @least_total(plan, done) else return
  corners = plan.shelves[level].shape.corners
  for pick in @choices.partition_point(choice => choice.height < @lowest[level])..@choices.size {
    if least >= @best_total { break }
    if not @is_worth_trying(plan, done, pick) { continue }

    @tries += 1
    (@picks[level], @heights[level]) = (pick, @choices[pick].height)
    is_hopeless = @heights.sum() >= @best_total or not fits_under_lid(plan, @heights, @tallest)
    if is_hopeless or @tries > most_tries { break }

    for box in @choices[pick].boxes { @posts_left[box] -= corners }
    @explore(plan, done + 1)
    for box in @choices[pick].boxes { @posts_left[box] += corners }
  }

  @heights[level] = @lowest[level]
}

// No stack that goes on from here has less than this in legs. Each shelf that has yet to choose
// needs one set of posts that's tall enough, or else two sets. At best the shelves that need the
// least get the shortest sets. This is none if there aren't enough sets to go round.
fn Search.least_total(self, plan: Plan, done: Size) -> Int? {
  waiting = @order[done..]
  corners = try waiting.map(level => plan.shelves[level].shape.corners).min()
  var sets = List<Int>()
  for choice in @choices {
    if choice.boxes is [box] { sets.grow_by(@posts_left[box] / corners, choice.height) }
  }

  needs = waiting.map(level => @lowest[level]).sorted()
  var total = @heights.sum(), singles = 0, legs = 0
  for index, height in sets {
    if height >= needs[singles] { singles += 1 }
    pairs = (index + 1 - singles) / 2
    if singles + pairs == legs { continue }

    // The shorter sets couldn't make this many legs, so one is at least this high.
    total += max(0, height - needs[legs])
    legs += 1
    if legs == needs.size { return total }
  }

  none
}

// A leg isn't worth a try if its posts have run out, or if some other stack would be as good.
fn Search.is_worth_trying(self, plan: Plan, done: Size, pick: Size) -> Bool {
  (level, choice) = (@order[done], @choices[pick])
  shape = plan.shelves[level].shape
  is_in_stock = choice.boxes.all(
    box => @posts_left[box] >= shape.corners * choice.boxes.count(other => other == box)
  )

  has_needless_post = choice.leg.size == 2 and choice.leg[0] >= @lowest[level]
  if not is_in_stock or has_needless_post { return false }

  // Two shelves of one shape can swap legs without raising the stack. If an earlier one could have
  // had this leg, then that way round has been tried already.
  not @order[..done].any(earlier => {
    plan.shelves[earlier].shape == shape
      and pick < @picks[earlier]
      and choice.height >= @lowest[earlier]
  })
}
