import ./examples { mug, pot, shelf, tower }
import ./piece { Form }

test "each side's half shelves rise from the top round shelf, whatever the other side has" {
  var plan = tower()
  plan.shelves.insert(3, shelf(5, :right, [50, 25]))
  expect List.filled_by(5, level => plan.surface(level)) == [45, 165, 285, 260, 455]
  expect plan.stands_on(1, 0)
    and plan.stands_on(2, 1)
    and plan.stands_on(3, 1)
    and plan.stands_on(4, 2)
  expect not plan.stands_on(2, 0) and not plan.stands_on(4, 3) and not plan.stands_on(4, 1)
}

test "a round shelf takes four posts, a half takes three, and a stack of two takes twice that" {
  var plan = tower()
  plan.shelves.push(shelf(5, :right, [50, 50]))
  expect [25, 50, 100, 150].map(height => plan.posts_used(height)) == [4, 6, 7, 3]
}

test "turning a tray swaps its width and its depth" {
  tray = pot(Piece { ..mug(1), form: :tray, width: 300 }, 0, 0, 0)
  expect tray.footprint().right() == 150
  expect Pot { ..tray, is_turned: true }.footprint().right() == 50
}

// The core's half width and half depth, and the radius.
fn outline(form: Form, width: Length, depth: Length) -> [Int; 3] {
  found = pot(Piece { ..mug(1), form, width, depth }, 0, 0, 0).footprint()
  [found.half_width, found.half_depth, found.radius]
}

test outline {
  :mug, 120, 120       => [0, 0, 60]
  :bowl, 190, 190      => [0, 0, 95]
  :plate, 261, 261     => [0, 0, 131]
  :vase, 75, 75        => [0, 0, 38]
  :jar, 100, 100       => [0, 0, 50]
  :teapot, 200, 130    => [35, 0, 65]
  :platter, 190, 380   => [0, 95, 95]
  :tray, 150, 100      => [75, 50, 0]
  :sculpture, 131, 120 => [66, 60, 0]
}
