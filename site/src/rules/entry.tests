import ./examples { day, mug }
import ./footprint { Length }
import ./piece { Stage }

test "a form that's saved untouched changes nothing, in either units" (
  width: Length,
  depth: Length,
  units: Units,
  cone: Cone,
  stage: Stage,
) {
  tray = Piece { ..mug(7), form: :tray, width, depth, cone, stage }
  expect of(tray, units).piece(7, day(1)) == tray
}

test "a round piece is as deep as it's wide, whatever was typed for another form" {
  entry = Entry { ..of(mug(1), :centimeters), width: "12", depth: "nonsense" }
  expect entry.piece(1, day(1)).depth == 120
}

test "a teapot, a platter, a tray and a sculpture keep a depth of their own" {
  typed = Entry { ..of(mug(1), :centimeters), width: "12", depth: "7" }
  deep = Form.all.filter(form => Entry { ..typed, form }.piece(1, day(1)).depth == 70)
  expect deep == [:teapot, :platter, :tray, :sculpture]
}

test "a piece needs the day that it was left" {
  expect Entry { ..of(mug(1), :centimeters), arrived: none }.piece(1, day(1)) fails Mistake {
    message: "Give the day that it was left on the cart.",
  }
}

test "a piece that's out can be corrected though its bisque is dated after today" {
  bisqued = Piece { ..mug(1), stage: :out, arrived: day(9) }
  expect of(bisqued, :centimeters).piece(1, day(8)) == bisqued
}

test "an owner that's nothing but spaces is refused" {
  owner = each(" ", "\u{3000}\u{a0}", "\u{200b}")
  expect Entry { ..of(mug(1), :centimeters), owner }.piece(1, day(1)) fails Mistake {
    message: "Say whose piece it is.",
  }
}
