import ./examples { day }
import ./suggestions

test "the example has gaps to fill, and pieces that fit none" {
  example = studio(day(28))
  suggested = suggestions.suggest(example.load, example.cart()).map(pot => pot.piece.name)
  expect example.load.plan.pots.size == 16
  expect suggested.has("Bottle") and not suggested.has("Serving bowl")
}

test "the example is a glaze firing to cone 6, and only its planter and gnome need a bisque" {
  example = studio(day(28))
  expect (example.load.plan.kind, example.load.plan.cone) == (:glaze, :cone_6)
  raw = example.pieces.filter(piece => piece.stage != :glazed)
  expect raw.map(piece => (piece.name, piece.cone, piece.stage))
    == [("Planter", :cone_04, :raw(:cone_6)), ("Garden gnome", :cone_04, :raw(none))]
}
