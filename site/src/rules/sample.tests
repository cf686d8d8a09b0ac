import ./examples { day }
import ./suggestions

test "the example has gaps to fill, and pieces that fit none" {
  example = studio(day(28))
  suggested = suggestions.suggest(example.load, example.cart()).map(pot => pot.piece.name)
  expect example.load.plan.pots.size == 16
  expect suggested.has("Bottle") and not suggested.has("Serving bowl")
}
