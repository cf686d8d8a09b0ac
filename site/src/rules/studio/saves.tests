import ../examples { two_mugs }

// What a save's text has between the load and the minimum.
fn kinds_as_saved(studio: Studio) -> Text {
  text = json.encode(studio)
  after_load = text.cut_text(`]},"cost":`).1 else panic("the cost follows the load")
  `"cost":` + after_load.cut_text(`,"minimum"`).0
}

test "the other kind's cost is saved once a cost or the kind changes, and no sooner" {
  var studio = two_mugs()
  studio.set_kind(:glaze)
  studio.set_cost(:glaze, 4000)
  studio.set_cone(:glaze, :cone_10)
  studio.set_cone(:bisque, :cone_06)
  expect kinds_as_saved(studio) == `"cost":4000,"other_cone":"cone_06"`

  match each("glaze cost", "bisque cost", "kind") {
    "glaze cost" => {
      studio.set_cost(:glaze, 5000)
      expect kinds_as_saved(studio) == `"cost":5000,"other_cone":"cone_06","other_cost":4000`
    }
    "bisque cost" => {
      studio.set_cost(:bisque, 4000)
      expect kinds_as_saved(studio) == `"cost":4000,"other_cone":"cone_06","other_cost":4000`
    }
    else => {
      studio.set_kind(:bisque)
      expect kinds_as_saved(studio) == `"cost":4000,"other_cone":"cone_10","other_cost":4000`
    }
  }
}

test "a past firing with no currency is saved with the one that it had, once the studio's changes" {
  var studio = read(first_release.utf8_lossy()) else panic("an older save can be read")
  expect json.encode(studio).contains(`"cost":4000,"shares"`)
  studio.set_currency(:gbp)
  expect json.encode(studio).contains(`"cost":4000,"currency":"usd","shares"`)
}
