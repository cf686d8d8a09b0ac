// Saves and backups, without the page. journeys/saves.tests has the rest.
import ../examples { day, first_release, mug, pot, tower, two_mugs }

test "a studio reads back as it was saved, unless its ids have been tampered with" {
  saved = json.encode(two_mugs())
  expect read(saved) == two_mugs()
  expect read(saved.replace(`"next_id":3`, `"next_id":2`)) is none
}

test "a past firing whose shares don't add up can't be read" {
  var studio = two_mugs()
  studio.fire(day(9))
  saved = json.encode(studio)
  expect read(saved) == studio and read(saved.replace(`"cents":4000`, `"cents":3999`)) is none
}

test "what the first release saved is still read, and gains only what has been added since" {
  saved = first_release.trim()
  expected = saved
    .replace(`"2027-02-01"`, `"2027-02-01","stage":"glazed"`)
    .replace(`"headroom":10}`, `"headroom":10},"kind":"glaze"`)
    .replace(`"cents":4000`, `"cents":4000,"names":[]`)
    .replace(`"next_id"`, `"other_cone":"cone_04","minimum":0,"next_id"`)
  expect read(saved).map(studio => json.encode(studio)) == expected
}

test "a studio whose pieces or bills have been tampered with can't be read" {
  for (honest, tampered) in [
    (`"id":3,"name"`, `"id":2,"name"`),
    (`"pieces":[{"id":2,`, `"pieces":[{"id":1,`),
    (
      `"piece":{"id":2,"name":"Piece 2","owner":"Ann"`,
      `"piece":{"id":2,"name":"Piece 2","owner":"Bo"`,
    ),
    (`"space":900000`, `"space":0`),
    (`"cents":4000}`, `"cents":4001},{"owner":"Bo","pieces":1,"space":1,"cents":-1}`),
  ] {
    expect read(first_release.replace(honest, tampered)) is none
  }
}

test "a save's spellings give way to the lowest number, wherever that piece is listed or kept" {
  pieces: List<Piece> = [
    Piece { ..mug(3), owner: "BO LEE" },
    Piece { ..mug(4), owner: "Bolee" },
    Piece { ..mug(2), owner: "bo\u{3000}lee", stage: :out, arrived: day(20) },
    Piece { ..mug(5), owner: "Bo Lee" },
  ]
  load = loading.place(Load.checked(tower()), pot(pieces[0], 0, 0, 0))
  opened = read(json.encode(Studio { pieces, load, cost: 4000, next_id: 6 }))
  expect opened?.pieces.map(piece => piece.owner)
    == ["bo\u{3000}lee", "Bolee", "bo\u{3000}lee", "bo\u{3000}lee"]
}

// What a save's text has between the load and the minimum.
fn kinds_as_saved(studio: Studio) -> Text {
  text = json.encode(studio)
  after_load = text.cut_text(`]},"cost":`).1 else panic("the cost follows the load")
  `"cost":` + after_load.cut_text(`,"minimum"`).0
}

test "the other kind's cost is saved once a cost or the kind changes, and no sooner" {
  var studio = two_mugs()
  studio.set_kind(:glaze)
  studio.set_cost(:glaze, 4000)
  studio.set_cone(:glaze, :cone_10)
  studio.set_cone(:bisque, :cone_06)
  expect kinds_as_saved(studio) == `"cost":4000,"other_cone":"cone_06"`

  match each("glaze cost", "bisque cost", "kind") {
    "glaze cost" => {
      studio.set_cost(:glaze, 5000)
      expect kinds_as_saved(studio) == `"cost":5000,"other_cone":"cone_06","other_cost":4000`
    }
    "bisque cost" => {
      studio.set_cost(:bisque, 4000)
      expect kinds_as_saved(studio) == `"cost":4000,"other_cone":"cone_06","other_cost":4000`
    }
    else => {
      studio.set_kind(:bisque)
      expect kinds_as_saved(studio) == `"cost":4000,"other_cone":"cone_10","other_cost":4000`
    }
  }
}

test "a past firing with no currency is saved with the one that it had, once the studio's changes" {
  var studio = read(first_release) else panic("an older save can be read")
  expect json.encode(studio).contains(`"cost":4000,"shares"`)
  studio.set_currency(:gbp)
  expect json.encode(studio).contains(`"cost":4000,"currency":"usd","shares"`)
}
