import json
import ./examples { day, mug, pot, raw_mug, round_piece, stock, tower, two_mugs }
import ./kiln { Kiln, Shape }

test "a set of pieces is numbered, and its owner's name is spelled as it was before" {
  var studio = two_mugs()
  studio.add(Piece { ..mug(0), name: "Cup", owner: "aNN" }, 2)
  expect studio.cart().map(piece => "{piece.id} {piece.name} {piece.owner}")
    == ["2 Piece 2 Ann", "3 Cup 1 Ann", "4 Cup 2 Ann"]
}

test "a corrected piece stays in the kiln only while it fits" {
  var studio = two_mugs()
  studio.correct(round_piece(1, 100, 140))
  expect studio.load.plan.shelves[1].leg == [150] and studio.cart().size == 1
  studio.correct(Piece { ..mug(1), cone: :cone_10 })
  expect studio.load.plan.pots.is_empty() and studio.piece(1)?.cone == :cone_10
}

test "a firing is billed once, and leaves the cart as it was" {
  var studio = two_mugs()
  studio.fire(day(9))
  studio.fire(day(9))
  expect studio.pieces == [mug(2)] and studio.load.plan.pots.is_empty()
  expect studio.firings == [
    Firing {
      day: day(9),
      kind: :glaze,
      cone: :cone_6,
      cost: 4000,
      currency: :usd,
      shares: [Share { owner: "Ann", pieces: 1, space: 900_000, cents: 4000, names: ["Piece 1"] }],
    },
  ]
}

test "a spare cent goes to whoever has waited longest, whichever piece was loaded or moved last" {
  pots = List.filled_by(3, i => {
    piece = Piece { ..mug(i + 1), owner: ["Ann", "Bo", "Cy"][i], arrived: day([5, 2, 9][i]) }
    pot(piece, 0, 110 * i - 110, 0)
  })

  var studio = Studio {
    pieces: pots.map(pot => pot.piece),
    load: Load.checked(tower()),
    cost: 100,
    next_id: 4,
  }

  studio.load = loading.place_all(studio.load, pots)
  for moved in pots {
    studio.load = loading.place(studio.load, moved)
    expect studio.bill().shares.map(share => "{share.owner} {share.cents}")
      == ["Bo 34", "Ann 33", "Cy 33"]
  }
}

test "a studio reads back as it was saved, unless its ids have been tampered with" {
  saved = json.encode(two_mugs())
  expect read(saved) == two_mugs()
  expect read(saved.replace(`"next_id":3`, `"next_id":2`)) is none
}

test "a past firing whose shares don't add up can't be read" {
  var studio = two_mugs()
  studio.fire(day(9))
  saved = json.encode(studio)
  expect read(saved) == studio and read(saved.replace(`"cents":4000`, `"cents":3999`)) is none
}

// The first release saved this, before the rules were claims of the type.
const first_release: [u8] = embed "first_release.json"

test "what the first release saved is still read, and gains only what has been added since" {
  saved = first_release.utf8_lossy().trim()
  expected = saved
    .replace(`"2027-02-01"`, `"2027-02-01","stage":"glazed"`)
    .replace(`"headroom":10}`, `"headroom":10},"kind":"glaze"`)
    .replace(`"cents":4000`, `"cents":4000,"names":[]`)
    .replace(`"next_id"`, `"other_cone":"cone_04","minimum":0,"next_id"`)
  expect read(saved).map(studio => json.encode(studio)) == expected
}

test "a studio whose pieces or bills have been tampered with can't be read" {
  for (honest, tampered) in [
    (`"id":3,"name"`, `"id":2,"name"`),
    (`"pieces":[{"id":2,`, `"pieces":[{"id":1,`),
    (
      `"piece":{"id":2,"name":"Piece 2","owner":"Ann"`,
      `"piece":{"id":2,"name":"Piece 2","owner":"Bo"`,
    ),
    (`"space":900000`, `"space":0`),
    (`"cents":4000}`, `"cents":4001},{"owner":"Bo","pieces":1,"space":1,"cents":-1}`),
  ] {
    expect read(first_release.utf8_lossy().replace(honest, tampered)) is none
  }
}

test "a load is refused if one of its pieces has been corrected since" {
  var studio = two_mugs()
  stale = loading.place(studio.load, pot(mug(2), 0, 110, 0))
  studio.correct(round_piece(2, 100, 80))
  expect studio.set_load(stale) fails Outdated {}
}

type Id = Int where 1 <= it <= 6
type Across = Int where -250 <= it <= 250
type Measure = Int where 20 <= it <= 400

type Step =
  | add(Measure, Measure)
  | drop(Id, Id, Across, Across)
  | correct(Id, Measure, Measure)
  | delete(Id)
  | fill_gaps
  | add_shelf(Shape)
  | remove_shelf(Id)
  | lose_posts(Id)
  | fire

fn Step.take_in(self, edit studio: Studio) {
  match self {
    :add(width, height) => studio.add(round_piece(0, width, height), 2)
    :drop(id, level, x, y) => {
      studio.load =
        loading.place_near(studio.load, pot(studio.piece(id) else return, level - 1, x, y))
    }
    :correct(id, width, height) => studio.correct(round_piece(id, width, height))
    :delete(id) => studio.delete(studio.piece(id) else return)
    :fill_gaps => {
      gaps = suggestions.suggest(studio.load, studio.cart())
      studio.load = loading.place_all(studio.load, gaps) catch _ {
        panic("a suggestion was refused")
      }
    }
    :add_shelf(shape) => studio.load = shelving.add_shelf(studio.load, shape)
    :remove_shelf(id) => studio.load = shelving.remove_shelf(studio.load, id)
    :lose_posts(count) => {
      kiln = Kiln { ..studio.load.plan.kiln, posts: [stock(50, count), stock(100, 2 * count)] }
      studio.load = shelving.with_kiln(studio.load, kiln)
    }
    :fire => studio.fire(day(28))
  }
}

test "after any steps, each piece is in one place, and the studio can be saved and read" (
  steps: List<Step>,
) {
  var studio = two_mugs()
  for step in steps {
    step.take_in(edit studio) catch _ { continue }
    expect studio.cart().size + studio.load.plan.pots.size == studio.pieces.size
    expect read(json.encode(studio)) == studio
  }
}

// Four mugs have been loaded for a bisque or left behind. Only the first has two firings to come.
fn bisque_load() -> Studio {
  pieces: List<Piece> = [raw_mug(1, :cone_10), raw_mug(2, none), mug(3), raw_mug(4, :cone_6)]
  var studio = Studio { pieces, load: Load.checked(tower()), cost: 4000, next_id: 1_000_000_000 }
  studio.set_kind(:bisque)
  studio.pack(day(9))
  studio.take_out(4)
  studio
}

test "a bisque sends out just its pieces with a glaze cone, even with no numbers left" {
  var studio = bisque_load()
  studio.fire(day(9))
  expect studio.out() == [Piece { ..mug(1), stage: :out, cone: :cone_10, arrived: day(9) }]
  expect studio.cart() == [mug(3), raw_mug(4, :cone_6)] and studio.firings[0].shares[0].pieces == 2

  studio.mark_glazed(studio.out(), day(16))
  expect studio.out().is_empty()
  expect studio.cart().last() == Piece { ..mug(1), cone: :cone_10, arrived: day(16) }
}

test "marking as glazed is refused whole if a piece has been glazed, corrected or deleted since" {
  var studio = bisque_load()
  studio.pack(day(9))
  studio.fire(day(9))
  seen = studio.out()
  match each("glazed", "corrected", "deleted") {
    "glazed" => studio.mark_glazed(seen[1..], day(10))
    "corrected" => studio.correct(Piece { ..seen[1], cone: :cone_7 })
    else => studio.delete(seen[1])
  }

  before = copy studio
  expect studio.mark_glazed(seen, day(16)) fails Outdated {}
  expect studio == before
}

type Clay = glazed | raw | bisque_only

type Turn = add(Clay) | fire(Kind) | glaze(Id) | glaze_all | delete(Id) | load_only(Kind)

// The model knows only what each piece has yet to go through.
test "each piece goes through its own firings in order, and is billed once for each" (
  turns: [Turn; 12],
) {
  var studio = Studio { pieces: [], load: Load.checked(tower()), cost: 4000 }
  var to_come = Map<Int, List<Text>>(), added = 0
  for turn in turns {
    match turn {
      :add(clay) => {
        added += 1
        (piece, steps): (Piece, List<Text>) = match clay {
          :glazed => (mug(0), ["glaze"])
          :raw => (raw_mug(0, :cone_6), ["bisque", "out", "glaze"])
          :bisque_only => (raw_mug(0, none), ["bisque"])
        }

        studio.add(Piece { ..piece, name: "{added}" }, 1)
        to_come[added] = steps
      }
      :load_only(kind) | :fire(kind) => {
        studio.set_kind(kind)
        gaps = suggestions.suggest(studio.load, studio.cart())
        studio.set_load(loading.place_all(studio.load, gaps))
        if turn is :fire(_) {
          due = to_come.count((_, steps) => steps.first() == kind.name)
          earlier = studio.firings.size
          studio.fire(day(9))
          expect studio.firings[earlier..].sum(firing => firing.shares[0].pieces) == due
          for _, edit steps in to_come {
            if steps.first() == kind.name { _ = steps.remove(0) }
          }
        }
      }
      :glaze(_) | :glaze_all => {
        chosen =
          studio.out().filter(piece => turn == :glaze_all or turn is :glaze(id) and id == piece.id)
        studio.mark_glazed(chosen, day(10))
        for piece in chosen { to_come[piece.id] = ["glaze"] }
      }
      :delete(id) => {
        if studio.piece(id) is some(piece) { studio.delete(copy piece) }
        _ = to_come.swap_remove(id)
      }
    }

    waiting = studio.cart() + studio.load.plan.pots.map(pot => pot.piece)
    found = waiting.map(piece => (piece.id, "{piece.kind()?.name else "none"}"))
      + studio.out().map(piece => (piece.id, "out"))
    expected = to_come.keys().filter_map(id => (id, "{try (try to_come.get(id)).first()}"))
    expect found.sorted() == expected.sorted()
    expect read(json.encode(studio)) == studio
  }
}

test "a save's spellings give way to the lowest number, wherever that piece is listed or kept" {
  pieces: List<Piece> = [
    Piece { ..mug(3), owner: "BO LEE" },
    Piece { ..mug(4), owner: "Bolee" },
    Piece { ..mug(2), owner: "bo\u{3000}lee", stage: :out, arrived: day(20) },
    Piece { ..mug(5), owner: "Bo Lee" },
  ]
  load = loading.place(Load.checked(tower()), pot(pieces[0], 0, 0, 0))
  opened = read(json.encode(Studio { pieces, load, cost: 4000, next_id: 6 }))
  expect opened?.pieces.map(piece => piece.owner)
    == ["bo\u{3000}lee", "Bolee", "bo\u{3000}lee", "bo\u{3000}lee"]
}
