import json
import ./examples { day, mug, pot, raw_mug, round_piece, stock, tower, two_mugs }
import ./kiln { Kiln, Shape }

test "a set of pieces is numbered, and its owner's name is spelled as it was before" {
  var studio = two_mugs()
  studio.add(Piece { ..mug(0), name: "Cup", owner: "aNN" }, 2)
  expect studio.cart().map(piece => "{piece.id} {piece.name} {piece.owner}")
    == ["2 Piece 2 Ann", "3 Cup 1 Ann", "4 Cup 2 Ann"]
}

test "a corrected piece stays in the kiln only while it fits" {
  var studio = two_mugs()
  studio.correct(round_piece(1, 100, 140))
  expect studio.load.plan.shelves[1].leg == [150] and studio.cart().size == 1
  studio.correct(Piece { ..mug(1), cone: :cone_10 })
  expect studio.load.plan.pots.is_empty() and studio.piece(1)?.cone == :cone_10
}

test "a load is refused if one of its pieces has been corrected since" {
  var studio = two_mugs()
  stale = loading.place(studio.load, pot(mug(2), 0, 110, 0))
  studio.correct(round_piece(2, 100, 80))
  expect studio.set_load(stale) fails Outdated {}
}

type Id = Int where 1 <= it <= 6
type Across = Int where -250 <= it <= 250
type Measure = Int where 20 <= it <= 400

type Step =
  | add(Measure, Measure)
  | drop(Id, Id, Across, Across)
  | correct(Id, Measure, Measure)
  | delete(Id)
  | fill_gaps
  | add_shelf(Shape)
  | remove_shelf(Id)
  | lose_posts(Id)
  | fire

fn Step.take_in(self, edit studio: Studio) {
  match self {
    :add(width, height) => studio.add(round_piece(0, width, height), 2)
    :drop(id, level, x, y) => {
      studio.load =
        loading.place_near(studio.load, pot(studio.piece(id) else return, level - 1, x, y))
    }
    :correct(id, width, height) => studio.correct(round_piece(id, width, height))
    :delete(id) => studio.delete(studio.piece(id) else return)
    :fill_gaps => {
      gaps = suggestions.suggest(studio.load, studio.cart())
      studio.load = loading.place_all(studio.load, gaps) catch _ {
        panic("a suggestion was refused")
      }
    }
    :add_shelf(shape) => studio.load = shelving.add_shelf(studio.load, shape)
    :remove_shelf(id) => studio.load = shelving.remove_shelf(studio.load, id)
    :lose_posts(count) => {
      kiln = Kiln { ..studio.load.plan.kiln, posts: [stock(50, count), stock(100, 2 * count)] }
      studio.load = shelving.with_kiln(studio.load, kiln)
    }
    :fire => studio.fire(day(28))
  }
}

test "after any steps, each piece is in one place, and the studio can be saved and read" (
  steps: List<Step>,
) {
  var studio = two_mugs()
  for step in steps {
    step.take_in(edit studio) catch _ { continue }
    expect studio.cart().size + studio.load.plan.pots.size == studio.pieces.size
    expect read(json.encode(studio)) == studio
  }
}

type Clay = glazed | raw | bisque_only

type Turn = add(Clay) | fire(Kind) | glaze(Id) | glaze_all | delete(Id) | load_only(Kind)

// The model knows only what each piece has yet to go through.
test "each piece goes through its own firings in order, and is billed once for each" (
  turns: [Turn; 12],
) {
  var studio = Studio { pieces: [], load: Load.checked(tower()), cost: 4000 }
  var to_come = Map<Int, List<Text>>(), added = 0
  for turn in turns {
    match turn {
      :add(clay) => {
        added += 1
        (piece, steps): (Piece, List<Text>) = match clay {
          :glazed => (mug(0), ["glaze"])
          :raw => (raw_mug(0, :cone_6), ["bisque", "out", "glaze"])
          :bisque_only => (raw_mug(0, none), ["bisque"])
        }

        studio.add(Piece { ..piece, name: "{added}" }, 1)
        to_come[added] = steps
      }
      :load_only(kind) | :fire(kind) => {
        studio.set_kind(kind)
        gaps = suggestions.suggest(studio.load, studio.cart())
        studio.set_load(loading.place_all(studio.load, gaps))
        if turn is :fire(_) {
          due = to_come.count((_, steps) => steps.first() == kind.name)
          earlier = studio.firings.size
          studio.fire(day(9))
          expect studio.firings[earlier..].sum(firing => firing.shares[0].pieces) == due
          for _, edit steps in to_come {
            if steps.first() == kind.name { _ = steps.remove(0) }
          }
        }
      }
      :glaze(_) | :glaze_all => {
        chosen =
          studio.out().filter(piece => turn == :glaze_all or turn is :glaze(id) and id == piece.id)
        studio.mark_glazed(chosen, day(10))
        for piece in chosen { to_come[piece.id] = ["glaze"] }
      }
      :delete(id) => {
        if studio.piece(id) is some(piece) { studio.delete(copy piece) }
        _ = to_come.swap_remove(id)
      }
    }

    waiting = studio.cart() + studio.load.plan.pots.map(pot => pot.piece)
    found = waiting.map(piece => (piece.id, "{piece.kind()?.name else "none"}"))
      + studio.out().map(piece => (piece.id, "out"))
    expected = to_come.keys().filter_map(id => (id, "{try (try to_come.get(id)).first()}"))
    expect found.sorted() == expected.sorted()
    expect read(json.encode(studio)) == studio
  }
}
