// Members and their spellings, without the page. A save's spellings are in studio/saves.tests.
import ./examples { day, mug, pot, round_piece, tower, two_mugs }
import ./load { Load }
import ./plan { Plan }
import ./studio { Studio }

// Unicode's white space, and its two spaces that have no width.
const spaces =
  "\t\n\u{b}\u{c}\r \u{85}\u{a0}\u{1680}\u{2000}\u{2001}\u{2002}\u{2003}\u{2004}\u{2005}\u{2006}"
    + "\u{2007}\u{2008}\u{2009}\u{200a}\u{2028}\u{2029}\u{202f}\u{205f}\u{3000}\u{200b}\u{feff}"

test "any spaces, before, within or after a name, leave it the same member's" {
  for first in spaces.chars {
    for second in spaces.chars {
      for owner in ["Ann{first}Lee", "{first}ann{first}{second}LEE{second}"] {
        expect member_key(owner) == member_key("Ann Lee")
        expect member_key(owner) != member_key("AnnLee")
      }
    }
  }
}

test "a stray space in a name doesn't make a second member" {
  var studio = two_mugs()
  for owner in ["Bo Lee", "Bo  Lee"] { studio.add(Piece { ..mug(0), owner }, 1) }
  studio.pack(day(9))
  expect studio.bill().shares.map(share => share.owner) == ["Ann", "Bo Lee"]
}

test "a member whose name is corrected after a firing is still one member" {
  var studio = two_mugs()
  studio.fire(day(9))
  studio.correct(Piece { ..mug(2), owner: "ANN" })
  expect studio.members() == ["ANN"]
}

test "a piece that's given to a member from a past firing takes the known spelling" {
  var studio = two_mugs()
  studio.correct(Piece { ..mug(2), owner: "Bo" })
  studio.fire(day(9))
  studio.correct(Piece { ..mug(2), owner: "ANN" })
  expect studio.piece(2)?.owner == "Ann"
}

test "once a member's pieces are all fired, the known spelling is the oldest that was billed" {
  var studio = two_mugs()
  studio.fire(day(9))
  studio.correct(Piece { ..mug(2), owner: "ANN" })
  studio.pack(day(10))
  studio.fire(day(10))
  expect studio.firings.map(firing => firing.shares[0].owner) == ["Ann", "ANN"]
  studio.add(Piece { ..mug(0), owner: "ANN" }, 1)
  expect studio.pieces.map(piece => piece.owner) == ["Ann"]
}

test "respelling a loaded piece leaves posts that are higher than they need be" {
  load = Load.checked(Plan { ..tower(), pots: [pot(mug(1), 0, 0, 0)] })
  var studio = Studio([mug(1), mug(2)], load, cost: 4000, next_id: 3)
  studio.correct(Piece { ..mug(1), owner: "ann" })
  expect studio.load.plan.shelves == tower().shelves and studio.members() == ["ann"]
}

test "a respelling isn't ignored when the same correction changes a size" {
  var studio = two_mugs()
  studio.correct(Piece { ..round_piece(2, 100, 140), owner: "ANN" })
  expect studio.pieces.map(piece => "{piece.owner} {piece.height}") == ["ANN 90", "ANN 140"]
}

table Spelling | typed: Str    | person: Int {
  plain        | "Bo Lee"      | 1
  lower        | "bo lee"      | 1
  spaced       | "Bo   Lee"    | 1
  tabbed       | "BO\tLEE"     | 1
  pasted       | "Bo\u{a0}Lee" | 1
  joined       | "Bolee"       | 2
  ann          | "Ann"         | 3
  capitals     | "ANN"         | 3
}

type Id = Int where 1 <= it <= 6
type Naming = add(Spelling) | correct(Id, Spelling) | fire

fn person(name: Str) -> Int? { Spelling.all.first_where(it => it.typed == name)?.person }

test "however names are typed, corrected and fired, each person is one member" (
  steps: [Naming; 8],
) {
  var studio = two_mugs()
  for step in steps {
    match step {
      :add(name) => studio.add(Piece { ..mug(0), owner: name.typed }, 1)
      :correct(id, name) => studio.correct(Piece { ..mug(id), owner: name.typed })
      :fire => {
        studio.pack(day(9))
        studio.fire(day(9))
      }
    }

    people = studio.members().map(name => person(name))
    billed = studio.firings.flat_map(firing => firing.shares.map(share => share.owner))
    for name in studio.pieces.map(piece => piece.owner) + billed {
      expect people.count(other => other == person(name)) == 1
    }
  }
}
