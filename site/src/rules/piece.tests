import ./examples { day, mug }

test "the cones are listed from coolest to hottest, and the two scales agree" {
  expect Cone.all.map(cone => cone.celsius) == Cone.all.map(cone => cone.celsius).sorted()
  expect Cone.all.all(cone => (cone.celsius * 9 / 5 + 32 - cone.fahrenheit).abs() <= 1)
}

test "a piece that's dated in the future hasn't waited at all" {
  piece = Piece { ..mug(1), arrived: day(10) }
  expect piece.days_waited(day(24)) == 14
  expect piece.days_waited(day(3)) == 0
}

test "the longest wait comes first, and a tie goes to the piece that was entered first" {
  cart = [mug(3), Piece { ..mug(1), arrived: day(20) }, mug(2)]
  expect longest_waiting_first(cart).map(piece => piece.id) == [2, 3, 1]
}

// Unicode's white space, and its two spaces that have no width.
const spaces =
  "\t\n\u{b}\u{c}\r \u{85}\u{a0}\u{1680}\u{2000}\u{2001}\u{2002}\u{2003}\u{2004}\u{2005}\u{2006}"
    + "\u{2007}\u{2008}\u{2009}\u{200a}\u{2028}\u{2029}\u{202f}\u{205f}\u{3000}\u{200b}\u{feff}"

test "any spaces, before, within or after a name, leave it the same member's" {
  for first in spaces.chars {
    for second in spaces.chars {
      for owner in ["Ann{first}Lee", "{first}ann{first}{second}LEE{second}"] {
        piece = Piece { ..mug(1), owner }
        expect piece.belongs_to("Ann Lee") and not piece.belongs_to("AnnLee")
      }
    }
  }
}
