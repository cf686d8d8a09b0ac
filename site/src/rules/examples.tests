// Values that the tests of the rules share.
import time { Date }
import ./footprint { Length }
import ./piece { Piece }

// A day in February 2027.
pub fn day(number: Int) -> Date {
  Date.of(2027, 2, number) else panic("February has no such day")
}

pub fn round_piece(id: Int, width: Length, height: Length) -> Piece {
  Piece {
    id,
    name: "Piece {id}",
    owner: "Ann",
    form: :jar,
    width,
    depth: width,
    height,
    cone: :cone_6,
    arrived: day(1),
  }
}

pub fn mug(id: Int) -> Piece { round_piece(id, 100, 90) }
