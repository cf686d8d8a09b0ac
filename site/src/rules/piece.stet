// The pieces that members leave on the cart.
import json { Json }
import time { Date }
import ./footprint { Length }

// Potters name a temperature by the cone that bends at it. These are Orton's self-supporting cones,
// heated at 60 °C an hour. A leading zero counts downward, so cone 06 is far cooler than cone 6.
pub table Cone | number: Str | celsius: Int | fahrenheit: Int {
  cone_018     | "018"       | 715          | 1319
  cone_08      | "08"        | 942          | 1728
  cone_06      | "06"        | 998          | 1828
  cone_05      | "05"        | 1031         | 1888
  cone_04      | "04"        | 1063         | 1945
  cone_5       | "5"         | 1186         | 2167
  cone_6       | "6"         | 1222         | 2232
  cone_8       | "8"         | 1249         | 2280
  cone_9       | "9"         | 1260         | 2300
  cone_10      | "10"        | 1285         | 2345
}

pub type Outline = round | oval | rectangle

pub table Form | label: Str     | outline: Outline {
  mug          | "Mug"          | :round
  bowl         | "Bowl"         | :round
  plate        | "Plate"        | :round
  vase         | "Vase"         | :round
  jar          | "Jar"          | :round
  teapot       | "Teapot"       | :oval
  platter      | "Platter"      | :oval
  tray         | "Tray or tile" | :rectangle
  sculpture    | "Sculpture"    | :rectangle
}

pub data Piece {
  key id: Int,
  name: Text,
  owner: Text,
  form: Form,
  width: Length,
  depth: Length,
  height: Length,
  cone: Cone,
  arrived: Date,
}

pub Piece is Json

// The space that a piece is charged for, in cubic millimeters. It's the box that the piece would
// fit in, which its owner can check with a ruler.
pub fn Piece.space(self) -> Int {
  claim result == @width * @depth * @height and result > 0

  @width * @depth * @height
}

pub fn Piece.days_waited(self, today: Date) -> Int {
  max(0, today.day_number() - @arrived.day_number())
}

// Pieces that came on the same day keep the order in which they were entered.
pub fn longest_waiting_first(pieces: [Piece]) -> List<Piece> {
  claim is_permutation(result, pieces)
  claim every i in 1..result.size {
    result[i - 1].arrived.day_number() <= result[i].arrived.day_number()
  }

  pieces.sorted_by(piece => (piece.arrived.day_number(), piece.id))
}
