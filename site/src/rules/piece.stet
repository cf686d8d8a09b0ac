// The pieces that members leave on the cart.
import json { Json }
import time { Date }
import ./footprint { Length }

// Potters name a temperature by the cone that bends at it. These are Orton's self-supporting cones,
// heated at 60 °C an hour. A leading zero counts downward, so cone 06 is far cooler than cone 6.
pub table Cone | number: Str | celsius: Int | fahrenheit: Int {
  cone_022     | "022"       | 586          | 1087
  cone_021     | "021"       | 600          | 1112
  cone_020     | "020"       | 626          | 1159
  cone_019     | "019"       | 678          | 1252
  cone_018     | "018"       | 715          | 1319
  cone_017     | "017"       | 738          | 1360
  cone_016     | "016"       | 772          | 1422
  cone_015     | "015"       | 791          | 1456
  cone_014     | "014"       | 807          | 1485
  cone_013     | "013"       | 837          | 1539
  cone_012     | "012"       | 861          | 1582
  cone_011     | "011"       | 875          | 1607
  cone_010     | "010"       | 903          | 1657
  cone_09      | "09"        | 920          | 1688
  cone_08      | "08"        | 942          | 1728
  cone_07      | "07"        | 976          | 1789
  cone_06      | "06"        | 998          | 1828
  cone_05      | "05"        | 1031         | 1888
  cone_04      | "04"        | 1063         | 1945
  cone_03      | "03"        | 1086         | 1987
  cone_02      | "02"        | 1102         | 2016
  cone_01      | "01"        | 1119         | 2046
  cone_1       | "1"         | 1137         | 2079
  cone_2       | "2"         | 1142         | 2088
  cone_3       | "3"         | 1152         | 2106
  cone_4       | "4"         | 1162         | 2124
  cone_5       | "5"         | 1186         | 2167
  cone_6       | "6"         | 1222         | 2232
  cone_7       | "7"         | 1239         | 2262
  cone_8       | "8"         | 1249         | 2280
  cone_9       | "9"         | 1260         | 2300
  cone_10      | "10"        | 1285         | 2345
}

pub type Outline = round | oval | rectangle

pub table Form | label: Str     | outline: Outline {
  mug          | "Mug"          | :round
  bowl         | "Bowl"         | :round
  plate        | "Plate"        | :round
  vase         | "Vase"         | :round
  jar          | "Jar"          | :round
  teapot       | "Teapot"       | :oval
  platter      | "Platter"      | :oval
  tray         | "Tray or tile" | :rectangle
  sculpture    | "Sculpture"    | :rectangle
}

pub table Kind | label: Str | noun: Str {
  bisque       | "Bisque"   | "bisque"
  glaze        | "Glaze"    | "glaze firing"
}

// Raw clay needs a bisque, and then a glaze firing if it has a glaze cone. Between the two it's out
// with its owner for glazing.
pub type Stage = raw(glaze_cone: Cone?) | out | glazed

// `cone` is that of its next firing, and `arrived` is the day that it reached its stage. So for a
// piece that's out, they're its glaze cone and the day of its bisque.
pub data Piece {
  key id: Int,
  name: Text,
  owner: Text,
  form: Form,
  width: Length,
  depth: Length,
  height: Length,
  cone: Cone,
  arrived: Date,
  // An older save has no stages, and all its pieces need a glaze firing.
  stage: Stage = :glazed,
}

pub Piece is Json

// The kind of firing that it's ready for, which is none while it's out for glazing.
pub fn Piece.kind(self) -> Kind? {
  match @stage {
    :raw(_) => :bisque
    :out => none
    :glazed => :glaze
  }
}

pub fn Piece.needs(self, kind: Kind, cone: Cone) -> Bool { @kind() == kind and @cone == cone }

pub fn Piece.glaze_cone(self) -> Cone? {
  match @stage {
    :raw(cone) => cone
    :out | :glazed => @cone
  }
}

// Whether its next firing is a bisque that a glaze firing is to follow.
pub fn Piece.goes_out(self) -> Bool { @stage is :raw(some(_)) }

// The piece once it has gone out for glazing. One with no glaze firing to come is left as it is.
pub fn Piece.bisqued(self, day: Date) -> Piece {
  :raw(some(cone)) = @stage else return self
  Piece { ..self, stage: :out, cone, arrived: day }
}

// The space that a piece is charged for, in cubic millimeters. It's the box that the piece would
// fit in, which its owner can check with a ruler.
pub fn Piece.space(self) -> Int {
  claim result == @width * @depth * @height and result > 0

  @width * @depth * @height
}

pub fn Piece.days_waited(self, today: Date) -> Int {
  max(0, today.day_number() - @arrived.day_number())
}

// Pieces that came on the same day keep the order in which they were entered.
pub fn longest_waiting_first(pieces: [Piece]) -> List<Piece> {
  claim is_permutation(result, pieces)
  claim every i in 1..result.size {
    result[i - 1].arrived.day_number() <= result[i].arrived.day_number()
  }

  pieces.sorted_by(piece => (piece.arrived.day_number(), piece.id))
}
