// The studio that a first visit shows, partly loaded so that there's something to finish.
import time { Date }
import ./footprint { Length, Offset, Point }
import ./kiln { Kiln, PostStock, Shape }
import ./load { Load }
import ./loading
import ./piece { Cone, Form, Piece, Stage }
import ./plan { Pot }
import ./shelving
import ./studio { Studio }

// `days` is how long the piece has waited.
table Example | owner: Str | form: Form | width: Length | depth: Length | height: Length
    | cone: Cone | days: Int {
  fish_platter   | "Marisol" | :platter   | 380 | 190 | 45  | :cone_6  | 19
  side_plate     | "Theo"    | :plate     | 170 | 170 | 25  | :cone_6  | 12
  house_number   | "Wendell" | :tray      | 150 | 100 | 15  | :cone_6  | 9
  ramen_bowl     | "Yuki"    | :bowl      | 190 | 190 | 90  | :cone_6  | 16
  speckled_mug   | "Priya"   | :mug       | 120 | 120 | 100 | :cone_6  | 14
  camp_mug       | "Theo"    | :mug       | 115 | 115 | 90  | :cone_6  | 12
  tall_latte_mug | "Priya"   | :mug       | 110 | 110 | 115 | :cone_6  | 14
  berry_bowl     | "Odette"  | :bowl      | 150 | 150 | 75  | :cone_6  | 8
  very_tall_vase | "Odette"  | :vase      | 170 | 170 | 410 | :cone_6  | 34
  teapot         | "Yuki"    | :teapot    | 200 | 130 | 135 | :cone_6  | 16
  honey_pot      | "Marisol" | :jar       | 110 | 110 | 125 | :cone_6  | 10
  cereal_bowl    | "Wendell" | :bowl      | 150 | 150 | 70  | :cone_6  | 9
  espresso_cup   | "Theo"    | :mug       | 85  | 85  | 65  | :cone_6  | 5
  sleeping_cat   | "Priya"   | :sculpture | 150 | 100 | 85  | :cone_6  | 7
  salt_cellar    | "Marisol" | :jar       | 100 | 100 | 95  | :cone_6  | 6
  noodle_bowl    | "Yuki"    | :bowl      | 180 | 180 | 95  | :cone_6  | 4
  bottle         | "Wendell" | :vase      | 110 | 110 | 270 | :cone_6  | 27
  serving_bowl   | "Theo"    | :bowl      | 280 | 280 | 130 | :cone_6  | 22
  butter_dish    | "Odette"  | :tray      | 150 | 90  | 60  | :cone_6  | 18
  big_mug        | "Marisol" | :mug       | 130 | 130 | 110 | :cone_6  | 11
  bud_vase       | "Priya"   | :vase      | 75  | 75  | 170 | :cone_6  | 6
  dinner_plate   | "Yuki"    | :plate     | 260 | 260 | 30  | :cone_6  | 3
  ring_dish      | "Priya"   | :plate     | 90  | 90  | 20  | :cone_6  | 1
  planter        | "Wendell" | :jar       | 200 | 200 | 180 | :cone_04 | 15
  garden_gnome   | "Odette"  | :sculpture | 130 | 120 | 260 | :cone_04 | 2
  tea_bowl       | "Yuki"    | :bowl      | 120 | 120 | 80  | :cone_10 | 20
}

table stage(example: Example) -> Stage {
  :planter      => :raw(:cone_6)
  :garden_gnome => :raw(none)
  else          => :glazed
}

// The shelf, x and y of each piece that starts in the kiln.
table spot(example: Example) -> (Size, Offset, Offset)? {
  :fish_platter   => (0, 0, -90)
  :side_plate     => (0, -115, 120)
  :house_number   => (0, 65, 70)
  :ramen_bowl     => (1, -115, -115)
  :speckled_mug   => (1, 70, -180)
  :camp_mug       => (1, 175, -90)
  :tall_latte_mug => (1, 45, -40)
  :berry_bowl     => (1, -135, 125)
  :very_tall_vase => (2, 130, -100)
  :teapot         => (2, -115, -95)
  :honey_pot      => (2, -130, 110)
  :cereal_bowl    => (3, -125, -125)
  :espresso_cup   => (3, -60, 10)
  :sleeping_cat   => (3, -110, 125)
  :salt_cellar    => (4, -80, 150)
  :noodle_bowl    => (4, -125, -90)
  else            => none
}

const studio_kiln = Kiln {
  height: 700,
  shelf_diameter: 540,
  shelf_thickness: 16,
  round_shelves: 4,
  half_shelves: 4,
  posts: [(25, 4), (50, 8), (75, 4), (100, 8), (125, 4), (150, 6), (200, 4)].map(
    ((height, count)) => PostStock { height, count }
  ),
  gap: 10,
  headroom: 10,
}

pub fn studio(today: Date) -> Studio {
  var load = Load.empty(studio_kiln, :glaze, :cone_6), pieces = List<Piece>()
  {
    for shape in [Shape.round, :round, :round, :left, :left] {
      load = shelving.add_shelf(load, shape)
    }

    for example in Example.all {
      piece = example.piece(today)
      pieces.push(piece)
      if spot(example) is some((level, x, y)) {
        load = loading.place(load, Pot { piece, level, at: Point { x, y } })
      }
    }
  } catch _ {
    panic("the example doesn't fit its own kiln")
  }

  next_id = pieces.size + 1
  var example = Studio(pieces, load, cost: 4850, next_id: next_id)
  example.is_example = true
  example
}

fn Example.piece(self, today: Date) -> Piece {
  words = @name.replace("_", " ")
  Piece {
    id: Int(self) + 1,
    name: "{words[..1].upper_ascii()}{words[1..]}",
    owner: @owner,
    form: @form,
    width: @width,
    depth: @depth,
    height: @height,
    cone: @cone,
    arrived: today.plus_days(-@days) else today,
    stage: stage(self),
  }
}
