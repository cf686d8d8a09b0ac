import ./examples { small_kiln, stock }
import ./footprint { Length }
import ./kiln { Count }

test "a form that's saved untouched changes nothing, in either units" (kiln: Kiln, units: Units) {
  original = Kiln { ..kiln, posts: small_kiln().posts }
  expect of(original, units).kiln() == original
}

test "posts are sorted, a blank row is skipped, and a height can't be listed twice" {
  var typed = of(small_kiln(), :centimeters)
  typed.posts = [
    PostEntry { height: "10", count: "3" },
    PostEntry {},
    PostEntry { height: "5", count: "0" },
  ]
  expect typed.kiln().posts == [stock(50, 0), stock(100, 3)]
  typed.posts[1] = PostEntry { height: "10.0", count: "1" }
  expect typed.kiln() fails Mistake { message: "Posts of 10 cm are listed twice." }
}

// A post is a whole number of steps of 5 cm, and there are few enough that edits often meet.
type Steps = Int where 1 <= it <= 4
type Owned = Int where 1 <= it <= 3

type Edit =
  | save_elsewhere([Owned?; 4])
  | set_units(Units)
  | type_in(row: Steps, height: Steps?)
  | add(height: Steps)
  | remove(row: Steps)

// The model remembers the heights whose saved rows were touched, and the rows that were typed.
test "the form has the rows that were typed, and each saved row that wasn't touched" (
  edits: [Edit; 12],
) {
  var kiln = small_kiln(), units = Units.centimeters
  var followed = of(kiln, units), form = of(kiln, units)
  var typed = List<PostStock>(), touched = List<Length>()
  for turn, step in edits {
    // No other row has this number, so it tells a typed row from the rest.
    count = Count(50 + turn)
    match step {
      :save_elsewhere(counts) => {
        kiln.posts = []
        for i, owned in counts {
          if owned is some(number) { kiln.posts.push(stock(50 * (i + 1), number)) }
        }
      }
      :set_units(chosen) => units = chosen
      :add(steps) => {
        form.posts.push(PostEntry { height: units.number(50 * steps), count: "{count}" })
        typed.push(stock(50 * steps, count))
      }
      :type_in(row, _) | :remove(row) => {
        was = read_row(form.posts.get(row - 1) else continue, units)
        if typed.has(was) { typed.retain(other => other != was) } else { touched.push(was.height) }
        if step is :type_in(_, steps) {
          height: Length = if steps is some(number) { 50 * number } else { was.height }
          form.posts[row - 1].height = units.number(height)
          form.posts[row - 1].count = "{count}"
          typed.push(stock(height, count))
        } else {
          form.remove_row(row - 1)
        }
      }
    }

    if of(kiln, units) != followed { form = form.following(followed, of(kiln, units)) }
    followed = of(kiln, units)
    expected = in_order(typed + kiln.posts.filter(saved => not touched.has(saved.height)))
    expect in_order(form.posts.map(row => read_row(row, units))) == expected
    if Set.of(expected.map(row => row.height)).size == expected.size {
      expect form.kiln().posts == expected
    } else {
      expect form.kiln() fails Mistake { .. }
    }
  }
}

fn read_row(row: PostEntry, units: Units) -> PostStock {
  stock(read_length(row.height, "height", units), read_count(row.count, "number", 0, 99))
}

fn in_order(rows: [PostStock]) -> List<PostStock> { rows.sorted_by(row => (row.height, row.count)) }

test "if a backup lists a height twice, removing one of its rows leaves the other" {
  kiln = Kiln { ..small_kiln(), posts: [stock(100, 4), stock(50, 8), stock(100, 6)] }
  var form = of(kiln, :centimeters)
  form.remove_row(1)
  expect form.following(of(kiln, :centimeters), of(kiln, :inches)).kiln().posts
    == [stock(50, 8), stock(100, 6)]
}

test "each field's mistake names it and gives its limits, and the first is the one reported" {
  var typed = of(small_kiln(), :centimeters)
  for (field, message) in [
    (Field.headroom, "The headroom has to be from 0.1 to 10 cm."),
    (:gap, "The gap between pieces has to be from 0.1 to 5 cm."),
    (:half_shelves, "The number of half shelves has to be a whole number from 0 to 99."),
    (:round_shelves, "The number of round shelves has to be a whole number from 0 to 99."),
    (:shelf_thickness, "The shelf thickness has to be from 0.5 to 6 cm."),
    (:shelf_diameter, "The shelf diameter has to be from 25 to 120 cm."),
    (:height, "The inside height has to be from 10 to 200 cm."),
  ] {
    typed.texts[field] = "lots"
    refusal = "{typed.kiln().height}" catch e { e.message }
    expect refusal == message
  }
}
