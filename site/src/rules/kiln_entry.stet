// The kiln as it's typed into the studio's form, and the checks that turn it into a Kiln.
import ./footprint { Length }
import ./form_input { Mistake, read_count, read_length }
import ./kiln { Kiln, PostStock }
import ./units { Units }

// Which saved row of posts is meant. A backup may list a height twice, so `repeat` counts the
// earlier rows of that height.
pub data Origin { height: Length, repeat: Int }

// A row that was added in the form has no origin.
pub data PostEntry { height: Text = "", count: Text = "", origin: Origin? = none }

pub data KilnEntry {
  height: Text,
  shelf_diameter: Text,
  shelf_thickness: Text,
  round_shelves: Text,
  half_shelves: Text,
  posts: List<PostEntry>,
  removed: List<Origin> = [],
  gap: Text,
  headroom: Text,
  units: Units,
  // Whether an edit has kept a change in what's saved from showing.
  hides_a_change: Bool = false,
}

pub fn of(kiln: Kiln, units: Units) -> KilnEntry {
  posts = kiln.posts.sorted_by(stock => stock.height)
  KilnEntry {
    height: units.number(kiln.height),
    shelf_diameter: units.number(kiln.shelf_diameter),
    shelf_thickness: units.number(kiln.shelf_thickness),
    round_shelves: "{kiln.round_shelves}",
    half_shelves: "{kiln.half_shelves}",
    posts: List.filled_by(posts.size, i => PostEntry {
      height: units.number(posts[i].height),
      count: "{posts[i].count}",
      origin: Origin {
        height: posts[i].height,
        repeat: posts[..i].count(earlier => earlier.height == posts[i].height),
      },
    }),
    gap: units.number(kiln.gap),
    headroom: units.number(kiln.headroom),
    units,
  }
}

pub fn KilnEntry.remove_row(edit self, index: Size) {
  if @posts.remove(index).origin is some(origin) { @removed.push(origin) }
}

// Follows a change in what's saved, from `before` to `after`, but keeps each field that's been
// typed in, and each row of posts that's been typed in, added or removed.
pub fn KilnEntry.following(self, before: KilnEntry, after: KilnEntry) -> KilnEntry {
  (typed, was) = (@in_units(after.units), before.in_units(after.units))
  merged = KilnEntry {
    height: latest(typed.height, was.height, after.height),
    shelf_diameter: latest(typed.shelf_diameter, was.shelf_diameter, after.shelf_diameter),
    shelf_thickness: latest(typed.shelf_thickness, was.shelf_thickness, after.shelf_thickness),
    round_shelves: latest(typed.round_shelves, was.round_shelves, after.round_shelves),
    half_shelves: latest(typed.half_shelves, was.half_shelves, after.half_shelves),
    posts: typed.latest_posts(was.posts, after.posts),
    removed: typed.removed,
    gap: latest(typed.gap, was.gap, after.gap),
    headroom: latest(typed.headroom, was.headroom, after.headroom),
    units: after.units,
  }

  known = typed.replaces(was)
  hides_a_change = merged.replaces(after).any(line => @hides_a_change or not known.has(line))
  KilnEntry { ..merged, hides_a_change }
}

// What's saved, wherever the form has something else.
pub fn KilnEntry.replaces(self, saved: KilnEntry) -> List<Text> {
  shown = @lines()
  gone = @posts
    .filter_map(row => row.origin)
    .filter(origin => not saved.posts.any(row => row.origin == origin))
  saved.lines().filter(line => not shown.has(line))
    + gone.map(origin => "Posts of {@units.length(origin.height)}: none")
}

// All that the form shows, with a line for each field or row.
pub fn KilnEntry.lines(self) -> List<Text> {
  symbol = @units.symbol
  fields: List<Text> = [
    "Inside height: {@height} {symbol}",
    "Gap between pieces: {@gap} {symbol}",
    "Headroom: {@headroom} {symbol}",
    "Round shelves: {@round_shelves}",
    "Half shelves: {@half_shelves}",
    "Diameter: {@shelf_diameter} {symbol}",
    "Thickness: {@shelf_thickness} {symbol}",
  ]
  fields + @posts.map(row => "Posts of {row.height} {symbol}: {row.count}")
}

fn latest<T: Equal + Copy>(typed: T, before: T, after: T) -> T {
  if typed == before { after } else { typed }
}

// The rows are in the order of their saved heights, and those that were added come last.
fn KilnEntry.latest_posts(self, before: [PostEntry], after: [PostEntry]) -> List<PostEntry> {
  typed = @posts.filter(row => not before.has(row))
  touched = typed.filter_map(row => row.origin) + @removed
  untouched = after.filter(row => not touched.any(origin => row.origin == origin))
  (typed + untouched).sorted_by(row => (row.origin is none, row.origin?.height else 0))
}

fn KilnEntry.in_units(self, units: Units) -> KilnEntry {
  KilnEntry {
    ..self,
    height: @units.convert(@height, units),
    shelf_diameter: @units.convert(@shelf_diameter, units),
    shelf_thickness: @units.convert(@shelf_thickness, units),
    posts: @posts.map(row => PostEntry { ..row, height: @units.convert(row.height, units) }),
    gap: @units.convert(@gap, units),
    headroom: @units.convert(@headroom, units),
    units,
  }
}

pub fn KilnEntry.kiln(self) -> Kiln {
  Kiln {
    height: read_length(@height, "inside height", @units, least: 100),
    shelf_diameter: read_length(@shelf_diameter, "shelf diameter", @units, least: 250, most: 1200),
    shelf_thickness: read_length(@shelf_thickness, "shelf thickness", @units, least: 5, most: 60),
    round_shelves: read_count(@round_shelves, "number of round shelves", 0, 99),
    half_shelves: read_count(@half_shelves, "number of half shelves", 0, 99),
    posts: read_posts(@posts, @units),
    gap: read_length(@gap, "gap between pieces", @units, most: 50),
    headroom: read_length(@headroom, "headroom", @units, most: 100),
  }
}

// A row that's left blank is skipped.
fn read_posts(rows: [PostEntry], units: Units) -> List<PostStock> {
  var posts = List<PostStock>()
  for row in rows {
    if row.height.is_blank() and row.count.is_blank() { continue }
    height = read_length(row.height, "height of a post", units)
    if posts.any(stock => stock.height == height) {
      fail Mistake { message: "Posts of {units.length(height)} are listed twice." }
    }

    posts.push(PostStock { height, count: read_count(row.count, "number of posts", 0, 99) })
  }

  posts.sorted_by(stock => stock.height)
}
