// The kiln as it's typed into the studio's form, and the checks that turn it into a Kiln.
import ./footprint { Length, longest }
import ./form_input { Mistake, read_count, read_length }
import ./kiln { Kiln, PostStock }
import ./units { Units }

pub type Section = inside | shelves

// The form's fields, in the order that it shows them. A mistake calls one by its `noun`.
pub table Field   | label: Str           | noun: Str                 | section: Section | is_length: Bool {
  height          | "Inside height"      | "inside height"           | :inside          | true
  gap             | "Gap between pieces" | "gap between pieces"      | :inside          | true
  headroom        | "Headroom"           | "headroom"                | :inside          | true
  round_shelves   | "Round shelves"      | "number of round shelves" | :shelves         | false
  half_shelves    | "Half shelves"       | "number of half shelves"  | :shelves         | false
  shelf_diameter  | "Diameter"           | "shelf diameter"          | :shelves         | true
  shelf_thickness | "Thickness"          | "shelf thickness"         | :shelves         | true
}

fn Field.text_for(self, kiln: Kiln, units: Units) -> Text {
  number: Int = match self {
    :height => kiln.height
    :gap => kiln.gap
    :headroom => kiln.headroom
    :round_shelves => kiln.round_shelves
    :half_shelves => kiln.half_shelves
    :shelf_diameter => kiln.shelf_diameter
    :shelf_thickness => kiln.shelf_thickness
  }

  if @is_length { units.number(number) } else { "{number}" }
}

// Which saved row of posts is meant. A backup may list a height twice, so `repeat` counts the
// earlier rows of that height.
pub data Origin { height: Length, repeat: Int }

// A row that was added in the form has no origin.
pub data PostEntry { height: Text = "", count: Text = "", origin: Origin? = none }

// Something that's saved, where the form has something else. `no_posts` is a height that the form
// still lists, though its row has gone from what's saved.
pub type Replaced = field(Field, Text) | posts(height: Text, count: Text) | no_posts(Length)

pub data KilnEntry {
  // What's typed in every one of the fields.
  texts: Map<Field, Text>,
  posts: List<PostEntry>,
  removed: List<Origin> = [],
  units: Units,
  // Whether an edit has kept a change in what's saved from showing.
  hides_a_change: Bool = false,
}

pub fn of(kiln: Kiln, units: Units) -> KilnEntry {
  posts = kiln.posts.sorted_by(stock => stock.height)
  KilnEntry {
    texts: Map.of(Field.all, field => (field, field.text_for(kiln, units))),
    posts: List.filled_by(posts.size, i => PostEntry {
      height: units.number(posts[i].height),
      count: "{posts[i].count}",
      origin: Origin {
        height: posts[i].height,
        repeat: posts[..i].count(earlier => earlier.height == posts[i].height),
      },
    }),
    units,
  }
}

pub fn KilnEntry.remove_row(edit self, index: Size) {
  if @posts.remove(index).origin is some(origin) { @removed.push(origin) }
}

// Whether the two forms look the same, wherever their rows came from.
pub fn KilnEntry.looks_like(self, other: KilnEntry) -> Bool {
  @units == other.units and @texts == other.texts and @shown_posts() == other.shown_posts()
}

fn KilnEntry.shown_posts(self) -> List<(Text, Text)> { @posts.map(row => (row.height, row.count)) }

// What saving this form would replace. Both have to be in the same units.
pub fn KilnEntry.replaces(self, saved: KilnEntry) -> List<Replaced> {
  var found = List<Replaced>()
  for field, text in saved.texts {
    if @texts[field] != text { found.push(:field(field, text)) }
  }

  for row in saved.posts {
    if not @posts.any(shown => shown.height == row.height and shown.count == row.count) {
      found.push(:posts(row.height, row.count))
    }
  }

  for origin in @posts.filter_map(row => row.origin) {
    if not saved.posts.any(row => row.origin == origin) { found.push(:no_posts(origin.height)) }
  }

  found
}

// Follows a change in what's saved, from `before` to `after`, but keeps each field that's been
// typed in, and each row of posts that's been typed in, added or removed.
pub fn KilnEntry.following(self, before: KilnEntry, after: KilnEntry) -> KilnEntry {
  (typed, was) = (@in_units(after.units), before.in_units(after.units))
  var merged = KilnEntry { ..copy typed, posts: typed.latest_posts(was.posts, after.posts) }
  for field, edit text in merged.texts {
    if text == was.texts[field] { text = after.texts[field] }
  }

  // Every edit replaces something, and that's no news if the volunteer saw it. So a change is
  // hidden when saving would replace something that it wouldn't have before. By the next call
  // that's among what it replaced before, though she still hasn't seen it in its field, so the
  // warning has to last until nothing would be replaced.
  (replaced_before, replaced) = (typed.replaces(was), merged.replaces(after))
  is_newly_hidden = replaced.any(value => not replaced_before.has(value))
  merged.hides_a_change = is_newly_hidden or (@hides_a_change and not replaced.is_empty())
  merged
}

// The rows are in the order of their saved heights, and those that were added come last.
fn KilnEntry.latest_posts(self, before: [PostEntry], after: [PostEntry]) -> List<PostEntry> {
  typed = @posts.filter(row => not before.has(row))
  touched = typed.filter_map(row => row.origin) + @removed
  untouched = after.filter(row => not touched.any(origin => row.origin == origin))
  (typed + untouched).sorted_by(row => (row.origin is none, row.origin?.height else 0))
}

fn KilnEntry.in_units(self, units: Units) -> KilnEntry {
  var converted = KilnEntry { ..copy self, units }
  for field, edit text in converted.texts {
    if field.is_length { text = @units.convert(text, units) }
  }

  for edit row in converted.posts { row.height = @units.convert(row.height, units) }
  converted
}

// Of several mistakes, it reports the first in the order below.
pub fn KilnEntry.kiln(self) -> Kiln {
  Kiln {
    height: @length(:height, least: 100),
    shelf_diameter: @length(:shelf_diameter, least: 250, most: 1200),
    shelf_thickness: @length(:shelf_thickness, least: 5, most: 60),
    round_shelves: @count(:round_shelves),
    half_shelves: @count(:half_shelves),
    posts: read_posts(@posts, @units),
    gap: @length(:gap, most: 50),
    headroom: @length(:headroom, most: 100),
  }
}

fn KilnEntry.length(self, field: Field, least: Length = 1, most: Length = longest) -> Length {
  read_length(@texts[field], field.noun, @units, least: least, most: most)
}

fn KilnEntry.count(self, field: Field) -> Int { read_count(@texts[field], field.noun, 0, 99) }

// A row that's left blank is skipped.
fn read_posts(rows: [PostEntry], units: Units) -> List<PostStock> {
  var posts = List<PostStock>()
  for row in rows {
    if row.height.is_blank() and row.count.is_blank() { continue }
    height = read_length(row.height, "height of a post", units)
    if posts.any(stock => stock.height == height) {
      fail Mistake { message: "Posts of {units.length(height)} are listed twice." }
    }

    posts.push(PostStock { height, count: read_count(row.count, "number of posts", 0, 99) })
  }

  posts.sorted_by(stock => stock.height)
}
