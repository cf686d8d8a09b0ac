// The kiln as it's typed into the studio's form, and the checks that turn it into a Kiln.
import ./entry { Mistake, read_count, read_length }
import ./kiln { Kiln, PostStock }
import ./units { Units }

pub data PostEntry { height: Text = "", count: Text = "" }

pub data KilnEntry {
  height: Text,
  shelf_diameter: Text,
  shelf_thickness: Text,
  round_shelves: Text,
  half_shelves: Text,
  posts: List<PostEntry>,
  gap: Text,
  headroom: Text,
}

pub fn of(kiln: Kiln, units: Units) -> KilnEntry {
  KilnEntry {
    height: units.number(kiln.height),
    shelf_diameter: units.number(kiln.shelf_diameter),
    shelf_thickness: units.number(kiln.shelf_thickness),
    round_shelves: "{kiln.round_shelves}",
    half_shelves: "{kiln.half_shelves}",
    posts: kiln.posts.map(stock => PostEntry {
      height: units.number(stock.height),
      count: "{stock.count}",
    }),
    gap: units.number(kiln.gap),
    headroom: units.number(kiln.headroom),
  }
}

pub fn KilnEntry.kiln(self, units: Units) -> Kiln {
  Kiln {
    height: read_length(@height, "inside height", units, least: 100),
    shelf_diameter: read_length(@shelf_diameter, "shelf diameter", units, least: 250, most: 1200),
    shelf_thickness: read_length(@shelf_thickness, "shelf thickness", units, least: 5, most: 60),
    round_shelves: read_count(@round_shelves, "number of round shelves", 0, 99),
    half_shelves: read_count(@half_shelves, "number of half shelves", 0, 99),
    posts: read_posts(@posts, units),
    gap: read_length(@gap, "gap between pieces", units, most: 50),
    headroom: read_length(@headroom, "headroom", units, most: 100),
  }
}

// A row that's left blank is skipped.
fn read_posts(rows: [PostEntry], units: Units) -> List<PostStock> {
  var posts = List<PostStock>()
  for row in rows {
    if row.height.is_blank() and row.count.is_blank() { continue }
    height = read_length(row.height, "height of a post", units)
    if posts.any(stock => stock.height == height) {
      fail Mistake { message: "Posts of {units.length(height)} are listed twice." }
    }

    posts.push(PostStock { height, count: read_count(row.count, "number of posts", 0, 99) })
  }

  posts.sorted_by(stock => stock.height)
}
