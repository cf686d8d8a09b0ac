// Drawings of a piece, from the side and from above. Their units are the kiln's millimeters.
import ../rules/footprint { Footprint }
import ../rules/members { known_spelling }
import ../rules/piece { Form, Piece }
import ../rules/plan { Pot }
import ../state/store

const glazes = 10

// Each member's pieces have a color of their own, until the colors run out.
pub fn glaze(members: [Text], owner: Str) -> Int {
  (members.find_where(member => member == owner) else 0) % glazes
}

// A past firing may have spelled the name in another way.
pub view Swatch(owner: Str) {
  <span class="swatch glaze-{glaze(store.members, known_spelling(owner, store.members))}"></span>
}

// Each profile fills a box of 100 by 100.
table profile(form: Form) -> Literal {
  :mug               => "M0 0H74V18C108 14 108 76 74 74V88Q74 100 62 100H12Q0 100 0 88ZM74 31V61C93 62 93 28 74 31Z"
  :bowl              => "M0 0H100C100 46 86 78 68 90V100H32V90C14 78 0 46 0 0Z"
  :plate or :platter => "M0 0H100L96 30Q88 72 76 76V100H24V76Q12 72 4 30Z"
  :vase              => "M24 0H76Q62 10 65 22C70 34 100 38 100 58Q100 80 74 100H26Q0 80 0 58C0 38 30 34 35 22Q38 10 24 0Z"
  :jar               => "M42 0H58V9Q76 10 82 20C108 36 104 84 78 100H22C-4 84 -8 36 18 20Q24 10 42 9Z"
  :teapot            => "M46 0H56V11Q70 14 75 28C108 16 108 80 80 76Q77 92 68 100H34Q24 92 21 76Q6 68 0 24H8Q13 46 23 44Q28 16 46 11ZM79 39L81 65C97 66 97 34 79 39Z"
  :tray              => "M0 0H100L94 100H6Z"
  :sculpture         => "M8 100C-4 84 -2 58 14 46Q8 30 14 0L27 14Q34 12 41 14L54 0Q60 24 56 38C92 34 108 70 96 100Z"
}

pub view Profile(piece: Piece, x: Int, bottom: Int, width: Int) {
  <path
    class="clay glaze-{glaze(store.members, piece.owner)}"
    d={profile(piece.form)}
    transform="translate({x - width / 2} {bottom - piece.height}) scale({F64(width) / 100.0} {F64(piece.height) / 100.0})"
  />
}

// A small picture for a list, in the piece's own proportions.
pub view Thumbnail(piece: Piece) {
  side = max(160, max(piece.width, piece.height)) + 8

  <svg class="thumbnail" viewBox="{-side / 2} {-side} {side} {side}" aria-hidden="true">
    <Profile piece={piece} x={0} bottom={(piece.height - side) / 2} width={piece.width}/>
  </svg>
}

table usual_proportions(form: Form) -> (F64, F64) {
  :plate                => (0.9, 0.16)
  :platter              => (1.1, 0.24)
  :tray                 => (0.9, 0.2)
  :bowl                 => (0.9, 0.5)
  :vase                 => (0.5, 0.95)
  :teapot or :sculpture => (0.95, 0.68)
  :mug or :jar          => (0.68, 0.68)
}

pub view FormIcon(form: Form) {
  (width, height) = usual_proportions(form)

  <svg viewBox="-60 -100 120 104" aria-hidden="true">
    <path class="clay" d={profile(form)} transform="scale({width} {height}) translate(-50 -100)"/>
  </svg>
}

pub view FromAbove(pot: Pot) {
  outline = pot.footprint()

  <g class="glaze-{glaze(store.members, pot.piece.owner)}">
    <Outline class="clay" footprint={outline} inset={0}/>
    <Outline class="well" footprint={outline} inset={min(pot.piece.width, pot.piece.depth) / 14}/>
  </g>
}

pub view Outline(footprint: Footprint, inset: Int, ...rect) {
  across = footprint.half_width + footprint.radius - inset
  down = footprint.half_depth + footprint.radius - inset
  <rect
    x={footprint.x - across}
    y={footprint.y - down}
    width={2 * across}
    height={2 * down}
    rx={max(2, footprint.radius - inset)}
    ...
  />
}

// The piece's name, on as many as two lines that fit inside it.
pub view Label(pot: Pot, size: Int) {
  outline = pot.footprint()
  lines = wrap(pot.piece.name, (outline.right() - outline.left()) * 16 / (size * 10))

  <text class="label" x={pot.at.x} y={pot.at.y} font-size={size}>
    for i, line in lines key i {
      <tspan
        x={pot.at.x}
        dy={if i > 0 { "1.1em" } else if lines.size > 1 { "-0.2em" } else { "0.35em" }}
      >
        {line}
      </tspan>
    }
  </text>
}

fn wrap(name: Str, most_letters: Int) -> List<Text> {
  if most_letters < 3 { return [] }

  var lines = List<Text>()
  for word in name.words() {
    has_room = lines.last() is some(line) and line.char_count() + word.char_count() < most_letters
    if has_room or lines.size == 2 {
      lines[lines.size - 1].add(" {word}")
    } else {
      lines.push(word)
    }
  }

  lines.map(line => shortened(line, most_letters))
}

fn shortened(line: Str, most_letters: Int) -> Text {
  if line.char_count() <= most_letters {
    line
  } else {
    "{line.first_bytes(most_letters - 1).trim()}…"
  }
}

expect wrap("Tall latte mug", 10) == ["Tall latte", "mug"]
expect wrap("Very tall vase indeed", 6) == ["Very", "tall…"]
