// The kiln seen from the front, as if its wall were cut away. The floor is at y = 0, so what's
// above it has a negative y.
import ../rules/kiln { Kiln }
import ../rules/plan { Plan, Shelf }
import ./pots

// The drawing's edges, in millimeters from the middle of the floor.
pub data Frame { half_width: Int, wall: Int, height: Int }

pub fn frame(kiln: Kiln) -> Frame {
  wall = kiln.shelf_diameter / 14
  Frame { half_width: kiln.shelf_radius() + 2 * wall, wall, height: kiln.height + 2 * wall }
}

pub view Cutaway(plan: Plan, chosen: Size?, ...svg) {
  box = frame(plan.kiln)
  inner = box.half_width - box.wall
  <svg
    class="cutaway"
    viewBox="{-box.half_width} {box.wall - box.height} {2 * box.half_width} {box.height}"
    role="img"
    aria-label="The kiln from the side"
    ...
  >
    <rect
      class="casing"
      x={-box.half_width}
      y={box.wall - box.height}
      width={2 * box.half_width}
      height={box.height}
      rx={box.wall / 2}
    />
    <rect
      class="chamber"
      x={-inner}
      y={-plan.kiln.height}
      width={2 * inner}
      height={plan.kiln.height}
    />
    for y in 50..plan.kiln.height - 20 by 60 {
      <path class="element" d="M{-inner + 6} {-y}h10M{inner - 6} {-y}h-10"/>
    }
    // Higher shelves are drawn first, so their posts are behind the pieces that they stand among.
    for level, shelf in reverse plan.shelves {
      <g
        class="level"
        class.chosen={level == chosen}
        class.faded={chosen is not none and level != chosen}
        style.transform="translateY({-plan.surface(level)}px)"
      >
        <Level plan={plan} level={level} shelf={shelf}/>
      </g>
    }
  </svg>
}

// One shelf, with its posts below it and its pieces above. Here y = 0 is the shelf's surface.
view Level(plan: Plan, level: Size, shelf: Shelf) {
  kiln = plan.kiln
  from = if shelf.shape == :right { Int(kiln.seam()) } else { -kiln.shelf_radius() }
  to = if shelf.shape == :left { -kiln.seam() } else { Int(kiln.shelf_radius()) }

  // The posts at the front would hide the pieces, so only those behind them are drawn.
  for i, spot in kiln.post_spots(shelf.shape).filter(spot => spot.y <= 0) key i {
    for j, height in shelf.leg key j {
      below = if j == 0 { shelf.leg_height() - height } else { 0 }
      <rect
        class="post"
        x={spot.left()}
        y={kiln.shelf_thickness + below}
        width={2 * spot.radius}
        height={height}
        rx="3"
      />
    }
  }

  wall = frame(kiln)

  <text
    class="level-number"
    x={(wall.half_width - wall.wall / 2) * if shelf.shape == :right { 1 } else { -1 }}
    y={kiln.shelf_thickness / 2}
    font-size={wall.wall * 3 / 4}
  >
    {level + 1}
  </text>
  <rect class="slab" x={from} y="0" width={to - from} height={kiln.shelf_thickness} rx="3"/>
  for pot in plan.pots_on(level).sorted_by(pot => pot.at.y) key pot.piece.id {
    <pots.Profile
      piece={pot.piece}
      x={pot.at.x}
      bottom={0}
      width={if pot.is_turned { pot.piece.depth } else { pot.piece.width }}
    />
  }
}
