// The kiln seen from the front, as if its wall were cut away.
import ../frames
import ../rules/kiln { Kiln }
import ../rules/plan { Plan, Shelf }
import ./pots

pub view Cutaway(plan: Plan, chosen: Size?, ...svg) {
  <svg
    class="cutaway"
    viewBox={frames.from_front(plan.kiln).view_box()}
    role="img"
    aria-label="The kiln from the side"
    ...
  >
    <Casing kiln={plan.kiln}/>

    // Higher shelves are drawn first, so their posts are behind the pieces that they stand among.
    for level, shelf in reverse plan.shelves {
      <g
        class="level"
        class.chosen={level == chosen}
        class.faded={chosen is not none and level != chosen}
        style.transform="translateY({-plan.surface(level)}px)"
      >
        <Level plan={plan} level={level} shelf={shelf}/>
      </g>
    }
  </svg>
}

view Casing(kiln: Kiln) {
  (frame, wall) = (frames.from_front(kiln), frames.wall(kiln))
  inner = frame.width / 2 - wall

  <rect
    class="casing"
    x={frame.left}
    y={frame.top}
    width={frame.width}
    height={frame.height}
    rx={wall / 2}
  />
  <rect class="chamber" x={-inner} y={-kiln.height} width={2 * inner} height={kiln.height}/>
  for y in 50..kiln.height - 20 by 60 {
    <path class="element" d="M{-inner + 6} {-y}h10M{inner - 6} {-y}h-10"/>
  }
}

// One shelf, with its posts below it and its pieces above. Here y = 0 is the shelf's surface.
view Level(plan: Plan, level: Size, shelf: Shelf) {
  (kiln, wall) = (plan.kiln, frames.wall(plan.kiln))
  from = if shelf.shape == :right { Int(kiln.seam()) } else { -kiln.shelf_radius() }
  to = if shelf.shape == :left { -kiln.seam() } else { Int(kiln.shelf_radius()) }
  margin = (kiln.shelf_radius() + wall * 3 / 2) * if shelf.shape == :right { 1 } else { -1 }

  <Posts kiln={kiln} shelf={shelf}/>
  <text class="level-number" x={margin} y={kiln.shelf_thickness / 2} font-size={wall * 3 / 4}>
    {level + 1}
  </text>
  <rect class="slab" x={from} y="0" width={to - from} height={kiln.shelf_thickness} rx="3"/>
  for pot in plan.pots_on(level).sorted_by(pot => pot.at.y) key pot.piece.id {
    width = if pot.is_turned { pot.piece.depth } else { pot.piece.width }
    <pots.Profile piece={pot.piece} x={pot.at.x} bottom={0} width={width}/>
  }
}

// The post at the front would hide the pieces, so it's left out.
view Posts(kiln: Kiln, shelf: Shelf) {
  for i, spot in kiln.post_spots(shelf.shape).filter(spot => spot.y <= 0) key i {
    for j, height in shelf.leg key j {
      above = if j == 0 { shelf.leg_height() - height } else { 0 }
      <rect
        class="post"
        x={spot.left()}
        y={kiln.shelf_thickness + above}
        width={2 * spot.radius}
        height={height}
        rx="3"
      />
    }
  }
}
