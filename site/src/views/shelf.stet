// A shelf seen from above, with the posts that stand on it.
import ../frames
import ../rules/kiln { Kiln, Shape }
import ../rules/plan { Plan, Pot }
import ./pots

pub fn label_size(kiln: Kiln) -> Int { kiln.shelf_diameter / 36 }

pub view Bare(plan: Plan, level: Size) {
  <path class="slab" d={slab(plan.kiln, plan.shelves[level].shape)}/>
  for pot in plan.pots.filter(pot => rises_past(plan, pot, level)) key pot.piece.id {
    <g class="from-below">
      <pots.Outline class="passing" footprint={pot.footprint()} inset={0}/>
      <pots.Label pot={pot} size={label_size(plan.kiln)}/>
    </g>
  }
  for upper, above in plan.shelves {
    if not plan.stands_on(upper, level) { continue }
    if above.shape != :round and plan.shelves[level].shape == :round {
      <path class="shade" d={slab(plan.kiln, above.shape)}/>
    }
    for i, post in plan.kiln.post_spots(above.shape) key i {
      <circle class="post" cx={post.x} cy={post.y} r={post.radius}/>
      <circle class="bore" cx={post.x} cy={post.y} r={post.radius / 3}/>
    }
  }
}

// A tall piece on a lower shelf shows beside a half shelf, as it would to someone looking in.
fn rises_past(plan: Plan, pot: Pot, level: Size) -> Bool {
  base = plan.surface(pot.level)
  pot.level != level
    and base <= plan.surface(level)
    and base + pot.piece.height > plan.underside(level)
}

fn slab(kiln: Kiln, shape: Shape) -> Text {
  (r, seam) = (kiln.shelf_radius(), kiln.seam())
  end = F64(r * r - seam * seam).sqrt().to_fixed(4)
  match shape {
    :round => "M0 {-r}A{r} {r} 0 0 0 0 {r}A{r} {r} 0 0 0 0 {-r}Z"
    :left => "M{-seam} -{end}A{r} {r} 0 0 0 {-seam} {end}Z"
    :right => "M{seam} -{end}A{r} {r} 0 0 1 {seam} {end}Z"
  }
}

// The ring of firebrick, and the dark inside it.
pub view Wall(kiln: Kiln) {
  outer = F64(frames.from_above(kiln).width / 2)

  <circle class="jacket" r={outer * 0.995}/>
  <circle class="bricks" r={outer * 0.94} stroke-width={outer * 0.085} pathLength="240"/>
  <circle class="chamber" r={outer * 0.897}/>
}
