// The guide that's printed and carried to the kiln: what to gather, each shelf in turn, and the
// bill.
import icons { Icon }
import locale
import ../rules/plan { Plan, Pot }
import ../state/billing
import ../state/store
import ../wording
import ./cutaway { Cutaway }
import ./pots
import ./share_table { ShareTable }
import ./shelf

pub view Guide() {
  plan = store.load.plan

  <div class="sheet guide">
    <header>
      <hgroup>
        <h2>"Loading guide"</h2>
        <p>
          "{wording.firing(plan)}, {store.units.temperature(plan.cone)} · {plan.pots.size.with_noun("piece", "pieces")} · {locale.date(store.today)}"
        </p>
      </hgroup>
      <button class="primary" disabled={plan.pots.is_empty()} on.click={Window.print()}>
        <Icon name={icons.printer}/>"Print"
      </button>
    </header>
    if plan.pots.is_empty() {
      <p class="empty">"Load some pieces, and the guide will list them shelf by shelf."</p>
    } else {
      <section class="step">
        <Cutaway plan={plan} chosen={none}/>
        <Gather plan={plan}/>
      </section>
      for level in 0..plan.shelves.size { <Step plan={plan} level={level}/> }
      <section class="bill">
        <h3>"Each member's share of this {plan.kind.noun}"</h3>
        if billing.bill.is_split_evenly { <p class="muted">{billing.explanation}</p> }
        <ShareTable
          bill={billing.shares}
          raised={billing.bill.raised}
          currency={store.current.currency}
          label="Shares of this firing"
        />
      </section>
    }
  </div>
}

view Gather(plan: Plan) {
  <div>
    <h3>"First, gather"</h3>
    <ul class="gather">
      if plan.rounds_used() > 0 {
        <li>{plan.rounds_used().with_noun("round shelf", "round shelves")}</li>
      }
      if plan.halves_used() > 0 {
        <li>{plan.halves_used().with_noun("half shelf", "half shelves")}</li>
      }
      for height in Set.of(plan.shelves.flat_map(shelf => shelf.leg).sorted()) {
        <li>"{plan.posts_used(height)} posts of {store.units.length(height)}"</li>
      }
    </ul>
    <p class="muted">
      "Work from the floor up. The drawings are from above, with the front of the kiln at the bottom. Keep {store.units.length(plan.kiln.gap)} between pieces."
    </p>
  </div>
}

view Step(plan: Plan, level: Size) {
  // Pieces are numbered from the back, so that nobody has to reach over one to set the next.
  in_order = plan.pots_on(level).sorted_by(pot => (pot.at.y, pot.at.x))

  <section class="step" aria-label="Shelf {level + 1}">
    <Diagram plan={plan} level={level} in_order={in_order}/>
    <div>
      <h3>"Shelf {level + 1}, {plan.shelves[level].shape.label}"</h3>
      <p class="setting">{setting(plan, level)}</p>
      if in_order.is_empty() { <p class="muted">"Nothing goes on this shelf."</p> }
      <ol>
        for pot in in_order key pot.piece.id {
          <li>
            <strong>{pot.piece.name}</strong> " "
            <span class="muted">"{pot.piece.owner} · {wording.size(pot.piece, store.units)}"</span>
          </li>
        }
      </ol>
    </div>
  </section>
}

fn setting(plan: Plan, level: Size) -> Text {
  (leg, corners) = (plan.shelves[level].leg, plan.shelves[level].shape.corners)
  posts = if leg.size == 1 { "posts" } else { "stacks" }
  var base = "the kiln's floor"
  for lower in 0..level {
    if plan.stands_on(level, lower) { base = "shelf {lower + 1}" }
  }

  "Set it on {corners} {posts} of {wording.leg(leg, store.units)}, which stand on {base}."
}

view Diagram(plan: Plan, level: Size, in_order: [Pot]) {
  radius = plan.kiln.shelf_radius() + 4

  <svg
    viewBox="{-radius} {-radius} {2 * radius} {2 * radius}"
    role="img"
    aria-label="Where the pieces go on shelf {level + 1}"
  >
    <circle class="kiln-outline" r={radius - 4}/>
    <shelf.Bare plan={plan} level={level}/>
    for i, pot in in_order key pot.piece.id {
      <pots.FromAbove pot={pot}/>
      <text class="label" x={pot.at.x} y={pot.at.y} dy="0.35em" font-size={radius / 7}>
        {i + 1}
      </text>
    }
  </svg>
}
