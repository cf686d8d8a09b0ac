// How much of the studio's shelves and posts the stack uses.
import ../rules/plan { Plan }
import ../state/store

pub view Stock(plan: Plan) {
  <section class="stock" aria-label="Shelves and posts in use">
    <h3>"Shelves"</h3>
    <ul>
      <Gauge label="Round" used={plan.rounds_used()} owned={plan.kiln.round_shelves}/>
      <Gauge label="Half" used={plan.halves_used()} owned={plan.kiln.half_shelves}/>
    </ul>
    <h3>"Posts"</h3>
    <ul>
      for i, box in plan.kiln.posts key i {
        <Gauge
          label={store.units.length(box.height)}
          used={plan.posts_used(box.height)}
          owned={box.count}
        />
      }
    </ul>
  </section>
}

view Gauge(label: Str, used: Int, owned: Int) {
  <li class="gauge" style.--used="{used * 100 / max(1, owned)}%">
    <span>{label}</span>
    " "
    <span class="muted">"{used} of {owned}"</span>
  </li>
}
