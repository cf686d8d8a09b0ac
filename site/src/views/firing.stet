// The firing's kind and cone, and the buttons that act on the whole kiln.
import icons { Icon }
import ../rules/piece { Cone, Kind }
import ../state/shelves
import ../state/store

pub view Firing() {
  plan = store.load.plan

  <div class="firing">
    <div class="choices">
      <label>
        "Kind of firing"
        <select value={plan.kind} on.change={shelves.set_kind(value)}><KindOptions/></select>
      </label>
      <label>
        "Firing to"
        <select value={plan.cone} on.change={shelves.set_cone(value)}><ConeOptions/></select>
      </label>
    </div>
    <button
      class="primary"
      data-tip="Plans every shelf afresh, favoring the longest waits"
      disabled={not store.current.pieces.any(piece => plan.is_for(piece))}
      aria-busy={shelves.pack.running}
      on.click={shelves.pack()}
    >
      <Icon name={icons.layers}/>"Pack it for me"
    </button>
    <button disabled={plan.pots.is_empty()} on.click={shelves.empty()}>"Empty"</button>
  </div>
}

pub view KindOptions() {
  for kind in Kind.all { <option value={kind.name}>{kind.label}</option> }
}

pub view ConeOptions() {
  for cone in Cone.all {
    <option value={cone.name}>"Cone {cone.number} · {store.units.temperature(cone)}"</option>
  }
}
