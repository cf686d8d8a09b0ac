// The firing's temperature, and the buttons that act on the whole kiln.
import icons { Icon }
import ../rules/piece { Cone }
import ../state/shelves
import ../state/store

pub view Firing() {
  plan = store.load.plan

  <div class="firing">
    <label>
      "Firing to"
      <select value={plan.cone} on.change={shelves.set_cone(value)}><ConeOptions/></select>
    </label>
    <button
      class="primary"
      data-tip="Plans every shelf afresh, favoring the longest waits"
      disabled={not store.current.pieces.any(piece => plan.is_for(piece))}
      aria-busy={shelves.pack.running}
      on.click={shelves.pack()}
    >
      <Icon name={icons.layers}/>"Pack it for me"
    </button>
    <button disabled={plan.pots.is_empty()} on.click={shelves.empty()}>"Empty"</button>
  </div>
}

pub view ConeOptions() {
  for cone in Cone.all {
    <option value={cone.name}>"Cone {cone.number} · {store.units.temperature(cone)}"</option>
  }
}
