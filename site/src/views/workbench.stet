// The screen on which the kiln is loaded.
import ../state/selection
import ../state/store
import ./cutaway { Cutaway }
import ./pots
import ./shelf

pub view Workbench() {
  plan = store.load.plan
  reach = shelf.reach(plan.kiln)

  <div class="workbench">
    <section></section>
    <section>
      if selection.level is some(level) {
        <svg
          id="shelf-plan"
          viewBox="{-reach} {-reach} {2 * reach} {2 * reach}"
          role="group"
          aria-label="Shelf {level + 1} from above"
        >
          <shelf.Wall kiln={plan.kiln}/>
          <shelf.Bare plan={plan} level={level}/>
          for pot in plan.pots_on(level) key pot.piece.id {
            <g class="pot" role="img" aria-label={pot.piece.name}>
              <pots.FromAbove pot={pot}/>
              <pots.Label pot={pot} size={shelf.label_size(plan.kiln)}/>
            </g>
          }
        </svg>
      }
    </section>
    <section><Cutaway plan={plan} chosen={selection.level}/></section>
  </div>
}
