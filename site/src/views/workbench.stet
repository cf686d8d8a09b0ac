// The screen on which the kiln is loaded.
import ../state/selection
import ../state/store
import ./cart { Cart }
import ./cutaway { Cutaway }
import ./firing { Firing }
import ./pots
import ./shelf
import ./shelf_picker { ShelfPicker }
import ./stock { Stock }

pub view Workbench() {
  plan = store.load.plan
  reach = shelf.reach(plan.kiln)

  <div class="workbench">
    <Cart/>
    <section class="bench" aria-label="Shelves">
      <ShelfPicker/>
      if selection.level is some(level) {
        <svg
          id="shelf-plan"
          viewBox="{-reach} {-reach} {2 * reach} {2 * reach}"
          role="group"
          aria-label="Shelf {level + 1} from above"
        >
          <shelf.Wall kiln={plan.kiln}/>
          <shelf.Bare plan={plan} level={level}/>
          for pot in plan.pots_on(level) key pot.piece.id {
            <g class="pot" role="img" aria-label={pot.piece.name}>
              <pots.FromAbove pot={pot}/>
              <pots.Label pot={pot} size={shelf.label_size(plan.kiln)}/>
            </g>
          }
        </svg>
      }
    </section>
    <section class="side" aria-label="The whole kiln">
      <Firing/>
      <Cutaway plan={plan} chosen={selection.level}/>
      <Stock plan={plan}/>
    </section>
  </div>
}
