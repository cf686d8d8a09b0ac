// The screen on which the kiln is loaded.
import ../state/selection
import ../state/store
import ./cart { Cart }
import ./cutaway { Cutaway }
import ./firing { Firing }
import ./inspector { Inspector }
import ./shelf_picker { ShelfPicker }
import ./shelf_plan { ShelfPlan }
import ./stock { Stock }

pub view Workbench() {
  plan = store.load.plan

  <div class="workbench">
    <Cart/>
    <section class="bench" aria-label="Shelves" tabindex="-1">
      <ShelfPicker/>
      if selection.level is some(level) {
        <ShelfPlan plan={plan} level={level}/>
        <Inspector plan={plan}/>
      } else {
        <p class="empty">"The kiln has no shelves in it. Add one, or have it packed for you."</p>
      }
    </section>
    <section class="side" aria-label="The whole kiln">
      <Firing/>
      <Cutaway plan={plan} chosen={selection.level}/>
      <Stock plan={plan}/>
    </section>
  </div>
}
