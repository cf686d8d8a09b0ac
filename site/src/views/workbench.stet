// The screen on which the kiln is loaded.
import page
import ../frames
import ../state/carrying
import ../state/selection
import ../state/store
import ./carried
import ./cart { Cart }
import ./cutaway { Cutaway }
import ./firing { Firing }
import ./inspector { Inspector }
import ./shelf_picker { ShelfPicker }
import ./shelf_plan { ShelfPlan }
import ./stock { Stock }

pub view Workbench() {
  plan = store.load.plan

  <div
    class="workbench"
    class.dragging={carrying.held is not none}
    on.touchmove={if carrying.held is not none { event.prevent_default() }}
  >
    <Cart/>
    <section class="bench" aria-label="Shelves" tabindex="-1">
      <ShelfPicker/>
      if selection.level is some(level) {
        <ShelfPlan plan={plan} level={level}/>
        <Inspector plan={plan}/>
      } else {
        <p class="empty">"The kiln has no shelves in it. Add one, or have it packed for you."</p>
      }
    </section>
    <section class="side" aria-label="The whole kiln">
      <Firing/>
      <WholeKiln/>
    </section>
    <carried.Tag/>
  </div>
}

// During a drag, this shows the stack as it would be after the drop.
view WholeKiln() {
  fn show_shelf_at(click: PointerEvent) {
    box = page.Rect { x: 0.0, y: 0.0, width: click.width, height: click.height }
    (x, y) = frames.from_front(store.load.plan.kiln).point_at(box, click.x, click.y) else return
    selection.show_shelf(frames.shelf_under(store.load.plan, x, y) else return)
  }

  plan = if carrying.outcome is some(:accepted(load)) { load.plan } else { store.load.plan }
  chosen: Size? = if carrying.aim is :shelf(level) { level } else { selection.level }

  // The click is only a shortcut, since the row of shelves does the same from the keyboard.
  <div role="presentation" on.click={show_shelf_at(event)}>
    <Cutaway id="cutaway" plan={plan} chosen={chosen}/>
  </div>
  <Stock plan={plan}/>
}
