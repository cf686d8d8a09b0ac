// The row of shelves, from the bottom of the kiln to the top, and the heading of the chosen one.
import icons { Icon }
import extra/sortable { Sortable }
import widgets/menus
import ../rules/kiln { Shape }
import ../rules/plan { Plan, Shelf }
import ../state/selection
import ../state/shelves
import ../state/store
import ../wording

pub view ShelfPicker() {
  plan = store.load.plan

  <div class="shelf-picker">
    <Sortable
      items={plan.shelves}
      id={shelf => shelf.id}
      name={shelf => "shelf {level_of(store.load.plan, shelf) + 1}"}
      label="Shelves, from the bottom up"
      flow={:across}
      on.move={shelves.reorder(value)}
    >
      view row(shelf) {
        level = level_of(plan, shelf)
        <button
          class="plain"
          aria-label="Shelf {level + 1}"
          aria-pressed={level == selection.level}
          on.click={selection.show_shelf_by_id(shelf.id)}
        >
          <ShapeIcon shape={shelf.shape}/>
          {level + 1}
        </button>
      }
    </Sortable>
    <AddShelf plan={plan}/>
  </div>
  if selection.level is some(level) and plan.shelves.get(level) is some(shelf) {
    <header class="shelf-heading">
      <h2>"Shelf {level + 1}"</h2>
      <p class="muted">"{shelf.shape.label}, on {wording.leg(shelf.leg, store.units)} posts"</p>
      <button class="ghost small" on.click={shelves.remove(shelf.id)}>
        <Icon name={icons.trash_2}/>"Remove shelf"
      </button>
    </header>
  }
}

fn level_of(plan: Plan, shelf: Shelf) -> Size {
  plan.shelves.find_where(other => other.id == shelf.id) else 0
}

view AddShelf(plan: Plan) {
  <menus.Menu>
    view label() { <Icon name={icons.plus}/> "Add shelf" }
    for shape in Shape.all {
      spare = if shape == :round {
        plan.kiln.round_shelves - plan.rounds_used()
      } else {
        plan.kiln.half_shelves - plan.halves_used()
      }
      <menus.MenuItem
        aria-label="Add a {shape.label} shelf"
        disabled={spare == 0}
        on.click={shelves.add(shape)}
      >
        <ShapeIcon shape={shape}/>
        <span class="shape-name">{shape.label}</span>
        <small class="muted end">"{spare} spare"</small>
      </menus.MenuItem>
    }
  </menus.Menu>
}

view ShapeIcon(shape: Shape) {
  <svg class="shape-icon" viewBox="-9 -9 18 18" aria-hidden="true">
    <circle r="8"/>
    if shape != :right { <path d="M0.2 -8A8 8 0 0 0 0.2 8Z"/> }
    if shape != :left { <path d="M0 -8A8 8 0 0 1 0 8Z"/> }
  </svg>
}
