// The chosen shelf from above, on which the volunteer arranges the pieces.
import ../frames
import ../rules/plan { Plan, Pot }
import ../state/carrying
import ../state/pieces
import ../state/selection
import ./carried
import ./pots
import ./shelf

// An arrow key moves a piece this many millimeters, or one if Shift is held.
const key_step = 10

pub view ShelfPlan(plan: Plan, level: Size) {
  size = shelf.label_size(plan.kiln)

  <svg
    id="shelf-plan"
    viewBox={frames.from_above(plan.kiln).view_box()}
    role="group"
    aria-label="Shelf {level + 1} from above"
  >
    <g role="presentation" on.click={selection.clear_piece()}>
      <shelf.Wall kiln={plan.kiln}/>
      <shelf.Bare plan={plan} level={level}/>
    </g>
    for pot in pieces.suggested.filter(pot => pot.level == level) key pot.piece.id {
      <Suggestion pot={pot} size={size}/>
    }

    // A fixed order keeps a piece's element in place, and so keeps its focus, while it's moved.
    for pot in plan.pots_on(level).sorted_by(pot => pot.piece.id) key pot.piece.id {
      <Placed pot={pot} size={size}/>
    }
    <carried.Landing size={size}/>
  </svg>
}

view Suggestion(pot: Pot, size: Int) {
  <g
    class="suggestion"
    role="button"
    tabindex="0"
    aria-label="Put {pot.piece.name} here"
    data-tip="Suggested: click to load {pot.piece.name} here"
    on.click={pieces.accept(pot)}
    on.keydown.enter={pieces.accept(pot)}
    on.keydown.space.prevent={pieces.accept(pot)}
  >
    <pots.Outline footprint={pot.footprint()} inset={0}/>
    <pots.Label pot={pot} size={size}/>
  </g>
}

view Placed(pot: Pot, size: Int) {
  fn press(key: KeyEvent) {
    step = if key.shift { 1 } else { key_step }
    match key.key {
      "ArrowLeft" => pieces.nudge(pot, -step, 0)
      "ArrowRight" => pieces.nudge(pot, step, 0)
      "ArrowUp" => pieces.nudge(pot, 0, -step)
      "ArrowDown" => pieces.nudge(pot, 0, step)
      // Tab would choose every piece that it passed on its way to the bar.
      "Enter" | " " => Window.focus("inspector")
      else => return
    }

    key.prevent_default()
  }

  is_chosen = selection.pot?.piece.id == pot.piece.id

  <g
    class="pot"
    class.lifted={carrying.held?.id == pot.piece.id}
    role="button"
    tabindex="0"
    aria-label={pot.piece.name}
    aria-pressed={is_chosen}
    on.focus={selection.show_piece(pot.piece.id)}
    on.click={selection.show_piece(pot.piece.id)}
    on.keydown={press(event)}
    on.pointerdown={carrying.press_on_shelf(pot, event)}
  >
    if is_chosen {
      <pots.Outline class="halo" footprint={pot.footprint()} inset={-5}/>
    }
    <pots.FromAbove pot={pot}/>
    <pots.Label pot={pot} size={size}/>
  </g>
}
