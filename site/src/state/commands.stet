// The keyboard's shortcuts. One list feeds both the keys and the sheet that explains them.
import widgets/shortcuts { Command }
import ./editor
import ./pieces
import ./screen
import ./selection
import ./store

pub type Action = undo | redo | add_piece | shelf_above | shelf_below | turn | take_out | help

pub const all: List<Command<Action>> = [
  Command { id: :undo, label: "Undo", keys: "mod+z" },
  Command { id: :redo, label: "Redo", keys: "mod+shift+z" },
  Command { id: :add_piece, label: "Add a piece", keys: "n" },
  Command { id: :shelf_above, label: "Show the shelf above", keys: "]" },
  Command { id: :shelf_below, label: "Show the shelf below", keys: "[" },
  Command { id: :turn, label: "Turn the chosen piece", keys: "r" },
  Command { id: :take_out, label: "Take the chosen piece out", keys: "delete" },
  Command { id: :help, label: "Show this help", keys: "?" },
]

pub var shows_help = false

var listener = shortcuts.Listener()

pub fn press(key: KeyEvent) {
  // The other screens don't show the chosen piece, so a key mustn't act on it there.
  offered = all.filter(command => screen.current == :loading or command.id is :undo | :redo | :help)
  if @listener.press(key, offered) is some(id) { run(id) }
}

pub fn run(id: Action) {
  match id {
    :undo => store.step_back()
    :redo => store.step_forward()
    :add_piece => editor.begin_new()
    :shelf_above => climb(1)
    :shelf_below => climb(-1)
    :turn => if selection.pot is some(pot) { pieces.turn(pot) }
    :take_out => if selection.pot is some(pot) { pieces.take_out(pot.piece.id) }
    :help => @shows_help = true
  }
}

pub fn close_help() { @shows_help = false }

fn climb(steps: Int) {
  level = (selection.level else return) + steps
  if 0 <= level < store.load.plan.shelves.size { selection.show_shelf(level) }
}
