// A planner for loading a community studio's kiln.
import icons { Icon }
import widgets/toasts
import widgets/tooltips
import ./state/editor
import ./views/piece_form { PieceForm }
import ./views/workbench { Workbench }

view Page() {
  <div class="app">
    <header class="top-bar">
      <h1><Icon name={icons.flame}/>"Kiln Loader"</h1>
    </header>
    <main><Workbench/></main>
    if editor.subject is some(subject) { <PieceForm subject={subject}/> }
    <toasts.ToastList/>
    <tooltips.Tooltips/>
  </div>
}
