// A planner for loading a community studio's kiln.
import icons { Icon }
import widgets/toasts
import widgets/tooltips
import ./views/workbench { Workbench }

view Page() {
  <div class="app">
    <header class="top-bar">
      <h1><Icon name={icons.flame}/>"Kiln Loader"</h1>
    </header>
    <main><Workbench/></main>
    <toasts.ToastList/>
    <tooltips.Tooltips/>
  </div>
}
