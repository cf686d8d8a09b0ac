// A planner for loading a community studio's kiln.
import icons { Icon }
import ./views/workbench { Workbench }

view Page() {
  <div class="app">
    <header class="top-bar">
      <h1><Icon name={icons.flame}/>"Kiln Loader"</h1>
    </header>
    <main><Workbench/></main>
  </div>
}
