// A planner for loading a community studio's kiln.
import icons { Icon }
import widgets/dialog
import widgets/tabs
import widgets/toasts
import widgets/tooltips
import ./state/commands
import ./state/editor
import ./state/screen { Screen }
import ./state/setup
import ./state/store
import ./state/unreadable
import ./views/costs { Costs }
import ./views/guide { Guide }
import ./views/help { Help }
import ./views/piece_form { PieceForm }
import ./views/settings { Settings }
import ./views/workbench { Workbench }

view Page() {
  <div class="app" on.keydown={commands.press(event)}>
    <div>
      <TopBar/>
      <Warnings/>
    </div>
    <main>
      <tabs.Panel id="screens">
        match screen.current {
          :loading => <Workbench/>
          :guide => <Guide/>
          :costs => <Costs/>
          :studio => <Settings/>
        }
      </tabs.Panel>
    </main>
    if editor.subject is some(subject) { <PieceForm subject={subject}/> }
    if commands.shows_help { <Help/> }
    <dialog.ConfirmDialog/>
    <toasts.ToastList/>
    <tooltips.Tooltips/>
  </div>
}

view TopBar() {
  <header class="top-bar">
    <h1><Icon name={icons.flame}/>"Kiln Loader"</h1>
    <tabs.Tabs
      id="screens"
      aria-label="Screens"
      items={Screen.all}
      selected={screen.current}
      on.select={screen.show(value)}
    >
      view label(tab) { {tab.label} }
    </tabs.Tabs>
    <Notice/>
    <div class="tools">
      <button
        class="ghost icon"
        aria-label="Undo"
        data-tip="Undo"
        disabled={not store.can_undo}
        on.click={commands.run(:undo)}
      >
        <Icon name={icons.undo_2}/>
      </button>
      <button
        class="ghost icon"
        aria-label="Redo"
        data-tip="Redo"
        disabled={not store.can_redo}
        on.click={commands.run(:redo)}
      >
        <Icon name={icons.redo_2}/>
      </button>
      <button class="ghost icon" aria-label="Help" data-tip="Help" on.click={commands.run(:help)}>
        <Icon name={icons.circle_question_mark}/>
      </button>
    </div>
  </header>
}

view Warnings() {
  if store.is_unreadable {
    <p class="notice alert danger" role="alert">
      "What was saved here couldn't be read"
      if store.current.is_example { ", so this is the example" }
      ". Restore a backup under Studio."
      <button class="small" on.click={unreadable.download()}>
        <Icon name={icons.download}/>"Download the unreadable text"
      </button>
    </p>
  }
  if store.has_unsaved_changes {
    <p class="notice alert danger" role="alert">
      "Your changes couldn't be stored in this browser, and will be lost when the page closes."
      <button class="small" on.click={setup.download_backup()}>
        <Icon name={icons.download}/>"Back them up"
      </button>
    </p>
  }
}

view Notice() {
  if store.current.is_example and not store.is_unreadable {
    <p class="notice">
      "This studio is an example."
      <button class="link" on.click={setup.start_afresh()}>"Start with an empty cart"</button>
      <button
        class="ghost icon small"
        aria-label="Hide this notice"
        on.click={setup.keep_example()}
      >
        <Icon name={icons.x}/>
      </button>
    </p>
  }
}
