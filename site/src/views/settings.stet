// The screen that describes the studio's kiln and what it owns, and makes backups.
import icons { Icon }
import uploads
import ../rules/kiln_entry { Field, PostEntry, Replaced, Section }
import ../rules/studio { Currency }
import ../rules/units { Units }
import ../state/setup
import ../state/store
import ../state/unreadable

// The form's state is kept out here, so that it survives a look at another screen.
live saved = kiln_entry.of(store.load.plan.kiln, store.units)
var followed = @saved
var typed = @saved
var mistake: Text? = none

// Undo, another tab or a change of units can alter the saved numbers under the form.
task follow_saved {
  restart on @saved

  @typed = @typed.following(@followed, @saved)
  (@followed, @mistake) = (@saved, none)
}

pub view Settings() {
  <div class="sheet">
    <header>
      <h2>"Your kiln"</h2>
      <div class="row">
        <select aria-label="Units" value={store.units} on.change={setup.set_units(value)}>
          for choice in Units.all { <option value={choice.name}>{choice.label}</option> }
        </select>
        <select
          aria-label="Currency"
          value={store.current.currency}
          on.change={setup.set_currency(value)}
        >
          for choice in Currency.all {
            <option value={choice.name}>{choice.code()}</option>
          }
        </select>
      </div>
    </header>
    <KilnForm/>
  </div>
  <Backups/>
  if unreadable.is_on_offer { <UnreadableSave/> }
}

view KilnForm() {
  fn save() {
    kiln = @typed.kiln() catch e {
      @mistake = e.message
      return
    }

    if setup.set_kiln(kiln) { (@typed, @mistake) = (@saved, none) }
  }

  <form class="kiln-form" on.submit={save()}>
    <Fields section={:inside}/>
    <h3>"Shelves that the studio owns"</h3>
    <Fields section={:shelves}/>
    <h3>"Posts that the studio owns"</h3>
    <PostRows rows={edit @typed.posts} on.remove={@typed.remove_row(value)}/>
    if @typed.hides_a_change { <HiddenChanges replaced={@typed.replaces(@saved)}/> }
    if @mistake is some(message) { <p class="alert danger" role="alert">{message}</p> }
    <footer>
      if not @typed.looks_like(@saved) {
        <span class="warning">"Not saved yet"</span>
      }
      <button class="primary">"Save the kiln"</button>
    </footer>
  </form>
}

view HiddenChanges(replaced: [Replaced]) {
  if replaced.is_empty() { return }
  <div class="replaced alert warning" role="status">
    "The kiln has changed since you began to edit it. Saving will replace:"
    <ul>
      for i, value in replaced key i { <li>{describe(value, store.units)}</li> }
    </ul>
  </div>
}

fn describe(replaced: Replaced, units: Units) -> Text {
  match replaced {
    :field(field, text) if field.is_length => "{field.label}: {text} {units.symbol}"
    :field(field, text) => "{field.label}: {text}"
    :posts(height, count) => "Posts of {height} {units.symbol}: {count}"
    :no_posts(height) => "Posts of {units.length(height)}: none"
  }
}

view Fields(section: Section) {
  <div class="fields">
    for field in Field.all.filter(field => field.section == section) {
      <label class="wider">
        if field.is_length { "{field.label} ({store.units.symbol})" } else { {field.label} }
        <input inputmode="decimal" value={edit @typed.texts[field]}/>
      </label>
    }
  </div>
}

view PostRows(edit rows: List<PostEntry>, on.remove: Size) {
  <ul class="post-rows" tabindex="-1">
    for i in 0..@rows.size {
      <li>
        <input
          inputmode="numeric"
          aria-label="Number of posts in row {i + 1}"
          value={edit @rows[i].count}
        />
        "of"
        <input
          inputmode="decimal"
          aria-label="Height of posts in row {i + 1}"
          value={edit @rows[i].height}
        />
        {store.units.symbol}
        <button
          type="button"
          class="ghost icon small"
          aria-label="Remove row {i + 1}"
          on.click={on.remove(i)}
        >
          <Icon name={icons.x}/>
        </button>
      </li>
    }
    <li>
      <button type="button" on.click={@rows.push(PostEntry {})}>
        <Icon name={icons.plus}/>"Add a height"
      </button>
    </li>
  </ul>
}

view Backups() {
  <div class="sheet">
    <header>
      <hgroup>
        <h2>"Backups"</h2>
        <p>
          "This page saves to this browser, and nowhere else. A backup can take it to the next volunteer."
        </p>
      </hgroup>
    </header>
    <div class="row">
      <button on.click={setup.download_backup()}>
        <Icon name={icons.download}/>"Download a backup"
      </button>
      <uploads.FileButton
        accept=".json"
        multiple={false}
        on.files={for file in value { setup.restore(file) }}
      >
        <Icon name={icons.upload}/>"Restore a backup"
      </uploads.FileButton>
      <button class="ghost end" on.click={setup.start_afresh()}>
        "Delete all pieces and firings"
      </button>
    </div>
  </div>
}

view UnreadableSave() {
  <div class="sheet">
    <header>
      <hgroup>
        <h2>"A save that couldn't be read"</h2>
        <p>"It may hold records that someone can rescue, so its exact text is kept for you."</p>
      </hgroup>
    </header>
    <div class="row">
      <button on.click={unreadable.download()}>
        <Icon name={icons.download}/>"Download the unreadable save"
      </button>
      <button class="ghost end" on.click={unreadable.discard()}>"Discard it"</button>
    </div>
  </div>
}
