// The dialog for adding a piece to the cart, or correcting one.
import text_search
import widgets/combobox
import widgets/dialog
import ../rules/entry { Entry }
import ../rules/piece { Form, Piece }
import ../state/editor { Subject }
import ../state/store
import ./firing { ConeOptions, KindOptions }
import ./pots

pub view PieceForm(subject: Subject) {
  var untouched = editor.fresh_entry(subject)
  var typed = editor.draft(subject) else @untouched
  var mistake: Text? = none

  fn save() -> Bool {
    @mistake = none
    match subject {
      :new_piece => editor.add(@typed)
      :existing(piece) => editor.correct(piece, @typed)
    } catch e {
      @mistake = e.message
    }

    @mistake is none
  }

  // A member often leaves several pieces, so the owner, the firings and the day carry over.
  fn save_and_go_on() {
    if not save() { return }
    @typed = Entry {
      owner: @typed.owner,
      form: @typed.form,
      units: @typed.units,
      kind: @typed.kind,
      cone: @typed.cone,
      glaze_cone: @typed.glaze_cone,
      arrived: @typed.arrived,
    }

    @untouched = @typed
    Window.focus("piece-name")
  }

  fn delete(piece: Piece) {
    editor.delete(piece) catch e {
      @mistake = e.message
      return
    }

    editor.finish()
  }

  fn close() {
    if @typed == @untouched { editor.finish() } else { editor.set_aside(@typed) }
  }

  title = if subject == :new_piece { "Add a piece" } else { "Edit this piece" }

  <dialog.Dialog class="piece-form" aria-label={title} on.close={close()}>
    <h2>{title}</h2>
    <form on.submit={if save() { editor.finish() }}>
      <Forms chosen={edit @typed.form}/>
      <Fields typed={edit @typed} is_new={subject == :new_piece}/>
      if @mistake is some(message) { <p class="alert danger" role="alert">{message}</p> }
      <footer>
        if subject is :existing(piece) {
          <button type="button" class="ghost delete" on.click={delete(piece)}>"Delete"</button>
          if @typed != @untouched { <span class="warning">"Not saved yet"</span> }
        }
        <button type="button" class="ghost" on.click={editor.finish()}>"Cancel"</button>
        if subject == :new_piece {
          <button type="button" on.click={save_and_go_on()}>"Save and add another"</button>
        }
        <button class="primary">"Save"</button>
      </footer>
    </form>
  </dialog.Dialog>
}

view Forms(edit chosen: Form) {
  <fieldset class="forms" aria-label="Form">
    for form in Form.all {
      <label>
        <input
          type="radio"
          name="form"
          class="sr-only"
          checked={form == @chosen}
          on.change={@chosen = form}
        />
        <pots.FormIcon form={form}/>
        {form.label}
      </label>
    }
  </fieldset>
}

view Fields(edit typed: Entry, is_new: Bool) {
  live owners = store.members.filter(member => text_search.contains(member, @typed.owner.trim()))

  symbol = @typed.units.symbol

  <div class="fields">
    <label>
      "Name"
      <input
        id="piece-name"
        autofocus
        autocomplete="off"
        maxlength="60"
        placeholder={@typed.form.label}
        value={edit @typed.name}
      />
    </label>
    <label>
      "Owner"
      <combobox.Combobox
        aria-label="Owner"
        maxlength="60"
        text={@typed.owner}
        options={@owners}
        on.input={@typed.owner = value}
        on.pick={@typed.owner = value}
      >
        view row(member) { {member} }
      </combobox.Combobox>
    </label>
  </div>
  <div class="fields">
    <label>"Width ({symbol})" <input inputmode="decimal" value={edit @typed.width}/></label>
    if @typed.form.outline != :round {
      <label>"Depth ({symbol})" <input inputmode="decimal" value={edit @typed.depth}/></label>
    }
    <label>"Height ({symbol})" <input inputmode="decimal" value={edit @typed.height}/></label>
  </div>
  <small class="muted">"Measure at the widest, with any handle or spout."</small>
  if @typed.is_out {
    <label>"Glaze cone" <select value={edit @typed.cone}><ConeOptions/></select></label>
  } else {
    <Needs typed={edit @typed} is_new={is_new}/>
  }
}

view Needs(edit typed: Entry, is_new: Bool) {
  <div class="fields">
    <label>
      "Next firing"
      <select value={@typed.kind} on.change={@typed.set_kind(value, store.current.cone_of(value))}>
        <KindOptions/>
      </select>
    </label>
    <label class="wider">"Fires to" <select value={edit @typed.cone}><ConeOptions/></select></label>
    if @typed.kind == :bisque {
      <label class="wider">
        "Glaze cone"
        <select value={edit @typed.glaze_cone}>
          <option value="">"No glaze firing"</option>
          <ConeOptions/>
        </select>
      </label>
    }
  </div>
  <div class="fields">
    <label class="wider">"Waiting since" <input type="date" value={edit @typed.arrived}/></label>
    if is_new {
      <label>"How many" <input inputmode="numeric" value={edit @typed.count}/></label>
    }
  </div>
}
