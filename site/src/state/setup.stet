// What the page does with the studio as a whole: its kiln, its units, and its backups.
import browser
import json
import widgets/dialog
import widgets/toasts
import ../rules/kiln { Kiln }
import ../rules/studio { Currency, Outdated }
import ../rules/units { Units }
import ./shelves
import ./store

pub fn set_units(chosen: Units) { store.change(it => it.units = chosen) }

pub fn set_currency(chosen: Currency) { store.change(it => it.set_currency(chosen)) }

// Returns false, and says why, if it would undo what another tab has saved.
pub fn set_kiln(kiln: Kiln) -> Bool {
  before = copy store.load
  store.change(it => {
    if it.load.plan.kiln != before.plan.kiln { fail Outdated {} }
    it.set_kiln(kiln)
  }) catch _ {
    toasts.show("The kiln was changed in another tab, so look it over again.", kind: :warning)
    return false
  }

  removed = before.plan.shelves.size - store.load.plan.shelves.size
  if removed > 0 {
    loss = "{removed.with_noun("shelf", "shelves")} had to come out of the kiln."
    toasts.show(if store.is_stored { "Saved. {loss}" } else { loss }, kind: :warning)
  } else {
    store.report("Saved.", kind: :success)
  }

  shelves.report_returned(before)
  true
}

pub fn keep_example() { store.change(it => it.is_example = false) }

pub action start_afresh() {
  skip if running

  detail = "This deletes every piece and past firing. The kiln, its shelves and its posts are kept."
  if not await dialog.confirm(
    "Start with an empty cart?",
    detail: detail,
    accept: "Delete them",
    is_destructive: true,
  ) {
    return
  }

  store.change(it => it.clear())
}

pub fn download_backup() {
  Files.download(File([json.encode(store.current)], "kiln-studio-{store.today}.json"))
}

pub action restore(file: File) {
  skip if running

  text = await Files.read_text(file) else ""
  restored = studio.read(text) else return toasts.show(
    "That isn't a backup from this page, or it's been damaged.",
    kind: :error,
  )

  detail =
    "It has {restored.pieces.size.with_noun("piece", "pieces")}, and will replace all that's here."
  if not await dialog.confirm("Restore this backup?", detail: detail, accept: "Restore") { return }

  store.change(it => it = copy restored)
}
