// The studio, as it's saved in this browser. Every change goes through `change`, and can be undone.
import locale
import storage
import time { Date }
import extra/undo
import widgets/toasts { Kind }
import ../rules/sample
import ../rules/studio { Outdated, Studio }

pub const key = "studio"

var first_visit = sample.studio(local_day())
var history = undo.History<Studio>.new(max_steps: 100)

// Undoing past another tab's change would erase it, so that clears the history.
live saved = storage.slot(
  key,
  @first_visit,
  from_text: studio.read,
  shows_notice: false,
  on.outside_change: @history.clear(),
)

pub var today = local_day()

pub live current = @saved.value
pub live load = @current.load
pub live units = @current.units
pub live cart = @current.cart()
pub live members = @current.members()
pub live is_unreadable = @saved.is_unreadable
pub live has_unsaved_changes = @saved.has_failed

// Whether a reload would bring back the studio that's showing.
pub live is_stored = not @has_unsaved_changes and not @is_unreadable

pub live can_undo = @history.can_undo()
pub live can_redo = @history.can_redo()

fn local_day() -> Date { locale.local_date(Clock.now()) else time.date(Clock.now()) }

// The page may be left open beside the kiln for days. A timer can stand still while the device
// sleeps, so this one is short enough to catch up before anyone acts on the old date.
task follow_calendar {
  loop {
    await sleep(3s)
    day = local_day()
    if day != @today { @today = day }
  }
}

pub fn change<E>(make_change: pure fn(edit Studio) fails E) fails E {
  before = @saved.change(changing => {
    unchanged = copy changing
    make_change(edit changing)
    unchanged
  })

  if before != @saved.value { @history.record(before) }
}

// Says that the latest change is done, but only if it was stored.
pub fn report(done: Str, kind: Kind = :info) {
  if not @is_stored {
    return toasts.show("That change wasn't stored.", kind: :warning)
  }

  toasts.show(done, kind: kind)
}

// Deletes the saved text before it saves, since there may be no room for the slot to keep a copy.
pub fn save_afresh() {
  kept = copy @saved.value
  _ = Storage.set(:local, key, none)
  @saved.set(kept)
}

pub fn step_back() {
  var restored = copy @saved.value
  if @history.undo(edit restored) { put_back(restored) }
}

pub fn step_forward() {
  var restored = copy @saved.value
  if @history.redo(edit restored) { put_back(restored) }
}

// The history is only cleared once this tab hears of another's change, which may not be yet.
fn put_back(restored: Studio) {
  seen = copy @saved.value
  @saved.change(newest => {
    if newest != seen { fail Outdated {} }
    newest = copy restored
  }) catch _ {
    toasts.show("The studio was changed in another tab, so look it over again.", kind: :warning)
  }
}
