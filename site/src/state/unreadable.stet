// A save that can't be read, which stays on offer until it's discarded. It's in the studio's place
// until the next save, when the slot copies it to "studio.unread", or else to "studio.unread.2" and
// so on.
import browser
import storage
import widgets/dialog
import widgets/toasts
import ../rules/studio
import ./store

pub var is_on_offer = false

live other_tabs = storage.watch(store.key, on.outside_change: look())

task look_at_start { look() }

// A change can be the first that this tab hears of the damage.
task look_for_copies {
  restart on store.current

  if not copies().is_empty() { @is_on_offer = true }
}

fn look() {
  // The slot never copies a text twice, so one that has come back has to be left as the last copy.
  keys = copies()
  if in_place() is some(text)
      and keys.find_where(key => Storage.get(:local, key) == text) is some(at) {
    remove(keys[at + 1..])
  }

  @is_on_offer = latest() is not none
}

fn in_place() -> Text? {
  text = try Storage.get(:local, store.key)
  if studio.read(text) is none { text } else { none }
}

// The keys of the copies, oldest first.
fn copies() -> List<Text> {
  keys = Storage.keys(:local).filter(key => key.starts_with("{store.key}.unread"))
  keys.sorted_by(key => (key.size, key[..]))
}

fn latest() -> Text? { in_place() else Storage.get(:local, try copies().last()) }

fn remove(keys: [Text]) {
  for key in keys { _ = Storage.set(:local, key, none) }
}

pub fn download() {
  text = latest() else return look()
  Files.download(File([text], "kiln-unreadable-{store.today}.json"))
}

pub action discard() {
  skip if running

  agreed = latest()
  if not await dialog.confirm(
    "Discard the save that couldn't be read?",
    detail: "This deletes it for good, with any earlier ones. The studio stays as it is now.",
    accept: "Discard",
    is_destructive: true,
  ) {
    return
  }

  if latest() is some(text) and text != agreed {
    return toasts.show("Another save couldn't be read, so look it over again.", kind: :warning)
  }

  if in_place() is not none { store.save_afresh() }
  remove(copies())
  look()
}
