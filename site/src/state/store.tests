import json
import test_tabs { BrowserTab, css, open_blank_tab, open_tab, role, wait }
import ../helpers {
  add_mugs, last_download, mark_fired, named, open_from, open_studio, set_cost, stored_studio,
  studio_with,
}
import ../rules/examples { day, mug, pot, small_kiln }
import ../rules/kiln { Kiln }
import ../rules/loading
import ../rules/piece { Piece }
import ../rules/plan { Pot }
import ../rules/shelving

with test_tabs

// The kinds of change, apart from the two that ask before they replace everything.
type Change =
  | undo
  | redo
  | load
  | move
  | pack
  | remove_shelf
  | reorder_shelves
  | add_piece
  | correct_piece
  | delete_piece
  | set_kiln
  | set_cost
  | set_kind
  | set_cone
  | fire

// Makes the change, and runs `interrupt` just before the step that saves it.
fn Change.make(self, tab: BrowserTab, interrupt: fn()) {
  match self {
    :undo => tab.click("Load Jar")
    :redo => for label in ["Load Jar", "Undo"] { tab.click(label) }
    :load | :move | :pack | :remove_shelf | :add_piece | :set_kind | :set_cone => {}
    :reorder_shelves => {
      tab.press_in(css(".shelf-picker li:nth-child(1) button:not([aria-label^=Shelf])"), "space")
      tab.press("right")
    }
    :correct_piece => {
      tab.click("Edit Bowl")
      tab.type("Name", "Blue bowl")
    }
    :delete_piece => tab.click("Edit Jar")
    :set_kiln => {
      tab.click(role(:tab, "Studio"))
      tab.type("Round shelves", "5")
    }
    :set_cost => {
      tab.click(role(:tab, "Costs"))
      tab.type("Cost of the firing", "55")
    }
    :fire => {
      tab.click(role(:tab, "Costs"))
      tab.click("Mark as fired")
    }
  }

  interrupt()
  match self {
    :undo => tab.press("ctrl+z")
    :redo => tab.press("ctrl+shift+z")
    :load => tab.click("Load Jar")
    :move => tab.press_in(role(:button, "Cup"), "right")
    :pack => tab.click("Pack it for me")
    :remove_shelf => tab.click("Remove shelf")
    :reorder_shelves => tab.press("space")
    :add_piece => add_mugs(tab, "Jug", 1)
    :correct_piece => tab.click("Save")
    :delete_piece => tab.click("Delete")
    :set_kiln => tab.click("Save the kiln")
    :set_cost => tab.press("enter")
    :set_kind => tab.type("Kind of firing", "Bisque")
    :set_cone => tab.type("Firing to", "Cone 10 · 1285 °C")
    :fire => tab.click("It's fired")
  }

  wait(1s)
}

fn cup() -> Pot { pot(named("Cup", mug(1)), 1, 100, 0) }

fn four_pieces() -> Studio {
  studio_with([cup(), pot(mug(4), 0, 0, 0)], [named("Jar", mug(2)), named("Bowl", mug(3))])
}

test "no change erases what another tab has saved, whether or not this one has heard of it" {
  set_time_limit(300s)
  (change, is_heard) = (each(Change.all), each(true, false))
  var theirs = four_pieces()
  theirs.take_out(1)
  theirs.fire(day(9))
  theirs.add(named("Vase", mug(0)), 1)
  theirs.correct(Piece { ..named("Bowl", mug(3)), cone: :cone_04 })
  theirs.set_kiln(Kiln { ..small_kiln(), height: 590 })
  theirs.set_load(loading.place(shelving.add_shelf(theirs.load, :left), cup()))

  tab = open_studio(four_pieces())
  change.make(tab, () => tab.store(:local, "studio", json.encode(theirs), is_heard: is_heard))
  kept = stored_studio(tab)
  expect kept.firings.size == 1 and kept.pieces.any(piece => piece.name == "Vase")
  expect kept.piece(3)?.cone == :cone_04
  expect kept.load.plan.kiln.height == 590

  // Packing is meant to choose the shelves afresh.
  expect change == :pack or kept.load.plan.halves_used() == 3
}

fn warns_of_loss(tab: BrowserTab) -> Bool {
  tab.texts(role(:alert)).any(text => text.contains("will be lost when the page closes"))
}

test "with storage full, nothing is said to be saved, and every screen warns until it is" {
  set_time_limit(120s)
  tab = open_tab("/")
  tab.set_storage_full(true)
  mark_fired(tab)
  expect not tab.screen().contains("The firing is recorded")
  tab.click(role(:tab, "Studio"))
  tab.click("Save the kiln")
  expect not tab.screen().contains("Saved.")
  add_mugs(tab, "Jug", 1)
  expect not tab.screen().contains("Added") and tab.is_visible("Load Jug")

  for screen in ["Load", "Guide", "Costs", "Studio"] {
    tab.click(role(:tab, screen))
    expect warns_of_loss(tab)
    tab.click("Back them up")
    backup = studio.read(last_download(tab)) else panic("a backup can be read")
    expect backup.firings.map(firing => firing.cost) == [4850]
    expect backup.pieces.last()?.name == "Jug"
  }

  tab.set_storage_full(false)
  set_cost(tab, "50")
  expect not warns_of_loss(tab)
  tab.reload()
  expect tab.is_visible("Load Jug")
  tab.click(role(:tab, "Costs"))
  expect tab.texts(css("summary")) == ["Mar 1, 2027 · cone 6 glaze firing · $48.50"]
  expect tab.value("Cost of the firing") == "50.00"
}

test "any change that isn't stored brings only warnings, and is in the backup and the next save" {
  set_time_limit(300s)
  change = each(Change.all)
  tab = open_studio(four_pieces())
  var before = ""
  change.make(tab, () => {
    before = tab.stored(:local, "studio") else ""
    tab.set_storage_full(true)
  })

  expect tab.count(css("[data-kind]")) == tab.count(css("[data-kind=warning]"))
  expect warns_of_loss(tab) and tab.stored(:local, "studio") == before
  tab.click("Back them up")
  var changed = studio.read(last_download(tab)) else panic("a backup can be read")
  expect studio.read(before) != changed

  tab.set_storage_full(false)
  set_cost(tab, "12")
  changed.set_cost(changed.load.plan.kind, 1200)
  expect not warns_of_loss(tab) and stored_studio(tab) == changed
}

test "a shelf that has to come out is still mentioned while storage is full" {
  tab = open_studio(four_pieces())
  tab.set_storage_full(true)
  tab.click(role(:tab, "Studio"))
  tab.type("Half shelves", "1")
  tab.click("Save the kiln")
  expect tab.is_visible("1 shelf had to come out of the kiln.")
}

test "changes that weren't stored don't erase another tab's later work, and the warning stays" {
  set_time_limit(120s)
  tab = open_studio(four_pieces())
  tab.set_storage_full(true)
  tab.click("Load Jar")
  tab.set_storage_full(false)
  mark_fired(open_tab("/"))
  theirs = tab.stored(:local, "studio")
  add_mugs(tab, "Jug", 1)
  expect tab.stored(:local, "studio") == theirs
  expect warns_of_loss(tab) and not tab.screen().contains("Added")
}

test "the example isn't said to be saved while a save that can't be read is in its place" {
  tab = open_tab("/")
  open_from(tab, :save, "\{")
  tab.click(role(:tab, "Studio"))
  tab.click("Save the kiln")
  expect tab.is_visible("Saved.") == (tab.stored(:local, "studio") != "\{")
}

// The page's clock starts at 09:00 UTC on March 1, which is 14:45 in Kathmandu.
fn open_until_past_midnight() -> BrowserTab {
  tab = open_blank_tab()
  tab.set_time_zone("Asia/Kathmandu")
  tab.store(:local, "studio", json.encode(studio_with([pot(mug(1), 0, 0, 0)], [mug(2)])))
  tab.visit("/")
  wait(9h + 15m + 5s)
  tab
}

test "a firing is recorded on the day that it's marked, though the page has been open overnight" {
  set_time_limit(120s)
  tab = open_until_past_midnight()
  mark_fired(tab)
  expect tab.texts(css("summary")) == ["Mar 2, 2027 · cone 6 glaze firing · $40.00"]
}

test "within seconds of a new day, every date that the page shows or saves has moved on" {
  set_time_limit(120s)
  tab = open_until_past_midnight()
  expect tab.texts(css(".wait")) == ["29 days"]
  tab.click("Add piece")
  expect tab.value("Waiting since") == "2027-03-02"
  tab.click("Cancel")
  tab.click("Edit Piece 2")
  tab.type("Waiting since", "2027-03-02")
  tab.click("Save")
  expect tab.texts(css(".wait")) == ["today"]
  tab.click(role(:tab, "Guide"))
  expect tab.has_text(css("hgroup"), "Mar 2, 2027")
  tab.click(role(:tab, "Studio"))
  tab.click("Download a backup")
  expect tab.downloads()[0].name == "kiln-studio-2027-03-02.json"
}
