// What the page tests share.
import json
import test_tabs { BrowserTab, css, open_blank_tab, open_tab, role, wait }
import ./rules/examples { tower }
import ./rules/piece { Piece }
import ./rules/plan { Plan, Pot }
import ./rules/posts
import ./rules/studio { Studio }

// The tower of examples.tests: two round shelves and two left halves, with a radius of 250. Its
// posts are picked afresh for these pots. A firing costs $40.
pub fn studio_with(pots: List<Pot>, cart: List<Piece>) -> Studio {
  load = posts.restack(Plan { ..tower(), pots })
  Studio(pots.map(pot => pot.piece) + cart, load, cost: 4000, next_id: 100)
}

// Opens the page on a save with just this text, which needn't be one that can be read.
pub fn open_saved(text: Str) -> BrowserTab {
  tab = open_blank_tab()
  tab.store(:local, "studio", text)
  tab.visit("/")
  tab
}

pub fn open_studio(saved: Studio) -> BrowserTab { open_saved(json.encode(saved)) }

// The example's kiln and cost, with nothing on the cart.
pub fn open_empty_cart() -> BrowserTab {
  tab = open_tab("/")
  tab.click("Start with an empty cart")
  tab.click("Delete them")
  tab
}

pub fn stored_studio(tab: BrowserTab) -> Studio {
  studio.read(tab.stored(:local, "studio") else "") else panic("a save can be read")
}

// The names of the pieces that the cart lists.
pub fn on_cart(tab: BrowserTab) -> List<Text> { tab.texts(css(".waiting strong")) }

pub fn named(name: Str, take piece: Piece) -> Piece { Piece { ..piece, name } }

// These attributes of the one element that the selector matches.
pub fn attributes(tab: BrowserTab, selector: Str, names: [Str]) -> List<Text> {
  names.map(name => tab.attribute(css(selector), name) else "none")
}

// Where the middle of a piece is drawn on the chosen shelf.
pub fn center_of(tab: BrowserTab, name: Str) -> List<Text> {
  attributes(tab, ".pot[aria-label='{name}'] .label", ["x", "y"])
}

pub fn set_cost(tab: BrowserTab, typed: Str) {
  tab.click(role(:tab, "Costs"))
  tab.type("Cost of the firing", typed)
  tab.press("enter")
}

pub fn set_minimum(tab: BrowserTab, typed: Str) {
  tab.click(role(:tab, "Costs"))
  tab.type("Minimum share", typed)
  tab.press("enter")
}

pub fn set_currency(tab: BrowserTab, code: Str) {
  tab.click(role(:tab, "Studio"))
  tab.type("Currency", code)
  tab.click(role(:tab, "Costs"))
}

// Each member in the one bill that's showing, with their share and any mark.
pub fn owed(tab: BrowserTab) -> List<Text> {
  members = tab.texts(css("tbody .member"))
  amounts = tab.texts(css("tbody td:has(strong)"))
  List.filled_by(members.size, i => "{members[i]} {amounts[i]}")
}

// The cost, the minimum, and then what each member owes.
pub fn prices_and_shares(tab: BrowserTab) -> List<Text> {
  tab.click(role(:tab, "Costs"))
  [tab.value("Cost of the firing"), tab.value("Minimum share")] + owed(tab)
}

pub fn pack(tab: BrowserTab) {
  tab.click(role(:tab, "Load"))
  tab.click("Pack it for me")
  wait(1s)
}

pub fn set_kind(tab: BrowserTab, label: Str) {
  tab.click(role(:tab, "Load"))
  tab.type("Kind of firing", label)
}

// The cone and the cost that the page shows for the firing.
pub fn cone_and_cost(tab: BrowserTab) -> Text {
  tab.click(role(:tab, "Load"))
  cone = tab.value("Firing to")
  tab.click(role(:tab, "Costs"))
  "{cone} {tab.value("Cost of the firing")}"
}

pub fn mark_fired(tab: BrowserTab) {
  tab.click(role(:tab, "Costs"))
  tab.click("Mark as fired")
  tab.click("It's fired")
}

// Opens the past firing, and gives each member and then their pieces.
pub fn past_firing(tab: BrowserTab, heading: Str) -> List<Text> {
  tab.click(role(:tab, "Costs"))
  tab.click(css("summary", text: heading))
  tab.texts(css("details[open] .fired > *"))
}

pub fn add_mugs(tab: BrowserTab, name: Str, count: Int) {
  add_pieces(tab, name, "Bo", 10, 9, count)
}

// Fills in the form for this many round pieces, in centimeters, and presses Save.
pub fn add_pieces(tab: BrowserTab, name: Str, owner: Str, width: Int, height: Int, count: Int) {
  tab.click(role(:tab, "Load"))
  tab.click("Add piece")
  tab.type("Name", name)
  tab.type("Owner", owner)
  tab.press("tab")
  tab.type("Width (cm)", "{width}")
  tab.type("Height (cm)", "{height}")
  tab.type("How many", "{count}")
  tab.click("Save")
}

pub fn last_download(tab: BrowserTab) -> Text { tab.downloads().last()?.text() else "" }

pub fn spreadsheet_rows(tab: BrowserTab) -> List<Text> {
  tab.click("Download as a spreadsheet")
  last_download(tab).replace("\u{feff}", "").replace("\"", "").lines().map(row => "{row}")
}

pub fn download_backup(tab: BrowserTab) -> Text {
  tab.click(role(:tab, "Studio"))
  tab.click("Download a backup")
  last_download(tab)
}

pub fn restore(tab: BrowserTab, backup: Str) {
  tab.click(role(:tab, "Studio"))
  tab.add_file("backup.json", "application/json", backup.bytes)
  tab.type(css("input[type=file]"), "backup.json")
  tab.click("Restore")
}

// The two ways in which a studio's text reaches a page that's open.
pub type Source = save | backup

pub fn open_from(tab: BrowserTab, source: Source, text: Str) {
  if source == :backup { return restore(tab, text) }
  tab.store(:local, "studio", text)
  tab.reload()
}
