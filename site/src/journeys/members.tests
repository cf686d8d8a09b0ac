// Members and their spellings, through the page. rules/members.tests has the rest.
import test_tabs { BrowserTab, css, role }
import ../helpers {
  add_pieces, open_empty_cart, open_studio, owed, pack, set_minimum, spreadsheet_rows,
  stored_studio, studio_with,
}
import ../rules/examples { day, mug, pot }
import ../rules/piece { Piece }
import ../rules/plan { Plan }

with test_tabs

test "a pasted or wide space in a name doesn't make a second member, but no space does" {
  set_time_limit(120s)
  second = each("Ann\u{a0}Lee", "Ann\u{3000}Lee", "AnnLee")
  tab = open_empty_cart()
  add_pieces(tab, "Mug", "Ann Lee", 8, 8, 1)
  add_pieces(tab, "Cup", second, 8, 8, 1)
  add_pieces(tab, "Jar", "Bo", 30, 30, 1)
  pack(tab)
  set_minimum(tab, "3")
  if second == "AnnLee" {
    expect owed(tab) == ["Ann Lee minimum $3.00", "AnnLee minimum $3.00", "Bo $42.50"]
  } else {
    expect owed(tab) == ["Ann Lee minimum $3.00", "Bo $45.50"]
    expect tab.texts(css("tbody td:nth-child(2)")) == ["2", "1"]
  }
}

// "ann lee" has a mug in the kiln and two on the cart, where Bo has one too.
fn open_four_mugs() -> BrowserTab {
  mugs = List.filled_by(4, i => Piece { ..mug(i + 1), owner: if i < 3 { "ann lee" } else { "Bo" } })
  open_studio(studio_with([pot(mugs[0], 1, 100, 0)], mugs[1..]))
}

fn give(tab: BrowserTab, name: Str, owner: Str) {
  tab.click("Edit {name}")
  tab.type("Owner", owner)
  tab.press("tab")
  tab.click("Save")
}

fn owners(tab: BrowserTab) -> List<Text> { stored_studio(tab).pieces.map(piece => piece.owner) }

test "a correction to the case of a name respells all of that member's pieces, in one step" {
  set_time_limit(120s)
  tab = open_four_mugs()
  before = stored_studio(tab).load.plan
  give(tab, "Piece 2", "Ann Lee")
  expect owners(tab) == ["Ann Lee", "Ann Lee", "Ann Lee", "Bo"]
  expect tab.texts(css(".facts"))
    == ["Ann Lee · 10 × 9 cm", "Ann Lee · 10 × 9 cm", "Bo · 10 × 9 cm"]
  expect stored_studio(tab).load.plan
    == Plan { ..before, pots: [pot(Piece { ..mug(1), owner: "Ann Lee" }, 1, 100, 0)] }
  tab.click(role(:tab, "Costs"))
  expect tab.texts(css("tbody .member")) == ["Ann Lee"]

  tab.click(role(:tab, "Load"))
  tab.click("Undo")
  expect owners(tab) == ["ann lee", "ann lee", "ann lee", "Bo"]
  tab.click("Redo")
  give(tab, "Piece 4", "ANN LEE")
  expect owners(tab) == ["Ann Lee", "Ann Lee", "Ann Lee", "Ann Lee"]
}

test "a correction that's been set aside survives a respelling, and doesn't undo it" {
  set_time_limit(120s)
  tab = open_four_mugs()
  tab.click("Edit Piece 3")
  tab.type("Height (cm)", "30")
  tab.press("escape")
  give(tab, "Piece 2", "Ann Lee")
  tab.click("Edit Piece 3")
  expect tab.value("Height (cm)") == "30" and tab.value("Owner") == "Ann Lee"
  tab.click("Cancel")
  tab.click("Undo")
  tab.click("Edit Piece 3")
  expect tab.value("Height (cm)") == "9"
}

test "Enter saves a respelling, and doesn't pick the old spelling from the list" {
  tab = open_four_mugs()
  tab.click("Edit Piece 2")
  tab.type("Owner", "Ann Lee")
  tab.press("enter")
  expect owners(tab) == ["Ann Lee", "Ann Lee", "Ann Lee", "Bo"]
}

test "a member whose name is corrected keeps one color, and one name in the spreadsheet" {
  var studio = studio_with([pot(mug(1), 0, 0, 0)], [Piece { ..mug(2), owner: "Bo" }, mug(3)])
  studio.fire(day(9))
  studio.correct(Piece { ..mug(3), owner: "ANN" })
  tab = open_studio(studio)
  tab.click(role(:tab, "Costs"))
  tab.click(css("summary"))
  expect tab.count(css("details .swatch.glaze-1")) == 1
  expect spreadsheet_rows(tab)[1..] == ["2027-02-09,Cone 6,ANN,1,40.00,USD,Glaze"]
}
