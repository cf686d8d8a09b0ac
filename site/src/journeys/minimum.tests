// The minimum share, from its field on Costs to the guide, the records and backups.
import json
import test_tabs { BrowserTab, css, open_tab, role, wait }
import ../helpers {
  download_backup, mark_fired, open_studio, owed, pack, prices_and_shares, restore, set_cost,
  set_kind, set_minimum, spreadsheet_rows, stored_studio, studio_with,
}
import ../rules/examples { day, mug, pot, round_piece }
import ../rules/footprint { Length }
import ../rules/piece { Piece }

with test_tabs

fn owed_in_guide(tab: BrowserTab) -> List<Text> {
  tab.click(role(:tab, "Guide"))
  owed(tab)
}

test "a minimum of 3 raises just Wendell, moves nothing, and is one step of Undo" {
  set_time_limit(120s)
  by_space: List<Text> = [
    "Marisol $7.41", "Odette $17.57", "Priya $5.33", "Theo $3.09", "Wendell $2.34", "Yuki $12.76",
  ]
  raised: List<Text> = [
    "Marisol $7.31",
    "Odette $17.31",
    "Priya $5.25",
    "Theo $3.05",
    "Wendell minimum $3.00",
    "Yuki $12.58",
  ]
  tab = open_tab("/")
  tab.click(role(:tab, "Costs"))
  expect tab.value("Minimum share") == "0.00" and owed(tab) == by_space
  expect not tab.has_text(css("hgroup"), "minimum")
  spaces = tab.texts(css("tbody td:not(:has(strong))"))
  bar = tab.bounding_boxes(css(".share-bar span")).map(box => box.width)

  set_minimum(tab, "3")
  expect owed(tab) == raised and tab.has_text(css("hgroup"), "the minimum of $3.00")
  expect tab.texts(css("tbody td:not(:has(strong))")) == spaces
  expect tab.bounding_boxes(css(".share-bar span")).map(box => box.width) == bar
  expect owed_in_guide(tab) == raised
  tab.set_printing(true)
  expect owed(tab) == raised
  tab.set_printing(false)

  load = stored_studio(tab).load
  tab.click(role(:tab, "Costs"))
  tab.click("Undo")
  expect tab.value("Minimum share") == "0.00" and owed(tab) == by_space
  expect tab.is_disabled("Undo") and stored_studio(tab).load == load
}

test "a minimum of 5 takes Priya under it too, and the record outlasts the minimum" {
  set_time_limit(120s)
  tab = open_tab("/")
  set_minimum(tab, "5")
  expect owed(tab) == [
    "Marisol $6.58", "Odette $15.59", "Priya minimum $5.00", "Theo minimum $5.00",
    "Wendell minimum $5.00", "Yuki $11.33",
  ]

  mark_fired(tab)
  set_minimum(tab, "1")
  tab.click(css("summary"))
  expect owed(tab) == [
    "Marisol $6.58", "Odette $15.59", "Priya $5.00", "Theo $5.00", "Wendell $5.00", "Yuki $11.33",
  ]
  expect spreadsheet_rows(tab) == [
    "Date,Firing,Member,Pieces,Share,Currency,Kind",
    "2027-03-01,Cone 6,Odette,2,15.59,USD,Glaze",
    "2027-03-01,Cone 6,Marisol,3,6.58,USD,Glaze",
    "2027-03-01,Cone 6,Yuki,3,11.33,USD,Glaze",
    "2027-03-01,Cone 6,Priya,3,5.00,USD,Glaze",
    "2027-03-01,Cone 6,Theo,3,5.00,USD,Glaze",
    "2027-03-01,Cone 6,Wendell,2,5.00,USD,Glaze",
  ]
}

// A piece on a base of 10 × 10 cm.
fn block(id: Int, owner: Str, height: Length) -> Piece {
  Piece { ..mug(id), owner, form: :sculpture, height }
}

test "two tiles pay one minimum, and a part that's just the minimum isn't marked" {
  pots = [
    pot(block(1, "Ann", 10), 0, -60, 0),
    pot(block(2, "Ann", 10), 0, 60, 0),
    pot(block(3, "Bo", 80), 1, -100, 0),
    pot(block(4, "Cy", 300), 1, 100, 0),
  ]
  tab = open_studio(studio_with(pots, []))
  set_minimum(tab, "3")
  expect owed(tab) == ["Ann minimum $3.00", "Bo $7.79", "Cy $29.21"]
  set_minimum(tab, "2")
  expect owed(tab) == ["Ann $2.00", "Bo $8.00", "Cy $30.00"]
}

test "the spare cent goes to the longer wait, and a member with nothing in the kiln pays nothing" {
  pots = [
    pot(block(1, "Ann", 10), 0, 0, 0),
    pot(Piece { ..block(2, "Bo", 100), arrived: day(9) }, 1, -100, 0),
    pot(block(3, "Cy", 100), 1, 100, 0),
  ]
  others = [block(4, "Dee", 10), Piece { ..block(5, "Eli", 10), stage: :out }]
  tab = open_studio(studio_with(pots, others))
  set_cost(tab, "10.01")
  set_minimum(tab, "1")
  expect owed(tab) == ["Ann minimum $1.00", "Bo $4.50", "Cy $4.51"]
}

test "a cost that can't cover everyone's minimum is split evenly, and the page says why" {
  set_time_limit(120s)
  why = "The cost is too low for everyone to pay the minimum of $10.00, so it's split evenly."
  even: List<Text> = [
    "Marisol $8.08", "Odette $8.09", "Priya $8.08", "Theo $8.08", "Wendell $8.08", "Yuki $8.09",
  ]
  tab = open_tab("/")
  set_minimum(tab, "10")
  expect owed(tab) == even and tab.has_text(css("hgroup"), why)
  expect owed_in_guide(tab) == even and tab.has_text(css(".bill"), why)
  mark_fired(tab)
  tab.reload()
  tab.click(role(:tab, "Costs"))
  tab.click(css("summary"))
  expect owed(tab) == even and tab.is_visible("Total $48.50")
}

test "one minimum serves both kinds, and a reload or a backup keeps it" {
  set_time_limit(120s)
  tab = open_tab("/")
  set_minimum(tab, "4")
  set_kind(tab, "Bisque")
  expect prices_and_shares(tab) == ["48.50", "4.00"]
  set_cost(tab, "30")
  set_minimum(tab, "12")
  pack(tab)
  expected: List<Text> = ["30.00", "12.00", "Odette minimum $12.00", "Wendell $18.00"]
  expect prices_and_shares(tab) == expected
  tab.reload()
  expect prices_and_shares(tab) == expected

  other = open_tab("/", browser: "phone")
  restore(other, download_backup(tab))
  expect prices_and_shares(other) == expected
}

test "a minimum that's refused says what's allowed, and the field goes back to the saved one" {
  set_time_limit(120s)
  typed = each("-1", "1.234", "$2", "100001", "")
  tab = open_studio(studio_with([], []))
  set_minimum(tab, "2.5")
  before = tab.stored(:local, "studio")
  set_minimum(tab, typed)
  expect tab.is_visible("A minimum share is a number from 0 to 100,000, with at most two decimals.")
  expect not tab.screen().contains("isn't valid")
  expect tab.stored(:local, "studio") == before and tab.value("Minimum share") == "2.50"
}

test "a firing is refused if another tab changes the minimum while the question is open" {
  set_time_limit(120s)
  var start = studio_with([pot(mug(1), 0, 0, 0)], [])
  tab = open_studio(start)
  tab.click(role(:tab, "Costs"))
  tab.click("Mark as fired")
  if each(true, false) {
    set_minimum(open_tab("/"), "3")
  } else {
    start.set_minimum(300)
    tab.store(:local, "studio", json.encode(start), is_heard: false)
  }

  tab.click("It's fired")
  expect tab.is_visible("The load was changed in another tab, so look it over again.")
  expect stored_studio(tab).firings.is_empty() and stored_studio(tab).minimum == 300
}

// The table doesn't scroll, and each name, mark and amount is whole and on the screen.
fn expect_readable(tab: BrowserTab, width: Int, members: Int) {
  expect not tab.overflows_horizontally(css("html"))
  room = tab.bounding_box(css(".shares"))
  expect tab.bounding_box(css(".shares table")).width <= room.width
  for part in [".member", "strong"] { expect tab.count(css("tbody {part}")) == members }

  for part in [".member", "strong", ".badge"] {
    if tab.count(css("tbody {part}")) == 0 { continue }
    cells = tab.bounding_boxes(css("tbody td:has({part})"))
    for i, box in tab.bounding_boxes(css("tbody {part}")) {
      expect box.width > 0.0 and 0.0 <= cells[i].x and cells[i].x <= box.x
      expect box.x + box.width <= min(cells[i].x + cells[i].width, F64(width))
    }
  }
}

fn expect_every_bill_readable(tab: BrowserTab, width: Int, members: Int) {
  tab.resize(width, 800)
  for screen in ["Costs", "Guide"] {
    tab.click(role(:tab, screen))
    expect tab.is_visible(css("tbody .badge"))
    expect_readable(tab, width, members)
  }

  mark_fired(tab)
  tab.click(css("summary"))
  expect_readable(tab, width, members)
}

test "the example's members and shares can be read without scrolling sideways" {
  set_time_limit(120s)
  tab = open_tab("/")
  set_minimum(tab, "5")
  expect_every_bill_readable(tab, each(360, 600), 6)
}

test "so can the longest name, beside the largest amounts" {
  set_time_limit(120s)
  pots = [pot(block(1, "W".repeat(60), 10), 0, 0, 0), pot(block(2, "Bo", 300), 1, 100, 0)]
  var start = studio_with(pots, [])
  start.units = :inches
  start.set_currency(:cad)
  start.set_cost(:glaze, 10_000_000)
  start.set_minimum(4_000_000)
  expect_every_bill_readable(open_studio(start), each(320, 360, 600), 2)
}

test "two hundred members share the largest cost with a minimum, on a phone and on paper" {
  set_time_limit(300s)
  pots = List.filled_by(200, i => {
    bead = Piece { ..round_piece(i - 200, 10, 1 + i), owner: "Member {i.zero_pad(3)}" }
    pot(bead, 0, i % 15 * 21 - 147, i / 15 * 21 - 147)
  })

  tab = open_studio(studio_with(pots, []))
  tab.resize(360, 740)
  set_cost(tab, "100000")
  set_minimum(tab, "400")
  tab.scroll_by(css("html"), 0.0, 20_000.0)
  wait(1s)
  expect tab.is_visible("Member 199")
  expect tab.bounding_box(css(".shares table")).width <= tab.bounding_box(css(".shares")).width

  tab.click(role(:tab, "Guide"))
  tab.set_printing(true)
  amounts = tab.texts(css("td strong"))
    .map(text => text.replace("$", "").replace(",", "").replace(".", "").to_int() else 0)
  expect amounts.size == 200 and amounts.sum() == 10_000_000 and amounts == amounts.sorted()
  expect amounts[0] == 40_000 and tab.count(css("td .badge")) == 100
}
