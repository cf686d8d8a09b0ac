import csv
import json
import test_tabs { BrowserTab, css, open_blank_tab, open_tab, role }
import ../helpers {
  add_pieces, last_download, mark_fired, on_cart, open_empty_cart, open_studio, pack, set_cost,
  set_currency, spreadsheet_rows, stored_studio, studio_with,
}
import ../rules/examples { mug, pot, round_piece }
import ../rules/piece { Piece }

with test_tabs

// Ann has 1.8 liters in the kiln, Bo has 4 and Cy 0.9. Dee's mug is still on the cart.
fn open_costs() -> BrowserTab {
  pots = [
    pot(Piece { ..mug(1), owner: "Cy" }, 0, 0, 0),
    pot(mug(2), 0, 110, 0),
    pot(mug(3), 0, -110, 0),
    pot(Piece { ..round_piece(4, 200, 100), owner: "Bo" }, 1, 120, 0),
  ]
  tab = open_studio(studio_with(pots, [Piece { ..mug(5), owner: "Dee" }]))
  tab.click(role(:tab, "Costs"))
  tab
}

test "the shares follow the cost, and add up to it" {
  tab = open_costs()
  set_cost(tab, "45")
  expect tab.texts(css("tbody tr:has(.member)"))
    == ["Ann 2 1.80 L 26.9% $12.09", "Bo 1 4.00 L 59.7% $26.87", "Cy 1 0.90 L 13.4% $6.04"]
  expect tab.texts(css(".total")) == ["4 pieces, taking 6.70 L Total $45.00"]
  expect tab.texts(css(".share-bar span")) == ["Bo", "Ann", "Cy"]
  widths = tab.bounding_boxes(css(".share-bar span")).map(box => box.width)
  expect widths.map(width => (100.0 * width / widths.sum()).to_fixed(0)) == ["60", "27", "13"]
}

test "the bar shows a name whole, or leaves it out if its share is too narrow" {
  (width, expected): (Int, List<Text>) =
    each((1280, ["Odette", "Yuki", "Marisol", "Priya", "Theo"]), (360, ["Odette", "Yuki"]))

  tab = open_tab("/")
  tab.resize(width, 800)
  tab.click(role(:tab, "Costs"))
  shares = tab.bounding_boxes(css(".share-bar span"))
  names = tab.texts(css(".share-bar b"))
  var shown = List<Text>()
  for i, name in tab.bounding_boxes(css(".share-bar b")) {
    if name.y >= shares[i].y + shares[i].height { continue }
    expect shares[i].x <= name.x and name.x + name.width <= shares[i].x + shares[i].width
    shown.push(names[i])
  }

  expect shown == expected
}

test "the guide prints the same bill, and so does the record once the price has changed" {
  tab = open_costs()
  bill: List<Text> = [
    "Ann 2 1.80 L 26.9% $10.75",
    "Bo 1 4.00 L 59.7% $23.88",
    "Cy 1 0.90 L 13.4% $5.37",
  ]
  tab.click(role(:tab, "Guide"))
  tab.set_printing(true)
  expect tab.texts(css(".bill tbody tr:has(.member)")) == bill
  tab.set_printing(false)

  mark_fired(tab)
  set_cost(tab, "99")
  tab.reload()
  tab.click(role(:tab, "Costs"))
  tab.click(css("summary"))
  expect tab.texts(css("details tbody tr:has(.member)")) == bill
}

test "a cost that isn't one leaves the shares as they were" {
  tab = open_costs()
  for typed in ["-5", "lots", "", "100001"] {
    set_cost(tab, typed)
    expect tab.texts(css(".total strong")) == ["Total $40.00"]
  }
}

test "a cost that's refused says what's allowed, and changes neither kind's" {
  set_time_limit(120s)
  typed = each("-1", "12.345", "$40", "100001", "")
  tab = open_costs()
  before = tab.stored(:local, "studio")
  set_cost(tab, typed)
  expect tab.is_visible("A cost is a number from 0 to 100,000, with at most two decimals.")
  expect not tab.screen().contains("isn't valid")
  expect tab.stored(:local, "studio") == before and tab.value("Cost of the firing") == "40.00"
}

test "a cost is read as the person's language writes it, and the field follows Undo" {
  set_time_limit(120s)
  (language, typed, cents) = each(
    ("en", "0", 0),
    ("en", "100,000", 10_000_000),
    ("en", " 1,000.5 ", 100_050),
    ("de", "12,50", 1250),
  )

  tab = open_blank_tab()
  tab.set_language(language)
  tab.visit("/")
  tab.click(role(:tab, "Costs"))
  shown = tab.value("Cost of the firing")
  set_cost(tab, typed)
  expect stored_studio(tab).cost == cents
  tab.click("Undo")
  expect tab.value("Cost of the firing") == shown
}

test "a cost that's being typed doesn't go to the kind that another tab then chooses" {
  tab = open_costs()
  tab.type("Cost of the firing", "55")
  open_tab("/").type("Kind of firing", "Bisque")
  tab.press("tab")
  expect stored_studio(tab).cost_of(:bisque) == 4000 and tab.value("Cost of the firing") == "40.00"
}

test "the largest piece at the largest cost is still billed to the cent" {
  var studio = studio_with(
    [
      pot(Piece { ..round_piece(1, 235, 471), owner: "Bo" }, 1, 125, 0),
      pot(round_piece(2, 1, 1), 0, 0, 0),
    ],
    [],
  )
  studio.set_cost(:glaze, 10_000_000)
  tab = open_studio(studio)
  tab.click(role(:tab, "Costs"))
  expect tab.texts(css("td strong")) == ["$0.00", "$100,000.00"]
}

test "a firing is recorded once it's confirmed, and its shares can be downloaded" {
  tab = open_costs()
  tab.click("Mark as fired")
  tab.click("Cancel")
  expect not tab.is_visible("Past firings")
  mark_fired(tab)
  expect tab.is_visible("Past firings")
  expect tab.is_visible("The kiln is empty, so there's nothing to divide yet.")

  // A later change of price leaves the record alone.
  set_cost(tab, "99")
  expect tab.texts(css("summary")) == ["Mar 1, 2027 · cone 6 glaze firing · $40.00"]
  expect spreadsheet_rows(tab)[1..] == [
    "2027-03-01,Cone 6,Cy,1,5.37,USD,Glaze",
    "2027-03-01,Cone 6,Ann,2,10.75,USD,Glaze",
    "2027-03-01,Cone 6,Bo,1,23.88,USD,Glaze",
  ]

  tab.click(role(:tab, "Load"))
  expect on_cart(tab) == ["Piece 5"]
}

test "the spreadsheet keeps the zeros of a share's cents" {
  tab = open_costs()
  set_cost(tab, "67.07")
  mark_fired(tab)
  rows = spreadsheet_rows(tab)[1..]
  expect rows.map(row => "{row.split(',').list()[4]}") == ["9.01", "18.02", "40.04"]
}

test "a name with a comma and quotes stays one field, and one like a formula isn't run" {
  set_time_limit(120s)
  tab = open_empty_cart()
  for owner in [`Lee, "Ann"`, "=Bo"] { add_pieces(tab, "Mug", owner, 10, 9, 1) }
  pack(tab)
  mark_fired(tab)
  tab.click("Download as a spreadsheet")
  expect csv.rows(last_download(tab).replace("\u{feff}", ""), ',') == [
    ["Date", "Firing", "Member", "Pieces", "Share", "Currency", "Kind"],
    ["2027-03-01", "Cone 6", `Lee, "Ann"`, "1", "24.25", "USD", "Glaze"],
    ["2027-03-01", "Cone 6", "'=Bo", "1", "24.25", "USD", "Glaze"],
  ]
}

test "a load that another tab changes while the question is open isn't recorded" {
  tab = open_costs()
  tab.click("Mark as fired")
  open_tab("/").click("Load Piece 5")
  tab.click("It's fired")
  expect tab.is_visible("The load was changed in another tab, so look it over again.")
  expect not tab.is_visible("Past firings")
}

test "nor is one that another tab has changed so lately that this one hasn't heard" {
  tab = open_costs()
  tab.click("Mark as fired")
  newest = json.encode(studio_with([pot(mug(9), 0, 0, 0)], []))
  tab.store(:local, "studio", newest, is_heard: false)
  tab.click("It's fired")
  expect tab.stored(:local, "studio") == newest
  expect tab.is_visible("The load was changed in another tab, so look it over again.")
}

test "each firing keeps the currency that it was marked in" {
  set_time_limit(120s)
  tab = open_tab("/")
  mark_fired(tab)
  set_currency(tab, "GBP")
  expect tab.texts(css("summary")) == ["Mar 1, 2027 · cone 6 glaze firing · $48.50"]
  tab.click(css("summary"))
  expect tab.texts(css("details tbody tr"))
    .any(row => row.starts_with("Odette") and row.ends_with("$17.57"))

  set_cost(tab, "30")
  pack(tab)
  mark_fired(tab)
  both: List<Text> = [
    "Mar 1, 2027 · cone 6 glaze firing · £30.00",
    "Mar 1, 2027 · cone 6 glaze firing · $48.50",
  ]
  expect tab.texts(css("summary")) == both
  tab.reload()
  tab.click(role(:tab, "Costs"))
  expect tab.texts(css("summary")) == both

  // The example has six members.
  rows = spreadsheet_rows(tab)
  expect rows[0] == "Date,Firing,Member,Pieces,Share,Currency,Kind"
  expect rows.first_where(row => row.contains("Odette"))
    == "2027-03-01,Cone 6,Odette,2,17.57,USD,Glaze"
  expect rows[1..7].all(row => row.ends_with(",USD,Glaze"))
  expect rows.size > 7 and rows[7..].all(row => row.ends_with(",GBP,Glaze"))
}
