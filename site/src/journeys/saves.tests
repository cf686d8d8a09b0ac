// Saves and backups that an older release or a person wrote, through the page.
// rules/studio/saves.tests has the rest, and state/unreadable.tests those that can't be read.
import json
import test_tabs { css, open_tab, role }
import ../helpers {
  Source, add_mugs, cone_and_cost, download_backup, mark_fired, open_from, open_saved, open_studio,
  owed, pack, past_firing, prices_and_shares, set_currency, set_kind, set_minimum, spreadsheet_rows,
  stored_studio, studio_with,
}
import ../rules/examples {
  before_kinds, before_minimum, day, first_release, mug, pot, two_spellings,
}
import ../rules/piece { Piece }

with test_tabs

test "wherever a past firing is shown, it has its own currency, whatever the studio's becomes" {
  set_time_limit(120s)

  // The firing is an older save's or backup's, or with none it's marked here.
  source = each(none, some(Source.save), some(Source.backup))
  (code, amount) = each(
    ("USD", "$40.00"),
    ("CAD", "CA$40.00"),
    ("AUD", "A$40.00"),
    ("EUR", "€40.00"),
    ("GBP", "£40.00"),
  )

  older = first_release.replace("usd", code.lower_ascii())
  tab = open_studio(studio_with([pot(mug(1), 0, 0, 0)], []))
  if source is some(given) {
    open_from(tab, given, older)
  } else {
    set_currency(tab, code)
    mark_fired(tab)
  }

  for later in [code, "CAD", "USD"] {
    set_currency(tab, later)
    tab.reload()
    tab.click(role(:tab, "Costs"))
    tab.click(css("summary"))
    expect tab.texts(css("summary"))[0].ends_with(" {amount}")
    expect tab.texts(css("details strong")) == [amount, "Total {amount}"]
    expect spreadsheet_rows(tab)[1]
      .ends_with(",Ann,1,40.00,{code},{if source is none { "Glaze" } else { "" }}")
  }
}

test "an older save or backup opens as a glaze firing, and its past firing has no kind or names" {
  set_time_limit(120s)
  tab = open_tab("/")
  open_from(tab, each(Source.all), before_kinds)
  opened = stored_studio(tab)
  expect opened.load.plan.pots.map(pot => "{pot.piece.name} {pot.level} {pot.at.x} {pot.at.y}")
    == ["Cup 0 -140 -142", "Bowl 0 -148 18"]
  expect cone_and_cost(tab) == "cone_04 40.00"
  expect tab.is_visible("Who pays what for this glaze firing")
  expect tab.texts(css("td strong")) == ["$10.91", "$29.09"]
  expect past_firing(tab, "Feb 9, 2027 · cone 04 · $40.00").is_empty()
  expect spreadsheet_rows(tab)[1..] == ["2027-02-09,Cone 04,Ann,1,40.00,USD,"]

  mark_fired(tab)
  set_kind(tab, "Bisque")
  expect tab.texts(css(".waiting .badge")) == ["Cone 6 glaze"]
  expect tab.texts(css(".out")) == ["Out for glazing 0 pieces"]
  expect cone_and_cost(tab) == "cone_04 40.00"
}

test "an older save or backup has a minimum of 0, and the shares that it had" {
  set_time_limit(120s)
  tab = open_tab("/")
  set_minimum(tab, "4")
  open_from(tab, each(Source.all), before_minimum)
  expect prices_and_shares(tab) == ["30.00", "0.00", "Ann $29.74", "Bo $0.26"]
}

test "a save or backup with two spellings bills her once, and keeps its load and past firing" {
  set_time_limit(120s)
  second = each("Ann\u{a0}Lee", "ann lee")
  saved = two_spellings.trim().replace("Ann\u{a0}Lee", second)
  tab = open_tab("/")
  open_from(tab, each(Source.all), saved)
  tab.click(role(:tab, "Costs"))
  expect owed(tab) == ["Ann Lee minimum $3.00", "Bo $45.50"]
  expect spreadsheet_rows(tab)[1..] == [
    "2027-02-09,Cone 6,Ann Lee,1,3.00,USD,Glaze",
    "2027-02-09,Cone 6,Ann Lee,1,3.00,USD,Glaze",
    "2027-02-09,Cone 6,Bo,1,42.50,USD,Glaze",
  ]
  tab.click(css("summary"))
  expect tab.texts(css("details td strong")) == ["$3.00", "$3.00", "$42.50"]

  // Only the owner of her unfired mug differs from what was saved.
  expect download_backup(tab) == saved.replace("\"{second}\",\"form\"", `"Ann Lee","form"`)
}

// The numbers in a save that the kiln's size doesn't limit: its ids, and a past bill's measures.
table Number | found: Str       | label: Str {
  next_id    | `"next_id":100`  | `"next_id":`
  piece_id   | `"id":33`        | `"id":`
  shelf_id   | `"id":4`         | `"id":`
  pieces     | `"pieces":1`     | `"pieces":`
  space      | `"space":900000` | `"space":`
}

test "no number in a save that opens can crash the page, however large it is" {
  set_time_limit(120s)
  number = each(Number.all)
  extreme = each("1000000000", "9007199254740991", "-9007199254740991", "9223372036854775807")
  bos_mug = Piece { ..mug(2), owner: "Bo" }
  var start = studio_with([pot(mug(1), 0, 0, 0), pot(bos_mug, 0, 110, 0)], [mug(33)])
  start.fire(day(9))
  honest = json.encode(start)
  expect honest.contains(number.found)

  tab = open_saved(honest.replace(number.found, "{number.label}{extreme}"))
  if tab.count(css(".notice[role=alert]")) > 0 { return }

  tab.click("Add shelf")
  tab.click("Add a right half shelf")
  expect tab.count(css(".level")) == 5
  add_mugs(tab, "Jug", 1)
  if number == :next_id { tab.click("Cancel") }
  pack(tab)
  mark_fired(tab)
  tab.click(css("summary", text: "Feb 9, 2027 · cone 6 glaze firing · $40.00"))
  expect tab.texts(css("details strong")) == ["$20.00", "$20.00", "Total $40.00"]
}
