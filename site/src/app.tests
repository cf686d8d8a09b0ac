import json
import test_tabs { css, open_tab, role }
import ./helpers { add_mugs, mark_fired, open_from, open_saved, pack, studio_with }
import ./rules/examples { day, mug, pot }
import ./rules/piece { Piece }

with test_tabs

test "a first visit shows the example, at the shelf with the very tall vase" {
  tab = open_tab("/")
  expect tab.is_visible(css(`#shelf-plan [aria-label^="Very tall vase"]`))
  expect tab.count(css(".cutaway .clay")) == 16
}

test "the example can be cleared away, and doesn't come back" {
  tab = open_tab("/")
  tab.click("Start with an empty cart")
  tab.click("Delete them")
  tab.reload()
  expect tab.count(css(".clay")) == 0 and tab.count(css(".level")) == 1
  expect not tab.is_visible("Start with an empty cart")
}

test "the example's notice can be hidden for good, and its pieces stay" {
  tab = open_tab("/")
  expect tab.count(css(".notice")) == 1
  tab.click("Hide this notice")
  tab.reload()
  expect tab.count(css(".notice")) == 0
  expect tab.count(css(".cutaway .clay")) == 16 and tab.count(css(".waiting")) == 10
}

test "saved data that can't be read isn't passed off as the studio's own" {
  tab = open_tab("/")
  expect tab.count(css(".notice[role=alert]")) == 0
  open_from(tab, :save, "\{")
  expect tab.has_text(css(".notice[role=alert]"), "couldn't be read")
}

test "every screen fits a phone" {
  tab = open_tab("/")
  tab.resize(360, 740)
  for screen in ["Guide", "Costs", "Studio", "Load"] {
    tab.click(role(:tab, screen))
    expect not tab.overflows_horizontally(css("html"))
  }
}

test "nothing that a person does at random makes the page panic" {
  set_time_limit(120s)
  open_tab("/").run_random_steps(120)
}

// The numbers in a save that the kiln's size doesn't limit: its ids, and a past bill's measures.
table Number | found: Str       | label: Str {
  next_id    | `"next_id":100`  | `"next_id":`
  piece_id   | `"id":33`        | `"id":`
  shelf_id   | `"id":4`         | `"id":`
  pieces     | `"pieces":1`     | `"pieces":`
  space      | `"space":900000` | `"space":`
}

test "no number in a save that opens can crash the page, however large it is" {
  set_time_limit(120s)
  number = each(Number.all)
  extreme = each("1000000000", "9007199254740991", "-9007199254740991", "9223372036854775807")
  bos_mug = Piece { ..mug(2), owner: "Bo" }
  var start = studio_with([pot(mug(1), 0, 0, 0), pot(bos_mug, 0, 110, 0)], [mug(33)])
  start.fire(day(9))
  honest = json.encode(start)
  expect honest.contains(number.found)

  tab = open_saved(honest.replace(number.found, "{number.label}{extreme}"))
  if tab.count(css(".notice[role=alert]")) > 0 { return }

  tab.click("Add shelf")
  tab.click("Add a right half shelf")
  expect tab.count(css(".level")) == 5
  add_mugs(tab, "Jug", 1)
  if number == :next_id { tab.click("Cancel") }
  pack(tab)
  mark_fired(tab)
  tab.click(css("summary", text: "Feb 9, 2027 · cone 6 glaze firing · $40.00"))
  expect tab.texts(css("details strong")) == ["$20.00", "$20.00", "Total $40.00"]
}
