import json
import test_tabs { BrowserTab, css, open_tab, role }
import ../helpers {
  add_mugs, add_pieces, mark_fired, named, on_cart, open_studio, pack, restore, set_kind,
  stored_studio, studio_with,
}
import ../rules/examples { day, mug, raw_mug }
import ../rules/piece { Piece }
import ../rules/plan { Plan, Pot }
import ../rules/units { Units }

with test_tabs

fn fill_in(tab: BrowserTab, owner: Str, width: Str, height: Str) {
  tab.type("Owner", owner)
  tab.press("tab")
  tab.type("Width (cm)", width)
  tab.type("Height (cm)", height)
}

test "a set of trays is added with its size, cone and day" {
  tab = open_studio(studio_with([], []))
  tab.click("Add piece")
  tab.click(css(".forms label", text: "Tray or tile"))
  tab.type("Name", " Coaster ")
  fill_in(tab, "Bo", "10,5", "1")
  tab.type("Depth (cm)", "9")
  tab.type("Fires to", "Cone 04 · 1063 °C")
  tab.type("Waiting since", "2027-02-20")
  tab.type("How many", "2")
  tab.click("Save")
  expect tab.texts(css(".waiting")) == [
    "Coaster 1 Bo · 10.5 × 9 × 1 cm 9 days Cone 04 glaze",
    "Coaster 2 Bo · 10.5 × 9 × 1 cm 9 days Cone 04 glaze",
  ]
}

test "each mistake is explained, and nothing is added until it's mended" {
  tab = open_studio(studio_with([], []))
  tab.click("Add piece")
  tab.click("Save")
  expect tab.is_visible("Say whose piece it is.")
  fill_in(tab, "Bo", "10", "tall")
  tab.click("Save")
  expect tab.is_visible("The height has to be from 0.1 to 200 cm.")
  tab.type("Height (cm)", "9")
  tab.type("Waiting since", "2027-03-02")
  tab.click("Save")
  expect tab.is_visible("It can't have been waiting since a day that's still to come.")
  tab.type("Waiting since", "2027-03-01")
  tab.type("How many", "0")
  tab.click("Save")
  expect tab.is_visible("The number of pieces has to be a whole number from 1 to 50.")
  expect tab.count(css(".waiting")) == 0
}

test "adding another keeps the owner, and pressing twice doesn't add it twice" {
  tab = open_studio(studio_with([], [mug(1)]))
  tab.click("Add piece")
  fill_in(tab, "ann", "8", "9")
  tab.click("Save and add another")
  tab.click("Save and add another")
  expect tab.value("Owner") == "ann" and tab.value("Width (cm)") == ""
  tab.click("Cancel")
  expect tab.texts(css(".facts")) == ["Ann · 10 × 9 cm", "Ann · 8 × 9 cm"]
}

test "a half-filled form survives Escape, but not Cancel" {
  tab = open_studio(studio_with([], []))
  tab.click("Add piece")
  tab.type("Name", "Jug")
  tab.press("escape")
  tab.click("Add piece")
  expect tab.value("Name") == "Jug"
  tab.click("Cancel")
  tab.click("Add piece")
  expect tab.value("Name") == ""
}

test "a piece is corrected, and then deleted" {
  tab = open_studio(studio_with([], [named("Cup", mug(1))]))
  tab.click("Edit Cup")
  tab.type("Height (cm)", "12")
  tab.click("Save")
  expect tab.texts(css(".facts")) == ["Ann · 10 × 12 cm"]
  tab.click("Edit Cup")
  tab.click("Delete")
  expect tab.count(css(".waiting")) == 0 and tab.is_visible("Deleted Cup.")
}

test "a piece that another tab has deleted isn't brought back by an open form" {
  first = open_studio(studio_with([], [named("Cup", mug(1))]))
  second = open_tab("/")
  first.click("Edit Cup")
  second.click("Edit Cup")
  second.click("Delete")
  first.click("Save")
  expect first.is_visible("This piece has been fired or deleted in another tab.")
}

test "an open form doesn't put back the cone that another tab has corrected" {
  first = open_studio(studio_with([], [named("Cup", mug(1))]))
  second = open_tab("/")
  first.click("Edit Cup")
  second.click("Edit Cup")
  second.type("Fires to", "Cone 04 · 1063 °C")
  second.click("Save")
  first.type("Name", "Blue cup")
  first.click("Save")
  expect second.texts(css(".waiting .badge")) == ["Cone 04 glaze"]
  expect first.is_visible("This piece has been changed in another tab. Cancel, and open it again.")
}

fn set_units(tab: BrowserTab, chosen: Units) {
  tab.click(role(:tab, "Studio"))
  tab.type("Units", chosen.label)
  tab.click(role(:tab, "Load"))
}

test "renaming a cup doesn't resize it, though another tab has changed to inches" {
  first = open_studio(studio_with([], [named("Cup", mug(1))]))
  first.click("Edit Cup")
  set_units(open_tab("/"), :inches)
  first.type("Name", "Blue cup")
  first.click("Save")
  expect first.texts(css(".facts")) == ["Ann · 3.94 × 3.54 in"]
}

test "a size means what its label said when it was typed, however the units then change" {
  set_time_limit(120s)
  (before, after, millimeters) =
    each((Units.centimeters, Units.inches, 100), (:inches, :centimeters, 254))
  (button, is_in_this_tab) = each(("Add piece", true), ("Add piece", false), ("Edit Cup", false))
  tab = open_studio(studio_with([], [named("Cup", mug(1))]))
  set_units(tab, before)
  tab.click(button)
  tab.type("Owner", "Bo")
  tab.press("tab")
  for field in ["Width", "Height"] { tab.type("{field} ({before.symbol})", "10") }
  if is_in_this_tab {
    tab.press("escape")
    set_units(tab, after)
    tab.click(button)
  } else {
    set_units(open_tab("/"), after)
  }

  is_labeled = tab.is_visible("Width ({before.symbol})")
  tab.click("Save")
  saved = stored_studio(tab).pieces.last()
  expect saved?.width == millimeters and saved?.height == millimeters
  expect is_labeled
}

test "a correction survives Escape, and says that it isn't saved" {
  tab = open_studio(studio_with([], [named("Cup", mug(1))]))
  tab.click("Edit Cup")
  expect not tab.is_visible("Not saved yet")
  tab.type("Height (cm)", "30")
  tab.press("escape")
  tab.click("Edit Cup")
  expect tab.value("Height (cm)") == "30" and tab.is_visible("Not saved yet")
}

test "any one field survives Escape and a look at another piece, until its form is canceled" {
  set_time_limit(120s)
  button = each("Add piece", "Edit Cup")
  tab = open_studio(studio_with([], [named("Cup", mug(1)), named("Jar", mug(2))]))
  for (field, text) in [
    ("Name", "Jug"),
    ("Owner", "Bo"),
    ("Width (cm)", "7"),
    ("Height (cm)", "8"),
    ("Next firing", "Bisque"),
    ("Fires to", "Cone 04 · 1063 °C"),
    ("Waiting since", "2027-02-20"),
  ] {
    tab.click(button)
    tab.type(field, text)
    typed = tab.value(field)
    tab.press_in("Cancel", "escape")

    tab.click("Edit Jar")
    expect tab.value(field) != typed
    tab.click("Cancel")

    for is_kept in [true, false] {
      tab.click(button)
      expect (tab.value(field) == typed) == is_kept
      tab.click("Cancel")
    }
  }
}

test "the owner and day that were only carried over aren't kept for the next time" {
  tab = open_studio(studio_with([], []))
  tab.click("Add piece")
  fill_in(tab, "Bo", "8", "9")
  tab.type("Waiting since", "2027-02-20")
  tab.click("Save and add another")
  tab.press("escape")
  tab.click("Add piece")
  expect tab.value("Owner") == "" and tab.value("Waiting since") == "2027-03-01"
}

test "when the numbers for pieces run out, a whole addition is refused, and the rest still works" {
  set_time_limit(120s)
  refusal = "The studio doesn't have enough piece numbers left, so nothing was added."
  backup = json.encode(studio_with([], [])).replace(`"next_id":100`, `"next_id":999999998`)
  tab = open_tab("/")
  restore(tab, backup)
  add_mugs(tab, "Mug", 3)
  expect tab.texts(css(".piece-form [role=alert]")) == [refusal]
  expect tab.stored(:local, "studio") == backup
  tab.type("How many", "2")
  tab.click("Save")
  add_mugs(tab, "Jug", 1)
  expect tab.texts(css(".piece-form [role=alert]")) == [refusal]
  tab.click("Cancel")
  expect on_cart(tab) == ["Mug 1", "Mug 2"]

  tab.click("Load Mug 1")
  pack(tab)
  mark_fired(tab)
  tab.reload()
  tab.click(role(:tab, "Costs"))
  tab.click(css("summary"))
  expect tab.texts(css("details .total")) == ["2 pieces, taking 1.80 L Total $40.00"]
}

fn firings_in_form(tab: BrowserTab) -> List<Text> {
  ["Next firing", "Fires to", "Glaze cone"].map(field => tab.value(field))
}

test "a new piece starts with the firing's kind and cone and the glaze cone, which all carry over" {
  set_time_limit(120s)
  tab = open_studio(studio_with([], []))
  tab.type("Firing to", "Cone 10 · 1285 °C")
  tab.click("Add piece")
  expect tab.value("Next firing") == "glaze" and not tab.is_visible("Glaze cone")
  tab.type("Next firing", "Bisque")
  tab.type("Fires to", "Cone 06 · 998 °C")
  expect firings_in_form(tab) == ["bisque", "cone_06", "cone_10"]
  for (choice, kept) in [("Cone 018 · 715 °C", "cone_018"), ("No glaze firing", "")] {
    fill_in(tab, "Bo", "10", "9")
    tab.type("Glaze cone", choice)
    tab.click("Save and add another")
    expect firings_in_form(tab) == ["bisque", "cone_06", kept]
  }

  tab.click("Cancel")
  expect stored_studio(tab).pieces.map(piece => (piece.cone, piece.stage))
    == [(:cone_06, :raw(:cone_018)), (:cone_06, :raw(none))]

  set_kind(tab, "Bisque")
  tab.click("Add piece")
  expect firings_in_form(tab) == ["bisque", "cone_04", "cone_10"]
}

test "a loaded mug stays put when its glaze cone changes, and comes out when its kind does" {
  set_time_limit(120s)
  var start = studio_with([], [named("Cup", raw_mug(1, :cone_6))])
  start.set_kind(:bisque)
  start.pack(day(9))
  tab = open_studio(start)
  tab.click(role(:button, "Cup"))
  tab.click("Edit Cup")
  tab.type("Glaze cone", "Cone 10 · 1285 °C")
  tab.click("Save")
  spot = Pot { ..start.load.plan.pots[0], piece: named("Cup", raw_mug(1, :cone_10)) }
  expect stored_studio(tab).load.plan == Plan { ..start.load.plan, pots: [spot] }

  tab.click("Edit Cup")
  tab.type("Next firing", "Glaze")
  tab.type("Fires to", "Cone 04 · 1063 °C")
  tab.click("Save")
  expect tab.is_visible("Cup went back to the cart.") and tab.count(css(".pot")) == 0
  expect tab.texts(css(".waiting .badge")) == ["Cone 04 glaze"]
}

test "choosing a kind sets the cone, to the piece's own glaze cone if it has one" {
  set_time_limit(120s)
  tab = open_tab("/")
  tab.click("Add piece")
  tab.type("Next firing", "Bisque")
  expect firings_in_form(tab) == ["bisque", "cone_04", "cone_6"]
  tab.type("Glaze cone", "Cone 10 · 1285 °C")
  tab.type("Next firing", "Glaze")
  expect tab.value("Fires to") == "cone_10"
  tab.click("Cancel")

  tab.click("Edit Garden gnome")
  tab.type("Next firing", "Glaze")
  expect tab.value("Fires to") == "cone_6"
  tab.type("Next firing", "Bisque")
  expect firings_in_form(tab) == ["bisque", "cone_04", ""]
  tab.type("Next firing", "Glaze")
  tab.click("Save")
  tab.click("Edit Tea bowl")
  tab.click("Save")
  expect stored_studio(tab).pieces[24..].map(piece => (piece.name, piece.kind(), piece.cone))
    == [("Garden gnome", some(:glaze), :cone_6), ("Tea bowl", some(:glaze), :cone_10)]

  tab.click("Edit Tea bowl")
  tab.type("Next firing", "Bisque")
  expect firings_in_form(tab) == ["bisque", "cone_04", "cone_10"]
}

test "the cones that a kind brings are the studio's own, whichever kind the kiln is set for" {
  set_time_limit(120s)
  var start = studio_with([], [named("Cup", raw_mug(1, none))])
  start.set_cone(:bisque, :cone_06)
  start.set_cone(:glaze, :cone_9)
  start.set_kind(each(:bisque, :glaze))
  tab = open_studio(start)
  tab.click("Edit Cup")
  expect tab.value("Fires to") == "cone_04"
  for (label, cone) in [("Glaze", "cone_9"), ("Bisque", "cone_06")] {
    tab.type("Next firing", label)
    expect tab.value("Fires to") == cone
  }
}

test "Delete doesn't delete another member's piece that has taken the form's number" {
  set_time_limit(120s)
  (first, second) = (open_studio(studio_with([], [])), open_tab("/"))
  add_pieces(second, "Wrong mug", "Ann", 10, 9, 1)
  first.click("Edit Wrong mug")
  second.click("Undo")
  add_pieces(second, "Teacup", "Bo", 8, 6, 1)
  first.click("Delete")
  expect first.is_visible("This piece has been changed in another tab. Cancel, and open it again.")
  first.click("Cancel")
  for tab in [first, second] {
    expect on_cart(tab) == ["Teacup"]
    tab.reload()
    expect on_cart(tab) == ["Teacup"]
  }
}

test "Delete says why if the piece has changed or gone, and otherwise deletes just that piece" {
  set_time_limit(120s)
  (change, is_heard) = (each("corrected", "deleted", "added another"), each(true, false))
  var theirs = studio_with([], [named("Cup", mug(1))])
  tab = open_studio(theirs)
  tab.click("Edit Cup")
  match change {
    "corrected" => theirs.correct(Piece { ..named("Cup", mug(1)), cone: :cone_10 })
    "deleted" => theirs.clear()
    else => theirs.add(named("Jar", mug(0)), 1)
  }

  tab.store(:local, "studio", json.encode(theirs), is_heard: is_heard)
  tab.click("Delete")
  if change == "added another" {
    expect stored_studio(tab).pieces == theirs.pieces[1..] and tab.is_visible("Deleted Cup.")
    return
  }

  why = if change == "deleted" {
    "This piece has been fired or deleted in another tab."
  } else {
    "This piece has been changed in another tab. Cancel, and open it again."
  }

  expect stored_studio(tab) == theirs and tab.texts(css(".piece-form [role=alert]")) == [why]
  expect not tab.is_visible("Deleted Cup.")
}
