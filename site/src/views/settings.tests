import json
import test_tabs { BrowserTab, css, open_tab, role }
import ../helpers { download_backup, named, open_studio, pack, restore, stored_studio, studio_with }
import ../rules/examples { day, mug, pot, small_kiln, stock }
import ../rules/kiln { Kiln }
import ../rules/sample

with test_tabs

fn open_settings() -> BrowserTab {
  tab = open_studio(studio_with([pot(named("Cup", mug(1)), 3, -100, 0)], [named("Jar", mug(2))]))
  tab.click(role(:tab, "Studio"))
  tab
}

test "when a half shelf breaks, it comes out of the stack with its pieces" {
  tab = open_settings()
  tab.type("Half shelves", "1")
  expect tab.is_visible("Not saved yet")
  tab.click("Save the kiln")
  expect tab.is_visible("Saved. 1 shelf had to come out of the kiln.")
  expect tab.is_visible("Cup went back to the cart.") and not tab.is_visible("Not saved yet")
  tab.click("Undo")
  expect tab.value("Half shelves") == "3"
}

test "posts are added and removed, and a mistake saves nothing" {
  tab = open_settings()
  tab.click("Remove row 1")
  tab.click("Add a height")
  tab.type("Number of posts in row 4", "12")
  tab.click("Save the kiln")
  expect tab.is_visible("The height of a post has to be from 0.1 to 200 cm.")
    and tab.is_disabled("Undo")
  tab.type("Height of posts in row 4", "3")
  tab.click("Save the kiln")
  tab.click(role(:tab, "Load"))
  expect tab.texts(css(".gauge"))[2..4] == ["3 cm 11 of 12", "5 cm 3 of 8"]
}

test "each field sets its own measure of the kiln" {
  tab = open_settings()
  for (label, typed) in [
    ("Inside height (cm)", "71"),
    ("Gap between pieces (cm)", "1.2"),
    ("Headroom (cm)", "0.7"),
    ("Round shelves", "5"),
    ("Half shelves", "6"),
    ("Diameter (cm)", "53"),
    ("Thickness (cm)", "1.9"),
  ] {
    tab.type(label, typed)
  }

  tab.click("Save the kiln")
  expect stored_studio(tab).load.plan.kiln == Kiln {
    height: 710,
    shelf_diameter: 530,
    shelf_thickness: 19,
    round_shelves: 5,
    half_shelves: 6,
    posts: small_kiln().posts,
    gap: 12,
    headroom: 7,
  }
}

test "inches and pounds are used on every screen" {
  tab = open_settings()
  tab.type("Units", "Inches and °F")
  tab.type("Currency", "GBP")
  expect tab.value("Inside height (in)") == "23.62"
  tab.click(role(:tab, "Costs"))
  expect tab.texts(css(".total")) == ["1 piece, taking 55 in³ Total £40.00"]
  tab.click(role(:tab, "Guide"))
  expect tab.has_text(css("hgroup"), "2232 °F")
  tab.click(role(:tab, "Load"))
  expect tab.texts(css(".facts")) == ["Ann · 3.94 × 3.54 in"]
}

test "a backup takes the studio to another browser, and a damaged one is refused" {
  tab = open_settings()
  backup = download_backup(tab)

  other = open_tab("/", browser: "laptop")
  other.click(role(:tab, "Studio"))
  other.add_file(
    "bad.json",
    "application/json",
    backup.replace(`"half_shelves":3`, `"half_shelves":1`).bytes,
  )
  other.type(css("input[type=file]"), "bad.json")
  expect other.is_visible("That isn't a backup from this page, or it's been damaged.")
  other.add_file("good.json", "application/json", backup.bytes)
  other.type(css("input[type=file]"), "good.json")
  other.click("Restore")
  expect other.stored(:local, "studio") == backup
}

test "what's typed but not saved survives a change on another screen" {
  tab = open_settings()
  tab.type("Round shelves", "7")
  tab.click(role(:tab, "Load"))
  tab.click("Load Jar")
  expect tab.texts(css(".gauge"))[0] == "Round 2 of 3"
  tab.click(role(:tab, "Studio"))
  expect tab.value("Round shelves") == "7" and tab.is_visible("Not saved yet")
}

test "what's typed but not saved survives a change of units" {
  tab = open_settings()
  tab.type("Round shelves", "7")
  tab.type("Units", "Inches and °F")
  expect tab.value("Round shelves") == "7" and tab.is_visible("Not saved yet")
}

test "every field that's been typed in keeps its meaning through Undo and a change of units" {
  tab = open_settings()
  tab.type("Headroom (cm)", "0.5")
  tab.click("Save the kiln")
  fields = [
    ("Inside height (cm)", "76.2", "30"),
    ("Gap between pieces (cm)", "a finger", "a finger"),
    ("Headroom (cm)", "1.3", "0.5"),
    ("Round shelves", "5", "5"),
    ("Half shelves", "6", "6"),
    ("Diameter (cm)", "50.8", "20"),
    ("Thickness (cm)", "2.5", "1"),
    ("Number of posts in row 2", "11", "11"),
    ("Height of posts in row 2", "7.6", "3"),
  ]
  for (label, typed, _) in fields { tab.type(label, typed) }

  tab.click("Undo")
  for (label, typed, _) in fields { expect tab.value(label) == typed }
  tab.type("Units", "Inches and °F")
  for (label, _, in_inches) in fields {
    expect tab.value(label.replace("(cm)", "(in)")) == in_inches
  }
}

test "the fields that haven't been typed in follow another tab's changes, and both are saved" {
  (tab, other) = (open_settings(), open_tab("/"))
  tab.type("Round shelves", "7")
  other.click(role(:tab, "Studio"))
  other.type("Inside height (cm)", "55")
  other.type("Number of posts in row 1", "2")
  other.click("Save the kiln")
  tab.click("Save the kiln")
  labels = ["Round shelves", "Inside height (cm)", "Number of posts in row 1"]
  expect labels.map(label => other.value(label)) == ["7", "55", "2"]
}

// Each row of posts that the form shows, as its number and height.
fn post_rows(tab: BrowserTab) -> List<Text> {
  List.filled_by(tab.count(css(".post-rows input")) / 2, i => {
    "{tab.value("Number of posts in row {i + 1}")} of {tab.value("Height of posts in row {i + 1}")}"
  })
}

fn open_example_settings() -> BrowserTab {
  tab = open_tab("/")
  tab.click(role(:tab, "Studio"))
  tab
}

test "changing one row of posts doesn't bring back the rows that another tab has changed" {
  set_time_limit(120s)
  (first, second) = (open_example_settings(), open_example_settings())
  first.type("Number of posts in row 1", "8")
  second.type("Number of posts in row 6", "2")
  second.click("Remove row 7")
  second.click("Save the kiln")
  first.click("Save the kiln")
  for tab in [first, second] {
    expect post_rows(tab) == ["8 of 2.5", "8 of 5", "4 of 7.5", "8 of 10", "4 of 12.5", "2 of 15"]
  }

  pack(first)
  plan = stored_studio(first).load.plan
  expect plan.posts_used(150) <= 2 and plan.posts_used(200) == 0
  first.click(role(:tab, "Guide"))
  expect first.screen().contains("posts of 10 cm")
  expect not first.screen().contains("posts of 15 cm") and not first.screen().contains("of 20 cm")
}

fn backup_with_other_posts() -> Text {
  var other = sample.studio(day(28))
  other.set_kiln(Kiln { ..other.load.plan.kiln, posts: [stock(60, 8), stock(120, 8)] })
  json.encode(other)
}

test "a blank row doesn't keep a backup's posts out of the form" {
  set_time_limit(120s)
  tab = open_example_settings()
  tab.click("Add a height")
  restore(tab, backup_with_other_posts())
  tab.type("Gap between pieces (cm)", "1.5")
  tab.click("Save the kiln")
  kiln = stored_studio(tab).load.plan.kiln
  expect kiln.gap == 15 and kiln.posts == [stock(60, 8), stock(120, 8)]
}

test "the rows that were touched stay through a restore, Undo and Redo, and the rest follow" {
  set_time_limit(120s)
  tab = open_example_settings()
  tab.type("Height of posts in row 4", "11")
  tab.click("Remove row 7")
  tab.click("Add a height")
  tab.type("Number of posts in row 7", "3")
  tab.type("Height of posts in row 7", "6")
  edited = post_rows(tab)
  restore(tab, backup_with_other_posts())
  expect post_rows(tab) == ["8 of 6", "8 of 11", "8 of 12", "3 of 6"]
  tab.click("Undo")
  expect post_rows(tab) == edited
  tab.click("Redo")
  tab.click("Save the kiln")
  expect tab.is_visible("Posts of 6 cm are listed twice.")

  // Once they're saved, they're like any other rows.
  tab.click("Remove row 1")
  tab.click("Save the kiln")
  expect post_rows(tab) == ["3 of 6", "8 of 11", "8 of 12"] and not tab.is_visible("Not saved yet")
  tab.click("Undo")
  expect post_rows(tab) == ["8 of 6", "8 of 12"] and not tab.is_visible("Not saved yet")
}

test "a change that an edit keeps out of the form is listed before saving replaces it" {
  set_time_limit(120s)
  remove = "Remove row 2"
  (mine, theirs, line) = each(
    ("Inside height (cm)", "Inside height (cm)", "Inside height: 55 cm"),
    ("Gap between pieces (cm)", "Gap between pieces (cm)", "Gap between pieces: 2 cm"),
    ("Headroom (cm)", "Headroom (cm)", "Headroom: 2 cm"),
    ("Round shelves", "Round shelves", "Round shelves: 2"),
    ("Half shelves", "Half shelves", "Half shelves: 2"),
    ("Diameter (cm)", "Diameter (cm)", "Diameter: 55 cm"),
    ("Thickness (cm)", "Thickness (cm)", "Thickness: 2.2 cm"),
    ("Number of posts in row 2", "Number of posts in row 2", "Posts of 5 cm: 2"),
    ("Height of posts in row 2", "Number of posts in row 2", "Posts of 5 cm: 2"),
    ("Remove row 2", "Number of posts in row 2", "Posts of 5 cm: 2"),
    ("Number of posts in row 2", "Remove row 2", "Posts of 5 cm: none"),
  )
  (tab, other) = (open_settings(), open_example_settings())
  if mine == remove { tab.click(mine) } else { tab.type(mine, "4") }
  if theirs == remove {
    other.click(theirs)
  } else {
    other.type(theirs, (line.cut_text(": ").1 else "").replace(" cm", ""))
  }

  other.click("Save the kiln")
  expect tab.texts(css(".replaced li")) == [line] and other.count(css(".replaced")) == 0
}

test "nothing is listed for an edit that hides no change, or once the kiln is saved" {
  set_time_limit(120s)
  (tab, other) = (open_settings(), open_example_settings())
  for form in [tab, other] { form.click("Remove row 4") }
  other.click("Save the kiln")
  expect not tab.is_visible("Not saved yet")
  tab.type("Round shelves", "7")
  other.type("Half shelves", "5")
  other.click("Save the kiln")
  tab.type("Units", "Inches and °F")
  expect tab.count(css(".replaced")) == 0

  other.type("Round shelves", "2")
  other.click("Save the kiln")
  tab.type("Units", "Centimeters and °C")
  expect tab.texts(css(".replaced li")) == ["Round shelves: 2"]
  tab.click("Save the kiln")
  tab.type("Round shelves", "6")
  expect other.value("Round shelves") == "7" and tab.count(css(".replaced")) == 0
}

test "what saving would replace is listed in the form's units, until it's saved" {
  set_time_limit(120s)
  (first, second) = (open_example_settings(), open_example_settings())
  first.type("Inside height (cm)", "76.2")
  second.type("Inside height (cm)", "68.6")
  second.click("Save the kiln")
  expect first.texts(css(".replaced li")) == ["Inside height: 68.6 cm"]
  first.type("Units", "Inches and °F")
  expect first.value("Inside height (in)") == "30"
  expect first.texts(css(".replaced li")) == ["Inside height: 27 in"]
  first.click("Save the kiln")
  for tab in [first, second] {
    expect tab.value("Inside height (in)") == "30" and tab.count(css(".replaced")) == 0
  }
}

test "saving is refused once if another tab has changed the kiln and this one hasn't heard" {
  set_time_limit(120s)
  var theirs = sample.studio(day(28))
  theirs.set_kiln(Kiln { ..theirs.load.plan.kiln, height: 600 })
  tab = open_example_settings()
  tab.type("Round shelves", "5")
  tab.store(:local, "studio", json.encode(theirs), is_heard: false)
  tab.click("Save the kiln")
  expect tab.is_visible("The kiln was changed in another tab, so look it over again.")
  expect stored_studio(tab) == theirs
  expect tab.value("Inside height (cm)") == "60" and tab.value("Round shelves") == "5"
  tab.click("Save the kiln")
  expect stored_studio(tab).load.plan.kiln == Kiln { ..theirs.load.plan.kiln, round_shelves: 5 }
}
