// Whole journeys through the page, from a bisque to a glaze firing.
import test_tabs { css, open_tab, role, wait }
import ../helpers {
  cone_and_cost, download_backup, mark_fired, open_studio, pack, past_firing, restore, set_cost,
  set_kind, spreadsheet_rows, stored_studio, studio_with,
}
import ../rules/examples { day, raw_mug }
import ../rules/piece { Piece }
import ../rules/sample

with test_tabs

test "the example's planter goes out after its bisque, and its gnome is done" {
  set_time_limit(120s)
  tab = open_tab("/")
  expect cone_and_cost(tab) == "cone_6 48.50"
  set_kind(tab, "Bisque")
  expect tab.count(css(".cutaway .clay")) == 0 and cone_and_cost(tab) == "cone_04 48.50"
  set_cost(tab, "30")
  pack(tab)
  tab.click(role(:tab, "Guide"))
  expect tab.has_text(css("hgroup"), "Cone 04 bisque")
  expect tab.texts(css("td :is(.member, strong)")) == ["Odette", "$10.81", "Wendell", "$19.19"]

  mark_fired(tab)
  set_kind(tab, "Glaze")
  tab.click(css(".out h3 button"))
  expect tab.texts(css(".bisqued strong")) == ["Planter"] and tab.is_visible("24 waiting")
  expect not tab.screen().contains("Garden gnome")
  expect cone_and_cost(tab) == "cone_6 48.50"
  tab.reload()
  set_kind(tab, "Bisque")
  expect cone_and_cost(tab) == "cone_04 30.00"
}

test "three pieces are bisqued, two are glazed a week later, and the records name them" {
  set_time_limit(120s)
  var start = sample.studio(day(28))
  start.clear()
  start.add(Piece { ..raw_mug(0, :cone_6), name: "Mug", height: 100 }, 2)
  bowl = Piece { ..raw_mug(0, :cone_6), width: 200, depth: 200, height: 50 }
  start.add(Piece { ..bowl, name: "Bowl", owner: "Bo", form: :bowl }, 1)

  tab = open_studio(start)
  set_kind(tab, "Bisque")
  set_cost(tab, "20")
  pack(tab)
  mark_fired(tab)
  set_kind(tab, "Glaze")
  expect tab.is_visible("0 waiting") and tab.count(css(".suggestion")) == 0
  expect tab.is_disabled("Pack it for me")

  tab.close()
  wait(7 * 24h)
  later = open_tab("/")
  later.click(css(".out h3 button"))
  expect later.texts(css(".since")) == List.filled(3, "Bisqued 7 days ago")
  for name in ["Mug 1", "Bowl"] { later.click("Glazed: {name}") }
  expect later.texts(css(".wait")) == ["today", "today"]
  set_cost(later, "50")
  pack(later)
  mark_fired(later)
  expect stored_studio(later).pieces.map(piece => (piece.name, piece.stage)) == [("Mug 2", :out)]

  expect past_firing(later, "Mar 1, 2027 · cone 04 bisque · $20.00")
    == ["Ann", "Mug 1, Mug 2", "Bo", "Bowl"]
  expect past_firing(later, "Mar 8, 2027 · cone 6 glaze firing · $50.00")
    == ["Ann", "Mug 1", "Bo", "Bowl"]
  expect spreadsheet_rows(later) == [
    "Date,Firing,Member,Pieces,Share,Currency,Kind",
    "2027-03-01,Cone 04,Ann,2,10.00,USD,Bisque",
    "2027-03-01,Cone 04,Bo,1,10.00,USD,Bisque",
    "2027-03-08,Cone 6,Ann,1,16.67,USD,Glaze",
    "2027-03-08,Cone 6,Bo,1,33.33,USD,Glaze",
  ]
}

test "a backup keeps what's out and both kinds' settings, and deleting everything empties the list" {
  set_time_limit(120s)
  var start = studio_with([], [Piece { ..raw_mug(1, :cone_10), cone: :cone_06 }])
  start.set_kind(:bisque)
  start.set_cone(:bisque, :cone_06)
  start.set_cost(:bisque, 2500)
  start.pack(day(9))
  start.fire(day(9))

  tab = open_studio(start)
  backup = download_backup(tab)
  tab.click("Delete all pieces and firings")
  tab.click("Delete them")
  tab.click(role(:tab, "Load"))
  expect tab.texts(css(".out")) == ["Out for glazing 0 pieces"]

  other = open_tab("/", browser: "phone")
  restore(other, backup)
  expect cone_and_cost(other) == "cone_06 25.00"
  set_kind(other, "Glaze")
  expect other.texts(css(".out")) == ["Out for glazing 1 piece"]
  expect cone_and_cost(other) == "cone_6 40.00"
}
