// A member is billed once, however their name was typed, pasted or saved.
import test_tabs { css, open_tab, role }
import ../helpers {
  Source, add_pieces, download_backup, open_empty_cart, open_from, owed, pack, set_minimum,
  spreadsheet_rows,
}

with test_tabs

test "a pasted or wide space in a name doesn't make a second member, but no space does" {
  set_time_limit(120s)
  second = each("Ann\u{a0}Lee", "Ann\u{3000}Lee", "AnnLee")
  tab = open_empty_cart()
  add_pieces(tab, "Mug", "Ann Lee", 8, 8, 1)
  add_pieces(tab, "Cup", second, 8, 8, 1)
  add_pieces(tab, "Jar", "Bo", 30, 30, 1)
  pack(tab)
  set_minimum(tab, "3")
  if second == "AnnLee" {
    expect owed(tab) == ["Ann Lee minimum $3.00", "AnnLee minimum $3.00", "Bo $42.50"]
  } else {
    expect owed(tab) == ["Ann Lee minimum $3.00", "Bo $45.50"]
    expect tab.texts(css("tbody td:nth-child(2)")) == ["2", "1"]
  }
}

// An earlier release wrote this. Ann's second mug has a no-break space in her name, both in the
// kiln and in the past firing, which billed her twice.
const two_spellings: [u8] = embed "../rules/two_spellings.json"

test "a save or backup with two spellings bills her once, and keeps its load and past firing" {
  set_time_limit(120s)
  second = each("Ann\u{a0}Lee", "ann lee")
  saved = two_spellings.utf8_lossy().trim().replace("Ann\u{a0}Lee", second)
  tab = open_tab("/")
  open_from(tab, each(Source.all), saved)
  tab.click(role(:tab, "Costs"))
  expect owed(tab) == ["Ann Lee minimum $3.00", "Bo $45.50"]
  expect spreadsheet_rows(tab)[1..] == [
    "2027-02-09,Cone 6,Ann Lee,1,3.00,USD,Glaze",
    "2027-02-09,Cone 6,Ann Lee,1,3.00,USD,Glaze",
    "2027-02-09,Cone 6,Bo,1,42.50,USD,Glaze",
  ]
  tab.click(css("summary"))
  expect tab.texts(css("details td strong")) == ["$3.00", "$3.00", "$42.50"]

  // Only the owner of her unfired mug differs from what was saved.
  expect download_backup(tab) == saved.replace("\"{second}\",\"form\"", `"Ann Lee","form"`)
}
