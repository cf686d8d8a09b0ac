// "Pack it for me", in the example's kiln.
import test_tabs { css, open_tab, role }
import ./helpers { pack, stored_studio }

with test_tabs

test "with three posts of each height, half shelves are packed until nothing is suggested" {
  set_time_limit(120s)
  tab = open_tab("/")
  tab.click(role(:tab, "Studio"))
  for row in 1..=7 { tab.type("Number of posts in row {row}", "3") }
  tab.click("Save the kiln")
  tab.click(role(:tab, "Load"))
  if each(true, false) { tab.click("Empty") }

  expect tab.screen().contains("Fill the gaps")
  pack(tab)
  expect stored_studio(tab).load.plan.pots.size >= 17
  expect tab.count(css(".fits")) == 0 and not tab.screen().contains("Fill the gaps")
}
