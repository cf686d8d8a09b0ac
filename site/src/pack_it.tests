// "Pack it for me", in the example's kiln.
import test_tabs { css, open_tab, role }
import ./helpers { add_pieces, open_empty_cart, owed, pack, stored_studio }

with test_tabs

test "with three posts of each height, half shelves are packed until nothing is suggested" {
  set_time_limit(120s)
  tab = open_tab("/")
  tab.click(role(:tab, "Studio"))
  for row in 1..=7 { tab.type("Number of posts in row {row}", "3") }
  tab.click("Save the kiln")
  tab.click(role(:tab, "Load"))
  if each(true, false) { tab.click("Empty") }

  expect tab.screen().contains("Fill the gaps")
  pack(tab)
  expect stored_studio(tab).load.plan.pots.size >= 17
  expect tab.count(css(".fits")) == 0 and not tab.screen().contains("Fill the gaps")
}

test "two big jars at the front of the queue don't keep forty mugs out" {
  set_time_limit(120s)
  tab = open_empty_cart()
  add_pieces(tab, "Jar", "Bo", 38, 30, 2)
  add_pieces(tab, "Mug", "Ann", 10, 9, 40)
  pack(tab)
  expect tab.is_visible("Packed 41 pieces, and left 1 on the cart.")
  tab.click(role(:tab, "Costs"))
  expect owed(tab) == ["Ann $22.01", "Bo $26.49"]
}
