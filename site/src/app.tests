import test_tabs { css, open_tab, role }
import ./helpers { open_from }

with test_tabs

test "a first visit shows the example, at the shelf with the very tall vase" {
  tab = open_tab("/")
  expect tab.is_visible(css(`#shelf-plan [aria-label^="Very tall vase"]`))
  expect tab.count(css(".cutaway .clay")) == 16
}

test "the example can be cleared away, and doesn't come back" {
  tab = open_tab("/")
  tab.click("Start with an empty cart")
  tab.click("Delete them")
  tab.reload()
  expect tab.count(css(".clay")) == 0 and tab.count(css(".level")) == 1
  expect not tab.is_visible("Start with an empty cart")
}

test "the example's notice can be hidden for good, and its pieces stay" {
  tab = open_tab("/")
  expect tab.count(css(".notice")) == 1
  tab.click("Hide this notice")
  tab.reload()
  expect tab.count(css(".notice")) == 0
  expect tab.count(css(".cutaway .clay")) == 16 and tab.count(css(".waiting")) == 10
}

test "saved data that can't be read isn't passed off as the studio's own" {
  tab = open_tab("/")
  expect tab.count(css(".notice[role=alert]")) == 0
  open_from(tab, :save, "\{")
  expect tab.has_text(css(".notice[role=alert]"), "couldn't be read")
}

test "every screen fits a phone" {
  tab = open_tab("/")
  tab.resize(360, 740)
  for screen in ["Guide", "Costs", "Studio", "Load"] {
    tab.click(role(:tab, screen))
    expect not tab.overflows_horizontally(css("html"))
  }
}

test "nothing that a person does at random makes the page panic" {
  set_time_limit(120s)
  open_tab("/").run_random_steps(120)
}
