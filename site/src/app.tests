import test_tabs { css, open_tab }

with test_tabs

test "a first visit shows the example, at the shelf with the very tall vase" {
  tab = open_tab("/")
  expect tab.is_visible(css(`#shelf-plan [aria-label^="Very tall vase"]`))
  expect tab.count(css(".cutaway .clay")) == 16
}
