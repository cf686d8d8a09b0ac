import json
import test_tabs { BrowserTab, css, open_blank_tab, open_tab, role, wait }
import ../helpers { last_download, restore, studio_with }
import ../rules/examples { mug }

with test_tabs

fn good_save() -> Text { json.encode(studio_with([], [mug(1)])) }

fn cut_save(cut: Int) -> Text { good_save()[..good_save().size - cut] }

fn open_saved(text: Str) -> BrowserTab {
  tab = open_blank_tab()
  tab.store(:local, "studio", text)
  tab.visit("/")
  tab
}

// The text that's on offer under Studio, if any.
fn offered(tab: BrowserTab) -> Text? {
  tab.click(role(:tab, "Studio"))
  if not tab.is_visible("Download the unreadable save") { return none }
  tab.click("Download the unreadable save")
  last_download(tab)
}

fn discard(tab: BrowserTab, answer: Str) {
  tab.click(role(:tab, "Studio"))
  tab.click("Discard it")
  tab.click(answer)
}

test "a save that can't be read stays on offer until it's discarded" {
  set_time_limit(120s)
  expect offered(open_tab("/", browser: "first visit")) is none

  tab = open_saved(cut_save(5))
  tab.click("Pack it for me")
  wait(1s)
  restore(tab, good_save())
  tab.reload()
  expect offered(tab) == cut_save(5)
  discard(tab, "Cancel")
  expect offered(tab) == cut_save(5)

  discard(tab, "Discard")
  expect offered(tab) is none
  tab.reload()
  expect offered(tab) is none and tab.stored(:local, "studio") == good_save()
}

test "the warning's download is exactly the text that can't be read" {
  tab = open_saved(cut_save(5))
  tab.click(css(".notice[role=alert] button", text: "Download it"))
  expect last_download(tab) == cut_save(5)
}
