import json
import test_tabs { BrowserTab, css, open_tab, role }
import ../helpers { last_download, open_saved, pack, restore, studio_with }
import ../rules/examples { mug }

with test_tabs

fn good_save() -> Text { json.encode(studio_with([], [mug(1)])) }

fn cut_save(cut: Int) -> Text { good_save()[..good_save().size - cut] }

// The text that's on offer under Studio, if any.
fn offered(tab: BrowserTab) -> Text? {
  tab.click(role(:tab, "Studio"))
  if not tab.is_visible("Download the unreadable save") { return none }
  tab.click("Download the unreadable save")
  last_download(tab)
}

fn answer_discard(tab: BrowserTab, answer: Str) {
  tab.click(role(:tab, "Studio"))
  tab.click("Discard it")
  tab.click(answer)
}

test "a save that can't be read stays on offer until it's discarded" {
  set_time_limit(120s)
  expect offered(open_tab("/", browser: "first visit")) is none

  tab = open_saved(cut_save(5))
  pack(tab)
  restore(tab, good_save())
  tab.reload()
  expect offered(tab) == cut_save(5)
  answer_discard(tab, "Cancel")
  expect offered(tab) == cut_save(5)

  answer_discard(tab, "Discard")
  expect offered(tab) is none
  tab.reload()
  expect offered(tab) is none and tab.stored(:local, "studio") == good_save()
}

test "the warning's download is exactly the text that can't be read" {
  tab = open_saved(cut_save(5))
  tab.click(css(".notice[role=alert] button", text: "Download the unreadable text"))
  expect last_download(tab) == cut_save(5)
}

type Cut = Int where 1 <= it <= 3

type Step =
  | open_damaged(Cut)
  | damage_in_another_tab(Cut)
  | change
  | reload
  | fill_storage
  | make_room
  | discard

fn change_kiln(tab: BrowserTab, number: Int) {
  tab.click(role(:tab, "Studio"))
  tab.type("Round shelves", "{5 + number}")
  tab.click("Save the kiln")
}

// Takes the steps, and then makes a change with room to store it.
fn expect_latest_on_offer(steps: [Step]) {
  tab = open_saved(good_save())
  var latest: Text? = none
  for i, step in steps + [Step.make_room, :change] {
    match step {
      :open_damaged(cut) | :damage_in_another_tab(cut) => {
        latest = cut_save(cut)
        tab.store(:local, "studio", cut_save(cut))
        if step is :open_damaged(_) { tab.reload() }
      }
      :change => change_kiln(tab, i)
      :reload => tab.reload()
      :fill_storage | :make_room => tab.set_storage_full(step == :fill_storage)
      :discard => if latest.take() is not none {
        tab.click("Download a backup")
        before = last_download(tab)
        answer_discard(tab, "Discard")
        tab.click("Download a backup")
        expect last_download(tab) == before
      }
    }

    expect offered(tab) == latest
  }

  tab.reload()
  expect offered(tab) == latest
}

test "whatever happens, the offer is the latest unreadable save that hasn't been discarded" (
  steps: [Step; 8],
) {
  set_time_limit(120s)
  expect_latest_on_offer(steps)
}

test "the latest is offered even if it's the same as an earlier one" {
  set_time_limit(120s)
  expect_latest_on_offer(
    [1, 2, 1, 3, 2].flat_map(cut => [Step.open_damaged(cut), :change]) + [Step.discard]
  )
}

test "the latest is offered after ten others" {
  set_time_limit(120s)
  tab = open_saved(good_save())
  for cut in 1..=11 {
    tab.store(:local, "studio", cut_save(cut))
    change_kiln(tab, cut)
  }

  expect offered(tab) == cut_save(11)
}

test "a save that's discarded before anything has been stored over it doesn't come back" {
  set_time_limit(120s)
  between = each(List<Step>(), [:fill_storage], [:fill_storage, :change])
  expect_latest_on_offer([Step.open_damaged(1)] + between + [Step.discard])
}

test "discarding a save that leaves no room for a change lets that change be stored" {
  set_time_limit(120s)
  tab = open_saved("x".repeat(4_000_000))

  // Asking about the layout moves this to Chromium, whose storage has a real limit.
  expect tab.bounding_box(css("main")).width > 0.0
  change_kiln(tab, 1)
  expect tab.is_visible("Back them up")
  answer_discard(tab, "Discard")
  expect not tab.is_visible("Back them up")
  tab.reload()
  expect offered(tab) is none and tab.value("Round shelves") == "6"
}

test "a discard is seen in other tabs, and spares a save that was damaged during its question" {
  (tab, other) = (open_saved(cut_save(1)), open_tab("/"))
  tab.click(role(:tab, "Studio"))
  tab.click("Discard it")
  tab.store(:local, "studio", cut_save(2), is_heard: false)
  tab.click("Discard")
  expect offered(tab) == cut_save(2) and offered(other) == cut_save(2)
  answer_discard(tab, "Discard")
  expect offered(other) is none
}
