import test_tabs { becomes_true, css, open_tab, wait }
import ../rules/fixtures { wave_plan }
import ../visits { block_label, open_plan }

with test_tabs

test "the search gets every frame ready, and is one step to undo" {
  tab = open_plan(wave_plan(1).without_block(0))
  tab.click("Improve the plan")
  expect becomes_true(5s, () => tab.is_visible("12 more frames will be ready."))
  expect tab.texts(css(".total")) == ["12 of 12 frames"] and tab.is_disabled("Improve the plan")
  tab.click("Undo")
  expect tab.texts(css(".total")) == ["0 of 12 frames"] and tab.is_disabled("Undo")
}

test "a search that gains no frames leaves the plan alone" {
  tab = open_plan(wave_plan(2, disk: 9))
  tab.click("Improve the plan")
  expect becomes_true(
    5s,
    () => tab.is_visible("No small change was found that gets more frames ready."),
  )
  expect block_label(tab, 1) == "Wave water render, 20:00 to 00:00, 2 machines"
  expect tab.is_disabled("Undo")
}

test "Undo during a search stops it, and takes it back" {
  tab = open_tab("/")
  before = tab.texts(css(".total"))
  tab.click("Improve the plan")
  expect becomes_true(5s, () => tab.texts(css(".total")) != before)
  tab.click("Undo")
  wait(2s)
  expect tab.texts(css(".total")) == before and tab.is_visible("Improve the plan")
}

test "an edit during a search stops it, and isn't overwritten" {
  tab = open_tab("/")
  tab.click("Improve the plan")
  tab.press_in(css("#block-9"), "delete")
  wait(2s)
  expect tab.count(css(".block")) == 9 and tab.is_visible("Improve the plan")
}
