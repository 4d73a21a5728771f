import test_tabs { css }
import ../rules/farm { at }
import ../rules/fixtures { begun_dam, begun_plan, evening_plan, reef_plan, wave_plan }
import ../visits { alerts, block_label, expect_saved, open_plan, store_plan }

with test_tabs

test "an earlier review trims the blocks, after a warning, and brings the playhead with it" {
  tab = open_plan(wave_plan(3))
  tab.type("Time of night", "{at(23)}")
  tab.click("Farm")
  tab.type("The review starts", "22:00")
  tab.type("Machines", "2")
  expect tab.is_visible("Blocks that no longer fit will be trimmed or removed.")
  tab.click("Save")
  expect block_label(tab, 1) == "Wave water render, 20:00 to 22:00, 1 machine"
  expect tab.texts(css(".total")) == ["3 of 12 frames"]
  expect tab.is_visible("Ready for the 22:00 review") and tab.is_visible("At 22:00")
}

test "a night can't end before it starts" {
  tab = open_plan(wave_plan(3))
  tab.click("Farm")
  tab.type("The night starts", "02:00")
  tab.click("Save")
  expect tab.is_visible("The review has to be at least an hour after the night starts.")
  tab.press("escape")
  expect tab.is_disabled("Undo")
}

test "the disk can shrink to just hold the files from before tonight, and no further" {
  tab = open_plan(begun_plan())
  tab.click("Farm")
  tab.type("Disk, in gigabytes", "119")
  tab.click("Save")
  expect alerts(tab) == ["The files from before tonight need 120 GB, and the disk has 119 GB."]
  expect_saved(tab, begun_plan())

  tab.type("Disk, in gigabytes", "120")
  tab.click("Save")
  expect_saved(tab, evening_plan([begun_dam()], disk: 120))
}

test "too many machines are refused with the number that's allowed" {
  tab = open_plan(wave_plan(1))
  tab.click("Farm")
  tab.type("Machines", "100")
  tab.click("Save")
  expect alerts(tab) == ["Enter 1 to 64 machines."]
  expect_saved(tab, wave_plan(1))
}

test "the form shows one alert at a time" {
  too_short = "The review has to be at least an hour after the night starts."
  tab = open_plan(reef_plan())
  tab.click("Farm")
  tab.type("Machines", "3")
  expect alerts(tab) == ["Blocks that no longer fit will be trimmed or removed."]
  tab.type("The review starts", "19:30")
  expect alerts(tab) == [too_short]
  tab.type("Machines", "0")
  tab.click("Save")
  expect alerts(tab) == ["Enter 1 to 64 machines."]
  tab.type("Machines", "3")
  expect alerts(tab) == [too_short]

  store_plan(tab, reef_plan(disk: 400))
  tab.type("Machines", "0")
  tab.click("Save")
  expect alerts(tab) == ["The farm has been changed in another tab. Cancel, and open it again."]
}
