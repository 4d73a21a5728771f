import test_tabs { css }
import ../rules/fixtures { wave_plan }
import ../visits { open_plan }

with test_tabs

test "an example replaces the plan, until it's undone" {
  tab = open_plan(wave_plan(1))
  tab.click("Examples")
  tab.click("Too many machines")

  // The mist has one machine from 19:06, and takes half an hour over each frame.
  expect tab.texts(css(".total")) == ["27 of 120 frames"]
  tab.click("Undo")
  expect tab.texts(css(".total")) == ["7 of 12 frames"]
}

test "a plan that an example replaced can be brought back after a reload" {
  tab = open_plan(wave_plan(1))
  tab.click("Examples")
  tab.click("Too many machines")
  tab.reload()
  tab.click("Earlier plans")
  tab.click("Wave: 7 of 12 frames")
  expect tab.texts(css(".total")) == ["7 of 12 frames"]
}

test "the morning report is copied as text" {
  tab = open_plan(wave_plan(1))
  tab.click("Share")
  tab.click("Copy the morning report")
  expect tab.copied()
    == "Ready for the 00:00 review: 7 of 12 frames\nWave: 7 of 12. 12 simulated, but short of water renders."
}

test "a plan that's downloaded can be opened again, but not if it's damaged" {
  tab = open_plan(wave_plan(1))
  tab.click("Share")
  tab.click("Download the plan")
  file = tab.downloads()[0]
  tab.click("Examples")
  tab.click("An empty farm")

  tab.add_file("bad.json", "application/json", file.body.replace("30", "0"))
  tab.type(css("input[type=file]"), "bad.json")
  expect tab.is_visible("That file isn't a plan that this page can use.")
  tab.add_file("night.json", "application/json", file.body)
  tab.type(css("input[type=file]"), "night.json")
  expect tab.texts(css(".total")) == ["7 of 12 frames"]
}
