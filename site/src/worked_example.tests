// README.md's worked example, step by step. Change the two together.
import test_tabs { BrowserTab, css, open_tab }
import ./visits { block_label, saved_plan }

with test_tabs

// The review's total, and what it says under the shot.
fn review_lines(tab: BrowserTab) -> List<Text> { tab.texts(css(".total, .outcome small")) }

test "the worked example runs as it's shown" {
  set_time_limit(120s)
  tab = open_tab("/")
  for label in ["Examples", "An empty farm", "Farm"] { tab.click(label) }
  tab.type("Machines", "8")
  tab.type("Disk, in gigabytes", "60")
  tab.type("The review starts", "23:00")
  for label in ["Save", "Add a shot"] { tab.click(label) }

  tab.type("Name", "Reef")
  tab.type("Frames", "12")
  tab.type("Minutes to simulate a frame", "10")
  tab.type("Gigabytes for a frame", "10")
  expect tab.value("Water") == "20"
  tab.type("Mist", "60")
  tab.click("Save")
  expect tab.texts(css(".total")) == ["0 of 12 frames"] and tab.count(css(".unbooked")) == 3

  for job in ["simulation", "water render", "mist render"] { tab.click("Book Reef {job}") }
  expect block_label(tab, 0) == "Reef simulation, 19:00 to 21:00, 1 machine"
  expect block_label(tab, 1) == "Reef water render, 19:00 to 21:30, 2 machines"
  expect block_label(tab, 2) == "Reef mist render, 19:00 to 23:00, 5 machines"
  expect saved_plan(tab).blocks.values().map(block => block.top + 1) == [1, 2, 4]
  expect review_lines(tab) == ["11 of 12 frames", "The simulation stops after frame 11."]
  expect tab.is_visible("The disk fills at 20:00")
  expect tab.texts(css(".holder")) == ["Reef holds 60 GB for mist"]

  tab.focus(css("#block-0"))
  expect tab.is_visible("To 21:00")
  for _ in 0..2 { tab.click("End later") }
  expect review_lines(tab) == ["11 of 12 frames", "12 simulated, but short of water renders."]

  tab.focus(css("#block-1"))
  tab.click("End later")
  expect tab.is_visible("To 21:45")
  expect review_lines(tab) == ["12 of 12 frames", "Finishes at 22:20."]

  for label in ["Undo", "Undo", "Undo", "Plan the next night"] { tab.click(label) }
  expect review_lines(tab) == ["12 of 12 frames", "11 from before tonight", "Finishes at 20:10."]
}
