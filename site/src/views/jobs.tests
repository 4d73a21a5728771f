import test_tabs { css }
import ../rules/fixtures { small_plan, small_shot, wave_plan }
import ../visits { open_plan }

with test_tabs

test "the table accounts for each job's time" {
  cells = open_plan(wave_plan(1, disk: 20)).texts(css(".jobs tbody :is(td, th)"))
  expect cells.filter(cell => not cell.is_empty()).chunks(8).map(row => row.join(" | ")) == [
    "Wave simulation | 10 min | 1 machine | 9 | 4 h | 1 h 30 min | 0 min | 2 h 21 min",
    "Wave water render | 30 min | 3 machines | 7 | 4 h | 3 h 30 min | 10 min | 0 min",
  ]
}

test "a job's second block shares its frames" {
  tab = open_plan(wave_plan(1))
  tab.click("Add a block for Wave water render")
  expect tab.texts(css(".total")) == ["12 of 12 frames"] and tab.is_focused(css("#block-2"))
}

test "a full farm refuses another block" {
  tab = open_plan(wave_plan(7))
  tab.click("Add a block for Wave simulation")
  expect tab.is_visible("There's no room. Shrink or move another block first.")
}

test "a long name doesn't cut off a job's pass" {
  name = "sq040_0110 hull slam wide shot take 0012"
  var slam = small_shot(0, name)
  slam.renders[:foam] = 5
  tab = open_plan(small_plan([slam], []))
  tab.resize(each(1280, 390), 800)
  expect tab.texts(css(".job"))
    == ["{name} simulation", "{name} water render", "{name} foam render"]
  expect not tab.overflows_horizontally(css(".jobs td:has(.job)"))
}
