import test_tabs { css }
import ../rules/fixtures { evening_plan, small_shot, wave_plan }
import ../rules/shot { FrameMinutes, Name, Pass, Shot }
import ../visits { open_plan }

with test_tabs

test "the table accounts for each job's time" {
  cells = open_plan(wave_plan(1, disk: 20)).texts(css(".jobs tbody :is(td, th)"))
  expect cells.filter(cell => not cell.is_empty()).chunks(8).map(row => row.join(" | ")) == [
    "Wave simulation | 10 min | 1 machine | 9 | 4 h | 1 h 30 min | 0 min | 2 h 21 min",
    "Wave water render | 30 min | 3 machines | 7 | 4 h | 3 h 30 min | 10 min | 0 min",
  ]
}

test "a job's second block shares its frames" {
  tab = open_plan(wave_plan(1))
  tab.click("Add a block for Wave water render")
  expect tab.texts(css(".total")) == ["12 of 12 frames"] and tab.is_focused(css("#block-2"))
}

test "a full farm refuses another block" {
  tab = open_plan(wave_plan(7))
  tab.click("Add a block for Wave simulation")
  expect tab.is_visible("There's no room. Shrink or move another block first.")
}

test "a long name doesn't cut off a job's pass" {
  name = "sq040_0110 hull slam wide shot take 0012"
  var slam = small_shot(0, name)
  slam.renders[:foam] = 5
  tab = open_plan(evening_plan([slam], from: 20))
  tab.resize(each(1280, 390), 800)
  expect tab.texts(css(".job"))
    == ["{name} simulation", "{name} water render", "{name} foam render"]
  expect not tab.overflows_horizontally(css(".jobs td:has(.job)"))
}

test "every job's whole name is inside its cell and on the screen, whatever the name and the width" {
  set_time_limit(120s)

  // The last is longer than the form allows, but a file can have it.
  names: List<Name> = [
    "Wave",
    "W".repeat(40),
    "SEQ010_SH0420_WHALE_BREACH_HERO_WIDE_V12",
    "hull slam ".repeat(12),
  ]
  renders = Map.of(Pass.all, pass => (pass, FrameMinutes(600)))
  shots = List.filled_by(8, id => Shot { ..small_shot(id, names[id % names.size]), renders })
  tab = open_plan(evening_plan(shots, from: 20))
  width = each(320, 390, 768, 1280)
  tab.resize(width, 8000)
  (labels, cells) = (tab.bounding_boxes(css(".job")), tab.bounding_boxes(css(".jobs td:has(.job)")))
  expect labels.size == 40 and not tab.overflows_horizontally(css(".jobs td"))
  for row, job in labels {
    cell = cells[row]
    expect cell.x <= job.x and job.x + job.width <= min(cell.x + cell.width, F64(width))
    expect cell.y <= job.y and job.y + job.height <= cell.y + cell.height
  }
}
