import test_tabs { css, wait }
import ../rules/block { Block }
import ../rules/farm { at }
import ../rules/fixtures { booking, small_plan, small_shot, wave_plan }
import ../rules/plan { Plan }
import ../visits { open_plan }

with test_tabs

// Wake's foam is never rendered, so its three frames stay, and leave room for two of Wave's.
fn hogged_plan() -> Plan {
  var wake = small_shot(1, "Wake", frames: 3)
  wake.renders[:foam] = 5
  blocks: List<Block> = [
    booking(0, :simulation, 21, 0, 0),
    booking(0, :render(:water), 21, 0, 1, machines: 4),
    booking(1, :simulation, 20, 0, 5),
    booking(1, :render(:water), 20, 0, 6),
  ]

  small_plan([small_shot(0, "Wave", frames: 3), wake], blocks, disk: 55)
}

test "the page opens on the first pause, and names the shots that hold the space" {
  tab = open_plan(hogged_plan())
  expect tab.texts(css(".figures > *")) == [
    "At 21:20",
    "3 machines working",
    "2 starving",
    "0 frames ready",
    "50 GB on disk",
    "Disk full: Wave paused",
  ]
  expect tab.texts(css(".holder")) == ["Wake holds 30 GB for foam", "Wave holds 20 GB for water"]
}

test "the readout follows the slider" {
  tab = open_plan(hogged_plan())
  tab.type("Time of night", "{at(21, minute: 50)}")
  expect tab.texts(css(".figures > *"))
    == ["At 21:50", "1 machine working", "0 starving", "2 frames ready", "40 GB on disk"]
  tab.type("Time of night", "{at(20)}")
  expect tab.texts(css(".holder")) == ["Wake holds 10 GB for water and foam"]
}

test "the chart stacks the shots' files, and marks the pause" {
  tab = open_plan(hogged_plan())
  expect tab.attribute(css(".chart svg"), "viewBox") == "480 0 240 55"
  expect tab.attribute(css(".area.shot-0"), "d") == "M480 0H540V10H550V20H590V10H620V0H720V0"
  expect tab.attribute(css(".area.shot-1"), "d")
    == "M480 0H480V10H490V20H500V30H540V40H550V50H590V40H620V30H720V0"
  expect tab.attribute(css(".full"), "d") == "M560 55H580"
}

test "the night plays from dusk, can be paused, and stops at the review" {
  tab = open_plan(wave_plan(3))
  tab.set_frame_rate(20)
  tab.click("Play the night")
  wait(1500ms)
  tab.click("Pause")
  wait(10s)
  expect tab.has_text(css(".figures strong"), "At 21:1")
  tab.click("Play the night")
  wait(4s)
  expect tab.is_visible("At 00:00") and tab.is_visible("Play the night")
  expect tab.is_visible("No shot is holding any disk space.")
}

test "if nothing pauses, the page opens on the disk's peak" {
  // All twelve frames have been started by 21:50, and three have been freed.
  tab = open_plan(wave_plan(1))
  expect tab.is_visible("At 21:50") and tab.is_visible("90 GB on disk")
}
