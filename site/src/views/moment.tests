import test_tabs { css, wait }
import ../rules/block { Block }
import ../rules/farm { at }
import ../rules/fixtures { block_for, evening_plan, small_shot, wave_plan }
import ../rules/plan { Plan }
import ../rules/shot { Shot }
import ../visits { open_plan }

with test_tabs

// Wake's foam is never rendered, so its three frames stay, and leave room for two of Wave's.
fn hogged_plan() -> Plan {
  var wake = small_shot(1, "Wake", frames: 3)
  wake.renders[:foam] = 5
  blocks: List<Block> = [
    block_for(0, :simulation, 21, 0, 0),
    block_for(0, :render(:water), 21, 0, 1, machines: 4),
    block_for(1, :simulation, 20, 0, 5),
    block_for(1, :render(:water), 20, 0, 6),
  ]

  evening_plan([small_shot(0, "Wave", frames: 3), wake], blocks: blocks, disk: 55, from: 20)
}

test "the page opens on the first pause, and names the shots that hold the space" {
  tab = open_plan(hogged_plan())
  expect tab.texts(css(".figures > *")) == [
    "At 21:20",
    "3 machines working",
    "2 starving",
    "0 frames ready",
    "50 GB on disk",
    "Disk full: Wave paused",
  ]
  expect tab.texts(css(".holder")) == ["Wake holds 30 GB for foam", "Wave holds 20 GB for water"]
}

test "the readout follows the slider" {
  tab = open_plan(hogged_plan())
  tab.type("Time of night", "{at(21, minute: 50)}")
  expect tab.texts(css(".figures > *"))
    == ["At 21:50", "1 machine working", "0 starving", "2 frames ready", "40 GB on disk"]
  tab.type("Time of night", "{at(20)}")
  expect tab.texts(css(".holder")) == ["Wake holds 10 GB for water and foam"]
}

test "a frame is counted as ready, and leaves the disk, in the minute that its render ends" {
  tab = open_plan(wave_plan(1))
  tab.type("Time of night", "{at(20, minute: 39)}")
  expect tab.texts(css(".figures > *"))[3..] == ["0 frames ready", "40 GB on disk"]

  // The fifth frame takes the space that the first one leaves.
  tab.type("Time of night", "{at(20, minute: 40)}")
  expect tab.texts(css(".figures > *"))[3..] == ["1 frame ready", "40 GB on disk"]
}

// The shots' ids aren't their places in the list. The disk is full once three of them have a frame
// on it, and Pool hasn't started by then. Only Surf's spray and mist are ever rendered.
fn jammed_plan() -> Plan {
  var surf = Shot { ..small_shot(0, "Surf"), frame_size: 25 }
  surf.renders[:foam] = 5
  surf.renders[:spray] = 5
  surf.renders[:mist] = 20
  blocks: List<Block> = [
    block_for(0, :simulation, 20, 0, 0),
    block_for(0, :render(:spray), 20, 0, 1),
    block_for(0, :render(:mist), 20, 0, 2),
    block_for(7, :simulation, 20, 0, 3, machines: 2),
    block_for(2, :simulation, 20, 21, 5),
    block_for(1, :simulation, 22, 0, 5),
  ]

  shots: List<Shot> = [small_shot(7, "Wave"), small_shot(1, "Pool"), surf, small_shot(2, "Wake")]
  evening_plan(shots, blocks: blocks, disk: 45, from: 20)
}

test "every paused shot is named once, and no other" {
  tab = open_plan(jammed_plan())
  expect tab.texts(css(".figures .paused")) == ["Disk full: Wave, Surf and Wake paused"]
  expect tab.texts(css(".full_disk p")) == [
    "The space is held by Surf (up to 25 GB), Wave (up to 10 GB) and Wake (up to 10 GB). "
      + "By 23:51 it has paused Wave for 3 h 41 min, Pool for 1 h 51 min, Surf for 3 h 41 min and Wake for 41 min.",
  ]

  tab.type("Time of night", "{at(22)}")
  expect tab.texts(css(".figures .paused")) == ["Disk full: Wave, Pool and Surf paused"]
}

test "each render is named until it has finished the shot's oldest frame" {
  tab = open_plan(jammed_plan())
  for (minute, passes) in [
    (14, "water, foam, spray and mist"),
    (15, "water, foam and mist"),
    (29, "water, foam and mist"),
    (30, "water and foam"),
  ] {
    tab.type("Time of night", "{at(20, minute: minute)}")
    expect tab.texts(css(".holder")) == [
      "Surf holds 25 GB for {passes}",
      "Wave holds 10 GB for water",
      "Wake holds 10 GB for water",
    ]
  }
}

test "the chart gives each layer its own shot's color" {
  tab = open_plan(jammed_plan())
  for (id, top) in [(7, 10), (1, 10), (0, 35), (2, 45)] {
    expect tab.attribute(css(".area.shot-{id}"), "d") == "M480 0H480V{top}H720V0"
  }
}

test "the chart stacks the shots' files, and marks the pause" {
  tab = open_plan(hogged_plan())
  expect tab.attribute(css(".chart svg"), "viewBox") == "480 0 240 55"
  expect tab.attribute(css(".area.shot-0"), "d") == "M480 0H540V10H550V20H590V10H620V0H720V0"
  expect tab.attribute(css(".area.shot-1"), "d")
    == "M480 0H480V10H490V20H500V30H540V40H550V50H590V40H620V30H720V0"
  expect tab.attribute(css(".full"), "d") == "M560 55H580"
}

test "the night plays from dusk, can be paused, and stops at the review" {
  tab = open_plan(wave_plan(3))
  tab.set_frame_rate(20)
  tab.click("Play the night")
  wait(1500ms)
  tab.click("Pause")
  wait(10s)
  expect tab.has_text(css(".figures strong"), "At 21:1")
  tab.click("Play the night")
  wait(4s)
  expect tab.is_visible("At 00:00") and tab.is_visible("Play the night")
  expect tab.is_visible("No shot is holding any disk space.")
}

test "if nothing pauses, the page opens on the disk's peak" {
  // All twelve frames have been started by 21:50, and three have been freed.
  tab = open_plan(wave_plan(1))
  expect tab.is_visible("At 21:50") and tab.is_visible("90 GB on disk")
}
