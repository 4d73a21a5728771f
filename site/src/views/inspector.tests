import test_tabs { BrowserTab, css, open_tab }
import ../rules/block { Block }
import ../rules/examples { Example }
import ../rules/farm { at }
import ../rules/fixtures { block_for, dam_plan, evening_plan, small_shot, wave_plan }
import ../rules/shot { Shot }
import ../visits { block_label, open_plan }

with test_tabs

test "the buttons change the selected block's hours and machines" {
  tab = open_plan(wave_plan(2))
  tab.focus(css("#block-1"))
  for button in ["Start later", "End earlier", "End earlier", "More machines"] { tab.click(button) }
  expect tab.texts(css(".stepper output")) == ["From 20:15", "To 23:30", "3 machines"]
  for button in ["Start earlier", "End later", "Fewer machines"] { tab.click(button) }
  expect block_label(tab, 1) == "Wave water render, 20:00 to 23:45, 2 machines"
}

test "a block on the last machine grows upward" {
  low = wave_plan(1).with_block(1, block_for(0, :render(:water), 20, 0, 7)) else panic("it's free")
  tab = open_plan(low)
  tab.focus(css("#block-1"))
  tab.click("More machines")
  expect tab.is_visible("2 machines")
}

test "a block that's hemmed in below grows into the free machine above" {
  blocks: List<Block> = [
    block_for(0, :render(:water), 20, 0, 1, machines: 2),
    block_for(0, :simulation, 20, 0, 3, machines: 5),
  ]
  tab = open_plan(evening_plan([small_shot(0, "Wave")], blocks: blocks, from: 20))
  tab.focus(css("#block-0"))
  tab.click("More machines")
  expect block_label(tab, 0) == "Wave water render, 20:00 to 00:00, 3 machines"
}

test "a second machine doesn't make a simulation end any sooner" {
  tab = open_plan(wave_plan(3))
  expect tab.is_visible("Finishes at 22:30.")
  tab.focus(css("#block-0"))
  tab.click("More machines")
  expect tab.is_visible("Finishes at 22:30.")
  expect tab.attribute(css("#block-0 .mark-spare"), "d") == "M480 1.5h120.00"
}

test "a second machine doesn't speed up a simulation that's been split" {
  // The frames end at 21:10, 22:20 and 23:30, and the split is at 22:00.
  tab = open_plan(wave_plan(1).with_shot(Shot { ..small_shot(0, "Wave"), sim_minutes: 70 }))
  tab.focus(css("#block-0"))
  tab.click("Split")
  on_one_machine = tab.texts(css(".total"))
  tab.click("Add a block for Wave simulation")
  expect block_label(tab, 3) == "Wave simulation, 20:00 to 00:00, 1 machine"
  expect tab.texts(css(".total")) == on_one_machine
  expect on_one_machine == ["3 of 12 frames"]
}

test "a frame that runs on into a simulation's next block is shown as work there" {
  tab = open_plan(wave_plan(1).with_shot(Shot { ..small_shot(0, "Wave"), sim_minutes: 70 }))
  tab.focus(css("#block-0"))
  tab.click("Split")
  expect tab.attribute(css("#block-0 .mark-working"), "d") == "M480 0.5h68.75M550 0.5h48.75"
  expect tab.attribute(css("#block-2 .mark-working"), "d") == "M600 0.5h18.75M620 0.5h68.75"
  expect tab.texts(css(".jobs tbody :is(td, th)"))[3..6] == ["3", "4 h", "3 h 30 min"]
  expect tab.count(css(".problem.spare")) == 0
  tab.type("Time of night", "{at(22, minute: 5)}")
  expect tab.texts(css(".figures > *"))[1] == "1 machine working"
}

test "a render that's split keeps its frames, and draws them across the cut" {
  tab = open_plan(dam_plan([block_for(0, :render(:water), 19, 23, 1, machines: 3)]))
  expect tab.texts(css(".total")) == ["9 of 48 frames"]
  tab.focus(css("#block-1"))
  tab.click("Split")
  expect tab.texts(css(".total")) == ["9 of 48 frames"]

  // 21:00 is minute 540. Frames 4 to 6 leave no gap there, and end at 21:22, 21:24 and 21:26.
  expect tab.attribute(css("#block-1 .mark-working"), "d")
    == "M422 1.5h68.75M492 1.5h48.00M424 2.5h68.75M494 2.5h46.00M426 3.5h68.75M496 3.5h44.00"
  expect tab.attribute(css("#block-2 .mark-working"), "d")
    == "M540 1.5h20.75M562 1.5h68.75M540 2.5h22.75M564 2.5h68.75M540 3.5h24.75M566 3.5h68.75"
  expect tab.texts(css(".jobs tbody :is(td, th)"))[12..15] == ["9", "12 h", "10 h 30 min"]
  tab.type("Time of night", "{at(21, minute: 23)}")
  expect tab.texts(css(".figures > *"))[1..4]
    == ["3 machines working", "0 starving", "4 frames ready"]
}

test "a block is split, and one half is removed" {
  tab = open_plan(wave_plan(2))
  tab.focus(css("#block-1"))
  tab.click("Split")
  expect block_label(tab, 1) == "Wave water render, 20:00 to 22:00, 2 machines"
  tab.click("Remove")
  expect block_label(tab, 2) == "Wave water render, 22:00 to 00:00, 2 machines"
  expect tab.texts(css(".total")) == ["8 of 12 frames"] and not tab.is_visible("Split")
}

// Presses Tab until this button has the focus, or gives up.
fn tab_to(tab: BrowserTab, button: Str) {
  for _ in 0..8 {
    if tab.is_focused(button) { return }
    tab.press("tab")
  }
}

test "a block in the middle of the calendar can be split from the keyboard" {
  tab = open_tab("/")
  tab.press_in(css("#block-3"), "enter")
  tab_to(tab, "Split")
  tab.press("enter")
  expect block_label(tab, 3) == "Bow wake simulation, 19:00 to 23:30, 1 machine"
}

test "the keyboard gets from every block to all of its own buttons, and back" {
  set_time_limit(120s)
  tab = open_tab("/")
  buttons = [
    "Start earlier", "Start later", "End earlier", "End later", "Fewer machines", "More machines",
    "Split", "Remove",
  ]

  plan = Example.busy.plan()
  for id, block in plan.blocks {
    tab.press_in(css("#block-{id}"), if id % 2 == 0 { "enter" } else { "space" })
    expect tab.count(css(".inspector button")) == buttons.size
    for button in buttons {
      tab.press("tab")
      expect tab.is_focused(button)
    }

    expect tab.texts(css(".inspector strong")) == [plan.job_name(block.job)]
    tab.press("escape")
    expect tab.is_focused(css("#block-{id}"))
  }
}
