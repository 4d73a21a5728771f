// Who goes first when several machines want the same frame or the same space.
import test_tabs { css }
import ./rules/block { Block }
import ./rules/farm { at }
import ./rules/fixtures { block_for, dam_plan, evening_plan, small_shot, wave_plan }
import ./visits { block_label, open_plan }

with test_tabs

test "a shot that's moved up the list gets the last of the disk" {
  blocks: List<Block> = [block_for(0, :simulation, 20, 0, 0), block_for(1, :simulation, 20, 0, 1)]
  tab = open_plan(
    evening_plan([small_shot(0, "Wave"), small_shot(1, "Wake")], blocks: blocks, disk: 30, from: 20)
  )
  expect tab.is_visible("Disk full: Wake paused")
  tab.press_in("Move Wake", "space")
  for key in ["up", "space"] { tab.press(key) }
  expect tab.texts(css(".outcome h3")) == ["Wake", "Wave"]
  expect tab.is_visible("Disk full: Wave paused")
}

test "of two blocks that end together, the higher gets a frame first, even after a reload" {
  // Block 1 is older, but block 0 is higher up, and takes the frame at 20:10.
  first = wave_plan(1).with_shot(small_shot(0, "Wave", frames: 2)).without_block(0)
  simulated = first.with_block(2, block_for(0, :simulation, 20, 0, 3)) else panic("it's free")
  tab = open_plan(
    simulated.with_block(0, block_for(0, :render(:water), 20, 0, 0)) else panic("it's free")
  )
  tab.press_in(css("#block-2"), "shift+left")
  tab.reload()
  expect block_label(tab, 2) == "Wave simulation, 20:00 to 23:45, 1 machine"
  expect tab.attribute(css("#block-1 .mark-working"), "d") == "M500 1.5h28.75"
  expect tab.attribute(css("#block-0 .mark-working"), "d") == "M490 0.5h28.75"
}

test "two calendars that look the same have the same review" {
  // Frames are simulated by 20:10 and 20:20, and the short block only has time for the first.
  long = block_for(0, :render(:water), 20, 21, 1)
  short = Block { ..block_for(0, :render(:water), 20, 21, 2), end: at(20, minute: 45) }
  (older, newer) = each((short, long), (long, short))
  blocks: List<Block> = [block_for(0, :simulation, 20, 0, 0), older, newer]
  tab = open_plan(evening_plan([small_shot(0, "Wave", frames: 2)], blocks: blocks, from: 20))
  expect tab.texts(css(".total")) == ["2 of 2 frames"]
}

test "the machine whose unbroken booking ends soonest gets a frame first" {
  blocks: List<Block> = [
    block_for(0, :render(:water), 19, 20, 1),
    block_for(0, :render(:water), 20, 23, 1),
    block_for(0, :render(:water), 19, 21, 2),
  ]
  tab = open_plan(dam_plan(blocks, frames: 2, sim_minutes: 30))
  expect tab.attribute(css("#block-3 .mark-working"), "d") == "M450 2.5h68.75"
  expect tab.texts(css(".verdict")) == ["Finishes at 21:10."]

  // With the cut after the first frame's time, the block that ends soonest still has to wait.
  tab.focus(css("#block-2"))
  for _ in 0..3 { tab.click("Start later") }
  tab.focus(css("#block-1"))
  for _ in 0..3 { tab.click("End later") }
  expect tab.attribute(css("#block-3 .mark-working"), "d") == "M450 2.5h68.75"
  expect tab.texts(css(".verdict")) == ["Finishes at 21:10."]
}
