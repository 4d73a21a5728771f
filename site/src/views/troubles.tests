import test_tabs { css }
import ../rules/block { Block }
import ../rules/farm { Farm, at }
import ../rules/fixtures {
  begun_dam, begun_plan, block_for, evening_plan, numbered_plan, reef, reef_plan, small_shot,
  wave_plan,
}
import ../rules/plan { Plan }
import ../rules/shot { Progress, Shot }
import ../visits { block_label, expect_saved, notices, open_plan, saved_plan }

with test_tabs

fn troubles(plan: Plan) -> List<Text> { open_plan(plan).texts(css(".problem h3, .problem p")) }

test "a good night has nothing in the way" {
  expect open_plan(wave_plan(3))
    .is_visible("Nothing pauses for disk space, and no render starves for long.")
}

test "a full disk is reported with its holders and the time that's lost" {
  // From 20:20 the simulation waits 20 minutes of every 30, seven times, and then one more minute.
  expect troubles(wave_plan(1, disk: 20)) == [
    "The disk fills at 20:20",
    "The space is held by Wave (up to 20 GB). By 23:51 it has paused Wave for 2 h 21 min.",
  ]
}

test "a disk that fills twice is reported twice, and a tall simulation's pause counts once" {
  blocks: List<Block> = [
    block_for(0, :simulation, 20, 21, 0, machines: 2),
    block_for(1, :simulation, 23, 0, 0),
  ]
  plan =
    evening_plan([small_shot(0, "Wave"), small_shot(1, "Wake")], blocks: blocks, disk: 30, from: 20)
  expect open_plan(plan).texts(css(".full_disk p")) == [
    "The space is held by Wave (up to 30 GB). By 20:51 it has paused Wave for 21 min.",
    "The space is held by Wave (up to 30 GB). By 23:51 it has paused Wake for 51 min.",
  ]
}

// Reef fills the disk first, but has freed it by 21:00. Wake then holds all of it until morning.
fn relay_plan() -> Plan {
  var shots: List<Shot> = [
    small_shot(0, "Reef"),
    small_shot(1, "Wake", frames: 40),
    small_shot(2, "Pool", frames: 40),
  ]
  for position, water in [10, 30, 5] {
    shots[position].sim_minutes = 5
    shots[position].renders[:water] = water
  }

  numbered_plan(Farm { machines: 8, disk: 100, opens: at(19), review: at(9) }, shots, [
    block_for(0, :simulation, 19, 21, 0),
    block_for(0, :render(:water), 20, 22, 1, machines: 2),
    Block { ..block_for(1, :simulation, 20, 22, 3), start: at(20, minute: 15) },
    block_for(1, :render(:water), 7, 9, 4),
    block_for(2, :simulation, 22, 7, 5),
    block_for(2, :render(:water), 22, 7, 6),
  ])
}

test "a shot that takes the disk over from another is named first, if it holds it for longer" {
  tab = open_plan(relay_plan())
  expect tab.texts(css(".full_disk :is(h3, p)")) == [
    "The disk fills at 19:50",
    "The space is held by Wake (up to 100 GB) and Reef (up to 100 GB). By 06:56 it has paused "
      + "Reef for 20 min, Wake for 51 min and Pool for 8 h 56 min.",
  ]

  for label in ["Edit Wake", "Remove shot"] { tab.click(label) }
  expect tab.texts(css(".full_disk :is(h3, p)")) == [
    "The disk fills at 19:50",
    "The space is held by Reef (up to 100 GB). By 20:10 it has paused Reef for 20 min.",
  ]
}

test "a render with too many machines is told how many can be fed" {
  // Three machines wait for 60 minutes between them, and four more for 120 each, out of 7 × 240.
  expect troubles(wave_plan(7)) == [
    "Wave water render starves 32% of the time",
    "It outruns the simulation, which can feed only 3 machines.",
  ]
}

test "a late, tall simulation starves its render and wastes a machine" {
  late = wave_plan(1).with_block(0, block_for(0, :simulation, 22, 0, 4, machines: 2))
  expect troubles(late else panic("it's free")) == [
    "Wave water render starves 54% of the time",
    "It's booked for hours when the simulation has no new frames for it.",
    "Wave simulation wastes 2 h of machine time",
    "Each frame needs the one before, so a second machine can't help.",
  ]
}

test "a frame that's larger than the disk is blamed, and not the empty disk" {
  expect troubles(wave_plan(1, disk: 9))[..3] == [
    "Wave simulation can't start",
    "One frame is 10 GB, which is more than the whole disk.",
    "Wave water render starves 87% of the time",
  ]
}

test "Show goes to the minute or the block" {
  tab = open_plan(wave_plan(7, disk: 20))
  tab.type("Time of night", "{at(23)}")
  tab.click(css(".full_disk button"))
  expect tab.is_visible("At 20:20")
  tab.click(css(".starving button"))
  expect tab.is_visible("7 machines")
}

test "an unbooked job is booked in one click" {
  tab = open_plan(wave_plan(1).without_block(1))
  tab.click("Book Wave water render")
  expect block_label(tab, 1) == "Wave water render, 20:00 to 22:45, 3 machines"
  expect tab.texts(css(".total")) == ["12 of 12 frames"]
}

test "a night that's merely short of time isn't called trouble-free" {
  advice = "But some blocks end too soon. Make them longer, or make a render taller."
  tab = open_plan(wave_plan(1))
  expect tab.is_visible(advice)
  tab.press_in(css("#block-1"), "shift+down")
  expect not tab.is_visible(advice)
}

test "starving is blamed on the disk only if it happens during the pauses" {
  // With room for one frame, the second machine waits through every pause.
  tab = open_plan(wave_plan(2, disk: 10))
  expect tab.texts(css(".starving p")) == ["Its simulation is paused by the full disk."]

  brief = wave_plan(1, disk: 20).with_block(0, block_for(0, :simulation, 20, 21, 0))
  expect troubles(brief else panic("it's free")).last()
    == "It's booked for hours when the simulation has no new frames for it."
}

test "a render that only just keeps up isn't told that it outruns the simulation" {
  // Three machines are just right, and have no warning when the disk is large.
  expect open_plan(wave_plan(3, disk: 20)).texts(css(".starving p"))
    == ["Its simulation is paused by the full disk."]
}

test "an empty disk is never called full" {
  tab = open_plan(wave_plan(1, disk: 9))
  expect tab.texts(css(".starving p")) == ["Its simulation can't start."]
  expect tab.texts(css(".figures > *"))[4..] == ["0 GB on disk", "Too large for the disk: Wave"]
}

test "Book doesn't put a render before its simulation" {
  late = evening_plan(
    [small_shot(0, "Wave", frames: 3)],
    blocks: [block_for(0, :simulation, 22, 0, 0)],
    from: 20,
  )
  tab = open_plan(late)
  tab.click("Book Wave water render")
  expect tab.texts(css(".total")) == ["3 of 3 frames"]
  expect block_label(tab, 1) == "Wave water render, 22:00 to 23:15, 3 machines"
}

test "a shot that's too long for the night isn't told to get more machines" {
  // The simulation and the render already have the whole night, and machines to spare.
  tab = open_plan(wave_plan(3).with_shot(small_shot(0, "Wave", frames: 22)))
  expect tab.texts(css(".problem h3, .problem p")) == [
    "Wave can't finish tonight",
    "It takes 4 h 10 min on any number of machines, and the night has 4 h.",
  ]

  expect open_plan(wave_plan(3).with_shot(small_shot(0, "Wave", frames: 21)))
    .is_visible("Finishes at 00:00.")
}

test "only the work that's left can make a shot too long for the night" {
  tab = open_plan(begun_plan(dam: begun_dam(simulated: 7, water: 0, foam: 0)))
  expect tab.texts(css(".too_long h3, .too_long p")) == [
    "Dam can't finish tonight",
    "It takes 4 h 10 min on any number of machines, and the night has 4 h.",
  ]
  expect tab.count(css(".head-start")) == 0
  expect open_plan(begun_plan(dam: begun_dam(simulated: 8, water: 0, foam: 0)))
      .count(css(".too_long"))
    == 0
}

test "a job with no frames left isn't asked for" {
  expect troubles(begun_plan(dam: begun_dam(simulated: 30, water: 20, foam: 30))) == [
    "Dam water render isn't booked",
    "No more than 20 frames of the shot can be ready without it.",
  ]
}

test "a shot that was finished before tonight holds nothing and has no warning" {
  // Its frames may even be larger than the disk.
  plan = evening_plan([begun_dam(simulated: 30, water: 30, foam: 30)], disk: each(200, 9))
  tab = open_plan(plan.with_block(0, block_for(0, :simulation, 19, 23, 0)) else panic("it's free"))
  expect tab.texts(css(".outcome small")) == ["30 from before tonight", "Finished before tonight."]
  expect tab.is_visible("No shot is holding any disk space.") and tab.count(css(".problem")) == 0
  tab.press_in(css("#block-0"), "delete")
  expect tab.count(css(".problem")) == 0
}

test "an unbooked render that can come later is reported, but not as one that the review needs" {
  tab = open_plan(reef_plan(shot: reef(later: [:mist])))
  tab.press_in(css("#block-2"), "delete")
  expect tab.texts(css(".total")) == ["12 of 12 frames"]
  expect tab.texts(css(".outcome small")) == ["mist can come later", "Finishes at 21:20."]
  expect tab.texts(css(".problem h3, .problem p")) == [
    "Reef mist render isn't booked",
    "It can come later, but the frames that it hasn't rendered stay on the disk.",
  ]
}

test "a render that can come later can still fill the disk, and is named as holding it" {
  tab = open_plan(reef_plan(shot: reef(later: [:mist]), disk: 8).without_block(2))
  expect tab.texts(css(".total")) == ["4 of 12 frames"]
  expect tab.texts(css(".verdict")) == ["The simulation stops after frame 4."]
  expect tab.texts(css(".full_disk h3")) == ["The disk fills at 19:40"]
  tab.type("Time of night", "{at(22)}")
  expect tab.texts(css(".holder")) == ["Reef holds 8 GB for mist"]
}

test "a ticked render that's longer than the night has no warning, and Book finds it no room" {
  var shot = reef(later: [:mist])
  shot.renders[:mist] = 300
  tab = open_plan(reef_plan(shot: shot))
  expect tab.texts(css(".total")) == ["12 of 12 frames"] and tab.count(css(".problem")) == 0
  tab.press_in(css("#block-2"), "delete")
  expect tab.texts(css(".problem h3")) == ["Reef mist render isn't booked"]
  tab.click("Book Reef mist render")
  expect notices(tab) == ["There's no room. Shrink or move another block first."]
  expect_saved(tab, reef_plan(shot: shot).without_block(2))
}

test "Book starts a render at once if it has earlier frames waiting, and otherwise with its simulation" {
  var earlier = Progress { simulated: 6 }
  earlier.rendered[:water] = 2
  earlier.rendered[:mist] = 6
  simulation = block_for(0, :simulation, 21, 22, 0)
  tab = open_plan(evening_plan([Shot { ..reef(), earlier }], blocks: [simulation]))
  tab.click("Book Reef water render")
  expect tab.texts(css(".total")) == ["6 of 12 frames"]
  tab.click("Book Reef mist render")
  expect tab.texts(css(".total")) == ["11 of 12 frames"]
  expect saved_plan(tab).blocks.values() == [
    simulation,
    Block { ..block_for(0, :render(:water), 19, 22, 1, machines: 2), end: at(22, minute: 30) },
    block_for(0, :render(:mist), 21, 23, 3, machines: 5),
  ]
}
