import test_tabs { BrowserTab, becomes_true, css, open_tab, wait }
import ../rules/fixtures {
  begun_dam, begun_plan, block_for, evening_plan, hero_and_wake, reef, reef_plan, short_of_mist,
  small_shot, wave_plan,
}
import ../rules/plan { Plan }
import ../rules/shot { Shot }
import ../rules/words
import ../visits { block_label, open_plan, run_improve, saved_plan }

with test_tabs

test "the search gets every frame ready, and is one step to undo" {
  tab = open_plan(wave_plan(1).without_block(0))
  run_improve(tab, within: 5s)
  expect tab.is_visible("12 more frames will be ready.")
  expect tab.texts(css(".total")) == ["12 of 12 frames"] and tab.is_disabled("Improve the plan")
  tab.click("Undo")
  expect tab.texts(css(".total")) == ["0 of 12 frames"] and tab.is_disabled("Undo")
}

test "a search that gains no frames leaves the plan alone" {
  tab = open_plan(wave_plan(2, disk: 9))
  run_improve(tab, within: 5s)
  expect tab.is_visible("No small change was found that gets more frames ready.")
  expect block_label(tab, 1) == "Wave water render, 20:00 to 00:00, 2 machines"
  expect tab.is_disabled("Undo")
}

test "Undo during a search stops it, and takes it back" {
  tab = open_tab("/")
  before = tab.texts(css(".total"))
  tab.click("Improve the plan")
  expect becomes_true(5s, () => tab.texts(css(".total")) != before)
  tab.click("Undo")
  wait(2s)
  expect tab.texts(css(".total")) == before and tab.is_visible("Improve the plan")
}

test "an edit during a search stops it, and isn't overwritten" {
  tab = open_tab("/")
  tab.click("Improve the plan")
  tab.press_in(css("#block-9"), "delete")
  wait(2s)
  expect tab.count(css(".block")) == 9 and tab.is_visible("Improve the plan")
}

fn ready_counts(tab: BrowserTab) -> List<Int> {
  tab.texts(css(".outcome .count b")).filter_map(text => text.to_int())
}

fn keeps_hero_and_wake(tab: BrowserTab) -> Bool {
  ready = ready_counts(tab)
  ready.size == 2 and ready[0] == 4 and ready[1] >= 7
}

test "the top shot isn't given up for another's frames, during the search or after it" {
  set_time_limit(120s)
  tab = open_plan(hero_and_wake())
  expect tab.texts(css(".outcome .count")) == ["4 / 4", "7 / 48"]
  tab.click("Improve the plan")
  while tab.is_visible("Stop improving") {
    expect keeps_hero_and_wake(tab)
    wait(100ms)
  }

  expect keeps_hero_and_wake(tab)
  tab.reload()
  expect keeps_hero_and_wake(tab)
}

test "a search that's stopped keeps the top shot's frames" {
  set_time_limit(120s)
  tab = open_plan(hero_and_wake())
  tab.click("Improve the plan")
  wait(each(2ms, 250ms))
  tab.click("Stop improving")
  expect keeps_hero_and_wake(tab)
}

test "the search renders earlier frames, and books no job that has none left" {
  tab = open_plan(begun_plan(dam: begun_dam(simulated: 30, water: 20, foam: 30)))
  run_improve(tab, within: 5s)
  expect tab.is_visible("10 more frames will be ready.")
  expect tab.texts(css(".total")) == ["30 of 30 frames"] and tab.count(css(".block")) == 1
  expect block_label(tab, 0) == "Dam water render, 19:00 to 20:45, 2 machines"
}

test "the search is done once the renders that the review needs are" {
  tab = open_plan(reef_plan(shot: reef(later: [:mist])).without_block(1))
  run_improve(tab, within: 5s)
  expect tab.is_visible("12 more frames will be ready.")
  expect tab.texts(css(".total")) == ["12 of 12 frames"] and tab.is_disabled("Improve the plan")
  expect block_label(tab, 2) == "Reef mist render, 19:00 to 23:00, 1 machine"
}

// The totals before a search, and once it has ended by itself and the page has been reloaded.
fn totals_around_search(plan: Plan) -> List<Text> {
  tab = open_plan(plan)
  before = tab.texts(css(".total"))
  run_improve(tab)
  tab.reload()
  before + tab.texts(css(".total"))
}

test "the free machine goes to the render that gets more frames ready with it" {
  expect totals_around_search(short_of_mist()) == ["3 of 12 frames", "6 of 12 frames"]
}

test "the free machine goes to a lower shot before a render that can come later" {
  wake = Shot { ..small_shot(1, "Wake"), frame_size: 2 }
  blocks = reef_plan().blocks.values()
    + [block_for(1, :simulation, 19, 23, 4), block_for(1, :render(:water), 19, 23, 5)]
  shots: List<Shot> = [reef(later: [:mist]), wake]
  plan = each(
    evening_plan(shots, blocks: blocks, machines: 7),
    evening_plan(shots, blocks: blocks, machines: 6).without_block(2),
  )
  expect totals_around_search(plan) == ["19 of 24 frames", "24 of 24 frames"]
}

test "a render that the review needs is booked before one that can come later" {
  var shot = reef(later: [:water])
  shot.renders[:water] = 60
  shot.renders[:mist] = 40
  expect totals_around_search(evening_plan([shot], machines: 3))
    == ["0 of 12 frames", "10 of 12 frames"]
}

// Wake has no blocks. Its simulation alone would fill the disk, and its water alone has no frames.
fn wake_added() -> Plan {
  var wake = small_shot(1, "Wake")
  wake.renders[:water] = 10
  water = block_for(0, :render(:water), 19, 23, 1, machines: 2)
  evening_plan(
    [small_shot(0, "Reef"), wake],
    blocks: [block_for(0, :simulation, 19, 23, 0), water],
    machines: 10,
    disk: 100,
  )
}

test "a shot that's added to a booked night is booked, as one step to undo" {
  tab = open_plan(wake_added())
  expect tab.texts(css(".total")) == ["12 of 24 frames"]
  run_improve(tab)
  expect tab.is_visible("12 more frames will be ready.")
  expect tab.texts(css(".total")) == ["24 of 24 frames"]
  tab.click("Undo")
  expect tab.texts(css(".total")) == ["12 of 24 frames"] and tab.is_disabled("Undo")
  expect tab.is_visible("Book Wake simulation") and tab.is_visible("Book Wake water render")
}

fn quick_wake() -> Shot {
  var wake = Shot { ..small_shot(1, "Wake"), sim_minutes: 5 }
  wake.renders[:water] = 20
  wake
}

test "a tick doesn't leave the shot below it unbooked" {
  var top = small_shot(0, "Reef")
  top.renders[:mist] = 20
  if each(true, false) { _ = top.later.add(:mist) }
  plan = evening_plan([top, Shot { ..quick_wake(), frame_size: 5 }], machines: 16, disk: 120)
  expect totals_around_search(plan) == ["0 of 24 frames", "24 of 24 frames"]
}

test "a shot gives back frames that the search gained for it, so that another can be booked" {
  tab = open_plan(evening_plan([small_shot(0, "Reef"), quick_wake()], disk: 50))
  run_improve(tab)
  expect ready_counts(tab).sum() >= 16
}

test "a shot isn't booked at the cost of frames that another had when Improve was pressed" {
  water = block_for(0, :render(:water), 19, 23, 1, machines: 3)
  shots: List<Shot> = [small_shot(0, "Reef"), quick_wake()]
  tab = open_plan(
    evening_plan(shots, blocks: [block_for(0, :simulation, 19, 21, 0), water], disk: 50)
  )
  tab.click("Book Wake simulation")
  tab.click("Book Wake water render")
  expect ready_counts(tab) == [10, 6]
  tab.click("Undo")
  tab.click("Undo")
  expect ready_counts(tab) == [12, 0]
  run_improve(tab)
  expect ready_counts(tab)[0] == 12
}

// Each block's job, machines and hours, with the machines numbered as on the calendar.
fn saved_blocks(tab: BrowserTab) -> List<Text> {
  plan = saved_plan(tab)
  plan.blocks.values().sorted_by(block => block.top).map(block => {
    hours = "{words.clock(block.start)} to {words.clock(block.end)}"
    "{plan.job_name(block.job)}, {block.top + 1} to {block.bottom}, {hours}"
  })
}

test "a second press carries on from the first, and each ends with just these blocks" {
  set_time_limit(120s)
  tab = open_plan(evening_plan([small_shot(0, "Reef"), quick_wake()], disk: 50))
  run_improve(tab)
  expect ready_counts(tab) == [11, 5]
  expect saved_blocks(tab) == [
    "Reef simulation, 1 to 1, 19:00 to 21:00",
    "Reef water render, 2 to 4, 19:15 to 21:30",
    "Wake simulation, 5 to 5, 19:00 to 20:00",
    "Wake water render, 6 to 8, 19:00 to 20:45",
  ]

  run_improve(tab)
  expect ready_counts(tab) == [12, 8]
  expect saved_blocks(tab) == [
    "Reef simulation, 1 to 1, 19:00 to 21:30",
    "Reef water render, 2 to 3, 19:00 to 22:30",
    "Wake simulation, 5 to 5, 19:00 to 20:30",
    "Wake water render, 6 to 7, 19:15 to 20:45",
  ]
}
