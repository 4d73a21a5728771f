import test_tabs { BrowserTab, css, open_tab, role, wait }
import ../rules/farm { at }
import ../rules/fixtures {
  begun_dam, begun_plan, block_for, evening_plan, reef, reef_plan, small_shot, wave_plan,
}
import ../rules/plan { Plan, jobs_of }
import ../visits { block_label, open_plan, saved_plan }

with test_tabs

test "the review counts each shot's ready frames, and their total" {
  tab = open_plan(wave_plan(1).with_shot(small_shot(1, "Wake", frames: 5)))
  expect tab.texts(css(".total")) == ["7 of 17 frames"]
  expect tab.texts(css(".outcome h3")) == ["Wave", "Wake"]
  expect tab.texts(css(".outcome .count")) == ["7 / 12", "0 / 5"]
  expect tab.texts(css(".verdict"))[1] == "No block for its simulation and water render."
}

const button = "Plan the next night"

// The seven jobs have the first seven machines all night.
fn first_night() -> Plan {
  var pool = Shot { ..small_shot(1, "Pool", frames: 6), sim_minutes: 5, frame_size: 2 }
  pool.renders[:water] = 10
  wake = Shot { ..small_shot(2, "Wake"), sim_minutes: 5, frame_size: 4 }
  shots: List<Shot> = [begun_dam(simulated: 0, water: 0, foam: 0), pool, wake]
  jobs = shots.flat_map(shot => jobs_of(shot))
  blocks = List.filled_by(7, top => block_for(jobs[top].shot, jobs[top].step, 19, 23, top))
  evening_plan(shots, blocks: blocks)
}

fn expect_earlier_work(tab: BrowserTab, name: Str, counts: [Int], gigabytes: Int) {
  tab.click("Edit {name}")
  fields = ["Simulated", "Water rendered", "Foam rendered"]
  for index, count in counts { expect tab.value(fields[index]) == "{count}" }
  expect tab.has_text(css(".left-on-disk"), "That leaves {gigabytes} GB ")
  tab.click("Cancel")
}

test "the next night has the unfinished shots, their counts and the blocks that they still need" {
  set_time_limit(120s)
  tab = open_plan(first_night())
  expect tab.texts(css(".outcome .count")) == ["11 / 30", "6 / 6", "7 / 12"]
  tab.type("Time of night", "{at(19)}")
  tab.click(button)
  expect tab.is_visible(
    "This is the next night. Pool is finished, and has left the plan. Undo brings back the night before."
  )
  expect tab.texts(css(".outcome h3")) == ["Dam", "Wake"]
  expect_earlier_work(tab, "Dam", [24, 11, 15], 130)
  expect_earlier_work(tab, "Wake", [12, 7], 20)
  expect saved_plan(tab).blocks
    == first_night().blocks.filter((_, block) => block.top is 0 | 1 | 2 | 6)
  expect tab.count(css(".unbooked")) == 0
  expect tab.texts(css(".outcome .count")) == ["23 / 30", "12 / 12"]
  expect tab.texts(css(".verdict"))[1] == "Finishes at 21:30."

  // The playhead goes back to the disk's peak, when Dam starts its last frame.
  expect tab.is_visible("At 19:50")
}

test "one Undo brings tonight back" {
  tab = open_plan(first_night())
  for label in [button, "Undo"] { tab.click(label) }
  expect tab.count(css(".block")) == 7 and tab.texts(css(".total")) == ["24 of 48 frames"]
  expect saved_plan(tab) == first_night() and tab.is_disabled("Undo")
}

test "after a reload the next night is still there, and tonight is an earlier plan" {
  tab = open_plan(first_night())
  tab.click(button)
  tab.reload()
  expect tab.texts(css(".total")) == ["35 of 42 frames"]
  for label in ["Earlier plans", "Dam and 2 more: 24 of 48 frames"] { tab.click(label) }
  expect saved_plan(tab) == first_night()
}

test "night follows night until no shot is left" {
  set_time_limit(120s)
  tab = open_plan(first_night())
  for _ in 0..2 { tab.click(button) }
  expect tab.texts(css(".outcome h3")) == ["Dam"]
  expect_earlier_work(tab, "Dam", [30, 23, 30], 70)
  expect tab.count(css(".block")) == 1
  expect block_label(tab, 1) == "Dam water render, 19:00 to 23:00, 1 machine"
  expect tab.texts(css(".verdict")) == ["Finishes at 21:20."]

  tab.click(button)
  expect saved_plan(tab) == evening_plan([]) and tab.is_disabled(button)
}

test "the notice names every shot that leaves, even one that was finished before tonight" {
  done = Shot { ..begun_dam(simulated: 30, water: 30, foam: 30), id: 1 }
  (plan, news) = each(
    (wave_plan(3).with_shot(done), " Wave and Dam are finished, and have left the plan."),
    (wave_plan(1), ""),
  )

  tab = open_plan(plan)
  tab.click(button)
  expect tab.is_visible("This is the next night.{news} Undo brings back the night before.")
}

test "a night in which nothing gets done promises no Undo" {
  tab = open_plan(begun_plan())
  tab.click(button)
  expect tab.is_visible("Nothing gets done tonight, so the next night's plan is the same.")
  expect tab.is_disabled("Undo") and saved_plan(tab) == begun_plan()
}

test "the next night can't be planned while Improve runs" {
  tab = open_tab("/")
  tab.click("Improve the plan")
  expect tab.is_disabled(button)
  tab.click("Stop improving")
  expect not tab.is_disabled(button)
}

test "a dialog doesn't save tonight's counts over another tab's next night" {
  tab = open_plan(first_night())
  other = open_tab("/")
  tab.click("Edit Dam")
  other.click(button)
  tab.click("Save")
  expect tab.has_text(css("dialog [role=alert]"), "has been changed in another tab")
  expect saved_plan(tab).shots[0].earlier.simulated == 24
}

test "a shot that's all ready is carried over, with its tick, until its mist is done too" {
  set_time_limit(120s)
  tab = open_plan(reef_plan(shot: reef(later: [:mist])))
  tab.click(button)
  expect tab.is_visible("This is the next night. Undo brings back the night before.")
  expect tab.texts(css(".outcome small"))
    == ["12 from before tonight", "mist can come later", "Finished before tonight."]
  expect saved_plan(tab).blocks.keys() == [2]
  expect tab.texts(css(".holder")) == ["Reef holds 18 GB for mist"]

  // Mist has nine frames left, and does four a night.
  for _ in 0..2 { tab.click(button) }
  expect tab.texts(css(".holder")) == ["Reef holds 2 GB for mist"]
  tab.click(button)
  expect saved_plan(tab).shots.is_empty()
}
