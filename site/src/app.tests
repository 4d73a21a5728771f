import json
import test_tabs { BrowserTab, css, open_tab, role }
import ./rules/block { Block }
import ./rules/examples { Example }
import ./rules/fixtures {
  begun_dam, begun_plan, block_for, dam_plan, evening_plan, reef, reef_plan, small_shot, wave_plan,
}
import ./rules/farm { Farm, at }
import ./rules/plan { Plan, jobs_of }
import ./rules/shot { FrameCount, FrameMinutes, Name, Pass, Progress, Shot }
import ./visits {
  block_label, expect_saved, frames_done, jobs_column, open_file, open_plan, reopen_from_file,
  store_plan,
}

with test_tabs

test "the first visit shows a night that's already booked" {
  tab = open_tab("/")
  expect tab.count(css(".block")) == 10
  expect block_label(tab, 2) == "Whale breach spray render, 01:00 to 09:00, 3 machines"
}

test "the review counts each shot's ready frames, and their total" {
  tab = open_plan(wave_plan(1).with_shot(small_shot(1, "Wake", frames: 5)))
  expect tab.texts(css(".total")) == ["7 of 17 frames"]
  expect tab.texts(css(".outcome h3")) == ["Wave", "Wake"]
  expect tab.texts(css(".outcome .count")) == ["7 / 12", "0 / 5"]
  expect tab.texts(css(".verdict"))[1] == "No block for its simulation and water render."
}

test "a block draws its frames, its starving and its pauses where they happen" {
  // The disk holds one frame, so the simulation and the render take turns. 20:00 is minute 480.
  tab = open_plan(wave_plan(1, disk: 10).with_shot(small_shot(0, "Wave", frames: 2)))
  expect tab.attribute(css("#block-0 .mark-working"), "d") == "M480 0.5h8.75M520 0.5h8.75"
  expect tab.attribute(css("#block-0 .mark-paused"), "d") == "M490 0.5h30.00"
  expect tab.attribute(css("#block-1 .mark-working"), "d") == "M490 1.5h28.75M530 1.5h28.75"
  expect tab.attribute(css("#block-1 .mark-starved"), "d") == "M480 1.5h10.00M520 1.5h10.00"
}

test "a shot that's moved up the list gets the last of the disk" {
  blocks: List<Block> = [block_for(0, :simulation, 20, 0, 0), block_for(1, :simulation, 20, 0, 1)]
  tab = open_plan(
    evening_plan([small_shot(0, "Wave"), small_shot(1, "Wake")], blocks: blocks, disk: 30, from: 20)
  )
  expect tab.is_visible("Disk full: Wake paused")
  tab.press_in("Move Wake", "space")
  for key in ["up", "space"] { tab.press(key) }
  expect tab.texts(css(".outcome h3")) == ["Wake", "Wave"]
  expect tab.is_visible("Disk full: Wave paused")
}

test "of two blocks that end together, the higher gets a frame first, even after a reload" {
  // Block 1 is older, but block 0 is higher up, and takes the frame at 20:10.
  first = wave_plan(1).with_shot(small_shot(0, "Wave", frames: 2)).without_block(0)
  simulated = first.with_block(2, block_for(0, :simulation, 20, 0, 3)) else panic("it's free")
  tab = open_plan(
    simulated.with_block(0, block_for(0, :render(:water), 20, 0, 0)) else panic("it's free")
  )
  tab.press_in(css("#block-2"), "shift+left")
  tab.reload()
  expect block_label(tab, 2) == "Wave simulation, 20:00 to 23:45, 1 machine"
  expect tab.attribute(css("#block-1 .mark-working"), "d") == "M500 1.5h28.75"
  expect tab.attribute(css("#block-0 .mark-working"), "d") == "M490 0.5h28.75"
}

test "two calendars that look the same have the same review" {
  // Frames are simulated by 20:10 and 20:20, and the short block only has time for the first.
  long = block_for(0, :render(:water), 20, 21, 1)
  short = Block { ..block_for(0, :render(:water), 20, 21, 2), end: at(20, minute: 45) }
  (older, newer) = each((short, long), (long, short))
  blocks: List<Block> = [block_for(0, :simulation, 20, 0, 0), older, newer]
  tab = open_plan(evening_plan([small_shot(0, "Wave", frames: 2)], blocks: blocks, from: 20))
  expect tab.texts(css(".total")) == ["2 of 2 frames"]
}

test "the machine whose unbroken booking ends soonest gets a frame first" {
  blocks: List<Block> = [
    block_for(0, :render(:water), 19, 20, 1),
    block_for(0, :render(:water), 20, 23, 1),
    block_for(0, :render(:water), 19, 21, 2),
  ]
  tab = open_plan(dam_plan(blocks, frames: 2, sim_minutes: 30))
  expect tab.attribute(css("#block-3 .mark-working"), "d") == "M450 2.5h68.75"
  expect tab.texts(css(".verdict")) == ["Finishes at 21:10."]

  // With the cut after the first frame's time, the block that ends soonest still has to wait.
  tab.focus(css("#block-2"))
  for _ in 0..3 { tab.click("Start later") }
  tab.focus(css("#block-1"))
  for _ in 0..3 { tab.click("End later") }
  expect tab.attribute(css("#block-3 .mark-working"), "d") == "M450 2.5h68.75"
  expect tab.texts(css(".verdict")) == ["Finishes at 21:10."]
}

test "a damaged save isn't passed off as the person's own plan" {
  tab = open_plan(wave_plan(1))
  tab.store(:local, "plan", "not a plan")
  tab.reload()
  expect tab.is_visible("Your saved plan couldn't be read, so this is an example.")
}

test "no dialog takes back what another tab changed while it was open" {
  set_time_limit(120s)
  (opener, button) = each(("Farm", "Save"), ("Edit Wave", "Save"), ("Edit Wave", "Remove shot"))

  theirs = each(Example.busy.plan(), Example.empty.plan())
  tab = open_plan(wave_plan(1))
  tab.click(opener)
  store_plan(tab, theirs)
  tab.click(button)
  expect_saved(tab, theirs)
  expect tab.has_text(css("dialog [role=alert]"), "has been changed in another tab")
}

test "a dialog still saves if another tab changed something else" {
  set_time_limit(120s)
  (opener, field, total) =
    each(("Farm", "Disk, in gigabytes", "0 of 12 frames"), ("Edit Wave", "Frames", "9 of 9 frames"))

  tab = open_plan(wave_plan(1))
  tab.click(opener)
  tab.type(field, "9")
  store_plan(tab, wave_plan(3))
  tab.click("Save")
  expect tab.texts(css(".total")) == [total]
  expect block_label(tab, 1) == "Wave water render, 20:00 to 00:00, 3 machines"
}

data NumberField { label: Text, least: Int, most: Int, unit: Text }

fn number_fields(opener: Str) -> List<NumberField> {
  if opener == "Farm" {
    return [
      NumberField { label: "Machines", least: 1, most: 64, unit: "machines" },
      NumberField {
        label: "Disk, in gigabytes",
        least: 1,
        most: 1_000_000,
        unit: "whole gigabytes",
      },
    ]
  }

  minutes = Pass.all.map(pass => "{pass.label}") + ["Minutes to simulate a frame"]
  counts = Pass.all.map(pass => "{pass.label} rendered") + ["Simulated"]
  minutes.map(label => NumberField { label, least: 1, most: 600, unit: "whole minutes" })
    + counts.map(label => NumberField { label, least: 0, most: 9999, unit: "frames" })
    + [
      NumberField { label: "Frames", least: 1, most: 9999, unit: "frames" },
      NumberField {
        label: "Gigabytes for a frame",
        least: 1,
        most: 1_000_000,
        unit: "whole gigabytes",
      },
    ]
}

test "every number in a dialog is refused with its range, and both ends of that range will do" {
  set_time_limit(300s)
  opener = each("Farm", "Edit Wave")
  renders = Map.of(Pass.all, pass => (pass, FrameMinutes(5)))
  plan = wave_plan(1).with_shot(Shot { ..small_shot(0, "Wave"), renders })
  tab = open_plan(plan)
  tab.click(opener)
  fields = number_fields(opener)
  expect tab.count(css("dialog [inputmode=numeric]")) == fields.size
  for NumberField { label, least, most, unit } in fields {
    for typed in ["{least - 1}", "{most + 1}", "1.5"] {
      tab.type(label, typed)
      tab.click("Save")
      expect tab.texts(css("dialog [role=alert]"))
        == ["Enter {least} to {most.with_commas()} {unit}."]
      expect tab.is_focused(label)
      expect_saved(tab, plan)
    }

    for typed in ["{least}", most.with_commas()] {
      tab.type(label, typed)
      expect tab.count(css("dialog input:invalid")) == 0
        and tab.count(css("dialog .danger[role=alert]")) == 0
    }
  }
}

test "of two wrong numbers, the first is named and gets the focus, at each press of Save" {
  tab = open_plan(wave_plan(1))
  tab.click("Farm")
  tab.type("Disk, in gigabytes", "0")
  tab.type("Machines", "0")
  for _ in 0..2 {
    tab.click("Save")
    expect tab.is_visible("Enter 1 to 64 machines.") and tab.is_focused("Machines")
  }

  tab.type("Machines", "8")
  tab.press("enter")
  expect tab.texts(css("dialog [role=alert]")) == ["Enter 1 to 1,000,000 whole gigabytes."]
  expect tab.is_focused("Disk, in gigabytes")
}

test "the help opens and closes" {
  tab = open_tab("/")
  tab.click("Help")
  expect tab.is_visible("Keys and touch")
  tab.click("Close")
  expect not tab.is_visible("Keys and touch")
}

test "the page fits a phone, and keeps the total in its header there" {
  tab = open_plan(wave_plan(1))
  tab.resize(390, 800)
  expect tab.is_visible("7 of 12 ready")
  tab.focus(css("#block-1"))
  expect not tab.overflows_horizontally(css("html"))
}

test "a shot with a long name doesn't push the disk's holders off a phone" {
  name = "SEQ010_SH0420_WHALE_BREACH_HERO_WIDE_V12"
  tab = open_plan(wave_plan(1, disk: 20).with_shot(small_shot(0, name)))
  tab.resize(390, 800)
  expect not tab.overflows_horizontally(css("html"))
}

test "the widest name that the form takes fits a phone, wherever it's shown" {
  name = Name("W".repeat(40))
  tab = open_plan(wave_plan(1, disk: 20).with_shot(small_shot(0, name)))
  tab.resize(390, 800)
  tab.focus(css("#block-1"))
  expect not tab.overflows_horizontally(css("html"))

  tab.click("Watch")
  expect not tab.overflows_horizontally(css("dialog"))
  tab.click("Close")

  for label in ["Examples", "An empty farm", "Earlier plans"] { tab.click(label) }
  item = tab.bounding_box(role(:menuitem))
  expect item.x >= 0.0 and item.x + item.width <= 390.0
  expect not tab.overflows_horizontally(role(:menuitem))
}

test "a notice that has the widest name in it fits a phone" {
  button = each("Save", "Remove shot")
  name = Name("W".repeat(40))
  tab = open_plan(wave_plan(1).with_shot(small_shot(0, name)))
  tab.resize(390, 800)
  tab.click("Edit {name}")
  tab.type("Water", "")
  tab.type("Foam", "5")
  tab.click(button)
  notice = tab.bounding_box(css("[data-kind]"))
  expect notice.x >= 0.0 and notice.x + notice.width <= 390.0
  expect not tab.overflows_horizontally(css("[data-kind]"))
}

// Eight shots on 64 machines for a whole day, at a minute for each step of each frame.
fn largest_plan() -> Plan {
  renders = Map.of(Pass.all, pass => (pass, FrameMinutes(1)))
  shots = List.filled_by(8, id => Shot {
    id,
    name: "Shot {id}",
    frames: 9999,
    sim_minutes: 1,
    frame_size: 1000,
    renders,
  })

  var blocks = Map<Int, Block>()
  for id, job in shots.flat_map(shot => jobs_of(shot)) {
    blocks[id] = Block { job, start: 0, end: 1440, top: id * 8 / 5, bottom: (id + 1) * 8 / 5 }
  }

  Plan.of(Farm { machines: 64, disk: 1_000_000, opens: 0, review: 1440 }, shots, blocks)
    else panic("it's sound")
}

test "the largest night can be opened and changed" {
  set_time_limit(120s)
  tab = open_plan(largest_plan())
  expect tab.texts(css(".total")) == ["11,512 of 79,992 frames"]
  tab.press_in(css("#block-0"), "shift+left")
  expect tab.texts(css(".total")) == ["11,498 of 79,992 frames"]
}

test "the largest night can be carried into the next, with the most earlier work that fits" {
  set_time_limit(120s)

  // Each shot has 125 frames on the disk, so together they fill it.
  rendered = Map.of(Pass.all, pass => (pass, FrameCount(7000)))
  var plan = largest_plan()
  for shot in largest_plan().shots {
    plan = plan.with_shot(Shot { ..shot, earlier: Progress { simulated: 7125, rendered } })
  }

  // Every shot has a render with one machine, which gets a frame ready each minute.
  tab = open_plan(plan)
  expect tab.texts(css(".total")) == ["67,520 of 79,992 frames"]
  tab.click("Plan the next night")
  expect tab.texts(css(".total")) == ["79,040 of 79,992 frames"]
}

test "the largest night can be carried over with the most renders ticked" {
  set_time_limit(120s)
  var plan = largest_plan()
  for shot in largest_plan().shots {
    plan = plan.with_shot(Shot { ..shot, later: Set.of(Pass.all[1..]) })
  }

  tab = open_plan(plan)
  expect tab.texts(css(".total")) == ["11,512 of 79,992 frames"]
  tab.click("Plan the next night")
  expect tab.texts(css(".total")) == ["23,032 of 79,992 frames"]
  expect tab.texts(css(".outcome small"))[..2]
    == ["1439 from before tonight", "foam, spray and mist can come later"]
}

test "random use doesn't break the page" {
  set_time_limit(120s)
  open_plan(wave_plan(2, disk: 30)).run_random_steps(80)
}

test "earlier work is counted and held with no blocks, after a reload or from a file too" {
  set_time_limit(120s)
  tab = open_plan(begun_plan())
  match each("as opened", "reloaded", "from a file") {
    "reloaded" => tab.reload()
    "from a file" => reopen_from_file(tab)
    else => {}
  }

  expect tab.texts(css(".total")) == ["8 of 30 frames"] and frames_done(tab) == ["20", "8", "12"]
  expect tab.texts(css(".head-start")) == ["8 from before tonight"]
  for label in ["Share", "Copy the morning report"] { tab.click(label) }
  expect (tab.copied() else "").contains("Dam: 8 of 30 (8 from before tonight).")
  expect tab.attribute(css(".area.shot-0"), "d") == "M420 0H420V120H660V0"
  for hour in [19, 23] {
    tab.type("Time of night", "{at(hour)}")
    expect tab.texts(css(".figures > *"))[3..] == ["8 frames ready", "120 GB on disk"]
    expect tab.texts(css(".holder")) == ["Dam holds 120 GB for water"]
  }
}

test "a render starts on earlier frames at once, with no simulation booked" {
  tab = open_plan(begun_plan(blocks: [block_for(0, :render(:water), 19, 23, 1)]))
  (working, starving) = (jobs_column(tab, 6), jobs_column(tab, 7))
  expect working == ["0 min", "4 h", "0 min"] and starving[1] == "0 min"
  expect frames_done(tab) == ["20", "20", "12"] and tab.texts(css(".total")) == ["12 of 30 frames"]

  // Water is named until 20:40, when it finishes the oldest frame.
  for (minute, holding) in [
    (at(19, minute: 19), "120 GB for water"),
    (at(19, minute: 20), "110 GB for water"),
    (at(20, minute: 19), "90 GB for water"),
    (at(20, minute: 20), "80 GB for water and foam"),
    (at(20, minute: 39), "80 GB for water and foam"),
    (at(20, minute: 40), "80 GB for foam"),
    (at(23), "80 GB for foam"),
  ] {
    tab.type("Time of night", "{minute}")
    expect tab.texts(css(".holder")) == ["Dam holds {holding}"]
  }
}

test "earlier files pause a simulation from the first minute" {
  blocks: List<Block> = [
    block_for(0, :simulation, 19, 23, 0),
    block_for(0, :render(:water), 19, 23, 1),
    block_for(0, :render(:foam), 19, 23, 2),
  ]
  tab = open_plan(evening_plan([begun_dam()], blocks: blocks, disk: 120))
  expect tab.texts(css(".full_disk h3")) == ["The disk fills at 19:00"]
  expect tab.has_text(css(".full_disk p"), "The space is held by Dam (up to 120 GB).")

  // 19:20 is minute 440.
  expect (tab.attribute(css("#block-0 .mark-working"), "d") else "").starts_with("M440 ")
  paused = jobs_column(tab, 8)
  expect paused[0] == "1 h 50 min" and frames_done(tab) == ["30", "20", "28"]
  expect tab.texts(css(".total")) == ["20 of 30 frames"]
}

fn tick(tab: BrowserTab, pass: Pass) {
  for label in ["Edit Reef", "{pass.label} can come later", "Save"] { tab.click(label) }
}

fn outcome(tab: BrowserTab) -> List<Text> { tab.texts(css(".outcome :is(.count, small)")) }

test "ticking mist gets every frame ready wherever they're counted, until it's undone" {
  set_time_limit(120s)
  tab = open_plan(reef_plan())
  expect outcome(tab) == ["3 / 12", "12 simulated, but short of mist renders."]
  tick(tab, :mist)
  expect outcome(tab) == ["12 / 12", "mist can come later", "Finishes at 21:20."]
  expect tab.texts(css(".total")) == ["12 of 12 frames"] and frames_done(tab) == ["12", "12", "3"]
  for label in ["Share", "Copy the morning report"] { tab.click(label) }
  expect tab.copied()
    == "Ready for the 23:00 review: 12 of 12 frames\nReef: 12 of 12; mist can come later. Finishes at 21:20."

  // Seven frames have been started, and mist has yet to finish the first.
  tab.type("Time of night", "{at(20)}")
  expect tab.texts(css(".figures > *"))[3..] == ["4 frames ready", "14 GB on disk"]
  expect tab.texts(css(".holder")) == ["Reef holds 14 GB for mist"]

  tab.click("Undo")
  expect outcome(tab)[0] == "3 / 12" and tab.is_disabled("Undo")
}

test "a tick is kept after a reload, or in a file" {
  set_time_limit(120s)
  tab = open_plan(reef_plan())
  tick(tab, :mist)
  if each(true, false) { tab.reload() } else { reopen_from_file(tab) }
  expect tab.texts(css(".total")) == ["12 of 12 frames"]
  tab.click("Edit Reef")
  expect tab.is_checked("Mist can come later") and not tab.is_checked("Water can come later")
}

test "a file that leaves the review no render is refused" {
  tab = open_plan(reef_plan())
  open_file(tab, json.encode(reef_plan()).replace(`"later":[]`, `"later":["water","mist"]`))
  expect tab.is_visible("That file isn't a plan that this page can use.")
  expect_saved(tab, reef_plan())
}

test "ticking the faster render gets no more frames ready" {
  tab = open_plan(reef_plan())
  tick(tab, :water)
  expect outcome(tab)
    == ["3 / 12", "water can come later", "12 simulated, but short of mist renders."]
}

test "a render that can come later doesn't make a shot too long for the night" {
  tab = open_plan(reef_plan(shot: reef(frames: 20)))
  expect tab.texts(css(".too_long h3, .too_long p")) == [
    "Reef can't finish tonight",
    "It takes 4 h 20 min on any number of machines, and the night has 4 h.",
  ]
  tick(tab, :mist)
  expect tab.count(css(".too_long")) == 0
  expect outcome(tab) == ["20 / 20", "mist can come later", "Finishes at 22:40."]
}

test "a tick counts earlier frames as ready, and leaves their files on the disk" {
  var earlier = Progress { simulated: 12 }
  earlier.rendered[:water] = 8
  earlier.rendered[:mist] = 2
  tab = open_plan(evening_plan([Shot { ..reef(), earlier }]))
  expect outcome(tab)[0] == "2 / 12"
  tick(tab, :mist)
  expect outcome(tab)
    == ["8 / 12", "8 from before tonight", "mist can come later", "No block for its water render."]
  expect tab.texts(css(".holder")) == ["Reef holds 20 GB for mist"]
  tab.click("Edit Reef")
  expect tab.has_text(css(".left-on-disk"), "That leaves 20 GB ")
}
