// The page as a whole: a first visit, a phone's width, and the largest nights.
import test_tabs { css, open_tab, role }
import ./rules/block { Block }
import ./rules/fixtures { small_shot, wave_plan }
import ./rules/farm { Farm }
import ./rules/plan { Plan, jobs_of }
import ./rules/shot { FrameCount, FrameMinutes, Name, Pass, Progress, Shot }
import ./visits { block_label, open_plan }

with test_tabs

test "the first visit shows a night that's already booked" {
  tab = open_tab("/")
  expect tab.count(css(".block")) == 10
  expect block_label(tab, 2) == "Whale breach spray render, 01:00 to 09:00, 3 machines"
}

test "a damaged save isn't passed off as the person's own plan" {
  tab = open_plan(wave_plan(1))
  tab.store(:local, "plan", "not a plan")
  tab.reload()
  expect tab.is_visible("Your saved plan couldn't be read, so this is an example.")
}

test "the help opens and closes" {
  tab = open_tab("/")
  tab.click("Help")
  expect tab.is_visible("Keys and touch")
  tab.click("Close")
  expect not tab.is_visible("Keys and touch")
}

test "the page fits a phone, and keeps the total in its header there" {
  tab = open_plan(wave_plan(1))
  tab.resize(390, 800)
  expect tab.is_visible("7 of 12 ready")
  tab.focus(css("#block-1"))
  expect not tab.overflows_horizontally(css("html"))
}

test "a shot with a long name doesn't push the disk's holders off a phone" {
  name = "SEQ010_SH0420_WHALE_BREACH_HERO_WIDE_V12"
  tab = open_plan(wave_plan(1, disk: 20).with_shot(small_shot(0, name)))
  tab.resize(390, 800)
  expect not tab.overflows_horizontally(css("html"))
}

test "the widest name that the form takes fits a phone, wherever it's shown" {
  name = Name("W".repeat(40))
  tab = open_plan(wave_plan(1, disk: 20).with_shot(small_shot(0, name)))
  tab.resize(390, 800)
  tab.focus(css("#block-1"))
  expect not tab.overflows_horizontally(css("html"))

  tab.click("Watch")
  expect not tab.overflows_horizontally(css("dialog"))
  tab.click("Close")

  for label in ["Examples", "An empty farm", "Earlier plans"] { tab.click(label) }
  item = tab.bounding_box(role(:menuitem))
  expect item.x >= 0.0 and item.x + item.width <= 390.0
  expect not tab.overflows_horizontally(role(:menuitem))
}

test "a notice that has the widest name in it fits a phone" {
  button = each("Save", "Remove shot")
  name = Name("W".repeat(40))
  tab = open_plan(wave_plan(1).with_shot(small_shot(0, name)))
  tab.resize(390, 800)
  tab.click("Edit {name}")
  tab.type("Water", "")
  tab.type("Foam", "5")
  tab.click(button)
  notice = tab.bounding_box(css("[data-kind]"))
  expect notice.x >= 0.0 and notice.x + notice.width <= 390.0
  expect not tab.overflows_horizontally(css("[data-kind]"))
}

// Eight shots on 64 machines for a whole day, at a minute for each step of each frame.
fn largest_plan() -> Plan {
  renders = Map.of(Pass.all, pass => (pass, FrameMinutes(1)))
  shots = List.filled_by(8, id => Shot {
    id,
    name: "Shot {id}",
    frames: 9999,
    sim_minutes: 1,
    frame_size: 1000,
    renders,
  })

  var blocks = Map<Int, Block>()
  for id, job in shots.flat_map(shot => jobs_of(shot)) {
    blocks[id] = Block { job, start: 0, end: 1440, top: id * 8 / 5, bottom: (id + 1) * 8 / 5 }
  }

  Plan.of(Farm { machines: 64, disk: 1_000_000, opens: 0, review: 1440 }, shots, blocks)
    else panic("it's sound")
}

test "the largest night can be opened and changed" {
  set_time_limit(120s)
  tab = open_plan(largest_plan())
  expect tab.texts(css(".total")) == ["11,512 of 79,992 frames"]
  tab.press_in(css("#block-0"), "shift+left")
  expect tab.texts(css(".total")) == ["11,498 of 79,992 frames"]
}

test "the largest night can be carried into the next, with the most earlier work that fits" {
  set_time_limit(120s)

  // Each shot has 125 frames on the disk, so together they fill it.
  rendered = Map.of(Pass.all, pass => (pass, FrameCount(7000)))
  var plan = largest_plan()
  for shot in largest_plan().shots {
    plan = plan.with_shot(Shot { ..shot, earlier: Progress { simulated: 7125, rendered } })
  }

  // Every shot has a render with one machine, which gets a frame ready each minute.
  tab = open_plan(plan)
  expect tab.texts(css(".total")) == ["67,520 of 79,992 frames"]
  tab.click("Plan the next night")
  expect tab.texts(css(".total")) == ["79,040 of 79,992 frames"]
}

test "the largest night can be carried over with the most renders ticked" {
  set_time_limit(120s)
  var plan = largest_plan()
  for shot in largest_plan().shots {
    plan = plan.with_shot(Shot { ..shot, later: Set.of(Pass.all[1..]) })
  }

  tab = open_plan(plan)
  expect tab.texts(css(".total")) == ["11,512 of 79,992 frames"]
  tab.click("Plan the next night")
  expect tab.texts(css(".total")) == ["23,032 of 79,992 frames"]
  expect tab.texts(css(".outcome small"))[..2]
    == ["1439 from before tonight", "foam, spray and mist can come later"]
}

test "random use doesn't break the page" {
  set_time_limit(120s)
  open_plan(wave_plan(2, disk: 30)).run_random_steps(80)
}
