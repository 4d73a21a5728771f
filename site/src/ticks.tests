// How a render that can come later shows across the page.
import json
import test_tabs { BrowserTab, css }
import ./rules/farm { at }
import ./rules/fixtures { evening_plan, reef, reef_plan }
import ./rules/shot { Pass, Progress, Shot }
import ./visits { expect_saved, frames_done, open_file, open_plan, reopen_from_file }

with test_tabs

fn tick(tab: BrowserTab, pass: Pass) {
  for label in ["Edit Reef", "{pass.label} can come later", "Save"] { tab.click(label) }
}

fn outcome(tab: BrowserTab) -> List<Text> { tab.texts(css(".outcome :is(.count, small)")) }

test "ticking mist gets every frame ready wherever they're counted, until it's undone" {
  set_time_limit(120s)
  tab = open_plan(reef_plan())
  expect outcome(tab) == ["3 / 12", "12 simulated, but short of mist renders."]
  tick(tab, :mist)
  expect outcome(tab) == ["12 / 12", "mist can come later", "Finishes at 21:20."]
  expect tab.texts(css(".total")) == ["12 of 12 frames"] and frames_done(tab) == ["12", "12", "3"]
  for label in ["Share", "Copy the morning report"] { tab.click(label) }
  expect tab.copied()
    == "Ready for the 23:00 review: 12 of 12 frames\nReef: 12 of 12; mist can come later. Finishes at 21:20."

  // Seven frames have been started, and mist has yet to finish the first.
  tab.type("Time of night", "{at(20)}")
  expect tab.texts(css(".figures > *"))[3..] == ["4 frames ready", "14 GB on disk"]
  expect tab.texts(css(".holder")) == ["Reef holds 14 GB for mist"]

  tab.click("Undo")
  expect outcome(tab)[0] == "3 / 12" and tab.is_disabled("Undo")
}

test "a tick is kept after a reload, or in a file" {
  set_time_limit(120s)
  tab = open_plan(reef_plan())
  tick(tab, :mist)
  if each(true, false) { tab.reload() } else { reopen_from_file(tab) }
  expect tab.texts(css(".total")) == ["12 of 12 frames"]
  tab.click("Edit Reef")
  expect tab.is_checked("Mist can come later") and not tab.is_checked("Water can come later")
}

test "a file that leaves the review no render is refused" {
  tab = open_plan(reef_plan())
  open_file(tab, json.encode(reef_plan()).replace(`"later":[]`, `"later":["water","mist"]`))
  expect tab.is_visible("That file isn't a plan that this page can use.")
  expect_saved(tab, reef_plan())
}

test "ticking the faster render gets no more frames ready" {
  tab = open_plan(reef_plan())
  tick(tab, :water)
  expect outcome(tab)
    == ["3 / 12", "water can come later", "12 simulated, but short of mist renders."]
}

test "a render that can come later doesn't make a shot too long for the night" {
  tab = open_plan(reef_plan(shot: reef(frames: 20)))
  expect tab.texts(css(".too_long h3, .too_long p")) == [
    "Reef can't finish tonight",
    "It takes 4 h 20 min on any number of machines, and the night has 4 h.",
  ]
  tick(tab, :mist)
  expect tab.count(css(".too_long")) == 0
  expect outcome(tab) == ["20 / 20", "mist can come later", "Finishes at 22:40."]
}

test "a tick counts earlier frames as ready, and leaves their files on the disk" {
  var earlier = Progress { simulated: 12 }
  earlier.rendered[:water] = 8
  earlier.rendered[:mist] = 2
  tab = open_plan(evening_plan([Shot { ..reef(), earlier }]))
  expect outcome(tab)[0] == "2 / 12"
  tick(tab, :mist)
  expect outcome(tab)
    == ["8 / 12", "8 from before tonight", "mist can come later", "No block for its water render."]
  expect tab.texts(css(".holder")) == ["Reef holds 20 GB for mist"]
  tab.click("Edit Reef")
  expect tab.has_text(css(".left-on-disk"), "That leaves 20 GB ")
}
