import test_tabs { BrowserTab, css, open_tab, role }
import ../rules/farm { at }
import ../rules/fixtures { evening_plan, reef_plan, short_of_mist, small_shot, wave_plan }
import ../visits { expect_saved, notices, open_file, open_plan }

with test_tabs

test "an example replaces the plan, until it's undone" {
  tab = open_plan(wave_plan(1))
  tab.click("Examples")
  tab.click("Too many machines")

  // The mist has one machine from 19:06, and takes half an hour over each frame.
  expect tab.texts(css(".total")) == ["27 of 120 frames"]
  tab.click("Undo")
  expect tab.texts(css(".total")) == ["7 of 12 frames"]
}

// Selects a block and moves the playhead, both of which a replacement would put back.
fn look_at(tab: BrowserTab, block: Int) {
  tab.focus(css("#block-{block}"))
  tab.type("Time of night", "{at(20)}")
}

fn is_looking_at(tab: BrowserTab, block: Int) -> Bool {
  tab.count(css("#block-{block}.selected")) == 1 and tab.is_visible("At 20:00")
}

test "another example moves the selection and the playhead, but the one that's showing doesn't" {
  set_time_limit(120s)
  tab = open_tab("/")
  look_at(tab, 1)
  for label in ["Examples", "A busy night"] { tab.click(label) }
  expect notices(tab).is_empty() and tab.is_disabled("Undo") and is_looking_at(tab, 1)

  for label in ["Examples", "Too little disk"] { tab.click(label) }
  expect notices(tab) == ["The plan was replaced. Undo brings the last one back."]
  expect tab.count(css(".block.selected")) == 0 and tab.is_visible("At 20:16")

  tab.click("Undo")
  expect tab.texts(css(".total")) == ["287 of 336 frames"] and tab.is_visible("At 23:47")
  expect tab.is_enabled("Redo")
  tab.press_in(css("#block-0"), "delete")
  expect tab.is_disabled("Redo")
}

test "a plan that an example replaced can be brought back after a reload" {
  tab = open_plan(wave_plan(1))
  tab.click("Examples")
  tab.click("Too many machines")
  tab.reload()
  tab.click("Earlier plans")
  tab.click("Wave: 7 of 12 frames")
  expect tab.texts(css(".total")) == ["7 of 12 frames"]
}

type Replacement = example | file | earlier_plan | next_night
type Sequel = reload | edit_elsewhere | replace_again

fn replace_by(tab: BrowserTab, replacement: Replacement) {
  match replacement {
    :example => for label in ["Examples", "Too many machines"] { tab.click(label) }
    :file => open_file(tab, json.encode(wave_plan(2)))
    :earlier_plan => for label in ["Earlier plans", "Wave: 12 of 12 frames"] { tab.click(label) }
    :next_night => tab.click("Plan the next night")
  }
}

test "however a plan is replaced, it can still be had once Undo has forgotten it" {
  set_time_limit(300s)
  tab = open_plan(wave_plan(3))
  open_file(tab, json.encode(wave_plan(1)))
  replace_by(tab, each(Replacement.example, Replacement.file, Replacement.earlier_plan))
  match each(Sequel.reload, Sequel.edit_elsewhere, Sequel.replace_again) {
    :reload => tab.reload()
    :edit_elsewhere => open_tab("/").press_in(css("#block-0"), "delete")
    :replace_again => {
      tab.press_in(css("#block-0"), "delete")
      open_file(tab, json.encode(wave_plan(4)))
      tab.reload()
    }
  }

  for label in ["Earlier plans", "Wave: 7 of 12 frames"] { tab.click(label) }
  expect_saved(tab, wave_plan(1))
}

const no_room = "There's no room on this device to keep this plan, so it wasn't replaced."

// Chromium lets a site's keys and values have this many characters in all.
const quota = 5 * 1024 * 1024

// It leaves a few dozen fewer for each key, since a test's keys take more room than they show.
fn leave_room_for(tab: BrowserTab, characters: Int) {
  tab.store(:local, "filler", "")
  used = tab.stored_keys(:local).sum(key => key.size + (tab.stored(:local, key) else "").size)
  tab.store(:local, "filler", "x".repeat(quota - used - characters))
}

test "a plan isn't replaced if there's no room to keep it" {
  set_time_limit(120s)
  tab = open_plan(short_of_mist())
  leave_room_for(tab, 100)
  labels: List<Text> = each(["Examples", "An empty farm"], ["Plan the next night"])
  for label in labels { tab.click(label) }
  expect tab.texts(css(".total")) == ["3 of 12 frames"]
  expect notices(tab) == [no_room] and not tab.is_visible("Earlier plans")
  tab.reload()
  expect tab.texts(css(".total")) == ["3 of 12 frames"]
}

test "a replacement that's refused leaves the selection and the playhead alone" {
  set_time_limit(120s)
  tab = open_plan(reef_plan())
  look_at(tab, 1)
  tab.set_storage_full(true)
  for replacement in [Replacement.example, :next_night] {
    replace_by(tab, replacement)
    expect tab.is_visible(no_room) and notices(tab).all(notice => notice == no_room)
    expect is_looking_at(tab, 1) and tab.is_disabled("Undo")
    expect tab.texts(css(".total")) == ["3 of 12 frames"]
  }
}

fn is_stored(tab: BrowserTab, key: Str, plan: Plan) -> Bool {
  (tab.stored(:local, key) else "").contains(json.encode(plan))
}

test "however a plan is replaced, and whatever room is left, it's kept or it stays" {
  set_time_limit(300s)
  replacement = Replacement.all[each(0..Replacement.all.size)]
  mine = wave_plan(1)
  needed = json.encode(mine).size
  room = each(200, needed - 1, needed + 200)
  tab = open_plan(wave_plan(3))
  open_file(tab, json.encode(mine))
  tab.reload()
  leave_room_for(tab, room)
  replace_by(tab, replacement)
  expect is_stored(tab, "plan", mine) or is_stored(tab, "earlier plans", mine)
  expect is_stored(tab, "earlier plans", wave_plan(3))
  expect tab.is_visible(no_room) == (room < needed)
  if room >= needed { return }

  // A refusal leaves nothing behind that would let a second try through.
  replace_by(tab, replacement)
  expect is_stored(tab, "plan", mine) and tab.is_disabled("Undo")
  expect notices(tab).all(notice => notice == no_room)

  tab.store(:local, "filler", none)
  replace_by(tab, replacement)
  expect is_stored(tab, "earlier plans", mine) and not is_stored(tab, "plan", mine)
}

test "a plan that needn't be kept again is replaced even if nothing can be saved" {
  tab = open_plan(wave_plan(1))
  replace_by(tab, :example)
  if each(true, false) { tab.click("Undo") }
  tab.set_storage_full(true)
  for label in ["Examples", "An empty farm"] { tab.click(label) }
  expect tab.texts(css(".total")) == ["0 of 0 frames"] and not tab.is_visible(no_room)
  expect is_stored(tab, "earlier plans", wave_plan(1))
}

test "with no room, an earlier plan can still be downloaded once this plan's shots are removed" {
  tab = open_plan(wave_plan(3))
  open_file(tab, json.encode(wave_plan(1)))
  leave_room_for(tab, 200)
  for label in ["Edit Wave", "Remove shot"] { tab.click(label) }
  replace_by(tab, :earlier_plan)
  for label in ["Share", "Download the plan"] { tab.click(label) }
  expect json.decode<Plan>(tab.downloads()[0].body) == wave_plan(3)
}

test "earlier plans are listed once each, newest first, without the untouched examples" {
  tab = open_plan(evening_plan([], from: 20))
  pair = wave_plan(1).with_shot(small_shot(1, "Wake"))
  for plan in [pair, Example.hero.plan(), wave_plan(3), pair, wave_plan(2)] {
    open_file(tab, json.encode(plan))
  }

  tab.click("Earlier plans")
  expect tab.texts(role(:menuitem))
    == ["Wave and 1 more: 7 of 24 frames", "Wave: 12 of 12 frames", "8 machines and no shots"]
}

test "the morning report is copied as text" {
  tab = open_plan(wave_plan(1))
  tab.click("Share")
  tab.click("Copy the morning report")
  expect tab.copied()
    == "Ready for the 00:00 review: 7 of 12 frames\nWave: 7 of 12. 12 simulated, but short of water renders."
}

test "a plan that's downloaded can be opened again, but not if it's damaged" {
  tab = open_plan(wave_plan(1))
  tab.click("Share")
  tab.click("Download the plan")
  file = tab.downloads()[0]
  tab.click("Examples")
  tab.click("An empty farm")

  open_file(tab, file.body.replace("30", "0"))
  expect tab.is_visible("That file isn't a plan that this page can use.")
  open_file(tab, file.body)
  expect tab.texts(css(".total")) == ["7 of 12 frames"]
}
