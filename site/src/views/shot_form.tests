import test_tabs { becomes_true, css, open_tab, role }
import ../rules/block { Block }
import ../rules/fixtures {
  begun_dam, begun_plan, block_for, evening_plan, hero_and_wake, reef, reef_plan, small_shot,
  wave_plan,
}
import ../rules/shot { FrameMinutes, Name, Pass, Progress }
import ../visits { alerts, block_label, expect_saved, open_plan, saved_plan, store_plan }

with test_tabs

test "a new shot is added, booked and counted" {
  tab = open_plan(evening_plan([], from: 20))
  tab.click("Add a shot")
  tab.type("Name", " Geyser ")
  tab.type("Frames", "30")
  tab.type("Mist", "10")
  expect tab.texts(css(".estimate"))
    == ["It takes 2 h 30 min to simulate, and writes 240 GB in all."]
  tab.click("Save")
  for job in ["simulation", "water render"] { tab.click("Book Geyser {job}") }
  expect tab.texts(css(".total")) == ["0 of 30 frames"]
  tab.click("Book Geyser mist render")
  expect tab.texts(css(".total")) == ["30 of 30 frames"]
}

test "a half-filled form isn't saved" {
  tab = open_plan(wave_plan(1))
  tab.click("Add a shot")
  tab.type("Name", "  ")
  tab.click("Save")
  expect tab.is_visible("Give the shot a name.")
  tab.type("Name", "Geyser")
  tab.type("Water", "")
  tab.click("Save")
  expect tab.is_visible("Give at least one render its minutes.")
  tab.type("Water", "5")
  tab.type("Foam", "2.5")
  tab.click("Save")
  expect tab.is_visible(role(:dialog))
  tab.click("Cancel")
  expect tab.texts(css(".outcome h3")) == ["Wave"] and tab.is_disabled("Undo")
}

test "an edited shot keeps its blocks" {
  tab = open_plan(wave_plan(1))
  tab.click("Edit Wave")
  expect tab.value("Water") == "30" and tab.value("Foam") == ""
  tab.type("Water", "23")
  tab.click("Save")
  expect tab.texts(css(".total")) == ["10 of 12 frames"]
}

test "a removed shot comes back with its blocks" {
  tab = open_plan(wave_plan(1))
  tab.focus(css("#block-1"))
  tab.click("Edit Wave")
  tab.click("Remove shot")
  expect tab.count(css(".block")) == 0 and tab.texts(css(".total")) == ["0 of 0 frames"]
  tab.click("Undo")
  expect tab.texts(css(".total")) == ["7 of 12 frames"]
}

test "a form that's left open isn't saved over another tab's shot" {
  tab = open_plan(wave_plan(1))
  other = open_tab("/")
  tab.click("Edit Wave")
  for label in ["Examples", "A busy night"] { other.click(label) }
  tab.click("Save")
  expect other.texts(css(".outcome h3"))[0] == "Whale breach"
  expect tab.is_visible("This shot has been changed in another tab. Cancel, and open it again.")
}

test "a ninth shot can't be added" {
  tab = open_plan(evening_plan(List.filled_by(8, id => small_shot(id, "Shot {id}")), from: 20))
  expect not tab.is_visible("Add a shot") and tab.is_visible("A night can have up to 8 shots.")
}

test "another shot's name is refused, and the form keeps what was typed" {
  (opener, name) = each(("Edit Wake", " Hero "), ("Add a shot", "Hero"))
  tab = open_plan(hero_and_wake())
  tab.click(opener)
  tab.type("Name", name)
  tab.type("Frames", "9")
  tab.click("Save")
  expect alerts(tab) == ["Another shot has that name."]
  expect tab.value("Name") == name and tab.value("Frames") == "9"
  tab.click("Cancel")
  expect tab.texts(css(".outcome h3")) == ["Hero", "Wake"] and tab.is_disabled("Undo")
}

test "a shot can keep its name, or take one that differs from another's only in case" {
  name = each("hero", "Wake")
  tab = open_plan(hero_and_wake())
  tab.click("Edit Wake")
  tab.type("Name", name)
  tab.click("Save")
  expect not tab.is_visible(role(:dialog)) and tab.texts(css(".outcome h3")) == ["Hero", name]
}

test "the form refuses just those names that another shot has, however the plan came by them" {
  set_time_limit(120s)

  // A file or an old save can have a pair of names, or one with outer spaces.
  names: List<Name> = ["Hero", "Hero", " Wake ", "Bow wave"]
  plan = evening_plan(List.filled_by(names.size, id => small_shot(id, names[id])), from: 20)
  edited = each(0..=names.size)
  others = plan.shots.filter(shot => shot.id != edited).map(shot => "{shot.name.trim()}")
  tab = open_plan(plan)
  for typed in ["Hero", "Wake", "  Bow wave ", "Bow", "WAKE"] {
    store_plan(tab, plan)
    if edited == names.size {
      tab.click("Add a shot")
    } else {
      tab.click(css(".outcome.shot-{edited} button"))
    }

    tab.type("Name", typed)
    tab.click("Save")
    is_taken = others.has(typed.trim())
    expect tab.is_visible("Another shot has that name.") == is_taken
    if is_taken { tab.click("Cancel") }
    expect saved_plan(tab).shot(edited)?.name
      == if is_taken { plan.shot(edited)?.name } else { Name.of(typed.trim()) }
  }
}

test "a name that another tab takes while the form is open is refused" {
  tab = open_plan(wave_plan(1))
  tab.click("Add a shot")
  tab.type("Name", "Wake")
  store_plan(tab, hero_and_wake())
  tab.click("Save")
  expect tab.is_visible("Another shot has that name.")
}

test "clearing a render's minutes says that its block has gone, and Undo brings it back" {
  tab = open_plan(hero_and_wake())
  tab.click("Edit Wake")
  tab.type("Water", "")
  tab.type("Foam", "5")
  tab.click("Save")
  expect tab.count(css("#block-3")) == 0
  expect tab.is_visible("The blocks for Wake water render were removed. Undo brings them back.")
  tab.click("Undo")
  expect block_label(tab, 3) == "Wake water render, 19:00 to 23:00, 1 machine"
}

test "changing only a shot's frames shows no notice" {
  tab = open_plan(hero_and_wake())
  tab.click("Edit Wake")
  tab.type("Frames", "40")
  tab.click("Save")
  expect tab.texts(css(".outcome .count")) == ["4 / 4", "7 / 40"]
  expect tab.count(css("[data-kind]")) == 0
}

test "whichever renders are cleared, a notice names just those that lost blocks, once each" {
  set_time_limit(120s)

  // Wave's water has two blocks and its spray has none. Wake's water is never touched.
  wave = Shot {
    ..small_shot(0, "Wave"),
    renders: Map.of(Pass.all, pass => (pass, FrameMinutes(5))),
  }

  blocks: List<Block> = [
    block_for(0, :render(:water), 20, 22, 0),
    block_for(0, :render(:foam), 20, 0, 1),
    block_for(0, :render(:mist), 20, 0, 2),
    block_for(0, :render(:water), 22, 0, 3),
    block_for(1, :render(:water), 20, 0, 4),
  ]
  tab = open_plan(evening_plan([wave, small_shot(1, "Wake")], blocks: blocks, from: 20))

  // Each bit is a pass, and one has to be left.
  choice = each(0..15)
  cleared = Pass.all.filter(pass => (choice >> Int(pass)) & 1 == 1)
  tab.click("Edit Wave")
  for pass in cleared { tab.type(pass.label, "") }
  tab.click("Save")

  lost = cleared.filter(pass => pass != :spray).map(pass => "Wave {pass.name} render")
  expect tab.count(css("[data-kind]")) == Int(not lost.is_empty())
  if lost.is_empty() { return }
  expect tab.is_visible("The blocks for {words.list(lost)} were removed. Undo brings them back.")
  tab.click("Undo")
  expect tab.count(css(".block")) == blocks.size
}

test "Undo brings back a cleared render's block even if Improve had only just booked it" {
  tab = open_plan(wave_plan(1).without_block(1))
  tab.click("Improve the plan")
  expect becomes_true(5s, () => tab.count(css(".block")) == 2)
  expect tab.is_visible("Stop improving")
  tab.click("Edit Wave")
  tab.type("Water", "")
  tab.type("Foam", "5")
  tab.click("Save")
  expect tab.is_visible("The blocks for Wave water render were removed. Undo brings them back.")
  tab.click("Undo")
  expect tab.count(css(".block")) == 2
}

fn leaves(gigabytes: Int) -> List<Text> {
  ["That leaves {gigabytes} GB on the disk when the night opens."]
}

test "earlier work is typed in, and the space that it holds follows each count" {
  tab = open_plan(begun_plan(dam: begun_dam(simulated: 0, water: 0, foam: 0)))
  tab.click("Edit Dam")
  expect tab.value("Simulated") == "" and tab.texts(css(".left-on-disk")) == leaves(0)
  for (field, count, gigabytes) in [
    ("Simulated", 20, 200), ("Foam rendered", 12, 200), ("Water rendered", 8, 120),
  ] {
    tab.type(field, "{count}")
    expect tab.texts(css(".left-on-disk")) == leaves(gigabytes)
  }

  tab.click("Save")
  expect_saved(tab, begun_plan())
  tab.reload()
  tab.click("Edit Dam")
  expect ["Simulated", "Water rendered", "Foam rendered"].map(field => tab.value(field))
    == ["20", "8", "12"]
  expect tab.texts(css(".left-on-disk")) == leaves(120)

  // A blank and a 0 are the same.
  for (field, typed) in [("Simulated", ""), ("Water rendered", "0"), ("Foam rendered", "")] {
    tab.type(field, typed)
  }

  tab.click("Save")
  expect_saved(tab, begun_plan(dam: begun_dam(simulated: 0, water: 0, foam: 0)))
}

test "a wrong count or too large a frame is refused, and the form keeps what was typed" {
  set_time_limit(120s)
  (field, typed, reason) = each(
    ("Water rendered", "21", "The water count is 21, which is more than the 20 simulated."),
    ("Simulated", "11", "The foam count is 12, which is more than the 11 simulated."),
    ("Frames", "19", "The simulated count is 20, but the shot has only 19 frames."),
    (
      "Gigabytes for a frame",
      "17",
      "The files from before tonight need 204 GB, and the disk has 200 GB.",
    ),
  )

  tab = open_plan(begun_plan())
  tab.click("Edit Dam")
  tab.type(field, typed)
  tab.click("Save")
  expect alerts(tab) == [reason] and tab.value(field) == typed
  tab.click("Cancel")
  expect_saved(tab, begun_plan())
  expect tab.is_disabled("Undo")
}

test "a number that's out of range, or isn't whole, is refused with what's allowed" {
  set_time_limit(120s)
  tab = open_plan(reef_plan())
  for (field, typed, range) in [
    ("Frames", "10000", "Enter 1 to 9,999 frames."),
    ("Water", "700", "Enter 1 to 600 whole minutes."),
    ("Minutes to simulate a frame", "0.5", "Enter 1 to 600 whole minutes."),
    ("Gigabytes for a frame", "0", "Enter 1 to 1,000,000 whole gigabytes."),
    ("Gigabytes for a frame", "2.5", "Enter 1 to 1,000,000 whole gigabytes."),
    ("Simulated", "-1", "Enter 0 to 9,999 frames."),
  ] {
    tab.click("Edit Reef")
    tab.type(field, typed)
    tab.click("Save")
    expect alerts(tab) == [range] and tab.value(field) == typed
    expect_saved(tab, reef_plan())
    tab.click("Cancel")
  }
}

test "a new shot's earlier files have to fit beside the others'" {
  tab = open_plan(begun_plan())
  tab.click("Add a shot")
  for (field, typed) in [("Name", "Pool"), ("Gigabytes for a frame", "9"), ("Simulated", "9")] {
    tab.type(field, typed)
  }

  tab.click("Save")
  expect tab.is_visible("The files from before tonight need 201 GB, and the disk has 200 GB.")
  expect_saved(tab, begun_plan())
  tab.type("Gigabytes for a frame", "10")
  tab.type("Simulated", "8")
  tab.click("Save")
  expect tab.texts(css(".holder")) == ["Dam holds 120 GB for water", "Pool holds 80 GB for water"]
}

test "clearing a render's minutes drops its count, even a wrong one" {
  tab = open_plan(begun_plan())
  tab.click("Edit Dam")
  tab.type("Water rendered", each("8", "21"))
  tab.type("Water", "")
  expect not tab.is_visible("Water rendered") and tab.texts(css(".left-on-disk")) == leaves(80)
  tab.click("Save")
  expect tab.texts(css(".total")) == ["12 of 30 frames"]
  expect tab.texts(css(".holder")) == ["Dam holds 80 GB for foam"]

  // A render that's added has done nothing, so it needs every simulated frame.
  tab.click("Edit Dam")
  tab.type("Water", "20")
  expect tab.value("Water rendered") == "" and tab.texts(css(".left-on-disk")) == leaves(200)
}

test "retyping a render's minutes keeps its count" {
  tab = open_plan(begun_plan())
  tab.click("Edit Dam")
  for minutes in ["", "20"] { tab.type("Water", minutes) }
  tab.click("Save")
  expect not tab.is_visible(role(:dialog)) and tab.is_disabled("Undo")
}

test "a refusal is in sight on a screen that's too short for the form" {
  tab = open_plan(begun_plan())
  tab.resize(each(1280, 390), 560)
  tab.click("Edit Dam")
  tab.type("Frames", "19")
  tab.press_in("Frames", "enter")
  (alert, dialog) = (tab.bounding_box(css("dialog [role=alert]")), tab.bounding_box(css("dialog")))
  expect dialog.y <= alert.y and alert.y + alert.height <= dialog.y + dialog.height
}

const mist_box = "Mist can come later"
const water_box = "Water can come later"

test "each of a shot's renders has a box, which starts unticked" {
  tab = open_plan(reef_plan())
  tab.click("Edit Reef")
  expect tab.texts(css("label:has([type=checkbox])")) == [water_box, mist_box]
  expect not tab.is_checked(water_box) and not tab.is_checked(mist_box)
  tab.click("Cancel")

  tab.click("Add a shot")
  tab.type("Name", "Pool")
  tab.type("Spray", "5")
  tab.click("Spray can come later")
  tab.click("Save")
  expect tab.texts(css(".outcome.shot-1 .later")) == ["spray can come later"]
}

test "a shot that leaves the review no render is refused, and the form keeps its ticks" {
  tab = open_plan(reef_plan())
  tab.click("Edit Reef")
  tab.click(mist_box)
  if each(true, false) { tab.click(water_box) } else { tab.type("Water", "") }
  tab.click("Save")
  expect alerts(tab) == ["The review needs at least one render."]
  expect tab.is_checked(mist_box)
  expect_saved(tab, reef_plan())

  tab.click(mist_box)
  expect tab.count(css("dialog [role=alert]")) == 0
  tab.click("Cancel")
  expect tab.is_disabled("Undo")
}

test "clearing a render's minutes drops its tick" {
  tab = open_plan(reef_plan())
  for label in ["Edit Reef", mist_box, "Save", "Edit Reef"] { tab.click(label) }
  expect tab.is_checked(mist_box)
  tab.type("Mist", "")
  expect not tab.is_visible(mist_box)
  for label in ["Save", "Edit Reef"] { tab.click(label) }
  tab.type("Mist", "60")
  expect not tab.is_checked(mist_box)
}

test "retyping a render's minutes keeps its tick" {
  tab = open_plan(reef_plan(shot: reef(later: [:mist])))
  tab.click("Edit Reef")
  for minutes in ["", "60"] { tab.type("Mist", minutes) }
  tab.click("Save")
  expect not tab.is_visible(role(:dialog)) and tab.is_disabled("Undo")
}

test "a shot with several things wrong is told of one at a time, in a fixed order" {
  set_time_limit(120s)
  var wake = Shot { ..small_shot(1, "Wake"), frame_size: 2 }
  wake.renders[:water] = 20
  tab = open_plan(reef_plan().with_shot(wake))
  tab.click("Edit Wake")
  for (field, typed) in [("Name", "Reef"), ("Gigabytes for a frame", "0"), ("Simulated", "13")] {
    tab.type(field, typed)
  }

  for label in [water_box, "Save"] { tab.click(label) }
  expect alerts(tab) == ["Enter 1 to 1,000,000 whole gigabytes."]
  tab.type("Gigabytes for a frame", "50")
  expect alerts(tab).is_empty()
  tab.click("Save")
  expect alerts(tab) == ["The review needs at least one render."]
  for label in [water_box, "Save"] { tab.click(label) }
  expect alerts(tab) == ["Another shot has that name."]
  for (field, typed, reason) in [
    ("Name", " ", "The simulated count is 13, but the shot has only 12 frames."),
    ("Simulated", "12", "Give the shot a name."),
    ("Name", "Wake", "The files from before tonight need 600 GB, and the disk has 500 GB."),
  ] {
    tab.type(field, typed)
    tab.click("Save")
    expect alerts(tab) == [reason]
  }

  tab.type("Simulated", "10")
  tab.click("Save")
  mended = Shot { ..wake, frame_size: 50, earlier: Progress { simulated: 10 } }
  expect_saved(tab, reef_plan().with_shot(mended))
}

test "a new shot is refused if another tab adds the eighth while the form is open" {
  shots = List.filled_by(8, id => small_shot(id, "Shot {id}"))
  tab = open_plan(evening_plan(shots[..7]))
  tab.click("Add a shot")
  tab.type("Name", "Geyser")
  store_plan(tab, evening_plan(shots))
  tab.click("Save")
  expect alerts(tab) == ["The night has no room for another shot."]
  expect_saved(tab, evening_plan(shots))
}
