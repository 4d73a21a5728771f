import test_tabs { BrowserTab, css, open_tab, wait }
import ../rules/examples { Example }
import ../rules/farm { Farm, at }
import ../rules/fixtures { block_for, numbered_plan, small_shot, wave_plan }
import ../rules/plan { Plan }
import ../visits { block_label, open_plan, store_plan }

with test_tabs

test "a block draws its frames, its starving and its pauses where they happen" {
  // The disk holds one frame, so the simulation and the render take turns. 20:00 is minute 480.
  tab = open_plan(wave_plan(1, disk: 10).with_shot(small_shot(0, "Wave", frames: 2)))
  expect tab.attribute(css("#block-0 .mark-working"), "d") == "M480 0.5h8.75M520 0.5h8.75"
  expect tab.attribute(css("#block-0 .mark-paused"), "d") == "M490 0.5h30.00"
  expect tab.attribute(css("#block-1 .mark-working"), "d") == "M490 1.5h28.75M530 1.5h28.75"
  expect tab.attribute(css("#block-1 .mark-starved"), "d") == "M480 1.5h10.00M520 1.5h10.00"
}

// Presses on a grip, and moves by some hours and rows of the small farm without letting go.
fn pull(tab: BrowserTab, selector: Str, hours: F64, rows: F64) {
  (grip, whole) = (tab.bounding_box(css(selector)), tab.bounding_box(css("#calendar")))
  (x, y) = (grip.x + grip.width / 2.0 - whole.x, grip.y + grip.height / 2.0 - whole.y)
  tab.point_at(css("#calendar"), x, y)
  tab.pointer_down()
  tab.point_at(css("#calendar"), x + hours * whole.width / 4.0, y + rows * whole.height / 8.0)
  wait(50ms)
}

test "a taller render gets more machines, and the review follows before it's dropped" {
  tab = open_plan(wave_plan(1))
  pull(tab, "#block-1 .grip-lower", 0.0, 2.0)
  expect tab.texts(css(".total")) == ["12 of 12 frames"]
  expect tab.texts(css(".gain")) == ["+5"]
  tab.pointer_up()
  tab.reload()
  expect block_label(tab, 1) == "Wave water render, 20:00 to 00:00, 3 machines"
}

test "a block is shortened and moved, and each drag is one step to undo" {
  tab = open_plan(wave_plan(2))
  pull(tab, "#block-1 .grip-left", 2.0, 0.0)
  tab.pointer_up()
  pull(tab, "#block-1 .grip-body", -0.5, 0.0)
  tab.pointer_up()
  expect block_label(tab, 1) == "Wave water render, 21:30 to 23:30, 2 machines"
  expect tab.texts(css(".total")) == ["8 of 12 frames"]
  tab.click("Undo")
  expect block_label(tab, 1) == "Wave water render, 22:00 to 00:00, 2 machines"
  tab.press("ctrl+z")
  expect tab.is_disabled("Undo")
  tab.click("Redo")
  expect block_label(tab, 1) == "Wave water render, 22:00 to 00:00, 2 machines"
}

test "a drag stops where the room runs out, and says so" {
  tab = open_plan(wave_plan(5))
  pull(tab, "#block-0 .grip-lower", 0.0, 6.0)
  expect tab.is_visible("No room")
  tab.pointer_up()
  expect not tab.is_visible("No room")
  expect block_label(tab, 0) == "Wave simulation, 20:00 to 00:00, 3 machines"
}

test "Escape abandons a drag" {
  tab = open_plan(wave_plan(1))
  pull(tab, "#block-1 .grip-lower", 0.0, 2.0)
  tab.press("escape")
  tab.pointer_up()
  expect tab.texts(css(".total")) == ["7 of 12 frames"] and tab.is_disabled("Undo")
}

test "a block that's deleted during its drag stays deleted" {
  tab = open_plan(wave_plan(1))
  pull(tab, "#block-1 .grip-lower", 0.0, 2.0)
  tab.press("delete")
  tab.point_at(css("#calendar"), 100.0, 200.0)
  wait(50ms)
  expect not tab.is_visible("No room")
  tab.pointer_up()
  expect tab.count(css(".block")) == 1
}

test "a drag carries on with its block if the farm shrinks meanwhile" {
  plan = wave_plan(7)
  tab = open_plan(plan)
  pull(tab, "#block-1 .grip-upper", 0.0, -1.0)
  store_plan(tab, plan.with_farm(Farm { ..plan.farm, machines: 6 }))
  tab.point_at(css("#calendar"), 100.0, 1.0)
  wait(50ms)
  expect tab.is_visible("No room")
  tab.pointer_up()
  expect block_label(tab, 1) == "Wave water render, 20:00 to 00:00, 5 machines"
}

test "Improve that's pressed during a drag doesn't pull the block any further" {
  tab = open_plan(wave_plan(1))
  pull(tab, "#block-1 .grip-left", 1.0, 0.0)
  expect tab.texts(css(".total")) == ["6 of 12 frames"]
  tab.press_in("Improve the plan", "enter")
  expect tab.texts(css(".total")) == ["6 of 12 frames"]
}

test "Plan the next night does nothing during a drag" {
  tab = open_plan(wave_plan(1))
  pull(tab, "#block-1 .grip-left", 1.0, 0.0)
  tab.press_in("Plan the next night", "enter")
  expect tab.texts(css(".total")) == ["6 of 12 frames"] and tab.is_disabled("Undo")
}

test "during a drag, a block's own buttons leave the drag out, and other edits keep it" {
  (button, hours) = each(
    ("End earlier", "20:00 to 23:45, 1 machine"),
    ("More machines", "20:00 to 00:00, 2 machines"),
    ("Split", "20:00 to 22:00, 1 machine"),
    ("Add a block for Wave water render", "21:00 to 00:00, 1 machine"),
  )

  tab = open_plan(wave_plan(1))
  pull(tab, "#block-1 .grip-left", 1.0, 0.0)
  tab.press_in(button, "enter")
  expect block_label(tab, 1) == "Wave water render, {hours}"
}

test "a touch that's interrupted changes nothing" {
  tab = open_plan(wave_plan(2))
  tab.tap(css("#block-1"))
  tab.finger_down(css("#block-1 .grip-left"), 4.0, 20.0)
  tab.finger_move(css("#calendar"), 600.0, 60.0)
  expect tab.count(css(".gain")) == 1
  tab.cancel_touch()
  expect block_label(tab, 1) == "Wave water render, 20:00 to 00:00, 2 machines"
}

const tablet = (1024, 768)
const phone = (390, 844)

// Puts a finger on a point of a block, whatever is drawn over it there. `across` and `down` are
// fractions of the block's size.
fn touch(tab: BrowserTab, id: Int, across: F64 = 0.5, down: F64 = 0.5) -> Point {
  (block, whole) = (tab.bounding_box(css("#block-{id}")), tab.bounding_box(css("#calendar")))
  (x, y) = (block.x + across * block.width - whole.x, block.y + down * block.height - whole.y)
  tab.finger_down(css("#calendar"), x, y)
  Point { x, y }
}

fn tap(tab: BrowserTab, id: Int, across: F64 = 0.5, down: F64 = 0.5) {
  _ = touch(tab, id, across: across, down: down)
  tab.finger_up()
  wait(50ms)
}

test "a tap selects a simulation that's next to the selected block, so Remove removes it" {
  tab = open_plan(Example.busy.plan(), touch_screen: each(tablet, phone))
  for id in [1, 0] { tap(tab, id) }
  tab.tap("Remove")
  expect tab.texts(css(".total")) == ["228 of 336 frames"] and tab.count(css("#block-0")) == 0
}

test "a simulation that's tapped beside the selected block can then be dragged" {
  tab = open_plan(Example.busy.plan(), touch_screen: tablet)
  for id in [4, 3] { tap(tab, id) }
  (from, whole) = (touch(tab, 3), tab.bounding_box(css("#calendar")))
  tab.finger_move(css("#calendar"), from.x + whole.width / 14.0, from.y - whole.height / 24.0)
  wait(50ms)
  tab.finger_up()
  expect block_label(tab, 3) == "Bow wake simulation, 20:00 to 05:00, 1 machine"
  expect block_label(tab, 4) == "Bow wake water render, 19:00 to 04:00, 4 machines"
  expect tab.texts(css(".total")) == ["282 of 336 frames"]
}

const middle = 4

// Nine blocks of one machine and half an hour, packed three by three, on the thinnest rows there
// are.
fn packed_plan() -> Plan {
  blocks = List.filled_by(9, id => {
    start = at(21) + id % 3 * 30
    Block { ..block_for(0, :render(:water), 21, 22, 2 + id / 3), start, end: start + 30 }
  })

  numbered_plan(Example.busy.plan().farm, [small_shot(0, "Wave")], blocks)
}

fn is_selected(tab: BrowserTab, id: Int) -> Bool {
  tab.count(css("#block-{id}.selected")) == 1 and tab.is_focused(css("#block-{id}"))
}

test "a tap anywhere in a block selects it, whichever side of the selected one it's on" {
  set_time_limit(300s)
  tab = open_plan(packed_plan(), touch_screen: each(tablet, phone))
  for id in 0..9 {
    for (across, down) in [(0.5, 0.5), (0.1, 0.1), (0.9, 0.1), (0.1, 0.9), (0.9, 0.9)] {
      tab.focus(css("#block-{middle}"))
      tap(tab, id, across: across, down: down)
      expect is_selected(tab, id)
    }
  }

  expect tab.is_disabled("Undo")
}

test "a tap selects a block that lost the selection while it kept the focus" {
  tab = open_plan(packed_plan(), touch_screen: tablet)
  tap(tab, 0)
  if each(true, false) {
    // A finger that rests on a block lifts it.
    _ = touch(tab, 8)
    wait(1s)
    tab.finger_up()
  } else {
    tab.finger_down(css("#calendar"), 600.0, 200.0)
    tab.cancel_touch()
  }

  expect not is_selected(tab, 0)
  tap(tab, 0)
  expect is_selected(tab, 0)
}

test "a finger that slips a little as it taps a neighbor doesn't resize the selected block" {
  set_time_limit(120s)
  tab = open_plan(packed_plan(), touch_screen: phone)
  for id in [1, 3, 5, 7] {
    tab.focus(css("#block-{middle}"))
    from = touch(tab, id)
    tab.finger_move(css("#calendar"), from.x + 7.0, from.y + 2.0)
    wait(50ms)
    tab.finger_up()
    wait(50ms)
    expect is_selected(tab, id) and tab.is_disabled("Undo")
  }
}

test "a finger can pull each edge of a block that has neighbors against it, even from just outside" {
  set_time_limit(120s)
  (across, down, hours, rows, label) = each(
    (0.0, 0.5, -1.0, 0.0, "20:30 to 22:00, 1 machine"),
    (1.0, 0.5, 1.0, 0.0, "21:30 to 23:00, 1 machine"),
    (0.5, 0.0, 0.0, -1.0, "21:30 to 22:00, 2 machines"),
    (0.5, 1.0, 0.0, 1.0, "21:30 to 22:00, 2 machines"),
  )

  outside = each(0.0, 0.3)
  tab = open_plan(packed_plan(), touch_screen: tablet)
  tap(tab, middle)
  from = touch(tab, middle, across: across + hours * outside, down: down + rows * outside)
  whole = tab.bounding_box(css("#calendar"))
  (x, y) = (from.x + hours * whole.width / 14.0, from.y + rows * whole.height / 24.0)
  tab.finger_move(css("#calendar"), x, y)
  wait(50ms)
  tab.finger_up()
  wait(50ms)
  expect block_label(tab, middle) == "Wave water render, {label}" and is_selected(tab, middle)
}

test "the arrow keys move a block, and stretch it with Shift" {
  tab = open_plan(wave_plan(6))
  for key in ["shift+left", "right", "shift+down"] { tab.press_in(css("#block-1"), key) }
  expect block_label(tab, 1) == "Wave water render, 20:15 to 00:00, 7 machines"
  tab.press_in(css("#block-0"), "shift+down")
  expect tab.is_visible("There's no room. Shrink or move another block first.")
}

test "two tabs share the plan, and neither can undo the other's work" {
  first = open_plan(wave_plan(1))
  second = open_tab("/")
  first.press_in(css("#block-1"), "shift+down")
  second.press_in(css("#block-1"), "shift+down")
  expect block_label(first, 1) == "Wave water render, 20:00 to 00:00, 3 machines"
  expect first.is_disabled("Undo") and second.is_enabled("Undo")
}
