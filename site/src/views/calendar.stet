// The calendar has a row for each machine, and the night runs from left to right.
import page
import extra/sortable/dragging { Point }
import ../planner { Drag }
import ../rules/arrange { Grip, Pull }
import ../rules/block { Block, slot_minutes }
import ../rules/plan { BlockId }
import ../rules/words
import ./lanes { Lanes }
import ./timeline { HourLines, across, percent }

// A point of the window, in slots across the calendar and rows down it.
fn on_calendar(x: F64, y: F64) -> Point {
  farm = planner.plan.farm
  box = page.rect("#calendar") else panic("the calendar is always drawn")
  Point {
    x: (x - box.x) / box.width * F64(farm.review - farm.opens) / F64(slot_minutes),
    y: (y - box.y) / box.height * F64(farm.machines),
  }
}

fn whole(distance: F64) -> Int { distance.round().to_int_clamped(-999, 999) }

fn block_under(point: Point) -> BlockId? {
  plan = planner.plan
  machine = whole(point.y.floor())
  minute = plan.farm.opens + (point.x * F64(slot_minutes)).floor().to_int_clamped(-1, 1440)
  plan.blocks.keys().first_where(id => plan.blocks[id].books(machine, minute))
}

// `at` is where the finger came down, in the window.
data Tap { block: BlockId, at: Point }

// A finger can slip by a few pixels, and still be tapping.
fn Tap.allows(self, finger: Point) -> Bool { (finger.x - @at.x).hypot(finger.y - @at.y) <= 10.0 }

pub view Calendar() {
  var pressed_at = Point { x: 0.0, y: 0.0 }

  // Where the pointer would take the block that was pressed.
  var held: Drag? = none

  // The selected block's grips reach over its neighbors, so that a finger can hold them. So a tap
  // goes by the block that's under the finger, and not by the grip that heard it.
  var tap: Tap? = none

  live farm = planner.plan.farm
  live gesture = dragging.drag<BlockId>(
    on.lift: follow(),
    on.follow: follow(),
    on.drop: planner.drop(),
    on.cancel: planner.cancel_drag(),
  )

  fn press(id: BlockId, grip: Grip, pointer: PointerEvent) {
    if not @gesture.begin(id, pointer.handle, on_handle: planner.selected == id) { return }
    @pressed_at = on_calendar(pointer.client_x, pointer.client_y)
    @held = Drag { block: id, grip, pull: Pull {} }
    at = Point { x: pointer.client_x, y: pointer.client_y }
    touched = if pointer.touch or pointer.pen { block_under(@pressed_at) } else { none }
    @tap = touched.map(block => Tap { block, at })
  }

  fn end_touch(event: BasicEvent) {
    Tap { block, .. } = @tap.take() else return

    // The browser would go on to give the focus to the grip's block.
    event.prevent_default()
    planner.select(block)
    Window.focus("block-{block}")
  }

  fn follow() {
    drag = @held else return
    if not planner.plan.blocks.has(drag.block) { return }
    if @tap is some(tap) and tap.block != drag.block and tap.allows(@gesture.pointer) { return }
    @tap = none
    now = on_calendar(@gesture.pointer.x, @gesture.pointer.y)
    pull = Pull { slots: whole(now.x - @pressed_at.x), rows: whole(now.y - @pressed_at.y) }
    wanted = Drag { ..drag, pull }
    @held = wanted
    planner.select(wanted.block)
    planner.drag_toward(wanted)
  }

  task abandon_at_escape {
    run while @gesture.is_lifted

    await Window.wait_for_key("Escape")
    @gesture.stop()
    planner.cancel_drag()
  }

  <div class="track" style.--machines="{@farm.machines}">
    <div class="machine-numbers" aria-hidden="true">
      for number in 1..=@farm.machines { <span>"{number}"</span> }
    </div>
    <div
      id="calendar"
      role="group"
      aria-label="Farm calendar"
      tabindex="-1"
      on.pointerdown={if event.target_is_self { planner.select(none) }}
      on.pointercancel={@tap = none}
      on.touchend={end_touch(event)}
      on.touchmove={if @gesture.is_lifted { event.prevent_default() }}
    >
      <HourLines farm={@farm}/>
      for id, block in planner.plan.blocks key id {
        <BlockOnCalendar id={id} block={block} on.press={press(id, value.0, value.1)}/>
      }
      if planner.drag is some(reached) and @held is some(wanted) and wanted != reached {
        if planner.destination_of(wanted) is some(block) {
          <Placed block={block} class="no-room"><span>"No room"</span></Placed>
        }
      }
    </div>
  </div>
}

view Placed(block: Block, children: view(), ...div) {
  live farm = planner.plan.farm

  <div
    ...
    style.left="{across(@farm, block.start)}%"
    style.right="{100.0 - across(@farm, block.end)}%"
    style.top="{percent(block.top, @farm.machines)}%"
    style.bottom="{100.0 - percent(block.bottom, @farm.machines)}%"
  >
    children()
  </div>
}

fn press_key(id: BlockId, key: KeyEvent) {
  if key.ctrl or key.meta or key.alt { return }
  grip = if key.shift { Grip.corner } else { Grip.body }
  match key.key {
    "ArrowLeft" => planner.nudge(id, grip, Pull { slots: -1 })
    "ArrowRight" => planner.nudge(id, grip, Pull { slots: 1 })
    "ArrowUp" => planner.nudge(id, grip, Pull { rows: -1 })
    "ArrowDown" => planner.nudge(id, grip, Pull { rows: 1 })
    "Delete" | "Backspace" => planner.remove_block(id)
    // Tab can't lead there, since it would select the other blocks on its way.
    "Enter" | " " => Window.focus("inspector")
    else => return
  }

  key.prevent_default()
}

view BlockOnCalendar(id: BlockId, block: Block, on.press: (Grip, PointerEvent)) {
  live name = planner.plan.job_name(block.job)
  live hours = "{words.clock(block.start)} to {words.clock(block.end)}"

  <Placed
    block={block}
    id="block-{id}"
    class="block shot-{block.job.shot}"
    class.simulation={block.job.step == :simulation}
    class.selected={planner.selected == id}
    role="button"
    tabindex="0"
    aria-label="{@name}, {@hours}, {words.machines(block.machines())}"
    on.focus={planner.select(id)}
    on.keydown={press_key(id, event)}
  >
    <Lanes block={block} shifts={planner.night.shifts}/>
    <span class="name">
      {@name}
      if block.machines() > 1 { <b>" ×{block.machines()}"</b> }
    </span>
    for grip in Grip.all {
      <div class="grip grip-{grip.name}" on.pointerdown={on.press((grip, event))}></div>
    }
  </Placed>
}
