// The plan that's on the page, and the night that follows from it.
import storage
import extra/undo { History }
import widgets/toasts
import ./rules/arrange { Grip, Pull, destination, pull_block, with_another_machine }
import ./rules/block { Block, Job }
import ./rules/booking
import ./rules/examples { Example }
import ./rules/night { Night }
import ./rules/plan { BlockId, Plan }
import ./rules/shot { Shot }
import ./rules/words

pub data Drag { block: BlockId, grip: Grip, pull: Pull }

live saved = storage.slot("plan", Example.busy.plan(), on.outside_change: adopt_other_tab())

var history = History<Plan>.new()
pub var selected: BlockId? = none
pub var drag: Drag? = none
pub var suggestion: Plan? = none

// A suggestion or a drag is laid over the saved plan, so there's nothing to put back if it's
// interrupted.
live resting = @suggestion else @saved.value
pub live plan = (if @drag is some(drag) { dragged(drag) } else { none }) else @resting
pub live night = Night(@plan)

pub live plan_as_saved = @saved.value
live night_as_saved = Night(@plan_as_saved)

pub live frames_gained = if @plan == @saved.value {
  0
} else {
  @night.ready() - @night_as_saved.ready()
}

pub live is_save_unreadable = @saved.is_unreadable
pub live can_undo = @history.can_undo() or @suggestion is not none
pub live can_redo = @history.can_redo()

// Undo would otherwise erase the other tab's work.
fn adopt_other_tab() {
  @history.clear()
  show_saved()
}

fn show_saved() {
  @drag = none
  @suggestion = none
}

fn save(next: Plan) {
  show_saved()
  if @selected is some(id) and not next.blocks.has(id) { @selected = none }
  @saved.set(next)
}

// Saves a change as one step that can be undone.
pub fn commit(take next: Plan) {
  if next != @saved.value { @history.record(@saved.value) }
  save(next)
}

pub fn undo() {
  if @suggestion is not none { return show_saved() }
  var previous = copy @saved.value
  if @history.undo(edit previous) { save(previous) }
}

pub fn redo() {
  var later = copy @saved.value
  if @history.redo(edit later) { save(later) }
}

// A search begins from the saved plan, so it can't while a drag is laid over that.
pub fn begin_search() {
  if @drag is none { @suggestion = @saved.value }
}

pub fn suggest(next: Plan) { @suggestion = next }

// Keeps the suggestion only if it gets more frames ready.
pub fn settle_suggestion() {
  if @suggestion is some(next) and @frames_gained > 0 { commit(next) }
  @suggestion = none
}

pub fn select(id: BlockId?) { @selected = id }

fn dragged(attempt: Drag) -> Plan? {
  pull_block(@resting, attempt.block, attempt.grip, attempt.pull)
}

pub fn destination_of(wanted: Drag) -> Block? {
  destination(@resting, wanted.block, wanted.grip, wanted.pull)
}

// Goes as far toward the wanted place as there's room for, from where the drag last was.
pub fn drag_toward(take wanted: Drag) {
  if @suggestion is some(shown) { commit(shown) }
  last = @drag?.pull else Pull {}
  while wanted.pull != last and dragged(wanted) is none {
    wanted.pull.slots += (last.slots - wanted.pull.slots).clamp(-1, 1)
    wanted.pull.rows += (last.rows - wanted.pull.rows).clamp(-1, 1)
  }

  if @drag != wanted { @drag = wanted }
}

pub fn drop() { commit(@plan) }
pub fn cancel_drag() { @drag = none }

pub fn nudge(id: BlockId, grip: Grip, pull: Pull) {
  next = pull_block(@resting, id, grip, pull) else return warn_no_room()
  commit(next)
}

pub fn add_machine(id: BlockId) {
  next = with_another_machine(@resting, id) else return warn_no_room()
  commit(next)
}

pub fn remove_machine(id: BlockId) { nudge(id, :lower, Pull { rows: -1 }) }

pub fn split_block(id: BlockId) {
  if booking.split(@resting, id) is some(next) { commit(next) }
}

pub fn book(job: Job) {
  id = @plan.unused_block_id()
  next = booking.book(@plan, job) else return warn_no_room()
  commit(next)
  Window.focus("block-{id}")
}

pub fn remove_block(id: BlockId) { commit(@resting.without_block(id)) }

pub fn save_shot(shot: Shot) {
  next = @plan.with_shot(shot)
  names = @plan.jobs_losing_blocks(next).map(job => next.job_name(job))
  if names.is_empty() { return commit(next) }

  // A search may only have suggested those blocks, and Undo has to come back to them.
  commit(@plan)
  commit(next)
  toasts.show("The blocks for {words.list(names)} were removed. Undo brings them back.")
}

pub fn remove_shot(shot: Shot) {
  commit(@plan.without_shot(shot.id))
  toasts.show("{shot.name} was removed. Undo brings it back.")
}

// A key that's held down warns just once.
action warn_no_room() {
  skip if running

  toasts.show("There's no room. Shrink or move another block first.", kind: :warning)
  await sleep(5s)
}
