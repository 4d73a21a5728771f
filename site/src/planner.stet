// The plan that's on the page, and the night that follows from it.
import storage
import extra/undo { History }
import widgets/toasts
import ./rules/arrange { Grip, Pull, destination, pull_block, with_another_machine }
import ./rules/block { Block, Job }
import ./rules/booking
import ./rules/examples { Example }
import ./rules/night { Night }
import ./rules/plan { BlockId, Plan }
import ./rules/shot { Shot }
import ./rules/words

pub data Drag { block: BlockId, grip: Grip, pull: Pull }

live slot = storage.slot("plan", Example.busy.plan(), on.outside_change: adopt_other_tab())

var history = History<Plan>.new()
pub var selected: BlockId? = none

// Either of these can be laid over the saved plan, but not both at once. Neither is saved until
// it's committed, so there's nothing to put back if it's interrupted.
pub var drag: Drag? = none
pub var suggestion: Plan? = none

// The plan that a reload would show.
pub live saved = @slot.value
live saved_night = Night(@saved)

// The plan that's showing. An edit starts from this, and so keeps what was laid over the saved one.
// `edit_block` has the one exception.
pub live plan = (if @drag is some(drag) { dragged(drag) } else { @suggestion }) else @saved
pub live night = Night(@plan)

pub live frames_gained = if @plan == @saved { 0 } else { @night.ready() - @saved_night.ready() }

pub live is_save_unreadable = @slot.is_unreadable
pub live can_undo = @history.can_undo() or @suggestion is not none
pub live can_redo = @history.can_redo()

// Undo would otherwise erase the other tab's work.
fn adopt_other_tab() {
  @history.clear()
  show_saved()
}

fn show_saved() {
  @drag = none
  @suggestion = none
}

fn save(next: Plan) {
  show_saved()
  if @selected is some(id) and not next.blocks.has(id) { @selected = none }
  @slot.set(next)
}

// Saves a change as one step that can be undone.
pub fn commit(take next: Plan) {
  if next != @saved { @history.record(@saved) }
  save(next)
}

pub fn undo() {
  if @suggestion is not none { return show_saved() }
  var previous = copy @saved
  if @history.undo(edit previous) { save(previous) }
}

pub fn redo() {
  var later = copy @saved
  if @history.redo(edit later) { save(later) }
}

// A search begins from the saved plan, so it can't while a drag is laid over that.
pub fn begin_search() {
  if @drag is none { @suggestion = @saved }
}

pub fn suggest(next: Plan) { @suggestion = next }

// Keeps the suggestion only if it gets more frames ready.
pub fn settle_suggestion() {
  if @suggestion is some(next) and @frames_gained > 0 { commit(next) }
  @suggestion = none
}

pub fn select(id: BlockId?) { @selected = id }

fn dragged(attempt: Drag) -> Plan? {
  pull_block(@saved, attempt.block, attempt.grip, attempt.pull)
}

pub fn destination_of(wanted: Drag) -> Block? {
  destination(@saved, wanted.block, wanted.grip, wanted.pull)
}

// Goes as far toward the wanted place as there's room for, from where the drag last was.
pub fn drag_toward(take wanted: Drag) {
  if @suggestion is some(shown) { commit(shown) }
  last = @drag?.pull else Pull {}
  while wanted.pull != last and dragged(wanted) is none {
    wanted.pull.slots += (last.slots - wanted.pull.slots).clamp(-1, 1)
    wanted.pull.rows += (last.rows - wanted.pull.rows).clamp(-1, 1)
  }

  if @drag != wanted { @drag = wanted }
}

pub fn drop() { commit(@plan) }
pub fn cancel_drag() { @drag = none }

// Makes a change by a block's own keys or buttons, and returns whether it could be made. It leaves
// out a drag that's under way, since the pointer's next move would pull the block that far again.
fn edit_block(change: fn(Plan) -> Plan?) -> Bool {
  next = change(if @drag is none { @plan } else { @saved }) else return false
  commit(next)
  true
}

pub fn nudge(id: BlockId, grip: Grip, pull: Pull) {
  if not edit_block(it => pull_block(it, id, grip, pull)) { warn_no_room() }
}

pub fn add_machine(id: BlockId) {
  if not edit_block(it => with_another_machine(it, id)) { warn_no_room() }
}

pub fn remove_machine(id: BlockId) { nudge(id, :lower, Pull { rows: -1 }) }
pub fn split_block(id: BlockId) { _ = edit_block(it => booking.split(it, id)) }
pub fn remove_block(id: BlockId) { _ = edit_block(it => it.without_block(id)) }

pub fn book(job: Job) {
  id = @plan.unused_block_id()
  next = booking.book(@plan, job) else return warn_no_room()
  commit(next)
  Window.focus("block-{id}")
}

pub fn save_shot(shot: Shot) {
  next = @plan.with_shot(shot)
  names = @plan.jobs_losing_blocks(next).map(job => next.job_name(job))
  if names.is_empty() { return commit(next) }

  // A search may only have suggested those blocks, and Undo has to come back to them.
  commit(@plan)
  commit(next)
  toasts.show("The blocks for {words.list(names)} were removed. Undo brings them back.")
}

pub fn remove_shot(shot: Shot) {
  commit(@plan.without_shot(shot.id))
  toasts.show("{shot.name} was removed. Undo brings it back.")
}

// A key that's held down warns just once.
action warn_no_room() {
  skip if running

  toasts.show("There's no room. Shrink or move another block first.", kind: :warning)
  await sleep(5s)
}
