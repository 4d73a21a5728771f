// The first stage of a search. It goes in rounds, in which each job has a turn to make the best
// small change to its blocks.
import ./arrange { Grip, Pull, pull_block, with_another_machine }
import ./baseline { Baseline }
import ./block { Job, slot_minutes }
import ./booking { is_unbooked }
import ./night { Night }
import ./plan { BlockId, Plan, jobs_of }
import ./promises { has_gained_nothing, has_lost_no_frame, wants_a_machine }
import ./score { best_of }

// What a round has changed so far. After anything but a ticked render's growth, the jobs that the
// review needs may have a new use for what's free. So that room is reserved, and a ticked render
// takes no more until they've had another turn.
type Changes = nothing | only_ticked_grew | room_reserved

// `waiting` has the jobs that have yet to have their turn.
pub type Round { waiting: List<Job>, changes: Changes = :nothing }

pub fn Round.new(plan: Plan) -> Round {
  claim result.has_missed_nothing(plan)

  Round { waiting: turns(plan) }
}

pub fn Round.is_over(self) -> Bool { @waiting.is_empty() }
pub fn Round.has_changed(self) -> Bool { @changes != :nothing }

// A round that changes nothing has tried "More machines" on each block whose turn has come.
pub spec fn Round.has_missed_nothing(self, plan: Plan) -> Bool {
  @has_changed()
    or every id, block in plan.blocks { @waiting.has(block.job) or not wants_a_machine(plan, id) }
}

// Gives the next job its turn. Returns a better plan, if it finds one.
pub fn Round.take_turn(edit self, plan: Plan, baseline: Baseline) -> Plan? {
  proved require not @is_over()
  proved require @has_missed_nothing(plan) and has_lost_no_frame(baseline.night, plan)
  claim if result is some(next) { has_lost_no_frame(baseline.night, next) }
  claim @has_missed_nothing(result else plan)

  job = @waiting.remove(0)
  (is_ticked, booked) = (plan.can_come_later(job), plan.machine_minutes(job))
  var candidates = small_changes(plan, job)
  if is_ticked and @changes == :room_reserved {
    candidates.retain(it => it.machine_minutes(job) <= booked)
  }

  best = try best_of(candidates, plan, baseline.night)
  if not is_ticked or best.machine_minutes(job) <= booked {
    @changes = :room_reserved
  } else if @changes == :nothing {
    @changes = :only_ticked_grew
  }

  best
}

// The climb may have spent a free machine on work that gets no frame ready. So it starts again if
// one press of "More machines" would have got more than all of it has. A ticked render's press is a
// last resort, for when nothing else has gained a frame.
pub fn better_start(peak: Plan, baseline: Baseline) -> Plan? {
  claim if result is some(next) { has_lost_no_frame(baseline.night, next) }
  claim if result is none and has_gained_nothing(baseline.night, peak) {
    every id, _ in baseline.plan.blocks { not wants_a_machine(baseline.plan, id) }
  }

  jobs = turns(baseline.plan)
  needed = jobs.filter(job => not baseline.plan.can_come_later(job))
  if baseline.go_back(peak, :more_machines(needed)) is some(next) { return next }
  if Night(peak).ready() > baseline.night.ready() { return none }

  ticked = jobs.filter(job => baseline.plan.can_come_later(job))
  baseline.go_back(peak, :more_machines(ticked))
}

// The jobs that the review needs go first.
pub fn turns(plan: Plan) -> List<Job> {
  claim every _, block in plan.blocks { result.has(block.job) }

  plan.shots.flat_map(shot => jobs_of(shot)).sorted_by(job => plan.can_come_later(job))
}

const slots_an_hour = 60 / slot_minutes

// How many slots a block is pulled by. One slot trims a block to fit. A frame can take far longer,
// so it may take an hour or three to gain one, and a whole day goes right to the calendar's edge.
const long_pulls: List<Int> = [slots_an_hour, 3 * slots_an_hour, 24 * slots_an_hour]
const pulls = ([1] + long_pulls).flat_map(slots => [-slots, slots])

// The smaller pulls come first, so that they win a tie.
fn changes_to_block(plan: Plan, id: BlockId) -> List<Plan?> {
  claim any change in result { identical(change, with_another_machine(plan, id)) }

  var changes = List<Plan?>()
  for slots in pulls {
    for grip in [Grip.left, :right, :body] {
      changes.push(pull_block(plan, id, grip, Pull { slots }))
    }
  }

  changes.push(pull_block(plan, id, :lower, Pull { rows: -1 }))
  changes.push(pull_block(plan, id, :upper, Pull { rows: -1 }))
  changes.push(with_another_machine(plan, id))
  changes.push(pull_block(plan, id, :upper, Pull { rows: 1 }))
  for slots in long_pulls { changes.push(flattened(plan, id, slots)) }
  changes
}

fn small_changes(plan: Plan, job: Job) -> List<Plan> {
  // They include a press of "More machines" on each of the job's blocks.
  claim every id, block in plan.blocks {
    if block.job == job and with_another_machine(plan, id) is some(next) {
      any change in result { identical(change, next) }
    }
  }

  var changes = plan.blocks_for(job).keys().flat_map(id => changes_to_block(plan, id))
  prove every id, _ in plan.blocks_for(job) {
    any change in changes { identical(change, with_another_machine(plan, id)) }
  }

  if is_unbooked(plan, job) { changes.push(booking.book(plan, job)) }
  prove every id, block in plan.blocks {
    block.job != job or any change in changes { identical(change, with_another_machine(plan, id)) }
  }

  changes.filter_map(change => change)
}

// Trades a machine for more time, where neither half of the trade would be chosen by itself. It
// takes a long pull to make up for a machine.
fn flattened(plan: Plan, id: BlockId, slots: Int) -> Plan? {
  thinner = try pull_block(plan, id, :corner, Pull { slots, rows: -1 })
  pull_block(thinner, id, :left, Pull { slots: -slots })
}
