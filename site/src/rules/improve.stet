// A search for a better plan, one small change at a time. It climbs to the nearest peak, which
// needn't be the best plan there is, and then books any shot that the climb has left out.
import ./arrange { Grip, Pull, each_with_another_machine, pull_block, with_another_machine }
import ./baseline { Baseline, wants_a_machine, wants_booking }
import ./block { Job, slot_minutes }
import ./booking { book_each, booking_order, is_unbooked }
import ./night { Night }
import ./plan { BlockId, Plan, jobs_of }
import ./score { best_gain, best_of, has_lost_no_frame }
import ./shot { Shot }

const slots_an_hour = 60 / slot_minutes

// How many slots a block is pulled by. One slot trims a block to fit. A frame can take far longer,
// so it may take an hour or three to gain one, and a whole day goes right to the calendar's edge.
const long_pulls: List<Int> = [slots_an_hour, 3 * slots_an_hour, 24 * slots_an_hour]
const pulls = ([1] + long_pulls).flat_map(slots => [-slots, slots])

// The smaller pulls come first, so that they win a tie.
fn changes_to_block(plan: Plan, id: BlockId) -> List<Plan?> {
  claim any change in result { identical(change, with_another_machine(plan, id)) }

  var changes = List<Plan?>()
  for slots in pulls {
    for grip in [Grip.left, :right, :body] {
      changes.push(pull_block(plan, id, grip, Pull { slots }))
    }
  }

  changes.push(pull_block(plan, id, :lower, Pull { rows: -1 }))
  changes.push(pull_block(plan, id, :upper, Pull { rows: -1 }))
  changes.push(with_another_machine(plan, id))
  changes.push(pull_block(plan, id, :upper, Pull { rows: 1 }))
  for slots in long_pulls { changes.push(flattened(plan, id, slots)) }
  changes
}

fn small_changes(plan: Plan, job: Job) -> List<Plan> {
  // They include a press of "More machines" on each of the job's blocks.
  claim every id, block in plan.blocks {
    if block.job == job and with_another_machine(plan, id) is some(next) {
      any change in result { identical(change, next) }
    }
  }

  var changes = plan.blocks_for(job).keys().flat_map(id => changes_to_block(plan, id))
  prove every id, _ in plan.blocks_for(job) {
    any change in changes { identical(change, with_another_machine(plan, id)) }
  }

  if is_unbooked(plan, job) { changes.push(booking.book(plan, job)) }
  prove every id, block in plan.blocks {
    block.job != job or any change in changes { identical(change, with_another_machine(plan, id)) }
  }

  changes.filter_map(change => change)
}

// Trades a machine for more time, where neither half of the trade would be chosen by itself. It
// takes a long pull to make up for a machine.
fn flattened(plan: Plan, id: BlockId, slots: Int) -> Plan? {
  thinner = try pull_block(plan, id, :corner, Pull { slots, rows: -1 })
  pull_block(thinner, id, :left, Pull { slots: -slots })
}

// The jobs that the review needs go first.
fn turns(plan: Plan) -> List<Job> {
  claim every _, block in plan.blocks { result.has(block.job) }

  plan.shots.flat_map(shot => jobs_of(shot)).sorted_by(job => plan.can_come_later(job))
}

// The climb books one job at a time, so it misses a shot whose simulation alone would fill the
// disk. A last try books a shot's jobs together.
data LastTry { base: Base, jobs: List<Job> }

// A try is made on the plan that the search has reached, or on the one that it began with.
type Base = reached | baseline

fn whole_try(shot: Shot, base: Base) -> LastTry { LastTry { base, jobs: booking_order(shot) } }

// Each is tried first with only the jobs that the review needs.
fn last_tries(start: Plan, plan: Plan) -> List<LastTry> {
  claim every shot in plan.shots { result.has(whole_try(shot, :reached)) }
  claim every shot in start.shots { result.has(whole_try(shot, :baseline)) }
  claim every _, block in plan.blocks {
    any it in result { it.base == :reached and it.jobs.has(block.job) }
  }

  whole = plan.shots.map(shot => whole_try(shot, :reached))
    + start.shots.map(shot => whole_try(shot, :baseline))
  needed =
    whole.map(it => LastTry { ..it, jobs: it.jobs.filter(job => not plan.can_come_later(job)) })
  needed + whole.filter(it => not needed.has(it))
}

// Book for all of these jobs, Book for any one of them, or "More machines" on one of their blocks.
fn presses_for(plan: Plan, jobs: [Job]) -> List<Plan> {
  claim any press in result { identical(press, book_each(plan, jobs)) }
  claim every id, block in plan.blocks {
    if jobs.has(block.job) and with_another_machine(plan, id) is some(next) {
      any press in result { identical(press, next) }
    }
  }

  var presses: List<Plan> = [book_each(plan, jobs)]
  presses += jobs.filter(job => is_unbooked(plan, job)).filter_map(job => booking.book(plan, job))
  presses += each_with_another_machine(plan, jobs)
  presses
}

// A search climbs in rounds, in which each job has a turn, until a round changes nothing. It then
// goes through its last tries, until none of them gains a frame.
pub type Search {
  baseline: Baseline,
  pub readonly plan: Plan,
  // The jobs that have yet to have their turn in this round.
  waiting: List<Job>,
  has_changed: Bool = false,
  // After some changes, the jobs that the review needs may have a new use for what's free. So a
  // ticked render takes no more until they've had another turn.
  is_room_reserved: Bool = false,
  has_peaked: Bool = false,
  // The last tries that have yet to be made on this plan, once the climb has peaked.
  tries: List<LastTry> = [],
  pub readonly is_over: Bool = false,
}
  claim has_lost_no_frame(@baseline.night, @plan)
  // A round that changes nothing has tried "More machines" on each block whose turn has come.
  claim @has_changed or not @is_room_reserved
  claim @has_changed
    or @has_peaked
    or every id, block in @plan.blocks { @waiting.has(block.job) or not wants_a_machine(@plan, id) }
  // A last try that has been made has left nothing to gain.
  claim if @has_peaked {
    every shot in @plan.shots {
      @tries.has(whole_try(shot, :reached)) or not wants_booking(@baseline.night, @plan, shot)
    }
  }
  claim if @has_peaked {
    every id, block in @plan.blocks {
      not wants_a_machine(@plan, id)
        or any it in @tries { it.base == :reached and it.jobs.has(block.job) }
    }
  }
  claim if @has_peaked and not @baseline.is_beaten_by(@plan) {
    every shot in @baseline.plan.shots {
      @tries.has(whole_try(shot, :baseline))
        or not wants_booking(@baseline.night, @baseline.plan, shot)
    }
  }
  claim if @has_peaked and not @baseline.is_beaten_by(@plan) {
    every id, _ in @baseline.plan.blocks { not wants_a_machine(@baseline.plan, id) }
  }
  claim @is_over == (@has_peaked and @tries.is_empty())
  // At the end, neither "More machines" nor booking a shot has anything to gain. Nor have they on
  // the plan that the search began with, if it has gained no frame, since the page then puts that
  // back.
  claim if @is_over {
    every shot in @plan.shots { not wants_booking(@baseline.night, @plan, shot) }
  }
  claim if @is_over and not @baseline.is_beaten_by(@plan) {
    every shot in @baseline.plan.shots { not wants_booking(@baseline.night, @baseline.plan, shot) }
  }
  claim if @is_over {
    every id, _ in @plan.blocks { not wants_a_machine(@plan, id) }
  }
  claim if @is_over and not @baseline.is_beaten_by(@plan) {
    every id, _ in @baseline.plan.blocks { not wants_a_machine(@baseline.plan, id) }
  }

pub fn Search.new(plan: Plan) -> Search {
  Search { baseline: Baseline(plan), plan, waiting: turns(plan) }
}

// Gives the next job its turn, ends the round or makes a last try. Returns whether the plan
// changed.
pub fn Search.advance(edit self) -> Bool {
  require not @is_over

  if @has_peaked { return @try_next() }
  if @waiting.is_empty() { return @end_round() }

  job = @waiting.remove(0)
  (is_ticked, booked) = (@plan.can_come_later(job), @plan.machine_minutes(job))
  var changes = small_changes(@plan, job)
  if is_ticked and @is_room_reserved { changes.retain(it => it.machine_minutes(job) <= booked) }
  @plan = best_of(changes, @plan, @baseline.night) else return false
  @has_changed = true
  if not is_ticked or @plan.machine_minutes(job) <= booked { @is_room_reserved = true }
  true
}

fn Search.end_round(edit self) -> Bool {
  proved require @waiting.is_empty()

  restart = if @has_changed { none } else { @better_start() }
  if restart is some(next) { @plan = next }
  @has_peaked = not @has_changed and restart is none
  if @has_peaked { @tries = last_tries(@baseline.plan, @plan) }
  @is_over = @has_peaked and @tries.is_empty()
  (@waiting, @has_changed, @is_room_reserved) = (turns(@plan), false, false)
  restart is not none
}

// The climb may have spent a free machine on work that gets no frame ready. So it starts again if
// one press of "More machines" would have got more than all of it has. A ticked render's press is a
// last resort, for when nothing else has gained a frame.
fn Search.better_start(self) -> Plan? {
  claim if result is some(next) { has_lost_no_frame(@baseline.night, next) }
  claim if result is none and not @baseline.is_beaten_by(@plan) {
    every id, _ in @baseline.plan.blocks { not wants_a_machine(@baseline.plan, id) }
  }

  jobs = turns(@baseline.plan)
  needed = jobs.filter(job => not @baseline.plan.can_come_later(job))
  if @baseline.go_back(@plan, :more_machines(needed)) is some(next) { return next }
  if @baseline.is_beaten_by(@plan) { return none }

  ticked = jobs.filter(job => @baseline.plan.can_come_later(job))
  @baseline.go_back(@plan, :more_machines(ticked))
}

// A gain may open the way to another, so the tries then start over. The climb doesn't, since that
// can double the search's time.
fn Search.try_next(edit self) -> Bool {
  proved require @has_peaked and not @is_over

  LastTry { base, jobs } = @tries.remove(0)
  gain = match base {
    :reached => best_gain(presses_for(@plan, jobs), @plan, @baseline.night)
    :baseline => @baseline.go_back(@plan, :book(jobs))
  }

  if gain is some(next) { (@plan, @tries) = (next, last_tries(@baseline.plan, next)) }
  @is_over = @tries.is_empty()
  gain is not none
}
