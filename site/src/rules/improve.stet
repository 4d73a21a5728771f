// A search for a better plan, one small change at a time. It climbs to the nearest peak, which
// needn't be the best plan there is.
import ./arrange { Grip, Pull, pull_block, with_another_machine }
import ./block { Job }
import ./booking
import ./night { Night }
import ./plan { BlockId, Plan, jobs_of }

// Work on unfinished frames counts too, since a frame may need several jobs to grow before it's
// ready. After that, giving back idle machines makes room for another job.
fn score(plan: Plan, night: Night) -> (Int, Int, Int, Int) {
  steps_done = night.pipelines().sum(pipeline => {
    pipeline.render_starts.values().sum(starts => Int(starts.size)) + pipeline.sim_starts.size
  })

  machines = plan.blocks.values().sum(block => block.machines())
  booked = plan.blocks.values().sum(block => block.machines() * block.minutes())
  (night.ready(), steps_done, -machines, -booked)
}

// The smaller pulls come first, so that they win a tie.
fn small_changes(plan: Plan, job: Job) -> List<Plan> {
  var changes = List<Plan?>()
  for id, _ in plan.blocks_for(job) {
    for slots in [-1, 1, -4, 4, -12, 12, -96, 96] {
      for grip in [Grip.left, :right, :body] {
        changes.push(pull_block(plan, id, grip, Pull { slots }))
      }
    }

    for rows in [-1, 1] {
      for grip in [Grip.lower, :upper] { changes.push(pull_block(plan, id, grip, Pull { rows })) }
    }

    for slots in [4, 12, 96] { changes.push(flattened(plan, id, slots)) }
  }

  has_work = plan.shot(job.shot) is some(shot) and job.step.frames_left(shot) > 0
  if has_work and plan.blocks_for(job).is_empty() { changes.push(booking.book(plan, job)) }
  changes.filter_map(change => change)
}

// Trades a machine for more time, where neither half of the trade would be chosen by itself.
fn flattened(plan: Plan, id: BlockId, slots: Int) -> Plan? {
  thinner = try pull_block(plan, id, :corner, Pull { slots, rows: -1 })
  pull_block(thinner, id, :left, Pull { slots: -slots })
}

fn keeps_frames(original: Night, night: Night) -> Bool {
  original.pipelines().all(before => night.pipeline(before.shot.id).ready() >= before.ready())
}

spec fn has_lost_no_frame(original: Night, plan: Plan) -> Bool {
  every before in original.pipelines() {
    any after in Night(plan).pipelines() {
      after.shot.id == before.shot.id and after.ready() >= before.ready()
    }
  }
}

// The best of these changes, if any is an improvement. `original` is the night that the search
// began with.
fn best_of(changes: [Plan], plan: Plan, original: Night) -> Plan? {
  // No shot has fewer ready frames than it began with.
  claim if result is some(next) { has_lost_no_frame(original, next) }

  var best: Plan? = none, best_score = score(plan, Night(plan))
  for change in changes {
    night = Night(change)
    change_score = score(change, night)
    if change_score > best_score and keeps_frames(original, night) {
      (best, best_score) = (change, change_score)
    }
  }

  best
}

fn can_come_later(plan: Plan, job: Job) -> Bool {
  plan.shot(job.shot) is some(shot) and job.step.can_come_later(shot)
}

// The jobs that the review needs go first.
fn turns(plan: Plan) -> List<Job> {
  plan.shots.flat_map(shot => jobs_of(shot)).sorted_by(job => can_come_later(plan, job))
}

// A search goes in rounds, in which each job has a turn, until a round changes nothing.
pub type Search {
  start: Plan,
  original: Night,
  pub readonly plan: Plan,
  // The jobs that have yet to have their turn in this round.
  waiting: List<Job>,
  has_changed: Bool = false,
  // After some changes, the jobs that the review needs may have a new use for what's free. So a
  // ticked render takes no more until they've had another turn.
  is_room_reserved: Bool = false,
  pub readonly is_over: Bool = false,
}
  claim has_lost_no_frame(@original, @plan)

pub fn Search.new(plan: Plan) -> Search {
  Search { start: plan, original: Night(plan), plan, waiting: turns(plan) }
}

// Gives the next job its turn, or ends the round. Returns whether the plan changed.
pub fn Search.advance(edit self) -> Bool {
  if @waiting.is_empty() { return @end_round() }

  job = @waiting.remove(0)
  (is_ticked, booked) = (can_come_later(@plan, job), @plan.machine_minutes(job))
  var changes = small_changes(@plan, job)
  if is_ticked and @is_room_reserved { changes.retain(it => it.machine_minutes(job) <= booked) }
  @plan = best_of(changes, @plan, @original) else return false
  @has_changed = true
  if not is_ticked or @plan.machine_minutes(job) <= booked { @is_room_reserved = true }
  true
}

fn Search.end_round(edit self) -> Bool {
  restart = if @has_changed { none } else { @better_start() }
  if restart is some(next) { @plan = next }
  @is_over = not @has_changed and restart is none
  (@waiting, @has_changed, @is_room_reserved) = (turns(@plan), false, false)
  restart is not none
}

// The climb may have spent a free machine on work that gets no frame ready. So it starts again if
// one press of "More machines" would have got more than all of it has. A ticked render's press is a
// last resort, for when nothing else has gained a frame.
fn Search.better_start(self) -> Plan? {
  ready = Night(@plan).ready()
  if @best_press(false, ready) is some(next) { return next }
  if ready > @original.ready() { none } else { @best_press(true, ready) }
}

fn Search.best_press(self, is_ticked: Bool, ready: Int) -> Plan? {
  blocks = @start.blocks.filter((_, block) => can_come_later(@start, block.job) == is_ticked)
  presses = blocks.keys().filter_map(id => with_another_machine(@start, id))
  next = try best_of(presses, @plan, @original)
  if Night(next).ready() > ready { next } else { none }
}
