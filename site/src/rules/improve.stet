// A search for a better plan, one small change at a time. It climbs to the nearest peak, which
// needn't be the best plan there is.
import ./arrange { Grip, Pull, pull_block }
import ./block { Job }
import ./booking
import ./night { Night }
import ./plan { BlockId, Plan, jobs_of }

// Work on unfinished frames counts too, since a frame may need several jobs to grow before it's
// ready. After that, giving back idle machines makes room for another job.
fn score(plan: Plan, night: Night) -> (Int, Int, Int, Int) {
  steps_done = night.pipelines().sum(pipeline => {
    pipeline.render_starts.values().sum(starts => Int(starts.size)) + pipeline.sim_starts.size
  })

  machines = plan.blocks.values().sum(block => block.machines())
  booked = plan.blocks.values().sum(block => block.machines() * block.minutes())
  (night.ready(), steps_done, -machines, -booked)
}

// The smaller pulls come first, so that they win a tie.
fn small_changes(plan: Plan, job: Job) -> List<Plan> {
  var changes = List<Plan?>()
  for id, _ in plan.blocks_for(job) {
    for slots in [-1, 1, -4, 4, -12, 12, -96, 96] {
      for grip in [Grip.left, :right, :body] {
        changes.push(pull_block(plan, id, grip, Pull { slots }))
      }
    }

    for rows in [-1, 1] {
      for grip in [Grip.lower, :upper] { changes.push(pull_block(plan, id, grip, Pull { rows })) }
    }

    for slots in [4, 12, 96] { changes.push(flattened(plan, id, slots)) }
  }

  has_work = plan.shot(job.shot) is some(shot) and job.step.frames_left(shot) > 0
  if has_work and plan.blocks_for(job).is_empty() { changes.push(booking.book(plan, job)) }
  changes.filter_map(change => change)
}

// Trades a machine for more time, where neither half of the trade would be chosen by itself.
fn flattened(plan: Plan, id: BlockId, slots: Int) -> Plan? {
  thinner = try pull_block(plan, id, :corner, Pull { slots, rows: -1 })
  pull_block(thinner, id, :left, Pull { slots: -slots })
}

fn keeps_frames(original: Night, night: Night) -> Bool {
  original.pipelines().all(before => night.pipeline(before.shot.id).ready() >= before.ready())
}

// The best small change to one of this job's blocks, if any is an improvement. `original` is the
// night that the search began with.
pub fn improved(plan: Plan, job: Job, original: Night) -> Plan? {
  // No shot has fewer ready frames than it began with.
  claim if result is some(next) {
    every before in original.pipelines() {
      any after in Night(next).pipelines() {
        after.shot.id == before.shot.id and after.ready() >= before.ready()
      }
    }
  }

  var best: Plan? = none, best_score = score(plan, Night(plan))
  for change in small_changes(plan, job) {
    night = Night(change)
    change_score = score(change, night)
    if change_score > best_score and keeps_frames(original, night) {
      (best, best_score) = (change, change_score)
    }
  }

  best
}

// A search goes in rounds, in which each job has a turn, until a round changes nothing.
pub type Search {
  original: Night,
  pub readonly plan: Plan,
  // The jobs that have yet to have their turn in this round.
  waiting: List<Job>,
  has_changed: Bool = false,
}

fn turns(plan: Plan) -> List<Job> { plan.shots.flat_map(shot => jobs_of(shot)) }

pub fn Search.new(plan: Plan) -> Search {
  Search { original: Night(plan), plan, waiting: turns(plan) }
}

pub fn Search.is_over(self) -> Bool { @waiting.is_empty() and not @has_changed }

// Gives the next job its turn. Returns whether the plan changed.
pub fn Search.advance(edit self) -> Bool {
  if @waiting.is_empty() { (@waiting, @has_changed) = (turns(@plan), false) }
  job = @waiting.remove(0)
  @plan = improved(@plan, job, @original) else return false
  @has_changed = true
  true
}
