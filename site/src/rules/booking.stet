// Making new blocks, from a gap on the calendar or from half of an old one.
import ./block { Block, Job, Step, slot_minutes }
import ./farm { Farm }
import ./night { Night }
import ./plan { BlockId, Plan, jobs_of }
import ./shot { Shot }

// How many machines it takes to keep up with the simulation. Any more will catch it, and starve.
pub fn machines_to_keep_up(shot: Shot, step: Step) -> Int {
  step.frame_minutes(shot).ceil_div(shot.sim_minutes)
}

pub fn book(plan: Plan, job: Job) -> Plan? {
  plan.with_block(plan.unused_block_id(), try find_room(plan, job))
}

// Whether the job "isn't booked", and so has a Book button.
pub fn is_unbooked(plan: Plan, job: Job) -> Bool {
  has_work = plan.shot(job.shot) is some(shot) and job.step.frames_left(shot) > 0
  has_work and not plan.blocks.any((_, block) => block.job == job)
}

// A shot's simulation, then the renders that the review needs, and then the ticked ones.
pub fn booking_order(shot: Shot) -> List<Job> {
  claim is_permutation(result, jobs_of(shot))

  jobs_of(shot).sorted_by(job => job.step.can_come_later(shot))
}

// Presses Book for each of these jobs that isn't booked, and skips any that there's no room for.
pub fn book_each(plan: Plan, jobs: [Job]) -> Plan {
  var booked = plan
  for job in jobs {
    if is_unbooked(booked, job) { booked = book(booked, job) else continue }
  }

  booked
}

// A block in the largest gap that the job can use, and no larger than the rest of the job needs.
// Returns none if no gap is long enough for a single frame.
pub fn find_room(plan: Plan, job: Job) -> Block? {
  shot = try plan.shot(job.shot)

  // A render goes where it will have frames, unless the only room is before them.
  if job.step != :simulation
      and Night(plan).pipeline(shot.id).sim_starts.first() is some(sim_start) {
    opening = behind_simulation(plan.farm, shot, job.step, sim_start)
    if largest_gap(plan, shot, job, opening) is some(gap) {
      return cut_to_size(gap, shot, sim_start)
    }
  }

  gap = try largest_gap(plan, shot, job, at_once(plan.farm))
  cut_to_size(gap, shot, plan.farm.opens)
}

// The earliest minutes at which a job's block may start, and at which it has a frame to work on.
data Opening { block_start: Int, work_start: Int }

fn at_once(farm: Farm) -> Opening { Opening { block_start: farm.opens, work_start: farm.opens } }

// A render's block may start in the same slot as its simulation, and gets work once a frame has
// been simulated. It needn't wait if it has a frame from before tonight to do.
fn behind_simulation(farm: Farm, shot: Shot, render: Step, sim_start: Int) -> Opening {
  if render.done_earlier(shot) < shot.earlier.simulated { return at_once(farm) }
  Opening {
    block_start: sim_start - (sim_start - farm.opens) % slot_minutes,
    work_start: sim_start + shot.sim_minutes,
  }
}

// Of the gaps that have time for a frame. A tie goes to the earliest, and then the highest.
fn largest_gap(plan: Plan, shot: Shot, job: Job, opening: Opening) -> Block? {
  frame_minutes = job.step.frame_minutes(shot)
  usable = gaps(plan, job, opening.block_start, machines_to_keep_up(shot, job.step))
    .filter(gap => max(gap.start, opening.work_start) + frame_minutes <= gap.end)
  usable.min_by(gap => (-gap.minutes() * gap.machines(), gap.start, gap.top))
}

// Shortens a gap to the whole slots that the rest of its job needs, if the shot's simulation starts
// at `sim_start`.
fn cut_to_size(gap: Block, shot: Shot, sim_start: Int) -> Block {
  step = gap.job.step
  frame_minutes = step.frame_minutes(shot)

  // A render's machines start one by one, as the first new frames arrive.
  new_frames = Step.simulation.frames_left(shot)
  wait = if step == :simulation or new_frames == 0 {
    0
  } else {
    max(0, sim_start - gap.start) + shot.sim_minutes + frame_minutes
  }

  new_work = max(new_frames * shot.sim_minutes, new_frames.ceil_div(gap.machines()) * frame_minutes)

  // A block that's asked for has time for a frame, even if its job has none left.
  all_work = max(1, step.frames_left(shot)).ceil_div(gap.machines()) * frame_minutes
  minutes = max(wait + new_work, all_work).ceil_div(slot_minutes) * slot_minutes
  Block { ..gap, end: min(gap.end, gap.start + minutes) }
}

fn gaps(plan: Plan, job: Job, earliest: Int, tallest: Int) -> List<Block> {
  booked = plan.blocks.values()
  var found = List<Block>()
  for start in Set.of(booked.map(block => max(block.end, earliest)) + [earliest]) {
    for top in 0..plan.farm.machines {
      for bottom in top + 1..=min(top + tallest, plan.farm.machines) {
        gap = Block { job, start, end: plan.farm.review, top, bottom }
        end = booked.filter(block => block.overlaps(gap)).map(block => block.start).min()
          else gap.end
        if start < end { found.push(Block { ..gap, end }) }
      }
    }
  }

  found
}

pub fn can_split(block: Block) -> Bool { block.minutes() >= 2 * slot_minutes }

// Cuts a block in two, so that each half can have its own number of machines.
pub fn split(plan: Plan, id: BlockId) -> Plan? {
  block = try plan.blocks.get(id)
  middle = block.start + block.minutes() / slot_minutes / 2 * slot_minutes
  shortened = try plan.with_block(id, Block { ..block, end: middle })
  shortened.with_block(plan.unused_block_id(), Block { ..block, start: middle })
}
