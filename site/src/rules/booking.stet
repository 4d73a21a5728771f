// Making new blocks, from a gap on the calendar or from half of an old one.
import ./block { Block, Job, Step, slot_minutes }
import ./night { Night }
import ./plan { BlockId, Plan, jobs_of }
import ./shot { Shot }

// How many machines it takes to keep up with the simulation. Any more will catch it, and starve.
pub fn machines_to_keep_up(shot: Shot, step: Step) -> Int {
  step.frame_minutes(shot).ceil_div(shot.sim_minutes)
}

pub fn book(plan: Plan, job: Job) -> Plan? {
  plan.with_block(plan.unused_block_id(), try find_room(plan, job))
}

// Whether the job "isn't booked", and so has a Book button.
pub fn is_unbooked(plan: Plan, job: Job) -> Bool {
  has_work = plan.shot(job.shot) is some(shot) and job.step.frames_left(shot) > 0
  has_work and plan.blocks_for(job).is_empty()
}

// A shot's simulation, then the renders that the review needs, and then the ticked ones.
pub fn booking_order(shot: Shot) -> List<Job> {
  claim is_permutation(result, jobs_of(shot))

  jobs_of(shot).sorted_by(job => job.step.can_come_later(shot))
}

// Presses Book for each of these jobs that isn't booked, and skips any that there's no room for.
pub fn book_each(plan: Plan, jobs: [Job]) -> Plan {
  var booked = plan
  for job in jobs {
    if is_unbooked(booked, job) { booked = book(booked, job) else continue }
  }

  booked
}

// A block in the largest gap that the job can use, and no larger than the rest of the job needs.
// Returns none if no gap is long enough for a single frame.
pub fn find_room(plan: Plan, job: Job) -> Block? {
  shot = try plan.shot(job.shot)

  // A render goes where it will have frames, unless the only room is before them.
  if job.step != :simulation and Night(plan).pipeline(shot.id).sim_starts.first() is some(first) {
    if room_from(plan, shot, job, first + shot.sim_minutes) is some(block) { return block }
  }

  room_from(plan, shot, job, plan.farm.opens)
}

// `first_new_frame` is the earliest minute at which the job could start on a frame that's simulated
// tonight. A render can start at once on one that was simulated earlier.
fn room_from(plan: Plan, shot: Shot, job: Job, first_new_frame: Int) -> Block? {
  frame_minutes = job.step.frame_minutes(shot)
  simulating_from = max(plan.farm.opens, first_new_frame - shot.sim_minutes)
  (earliest, first_frame) = if job.step.done_earlier(shot) < shot.earlier.simulated {
    (Int(plan.farm.opens), Int(plan.farm.opens))
  } else {
    (simulating_from - (simulating_from - plan.farm.opens) % slot_minutes, first_new_frame)
  }

  usable = gaps(plan, job, earliest, machines_to_keep_up(shot, job.step))
    .filter(gap => max(gap.start, first_frame) + frame_minutes <= gap.end)
  gap = try usable.min_by(it => (-it.minutes() * it.machines(), it.start, it.top))

  // A render's machines start one by one, as the first new frames arrive.
  new_frames = Step.simulation.frames_left(shot)
  wait = if job.step == :simulation or new_frames == 0 {
    0
  } else {
    max(0, simulating_from - gap.start) + shot.sim_minutes + frame_minutes
  }

  new_work = max(new_frames * shot.sim_minutes, new_frames.ceil_div(gap.machines()) * frame_minutes)

  // A block that's asked for has time for a frame, even if its job has none left.
  all_work = max(1, job.step.frames_left(shot)).ceil_div(gap.machines()) * frame_minutes
  minutes = max(wait + new_work, all_work).ceil_div(slot_minutes) * slot_minutes
  Block { ..gap, end: min(gap.end, gap.start + minutes) }
}

fn gaps(plan: Plan, job: Job, earliest: Int, tallest: Int) -> List<Block> {
  booked = plan.blocks.values()
  var found = List<Block>()
  for start in Set.of(booked.map(block => max(block.end, earliest)) + [earliest]) {
    for top in 0..plan.farm.machines {
      for bottom in top + 1..=min(top + tallest, plan.farm.machines) {
        gap = Block { job, start, end: plan.farm.review, top, bottom }
        end = booked.filter(block => block.overlaps(gap)).map(block => block.start).min()
          else gap.end
        if start < end { found.push(Block { ..gap, end }) }
      }
    }
  }

  found
}

pub fn can_split(block: Block) -> Bool { block.minutes() >= 2 * slot_minutes }

// Cuts a block in two, so that each half can have its own number of machines.
pub fn split(plan: Plan, id: BlockId) -> Plan? {
  block = try plan.blocks.get(id)
  middle = block.start + block.minutes() / slot_minutes / 2 * slot_minutes
  shortened = try plan.with_block(id, Block { ..block, end: middle })
  shortened.with_block(plan.unused_block_id(), Block { ..block, start: middle })
}
