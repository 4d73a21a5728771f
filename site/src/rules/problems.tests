import ./fixtures { random_plan }

// How many frames the job's machines could render in this minute, for each that's simulated.
fn pace(plan: Plan, job: Job, minute: Int) -> F64 {
  shot = plan.shot(job.shot) else panic("a problem's job has a shot")
  blocks = plan.blocks_for(job).values().filter(block => block.start <= minute < block.end)
  F64(blocks.sum(block => block.machines()) * shot.sim_minutes) / F64(job.step.frame_minutes(shot))
}

test "the reason that's given for starving is true at some minute of the night" (seed: u32) {
  plan = random_plan(seed)
  night = Night(plan)
  minutes = List.filled_by(plan.farm.review - plan.farm.opens, index => plan.farm.opens + index)
  for problem in problems_of(plan, night).filter(it => it.kind == :starving) {
    job = problem.job else panic("it's a job that starves")
    pipeline = night.pipeline(job.shot)
    if problem.detail.starts_with("It outruns the simulation") {
      expect minutes.any(minute => pace(plan, job, minute) > 1.0)
    } else if problem.detail == "Its simulation is paused by the full disk." {
      expect pipeline.shot.frame_size <= plan.farm.disk
      expect minutes.any(minute => holders.paused_at(night, minute).has(pipeline.shot))
    } else if problem.detail == "Its simulation can't start." {
      expect pipeline.sim_starts.is_empty()
    } else {
      expect problem.detail == "It's booked for hours when the simulation has no new frames for it."
    }
  }
}
