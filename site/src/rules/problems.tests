import ./block { Block }
import ./farm { Farm, max_machines }
import ./fixtures { fresh_begun_or_ticked, random_plan }

// How many frames the job's machines could render in this minute, for each that's simulated.
fn pace(plan: Plan, job: Job, minute: Int) -> F64 {
  shot = plan.shot(job.shot) else panic("a problem's job has a shot")
  blocks = plan.blocks_for(job).values().filter(block => block.start <= minute < block.end)
  F64(blocks.sum(block => block.machines()) * shot.sim_minutes) / F64(job.step.frame_minutes(shot))
}

test "the reason that's given for starving is true at some minute of the night" (seed: u32) {
  plan = fresh_begun_or_ticked(random_plan(seed), seed)
  night = Night(plan)
  minutes = List.filled_by(plan.farm.review - plan.farm.opens, index => plan.farm.opens + index)
  for problem in problems_of(plan, night).filter(it => it.kind == :starving) {
    job = problem.job else panic("it's a job that starves")
    pipeline = night.pipeline(job.shot)
    if problem.detail.starts_with("It outruns the simulation") {
      expect minutes.any(minute => pace(plan, job, minute) > 1.0)
    } else if problem.detail == "Its simulation is paused by the full disk." {
      expect pipeline.shot.frame_size <= plan.farm.disk
      expect minutes.any(minute => holders.paused_at(night, minute).has(pipeline.shot))
    } else if problem.detail == "Its simulation can't start." {
      expect pipeline.sim_starts.is_empty()
    } else {
      expect problem.detail == "It's booked for hours when the simulation has no new frames for it."
    }
  }
}

// The shot has the whole night and the largest disk to itself, and every render can keep up.
// It has another machine for each earlier frame that's waiting. Returns none if no farm is large
// enough for that.
fn best_case(shot: Shot, hours: Farm) -> Plan? {
  farm = Farm { ..hours, machines: max_machines, disk: 1_000_000 }
  var plan = try Plan.of(farm, [Shot { ..shot, frame_size: 1 }], Map()), top = 0
  for id, job in jobs_of(shot) {
    waiting = shot.earlier.simulated - job.step.done_earlier(shot)
    bottom = top + waiting + job.step.frame_minutes(shot).ceil_div(shot.sim_minutes)
    plan = try plan.with_block(id, Block { job, start: farm.opens, end: farm.review, top, bottom })
    top = bottom
  }

  plan
}

test "a shot is said to be too long just when the best of bookings can't finish it" (seed: u32) {
  plan = fresh_begun_or_ticked(random_plan(seed), seed)
  titles = problems_of(plan, Night(plan)).map(problem => problem.title)
  for shot in plan.shots {
    best = best_case(shot, plan.farm) else continue
    expect titles.has("{shot.name} can't finish tonight") == (Night(best).ready() < shot.frames)
  }
}

test "a job is said to be unbooked just when it has frames left and no block" (seed: u32) {
  drawn = fresh_begun_or_ticked(random_plan(seed), seed)
  plan = Plan.of(drawn.farm, drawn.shots, drawn.blocks.filter((id, _) => id % 2 == 0))
    else panic("fewer blocks can't overlap")
  problems = problems_of(plan, Night(plan))
  for shot in plan.shots {
    for job in jobs_of(shot) {
      done = if job.step is :render(pass) {
        shot.earlier.rendered.get(pass) else 0
      } else {
        shot.earlier.simulated
      }

      kinds = problems.filter(problem => problem.job == job).map(problem => problem.kind)
      expect kinds.has(:unbooked) == (done < shot.frames and plan.blocks_for(job).is_empty())
      expect done < shot.frames or kinds.is_empty()
      if problems.first_where(it => it.job == job and it.kind == :unbooked) is some(problem) {
        is_ticked = job.step is :render(pass) and shot.later.has(pass)
        expect problem.detail.ends_with("can be ready without it.") == not is_ticked
      }
    }
  }
}
