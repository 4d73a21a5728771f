// Tomorrow's plan, which carries on from where tonight's review finds each shot.
import ./block { Job }
import ./farm { Minute }
import ./night { Night, finishes_what_it_starts }
import ./pipeline { Pipeline }
import ./plan { BlockId, Plan }
import ./shot { FrameCount, Pass, Progress, Shot }

// It's the same shot, and no work is lost or done twice: it has just the frames and the files that
// the review found.
spec fn carries_on(next: Shot, tonight: Pipeline, review: Minute) -> Bool {
  shot = tonight.shot
  (next.id == shot.id and next.name == shot.name and next.frames == shot.frames)
    and (next.sim_minutes == shot.sim_minutes and next.frame_size == shot.frame_size)
    and (identical(next.renders, shot.renders) and identical(next.later, shot.later))
    and (every frame in 0..shot.frames {
      (frame < next.earlier.simulated) == tonight.has_simulated(frame, review)
    })
    and (every pass, _ in shot.renders {
      every frame in 0..shot.frames {
        (frame < next.earlier.rendered_by(pass)) == tonight.has_rendered(pass, frame, review)
      }
    })
    and next.held_earlier() == tonight.held_at(review)
}

spec fn has_frames_left(shots: [Shot], job: Job) -> Bool {
  any shot in shots {
    shot.id == job.shot and match job.step {
      :simulation => shot.earlier.simulated < shot.frames
      :render(pass) => (shot.earlier.rendered.get(pass) else 0) < shot.frames
    }
  }
}

// A frame starts only if it can finish, so by the review each job has finished all that it started.
fn carried_over(pipeline: Pipeline, review: Minute) -> Shot {
  proved require pipeline.is_as_of(review) and pipeline.is_tidy_at(review)
  proved require pipeline.is_idle_by(review)
  claim carries_on(result, pipeline, review)

  var rendered = Map<Pass, FrameCount>()
  for pass, _ in pipeline.shot.renders {
    invariant every done, _ in pipeline.shot.renders {
      (rendered.get(done) else 0) == if _rest.has(done) { 0 } else { pipeline.started(done) }
    }

    count = pipeline.started(pass)
    if count > 0 { rendered[pass] = count }
  }

  next = Shot { ..pipeline.shot, earlier: Progress { simulated: pipeline.simulated(), rendered } }
  prove every pass, _ in next.renders { next.earlier.rendered_by(pass) == pipeline.started(pass) }
  prove every pass, _ in next.renders {
    every frame in 0..next.frames {
      (frame < pipeline.started(pass)) == pipeline.has_rendered(pass, frame, review)
    }
  }

  prove pipeline.freed() == 0 or pipeline.has_finished(pipeline.freed() - 1, review)
  prove next.freed_earlier() >= pipeline.freed()
  prove next.freed_earlier() == 0 or pipeline.has_finished(next.freed_earlier() - 1, review)
  prove next.freed_earlier() == pipeline.freed()
  prove pipeline.held_at(review) == pipeline.held()
  next
}

// A shot stays until all of its renders are done, even those that could come later.
pub fn next_night(plan: Plan) -> Plan {
  spec unfinished = Night(plan).pipelines().filter(it => it.freed() < it.shot.frames)
  claim result.farm == plan.farm and result.shots.size == unfinished.size
  claim every position, pipeline in unfinished {
    carries_on(result.shots[position], pipeline, plan.farm.review)
  }

  // No shot leaves while one of its renders has a frame to do, ticked or not.
  claim every pipeline in Night(plan).pipelines() {
    pipeline.has_finished(pipeline.shot.frames - 1, plan.farm.review)
      or any shot in result.shots { shot.id == pipeline.shot.id }
  }

  // A block stays just where it is if its job has frames left, and there are no others.
  claim every id: BlockId {
    result.blocks.get(id)
      == if plan.blocks.get(id) is some(block) and has_frames_left(result.shots, block.job) {
        some(block)
      } else {
        none
      }
  }

  night = Night(plan)
  prove every position in 0..night.pipelines().size {
    night.pipelines()[position].is_idle_by(plan.farm.review)
  } by {
    finishes_what_it_starts(plan, night, position)
  }

  prove every pipeline in night.pipelines() {
    pipeline.is_as_of(plan.farm.review) and pipeline.is_tidy_at(plan.farm.review)
  }

  shots = night.pipelines()
    .filter(it => it.freed() < it.shot.frames)
    .map(it => carried_over(it, plan.farm.review))
  blocks = plan.blocks.filter((_, block) => {
    shots.any(shot => shot.id == block.job.shot and block.job.step.frames_left(shot) > 0)
  })

  Plan.of(plan.farm, shots, blocks) else panic("the files were on the same disk at the review")
}
