// Tomorrow's plan, which carries on from where tonight's review finds each shot.
import ./night { Night }
import ./pipeline { Pipeline }
import ./plan { Plan }
import ./shot { FrameCount, Pass, Progress, Shot }

// A frame starts only if it can finish, so by the review each job has finished all that it started.
fn carried_over(pipeline: Pipeline) -> Shot {
  var rendered = Map<Pass, FrameCount>()
  for pass, _ in pipeline.shot.renders {
    count = pipeline.started(pass)
    if count > 0 { rendered[pass] = count }
  }

  Shot { ..pipeline.shot, earlier: Progress { simulated: pipeline.simulated(), rendered } }
}

pub fn next_night(plan: Plan) -> Plan {
  night = Night(plan)
  shots = night.pipelines().filter(it => it.ready() < it.shot.frames).map(it => carried_over(it))
  blocks = plan.blocks.filter((_, block) => {
    shots.any(shot => shot.id == block.job.shot and block.job.step.frames_left(shot) > 0)
  })

  Plan.of(plan.farm, shots, blocks) else panic("the files were on the same disk at the review")
}
