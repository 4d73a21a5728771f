// Small plans whose nights can be worked out by hand, and generated ones that can't.
import ./block { Block, Job, Step }
import ./farm { Farm, Gigabytes, at }
import ./plan { Plan, jobs_of }
import ./shot { FrameMinutes, Frames, Name, Pass, Shot, ShotId }

// Its frames take 10 minutes to simulate and 30 to render, and are 10 GB each.
pub fn small_shot(id: ShotId, name: Name, frames: Frames = 12) -> Shot {
  var renders = Map<Pass, FrameMinutes>()
  renders[:water] = 30
  Shot { id, name, frames, sim_minutes: 10, frame_size: 10, renders }
}

// `from` and `to` are hours on the clock.
pub fn booking(shot: ShotId, step: Step, from: Int, to: Int, top: Int, machines: Int = 1) -> Block {
  Block { job: Job { shot, step }, start: at(from), end: at(to), top, bottom: top + machines }
}

// A farm of eight machines, from 20:00 until midnight. The blocks' ids count from 0.
pub fn small_plan(shots: List<Shot>, blocks: List<Block>, disk: Gigabytes = 1000) -> Plan {
  farm = Farm { machines: 8, disk, opens: at(20), review: at(0) }
  var numbered = Map<Int, Block>()
  for id, block in blocks { numbered[id] = block }
  Plan.of(farm, shots, numbered) else panic("the test's plan is unsound")
}

// One shot, simulated all night on the first machine and rendered all night on the next ones.
pub fn wave_plan(renderers: Int, disk: Gigabytes = 1000) -> Plan {
  small_plan(
    [small_shot(0, "Wave")],
    [booking(0, :simulation, 20, 0, 0), booking(0, :render(:water), 20, 0, 1, machines: renderers)],
    disk: disk,
  )
}
