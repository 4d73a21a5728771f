// Small plans whose nights can be worked out by hand, and generated ones that can't.
import random
import ./block { Block, Job, Step }
import ./farm { Farm, Gigabytes, at }
import ./plan { Plan, jobs_of }
import ./shot { FrameMinutes, Frames, Name, Pass, Shot, ShotId }

// Its frames take 10 minutes to simulate and 30 to render, and are 10 GB each.
pub fn small_shot(id: ShotId, name: Name, frames: Frames = 12) -> Shot {
  var renders = Map<Pass, FrameMinutes>()
  renders[:water] = 30
  Shot { id, name, frames, sim_minutes: 10, frame_size: 10, renders }
}

// `from` and `to` are hours on the clock.
pub fn booking(shot: ShotId, step: Step, from: Int, to: Int, top: Int, machines: Int = 1) -> Block {
  Block { job: Job { shot, step }, start: at(from), end: at(to), top, bottom: top + machines }
}

// A farm of eight machines, from 20:00 until midnight. The blocks' ids count from 0.
pub fn small_plan(shots: List<Shot>, blocks: List<Block>, disk: Gigabytes = 1000) -> Plan {
  farm = Farm { machines: 8, disk, opens: at(20), review: at(0) }
  var numbered = Map<Int, Block>()
  for id, block in blocks { numbered[id] = block }
  Plan.of(farm, shots, numbered) else panic("the test's plan is unsound")
}

// One shot, simulated all night on the first machine and rendered all night on the next ones.
pub fn wave_plan(renderers: Int, disk: Gigabytes = 1000) -> Plan {
  small_plan(
    [small_shot(0, "Wave")],
    [booking(0, :simulation, 20, 0, 0), booking(0, :render(:water), 20, 0, 1, machines: renderers)],
    disk: disk,
  )
}

// A crowded plan that the seed repeats. Its disk is small, so that it often fills.
pub fn random_plan(seed: u32) -> Plan {
  var rng = random.new(seed)
  shots = List.filled_by(1 + rng.below(3), id => random_shot(id, edit rng))
  jobs = shots.flat_map(shot => jobs_of(shot))
  var plan = small_plan(shots, [], disk: 5 + rng.below(150))
  for attempt in 0..60 {
    start = at(20) + rng.below(if attempt < jobs.size { 30 } else { 200 })
    top = rng.below(8)
    block = Block {
      job: jobs[attempt % jobs.size],
      start,
      end: min(at(0), start + 15 + rng.below(150)),
      top,
      bottom: top + 1 + rng.below(2),
    }

    if plan.with_block(attempt, block) is some(fuller) { plan = fuller }
  }

  plan
}

fn random_shot(id: ShotId, edit rng: random.Rng) -> Shot {
  var renders = Map<Pass, FrameMinutes>()
  for pass in Pass.all[..1 + rng.below(2)] { renders[pass] = 1 + rng.below(25) }
  Shot {
    id,
    name: "Shot {id}",
    frames: 1 + rng.below(25),
    sim_minutes: 1 + rng.below(9),
    frame_size: 1 + rng.below(12),
    renders,
  }
}
